// Runs README.md's loop on the simulated clock.

import clock
import company { Policy, Pool }

test "each round runs on time, and one that was missed runs when the program starts" {
  var pool = Pool<Text>.new(Policy { min_contributors: 2, wait: 72h, interval: 24h })
  for (name, team) in [("ann", "Search"), ("bob", "Search"), ("cat", "Legal"), ("dee", "Sales")] {
    pool.submit("a comment", name, [team, "Acme"], Clock.now())
  }

  midnight = pool.next_round(Clock.now())
  late_by = each(0s, 9h)
  if late_by > 0s { expect clock.sleep_until(midnight + late_by) is :woke }

  var published = List<(Text, Duration)>()
  for _ in 0..10 {
    now = Clock.now()
    elapsed = now.round_down(1ms) - midnight  // A sleep may end up to a millisecond late.
    for batch in pool.release(now, _ => 0) { published.push((batch.category[0], elapsed)) }
    expect clock.sleep_until(pool.next_round(now)) is :woke
  }

  expect published == [("Search", late_by), ("Acme", 96h)]
}
