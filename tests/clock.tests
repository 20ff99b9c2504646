// Runs README.md's loop on the simulated clock.

import clock { FakeClock }
import company { Pool }
import ./helpers { day, new_pool }

fn feedback_box() -> Pool<Text> {
  var pool = new_pool()
  for (name, team) in [("ann", "Search"), ("bob", "Search"), ("cat", "Legal"), ("dee", "Sales")] {
    pool.submit("a comment", name, [team, "Acme"], Clock.now())
  }

  pool
}

// Goes ten times around the loop, and gives each batch's category and how long after `midnight` it
// was published.
fn run_loop(take pool: Pool<Text>, midnight: Moment) -> List<(Text, Duration)> {
  var published = List<(Text, Duration)>()
  for _ in 0..10 {
    now = Clock.now()
    batches = pool.release(now, _ => 0) catch _ {
      published.push(("refused", 0s))
      expect Timer.sleep(1h) is :woke
      continue
    }

    elapsed = now.round_down(1ms) - midnight  // A sleep may end up to a millisecond late.
    for batch in batches { published.push((batch.category[0], elapsed)) }
    expect clock.sleep_until(pool.next_round(now)) is :woke
  }

  published
}

test "each round runs on time, and one that was missed runs when the program starts" {
  pool = feedback_box()
  midnight = pool.next_round(Clock.now())
  late_by = each(0s, 9h)
  if late_by > 0s { expect clock.sleep_until(midnight + late_by) is :woke }
  expect run_loop(pool, midnight) == [("Search", late_by), ("Acme", 96h)]
}

test "a clock that's decades ahead for a while delays no round" with Clock = FakeClock.new() {
  pool = feedback_box()
  midnight = pool.next_round(Clock.now())
  Clock.jump_after(30m, 20_000 * day)
  Clock.jump_after(2h, -20_000 * day)
  expect run_loop(pool, midnight)
    == [("refused", 0s), ("refused", 0s), ("Search", 0s), ("Acme", 96h)]
}
