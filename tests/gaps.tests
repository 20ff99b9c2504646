// One wrong date mustn't stop a pool, and a real outage mustn't either.

import company { Policy, Pool }

fn day(number: Int) -> Moment { Moment.epoch() + number * 24h }

// It holds Ann's value, and has run the round of day 1.
fn feedback_box() -> Pool<Text> {
  var pool = Pool<Text>.new(Policy { min_contributors: 2, wait: 72h, interval: 24h })
  pool.submit("a", "ann", ["Acme"], day(0) + 12h)
  _ = pool.release(day(1), _ => 0)
  pool
}

test "a release that's dated decades ahead loses no value, and stops no round" {
  var pool = feedback_box()
  _ = pool.release(day(20_000), _ => 0)
  pool.submit("b", "bob", ["Acme"], day(1) + 12h)
  batches = pool.release(day(2), _ => 0)
  expect batches.size == 1 and batches[0].released_at == day(2)
  expect batches[0].values.sorted() == ["a", "b"]
}
