// One wrong date mustn't stop a pool, and a real outage mustn't either.

import bytes
import company { GapTooLong, Policy, Pool }

fn day(number: Int) -> Moment { Moment.epoch() + number * 24h }

// It holds Ann's value, and has run the round of day 1.
fn feedback_box() -> Pool<Text> {
  var pool = Pool<Text>.new(Policy { min_contributors: 2, wait: 72h, interval: 24h })
  pool.submit("a", "ann", ["Acme"], day(0) + 12h)
  _ = pool.release(day(1), _ => 0)
  pool
}

fn expect_refused(edit pool: Pool<Text>, now: Moment, last_round: Moment, due_round: Moment) {
  saved = bytes.encode(pool)
  expect pool.release(now, _ => panic("a refused release drew a number")) fails GapTooLong(refusal)
    and refusal == GapTooLong { last_round, due_round }
  expect bytes.encode(pool) == saved
}

test "a release that's dated decades ahead loses no value, and stops no round" {
  var pool = feedback_box()
  expect_refused(edit pool, day(20_000), day(1), day(20_000))
  pool.submit("b", "bob", ["Acme"], day(1) + 12h)
  batches = pool.release(day(2), _ => 0)
  expect batches.size == 1 and batches[0].released_at == day(2)
  expect batches[0].values.sorted() == ["a", "b"]
}

test "a refused release draws no number for a category that's full" {
  var pool = feedback_box()
  pool.submit("b", "bob", ["Acme"], day(1) + 12h)
  expect_refused(edit pool, day(200) + 5h, day(1), day(200))
}

test "a gap of 90 days is run, however late in its interval" {
  var pool = feedback_box()
  expect pool.release(day(91) + 23h + 59m, _ => 0) == []
  expect pool.held_count() == 0 and pool.discarded_count == 1
}

test "a gap of 91 days is refused, after a restart too" {
  var pool = feedback_box()
  if each(false, true) { pool = try bytes.try_decode<Pool<Text>>(bytes.encode(pool)) }
  expect_refused(edit pool, day(92), day(1), day(92))
}

test "a pool with long intervals may miss one round, but not two" {
  var pool = Pool<Text>.new(Policy { min_contributors: 1, wait: 72h, interval: 100 * 24h })
  expect pool.release(day(100), _ => 0) == []
  pool.submit("a", "ann", ["Acme"], day(100))
  expect_refused(edit pool, day(400), day(100), day(400))
  expect pool.release(day(399), _ => 0).map(batch => batch.released_at) == [day(300)]
}

test "neither a first round nor a date in the past is refused" {
  var pool = Pool<Text>.new(Policy { min_contributors: 2, wait: 72h, interval: 24h })
  expect pool.release(day(20_000), _ => 0) == []
  expect pool.release(day(5), _ => 0) == []
  expect pool.next_round(day(5)) == day(20_001)
}

test "a longer limit gets a pool past an outage, and is for that call alone" {
  var pool = feedback_box()
  expect pool.release(day(200), _ => 0, max_gap: 198 * 24h) fails GapTooLong { .. }
  expect pool.release(day(200), _ => 0, max_gap: 199 * 24h) == []
  expect pool.held_count() == 0 and pool.discarded_count == 1
  expect_refused(edit pool, day(291), day(200), day(291))
  expect pool.release(day(290), _ => 0) == []
  expect pool.next_round(day(0)) == day(291)
}

test "a limit that's shorter than two intervals counts as two" {
  max_gap = each(1h, 0s, -1h)
  var pool = feedback_box(), other = feedback_box()
  expect pool.release(day(3), _ => 0, max_gap) == []
  expect pool.held_count() == 1 and pool.next_round(day(0)) == day(4)
  expect other.release(day(4), _ => 0, max_gap) fails GapTooLong { .. }
}

test "the longest gap of all is refused or run by the same rule" {
  (earliest, latest) = (day(0) - (1 << 59) * 1us, day(0) + (1 << 59) * 1us)
  var pool = Pool<Text>.new(Policy { min_contributors: 2, wait: 1h, interval: 1us })
  expect pool.release(earliest, _ => 0) == []
  expect pool.release(latest, _ => 0, latest - earliest - 1us) fails GapTooLong { .. }
  expect pool.release(latest, _ => 0, latest - earliest) == []
}
