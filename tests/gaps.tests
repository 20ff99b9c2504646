// One wrong date mustn't stop a pool, and a real outage mustn't either.

import bytes
import company { GapTooLong, Policy, Pool }
import ./days { Release, Write, daily_from, outcome }
import ./helpers { acme, day, midnight, new_pool, noon, restarted }

// It holds Ann's value, and has run the round of day 1.
fn feedback_box() -> Pool<Text> {
  var pool = new_pool()
  pool.submit("a", "ann", acme, noon(0))
  _ = pool.release(midnight(1), _ => 0)
  pool
}

fn expect_refused(edit pool: Pool<Text>, now: Moment, last_round: Moment, due_round: Moment) {
  saved = bytes.encode(pool)
  expect pool.release(now, _ => panic("a refused release drew a number")) fails GapTooLong(refusal)
    and refusal == GapTooLong { last_round, due_round }
  expect bytes.encode(pool) == saved
}

test "a release that's dated decades ahead loses no value, and stops no round" {
  var pool = feedback_box()
  expect_refused(edit pool, midnight(20_000), midnight(1), midnight(20_000))
  pool.submit("b", "bob", acme, noon(1))
  batches = pool.release(midnight(2), _ => 0)
  expect batches.size == 1 and batches[0].released_at == midnight(2)
  expect batches[0].values.sorted() == ["a", "b"]
}

test "a refused release draws no number for a category that's full" {
  var pool = feedback_box()
  pool.submit("b", "bob", acme, noon(1))
  expect_refused(edit pool, midnight(200) + 5h, midnight(1), midnight(200))
}

test "a gap of 90 days is run, however late in its interval" {
  var pool = feedback_box()
  expect pool.release(midnight(91) + 23h + 59m, _ => 0) == []
  expect pool.held_count() == 0 and pool.discarded_count == 1
}

test "a gap of 91 days is refused, after a restart too" {
  var pool = feedback_box()
  if each(false, true) { pool = restarted(pool) }
  expect_refused(edit pool, midnight(92), midnight(1), midnight(92))
}

test "a pool with long intervals may miss one round, but not two" {
  var pool = Pool<Text>.new(Policy { min_contributors: 1, wait: 72h, interval: 100 * day })
  expect pool.release(midnight(100), _ => 0) == []
  pool.submit("a", "ann", acme, midnight(100))
  expect_refused(edit pool, midnight(400), midnight(100), midnight(400))
  expect pool.release(midnight(399), _ => 0).map(batch => batch.released_at) == [midnight(300)]
}

test "neither a first round nor a date in the past is refused" {
  var pool = new_pool()
  expect pool.release(midnight(20_000), _ => 0) == []
  expect pool.release(midnight(5), _ => 0) == []
  expect pool.next_round(midnight(5)) == midnight(20_001)
}

test "a longer limit gets a pool past an outage, and is for that call alone" {
  var pool = feedback_box()
  expect pool.release(midnight(200), _ => 0, max_gap: 198 * day) fails GapTooLong { .. }
  expect pool.release(midnight(200), _ => 0, max_gap: 199 * day) == []
  expect pool.held_count() == 0 and pool.discarded_count == 1
  expect_refused(edit pool, midnight(291), midnight(200), midnight(291))
  expect pool.release(midnight(290), _ => 0) == []
  expect pool.next_round(midnight(0)) == midnight(291)
}

test "a limit that's shorter than two intervals counts as two" {
  max_gap = each(1h, 0s, -1h)
  var pool = feedback_box(), other = feedback_box()
  expect pool.release(midnight(3), _ => 0, max_gap) == []
  expect pool.held_count() == 1 and pool.next_round(midnight(0)) == midnight(4)
  expect other.release(midnight(4), _ => 0, max_gap) fails GapTooLong { .. }
}

test "the longest gap of all is refused or run by the same rule" {
  (earliest, latest) = (midnight(0) - (1 << 59) * 1us, midnight(0) + (1 << 59) * 1us)
  var pool = Pool<Text>.new(Policy { min_contributors: 2, wait: 1h, interval: 1us })
  expect pool.release(earliest, _ => 0) == []
  expect pool.release(latest, _ => 0, latest - earliest - 1us) fails GapTooLong { .. }
  expect pool.release(latest, _ => 0, latest - earliest) == []
}

test "a refusal says which two rounds were too far apart" {
  var pool = feedback_box()
  expect pool.release(midnight(92), _ => 0) fails GapTooLong(refusal)
    and "{refusal}"
      == "the round of 1970-04-03T00:00:00.000Z is more than max_gap after the last, "
        + "of 1970-01-02T00:00:00.000Z"
}

// The rest are wrong dates that go unnoticed, as README.md warns.

const ann = Write { who: "ann", path: acme }
const bob = Write { who: "bob", path: acme }
const cat = Write { who: "cat", path: acme }

test "a submission that's dated ahead is held until that date, and is no company before it" {
  writes = [Write { ..ann, dated: 30 }, bob, Write { ..cat, on: 30 }]
  expect outcome(new_pool(), writes) == ["day 4, 1 discarded", "day 31, Acme: ann cat"]
  expect outcome(new_pool(), writes[..2]) == ["day 4, 1 discarded", "day 34, 1 discarded"]
}

test "a round that's ahead but within the limit ends waits, and stops rounds until that date" {
  writes = [ann, Write { ..bob, on: 1 }, Write { ..cat, on: 1 }]
  releases = [Release { on: 1 }, Release { on: 1, dated: 91 }] + daily_from(2, count: 100)
  expect outcome(new_pool(), writes, [], releases)
    == ["day 1, 1 discarded", "day 92, Acme: bob cat"]
}

test "a first round that's far ahead ends no wait, but stops rounds until that date" {
  releases = [Release { on: 1, dated: 400 }] + daily_from(1, count: 410)
  expect outcome(new_pool(), [ann, Write { ..bob, on: 1 }], [], releases)
    == ["day 401, Acme: ann bob"]
}
