// Plays a few people's writing through daily rounds, and says what happened on each day.

import company { Period, Pool, Quorum }
import ./helpers { midnight, noon, restarted }

// A submission at noon on a day. Its value is the writer's name, unless it says something else.
pub data Write {
  who: Text,
  path: List<Text>,
  on: Int = 0,
  says: Text? = none,
  wait: Period? = none,
  minimum: Quorum? = none,
}

// A correction in the evening of a day, and how many values it has to match.
pub data Correct { who: Text, wrong: List<Text>, right: List<Text>, on: Int, matches: Int = 1 }

pub fn submit(edit pool: Pool<Text>, write: Write) {
  Write { who, path, on, says, wait, minimum } = write
  pool.submit(says else who, who, path, noon(on), wait, minimum)
}

// Gives each batch and discard, which have to be the same if the pool is saved and restored after
// every call. Rounds are run from `first_day` on, and whatever is dated earlier comes before that.
pub fn outcome(
  pool: Pool<Text>,
  writes: [Write],
  corrections: [Correct] = [],
  first_day: Int = 1,
) -> List<Text> {
  events = play(pool, writes, corrections, first_day, restarts: false)
  expect play(pool, writes, corrections, first_day, restarts: true) == events
  events
}

fn play(
  take pool: Pool<Text>,
  writes: [Write],
  corrections: [Correct],
  first_day: Int,
  restarts: Bool,
) -> List<Text> {
  var events = List<Text>()
  for today in first_day..first_day + 40 {
    for write in writes.filter(write => max(write.on + 1, first_day) == today) {
      submit(edit pool, write)
      if restarts { pool = restarted(pool) }
    }

    for correction in corrections.filter(correction => max(correction.on + 1, first_day) == today) {
      Correct { who, wrong, right, matches, .. } = correction
      expect pool.correct_path(who, wrong, right) == matches
      if restarts { pool = restarted(pool) }
    }

    discarded_before = pool.discarded_count
    for batch in pool.release(midnight(today), _ => 0) {
      events.push("day {today}, {batch.category.join("/")}: {batch.values.sorted().join(" ")}")
    }

    if restarts { pool = restarted(pool) }
    discarded = pool.discarded_count - discarded_before
    if discarded > 0 { events.push("day {today}, {discarded} discarded") }
  }

  expect pool.held_count() == 0
  events
}
