// Plays a few people's writing through daily rounds, and says what happened on each day.

import company { Batch, Period, Pool, Quorum }
import ./helpers { describe, midnight, noon, restarted }

// A submission at noon on a day. Its value is the writer's name, unless it says something else.
// `dated` is the day that the clock gives, if that's wrong.
pub data Write {
  who: Text,
  path: List<Text>,
  on: Int = 0,
  dated: Int? = none,
  says: Text? = none,
  wait: Period? = none,
  minimum: Quorum? = none,
}

// A correction in the evening of a day, and how many values it has to match.
pub data Correct { who: Text, wrong: List<Text>, right: List<Text>, on: Int, matches: Int = 1 }

// A call to `release` as a day starts, which may be dated wrongly too.
pub data Release { on: Int, dated: Int? = none, max_gap: Duration? = none }

// One a day. The default outlasts most tests' waits.
pub fn daily_from(first_day: Int, count: Size = 40) -> List<Release> {
  List.filled_by(count, days => Release { on: first_day + days })
}

pub fn submit(edit pool: Pool<Text>, write: Write) {
  Write { who, path, on, dated, says, wait, minimum } = write
  pool.submit(says else who, who, path, noon(dated else on), wait, minimum)
}

// Gives each batch, discard and refusal, which have to be the same if the pool is saved and
// restored after every call. Each release comes after the writes of earlier days, and then their
// corrections. The last has to leave the pool empty.
pub fn outcome(
  pool: Pool<Text>,
  writes: [Write],
  corrections: [Correct] = [],
  releases: [Release] = daily_from(1),
) -> List<Text> {
  events = play(pool, writes, corrections, releases, restarts: false)
  expect play(pool, writes, corrections, releases, restarts: true) == events
  events
}

type Call = write(Write) | correct(Correct) | release(Release)

fn play(
  take pool: Pool<Text>,
  writes: [Write],
  corrections: [Correct],
  releases: [Release],
  restarts: Bool,
) -> List<Text> {
  var events = List<Text>()
  for call in in_order(writes, corrections, releases) {
    match call {
      :write(write) => submit(edit pool, write)
      :correct(Correct { who, wrong, right, matches, .. }) => {
        expect pool.correct_path(who, wrong, right) == matches
      }
      :release(release) => {
        for event in events_of(edit pool, release) { events.push("day {release.on}, {event}") }
      }
    }

    if restarts { pool = restarted(pool) }
  }

  expect pool.held_count() == 0
  events
}

fn in_order(writes: [Write], corrections: [Correct], releases: [Release]) -> List<Call> {
  var calls = List<Call>(), from = Int.min_value()
  for release in releases {
    for write in writes.filter(write => from <= write.on < release.on) { calls.push(:write(write)) }
    for correction in corrections.filter(correction => from <= correction.on < release.on) {
      calls.push(:correct(correction))
    }

    calls.push(:release(release))
    from = release.on
  }

  calls
}

fn events_of(edit pool: Pool<Text>, release: Release) -> List<Text> {
  discarded_before = pool.discarded_count
  batches = batches_of(edit pool, release) catch _ { return ["refused"] }
  var events = batches.map(batch => describe(batch))
  discarded = pool.discarded_count - discarded_before
  if discarded > 0 { events.push("{discarded} discarded") }
  events
}

fn batches_of(edit pool: Pool<Text>, release: Release) -> List<Batch<Text>> {
  now = midnight(release.dated else release.on)
  max_gap = release.max_gap else return pool.release(now, _ => 0)
  pool.release(now, _ => 0, max_gap)
}
