// One value while it's held, and how it moves up its path.

import bytes { Bytes }
import ../company { Quorum }
import ./rules { Rules }

// A category's name, followed by those of the categories that it's inside. It takes all of them to
// tell apart two departments' teams that have the same name.
pub type Category = List<Text>

pub type Period = Duration where it > 0s

pub type Report<T: Owned + Copy> {
  pub readonly value: T,
  pub readonly contributor: Text,
  pub readonly path: List<Text>,
  // The writer's own wait and minimum, if they stated them. A save from before there were terms
  // states the policy's wait in place of none, which comes to the same in a pool that has no terms.
  pub readonly wait: Period?,
  pub readonly min_contributors: Quorum?,
  // The first round that it took part in, or until it has had one, the first that it could. The
  // exact time of its arrival is never kept.
  pub readonly joined: Moment,
  // Where it is on its path, and when its wait there began.
  pub readonly level: Size,
  pub readonly since: Moment,
} where level < path.size

pub Report<T: Owned + Copy + Bytes<For>> is Bytes

pub fn Report.new(
  take value: T,
  take contributor: Text,
  take path: List<Text>,
  wait: Period?,
  min_contributors: Quorum?,
  joined: Moment,
) -> Report<T> {
  require not path.is_empty()

  Report { value, contributor, path, wait, min_contributors, joined, level: 0, since: joined }
}

pub fn Report.category(self) -> Category {
  claim result == @path[@level..]

  copy @path[@level..]
}

pub fn Report.takes_part(self, round: Moment) -> Bool { @since <= round }

// Whether its writer would have it released among this many different contributors.
pub fn Report.accepts(self, headcount: Int) -> Bool { (@min_contributors else 1) <= headcount }

// Moves a report that the round didn't release up by one category, if its wait has passed. Returns
// none if its path has run out. The wait starts again, so a late round never skips a category.
//
// A report's own first round only starts its wait, since its date may have been too early.
pub fn Report.aged(self, round: Moment, last_round: Moment?, rules: Rules) -> Report<T>? {
  spec is_first = @since <= round and not (last_round is some(previous) and @joined <= previous)
  spec has_waited = not is_first
    and round.micros() - @since.micros() >= rules.wait_in(@path[@level..], @wait).micros()

  claim (result is none) == (has_waited and @level == @path.size - 1)
  claim if result is some(next) {
    identical(
      (next.value, next.contributor, next.path, next.wait, next.min_contributors),
      (@value, @contributor, @path, @wait, @min_contributors),
    )
      and if is_first {
        next.joined == round and next.level == 0 and next.since == round
      } else if has_waited {
        next.joined == @joined and next.level == @level + 1 and next.since == round
      } else {
        next.joined == @joined and next.level == @level and next.since == @since
      }
  }

  // A report always joins after the last round that was run, so no save needs a flag for this.
  has_had_round = last_round is some(last) and @joined <= last
  if @takes_part(round) and not has_had_round {
    return Report { ..self, joined: round, level: 0, since: round }
  }

  if round - @since < rules.find_wait(@path[@level..], @wait) { return self }
  if @level + 1 == @path.size { return none }
  Report { ..self, level: @level + 1, since: round }
}

pub fn Report.matches(self, contributor: Str, path: [Text]) -> Bool {
  @contributor == contributor and @path == path
}

// Puts a report as many steps up another path, or at its end, with its wait running on. If the
// narrower categories there have longer waits than it has had, it has to make up the difference.
pub fn Report.correct(edit self, path: [Text], last_round: Moment?, rules: Rules) {
  require not path.is_empty()

  claim is_corrected(self, old self, path, last_round, rules)
  claim @spare_time(rules) >= 0
  claim if path == old @path and (old self).spare_time(rules) >= 0 { identical(self, old self) }

  step = min(@level, path.size - 1)
  waited_until = max(@since, last_round else @since)
  var level = 0, reached = @joined
  while level < step {
    invariant reached.micros() == @earliest_at(level, path, rules)
    invariant level == 0 or reached <= waited_until

    wait = rules.find_wait(path[level..], @wait)
    if waited_until - reached < wait { break }
    reached += wait
    level += 1
  }

  since = if level == step { max(@since, reached) } else { reached }
  self = Report { ..self, path, level, since }
}

// Whether each has had time for its whole wait in every category that it has left.
pub fn have_waited_in_full<T: Owned + Copy>(reports: [Report<T>], rules: Rules) -> Bool {
  claim result == every report in reports { report.spare_time(rules) >= 0 }

  reports.all(report => report.has_waited_in_full(rules))
}

fn Report.has_waited_in_full(self, rules: Rules) -> Bool {
  claim result == (@spare_time(rules) >= 0)

  var spare = @since.micros() - @joined.micros()
  for level in 0..@level {
    invariant spare == @since.micros() - @joined.micros() - rules.waits_along(@path, level, @wait)

    if spare < 0 { return false }
    spare -= rules.find_wait(@path[level..], @wait).micros()
  }

  spare >= 0
}

// The claims are written in these terms, which share nothing with the code above.

// How much longer it took to reach its category than its waits in the narrower ones add up to.
pub spec fn Report.spare_time(self, rules: Rules) -> Int {
  @since.micros() - @joined.micros() - rules.waits_along(@path, @level, @wait)
}

// When it would reach a step of a path if it waited no longer than it had to, in microseconds.
pub spec fn Report.earliest_at(self, step: Int, path: [Text], rules: Rules) -> Int {
  @joined.micros() + rules.waits_along(path, step, @wait)
}

// It has the new path, and is as near to its old step as the time that it has waited allows.
pub spec fn is_corrected<T: Owned + Copy>(
  after: Report<T>,
  before: Report<T>,
  path: [Text],
  last_round: Moment?,
  rules: Rules,
) -> Bool {
  step = min(before.level, path.size - 1)
  latest = max(before.since, last_round else before.since).micros()
  earliest = before.earliest_at(after.level, path, rules)
  identical(
    (after.value, after.contributor, after.wait, after.min_contributors, after.joined),
    (before.value, before.contributor, before.wait, before.min_contributors, before.joined),
  )
    and after.path == path
    and after.level <= step
    and (after.level == 0 or earliest <= latest)
    and if after.level == step {
      after.since.micros() == max(before.since.micros(), earliest)
    } else {
      after.since.micros() == earliest and before.earliest_at(after.level + 1, path, rules) > latest
    }
}

// `aged` has claims of its own, which say what this is.
pub spec fn all_aged<T: Owned + Copy>(
  reports: [Report<T>],
  round: Moment,
  last_round: Moment?,
  rules: Rules,
) -> [Report<T>] {
  reports.filter_map(report => report.aged(round, last_round, rules))
}

pub proof fn aging_cuts_no_wait<T: Owned + Copy>(
  reports: [Report<T>],
  round: Moment,
  last_round: Moment?,
  rules: Rules,
) {
  require every report in reports { report.spare_time(rules) >= 0 }

  claim every report in all_aged(reports, round, last_round, rules) {
    report.spare_time(rules) >= 0
  }

  if not reports.is_empty() {
    aging_cuts_no_wait(reports[..reports.size - 1], round, last_round, rules)
  }
}
