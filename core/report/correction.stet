// What a correction does to a report.

part of report

pub fn Report.matches(self, contributor: Str, path: [Text]) -> Bool {
  @contributor == contributor and @path == path
}

// Puts a report as many steps up another path, or at its end, with its wait running on. If the
// narrower categories there have longer waits than it has had, it has to make up the difference.
pub fn Report.correct(edit self, path: [Text], last_round: Moment?, rules: Rules) {
  require not path.is_empty()

  claim is_corrected(self, old self, path, last_round, rules)
  claim @spare_time(rules) >= 0
  claim if path == old @path and (old self).spare_time(rules) >= 0 { identical(self, old self) }

  step = min(@level, path.size - 1)

  // A correction has no clock, so time only counts up to the last round. A report that hasn't had a
  // round yet has waited for no time at all.
  waited_until = max(@since, last_round else @since)
  var level = 0, reached = @joined
  while level < step {
    invariant reached.micros() == @earliest_at(level, path, rules)
    invariant level == 0 or reached <= waited_until

    wait = rules.find_wait(path[level..], @wait)
    if waited_until - reached < wait { break }
    reached += wait
    level += 1
  }

  since = if level == step { max(@since, reached) } else { reached }
  self = Report { ..self, path, level, since }
}

// The claims use these spec functions, which call none of the code above.

// When it would reach a step of a path if it waited no longer than it had to, in microseconds.
pub spec fn Report.earliest_at(self, step: Int, path: [Text], rules: Rules) -> Int {
  @joined.micros() + rules.waits_along(path, step, @wait)
}

// It has the new path, and is as near to its old step as the time that it has waited allows.
pub spec fn is_corrected<T: Owned + Copy>(
  after: Report<T>,
  before: Report<T>,
  path: [Text],
  last_round: Moment?,
  rules: Rules,
) -> Bool {
  step = min(before.level, path.size - 1)
  latest = max(before.since, last_round else before.since).micros()
  earliest = before.earliest_at(after.level, path, rules)
  identical(
    (after.value, after.contributor, after.wait, after.min_contributors, after.joined),
    (before.value, before.contributor, before.wait, before.min_contributors, before.joined),
  )
    and after.path == path
    and after.level <= step
    and (after.level == 0 or earliest <= latest)
    and if after.level == step {
      after.since.micros() == max(before.since.micros(), earliest)
    } else {
      after.since.micros() == earliest and before.earliest_at(after.level + 1, path, rules) > latest
    }
}
