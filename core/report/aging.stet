// What a round does to a report that it doesn't release.

part of report

// A report's first round starts its wait. A later one moves it up by one category if that wait has
// passed, or returns none if its path has run out.
pub fn Report.aged(self, round: Moment, last_round: Moment?, rules: Rules) -> Report<T>? {
  spec is_first = @since <= round and not (last_round is some(previous) and @joined <= previous)
  spec has_waited = not is_first
    and round.micros() - @since.micros() >= rules.wait_in(@path[@level..], @wait).micros()

  claim (result is none) == (has_waited and @level == @path.size - 1)
  claim if result is some(next) {
    identical(
      (next.value, next.contributor, next.path, next.wait, next.min_contributors),
      (@value, @contributor, @path, @wait, @min_contributors),
    )
      and if is_first {
        next.joined == round and next.level == 0 and next.since == round
      } else if has_waited {
        next.joined == @joined and next.level == @level + 1 and next.since == round
      } else {
        next.joined == @joined and next.level == @level and next.since == @since
      }
  }

  if @is_first_round(round, last_round) {
    @started_at(round)
  } else if round - @since >= rules.find_wait(@path[@level..], @wait) {
    @moved_up_at(round)
  } else {
    self
  }
}

// A report always joins after the last round that was run, so no save needs a flag for this.
fn Report.is_first_round(self, round: Moment, last_round: Moment?) -> Bool {
  has_had_round = last_round is some(last) and @joined <= last
  @takes_part(round) and not has_had_round
}

// Time before this round counts for nothing, since the submission's date may have been too early.
//
// Only a round moves a report up, so this one is at level 0 already, but its type doesn't say so.
// Setting the level shows the prover that it hasn't left a category without waiting there.
fn Report.started_at(self, round: Moment) -> Report<T> {
  Report { ..self, joined: round, level: 0, since: round }
}

// The wait starts again, so a late round never skips a category.
fn Report.moved_up_at(self, round: Moment) -> Report<T>? {
  if @level + 1 == @path.size { return none }
  Report { ..self, level: @level + 1, since: round }
}

// This calls the real `aged`, so it's that function's own claims that say what becomes of a report.
pub spec fn all_aged<T: Owned + Copy>(
  reports: [Report<T>],
  round: Moment,
  last_round: Moment?,
  rules: Rules,
) -> [Report<T>] {
  reports.filter_map(report => report.aged(round, last_round, rules))
}

pub proof fn aging_cuts_no_wait<T: Owned + Copy>(
  reports: [Report<T>],
  round: Moment,
  last_round: Moment?,
  rules: Rules,
) {
  require every report in reports { report.spare_time(rules) >= 0 }

  claim every report in all_aged(reports, round, last_round, rules) {
    report.spare_time(rules) >= 0
  }

  if not reports.is_empty() {
    aging_cuts_no_wait(reports[..reports.size - 1], round, last_round, rules)
  }
}
