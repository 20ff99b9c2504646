// A checksum of all that decides when a value is released, so that a saved pool is refused if that
// was damaged. One changed letter in a name would otherwise make a lone writer count twice.
//
// It leaves out the values, whose type is the user's and may gain fields after a pool is saved.
// Saved pools hold this checksum, so it mustn't change, and a new field adds nothing unless it's
// used.

import crc { crc32c }
import ../company { Policy }
import ./report { Report }
import ./terms { Terms }

pub fn of_pool<T: Owned + Copy>(
  policy: Policy,
  terms: [Terms],
  last_round: Moment?,
  discarded_count: Size,
  held: [Report<T>],
) -> u32 {
  var sum: u32 = 0
  for number in [
    policy.min_contributors,
    policy.wait.micros(),
    policy.interval.micros(),
    discarded_count,
  ] {
    sum = add_number(sum, number)
  }

  sum = add_terms(sum, terms)
  if last_round is some(round) { sum = add_number(sum, round.micros()) }
  add_reports(sum, held)
}

fn add_reports<T: Owned + Copy>(earlier: u32, reports: [Report<T>]) -> u32 {
  var sum = earlier
  for report in reports { sum = add_report(sum, report) }
  sum
}

// The reports come last, so that a submission only has to add its own.
pub fn add_report<T: Owned + Copy>(earlier: u32, report: Report<T>) -> u32 {
  var sum = add_text(earlier, report.contributor)
  for number in [
    report.wait?.micros() else 0,
    report.joined.micros(),
    report.since.micros(),
    report.level,
    report.path.size,
  ] {
    sum = add_number(sum, number)
  }

  for name in report.path { sum = add_text(sum, name) }

  // It's negated so that it can't be taken for the size that the next report starts with.
  if report.min_contributors is some(minimum) { sum = add_number(sum, -minimum) }
  sum
}

// What isn't stated counts as 0, which no wait or minimum can be.
fn add_terms(earlier: u32, entries: [Terms]) -> u32 {
  var sum = earlier
  for entry in entries {
    for number in [
      entry.wait?.micros() else 0,
      entry.min_contributors else 0,
      entry.category.size,
    ] {
      sum = add_number(sum, number)
    }

    for name in entry.category { sum = add_text(sum, name) }
  }

  sum
}

fn add_number(earlier: u32, number: Int) -> u32 { crc32c(earlier, u64.wrap(number).le_bytes()) }

fn add_text(earlier: u32, text: Str) -> u32 { crc32c(add_number(earlier, text.size), text) }

pub proof fn last_report_is_added_last<T: Owned + Copy>(reports: [Report<T>]) {
  require not reports.is_empty()
  require reports.size <= 1 << 48  // Only a proof's lists can be longer.

  spec last = reports.size - 1

  claim every earlier: u32 {
    add_reports(earlier, reports)
      == add_report(add_reports(earlier, reports[..last]), reports[last])
  }
}
