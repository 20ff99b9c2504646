// Says what a round has to release and leave, in the spec functions that `Pool.release` and the
// laws use in their claims. None of this is ever run, and it calls none of the code in batch.stet.

import ./batch { Batch }
import ./counting { contributor_count }
import ./group { asked_by, group_in, headcount, waiting_in }
import ./moments { moment_limit }
import ./report { Period, Report }
import ./rules { Rules }
import ./shuffle { Draw, is_shuffle }

// The gap since the last round is more than both `max_gap` and two intervals.
pub spec fn is_too_long_after(
  round: Moment,
  last_round: Moment?,
  max_gap: Duration,
  interval: Period,
) -> Bool {
  last_round is some(previous)
    and round.micros() - previous.micros() > max(max_gap.micros(), 2 * interval.micros())
}

// The batches are just those that a round has to release, with their values in any order.
pub spec fn is_output<T: Owned + Copy>(
  batches: [Batch<T>],
  reports: [Report<T>],
  round: Moment,
  rules: Rules,
) -> Bool {
  (every batch in batches { is_batch_of(batch, reports, round, rules) })
    and cover_every_full_category(batches, reports, round, rules)
    and are_sorted_by_category(batches)
}

// The batch has exactly the values of its category's largest group, whose contributors are as many
// as the category needs, and as each of its writers asked for.
pub spec fn is_batch_of<T: Owned + Copy>(
  batch: Batch<T>,
  reports: [Report<T>],
  round: Moment,
  rules: Rules,
) -> Bool {
  sources = group_in(reports, batch.category, round)
  batch.released_at == round
    and contributor_count(sources) >= rules.minimum_in(batch.category)
    and contributor_count(sources) == headcount(waiting_in(reports, batch.category, round))
    and is_permutation(batch.values, sources.map(report => report.value))
}

// No value is among fewer than its writer, its category or the policy asked for.
pub spec fn has_enough_company<T: Owned + Copy>(
  batch: Batch<T>,
  reports: [Report<T>],
  round: Moment,
  rules: Rules,
) -> Bool {
  sources = group_in(reports, batch.category, round)
  every report in sources {
    contributor_count(sources) >= max(
      report.min_contributors else 0,
      max(rules.minimum_in(batch.category), rules.policy.min_contributors),
    )
  }
}

// Each of the batch's values has waited in full for each narrower category on its path.
pub spec fn has_served_its_waits<T: Owned + Copy>(
  batch: Batch<T>,
  reports: [Report<T>],
  round: Moment,
  rules: Rules,
) -> Bool {
  every report in group_in(reports, batch.category, round) {
    batch.released_at.micros() - report.joined.micros()
      >= rules.waits_along(report.path, report.path.size - batch.category.size, report.wait)
  }
}

// Its time is `now` rounded down to the interval, unless that would be before the earliest Moment.
pub spec fn is_dated_by_interval<T: Owned + Copy>(
  batch: Batch<T>,
  now: Moment,
  interval: Period,
) -> Bool {
  batch.released_at.micros()
    == max(now.micros() - now.micros().floor_mod(interval.micros()), -moment_limit)
}

// They're in order of category, and none comes twice.
pub spec fn are_sorted_by_category<T: Owned + Copy>(batches: [Batch<T>]) -> Bool {
  every j in 0..batches.size {
    every i in 0..j { batches[i].category < batches[j].category }
  }
}

pub spec fn cover_every_full_category<T: Owned + Copy>(
  batches: [Batch<T>],
  reports: [Report<T>],
  round: Moment,
  rules: Rules,
) -> Bool {
  every report in reports {
    if is_in_full_category(report, reports, round, rules) {
      any batch in batches { batch.category == report.path[report.level..] }
    }
  }
}

// Each batch in turn is what its own draws make of its group's order of arrival, and no draw is
// left over.
pub spec fn are_drawn_from_groups<T: Owned + Copy>(
  batches: [Batch<T>],
  reports: [Report<T>],
  round: Moment,
  draws: [Draw],
) -> Bool {
  last = batches.last() else return draws.is_empty()
  arrivals = group_in(reports, last.category, round).map(report => report.value)
  start = draws.size - max(arrivals.size - 1, 0)
  start >= 0
    and is_shuffle(last.values, arrivals, draws[start..])
    and are_drawn_from_groups(batches[..batches.size - 1], reports, round, draws[..start])
}

pub spec fn is_in_full_category<T: Owned + Copy>(
  report: Report<T>,
  reports: [Report<T>],
  round: Moment,
  rules: Rules,
) -> Bool {
  category = report.path[report.level..]
  report.since <= round
    and headcount(waiting_in(reports, category, round)) >= rules.minimum_in(category)
}

pub spec fn is_released<T: Owned + Copy>(
  report: Report<T>,
  reports: [Report<T>],
  round: Moment,
  rules: Rules,
) -> Bool {
  is_in_full_category(report, reports, round, rules)
    and asked_by(report) <= headcount(waiting_in(reports, report.path[report.level..], round))
}

// The reports that a round doesn't release.
pub spec fn left_by<T: Owned + Copy>(
  reports: [Report<T>],
  round: Moment,
  rules: Rules,
) -> [Report<T>] {
  reports.filter(report => not is_released(report, reports, round, rules))
}
