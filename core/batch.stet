// Turns the reports of each full category into a batch. This is the only way out for a value.

import ./report { Category, Report, contributor_count, has_company, waiting_in }
import ./shuffle { Draw, drawn, is_shuffle, shuffle }

// The values of one category, released together. It has no place for a contributor or an arrival.
pub data Batch<T: Owned + Copy> { category: Category, released_at: Moment, values: List<T> }

pub fn full_batches<T: Owned + Copy>(
  reports: [Report<T>],
  round: Moment,
  needed: Int,
  random_below: fn(Int) -> Int,
) -> List<Batch<T>> {
  claim every batch in result { is_batch_of(batch, reports, round, needed) }
  claim are_shuffled(result, reports, round, drawn())
  claim every report in reports {
    if is_in_full_category(report, reports, round, needed) {
      any batch in result { batch.category == report.path[report.level..] }
    }
  }

  claim every j in 0..result.size {
    every i in 0..j { result[i].category < result[j].category }
  }

  groups = group_by_category(reports, round)
  categories = full_categories(groups, needed)
  var batches = List<Batch<T>>()
  for at, category in categories {
    invariant batches.size == at and every i, batch in batches { batch.category == categories[i] }
    invariant are_shuffled(batches, reports, round, drawn())

    spec earlier_batches = batches
    spec earlier_draws = drawn()
    var values = groups[category].map(report => report.value)
    shuffle(edit values, random_below)
    prove is_permutation(values, waiting_in(reports, category, round).map(report => report.value))
    batches.push(Batch { category, released_at: round, values })
    prove identical(batches[..at], earlier_batches)
    prove identical(drawn()[..earlier_draws.size], earlier_draws)
    prove is_shuffle(
      batches[at].values,
      waiting_in(reports, category, round).map(report => report.value),
      drawn()[earlier_draws.size..],
    )
  }

  batches
}

fn group_by_category<T: Owned + Copy>(
  reports: [Report<T>],
  round: Moment,
) -> Map<Category, List<Report<T>>> {
  claim every category, group in result { identical(group, waiting_in(reports, category, round)) }
  claim every report in reports {
    if report.since <= round { result.has(report.category()) }
  }

  present = reports.filter(report => report.takes_part(round))
  groups = present.group_by(report => report.category())
  prove every category, group in groups {
    identical(group, waiting_in(reports, category, round))
  } by {
    waiting_in_two_steps(reports, category, round)
  }

  groups
}

// They're sorted, since the groups are in order of their first arrivals, which mustn't show.
fn full_categories<T: Owned + Copy>(
  groups: Map<Category, List<Report<T>>>,
  needed: Int,
) -> List<Category> {
  claim every category in result {
    groups.has(category) and contributor_count(groups[category]) >= needed
  }

  claim every category, group in groups {
    if contributor_count(group) >= needed { result.has(category) }
  }

  claim every j in 0..result.size {
    every i in 0..j { result[i] < result[j] }
  }

  full = groups.keys().filter(category => has_company(groups[category], needed))
  prove groups.keys().all_distinct(category => category)
  prove full.sorted().all_distinct(category => category)
  prove every j in 0..full.size {
    every i in 0..j { not (full.sorted()[j] < full.sorted()[i]) }
  }

  full.sorted()
}

// The batch has exactly the values that were waiting in its category, which was full.
pub spec fn is_batch_of<T: Owned + Copy>(
  batch: Batch<T>,
  reports: [Report<T>],
  round: Moment,
  needed: Int,
) -> Bool {
  sources = waiting_in(reports, batch.category, round)
  batch.released_at == round
    and contributor_count(sources) >= needed
    and is_permutation(batch.values, sources.map(report => report.value))
}

// Each batch in turn was shuffled by draws of its own, and none is left over.
pub spec fn are_shuffled<T: Owned + Copy>(
  batches: [Batch<T>],
  reports: [Report<T>],
  round: Moment,
  draws: [Draw],
) -> Bool {
  last = batches.last() else return draws.is_empty()
  arrivals = waiting_in(reports, last.category, round).map(report => report.value)
  start = draws.size - max(arrivals.size - 1, 0)
  start >= 0
    and is_shuffle(last.values, arrivals, draws[start..])
    and are_shuffled(batches[..batches.size - 1], reports, round, draws[..start])
}

pub spec fn is_in_full_category<T: Owned + Copy>(
  report: Report<T>,
  reports: [Report<T>],
  round: Moment,
  needed: Int,
) -> Bool {
  report.since <= round
    and contributor_count(waiting_in(reports, report.path[report.level..], round)) >= needed
}

// The reports that a round doesn't release.
pub spec fn left_by<T: Owned + Copy>(
  reports: [Report<T>],
  round: Moment,
  needed: Int,
) -> [Report<T>] {
  reports.filter(report => not is_in_full_category(report, reports, round, needed))
}

proof fn waiting_in_two_steps<T: Owned + Copy>(
  reports: [Report<T>],
  category: [Text],
  round: Moment,
) {
  claim identical(
    waiting_in(reports, category, round),
    reports
      .filter(report => report.since <= round)
      .filter(report => report.path[report.level..] == category),
  )
}
