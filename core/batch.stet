// Turns the largest group of each full category into a batch. This is the only way out for a value.
// A category is full if that group's headcount meets its minimum.

import ./group { content_with, find_headcount, group_in, headcount }
import ./report { Category, Report, contributor_count, waiting_in }
import ./rules { Rules }
import ./shuffle { Draw, drawn, is_shuffle, shuffle }

// The values of one category, released together. It has no place for a contributor or an arrival.
pub data Batch<T: Owned + Copy> { category: Category, released_at: Moment, values: List<T> }

// What a round releases, and the headcount of each category that has a batch.
pub data Released<T: Owned + Copy> { batches: List<Batch<T>>, headcounts: Map<Category, Int> }

pub fn Released.includes(self, report: Report<T>, round: Moment) -> Bool {
  report.takes_part(round)
    and @headcounts.get(report.category()) is some(count)
    and report.accepts(count)
}

pub fn full_batches<T: Owned + Copy>(
  reports: [Report<T>],
  round: Moment,
  rules: Rules,
  random_below: fn(Int) -> Int,
) -> Released<T> {
  claim every batch in result.batches { is_batch_of(batch, reports, round, rules) }
  claim are_shuffled(result.batches, reports, round, drawn())
  claim every report in reports {
    if is_in_full_category(report, reports, round, rules) {
      any batch in result.batches { batch.category == report.path[report.level..] }
    }
  }

  claim every j in 0..result.batches.size {
    every i in 0..j { result.batches[i].category < result.batches[j].category }
  }

  claim every report in reports {
    result.includes(report, round) == is_released(report, reports, round, rules)
  }

  waiting = group_by_category(reports, round)
  headcounts = full_headcounts(waiting, rules)
  categories = sorted_categories(headcounts)
  var batches = List<Batch<T>>()
  for at, category in categories {
    invariant batches.size == at and every i, batch in batches { batch.category == categories[i] }
    invariant are_shuffled(batches, reports, round, drawn())

    spec earlier_batches = batches
    spec earlier_draws = drawn()
    count = headcounts[category]
    var values = accepting_values(waiting[category], count)
    shuffle(edit values, random_below)
    prove is_permutation(values, group_in(reports, category, round).map(report => report.value))
    batches.push(Batch { category, released_at: round, values })
    prove identical(batches[..at], earlier_batches)
    prove identical(drawn()[..earlier_draws.size], earlier_draws)
    prove is_shuffle(
      batches[at].values,
      group_in(reports, category, round).map(report => report.value),
      drawn()[earlier_draws.size..],
    )
  }

  Released { batches, headcounts }
}

fn group_by_category<T: Owned + Copy>(
  reports: [Report<T>],
  round: Moment,
) -> Map<Category, List<Report<T>>> {
  claim every category, group in result { identical(group, waiting_in(reports, category, round)) }
  claim every report in reports {
    if report.since <= round { result.has(report.category()) }
  }

  present = reports.filter(report => report.takes_part(round))
  groups = present.group_by(report => report.category())
  prove every category, group in groups {
    identical(group, waiting_in(reports, category, round))
  } by {
    waiting_in_two_steps(reports, category, round)
  }

  groups
}

fn full_headcounts<T: Owned + Copy>(
  waiting: Map<Category, List<Report<T>>>,
  rules: Rules,
) -> Map<Category, Int> {
  claim every category, count in result {
    waiting.has(category)
      and count == headcount(waiting[category])
      and count >= rules.minimum_in(category)
  }

  claim every category, reports in waiting {
    if headcount(reports) >= rules.minimum_in(category) { result.has(category) }
  }

  var headcounts = Map<Category, Int>()
  for category, reports in waiting {
    count = find_headcount(reports)
    if count >= rules.find_minimum(category) { headcounts[category] = count }
  }

  headcounts
}

// They're sorted, since the categories are in order of their first arrivals, which mustn't show.
fn sorted_categories(headcounts: Map<Category, Int>) -> List<Category> {
  claim every category in result { headcounts.has(category) }
  claim every category, _ in headcounts { result.has(category) }
  claim every j in 0..result.size {
    every i in 0..j { result[i] < result[j] }
  }

  full = headcounts.keys()
  prove full.all_distinct(category => category)
  prove full.sorted().all_distinct(category => category)
  prove every j in 0..full.size {
    every i in 0..j { not (full.sorted()[j] < full.sorted()[i]) }
  }

  full.sorted()
}

// They stay in order of arrival, so a batch's order can't depend on what its writers asked for.
fn accepting_values<T: Owned + Copy>(reports: [Report<T>], count: Int) -> List<T> {
  claim identical(result, content_with(reports, count).map(report => report.value))

  reports.filter_map(report => if report.accepts(count) { some(report.value) } else { none })
}

// The batch has exactly the values of its category's largest group, whose contributors are as many
// as the category needs, and as each of its writers asked for.
pub spec fn is_batch_of<T: Owned + Copy>(
  batch: Batch<T>,
  reports: [Report<T>],
  round: Moment,
  rules: Rules,
) -> Bool {
  sources = group_in(reports, batch.category, round)
  batch.released_at == round
    and contributor_count(sources) >= rules.minimum_in(batch.category)
    and contributor_count(sources) == headcount(waiting_in(reports, batch.category, round))
    and is_permutation(batch.values, sources.map(report => report.value))
}

// Each batch in turn was shuffled by draws of its own, and none is left over.
pub spec fn are_shuffled<T: Owned + Copy>(
  batches: [Batch<T>],
  reports: [Report<T>],
  round: Moment,
  draws: [Draw],
) -> Bool {
  last = batches.last() else return draws.is_empty()
  arrivals = group_in(reports, last.category, round).map(report => report.value)
  start = draws.size - max(arrivals.size - 1, 0)
  start >= 0
    and is_shuffle(last.values, arrivals, draws[start..])
    and are_shuffled(batches[..batches.size - 1], reports, round, draws[..start])
}

pub spec fn is_in_full_category<T: Owned + Copy>(
  report: Report<T>,
  reports: [Report<T>],
  round: Moment,
  rules: Rules,
) -> Bool {
  category = report.path[report.level..]
  report.since <= round
    and headcount(waiting_in(reports, category, round)) >= rules.minimum_in(category)
}

pub spec fn is_released<T: Owned + Copy>(
  report: Report<T>,
  reports: [Report<T>],
  round: Moment,
  rules: Rules,
) -> Bool {
  is_in_full_category(report, reports, round, rules)
    and (report.min_contributors else 1)
      <= headcount(waiting_in(reports, report.path[report.level..], round))
}

// The reports that a round doesn't release.
pub spec fn left_by<T: Owned + Copy>(
  reports: [Report<T>],
  round: Moment,
  rules: Rules,
) -> [Report<T>] {
  reports.filter(report => not is_released(report, reports, round, rules))
}

proof fn waiting_in_two_steps<T: Owned + Copy>(
  reports: [Report<T>],
  category: [Text],
  round: Moment,
) {
  claim identical(
    waiting_in(reports, category, round),
    reports
      .filter(report => report.since <= round)
      .filter(report => report.path[report.level..] == category),
  )
}
