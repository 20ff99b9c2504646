// Turns the largest group of each full category into a batch. This is the only way out for a value.
// A category is full if that group's headcount meets its minimum.

import ./counting { contributor_count }
import ./group {
  asked_by, content_with, find_headcount, group_in, headcount, headcount_is_exact, waiting_in,
}
import ./report { Category, Report }
import ./rules { Rules }
import ./shuffle { Draw, drawn, is_shuffle, shuffle }

// The values of one category, released together. It has no place for a contributor or an arrival.
pub data Batch<T: Owned + Copy> { category: Category, released_at: Moment, values: List<T> }

// What a round releases, and the headcount of each category that has a batch.
pub data Released<T: Owned + Copy> { batches: List<Batch<T>>, headcounts: Map<Category, Int> }

pub fn Released.includes(self, report: Report<T>, round: Moment) -> Bool {
  report.takes_part(round)
    and @headcounts.get(report.category()) is some(count)
    and report.accepts(count)
}

pub fn full_batches<T: Owned + Copy>(
  reports: [Report<T>],
  round: Moment,
  rules: Rules,
  random_below: fn(Int) -> Int,
) -> Released<T> {
  claim is_output(result.batches, reports, round, rules)
  claim are_shuffled(result.batches, reports, round, drawn())
  claim every report in reports {
    result.includes(report, round) == is_released(report, reports, round, rules)
  }

  var released = unshuffled_batches(reports, round, rules)
  spec unshuffled = released.batches
  shuffle_each(edit released.batches, random_below)
  proof shuffles_are_of_groups(released.batches, unshuffled, reports, round, drawn())
  released
}

fn unshuffled_batches<T: Owned + Copy>(
  reports: [Report<T>],
  round: Moment,
  rules: Rules,
) -> Released<T> {
  claim is_output(result.batches, reports, round, rules)
  claim are_in_order_of_arrival(result.batches, reports, round)
  claim every report in reports {
    result.includes(report, round) == is_released(report, reports, round, rules)
  }

  waiting = group_by_category(reports, round)
  headcounts = full_headcounts(waiting, rules)
  categories = sorted_categories(headcounts)
  prove every report in reports {
    if is_in_full_category(report, reports, round, rules) { headcounts.has(report.category()) }
  }

  prove every report in reports {
    if is_in_full_category(report, reports, round, rules) {
      any category in categories { category == report.path[report.level..] }
    }
  }

  var batches = List<Batch<T>>()
  for at, category in categories {
    invariant batches.size == at and every i, batch in batches { batch.category == categories[i] }
    invariant every batch in batches { is_batch_of(batch, reports, round, rules) }
    invariant are_in_order_of_arrival(batches, reports, round)

    values = accepting_values(waiting[category], headcounts[category])
    prove identical(waiting[category], waiting_in(reports, category, round))
    prove identical(values, group_in(reports, category, round).map(report => report.value))
    proof headcount_is_exact(waiting_in(reports, category, round))
    batches.push(Batch { category, released_at: round, values })
  }

  Released { batches, headcounts }
}

fn shuffle_each<T: Owned + Copy>(edit batches: [Batch<T>], random_below: fn(Int) -> Int) {
  claim are_reordered(batches, old batches) and are_shuffles(batches, old batches, drawn())

  for at in 0..batches.size {
    // The batches that are done account for every draw so far.
    invariant are_shuffles(batches[..at], old batches, drawn())

    shuffle(edit batches[at].values, random_below)
  }
}

fn group_by_category<T: Owned + Copy>(
  reports: [Report<T>],
  round: Moment,
) -> Map<Category, List<Report<T>>> {
  claim every category, group in result { identical(group, waiting_in(reports, category, round)) }
  claim every report in reports {
    if report.since <= round { result.has(report.category()) }
  }

  present = reports.filter(report => report.takes_part(round))
  groups = present.group_by(report => report.category())
  prove every category, group in groups {
    identical(group, waiting_in(reports, category, round))
  } by {
    waiting_in_two_steps(reports, category, round)
  }

  groups
}

fn full_headcounts<T: Owned + Copy>(
  waiting: Map<Category, List<Report<T>>>,
  rules: Rules,
) -> Map<Category, Int> {
  claim every category, count in result {
    waiting.has(category)
      and count == headcount(waiting[category])
      and count >= rules.minimum_in(category)
  }

  claim every category, reports in waiting {
    if headcount(reports) >= rules.minimum_in(category) { result.has(category) }
  }

  var headcounts = Map<Category, Int>()
  for category, reports in waiting {
    count = find_headcount(reports)
    if count >= rules.find_minimum(category) { headcounts[category] = count }
  }

  headcounts
}

// They're sorted, since the categories are in order of their first arrivals, which mustn't show.
fn sorted_categories(headcounts: Map<Category, Int>) -> List<Category> {
  claim every category in result { headcounts.has(category) }
  claim every category, _ in headcounts { result.has(category) }
  claim every j in 0..result.size {
    every i in 0..j { result[i] < result[j] }
  }

  full = headcounts.keys()
  prove full.all_distinct(category => category)
  prove full.sorted().all_distinct(category => category)
  prove every j in 0..full.size {
    every i in 0..j { not (full.sorted()[j] < full.sorted()[i]) }
  }

  full.sorted()
}

// They stay in order of arrival, so a batch's order can't depend on what its writers asked for.
fn accepting_values<T: Owned + Copy>(reports: [Report<T>], count: Int) -> List<T> {
  claim identical(result, content_with(reports, count).map(report => report.value))

  reports.filter_map(report => if report.accepts(count) { some(report.value) } else { none })
}

// All that `Pool.release` claims of the batches of a round that it runs, apart from their shuffles.
pub spec fn is_output<T: Owned + Copy>(
  batches: [Batch<T>],
  reports: [Report<T>],
  round: Moment,
  rules: Rules,
) -> Bool {
  (every batch in batches { is_batch_of(batch, reports, round, rules) })
    and (every report in reports {
      if is_in_full_category(report, reports, round, rules) {
        any batch in batches { batch.category == report.path[report.level..] }
      }
    })
    and every j in 0..batches.size {
      every i in 0..j { batches[i].category < batches[j].category }
    }
}

// The batch has exactly the values of its category's largest group, whose contributors are as many
// as the category needs, and as each of its writers asked for.
pub spec fn is_batch_of<T: Owned + Copy>(
  batch: Batch<T>,
  reports: [Report<T>],
  round: Moment,
  rules: Rules,
) -> Bool {
  sources = group_in(reports, batch.category, round)
  batch.released_at == round
    and contributor_count(sources) >= rules.minimum_in(batch.category)
    and contributor_count(sources) == headcount(waiting_in(reports, batch.category, round))
    and is_permutation(batch.values, sources.map(report => report.value))
}

// Each batch in turn was shuffled by draws of its own, and none is left over.
pub spec fn are_shuffled<T: Owned + Copy>(
  batches: [Batch<T>],
  reports: [Report<T>],
  round: Moment,
  draws: [Draw],
) -> Bool {
  last = batches.last() else return draws.is_empty()
  arrivals = group_in(reports, last.category, round).map(report => report.value)
  start = draws.size - max(arrivals.size - 1, 0)
  start >= 0
    and is_shuffle(last.values, arrivals, draws[start..])
    and are_shuffled(batches[..batches.size - 1], reports, round, draws[..start])
}

pub spec fn is_in_full_category<T: Owned + Copy>(
  report: Report<T>,
  reports: [Report<T>],
  round: Moment,
  rules: Rules,
) -> Bool {
  category = report.path[report.level..]
  report.since <= round
    and headcount(waiting_in(reports, category, round)) >= rules.minimum_in(category)
}

pub spec fn is_released<T: Owned + Copy>(
  report: Report<T>,
  reports: [Report<T>],
  round: Moment,
  rules: Rules,
) -> Bool {
  is_in_full_category(report, reports, round, rules)
    and asked_by(report) <= headcount(waiting_in(reports, report.path[report.level..], round))
}

// The reports that a round doesn't release.
pub spec fn left_by<T: Owned + Copy>(
  reports: [Report<T>],
  round: Moment,
  rules: Rules,
) -> [Report<T>] {
  reports.filter(report => not is_released(report, reports, round, rules))
}

// The rest is only for proofs.

spec fn are_in_order_of_arrival<T: Owned + Copy>(
  batches: [Batch<T>],
  reports: [Report<T>],
  round: Moment,
) -> Bool {
  every batch in batches {
    identical(batch.values, group_in(reports, batch.category, round).map(report => report.value))
  }
}

spec fn are_reordered<T: Owned + Copy>(batches: [Batch<T>], originals: [Batch<T>]) -> Bool {
  batches.size == originals.size and every i in 0..batches.size {
    batches[i].category == originals[i].category
      and batches[i].released_at == originals[i].released_at
      and is_permutation(batches[i].values, originals[i].values)
  }
}

// Each batch in turn is what its own draws make of the original at the same position.
spec fn are_shuffles<T: Owned + Copy>(
  batches: [Batch<T>],
  originals: [Batch<T>],
  draws: [Draw],
) -> Bool {
  last = batches.last() else return draws.is_empty()
  original = originals.get(batches.size - 1) else return false
  start = draws.size - max(original.values.size - 1, 0)
  start >= 0
    and is_shuffle(last.values, original.values, draws[start..])
    and are_shuffles(batches[..batches.size - 1], originals, draws[..start])
}

proof fn shuffles_are_of_groups<T: Owned + Copy>(
  batches: [Batch<T>],
  originals: [Batch<T>],
  reports: [Report<T>],
  round: Moment,
  draws: [Draw],
) {
  require batches.size <= originals.size,
    every i in 0..batches.size { batches[i].category == originals[i].category }
  require are_shuffles(batches, originals, draws),
    are_in_order_of_arrival(originals, reports, round)

  claim are_shuffled(batches, reports, round, draws)

  if not batches.is_empty() {
    spec last = batches.size - 1
    spec start = draws.size - max(originals[last].values.size - 1, 0)
    shuffles_are_of_groups(batches[..last], originals, reports, round, draws[..start])
  }
}

proof fn waiting_in_two_steps<T: Owned + Copy>(
  reports: [Report<T>],
  category: [Text],
  round: Moment,
) {
  claim identical(
    waiting_in(reports, category, round),
    reports
      .filter(report => report.since <= round)
      .filter(report => report.path[report.level..] == category),
  )
}
