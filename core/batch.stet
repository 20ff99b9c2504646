// Turns the largest group of each full category into a batch. This is the only way out for a value.
// A category is full if that group's headcount meets its minimum.

import ./group { content_with, find_headcount, group_in, headcount, headcount_is_exact, waiting_in }
import ./report { Category, Report }
import ./round_spec {
  are_drawn_from_groups, is_batch_of, is_in_full_category, is_output, is_released,
}
import ./rules { Rules }
import ./shuffle { Draw, drawn, is_shuffle, shuffle }

part batch_lemmas

// The values of one category, released together. It has no place for a contributor or an arrival.
// A user's record of their saved types says where this is declared, so don't move it.
pub data Batch<T: Owned + Copy> { category: Category, released_at: Moment, values: List<T> }

// What a round releases, and the headcount of each category that has a batch.
pub data Released<T: Owned + Copy> { batches: List<Batch<T>>, headcounts: Map<Category, Int> }

pub fn Released.includes(self, report: Report<T>, round: Moment) -> Bool {
  report.takes_part(round)
    and @headcounts.get(report.category()) is some(count)
    and report.accepts(count)
}

pub fn full_batches<T: Owned + Copy>(
  reports: [Report<T>],
  round: Moment,
  rules: Rules,
  random_below: fn(Int) -> Int,
) -> Released<T> {
  claim is_output(result.batches, reports, round, rules)
  claim are_drawn_from_groups(result.batches, reports, round, drawn())
  claim every report in reports {
    result.includes(report, round) == is_released(report, reports, round, rules)
  }

  var released = unshuffled_batches(reports, round, rules)
  spec unshuffled = released.batches
  shuffle_each(edit released.batches, random_below)
  proof the_originals_were_the_groups(released.batches, unshuffled, reports, round, drawn())
  released
}

fn unshuffled_batches<T: Owned + Copy>(
  reports: [Report<T>],
  round: Moment,
  rules: Rules,
) -> Released<T> {
  claim is_output(result.batches, reports, round, rules)
  claim are_in_order_of_arrival(result.batches, reports, round)
  claim every report in reports {
    result.includes(report, round) == is_released(report, reports, round, rules)
  }

  waiting = group_by_category(reports, round)
  headcounts = full_headcounts(waiting, rules)
  categories = sorted_categories(headcounts)
  prove every report in reports {
    if is_in_full_category(report, reports, round, rules) { headcounts.has(report.category()) }
  }

  prove every report in reports {
    if is_in_full_category(report, reports, round, rules) {
      any category in categories { category == report.path[report.level..] }
    }
  }

  var batches = List<Batch<T>>()
  for at, category in categories {
    invariant batches.size == at and every i, batch in batches { batch.category == categories[i] }
    invariant every batch in batches { is_batch_of(batch, reports, round, rules) }
    invariant are_in_order_of_arrival(batches, reports, round)

    values = accepting_values(waiting[category], headcounts[category])
    prove identical(waiting[category], waiting_in(reports, category, round))
    prove identical(values, group_in(reports, category, round).map(report => report.value))
    proof headcount_is_exact(waiting_in(reports, category, round))
    batches.push(Batch { category, released_at: round, values })
  }

  Released { batches, headcounts }
}

fn shuffle_each<T: Owned + Copy>(edit batches: [Batch<T>], random_below: fn(Int) -> Int) {
  claim differ_only_in_order(batches, old batches)
    and are_drawn_from_originals(batches, old batches, drawn())

  for at in 0..batches.size {
    // The batches that are done account for every draw so far.
    invariant are_drawn_from_originals(batches[..at], old batches, drawn())

    shuffle(edit batches[at].values, random_below)
  }
}

fn group_by_category<T: Owned + Copy>(
  reports: [Report<T>],
  round: Moment,
) -> Map<Category, List<Report<T>>> {
  claim every category, group in result { identical(group, waiting_in(reports, category, round)) }
  claim every report in reports {
    if report.since <= round { result.has(report.category()) }
  }

  present = reports.filter(report => report.takes_part(round))
  groups = present.group_by(report => report.category())
  prove every category, group in groups {
    identical(group, waiting_in(reports, category, round))
  } by {
    waiting_in_two_steps(reports, category, round)
  }

  groups
}

fn full_headcounts<T: Owned + Copy>(
  waiting: Map<Category, List<Report<T>>>,
  rules: Rules,
) -> Map<Category, Int> {
  claim every category, count in result {
    waiting.has(category)
      and count == headcount(waiting[category])
      and count >= rules.minimum_in(category)
  }

  claim every category, reports in waiting {
    if headcount(reports) >= rules.minimum_in(category) { result.has(category) }
  }

  var headcounts = Map<Category, Int>()
  for category, reports in waiting {
    count = find_headcount(reports)
    if count >= rules.find_minimum(category) { headcounts[category] = count }
  }

  headcounts
}

// They're sorted, since the categories are in order of their first arrivals, which mustn't show.
fn sorted_categories(headcounts: Map<Category, Int>) -> List<Category> {
  claim every category in result { headcounts.has(category) }
  claim every category, _ in headcounts { result.has(category) }
  claim every j in 0..result.size {
    every i in 0..j { result[i] < result[j] }
  }

  full = headcounts.keys()
  prove full.all_distinct(category => category)
  prove full.sorted().all_distinct(category => category)
  prove every j in 0..full.size {
    every i in 0..j { not (full.sorted()[j] < full.sorted()[i]) }
  }

  full.sorted()
}

// They stay in order of arrival, so a batch's order can't depend on what its writers asked for.
fn accepting_values<T: Owned + Copy>(reports: [Report<T>], count: Int) -> List<T> {
  claim identical(result, content_with(reports, count).map(report => report.value))

  reports.filter_map(report => if report.accepts(count) { some(report.value) } else { none })
}
