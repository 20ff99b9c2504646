// Lemmas about two lists of reports that differ only in their contributors' names: a round or a
// correction does the same to both. None of this is ever run.

import ./batch { Batch }
import ./counting { contributor_count, contributors_of }
import ./group {
  asked_by, content_with, group_in, headcount, headcount_at_least, headcount_is_exact, waiting_in,
}
import ./report { Report, all_aged, is_corrected }
import ./round_spec { are_drawn_from_groups, is_output, is_released, left_by }
import ./rules { Rules }
import ./shuffle { Draw }

// Gives each contributor another name, and no two of them the same one.
pub spec fn is_renaming(aliases: Map<Text, Text>) -> Bool {
  every name, alias in aliases {
    every other, other_alias in aliases { (name == other) == (alias == other_alias) }
  }
}

pub spec fn is_like<T: Owned + Copy>(a: Report<T>, b: Report<T>, aliases: Map<Text, Text>) -> Bool {
  aliases.get(a.contributor) == b.contributor
    and identical(a.value, b.value)
    and a.path == b.path
    and a.wait == b.wait
    and a.min_contributors == b.min_contributors
    and a.joined == b.joined
    and a.level == b.level
    and a.since == b.since
}

pub spec fn are_alike<T: Owned + Copy>(
  a: [Report<T>],
  b: [Report<T>],
  aliases: Map<Text, Text>,
) -> Bool {
  a.size == b.size and every i in 0..a.size { is_like(a[i], b[i], aliases) }
}

// Two runs were given the same numbers, for as long as they both asked for more.
pub spec fn have_same_numbers(a: [Draw], b: [Draw]) -> Bool {
  every i in 0..min(a.size, b.size) { a[i].number == b[i].number }
}

pub proof fn the_same_are_left<T: Owned + Copy>(
  a: [Report<T>],
  b: [Report<T>],
  aliases: Map<Text, Text>,
  round: Moment,
  rules: Rules,
) {
  require is_renaming(aliases), are_alike(a, b, aliases)

  claim are_alike(left_by(a, round, rules), left_by(b, round, rules), aliases)

  prove every i in 0..a.size {
    is_released(a[i], a, round, rules) == is_released(b[i], b, round, rules)
  } by {
    the_same_are_waiting(a, b, aliases, a[i].path[a[i].level..], round)
  }

  filters_agree(
    a,
    b,
    aliases,
    report => not is_released(report, a, round, rules),
    report => not is_released(report, b, round, rules),
  )
}

pub proof fn they_age_alike<T: Owned + Copy>(
  a: [Report<T>],
  b: [Report<T>],
  aliases: Map<Text, Text>,
  round: Moment,
  last_round: Moment?,
  rules: Rules,
) {
  require are_alike(a, b, aliases)

  claim are_alike(
    all_aged(a, round, last_round, rules),
    all_aged(b, round, last_round, rules),
    aliases,
  )

  if not a.is_empty() {
    they_age_alike(a[..a.size - 1], b[..b.size - 1], aliases, round, last_round, rules)
  }
}

pub proof fn they_are_corrected_alike<T: Owned + Copy>(
  before: (Report<T>, Report<T>),
  after: (Report<T>, Report<T>),
  aliases: Map<Text, Text>,
  path: [Text],
  last_round: Moment?,
  rules: Rules,
) {
  require is_like(before.0, before.1, aliases)
  require is_corrected(after.0, before.0, path, last_round, rules)
  require is_corrected(after.1, before.1, path, last_round, rules)

  claim is_like(after.0, after.1, aliases)
}

proof fn the_same_are_waiting<T: Owned + Copy>(
  a: [Report<T>],
  b: [Report<T>],
  aliases: Map<Text, Text>,
  category: [Text],
  round: Moment,
) {
  require is_renaming(aliases), are_alike(a, b, aliases)

  spec in_a = waiting_in(a, category, round)
  spec in_b = waiting_in(b, category, round)

  claim headcount(in_a) == headcount(in_b)
  claim identical(
    group_in(a, category, round).map(report => report.value),
    group_in(b, category, round).map(report => report.value),
  )

  filters_agree(
    a,
    b,
    aliases,
    report => report.since <= round and report.path[report.level..] == category,
    report => report.since <= round and report.path[report.level..] == category,
  )
  headcounts_agree(in_a, in_b, aliases)
  the_same_are_content(in_a, in_b, aliases, headcount(in_a))
}

proof fn the_same_are_content<T: Owned + Copy>(
  a: [Report<T>],
  b: [Report<T>],
  aliases: Map<Text, Text>,
  count: Int,
) {
  require is_renaming(aliases), are_alike(a, b, aliases)

  claim are_alike(content_with(a, count), content_with(b, count), aliases)
  claim contributor_count(content_with(a, count)) == contributor_count(content_with(b, count))

  filters_agree(
    a,
    b,
    aliases,
    report => asked_by(report) <= count,
    report => asked_by(report) <= count,
  )
  counts_agree(content_with(a, count), content_with(b, count), aliases)
}

proof fn headcounts_agree<T: Owned + Copy>(
  a: [Report<T>],
  b: [Report<T>],
  aliases: Map<Text, Text>,
) {
  require is_renaming(aliases), are_alike(a, b, aliases)

  claim headcount(a) == headcount(b)

  prove headcount(a) <= headcount(b) by {
    headcount_is_exact(a)
    the_same_are_content(a, b, aliases, headcount(a))
    headcount_at_least(b, contributors_of(content_with(b, headcount(a))))
  }

  prove headcount(b) <= headcount(a) by {
    the_same_are_content(a, b, aliases, headcount(b))
    headcount_at_least(a, contributors_of(content_with(a, headcount(b))))
  }
}

proof fn filters_agree<T: Owned + Copy>(
  a: [Report<T>],
  b: [Report<T>],
  aliases: Map<Text, Text>,
  in_a: fn(Report<T>) -> Bool,
  in_b: fn(Report<T>) -> Bool,
) {
  require are_alike(a, b, aliases), every i in 0..a.size { in_a(a[i]) == in_b(b[i]) }

  claim are_alike(a.filter(in_a), b.filter(in_b), aliases)

  if not a.is_empty() {
    filters_agree(a[..a.size - 1], b[..b.size - 1], aliases, in_a, in_b)
  }
}

proof fn counts_agree<T: Owned + Copy>(a: [Report<T>], b: [Report<T>], aliases: Map<Text, Text>) {
  require is_renaming(aliases), are_alike(a, b, aliases)

  claim contributor_count(a) == contributor_count(b)

  if not a.is_empty() {
    spec last = a.size - 1
    counts_agree(a[..last], b[..last], aliases)
    prove every i in 0..last {
      (a[i].contributor == a[last].contributor) == (b[i].contributor == b[last].contributor)
    }
  }
}

pub proof fn categories_agree<T: Owned + Copy>(
  a: [Report<T>],
  b: [Report<T>],
  aliases: Map<Text, Text>,
  round: Moment,
  rules: Rules,
  from_a: [Batch<T>],
  from_b: [Batch<T>],
) {
  require is_renaming(aliases), are_alike(a, b, aliases)
  require is_output(from_a, a, round, rules), is_output(from_b, b, round, rules)

  spec in_a = from_a.map(batch => batch.category)
  spec in_b = from_b.map(batch => batch.category)

  claim in_a == in_b

  prove every category in in_a { in_b.has(category) } by {
    the_same_are_waiting(a, b, aliases, category, round)
    released_if_full(from_b, b, round, rules, category)
  }

  prove every category in in_b { in_a.has(category) } by {
    the_same_are_waiting(a, b, aliases, category, round)
    released_if_full(from_a, a, round, rules, category)
  }

  same_members_sorted(in_a, in_b, (x, y) => x < y)
}

proof fn released_if_full<T: Owned + Copy>(
  batches: [Batch<T>],
  reports: [Report<T>],
  round: Moment,
  rules: Rules,
  category: [Text],
) {
  require is_output(batches, reports, round, rules)
  require headcount(waiting_in(reports, category, round)) >= rules.minimum_in(category)

  claim any batch in batches { batch.category == category }
}

pub proof fn orders_agree<T: Owned + Copy>(
  a: [Report<T>],
  b: [Report<T>],
  aliases: Map<Text, Text>,
  round: Moment,
  from_a: [Batch<T>],
  from_b: [Batch<T>],
  draws_a: [Draw],
  draws_b: [Draw],
) {
  require is_renaming(aliases), are_alike(a, b, aliases)
  require from_a.size == from_b.size,
    every i in 0..from_a.size { from_a[i].category == from_b[i].category }
  require are_drawn_from_groups(from_a, a, round, draws_a),
    are_drawn_from_groups(from_b, b, round, draws_b)

  claim draws_a.size == draws_b.size
  claim if have_same_numbers(draws_a, draws_b) {
    every i in 0..from_a.size { identical(from_a[i].values, from_b[i].values) }
  }

  if not from_a.is_empty() {
    spec last = from_a.size - 1
    spec count = max(group_in(a, from_a[last].category, round).size - 1, 0)
    the_same_are_waiting(a, b, aliases, from_a[last].category, round)
    orders_agree(
      a,
      b,
      aliases,
      round,
      from_a[..last],
      from_b[..last],
      draws_a[..draws_a.size - count],
      draws_b[..draws_b.size - count],
    )
  }
}
