// What it means to count different contributors, and lemmas about that. None of this is ever run.

import ./report { Report }

// Only a contributor's first report counts.
pub spec fn contributor_count<T: Owned + Copy>(reports: [Report<T>]) -> Int {
  last = reports.last() else return 0
  earlier = reports[..reports.size - 1]
  is_repeat = any report in earlier { report.contributor == last.contributor }
  contributor_count(earlier) + if is_repeat { 0 } else { 1 }
}

pub spec fn contributors_of<T: Owned + Copy>(reports: [Report<T>]) -> [Str] {
  opaque

  claim result.size == contributor_count(reports) and result.size <= reports.size
  claim result.all_distinct(name => name)
  claim every report in reports { result.has(report.contributor) }
  claim every name in result {
    any report in reports { report.contributor == name }
  }

  last = reports.last() else return []
  earlier = contributors_of(reports[..reports.size - 1])
  if earlier.has(last.contributor) { earlier } else { earlier + [last.contributor[..]] }
}

pub proof fn counts_at_least<T: Owned + Copy>(reports: [Report<T>], names: [Str]) {
  require names.all_distinct(name => name)
  require every name in names {
    any report in reports { report.contributor == name }
  }

  claim names.size <= contributor_count(reports) <= reports.size

  pigeonhole(names, name => name, contributors_of(reports))
}

pub proof fn counts_at_most<T: Owned + Copy>(reports: [Report<T>], names: [Str]) {
  require every report in reports { names.has(report.contributor) }

  claim contributor_count(reports) <= names.size

  pigeonhole(contributors_of(reports), name => name, names)
}

pub proof fn repeats_count_once<T: Owned + Copy>(reports: [Report<T>], author: Text) {
  require every report in reports { report.contributor == author }

  claim contributor_count(reports) <= 1

  if reports.size > 1 { repeats_count_once(reports[..reports.size - 1], author) }
}
