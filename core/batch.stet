// Turns the reports of each full category into a batch. This is the only way out for a value.

import ./report { Category, Report, has_company }
import ./shuffle { shuffle }

// The values of one category, released together. It has no place for a contributor or an arrival.
pub data Batch<T: Owned + Copy> { category: Category, released_at: Moment, values: List<T> }

pub fn full_batches<T: Owned + Copy>(
  reports: [Report<T>],
  round: Moment,
  needed: Int,
  random_below: fn(Int) -> Int,
) -> List<Batch<T>> {
  groups = reports.filter(report => report.takes_part(round)).group_by(report => report.category())
  var batches = List<Batch<T>>()

  // The groups are in order of their first arrivals, which mustn't show.
  for category in groups.keys().sorted() {
    group = groups[category]
    if not has_company(group, needed) { continue }
    var values = group.map(report => report.value)
    shuffle(edit values, random_below)
    batches.push(Batch { category, released_at: round, values })
  }

  batches
}
