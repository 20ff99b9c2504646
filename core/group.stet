// Chooses which of a category's values can go out together: the largest group that has as many
// different contributors as each of its writers asked for.
//
// A value that's content with a group's headcount can join it and spoil nothing. So the largest
// group is all the values that accept some headcount, and that number is enough to describe it.

import ./report { Report, contributor_count, waiting_in }

// What one report asks for. These are sorted in place of the reports, to save copying the values.
data Request { contributor: Str, minimum: Int }

// How many different contributors the largest group has, or 0 if there's no group.
pub fn find_headcount<T: Owned + Copy>(reports: [Report<T>]) -> Int {
  claim result == headcount(reports)

  var requests = reports.map(report => Request {
    contributor: report.contributor,
    minimum: report.min_contributors else 1,
  })

  requests.sort_by_int(request => request.minimum)

  // A request that isn't met yet doesn't end the search, since later ones may make up its numbers.
  var seen = Set<Str>(), largest = 0
  for request in requests {
    seen.add(request.contributor)
    if seen.size >= request.minimum { largest = seen.size }
  }

  largest
}

// The claims are written in these terms, which share nothing with the code above.

// The reports whose writers asked for no more than `count` contributors.
pub spec fn content_with<T: Owned + Copy>(reports: [Report<T>], count: Int) -> [Report<T>] {
  reports.filter(report => (report.min_contributors else 1) <= count)
}

// The greatest number for which that many contributors have a report that's content with it.
pub spec fn headcount<T: Owned + Copy>(reports: [Report<T>]) -> Int {
  headcount_up_to(reports, reports.size)
}

spec fn headcount_up_to<T: Owned + Copy>(reports: [Report<T>], count: Int) -> Int {
  if count <= 0 { return 0 }
  if contributor_count(content_with(reports, count)) >= count { return count }
  headcount_up_to(reports, count - 1)
}

// The largest group that a round finds in a category, in order of arrival. It's released if its
// headcount meets the category's minimum.
pub spec fn group_in<T: Owned + Copy>(
  reports: [Report<T>],
  category: [Text],
  round: Moment,
) -> [Report<T>] {
  waiting = waiting_in(reports, category, round)
  content_with(waiting, headcount(waiting))
}
