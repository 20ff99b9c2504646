// Chooses which of a category's values can go out together: the largest group that has as many
// different contributors as each of its writers asked for.
//
// A value that's content with a group's headcount can join it and spoil nothing. So the largest
// group is all the values that accept some headcount, and that number is enough to describe it.

import ./counting { contributor_count, contributors_of, counts_at_least, counts_at_most }
import ./report { Report }

// What one report asks for. These are sorted in place of the reports, to save copying the values.
data Request { contributor: Str, minimum: Int }

// How many different contributors the largest group has, or 0 if there's no group.
pub fn find_headcount<T: Owned + Copy>(reports: [Report<T>]) -> Int {
  claim result == headcount(reports)

  var requests = reports.map(report => Request {
    contributor: report.contributor,
    minimum: report.min_contributors else 1,
  })

  requests.sort_by_int(request => request.minimum)

  // A request that isn't met yet doesn't end the search, since later ones may make up its numbers.
  var seen = Set<Str>(), largest = 0
  proof headcount_at_most(reports, [])
  for at, request in requests {
    invariant has_just(seen, requests, at) and largest <= min(seen.size, headcount(reports))
    invariant largest == headcount(reports)
      or at < requests.size and requests[at].minimum <= headcount(reports)

    seen.add(request.contributor)
    proof seen_bounds_headcount(reports, requests, at, seen)
    if seen.size >= request.minimum { largest = seen.size }
  }

  largest
}

// The claims use these spec functions, which call none of the code above.

// The reports that a round finds in a category.
pub spec fn waiting_in<T: Owned + Copy>(
  reports: [Report<T>],
  category: [Text],
  round: Moment,
) -> [Report<T>] {
  reports.filter(report => report.since <= round and report.path[report.level..] == category)
}

// A writer who states no minimum is content with any batch.
pub spec fn asked_by<T: Owned + Copy>(report: Report<T>) -> Int { report.min_contributors else 1 }

// The reports whose writers asked for no more than `count` contributors.
pub spec fn content_with<T: Owned + Copy>(reports: [Report<T>], count: Int) -> [Report<T>] {
  reports.filter(report => asked_by(report) <= count)
}

// The greatest number for which that many contributors have a report that's content with it.
pub spec fn headcount<T: Owned + Copy>(reports: [Report<T>]) -> Int {
  opaque

  claim 0 <= result <= reports.size

  headcount_up_to(reports, reports.size)
}

spec fn headcount_up_to<T: Owned + Copy>(reports: [Report<T>], count: Int) -> Int {
  claim 0 <= result <= max(count, 0)

  if count <= 0 { return 0 }
  if contributor_count(content_with(reports, count)) >= count { return count }
  headcount_up_to(reports, count - 1)
}

// The largest group that a round finds in a category, in order of arrival. It's released if its
// headcount meets the category's minimum.
pub spec fn group_in<T: Owned + Copy>(
  reports: [Report<T>],
  category: [Text],
  round: Moment,
) -> [Report<T>] {
  opaque

  claim every report in result {
    report.since <= round
      and report.path.size - category.size == report.level
      and asked_by(report) <= headcount(waiting_in(reports, category, round))
      and any held in reports { identical(held, report) }
  }

  waiting = waiting_in(reports, category, round)
  content_with(waiting, headcount(waiting))
}

// The rest is only for proofs.

spec fn are_sorted_from<T: Owned + Copy>(requests: [Request], reports: [Report<T>]) -> Bool {
  (every request in requests {
    any report in reports {
      report.contributor == request.contributor and asked_by(report) == request.minimum
    }
  })
    and (every report in reports {
      any request in requests {
        report.contributor == request.contributor and asked_by(report) == request.minimum
      }
    })
    and every j in 0..requests.size {
      every i in 0..j { requests[i].minimum <= requests[j].minimum }
    }
}

// It has just the contributors of the first `count` requests.
spec fn has_just(seen: Set<Str>, requests: [Request], count: Int) -> Bool {
  count <= requests.size
    and (every i in 0..count { seen.has(requests[i].contributor) })
    and every name in seen {
      any i in 0..count { requests[i].contributor == name }
    }
}

proof fn seen_bounds_headcount<T: Owned + Copy>(
  reports: [Report<T>],
  requests: [Request],
  at: Int,
  seen: Set<Str>,
) {
  require 0 <= at < requests.size,
    are_sorted_from(requests, reports),
    has_just(seen, requests, at + 1)

  claim if seen.size >= requests[at].minimum { headcount(reports) >= seen.size }
  claim if at + 1 == requests.size or requests[at + 1].minimum > headcount(reports) {
    headcount(reports) <= seen.size
  }

  headcount_at_least(reports, seen.keys())
  prove every i in 0..at + 1 { seen.keys().has(requests[i].contributor) }

  headcount_at_most(reports, seen.keys())
}

proof fn search_finds_the_greatest<T: Owned + Copy>(reports: [Report<T>], limit: Int, count: Int) {
  spec found = headcount_up_to(reports, limit)

  claim found == 0 or contributor_count(content_with(reports, found)) >= found
  claim if count <= limit and contributor_count(content_with(reports, count)) >= count {
    found >= count
  }

  if limit > 0 { search_finds_the_greatest(reports, limit - 1, count) }
}

pub proof fn headcount_at_least<T: Owned + Copy>(reports: [Report<T>], names: [Str]) {
  require names.all_distinct(name => name)

  spec are_content = every name in names {
    any report in reports {
      report.contributor == name and asked_by(report) <= names.size
    }
  }

  claim if are_content { headcount(reports) >= names.size }

  if are_content {
    counts_at_least(content_with(reports, names.size), names)
    search_finds_the_greatest(reports, reports.size, names.size)
  }
}

proof fn headcount_at_most<T: Owned + Copy>(reports: [Report<T>], names: [Str]) {
  spec has_everyone = every report in reports {
    if asked_by(report) <= headcount(reports) { names.has(report.contributor) }
  }

  claim if has_everyone { headcount(reports) <= names.size }

  if has_everyone {
    counts_at_most(content_with(reports, headcount(reports)), names)
    headcount_is_exact(reports)
  }
}

pub proof fn headcount_is_exact<T: Owned + Copy>(reports: [Report<T>]) {
  spec group = content_with(reports, headcount(reports))

  claim contributor_count(group) == headcount(reports)

  headcount_at_least(reports, contributors_of(group))
  search_finds_the_greatest(reports, reports.size, 0)
}
