// The harms that must never happen, worded without the rules that prevent them. This file is only
// here for its proofs, and the package's users can't import it.

import ./company { Batch, Policy, Pool }
import ./core/report { Report, contributor_count }

// No list of suspects that's shorter than the count can account for all of the reports.
pub proof fn no_smaller_group_wrote_it(reports: [Report<Text>], suspects: [Text]) {
  require every report in reports { suspects.has(report.contributor) }

  claim suspects.size >= contributor_count(reports)

  last = reports.last() else return
  earlier = reports[..reports.size - 1]
  if any report in earlier { report.contributor == last.contributor } {
    no_smaller_group_wrote_it(earlier, suspects)
  } else {
    no_smaller_group_wrote_it(earlier, suspects.filter(name => name != last.contributor))
  }
}

pub type Call = submit(Text, List<Text>, Moment) | release(Moment)

// Someone who writes alone is never published, whatever they submit and whatever the clock does.
pub fn write_alone(policy: Policy, author: Text, calls: [Call]) -> List<Batch<Text>> {
  require policy.min_contributors >= 2

  claim result.is_empty()

  var pool = Pool<Text>.new(policy), published = List<Batch<Text>>()
  for call in calls {
    invariant published.is_empty() and pool.policy == policy

    // No category can fill, since all that the pool holds is from one contributor.
    invariant pool.is_all_from(author)

    match call {
      :submit(value, path, now) => pool.submit(value, author, path, now) catch _ { continue }
      :release(now) => {
        proof pool.one_author_counts_once(author)
        published.append(pool.release(now, n => Random.below(n)))
      }
    }
  }

  published
}
