// The harms that must never happen, worded without the rules that prevent them. This file is only
// here for its proofs, and the package's users can't import it.

import ./company { Batch, Period, Policy, Pool }
import ./core/fairness
import ./core/report { Report, contributor_count }

// No list of suspects that's shorter than the count can account for all of the reports.
proof fn no_smaller_group_wrote_it<T: Owned + Copy>(reports: [Report<T>], suspects: [Text]) {
  require every report in reports { suspects.has(report.contributor) }

  claim suspects.size >= contributor_count(reports)

  last = reports.last() else return
  earlier = reports[..reports.size - 1]
  if any report in earlier { report.contributor == last.contributor } {
    no_smaller_group_wrote_it(earlier, suspects)
  } else {
    no_smaller_group_wrote_it(earlier, suspects.filter(name => name != last.contributor))
  }
}

// Stands for the user's randomness. Nothing is promised of its answers, so the proofs hold for any:
// fair or biased, repeated, or out of range.
pub port Dice {
  roll(sides: Int) -> Int
}

pub type Call<T: Owned + Copy> = submit(T, List<Text>, Moment, Period?) | release(Moment)

// Someone who writes alone is never published, whatever they submit and whatever the clock does.
fn write_alone<T: Owned + Copy>(policy: Policy, author: Text, calls: [Call<T>]) -> List<Batch<T>> {
  require policy.min_contributors >= 2

  claim result.is_empty()

  var pool = Pool<T>.new(policy), published = List<Batch<T>>()
  for call in calls {
    invariant published.is_empty() and pool.policy == policy

    // No category can fill, since all that the pool holds is from one contributor.
    invariant pool.is_all_from(author)

    match call {
      :submit(value, path, now, wait) => pool.submit(value, author, path, now, wait) catch _ {
        continue
      }
      :release(now) => {
        proof pool.one_author_counts_once(author)
        published.append(pool.release(now, sides => Dice.roll(sides)))
      }
    }
  }

  published
}

// Types that a user might have. One has a float, which needn't equal itself, and a Map, whose order
// `==` ignores. The other's values can't be told apart at all.
type Answer = skipped | score(F64) | choices(Map<Text, Int>, Text?)
data Signature {}

// Stet proves generic code for each type that it's called with, so this chooses the types.
pub fn prove_for_each_type(policy: Policy) {
  prove_for<Text>(policy)
  prove_for<Int>(policy)
  prove_for<Answer>(policy)
  prove_for<Signature>(policy)
}

// Name every law here. Each is proved for all of its arguments, and not just for these.
fn prove_for<T: Owned + Copy>(policy: Policy) {
  proof no_smaller_group_wrote_it<T>([], [])
  proof fairness.every_order_can_be_drawn<T>([], [])
  proof fairness.no_order_is_drawn_twice<T>([], [], [], [])
  _ = write_alone<T>(policy, "", [])
}
