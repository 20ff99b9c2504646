// A value is released among enough people, and as soon as there are enough.

part of proved

// Someone who writes alone is never published, whatever they submit and whatever the clock does.
fn write_alone<T: Owned + Copy>(empty: Pool<T>, author: Text, calls: [Call<T>]) -> List<Batch<T>> {
  require empty.held_count() == 0, empty.policy.min_contributors >= 2
  proved require every call in calls {
    if call is :submit(arrival) { arrival.contributor == author }
  }

  claim result.is_empty()

  var pool = copy empty, published = List<Batch<T>>()
  for call in calls {
    invariant published.is_empty() and pool.policy == empty.policy

    // No category can fill, since all that the pool holds is from one contributor.
    invariant are_all_from(pool.reports(), author)

    match call {
      :submit(arrival) => submit_arrival(edit pool, arrival)
      :correct(Correction { contributor, wrong, right }) => {
        _ = pool.correct_path(contributor, wrong, right) catch _ { continue }
      }
      :release(now, max_gap) => {
        proof one_author_counts_once(pool.reports(), author)
        published.append(pool.release(now, sides => Dice.roll(sides), max_gap) catch _ { continue })
      }
    }
  }

  published
}

// No list of suspects that's shorter than the count can account for all of the reports.
pub proof fn no_smaller_group_wrote_it<T: Owned + Copy>(reports: [Report<T>], suspects: [Text]) {
  require every report in reports { suspects.has(report.contributor) }

  claim suspects.size >= contributor_count(reports)

  last = reports.last() else return
  earlier = reports[..reports.size - 1]
  if any report in earlier { report.contributor == last.contributor } {
    no_smaller_group_wrote_it(earlier, suspects)
  } else {
    no_smaller_group_wrote_it(earlier, suspects.filter(name => name != last.contributor))
  }
}

// Any of a category's values that would be enough by themselves are released, whatever else is
// waiting there, and however many its writers asked for.
pub proof fn nobody_holds_back_the_rest<T: Owned + Copy>(
  reports: [Report<T>],
  category: [Text],
  round: Moment,
  rules: Rules,
  rest: [Report<T>],
) {
  require every report in rest {
    (any waiter in waiting_in(reports, category, round) { identical(waiter, report) })
      and contributor_count(rest) >= max(report.min_contributors else 0, rules.minimum_in(category))
  }

  claim every report in rest { is_released(report, reports, round, rules) }

  headcount_at_least(waiting_in(reports, category, round), contributors_of(rest))
}

// The rest are helpers.

spec fn are_all_from<T: Owned + Copy>(reports: [Report<T>], author: Text) -> Bool {
  every report in reports { report.contributor == author }
}

proof fn one_author_counts_once<T: Owned + Copy>(reports: [Report<T>], author: Text) {
  require are_all_from(reports, author)

  claim every category: List<Text> {
    every round: Moment { contributor_count(group_in(reports, category, round)) <= 1 }
  } by {
    repeats_count_once(group_in(reports, category, round), author)
  }
}
