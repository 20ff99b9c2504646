// The waits and minimums that categories have in place of the policy's.

import ../company { Quorum }
import ./report { Category, Period }

// A user's record of their saved types says where these two are declared, so don't move them.
pub data Terms { category: Category, wait: Period? = none, min_contributors: Quorum? = none }
pub type TermsFault = empty_category | named_twice | minimum_below_policy

pub data BadTerms { category: Category, reason: TermsFault }

BadTerms is Shown {
  fn text(self) -> Text {
    match @reason {
      :empty_category => "terms need a category"
      :named_twice => "terms name {@category} twice"
      :minimum_below_policy => "terms give {@category} a minimum below the policy's"
    }
  }
}

// Refuses the first bad entry, or else sorts the terms, so that their order can't affect anything.
pub fn checked(terms: [Terms], policy_minimum: Quorum) -> List<Terms> fails BadTerms {
  claim succeeds == are_faultless(terms, terms.size, policy_minimum)
  claim if fails BadTerms(refusal) { is_first_fault(refusal, terms, policy_minimum) }
  claim if succeeds {
    is_permutation(result, terms) and are_sound(result, policy_minimum)
  }

  var named = Set<Category>()
  for at, entry in terms {
    // Every earlier entry was good, so a refusal gives the first bad one.
    invariant every i in 0..at {
      fault_at(terms, i, policy_minimum) is none and named.has(terms[i].category)
    }

    invariant every known in named {
      any i in 0..at { terms[i].category == known }
    }

    category = entry.category
    if category.is_empty() { fail BadTerms { category, reason: :empty_category } }
    if not named.add(category) { fail BadTerms { category, reason: :named_twice } }
    if entry.min_contributors is some(minimum) and minimum < policy_minimum {
      fail BadTerms { category, reason: :minimum_below_policy }
    }
  }

  prove terms.all_distinct(entry => entry.category)
  terms.sorted_by(entry => entry.category)
}

spec fn fault_at(terms: [Terms], at: Int, policy_minimum: Int) -> TermsFault? {
  entry = try terms.get(at)
  if entry.category.is_empty() { return :empty_category }
  if any earlier in 0..at { terms[earlier].category == entry.category } { return :named_twice }
  if (entry.min_contributors else policy_minimum) < policy_minimum { return :minimum_below_policy }
  none
}

pub spec fn are_faultless(terms: [Terms], count: Int, policy_minimum: Int) -> Bool {
  every at in 0..count { fault_at(terms, at, policy_minimum) is none }
}

pub spec fn is_first_fault(refusal: BadTerms, terms: [Terms], policy_minimum: Int) -> Bool {
  any at in 0..terms.size {
    refusal.category == terms[at].category
      and refusal.reason == fault_at(terms, at, policy_minimum)
      and are_faultless(terms, at, policy_minimum)
  }
}

// They're as `checked` returns them. Restoring a pool tests this, so it only compares neighbors.
pub spec fn are_sound(terms: [Terms], policy_minimum: Int) -> Bool {
  (every at in 1..terms.size { terms[at - 1].category < terms[at].category })
    and every entry in terms {
      not entry.category.is_empty()
        and (entry.min_contributors else policy_minimum) >= policy_minimum
    }
}
