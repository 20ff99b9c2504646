// A category's own wait and minimum.

import company { BadTerms, Pool, Terms }
import ./days { acme, day, legal, policy, restarted }

fn pool_with(terms: [Terms]) -> Pool<Text> { Pool<Text>.with_terms(policy, terms) }

const for_nothing = Terms { category: [], wait: day }
const enough = Terms { category: legal, min_contributors: 2 }
const too_few = Terms { category: legal, min_contributors: 1 }

test "each kind of bad terms is refused for its own reason" {
  expect pool_with([for_nothing]) fails BadTerms { category: [], reason: :empty_category }
  expect pool_with([enough, enough]) fails BadTerms {
    category: ["Legal", "Acme"],
    reason: :named_twice,
  }

  expect pool_with([too_few]) fails BadTerms {
    category: ["Legal", "Acme"],
    reason: :minimum_below_policy,
  }
}

fn refusal_of(terms: [Terms]) -> Text {
  _ = pool_with(terms) catch refusal { return "{refusal}" }
  "accepted"
}

test "a refusal gives the first bad entry, and the first of its reasons" {
  expect refusal_of([too_few, each(for_nothing, enough)])
    == `terms give ["Legal", "Acme"] a minimum below the policy's`
  expect refusal_of([enough, for_nothing, enough]) == "terms need a category"
  expect refusal_of([Terms { category: [], min_contributors: 1 }]) == "terms need a category"
  expect refusal_of([enough, too_few]) == `terms name ["Legal", "Acme"] twice`
}

test "terms are read back in order of category, after a save too" {
  other_legal = Terms { category: ["Legal", "Other"], wait: day, min_contributors: 9 }
  blank = Terms { category: acme }
  pool = pool_with([other_legal, blank, enough])
  expect pool.terms == [blank, enough, other_legal]
  expect restarted(pool).terms == pool.terms
  expect Pool<Text>.new(policy).terms == [] and pool_with([]).terms == []
}
