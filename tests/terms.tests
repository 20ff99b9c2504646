// A category's own wait and minimum.

import company { BadTerms, Pool, Terms }
import ./days { Write, outcome }
import ./helpers {
  acme, day, engineering, legal, new_pool, patents, policy, pool_with, restarted, search,
}

fn quiet_box() -> Pool<Text> {
  pool_with([Terms { category: engineering, wait: day }, Terms { category: acme, wait: 30 * day }])
}

test "a value waits in each category for as long as that category says" {
  ann = Write { who: "ann", path: search }
  expect outcome(quiet_box(), [ann]) == ["day 35, 1 discarded"]
  expect outcome(quiet_box(), [ann, Write { who: "bob", path: acme }]) == ["day 6, Acme: ann bob"]
  expect outcome(quiet_box(), [ann, Write { who: "bob", path: acme, on: 34 }])
    == ["day 35, Acme: ann bob"]
}

test "a submission's wait replaces every category's, even if it's the same as the policy's" {
  (wait, discarded_on) = each((2 * day, 7), (policy.wait, 10))
  expect outcome(quiet_box(), [Write { who: "ann", path: search, wait }])
    == ["day {discarded_on}, 1 discarded"]
}

fn careful_box() -> Pool<Text> { pool_with([Terms { category: legal, min_contributors: 3 }]) }

test "a category's minimum holds whatever its writers ask for, and not in the one above" {
  writes = [
    Write { who: "ann", path: legal, minimum: 1 },
    Write { who: "bob", path: legal, minimum: 2 },
    Write { who: "cat", path: legal, on: 3 },
  ]
  expect outcome(careful_box(), writes[..2]) == ["day 5, Acme: ann bob"]
  expect outcome(careful_box(), writes) == ["day 4, Legal/Acme: ann bob cat"]
}

test "terms don't apply inside their category, or to another of the same name" {
  path: List<Text> = each(patents, ["Legal", "Other"], ["Legal"])
  expect outcome(careful_box(), [Write { who: "ann", path }, Write { who: "bob", path }])
    == ["day 1, {path.join("/")}: ann bob"]
}

const for_nothing = Terms { category: [], wait: day }
const enough = Terms { category: legal, min_contributors: 2 }
const too_few = Terms { category: legal, min_contributors: 1 }

test "each kind of bad terms is refused for its own reason" {
  expect pool_with([for_nothing]) fails BadTerms { category: [], reason: :empty_category }
  expect pool_with([enough, enough]) fails BadTerms {
    category: ["Legal", "Acme"],
    reason: :named_twice,
  }

  expect pool_with([too_few]) fails BadTerms {
    category: ["Legal", "Acme"],
    reason: :minimum_below_policy,
  }
}

fn refusal_of(terms: [Terms]) -> Text {
  _ = pool_with(terms) catch refusal { return "{refusal}" }
  "accepted"
}

test "a refusal gives the first bad entry, and the first of its reasons" {
  expect refusal_of([too_few, each(for_nothing, enough)])
    == `terms give ["Legal", "Acme"] a minimum below the policy's`
  expect refusal_of([enough, for_nothing, enough]) == "terms need a category"
  expect refusal_of([Terms { category: [], min_contributors: 1 }]) == "terms need a category"
  expect refusal_of([enough, too_few]) == `terms name ["Legal", "Acme"] twice`
}

test "terms are read back in order of category, after a save too" {
  other_legal = Terms { category: ["Legal", "Other"], wait: day, min_contributors: 9 }
  blank = Terms { category: acme }
  pool = pool_with([other_legal, blank, enough])
  expect pool.terms == [blank, enough, other_legal]
  expect restarted(pool).terms == pool.terms
  expect new_pool().terms == [] and pool_with([]).terms == []
}
