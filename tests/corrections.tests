// Correcting the path of someone who was listed in the wrong team.

import bytes
import company { EmptyPath, Pool, Terms }
import ./days { Correct, Write, daily_from, outcome, submit }
import ./helpers {
  acme, day, engineering, finance, legal, midnight, new_pool, payroll, pool_with, restarted, search,
}

const ann = Write { who: "ann", path: search }

fn move_ann(right: [Text], on: Int) -> Correct { Correct { who: "ann", wrong: search, right, on } }

// The pool in the evening of a day.
fn pool_after(writes: [Write], last_day: Int) -> Pool<Text> {
  var pool = new_pool()
  for today in 0..=last_day {
    if today > 0 { _ = pool.release(midnight(today), _ => 0) }
    for write in writes.filter(write => write.on == today) { submit(edit pool, write) }
  }

  pool
}

test "a corrected value is released with its right team, and not until the next round" {
  writes = [ann, Write { who: "bob", path: payroll }, Write { who: "cat", path: search, on: 2 }]
  expect outcome(new_pool(), writes, [move_ann(payroll, on: 2)])
    == ["day 3, Payroll/Finance/Acme: ann bob", "day 12, 1 discarded"]

  var pool = pool_after(writes, last_day: 2)
  expect pool.correct_path("ann", search, payroll) == 1
  if each(false, true) { pool = restarted(pool) }
  expect pool.release(midnight(2) + 20h, _ => 0) == [] and pool.held_count() == 3
}

test "a corrected value stays as many steps up, and its wait runs on" {
  corrections = [move_ann(payroll, on: 5)]
  expect outcome(new_pool(), [ann, Write { who: "bob", path: finance, on: 5 }], corrections)
    == ["day 6, Finance/Acme: ann bob"]
  expect outcome(new_pool(), [ann], corrections) == ["day 10, 1 discarded"]
}

test "it goes to the last category of a path that's too short" {
  corrections = [move_ann(legal, on: 8)]
  expect outcome(new_pool(), [ann], corrections) == ["day 10, 1 discarded"]
  expect outcome(new_pool(), [ann, Write { who: "bob", path: acme, on: 8 }], corrections)
    == ["day 9, Acme: ann bob"]
}

test "it stays as many steps up a path that's longer" {
  writes = [Write { ..ann, path: legal }, Write { who: "bob", path: engineering, on: 5 }]
  corrections = [Correct { who: "ann", wrong: legal, right: search, on: 5 }]
  expect outcome(new_pool(), writes, corrections) == ["day 6, Engineering/Acme: ann bob"]
  expect outcome(new_pool(), writes[..1], corrections) == ["day 10, 1 discarded"]
}

test "a correction takes every value on the wrong path, and isn't remembered" {
  writes = [
    Write { ..ann, says: "a1" },
    Write { ..ann, says: "a2" },
    Write { ..ann, says: "a3", path: legal },
    Write { ..ann, says: "a4", on: 1 },
    Write { who: "bob", says: "b", path: payroll, on: 1 },
  ]
  corrections = [2, 0].map(matches => Correct { ..move_ann(payroll, on: 0), matches })
  expect outcome(new_pool(), writes, corrections)
    == ["day 2, Payroll/Finance/Acme: a1 a2 b", "day 7, 1 discarded", "day 11, 1 discarded"]
}

test "a corrected value keeps its writer's minimum and wait" {
  pool = pool_with([Terms { category: legal, min_contributors: 3 }])
  corrections = [move_ann(legal, on: 1)]
  writes = [
    Write { ..ann, minimum: 4 },
    Write { who: "bob", path: legal },
    Write { who: "cat", path: legal },
    Write { who: "dan", path: legal, on: 2 },
  ]
  expect outcome(pool, writes, corrections) == ["day 3, Legal/Acme: ann bob cat dan"]
  expect outcome(pool, [Write { ..ann, wait: 2 * day }], corrections) == ["day 5, 1 discarded"]
}

test "a correction that matches nothing, is refused or gives the same path changes nothing" {
  var pool = pool_after([ann], last_day: 5)
  saved = bytes.encode(pool)
  match each(0..5) {
    0 => expect pool.correct_path("bob", search, payroll) == 0
    1 => expect pool.correct_path("ann", engineering, finance) == 0
    2 => expect pool.correct_path("ann", [], finance) == 0
    3 => expect pool.correct_path(each("ann", "bob"), search, []) fails EmptyPath {}
    else => expect pool.correct_path("ann", search, search) == 1
  }

  expect bytes.encode(pool) == saved
}

test "the new category's wait applies, and one that's already over leaves a last try" {
  corrections = [move_ann(payroll, on: 5)]
  expect outcome(pool_with([Terms { category: finance, wait: 10 * day }]), [ann], corrections)
    == ["day 17, 1 discarded"]

  hasty = pool_with([Terms { category: finance, wait: day }])
  expect outcome(hasty, [ann], corrections) == ["day 9, 1 discarded"]
  expect outcome(hasty, [ann, Write { who: "bob", path: finance, on: 5 }], corrections)
    == ["day 6, Finance/Acme: ann bob"]
}

test "a correction doesn't cut short a longer wait in a narrower category" {
  pool = pool_with([Terms { category: payroll, wait: 10 * day }])
  corrections = [move_ann(payroll, on: 5)]
  bob = Write { who: "bob", path: finance, on: 5, wait: 10 * day }
  expect outcome(pool, [ann, bob], corrections) == ["day 12, Finance/Acme: ann bob"]
  expect outcome(pool, [ann, Write { ..bob, path: payroll }], corrections)
    == ["day 6, Payroll/Finance/Acme: ann bob"]
  expect outcome(pool, [ann], corrections) == ["day 17, 1 discarded"]

  // Her own wait replaces Payroll's, so there's nothing to make up.
  expect outcome(pool, [Write { ..ann, wait: 3 * day }, bob], corrections)
    == ["day 6, Finance/Acme: ann bob"]
}

test "a value that has had time for the longer wait keeps its step, and no day counts twice" {
  pool = pool_with([Terms { category: payroll, wait: 4 * day }])
  corrections = [move_ann(payroll, on: 5)]
  expect outcome(pool, [ann, Write { who: "bob", path: finance, on: 5 }], corrections)
    == ["day 6, Finance/Acme: ann bob"]
  expect outcome(pool, [ann], corrections) == ["day 11, 1 discarded"]
}

test "the waits that it has to make up aren't rounded to whole days" {
  pool = pool_with([Terms { category: payroll, wait: 84h }, Terms { category: finance, wait: 84h }])
  corrections = [move_ann(payroll, on: 8)]
  expect outcome(pool, [ann, Write { who: "bob", path: acme, on: 8 }], corrections)
    == ["day 9, Acme: ann bob"]
  expect outcome(pool, [ann], corrections) == ["day 11, 1 discarded"]
}

// Ann's value would have met Bob's in Acme on day 8.
const ann_and_bob: List<Write> = [ann, Write { who: "bob", path: acme, on: 7 }]

test "correcting back isn't an undo" {
  there_and_back = [
    move_ann(acme, on: 7),
    Correct { who: "ann", wrong: acme, right: search, on: 7 },
  ]
  expect outcome(new_pool(), ann_and_bob, there_and_back)
    == ["day 11, 1 discarded", "day 16, 1 discarded"]
  expect outcome(new_pool(), ann_and_bob) == ["day 8, Acme: ann bob"]
}

test "nor is it by way of a path with longer waits" {
  pool = pool_with([Terms { category: payroll, wait: 10 * day }])
  back = Correct { who: "ann", wrong: payroll, right: search, on: 7 }
  expect outcome(pool, ann_and_bob, [move_ann(payroll, on: 7), back])
    == ["day 11, 1 discarded", "day 14, 1 discarded"]
  expect outcome(pool, ann_and_bob) == ["day 8, Acme: ann bob"]
}

test "correcting back also takes the writer's values that were on the other path all along" {
  writes = [
    ann,
    Write { ..ann, path: payroll, says: "a2" },
    Write { who: "bob", path: search, on: 1 },
  ]
  back = Correct { who: "ann", wrong: payroll, right: search, on: 1, matches: 2 }
  expect outcome(new_pool(), writes, [move_ann(payroll, on: 1), back])
    == ["day 2, Search/Engineering/Acme: a2 ann bob"]
}

test "a correction that's tried on a copy only counts if it's confirmed" {
  is_confirmed = each(false, true)
  var pool = pool_after(ann_and_bob, last_day: 7)
  var trial = copy pool
  expect trial.correct_path("ann", search, ["Other firm"]) == 1
  if is_confirmed { pool = trial }
  expect outcome(pool, [], releases: daily_from(8))
    == if is_confirmed {
      ["day 10, 1 discarded", "day 11, 1 discarded"]
    } else {
      ["day 8, Acme: ann bob"]
    }
}
