// A value's wait starts at the first round that it takes part in, however early it's dated.

import company { Terms }
import ./days { Correct, Release, Write, daily_from, outcome }
import ./helpers { acme, day, finance, legal, new_pool, payroll, pool_with, search }

// Hers is dated day 0.
const ann = Write { who: "ann", path: legal }
const bob = Write { who: "bob", path: acme, on: 20_001 }

test "a value that's dated long before a pool's first round has its whole wait" {
  expect outcome(new_pool(), [ann, bob], releases: daily_from(20_001))
    == ["day 20005, Acme: ann bob"]
  expect outcome(new_pool(), [ann, Write { ..bob, path: legal }], releases: daily_from(20_001))
    == ["day 20002, Legal/Acme: ann bob"]
}

test "so does one that comes after a round that was dated too early" {
  early: List<Release> = [
    Release { on: 0 },
    Release { on: 20_001 },
    Release { on: 20_001, max_gap: 20_001 * day },
  ]
  expect outcome(new_pool(), [ann, bob], releases: early + daily_from(20_002))
    == ["day 20001, refused", "day 20005, Acme: ann bob"]
}

test "a value can be released in its first round, but isn't discarded in it" {
  early = Write { ..ann, path: acme }
  expect outcome(new_pool(), [early], releases: daily_from(20_001)) == ["day 20004, 1 discarded"]
  expect outcome(new_pool(), [early, Write { ..bob, on: 0 }], releases: daily_from(20_001))
    == ["day 20001, Acme: ann bob"]
}

test "an outage only counts toward the wait of a value that has had a round" {
  writes = [Write { ..ann, path: acme }, Write { ..bob, path: legal, on: 1 }]
  expect outcome(new_pool(), writes, releases: [Release { on: 1 }] + daily_from(10))
    == ["day 10, 1 discarded", "day 16, 1 discarded"]
}

test "time before its first round counts for nothing in a correction" {
  pool = pool_with([Terms { category: payroll, wait: 10 * day }])
  writes = [Write { ..ann, path: search }, Write { ..bob, path: finance, on: 20_008 }]
  corrections = [Correct { who: "ann", wrong: search, right: payroll, on: each(0, 20_005) }]
  expect outcome(pool, writes, corrections, releases: daily_from(20_001))
    == ["day 20012, Finance/Acme: ann bob"]
}
