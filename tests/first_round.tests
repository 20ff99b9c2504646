// A value's wait starts at the first round that it takes part in, however early it's dated.

import bytes
import codec
import company { Pool, Terms }
import ./days { Correct, Release, Write, daily_from, outcome }
import ./helpers { acme, day, finance, legal, new_pool, payroll, pool_with, search }

// Hers is dated day 0.
const ann = Write { who: "ann", path: legal }
const bob = Write { who: "bob", path: acme, on: 20_001 }

test "a value that's dated long before a pool's first round has its whole wait" {
  expect outcome(new_pool(), [ann, bob], releases: daily_from(20_001))
    == ["day 20005, Acme: ann bob"]
  expect outcome(new_pool(), [ann, Write { ..bob, path: legal }], releases: daily_from(20_001))
    == ["day 20002, Legal/Acme: ann bob"]
}

test "so does one that comes after a round that was dated too early" {
  early: List<Release> = [
    Release { on: 0 },
    Release { on: 20_001 },
    Release { on: 20_001, max_gap: 20_001 * day },
  ]
  expect outcome(new_pool(), [ann, bob], releases: early + daily_from(20_002))
    == ["day 20001, refused", "day 20005, Acme: ann bob"]
}

test "a value can be released in its first round, but isn't discarded in it" {
  early = Write { ..ann, path: acme }
  expect outcome(new_pool(), [early], releases: daily_from(20_001)) == ["day 20004, 1 discarded"]
  expect outcome(new_pool(), [early, Write { ..bob, on: 0 }], releases: daily_from(20_001))
    == ["day 20001, Acme: ann bob"]
}

test "an outage only counts toward the wait of a value that has had a round" {
  writes = [Write { ..ann, path: acme }, Write { ..bob, path: legal, on: 1 }]
  expect outcome(new_pool(), writes, releases: [Release { on: 1 }] + daily_from(10))
    == ["day 10, 1 discarded", "day 16, 1 discarded"]
}

test "time before its first round counts for nothing in a correction" {
  pool = pool_with([Terms { category: payroll, wait: 10 * day }])
  writes = [Write { ..ann, path: search }, Write { ..bob, path: finance, on: 20_008 }]
  corrections = [Correct { who: "ann", wrong: search, right: payroll, on: each(0, 20_005) }]
  expect outcome(pool, writes, corrections, releases: daily_from(20_001))
    == ["day 20012, Finance/Acme: ann bob"]
}

// These were saved by the last version that started a wait from the submission's date.
fn earlier_save(hex: Str) -> Pool<Text> {
  saved = codec.from_hex(hex.replace("\n", "")) else panic("not hex")
  bytes.try_decode<Pool<Text>>(saved) else panic("a sound pool was refused")
}

const just_after_ann_wrote = """
  86911efd25bf340fa056d2c3f5e01b773761a583a54b59618ec51c0060d71d14021c002086593ca1084d19ab1c596144
  7c949183a18ec5b1c91c0060d71d141c0060d71d14e00043616e6e43616e6ee062454c6567616c4441636d656000
  """

test "an earlier save's value that has had no round waits from its first" {
  expect outcome(earlier_save(just_after_ann_wrote), [bob], releases: daily_from(20_001))
    == ["day 20005, Acme: ann bob"]
}

// The round of day 20,001 has moved hers up to Acme.
const just_after_her_first_round = """
  86911efd25bf340fa056d2c3f51e00600378af23061b09020d1683a54b59618ec51c0060d71d14021c002086593ca108
  4d19ab1c5961447c949183a18ec5b1c91c0060d71d141e00600378af2306e00143616e6e43616e6ee062454c6567616c
  4441636d656000
  """

test "an earlier save's value that has had a round carries on from where it was" {
  expect outcome(earlier_save(just_after_her_first_round), [bob], releases: daily_from(20_002))
    == ["day 20002, Acme: ann bob"]
}

// Ann wrote in Acme on day 0, the round of day 1 was run, and then Bob wrote in Legal.
const just_before_an_outage = """
  86911efd25bf340fa056d2c3f51c0060d71d141ba34c44ee83a54b59618ec51c0060d71d14021c002086593ca2084d19
  ab1c5961447c949183a18ec5b1c91c0060d71d141c0060d71d14e00043616e6e43616e6ee0614441636d651c00c0ae3b
  281c00c0ae3b28e00043626f6243626f62e062454c6567616c4441636d656000
  """

test "an earlier save can hold a value of each kind" {
  expect outcome(earlier_save(just_before_an_outage), [], releases: daily_from(10))
    == ["day 10, 1 discarded", "day 16, 1 discarded"]
}
