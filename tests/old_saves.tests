// What earlier versions of the package really saved. Add to these saves, and don't change them.

import bytes { Bytes }
import codec
import company { Pool }
import ./damage { restored_despite_damage }
import ./days { Write, daily_from, outcome }
import ./helpers { acme, at, legal, policy, restored }
import ./saving { Answer, busy_pool }
import ./upgrading { Pay, restore }

fn from_hex(hex: Str) -> List<u8> { codec.from_hex(hex.replace("\n", "")) else panic("not hex") }

// `busy_pool`, as each version of the package has saved it. The first has no checksum.
const busy_pool_as_saved: List<Text> = [
  """
    84911ebf340fa0c3f51c0034e2300483a54b59618ec51b00a493d6021c00904e5a03a3074d19ab1c447c949183a1
    8ec5b1c91b00a493d61c0034e2300401820d62f8a30248746f6f206c6f756443616e6e1c00904e5a036246536561
    7263684441636d651b00a493d61c0034e2300401820d62f8a30348746f6f206c6f756443616e6e1c00904e5a0362
    465365617263684441636d651c004827ad011c004827ad0100820d62f8a3054043626f621c0034e2300462455361
    6c65734441636d6501
    """,
  """
    85911efd25bf340fa0c3f51c0034e230041b6a9c91c083a54b59618ec51b00a493d6021c00904e5a03a3074d19ab
    1c447c949183a18ec5b1c91b00a493d61c0034e2300401820d62f8a30248746f6f206c6f756443616e6e1c00904e
    5a0362465365617263684441636d651b00a493d61c0034e2300401820d62f8a30348746f6f206c6f756443616e6e
    1c00904e5a0362465365617263684441636d651c004827ad011c004827ad0100820d62f8a3054043626f621c0034
    e23004624553616c65734441636d6501
    """,
  """
    86911efd25bf340fa056d2c3f51c0034e230041be651d05683a54b59618ec51b00a493d6021c00904e5a03a3084d
    19ab1c5961447c949183a18ec5b1c91b00a493d61c0034e23004e001820d62f8a30248746f6f206c6f756443616e
    6ee062465365617263684441636d651b00a493d61c0034e23004e001820d62f8a30348746f6f206c6f756443616e
    6ee062465365617263684441636d651c004827ad011c004827ad01e000820d62f8a3054043626f621c0034e23004
    624553616c65734441636d656001
    """,
]

test "a pool that was saved with a checksum, by this version or an earlier one, carries on" {
  var saves = busy_pool_as_saved[1..].map(hex => from_hex(hex))
  saves.push(bytes.encode(busy_pool()))
  var pool = restored<Answer>(saves[each(0..saves.size)])
  expect pool.policy == busy_pool().policy and pool.next_round(at(0s)) == at(6h)
  expect pool.held_count() == 3 and pool.discarded_count == 1
  for hour in 5..=7 { expect pool.release(at(hour * 1h), _ => 0) == [] }
  batches = pool.release(at(8h), _ => 0)
  expect batches.size == 1 and batches[0].category == ["Acme"]
  expect batches[0].values.map(answer => answer.stars).sorted() == [2, 3, 5]
}

test "the save with no checksum is refused, with a damaged name or without" {
  var saved = from_hex(busy_pool_as_saved[0])
  saved[try saved.find_bytes("ann")] = each('A', 'a')
  expect bytes.try_decode<Pool<Answer>>(saved) is none
}

test "no changed byte gets the save with no checksum restored" {
  expect restored_despite_damage<Answer>(from_hex(busy_pool_as_saved[0])).is_empty()
}

test "a damaged name is noticed in what's submitted to a restored pool" {
  var pool = restored<Answer>(from_hex(busy_pool_as_saved[1]))
  for stars in [1, 2] {
    pool.submit(Answer { stars, comment: "" }, "cat", ["Legal"], at(5h))
  }

  var saved = bytes.encode(pool)
  saved[try saved.find_bytes("cat")] = 'C'
  expect bytes.try_decode<Pool<Answer>>(saved) is none
}

// Saved before there were terms, after the round of day 1. It holds only Ann's value, in Legal.
const saved_before_terms = """
  85911efd25bf340fa0c3f51c0060d71d141b3e79420683a54b59618ec51c0060d71d14021c002086593ca1074d19ab1c
  447c949183a18ec5b1c91c0060d71d141c0060d71d140043616e6e43616e6e1c002086593c62454c6567616c4441636d
  6500
  """

test "a pool that was saved before there were terms carries on" {
  pool = restored<Text>(from_hex(saved_before_terms))
  expect pool.policy == policy and pool.terms == []
  expect outcome(pool, [Write { who: "bob", path: acme, on: 3 }]) == ["day 5, Acme: ann bob"]
}

// The first save with terms. Legal has a minimum of 3 and a wait of 5 days, and Ann has written "a"
// there, stating 4.
const saved_with_terms = """
  86911efd25bf340fa056d2c3f5e01b73a9272483a54b59618ec51c0060d71d14021c002086593ca1084d19ab1c596144
  7c949183a18ec5b1c91c0060d71d141c0060d71d140400416143616e6ee062454c6567616c4441636d65a10359615e8d
  8ec50362454c6567616c4441636d651c00e034956400
  """

test "a pool that was saved with terms and a writer's minimum carries on" {
  pool = restored<Text>(from_hex(saved_with_terms))
  expect outcome(pool, [Write { who: "bob", path: legal }, Write { who: "cat", path: legal }])
    == ["day 7, Acme: bob cat", "day 9, 1 discarded"]
}

// The next three were saved by the last version that started a wait from the submission's date.

const bob = Write { who: "bob", path: acme, on: 20_001 }

// Ann has written in Legal, dated day 0.
const just_after_ann_wrote = """
  86911efd25bf340fa056d2c3f5e01b773761a583a54b59618ec51c0060d71d14021c002086593ca1084d19ab1c596144
  7c949183a18ec5b1c91c0060d71d141c0060d71d14e00043616e6e43616e6ee062454c6567616c4441636d656000
  """

test "an earlier save's value that has had no round waits from its first" {
  pool = restored<Text>(from_hex(just_after_ann_wrote))
  expect outcome(pool, [bob], releases: daily_from(20_001)) == ["day 20005, Acme: ann bob"]
}

// The round of day 20,001 has moved hers up to Acme.
const just_after_her_first_round = """
  86911efd25bf340fa056d2c3f51e00600378af23061b09020d1683a54b59618ec51c0060d71d14021c002086593ca108
  4d19ab1c5961447c949183a18ec5b1c91c0060d71d141e00600378af2306e00143616e6e43616e6ee062454c6567616c
  4441636d656000
  """

test "an earlier save's value that has had a round carries on from where it was" {
  pool = restored<Text>(from_hex(just_after_her_first_round))
  expect outcome(pool, [bob], releases: daily_from(20_002)) == ["day 20002, Acme: ann bob"]
}

// Ann wrote in Acme on day 0, the round of day 1 was run, and then Bob wrote in Legal.
const just_before_an_outage = """
  86911efd25bf340fa056d2c3f51c0060d71d141ba34c44ee83a54b59618ec51c0060d71d14021c002086593ca2084d19
  ab1c5961447c949183a18ec5b1c91c0060d71d141c0060d71d14e00043616e6e43616e6ee0614441636d651c00c0ae3b
  281c00c0ae3b28e00043626f6243626f62e062454c6567616c4441636d656000
  """

test "an earlier save can hold a value of each kind" {
  pool = restored<Text>(from_hex(just_before_an_outage))
  expect outcome(pool, [], releases: daily_from(10))
    == ["day 10, 1 discarded", "day 16, 1 discarded"]
}

// A pool with 300 cents, from before saves recorded versions. UPGRADING.md says how to read it.
const cents_with_no_version = """
  85911efd25bf340fa0c3f5e01bb5b4528383a54b59618ec51b00a493d6011b00a493d6a1074d19ab1c447c949183
  a18ec5b1c91b00a493d61b00a493d60081cc39192c0143616e6e1b00a493d6614441636d6500
  """

type OldPool = distinct Pool<Pay>

OldPool is Bytes

test "a later version that was saved with no number can be read without an upgrade" {
  saved = from_hex(cents_with_no_version)
  pool = (try bytes.try_decode<OldPool>(saved)).value
  expect restore<Pay>(bytes.encode(pool)) == [Pay { amount: 300 }]
}
