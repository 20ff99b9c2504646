import bytes { Bytes }
import codec
import company { Batch, Policy, Pool, Terms }
import random
import ./days { Write, outcome }
import ./helpers { acme, at, day, legal, midnight, noon, policy, pool_with, restarted }
import ./histories { History, Step }

data Answer is Bytes { stars: Int, comment: Text }

// Ann's answer has moved up to Acme, and Bob's is still in Sales.
fn small_pool() -> Pool<Answer> {
  var pool = Pool<Answer>.new(Policy { min_contributors: 2, wait: 2h, interval: 1h })
  pool.submit(Answer { stars: 2, comment: "too loud" }, "ann", ["Legal", "Acme"], at(5m))
  pool.submit(Answer { stars: 5, comment: "fine" }, "bob", ["Sales", "Acme"], at(65m))
  for hour in 1..=3 { _ = pool.release(at(hour * 1h), _ => 0) }
  pool
}

test "a restored pool carries on with its waits where they were" {
  var pool = restarted(small_pool())
  expect pool.next_round(at(0s)) == at(4h)
  expect pool.release(at(4h), _ => 0) == []
  batches = pool.release(at(5h), _ => 0)
  expect batches.size == 1 and batches[0].category == ["Acme"]
  expect batches[0].values.map(answer => answer.stars).sorted() == [2, 5]
}

test "restarts make no difference to a history" (seed: Int) {
  history = History(seed)
  seen = history.play()
  var rng = random.stream(seed, 1)
  for chance in [0.1, 1.0] {
    var steps = List<Step>()
    for step in history.steps {
      if rng.chance(chance) { steps.push(:restart) }
      steps.push(step)
    }

    expect History { ..history, steps }.play() == seen
  }
}

data Form is Bytes { ratings: Map<Text, Int>, remark: Text?, photo: List<u8> }

test "values of a user's own type come back from a save as they went in" (forms: List<Form>) {
  var pool = Pool<Form>.new(Policy { min_contributors: 1, wait: 1h, interval: 1h })
  for form in forms { pool.submit(form, "ann", ["Acme"], at(5m)) }
  var restored = restarted(pool)
  expect restored.release(at(1h), _ => 0) == pool.release(at(1h), _ => 0)
}

// It has discarded Eve's answer. Ann's two have moved up to Acme, and Bob has a wait of his own.
fn busy_pool() -> Pool<Answer> {
  var pool = Pool<Answer>.new(Policy { min_contributors: 2, wait: 4h, interval: 1h })
  pool.submit(Answer { stars: 1, comment: "I quit" }, "eve", ["Legal"], at(5m), 1h)
  for stars in [2, 3] {
    pool.submit(Answer { stars, comment: "too loud" }, "ann", ["Search", "Acme"], at(5m))
  }

  pool.submit(Answer { stars: 5, comment: "" }, "bob", ["Sales", "Acme"], at(65m), 5h)
  for hour in 1..=5 { _ = pool.release(at(hour * 1h), _ => 0) }
  pool
}

// `busy_pool`, as each version of the package has saved it. Add to these, and don't change them.
// The first has no checksum.
const busy_pool_as_saved: List<Text> = [
  """
    84911ebf340fa0c3f51c0034e2300483a54b59618ec51b00a493d6021c00904e5a03a3074d19ab1c447c949183a1
    8ec5b1c91b00a493d61c0034e2300401820d62f8a30248746f6f206c6f756443616e6e1c00904e5a036246536561
    7263684441636d651b00a493d61c0034e2300401820d62f8a30348746f6f206c6f756443616e6e1c00904e5a0362
    465365617263684441636d651c004827ad011c004827ad0100820d62f8a3054043626f621c0034e2300462455361
    6c65734441636d6501
    """,
  """
    85911efd25bf340fa0c3f51c0034e230041b6a9c91c083a54b59618ec51b00a493d6021c00904e5a03a3074d19ab
    1c447c949183a18ec5b1c91b00a493d61c0034e2300401820d62f8a30248746f6f206c6f756443616e6e1c00904e
    5a0362465365617263684441636d651b00a493d61c0034e2300401820d62f8a30348746f6f206c6f756443616e6e
    1c00904e5a0362465365617263684441636d651c004827ad011c004827ad0100820d62f8a3054043626f621c0034
    e23004624553616c65734441636d6501
    """,
  """
    86911efd25bf340fa056d2c3f51c0034e230041be651d05683a54b59618ec51b00a493d6021c00904e5a03a3084d
    19ab1c5961447c949183a18ec5b1c91b00a493d61c0034e23004e001820d62f8a30248746f6f206c6f756443616e
    6ee062465365617263684441636d651b00a493d61c0034e23004e001820d62f8a30348746f6f206c6f756443616e
    6ee062465365617263684441636d651c004827ad011c004827ad01e000820d62f8a3054043626f621c0034e23004
    624553616c65734441636d656001
    """,
]

fn earlier_saves() -> List<List<u8>> {
  busy_pool_as_saved.map(hex => codec.from_hex(hex.replace("\n", "")) else panic("not hex"))
}

test "a pool that was saved with a checksum, by this version or an earlier one, carries on" {
  var saves = copy earlier_saves()[1..]
  saves.push(bytes.encode(busy_pool()))
  var pool = try bytes.try_decode<Pool<Answer>>(saves[each(0..saves.size)])
  expect pool.policy == busy_pool().policy and pool.next_round(at(0s)) == at(6h)
  expect pool.held_count() == 3 and pool.discarded_count == 1
  for hour in 5..=7 { expect pool.release(at(hour * 1h), _ => 0) == [] }
  batches = pool.release(at(8h), _ => 0)
  expect batches.size == 1 and batches[0].category == ["Acme"]
  expect batches[0].values.map(answer => answer.stars).sorted() == [2, 3, 5]
}

// Saved before there were terms, after the round of day 1. It holds only Ann's value, in Legal.
const saved_before_terms = """
  85911efd25bf340fa0c3f51c0060d71d141b3e79420683a54b59618ec51c0060d71d14021c002086593ca1074d19ab1c
  447c949183a18ec5b1c91c0060d71d141c0060d71d140043616e6e43616e6e1c002086593c62454c6567616c4441636d
  6500
  """

test "a pool that was saved before there were terms carries on" {
  saved = try codec.from_hex(saved_before_terms.replace("\n", ""))
  pool = try bytes.try_decode<Pool<Text>>(saved)
  expect pool.policy == policy and pool.terms == []
  expect outcome(pool, [Write { who: "bob", path: acme, on: 3 }]) == ["day 5, Acme: ann bob"]
}

// The first save with terms. Legal has a minimum of 3 and a wait of 5 days, and Ann has written "a"
// there, stating 4.
const saved_with_terms = """
  86911efd25bf340fa056d2c3f5e01b73a9272483a54b59618ec51c0060d71d14021c002086593ca1084d19ab1c596144
  7c949183a18ec5b1c91c0060d71d141c0060d71d140400416143616e6ee062454c6567616c4441636d65a10359615e8d
  8ec50362454c6567616c4441636d651c00e034956400
  """

test "a pool that was saved with terms and a writer's minimum carries on" {
  saved = try codec.from_hex(saved_with_terms.replace("\n", ""))
  pool = try bytes.try_decode<Pool<Text>>(saved)
  expect outcome(pool, [Write { who: "bob", path: legal }, Write { who: "cat", path: legal }])
    == ["day 7, Acme: bob cat", "day 9, 1 discarded"]
}

test "the save with no checksum is refused, with a damaged name or without" {
  var saved = copy earlier_saves()[0]
  saved[try saved.find_bytes("ann")] = each('A', 'a')
  expect bytes.try_decode<Pool<Answer>>(saved) is none
}

test "no changed byte gets the save with no checksum restored" {
  saved = earlier_saves()[0]
  for position in 0..saved.size {
    var damaged = copy saved
    for byte in 0..256 {
      damaged[position] = u8(byte)
      expect bytes.try_decode<Pool<Answer>>(damaged) is none
    }
  }
}

test "a saved pool has no trace of what was discarded or released" {
  var pool = busy_pool()
  for word in ["eve", "I quit", "Legal"] { expect not bytes.encode(pool).contains(word) }
  words = ["ann", "too loud", "Search"]
  for word in words { expect bytes.encode(pool).contains(word) }
  for hour in 7..=8 { _ = pool.release(at(hour * 1h), _ => 0) }
  for word in words { expect not bytes.encode(pool).contains(word) }
}

// Runs a restored pool until long after its waits are over. In both of the pools above, only Ann
// and Bob together are enough people, and they only meet in Acme, at the hour that's given. `stars`
// are their answers, of which the damage may have changed one.
fn expect_one_batch(take pool: Pool<Answer>, hour: Int, stars: [Int]) {
  var batches = List<Batch<Answer>>()
  for now in 0..20 { batches.append(pool.release(at(now * 1h), _ => 0)) }
  expect batches.size == 1 and batches[0].category == ["Acme"]
  expect batches[0].released_at == at(hour * 1h)

  released = batches[0].values.map(answer => answer.stars)
  expect released.size == stars.size and stars.count(given => not released.has(given)) <= 1
}

fn try_every_changed_byte(sound: Pool<Answer>, hour: Int, stars: [Int]) {
  saved = bytes.encode(sound)
  for position in 0..saved.size {
    var damaged = copy saved
    for byte in 0..256 {
      damaged[position] = u8(byte)
      pool = bytes.try_decode<Pool<Answer>>(damaged) else continue
      expect pool.policy == sound.policy and pool.discarded_count == sound.discarded_count
      expect pool.next_round(at(0s)) == sound.next_round(at(0s))
      expect_one_batch(pool, hour, stars)
    }
  }
}

test "a damaged pool is refused, or keeps its contributors and their waits" {
  try_every_changed_byte(small_pool(), 5, [2, 5])
  try_every_changed_byte(busy_pool(), 8, [2, 3, 5])
}

// How many of Legal's values are released on a day, if that many others join Ann's the day before.
fn released_with(take pool: Pool<Text>, others: Int, today: Int) -> Int {
  for earlier in [1, today - 1] { _ = pool.release(midnight(earlier), _ => 0) }
  for other in 0..others { pool.submit("", "{other}", legal, midnight(today - 1)) }
  pool.release(midnight(today), _ => 0).sum(batch => batch.values.size)
}

test "a damaged pool is refused, or keeps its terms and its writer's minimum" {
  terms: List<Terms> = [Terms { category: legal, wait: 5 * day, min_contributors: 3 }]
  var sound = pool_with(terms)
  sound.submit("a", "ann", legal, noon(0), min_contributors: 4)
  saved = bytes.encode(sound)
  expect bytes.try_decode<Pool<Text>>(saved) is not none
  for position in 0..saved.size {
    var damaged = copy saved
    for byte in 0..256 {
      damaged[position] = u8(byte)
      pool = bytes.try_decode<Pool<Text>>(damaged) else continue
      expect pool.policy == policy and pool.terms == terms
      expect released_with(pool, others: 2, today: 6) == 0
      expect released_with(pool, others: 3, today: 6) == 4
      expect released_with(pool, others: 3, today: 7) == 3
    }
  }
}

data SaveWithoutTerms { rest: bytes.Unknown }

SaveWithoutTerms is Bytes { removed = ["terms"] }

test "a save that has lost its terms doesn't pass for one from before there were any" {
  terms: List<Terms> = each([], [Terms { category: legal, min_contributors: 3 }])
  saved = bytes.encode(pool_with(terms))
  stripped = bytes.encode(try bytes.try_decode<SaveWithoutTerms>(saved))
  expect (bytes.try_decode<Pool<Text>>(stripped) is not none) == terms.is_empty()
}

test "a damaged name doesn't make a lone writer count twice" {
  var pool = Pool<Int>.new(Policy { min_contributors: 2, wait: 2h, interval: 1h })
  for value in [1, 2] { pool.submit(value, "ann", ["Legal"], at(5m)) }
  var saved = bytes.encode(pool)
  saved[try saved.find_bytes("ann")] = 'A'
  expect bytes.try_decode<Pool<Int>>(saved) is none
}

test "a damaged name is noticed in what's submitted to a restored pool" {
  var pool = try bytes.try_decode<Pool<Answer>>(earlier_saves()[1])
  for stars in [1, 2] {
    pool.submit(Answer { stars, comment: "" }, "cat", ["Legal"], at(5h))
  }

  var saved = bytes.encode(pool)
  saved[try saved.find_bytes("cat")] = 'C'
  expect bytes.try_decode<Pool<Answer>>(saved) is none
}

// These read a save, and write it again with its checksum changed or left out.
data Save is Bytes { crc: u32?, rest: bytes.Unknown }
data BareSave { rest: bytes.Unknown }

BareSave is Bytes { removed = ["crc"] }

test "any pool is restored with its own checksum, and never with another or none" (
  any_policy: Policy,
  submissions: List<(Answer, Text, Moment)>,
  round: Moment?,
  other_crc: u32,
) {
  var pool = Pool<Answer>.new(any_policy)
  for (answer, name, time) in submissions { pool.submit(answer, name, ["Legal", "Acme"], time) }
  if round is some(now) { _ = pool.release(now, _ => 0) }
  saved = bytes.encode(pool)

  save = try bytes.try_decode<Save>(saved)
  for crc in [save.crc, some(other_crc), none] {
    restored = bytes.try_decode<Pool<Answer>>(bytes.encode(Save { ..save, crc }))
    expect (restored is not none) == (crc == save.crc)
  }

  bare = try bytes.try_decode<BareSave>(saved)
  expect bytes.try_decode<Pool<Answer>>(bytes.encode(bare)) is none
}

test "a saved pool that's cut short is refused" {
  saved = bytes.encode(busy_pool())
  for size in 0..saved.size { expect bytes.try_decode<Pool<Answer>>(saved[..size]) is none }
}
