// A damaged save is refused, unless the damage is only to a value.

import bytes { Bytes }
import company { Batch, Policy, Pool, Terms }
import ./helpers { at, day, legal, midnight, noon, policy, pool_with }
import ./saving { Answer, busy_pool, small_pool }

// Gives each byte of a save every value in turn, and returns the pools that are still restored.
pub fn restored_despite_damage<T: Owned + Copy + Bytes<bytes.Anywhere>>(
  saved: [u8],
) -> List<Pool<T>> {
  var pools = List<Pool<T>>()
  for position in 0..saved.size {
    var damaged = copy saved
    for byte in 0..256 {
      damaged[position] = u8(byte)
      if bytes.try_decode<Pool<T>>(damaged) is some(pool) { pools.push(pool) }
    }
  }

  pools
}

// Runs a restored pool until long after its waits are over. In `small_pool` and `busy_pool`, only
// Ann and Bob together are enough people, and they only meet in Acme, at the hour that's given.
// `stars` are their answers, of which the damage may have changed one.
fn expect_one_batch(take pool: Pool<Answer>, hour: Int, stars: [Int]) {
  var batches = List<Batch<Answer>>()
  for now in 0..20 { batches.append(pool.release(at(now * 1h), _ => 0)) }
  expect batches.size == 1 and batches[0].category == ["Acme"]
  expect batches[0].released_at == at(hour * 1h)

  released = batches[0].values.map(answer => answer.stars)
  expect released.size == stars.size and stars.count(given => not released.has(given)) <= 1
}

fn try_every_changed_byte(sound: Pool<Answer>, hour: Int, stars: [Int]) {
  for pool in restored_despite_damage<Answer>(bytes.encode(sound)) {
    expect pool.policy == sound.policy and pool.discarded_count == sound.discarded_count
    expect pool.next_round(at(0s)) == sound.next_round(at(0s))
    expect_one_batch(pool, hour, stars)
  }
}

test "a damaged pool is refused, or keeps its contributors and their waits" {
  try_every_changed_byte(small_pool(), 5, [2, 5])
  try_every_changed_byte(busy_pool(), 8, [2, 3, 5])
}

// How many of Legal's values are released on a day, if that many others join Ann's the day before.
fn released_with(take pool: Pool<Text>, others: Int, today: Int) -> Int {
  for earlier in [1, today - 1] { _ = pool.release(midnight(earlier), _ => 0) }
  for other in 0..others { pool.submit("", "{other}", legal, midnight(today - 1)) }
  pool.release(midnight(today), _ => 0).sum(batch => batch.values.size)
}

test "a damaged pool is refused, or keeps its terms and its writer's minimum" {
  terms: List<Terms> = [Terms { category: legal, wait: 5 * day, min_contributors: 3 }]
  var sound = pool_with(terms)
  sound.submit("a", "ann", legal, noon(0), min_contributors: 4)
  saved = bytes.encode(sound)
  expect bytes.try_decode<Pool<Text>>(saved) is not none
  for pool in restored_despite_damage<Text>(saved) {
    expect pool.policy == policy and pool.terms == terms
    expect released_with(pool, others: 2, today: 6) == 0
    expect released_with(pool, others: 3, today: 6) == 4
    expect released_with(pool, others: 3, today: 7) == 3
  }
}

data SaveWithoutTerms { rest: bytes.Unknown }

SaveWithoutTerms is Bytes { removed = ["terms"] }

test "a save that has lost its terms doesn't pass for one from before there were any" {
  terms: List<Terms> = each([], [Terms { category: legal, min_contributors: 3 }])
  saved = bytes.encode(pool_with(terms))
  stripped = bytes.encode(try bytes.try_decode<SaveWithoutTerms>(saved))
  expect (bytes.try_decode<Pool<Text>>(stripped) is not none) == terms.is_empty()
}

test "a damaged name doesn't make a lone writer count twice" {
  var pool = Pool<Int>.new(Policy { min_contributors: 2, wait: 2h, interval: 1h })
  for value in [1, 2] { pool.submit(value, "ann", ["Legal"], at(5m)) }
  var saved = bytes.encode(pool)
  saved[try saved.find_bytes("ann")] = 'A'
  expect bytes.try_decode<Pool<Int>>(saved) is none
}

// These read a save, and write it again with its checksum changed or left out.
data Save is Bytes { crc: u32?, rest: bytes.Unknown }
data BareSave { rest: bytes.Unknown }

BareSave is Bytes { removed = ["crc"] }

test "any pool is restored with its own checksum, and never with another or none" (
  any_policy: Policy,
  submissions: List<(Answer, Text, Moment)>,
  round: Moment?,
  other_crc: u32,
) {
  var pool = Pool<Answer>.new(any_policy)
  for (answer, name, time) in submissions { pool.submit(answer, name, ["Legal", "Acme"], time) }
  if round is some(now) { _ = pool.release(now, _ => 0) }
  saved = bytes.encode(pool)

  save = try bytes.try_decode<Save>(saved)
  for crc in [save.crc, some(other_crc), none] {
    restored = bytes.try_decode<Pool<Answer>>(bytes.encode(Save { ..save, crc }))
    expect (restored is not none) == (crc == save.crc)
  }

  bare = try bytes.try_decode<BareSave>(saved)
  expect bytes.try_decode<Pool<Answer>>(bytes.encode(bare)) is none
}

test "a saved pool that's cut short is refused" {
  saved = bytes.encode(busy_pool())
  for size in 0..saved.size { expect bytes.try_decode<Pool<Answer>>(saved[..size]) is none }
}
