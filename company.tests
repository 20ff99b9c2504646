// The basics of submitting and releasing, in hourly rounds. AGENTS.md says where other tests go.

import random
import ./tests/helpers { at, describe, engineering, mobile, search }

fn hourly(min_contributors: Quorum) -> Pool<Text> {
  Pool<Text>.new(Policy { min_contributors, wait: 10h, interval: 1h })
}

fn run(edit pool: Pool<Text>, time: Duration) -> List<Text> {
  pool.release(at(time), _ => 0).map(batch => describe(batch))
}

test "a category is released once, when enough contributors are waiting" {
  var pool = hourly(3)
  pool.submit("a", "ann", search, at(5m))
  pool.submit("b", "bob", search, at(10m))
  pool.submit("m", "max", mobile, at(15m))
  expect run(edit pool, 1h) == []
  pool.submit("c", "cat", search, at(70m))
  expect run(edit pool, 2h) == ["Search/Engineering/Acme: a b c"]
  expect run(edit pool, 3h) == []
  expect pool.held_count() == 1
}

test "repeats count once, and are all released" {
  var pool = hourly(2)
  for value in ["a1", "a2", "a2"] { pool.submit(value, "ann", search, at(5m)) }
  expect run(edit pool, 1h) == []
  pool.submit("b", "bob", search, at(70m))
  expect run(edit pool, 2h) == ["Search/Engineering/Acme: a1 a2 a2 b"]
}

test "those who were released are no company for a latecomer" {
  var pool = hourly(2)
  for name in ["ann", "bob"] { pool.submit("early", name, search, at(5m)) }
  pool.submit("late", "cat", search, at(61m))
  expect run(edit pool, 62m) == ["Search/Engineering/Acme: early early"]
  expect run(edit pool, 2h) == []
  expect pool.held_count() == 1
}

test "teams of the same name in two departments are different categories" {
  var pool = hourly(2)
  pool.submit("a", "ann", ["Support", "Engineering"], at(5m))
  pool.submit("b", "bob", ["Support", "Sales"], at(5m))
  expect run(edit pool, 1h) == []
}

test "submitting never sets off a release, even on the hour" {
  var pool = hourly(2)
  time = each(1h, 90m, 2h - 1us)
  for name in ["ann", "bob"] { pool.submit("x", name, search, at(time)) }
  expect run(edit pool, time) == []
  expect pool.next_round(at(time)) == at(2h)
  expect run(edit pool, 2h) == ["Search/Engineering/Acme: x x"]
}

test "a pool keeps nothing of when in its interval a value arrived" {
  var first = hourly(2), second = hourly(2)
  hour = each(-5h, 0h, 5h)
  first.submit("a", "ann", search, at(hour))
  second.submit("a", "ann", search, at(hour + each(1us, 1s, 30m, 1h - 1us)))
  expect first == second
}

test "a release time is rounded down, before 1970 too" {
  var pool = hourly(1)
  hour = each(-5h, 5h)
  pool.submit("a", "ann", search, at(hour - 10m))
  expect pool.release(at(hour + 59m), _ => 0)
    == [Batch<Text> { category: search, released_at: at(hour), values: ["a"] }]
}

test "a clock that goes back repeats no round" {
  var pool = hourly(1)
  expect run(edit pool, 5h) == []
  pool.submit("a", "ann", search, at(10m))
  expect pool.next_round(at(10m)) == at(6h)
  for time in [1h, 5h] { expect run(edit pool, time) == [] }
  expect run(edit pool, 6h) == ["Search/Engineering/Acme: a"]
}

test "batches are in order of category, and not of arrival" {
  var pool = hourly(1)
  for team in ["B", "C", "A"] { pool.submit("x", "ann", [team], at(5m)) }
  expect run(edit pool, 1h) == ["A: x", "B: x", "C: x"]
}

test "the supplied randomness decides the order of values" {
  var pool = hourly(3), orders = Set<List<Text>>()
  for name in ["ann", "bob", "cat"] { pool.submit(name, name, search, at(5m)) }
  for seed in 0..50 {
    expect order_from(pool, seed) == order_from(pool, seed)
    orders.add(order_from(pool, seed))
  }

  expect orders.size == 6
}

fn order_from(take pool: Pool<Text>, seed: Int) -> List<Text> {
  var rng = random.new(seed)
  pool.release(at(1h), n => rng.below(n))[0].values
}

test "an empty path is refused" {
  var pool = hourly(1)
  expect pool.submit("a", "ann", [], at(5m)) fails EmptyPath {}
  expect pool.held_count() == 0
  expect "{EmptyPath {}}" == "a path needs at least one category"
}

test "a minimum and a wait have to be positive" {
  expect Quorum.of(0) is none and Quorum.of(1) is not none
  expect Period.of(0s) is none and Period.of(1us) is not none
}

test "values move up once their wait has passed, and are released in the round after" {
  var pool = hourly(2)
  pool.submit("a", "ann", search, at(each(0s, 1h - 1us)))
  pool.submit("m", "max", mobile, at(5m))
  for hour in 1..=11 { expect run(edit pool, hour * 1h) == [] }
  expect run(edit pool, 12h) == ["Engineering/Acme: a m"]
}

test "company that comes at the very end of the wait keeps the narrow category" {
  var pool = hourly(2)
  pool.submit("a", "ann", search, at(59m))
  for hour in 1..=10 { expect run(edit pool, hour * 1h) == [] }
  pool.submit("b", "bob", search, at(10h + 59m))
  expect run(edit pool, 11h) == ["Search/Engineering/Acme: a b"]
}

test "a full department doesn't sweep up a value that's still waiting in its team" {
  var pool = hourly(2)
  pool.submit("a", "ann", search, at(5m))
  for name in ["dee", "eve"] { pool.submit("x", name, engineering, at(5m)) }
  expect run(edit pool, 1h) == ["Engineering/Acme: x x"]
  expect pool.held_count() == 1
}

test "someone who writes in two teams counts once in their department" {
  var pool = hourly(2)
  for path in [search, mobile] { pool.submit("a", "ann", path, at(5m)) }
  for hour in 1..=40 { expect run(edit pool, hour * 1h) == [] }
  expect pool.discarded_count == 2
}

test "a value is discarded after a full wait in every category" {
  var pool = hourly(2)
  pool.submit("a", "ann", search, at(5m))
  for hour in 1..=31 {
    expect pool.held_count() == 1 and pool.discarded_count == 0
    expect run(edit pool, hour * 1h) == []
  }

  expect pool.held_count() == 0 and pool.discarded_count == 1
  pool.submit("b", "bob", ["Acme"], at(31h))
  expect run(edit pool, 32h) == []
}

test "a submission's own wait replaces the policy's, and is rounded up to whole intervals" {
  var pool = hourly(2)
  (wait, released_in) = each((1us, 3), (1h, 3), (61m, 4), (20h, 22))
  pool.submit("a", "ann", search, at(5m), wait)
  pool.submit("d", "dee", engineering, at(5m), 100h)
  for hour in 1..released_in { expect run(edit pool, hour * 1h) == [] }
  expect run(edit pool, released_in * 1h) == ["Engineering/Acme: a d"]
}

test "a round that comes years late skips no category" {
  var pool = hourly(2)
  if each(false, true) { expect run(edit pool, 0h) == [] }
  pool.submit("a", "ann", search, at(5m))
  pool.submit("m", "max", mobile, at(5m))

  // If the late round is their first, their wait only starts then.
  (has_had_round, released_in) = each((true, 100_001), (false, 100_011))
  if has_had_round { expect run(edit pool, 1h) == [] }
  expect pool.release(at(100_000h), _ => 0, max_gap: 100_000h) == []
  for hour in 100_001..released_in { expect run(edit pool, hour * 1h) == [] }
  expect run(edit pool, released_in * 1h) == ["Engineering/Acme: a m"]
}

test "a backdated value gets its whole wait" {
  var pool = hourly(2)
  expect run(edit pool, 100h) == []
  pool.submit("a", "ann", search, at(5m))
  pool.submit("m", "max", mobile, at(5m))
  for hour in 101..=111 { expect run(edit pool, hour * 1h) == [] }
  expect run(edit pool, 112h) == ["Engineering/Acme: a m"]
}

test "a wait that runs past the last Moment isn't cut short" {
  end_of_time = at((1 << 59) * 1us)
  var pool = Pool<Text>.new(Policy { min_contributors: 2, wait: 1h, interval: 1us })
  pool.submit("a", "ann", ["Acme"], end_of_time - 1m)
  expect pool.release(end_of_time, _ => 0) == []
  expect pool.held_count() == 1
}
