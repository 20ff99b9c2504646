// A writer's own minimum, in pools with no terms.

import company { Quorum }
import random
import ./days { Write, outcome, submit }
import ./helpers { acme, day, legal, midnight, new_pool, policy }

test "a value that's left out of a batch carries on, and takes its minimum up its path" {
  writes = [
    Write { who: "ann", path: legal, minimum: 4 },
    Write { who: "bob", path: legal, on: 3 },
    Write { who: "cat", path: legal, on: 3 },
    Write { who: "dan", path: acme, on: 4 },
    Write { who: "eve", path: acme, on: 4 },
    Write { who: "fay", path: acme, on: 4 },
  ]
  expect outcome(new_pool(), writes)
    == ["day 4, Legal/Acme: bob cat", "day 5, Acme: ann dan eve fay"]
  expect outcome(new_pool(), writes[..5])
    == ["day 4, Legal/Acme: bob cat", "day 5, Acme: dan eve", "day 7, 1 discarded"]
}

test "a value that's left out is nobody's company, and one more writer can complete them all" {
  expect outcome(new_pool(), [
    Write { who: "ann", path: acme },
    Write { who: "bob", path: acme, minimum: 3 },
    Write { who: "cat", path: acme, minimum: 4 },
    Write { who: "dan", path: acme, minimum: 5 },
    Write { who: "eve", path: acme, on: 1, minimum: 5 },
  ]) == ["day 2, Acme: ann bob cat dan eve"]
}

test "a minimum holds back one value, and not its writer's others" {
  expect outcome(new_pool(), [
    Write { who: "ann", path: acme, says: "a1" },
    Write { who: "ann", path: acme, says: "a2" },
    Write { who: "ann", path: acme, says: "a3", minimum: each(3, Int.max_value()) },
    Write { who: "bob", path: acme, says: "b" },
  ]) == ["day 1, Acme: a1 a2 b", "day 4, 1 discarded"]
}

test "a minimum can come with a wait, and doesn't lower the policy's" {
  alone = Write { who: "ann", path: legal, wait: day, minimum: 1 }
  expect outcome(new_pool(), [alone]) == ["day 3, 1 discarded"]
}

test "a batch is the same whoever asked for more, and whoever was left out" (seed: Int) {
  var plain = new_pool(), asking = new_pool(), rng = random.new(seed)
  for who in ["ann", "bob", "cat", "dan", "eve"] {
    submit(edit plain, Write { who, path: acme })
    submit(edit asking, Write { who, path: acme, minimum: rng.between(1, 5) })
    if rng.chance(0.5) {
      submit(edit asking, Write { who: "fay", path: acme, minimum: 7 })
    }
  }

  var same_rng = copy rng
  batches = plain.release(midnight(1), n => rng.below(n))
  expect batches.size == 1
  expect asking.release(midnight(1), n => same_rng.below(n)) == batches
}

fn is_enough(group: [Write]) -> Bool {
  people = Set.of(group.map(write => write.who)).size
  group.all(write => people >= max(write.minimum else 0, policy.min_contributors))
}

test "a batch is enough for its values, and has every group that would be" (seed: Int) {
  var pool = new_pool(), rng = random.new(seed)
  writes = List.filled_by(rng.between(0, 8), id => Write {
    who: "{rng.below(6)}",
    path: acme,
    says: "{id}",
    minimum: Quorum.of(rng.below(7)),
  })

  for write in writes { submit(edit pool, write) }
  values = pool.release(midnight(1), _ => 0).flat_map(batch => batch.values)
  released = writes.filter(write => values.any(value => write.says == value))
  expect is_enough(released) and released.size == values.size

  var groups: List<List<Write>> = [[]]
  for write in writes { groups.append(groups.map(group => group + [write])) }
  for group in groups {
    if is_enough(group) { expect group.all(write => released.has(write)) }
  }
}
