// A pool that's saved and restored carries on as it was.

import bytes { Bytes }
import company { Policy, Pool }
import random
import ./helpers { at, restarted }
import ./histories { History, Step }

pub data Answer is Bytes { stars: Int, comment: Text }

// Ann's answer has moved up to Acme, and Bob's is still in Sales.
pub fn small_pool() -> Pool<Answer> {
  var pool = Pool<Answer>.new(Policy { min_contributors: 2, wait: 2h, interval: 1h })
  pool.submit(Answer { stars: 2, comment: "too loud" }, "ann", ["Legal", "Acme"], at(5m))
  pool.submit(Answer { stars: 5, comment: "fine" }, "bob", ["Sales", "Acme"], at(65m))
  for hour in 1..=3 { _ = pool.release(at(hour * 1h), _ => 0) }
  pool
}

// It has discarded Eve's answer. Ann's two have moved up to Acme, and Bob has a wait of his own.
pub fn busy_pool() -> Pool<Answer> {
  var pool = Pool<Answer>.new(Policy { min_contributors: 2, wait: 4h, interval: 1h })
  pool.submit(Answer { stars: 1, comment: "I quit" }, "eve", ["Legal"], at(5m), 1h)
  for stars in [2, 3] {
    pool.submit(Answer { stars, comment: "too loud" }, "ann", ["Search", "Acme"], at(5m))
  }

  pool.submit(Answer { stars: 5, comment: "" }, "bob", ["Sales", "Acme"], at(65m), 5h)
  for hour in 1..=5 { _ = pool.release(at(hour * 1h), _ => 0) }
  pool
}

test "a restored pool carries on with its waits where they were" {
  var pool = restarted(small_pool())
  expect pool.next_round(at(0s)) == at(4h)
  expect pool.release(at(4h), _ => 0) == []
  batches = pool.release(at(5h), _ => 0)
  expect batches.size == 1 and batches[0].category == ["Acme"]
  expect batches[0].values.map(answer => answer.stars).sorted() == [2, 5]
}

test "restarts make no difference to a history" (seed: Int) {
  history = History(seed)
  seen = history.play()
  var rng = random.stream(seed, 1)
  for chance in [0.1, 1.0] {
    var steps = List<Step>()
    for step in history.steps {
      if rng.chance(chance) { steps.push(:restart) }
      steps.push(step)
    }

    expect History { ..history, steps }.play() == seen
  }
}

data Form is Bytes { ratings: Map<Text, Int>, remark: Text?, photo: List<u8> }

test "values of a user's own type come back from a save as they went in" (forms: List<Form>) {
  var pool = Pool<Form>.new(Policy { min_contributors: 1, wait: 1h, interval: 1h })
  for form in forms { pool.submit(form, "ann", ["Acme"], at(5m)) }
  var restored = restarted(pool)
  expect restored.release(at(1h), _ => 0) == pool.release(at(1h), _ => 0)
}

test "a saved pool has no trace of what was discarded or released" {
  var pool = busy_pool()
  for word in ["eve", "I quit", "Legal"] { expect not bytes.encode(pool).contains(word) }
  words = ["ann", "too loud", "Search"]
  for word in words { expect bytes.encode(pool).contains(word) }
  for hour in 7..=8 { _ = pool.release(at(hour * 1h), _ => 0) }
  for word in words { expect not bytes.encode(pool).contains(word) }
}
