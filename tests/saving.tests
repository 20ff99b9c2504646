import bytes { Bytes }
import company { Policy, Pool }

data Answer is Bytes { stars: Int, comment: Text }

fn at(time: Duration) -> Moment { Moment.epoch() + time }

// Ann's answer has moved up to Acme, and Bob's is still in Sales.
fn saved_pool() -> List<u8> {
  var pool = Pool<Answer>.new(Policy { min_contributors: 2, wait: 2h, interval: 1h })
  pool.submit(Answer { stars: 2, comment: "too loud" }, "ann", ["Legal", "Acme"], at(5m))
  pool.submit(Answer { stars: 5, comment: "fine" }, "bob", ["Sales", "Acme"], at(65m))
  _ = pool.release(at(3h), _ => 0)
  bytes.encode(pool)
}

test "a restored pool carries on with its waits where they were" {
  var pool = try bytes.try_decode<Pool<Answer>>(saved_pool())
  expect pool.next_round(at(0s)) == at(4h)
  expect pool.release(at(4h), _ => 0) == []
  batches = pool.release(at(5h), _ => 0)
  expect batches.size == 1 and batches[0].category == ["Acme"]
  expect batches[0].values.map(answer => answer.stars).sorted() == [2, 5]
}

test "a damaged pool is refused, or runs without a panic" (position: u8, byte: u8) {
  var saved = saved_pool()
  saved[Int(position) % saved.size] = byte
  var pool = bytes.try_decode<Pool<Answer>>(saved) else return
  for hour in 4..10 {
    for batch in pool.release(at(hour * 1h), _ => 0) {
      expect batch.values.size >= pool.policy.min_contributors
    }
  }
}
