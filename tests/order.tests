// A batch's order mustn't show the order of arrival, whatever its size. Each value here is the
// position of its submission.

import company { Policy, Pool }
import random
import ./helpers { Digits, at }

// A full team of each size. Three people take turns, so the larger teams have repeats.
fn teams_of(sizes: [Int]) -> Pool<Int> {
  var pool = Pool<Int>.new(Policy { min_contributors: 2, wait: 10h, interval: 1h })
  for team, size in sizes {
    for position in 0..size {
      pool.submit(position, "{position % 3}", ["team {team}"], at(0s))
    }
  }

  pool
}

fn orders_from(take pool: Pool<Int>, random_below: fn(Int) -> Int) -> List<List<Int>> {
  pool.release(at(1h), random_below).map(batch => batch.values)
}

// Each has the sizes of a round's batches, and how many ways there are to order them all.
const small_rounds: List<(List<Int>, Int)> = [
  ([2], 2),
  ([3], 6),
  ([4], 24),
  ([5], 120),
  ([6], 720),
  ([4, 4], 576),
  ([2, 5, 3], 1440),
]

test "each way to draw gives a round's batches a different order" {
  (sizes, ways) = small_rounds[each(0..small_rounds.size)]
  pool = teams_of(sizes)
  var orders = Set<List<List<Int>>>()
  for way in 0..ways {
    var digits = Digits { way }
    orders.add(orders_from(pool, n => digits.below(n)))
    expect digits.way_count == ways
  }

  expect orders.size == ways
}

test "in a batch of twelve, each arrival is about as likely to come out anywhere" {
  pool = teams_of([12])
  var rng = random.new(1), counts = Map<(Int, Int), Int>()
  for _ in 0..1200 {
    for position, value in orders_from(pool, n => rng.below(n))[0] {
      counts.increment((position, value))
    }
  }

  // Each count should be 100, with a standard deviation of under 10.
  expect counts.size == 144 and counts.all((_, count) => 60 <= count <= 140)
}

test "a large batch is shuffled as a whole" {
  size = each(1000, 20_000)
  var rng = random.new(1)
  values = orders_from(teams_of([size]), n => rng.below(n))[0]
  expect values.sorted() == List.filled_by(size, position => position)

  // Half of the early arrivals should be in the first half, and half of the neighbors in order.
  // The margin is more than three standard deviations of either count.
  margin = size.isqrt()
  expect (values[..size / 2].count(value => value < size / 2) - size / 4).abs() <= margin
  rises = List.filled_by(size - 1, i => values[i] < values[i + 1]).count(is_rise => is_rise)
  expect (rises - size / 2).abs() <= margin
}
