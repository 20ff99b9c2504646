// Shuffles with the caller's randomness. std's `Rng.shuffle` only takes a predictable generator,
// and whoever can predict a shuffle can undo it, which would give away the order of arrival.

// One call of `random_below`, and its answer.
pub data Draw { limit: Int, number: Int } where 0 <= number < limit

// A Fisher-Yates shuffle. `random_below(n)` has to return a number from 0 to n - 1. If those are
// equally likely, then so is every order.
pub fn shuffle<T>(edit items: [T], random_below: fn(Int) -> Int) {
  claim is_permutation(items, old items)
  claim is_shuffle(items, old items, drawn())

  for last in reverse 1..items.size {
    invariant drawn().size == max(items.size - last, 0) and counts_down(drawn(), items.size)
    invariant identical(items, shuffled(old items, drawn()))

    picked = draw(last + 1, random_below)
    items.swap(picked.number, last)
  }
}

// Claims can't name the calls of a closure, so every use of the randomness has to go through this.
fn draw(limit: Int, random_below: fn(Int) -> Int) -> Draw {
  number = random_below(limit)
  if not (0 <= number < limit) {
    panic("random_below(n) must return a number from 0 to n - 1")
  }

  Draw { limit, number }
}

// All that a call has drawn so far.
pub spec fn drawn() -> [Draw] { draw.calls.filter_map(call => call.result) }

// The draws are all that a shuffle of the items takes, and `order` is what they give.
pub spec fn is_shuffle<T: Exact>(order: [T], items: [T], draws: [Draw]) -> Bool {
  draws.size == max(items.size - 1, 0)
    and counts_down(draws, items.size)
    and identical(order, shuffled(items, draws))
}

// The first draw chose among `size` items, and each later one among one fewer.
pub spec fn counts_down(draws: [Draw], size: Int) -> Bool {
  every i, picked in draws { picked.limit == size - i }
}

// The first draw chooses the last item, the second chooses the one before it, and so on.
pub spec fn shuffled<T: Exact>(items: [T], draws: [Draw]) -> [T] {
  claim result.size == items.size

  picked = draws.last() else return items
  place = items.size - draws.size
  before = shuffled(items, draws[..draws.size - 1])
  if picked.number <= place { before.swapped(picked.number, place) } else { before }
}
