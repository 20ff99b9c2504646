// Shuffles with the caller's randomness. std's `Rng.shuffle` only takes a predictable generator,
// and whoever can predict a shuffle can undo it, which would give away the order of arrival.

// A Fisher-Yates shuffle. `random_below(n)` has to return a number from 0 to n - 1. If those are
// equally likely, then so is every order.
pub fn shuffle<T>(edit items: [T], random_below: fn(Int) -> Int) {
  claim is_permutation(items, old items)

  for last in reverse 1..items.size {
    picked = random_below(last + 1)
    if not (0 <= picked <= last) {
      panic("random_below(n) must return a number from 0 to n - 1")
    }

    items.swap(picked, last)
  }
}
