// Proves that each order of a batch comes from exactly one way to draw. So if the draws are fair,
// every order is equally likely, whatever the order of arrival was. None of this is ever run.

import ./shuffle { Draw, counts_down, is_shuffle, shuffled }

pub proof fn every_order_can_be_drawn<T: Owned + Copy>(items: [T], order: [T]) {
  require is_permutation(order, items)
  require items.size <= Int.max_value()  // Only a proof's lists can be longer.

  claim is_shuffle(order, items, draws_toward(order, items, items.size - 1))

  if not items.is_empty() {
    draws_settle_the_end(order, items, items.size - 1)
    spec draws = draws_toward(order, items, items.size - 1)
    shuffling_keeps_the_items(items, draws)
    wanted_item_is_left(order, shuffled(items, draws), 0)
  }
}

// Equal items would make some orders look alike, so this is about items that all differ.
pub proof fn no_order_is_drawn_twice<T: Owned + Copy>(
  items: [T],
  order: [T],
  a: [Draw],
  b: [Draw],
) {
  require all_differ(items)
  require is_shuffle(order, items, a), is_shuffle(order, items, b)

  claim a == b

  if not items.is_empty() { the_end_shows_the_draws(items, a, b) }
}

// Unlike `all_distinct`, this takes two NaNs to be the same.
spec fn all_differ<T: Exact>(items: [T]) -> Bool {
  every item in items { items.count_of(item) == 1 }
}

// The first `count` draws that lead to the order. Each picks the item that's wanted next.
spec fn draws_toward<T: Owned + Copy>(order: [T], items: [T], count: Int) -> [Draw] {
  decreases count

  claim if 0 <= count < items.size and items.size == order.size and items.size <= Int.max_value() {
    result.size == count and counts_down(result, items.size)
  }

  if not (0 < count < items.size and items.size == order.size and items.size <= Int.max_value()) {
    return []
  }

  earlier = draws_toward(order, items, count - 1)
  place = items.size - count
  left = shuffled(items, earlier)[..=place]
  number = left.find_where(item => identical(item, order[place])) else 0
  earlier + [Draw { limit: place + 1, number }]
}

proof fn shuffling_keeps_the_items<T: Exact>(items: [T], draws: [Draw]) {
  claim is_permutation(shuffled(items, draws), items)

  if not draws.is_empty() { shuffling_keeps_the_items(items, draws[..draws.size - 1]) }
}

proof fn draws_settle_the_end<T: Owned + Copy>(order: [T], items: [T], count: Int) {
  require is_permutation(order, items), order.size == items.size <= Int.max_value()
  require 0 <= count < items.size

  spec draws = draws_toward(order, items, count)

  claim every i in items.size - count..items.size { identical(shuffled(items, draws)[i], order[i]) }

  if count > 0 {
    spec earlier = draws_toward(order, items, count - 1)
    draws_settle_the_end(order, items, count - 1)
    shuffling_keeps_the_items(items, earlier)
    wanted_item_is_left(order, shuffled(items, earlier), items.size - count)
  }
}

proof fn wanted_item_is_left<T: Exact>(order: [T], reached: [T], place: Int) {
  require is_permutation(order, reached), order.size == reached.size, 0 <= place < order.size
  require every i in place + 1..order.size { identical(reached[i], order[i]) }

  claim any item in reached[..=place] { identical(item, order[place]) }

  spec wanted = order[place]
  prove identical(reached[place + 1..], order[place + 1..])
  prove order.count_of(wanted)
    == order[..=place].count_of(wanted) + order[place + 1..].count_of(wanted)
}

proof fn the_end_shows_the_draws<T: Owned + Copy>(items: [T], a: [Draw], b: [Draw]) {
  require all_differ(items), a.size == b.size, a.size < items.size
  require counts_down(a, items.size), counts_down(b, items.size)
  require every i in items.size - a.size..items.size {
    identical(shuffled(items, a)[i], shuffled(items, b)[i])
  }

  claim a == b

  if not a.is_empty() {
    spec last = a.size - 1

    the_end_shows_the_draws(items, a[..last], b[..last])
    spec before = shuffled(items, a[..last])
    prove identical(shuffled(items, a)[items.size - a.size], before[a[last].number])
    shuffling_keeps_the_items(items, a[..last])
    each_item_has_one_place(items, before, a[last].number, b[last].number)
  }
}

proof fn each_item_has_one_place<T: Exact>(items: [T], order: [T], i: Int, j: Int) {
  require all_differ(items), is_permutation(order, items)
  require 0 <= i < order.size, 0 <= j < order.size, identical(order[i], order[j])

  claim i == j

  spec item = order[i]
  permutation_count_of(order, items, item)
}
