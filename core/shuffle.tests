import sim
import tasks
import ../tests/helpers { Digits }

test "the 24 ways to draw give all 24 orders of four items" {
  var orders = Set<List<Int>>()
  for way in 0..24 {
    var items: List<Int> = [1, 2, 3, 4], digits = Digits { way }
    shuffle(edit items, n => digits.below(n))
    orders.add(items)
  }

  expect orders.size == 24
}

test "fewer than two items need no randomness" {
  var items = List.filled(each(0, 1), "only")
  shuffle(edit items, _ => panic("nothing should be drawn"))
  expect items.all(item => item == "only")
}

test "a draw that's out of range panics, and doesn't bias the order" {
  sim.allow_panics(1)
  draw = each(-1, 2)
  expect tasks.isolated(() => {
    var items = [1, 2, 3]
    shuffle(edit items, _ => draw)
  }) fails tasks.StopReport { .. }
}
