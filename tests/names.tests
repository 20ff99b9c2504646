// Contributors and categories are compared exactly.

import ./days { Write, outcome }
import ./helpers { acme, new_pool }

test "contributors that differ only in case are two people" {
  expect outcome(new_pool(), [Write { who: "ann", path: acme }, Write { who: "Ann", path: acme }])
    == ["day 1, Acme: Ann ann"]
}

test "categories that differ only in case are two categories" {
  writes = [Write { who: "ann", path: acme }, Write { who: "bob", path: ["acme"] }]
  expect outcome(new_pool(), writes) == ["day 4, 2 discarded"]
}

test "an empty contributor or category is one like any other" {
  path: List<Text> = ["", "Acme"]
  expect outcome(new_pool(), [Write { who: "", path, says: "a" }, Write { who: "bob", path }])
    == ["day 1, /Acme: a bob"]
}
