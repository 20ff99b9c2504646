# company
*Held until there is company.* A survey or a feedback box can expose someone when a result comes
from a very small group. This Stet package holds each value until enough different contributors
share its category, and then releases them together, shuffled, at a fixed time. A value that waits
too long moves to a broader category, and is discarded if none fills.

Add it to a program with `stet add DIR privacy/company`, where DIR is this folder.

```stet
import privacy/company { Policy, Pool }

fn main() {
  var pool = Pool<Text>.new(Policy { min_contributors: 2, wait: 72h, interval: 24h })
  now = Clock.now()
  pool.submit("Builds are slow.", "ann", ["Search", "Engineering", "Acme"], now)
  pool.submit("Too many meetings.", "bob", ["Search", "Engineering", "Acme"], now)
  pool.submit("I feel ignored.", "cat", ["Payroll", "Finance", "Acme"], now)

  // A real program would wait until then. Search is released, and Cat's comment stays held.
  midnight = pool.next_round(now)
  for batch in pool.release(midnight, n => Random.below(n)) {
    Console.print("{batch.category[0]}: {batch.values.join(" ")}")
  }
}
```

[demo/main.stet](demo/main.stet) follows a feedback box for eleven days. Build it with
`stet build demo/main.stet -o tmp/demo`, and run `tmp/demo`.

## Calls
| Call | What it does |
|-|-|
| `Pool<T>.new(policy)` | Makes an empty pool for values of your own type. |
| `submit(value, contributor, path, now)` | Holds a value. The path goes from narrowest to broadest, and an empty one fails with `EmptyPath`. Add `wait: 168h` to replace the policy's wait for this value. |
| `release(now, random_below)` | Runs the round that's due, if there is one, and returns a `Batch { category, released_at, values }` for each full category. |
| `next_round(now)` | Says when to call `release` next. Calling it sooner does no harm. |
| `held_count()`, `discarded_count` | Count the values that are waiting, and those that never found company. |
| `bytes.encode(pool)`, `bytes.try_decode<Pool<T>>(saved)` | Save and restore a pool, if T is `Bytes`. Restoring gives none if the pool fails its checksum, which covers all but the values themselves. |

## Rounds
Rounds fall on the multiples of `interval`, counted from 1970 in UTC, so `24h` means midnight UTC.
A value joins at the first round after it arrives, and its wait starts then. Each round

1. releases every category that has at least `min_contributors` different contributors, and then
2. moves each remaining value whose wait has passed up by one category, where its wait starts
   again, or discards it if its path has run out. It counts there from the next round on.

A batch's `category` is what's left of the path, such as `["Engineering", "Acme"]`. A round looks at
every held value. With a million short comments, it takes one or two seconds and about 1 GB.

## What's left to you
- **Give each person one id.** Ids are compared exactly, so "Ann" and "ann" count as two. People who
  collude, or who can make up ids, can fill a category and pick out the value that isn't theirs.
- **Supply unpredictable randomness.** Anyone who knows a seed can undo the shuffle, and learn the
  order of arrival.
- **Publish only batches.** A saved pool says who wrote what, and the two counts show when.
- **Mind what the values say.** They're released as written, even if one is signed, or if everyone
  in a team gave the same answer.

## What's proved
- A batch has exactly the values that were waiting in its category, and they come from at least
  `min_contributors` different contributors. Repeats never count twice: if two or more are required,
  someone who writes alone is never published, whatever they submit and whatever the clock does.
- A value is only released under a category on its path, and only after one whole wait for each
  narrower category.
- Nothing is kept of an arrival time but the round that follows it. A batch's time is `now` rounded
  down to the interval, no round runs twice, and batches come sorted by category.
- A round releases every full category once, and what it releases leaves the pool. Any other value
  stays, unless its wait in its last category has passed. Then it's discarded, and counted.

The proofs are checked for pools of `Text` that are shuffled by `Random.below`, and take the times
that you pass on trust. The type `Batch` has no field for a contributor or an arrival time.

**Only tested:** that the shuffle makes every order equally likely, saving and restoring, and pools
of other types. Generated histories are also compared with a plain model.

**Checked at run time:** `min_contributors`, `wait` and `interval` have to be positive, and
`random_below(n)` has to return a number from 0 to n - 1. Anything else panics, so check numbers
from outside with `Quorum.of(n)` and `Period.of(duration)`, which return none instead.
