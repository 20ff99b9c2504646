# company
*Held until there is company.* A survey or a feedback box can expose someone when a result comes
from a very small group. This Stet package holds each value until enough different contributors
share its category, and then releases them together, shuffled, at a fixed time. A value that waits
too long moves to a broader category, and is discarded if none fills.

You submit each value with its contributor and a *path* of categories, such as team, department and
firm. A *pool* holds the values, and releases them in *rounds*, as one *batch* for each category.

It's proved that every batch has enough different contributors, that it doesn't depend on their
names or on when in an interval they wrote, and that no wait is cut short, going by the times that
you pass. [What's proved](#whats-proved) has the exact promises, and the last section says
[what's only tested](#whats-only-tested). Some of your writers' privacy depends on your program, so
read [what's left to you](#whats-left-to-you) before you publish anything.

## A first example
Make a program and add the package to it, where DIR is the full path of this folder.

```sh
stet new feedback tool empty
cd feedback
stet add DIR privacy/company
```

Put this in src/main.stet.

```stet
import privacy/company { Policy, Pool }

fn main() {
  // A batch needs 2 people. A value waits for 3 days in each category, and rounds are daily.
  var pool = Pool<Text>.new(Policy { min_contributors: 2, wait: 72h, interval: 24h })
  now = Clock.now()
  pool.submit("Builds are slow.", "ann", ["Search", "Engineering", "Acme"], now)
  pool.submit("Too many meetings.", "bob", ["Search", "Engineering", "Acme"], now)
  pool.submit("I feel ignored.", "cat", ["Payroll", "Finance", "Acme"], now)

  // This pretends that it's midnight already. A real program has to pass the real time.
  midnight = pool.next_round(now)
  for batch in pool.release(midnight, n => Random.below(n)) {
    // The values come shuffled, and are only sorted here to print the same each time.
    Console.print("{batch.category[0]}: {batch.values.sorted().join(" ")}")
  }
}
```

`stet run` prints this, and ends.

```text
Search: Builds are slow. Too many meetings.
```

Ann and Bob are company for each other, so their comments come out together, without their names.
Cat is alone in Payroll, so hers is still held. Later rounds would move it up to Finance and then to
Acme, and discard it if nobody joined it.

[demo/main.stet](demo/main.stet) follows a feedback box for eleven days, and shows all of that. In
this folder, build it with `stet build demo/main.stet -o tmp/demo`, and run `tmp/demo`.

## Running it for real
A real program passes the real time, and sleeps until each round. This one prints nothing until
midnight UTC, and runs until it's stopped.

```stet
import clock
import privacy/company { Policy, Pool }

fn main() {
  var pool = Pool<Text>.new(Policy { min_contributors: 2, wait: 72h, interval: 24h })
  pool.submit("Builds are slow.", "ann", ["Search", "Engineering", "Acme"], Clock.now())
  pool.submit("Too many meetings.", "bob", ["Search", "Engineering", "Acme"], Clock.now())
  pool.submit("I feel ignored.", "cat", ["Payroll", "Finance", "Acme"], Clock.now())

  // Search is released at midnight. Cat's comment finds no company, and is discarded in the end.
  loop {
    now = Clock.now()
    batches = pool.release(now, n => Random.below(n)) catch refusal {
      // `now` may be years off, so don't wait for the round after it.
      Log.line("{refusal}")
      if Timer.sleep(1h) is not :woke { return }
      continue
    }

    for batch in batches { Console.print("{batch.category[0]}: {batch.values.join(" ")}") }
    if clock.sleep_until(pool.next_round(now)) is not :woke { return }
  }
}
```

## What's left to you
- **Give each person one id.** Ids are compared exactly, so "Ann" and "ann" count as two. People who
  collude, or who can make up ids, can fill a category and pick out the value that isn't theirs.
- **Pass the real time.** A pool has no clock, and only refuses a `release` that's dated far ahead.
- **Supply unpredictable randomness.** Anyone who knows a seed can undo the shuffle, and learn the
  order of arrival.
- **Publish only batches.** A saved pool says who wrote what, and the two counts show when. What
  `correct_path` returns shows whether someone wrote, so that's for the operator alone too.
- **Save the pool before you publish a round.** Otherwise a crash brings those values back, and
  anyone who compares the two batches can pick out a value that was added in between. Save the
  batches with it, [as shown below](#saving-a-pool-with-its-batches), so that they aren't lost.
- **Keep a saved pool safe, and restore only the latest.** Its checksum catches accidents, but not
  someone who edits it. An older copy would release its values again, so never publish from a copy
  that you made to check an upgrade.
- **Choose a long interval.** A batch's time can show the interval in which its last contributor
  wrote, though not which value is theirs.
- **Mind what the values say.** They're released as written, even if one is signed, or if everyone
  in a team gave the same answer.

## Calls
| Call | What it does |
|-|-|
| `Pool<T>.new(policy)` | Makes an empty pool for values of your own type. |
| `Pool<T>.with_terms(policy, terms)` | Makes one in which some categories have their own wait or minimum. It fails with `BadTerms { category, reason }`. `pool.terms` reads them back, sorted by category. |
| `submit(value, contributor, path, now)` | Holds a value. The path goes from narrowest to broadest, and an empty one fails with `EmptyPath`. Add `wait: 168h` to give this value its own wait in every category, or `min_contributors: 8` to ask for more company. |
| `correct_path(contributor, wrong_path, right_path)` | Gives the right path to each of that contributor's held values whose whole path is exactly the wrong one, and returns how many matched. An empty right path fails with `EmptyPath`. |
| `release(now, random_below)` | Runs the round that's due, if there is one, and returns a `Batch { category, released_at, values }` for each category that has enough company. It fails with `GapTooLong { last_round, due_round }` if that round is too long after the last. Add `max_gap: 200 * 24h` to replace the limit of 90 days for this call. |
| `next_round(now)` | Gives the first round after `now`. It passes over one that's already due, so call `release(now, …)` first. Calling `release` more often does no harm. |
| `held_count()`, `discarded_count` | Count the values that are waiting, and those that never found company. |
| `bytes.encode(pool)`, `bytes.try_decode<Pool<T>>(saved)` | Save and restore a pool, if T is `Bytes`. Restoring gives none if the save has no checksum or fails it. The checksum covers all but the values themselves. |

## A quiet feedback box
If comments are rare, a short wait discards most of them, and a long one holds them for weeks in
teams that will never fill. So keep the policy's wait short, and give the top category a long one.

```stet
import privacy/company { Policy, Pool, Terms }

const day = 24h

fn main() {
  // Teams and departments wait for 2 days, and the whole firm for 60. Legal needs 8 people.
  policy = Policy { min_contributors: 5, wait: 2 * day, interval: day }
  var pool = Pool<Text>.with_terms(policy, [
    Terms { category: ["Acme"], wait: 60 * day },
    Terms { category: ["Legal", "Acme"], min_contributors: 8 },
  ])

  // Ann only wants this published among 10 people or more, counting herself.
  path: List<Text> = ["Search", "Engineering", "Acme"]
  pool.submit("I feel ignored.", "ann", path, Clock.now(), min_contributors: 10)
}
```

**A high minimum makes a discard likelier.** A writer's minimum goes with their value all the way up
its path, and is never lowered. If that many people aren't waiting in one category at the same time,
the value is discarded, and its writer isn't told. So warn people where you offer them the choice.

- Terms name a category as a batch does, and apply to it alone. **Legal's minimum doesn't cover
  `["Patents", "Legal", "Acme"]`,** nor a value that has moved from Legal up to Acme. Names are
  compared exactly, so terms with a misspelled or partial name, such as `["Legal"]`, miss it too.
- A value's wait in a category is its submission's own, else the category's, else the policy's.
- Its *need* there is the greater of its writer's minimum and the category's, which is the policy's
  unless terms give one.
- Terms are fixed for the pool's life, and their order doesn't matter. `with_terms` refuses the
  first bad entry, with the first of `:empty_category`, `:named_twice` and `:minimum_below_policy`
  that fits.

## Rounds
Rounds fall on the multiples of `interval`, counted from 1970 in UTC, so `24h` means midnight UTC.
A value can take part in any round that's later than its submission's date, and can be released in
the first of them. **Its wait starts at the first round that's really run with it taking part.**
Time before that counts for nothing, in a correction too. Once it has had a round, missed rounds
count toward its wait. Each round

1. releases, from each category, the largest group of values that has enough different contributors
   for the need of every value in it, and then
2. moves each remaining value whose wait has passed up by one category, where its wait starts
   again, or discards it if its path has run out. It counts there from the next round on.

A value that's left out counts for nothing in that batch, and carries on as if there had been none.

A batch's `category` is what's left of the path, such as `["Engineering", "Acme"]`. A round looks at
every held value, and needs room for two more copies of it. With a million short comments, it takes
one or two seconds and about 1 GB, even with terms for 10,000 categories or a different minimum for
every comment.

## Someone who was listed in the wrong team
```stet
count = pool.correct_path("ann", ["Search", "Engineering", "Acme"], ["Payroll", "Finance", "Acme"])
```

Give the whole wrong path, however far up it the values have moved. The call releases and discards
nothing, and the pool doesn't remember it, so mend your staff list too. It looks at every held
value, and takes under half a second for a million.

- Time waited on the wrong path counts as waited on the right one. A value stays as many steps up as
  it was, or goes to the last category of a path that's too short, and its wait there runs on.
- It keeps its writer's own wait and minimum, and gets the terms of its new categories.
- **A correction never cuts a wait short.** If terms give the new categories below that step longer
  waits than the value took to get there, it makes up the difference first. So if Payroll's wait is
  10 days, a value that has waited for 4 goes back down to Payroll for the other 6. If it's 4 days,
  that value stays one step up, in Finance, but its wait there starts afresh.

**Correcting back isn't an undo.** It's a new correction, which starts from wherever the first left
each value. So a slip can cost a value its place, even if you correct it straight back:
- **If the mistaken path is too short** for the step that the value has reached, it loses steps, and
  doesn't get them back. Say that Ann's has moved from Search up to Acme, where Bob's is about to
  join it. Correct hers to `["Acme"]` and back, and it's in Search again, so both may be discarded.
- **If the mistaken path has longer waits,** the value may move down or start its wait later, and
  correcting back doesn't make up for that.
- **If a round is run in between,** the value takes part on the mistaken path. It may miss its
  company, move up, be discarded, or be released under a category that isn't its writer's.
- **If the writer had other values on the mistaken path,** correcting back moves those too.

To guard against a slip, have the operator confirm the person and both paths before the correction
counts. You can try it on a copy, to show them how many values match:

```stet
var trial = copy pool
count = trial.correct_path(contributor, wrong_path, right_path)
if operator_confirms(contributor, wrong_path, right_path, count) { pool = trial }
```

Let no submission, round or other correction reach the pool until they've answered, and never run a
round on the copy. If you can't hold those off, drop the copy, and make the confirmed call on the
pool itself. **Don't undo a slip by restoring an earlier save,** unless nothing else has happened
since. That loses later submissions, and releases values again that were already published.

## Wrong dates and outages
A pool can't tell a wrong clock from a long outage. So `release` is refused if the round that's due
is more than **90 days** after the last one that was run. That limit, or one that you pass, counts
as two intervals if it's shorter. A refused call changes nothing, and asks for no random number.
Call `release` each round even when the pool is empty, or a quiet spell counts as an outage.

A submission that's dated too early still has its whole wait, since that starts at its first round.
So does one that arrives during an outage. **These wrong dates still go unnoticed:**
- **A round that's ahead, but within the limit,** ends the waits that are running early, and nothing
  more is released until that date.
- **A pool's first round** is run however far ahead it is, since it has nothing to go by. It ends no
  wait, but nothing more is released until that date.
- **A round that's behind** does nothing if it's no later than the last. Otherwise it's run, and
  starts waits from its own date, so setting the clock right shortens them as an outage would.
  That's only refused if the jump is over the limit, and passing a longer limit lets it through.
- **A submission that's ahead** has its value held until that date.
- **A submission that's behind** can take part in a round that was due before it was really written,
  if that round hasn't been run yet.

If a refusal came from a wrong clock, set it right, and carry on. After a real outage, each round is
refused until a call passes a limit that covers the gap. Have a person check the clock and say how
long the outage was, and then make that one call:

```stet
// The operator has confirmed that the last round was no more than 200 days ago.
batches = pool.release(Clock.now(), n => Random.below(n), max_gap: 200 * 24h)
```

Save the pool and publish those batches, as for any round. The pool doesn't remember the limit.
Don't work one out from the refusal and retry, since that would let every wrong date through.

## Saving a pool with its batches
Keep both in one record, and **mark it `is_saved = true`.** Only then does the save record the
versions of your values, so that their upgrades are run.

```stet
import bytes { Bytes }
import io
import privacy/company { Batch, Pool }

data Pay is Bytes { amount: u32 }  // In dollars.

data State { pool: Pool<Pay>, unpublished: List<Batch<Pay>> }
State is Bytes { is_saved = true }

fn save(state: State) { io.save("state.bin", bytes.encode(state)) }
fn load() -> State? { bytes.try_decode<State>(io.read("state.bin")) }
```

After a round, add its batches to `unpublished`, save, and then publish them. Once they're out,
remove them and save again.

The mark has to be on the outermost record. A pool that's saved by itself has its own, but that does
nothing inside a *plain* record, which is one with no mark. Nor does `State`'s, inside another.

Read [UPGRADING.md](UPGRADING.md) before you update this package or change your type of value, or if
you've already saved a plain record. A wrong step there can change what saved values mean.

## What's proved
Stet proves these promises for every input, within the limits that follow them. Each call's claims
are in [company.stet](company.stet), and [proved.stet](proved.stet) lists the other laws.

**Every batch has enough company.**
- A batch has only values that were waiting in its category. They come from at least as many
  different contributors as the policy, that category and each of their writers asked for. Repeats
  never count twice: if two or more are required, someone who writes alone is never published,
  whatever they submit, whatever is corrected and whatever the clock does.

**A value goes out as soon as it has company, and only once.**
- Any of a category's waiting values that would be enough by themselves are released in that round.
  So a batch is the largest group, and asking for more never holds back those who have enough.
- A round releases at most one batch from a category, and those values leave the pool. Any other
  stays, unless its wait in its last category has passed. Then it's discarded, and counted.

**A batch doesn't say who wrote it, or exactly when.**
- Given the same random numbers, every round releases exactly the same if the contributors have
  other names, or submit at other times in the same intervals, with the calls in the same order.
- Every batch is shuffled by numbers that `random_below` returned. Each order of different values
  comes from exactly one choice of numbers. So fair numbers make every order equally likely, whoever
  wrote first or asked for more. That each answer is used once, and in turn, is only tested.
- A pool keeps the order of its submissions, but nothing of their times except the round that
  follows each. A batch's time is `now` rounded down to the interval, no round runs twice, and
  batches come sorted by category.

**A value stays on its path, and has its whole wait.**
- A value is only released under a category on its path, and a round only moves it up once its whole
  wait has passed. That wait is its own, else the category's, else the policy's. After a correction,
  its path is the right one, and time waited on the wrong one counts toward its waits.
- However early its submission is dated, a value never moves up or is discarded until its whole wait
  has passed since its first round, going by the rounds' dates. That leaves out a value that had its
  first round under an earlier version of the package.

**A correction changes only what it should.**
- A correction counts and changes just the values that match, as described above, and never loses or
  repeats one. A corrected value is never released under a category that was only on the wrong path.
- A correction is refused exactly when the right path is empty. It changes nothing if it's refused,
  if no value matches, or if the two paths are the same.

**A round that's too long after the last is refused.**
- A release is refused exactly when the due round is more than both `max_gap` and two intervals
  after the last. It then gives those two rounds, changes nothing, and never calls `random_below`.
- If you pass no `max_gap`, a call within 90 days of the last round is never refused. Once a round
  has run, one such call can't put off the next by more than 90 days, or two intervals if longer.

**A pool keeps its terms, and survives a save.**
- Terms are refused exactly when an entry is bad, with the first such category and its first reason.
  Otherwise the pool has just those terms, and no call changes them.
- A pool that's saved can be restored, and is then just as it was. A save is only restored if it has
  a checksum and passes it. That the checksum notices damage is only tested.

**Good input never causes a panic.**
- `correct_path` never panics. Nor does `submit`, if any wait or minimum that it's given is
  positive. Nor does `release`, if `random_below` answers in range, and the pool holds and has
  discarded no more than 2^56 values in all.

### Where the proofs stop
- The proofs hold whatever `random_below` answers, as long as it doesn't run another pool's round.
  They take the times and limits that you pass on trust, and say nothing of how long a call takes.
- Stet proves generic code one type at a time. [proved.stet](proved.stet) does so for `Text`, `Int`,
  an empty record, and a variant that holds a float or a Map. Saving is proved for the first three.
  The package never looks inside a value, but that isn't a proof for your type. To get one, put the
  claim that you rely on in your own function that calls the pool, as in
  `claim if succeeds { every batch in result { batch.released_at <= now } }`.

### What's checked at run time
Every `min_contributors`, `wait` and `interval` has to be positive, and `random_below(n)` has to
return a number from 0 to n - 1. Anything else panics, so check numbers from outside, such as a
writer's minimum, with `Quorum.of(n)` and `Period.of(duration)`, which return none instead. A pool
that's being restored has to have a checksum, and is tested against it.

## What's only tested
- Submitting in another order between two rounds, with no correction in between, changes nothing but
  the order inside a batch.
- The order of the terms changes nothing.
- Each of `random_below`'s answers is used once, and in turn. Generated histories are compared with
  a plain model, which predicts each batch's exact order.
- A round or a correction of a million values takes seconds, and not minutes.
- Values that are records with fields, or that hold a Map, can be saved and restored.
- Saves from earlier versions of the package, or of your type, are read as UPGRADING.md says.
  [slow/upgrade_steps.sh](slow/upgrade_steps.sh), which is run by hand, follows its steps in a
  separate program.
- Damage to a saved pool is noticed. Three pools are tried with every change of one byte, and each
  is refused, or keeps its contributors, waits, terms and minimums. Damage to a value itself isn't
  noticed.
