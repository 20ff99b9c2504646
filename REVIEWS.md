# Reviews

## 2027-01-08, at af50fce
**No bug was found.**

### What was tried
- 20,000 random histories, against a separate model of the tickets' rules. They had terms, writers'
  own waits and minimums, repeats, empty and accented names, times before 1970, a clock that went
  back, and restores. Half had corrections, and their terms gave no waits (see 1). All agreed.
- Corrections that meet terms' waits, by hand: longer, shorter, part of a day, and there and back.
- Saving optional values, a Map, a pool inside a pool, and a pool inside a record, a list or a Map.
  Two saves end to end are refused, and so is a save of `Text` that's read as `Int`.
- A million values, in 500,000 categories or all tied in one. A round took about a second.
- 240,000 shuffles of four values with different minimums. Each order came 9,823 to 10,228 times.
- In a separate program: README's two programs and its claim, updating the package, and changing
  the type of value.

### For the owner to decide
Days, paths and the policy are as in the ticket on corrections: 2 people, a wait of 3 days, and
daily rounds. Each of these was run.

1. **A correction can move a value back down, which the ticket doesn't allow.** This is the open
   question in NOTES.md, and it can cost comments. Payroll waits 10 days. Ann writes in Search on
   day 0, and is corrected to Payroll on day 5, when Bob writes in Finance. By the ticket, day 6
   releases both under Finance. The program discards Bob's on day 12, and Ann's on day 17.
2. **A mistaken correction can't be undone, and README doesn't warn of it.** Ann writes in Search on
   day 0, and Bob in Acme on day 7, so day 8 releases both. But correct Ann to `["Acme"]` on day 7,
   and straight back, and they're discarded, on days 11 and 16. That follows the ticket's rule for a
   short path. Going by way of the Payroll in 1 loses both too, where the ticket's rule wouldn't.
3. **README's steps for upgrading a type of value are incomplete.** Save a pool of
   `data Pay is Bytes { amount: u32 }`, and then give Pay a version 2, in cents. Accepting
   `Pool:same` is refused until `Pay:same` is added, after which 3 dollars is rightly 300 cents.
   - That second warning is real if the pool was saved with its batches, as README advises, in a
     plain `data State is Bytes { pool: Pool<Pay>, … }`. In a program that also reads a bare pool,
     accepting the warnings releases 3 dollars as 3 cents. In one that doesn't, `stet check` refuses
     the upgrade. State needs `is_saved = true`, which `stet check` says and README doesn't.
4. **Moving many people takes a pass over the pool for each.** With a million values held, 100
   corrections took 14 seconds, so 1,000 would take over two minutes. With 10,000 held, 100 took
   0.15 seconds.
5. **These gaps are in README already,** and are as it says.
   - A first round dated day 20,000 discards what's in a last category, and day 400 releases
     nothing. A later round that's 90 days ahead discards early too, and stops rounds until then.
   - A submission dated day 20,000 is still held on day 400, and no call removes it.
   - One changed byte in a save publishes "pay is fair" as "pay is hair".
   - "Ann" and "ann" are released together, with nobody else.
   - With a minimum of 8 for Legal, two people in Legal's Patents team are released by themselves.
   - A writer's minimum of 0 panics.

## 2027-01-08, at 91b36e8
**No bug was found.** This review looked where the one above didn't, whose questions are still open.

### What was tried
- 22,000 random pools, saved by 11 earlier commits from the first with a checksum on. Each opens,
  saves again, and carries on exactly as it did in the version that saved it.
- A server that keeps a pool in Stet's store, with 8 callers submitting, correcting and releasing at
  once. It was killed twice, and its values went from dollars to cents. All 400 came out once each.
- A JavaScript build, on 2,000 saves. Its batches and its own saves are the same as a native one's.
- `stet release` of a program that adds the package, for eight types of value, and
  `stet prove deps`.
- Saving NaN, decimals, sets and JSON that's nested as deeply as its reader allows. Reading `Text`
  back as a record, and a variant that has gained a case. A later version of a value is refused.
- Every change of one byte, in saves whose values are optional or have defaults. None that opens has
  more than one value changed.
- A save of 4.5 GB, a million terms, paths of 200 steps, long names that are nearly alike, and
  minimums near the largest Int. No round took two seconds. A pool of 500 MB peaked at 1.4 GB.

### For the owner to decide
Days, paths and the policy are as above. Each of these was run.

1. **A correction can restart a wait later even where the value keeps its step,** which the ticket
   doesn't allow. NOTES.md gives this as a rule, but its open question only asks about moving down.
   Payroll waits 4 days. Ann writes in Search on day 0, and is corrected to Payroll on day 5. Bob
   writes in Acme on day 4. By the ticket, day 8 releases both under Acme. The program discards
   Bob's on day 8, and Ann's on day 11.
   - Here the ticket's answer keeps SPEC.md's promise, since by day 8 Ann has had the 7 days that
     Payroll and Finance add up to. But if she were alone, the ticket would discard hers on day 10,
     a day before rule 6 allows.
2. **A submission that's dated too early can skip its wait.** README only warns of one that's dated
   ahead. In a new pool, Ann writes in Legal on day 20,000, while the clock says day 0. Rounds run
   from day 20,001, when Bob writes in Acme. Both are released under Acme on day 20,002, where with
   the right date it's day 20,005. Once a round has run, a value can't join before the next one.
