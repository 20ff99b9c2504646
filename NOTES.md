# Notes

## Open questions
None.

## Rules that must always hold
1. My value is only released among those of enough different people, and nobody counts twice.
2. What's released doesn't say who I am or when I wrote, by its contents or by its order. Its time
   can only narrow an arrival down to an interval.
3. My value is only released under a category on my path, and never under a broader one until my
   wait has passed in each narrower one.
4. Values are only released in rounds at fixed intervals, so submitting never sets off a release.
5. My value is released at most once, and in the first round in which its category is full.
6. My value is discarded only after it has waited in every category on its path, and is then gone.
7. Saving and restoring a pool changes none of this.
8. A save is only restored if it has a checksum and passes it.
9. A refused release leaves everything as if it had never been called.

## Other rules
- All of a contributor's repeats are released, and count as one contributor. So one person can supply
  most of a batch, and a survey that wants one answer each has to refuse the second itself.
- The policy states the wait, unless a submission states its own. It starts afresh in each category
  of the path, including the last.
- A value counts only in the category that it's in now, and not in one that it has left or hasn't
  reached.
- Damage to a saved value itself isn't noticed, so a changed answer is released as it reads.
- The gap is measured between rounds, so how late a call comes in its interval doesn't count. A limit
  of zero or less counts as two intervals, like any other that's too short.
- A wait is rounded up to whole intervals, and a value gets a last try in the round in which it ends.
- A value that arrives exactly at a round's time joins the round after.
- Missed rounds aren't made up. A late call runs one round, which moves a value by one category at
  most, so a wait is a minimum, and nothing is discarded unless `release` is called.
- Rounds never go back. If the clock does, a new value joins the first round that hasn't been run.
  A submission that's dated far ahead only delays itself.
- Two categories are the same only if all the categories above them are too. Paths may differ in
  length, and names are compared exactly. An empty name or contributor is one like any other.
- `min_contributors` may be 1, which only delays and shuffles values.
- Only the shuffle hides the order of `submit` calls. With the same random numbers, another order of
  calls gives a batch another order.
- Discards aren't in a round's output, since their timing would show when those values arrived.
