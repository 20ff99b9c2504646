# Notes

## Rules that must always hold
1. **Company.** My value is never released among fewer different people than I asked for, or than
   its category or the policy requires, and nobody counts twice.
2. **The largest group.** My value is released at most once, and in the first round in which it
   belongs to a group, of the values waiting in its category, that has enough different people for
   every value in it. So my asking for more never holds back values that would be enough without it.
3. **Privacy.** What's released doesn't say who I am or when I wrote, by its contents or by its
   order. Its time can only narrow an arrival down to an interval. Nor do a batch's fields or order
   show which values asked for more.
4. **Waits.** My value has its whole wait in each narrower category before it's released under a
   broader one, and in every category on its path before it's discarded and gone. Time before its
   first round counts for nothing, however early my submission is dated. After a correction, those
   are the right path's waits, and time waited on the wrong one counts, so none is cut short.
5. **Paths.** My value is only released under a category on my path. Once that's corrected, it's
   never released under one that was only on the wrong path.
6. **Corrections.** A correction never loses or repeats a value, and never changes anyone else's.
7. **Rounds.** Values are only released in rounds at fixed intervals, so submitting never sets off a
   release. A refused release leaves everything as if it had never been called.
8. **Saves.** Saving and restoring a pool changes none of this, and a save is only restored if it
   has a checksum and passes it. If I save as README.md says, and upgrade as UPGRADING.md does, my
   saved values mean what they meant before.

## Other rules
- All of a contributor's repeats are released. So one person can supply most of a batch, and a
  survey that wants one answer each has to refuse the second itself.
- A writer's minimum belongs to one value, and not to their others.
- The policy's `min_contributors` may be 1, which only delays and shuffles values.
- A value counts only in the category that it's in now, and not in one that it has left or hasn't
  reached.
- Two categories are the same only if all the categories above them are too. Paths may differ in
  length. An empty name or contributor is one like any other.
- An entry of terms that gives neither a wait nor a minimum is accepted, and changes nothing. Of two
  entries for one category, the later is the one that's refused.
- A wait is rounded up to whole intervals, and a value gets a last try in the round in which it
  ends. A corrected value whose wait in its new category is already over still gets one round there.
- When a corrected value has longer waits to make up, the time from its first round to the pool's
  last is spent on them in order, unrounded, and it carries on from where that runs out.
- Missed rounds aren't made up. A late call runs one round, which moves a value by one category at
  most, so a wait is a minimum, and nothing is discarded unless `release` is called.
- Only the shuffle hides the order of `submit` calls. With the same random numbers, another order of
  calls gives a batch another order.
- Discards aren't in a round's output, since their timing would show when those values arrived.
