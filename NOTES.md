# Notes

## Open questions
None.

## Rules that must always hold
1. My value is never released among fewer different people than I asked for, or than its category
   or the policy requires, and nobody counts twice.
2. What's released doesn't say who I am or when I wrote, by its contents or by its order. Its time
   can only narrow an arrival down to an interval. Nor do a batch's fields or order show which
   values asked for more.
3. My value is only released under a category on my path, and never under a broader one until it has
   had its whole wait in each narrower one. Time before its first round counts for nothing, however
   early my submission is dated.
4. Values are only released in rounds at fixed intervals, so submitting never sets off a release.
5. My value is released at most once, and in the first round in which it belongs to a group, of the
   values waiting in its category, that has enough different people for every value in it.
6. My value is discarded only after it has waited in every category on its path, counting from its
   first round, and is then gone.
7. Saving and restoring a pool changes none of this. If I save and upgrade as README.md says, my
   saved values mean what they meant before.
8. A save is only restored if it has a checksum and passes it.
9. A refused release leaves everything as if it had never been called.
10. In any round, my asking for more never holds back values that would be enough without mine.
11. Once it's corrected, my value is never released under a category that was only on the wrong
    path. For rules 3 and 6, my path is then the right one, and time waited on the wrong one counts.
    So a correction never cuts a wait short.
12. A correction never loses or repeats a value, and never changes anyone else's.

## Other rules
- All of a contributor's repeats are released, and count as one contributor. So one person can
  supply most of a batch, and a survey that wants one answer each has to refuse the second itself.
- A value's wait in a category is its submission's own, else the category's, else the policy's. It
  starts afresh in each category of the path, including the last.
- Terms apply to their category alone, and are fixed for the pool's life. They're read back sorted
  by category. An entry that gives neither a wait nor a minimum is accepted, and changes nothing.
- Terms are refused for their first entry that has an empty category, repeats a category, or has a
  minimum below the policy's, tried in that order. Of two for one category, the later is the repeat.
- A round releases the largest group that rule 5 allows from each category. A value that's left out
  counts for nothing in that batch, and waits, moves up or is discarded as if there had been none.
- A writer's minimum belongs to one value, and not to their others. One that's below the category's
  is accepted, and lowers nothing.
- A value counts only in the category that it's in now, and not in one that it has left or hasn't
  reached.
- A corrected value keeps its step, or the right path's last, and the start of its wait there,
  unless the new waits below that step add up to more than it took to get there. Then its time from
  its first round to the last is spent on those waits in order, unrounded, and it carries on from
  where that runs out: in a narrower category, or at the same step with a later start.
- A corrected value whose wait in its new category is already over still gets one round there.
- Damage to saved terms or a writer's minimum is noticed. Damage to a saved value itself isn't, so a
  changed answer is released as it reads.
- The gap is measured between rounds, so how late a call comes in its interval doesn't count. A
  limit of zero or less counts as two intervals, like any other that's too short.
- A wait is rounded up to whole intervals, and a value gets a last try in the round in which it
  ends.
- A value that arrives exactly at a round's time joins the round after.
- Missed rounds aren't made up. A late call runs one round, which moves a value by one category at
  most, so a wait is a minimum, and nothing is discarded unless `release` is called.
- Rounds never go back. If the clock does, a new value joins the first round that hasn't been run.
  A submission that's dated far ahead only delays itself.
- Two categories are the same only if all the categories above them are too. Paths may differ in
  length, and names are compared exactly. An empty name or contributor is one like any other.
- `min_contributors` may be 1, which only delays and shuffles values.
- Only the shuffle hides the order of `submit` calls. With the same random numbers, another order of
  calls gives a batch another order.
- Discards aren't in a round's output, since their timing would show when those values arrived.
