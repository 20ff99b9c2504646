# Notes

## Open questions
- **Should a contributor's repeats all be released?** Here they are: they count as one contributor,
  and none is dropped. So one person can supply most of a batch, and a survey that wants one answer
  each has to refuse the second itself.
- **Who states the wait?** Here the policy does, and a submission may state its own instead. It
  applies afresh in each category of the path, including the last, before the value is discarded.
- **Does a value that has moved up still count in the category that it left?** Here it doesn't. Nor
  does a value count toward a broader category that it hasn't reached.

## Rules that must always hold
1. My value is only released among those of enough different people, and nobody counts twice.
2. What's released doesn't say who I am or when I wrote, by its contents or by its order.
3. My value is only released under a category on my path, and never under a broader one until my
   wait has passed in each narrower one.
4. Values are only released in rounds at fixed intervals, so submitting never sets off a release.
5. My value is released at most once, and in the first round in which its category is full.
6. My value is discarded only after it has waited in every category on its path, and is then gone.
