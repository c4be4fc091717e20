# Notes

## Open questions
- The spec says "array or table". A table is taken to be rows and columns of one type of cell, and
  not a map from keys.
- It doesn't say whether a version can grow or shrink. All of a store's versions have the same size.
- It doesn't give the budget's unit. The budget is a number of extra copies, and is 1 by default.

## Rules that must always hold
1. My handle always reads the same contents, whatever I do to other versions.
2. Reading the version that's at the front takes constant time.
3. The store never holds more extra copies than my budget allows.
4. A handle that I've released is rejected for good, even after its slot has been reused.
5. Comparing two versions lists exactly the items that differ.
6. What I release is collected, so the store's size depends on the versions that I hold, and not on
   how many I've made.
