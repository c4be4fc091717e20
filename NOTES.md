# Notes

## Open questions
None.

## Rules that must always hold
1. My handle always reads the same contents, whatever I do to other versions, and whichever copy
   makes way. A call that's refused changes nothing, including the front and the store's figures, and
   nor does a merge that fails, even in my function.
2. A handle that I've released is rejected for good, even after its slot has been reused or it has
   been a merge's base. Starting afresh releases every earlier handle, the old original's too.
3. A store never reads, changes or releases anything for a handle from a store with a different id.
4. No call panics or hangs.
5. Comparing two versions lists exactly the items that differ.
6. A merge never silently loses or invents a change. A side has changed an item if a comparison with
   the base lists it. The result has their value if only theirs changed it, what my function chose if
   both changed it to unequal values, and otherwise our value.
7. What a merge gives never depends on which other versions I've read or released, or on the budget.
   Unless I name a base, it's the latest version that both sides were made from, released or not.
8. When I start afresh, the new original reads exactly as the version that I named did. The store then
   gives the results and figures of a new one with those items, its id and its current budget.
9. The store never holds more extra copies than my budget allows.
10. What I release is collected, so the store's size depends on the versions that I hold, and not on
    how many I've made. Once I start afresh, it doesn't depend on how many I once held either.
11. Reading the version that's at the front takes constant time. A run of reads among nearby versions
    takes time in proportion to the changes on their paths, however long the history, wherever I read
    before, and however large the items that those changes don't touch.
12. A merge's time doesn't grow with the items that only our side changed, once the versions between
    are released and ours is at the front. Nor does the time to list conflicts.

## Other rules
- All of a store's versions have the same size.
- Every `set` and `set_many` makes a new version with its own handle, even if no item changes.
- Releasing a handle a second time fails with `:released`. Copies of a handle are the same handle.
- The original can be released like any other version. Releasing the last version drops the items,
  and the store can't be used again.
- A released version is kept, unreadable, for as long as it joins two branches. The list of slots only
  shrinks when the store starts afresh.
- Releasing the frontmost version may move the front to a neighbor. If it has a parent and one child,
  that's the one with the smaller difference from it, and the child if they tie.
- `usage()` counts the front's moves to and from a new version, whether or not they were made.
  It counts each copy that's left behind as one made, even if that was an old one moved into place.
- A comparison only looks at the items that were set along the path. So a NaN in both versions is listed
  only if that item was set between them.
- A table rejects a cell outside its rows or columns with `NoSuchCell`, before it looks at the handle.
  A store looks at the handle before the index, and `compare` at its first handle before its second.
  `set_many` names the first index or cell that's out of range.
- A handle with a different id fails with `:other_store`, even if its own store has released it. `has`
  and `is_at_front` say false of it. Handles with different ids are never equal.
- A merge sets just the items that it takes from theirs and the conflicts, even one that's settled with
  our value.
- Whether a side of a merge has changed a NaN is for the comparison to decide, as the owner has
  settled. So one that was set to NaN again, or to something else and back, has changed, and is a
  conflict if the other side changed that item too.
- Starting afresh always gives a new handle, even from the original of a store with no other version.
  So the store's handles aren't equal to those of a new store with the same id, or old ones would be.
