# Notes

## Open questions
None.

## Rules that must always hold
1. My handle always reads the same contents, whatever I do to other versions, and whichever copy
   makes way.
2. Reading the version that's at the front takes constant time.
3. The store never holds more extra copies than my budget allows.
4. A handle that I've released is rejected for good, even after its slot has been reused.
5. Comparing two versions lists exactly the items that differ.
6. What I release is collected, so the store's size depends on the versions that I hold, and not on
   how many I've made.
7. A call that's refused changes nothing, and no call panics or hangs.
8. A store never reads, changes or releases anything for a handle from a store with a different id.
9. A merge never silently loses or invents a change. A side has changed an item if a comparison with
   the base lists it. The result has their value if only theirs changed it, what my function chose if
   both changed it to unequal values, and otherwise our value.
10. What a merge gives never depends on which other versions I've read or released, or on the budget.
    Unless I name a base, it's the latest version that both sides were made from, released or not.
11. After a merge every handle reads as before, and a released base stays released. A merge that
    fails, even in my function, changes nothing, including the front and the store's figures.
12. When I start afresh, the new original reads exactly as the version that I named did, and every
    earlier handle is released for good, the old original's too.
13. After I start afresh, a store's memory doesn't depend on how many versions it once held. It gives
    the results and figures of a new store with those items, its id and its current budget.
14. A program that never starts afresh doesn't pay for it, in its answers or its speed.
15. A run of reads among nearby versions takes time in proportion to the changes on their paths,
    however long the history, wherever I read before, and however large the items that those changes
    don't touch.
16. A merge's time doesn't grow with the items that only our side changed, once the versions between
    are released and ours is at the front. Nor does the time to list conflicts.

## Other rules
- A table is rows and columns of one type of cell. All of a store's versions have the same size.
- The budget counts extra copies, and is 1 by default.
- A difference holds both values, and is played backward where it lies, with no links turned round.
- A new version of up to 16 edits isn't written to the real copy while it's only read by `get` or
  compared, or at all if it's released first. It's the frontmost version all the same.
- An item that's changed back is still kept as a change, so two equal versions can be a change apart
  for every item.
- Every `set` and `set_many` makes a new version with its own handle, even if no item changes.
- If `set_many` is given an index twice, the last value wins.
- Releasing a handle a second time fails with `:released`. Copies of a handle are the same handle.
- The original can be released like any other version. Releasing the last version drops the items,
  and the store can't be used again.
- A released version is kept, unreadable, for as long as it joins two branches. So a store keeps fewer
  than two versions for each one that's held. Slots are reused, but their list only shrinks when
  the store starts afresh.
- Releasing the frontmost version may move the front to a neighbor.
- `usage()` counts the front's moves to and from a new version, whether or not they were made.
  It counts each copy that's left behind as one made, even if that was an old one moved into place.
- Once the budget is spent, a jump of up to half the average length takes no copy's place. That's the
  average since a copy was last considered.
- The jumps since a copy was last used count as no longer, on average, than twice the one that wants
  it. If it stays, it isn't asked again until they count for twice as much, or it has been used.
- A copy with another beside it may be fetched on what the jumps have crossed since the store last
  asked. If that's too little, the store saves up twice as much before it asks any copy again.
- A comparison uses `!=`, on the items that were set along the path. So 0.0 and -0.0 don't differ, and
  a NaN in both versions is listed only if that item was set between them.
- A table rejects a cell outside its rows or columns with `NoSuchCell`, before it looks at the handle.
  A store looks at the handle before the index, and `compare` at its first handle before its second.
- A handle with a different id fails with `:other_store`, even if its own store has released it. `has`
  and `is_at_front` say false of it. Handles with different ids are never equal.
- `Table.new` panics if it's asked for more than 2^48 cells, which is more than a list can hold.
- A merge's result counts as made from ours alone. It sets just the items that it takes from theirs
  and the conflicts, even one that's settled with our value.
- A merge's error for a conflict is a type of its own, so other calls' errors have no new case.
- Whether a side of a merge has changed a NaN is for the comparison to decide, as the owner has
  settled. So one that was set to NaN again, or to something else and back, has changed, and is a
  conflict if the other side changed that item too.
- Starting afresh always gives a new handle, even from the original of a store with no other version.
  So the store's handles aren't equal to those of a new store with the same id, or old ones would be.
- Starting afresh never copies the whole array, even where a read would have left a copy behind.
