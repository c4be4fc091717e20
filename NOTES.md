# Notes

## Open questions
None.

## Rules that must always hold
1. My handle always reads the same contents, whatever I do to other versions, and whichever copy
   makes way.
2. Reading the version that's at the front takes constant time.
3. The store never holds more extra copies than my budget allows.
4. A handle that I've released is rejected for good, even after its slot has been reused.
5. Comparing two versions lists exactly the items that differ.
6. What I release is collected, so the store's size depends on the versions that I hold, and not on
   how many I've made.
7. A call that's refused changes nothing, and no call panics or hangs.
8. A store never reads, changes or releases anything for a handle from a store with a different id.

## Other rules
- A table is rows and columns of one type of cell. All of a store's versions have the same size.
- The budget counts extra copies, and is 1 by default.
- A difference holds both values, and is played backward where it lies, with no links turned round.
- A new version of up to 16 edits isn't written to the real copy while it's only read by `get` or
  compared, or at all if it's released first. It's the frontmost version all the same.
- An item that's changed back is still kept as a change, so two equal versions can be a change apart
  for every item.
- Every `set` and `set_many` makes a new version with its own handle, even if no item changes.
- If `set_many` is given an index twice, the last value wins.
- Releasing a handle a second time fails with `:released`. Copies of a handle are the same handle.
- The original can be released like any other version. Releasing the last version drops the items,
  and the store can't be used again.
- A released version is kept, unreadable, for as long as it joins two branches. So a store keeps fewer
  than two versions for each one that's held. Slots are reused, but their list never shrinks.
- Releasing the frontmost version may move the front to a neighbor.
- `usage()` counts the front's moves to and from a new version, whether or not they were made.
  It counts each copy that's left behind as one made, even if that was an old one moved into place.
- Once the budget is spent, a jump of up to half the average length takes no copy's place. That's the
  average since a copy was last considered. If none would make way, the store doesn't ask again until
  the jumps have crossed as many more changes as the least recently used copy had been idle for.
- A comparison uses `!=`, on the items that were set along the path. So 0.0 and -0.0 don't differ, and
  a NaN in both versions is listed only if that item was set between them.
- A table rejects a cell outside its rows or columns with `NoSuchCell`, before it looks at the handle.
  A store looks at the handle before the index, and `compare` at its first handle before its second.
- A handle with a different id fails with `:other_store`, even if its own store has released it. `has`
  and `is_at_front` say false of it. Handles with different ids are never equal.
- `Table.new` panics if it's asked for more than 2^48 cells, which is more than a list can hold.
