# Reviews

## 2027-01-08, at 097b42a
**No bug found in the code.** I tried these from a project that imports the package:
- 3 million random calls against a whole list for each version, with five types of item, 0 to 9,000
  items and budgets of 0 to 5. They included failed merges, released forks and stale handles. After
  each `start_afresh`, the figures were compared with a new store's on every call.
- Empty tables, extreme cells, ids and budgets, and a table whose last version was released.
- Releasing a million versions, in four shapes of tree and four orders (under 2 s each), edits down a
  column, 5 million conflicts, and a million fresh starts, as quick on 50 million items as on 1,000.
- Peak memory over 10 or 20 stores that start afresh, of Ints, texts and lists. It stays at one's.

### For the owner to decide
README.md or NOTES.md names each of these limits. I saw each one, and it could hurt a user.
1. **With no ids, the wrong store's handle wipes out a search.** P is [1, 2, 3] and Q is [7, 8, 9], and
   `best` is Q's original with item 0 set to 70. `Q.start_afresh(P.original())` succeeds, gives
   [7, 8, 9], and releases `best` and all of Q's other versions. That slip used to cost one version at
   most. Should an id be required?
2. **A second merge silently misses their undo.** O is [0, 0], A is O with item 0 set to 1, and B is O
   with item 1 set to 2. B into A gives M. C is B with item 1 set back to 0. C into M gives [1, 2] with
   no conflict, where naming B as the base gives [1, 0]. An undo on our side is lost too, which was the
   only one that README.md warned of. Should a merge remember what it took?
3. **A merge drops a change from 0.0 to -0.0.** O is [0.0], and B sets it to -0.0. B into O gives 0.0.
   Only NOTES.md said that they don't differ. And if both sides set 1.0 to NaN, that's a conflict. Both
   follow from `!=`, which is settled, so this only matters if a zero's sign does.
4. **Random reads along one long chain take minutes.** On 1,000 Ints, make 10,000 versions, each from
   the last with 20 random edits, and `get` from 200,000 picked at random. Budgets of 0, 1, 8 and 100
   take 156, 76, 36 and 14 s. README.md advised a budget of 0 for any random reads, which I've
   corrected. If each version is made from a random earlier one, the advice holds: budgets of 0, 100
   and 1,000 take 0.5, 2.5 and 10 s.
5. **The copies don't always settle one to a place.** It's rare: 1 of 1,800 drawn cycles through 2 to 7
   places. That one had 7, and moved 5,550 changes a round with the advised budget, and 958 with one more.

### What README.md calls proved
- "A call that fails changes nothing" isn't proved when the function given to `merge_with` fails, since
  no proved caller passes one that can. In a scratch copy, I made that failure move the front, and
  `stet prove` still passed. tests/merge.tests caught it, and the committed code is right.
- `view`, `merge_with` and `Table.new` are proved for the few functions that this project passes them,
  and not for every function that has no effects. An importer's `stet prove` doesn't fill the gap: it
  passed with a copy whose `merge_with` ignored what the importer's function returned.

## 2027-01-08, a second review, at 3f3b0b6
**Two bugs, where reads take minutes and should take under a second.** I saw no wrong answer. I tried
these from a project that imports the package, built by `stet build`:
- 450,000 random calls on tables against a whole list for each version, with nine types of item: Bool,
  i128, an empty record, an optional, an array, a record, a recursive variant, a `Frozen` and a Map.
- Calls as arguments of other calls, 300,000 attempts that are read and released, and eight tasks that
  share one store.
- Timing the same reads with one thing changed: the budget, the history, or one item's size.

### Bugs
1. **After a look back along a long history, reads of nearby versions take minutes.**
   - Input: a store of 100 zeros has a budget of 4. For r from 1 to 1,000,000, make a version from the
     last with item r mod 100 set to r, and release none. Call the last T. `get` from the original, T,
     the original and T. For p from 0 to 19, make a plan from T by `set_many`, with items 0 to 19 set to
     p. Now time 100,000 `get`s of item 0, from each plan in turn.
   - Right: about 15 ms, which is what they take without the four earlier `get`s. The plans are 40
     changes apart, and README.md says that a read takes time in proportion to the changes on its path,
     and that a distant copy doesn't slow down a read near another.
   - Seen: **677 s,** though `distance_moved` grows by 4,000,000 either way. Budgets of 0, 1 and 2 take
     9 ms, 86 ms and 366 s. Histories of 100,000 and 200,000 versions take 3.8 and 15 s. With 1,000 items
     (and r mod 1,000) it takes 82 s against 11 ms. It's milder with random indexes and random reads: 1.8 s
     against 25 ms, for 100 items and 200,000 versions.
2. **At the default budget, a large item that's never set or read slows reads of the others 700-fold.**
   - Input: a store has 100 Texts, all empty but the last, which is 10 MB. For p from 0 to 19, make a plan
     from the original by `set_many`, with items 0 to 19 set to p as text. Time 300,000 `get`s of item 0,
     from each plan in turn.
   - Right: about 0.2 s, as when the last item is one byte. No change has that item, and README.md says
     that a read costs the changes on its path, and that a large item isn't copied over and over.
   - Seen: **152 s,** with 100,003 copies made. A budget of 0 takes 0.14 s, and moves the same distance.
     It didn't happen with 1,000 items. `Frozen` items take 0.36 s, and README.md does advise them, but
     its reason is that items are copied as changes are applied.

### For the owner to decide
README.md or NOTES.md names or implies each of these limits. They're in addition to the five above.
1. **Merging one branch again and again, as README.md advises, takes quadratic time.** On a million
   zeros, set one new item on a branch, merge it into ours with the last merged version as the base, and
   release that base and the old ours. 10,000 rounds take 1.5 s, and 100,000 take 284 s, though each
   merge takes one item and leaves the sides equal. Should README.md warn of it, or should it be quick?
2. **Undone changes slow a comparison for good.** On a million zeros, set a new item to 1 and back to 0,
   keep just the original and the latest, and compare them. 200,000 rounds take 68 s, and every answer is
   empty. Should an item that's changed back be forgotten, where items have `==`?
3. **A merge silently drops a change that `==` doesn't see, and not only a zero's sign.** O's one item is
   a Map with the keys Ann and then Bo. B sets it to the same entries with Bo first, and reads that way.
   B into O gives Ann first, with no conflict. README.md only warns of floats.
4. **With a NaN, naming the base doesn't avoid a second merge's false conflict.** O is [0.0, 0.0], B is O
   with item 0 set to NaN, and B into O gives M. C is B with item 0 set to 5.0.
   `conflicts(M, C, base: B)` lists item 0, with NaN in both the base and ours. It follows from the settled
   rule, but hurts anyone who uses NaN for an empty cell.
