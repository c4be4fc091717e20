# Reviews

## 2027-01-08, at 097b42a
**No bug found in the code.** I tried these from a project that imports the package:
- 3 million random calls against a whole list for each version, with five types of item, 0 to 9,000
  items and budgets of 0 to 5. They included failed merges, released forks and stale handles. After
  each `start_afresh`, the figures were compared with a new store's on every call.
- Empty tables, extreme cells, ids and budgets, and a table whose last version was released.
- Releasing a million versions, in four shapes of tree and four orders (under 2 s each), edits down a
  column, 5 million conflicts, and a million fresh starts, as quick on 50 million items as on 1,000.
- Peak memory over 10 or 20 stores that start afresh, of Ints, texts and lists. It stays at one's.

### For the owner to decide
README.md or NOTES.md names each of these limits. I saw each one, and it could hurt a user.
1. **With no ids, the wrong store's handle wipes out a search.** P is [1, 2, 3] and Q is [7, 8, 9], and
   `best` is Q's original with item 0 set to 70. `Q.start_afresh(P.original())` succeeds, gives
   [7, 8, 9], and releases `best` and all of Q's other versions. That slip used to cost one version at
   most. Should an id be required?
2. **A second merge silently misses their undo.** O is [0, 0], A is O with item 0 set to 1, and B is O
   with item 1 set to 2. B into A gives M. C is B with item 1 set back to 0. C into M gives [1, 2] with
   no conflict, where naming B as the base gives [1, 0]. An undo on our side is lost too, which was the
   only one that README.md warned of. Should a merge remember what it took?
3. **A merge drops a change from 0.0 to -0.0.** O is [0.0], and B sets it to -0.0. B into O gives 0.0.
   Only NOTES.md said that they don't differ. And if both sides set 1.0 to NaN, that's a conflict. Both
   follow from `!=`, which is settled, so this only matters if a zero's sign does.
4. **Random reads along one long chain take minutes.** On 1,000 Ints, make 10,000 versions, each from
   the last with 20 random edits, and `get` from 200,000 picked at random. Budgets of 0, 1, 8 and 100
   take 156, 76, 36 and 14 s. README.md advised a budget of 0 for any random reads, which I've
   corrected. If each version is made from a random earlier one, the advice holds: budgets of 0, 100
   and 1,000 take 0.5, 2.5 and 10 s.
5. **The copies don't always settle one to a place.** It's rare: 1 of 1,800 drawn cycles through 2 to 7
   places. That one had 7, and moved 5,550 changes a round with the advised budget, and 958 with one more.

### What README.md calls proved
- "A call that fails changes nothing" isn't proved when the function given to `merge_with` fails, since
  no proved caller passes one that can. In a scratch copy, I made that failure move the front, and
  `stet prove` still passed. tests/merge.tests caught it, and the committed code is right.
- `view`, `merge_with` and `Table.new` are proved for the few functions that this project passes them,
  and not for every function that has no effects. An importer's `stet prove` doesn't fill the gap: it
  passed with a copy whose `merge_with` ignored what the importer's function returned.
