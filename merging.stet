// Works out what a merge takes from their side and where the two sides conflict, from what each has
// changed since the base.

import ./change { Change }

// An item that both sides changed, to unequal values.
pub data Conflict<T: Owned + Copy> { index: Size, base: T, ours: T, theirs: T }

// `edits` has the items that only their side changed. Both lists are in order of index.
pub data Merge<T: Owned + Copy> { edits: List<(Int, T)>, conflicts: List<Conflict<T>> }

// Each side's changes are in order of index.
pub fn Merge.of<T: Owned + Copy + Equal>(ours: [Change<T>], theirs: [Change<T>]) -> Merge<T> {
  var edits = List<(Int, T)>(), conflicts = List<Conflict<T>>(), next = 0
  for Change { index, before, after } in theirs {
    while next < ours.size and ours[next].index < index { next += 1 }

    if next == ours.size or ours[next].index != index {
      edits.push((index, after))
    } else if ours[next].after != after {
      conflicts.push(Conflict { index, base: before, ours: ours[next].after, theirs: after })
    }
  }

  Merge { edits, conflicts }
}
