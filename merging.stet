// Works out what a merge takes from their side and where the two sides conflict, from what each has
// changed since the base.

import ./change { Change }
import ./comparison
import ./path { Path }
import ./report { are_differences }
import ./watch { Watch }

// An item that both sides changed, to unequal values.
pub data Conflict<T: Owned + Copy> { index: Size, base: T, ours: T, theirs: T }

// `edits` has the items that only their side changed. Both lists are in order of index.
pub data Merge<T: Owned + Copy> { edits: List<(Int, T)>, conflicts: List<Conflict<T>> }

// Both paths start at the base. `sides` is for claims.
pub inline fn Merge.of<T: Owned + Copy + Equal>(
  to_ours: Path<T>,
  to_theirs: Path<T>,
  sides: ProofOnly<Sides<T>>,
) -> Merge<T> {
  proved require identical(to_ours.first.items, sides.base)
    and identical(to_ours.last.items, sides.ours)
  proved require identical(to_theirs.first.items, sides.base)
    and identical(to_theirs.last.items, sides.theirs)
  proved require sides.base.size == sides.theirs.size
  claim never panics
  claim terminates
  claim result.is_right_for(sides)

  var listed: ProofOnly<List<Change<T>>> = proof_only([])
  theirs = comparison.net_changes(to_theirs, edit listed, (index, before, after) => Change {
    index,
    before,
    after,
  })

  classify(Watch.along(to_ours, theirs), theirs, sides)
}

// Their changes are in order of index, and `ours` has watched those items.
fn classify<T: Owned + Copy + Equal>(
  ours: Watch<T>,
  theirs: [Change<T>],
  sides: ProofOnly<Sides<T>>,
) -> Merge<T> {
  proved require ours.is_of(theirs) and ours.leads(sides.base, sides.ours)
  proved require are_differences(theirs, sides.base, sides.theirs)
  claim never panics
  claim terminates
  claim result.is_right_for(sides)

  proof change.is_in_order(theirs)
  var edits = List<(Int, T)>(), conflicts = List<Conflict<T>>()
  for at, Change { index, before, after } in theirs {
    spec end = theirs.get(at)?.index else sides.base.size

    invariant sides.are_taken(edits) and sides.are_conflicts_below(end, conflicts)
    invariant sides.are_covered_below(end, edits, conflicts)

    if ours.latest[at] is some(our_value) and before != our_value {
      if our_value != after {
        conflicts.push(Conflict { index, base: before, ours: our_value, theirs: after })
      }
    } else {
      edits.push((index, after))
    }
  }

  Merge { edits, conflicts }
}

// The claims about merges are written in terms of these definitions, which are never compiled.

// The items of a merge's three versions.
pub data Sides<T: Owned + Copy> { base: List<T>, ours: List<T>, theirs: List<T> }

// Whether a comparison has to list an item. It may also list a NaN, which is unequal to itself.
spec fn has_changed<T: Owned + Copy + Equal>(before: T, after: T) -> Bool {
  before != after and not identical(before, after)
}

spec fn Sides.has(self, index: Int) -> Bool {
  0 <= index < @base.size and index < @ours.size and index < @theirs.size
}

pub spec fn Sides.must_conflict<T: Owned + Copy + Equal>(self, index: Int) -> Bool {
  @may_conflict(index)
    and has_changed(@base[index], @ours[index])
    and has_changed(@base[index], @theirs[index])
}

// This is the same, unless the item is NaN both in the base and on a side.
pub spec fn Sides.may_conflict<T: Owned + Copy + Equal>(self, index: Int) -> Bool {
  @has(index)
    and @base[index] != @ours[index]
    and @base[index] != @theirs[index]
    and @ours[index] != @theirs[index]
}

pub spec fn Sides.is_first_conflict<T: Owned + Copy + Equal>(self, index: Int) -> Bool {
  @may_conflict(index) and every earlier in 0..index { not @must_conflict(earlier) }
}

pub spec fn Sides.conflict_at<T: Owned + Copy + Equal>(self, index: Size) -> Conflict<T>? {
  if not @may_conflict(index) { return none }
  Conflict { index, base: @base[index], ours: @ours[index], theirs: @theirs[index] }
}

// Whether a merge can give an item this value without asking. It can't if there's a conflict.
pub spec fn Sides.merge_to<T: Owned + Copy + Equal>(self, index: Int, value: T) -> Bool {
  opaque

  if not @has(index) { return false }
  (base, ours, theirs) = (@base[index], @ours[index], @theirs[index])
  is_only_theirs = base != theirs and not has_changed(base, ours)
  is_nothing_new = not has_changed(base, theirs) or (base != ours and ours == theirs)
  (is_only_theirs and identical(value, theirs)) or (is_nothing_new and identical(value, ours))
}

// Whether these are exactly the conflicts, once each and in order.
pub spec fn Sides.are_conflicts<T: Owned + Copy + Equal>(self, conflicts: [Conflict<T>]) -> Bool {
  @are_conflicts_below(@base.size, conflicts) and every index in 0..@base.size {
    if @must_conflict(index) {
      any conflict in conflicts { conflict.index == index }
    }
  }
}

pub spec fn Merge.is_right_for<T: Owned + Copy + Equal>(self, sides: Sides<T>) -> Bool {
  sides.ours.size == sides.base.size
    and sides.are_taken(@edits)
    and sides.are_conflicts(@conflicts)
    and sides.are_covered_below(sides.base.size, @edits, @conflicts)
}

// Whether these are the merge's own edits, and then one for each of its first `count` conflicts.
pub spec fn Merge.is_settled_below(self, count: Int, edits: [(Int, T)]) -> Bool {
  0 <= count <= @conflicts.size
    and edits.size == @edits.size + count
    and (every at in 0..@edits.size { identical(edits[at], @edits[at]) })
    and every at in 0..count { edits[@edits.size + at].0 == @conflicts[at].index }
}

spec fn Sides.are_taken<T: Owned + Copy + Equal>(self, edits: [(Int, T)]) -> Bool {
  every (index, value) in edits { @merge_to(index, value) }
}

spec fn Sides.are_conflicts_below<T: Owned + Copy + Equal>(
  self,
  end: Int,
  conflicts: [Conflict<T>],
) -> Bool {
  (every conflict in conflicts {
    conflict.index < end and identical(@conflict_at(conflict.index), conflict)
  })
    and every j in 0..conflicts.size {
      every i in 0..j { conflicts[i].index < conflicts[j].index }
    }
}

// Whether each item that can't keep our value is in one of the two lists.
spec fn Sides.are_covered_below<T: Owned + Copy + Equal>(
  self,
  end: Int,
  edits: [(Int, T)],
  conflicts: [Conflict<T>],
) -> Bool {
  every index, item in @ours {
    index >= end
      or @merge_to(index, item)
      or (any (edited, _) in edits { edited == index })
      or any conflict in conflicts { conflict.index == index }
  }
}
