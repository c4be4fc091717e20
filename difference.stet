// What separates two versions. A difference holds each item's value on both sides, so it can be
// applied in either direction, and to any number of copies.

import ./change { Change, Direction, Side, Values, cross, joined }
import ./dense { Dense }

// Two lists are joined by reading both. That's quicker than a Map unless one of them is this many
// times the size of the other.
const lopsided_ratio = 64

// A list is quicker to apply than a Map, so a Map goes back to being one in a join that's this
// even.
const unindexing_ratio = 8

// A join looks items up in a table that stays in the processor's cache up to this size.
const largest_list = 4096

// From one change in this many items, a bit for each item takes less room than an index for each
// change.
const dense_ratio = 32

pub type Difference<T: Owned + Copy> =
  // Most versions change a single item, and this saves those from allocating.
  | one(Change<T>)
  | listed(List<Change<T>>)
  // This takes in a few changes at a time, without reading all that it has.
  | indexed(Box<Map<Size, Values<T>>>)
  // So does this, when it has many.
  | dense(Box<Dense<T>>)

pub fn Difference.empty() -> Difference<T> {
  claim every index: Size { result.at(index) is none }

  :listed([])
}

// How many items it changes.
pub fn Difference.size(self) -> Size {
  match self {
    :one(_) => 1
    :listed(changes) => changes.size
    :indexed(changes) => changes.value.size
    :dense(changes) => changes.value.size
  }
}

// Calls `visit` with each change's index, the value that it goes from and the value that it goes
// to. A dense difference may take several steps for one item, and gives those in order.
pub inline fn Difference.play(self, direction: Direction, visit: fn(Size, T, T)) {
  match self {
    :one(change) => cross(change.index, change.before, change.after, direction, visit)
    :listed(changes) => for change in changes {
      cross(change.index, change.before, change.after, direction, visit)
    }
    :indexed(changes) => for index, values in changes.value {
      cross(index, values.before, values.after, direction, visit)
    }
    :dense(changes) => changes.value.play(direction, visit)
  }
}

// Turns the earlier version's items into the later one's.
pub fn Difference.apply(self, edit items: [T]) {
  tested claim if @is_valid() {
    every index in 0..items.size {
      identical(items[index], @at(index)?.after else (old items)[index])
    }
  }

  @play(:forward, (index, _, after) => { items[index] = after })
}

// Turns the later version's items into the earlier one's.
pub fn Difference.undo(self, edit items: [T]) {
  tested claim if @is_valid() {
    every index in 0..items.size {
      identical(items[index], @at(index)?.before else (old items)[index])
    }
  }

  @play(:backward, (index, _, before) => { items[index] = before })
}

// Joins this difference to the one that follows it, leaving one change for each item. It takes time
// in proportion to the smaller of the two, so a long chain can be merged a link at a time.
pub fn Difference.followed_by(
  take self,
  take later: Difference<T>,
  item_count: Size,
) -> Difference<T> {
  tested claim if (old self).is_valid() and (old later).is_valid() {
    result.is_valid()
      and every index in (old self).indexes() + (old later).indexes() + result.indexes() {
        identical(result.at(index), joined((old self).at(index), (old later).at(index)))
      }
  }

  if @size() >= later.size() { return @joined_to(later, :later, item_count) }
  later.joined_to(self, :earlier, item_count)
}

fn Difference.joined_to(
  take self,
  take smaller: Difference<T>,
  side: Side,
  item_count: Size,
) -> Difference<T> {
  if smaller.size() == 0 { return self }

  is_either_dense = self is :dense(_) or smaller is :dense(_)
  if is_either_dense or @size() > max(item_count / dense_ratio, lopsided_ratio) {
    var changes = @into_dense(item_count)
    smaller.play_outward(side, change => changes.value.add(change, side))
    return :dense(changes)
  }

  ratio = if self is :indexed(_) { unindexing_ratio } else { lopsided_ratio }
  are_both_indexed = self is :indexed(_) and smaller is :indexed(_)
  if are_both_indexed or @size() > min(ratio * smaller.size(), largest_list) {
    var changes = @into_map()
    smaller.play_outward(side, change => {
      edit values = changes.value.get_or_insert_by(change.index, () => Values {
        before: change.before,
        after: change.after,
      })

      if side is :earlier { values.before = change.before } else { values.after = change.after }
    })

    return :indexed(changes)
  }

  var changes = @into_list()
  match take smaller {
    :one(change) => merge_one(edit changes, change, side)
    others => merge(edit changes, others.into_list(), side)
  }

  :listed(changes)
}

// Lists the changes of a difference that lies on one side of another, starting with the nearest.
inline fn Difference.play_outward(self, side: Side, visit: fn(take Change<T>)) {
  match side {
    :earlier => @play(:backward, (index, after, before) => visit(Change { index, before, after }))
    :later => @play(:forward, (index, before, after) => visit(Change { index, before, after }))
  }
}

fn merge_one<T: Owned + Copy>(edit changes: List<Change<T>>, take other: Change<T>, side: Side) {
  edit shared =
    changes.first_where(change => change.index == other.index) else return changes.push(other)
  if side is :earlier { shared.before = other.before } else { shared.after = other.after }
}

// Adds `others` to a list, by way of a hash table of their positions.
fn merge<T: Owned + Copy>(edit changes: List<Change<T>>, take others: List<Change<T>>, side: Side) {
  // The table is mostly empty, so that a search nearly always ends where it starts.
  bits = u64(others.size).bit_width() + 4
  var positions = List.filled(1 << bits, u16(0))
  for at, other in others {
    var bucket = hash(other.index, bits)
    while positions[bucket] != 0 { bucket = (bucket + 1) & (positions.size - 1) }
    positions[bucket] = u16(at + 1)
  }

  // A change that's in both lists is completed in `others`, and taken out of this one.
  for at in reverse 0..changes.size {
    var bucket = hash(changes[at].index, bits)
    while positions[bucket] != 0 {
      edit other = others[positions[bucket] - 1]
      if other.index == changes[at].index {
        shared = changes.swap_remove(at)
        if side is :earlier { other.after = shared.after } else { other.before = shared.before }
        break
      }

      bucket = (bucket + 1) & (positions.size - 1)
    }
  }

  changes.append(others)
}

fn hash(index: Size, bits: Int) -> Int { Int((u64(index) *% 0x9e37_79b9_7f4a_7c15) >> (64 - bits)) }

fn Difference.into_list(take self) -> List<Change<T>> {
  match take self {
    :listed(changes) => changes
    other => {
      var changes = List<Change<T>>()
      other.play(:forward, (index, before, after) => changes.push(Change { index, before, after }))
      changes
    }
  }
}

fn Difference.into_map(take self) -> Box<Map<Size, Values<T>>> {
  match take self {
    :indexed(changes) => changes
    other => {
      var changes = Map<Size, Values<T>>()
      other.play(:forward, (index, before, after) => { changes[index] = Values { before, after } })
      Box.of(changes)
    }
  }
}

fn Difference.into_dense(take self, item_count: Size) -> Box<Dense<T>> {
  match take self {
    :dense(changes) => changes
    other => {
      var changes = Dense<T>.new(item_count)
      other.play_outward(:later, change => changes.add(change, :later))
      Box.of(changes)
    }
  }
}

// The claims above are written in terms of these definitions, which are never compiled.

// Whether this is the difference between two lists.
pub spec fn Difference.leads(self, before: [T], after: [T]) -> Bool {
  @is_valid()
    and before.size == after.size
    and (every index in @indexes() { index < before.size })
    and every index in 0..before.size {
      if @at(index) is some(values) {
        identical(values.before, before[index]) and identical(values.after, after[index])
      } else {
        identical(before[index], after[index])
      }
    }
}

pub spec fn Difference.is_valid(self) -> Bool {
  if self is :dense(changes) { return changes.value.is_valid() }
  indexes = @indexes()
  indexes.size == @size() and every at, index in indexes { not indexes[..at].has(index) }
}

pub spec fn Difference.indexes(self) -> [Size] {
  match self {
    :one(change) => [change.index]
    :listed(changes) => changes.map(change => change.index)
    :indexed(changes) => changes.value.keys()
    :dense(changes) => changes.value.history().map(change => change.index)
  }
}

// One item's values, or none if this difference leaves it alone.
pub spec fn Difference.at(self, index: Size) -> Values<T>? {
  match self {
    :one(change) => values_in([change], index)
    :listed(changes) => values_in(changes, index)
    :indexed(changes) => changes.value.get(index)
    :dense(changes) => values_in(changes.value.history(), index)
  }
}

spec fn values_in<T: Owned + Copy>(changes: [Change<T>], index: Size) -> Values<T>? {
  first = try changes.first_where(change => change.index == index)
  last = try changes.last_where(change => change.index == index)
  Values { before: first.before, after: last.after }
}
