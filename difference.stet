// What separates two versions. A difference holds each item's value on both sides, so it can be
// applied in either direction, and to any number of copies.

import ./change {
  Change, Direction, Side, Trail, Values, are_distinct, cross, explains, joined, net, new_trail,
  toward,
}
import ./dense { Dense }

// Two lists are joined by reading both. That's quicker than a Map unless one of them is this many
// times the size of the other.
const lopsided_ratio = 64

// A list is quicker to apply than a Map, so a Map goes back to being one in a join that's this
// even.
const unindexing_ratio = 8

// A join looks items up in a table that stays in the processor's cache up to this size.
const largest_list = 4096

// From one change in this many items, a bit for each item takes less room than an index for each
// change.
const dense_ratio = 32

pub type Difference<T: Owned + Copy> =
  // Most versions change a single item, and this saves those from allocating.
  | one(Change<T>)
  | listed(List<Change<T>>)
  // This takes in a few changes at a time, without reading all that it has.
  | indexed(Box<Map<Size, Values<T>>>)
  // So does this, when it has many.
  | dense(Box<Dense<T>>)

pub fn Difference.empty() -> Difference<T> {
  claim every index: Int { result.at(index) is none }

  :listed([])
}

// How many items it changes.
pub fn Difference.size(self) -> Size {
  match self {
    :one(_) => 1
    :listed(changes) => changes.size
    :indexed(changes) => changes.value.size
    :dense(changes) => changes.value.size
  }
}

// Calls `visit` with each change's index, the value that it goes from and the value that it goes
// to. A dense difference may take several steps for one item, and gives those in order.
pub inline fn Difference.play(
  self,
  direction: Direction,
  edit trail: ProofOnly<Trail<T>>,
  visit: fn(Size, T, T),
) {
  proved require @is_valid() and every index: Int { trail.at(index) is none }
  claim every index: Int { identical(trail.at(index), toward(@at(index), direction)) }

  match self {
    :one(change) => cross(change.index, change.before, change.after, direction, edit trail, visit)
    :listed(changes) => for at, change in changes {
      invariant every index: Int {
        identical(trail.at(index), toward(net(changes[..at], index, :later), direction))
      }

      prove net(changes[..at], change.index, :later) is none
      cross(change.index, change.before, change.after, direction, edit trail, visit)
    }
    :indexed(changes) => for index, values in changes.value {
      invariant every other: Int {
        identical(
          trail.at(other),
          if _rest.has(other) { none } else { toward(changes.value.get(other), direction) },
        )
      }

      cross(index, values.before, values.after, direction, edit trail, visit)
    }
    :dense(changes) => changes.value.play(direction, edit trail, visit)
  }
}

// Turns the earlier version's items into the later one's.
pub fn Difference.apply(self, edit items: [T]) {
  proved require @is_valid() and @fits(items.size)
  claim every index in 0..items.size {
    identical(items[index], @at(index)?.after else (old items)[index])
  }

  var trail = new_trail<T>()
  @play(:forward, edit trail, (index, _, after) => {
    invariant every at in 0..items.size {
      identical(items[at], trail.at(at)?.after else (old items)[at])
    }

    items[index] = after
  })
}

// Turns the later version's items into the earlier one's.
pub fn Difference.undo(self, edit items: [T]) {
  proved require @is_valid() and @fits(items.size)
  claim every index in 0..items.size {
    identical(items[index], @at(index)?.before else (old items)[index])
  }

  var trail = new_trail<T>()
  @play(:backward, edit trail, (index, _, before) => {
    invariant every at in 0..items.size {
      identical(items[at], trail.at(at)?.after else (old items)[at])
    }

    items[index] = before
  })
}

// Joins this difference to the one that follows it, leaving one change for each item. It takes time
// in proportion to the smaller of the two, so a long chain can be merged a link at a time.
pub fn Difference.followed_by(
  take self,
  take later: Difference<T>,
  item_count: Size,
) -> Difference<T> {
  tested claim if (old self).is_valid() and (old later).is_valid() {
    result.is_valid() and every index in 0..item_count {
      identical(result.at(index), joined((old self).at(index), (old later).at(index)))
    }
  }

  if @size() >= later.size() { return @joined_to(later, :later, item_count) }
  later.joined_to(self, :earlier, item_count)
}

fn Difference.joined_to(
  take self,
  take smaller: Difference<T>,
  side: Side,
  item_count: Size,
) -> Difference<T> {
  if smaller.size() == 0 { return self }

  is_either_dense = self is :dense(_) or smaller is :dense(_)
  if is_either_dense or @size() > max(item_count / dense_ratio, lopsided_ratio) {
    var changes = @into_dense(item_count)
    smaller.play_outward(side, change => changes.value.add(change, side))
    return :dense(changes)
  }

  ratio = if self is :indexed(_) { unindexing_ratio } else { lopsided_ratio }
  are_both_indexed = self is :indexed(_) and smaller is :indexed(_)
  if are_both_indexed or @size() > min(ratio * smaller.size(), largest_list) {
    var changes = @into_map()
    smaller.play_outward(side, change => {
      edit values = changes.value.get_or_insert_by(change.index, () => Values {
        before: change.before,
        after: change.after,
      })

      if side is :earlier { values.before = change.before } else { values.after = change.after }
    })

    return :indexed(changes)
  }

  var changes = @into_list()
  match take smaller {
    :one(change) => merge_one(edit changes, change, side)
    others => merge(edit changes, others.into_list(), side)
  }

  :listed(changes)
}

// Lists the changes of a difference that lies on one side of another, starting with the nearest.
inline fn Difference.play_outward(self, side: Side, visit: fn(take Change<T>)) {
  var trail = new_trail<T>()
  match side {
    :earlier =>
      @play(:backward, edit trail, (index, after, before) => visit(Change { index, before, after }))
    :later =>
      @play(:forward, edit trail, (index, before, after) => visit(Change { index, before, after }))
  }
}

fn merge_one<T: Owned + Copy>(edit changes: List<Change<T>>, take other: Change<T>, side: Side) {
  edit shared =
    changes.first_where(change => change.index == other.index) else return changes.push(other)
  if side is :earlier { shared.before = other.before } else { shared.after = other.after }
}

// Adds `others` to a list, by way of a hash table of their positions.
fn merge<T: Owned + Copy>(edit changes: List<Change<T>>, take others: List<Change<T>>, side: Side) {
  // The table is mostly empty, so that a search nearly always ends where it starts.
  bits = u64(others.size).bit_width() + 4
  var positions = List.filled(1 << bits, u16(0))
  for at, other in others {
    var bucket = hash(other.index, bits)
    while positions[bucket] != 0 { bucket = (bucket + 1) & (positions.size - 1) }
    positions[bucket] = u16(at + 1)
  }

  // A change that's in both lists is completed in `others`, and taken out of this one.
  for at in reverse 0..changes.size {
    var bucket = hash(changes[at].index, bits)
    while positions[bucket] != 0 {
      edit other = others[positions[bucket] - 1]
      if other.index == changes[at].index {
        shared = changes.swap_remove(at)
        if side is :earlier { other.after = shared.after } else { other.before = shared.before }
        break
      }

      bucket = (bucket + 1) & (positions.size - 1)
    }
  }

  changes.append(others)
}

fn hash(index: Size, bits: Int) -> Int { Int((u64(index) *% 0x9e37_79b9_7f4a_7c15) >> (64 - bits)) }

fn Difference.into_list(take self) -> List<Change<T>> {
  match take self {
    :listed(changes) => changes
    other => {
      var changes = List<Change<T>>()
      var trail = new_trail<T>()
      other.play(:forward, edit trail, (index, before, after) => changes.push(Change {
        index,
        before,
        after,
      }))

      changes
    }
  }
}

fn Difference.into_map(take self) -> Box<Map<Size, Values<T>>> {
  match take self {
    :indexed(changes) => changes
    other => {
      var changes = Map<Size, Values<T>>()
      var trail = new_trail<T>()
      other.play(:forward, edit trail, (index, before, after) => {
        changes[index] = Values { before, after }
      })

      Box.of(changes)
    }
  }
}

fn Difference.into_dense(take self, item_count: Size) -> Box<Dense<T>> {
  match take self {
    :dense(changes) => changes
    other => {
      var changes = Dense<T>.new(item_count)
      other.play_outward(:later, change => changes.add(change, :later))
      Box.of(changes)
    }
  }
}

// The claims above are written in terms of these definitions, which are never compiled.

// Whether this is the difference between two lists.
pub spec fn Difference.leads(self, before: [T], after: [T]) -> Bool {
  opaque

  @is_valid()
    and @fits(before.size)
    and before.size == after.size
    and every index in 0..before.size { explains(@at(index), before[index], after[index]) }
}

pub spec fn Difference.is_valid(self) -> Bool {
  if self is :listed(changes) { are_distinct(changes) } else { true }
}

// Whether this is for an array of that many items.
pub spec fn Difference.fits(self, item_count: Int) -> Bool {
  (if self is :dense(changes) { item_count <= changes.value.room() } else { true })
    and every index: Int {
      if @at(index) is not none { 0 <= index < item_count }
    }
}

// One item's values, or none if this difference leaves it alone.
pub spec fn Difference.at(self, index: Int) -> Values<T>? {
  match self {
    :one(change) => change.at(index)
    :listed(changes) => net(changes, index, :later)
    :indexed(changes) => changes.value.get(index)
    :dense(changes) => changes.value.at(index)
  }
}
