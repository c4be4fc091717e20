// What separates two versions. A difference holds each item's value on both sides, so it can be
// applied in either direction, and to any number of copies.

part proofs/difference

import ./change {
  Change, Direction, Side, Trail, Values, are_distinct, cross, explains, extended, joined, net,
  new_trail, toward,
}
import ./dense { Dense }
import ./listing
import ./mapping

// A list is quicker to apply than a Map, so a Map goes back to being one in a join that's this
// even.
const unindexing_ratio = 8

// From one change in this many items, a bit for each item takes less room than an index for each
// change.
const dense_ratio = 32

// Up to this many changes are never made dense, however few the items.
const too_few_to_pack = 64

// An array of up to this many items is likely to stay in the processor's cache.
const cached_items = 10_000

pub type Difference<T: Owned + Copy> =
  // Most versions change a single item, and this saves those from allocating.
  | one(Change<T>)
  | listed(List<Change<T>>)
  // This takes in a few changes at a time, without reading all that it has.
  | indexed(Box<Map<Size, Values<T>>>)
  // So does this, when it has many.
  | dense(Box<Dense<T>>)

pub fn Difference.empty() -> Difference<T> {
  claim result.size() == 0 and every index: Int { result.at(index) is none }

  :listed([])
}

// How many items it changes.
pub fn Difference.size(self) -> Size {
  match self {
    :one(_) => 1
    :listed(changes) => changes.size
    :indexed(changes) => changes.value.size
    :dense(changes) => changes.value.size
  }
}

// Distances are in changes, but crossing an empty difference takes a step too.
pub fn Difference.distance(self) -> Size { max(@size(), 1) }

// The value that this gives an item when going in that direction, or none if it leaves it alone.
pub fn Difference.find(self, index: Size, direction: Direction) -> read T? {
  proved require @is_valid() and @has_room_for(index + 1)
  claim never panics
  claim identical(result, toward(@at(index), direction)?.after)

  match self {
    :one(change) => if change.index == index {
      direction.pick(change.before, change.after)
    } else {
      none
    }
    :listed(changes) => {
      at = try changes.find_where(change => change.index == index)
      proof listing.listed_change_is_net(changes, at)
      direction.pick(changes[at].before, changes[at].after)
    }
    :indexed(changes) => {
      values = try changes.value.get(index)
      direction.pick(values.before, values.after)
    }
    :dense(changes) => {
      values = try changes.value.find(index)
      direction.pick(values.before, values.after)
    }
  }
}

// Calls `visit` with each change's index, the value that it goes from and the value that it goes
// to.
pub inline fn Difference.play(
  self,
  direction: Direction,
  edit trail: ProofOnly<Trail<T>>,
  visit: fn(Size, T, T),
) {
  proved require @is_valid() and every index: Int { trail.at(index) is none }
  claim every index: Int { identical(trail.at(index), toward(@at(index), direction)) }

  match self {
    :one(change) => cross(change.index, change.before, change.after, direction, edit trail, visit)
    :listed(changes) => for at, change in changes {
      invariant every index: Int {
        identical(trail.at(index), toward(net(changes[..at], index), direction))
      }

      prove net(changes[..at], change.index) is none and @at(change.index) is not none
      cross(change.index, change.before, change.after, direction, edit trail, visit)
    }
    :indexed(changes) => mapping.play(changes.value, direction, edit trail, visit)
    :dense(changes) => changes.value.play(direction, edit trail, visit)
  }
}

// Turns the earlier version's items into the later one's.
pub fn Difference.apply(self, edit items: [T]) {
  proved require @is_valid() and @stays_below(items.size)

  @write_to(edit items, :forward)
}

// Turns the later version's items into the earlier one's.
pub fn Difference.undo(self, edit items: [T]) {
  proved require @is_valid() and @stays_below(items.size)

  @write_to(edit items, :backward)
}

// This is inlined so that each direction has its own loops.
inline fn Difference.write_to(self, edit items: [T], direction: Direction) {
  proved require @is_valid() and @stays_below(items.size)
  claim never panics
  claim every index in 0..items.size {
    identical(items[index], toward(@at(index), direction)?.after else (old items)[index])
  }

  var trail = new_trail<T>()
  @play(direction, edit trail, (index, _, value) => {
    invariant every at in 0..items.size {
      identical(items[at], trail.at(at)?.after else (old items)[at])
    }

    prove @at(index) is not none
    write(edit items, index, value)
  })
}

// Writes wait for memory one after another, but prefetches wait side by side.
inline fn write<T: Owned + Copy>(edit items: [T], index: Size, value: T) {
  if items.size > cached_items { items.prefetch(index) }
  items[index] = value
}

// One step of a fetch. It copies each item that this changes from `source`, unless that's been
// done, and returns how many it copied.
pub fn Difference.fetch_items(self, edit items: [T], source: [T], edit is_copied: [Bool]) -> Int {
  spec uncopied = (old is_copied).count(is_done => not is_done)
  proved require @is_valid() and @stays_below(items.size)
  proved require source.size == items.size and is_copied.size == items.size
  claim never panics
  claim is_copied.count(is_done => not is_done) == uncopied - result
  claim every index in 0..items.size {
    is_copied[index] == ((old is_copied)[index] or @at(index) is not none)
  }

  claim every index in 0..items.size {
    is_new = is_copied[index] and not (old is_copied)[index]
    identical(items[index], if is_new { source[index] } else { (old items)[index] })
  }

  var trail = new_trail<T>(), count = 0
  @play(:forward, edit trail, (index, _, _) => {
    invariant is_copied.count(is_done => not is_done) == uncopied - count
    invariant every at in 0..items.size {
      is_copied[at] == ((old is_copied)[at] or trail.at(at) is not none)
    }

    invariant every at in 0..items.size {
      is_new = is_copied[at] and not (old is_copied)[at]
      identical(items[at], if is_new { source[at] } else { (old items)[at] })
    }

    prove @at(index) is not none
    if is_copied[index] { return }
    items[index] = source[index]
    is_copied[index] = true
    count += 1
  })

  count
}

// Joins this difference to the one that follows it, leaving one change for each item. It takes time
// in proportion to the smaller of the two, so a long chain can be joined a link at a time.
pub fn Difference.followed_by(
  take self,
  take later: Difference<T>,
  item_count: Size,
) -> Difference<T> {
  proved require @is_valid() and @fits(item_count) and later.is_valid() and later.fits(item_count)
  claim never panics
  claim result.is_valid() and result.fits(item_count)
  claim every index: Int {
    identical(result.at(index), joined(@at(index), later.at(index)))
  }

  if @size() >= later.size() { return @joined_to(later, :later, item_count) }
  later.joined_to(self, :earlier, item_count)
}

fn Difference.joined_to(
  take self,
  take smaller: Difference<T>,
  side: Side,
  item_count: Size,
) -> Difference<T> {
  proved require @is_valid()
    and @fits(item_count)
    and smaller.is_valid()
    and smaller.fits(item_count)
  proved require smaller.size() <= @size()
  claim never panics
  claim result.is_valid() and result.has_room_for(item_count)
  claim every index: Int {
    identical(result.at(index), extended(@at(index), smaller.at(index), side))
  }

  if smaller.size() == 0 { return self }

  is_either_dense = self is :dense(_) or smaller is :dense(_)
  if is_either_dense or @size() > max(item_count / dense_ratio, too_few_to_pack) {
    var changes = @into_dense(item_count)
    smaller.add_to_dense(edit changes.value, side)
    return :dense(changes)
  }

  stays_indexed =
    self is :indexed(_) and (smaller is :indexed(_) or @size() > unindexing_ratio * smaller.size())
  if stays_indexed or @size() > listing.largest {
    var changes = @into_map()
    smaller.add_to_map(edit changes.value, side)
    return :indexed(changes)
  }

  var changes = @into_list()
  match take smaller {
    :one(change) => listing.join_one(edit changes, change, side)
    others => listing.join(edit changes, others.into_list(), side)
  }

  :listed(changes)
}

// Adds this difference to one side of another.
inline fn Difference.add_to_dense(self, edit changes: Dense<T>, side: Side) {
  proved require @is_valid() and @stays_below(changes.room())
  claim never panics
  claim changes.room() == (old changes).room()
  claim every index: Int {
    identical(changes.at(index), extended((old changes).at(index), @at(index), side))
  }

  var trail = new_trail<T>()
  @play_outward(side, edit trail, change => {
    invariant every index: Int {
      identical(
        changes.at(index),
        extended((old changes).at(index), toward(trail.at(index), side.outward()), side),
      )
    }

    proof changed_item_is_below(self, change.index, (old changes).room())
    changes.add(change, side)
  })
}

inline fn Difference.add_to_map(self, edit changes: Map<Size, Values<T>>, side: Side) {
  proved require @is_valid()
  claim never panics
  claim every index: Int {
    identical(changes.get(index), extended((old changes).get(index), @at(index), side))
  }

  var trail = new_trail<T>()
  @play_outward(side, edit trail, change => {
    invariant every index: Int {
      identical(
        changes.get(index),
        extended((old changes).get(index), toward(trail.at(index), side.outward()), side),
      )
    }

    mapping.add(edit changes, change, side)
  })
}

// Lists the changes of a difference that lies on one side of another, starting with the nearest.
inline fn Difference.play_outward(
  self,
  side: Side,
  edit trail: ProofOnly<Trail<T>>,
  visit: fn(take Change<T>),
) {
  match side {
    :earlier =>
      @play(:backward, edit trail, (index, after, before) => visit(Change { index, before, after }))
    :later =>
      @play(:forward, edit trail, (index, before, after) => visit(Change { index, before, after }))
  }
}

// A difference may go from a list to a Map and back at every join, so both ways move its values.
fn Difference.into_list(take self) -> List<Change<T>> {
  proved require @is_valid() and self is not :dense(_)
  claim never panics
  claim are_distinct(result) and result.size == @size()
  claim every index: Int { identical(net(result, index), @at(index)) }

  var changes = List<Change<T>>()
  match take self {
    :one(change) => changes.push(change)
    :listed(listed) => return listed
    :indexed(indexed) => for (index, Values { before, after }) in take indexed.value.into_list() {
      changes.push(Change { index, before, after })
    }
    :dense(_) => never
  }

  changes
}

fn Difference.into_map(take self) -> Box<Map<Size, Values<T>>> {
  proved require @is_valid() and self is not :dense(_)
  claim never panics
  claim every index: Int { identical(result.value.get(index), @at(index)) }

  match take self {
    :indexed(changes) => changes
    other => Box.of(by_index(other.into_list()))
  }
}

inline fn by_index<T: Owned + Copy>(take listed: List<Change<T>>) -> Map<Size, Values<T>> {
  proved require are_distinct(listed)
  claim every index: Int { identical(result.get(index), net(old listed, index)) }

  var changes = Map<Size, Values<T>>()
  for Change { index, before, after } in take listed { changes[index] = Values { before, after } }

  changes
}

fn Difference.into_dense(take self, item_count: Size) -> Box<Dense<T>> {
  proved require @is_valid() and @fits(item_count)
  claim never panics
  claim item_count <= result.value.room()
  claim every index: Int { identical(result.value.at(index), @at(index)) }

  match take self {
    :dense(changes) => changes
    other => {
      var changes = Dense<T>.new(item_count)
      other.add_to_dense(edit changes, :later)
      Box.of(changes)
    }
  }
}

// The claims above are written in terms of these definitions, which are never compiled.

// Whether this is the difference between two lists.
pub spec fn Difference.leads(self, before: [T], after: [T]) -> Bool {
  opaque

  @is_valid()
    and @fits(before.size)
    and before.size == after.size
    and every index in 0..before.size { explains(@at(index), before[index], after[index]) }
}

pub spec fn Difference.is_valid(self) -> Bool {
  if self is :listed(changes) { are_distinct(changes) } else { true }
}

// Whether this is for an array of that many items.
pub spec fn Difference.fits(self, item_count: Int) -> Bool {
  @has_room_for(item_count) and @stays_below(item_count)
}

spec fn Difference.has_room_for(self, item_count: Int) -> Bool {
  if self is :dense(changes) { item_count <= changes.value.room() } else { true }
}

pub spec fn Difference.stays_below(self, end: Int) -> Bool {
  every index: Int {
    if @at(index) is not none { 0 <= index < end }
  }
}

// One item's values, or none if this difference leaves it alone.
pub spec fn Difference.at(self, index: Int) -> Values<T>? {
  match self {
    :one(change) => change.at(index)
    :listed(changes) => net(changes, index)
    :indexed(changes) => changes.value.get(index)
    :dense(changes) => changes.value.at(index)
  }
}
