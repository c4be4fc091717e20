// Follows some of the items along a path, without paying for the changes to the others. A merge
// watches the items that their side changed, on the way from the base to ours.

import ./change { Change, new_trail }
import ./difference { Difference }
import ./path { Path, leg_is_accounted_for }

// About this many items can be looked up in a difference in the time that it takes to search the
// watched ones for one.
const lookups_per_search = 4

// Binary searches give way to a Map once there's been one for this many watched items. That's soon
// enough that they never cost more than the Map does.
const items_per_search = 16

// Up to this many items, a binary search is as quick as a Map.
const short_search = 256

pub type Watch<T: Owned + Copy> {
  pub readonly indexes: List<Size>,
  // The value that each of those items was last given, or none if nothing has set it yet.
  pub readonly latest: List<T?>,
  // Where each index is in those lists. This is empty until the searches run out.
  positions: Map<Size, Size> = Map(),
  searches_left: Size,
}
  claim @latest.size == @indexes.size
  claim every j in 0..@indexes.size {
    every i in 0..j { @indexes[i] < @indexes[j] }
  }
  claim every index, at in @positions { @indexes.get(at) == index }
  claim @positions.is_empty() or every index in @indexes { @positions.has(index) }

// Finds what a path last does to each item of `changes`.
pub inline fn Watch.along(way: Path<T>, changes: [Change<T>]) -> Watch<T> {
  proved require every change in changes { change.index < way.first.items.size }
  proved require every at in 1..changes.size { changes[at - 1].index < changes[at].index }
  claim never panics
  claim terminates
  claim result.is_of(changes) and result.leads(way.first.items, way.last.items)

  var watched = Watch.of(changes)
  for at in 0..way.size() {
    invariant watched.is_of(changes) and watched.leads(way.first.items, way.reached(at).items)

    proof leg_is_accounted_for(way, at)
    watched.cross(way, at)
  }

  watched
}

fn Watch.of(changes: [Change<T>]) -> Watch<T> {
  proved require every at in 1..changes.size { changes[at - 1].index < changes[at].index }
  claim never panics
  claim result.is_of(changes) and every value in result.latest { value is none }

  proof change.is_in_order(changes)
  Watch {
    indexes: changes.map(change => change.index),
    latest: List.filled(changes.size, none),
    searches_left: changes.size / items_per_search,
  }
}

// Looks at each watched item or at each of the leg's changes, whichever is quicker.
inline fn Watch.cross(edit self, way: Path<T>, position: Size) {
  proved require position < way.size()
  proved require every index in @indexes { index < way.reached(position).items.size }
  claim never panics
  claim @indexes == old @indexes
  claim every at, index in @indexes {
    identical(@latest[at], way.change(position, index)?.after else (old @latest)[at])
  }

  proof leg_is_accounted_for(way, position)
  if way.tree_leg(position) is some(leg) and @is_quicker_to_look_up(leg.difference) {
    for at, index in @indexes {
      if leg.difference.find(index, leg.direction) is some(value) { @latest[at] = value }
    }
  } else {
    var trail = new_trail<T>()
    way.play(position, edit trail, (index, _, value) => {
      invariant @indexes == old @indexes
      invariant every at, watched in @indexes {
        identical(@latest[at], trail.at(watched)?.after else (old @latest)[at])
      }

      @set(index, value)
    })
  }
}

inline fn Watch.is_quicker_to_look_up(self, changes: Difference<T>) -> Bool {
  // A lookup in a list reads all of it, but lists are short.
  searches = if changes is :listed(_) { 1 } else { changes.size() }
  @indexes.size <= lookups_per_search * searches
}

// This does nothing unless the item is watched.
fn Watch.set(edit self, index: Size, value: T) {
  claim never panics
  claim @indexes == old @indexes
  claim every at, watched in @indexes {
    if watched == index {
      identical(@latest[at], value)
    } else {
      identical(@latest[at], (old @latest)[at])
    }
  }

  if @position(index) is some(at) { @latest[at] = value }
}

inline fn Watch.position(edit self, index: Size) -> Size? {
  claim never panics
  claim @indexes == old @indexes and identical(@latest, old @latest)
  claim if result is some(at) { @indexes.get(at) == index } else { not @indexes.has(index) }

  if @searches_left > 0 {
    @searches_left -= 1
  } else if @indexes.size > short_search {
    if @positions.is_empty() {
      for at, watched in @indexes { @positions[watched] = at }
    }

    return @positions.get(index)
  }

  at = @indexes.partition_point(other => other < index)
  if @indexes.get(at) == index { at } else { none }
}

// The claims above are written in terms of these definitions, which are never compiled.

// Whether it watches just the items of these changes.
pub spec fn Watch.is_of(self, changes: [Change<T>]) -> Bool {
  @indexes.size == changes.size
    and every at in 0..changes.size { @indexes[at] == changes[at].index }
}

// Whether what it has seen turns each watched item of one list into the other's.
pub spec fn Watch.leads(self, first: [T], last: [T]) -> Bool {
  first.size == last.size and every at, index in @indexes {
    index < first.size and identical(@latest[at] else first[index], last[index])
  }
}
