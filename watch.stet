// Follows some of the items along a path, without paying for the changes to the others. A merge
// watches the items that their side changed, on the way from the base to ours.

import ./change { Change, new_trail }
import ./comparison { Leg }

// About this many items can be looked up in a difference in the time that it takes to search the
// watched ones for one.
const lookups_per_search = 4

// Binary searches give way to a Map once there's been one for this many watched items. That's soon
// enough that they never cost more than the Map does.
const items_per_search = 16

// Up to this many items, a binary search is as quick as a Map.
const short_search = 256

pub type Watch<T: Owned + Copy> {
  // These are in ascending order.
  indexes: List<Size>,
  // The value that each of those items was last given, or none if nothing has set it yet.
  pub readonly latest: List<T?>,
  // Where each index is in those lists. This is empty until the searches run out.
  positions: Map<Size, Size> = Map(),
  searches_left: Size,
}

pub fn Watch.of(changes: [Change<T>]) -> Watch<T> {
  Watch {
    indexes: changes.map(change => change.index),
    latest: List.filled(changes.size, none),
    searches_left: changes.size / items_per_search,
  }
}

// Looks at each watched item or at each of the leg's changes, whichever is quicker.
pub fn Watch.cross(edit self, leg: Leg<T>) {
  // A lookup in a list reads all of it, but lists are short.
  searches = if leg.difference is :listed(_) { 1 } else { leg.difference.size() }
  if @indexes.size <= lookups_per_search * searches {
    for at, index in @indexes {
      if leg.difference.find(index, leg.direction) is some(value) { @latest[at] = value }
    }
  } else {
    var trail = new_trail<T>()
    leg.difference.play(leg.direction, edit trail, (index, _, value) => @set(index, value))
  }
}

// This does nothing unless the item is watched.
pub fn Watch.set(edit self, index: Size, value: T) {
  if @position(index) is some(at) { @latest[at] = value }
}

inline fn Watch.position(edit self, index: Size) -> Size? {
  if @searches_left > 0 {
    @searches_left -= 1
  } else if @indexes.size > short_search {
    if @positions.is_empty() {
      for at, watched in @indexes { @positions[watched] = at }
    }

    return @positions.get(index)
  }

  at = @indexes.partition_point(other => other < index)
  if @indexes.get(at) == index { at } else { none }
}
