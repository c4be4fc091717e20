// What happened to one item between two versions.

// The item at `index` is `before` in one version, and `after` in the other.
pub data Change<T: Owned + Copy> { index: Size, before: T, after: T }

// One item's values on the two sides of a difference.
pub data Values<T: Owned + Copy> { before: T, after: T }

// Going forward leads from a version to a later one.
pub type Direction = forward | backward

// The side of a difference on which more changes are added.
pub type Side = earlier | later

// Calls `visit` with an item's index, the value that it goes from and the value that it goes to.
pub inline fn cross<T: Owned + Copy>(
  index: Size,
  before: T,
  after: T,
  direction: Direction,
  visit: fn(Size, T, T),
) {
  match direction {
    :forward => visit(index, before, after)
    :backward => visit(index, after, before)
  }
}

// Claims are written in terms of these definitions, which are never compiled. Each is about one
// item, and none stands for an item that's left alone.

// What two changes do, one after the other.
pub spec fn joined<T: Owned + Copy>(earlier: Values<T>?, later: Values<T>?) -> Values<T>? {
  first = earlier else return later
  last = later else return earlier
  Values { before: first.before, after: last.after }
}

// What a change does, once `other` has been added on one side of it.
pub spec fn extended<T: Owned + Copy>(
  values: Values<T>?,
  other: Values<T>?,
  side: Side,
) -> Values<T>? {
  if side is :earlier { joined(other, values) } else { joined(values, other) }
}

internal spec fn Change.at(self, index: Int) -> Values<T>? {
  if @index == index { Values { before: @before, after: @after } } else { none }
}

// What a list of changes does, if each was added on that side of those before it.
pub spec fn net<T: Owned + Copy>(changes: [Change<T>], index: Int, side: Side) -> Values<T>? {
  claim (result is none) == every change in changes { change.index != index }

  last = changes.last() else return none
  extended(net(changes[..changes.size - 1], index, side), last.at(index), side)
}
