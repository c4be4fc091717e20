// What happened to one item between two versions.

// The item at `index` is `before` in one version, and `after` in the other.
pub data Change<T: Owned + Copy> { index: Size, before: T, after: T }

// One item's values on the two sides of a difference.
pub data Values<T: Owned + Copy> { before: T, after: T }

// A version's items in full, for proofs. In a bare list, a proof would let a Text be of any size.
pub data Snapshot<T: Owned + Copy> { items: List<T> }

// Going forward leads from a version to a later one.
pub type Direction = forward | backward

// The side of a difference on which more changes are added.
pub type Side = earlier | later

// The value that an item is left with, when its change is crossed in this direction.
pub inline fn Direction.pick<T: Owned + Copy>(self, before: T, after: T) -> read T {
  if self is :forward { after } else { before }
}

// Calls `visit` with an item's index, the value that it goes from and the value that it goes to.
pub inline fn cross<T: Owned + Copy>(
  index: Size,
  before: T,
  after: T,
  direction: Direction,
  edit trail: ProofOnly<Trail<T>>,
  visit: fn(Size, T, T),
) {
  match direction {
    :forward => visit(index, before, after)
    :backward => visit(index, after, before)
  }

  trail = proof_only(trail.then(Change { index, before, after }, direction))
}

pub inline fn new_trail<T: Owned + Copy>() -> ProofOnly<Trail<T>> {
  claim every index: Int { result.at(index) is none }

  proof_only(Trail { changes: [] })
}

// Claims are written in terms of these definitions, which are never compiled. Each is about one
// item, and none stands for an item that's left alone.

// What two changes do, one after the other.
pub spec fn joined<T: Owned + Copy>(earlier: Values<T>?, later: Values<T>?) -> Values<T>? {
  first = earlier else return later
  last = later else return earlier
  Values { before: first.before, after: last.after }
}

// What a change does, once `other` has been added on one side of it.
pub spec fn extended<T: Owned + Copy>(
  values: Values<T>?,
  other: Values<T>?,
  side: Side,
) -> Values<T>? {
  if side is :earlier { joined(other, values) } else { joined(values, other) }
}

internal spec fn Change.at(self, index: Int) -> Values<T>? {
  if @index == index { Values { before: @before, after: @after } } else { none }
}

// What a list of changes does, one after another.
pub spec fn net<T: Owned + Copy>(changes: [Change<T>], index: Int) -> Values<T>? {
  claim (result is none) == every change in changes { change.index != index }

  last = changes.last() else return none
  joined(net(changes[..changes.size - 1], index), last.at(index))
}

pub spec fn are_distinct<T: Owned + Copy>(changes: [Change<T>]) -> Bool {
  every j in 0..changes.size {
    every i in 0..j { changes[i].index != changes[j].index }
  }
}

// Whether this is what happened to an item that went from one value to another.
pub spec fn explains<T: Owned + Copy>(change: Values<T>?, before: T, after: T) -> Bool {
  values = change else return identical(before, after)
  identical(values.before, before) and identical(values.after, after)
}

// The direction that leads away from a difference, on this side of it.
pub spec fn Side.outward(self) -> Direction {
  if self is :earlier { :backward } else { :forward }
}

// A change as it's seen when going in that direction.
pub spec fn toward<T: Owned + Copy>(values: Values<T>?, direction: Direction) -> Values<T>? {
  Values { before, after } = try values
  if direction is :forward { values } else { Values { before: after, after: before } }
}

// The changes that a visitor has been given so far. A visitor's invariant says what it has done in
// terms of this, and the loop that calls it says how far this has got.
pub spec type Trail<T: Owned + Copy> { changes: List<Change<T>> }

pub spec fn Trail.at(self, index: Int) -> Values<T>? {
  opaque

  net(@changes, index)
}

pub spec fn Trail.then(self, change: Change<T>, direction: Direction) -> Trail<T> {
  opaque

  claim every index: Int {
    identical(result.at(index), joined(@at(index), toward(change.at(index), direction)))
  }

  reversed = Change { ..change, before: change.after, after: change.before }
  Trail { changes: @changes + [if direction is :forward { change } else { reversed }] }
}

pub proof fn is_in_order<T: Owned + Copy>(changes: [Change<T>]) {
  require every at in 1..changes.size { changes[at - 1].index < changes[at].index }
  claim every j in 0..changes.size {
    every i in 0..j { changes[i].index < changes[j].index }
  }
}
