// What happened to one item between two versions.

// The item at `index` is `before` in one version, and `after` in the other.
pub data Change<T: Owned + Copy> { index: Size, before: T, after: T }

// One item's values on the two sides of a difference.
pub data Values<T: Owned + Copy> { before: T, after: T }

// Going forward leads from a version to a later one.
pub type Direction = forward | backward

// The side of a difference on which more changes are added.
pub type Side = earlier | later

// Calls `visit` with an item's index, the value that it goes from and the value that it goes to.
pub inline fn cross<T: Owned + Copy>(
  index: Size,
  before: T,
  after: T,
  direction: Direction,
  visit: fn(Size, T, T),
) {
  match direction {
    :forward => visit(index, before, after)
    :backward => visit(index, after, before)
  }
}
