// Keeps changes in a Map, by their item's index.

import ./change { Change, Direction, Side, Trail, Values, cross, extended, joined, toward }

// Adds a change that comes before all the others, or after them.
pub inline fn add<T: Owned + Copy>(
  edit changes: Map<Size, Values<T>>,
  take change: Change<T>,
  side: Side,
) {
  claim every index: Int {
    identical(changes.get(index), extended((old changes).get(index), change.at(index), side))
  }

  edit values = changes.get_or_insert_by(change.index, () => Values {
    before: change.before,
    after: change.after,
  })

  if side is :earlier { values.before = change.before } else { values.after = change.after }
}

// Calls `visit` for each change, as it's seen when going in that direction.
pub inline fn play<T: Owned + Copy>(
  changes: Map<Size, Values<T>>,
  direction: Direction,
  edit trail: ProofOnly<Trail<T>>,
  visit: fn(Size, T, T),
) {
  claim every index: Int {
    identical(trail.at(index), joined((old trail).at(index), toward(changes.get(index), direction)))
  }

  for index, values in changes {
    invariant every other: Int {
      played = if _rest.has(other) { none } else { toward(changes.get(other), direction) }
      identical(trail.at(other), joined((old trail).at(other), played))
    }

    cross(index, values.before, values.after, direction, edit trail, visit)
  }
}
