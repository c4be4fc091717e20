// What the tests in this folder share.

import versions { Store, Version }

// Makes a version in one call, in which the items from `start` up to `end` are `value`.
pub fn set_run<T: Owned + Copy>(
  edit store: Store<T>,
  base: Version,
  start: Int,
  end: Int,
  value: T,
) -> Version {
  store.set_many(base, List.filled_by(end - start, at => (start + at, copy value)))
}

// How far some reads moved the copies in all, and the farthest that any one of them did.
pub data Moves { total: Int = 0, farthest: Int = 0 }

// Reads each version in turn, `rounds` times over.
pub fn tour<T: Owned + Copy>(edit store: Store<T>, stops: [Version], rounds: Int = 1) -> Moves {
  var moves = Moves {}
  for _ in 0..rounds {
    for version in stops {
      start = store.usage().distance_moved
      _ = store.get(version, 0)
      moved = store.usage().distance_moved - start
      moves = Moves { total: moves.total + moved, farthest: max(moves.farthest, moved) }
    }
  }

  moves
}
