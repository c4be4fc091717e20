// Works out what differs between two versions, from the differences on the path between them.

import ./change { Change, Direction }
import ./difference { Difference }

// One of the differences on a path, and the way that the path crosses it.
pub data Leg<T: Owned + Copy> { difference: read Difference<T>, direction: Direction }

// Returns `make(index, before, after)` for each item that a path changes, in order of index. It
// leaves out any item that ends up with its old value.
pub fn net_changes<T: Owned + Copy + Equal, R: Owned>(
  path: [Leg<T>],
  make: fn(Size, T, T) -> R,
) -> List<R> {
  var steps = List<Change<T>>()
  steps.reserve(path.sum(leg => leg.difference.size()))
  for leg in path {
    leg.difference.play(leg.direction, (index, before, after) => {
      steps.push(Change { index, before, after })
    })
  }

  // The sort is stable, so each item's steps stay in the order of the path.
  steps.sort_by_int(step => step.index)

  var results = List<R>(), first = 0
  for last, step in steps {
    if steps.get(last + 1)?.index == step.index { continue }
    if steps[first].before != step.after {
      results.push(make(step.index, steps[first].before, step.after))
    }

    first = last + 1
  }

  results
}
