// Works out what differs between two versions, from the differences on the path between them.

import ./change { Direction, new_trail }
import ./dense { Dense }
import ./difference { Difference }
import ./steps { Step }

// One of the differences on a path, and the way that the path crosses it.
pub data Leg<T: Owned + Copy> { difference: read Difference<T>, direction: Direction }

// Returns `make(index, before, after)` for each item that a path changes, in order of index. It
// leaves out any item that ends up with its old value.
pub fn net_changes<T: Owned + Copy + Equal, R: Owned>(
  path: [Leg<T>],
  make: fn(Size, T, T) -> R,
) -> List<R> {
  // A dense difference's packed changes are already in order, so only the rest have to be sorted.
  middle = path.find_max_by(leg => leg.dense_size()) else return []
  loose = sorted_steps(path, middle)

  var results = List<R>()
  if path[middle].difference is :dense(packed) {
    results.reserve(packed.value.size)
    interleave(packed.value, path[middle].direction, loose, (index, before, after) => {
      if before != after { results.push(make(index, before, after)) }
    })
  } else {
    for Step { index, before, after, .. } in loose {
      if before != after { results.push(make(index, before, after)) }
    }
  }

  results
}

fn Leg.dense_size(self) -> Size {
  if @difference is :dense(packed) { packed.value.size } else { 0 }
}

// Visits each item of the packed changes or of the steps once, in order of index.
inline fn interleave<T: Owned + Copy>(
  packed: Dense<T>,
  direction: Direction,
  loose: [Step<T>],
  visit: fn(Size, T, T),
) {
  var next = 0, next_index = loose.first()?.index else Int.max_value()
  var trail = new_trail<T>()
  packed.play_packed(direction, edit trail, (index, before, after) => {
    if index < next_index { return visit(index, before, after) }

    while loose.get(next) is some(step) and step.index < index {
      visit(step.index, step.before, step.after)
      next += 1
    }

    if loose.get(next) is some(step) and step.index == index {
      first = if step.starts_early { step.before } else { before }
      last = if step.ends_late { step.after } else { after }
      visit(index, first, last)
      next += 1
    } else {
      visit(index, before, after)
    }

    next_index = loose.get(next)?.index else Int.max_value()
  })

  for step in loose[next..] { visit(step.index, step.before, step.after) }
}

// Returns one step for each item, in order. It leaves out any packed changes of the leg at
// `middle`.
fn sorted_steps<T: Owned + Copy>(path: [Leg<T>], middle: Int) -> List<Step<T>> {
  var loose = List<Step<T>>()
  for at, leg in path {
    var trail = new_trail<T>()
    if at == middle and leg.difference is :dense(dense) {
      dense.value.play_first_log(
        leg.direction,
        edit trail,
        (index, before, after) => steps.add(edit loose, index, before, after, false),
      )
      dense.value.play_last_log(
        leg.direction,
        edit trail,
        (index, before, after) => steps.add(edit loose, index, before, after, true),
      )
    } else {
      leg.difference.play(
        leg.direction,
        edit trail,
        (index, before, after) => steps.add(edit loose, index, before, after, at > middle),
      )
    }
  }

  steps.sort_and_join(edit loose)
  loose
}
