// Works out what differs between two versions, from the differences on the path between them.

import ./change { Direction, new_trail }
import ./dense { Dense }
import ./difference { Difference }

// One of the differences on a path, and the way that the path crosses it.
pub data Leg<T: Owned + Copy> { difference: read Difference<T>, direction: Direction }

// One item's move along the path, and whether that begins before the packed changes and ends after
// them.
type Step<T: Owned + Copy> { index: Size, before: T, after: T, starts_early: Bool, ends_late: Bool }

// Returns `make(index, before, after)` for each item that a path changes, in order of index. It
// leaves out any item that ends up with its old value.
pub fn net_changes<T: Owned + Copy + Equal, R: Owned>(
  path: [Leg<T>],
  make: fn(Size, T, T) -> R,
) -> List<R> {
  // A dense difference's packed changes are already in order, so only the rest have to be sorted.
  middle = path.find_max_by(leg => leg.dense_size()) else return []
  steps = sorted_steps(path, middle)

  var results = List<R>()
  if path[middle].difference is :dense(packed) {
    results.reserve(packed.value.size)
    interleave(packed.value, path[middle].direction, steps, (index, before, after) => {
      if before != after { results.push(make(index, before, after)) }
    })
  } else {
    for Step { index, before, after, .. } in steps {
      if before != after { results.push(make(index, before, after)) }
    }
  }

  results
}

fn Leg.dense_size(self) -> Size {
  if @difference is :dense(packed) { packed.value.size } else { 0 }
}

// Visits each item of the packed changes or of the steps once, in order of index.
inline fn interleave<T: Owned + Copy>(
  packed: Dense<T>,
  direction: Direction,
  steps: [Step<T>],
  visit: fn(Size, T, T),
) {
  var next = 0, next_index = steps.first()?.index else Int.max_value()
  var trail = new_trail<T>()
  packed.play_packed(direction, edit trail, (index, before, after) => {
    if index < next_index { return visit(index, before, after) }

    while steps.get(next) is some(step) and step.index < index {
      visit(step.index, step.before, step.after)
      next += 1
    }

    if steps.get(next) is some(step) and step.index == index {
      first = if step.starts_early { step.before } else { before }
      last = if step.ends_late { step.after } else { after }
      visit(index, first, last)
      next += 1
    } else {
      visit(index, before, after)
    }

    next_index = steps.get(next)?.index else Int.max_value()
  })

  for step in steps[next..] { visit(step.index, step.before, step.after) }
}

// Returns one step for each item, in order. It leaves out any packed changes of the leg at
// `middle`.
fn sorted_steps<T: Owned + Copy>(path: [Leg<T>], middle: Int) -> List<Step<T>> {
  var steps = List<Step<T>>()
  for at, leg in path {
    var trail = new_trail<T>()
    if at == middle and leg.difference is :dense(dense) {
      dense.value.play_first_log(
        leg.direction,
        edit trail,
        (index, before, after) => steps.push(Step.new(index, before, after, false)),
      )
      dense.value.play_last_log(
        leg.direction,
        edit trail,
        (index, before, after) => steps.push(Step.new(index, before, after, true)),
      )
    } else {
      leg.difference.play(
        leg.direction,
        edit trail,
        (index, before, after) => steps.push(Step.new(index, before, after, at > middle)),
      )
    }
  }

  // The sort is stable, so each item's steps stay in the order of the path.
  steps.sort_by_int(step => step.index)
  var count = 0
  for at in 0..steps.size {
    if count > 0 and steps[count - 1].index == steps[at].index {
      steps[count - 1].after = steps[at].after
      steps[count - 1].ends_late = steps[at].ends_late
    } else {
      steps.swap(count, at)
      count += 1
    }
  }

  steps.truncate(count)
  steps
}

fn Step.new(index: Size, before: T, after: T, is_late: Bool) -> Step<T> {
  Step { index, before, after, starts_early: not is_late, ends_late: is_late }
}
