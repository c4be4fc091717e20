// Works out what differs between two versions, from the differences on the path between them.

import ./change { Direction }
import ./difference { Difference }

// One of the differences on a path, and the way that the path crosses it.
pub data Leg<T: Owned + Copy> { difference: read Difference<T>, direction: Direction }

// One item's move along the path, and whether that begins before the packed changes and ends after
// them.
type Step<T: Owned + Copy> { index: Size, before: T, after: T, starts_early: Bool, ends_late: Bool }

// Returns `make(index, before, after)` for each item that a path changes, in order of index. It
// leaves out any item that ends up with its old value.
pub fn net_changes<T: Owned + Copy + Equal, R: Owned>(
  path: [Leg<T>],
  make: fn(Size, T, T) -> R,
) -> List<R> {
  // A dense difference's packed changes are already in order, so only the rest have to be sorted.
  longest = path.find_max_by(leg => if leg.difference is :dense(_) {
    leg.difference.size()
  } else {
    0
  }) else return []

  steps = sorted_steps(path, longest)

  var results = List<R>(), next = 0
  if path[longest].difference is :dense(dense) {
    results.reserve(dense.value.size)
    var next_index = steps.first()?.index else Int.max_value()
    dense.value.play_packed(path[longest].direction, (index, before, after) => {
      if index < next_index {
        return add_if_changed(edit results, index, before, after, make)
      }

      while next < steps.size and steps[next].index < index {
        add_step(edit results, steps[next], make)
        next += 1
      }

      if steps.get(next) is some(step) and step.index == index {
        add_if_changed(
          edit results,
          index,
          if step.starts_early { step.before } else { before },
          if step.ends_late { step.after } else { after },
          make,
        )
        next += 1
      } else {
        add_if_changed(edit results, index, before, after, make)
      }

      next_index = steps.get(next)?.index else Int.max_value()
    })
  }

  for step in steps[next..] { add_step(edit results, step, make) }
  results
}

// Returns one step for each item, in order. It leaves out any packed changes of the leg at
// `middle`.
fn sorted_steps<T: Owned + Copy>(path: [Leg<T>], middle: Int) -> List<Step<T>> {
  var steps = List<Step<T>>()
  for at, leg in path {
    if at == middle and leg.difference is :dense(dense) {
      dense.value.play_first_log(
        leg.direction,
        (index, before, after) => steps.push(Step.new(index, before, after, false)),
      )
      dense.value.play_last_log(
        leg.direction,
        (index, before, after) => steps.push(Step.new(index, before, after, true)),
      )
    } else {
      leg.difference.play(
        leg.direction,
        (index, before, after) => steps.push(Step.new(index, before, after, at > middle)),
      )
    }
  }

  // The sort is stable, so each item's steps stay in the order of the path.
  steps.sort_by_int(step => step.index)
  var count = 0
  for at in 0..steps.size {
    if count > 0 and steps[count - 1].index == steps[at].index {
      steps[count - 1].after = steps[at].after
      steps[count - 1].ends_late = steps[at].ends_late
    } else {
      steps.swap(count, at)
      count += 1
    }
  }

  steps.truncate(count)
  steps
}

fn Step.new(index: Size, before: T, after: T, is_late: Bool) -> Step<T> {
  Step { index, before, after, starts_early: not is_late, ends_late: is_late }
}

inline fn add_step<T: Owned + Copy + Equal, R: Owned>(
  edit results: List<R>,
  step: Step<T>,
  make: fn(Size, T, T) -> R,
) {
  add_if_changed(edit results, step.index, step.before, step.after, make)
}

inline fn add_if_changed<T: Equal, R: Owned>(
  edit results: List<R>,
  index: Size,
  before: T,
  after: T,
  make: fn(Size, T, T) -> R,
) {
  if before != after { results.push(make(index, before, after)) }
}
