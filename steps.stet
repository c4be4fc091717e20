// Sorts the changes along a path by index, and joins those to the same item.

part proofs/steps

import ./change { Values }

// One item's move along a path, and whether that begins before the path's packed changes and ends
// after them.
pub data Step<T: Owned + Copy> {
  index: Size,
  before: T,
  after: T,
  starts_early: Bool,
  ends_late: Bool,
}

pub inline fn add<T: Owned + Copy>(
  edit steps: List<Step<T>>,
  index: Size,
  before: T,
  after: T,
  is_late: Bool,
) {
  claim every other: Int {
    values: Values<T>? = if other == index { Values { before, after } } else { none }
    identical(span(steps, other), followed(span(old steps, other), values, is_late))
  }

  steps.push(Step { index, before, after, starts_early: not is_late, ends_late: is_late })
}

// Leaves one step for each item, in order of index.
pub fn sort_and_join<T: Owned + Copy>(edit steps: List<Step<T>>) {
  claim never panics
  claim are_ascending(steps)
  claim every index: Int { identical(span(steps, index), span(old steps, index)) }

  sort(edit steps)
  spec sorted = steps
  prove every index: Int { identical(span(sorted, index), span(old steps, index)) } by {
    span_is_from_ends(sorted, index)
  }

  var count = 0
  for at in 0..steps.size {
    // The first `count` steps are those before `at`, joined into one for each item.
    invariant 0 <= count <= at and steps.size == sorted.size and are_ascending(steps[..count])
    invariant at == 0 or (count > 0 and steps[count - 1].index == sorted[at - 1].index)
    invariant every rest in at..steps.size { identical(steps[rest], sorted[rest]) }
    invariant every index: Int {
      identical(span(steps[..count], index), span(sorted[..at], index))
    }

    if count > 0 and steps[count - 1].index == steps[at].index {
      steps[count - 1].after = steps[at].after
      steps[count - 1].ends_late = steps[at].ends_late
    } else {
      steps.swap(count, at)
      count += 1
    }
  }

  steps.truncate(count)
}

// The sort is stable, so each item's steps stay in the order of the path.
inline fn sort<T: Owned + Copy>(edit steps: [Step<T>]) {
  claim every j in 0..steps.size {
    every i in 0..j { steps[i].index <= steps[j].index }
  }

  claim every index: Int {
    identical(first_of(steps, index), first_of(old steps, index))
  }

  claim every index: Int { identical(last_of(steps, index), last_of(old steps, index)) }

  steps.sort_by_int(step => step.index)
}

// The claims above are written in terms of these definitions, which are never compiled.

// What some steps do to one item, all told.
pub spec data Span<T: Owned + Copy> { values: Values<T>, starts_early: Bool, ends_late: Bool }

pub spec fn span<T: Owned + Copy>(steps: [Step<T>], index: Int) -> Span<T>? {
  claim (result is none) == every step in steps { step.index != index }

  last = steps.last() else return none
  earlier = span(steps[..steps.size - 1], index)
  if last.index != index { return earlier }
  Span {
    values: Values { before: earlier?.values.before else last.before, after: last.after },
    starts_early: earlier?.starts_early else last.starts_early,
    ends_late: last.ends_late,
  }
}

// A span with one more change at its end.
pub spec fn followed<T: Owned + Copy>(
  earlier: Span<T>?,
  change: Values<T>?,
  is_late: Bool,
) -> Span<T>? {
  values = change else return earlier
  Span {
    values: Values { before: earlier?.values.before else values.before, after: values.after },
    starts_early: earlier?.starts_early else (not is_late),
    ends_late: is_late,
  }
}

pub spec fn are_ascending<T: Owned + Copy>(steps: [Step<T>]) -> Bool {
  every j in 0..steps.size {
    every i in 0..j { steps[i].index < steps[j].index }
  }
}

spec fn first_of<T: Owned + Copy>(steps: [Step<T>], index: Int) -> Step<T>? {
  steps.first_where(step => step.index == index)
}

spec fn last_of<T: Owned + Copy>(steps: [Step<T>], index: Int) -> Step<T>? {
  steps.last_where(step => step.index == index)
}
