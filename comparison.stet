// Works out what differs between two versions, from the differences on the path between them.

import ./change { Change, Direction, Values, new_trail, toward }
import ./dense { Dense }
import ./mapping
import ./path { Path, accounts_for, leg_is_accounted_for }
import ./report { Report, are_differences, are_made_from }
import ./steps { Span, Step, are_ascending, followed, span }

// Returns `make(index, before, after)` for each item that a path changes, in order of index. It
// leaves out any item that ends up with its old value. `changes` is for claims.
pub fn net_changes<T: Owned + Copy + Equal, R: Owned>(
  way: Path<T>,
  edit changes: ProofOnly<List<Change<T>>>,
  make: fn(Size, T, T) -> R,
) -> List<R> {
  proved require way.first.items.size == way.last.items.size
  claim never panics
  claim are_differences(changes, way.first.items, way.last.items)
  claim are_made_from(result, changes, make)

  var found = Report<T, R>.new(way.first, way.last)
  if way.size() == 0 { return found.finish(make, edit changes) }

  // A dense difference's packed changes are already in order, so only the rest have to be sorted.
  middle = way.find_densest()
  loose = sorted_steps(way, middle)
  var next = 0
  if way.tree_leg(middle) is some(leg) and leg.difference is :dense(packed) {
    found.reserve(packed.value.size)
    interleave(edit found, packed.value, leg.direction, loose, edit next, make)
  }

  add_steps_below(edit found, loose, edit next, Int.max_value(), make)
  found.finish(make, edit changes)
}

// Reports the packed changes, along with the steps that lie among them.
inline fn interleave<T: Owned + Copy + Equal, R: Owned>(
  edit found: Report<T, R>,
  packed: Dense<T>,
  direction: Direction,
  loose: [Step<T>],
  edit next: Int,
  make: fn(Size, T, T) -> R,
) {
  spec first = (old found).first
  spec last = (old found).last
  proved require first.items.size == last.items.size
  proved require found.is_right(make) and found.end == 0 and next == 0 and are_ascending(loose)
  proved require every index: Int {
    accounts_for(
      around(span(loose, index), toward(packed.packed_at(index), direction)),
      first,
      last,
      index,
    )
  }

  claim found.is_right(make) and is_split(loose, next, found.end)
  claim every index: Int {
    if index >= found.end { packed.packed_at(index) is none }
  }

  var next_index = loose.first()?.index else Int.max_value()
  var trail = new_trail<T>()
  spec start = trail
  packed.play_packed(direction, edit trail, (index, before, after) => {
    invariant identical(found.first, first) and identical(found.last, last) and found.is_right(make)

    // The report has reached just as far as the packed changes have.
    invariant packed.is_played_below(found.end, direction, start, trail)
    invariant is_split(loose, next, found.end)
      and next_index == (loose.get(next)?.index else Int.max_value())

    proof dense.packed_item_is_next(packed, found.end, index, direction, start, trail)
    prove identical(toward(packed.packed_at(index), direction), Values { before, after })
    prove are_only_steps(loose, found, index)
    if index < next_index {
      prove found.is_next(index, before, after)
      return found.add(index, before, after, make)
    }

    add_steps_below(edit found, loose, edit next, index, make)
    if loose.get(next) is some(step) and step.index == index {
      proof steps.lone_step_is_span(loose, next)
      from = if step.starts_early { step.before } else { before }
      to = if step.ends_late { step.after } else { after }
      found.add(index, from, to, make)
      next += 1
    } else {
      found.add(index, before, after, make)
    }

    next_index = loose.get(next)?.index else Int.max_value()
  })
}

// Reports the steps from `next` on, as far as the item at `limit`.
inline fn add_steps_below<T: Owned + Copy + Equal, R: Owned>(
  edit found: Report<T, R>,
  loose: [Step<T>],
  edit next: Int,
  limit: Int,
  make: fn(Size, T, T) -> R,
) {
  // A closure calls this, so it can't ask for these with a `proved require`.
  spec is_ready = (old found).is_right(make)
    and are_ascending(loose)
    and is_split(loose, old next, (old found).end)
    and (old found).end <= limit
    and are_only_steps(loose, old found, limit)
  claim if is_ready {
    found.is_right(make)
      and found.end <= limit
      and found.are_same_below(limit)
      and is_split(loose, next, limit)
  }

  while loose.get(next) is some(step) and step.index < limit {
    invariant if is_ready {
      found.is_right(make)
        and (old found).end <= found.end <= limit
        and is_split(loose, next, found.end)
    }

    prove if is_ready { found.is_next(step.index, step.before, step.after) } by {
      steps.lone_step_is_span(loose, next)
    }

    found.add(step.index, step.before, step.after, make)
    next += 1
  }
}

// Returns one step for each item, in order. It leaves out any packed changes of the leg at
// `middle`.
inline fn sorted_steps<T: Owned + Copy>(way: Path<T>, middle: Size) -> List<Step<T>> {
  proved require middle < way.size()
  claim never panics
  claim are_ascending(result)
  claim every index: Int {
    accounts_for(
      around(span(result, index), packed_at(way, middle, index)),
      way.first,
      way.last,
      index,
    )
  }

  // Nearly every leg has at least one change.
  var loose = List<Step<T>>()
  loose.reserve(way.size())
  for at in 0..way.size() {
    invariant way.reached(at).items.size == way.first.items.size
    invariant at > middle or every index: Int { is_early(span(loose, index)) }
    invariant every index: Int {
      packed = if at > middle { packed_at(way, middle, index) } else { none }
      accounts_for(around(span(loose, index), packed), way.first, way.reached(at), index)
    }

    proof leg_is_accounted_for(way, at)
    if at == middle and way.tree_leg(at) is some(leg) and leg.difference is :dense(changes) {
      proof dense.parts_are_changed(changes.value)
      add_unpacked(edit loose, changes.value, leg.direction)
    } else {
      add_leg(edit loose, way, at, at > middle)
    }
  }

  steps.sort_and_join(edit loose)
  loose
}

inline fn add_leg<T: Owned + Copy>(
  edit loose: List<Step<T>>,
  way: Path<T>,
  at: Size,
  is_late: Bool,
) {
  proved require at < way.size()
  claim never panics
  claim every index: Int {
    identical(span(loose, index), followed(span(old loose, index), way.change(at, index), is_late))
  }

  var trail = new_trail<T>()
  way.play(at, edit trail, (index, before, after) => {
    invariant every other: Int {
      identical(span(loose, other), followed(span(old loose, other), trail.at(other), is_late))
    }

    steps.add(edit loose, index, before, after, is_late)
  })
}

// Adds those of a dense difference's changes that it hasn't packed yet.
inline fn add_unpacked<T: Owned + Copy>(
  edit loose: List<Step<T>>,
  changes: Dense<T>,
  direction: Direction,
) {
  claim never panics
  claim every index: Int {
    unpacked = toward(changes.loose.get(index), direction)
    identical(span(loose, index), followed(span(old loose, index), unpacked, false))
  }

  var trail = new_trail<T>()
  mapping.play(changes.loose, direction, edit trail, (index, before, after) => {
    invariant every other: Int {
      identical(span(loose, other), followed(span(old loose, other), trail.at(other), false))
    }

    steps.add(edit loose, index, before, after, false)
  })
}

// The claims above are written in terms of these definitions, which are never compiled.

spec fn packed_at<T: Owned + Copy>(way: Path<T>, at: Size, index: Int) -> Values<T>? {
  leg = try way.tree_leg(at)
  :dense(changes) = leg.difference else return none
  toward(changes.value.packed_at(index), leg.direction)
}

// What an item's steps and its packed change do together.
spec fn around<T: Owned + Copy>(loose: Span<T>?, packed: Values<T>?) -> Values<T>? {
  Span { values, starts_early, ends_late } = loose else return packed
  middle = packed else return values
  Values {
    before: if starts_early { values.before } else { middle.before },
    after: if ends_late { values.after } else { middle.after },
  }
}

spec fn is_early<T: Owned + Copy>(loose: Span<T>?) -> Bool {
  whole = loose else return true
  whole.starts_early and not whole.ends_late
}

// Whether the steps before `next` are just those to the items below `end`.
spec fn is_split<T: Owned + Copy>(loose: [Step<T>], next: Int, end: Int) -> Bool {
  0 <= next <= loose.size and every at, step in loose { (at < next) == (step.index < end) }
}

// Whether nothing but the steps changed the items that are still to be reported, as far as `limit`.
spec fn are_only_steps<T: Owned + Copy + Equal, R: Owned>(
  loose: [Step<T>],
  found: Report<T, R>,
  limit: Int,
) -> Bool {
  found.first.items.size == found.last.items.size and every index in found.end..limit {
    accounts_for(span(loose, index)?.values, found.first, found.last, index)
  }
}
