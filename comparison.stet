// Works out what differs between two versions, from the differences on the path between them.

import ./change { Change, Direction, Snapshot, Values, explains, new_trail, toward }
import ./dense { Dense }
import ./difference { Difference }
import ./mapping
import ./report { Report, are_differences, are_made_from }
import ./steps { Span, Step, are_ascending, followed, span }

// One of the differences on a path, and the way that the path crosses it.
pub type Leg<T: Owned + Copy> {
  pub readonly difference: read Difference<T>,
  pub readonly direction: Direction,
  // The items where the path comes to it, and where it leaves it.
  pub readonly start: ProofOnly<Snapshot<T>>,
  pub readonly end: ProofOnly<Snapshot<T>>,
}
  claim if @direction is :forward {
    @difference.leads(@start.items, @end.items)
  } else {
    @difference.leads(@end.items, @start.items)
  }

// `earlier` and `later` are the items on the two sides of the difference.
pub inline fn Leg.new(
  difference: Difference<T>,
  direction: Direction,
  earlier: ProofOnly<Snapshot<T>>,
  later: ProofOnly<Snapshot<T>>,
) -> Leg<T> {
  proved require difference.leads(earlier.items, later.items)
  claim identical(result.start, if direction is :forward { earlier } else { later })
  claim identical(result.end, if direction is :forward { later } else { earlier })

  (start, end) = if direction is :forward { (earlier, later) } else { (later, earlier) }
  Leg { difference, direction, start, end }
}

// Returns `make(index, before, after)` for each item that a path changes, in order of index. It
// leaves out any item that ends up with its old value. The last three parameters are for claims.
pub fn net_changes<T: Owned + Copy + Equal, R: Owned>(
  path: [Leg<T>],
  make: fn(Size, T, T) -> R,
  first: ProofOnly<Snapshot<T>>,
  last: ProofOnly<Snapshot<T>>,
  edit changes: ProofOnly<List<Change<T>>>,
) -> List<R> {
  proved require connects(path, first, last) and first.items.size == last.items.size
  claim never panics
  claim are_differences(changes, first.items, last.items) and are_made_from(result, changes, make)

  var found = Report<T, R>.new(first, last)

  // A dense difference's packed changes are already in order, so only the rest have to be sorted.
  middle = path.find_max_by(leg => leg.dense_size()) else return found.finish(make, edit changes)
  loose = sorted_steps(path, middle, first, last)
  var next = 0
  if path[middle].difference is :dense(packed) {
    found.reserve(packed.value.size)
    interleave(edit found, packed.value, path[middle].direction, loose, edit next, make)
  }

  add_steps_below(edit found, loose, edit next, Int.max_value(), make)
  found.finish(make, edit changes)
}

fn Leg.dense_size(self) -> Size {
  if @difference is :dense(packed) { packed.value.size } else { 0 }
}

// Reports the packed changes, along with the steps that lie among them.
inline fn interleave<T: Owned + Copy + Equal, R: Owned>(
  edit found: Report<T, R>,
  packed: Dense<T>,
  direction: Direction,
  loose: [Step<T>],
  edit next: Int,
  make: fn(Size, T, T) -> R,
) {
  spec first = (old found).first
  spec last = (old found).last
  proved require first.items.size == last.items.size
  proved require found.is_right(make) and found.end == 0 and next == 0 and are_ascending(loose)
  proved require every index: Int {
    accounts_for(
      around(span(loose, index), toward(packed.packed_at(index), direction)),
      first,
      last,
      index,
    )
  }

  claim found.is_right(make) and is_split(loose, next, found.end)
  claim every index: Int {
    if index >= found.end { packed.packed_at(index) is none }
  }

  var next_index = loose.first()?.index else Int.max_value()
  var trail = new_trail<T>()
  spec start = trail
  packed.play_packed(direction, edit trail, (index, before, after) => {
    invariant identical(found.first, first) and identical(found.last, last) and found.is_right(make)

    // The report has reached just as far as the packed changes have.
    invariant packed.is_played_below(found.end, direction, start, trail)
    invariant is_split(loose, next, found.end)
      and next_index == (loose.get(next)?.index else Int.max_value())

    proof dense.packed_item_is_next(packed, found.end, index, direction, start, trail)
    prove identical(toward(packed.packed_at(index), direction), Values { before, after })
    prove are_only_steps(loose, found, index)
    if index < next_index {
      prove found.is_next(index, before, after)
      return found.add(index, before, after, make)
    }

    add_steps_below(edit found, loose, edit next, index, make)
    if loose.get(next) is some(step) and step.index == index {
      proof steps.lone_step_is_span(loose, next)
      from = if step.starts_early { step.before } else { before }
      to = if step.ends_late { step.after } else { after }
      found.add(index, from, to, make)
      next += 1
    } else {
      found.add(index, before, after, make)
    }

    next_index = loose.get(next)?.index else Int.max_value()
  })
}

// Reports the steps from `next` on, as far as the item at `limit`.
inline fn add_steps_below<T: Owned + Copy + Equal, R: Owned>(
  edit found: Report<T, R>,
  loose: [Step<T>],
  edit next: Int,
  limit: Int,
  make: fn(Size, T, T) -> R,
) {
  // A closure calls this, so it can't ask for these with a `proved require`.
  spec is_ready = (old found).is_right(make)
    and are_ascending(loose)
    and is_split(loose, old next, (old found).end)
    and (old found).end <= limit
    and are_only_steps(loose, old found, limit)
  claim if is_ready {
    found.is_right(make)
      and found.end <= limit
      and found.are_same_below(limit)
      and is_split(loose, next, limit)
  }

  while loose.get(next) is some(step) and step.index < limit {
    invariant if is_ready {
      found.is_right(make)
        and (old found).end <= found.end <= limit
        and is_split(loose, next, found.end)
    }

    prove if is_ready { found.is_next(step.index, step.before, step.after) } by {
      steps.lone_step_is_span(loose, next)
    }

    found.add(step.index, step.before, step.after, make)
    next += 1
  }
}

// Returns one step for each item, in order. It leaves out any packed changes of the leg at
// `middle`.
fn sorted_steps<T: Owned + Copy>(
  path: [Leg<T>],
  middle: Int,
  first: ProofOnly<Snapshot<T>>,
  last: ProofOnly<Snapshot<T>>,
) -> List<Step<T>> {
  proved require connects(path, first, last) and 0 <= middle < path.size
  claim never panics
  claim are_ascending(result)
  claim every index: Int {
    accounts_for(around(span(result, index), path[middle].packed_at(index)), first, last, index)
  }

  var loose = List<Step<T>>()
  for at, leg in path {
    spec reached = path.get(at)?.start else last

    invariant reached.items.size == first.items.size
    invariant at > middle or every index: Int { is_early(span(loose, index)) }
    invariant every index: Int {
      packed = if at > middle { path[middle].packed_at(index) } else { none }
      accounts_for(around(span(loose, index), packed), first, reached, index)
    }

    proof leg_is_accounted_for(leg)
    if at == middle and leg.difference is :dense(changes) {
      proof dense.parts_are_changed(changes.value)
      add_unpacked(edit loose, changes.value, leg.direction)
    } else {
      add_leg(edit loose, leg, at > middle)
    }
  }

  steps.sort_and_join(edit loose)
  loose
}

inline fn add_leg<T: Owned + Copy>(edit loose: List<Step<T>>, leg: Leg<T>, is_late: Bool) {
  claim never panics
  claim every index: Int {
    identical(span(loose, index), followed(span(old loose, index), leg.at(index), is_late))
  }

  proof leg_is_accounted_for(leg)
  var trail = new_trail<T>()
  leg.difference.play(leg.direction, edit trail, (index, before, after) => {
    invariant every other: Int {
      identical(span(loose, other), followed(span(old loose, other), trail.at(other), is_late))
    }

    steps.add(edit loose, index, before, after, is_late)
  })
}

// Adds those of a dense difference's changes that it hasn't packed yet.
inline fn add_unpacked<T: Owned + Copy>(
  edit loose: List<Step<T>>,
  changes: Dense<T>,
  direction: Direction,
) {
  claim never panics
  claim every index: Int {
    unpacked = toward(changes.loose.get(index), direction)
    identical(span(loose, index), followed(span(old loose, index), unpacked, false))
  }

  var trail = new_trail<T>()
  mapping.play(changes.loose, direction, edit trail, (index, before, after) => {
    invariant every other: Int {
      identical(span(loose, other), followed(span(old loose, other), trail.at(other), false))
    }

    steps.add(edit loose, index, before, after, false)
  })
}

// The claims above are written in terms of these definitions, which are never compiled.

// Whether each leg starts where the last one ended, on the way from one version's items to
// another's.
pub spec fn connects<T: Owned + Copy>(
  path: [Leg<T>],
  first: Snapshot<T>,
  last: Snapshot<T>,
) -> Bool {
  identical(path.get(0)?.start else last, first)
    and every at, leg in path { identical(leg.end, path.get(at + 1)?.start else last) }
}

pub spec fn Leg.at(self, index: Int) -> Values<T>? { toward(@difference.at(index), @direction) }

spec fn Leg.packed_at(self, index: Int) -> Values<T>? {
  if @difference is :dense(changes) {
    toward(changes.value.packed_at(index), @direction)
  } else {
    none
  }
}

// Whether this is what happened to an item between two versions.
spec fn accounts_for<T: Owned + Copy>(
  change: Values<T>?,
  first: Snapshot<T>,
  last: Snapshot<T>,
  index: Int,
) -> Bool {
  if 0 <= index < first.items.size and index < last.items.size {
    explains(change, first.items[index], last.items[index])
  } else {
    change is none
  }
}

// What an item's steps and its packed change do together.
spec fn around<T: Owned + Copy>(loose: Span<T>?, packed: Values<T>?) -> Values<T>? {
  Span { values, starts_early, ends_late } = loose else return packed
  middle = packed else return values
  Values {
    before: if starts_early { values.before } else { middle.before },
    after: if ends_late { values.after } else { middle.after },
  }
}

spec fn is_early<T: Owned + Copy>(loose: Span<T>?) -> Bool {
  whole = loose else return true
  whole.starts_early and not whole.ends_late
}

// Whether the steps before `next` are just those to the items below `end`.
spec fn is_split<T: Owned + Copy>(loose: [Step<T>], next: Int, end: Int) -> Bool {
  0 <= next <= loose.size and every at, step in loose { (at < next) == (step.index < end) }
}

// Whether nothing but the steps changed the items that are still to be reported, as far as `limit`.
spec fn are_only_steps<T: Owned + Copy + Equal, R: Owned>(
  loose: [Step<T>],
  found: Report<T, R>,
  limit: Int,
) -> Bool {
  found.first.items.size == found.last.items.size and every index in found.end..limit {
    accounts_for(span(loose, index)?.values, found.first, found.last, index)
  }
}

pub proof fn leg_is_accounted_for<T: Owned + Copy>(leg: Leg<T>) {
  claim leg.difference.is_valid() and leg.start.items.size == leg.end.items.size
  claim leg.difference.fits(leg.start.items.size)
  claim every index: Int { accounts_for(leg.at(index), leg.start, leg.end, index) }
}
