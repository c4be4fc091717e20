// The way from one version to another, as a run of legs that each change some items. Comparisons
// and merges follow those by position, and needn't know whether one of them is the draft's.

import ./change { Direction, Snapshot, Trail, Values, explains, toward }
import ./difference { Difference }
import ./draft { Draft }

// One of the tree's differences, and the way that a path crosses it.
pub type Leg<T: Owned + Copy> {
  pub readonly difference: read Difference<T>,
  pub readonly direction: Direction,
  // The items where the path comes to it, and where it leaves it.
  pub readonly start: ProofOnly<Snapshot<T>>,
  pub readonly end: ProofOnly<Snapshot<T>>,
}
  claim if @direction is :forward {
    @difference.leads(@start.items, @end.items)
  } else {
    @difference.leads(@end.items, @start.items)
  }

// `earlier` and `later` are the items on the two sides of the difference.
pub inline fn Leg.new(
  difference: Difference<T>,
  direction: Direction,
  earlier: ProofOnly<Snapshot<T>>,
  later: ProofOnly<Snapshot<T>>,
) -> Leg<T> {
  proved require difference.leads(earlier.items, later.items)
  claim identical(result.start, if direction is :forward { earlier } else { later })
  claim identical(result.end, if direction is :forward { later } else { earlier })

  (start, end) = if direction is :forward { (earlier, later) } else { (later, earlier) }
  Leg { difference, direction, start, end }
}

pub type Path<T: Owned + Copy> {
  tree_legs: List<Leg<T>>,
  // A draft has no difference yet, and making one would copy values that may be large. So its leg
  // is played from its edits and its base's items.
  drafted: read Draft<T>,
  base_items: [T],
  // Nothing is made from a draft, so that leg can only come first or last.
  leaves_draft: Bool,
  enters_draft: Bool,
  // The items of the versions at its two ends.
  pub readonly first: ProofOnly<Snapshot<T>>,
  pub readonly last: ProofOnly<Snapshot<T>>,
}
  claim is_path(@tree_legs, @drafted, @base_items, @leaves_draft, @enters_draft, @first, @last)

pub inline fn Path.new(
  take tree_legs: List<Leg<T>>,
  drafted: Draft<T>,
  base_items: [T],
  leaves_draft: Bool,
  enters_draft: Bool,
  first: ProofOnly<Snapshot<T>>,
  last: ProofOnly<Snapshot<T>>,
) -> Path<T> {
  proved require is_path(tree_legs, drafted, base_items, leaves_draft, enters_draft, first, last)
  claim identical(result.first, first) and identical(result.last, last)

  Path { tree_legs, drafted, base_items, leaves_draft, enters_draft, first, last }
}

// How many legs it has.
pub inline fn Path.size(self) -> Size { @tree_legs.size + Int(@leaves_draft) + Int(@enters_draft) }

// The leg at a position, if it's one of the tree's. Those can be searched, as well as played.
pub inline fn Path.tree_leg(self, at: Size) -> read Leg<T>? {
  @tree_legs.get(at - Int(@leaves_draft))
}

// Calls `visit` for each change of the leg at a position, with its index, the value that it goes
// from and the value that it goes to.
pub inline fn Path.play(self, at: Size, edit trail: ProofOnly<Trail<T>>, visit: fn(Size, T, T)) {
  proved require at < @size() and every index: Int { trail.at(index) is none }
  claim every index: Int { identical(trail.at(index), @change(at, index)) }

  proof leg_is_accounted_for(self, at)
  if @tree_leg(at) is some(leg) {
    leg.difference.play(leg.direction, edit trail, visit)
  } else {
    @drafted.play(@base_items, @draft_direction(), edit trail, visit)
  }
}

// The position of the leg with the largest dense difference. If none is dense, it's any leg's.
pub inline fn Path.find_densest(self) -> Size {
  claim result < @size() or @size() == 0

  at = @tree_legs.find_max_by(leg => leg.dense_size()) else return 0
  Int(@leaves_draft) + at
}

fn Path.draft_direction(self) -> Direction {
  if @leaves_draft { :backward } else { :forward }
}

fn Leg.dense_size(self) -> Size {
  if @difference is :dense(packed) { packed.value.size } else { 0 }
}

// The claims above are written in terms of these definitions, which are never compiled.

// Whether each leg starts where the last one ended, on the way from one version's items to
// another's.
pub spec fn connects<T: Owned + Copy>(
  legs: [Leg<T>],
  first: Snapshot<T>,
  last: Snapshot<T>,
) -> Bool {
  identical(legs.get(0)?.start else last, first)
    and every at, leg in legs { identical(leg.end, legs.get(at + 1)?.start else last) }
}

// The same, with the draft's leg at one end if it's left or entered.
pub spec fn is_path<T: Owned + Copy>(
  legs: [Leg<T>],
  drafted: Draft<T>,
  base_items: [T],
  leaves_draft: Bool,
  enters_draft: Bool,
  first: Snapshot<T>,
  last: Snapshot<T>,
) -> Bool {
  if not (leaves_draft or enters_draft) { return connects(legs, first, last) }
  if (leaves_draft and enters_draft) or not drafted.is_made_from(base_items) { return false }
  if leaves_draft {
    base = legs.first()?.start else last
    identical(first, drafted.snapshot)
      and identical(base_items, base.items)
      and connects(legs, base, last)
  } else {
    base = legs.last()?.end else first
    connects(legs, first, base)
      and identical(base_items, base.items)
      and identical(last, drafted.snapshot)
  }
}

// The items once this many legs have been crossed.
pub spec fn Path.reached(self, count: Size) -> Snapshot<T> {
  if count == 0 { return @first }
  if count == @size() { return @last }
  @tree_leg(count)?.start else @tree_legs.last()?.end else @last
}

// What the leg at a position does to one item, or none if it leaves it alone.
pub spec fn Path.change(self, at: Size, index: Int) -> Values<T>? {
  if @tree_leg(at) is some(leg) { return toward(leg.difference.at(index), leg.direction) }
  toward(@drafted.at(@base_items, index), @draft_direction())
}

// Whether this is what happened to an item between two versions.
pub spec fn accounts_for<T: Owned + Copy>(
  change: Values<T>?,
  first: Snapshot<T>,
  last: Snapshot<T>,
  index: Int,
) -> Bool {
  if 0 <= index < first.items.size and index < last.items.size {
    explains(change, first.items[index], last.items[index])
  } else {
    change is none
  }
}

pub proof fn leg_is_accounted_for<T: Owned + Copy>(way: Path<T>, at: Size) {
  spec start = way.reached(at)
  spec end = way.reached(at + 1)

  require at < way.size()

  claim start.items.size == end.items.size
  claim if way.tree_leg(at) is some(leg) {
    leg.difference.is_valid() and leg.difference.fits(start.items.size)
  }

  claim every index: Int { accounts_for(way.change(at, index), start, end, index) }
}
