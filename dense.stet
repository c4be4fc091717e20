// A difference that changes a good share of the items. It has a bit for each item in place of their
// indexes, and keeps the values in order. New changes wait in a log, and are packed in together,
// since putting each one in its place would miss the processor's cache every time.

part proofs/dense

import ./bitmap { count_below, is_set }
import ./change { Change, Direction, Side, Values, cross, extended, net }

// The logs are packed when they have one change for this many items. A lower number takes less time
// and more memory.
const items_per_logged_change = 8

pub type Dense<T: Owned + Copy> {
  pub readonly item_count: ProofOnly<Size>,
  // A bit for each item that's changed, whether it's packed or logged, and how many those are.
  changed: List<u64>,
  pub readonly size: Size = 0,
  // A bit for each item that has an entry in `values`.
  packed: List<u64>,
  values: List<Values<T>> = [],
  // These came before and after the packed changes. Each starts with the one that's nearest to
  // them, and may have an item more than once.
  earlier: List<Change<T>> = [],
  later: List<Change<T>> = [],
}

pub fn Dense.new(item_count: Size) -> Dense<T> {
  claim result.is_valid() and result.item_count == item_count
  claim every index: Int { result.at(index) is none }

  zeros = List.filled(item_count.ceil_div(64), u64(0))
  proof bitmap.zeros_are_empty(zeros)
  Dense { item_count: proof_only(item_count), changed: zeros, packed: zeros }
}

// Adds a change that comes before all the others, or after them.
pub inline fn Dense.add(edit self, take change: Change<T>, side: Side) {
  proved require @is_valid() and change.index < @item_count
  claim @is_valid()
  claim every index: Int {
    identical(@at(index), extended((old self).at(index), change.at(index), side))
  }

  // So the logs don't grow with the number of changes that were ever made.
  claim (@earlier.size + @later.size) * items_per_logged_change <= @size + @changed.size

  @log(change, side)
  if (@earlier.size + @later.size) * items_per_logged_change > @size + @changed.size { @pack() }
}

inline fn Dense.log(edit self, take change: Change<T>, side: Side) {
  proved require @is_valid() and change.index < @item_count
  claim @is_valid()
  claim every index: Int {
    identical(@at(index), extended((old self).at(index), change.at(index), side))
  }

  proof unfold @is_valid()
  @size += Int(not bitmap.has(@changed, change.index))
  bitmap.add(edit @changed, change.index)
  if side is :earlier { @earlier.push(change) } else { @later.push(change) }
  prove every index: Int {
    identical(@at(index), extended((old self).at(index), (old change).at(index), side))
  }
}

// Calls `visit` for each change, in the order that they're met when going in that direction.
pub inline fn Dense.play(self, direction: Direction, visit: fn(Size, T, T)) {
  @play_first_log(direction, visit)
  @play_packed(direction, visit)
  @play_last_log(direction, visit)
}

pub inline fn Dense.play_first_log(self, direction: Direction, visit: fn(Size, T, T)) {
  log = if direction is :forward { @earlier } else { @later }
  for change in reverse log {
    cross(change.index, change.before, change.after, direction, visit)
  }
}

// These are in order of index.
pub inline fn Dense.play_packed(self, direction: Direction, visit: fn(Size, T, T)) {
  var at = 0
  for word_at, word in @packed {
    var bits = word
    while bits != 0 {
      values = @values[at]
      cross(word_at * 64 + bits.trailing_zeros(), values.before, values.after, direction, visit)
      bits &= bits - 1
      at += 1
    }
  }
}

pub inline fn Dense.play_last_log(self, direction: Direction, visit: fn(Size, T, T)) {
  log = if direction is :forward { @later } else { @earlier }
  for change in log {
    cross(change.index, change.before, change.after, direction, visit)
  }
}

// Empties the logs into `values`, in place.
simd fn Dense.pack(edit self) {
  proved require @is_valid() and (@earlier.size > 0 or @later.size > 0)
  claim @is_valid() and @earlier.is_empty() and @later.is_empty()
  claim every index: Int { identical(@at(index), (old self).at(index)) }

  proof parts_are_changed(self)
  starts = bitmap.word_starts(@changed)
  Change { before, after, .. } = (@later.first() else @earlier[0])
  open_gaps(edit @values, @packed, @changed, starts, @size, Values { before, after })
  fill_gaps(edit @values, edit @packed, @changed, starts, @later, :later)
  fill_gaps(edit @values, edit @packed, @changed, starts, @earlier, :earlier)
  @earlier.clear()
  @later.clear()

  prove every index: Int {
    identical(entry(@values, @packed, @changed, index), (old self).at(index))
  }

  proof packing_is_done(old self, self)
}

// Spreads the values out, from the last to the first, to make room for each item that's only
// logged.
inline fn open_gaps<T: Owned + Copy>(
  edit values: List<Values<T>>,
  packed: [u64],
  changed: [u64],
  starts: [Size],
  size: Size,
  take filler: Values<T>,
) {
  proved require is_part_of(packed, changed) and bitmap.are_starts(starts, changed)
  proved require values.size == bitmap.count(packed) and size == bitmap.count(changed)
  claim values.size == size
  claim every index: Int {
    identical(entry(values, packed, changed, index), entry(old values, packed, packed, index))
  }

  proof bitmap.extra_bits_grow(changed, packed, 0, 64 * changed.size)
  var gaps = size - values.size, end = size
  values.grow_to(size, filler)

  // The items from `placed` on have been moved, and there's no gap from `seen` up to there.
  spec var placed = 64 * changed.size
  spec var seen = placed
  prove is_spread_from(placed, values, old values, packed, changed)
  for word_at, word in reverse changed {
    invariant seen == 64 * word_at <= placed and has_no_gap(packed, changed, seen, placed)
    invariant values.size == size and is_spread_from(placed, values, old values, packed, changed)
    invariant end == count_below(changed, placed) and gaps == end - count_below(packed, placed)

    var bits = word & ~packed[word_at]
    proof bitmap.all_extra_bits(changed, packed, word_at)
    while bits != 0 {
      invariant bitmap.is_extra_in_word(bits, changed, packed, word_at, seen)
      invariant seen <= placed and has_no_gap(packed, changed, seen, placed)
      invariant values.size == size and is_spread_from(placed, values, old values, packed, changed)
      invariant end == count_below(changed, placed) and gaps == end - count_below(packed, placed)

      bit = 63 - bits.leading_zeros()
      index = word_at * 64 + bit
      proof bitmap.highest_extra_bit(bits, changed, packed, word_at, seen)
      proof gap_has_room(index, placed, values, old values, packed, changed)
      spec unshifted = values
      gap = bitmap.rank(changed, starts, index)
      shift_up(edit values, gap + 1, end, gaps)
      proof gap_is_opened(index, placed, unshifted, values, old values, packed, changed)
      (gaps, end) = (gaps - 1, gap)
      bits ^= u64(1) << bit
      spec placed = index
      spec seen = index
    }

    proof bitmap.no_extra_bits(changed, packed, word_at, seen)
    spec seen = 64 * word_at
  }

  proof gaps_are_open(placed, values, old values, packed, changed)
}

// Fills `start..end` with the items that lie `distance` lower.
inline fn shift_up<T: Owned + Copy>(edit items: [Values<T>], start: Int, end: Int, distance: Int) {
  proved require 0 < distance <= start <= end <= items.size
  claim is_shifted(old items, items, start, end, distance)

  for at in reverse start..end {
    invariant is_shifted(old items, items, at, end, distance)

    items.swap(at - distance, at)
  }
}

// Writes a log's changes to their places.
inline fn fill_gaps<T: Owned + Copy>(
  edit values: [Values<T>],
  edit packed: [u64],
  changed: [u64],
  starts: [Size],
  log: [Change<T>],
  side: Side,
) {
  proved require is_part_of(packed, changed) and bitmap.are_starts(starts, changed)
  proved require values.size == bitmap.count(changed)
  proved require every change in log { is_set(changed, change.index) }
  claim is_part_of(packed, changed)
  claim every index: Int {
    was = entry(old values, old packed, changed, index)
    identical(entry(values, packed, changed, index), extended(was, net(log, index, side), side))
  }

  for at, change in log {
    invariant is_part_of(packed, changed)
    invariant every index: Int {
      was = entry(old values, old packed, changed, index)
      identical(
        entry(values, packed, changed, index),
        extended(was, net(log[..at], index, side), side),
      )
    }

    fill_gap(edit values, edit packed, changed, starts, change, side)
  }
}

inline fn fill_gap<T: Owned + Copy>(
  edit values: [Values<T>],
  edit packed: [u64],
  changed: [u64],
  starts: [Size],
  change: Change<T>,
  side: Side,
) {
  proved require is_part_of(packed, changed) and bitmap.are_starts(starts, changed)
  proved require values.size == bitmap.count(changed) and is_set(changed, change.index)
  claim is_part_of(packed, changed)
  claim every index: Int {
    was = entry(old values, old packed, changed, index)
    identical(entry(values, packed, changed, index), extended(was, change.at(index), side))
  }

  proof bitmap.ranks_differ(changed, change.index)
  edit place = values[bitmap.rank(changed, starts, change.index)]
  is_new = not bitmap.has(packed, change.index)
  if is_new or side is :earlier { place.before = change.before }
  if is_new or side is :later { place.after = change.after }
  bitmap.add(edit packed, change.index)
}

// The rest is only used by claims.

// Every change, in the order that they were made.
pub fn Dense.history(self) -> List<Change<T>> {
  var changes = List<Change<T>>()
  @play(:forward, (index, before, after) => changes.push(Change { index, before, after }))
  changes
}

// One item's values, or none if this difference leaves it alone.
pub spec fn Dense.at(self, index: Int) -> Values<T>? {
  so_far = extended(@packed_at(index), net(@later, index, :later), :later)
  extended(so_far, net(@earlier, index, :earlier), :earlier)
}

pub spec fn Dense.packed_at(self, index: Int) -> Values<T>? {
  entry(@values, @packed, @packed, index)
}

// Whether the bits and the counts agree with the changes.
pub spec fn Dense.is_valid(self) -> Bool {
  opaque

  @changed.size == @item_count.ceil_div(64)
    and @packed.size == @changed.size
    and @values.size == bitmap.count(@packed)
    and @size == bitmap.count(@changed)
    and (every index: Int { is_set(@changed, index) == (@at(index) is not none) })
    and every index: Int {
      if is_set(@changed, index) { index < @item_count }
    }
}

// An item's values, in a list that has a place for each item of `places`, and has been filled in
// for those of `filled`.
spec fn entry<T: Owned + Copy>(
  values: [Values<T>],
  filled: [u64],
  places: [u64],
  index: Int,
) -> Values<T>? {
  if is_set(filled, index) { values.get(count_below(places, index)) } else { none }
}

spec fn is_part_of(some_of: [u64], words: [u64]) -> Bool {
  some_of.size == words.size <= bitmap.max_words and every index: Int {
    if is_set(some_of, index) { is_set(words, index) }
  }
}

spec fn is_shifted<T: Owned + Copy>(
  before: [Values<T>],
  after: [Values<T>],
  start: Int,
  end: Int,
  distance: Int,
) -> Bool {
  0 < distance <= start <= end <= after.size
    and after.size == before.size
    and (every at in 0..start - distance { identical(after[at], before[at]) })
    and (every at in start..end { identical(after[at], before[at - distance]) })
    and every at in end..after.size { identical(after[at], before[at]) }
}
