// A difference that changes a good share of the items. It has a bit for each item in place of their
// indexes, and keeps the values in order. Changes to new items wait in a Map, and are packed in
// together, since making room for each one would move the rest every time.

part proofs/dense

import ./bitmap { count_below, is_set }
import ./change { Change, Direction, Side, Trail, Values, cross, extended, joined, toward }
import ./mapping

// The loose changes are packed when there's one for this many items. A lower number takes less time
// and more memory.
const items_per_loose_change = 8

pub type Dense<T: Owned + Copy> {
  // A bit for each item that's changed, whether it's packed or loose, and how many those are.
  changed: List<u64>,
  pub readonly size: Size = 0,
  // A bit for each item that has an entry in `values`, and how many of those come before each word.
  packed: List<u64>,
  starts: List<Size>,
  values: List<Values<T>> = [],
  // The changes to items that aren't packed yet.
  pub readonly loose: Map<Size, Values<T>> = Map(),
}
  claim @is_valid()
  // Each item is here just once, so a value that's been overwritten isn't kept.
  claim @size == @values.size + @loose.size

pub fn Dense.new(item_count: Size) -> Dense<T> {
  claim never panics
  claim result.room() == 64 * item_count.ceil_div(64)
  claim every index: Int { result.at(index) is none }

  zeros = List.filled(item_count.ceil_div(64), u64(0))
  Dense { starts: bitmap.word_starts(zeros), changed: zeros, packed: zeros }
}

pub fn Dense.find(self, index: Size) -> read Values<T>? {
  proved require index < @room()
  claim never panics
  claim identical(result, @at(index))

  proof unfold @is_valid()
  if not bitmap.has(@changed, index) { return none }
  if not bitmap.has(@packed, index) { return @loose.get(index) }
  proof bitmap.ranks_differ(@packed, index)
  @values[bitmap.rank(@packed, @starts, index)]
}

// Adds a change that comes before all the others, or after them.
pub inline fn Dense.add(edit self, take change: Change<T>, side: Side) {
  require change.index / 64 < @changed.size
  claim never panics
  claim @room() == (old self).room()
  claim every index: Int {
    identical(@at(index), extended((old self).at(index), change.at(index), side))
  }

  if bitmap.has(@packed, change.index) { return @extend_packed(change, side) }
  @add_loose(change, side)
  if @loose.size * items_per_loose_change > @size + @changed.size { @pack() }
}

inline fn Dense.extend_packed(edit self, take change: Change<T>, side: Side) {
  proved require is_set(@packed, change.index)
  claim never panics
  claim @room() == (old self).room()
  claim every index: Int {
    identical(@at(index), extended((old self).at(index), change.at(index), side))
  }

  proof unfold @is_valid()
  proof bitmap.ranks_differ(@packed, change.index)
  edit values = @values[bitmap.rank(@packed, @starts, change.index)]
  if side is :earlier { values.before = change.before } else { values.after = change.after }
}

inline fn Dense.add_loose(edit self, take change: Change<T>, side: Side) {
  proved require change.index < @room() and not is_set(@packed, change.index)
  claim never panics
  claim @room() == (old self).room()
  claim every index: Int {
    identical(@at(index), extended((old self).at(index), change.at(index), side))
  }

  proof unfold @is_valid()
  @size += Int(not bitmap.has(@changed, change.index))
  bitmap.add(edit @changed, change.index)
  mapping.add(edit @loose, change, side)
  prove every index: Int {
    identical(@at(index), extended((old self).at(index), (old change).at(index), side))
  }
}

// Calls `visit` for each change, as it's seen when going in that direction.
pub inline fn Dense.play(
  self,
  direction: Direction,
  edit trail: ProofOnly<Trail<T>>,
  visit: fn(Size, T, T),
) {
  claim every index: Int {
    identical(trail.at(index), joined((old trail).at(index), toward(@at(index), direction)))
  }

  @play_packed(direction, edit trail, visit)
  mapping.play(@loose, direction, edit trail, visit)
}

// These are in order of index.
pub inline fn Dense.play_packed(
  self,
  direction: Direction,
  edit trail: ProofOnly<Trail<T>>,
  visit: fn(Size, T, T),
) {
  claim every index: Int {
    identical(trail.at(index), joined((old trail).at(index), toward(@packed_at(index), direction)))
  }

  var at = 0
  spec var next = 0
  proof packed_play_starts(self, trail, direction)
  for word_at, word in @packed {
    invariant next == 64 * word_at and at == count_below(@packed, next)
    invariant @is_played_below(next, direction, old trail, trail)

    var bits = word
    proof bitmap.whole_word(@packed, word_at)
    while bits != 0 {
      invariant bitmap.is_rest_of_word(bits, @packed, word_at, next)
        and at == count_below(@packed, next)
      invariant @is_played_below(next, direction, old trail, trail)

      index = word_at * 64 + bits.trailing_zeros()
      proof bitmap.lowest_bit_is_next(bits, @packed, word_at, next)
      proof packed_play_skips(self, next, index, direction, old trail, trail)
      proof packed_play_steps(self, index, direction, old trail, trail)
      prove @at(index) is not none
      values = @values[at]
      cross(index, values.before, values.after, direction, edit trail, visit)
      bits &= bits - 1
      at += 1
      spec next = index + 1
    }

    proof bitmap.word_is_done(@packed, word_at, next)
    proof packed_play_skips(self, next, 64 * word_at + 64, direction, old trail, trail)
    spec next = 64 * word_at + 64
  }

  proof unfold @is_played_below(next, direction, old trail, trail)
}

// Empties the loose changes into `values`, in place. That's mostly counting bits, and `simd` asks
// for the processor's own instructions for it. It also keeps this from being inlined into `add`.
simd fn Dense.pack(edit self) {
  claim never panics
  claim @loose.is_empty() and @room() == (old self).room()
  claim every index: Int { identical(@at(index), (old self).at(index)) }

  proof parts_are_changed(self)
  @starts = bitmap.word_starts(@changed)
  open_gaps(edit @values, @packed, @changed, @starts, @loose)
  fill_gaps(edit @values, @changed, @starts, @loose)
  @packed = @changed
  @loose.clear()

  // Each item's entry now has its change, whether that was packed or loose.
  prove every index: Int {
    identical(entry(@values, @changed, @changed, index), (old self).at(index))
  }
}

// Spreads the values out, from the last to the first, to make room for each loose change.
inline fn open_gaps<T: Owned + Copy>(
  edit values: List<Values<T>>,
  packed: [u64],
  changed: [u64],
  starts: [Size],
  loose: Map<Size, Values<T>>,
) {
  proved require is_part_of(packed, changed) and bitmap.are_starts(starts, changed)
  proved require values.size == bitmap.count(packed)
  proved require values.size + loose.size == bitmap.count(changed)
  claim never panics
  claim values.size == bitmap.count(changed)
  claim every index: Int {
    identical(entry(values, packed, changed, index), entry(old values, packed, packed, index))
  }

  grow(edit values, loose)
  var gaps: Int = loose.size, end: Int = values.size

  // The items from `placed` on have been moved, and there's no gap from `seen` up to there.
  spec var placed = 64 * changed.size
  spec var seen = placed
  for word_at, word in reverse changed {
    // Every gap in the words that are done has been opened.
    invariant seen == 64 * word_at <= placed and has_no_gap(packed, changed, seen, placed)
    invariant end == count_below(changed, placed) and gaps == end - count_below(packed, placed)

    var bits = word & ~packed[word_at]
    while bits != 0 {
      // `bits` has this word's gaps that are still to be opened.
      invariant bitmap.is_extra_in_word(bits, changed, packed, word_at, seen)
      invariant seen <= placed and has_no_gap(packed, changed, seen, placed)

      invariant values.size == bitmap.count(changed)

      // The values from `placed` on are where they'll stay.
      invariant is_spread_from(placed, values, old values, packed, changed)
      invariant end == count_below(changed, placed) and gaps == end - count_below(packed, placed)
      decreases seen

      bit = 63 - bits.leading_zeros()
      index = word_at * 64 + bit
      proof bitmap.highest_extra_bit(bits, changed, packed, word_at, seen)
      proof gap_has_room(index, placed, values, old values, packed, changed)
      spec unshifted = values
      gap = bitmap.rank(changed, starts, index)
      shift_up(edit values, gap + 1, end, gaps)
      proof gap_is_opened(index, placed, unshifted, values, old values, packed, changed)
      (gaps, end) = (gaps - 1, gap)
      bits ^= u64(1) << bit
      spec placed = index
      spec seen = index
    }

    proof bitmap.no_extra_bits(changed, packed, word_at, seen)
    spec seen = 64 * word_at
  }

  proof gaps_are_open(placed, values, old values, packed, changed)
}

// Adds a place for each loose change. A place has to hold something until it's filled in, and each
// change stands in just once, since any one of them may be far larger than the rest.
inline fn grow<T: Owned + Copy>(edit values: List<Values<T>>, loose: Map<Size, Values<T>>) {
  claim values.size == old values.size + loose.size
  claim identical(values[..old values.size], old values)

  values.reserve(loose.size)
  for at in 0..loose.size { values.push(loose.value_at(at)) }
}

// Fills `start..end` with the items that lie `distance` lower.
inline fn shift_up<T: Owned + Copy>(edit items: [Values<T>], start: Int, end: Int, distance: Int) {
  proved require 0 < distance <= start <= end <= items.size
  claim is_shifted(old items, items, start, end, distance)

  for at in reverse start..end { items.swap(at - distance, at) }
}

// Writes the loose changes to their places.
inline fn fill_gaps<T: Owned + Copy>(
  edit values: [Values<T>],
  changed: [u64],
  starts: [Size],
  loose: Map<Size, Values<T>>,
) {
  proved require bitmap.are_starts(starts, changed) and values.size == bitmap.count(changed)
  proved require every index, _ in loose { is_set(changed, index) }
  claim never panics
  claim every index: Int {
    was = entry(old values, changed, changed, index)
    identical(entry(values, changed, changed, index), loose.get(index) else was)
  }

  for index, change in loose {
    proof bitmap.ranks_differ(changed, index)
    values[bitmap.rank(changed, starts, index)] = change
  }
}

// The claims above are written in terms of these definitions, which are never compiled.

// It can hold changes to the items below this.
pub spec fn Dense.room(self) -> Int { 64 * @changed.size }

// One item's values, or none if this difference leaves it alone.
pub spec fn Dense.at(self, index: Int) -> Values<T>? { @packed_at(index) else @loose.get(index) }

pub spec fn Dense.packed_at(self, index: Int) -> Values<T>? {
  entry(@values, @packed, @packed, index)
}

// Whether the bits and the counts agree with the changes.
spec fn Dense.is_valid(self) -> Bool {
  opaque

  @changed.size <= bitmap.max_words
    and @packed.size == @changed.size
    and @values.size == bitmap.count(@packed)
    and @size == bitmap.count(@changed)
    and bitmap.are_starts(@starts, @packed)
    and (every index, _ in @loose { not is_set(@packed, index) })
    and (every index: Int { is_set(@changed, index) == (@at(index) is not none) })
}

// An item's values, in a list that has a place for each item of `places`, and has been filled in
// for those of `filled`.
spec fn entry<T: Owned + Copy>(
  values: [Values<T>],
  filled: [u64],
  places: [u64],
  index: Int,
) -> Values<T>? {
  if is_set(filled, index) { values.get(count_below(places, index)) } else { none }
}

spec fn is_part_of(some_of: [u64], words: [u64]) -> Bool {
  some_of.size == words.size <= bitmap.max_words and every index: Int {
    if is_set(some_of, index) { is_set(words, index) }
  }
}

spec fn is_shifted<T: Owned + Copy>(
  before: [Values<T>],
  after: [Values<T>],
  start: Int,
  end: Int,
  distance: Int,
) -> Bool {
  0 < distance <= start <= end <= after.size
    and after.size == before.size
    and (every at in 0..start - distance { identical(after[at], before[at]) })
    and (every at in start..end { identical(after[at], before[at - distance]) })
    and every at in end..after.size { identical(after[at], before[at]) }
}
