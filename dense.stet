// A difference that changes a good share of the items. It has a bit for each item in place of their
// indexes, and keeps the values in order. New changes wait in a log, and are packed in together,
// since putting each one in its place would miss the processor's cache every time.

part proofs/dense

import ./bitmap { count_below, is_set }
import ./change { Change, Direction, Side, Trail, Values, cross, extended, joined, net, toward }

// The logs are packed when they have one change for this many items. A lower number takes less time
// and more memory.
const items_per_logged_change = 8

pub type Dense<T: Owned + Copy> {
  // A bit for each item that's changed, whether it's packed or logged, and how many those are.
  changed: List<u64>,
  pub readonly size: Size = 0,
  // A bit for each item that has an entry in `values`.
  packed: List<u64>,
  values: List<Values<T>> = [],
  // These came before and after the packed changes. Each starts with the one that's nearest to
  // them, and may have an item more than once.
  earlier: List<Change<T>> = [],
  later: List<Change<T>> = [],
}
  claim @is_valid()
  claim @size <= @values.size + @earlier.size + @later.size

pub fn Dense.new(item_count: Size) -> Dense<T> {
  claim never panics
  claim result.room() == 64 * item_count.ceil_div(64)
  claim every index: Int { result.at(index) is none }

  zeros = List.filled(item_count.ceil_div(64), u64(0))
  Dense { changed: zeros, packed: zeros }
}

// Adds a change that comes before all the others, or after them.
pub inline fn Dense.add(edit self, take change: Change<T>, side: Side) {
  require change.index / 64 < @changed.size
  claim never panics
  claim @room() == (old self).room()
  claim every index: Int {
    identical(@at(index), extended((old self).at(index), change.at(index), side))
  }

  // So the logs don't grow with the number of changes that were ever made.
  claim (@earlier.size + @later.size) * items_per_logged_change <= @size + @changed.size

  @log(change, side)
  if (@earlier.size + @later.size) * items_per_logged_change > @size + @changed.size { @pack() }
}

inline fn Dense.log(edit self, take change: Change<T>, side: Side) {
  proved require change.index < @room()
  claim never panics
  claim @room() == (old self).room()
  claim every index: Int {
    identical(@at(index), extended((old self).at(index), change.at(index), side))
  }

  proof unfold @is_valid()
  @size += Int(not bitmap.has(@changed, change.index))
  bitmap.add(edit @changed, change.index)
  if side is :earlier { @earlier.push(change) } else { @later.push(change) }
  prove every index: Int {
    identical(@at(index), extended((old self).at(index), (old change).at(index), side))
  }
}

// Calls `visit` for each change, in the order that they're met when going in that direction.
pub inline fn Dense.play(
  self,
  direction: Direction,
  edit trail: ProofOnly<Trail<T>>,
  visit: fn(Size, T, T),
) {
  claim every index: Int {
    identical(trail.at(index), joined((old trail).at(index), toward(@at(index), direction)))
  }

  @play_first_log(direction, edit trail, visit)
  @play_packed(direction, edit trail, visit)
  @play_last_log(direction, edit trail, visit)
}

pub inline fn Dense.play_first_log(
  self,
  direction: Direction,
  edit trail: ProofOnly<Trail<T>>,
  visit: fn(Size, T, T),
) {
  claim every index: Int {
    identical(trail.at(index), joined((old trail).at(index), @first_log_at(index, direction)))
  }

  log = if direction is :forward { @earlier } else { @later }
  spec side = if direction is :forward { Side.earlier } else { Side.later }
  for at, change in reverse log {
    invariant every index: Int {
      rest = toward(net(log[..at], index, side), direction)
      identical(
        joined(trail.at(index), rest),
        joined((old trail).at(index), @first_log_at(index, direction)),
      )
    }

    prove @at(change.index) is not none
    cross(change.index, change.before, change.after, direction, edit trail, visit)
  }
}

// These are in order of index.
pub inline fn Dense.play_packed(
  self,
  direction: Direction,
  edit trail: ProofOnly<Trail<T>>,
  visit: fn(Size, T, T),
) {
  claim every index: Int {
    identical(trail.at(index), joined((old trail).at(index), toward(@packed_at(index), direction)))
  }

  var at = 0
  spec var next = 0
  proof packed_play_starts(self, trail, direction)
  for word_at, word in @packed {
    invariant next == 64 * word_at and at == count_below(@packed, next)
    invariant @is_played_below(next, direction, old trail, trail)

    var bits = word
    proof bitmap.whole_word(@packed, word_at)
    while bits != 0 {
      invariant bitmap.is_rest_of_word(bits, @packed, word_at, next)
        and at == count_below(@packed, next)
      invariant @is_played_below(next, direction, old trail, trail)

      index = word_at * 64 + bits.trailing_zeros()
      proof bitmap.lowest_bit_is_next(bits, @packed, word_at, next)
      proof packed_play_skips(self, next, index, direction, old trail, trail)
      proof packed_play_steps(self, index, direction, old trail, trail)
      prove @at(index) is not none
      values = @values[at]
      cross(index, values.before, values.after, direction, edit trail, visit)
      bits &= bits - 1
      at += 1
      spec next = index + 1
    }

    proof bitmap.word_is_done(@packed, word_at, next)
    proof packed_play_skips(self, next, 64 * word_at + 64, direction, old trail, trail)
    spec next = 64 * word_at + 64
  }

  proof unfold @is_played_below(next, direction, old trail, trail)
}

pub inline fn Dense.play_last_log(
  self,
  direction: Direction,
  edit trail: ProofOnly<Trail<T>>,
  visit: fn(Size, T, T),
) {
  claim every index: Int {
    identical(trail.at(index), joined((old trail).at(index), @last_log_at(index, direction)))
  }

  log = if direction is :forward { @later } else { @earlier }
  spec side = if direction is :forward { Side.later } else { Side.earlier }
  for at, change in log {
    invariant every index: Int {
      identical(
        trail.at(index),
        joined((old trail).at(index), toward(net(log[..at], index, side), direction)),
      )
    }

    prove @at(change.index) is not none
    cross(change.index, change.before, change.after, direction, edit trail, visit)
  }
}

// Empties the logs into `values`, in place.
simd fn Dense.pack(edit self) {
  claim never panics
  claim @earlier.is_empty() and @later.is_empty()
  claim every index: Int { identical(@at(index), (old self).at(index)) }

  proof parts_are_changed(self)
  starts = bitmap.word_starts(@changed)
  open_gaps(edit @values, @packed, @changed, starts, @size, @earlier, @later)
  fill_gaps(edit @values, edit @packed, @changed, starts, @later, :later)
  fill_gaps(edit @values, edit @packed, @changed, starts, @earlier, :earlier)
  @earlier.clear()
  @later.clear()

  // Each item's entry now says what its packed and logged changes did together.
  prove every index: Int {
    identical(entry(@values, @packed, @changed, index), (old self).at(index))
  }

  proof packing_is_done(old self, @values, @packed)
}

// Spreads the values out, from the last to the first, to make room for each item that's only
// logged.
inline fn open_gaps<T: Owned + Copy>(
  edit values: List<Values<T>>,
  packed: [u64],
  changed: [u64],
  starts: [Size],
  size: Size,
  earlier: [Change<T>],
  later: [Change<T>],
) {
  proved require is_part_of(packed, changed) and bitmap.are_starts(starts, changed)
  proved require values.size == bitmap.count(packed) and size == bitmap.count(changed)
  proved require size <= values.size + earlier.size + later.size
  claim never panics
  claim values.size == size
  claim every index: Int {
    identical(entry(values, packed, changed, index), entry(old values, packed, packed, index))
  }

  var gaps = size - values.size, end = size
  values.reserve(gaps)
  grow_toward(edit values, size, later)
  grow_toward(edit values, size, earlier)

  // The items from `placed` on have been moved, and there's no gap from `seen` up to there.
  spec var placed = 64 * changed.size
  spec var seen = placed
  for word_at, word in reverse changed {
    // Every gap in the words that are done has been opened.
    invariant seen == 64 * word_at <= placed and has_no_gap(packed, changed, seen, placed)
    invariant end == count_below(changed, placed) and gaps == end - count_below(packed, placed)

    var bits = word & ~packed[word_at]
    while bits != 0 {
      // `bits` has this word's gaps that are still to be opened.
      invariant bitmap.is_extra_in_word(bits, changed, packed, word_at, seen)
      invariant seen <= placed and has_no_gap(packed, changed, seen, placed)

      // The values from `placed` on are where they'll stay.
      invariant values.size == size and is_spread_from(placed, values, old values, packed, changed)
      invariant end == count_below(changed, placed) and gaps == end - count_below(packed, placed)
      decreases seen

      bit = 63 - bits.leading_zeros()
      index = word_at * 64 + bit
      proof bitmap.highest_extra_bit(bits, changed, packed, word_at, seen)
      proof gap_has_room(index, placed, values, old values, packed, changed)
      spec unshifted = values
      gap = bitmap.rank(changed, starts, index)
      shift_up(edit values, gap + 1, end, gaps)
      proof gap_is_opened(index, placed, unshifted, values, old values, packed, changed)
      (gaps, end) = (gaps - 1, gap)
      bits ^= u64(1) << bit
      spec placed = index
      spec seen = index
    }

    proof bitmap.no_extra_bits(changed, packed, word_at, seen)
    spec seen = 64 * word_at
  }

  proof gaps_are_open(placed, values, old values, packed, changed)
}

// Adds places for values, which have to hold something until they're filled in. Each of the log's
// changes stands in just once, since any one of them may be far larger than the rest.
inline fn grow_toward<T: Owned + Copy>(edit values: List<Values<T>>, size: Size, log: [Change<T>]) {
  proved require values.size <= size
  claim values.size == min(size, old values.size + log.size)
  claim identical(values[..old values.size], old values)

  for Change { before, after, .. } in log.first_items(size - values.size) {
    values.push(Values { before, after })
  }
}

// Fills `start..end` with the items that lie `distance` lower.
inline fn shift_up<T: Owned + Copy>(edit items: [Values<T>], start: Int, end: Int, distance: Int) {
  proved require 0 < distance <= start <= end <= items.size
  claim is_shifted(old items, items, start, end, distance)

  for at in reverse start..end { items.swap(at - distance, at) }
}

// Writes a log's changes to their places.
inline fn fill_gaps<T: Owned + Copy>(
  edit values: [Values<T>],
  edit packed: [u64],
  changed: [u64],
  starts: [Size],
  log: [Change<T>],
  side: Side,
) {
  proved require is_part_of(packed, changed) and bitmap.are_starts(starts, changed)
  proved require values.size == bitmap.count(changed)
  proved require every change in log { is_set(changed, change.index) }
  claim never panics
  claim is_part_of(packed, changed)
  claim every index: Int {
    was = entry(old values, old packed, changed, index)
    identical(entry(values, packed, changed, index), extended(was, net(log, index, side), side))
  }

  for at, change in log {
    invariant is_part_of(packed, changed)
    invariant every index: Int {
      was = entry(old values, old packed, changed, index)
      identical(
        entry(values, packed, changed, index),
        extended(was, net(log[..at], index, side), side),
      )
    }

    fill_gap(edit values, edit packed, changed, starts, change, side)
  }
}

inline fn fill_gap<T: Owned + Copy>(
  edit values: [Values<T>],
  edit packed: [u64],
  changed: [u64],
  starts: [Size],
  change: Change<T>,
  side: Side,
) {
  proved require is_part_of(packed, changed) and bitmap.are_starts(starts, changed)
  proved require values.size == bitmap.count(changed) and is_set(changed, change.index)
  claim is_part_of(packed, changed)
  claim every index: Int {
    was = entry(old values, old packed, changed, index)
    identical(entry(values, packed, changed, index), extended(was, change.at(index), side))
  }

  proof bitmap.ranks_differ(changed, change.index)
  edit place = values[bitmap.rank(changed, starts, change.index)]
  is_new = not bitmap.has(packed, change.index)
  if is_new or side is :earlier { place.before = change.before }
  if is_new or side is :later { place.after = change.after }
  bitmap.add(edit packed, change.index)
}

// The claims above are written in terms of these definitions, which are never compiled.

// It can hold changes to the items below this.
pub spec fn Dense.room(self) -> Int { 64 * @changed.size }

// One item's values, or none if this difference leaves it alone.
pub spec fn Dense.at(self, index: Int) -> Values<T>? {
  so_far = extended(@packed_at(index), net(@later, index, :later), :later)
  extended(so_far, net(@earlier, index, :earlier), :earlier)
}

pub spec fn Dense.packed_at(self, index: Int) -> Values<T>? {
  entry(@values, @packed, @packed, index)
}

// What the log that's met first does to an item, when going in that direction.
pub spec fn Dense.first_log_at(self, index: Int, direction: Direction) -> Values<T>? {
  logged = if direction is :forward {
    net(@earlier, index, :earlier)
  } else {
    net(@later, index, :later)
  }

  toward(logged, direction)
}

pub spec fn Dense.last_log_at(self, index: Int, direction: Direction) -> Values<T>? {
  logged = if direction is :forward {
    net(@later, index, :later)
  } else {
    net(@earlier, index, :earlier)
  }

  toward(logged, direction)
}

// Whether the bits and the counts agree with the changes.
spec fn Dense.is_valid(self) -> Bool {
  opaque

  @changed.size <= bitmap.max_words
    and @packed.size == @changed.size
    and @values.size == bitmap.count(@packed)
    and @size == bitmap.count(@changed)
    and (every index: Int { is_set(@changed, index) == (@at(index) is not none) })
}

// An item's values, in a list that has a place for each item of `places`, and has been filled in
// for those of `filled`.
spec fn entry<T: Owned + Copy>(
  values: [Values<T>],
  filled: [u64],
  places: [u64],
  index: Int,
) -> Values<T>? {
  if is_set(filled, index) { values.get(count_below(places, index)) } else { none }
}

spec fn is_part_of(some_of: [u64], words: [u64]) -> Bool {
  some_of.size == words.size <= bitmap.max_words and every index: Int {
    if is_set(some_of, index) { is_set(words, index) }
  }
}

spec fn is_shifted<T: Owned + Copy>(
  before: [Values<T>],
  after: [Values<T>],
  start: Int,
  end: Int,
  distance: Int,
) -> Bool {
  0 < distance <= start <= end <= after.size
    and after.size == before.size
    and (every at in 0..start - distance { identical(after[at], before[at]) })
    and (every at in start..end { identical(after[at], before[at - distance]) })
    and every at in end..after.size { identical(after[at], before[at]) }
}
