// A difference that changes a good share of the items. It has a bit for each item in place of their
// indexes, and keeps the values in order. New changes wait in a log, and are packed in together,
// since putting each one in its place would miss the processor's cache every time.

import ./change { Change, Direction, Side, Values, cross }

// The logs are packed when they have one change for this many items. A lower number takes less time
// and more memory.
const items_per_logged_change = 8

pub type Dense<T: Owned + Copy> {
  // A bit for each item that's changed, whether it's packed or logged, and how many those are.
  changed: List<u64>,
  pub readonly size: Size = 0,
  // A bit for each item that has an entry in `values`.
  packed: List<u64>,
  values: List<Values<T>> = [],
  // These came before and after the packed changes. Each starts with the one that's nearest to
  // them, and may have an item more than once.
  earlier: List<Change<T>> = [],
  later: List<Change<T>> = [],
}

pub fn Dense.new(item_count: Size) -> Dense<T> {
  word_count = item_count.ceil_div(64)
  Dense { changed: List.filled(word_count, u64(0)), packed: List.filled(word_count, u64(0)) }
}

// Adds a change that comes before all the others, or after them.
pub inline fn Dense.add(edit self, take change: Change<T>, side: Side) {
  @size += Int(not has_bit(@changed, change.index))
  set_bit(edit @changed, change.index)
  if side is :earlier { @earlier.push(change) } else { @later.push(change) }
  if (@earlier.size + @later.size) * items_per_logged_change > @size + @changed.size { @pack() }
}

// Calls `visit` for each change, in the order that they're met when going in that direction.
pub inline fn Dense.play(self, direction: Direction, visit: fn(Size, T, T)) {
  @play_first_log(direction, visit)
  @play_packed(direction, visit)
  @play_last_log(direction, visit)
}

pub inline fn Dense.play_first_log(self, direction: Direction, visit: fn(Size, T, T)) {
  log = if direction is :forward { @earlier } else { @later }
  for change in reverse log {
    cross(change.index, change.before, change.after, direction, visit)
  }
}

// These are in order of index.
pub inline fn Dense.play_packed(self, direction: Direction, visit: fn(Size, T, T)) {
  var at = 0
  for word_at, word in @packed {
    var bits = word
    while bits != 0 {
      values = @values[at]
      cross(word_at * 64 + bits.trailing_zeros(), values.before, values.after, direction, visit)
      bits &= bits - 1
      at += 1
    }
  }
}

pub inline fn Dense.play_last_log(self, direction: Direction, visit: fn(Size, T, T)) {
  log = if direction is :forward { @later } else { @earlier }
  for change in log {
    cross(change.index, change.before, change.after, direction, visit)
  }
}

// Empties the logs into `values`, in place.
simd fn Dense.pack(edit self) {
  starts = word_starts(@changed)
  @open_gaps(starts)

  for change in @later {
    edit values = @values[rank(@changed, starts, change.index)]
    if not has_bit(@packed, change.index) { values.before = change.before }
    values.after = change.after
    set_bit(edit @packed, change.index)
  }

  for change in @earlier {
    edit values = @values[rank(@changed, starts, change.index)]
    if not has_bit(@packed, change.index) { values.after = change.after }
    values.before = change.before
    set_bit(edit @packed, change.index)
  }

  @earlier.clear()
  @later.clear()
}

// Spreads the values out, from the last to the first, to make room for each item that's only
// logged.
inline fn Dense.open_gaps(edit self, starts: [Size]) {
  filler = (@later.first() else @earlier.first()) else return
  var gaps = @size - @values.size, end = @size
  @values.grow_to(@size, Values { before: filler.before, after: filler.after })

  edit values = @values[..]
  for word_at, word in reverse @changed {
    var bits = word & ~@packed[word_at]
    while bits != 0 {
      bit = 63 - bits.leading_zeros()
      gap = rank(@changed, starts, word_at * 64 + bit)
      for at in reverse gap + 1..end { values.swap(at - gaps, at) }
      (gaps, end) = (gaps - 1, gap)
      bits ^= u64(1) << bit
    }
  }
}

// How many bits are set before each word.
inline fn word_starts(words: [u64]) -> List<Size> {
  var total: Size = 0
  words.map(word => replace(edit total, total + word.count_ones()))
}

// How many bits are set before this one.
inline fn rank(words: [u64], starts: [Size], index: Size) -> Size {
  starts[index / 64] + (words[index / 64] & (mask(index) - 1)).count_ones()
}

inline fn has_bit(words: [u64], index: Size) -> Bool { (words[index / 64] & mask(index)) != 0 }

inline fn set_bit(edit words: [u64], index: Size) { words[index / 64] |= mask(index) }

inline fn mask(index: Size) -> u64 { u64(1) << (index % 64) }

// The rest is only used by claims.

// Every change, in the order that they were made.
pub fn Dense.history(self) -> List<Change<T>> {
  var changes = List<Change<T>>()
  @play(:forward, (index, before, after) => changes.push(Change { index, before, after }))
  changes
}

// Whether the bits and the count agree with the changes.
pub spec fn Dense.is_valid(self) -> Bool {
  @changed.size == @packed.size
    and @values.size == @packed.sum(word => word.count_ones())
    and @size == @changed.sum(word => word.count_ones())
    and @size == Set.of(@history().map(change => change.index)).size
    and every change in @history() {
      change.index / 64 < @changed.size and has_bit(@changed, change.index)
    }
}
