part of dense

// Whether the items from `placed` on have been moved to their places among the changed ones, and
// the rest are where they were.
spec fn is_spread_from<T: Owned + Copy>(
  placed: Int,
  values: [Values<T>],
  original: [Values<T>],
  packed: [u64],
  changed: [u64],
) -> Bool {
  opaque

  0 <= placed <= 64 * changed.size
    and values.size == bitmap.count(changed)
    and original.size == bitmap.count(packed)
    and (every at in 0..count_below(packed, placed) { identical(values.get(at), original.get(at)) })
    and every index in placed..64 * changed.size {
      identical(entry(values, packed, changed, index), entry(original, packed, packed, index))
    }
}

spec fn has_no_gap(packed: [u64], changed: [u64], start: Int, end: Int) -> Bool {
  every index in start..end {
    if is_set(changed, index) { is_set(packed, index) }
  }
}

// Whether `index` is the last item below `end` that's still loose.
spec fn is_last_gap(index: Int, end: Int, packed: [u64], changed: [u64]) -> Bool {
  index < end
    and is_set(changed, index)
    and not is_set(packed, index)
    and has_no_gap(packed, changed, index + 1, end)
}

proof fn gap_has_room<T: Owned + Copy>(
  index: Int,
  placed: Int,
  values: [Values<T>],
  original: [Values<T>],
  packed: [u64],
  changed: [u64],
) {
  require is_part_of(packed, changed), is_last_gap(index, placed, packed, changed)
  require is_spread_from(placed, values, original, packed, changed)
  claim count_below(packed, index)
    <= count_below(changed, index)
    < count_below(changed, placed)
    <= values.size
  claim count_below(changed, placed) - count_below(packed, placed)
    == count_below(changed, index) - count_below(packed, index) + 1

  bitmap.counts_keep_pace(changed, packed, index + 1, placed)
  bitmap.count_grows(changed, index, placed)
}

proof fn gap_is_opened<T: Owned + Copy>(
  index: Int,
  placed: Int,
  before: [Values<T>],
  after: [Values<T>],
  original: [Values<T>],
  packed: [u64],
  changed: [u64],
) {
  spec end = count_below(changed, placed)

  require is_part_of(packed, changed), is_last_gap(index, placed, packed, changed)
  require is_spread_from(placed, before, original, packed, changed)
  require is_shifted(
    before,
    after,
    count_below(changed, index) + 1,
    end,
    end - count_below(packed, placed),
  )

  claim is_spread_from(index, after, original, packed, changed)

  gap_has_room(index, placed, before, original, packed, changed)
  bitmap.count_grows(packed, index, placed)
  prove every other in placed..64 * changed.size {
    identical(entry(after, packed, changed, other), entry(original, packed, packed, other))
  }

  prove every other in index + 1..placed {
    identical(entry(after, packed, changed, other), entry(original, packed, packed, other))
  } by {
    bitmap.counts_keep_pace(changed, packed, other, placed)
  }
}

proof fn gaps_are_open<T: Owned + Copy>(
  placed: Int,
  values: [Values<T>],
  original: [Values<T>],
  packed: [u64],
  changed: [u64],
) {
  require is_part_of(packed, changed), has_no_gap(packed, changed, 0, placed)
  require is_spread_from(placed, values, original, packed, changed)
  claim every index: Int {
    identical(entry(values, packed, changed, index), entry(original, packed, packed, index))
  } by {
    if 0 <= index < placed { bitmap.count_grows(packed, index, placed) }
  }
}

pub proof fn parts_are_changed<T: Owned + Copy>(dense: Dense<T>) {
  claim dense.values.size == bitmap.count(dense.packed)
    and dense.size == bitmap.count(dense.changed)
  claim is_part_of(dense.packed, dense.changed)
  claim bitmap.are_starts(dense.starts, dense.packed)
  claim every index, _ in dense.loose {
    is_set(dense.changed, index) and not is_set(dense.packed, index)
  }

  unfold dense.is_valid()
}

// Whether a trail has grown by just the packed changes to the items below `end`.
pub spec fn Dense.is_played_below(
  self,
  end: Int,
  direction: Direction,
  start: Trail<T>,
  trail: Trail<T>,
) -> Bool {
  opaque

  every index: Int {
    played = if index < end { toward(@packed_at(index), direction) } else { none }
    identical(trail.at(index), joined(start.at(index), played))
  }
}

proof fn packed_play_starts<T: Owned + Copy>(
  dense: Dense<T>,
  trail: Trail<T>,
  direction: Direction,
) {
  claim dense.is_played_below(0, direction, trail, trail)
}

proof fn packed_play_skips<T: Owned + Copy>(
  dense: Dense<T>,
  from: Int,
  to: Int,
  direction: Direction,
  start: Trail<T>,
  trail: Trail<T>,
) {
  require 0 <= from <= to, every index in from..to { not is_set(dense.packed, index) }
  require dense.is_played_below(from, direction, start, trail)
  claim dense.is_played_below(to, direction, start, trail)
  claim count_below(dense.packed, to) == count_below(dense.packed, from)
}

proof fn packed_play_steps<T: Owned + Copy>(
  dense: Dense<T>,
  index: Size,
  direction: Direction,
  start: Trail<T>,
  trail: Trail<T>,
) {
  spec at = count_below(dense.packed, index)
  spec change = Change { index, before: dense.values[at].before, after: dense.values[at].after }

  require is_set(dense.packed, index), dense.is_played_below(index, direction, start, trail)

  claim at < dense.values.size and count_below(dense.packed, index + 1) == at + 1
  claim dense.is_played_below(index + 1, direction, start, trail.then(change, direction))

  bitmap.ranks_differ(dense.packed, index)
}

// A visitor that has been given the packed changes below `end` gets the next one after them.
pub proof fn packed_item_is_next<T: Owned + Copy>(
  dense: Dense<T>,
  end: Int,
  index: Size,
  direction: Direction,
  start: Trail<T>,
  trail: Trail<T>,
) {
  require every other: Int { start.at(other) is none }
  require dense.is_played_below(end, direction, start, trail)
  require dense.is_played_below(index, direction, start, trail), dense.packed_at(index) is not none
  claim end <= index and every other in end..index { dense.packed_at(other) is none }
}

pub proof fn size_is_within<T: Owned + Copy>(dense: Dense<T>, item_count: Size) {
  require every index: Int {
    if dense.at(index) is not none { index < item_count }
  }

  claim dense.size <= item_count

  if item_count < dense.room() {
    bitmap.count_across_gap(dense.changed, item_count, dense.room())
  }
}
