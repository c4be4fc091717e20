part of dense

// Whether the items from `placed` on have been moved to their places among the changed ones, and
// the rest are where they were.
spec fn is_spread_from<T: Owned + Copy>(
  placed: Int,
  values: [Values<T>],
  original: [Values<T>],
  packed: [u64],
  changed: [u64],
) -> Bool {
  opaque

  0 <= placed <= 64 * changed.size
    and values.size == bitmap.count(changed)
    and original.size == bitmap.count(packed)
    and (every at in 0..count_below(packed, placed) { identical(values.get(at), original.get(at)) })
    and every index in placed..64 * changed.size {
      identical(entry(values, packed, changed, index), entry(original, packed, packed, index))
    }
}

spec fn has_no_gap(packed: [u64], changed: [u64], start: Int, end: Int) -> Bool {
  every index in start..end {
    if is_set(changed, index) { is_set(packed, index) }
  }
}

// Whether `index` is the last item below `end` that's only logged.
spec fn is_last_gap(index: Int, end: Int, packed: [u64], changed: [u64]) -> Bool {
  index < end
    and is_set(changed, index)
    and not is_set(packed, index)
    and has_no_gap(packed, changed, index + 1, end)
}

proof fn gap_has_room<T: Owned + Copy>(
  index: Int,
  placed: Int,
  values: [Values<T>],
  original: [Values<T>],
  packed: [u64],
  changed: [u64],
) {
  require is_part_of(packed, changed), is_last_gap(index, placed, packed, changed)
  require is_spread_from(placed, values, original, packed, changed)
  claim count_below(packed, index)
    <= count_below(changed, index)
    < count_below(changed, placed)
    <= values.size
  claim count_below(changed, placed) - count_below(packed, placed)
    == count_below(changed, index) - count_below(packed, index) + 1

  unfold is_spread_from(placed, values, original, packed, changed)
  bitmap.extra_bits_grow(changed, packed, 0, index)
  bitmap.counts_keep_pace(changed, packed, index + 1, placed)
  bitmap.count_grows(changed, index, placed)
  bitmap.count_grows(changed, placed, 64 * changed.size)
}

proof fn gap_is_opened<T: Owned + Copy>(
  index: Int,
  placed: Int,
  before: [Values<T>],
  after: [Values<T>],
  original: [Values<T>],
  packed: [u64],
  changed: [u64],
) {
  spec end = count_below(changed, placed)

  require is_part_of(packed, changed), is_last_gap(index, placed, packed, changed)
  require is_spread_from(placed, before, original, packed, changed)
  require is_shifted(
    before,
    after,
    count_below(changed, index) + 1,
    end,
    end - count_below(packed, placed),
  )

  claim is_spread_from(index, after, original, packed, changed)

  unfold is_spread_from(placed, before, original, packed, changed)
  gap_has_room(index, placed, before, original, packed, changed)
  bitmap.count_grows(packed, index, placed)
  prove every at in 0..count_below(packed, index) { identical(after.get(at), original.get(at)) }
  prove every other in placed..64 * changed.size {
    identical(entry(after, packed, changed, other), entry(original, packed, packed, other))
  } by {
    bitmap.count_grows(changed, placed, other)
  }

  prove every other in index + 1..placed {
    identical(entry(after, packed, changed, other), entry(original, packed, packed, other))
  } by {
    bitmap.counts_keep_pace(changed, packed, other, placed)
    bitmap.count_grows(changed, index, other)
    bitmap.count_grows(packed, other, placed)
    at = count_below(packed, other)
    if is_set(packed, other) { prove identical(before.get(at), original.get(at)) }
  }
}

proof fn gaps_are_open<T: Owned + Copy>(
  placed: Int,
  values: [Values<T>],
  original: [Values<T>],
  packed: [u64],
  changed: [u64],
) {
  require is_part_of(packed, changed), has_no_gap(packed, changed, 0, placed)
  require is_spread_from(placed, values, original, packed, changed)
  claim every index: Int {
    identical(entry(values, packed, changed, index), entry(original, packed, packed, index))
  } by {
    unfold is_spread_from(placed, values, original, packed, changed)
    if 0 <= index < placed {
      bitmap.counts_keep_pace(changed, packed, 0, index)
      bitmap.count_grows(packed, index, placed)
    }
  }
}

proof fn packed_items_have_values<T: Owned + Copy>(dense: Dense<T>) {
  require dense.is_valid()
  claim every index: Int {
    is_set(dense.packed, index) == (dense.packed_at(index) is not none)
  } by {
    unfold dense.is_valid()
    if is_set(dense.packed, index) { bitmap.ranks_differ(dense.packed, index) }
  }
}

proof fn parts_are_changed<T: Owned + Copy>(dense: Dense<T>) {
  require dense.is_valid()
  claim dense.values.size == bitmap.count(dense.packed)
    and dense.size == bitmap.count(dense.changed)
  claim is_part_of(dense.packed, dense.changed)
  claim every index: Int {
    if is_set(dense.changed, index) { index < dense.item_count }
  }

  claim every change in dense.earlier { is_set(dense.changed, change.index) } by {
    prove dense.at(change.index) is not none
  }

  claim every change in dense.later { is_set(dense.changed, change.index) } by {
    prove dense.at(change.index) is not none
  }

  unfold dense.is_valid()
  packed_items_have_values(dense)
  prove every index: Int {
    if is_set(dense.packed, index) { dense.at(index) is not none }
  }
}

proof fn packing_is_done<T: Owned + Copy>(was: Dense<T>, now: Dense<T>) {
  require was.is_valid(), now.earlier.size == 0, now.later.size == 0
  require now.item_count == was.item_count,
    now.changed == was.changed,
    now.size == was.size,
    now.values.size == was.size
  require is_part_of(now.packed, now.changed)
  require every index: Int {
    identical(entry(now.values, now.packed, now.changed, index), was.at(index))
  }

  claim now.is_valid() and every index: Int { identical(now.at(index), was.at(index)) }

  unfold was.is_valid()
  prove every index: Int { is_set(now.packed, index) == is_set(now.changed, index) } by {
    prove identical(entry(now.values, now.packed, now.changed, index), was.at(index))
  }

  bitmap.counts_keep_pace(now.packed, now.changed, 0, 64 * now.changed.size)
  prove every index: Int { identical(now.at(index), was.at(index)) } by {
    prove identical(entry(now.values, now.packed, now.changed, index), was.at(index))
    if is_set(now.packed, index) { bitmap.counts_keep_pace(now.packed, now.changed, 0, index) }
  }
}
