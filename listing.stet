// Joins lists of changes, in which no item comes twice.

part proofs/listing

import ./change { Change, Side, Values, are_distinct, extended, net }

// Longer lists than this aren't joined as lists, since `Difference.find` has to read all of one to
// find an item.
pub const largest = 256

// A hash table has this many more bits than its list's size does. So it's mostly empty, and a
// search nearly always ends where it starts.
const spare_bits = 4
const most_bits: Int = u64(largest).bit_width() + spare_bits

pub fn join_one<T: Owned + Copy>(edit changes: List<Change<T>>, take other: Change<T>, side: Side) {
  proved require are_distinct(changes)
  claim never panics
  claim are_distinct(changes)
  claim every index: Int {
    identical(net(changes, index), extended(net(old changes, index), other.at(index), side))
  }

  at = changes.find_where(change => change.index == other.index) else return changes.push(other)
  extend_at(edit changes, at, other, side)
}

// Adds `others` to a list, by way of a hash table of their positions.
pub fn join<T: Owned + Copy>(
  edit changes: List<Change<T>>,
  take others: List<Change<T>>,
  side: Side,
) {
  proved require are_distinct(changes) and are_distinct(others) and others.size <= largest
  claim never panics
  claim are_distinct(changes)
  claim every index: Int {
    identical(net(changes, index), joined_lists(old changes, others, index, side))
  }

  positions = Positions.of(others)

  // A change that's in both lists is completed in `others`, and taken out of this one.
  for at in reverse 0..changes.size {
    invariant every done in at..changes.size { not positions.indexes.has(changes[done].index) }
    invariant every index: Int {
      identical(
        joined_lists(changes, others, index, side),
        joined_lists(old changes, old others, index, side),
      )
    }

    position = positions.find(others, changes[at].index) else continue
    shared = take_out(edit changes, at)
    extend_at(edit others, position, shared, if side is :earlier { :later } else { :earlier })
  }

  proof disjoint_lists_join(changes, others, side)
  changes.append(others)
}

// Adds another change to the same item, on one side of the one that's listed.
inline fn extend_at<T: Owned + Copy>(
  edit changes: [Change<T>],
  at: Int,
  take other: Change<T>,
  side: Side,
) {
  proved require are_distinct(changes)
    and 0 <= at < changes.size
    and changes[at].index == other.index
  claim every k in 0..changes.size { changes[k].index == (old changes)[k].index }
  claim every index: Int {
    identical(net(changes, index), extended(net(old changes, index), other.at(index), side))
  }

  if side is :earlier { changes[at].before = other.before } else { changes[at].after = other.after }
  proof one_is_replaced(old changes, changes, at)
}

inline fn take_out<T: Owned + Copy>(edit changes: List<Change<T>>, at: Int) -> Change<T> {
  proved require are_distinct(changes) and 0 <= at < changes.size
  claim identical(result, (old changes)[at]) and is_swap_removed(old changes, changes, at)
  claim are_distinct(changes) and identical(net(old changes, result.index), result.at(result.index))
  claim every index: Int {
    identical(
      net(changes, index),
      if index == result.index { none } else { net(old changes, index) },
    )
  }

  removed = changes.swap_remove(at)
  proof one_is_removed(old changes, changes, at)
  removed
}

// Where each item comes in a list of changes. A bucket has a position plus one, or 0 if it's empty.
type Positions {
  buckets: List<u16>,
  bits: Int,
  // The index of the item at each position, and the bucket that it ended up in.
  indexes: ProofOnly<List<Size>>,
  homes: ProofOnly<List<Int>>,
}
  claim spare_bits <= @bits <= most_bits
    and @buckets.size == 1 << @bits
    and @homes.size == @indexes.size
  claim every entry in @buckets { entry <= @indexes.size }
  // There's always an empty bucket, at which a search stops.
  claim @buckets.count(entry => entry != 0) <= @indexes.size < @buckets.size
  claim every at, index in @indexes { is_found(@buckets, hash(index, @bits), @homes[at], at) }

inline fn Positions.of<T: Owned + Copy>(changes: [Change<T>]) -> Positions {
  proved require changes.size <= largest
  claim never panics
  claim result.are_of(changes)

  bits = u64(changes.size).bit_width() + spare_bits
  var positions = Positions {
    buckets: List.filled(1 << bits, u16(0)),
    bits,
    indexes: proof_only([]),
    homes: proof_only([]),
  }

  for at, change in changes { positions.push(change.index, at) }

  positions
}

inline fn Positions.push(edit self, index: Size, at: Int) {
  proved require at == @indexes.size < largest and at + 1 < @buckets.size
  claim never panics
  claim @indexes == old @indexes + [index]

  var bucket = hash(index, @bits)
  while @buckets[bucket] != 0 {
    invariant 0 <= bucket < @buckets.size and is_full_between(@buckets, hash(index, @bits), bucket)
    decreases @steps_to_empty(bucket)

    bucket = @after(bucket)
  }

  @buckets[bucket] = u16(at + 1)
  @indexes = proof_only(@indexes + [index])
  @homes = proof_only(@homes + [bucket])
}

inline fn Positions.find<T: Owned + Copy>(self, changes: [Change<T>], index: Size) -> Int? {
  proved require @are_of(changes)
  claim never panics
  claim if result is some(at) {
    0 <= at < changes.size and changes[at].index == index
  } else {
    not @indexes.has(index)
  }

  var bucket = hash(index, @bits)
  while @buckets[bucket] != 0 {
    invariant every at, other in @indexes {
      if other == index { is_found(@buckets, bucket, @homes[at], at) }
    }

    decreases @steps_to_empty(bucket)

    at = @buckets[bucket] - 1
    if changes[at].index == index { return at }
    bucket = @after(bucket)
  }

  none
}

inline fn Positions.after(self, bucket: Int) -> Int {
  proved require 0 <= bucket < @buckets.size
  claim result == if bucket + 1 == @buckets.size { 0 } else { bucket + 1 }

  (bucket + 1) & (@buckets.size - 1)
}

fn hash(index: Size, bits: Int) -> Int {
  require spare_bits <= bits <= most_bits
  claim never panics
  claim 0 <= result < 1 << bits

  Int((u64(index) *% 0x9e37_79b9_7f4a_7c15) >> (64 - bits))
}

// The claims above are written in terms of these definitions, which are never compiled.

// What two lists do to an item, if `others` lies on that side of `changes`.
pub spec fn joined_lists<T: Owned + Copy>(
  changes: [Change<T>],
  others: [Change<T>],
  index: Int,
  side: Side,
) -> Values<T>? {
  extended(net(changes, index), net(others, index), side)
}

spec fn Positions.are_of<T: Owned + Copy>(self, changes: [Change<T>]) -> Bool {
  @indexes.size == changes.size
    and every at in 0..changes.size { @indexes[at] == changes[at].index }
}

// How far it is round the circle from a bucket to the table's first empty one.
spec fn Positions.steps_to_empty(self, bucket: Int) -> Int {
  empty = @buckets.find_where(entry => entry == 0) else 0
  if bucket <= empty { empty - bucket } else { empty + @buckets.size - bucket }
}

// Whether a search from `start` gets as far as `home`, and finds that position there.
spec fn is_found(buckets: [u16], start: Int, home: Int, at: Int) -> Bool {
  0 <= home < buckets.size and buckets[home] == at + 1 and is_full_between(buckets, start, home)
}

// The buckets go round in a circle.
spec fn is_full_between(buckets: [u16], start: Int, end: Int) -> Bool {
  every bucket in 0..buckets.size {
    is_between = if start <= end { start <= bucket < end } else { bucket >= start or bucket < end }
    if is_between { buckets[bucket] != 0 }
  }
}

spec fn is_swap_removed<T: Owned + Copy>(before: [Change<T>], after: [Change<T>], at: Int) -> Bool {
  0 <= at < before.size and after.size == before.size - 1 and every k in 0..after.size {
    identical(after[k], before[if k == at { after.size } else { k }])
  }
}
