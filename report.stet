// Collects a comparison's results, an item at a time and in order of index.

import ./change { Change, Snapshot }

pub type Report<T: Owned + Copy + Equal, R: Owned> {
  // What the caller made of each of the `changes`.
  results: List<R> = [],
  pub readonly changes: ProofOnly<List<Change<T>>> = proof_only([]),
  // The items of the two versions, and how many of them have been dealt with.
  pub readonly first: ProofOnly<Snapshot<T>>,
  pub readonly last: ProofOnly<Snapshot<T>>,
  pub readonly end: ProofOnly<Int> = proof_only(0),
}

pub inline fn Report.new(
  first: ProofOnly<Snapshot<T>>,
  last: ProofOnly<Snapshot<T>>,
) -> Report<T, R> {
  Report { first, last }
}

pub inline fn Report.reserve(edit self, count: Size) { @results.reserve(count) }

// Lists an item, unless it has ended up with its old value.
pub inline fn Report.add(edit self, index: Size, before: T, after: T, make: fn(Size, T, T) -> R) {
  claim @end == index + 1
  claim if (old self).is_right(make) and (old self).is_next(index, before, after) {
    @is_right(make)
  }

  if before != after {
    @results.push(make(index, before, after))
    @changes = proof_only(@changes + [Change { index, before, after }])
  }

  @end = proof_only(index + 1)
}

pub inline fn Report.finish(
  take self,
  _make: fn(Size, T, T) -> R,
  edit changes: ProofOnly<List<Change<T>>>,
) -> List<R> {
  proved require @is_right(_make) and @are_same_below(@first.items.size)
  claim are_differences(changes, @first.items, @last.items)
    and are_made_from(result, changes, _make)

  changes = @changes
  @results
}

// The claims above are written in terms of these definitions, which are never compiled.

// Whether these are exactly the items that differ between two lists, once each and in order.
pub spec fn are_differences<T: Owned + Copy + Equal>(
  changes: [Change<T>],
  first: [T],
  last: [T],
) -> Bool {
  are_differences_below(first.size, changes, first, last)
}

spec fn are_differences_below<T: Owned + Copy + Equal>(
  end: Int,
  changes: [Change<T>],
  first: [T],
  last: [T],
) -> Bool {
  0 <= end <= first.size
    and first.size == last.size
    and (every change in changes {
      change.index < end
        and identical(change.before, first[change.index])
        and identical(change.after, last[change.index])
        and change.before != change.after
    })
    and (every index in 0..end {
      // A NaN is unequal even to itself, so it takes both tests to say that an item has changed.
      if first[index] != last[index] and not identical(first[index], last[index]) {
        any change in changes { change.index == index }
      }
    })
    and every at in 1..changes.size { changes[at - 1].index < changes[at].index }
}

pub spec fn are_made_from<T: Owned + Copy, R: Owned>(
  results: [R],
  changes: [Change<T>],
  make: fn(Size, T, T) -> R,
) -> Bool {
  results.size == changes.size and every at, change in changes {
    identical(results[at], make(change.index, change.before, change.after))
  }
}

pub spec fn Report.is_right(self, make: fn(Size, T, T) -> R) -> Bool {
  opaque

  are_differences_below(@end, @changes, @first.items, @last.items)
    and are_made_from(@results, @changes, make)
}

// Whether an item has these values, and none that differs would be skipped to get to it.
pub spec fn Report.is_next(self, index: Int, before: T, after: T) -> Bool {
  @end <= index
    and @are_same_below(index)
    and identical(@first.items.get(index), before)
    and identical(@last.items.get(index), after)
}

pub spec fn Report.are_same_below(self, limit: Int) -> Bool {
  every index in @end..limit { identical(@first.items.get(index), @last.items.get(index)) }
}
