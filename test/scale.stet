// Holds 20,000 versions of a million items, which as plain copies would take 160 GB. Then runs a
// long search on as many items.

import random
import versions { Change, Store, Version }

import ./harness { check }

const item_count = 1_000_000
const branch_length = 10_000

// The version at position n has `mark` in its first n + 1 items, and 0 in the rest.
fn grow_branch(edit store: Store<Int>, mark: Int) -> List<Version> {
  var branch = List<Version>()
  for index in 0..branch_length {
    branch.push(store.set(branch.last() else store.original(), index, mark))
  }

  branch
}

fn check_long_branches() {
  var store = Store.new(List.filled(item_count, 0))
  left = grow_branch(edit store, 1)
  right = grow_branch(edit store, 2)

  // These take some 2 ms, and would take many seconds if each one looked at every version or item.
  start = Clock.monotonic()
  var total = 0
  for index in 0..item_count { total += store.get(right[branch_length - 1], index) }
  check(total == 2 * branch_length, "the front reads back")
  check(Clock.monotonic() - start < 2s, "the front is read in constant time")

  for n in reverse 0..branch_length {
    check(store.get(left[n], n) == 1 and store.get(left[n], n + 1) == 0, "left reads back")
    check(store.get(right[n], n) == 2 and store.get(right[n], n + 1) == 0, "right reads back")
  }

  // A single copy would have crossed 200 million changes.
  check(store.usage().distance_moved < 2 * item_count, "a second copy ends the jumping")
  check(store.usage().copies_made == 1, "one copy is enough")

  last = branch_length - 1
  for n in 0..last {
    store.release(left[n])
    store.release(right[last - 1 - n])
  }

  check(store.usage().versions_kept == 3, "released versions are collected")
  check(store.compare(left[last], right[last]).size == branch_length, "the tips still differ")
  check(store.view(right[last], items => items.sum()) == 2 * branch_length, "a tip is intact")
  check(store.view(store.original(), items => items.sum()) == 0, "the original is intact")
}

// Two lines of plans take turns, until each differs from the original in a fifth of its items.
fn check_local_search() {
  var store = Store.new(List.filled(item_count, 0)), rng = random.new(1)
  var plans = List.filled_by(2, _ => store.set_many(store.original(), []))
  var expected = List.filled(2, List.filled(item_count, 0))
  for attempt in 0..400_000 {
    line = attempt / 1000 % 2
    edits = List.filled_by(rng.between(1, 8), _ => (Int(rng.below(item_count)), Int(rng.below(3))))
    version = store.set_many(plans[line], edits)
    if rng.below(4) == 0 {
      store.release(replace(edit plans[line], version))
      for (index, value) in edits { expected[line][index] = value }
    } else {
      store.release(version)
    }
  }

  changes = store.compare(plans[0], plans[1])
  differing =
    List.filled_by(item_count, index => index).filter(at => expected[0][at] != expected[1][at])
  check(changes.map(change => Int(change.index)) == differing, "the items that differ are listed")
  for Change { index, before, after } in changes {
    check(before == expected[0][index] and after == expected[1][index], "their values are right")
  }

  for line, plan in plans {
    check(store.to_list(plan) == expected[line], "a plan reads back")
  }

  check(store.view(store.original(), items => items.sum()) == 0, "the original is intact")
}

fn main() {
  check_long_branches()
  check_local_search()
}
