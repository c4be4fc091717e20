// Examples of merging one version into another.

import versions { Conflict, Store, Version }

test "the base is where two branches forked, even if that's been released" {
  var store = Store.new(List.filled(6, 0))
  original = store.original()
  fork = store.set_many(original, [(0, 1), (1, 1)])
  a = store.set_many(fork, [(0, 2), (3, 7)])
  b = store.set_many(fork, [(1, 0), (2, 5), (3, 7)])
  store.release(fork)
  expect store.conflicts(a, b).is_empty() and store.conflicts(b, a).is_empty()
  expect store.conflicts(a, b, base: original)
    == [Conflict { index: 0, base: 0, ours: 2, theirs: 1 }]
  expect store.get(fork, 0) fails :released
}

// Returns two versions that conflict at 1 and 3. The second is at the front, and its edits are
// tried both written and not.
fn conflicting_pair(edit store: Store<Int>) -> (Version, Version) {
  a = store.set_many(store.original(), [(1, 25), (3, 41)])
  b = store.set_many(store.original(), [(3, 44), (1, 18), (0, 11)])
  if each(false, true) { _ = store.to_list(b) }
  (a, b)
}

test "conflicts are listed in order of index, with all three values" {
  var store = Store<Int>.new([10, 20, 30, 40])
  (a, b) = conflicting_pair(edit store)
  usage = store.usage()
  expect store.conflicts(a, b) == [
    Conflict { index: 1, base: 20, ours: 25, theirs: 18 },
    Conflict { index: 3, base: 40, ours: 41, theirs: 44 },
  ]

  expect store.is_at_front(b) and store.usage() == usage
}

test "a NaN that both sides set is a conflict, unless they're the base" {
  var store = Store<F64>.new([1.0])
  a = store.set(store.original(), 0, 0.0 / 0.0)
  b = store.set(store.original(), 0, 0.0 / 0.0)
  expect store.conflicts(a, b).size == 1
  expect store.conflicts(b, b, base: store.original()).size == 1
  expect store.conflicts(a, a).is_empty() and store.conflicts(b, b).is_empty()
}
