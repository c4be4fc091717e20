// Examples of merging one version into another.

import versions { Conflict, ConflictAt, Store, Version }

fn merged<T: Owned + Copy + Equal>(
  edit store: Store<T>,
  ours: Version,
  theirs: Version,
  base: Version? = none,
) -> List<T> {
  version = store.merge(ours, theirs, base)
  expect store.is_at_front(version)
  store.to_list(version)
}

test "the base is where two branches forked, even if that's been released" {
  var store = Store.new(List.filled(6, 0))
  original = store.original()
  fork = store.set_many(original, [(0, 1), (1, 1)])
  a = store.set_many(fork, [(0, 2), (3, 7)])
  b = store.set_many(fork, [(1, 0), (2, 5), (3, 7)])
  store.release(fork)
  expect store.conflicts(a, b).is_empty() and store.conflicts(b, a).is_empty()
  expect store.conflicts(a, b, base: original)
    == [Conflict { index: 0, base: 0, ours: 2, theirs: 1 }]
  expect merged(edit store, a, b) == [2, 0, 5, 7, 0, 0]
  expect merged(edit store, b, a) == [2, 0, 5, 7, 0, 0]
  expect store.get(fork, 0) fails :released

  store.release(original)
  expect merged(edit store, a, b) == [2, 0, 5, 7, 0, 0]
  expect store.get(fork, 0) fails :released
  expect store.merge(a, b, base: fork) fails versions.Error.released
}

// Returns two versions that conflict at 1 and 3. The second is at the front, and its edits are
// tried both written and not.
fn conflicting_pair(edit store: Store<Int>) -> (Version, Version) {
  a = store.set_many(store.original(), [(1, 25), (3, 41)])
  b = store.set_many(store.original(), [(3, 44), (1, 18), (0, 11)])
  if each(false, true) { _ = store.to_list(b) }
  (a, b)
}

test "conflicts are listed in order of index, with all three values" {
  var store = Store<Int>.new([10, 20, 30, 40])
  (a, b) = conflicting_pair(edit store)
  usage = store.usage()
  expect store.conflicts(a, b) == [
    Conflict { index: 1, base: 20, ours: 25, theirs: 18 },
    Conflict { index: 3, base: 40, ours: 41, theirs: 44 },
  ]

  expect store.is_at_front(b) and store.usage() == usage
}

type Undecided { index: Int }

test "a merge that fails changes nothing, and a function can settle its conflicts" {
  var store = Store<Int>.new([10, 20, 30, 40])
  (a, b) = conflicting_pair(edit store)
  figures = (store.usage(), store.change_count())
  expect store.merge(a, b) fails ConflictAt { index: 1 }
  expect store.merge_with(a, b, conflict => {
    if conflict.index == 3 { fail Undecided { index: 3 } }
    conflict.ours
  }) fails Undecided { index: 3 }

  expect store.is_at_front(b) and store.version_count == 3
  expect (store.usage(), store.change_count()) == figures

  var asked = List<Int>()
  both = store.merge_with(a, b, conflict => {
    asked.push(conflict.index)
    conflict.ours + conflict.theirs - conflict.base
  })

  expect asked == [1, 3] and store.is_at_front(both) and store.version_count == 4
  expect store.to_list(both) == [11, 23, 30, 45]
}

test "an item that was changed back hasn't changed, and every merge makes a new version" {
  var store = Store<Int>.new([1, 2, 3])
  original = store.original()
  a = store.set(original, 0, 9)
  c = store.set(a, 0, 1)
  b = store.set(original, 0, 5)
  if each(false, true) { store.release(a) }

  var handles = Set.of([original, a, b, c])
  for (ours, theirs) in [(c, b), (b, c), (original, b), (b, original), (b, b)] {
    version = store.merge(ours, theirs)
    expect store.to_list(version) == [5, 2, 3]
    handles.add(version)
  }

  expect handles.size == 9
}

test "a named base allows a second merge from one branch, or undoes an old step" {
  var store = Store<Int>.new([0, 0, 0])
  original = store.original()
  a = store.set(original, 0, 1)
  b = store.set(original, 1, 2)
  first = store.merge(a, b)
  expect store.to_list(first) == [1, 2, 0]

  c = store.set_many(b, [(1, 3), (2, 4)])
  expect store.conflicts(first, c) == [Conflict { index: 1, base: 0, ours: 2, theirs: 3 }]
  expect store.conflicts(first, c, base: b).is_empty()
  second = store.merge(first, c, base: b)
  expect store.to_list(second) == [1, 3, 4]
  expect merged(edit store, second, original, base: a) == [0, 3, 4]
}

test "the handles are checked first: ours, theirs and then the base" {
  var store = Store<Int>.new([0], id: 1)
  foreign = Store<Int>.new([0], id: 2).original()
  gone = store.set(store.original(), 0, 1)
  store.release(gone)
  held = store.set(store.original(), 0, 2)
  expect_refused(edit store, gone, foreign, none, :released)
  expect_refused(edit store, foreign, gone, none, :other_store)
  expect_refused(edit store, held, gone, foreign, :released)
  expect_refused(edit store, held, foreign, gone, :other_store)
  expect_refused(edit store, held, held, gone, :released)
  expect_refused(edit store, held, held, foreign, :other_store)
  expect store.is_at_front(held)
}

fn expect_refused(
  edit store: Store<Int>,
  ours: Version,
  theirs: Version,
  base: Version?,
  error: versions.Error,
) {
  usage = store.usage()
  var calls = 0
  expect store.conflicts(ours, theirs, base) fails error
  expect store.merge(ours, theirs, base) fails versions.Error(error)
  expect store.merge_with(ours, theirs, _ => {
    calls += 1
    0
  }, base) fails error

  expect calls == 0 and store.usage() == usage
}

test "a NaN that a side left alone isn't a change" {
  nan = 0.0 / 0.0
  var store = Store<F64>.new([nan, nan, 1.0, nan])
  a = store.set(store.original(), 0, 2.0)
  b = store.set_many(store.original(), [(1, 3.0), (2, nan)])
  expect store.conflicts(a, b).is_empty()
  items = merged(edit store, a, b)
  expect items[..2] == [2.0, 3.0] and items[2].is_nan() and items[3].is_nan()
}

test "our zero is kept when theirs only differs in its sign" {
  var store = Store<F64>.new([0.0, 1.0])
  a = store.set(store.original(), 1, 0.0)
  b = store.set_many(store.original(), [(0, -0.0), (1, -0.0)])
  expect merged(edit store, a, b).all(item => item.bits() == 0)
  expect merged(edit store, b, a).all(item => item.bits() == 1 << 63)
}

test "a NaN that both sides set is a conflict, unless they're the base" {
  var store = Store<F64>.new([1.0])
  a = store.set(store.original(), 0, 0.0 / 0.0)
  b = store.set(store.original(), 0, 0.0 / 0.0)
  expect store.conflicts(a, b).size == 1
  expect store.conflicts(b, b, base: store.original()).size == 1
  expect store.conflicts(a, a).is_empty() and store.conflicts(b, b).is_empty()
}

test "a change that the items' equality doesn't see is neither listed nor merged" {
  var store = Store<Map<Text, Int>>.new([Map.of_pairs([("Ann", 1), ("Bo", 2)])])
  original = store.original()
  b = store.set(original, 0, Map.of_pairs([("Bo", 2), ("Ann", 1)]))
  expect store.get(b, 0).keys() == ["Bo", "Ann"]
  expect store.compare(original, b).is_empty() and store.conflicts(original, b).is_empty()
  expect merged(edit store, original, b)[0].keys() == ["Ann", "Bo"]
}

test "a NaN that one merge took conflicts in the next, even with the base named" {
  var store = Store<F64>.new([0.0, 0.0])
  b = store.set(store.original(), 0, 0.0 / 0.0)
  first = store.merge(store.original(), b)
  c = store.set(b, 0, 5.0)
  found = store.conflicts(first, c, base: b)
  expect found.map(conflict => (conflict.index, conflict.theirs)) == [(0, 5.0)]
  expect found[0].base.is_nan() and found[0].ours.is_nan()
}

test "an empty optional that one merge took doesn't conflict in the next" {
  var store = Store<F64?>.new([0.0, 0.0])
  b = store.set(store.original(), 0, none)
  first = store.merge(store.original(), b)
  c = store.set(b, 0, 5.0)
  expect store.conflicts(first, c, base: b).is_empty()
  expect merged(edit store, first, c, base: b) == [5.0, 0.0]

  // From the fork, our side has emptied the item, which is a change like any other.
  expect store.conflicts(first, c)
    == [Conflict<F64?> { index: 0, base: 0.0, ours: none, theirs: 5.0 }]
}

test "a second merge misses their undo, unless the base is named" {
  var store = Store<Int>.new([0, 0])
  a = store.set(store.original(), 0, 1)
  b = store.set(store.original(), 1, 2)
  first = store.merge(a, b)
  c = store.set(b, 1, 0)
  expect store.conflicts(first, c).is_empty()
  expect merged(edit store, first, c) == [1, 2]
  expect merged(edit store, first, c, base: b) == [1, 0]
}

test "the newest version can be the base, whether or not its edits have been written" {
  var store = Store<Int>.new([0, 0, 0])
  a = store.set(store.original(), 0, 1)
  b = store.set(store.original(), 1, 2)
  newest = store.set_many(store.original(), [(0, 5), (2, 7)])
  if each(false, true) { _ = store.view(newest, items => items.size) }

  expect store.conflicts(a, b, base: newest) == [Conflict { index: 0, base: 5, ours: 1, theirs: 0 }]
  both = store.merge_with(a, b, found => found.base + found.ours + found.theirs, base: newest)
  expect store.to_list(both) == [6, 2, 0]
}
