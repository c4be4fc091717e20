test "each branch keeps its own items" {
  var store = Store<Text>.new(["a", "b", "c"])
  base = store.original()
  left = store.set(base, 0, "left")
  right = store.set(base, 2, "right")
  deeper = store.set(left, 0, "deeper")
  expect store.to_list(right) == ["a", "b", "right"]
  expect store.to_list(deeper) == ["deeper", "b", "c"]
  expect store.to_list(base) == ["a", "b", "c"]
  expect store.get(left, 0) == "left"
}

test "the last of two edits to one index wins" {
  var store = Store<Int>.new([1, 2, 3])
  next = store.set_many(store.original(), [(0, 7), (2, 8), (0, 9)])
  expect store.to_list(next) == [9, 2, 8]
  expect store.to_list(store.original()) == [1, 2, 3]
}

test "an index outside the array is rejected" {
  var store = Store<Int>.new([1, 2, 3])
  base = store.original()
  index = each(-1, 3, Int.min_value(), Int.max_value())
  expect store.get(base, index) fails :out_of_range(index)
  expect store.set(base, index, 0) fails :out_of_range(index)
  expect store.set_many(base, [(0, 0), (index, 0)]) fails :out_of_range(index)
  expect store.to_list(base) == [1, 2, 3]
}

test "an array can be empty" {
  var store = Store<Int>.new([])
  next = store.set_many(store.original(), [])
  expect store.to_list(next).is_empty()
  expect store.get(next, 0) fails :out_of_range(0)
}

test "a long chain can be walked from end to end" {
  var store = Store<Int>.new([0])
  var latest = store.original()
  for n in 1..=50_000 { latest = store.set(latest, 0, n) }
  expect store.get(store.original(), 0) == 0
  expect store.get(latest, 0) == 50_000
}

test "a released handle is rejected after its slot has been reused" {
  var store = Store<Int>.new([1])
  stale = store.set(store.original(), 0, 2)
  store.release(stale)
  fresh = store.set(store.original(), 0, 3)
  expect fresh.slot == stale.slot

  expect not store.has(stale)
  expect store.get(stale, 0) fails :released
  expect store.to_list(stale) fails :released
  expect store.set(stale, 0, 4) fails :released
  expect store.set_many(stale, []) fails :released
  expect store.compare(stale, fresh) fails :released
  expect store.compare(fresh, stale) fails :released
  expect store.release(stale) fails :released
  expect store.get(fresh, 0) == 3
}

test "a chain of released versions shrinks to one change for each item" {
  var store = Store<Int>.new([0, 0, 0])
  var latest = store.set(store.original(), 0, 0)
  for n in 1..=3000 {
    next = store.set(latest, n % 3, n)
    store.release(latest)
    latest = next
    expect latest.slot < 3
  }

  expect store.version_count == 2 and store.change_count() == 3
  expect store.to_list(store.original()) == [0, 0, 0]
  expect store.to_list(latest) == [3000, 2998, 2999]
}

test "a released fork is collected once it has only one branch" {
  var store = Store<Int>.new([0, 0])
  left = store.set(store.original(), 0, 1)
  right = store.set(store.original(), 1, 2)
  store.release(store.original())
  expect store.change_count() == 2
  store.release(right)
  expect store.change_count() == 0
  expect store.to_list(left) == [1, 0]
}

test "a comparison leaves out items that were changed back, or changed alike" {
  var store = Store<Text>.new(["a", "b", "c", "d"])
  detour = store.set_many(store.original(), [(3, "left"), (1, "x"), (2, "same")])
  left = store.set(detour, 1, "b")
  right = store.set_many(store.original(), [(2, "same"), (0, "right")])
  expect store.compare(left, right) == [
    Change { index: 0, before: "a", after: "right" },
    Change { index: 3, before: "left", after: "d" },
  ]

  expect store.compare(left, left).is_empty()
}

test "the tree has fewer than two nodes for each version that's held" (steps: List<(Bool, u8)>) {
  var store = Store<Int>.new([0])
  var held: List<Version> = [store.original()]
  for (is_release, pick) in steps {
    at = Int(pick) % held.size
    if is_release and held.size > 1 {
      store.release(held.remove(at))
    } else {
      held.push(store.set(held[at], 0, 1))
    }

    expect store.usage().versions_kept < 2 * held.size
  }
}

test "floats read back exactly, and a NaN that was left alone isn't a difference" {
  var store = Store<F64>.new([0.0, 0.0 / 0.0])
  negative = store.set(store.original(), 0, -0.0)
  expect store.get(store.original(), 0).bits() == 0
  expect store.get(negative, 0).bits() == 1 << 63
  expect store.compare(store.original(), negative).is_empty()
}

test "a new version reads, compares and reports the same before it has a node as after" {
  var store = Store.new(List.filled(3000, 0))
  base = store.original()

  // The first three of these share a mark.
  next = store.set_many(base, [(5, 1), (1029, 2), (5, 3), (6, 0)])
  if each(false, true) { _ = store.to_list(next) }

  expect [5, 1029, 2053, 6].map(index => store.get(next, index)) == [3, 2, 0, 0]
  expect store.compare(base, next).map(change => change.after) == [3, 2]
  expect store.compare(next, base).map(change => change.before) == [3, 2]
  expect store.compare(next, next).is_empty()
  expect store.is_at_front(next) and store.change_count() == 3
  expect store.usage().versions_kept == 2 and store.usage().distance_moved == 3

  store.release(next)
  expect store.is_at_front(base) and not store.has(next) and store.get(base, 5) == 0
  expect store.usage().versions_kept == 1 and store.usage().distance_moved == 6
  expect store.set(base, 5, 1) != next
}

test "a call that fails leaves the newest version as it was" {
  var store = Store<Int>.new([1, 2])
  next = store.set(store.original(), 0, 7)
  expect store.set_many(store.original(), [(1, 8), (2, 9)]) fails :out_of_range(2)
  expect store.get(next, 2) fails :out_of_range(2)
  expect store.is_at_front(next) and store.to_list(next) == [7, 2]
}

test "an error names the first bad index, and a released handle is refused before that" {
  var store = Store<Int>.new([1, 2, 3])
  var messages = List<Text>()
  _ = store.set_many(store.original(), [(0, 0), (5, 0), (-1, 0)]) catch error {
    messages.push("{error}")
  }

  expect store.version_count == 1

  gone = store.set(store.original(), 0, 9)
  store.release(gone)
  _ = store.get(gone, 5) catch error { messages.push("{error}") }
  expect messages == ["index 5 is out of range", "the version has been released"]
}

type Unreadable {}

fn refuse_to_read(_items: [Int]) -> Int { fail Unreadable {} }

test "a view whose function fails has moved the front, and changed no version" {
  var store = Store<Int>.new([1, 2, 3])
  a = store.set(store.original(), 0, 9)
  b = store.set(store.original(), 1, 8)
  expect store.view(a, refuse_to_read) fails Unreadable {}
  expect store.is_at_front(a)
  expect store.to_list(a) == [9, 2, 3] and store.to_list(b) == [1, 8, 3]
}

test "releasing the front moves it to the nearer neighbor, or to the child if they tie" {
  var store = Store<Int>.new([0, 0, 0])
  is_tie = each(false, true)
  a = store.set(store.original(), 0, 1)
  b = if is_tie { store.set(a, 1, 2) } else { store.set_many(a, [(1, 2), (2, 3)]) }
  expect store.get(a, 0) == 1
  store.release(a)
  expect store.is_at_front(if is_tie { b } else { store.original() })
  expect store.to_list(b) == [1, 2, if is_tie { 0 } else { 3 }]
}

test "an item that's changed back is still kept as a change" {
  var store = Store<Int>.new([0, 0, 0])
  a = store.set_many(store.original(), [(0, 1), (2, 1)])
  b = store.set_many(a, [(0, 0), (2, 0)])
  store.release(a)
  expect store.compare(store.original(), b).is_empty()
  expect store.usage().versions_kept == 2 and store.change_count() == 2
}
