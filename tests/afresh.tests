// Examples of starting afresh from one version.

import versions { Change, Store, Usage, Version }

import ./helpers { set_run }

fn expect_as_new(edit store: Store<Int>, original: Version, items: [Int], budget: Size = 1) {
  expect store.original() == original and store.is_at_front(original)
  expect store.version_count == 1 and store.change_count() == 0
  expect store.usage()
    == Usage { versions_kept: 1, budget, real_copies: 1, copies_made: 0, distance_moved: 0 }
  expect store.to_list(original) == items
}

test "the new original has the named version's items, and is the only version" {
  var store = Store<Int>.new([1, 2, 3])
  first = store.original()
  a = store.set(first, 0, 9)
  b = store.set(first, 1, 8)
  fresh = store.start_afresh(a)
  expect_as_new(edit store, fresh, [9, 2, 3])
  for version in [first, a, b] { expect store.get(version, 0) fails :released }
}

test "a store starts afresh from a version that was never read, and again from a merge" {
  var store = Store<Int>.new([0, 0, 0])
  fresh = store.start_afresh(store.set(store.original(), 0, 1))
  c = store.set(fresh, 1, 2)
  d = store.set(fresh, 2, 3)
  expect store.compare(fresh, c) == [Change { index: 1, before: 0, after: 2 }]
  merged = store.merge(c, d)
  if each(false, true) { expect store.to_list(merged) == [1, 2, 3] }
  again = store.start_afresh(merged)
  expect_as_new(edit store, again, [1, 2, 3])
}

test "a released handle or another store's is refused, and nothing changes" {
  var store = Store<Int>.new([5, 6], id: 1)
  first = store.original()
  held = store.set(first, 0, 7)
  released = store.set(held, 1, 8)
  store.release(released)
  expect store.to_list(first) == [5, 6]
  foreign = Store<Int>.new([5, 6], id: 2).original()

  figures = (store.usage(), store.change_count())
  expect store.start_afresh(released) fails :released
  expect store.start_afresh(foreign) fails :other_store
  expect store.original() == first and store.is_at_front(first) and store.version_count == 2
  expect (store.usage(), store.change_count()) == figures

  fresh = store.start_afresh(held)
  expect_as_new(edit store, fresh, [7, 6])
  expect store.start_afresh(foreign) fails :other_store
}

test "no old handle comes back to life, however often the same slots are used" {
  var store = Store<Int>.new([0]), stale = Set<Version>()
  count = each(0..=3)
  for round in 0..4 {
    var held: List<Version> = [store.original()]
    for n in 0..count { held.push(store.set(held[n], 0, n)) }
    expect held.all(version => not stale.has(version))
    _ = store.start_afresh(held[round % held.size])
    stale.extend(held)
    for version in stale {
      expect not store.has(version) and not store.is_at_front(version)
      expect store.release(version) fails :released
      expect store.start_afresh(version) fails :released
    }
  }
}

test "a store with no items, whose original was released, has one again" {
  var store = Store<Int>.new([], budget: 0)
  twin = store.set_many(store.original(), [])
  store.release(store.original())
  fresh = store.start_afresh(twin)
  expect_as_new(edit store, fresh, [], budget: 0)

  store.release(fresh)
  expect store.usage().real_copies == 0
  expect store.start_afresh(store.original()) fails :released
}

// Makes two distant versions, and reads them in turn. Returns the first, and the store's figures
// after each call.
fn jump_between_halves(edit store: Store<Int>) -> (Version, List<(Usage, Int, Int)>) {
  var halves = List<Version>(), figures = List<(Usage, Int, Int)>()
  for call in 0..22 {
    if call < 2 {
      halves.push(set_run(edit store, store.original(), 500 * call, 500 * (call + 1), call + 1))
    } else {
      expect store.get(halves[call % 2], 999) == 2 * (call % 2)
    }

    figures.push((store.usage(), store.version_count, store.change_count()))
  }

  (halves[0], figures)
}

test "the extra copies go, and are spent again just as a new store's would be" {
  var store = Store.new(List.filled(1000, 0), budget: 1)
  store.set_budget(2)
  (a, _) = jump_between_halves(edit store)
  expect store.usage().real_copies > 1

  items = List.filled(500, 1) + List.filled(500, 0)
  fresh = store.start_afresh(a)
  expect_as_new(edit store, fresh, items, budget: 2)
  var new_store = Store.new(items, budget: 2)
  expect jump_between_halves(edit store).1 == jump_between_halves(edit new_store).1
}
