// Stores with different ids refuse each other's handles.

import versions { Store, Version }
import versions/tables { Cell, NoSuchCell, Table }

test "a store doesn't take another's handle for its own" {
  var first = Store<Int>.new([1, 2, 3], id: 1), second = Store<Int>.new([7, 8, 9], id: 2)
  a = first.set(first.original(), 0, 10)
  b = second.set(second.original(), 0, 70)

  // A new version is looked up differently once its edits have been written.
  if each(false, true) { _ = second.to_list(b) }
  expect_refused(edit second, a, b)
  expect_refused(edit second, first.original(), b)
  expect second.has(b) and second.is_at_front(b) and second.version_count == 2
  expect second.to_list(b) == [70, 8, 9]
}

fn expect_refused(edit store: Store<Int>, foreign: Version, own: Version) {
  usage = store.usage()
  expect not store.has(foreign) and not store.is_at_front(foreign)
  for index in [0, 99] {
    expect store.get(foreign, index) fails :other_store
    expect store.set(foreign, index, 5) fails :other_store
    for count in [0, 1, 17] {
      expect store.set_many(foreign, List.filled(count, (index, 5))) fails :other_store
    }
  }

  var was_called = false
  expect store.view(foreign, _ => { was_called = true }) fails :other_store
  expect store.to_list(foreign) fails :other_store
  expect store.compare(foreign, own) fails :other_store
  expect store.compare(own, foreign) fails :other_store
  expect store.compare(foreign, foreign) fails :other_store
  expect store.release(foreign) fails :other_store
  expect not was_called and store.usage() == usage
}

test "two stores' handles are different keys, and only its own store calls one released" {
  var first = Store<Int>.new([1, 2, 3], id: 1), second = Store<Int>.new([7, 8, 9], id: 2)
  a = first.set(first.original(), 0, 10)
  b = second.set(second.original(), 0, 70)
  expect Map.of([a, b, first.original(), second.original()], version => (version, 0)).size == 4

  first.release(a)
  expect first.get(a, 0) fails :released
  expect_refused(edit second, a, b)
  expect first.compare(a, b) fails :released
  expect first.compare(b, a) fails :other_store
}

test "any Int can be an id" {
  var stores =
    [1, -1, 1 << 32, Int.min_value(), Int.max_value()].map(id => { Store<Int>.new([id], 1, id) })

  stores.push(Store<Int>.new([0]))
  originals = stores.map(store => store.original())
  for at, item in [1, -1, 1 << 32, Int.min_value(), Int.max_value(), 0] {
    expect stores[at].get(originals[at], 0) == item
    for other, foreign in originals {
      if other != at { expect_refused(edit stores[at], foreign, originals[at]) }
    }
  }
}

test "the id is 0 unless one is given" {
  original = Store<Int>.new([1], id: 0).original()
  expect Store<Int>.new([1]).original() == original
  expect Table<Int>.new(1, 1, _ => 1).original() == original
}

test "a table checks the cell, and then whose handle it is" {
  foreign = Table<Int>.new(2, 2, _ => 1, id: 1).original()
  var grid = Table<Int>.new(2, 2, _ => 2, 1, 2)
  (inside, outside) = (Cell { row: 0, column: 0 }, Cell { row: 2, column: 0 })
  expect grid.get(foreign, outside) fails NoSuchCell { cell: outside }
  expect grid.set(foreign, outside, 0) fails NoSuchCell { cell: outside }
  expect grid.set_many(foreign, [(inside, 0), (outside, 0)]) fails NoSuchCell { cell: outside }

  expect grid.get(foreign, inside) fails versions.Error.other_store
  expect grid.set(foreign, inside, 0) fails versions.Error.other_store
  expect grid.set_many(foreign, [(inside, 0)]) fails versions.Error.other_store
  expect grid.view(foreign, cells => cells.size) fails :other_store
  expect grid.compare(grid.original(), foreign) fails :other_store
  expect grid.release(foreign) fails :other_store
  expect not grid.has(foreign) and grid.get(grid.original(), inside) == 2
}

test "with no ids, starting afresh from another store's handle releases the wrong versions" {
  var p = Store<Int>.new([1, 2, 3]), q = Store<Int>.new([7, 8, 9])
  best = q.set(q.original(), 0, 70)
  fresh = q.start_afresh(p.original())
  expect fresh == q.original() and q.to_list(fresh) == [7, 8, 9]
  expect q.get(best, 0) fails :released
  expect p.to_list(p.original()) == [1, 2, 3]
}
