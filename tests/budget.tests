// When a store spends an extra copy, and what that saves.

import versions { Store, Version }

import ./helpers { set_run, tour }

// Makes a chain of versions from the original, and returns the last, whose first item is `mark`.
fn grow_branch(edit store: Store<Int>, length: Int, mark: Int) -> Version {
  var tip = store.original()
  for index in 0..length { tip = store.set(tip, index % store.size, mark) }
  tip
}

test "reading the frontmost version moves nothing" {
  var store = Store.new(List.filled(1000, 0), budget: 0)
  tip = grow_branch(edit store, 100, 1)
  expect store.is_at_front(tip) and not store.is_at_front(store.original())
  expect tour(edit store, [tip], 10).total == 0
}

test "jumping settles down if the budget has a copy for each place, and never exceeds it" {
  budget = each(0..=4)
  places = each(2..=4)
  var store = Store.new(List.filled(200, 0), budget), tips = List<Version>()
  for mark in 0..places { tips.push(grow_branch(edit store, 20 + 10 * mark, mark)) }
  _ = tour(edit store, tips, 20)
  expect store.usage().real_copies == min(budget + 1, places)
  expect (tour(edit store, tips).total == 0) == (budget + 1 >= places)
  for mark, tip in tips { expect store.get(tip, 0) == mark }
}

test "no copy is spent on versions that are up to 16 changes apart" {
  length = each(16, 17)
  var store = Store.new(List.filled(100, 0))
  tip = grow_branch(edit store, length, 1)
  _ = tour(edit store, [store.original(), tip], 100)
  expect store.usage().copies_made == length - 16
}

test "no copy is spent on a single trip there and back" {
  var store = Store.new(List.filled(10, 0))
  tip = grow_branch(edit store, 500, 1)
  _ = tour(edit store, [store.original(), tip])
  expect store.usage().copies_made == 0
}

test "no copy is spent until the jumps have cost as much as one" {
  var store = Store.new(List.filled(1000, 0))
  tips = [store.original(), grow_branch(edit store, 100, 1)]
  expect tour(edit store, tips, 5).total == 1000 and store.usage().copies_made == 0
  expect tour(edit store, tips, 5).total == 100 and store.usage().copies_made == 1
}

test "each of two growing branches keeps its own copy" {
  var store = Store.new(List.filled(100, 0))
  var tips = [grow_branch(edit store, 50, 1), grow_branch(edit store, 50, 2)]
  _ = tour(edit store, tips, 5)
  start = store.usage().distance_moved
  for n in 0..200 { tips[n % 2] = store.set(tips[n % 2], n % 100, n) }
  expect store.usage().distance_moved - start == 200
}

test "the nearest copy moves, even if it isn't the front" {
  var store = Store.new(List.filled(100, 0))
  near = grow_branch(edit store, 40, 1)
  far = grow_branch(edit store, 500, 2)
  _ = tour(edit store, [store.original(), far], 5)
  expect tour(edit store, [near]).total == 40
}

test "of two copies that are as near, the one that was used last moves" {
  var store = Store.new(List.filled(100, 0))
  tips = [grow_branch(edit store, 10, 1), set_run(edit store, store.original(), 0, 10, 2)]

  last = each(0, 1)
  _ = tour(edit store, [tips[1 - last], tips[last]], 10)
  expect tour(edit store, [store.original(), tips[1 - last]]).total == 10
}

test "a copy that was left at an idle version is put back to work" {
  var store = Store.new(List.filled(100, 0))
  idle = grow_branch(edit store, 1000, 1)
  busy = [grow_branch(edit store, 20, 2), grow_branch(edit store, 20, 3)]
  _ = tour(edit store, [idle, busy[0]], 5)
  made = store.usage().copies_made

  // It's 1,020 changes away, so it stays until the jumps have crossed twice that.
  expect tour(edit store, busy, 10).total == 760 and store.usage().copies_made == made
  _ = tour(edit store, busy, 50)
  expect tour(edit store, busy).total == 0 and store.usage().real_copies == 2
}

test "lowering the budget drops copies at once, but keeps the front" {
  var store = Store.new(List.filled(100, 0))
  tip = grow_branch(edit store, 100, 1)
  _ = tour(edit store, [store.original(), tip], 5)
  expect store.usage().real_copies == 2
  store.set_budget(0)
  expect store.usage().real_copies == 1 and store.is_at_front(tip)
}

test "releasing the last version drops every copy" {
  var store = Store.new(List.filled(100, 0))
  filled = set_run(edit store, store.original(), 0, 100, 1)
  _ = tour(edit store, [store.original(), filled], 5)
  store.release(store.original())
  store.release(filled)
  expect store.usage().real_copies == 0 and store.change_count() == 0
}
