// Which copy makes way once the budget is spent, and which ones stay.

import random
import versions { Store, Version }

// Makes a version in which the items from `start` up to `end` are `mark`.
fn fill(edit store: Store<Int>, base: Version, start: Int, end: Int, mark: Int) -> Version {
  store.set_many(base, List.filled_by(end - start, at => (start + at, mark)))
}

test "small jumps leave the copy that saves large ones, until the work goes elsewhere" {
  var store = Store.new(List.filled(10_000, 0), budget: 1)
  p = store.original()
  q = fill(edit store, p, 0, 17, 1)
  r = fill(edit store, p, 0, 10_000, 2)
  s = fill(edit store, r, 0, 17, 3)
  for _ in 0..1000 {
    for (version, item) in [(p, 0), (q, 1), (p, 0), (q, 1), (r, 2), (s, 3), (r, 2), (s, 3)] {
      expect store.get(version, 0) == item and store.usage().real_copies <= 2
    }
  }

  moved = store.usage().distance_moved
  expect moved < 1_000_000

  t = fill(edit store, r, 0, 10_000, 4)
  for _ in 0..1000 { expect store.get(r, 0) == 2 and store.get(t, 0) == 4 }
  expect store.usage().distance_moved - moved < 200_000 and store.usage().real_copies == 2
}

// Runs two beam searches in turn, and returns how far that moved the copies.
fn search_two_beams(budget: Size) -> Int {
  var store = Store.new(List.filled(10_000, 0), budget), rng = random.new(1)
  distant = fill(edit store, store.original(), 5000, 10_000, 2)
  var beams: List<List<Version>> = [[store.original()], [distant]]
  for round in 0..10_000 {
    edit plans = beams[round % 2]
    var children = List<Version>()
    for plan in plans {
      for _ in 0..4 {
        children.push(store.set_many(plan, List.filled_by(4, _ => (Int(rng.below(10_000)), round))))
      }
    }

    for plan in plans { store.release(plan) }
    while children.size > 10 {
      store.release(children.swap_remove(rng.below(children.size)))
    }

    plans = children
  }

  store.usage().distance_moved
}

test "two beam searches that take turns keep a copy each" {
  set_time_limit(120s)
  expect 3 * search_two_beams(1) <= search_two_beams(0)
}
