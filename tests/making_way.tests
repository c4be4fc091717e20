// Which copy makes way once the budget is spent, and which ones stay.

import random { Rng }
import versions { Store, Usage, Version }

import ./helpers { set_run, tour }

test "small jumps leave the copy that saves large ones, until the work goes elsewhere" {
  var store = Store.new(List.filled(10_000, 0), budget: 1)
  p = store.original()
  q = set_run(edit store, p, 0, 17, 1)
  r = set_run(edit store, p, 0, 10_000, 2)
  s = set_run(edit store, r, 0, 17, 3)
  for _ in 0..1000 {
    for (version, item) in [(p, 0), (q, 1), (p, 0), (q, 1), (r, 2), (s, 3), (r, 2), (s, 3)] {
      expect store.get(version, 0) == item and store.usage().real_copies <= 2
    }
  }

  moved = store.usage().distance_moved
  expect moved < 1_000_000

  t = set_run(edit store, r, 0, 10_000, 4)
  for _ in 0..1000 { expect store.get(r, 0) == 2 and store.get(t, 0) == 4 }
  expect store.usage().distance_moved - moved < 200_000 and store.usage().real_copies == 2
}

// Runs two beam searches in turn, and returns how far that moved the copies.
fn search_two_beams(budget: Size) -> Int {
  var store = Store.new(List.filled(10_000, 0), budget), rng = random.new(1)
  distant = set_run(edit store, store.original(), 5000, 10_000, 2)
  var beams: List<List<Version>> = [[store.original()], [distant]]
  for round in 0..10_000 {
    edit plans = beams[round % 2]
    var children = List<Version>()
    for plan in plans {
      for _ in 0..4 {
        children.push(store.set_many(plan, List.filled_by(4, _ => (Int(rng.below(10_000)), round))))
      }
    }

    for plan in plans { store.release(plan) }
    while children.size > 10 {
      store.release(children.swap_remove(rng.below(children.size)))
    }

    plans = children
  }

  store.usage().distance_moved
}

test "two beam searches that take turns keep a copy each" {
  set_time_limit(120s)
  expect 3 * search_two_beams(1) <= search_two_beams(0)
}

// Versions that are a few dozen changes apart, in the order that a visit reads them.
type Place = List<Version>

// Each place is from 500 to 2,000 changes from the original.
fn draw_place(edit store: Store<Int>, edit rng: Rng) -> Place {
  hub = set_run(edit store, store.original(), 0, rng.between(500, 2000), 1)
  nearby = List.filled_by(rng.between(1, 3), _ => set_run(edit store, hub, 0, rng.below(30), 2))
  List.filled_by(rng.between(1, 5), _ => nearby[rng.below(nearby.size)])
}

// With more than three places, the rest of a tour can cost as much as a copy saves, and then that
// copy may rightly make way.
test "a copy for each place ends the jumps between them, wherever the work goes" (seed: Int) {
  var rng = random.new(seed)
  count = rng.between(2, 3)
  var store = Store.new(List.filled(rng.between(2000, 5000), 0), budget: count - 1)
  var places = List.filled_by(count, _ => draw_place(edit store, edit rng))
  for _ in 0..3 {
    _ = tour(edit store, places.join([]), rounds: 60)

    // It's at least 1,000 changes from one place to another.
    expect tour(edit store, places.join([]), rounds: 60).farthest < 1000
    for _ in 0..rng.between(1, count) {
      places[rng.below(count)] = draw_place(edit store, edit rng)
    }
  }
}

test "small jumps take no copy that's in use, however many places there are" (seed: Int) {
  var rng = random.new(seed)
  count = rng.between(2, 7)
  var store = Store.new(List.filled(rng.between(2000, 5000), 0), budget: count - 1)
  places = List.filled_by(count, _ => draw_place(edit store, edit rng))

  // Each place gets its copy before the small jumps begin.
  _ = tour(edit store, places.map(place => place[0]), rounds: 20)
  expect tour(edit store, places.join([]), rounds: 60).farthest < 1000
}

test "a larger budget is spent without waiting for a copy to make way" {
  var store = Store.new(List.filled(20, 0), budget: 1), far = store.original()
  for mark in 0..500 { far = set_run(edit store, far, 0, 20, mark) }
  near = set_run(edit store, store.original(), 0, 20, 1)
  _ = tour(edit store, [far, near], rounds: 3)
  _ = tour(edit store, [store.original(), near], rounds: each(150, 400))
  expect store.usage().copies_made == 1

  store.set_budget(2)
  _ = tour(edit store, [store.original(), near])
  expect tour(edit store, [store.original(), near, far]).farthest == 0
}

// Makes three plans far from the original, and leaves a copy at each.
fn crowd_a_distant_place(edit store: Store<Int>) -> Place {
  var far = store.original()
  for mark in 0..100 { far = set_run(edit store, far, 0, 100, mark) }
  crowded = List.filled_by(3, mark => set_run(edit store, far, 0, 10, mark))
  _ = tour(edit store, crowded, rounds: 20)
  expect tour(edit store, crowded).farthest == 0
  crowded
}

test "copies that were left side by side are all fetched, once the jumps have paid for it" {
  var store = Store.new(List.filled(100, 0), budget: 2)
  _ = crowd_a_distant_place(edit store)
  busy = List.filled_by(3, mark => set_run(edit store, store.original(), 0, 50, mark))
  made = store.usage().copies_made

  // They're 10,060 changes away, and a tour crosses 300.
  _ = tour(edit store, busy, rounds: 30)
  expect store.usage().copies_made == made
  _ = tour(edit store, busy, rounds: 200)
  expect tour(edit store, busy).farthest == 0
}

test "a distant copy that only saves small jumps is fetched for large ones, though it's in use" {
  var store = Store.new(List.filled(100, 0), budget: 2)
  crowded = crowd_a_distant_place(edit store)
  busy = List.filled_by(2, mark => set_run(edit store, store.original(), 0, 100, mark))
  _ = tour(edit store, crowded + busy, rounds: 150)
  expect tour(edit store, crowded + busy).farthest == 20
}

test "with more plans than copies, the extra copy is fetched again and again" {
  var store = Store.new(List.filled(100, 0), budget: 1)
  plans = List.filled_by(20, plan => set_run(edit store, store.original(), 0, 20, plan))
  made = Usage { versions_kept: 21, budget: 1, real_copies: 2, copies_made: 3, distance_moved: 780 }
  expect store.usage() == made

  for turn in 0..3000 { expect store.get(plans[turn % 20], 0) == turn % 20 }
  expect store.usage() == Usage { ..made, copies_made: 1003, distance_moved: 120_780 }
}
