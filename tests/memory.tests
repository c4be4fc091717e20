// How much memory the store's calls ask for.

import random
import sim
import tasks
import versions { Store, Version }

import ./helpers { set_run, tour }

// This is far more than a text's own overhead, so copies of it can be counted by their bytes.
const large = 100_000

// Makes a new version in place of `plan`, which joins their differences.
fn advance(edit store: Store<Text>, edit plan: Version, edits: [(Int, Text)]) {
  next = store.set_many(plan, edits)
  store.release(replace(edit plan, next))
}

// Sets each batch of items in turn. Just before the batch at `moment`, it sets the last item, which
// no batch touches, to `note`.
fn bytes_to_plan(size: Size, batches: [List<Int>], moment: Int, note: Str) -> Int {
  var store = Store<Text>.new(List.filled(size, ""), budget: 0)
  var plan = store.set_many(store.original(), [])
  sim.bytes_allocated(() => {
    for at, batch in batches {
      if at == moment { advance(edit store, edit plan, [(size - 1, note)]) }
      advance(edit store, edit plan, batch.map(index => (index, copy "a")))
    }
  })
}

fn copies_of_large_item(size: Size, batches: [List<Int>], moment: Int) -> Int {
  with_large = bytes_to_plan(size, batches, moment, "x".repeat(large))
  (with_large - bytes_to_plan(size, batches, moment, "")) / large
}

test "one large item isn't copied for each small one that's set after it" {
  batches = List.filled_by(4000, index => List.filled(1, index))
  expect copies_of_large_item(100_000, batches, 0) <= 8
}

test "one large item isn't copied at each release, when long and short edits take turns" {
  batches = List.filled_by(400, turn => List.filled_by([16, 1][turn % 2], n => (turn + n) % 100))
  expect copies_of_large_item(100_000, batches, 0) <= 8
}

// These sizes and lengths take a plan's difference through each of its forms. An item is copied a
// few times to set it, and again whenever it's in the smaller of two differences that are joined.
test "an item that's set once is only copied a few times, whenever that is" (seed: Int) {
  var rng = random.new(seed)
  size = [300, 3000, 10_000][rng.below(3)]
  used = [60, 100, size - 1][rng.below(3)]
  lengths = List.filled_by(2, _ => [1, 2, 8, 16, 40][rng.below(5)])
  batches =
    List.filled_by(120, turn => List.filled_by(lengths[turn % 2], _ => Int(rng.below(used))))
  for moment in [0, rng.below(batches.size)] {
    expect copies_of_large_item(size, batches, moment) <= 16
  }
}

// Reads plans in a few places, several at each visit. None of them changes the last item, which is
// `note`, but the history before them may set it again and again, and a copy may be left back
// there.
fn bytes_to_read(seed: Int, budget: Size, note: Str) -> Int {
  var rng = random.new(seed)
  size = [30, 100, 400][rng.below(3)]
  var store = Store<Text>.new(List.filled(size - 1, copy "") + [copy note], budget)
  var tip = store.original()
  for _ in 0..[0, 60][rng.below(2)] { tip = store.set(tip, size - 1, note) }

  // This puts the original too far back for its copy ever to be the nearest to a plan.
  for _ in 0..12 { tip = set_run(edit store, tip, 0, 30, "a") }
  _ = tour(edit store, [store.original(), tip], rounds: rng.below(6))

  var places = List<List<Version>>()
  for _ in 0..rng.between(1, 3) {
    var hub = tip
    for _ in 0..rng.below(10) { hub = set_run(edit store, hub, 0, 30, "a") }
    places.push(
      List.filled_by(rng.between(2, 6), _ => set_run(edit store, hub, 0, rng.below(30), "a"))
    )
  }

  sim.bytes_allocated(() => {
    for visit in 0..30 {
      plans = places[visit % places.size]
      for turn in 0..rng.below(20) { _ = store.get(plans[turn % plans.size], 0) }
    }
  })
}

test "reads copy an untouched large item just once for each extra copy" (seed: Int) {
  budget = seed.floor_mod(5)
  with_large = bytes_to_read(seed, budget, "x".repeat(large))
  expect (with_large - bytes_to_read(seed, budget, "")) / large <= budget
}

test "listing conflicts copies no item that only our side changed" {
  var store = Store<Text>.new(List.filled(100, ""))
  theirs = set_run(edit store, store.original(), 0, each(1, 50), "a")
  edits = List.filled_by(each(1, 16, 40), at => (99 - at, "x".repeat(large)))
  ours = store.set_many(store.original(), edits)
  if each(false, true) { _ = store.get(theirs, 0) }
  expect sim.bytes_allocated(() => { _ = store.conflicts(ours, theirs) }) < large
}

// This is room for 200 large items.
const tight = tasks.Limits { memory: 200 * large }

test "a large item's old values are collected, in a plan that has changed many others" {
  kept = tasks.isolated(tight, () => {
    var store = Store<Text>.new(List.filled(100_000, ""), budget: 0)
    var plan = set_run(edit store, store.original(), 0, 4000, "a")
    for _ in 0..1000 { advance(edit store, edit plan, [(0, "x".repeat(large))]) }
    store.get(plan, 0).size
  })

  expect kept == large
}

test "values that no version can read are dropped, whatever form the plan's difference has" {
  changed = each(0, 10, 1000, 4000, 20_000)
  index = each(0, 49_999)
  kept = tasks.isolated(tight, () => {
    var store = Store<Text>.new(List.filled(50_000, ""), budget: 0)
    var plan = set_run(edit store, store.original(), 0, changed, "")
    for turn in 0..1000 {
      others = List.filled_by(turn % 3, n => (1 + turn + n, copy ""))
      advance(edit store, edit plan, others + [(index, "x".repeat(large))])
    }

    store.get(plan, index).size
  })

  expect kept == large
}

test "the first view of a new version never has to move the others" {
  var store = Store<Int>.new([0]), plan = store.original()
  for n in 0..5000 {
    plan = store.set(plan, 0, n)
    expect sim.bytes_allocated(() => { _ = store.view(plan, items => items[0]) }) == 0
  }
}

// A new version's 16 changes take 384 bytes.
test "no read of the front asks for more memory as the store grows" (seed: Int) {
  var store = Store.new(List.filled(1000, 0)), rng = random.new(seed)
  var held: List<Version> = [store.original()]
  for _ in 0..300 {
    at = rng.below(held.size)
    match rng.below(4) {
      0 if held.size > 1 => store.release(held.swap_remove(at))
      1 => _ = store.get(held[at], 0)
      else => {
        edits = List.filled_by(rng.below(20), n => (Int(rng.below(store.size)), n))
        held.push(store.set_many(held[at], edits))
      }
    }

    // A view writes a new version's edits, so it's often left out.
    front = held.first_where(version => store.is_at_front(version)) else continue
    expect sim.bytes_allocated(() => { _ = store.get(front, 0) }) == 0
    if rng.below(2) == 0 {
      expect sim.bytes_allocated(() => { _ = store.view(front, items => items[0]) }) <= 512
    }
  }
}

// Each store holds 40 large items at one time, so keeping even five of them would pass the limit.
test "starting afresh frees the large items of old versions, wherever the front was" {
  front = each(0, 20, 40)
  kept = tasks.isolated(tight, () => {
    var stores = List<Store<Text>>()
    for _ in 0..40 {
      var store = Store<Text>.new(List.filled(40, "small"))
      var chain: List<Version> = [store.original()]
      for index in 0..40 {
        chain.push(store.set(chain[index], index, "x".repeat(large)))
      }

      _ = store.get(chain[front], 0)
      _ = store.start_afresh(chain[0])
      stores.push(store)
    }

    stores.sum(store => store.version_count)
  })

  expect kept == 40
}

// Makes a store of `large` bytes, and jumps to and fro between its original and a distant version.
fn store_after_trips(trips: Int) -> Store<Int> {
  var store = Store.new(List.filled(large / 8, 0))
  far = set_run(edit store, store.original(), 0, store.size, 1)
  _ = tour(edit store, [store.original(), far], rounds: trips)
  store
}

// There's room for 30 stores' items, but not for as many extra copies, or for their old slots.
test "starting afresh frees the slots and the extra copies" {
  kept = tasks.isolated(tasks.Limits { memory: 55 * large }, () => {
    var stores = List<Store<Int>>()
    for _ in 0..30 {
      var store = store_after_trips(2), plan = store.original()
      for n in 0..2000 { plan = store.set(plan, n, n) }
      expect store.usage().real_copies == 2
      _ = store.start_afresh(plan)
      stores.push(store)
    }

    stores.sum(store => store.version_count)
  })

  expect kept == 30
}

test "starting afresh doesn't copy the items, even where a read would" {
  var reader = store_after_trips(1), store = store_after_trips(1)
  expect sim.bytes_allocated(() => { _ = reader.get(reader.original(), 0) }) >= large
  expect sim.bytes_allocated(() => { _ = store.start_afresh(store.original()) }) <= 512
}
