// Times tiny and unusual loads, which tuning for the planners could make slower.

import random { Rng }
import versions { Store, Version }

import ../timing { time }

fn time_tiny() {
  time("make a store of 3 items, and use it once", 1_000_000, n => {
    var store = Store<Int>.new([1, 2, 3])
    next = store.set(store.original(), 1, n)
    store.get(next, 1) + store.get(store.original(), 1)
  })

  var store = Store<Int>.new([1, 2, 3])
  (left, right) = (store.set(store.original(), 0, 5), store.set(store.original(), 1, 6))
  _ = store.get(left, 0)
  time("compare two neighbors", 2_000_000, _ => store.compare(left, right).size)
  time("switch between them", 5_000_000, n => store.get(if n % 2 == 0 { left } else { right }, 0))
}

// Each version replaces the last, and sets `edit_count` of the first `used` items.
fn time_replacing(size: Int, used: Int, edit_count: Int) {
  var store = Store.new(List.filled(size, 0)), rng = random.new(1)
  var tip = store.set(store.original(), 0, 1)
  time("set {edit_count} of {used} in {size}, and replace", 2_000_000 / edit_count, n => {
    next = store.set_many(tip, List.filled_by(edit_count, _ => (Int(rng.below(used)), n)))
    store.release(replace(edit tip, next))
    1
  })
}

fn time_views() {
  var store = Store.new(List.filled(1000, 0))
  time("set, view and release", 5_000_000, n => {
    next = store.set_many(store.original(), [(n % 1000, n), (7, n)])
    item = store.view(next, items => items[7])
    store.release(next)
    item
  })
}

fn time_texts() {
  var store = Store<Text>.new(List.filled(10_000, "")), rng = random.new(1)
  var tip = store.set(store.original(), 0, "")
  time("set a text, and replace", 1_000_000, n => {
    next = store.set(tip, rng.below(store.size), "a text with memory of its own, {n}")
    store.release(replace(edit tip, next))
    1
  })

  time("compare 10,000 texts", 200, _ => store.compare(store.original(), tip).size)
}

fn time_long_chain(used: Int) {
  var store = Store.new(List.filled(1_000_000, 0)), rng = random.new(1)
  var chain: List<Version> = [store.original()]
  for n in 0..500_000 { chain.push(store.set(chain[n], rng.below(used), n)) }
  time(
    "compare across 500,000 sets of {used}",
    5,
    _ => store.compare(chain[0], chain[500_000]).size,
  )
  time("release those from the last to the first", 499_999, n => {
    store.release(chain[499_999 - n])
    1
  })

  time("switch across what's left, without a copy", 20, n => {
    store.set_budget(0)
    store.get(chain[n % 2 * 500_000], 0)
  })
}

fn main() {
  time_tiny()
  time_replacing(10, 10, 1)
  for used in [60, 1000] { time_replacing(1_000_000, used, 1) }
  for edit_count in [8, 100] { time_replacing(1_000_000, 400, edit_count) }
  time_replacing(1_000_000, 1_000_000, 50_000)
  time_views()
  time_texts()
  for used in [10, 1_000_000] { time_long_chain(used) }
}
