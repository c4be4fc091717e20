// Times the store on an array of a million numbers.

import random
import versions { Store, Version }

import ./timing { time }

const item_count = 1_000_000

fn new_store(budget: Size = 1) -> Store<Int> {
  Store.new(List.filled_by(item_count, index => index), budget)
}

// Spreads consecutive numbers over the array, so that the cache doesn't flatter the times.
fn scattered(n: Int) -> Int { n * 7919 % item_count }

fn grow_branch(edit store: Store<Int>, length: Int, mark: Int) -> Version {
  var tip = store.original()
  for n in 0..length { tip = store.set(tip, scattered(n), mark) }
  tip
}

fn time_one_line_of_work() {
  var store = new_store()
  var tip = store.original()
  time("make a version, and keep it", 1_000_000, n => {
    tip = store.set(tip, scattered(n), n)
    1
  })

  time("read the front", 50_000_000, n => store.get(tip, n % item_count))
  time("make a version, and release it", 5_000_000, n => {
    store.release(store.set(tip, scattered(n), n))
    1
  })

  time("make a version, and release its parent", 5_000_000, n => {
    next = store.set(tip, scattered(n), n)
    store.release(tip)
    tip = next
    1
  })
}

fn time_jumps(budget: Size) {
  var store = new_store(budget)
  tips = [grow_branch(edit store, 5000, -1), grow_branch(edit store, 5000, -2)]
  time("jump 10,000 changes, budget {budget}", 10_000, n => store.get(tips[n % 2], 0))
}

fn time_comparing() {
  var store = new_store()
  (left, right) = (grow_branch(edit store, 5000, -1), grow_branch(edit store, 5000, -2))
  time("compare across 10,000 changes", 500, _ => store.compare(left, right).size)
}

// No few copies can cover reads like these, so this shows what looking for the nearest one costs.
fn time_random_reads(budget: Size) {
  var store = new_store(budget), rng = random.new(1)
  var held: List<Version> = [store.original()]
  for n in 0..10_000 {
    base = held[held.size - 1 - rng.below(min(held.size, 100))]
    held.push(store.set(base, scattered(n), n))
  }

  time("read any of 10,000 versions, budget {budget}", 200_000, n => {
    store.get(held[rng.below(held.size)], scattered(n % 10_000))
  })
}

fn time_plain_copies() {
  items = List.filled_by(item_count, index => index)
  var kept = List<List<Int>>()
  time("copy the whole array instead", 50, n => {
    kept.push(items)
    kept[n][scattered(n)]
  })
}

fn main() {
  time_one_line_of_work()
  time_plain_copies()
  time_comparing()
  for budget in [0, 1] { time_jumps(budget) }
  for budget in [0, 1, 8] { time_random_reads(budget) }
}
