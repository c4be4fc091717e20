// Checks that reads of nearby plans take about as long after a look back along a long history as
// they do without one.

import random { Rng }
import versions { Store, Version }

import ./harness { check, check_times }

const allowed_ratio = 5
const tries = 5
const retries = 20

const plan_count = 20

// The history is a chain of `length` versions after the original. `looks` has the positions in it
// that are read before the plans are made from its end.
type Load { item_count: Size, length: Int, budget: Size, looks: List<Int>, reads: Int }

fn Load.time(self, looks: [Int]) -> Duration {
  var store = Store.new(List.filled(@item_count, 0), @budget)
  var history: List<Version> = [store.original()]
  for step in 1..=@length {
    history.push(store.set(history[step - 1], step % @item_count, step))
  }

  for at in looks { _ = store.get(history[at], 0) }
  plans = List.filled_by(plan_count, plan => {
    store.set_many(history[@length], List.filled_by(20, index => (index, plan)))
  })

  var total = 0
  start = Clock.monotonic()
  for turn in 0..@reads { total += store.get(plans[turn % plan_count], 0) }
  elapsed = Clock.monotonic() - start
  check(2 * total == (plan_count - 1) * @reads, "each plan reads its own item")
  elapsed
}

fn Load.check(self) {
  rule = "looks at {@looks} of {@length} versions don't slow reads down, with a budget of {@budget}"
  check_times(rule, allowed_ratio, tries, () => @time([]), () => @time(@looks), retries)
}

fn check_two_looks(item_count: Size, length: Int, budget: Size) {
  Load { item_count, length, budget, looks: [0, length, 0, length], reads: 100_000 }.check()
}

// The looks may leave several copies far off, and idle for long. Even a short run of reads mustn't
// have to pay for those.
fn Load.draw(edit rng: Rng) -> Load {
  length = rng.between(1000, 200_000)
  looks = List.filled_by(rng.between(3, 12), _ => length * rng.below(5) / 4)
  Load {
    item_count: rng.between(20, 1000),
    length,
    budget: rng.below(7),
    looks,
    reads: [500, 5000, 20_000][rng.below(3)],
  }
}

fn main() {
  var rng = random.new(1)
  for _ in 0..40 { Load.draw(edit rng).check() }

  check_two_looks(100, 200_000, budget: 4)
  check_two_looks(100, 200_000, budget: 2)
  for budget in [1, 4, 16] { check_two_looks(1000, 1_000_000, budget) }
}
