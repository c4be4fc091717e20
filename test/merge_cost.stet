// Checks that a merge's time depends on the changes, and not on the number of items. Both sizes are
// timed here, in turn, so the check doesn't depend on how fast the machine is.

import versions { Store }

const allowed_ratio = 5

// A busy machine can only slow a try down, so the best one counts.
const tries = 5

fn check(is_true: Bool, rule: Str) {
  if not is_true { panic("expected that {rule}") }
}

// Forks a plan and merges its branches, 100,000 times over.
fn time_rounds(item_count: Size) -> Duration {
  var store = Store.new(List.filled(item_count, 0), budget: 0), plan = store.original()
  start = Clock.monotonic()
  for round in 1..=100_000 {
    ours = store.set(plan, round % 500, round)
    theirs = store.set(plan, 500 + round % 500, round)
    store.release(plan)
    plan = store.merge(ours, theirs)
    store.release(ours)
    store.release(theirs)
  }

  elapsed = Clock.monotonic() - start
  check(store.view(plan, items => items.sum()) == 99_750_500, "every change is merged")
  check(store.usage().versions_kept == 1 and store.change_count() == 0, "both sides are collected")
  elapsed
}

// Ours changes the first two thirds of the items, and theirs the last two thirds.
fn check_large_merge(third: Size) {
  var store = Store.new(List.filled(3 * third, 0))
  ours = store.set_many(store.original(), List.filled_by(2 * third, index => (index, 1)))
  theirs = store.set_many(store.original(), List.filled_by(2 * third, index => (third + index, 2)))
  store.release(store.original())
  check(store.conflicts(ours, theirs).size == third, "the middle third conflicts")

  both = store.merge_with(ours, theirs, conflict => conflict.ours + conflict.theirs)
  expected = List.filled(third, 1) + List.filled(third, 3) + List.filled(third, 2)
  check(store.to_list(both) == expected, "a large merge reads back")
}

fn main() {
  var small = 1h, large = 1h
  for _ in 0..tries {
    small = min(small, time_rounds(1000))
    large = min(large, time_rounds(1_000_000))
  }

  Console.print("{small} for a thousand items, and {large} for a million")
  check(large <= small * allowed_ratio, "a merge's time doesn't depend on the number of items")
  check_large_merge(400_000)
}
