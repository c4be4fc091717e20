// Checks that a merge's time depends on their changes, and not on ours or on the number of items.

import random { Rng }
import versions { Conflict, Store, Version }

import ./harness { check, check_times }

const tries = 5
const retries = 20

// Forks a plan and merges its branches, 100,000 times over.
fn time_rounds(item_count: Size) -> Duration {
  var store = Store.new(List.filled(item_count, 0), budget: 0), plan = store.original()
  start = Clock.monotonic()
  for round in 1..=100_000 {
    ours = store.set(plan, round % 500, round)
    theirs = store.set(plan, 500 + round % 500, round)
    store.release(plan)
    plan = store.merge(ours, theirs)
    store.release(ours)
    store.release(theirs)
  }

  elapsed = Clock.monotonic() - start
  check(store.view(plan, items => items.sum()) == 99_750_500, "every change is merged")
  check(store.usage().versions_kept == 1 and store.change_count() == 0, "both sides are collected")
  elapsed
}

// Ours changes the first two thirds of the items, and theirs the last two thirds.
fn check_large_merge(third: Size) {
  var store = Store.new(List.filled(3 * third, 0))
  ours = store.set_many(store.original(), List.filled_by(2 * third, index => (index, 1)))
  theirs = store.set_many(store.original(), List.filled_by(2 * third, index => (third + index, 2)))
  store.release(store.original())
  check(store.conflicts(ours, theirs).size == third, "the middle third conflicts")

  both = store.merge_with(ours, theirs, conflict => conflict.ours + conflict.theirs)
  expected = List.filled(third, 1) + List.filled(third, 3) + List.filled(third, 2)
  check(store.to_list(both) == expected, "a large merge reads back")
}

// Merges one branch again and again, and takes one more item each time.
fn time_following(rounds: Int) -> Duration {
  var store = Store.new(List.filled(1_000_000, 0), budget: 1)
  var ours = store.set_many(store.original(), []), base = store.set_many(store.original(), [])
  start = Clock.monotonic()
  for round in 0..rounds {
    theirs = store.set(base, round, 1)
    merged = store.merge(ours, theirs, base)
    store.release(replace(edit ours, merged))
    store.release(replace(edit base, theirs))
  }

  elapsed = Clock.monotonic() - start
  check(store.view(ours, items => items.sum()) == rounds, "every round is merged")
  check_late_conflict(edit store, ours, base, rounds)
  elapsed
}

fn check_late_conflict(edit store: Store<Int>, ours: Version, base: Version, rounds: Int) {
  a = store.set_many(ours, [(5, 7), (50_000, 9)])
  b = store.set_many(base, [(5, 8), (6, 0)])
  conflict = Conflict<Int> { index: 5, base: 1, ours: 7, theirs: 8 }
  check(store.conflicts(a, b, base) == [conflict], "just one item conflicts")

  items = store.to_list(store.merge_with(a, b, found => found.ours, base))
  check((items[5], items[6], items[50_000]) == (7, 0, 9), "both sides' changes are kept")
  check(items.sum() == rounds + 14, "no other item changes")
}

// Our side sets `batch` items at a time, and releases those steps in order or at random. That
// decides the form that its changes are kept in.
type Shape {
  item_count: Size,
  batch: Size,
  is_shuffled: Bool,
  their_count: Size,
  is_base_named: Bool,
}

fn Shape.draw(edit rng: Rng) -> Shape {
  Shape {
    item_count: [100_000, 400_000][rng.below(2)],
    batch: [1, 16, 100, 2000, 50_000][rng.below(5)],
    is_shuffled: rng.below(2) == 0,
    their_count: [1, 4, 8][rng.below(3)],
    is_base_named: rng.below(2) == 0,
  }
}

fn Shape.time_merges(self, our_count: Size) -> Duration {
  var store = Store.new(List.filled(@item_count, 0))
  theirs = store.set_many(store.original(), List.filled_by(@their_count, at => (2 * at, 1)))
  var ours = store.set_many(store.original(), []), steps = List<Version>(), rng = random.new(1)
  for edits in List.filled_by(our_count, at => (2 * at + 1, 2)).chunks(@batch) {
    steps.push(ours)
    ours = store.set_many(ours, edits)
  }

  if @is_shuffled { rng.shuffle(edit steps) }
  for step in steps { store.release(step) }

  base: Version? = if @is_base_named { store.original() } else { none }
  start = Clock.monotonic()
  for _ in 0..1000 {
    check(store.conflicts(ours, theirs, base).is_empty(), "the sides change different items")
    store.release(store.merge(ours, theirs, base))
  }

  Clock.monotonic() - start
}

fn check_ratio<E>(
  small: Size,
  large: Size,
  limit: Int,
  what: Str,
  time: readonly fn(Size) -> Duration fails E,
) fails E {
  rule = "{large} {what} take at most {limit} times as long as {small}"
  check_times(rule, limit, tries, () => time(small), () => time(large), retries)
}

fn main() {
  var rng = random.new(1)
  for _ in 0..40 {
    (shape, many) = (Shape.draw(edit rng), [1000, 4000, 8000, 50_000][rng.below(4)])
    check_ratio(
      10,
      many,
      limit: 5,
      what: "changes of ours",
      time: count => shape.time_merges(count),
    )
  }

  check_ratio(1000, 1_000_000, limit: 5, what: "items", time: count => time_rounds(count))
  check_ratio(10_000, 40_000, limit: 8, what: "rounds", time: count => time_following(count))
  check_large_merge(400_000)
}
