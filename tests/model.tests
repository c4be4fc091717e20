// Compares the store with the plain way of doing its job, which is a whole list for each version.

import random
import versions { Change, Store, Version }

const item_count = 24

type Index = Int where 0 <= it < item_count
type Budget = Int where 0 <= it <= 3

// Picks one of the handles that have been given out, counting back from the latest.
type Pick = u8

// `fill` sets every item, which makes a version distant enough for a copy to be spent on it.
type Step =
  | get(Pick, Index)
  | set(Pick, Index, u8)
  | set_many(Pick, List<(Index, u8)>)
  | compare(Pick, Pick)
  | release(Pick)
  | fill(Pick, u8)
  | set_budget(Budget)

// A handle, and what it should read, or none once it has been released.
type Expected { version: Version, items: List<u8>? }

type Trial { store: Store<u8>, model: List<Expected>, budget: Budget = 1 }

fn Trial.new() -> Trial {
  items = List.filled(item_count, u8(0))
  store = Store.new(items)
  Trial { model: [Expected { version: store.original(), items }], store }
}

fn Trial.position(self, pick: Pick) -> Int { @model.size - 1 - Int(pick) % @model.size }

fn Trial.run(edit self, step: Step) {
  match step {
    :get(pick, index) => @get(@position(pick), index)
    :set(pick, index, value) => @set(@position(pick), index, value)
    :set_many(pick, edits) => @set_many(@position(pick), edits.map(((at, to)) => (Int(at), to)))
    :compare(first, second) => @compare(@position(first), @position(second))
    :release(pick) => @release(@position(pick))
    :fill(pick, value) => @set_many(@position(pick), List.filled_by(item_count, i => (i, value)))
    :set_budget(budget) => {
      @store.set_budget(budget)
      @budget = budget
    }
  }

  expect @store.usage().real_copies <= 1 + @budget
  expect @store.version_count == @model.count(expected => expected.items is not none)
}

fn Trial.get(edit self, at: Int, index: Index) {
  Expected { version, items } = @model[at]
  if items is some(held) {
    expect @store.get(version, index) == held[index]
  } else {
    expect @store.get(version, index) fails :released
  }
}

fn Trial.set(edit self, at: Int, index: Index, value: u8) {
  base = @model[at].version
  if @model[at].items is some(held) {
    @record(@store.set(base, index, value), held, [(index, value)])
  } else {
    expect @store.set(base, index, value) fails :released
  }
}

fn Trial.set_many(edit self, at: Int, edits: [(Int, u8)]) {
  base = @model[at].version
  if @model[at].items is some(held) {
    @record(@store.set_many(base, edits), held, edits)
  } else {
    expect @store.set_many(base, edits) fails :released
  }
}

fn Trial.record(edit self, version: Version, take items: List<u8>, edits: [(Int, u8)]) {
  expect @model.all(earlier => earlier.version != version)
  for (index, value) in edits { items[index] = value }
  @model.push(Expected { version, items })
}

fn Trial.compare(self, first_at: Int, second_at: Int) {
  first = @model[first_at]
  second = @model[second_at]
  if first.items is some(before) and second.items is some(after) {
    pairs = List.filled_by(item_count, i => Change { index: i, before: before[i], after: after[i] })
    expect @store.compare(first.version, second.version)
      == pairs.filter(pair => pair.before != pair.after)
  } else {
    expect @store.compare(first.version, second.version) fails :released
  }
}

fn Trial.release(edit self, at: Int) {
  version = @model[at].version
  if @model[at].items.take() is not none { @store.release(version) }
  expect @store.release(version) fails :released
}

fn Trial.check_every_version(edit self) {
  for expected in @model {
    expect @store.has(expected.version) == (expected.items is not none)
    if expected.items is some(held) { expect @store.to_list(expected.version) == held }
  }
}

test "the store agrees with a list for each version" (steps: List<Step>) {
  var trial = Trial.new()
  for step in steps { trial.run(step) }
  trial.check_every_version()
}

// Generated lists of steps are short, so this builds the deep trees that copies are spent on.
test "a long search agrees too, and keeps only what its versions need" {
  var trial = Trial.new(), rng = random.new(each(1..=3))
  budget = each(0..=3)
  trial.run(:set_budget(budget))

  var held: List<Int> = [0]
  for _ in 0..600 {
    trial.set(held[rng.below(held.size)], rng.below(item_count), u8(rng.below(3)))
    draft = trial.model.size - 1
    edits = List.filled_by(rng.below(9), _ => (Int(rng.below(item_count)), u8(rng.below(3))))
    trial.set_many(draft, edits)
    held.extend([draft, draft + 1])
    while held.size > 12 { trial.release(held.swap_remove(rng.below(held.size))) }

    trial.get(held[rng.below(held.size)], rng.below(item_count))
    trial.compare(held[rng.below(held.size)], held[rng.below(held.size)])
    expect trial.store.usage().real_copies <= 1 + budget
    expect trial.store.change_count() <= 2 * (held.size - 1) * item_count
  }

  expect (trial.store.usage().copies_made > 0) == (budget > 0)
  trial.check_every_version()
  for at in held[1..] { trial.release(at) }
  expect trial.store.change_count() == 0
}
