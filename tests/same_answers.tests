// Runs the store and the plain one side by side, and compares all that a caller can see.

import random { Rng }
import versions { Change, Conflict, ConflictAt, Store, Version }

import ./plain { Number, PlainStore }

type Plan { version: Version, number: Number }

// Edits draw on a few `values`, so that items are often changed back.
type Pair<T: Owned + Copy + Equal> {
  store: Store<T>,
  plain: PlainStore<T>,
  values: List<T>,
  rng: Rng,
}

fn Pair.new(size: Size, take values: List<T>, budget: Size, seed: Int) -> Pair<T> {
  items = List.filled_by(size, index => values[index % values.size])
  plain = PlainStore.new(items, budget)
  Pair { store: Store.new(items, budget), plain, values, rng: random.new(seed) }
}

fn Pair.original(self) -> Plan { Plan { version: @store.original(), number: 0 } }

// This counts a NaN as the same as itself.
fn is_same<T: Equal>(a: T, b: T) -> Bool { a == b or (a != a and b != b) }

fn Pair.check(self, plan: Plan) {
  expect @store.usage() == @plain.usage()
  expect @store.change_count() == @plain.change_count()
  expect @store.is_at_front(plan.version) == @plain.is_at_front(plan.number)
}

fn Pair.attempt(edit self, base: Plan, count: Size) -> Plan {
  edits: List<(Int, T)> =
    List.filled_by(count, _ => { (@rng.below(@store.size), @values[@rng.below(@values.size)]) })

  version = match edits {
    [(index, value)] => @store.set(base.version, index, value)
    else => @store.set_many(base.version, edits)
  }

  plan = Plan { version, number: @plain.set_many(base.number, edits) }
  for (index, _) in edits.first_items(20) { @get(plan, index) }
  @get(plan, @rng.below(@store.size))
  @check(plan)
  plan
}

fn Pair.small_attempt(edit self, base: Plan) -> Plan {
  @attempt(base, if @rng.below(2) == 0 { 1 } else { @rng.between(2, 8) })
}

fn Pair.get(edit self, plan: Plan, index: Int) {
  @plain.bring_to_front(plan.number)
  expect is_same(@store.get(plan.version, index), @plain.items(plan.number)[index])
}

fn Pair.read_all(edit self, plan: Plan) {
  @plain.bring_to_front(plan.number)
  expected = @plain.items(plan.number)
  for index, item in @store.to_list(plan.version) { expect is_same(item, expected[index]) }
  @check(plan)
}

fn Pair.compare(self, before: Plan, after: Plan) {
  changes = @store.compare(before.version, after.version)
  expected = @plain.compare(before.number, after.number)
  expect changes.map(change => change.index) == expected.map(change => change.index)
  for at, Change { before: first, after: second, .. } in expected {
    expect is_same(changes[at].before, first) and is_same(changes[at].after, second)
  }
}

type GaveUp {}

fn expect_same_conflicts<T: Owned + Copy + Equal>(found: [Conflict<T>], expected: [Conflict<T>]) {
  expect found.map(conflict => conflict.index) == expected.map(conflict => conflict.index)
  for at, Conflict { base, ours, theirs, .. } in expected {
    expect is_same(found[at].base, base)
    expect is_same(found[at].ours, ours) and is_same(found[at].theirs, theirs)
  }
}

// Lists the conflicts, tries each way for the merge to fail, and then makes it succeed.
fn Pair.merge(edit self, ours: Plan, theirs: Plan, named: Plan?) -> Plan {
  (taken, conflicts) = @plain.plan_merge(ours.number, theirs.number, named?.number)
  (into, from, base) = (ours.version, theirs.version, named?.version)
  expect_same_conflicts(@store.conflicts(into, from, base), conflicts)
  if conflicts.first() is some(first) {
    expect @store.merge(into, from, base) fails ConflictAt { index: first.index }
    hardest = conflicts[@rng.below(conflicts.size)].index
    expect @store.merge_with(
      into,
      from,
      conflict => theirs_unless(hardest, conflict),
      base,
    ) fails GaveUp {}
  }

  for plan in [ours, theirs] { @check(plan) }

  chosen = conflicts.map(conflict => (Int(conflict.index), @values[@rng.below(@values.size)]))
  var asked = List<Conflict<T>>()
  version = if conflicts.is_empty() and @rng.below(2) == 0 {
    @store.merge(into, from, base)
  } else {
    @store.merge_with(into, from, conflict => {
      asked.push(conflict)
      chosen[asked.size - 1].1
    }, base)
  }

  expect_same_conflicts(asked, conflicts)
  merged = Plan { version, number: @plain.set_many(ours.number, taken + chosen) }
  @compare(ours, merged)
  @check(merged)
  merged
}

fn theirs_unless<T: Owned + Copy>(index: Int, conflict: Conflict<T>) -> T {
  if conflict.index == index { fail GaveUp {} }
  conflict.theirs
}

fn Pair.release(edit self, plan: Plan) {
  @store.release(plan.version)
  @plain.release(plan.number)
  expect not @store.has(plan.version)
  @check(plan)
}

// The plain store has no such call, and is replaced by one that really is new.
fn Pair.start_afresh(edit self, plan: Plan) {
  fresh = @store.start_afresh(plan.version)
  @plain = PlainStore.new(copy @plain.items(plan.number), @plain.usage().budget)
  expect @store.original() == fresh and @store.version_count == 1
  @check(@original())
}

// Picks a position in a list, which is often the last.
fn Pair.pick(edit self, held: [Plan]) -> Int {
  if @rng.below(2) == 0 { held.size - 1 } else { @rng.below(held.size) }
}

fn Pair.wander(edit self, steps: Int) {
  held = @search(steps)
  for plan in held { @read_all(plan) }
  for plan in held { @release(plan) }
}

// Makes calls of every kind, mostly on the latest version, with edits of every size. Returns the
// versions that are still held.
fn Pair.search(edit self, steps: Int) -> List<Plan> {
  var held: List<Plan> = [@original()]
  for _ in 0..steps {
    at = @pick(held)
    plan = held[at]
    match @rng.below(20) {
      0..=3 => held.push(@small_attempt(plan))
      4 => held.push(@attempt(plan, @rng.below(20)))
      5 => held.push(@attempt(plan, @rng.below(@store.size / 8 + 20)))
      6 | 7 => @get(plan, @rng.below(@store.size))
      8 => @read_all(plan)
      9 => @compare(plan, held[@rng.below(held.size)])
      10 => @compare(held[@rng.below(held.size)], plan)
      11 if @rng.below(4) == 0 => {
        budget = @rng.below(4)
        @store.set_budget(budget)
        @plain.set_budget(budget)
      }
      12 | 13 => {
        theirs = held[@pick(held)]
        base: Plan? = if @rng.below(3) == 0 { held[@pick(held)] } else { none }
        held.push(@merge(plan, theirs, base))
      }
      else => if held.size > 4 { @release(held.remove(at)) }
    }

    @check(held[@rng.below(held.size)])
  }

  held
}

test "any calls give the plain store's answers" (seed: Int) {
  size = [1, 7, 130, 700][seed.floor_mod(4)]
  var pair = Pair<Int>.new(size, [0, 1, 2], 2, seed)
  pair.wander(190)
}

test "so do calls on texts, on floats that include NaN, and on a larger array" {
  seed = each(1..=2)
  var texts = Pair<Text>.new(300, ["", "a", "long enough to need memory of its own"], 1, seed)
  texts.wander(375)
  var floats = Pair<F64>.new(300, [0.0, 1.0, 0.0 / 0.0], 1, seed)
  floats.wander(375)
  var bytes = Pair<u8>.new(5000, [0, 1, 2], 3, seed)
  bytes.wander(375)
}

// Whether a NaN has changed depends on what was set along the way, which a release mustn't alter.
test "merges of a few floats that are often NaN give the plain store's answers" (seed: Int) {
  var pair = Pair<F64>.new(30, [0.0 / 0.0, 0.0, 1.0], seed.floor_mod(3), seed)
  pair.wander(150)
}

// Runs several searches, each from a version of the one before.
fn Pair.search_in_turn(edit self) {
  var stale = List<Plan>()
  for _ in 0..3 {
    held = @search([0, 3, 60][@rng.below(3)])
    expect stale.all(plan => not @store.has(plan.version))
    @start_afresh(held[@pick(held)])
    stale.append(held)
    expect stale.all(plan => not @store.has(plan.version))
  }

  @wander(40)
}

test "after starting afresh, any calls give a new plain store's answers" (seed: Int) {
  var pair = Pair<Int>.new([1, 7, 40, 130][seed.floor_mod(4)], [0, 1, 2], 2, seed)
  pair.search_in_turn()
}

test "texts, and floats that include NaN, start afresh as a new plain store too" {
  seed = each(1..=8)
  var texts = Pair<Text>.new(40, ["", "a", "long enough to need memory of its own"], 1, seed)
  texts.search_in_turn()
  var floats = Pair<F64>.new(40, [0.0, 1.0, 0.0 / 0.0], 1, seed)
  floats.search_in_turn()
}

// These sizes take the two branches' differences through each of their forms.
test "long branches whose forks were released merge as the plain store's do" {
  var pair = Pair<F64>.new(each(200, 6000), [0.0 / 0.0, 0.0, 1.0, 2.0], each(0, 1), 1)
  var plan = pair.small_attempt(pair.original())
  for length in [1, 5, 25, 80] {
    var tips = List.filled_by(2, _ => pair.small_attempt(plan))
    pair.release(plan)
    for turn in 0..2 * length {
      next = pair.small_attempt(tips[turn % 2])
      pair.release(replace(edit tips[turn % 2], next))
    }

    pair.release(pair.merge(tips[1], tips[0], pair.original()))
    plan = pair.merge(tips[0], tips[1], none)
    for tip in tips { pair.release(tip) }
    pair.read_all(plan)
  }
}

test "a beam search gives the plain store's answers" {
  var pair = Pair<Int>.new(each(60, 3000), [0, 1, 2, 3, 4], each(0, 1), 1)
  var plans = List.filled(8, pair.original())
  for _ in 0..25 {
    var attempts = List<Plan>()
    for plan in plans {
      for _ in 0..3 { attempts.push(pair.small_attempt(plan)) }
    }

    for plan in plans.filter(each_plan => each_plan.number != 0) { pair.release(plan) }
    pair.rng.shuffle(edit attempts)
    for attempt in attempts.split_off(plans.size) { pair.release(attempt) }
    plans = attempts
    for rival in plans[1..4] { pair.compare(plans[0], rival) }
  }

  for plan in plans { pair.read_all(plan) }
}

test "a local search gives the plain store's answers, on one line or several" {
  line_count = each(1, 3)
  var pair = Pair<u8>.new(each(200, 6000), [0, 1, 2, 3, 4], line_count - 1, 1)
  var plans = List.filled(line_count, pair.original())
  for turn in 0..30 {
    edit plan = plans[turn % line_count]
    for _ in 0..25 {
      attempt = pair.small_attempt(plan)
      loser = if pair.rng.below(2) == 0 { replace(edit plan, attempt) } else { attempt }
      if loser.number != 0 { pair.release(loser) }
    }

    pair.compare(pair.original(), plan)
    pair.compare(plans[turn % line_count], plans[0])
  }

  for plan in plans + [pair.original()] { pair.read_all(plan) }
}

test "a chain that's released from the middle outward gives the plain store's answers" {
  var pair = Pair<u8>.new(each(200, 6000), [0, 1, 2, 3, 4], 1, 1)
  var chain: List<Plan> = [pair.original()]
  for at in 0..120 { chain.push(pair.small_attempt(chain[at])) }

  var at = 60
  while chain.size > 2 {
    pair.release(chain.remove(at))
    at = (at - pair.rng.below(2)).clamp(1, max(chain.size - 2, 1))
    if chain.size % 10 == 2 {
      pair.compare(chain[0], chain[chain.size - 1])
      pair.compare(chain[chain.size - 1], chain[0])
      for plan in [chain[0], chain[chain.size - 1]] { pair.read_all(plan) }
    }
  }
}
