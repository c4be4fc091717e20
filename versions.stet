// Keeps many branching versions of an array as one real copy plus reversible differences, and moves
// the real copy to whichever version is in use.

pub module

part proofs/versions

import ./change { Snapshot, Values }
import ./comparison
import ./copies { Copies }
import ./counts
import ./difference { Difference }
import ./draft { Draft }
import ./merging { Merge, Sides }
import ./path { Path }
import ./report { are_differences, are_made_from }
import ./tree { Tree }

pub type Version = tree.Version
pub type Change<T: Owned + Copy> = change.Change<T>
pub type Conflict<T: Owned + Copy> = merging.Conflict<T>

pub type Error = released | out_of_range(Int) | other_store

Error is Shown {
  fn text(self) -> Text {
    match self {
      :released => "the version has been released"
      :out_of_range(index) => "index {index} is out of range"
      :other_store => "the version belongs to another store"
    }
  }
}

// A merge fails with this at its first conflict.
pub data ConflictAt { index: Size }

ConflictAt is Shown {
  fn text(self) -> Text { "the two versions conflict at index {@index}" }
}

// What a store holds, and how much work it has done.
pub data Usage {
  // The versions that are held, and the released ones that still join two branches.
  versions_kept: Int,
  budget: Size,
  // How many real copies there are now, including the front.
  real_copies: Size,
  // How many times a copy has been left behind, whether it was new or was taken from elsewhere.
  copies_made: Int,
  // How many changes the front and the other copies have crossed, counting a version with none as
  // one. That includes a new version's own, even if it goes before they have to be written.
  distance_moved: Int,
}

// It's unique, since a store that was copied by accident would double every real copy in it.
pub unique type Store<T: Owned + Copy> {
  tree: Tree<T>,
  copies: Copies<T>,
  // The frontmost version, unless that's been released.
  front: Version?,
  // While this is open, it's the frontmost version. That has no node yet, and the front copy has
  // stayed at its base.
  draft: Draft<T> = Draft.new(),
  // The number of items, which is the same in every version.
  pub readonly size: Size,
  // The number of versions that haven't been released.
  pub readonly version_count: Size = 1,
  // The original's serial. It comes last, since shifting the fields above slows down each set.
  first_serial: Int = 0,
}
  // The copies and the differences all tell the same story.
  claim @copies.agree_with(@tree)
  claim @copies.item_count == @size
  // What's released is collected, unless it still joins two branches.
  claim @tree.is_collected() and @version_count == @tree.held_count() + Int(@draft.is_open())
  // The front copy is at the frontmost version, or at its base if that's a draft.
  claim if @draft.base is some(base) {
    @front == @tree.next_version()
      and @tree.has(base)
      and @copies.is_at_front(base.slot)
      and @draft.is_made_from(@tree.items(base.slot))
  } else {
    if @front is some(version) { @tree.has(version) and @copies.is_at_front(version.slot) }
  }
  // A version keeps its items for as long as it's held.
  claim every pub method {
    every version: Version {
      if (old self).has(version) and @has(version) {
        identical(@contents(version), (old self).contents(version))
      }
    }
  }
  // A version is held until it's released, by itself or with all the others.
  claim every pub method except [release, start_afresh] {
    every version: Version {
      if (old self).has(version) { @has(version) }
    }
  }
  // Only a set or a merge adds to the versions, so none is held that the caller can't release.
  claim every pub method except [
    set,
    set_many,
    set_each,
    merge,
    merge_with,
    release,
    start_afresh,
  ] { @version_count == old @version_count }
  // A call that fails changes nothing. A view may also pass on a failure of its caller's.
  claim every pub method except [view] {
    if fails { identical(self, old self) }
  }
  // Slots are reused, so there are never more than two for each version that was held at one time.
  claim every pub method { @reuses_slots_of(old self) }
  // Only the caller changes the budget.
  claim every pub method except [set_budget] { @copies.budget == old @copies.budget }
  // The original is the same handle until the store starts afresh.
  claim every pub method except [start_afresh] { @original() == (old self).original() }
  // It keeps the id that it was made with.
  claim every pub method { @id() == (old self).id() }
  // A released handle never comes back to life.
  claim every pub method {
    every version: Version {
      if (old self).was_released(version) { @was_released(version) }
    }
  }

// Makes a store whose only version, `original()`, has these items. `budget` is how many extra
// copies of the items it may hold, besides the one that it needs. It refuses the handles of any
// store with a different `id`.
pub fn Store.new(take items: List<T>, budget: Size = 1, id: Int = 0) -> Store<T> {
  claim never panics
  claim terminates
  claim result.has(result.original()) and result.version_count == 1
  claim identical(result.contents(result.original()), old items)
  claim result.copies.budget == budget and result.id() == id
  claim result.is_as_new()

  size = items.size
  family = Tree<T>.new(id, proof_only(Snapshot { items }), first_serial: 0)
  front = family.original(first_serial: 0)
  Store { tree: family, copies: Copies.new(front.slot, items, budget), front, size }
}

// The version that the store began with, or last started afresh with. It can be released like any
// other.
pub fn Store.original(self) -> Version { @tree.original(@first_serial) }

// Whether a handle can be used, which it can if it's this store's and hasn't been released.
pub fn Store.has(self, version: Version) -> Bool {
  claim if result { @owns(version) }

  @front == version or @tree.has(version)
}

// Whether a version is the frontmost one, which can be read in constant time.
pub fn Store.is_at_front(self, version: Version) -> Bool { @front == version }

// Brings a version to the front, and reads one item.
pub inline fn Store.get(edit self, version: Version, index: Int) -> T fails Error {
  claim never panics except [counts.overflow]
  claim terminates
  claim succeeds == ((old self).has(version) and 0 <= index < @size)
  claim if (old self).has(version) {
    succeeds or fails :out_of_range(index)
  } else {
    if @owns(version) { fails :released } else { fails :other_store }
  }

  claim if succeeds { @is_at_front(version) }
  claim if succeeds { identical(result, (old self).contents(version)[index]) }

  // Reading the front changes nothing, and never looks for a copy to move.
  claim if (old self).is_at_front(version) {
    identical(self, old self) and Store.bring_to_front never called
  }

  @get_quickly(version, index) catch _ { @get_slowly(version, index) }
}

type NotInFrontCopy {}

// This fails where it could return none, because the compiler takes a failure to be rare.
inline fn Store.get_quickly(self, version: Version, index: Int) -> T fails NotInFrontCopy {
  claim if succeeds {
    @is_at_front(version) and 0 <= index < @size and identical(result, @contents(version)[index])
  }

  items = @copies.front_items()
  if @front != version or not 0 <= index < items.size or @draft.may_have(index) {
    fail NotInFrontCopy {}
  }

  items[index]
}

// `simd` is only here to keep this from being inlined, which would slow down a loop of reads.
simd fn Store.get_slowly(edit self, version: Version, index: Int) -> T fails Error {
  @check_held(version)
  @check_index(index)
  if @front != version { @bring_to_front(version) }
  if @draft.find(index) is some(at) { @draft.edits[at].value } else { @copies.front_items()[index] }
}

// Brings a version to the front, and lends all of its items to `use` without copying them.
pub fn Store.view<T: Owned + Copy, R: Owned, E>(
  edit self,
  version: Version,
  use: fn([T]) -> R fails E,
) -> R fails Error | E {
  claim if not @owns(version) {
    fails :other_store and identical(self, old self)
  } else if not (old self).has(version) {
    fails :released and identical(self, old self)
  }

  claim if (old self).has(version) { @is_at_front(version) and lend.calls.size == 1 }
  claim before lend<T>(items, _) { identical(items, (old self).contents(version)) }
  claim if succeeds { identical(result, use((old self).contents(version))) }

  // Viewing the front never looks for a copy to move, and changes nothing unless it's a draft.
  claim if (old self).is_at_front(version) { Copies.switch_to never called }
  claim if (old self).is_at_front(version) and not (old self).has_draft() {
    identical(self, old self)
  }

  @check_held(version)
  if @front != version or @draft.is_open() { @bring_to_front(version) }
  lend(@copies.front_items(), use)
}

// A claim can't name the calls of a closure, but it can name these.
inline fn lend<T: Owned + Copy, R: Owned, E>(items: [T], use: fn([T]) -> R fails E) -> R fails E {
  use(items)
}

// Brings a version to the front, and returns a copy of its items.
pub fn Store.to_list(edit self, version: Version) -> List<T> fails Error {
  claim never panics except [counts.overflow]
  claim terminates
  claim succeeds == (old self).has(version)
  claim if succeeds {
    identical(result, (old self).contents(version))
  } else {
    if @owns(version) { fails :released } else { fails :other_store }
  }

  @view(version, items => copy items)
}

// Returns a new version that's like `base`, apart from one item.
pub fn Store.set(edit self, base: Version, index: Int, take value: T) -> Version fails Error {
  claim never panics except [counts.overflow]
  claim terminates
  claim succeeds == ((old self).has(base) and 0 <= index < @size)
  claim if (old self).has(base) {
    succeeds or fails :out_of_range(index)
  } else {
    if @owns(base) { fails :released } else { fails :other_store }
  }

  claim if succeeds { @adds_at_front(result, old self) }
  claim if succeeds {
    identical(@contents(result), (old self).contents(base).with_item_at(index, old value))
  }

  @check_held(base)
  @check_index(index)
  version = @open_draft(base)
  @draft.put(index, value, @copies.front_items())
  version
}

// Returns a new version that's like `base`, apart from each (index, value) in `edits`. If an index
// is given twice, its last value wins. With no edits, this makes a second handle to the same items.
pub fn Store.set_many(edit self, base: Version, edits: [(Int, T)]) -> Version fails Error {
  claim never panics except [counts.overflow]
  claim terminates
  claim succeeds == ((old self).has(base) and every (index, _) in edits { 0 <= index < @size })
  claim if (old self).has(base) {
    succeeds or fails :out_of_range(_)
  } else {
    if @owns(base) { fails :released } else { fails :other_store }
  }

  claim if succeeds { @adds_at_front(result, old self) }
  claim if succeeds {
    identical(@contents(result), edited((old self).contents(base), edits))
  }

  @check_held(base)
  for (index, _) in edits { @check_index(index) }
  @set_each(base, edits, index => index, proof_only(edits))
}

// Like `set_many`, for edits whose indexes are known to be in range, but have to be worked out.
// `by_index` has the same edits with that done, for claims.
internal inline fn Store.set_each<T: Owned + Copy, Place: Owned>(
  edit self,
  base: Version,
  edits: [(Place, T)],
  index_of: fn(Place) -> Size,
  by_index: ProofOnly<List<(Int, T)>>,
) -> Version fails Error {
  proved require are_indexed(edits, index_of, by_index, @size)
  claim succeeds == (old self).has(base)
  claim if fails {
    if @owns(base) { fails :released } else { fails :other_store }
  }

  claim if succeeds { @adds_at_front(result, old self) }
  claim if succeeds {
    identical(@contents(result), edited((old self).contents(base), by_index))
  }

  @check_held(base)
  if edits.size <= draft.max_edits {
    @make_draft(base, edits, index_of, by_index)
  } else {
    @make_node(base, edits, index_of, by_index)
  }
}

// Lists the items that differ between two versions, in order of index. It only reads the
// differences on the path between them, and moves no copy.
pub fn Store.compare<T: Owned + Copy + Equal>(
  self,
  before: Version,
  after: Version,
) -> List<Change<T>> fails Error {
  spec first = @contents(before)
  spec second = @contents(after)

  claim never panics
  claim terminates
  claim succeeds == (@has(before) and @has(after))
  claim if fails {
    refused = if @has(before) { after } else { before }
    if @owns(refused) { fails :released } else { fails :other_store }
  }

  claim if succeeds {
    every change in result {
      change.index < @size
        and identical(change.before, first[change.index])
        and identical(change.after, second[change.index])
        and change.before != change.after
    }
  }

  claim if succeeds {
    every index in 0..@size {
      // A NaN is unequal even to itself, so it takes both tests to say that an item has changed.
      if first[index] != second[index] and not identical(first[index], second[index]) {
        any change in result { change.index == index }
      }
    }
  }

  claim if succeeds {
    every at in 1..result.size { result[at - 1].index < result[at].index }
  }

  var changes: ProofOnly<List<Change<T>>> = proof_only([])
  @compare_as(before, after, edit changes, (index, from, to) => Change {
    index,
    before: from,
    after: to,
  })
}

// Like `compare`, but lists `make(index, before, after)`, so that a Table needn't list them twice.
// `changes` is left with what `compare` would list, for claims.
internal fn Store.compare_as<T: Owned + Copy + Equal, R: Owned>(
  self,
  before: Version,
  after: Version,
  edit changes: ProofOnly<List<Change<T>>>,
  make: fn(Size, T, T) -> R,
) -> List<R> fails Error {
  claim never panics
  claim succeeds == (@has(before) and @has(after))
  claim if succeeds {
    are_differences(changes, @contents(before), @contents(after))
      and are_made_from(result, changes, make)
  }

  @check_held(before)
  @check_held(after)
  changes = proof_only([])
  if before == after { return [] }
  comparison.net_changes(@path(before, after), edit changes, make)
}

// Lists the items that both versions have changed since `base`, to unequal values, in order of
// index. With no `base`, it's the latest version that both were made from, even if that's been
// released. This moves no copy.
pub fn Store.conflicts<T: Owned + Copy + Equal>(
  self,
  ours: Version,
  theirs: Version,
  base: Version? = none,
) -> List<Conflict<T>> fails Error {
  claim never panics
  claim terminates
  claim if @first_refused(ours, theirs, base) is some(refused) {
    if @owns(refused) { fails :released } else { fails :other_store }
  } else {
    succeeds and @sides(ours, theirs, base).are_conflicts(result)
  }

  @plan_merge(ours, theirs, base).conflicts
}

// Returns a new version that's made from `ours`, and has each item that only `theirs` has changed
// since `base`. It fails at the first of their `conflicts`, if they have any.
pub fn Store.merge<T: Owned + Copy + Equal>(
  edit self,
  ours: Version,
  theirs: Version,
  base: Version? = none,
) -> Version fails Error | ConflictAt {
  spec sides = (old self).sides(ours, theirs, base)

  claim never panics except [counts.overflow]
  claim terminates
  claim if (old self).first_refused(ours, theirs, base) is some(refused) {
    if @owns(refused) { fails Error.released } else { fails Error.other_store }
  } else {
    succeeds or fails ConflictAt { .. }
  }

  claim every index: Size {
    if fails ConflictAt { index } { sides.is_first_conflict(index) }
  }

  claim if succeeds { @adds_at_front(result, old self) }
  claim if succeeds {
    every index, item in @contents(result) { sides.merge_to(index, item) }
  }

  plan = @plan_merge(ours, theirs, base)
  if plan.conflicts.first() is some(first) { fail ConflictAt { index: first.index } }
  proof each_item_is_merged_or_settled(sides, plan, plan.edits)
  @set_many(ours, plan.edits)
}

// Like `merge`, but gives each conflict to `settle` in order, and uses the value that it returns.
// If `settle` fails, so does the merge, and nothing changes.
pub fn Store.merge_with<T: Owned + Copy + Equal, E>(
  edit self,
  ours: Version,
  theirs: Version,
  settle: fn(Conflict<T>) -> T fails E,
  base: Version? = none,
) -> Version fails Error | E {
  spec sides = (old self).sides(ours, theirs, base)

  claim if (old self).first_refused(ours, theirs, base) is some(refused) {
    if @owns(refused) { fails :released } else { fails :other_store }
  }

  claim if succeeds { @adds_at_front(result, old self) }
  claim if succeeds {
    every index, item in @contents(result) {
      sides.merge_to(index, item) or sides.may_conflict(index)
    }
  }

  // This one calls `settle`, so it only covers a function that has no effects.
  claim if succeeds {
    every index, item in @contents(result) {
      sides.merge_to(index, item)
        or (sides.conflict_at(index) is some(conflict) and identical(item, settle(conflict)))
    }
  }

  var plan = @plan_merge(ours, theirs, base)
  spec unsettled = plan
  for at, conflict in plan.conflicts {
    invariant unsettled.is_settled_below(at, plan.edits)
    invariant every done in 0..at {
      identical(plan.edits[unsettled.edits.size + done].1, settle(plan.conflicts[done]))
    }

    plan.edits.push((conflict.index, settle(conflict)))
  }

  proof each_item_is_merged_or_settled(sides, unsettled, plan.edits)
  @set_many(ours, plan.edits)
}

// Gives up a version, and collects whatever only it needed. Its handle is rejected from then on.
pub fn Store.release(edit self, version: Version) fails Error {
  claim never panics except [counts.overflow]
  claim terminates
  claim succeeds == (old self).has(version)
  claim if fails {
    if @owns(version) { fails :released } else { fails :other_store }
  }

  claim if succeeds {
    @was_released(version) and @version_count == old @version_count - 1
  }

  claim every other: Version { other == version or @has(other) == (old self).has(other) }
  claim @keeps_front_of(old self) or (old self).is_at_front(version)

  if @is_draft(version) { @discard_draft() } else { @release_node(version) }
}

// Releases every version, including this one, and returns the new `original()`, which has its
// items. The store is then like a new one with those items, the same id and its current budget.
pub fn Store.start_afresh(edit self, version: Version) -> Version fails Error {
  claim never panics except [counts.overflow]
  claim terminates
  claim succeeds == (old self).has(version)
  claim if fails {
    if @owns(version) { fails :released } else { fails :other_store }
  }

  claim if succeeds { result == @original() and @is_as_new() }
  claim if succeeds { identical(@contents(result), (old self).contents(version)) }
  claim if succeeds {
    every other: Version {
      if (old self).has(other) { @was_released(other) }
    }
  }

  @check_held(version)

  // The serials carry on, so that no old handle is ever taken for a new one. A draft's isn't used
  // up until it has a node.
  @settle_draft()
  @first_serial = @tree.next_serial
  family = Tree<T>.new(@tree.store_id, proof_only(@tree.snapshots[version.slot]), @first_serial)
  original = family.original(@first_serial)
  @copies.start_afresh(@tree, version.slot, original.slot)
  @tree = family
  @front = original
  @draft = Draft.new()
  @version_count = 1
  original
}

// Changes how many extra copies the store may hold, and drops any that no longer fit.
pub fn Store.set_budget(edit self, budget: Size) {
  claim never panics
  claim terminates
  claim @copies.budget == budget and @keeps_front_of(old self)

  @copies.set_budget(budget)
}

pub fn Store.usage(self) -> Usage {
  claim never panics except [counts.overflow]
  claim terminates
  claim result.real_copies <= 1 + result.budget and result.budget == @budget()

  // However many versions have been made, fewer than two are kept for each one that's held.
  claim @version_count <= result.versions_kept <= max(2 * @version_count - 1, 0)
  claim (result.real_copies == 0) == (@version_count == 0)

  proof tree.nodes_are_few(@tree)
  Usage {
    versions_kept: @tree.node_count() + Int(@draft.is_open()),
    budget: @copies.budget,
    real_copies: @copies.count(),
    copies_made: @copies.copies_made,
    distance_moved: counts.plus(
      @copies.distance_moved,
      if @draft.is_open() { @draft.distance() } else { 0 },
    ),
  }
}

// How many changed items the store is keeping track of. This looks at every slot.
pub fn Store.change_count(self) -> Int {
  claim never panics except [counts.overflow]
  claim terminates
  claim result <= @size * max(2 * @version_count - 2, 0)

  proof tree.nodes_are_few(@tree)
  proof if @draft.base is some(base) { draft.edits_are_few(@draft, @tree.items(base.slot)) }
  counts.plus(@tree.change_count(), @draft.edits.size)
}

fn Store.plan_merge<T: Owned + Copy + Equal>(
  self,
  ours: Version,
  theirs: Version,
  base: Version?,
) -> Merge<T> fails Error {
  claim never panics
  claim terminates
  claim if @first_refused(ours, theirs, base) is some(refused) {
    if @owns(refused) { fails :released } else { fails :other_store }
  } else {
    succeeds and result.is_right_for(@sides(ours, theirs, base))
  }

  @check_held(ours)
  @check_held(theirs)
  if base is some(named) { @check_held(named) }
  start = base else @fork(ours, theirs)
  Merge.of(@path(start, ours), @path(start, theirs), proof_only(@sides(ours, theirs, base)))
}

// The latest version that two were both made from. It may have been released.
fn Store.fork(self, ours: Version, theirs: Version) -> Version {
  proved require @has(ours) and @has(theirs)
  claim never panics
  claim terminates
  claim @keeps(result) and identical(@snapshot(result), @fork_snapshot(ours, theirs))

  if ours == theirs { ours } else { @tree.fork(@nearest_node(ours), @nearest_node(theirs)) }
}

// Either version may be a released one that still joins two branches.
inline fn Store.path(self, before: Version, after: Version) -> Path<T> {
  proved require @keeps(before) and @keeps(after)
  claim never panics
  claim identical(result.first, @snapshot(before)) and identical(result.last, @snapshot(after))

  // A draft isn't in the tree, so a path that leaves it or goes to it has one more leg.
  (is_from_draft, is_to_draft) = (@is_draft(before), @is_draft(after))
  Path.new(
    @tree.legs(@nearest_node(before), @nearest_node(after)),
    @draft,
    @copies.front_items(),
    leaves_draft: is_from_draft and not is_to_draft,
    enters_draft: is_to_draft and not is_from_draft,
    first: proof_only(@snapshot(before)),
    last: proof_only(@snapshot(after)),
  )
}

fn Store.is_draft(self, version: Version) -> Bool { @draft.is_open() and @front == version }

// A version's own node, or its base's if it's a draft, which is where the front copy has stayed.
fn Store.nearest_node(self, version: Version) -> tree.Slot {
  if @is_draft(version) { @copies.front_slot() } else { version.slot }
}

// Leaves the front copy at a version, with no draft.
fn Store.bring_to_front(edit self, version: Version) {
  proved require @has(version)
  claim never panics except [counts.overflow]
  claim @front == version and not @draft.is_open() and @has_versions_of(old self)

  @settle_draft()
  @copies.bring_to_front(@tree, version.slot)
  @front = version
}

// Makes a new frontmost version, whose edits wait in the draft.
inline fn Store.make_draft<T: Owned + Copy, Place: Owned>(
  edit self,
  base: Version,
  edits: [(Place, T)],
  index_of: fn(Place) -> Size,
  by_index: ProofOnly<List<(Int, T)>>,
) -> Version {
  proved require @has(base) and are_indexed(edits, index_of, by_index, @size)
  proved require edits.size <= draft.max_edits
  claim @front == result and @adds(result, old self)
  claim identical(@contents(result), edited((old self).contents(base), by_index))

  spec start = @contents(base)
  version = @open_draft(base)
  for at, (place, value) in edits {
    invariant @draft.base == base and @draft.edits.size <= at and @draft.is_made_from(start)
    invariant identical(@draft.snapshot.items, edited(start, by_index[..at]))

    @draft.put(index_of(place), value, @copies.front_items())
  }

  version
}

// Makes a new frontmost version that has too many edits to be drafted.
inline fn Store.make_node<T: Owned + Copy, Place: Owned>(
  edit self,
  base: Version,
  edits: [(Place, T)],
  index_of: fn(Place) -> Size,
  by_index: ProofOnly<List<(Int, T)>>,
) -> Version {
  proved require @has(base) and are_indexed(edits, index_of, by_index, @size)
  claim @front == result and @adds(result, old self)
  claim identical(@contents(result), edited((old self).contents(base), by_index))

  spec start = @contents(base)
  @bring_to_front(base)
  var changes = Map<Size, Values<T>>()
  spec var end = @tree.snapshots[base.slot]
  for at, (place, after) in edits {
    invariant maps_changes(changes, start, end.items)
    invariant identical(end.items, edited(start, by_index[..at]))

    index = index_of(place)
    changes[index] = Values { before: @copies.front_items()[index], after }
    spec end = Snapshot { items: end.items.with_item_at(index, after) }
  }

  difference: Difference<T> = :indexed(Box.of(changes))
  prove difference.leads(start, end.items)
  @branch(base, difference, proof_only(end))
}

// Makes a new frontmost version, which has no edits yet.
inline fn Store.open_draft(edit self, base: Version) -> Version {
  proved require @has(base)
  claim never panics except [counts.overflow]
  claim @front == result and @draft.base == base and @draft.edits.is_empty()
  claim @adds(result, old self) and identical(@contents(result), (old self).contents(base))
  claim identical(@copies.front_items(), (old self).contents(base))

  if @draft.base == base and @copies.would_come_back(@draft.distance()) {
    @set_draft_aside(base)
  } else if @draft.is_open() or @front != base {
    @bring_to_front(base)
  }

  version = @tree.next_version()
  @tree.prepare_to_add()
  @draft.open(base, proof_only(@tree.snapshots[base.slot]))
  @front = version
  @version_count += 1
  version
}

// Gives the draft a node, but leaves the front copy at its base, where a sibling is about to be
// made.
inline fn Store.set_draft_aside(edit self, base: Version) {
  proved require @draft.base == base
  claim never panics except [counts.overflow]
  claim @front == base and not @draft.is_open() and @has_versions_of(old self)

  proof tree.nodes_are_few(@tree)
  @copies.count_round_trip(@draft.distance())
  _ = @draft.become_node(edit @tree, base, @copies.front_items())
  @front = base
}

// Gives any draft a node, and moves the front copy there.
inline fn Store.settle_draft(edit self) {
  claim never panics except [counts.overflow]
  claim not @draft.is_open() and @has_versions_of(old self)

  base = @draft.base else return
  proof tree.nodes_are_few(@tree)
  version = @draft.become_node(edit @tree, base, @copies.front_items())
  @copies.advance_front(@tree, version.slot)
}

inline fn Store.discard_draft(edit self) {
  proved require @draft.is_open()
  claim never panics except [counts.overflow]
  claim old @front is some(version) and @drops(version, old self)

  @copies.count_round_trip(@draft.distance())
  @tree.skip_version()
  @front = @draft.base
  @draft.close()
  @version_count -= 1
}

// Adds a node below the frontmost version, and moves the front copy there.
fn Store.branch(
  edit self,
  base: Version,
  take changes: Difference<T>,
  snapshot: ProofOnly<Snapshot<T>>,
) -> Version {
  proved require @front == base
    and not @draft.is_open()
    and changes.leads(@contents(base), snapshot.items)
  claim never panics except [counts.overflow]
  claim @front == result
    and @adds(result, old self)
    and identical(@contents(result), snapshot.items)

  proof tree.nodes_are_few(@tree)
  version = @tree.add(base.slot, changes, snapshot)
  @copies.advance_front(@tree, version.slot)
  @front = version
  @version_count += 1
  version
}

fn Store.release_node(edit self, version: Version) fails Error {
  claim never panics except [counts.overflow]
  claim succeeds == (old self).has(version)
  claim if succeeds { @drops(version, old self) } else { identical(self, old self) }
  claim @keeps_front_of(old self) or (old self).is_at_front(version)

  @check_held(version)
  @settle_draft()
  spec settled = self
  parent = @tree.parent(version.slot)
  @tree.release(version.slot)
  @version_count -= 1
  collect(edit @tree, edit @copies, version.slot)

  // A released parent may now be down to one child. That child takes its place, so nothing further
  // up is affected.
  if parent is some(slot) { collect(edit @tree, edit @copies, slot) }
  prove @copies.agree_with(@tree) and @copies.front_slot() < @tree.slot_count()

  // The proof takes minutes without these steps.
  prove every other: Version {
    @tree.has(other) == (settled.has(other) and other != version)
  }

  @front = @tree.held_version(@copies.front_slot())
  prove every other: Version { @has(other) == @tree.has(other) }
  prove @drops(version, settled)
}

inline fn collect<T: Owned + Copy>(edit family: Tree<T>, edit real: Copies<T>, slot: tree.Slot) {
  proved require real.agree_with(family) and family.is_used(slot)
  claim never panics except [counts.overflow]
  claim real.agree_with(family) and family.held_count() == (old family).held_count()
  claim if (old family).can_remove(slot) {
    family.is_pruned_from(old family, slot)
  } else {
    identical(family, old family)
  }

  claim every version: Version { family.has(version) == (old family).has(version) }
  claim every other: tree.Slot {
    other == slot or family.is_used(other) == (old family).is_used(other)
  }

  claim real.front_slot() == (old real).front_slot()
    or ((old real).is_at_front(slot) and (old family).can_remove(slot))

  if not family.can_remove(slot) { return }
  real.vacate(family, slot)
  family.remove(slot, real.item_count)
}

fn Store.check_held(self, version: Version) fails Error {
  if not @tree.owns(version) { fail :other_store }
  if not @has(version) { fail :released }
}

fn Store.check_index(self, index: Int) fails Error {
  if not 0 <= index < @size { fail :out_of_range(index) }
}

// The claims above are written in terms of these definitions, which are never compiled.

// Whether a handle has this store's id.
pub spec fn Store.owns(self, version: Version) -> Bool { version.store_id == @id() }

// Whether one of its own handles is rejected, and is too old ever to be given out again.
pub spec fn Store.was_released(self, version: Version) -> Bool {
  not @has(version) and @tree.has_issued(version)
}

// Whether it holds one more version than it did, which has a new handle and is at the front.
pub spec fn Store.adds_at_front(self, added: Version, earlier: Store<T>) -> Bool {
  @has(added)
    and not earlier.has(added)
    and @is_at_front(added)
    and @version_count == earlier.version_count + 1
}

// Whether the version that was frontmost, if there was one, still is.
pub spec fn Store.keeps_front_of(self, earlier: Store<T>) -> Bool {
  earlier.front is none or @front == earlier.front
}

// Whether the frontmost version is a new one, whose edits are still to be written.
pub spec fn Store.has_draft(self) -> Bool { @draft.is_open() }

// Whether it's as `new` leaves it. It holds just its original, has no slot for any other version,
// and remembers no moves.
pub spec fn Store.is_as_new(self) -> Bool {
  @is_at_front(@original())
    and @version_count == 1
    and not @draft.is_open()
    and @tree.slot_count() == 1
    and @copies.are_as_new()
    and every version: Version { @has(version) == (version == @original()) }
}

pub spec fn Store.budget(self) -> Size { @copies.budget }

pub spec fn Store.id(self) -> Int { @tree.store_id }

// The items of a version that's held.
pub spec fn Store.contents(self, version: Version) -> [T] { @snapshot(version).items }

spec fn Store.snapshot(self, version: Version) -> Snapshot<T> {
  if @front == version and @draft.is_open() { return @draft.snapshot }
  @tree.snapshots.get(version.slot) else Snapshot { items: [] }
}

// Whether a version is held, or still has a node.
spec fn Store.keeps(self, version: Version) -> Bool { @has(version) or @tree.is_used(version.slot) }

// The first of a merge's handles that isn't held.
pub spec fn Store.first_refused(self, ours: Version, theirs: Version, base: Version?) -> Version? {
  if not @has(ours) { return ours }
  if not @has(theirs) { return theirs }
  if base is some(named) and not @has(named) { named } else { none }
}

// The items that a merge starts from.
internal spec fn Store.sides(self, ours: Version, theirs: Version, base: Version?) -> Sides<T> {
  start = if base is some(named) { @snapshot(named) } else { @fork_snapshot(ours, theirs) }
  Sides { base: start.items, ours: @snapshot(ours).items, theirs: @snapshot(theirs).items }
}

spec fn Store.fork_snapshot(self, ours: Version, theirs: Version) -> Snapshot<T> {
  if ours == theirs { return @snapshot(ours) }

  // Nothing is made from a draft, so it forks from another version where its base does.
  one = if @front == ours { @draft.base else ours } else { ours }
  other = if @front == theirs { @draft.base else theirs } else { theirs }
  slot = @tree.fork_slot(one.slot, other.slot) else return Snapshot { items: [] }
  @tree.snapshots.get(slot) else Snapshot { items: [] }
}

spec fn Store.reuses_slots_of(self, earlier: Store<T>) -> Bool {
  @tree.slot_count() <= max(earlier.tree.slot_count(), 2 * earlier.version_count)
}

// Whether two lists have the same edits, one by place and the other by an index below `size`.
internal spec fn are_indexed<T: Exact, Place: Exact>(
  edits: [(Place, T)],
  index_of: fn(Place) -> Size,
  by_index: [(Int, T)],
  size: Int,
) -> Bool {
  by_index.size == edits.size and every at, (index, value) in by_index {
    0 <= index < size and index == index_of(edits[at].0) and identical(value, edits[at].1)
  }
}

// A list after each (index, value) has been written to it in turn.
pub spec fn edited<T: Exact>(items: [T], edits: [(Int, T)]) -> [T] {
  claim result.size == items.size

  (index, value) = edits.last() else return items
  earlier = edited(items, edits[..edits.size - 1])
  if 0 <= index < items.size { earlier.with_item_at(index, value) } else { earlier }
}
