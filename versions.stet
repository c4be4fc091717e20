// Keeps many branching versions of an array as one real copy plus reversible differences, and moves
// the real copy to whichever version is in use.

pub module

import ./change { Values }
import ./comparison
import ./copies { Copies }
import ./difference { Difference }
import ./tree { Tree }

pub type Version = tree.Version
pub type Change<T: Owned + Copy> = change.Change<T>

pub type Error = released | out_of_range(Int)

Error is Shown {
  fn text(self) -> Text {
    match self {
      :released => "the version has been released"
      :out_of_range(index) => "index {index} is out of range"
    }
  }
}

// What a store holds, and how much work it has done.
pub data Usage {
  // The versions that are held, and the released ones that still join two branches.
  versions_kept: Int,
  budget: Size,
  // How many real copies there are now, including the front.
  real_copies: Size,
  // How many times a copy has been left behind, whether it was new or was taken from elsewhere.
  copies_made: Int,
  // How many changes have been applied or undone, counting a version with none as one.
  distance_moved: Int,
}

// It's unique, since a store that was copied by accident would double every real copy in it.
pub unique type Store<T: Owned + Copy> {
  tree: Tree<T>,
  copies: Copies<T>,
  // The number of items, which is the same in every version.
  pub readonly size: Size,
  // The number of versions that haven't been released.
  pub readonly version_count: Size = 1,
}
  tested claim @copies.agree_with(@tree, @size)
  // A version is held until it's released.
  claim every pub method except [release] {
    every version: Version {
      if (old self).has(version) { @has(version) }
    }
  }
  // Only the caller changes the budget.
  claim every pub method except [set_budget] { @copies.budget == old @copies.budget }
  // A released handle never comes back to life.
  claim every pub method {
    every version: Version {
      if (old self).was_released(version) { @was_released(version) }
    }
  }

// Makes a store whose only version, `original()`, has these items. `budget` is how many extra
// copies of the items it may hold, besides the one that it needs.
pub fn Store.new(take items: List<T>, budget: Size = 1) -> Store<T> {
  claim result.has(result.original())
  tested claim identical(result.contents(result.original()), old items)
  claim result.copies.budget == budget

  size = items.size
  Store { tree: Tree.new(), copies: Copies.new(tree.original.slot, items, budget), size }
}

// The version that the store began with. It can be released like any other.
pub fn Store.original(self) -> Version { tree.original }

// Whether a handle can still be used, which it can until it's released.
pub fn Store.has(self, version: Version) -> Bool { @tree.has(version) }

// Whether a version is the frontmost one, which can be read in constant time.
pub fn Store.is_at_front(self, version: Version) -> Bool {
  @has(version) and @copies.is_at_front(version.slot)
}

// Brings a version to the front, and reads one item.
pub fn Store.get(edit self, version: Version, index: Int) -> T fails Error {
  claim succeeds == ((old self).has(version) and 0 <= index < @size)
  claim if succeeds { @is_at_front(version) }
  tested claim if succeeds { identical(result, (old self).contents(version)[index]) }

  // Reading the front moves nothing, and spends no copy.
  claim if (old self).is_at_front(version) { identical(@copies, old @copies) }

  @check_held(version)
  @check_index(index)
  @copies.bring_to_front(@tree, version.slot)
  @copies.front_items()[index]
}

// Brings a version to the front, and lends all of its items to `use` without copying them.
pub fn Store.view<T: Owned + Copy, R: Owned, E>(
  edit self,
  version: Version,
  use: fn([T]) -> R fails E,
) -> R fails Error | E {
  @check_held(version)
  @copies.bring_to_front(@tree, version.slot)
  use(@copies.front_items())
}

// Brings a version to the front, and returns a copy of its items.
pub fn Store.to_list(edit self, version: Version) -> List<T> fails Error {
  claim succeeds == (old self).has(version)
  tested claim if succeeds { identical(result, (old self).contents(version)) }

  @view(version, items => copy items)
}

// Returns a new version that's like `base`, apart from one item.
pub fn Store.set(edit self, base: Version, index: Int, take value: T) -> Version fails Error {
  claim succeeds == ((old self).has(base) and 0 <= index < @size)
  claim if succeeds {
    @has(result) and not (old self).has(result) and @is_at_front(result)
  }

  tested claim if succeeds {
    identical(@contents(result), (old self).contents(base).with_item_at(index, old value))
  }

  before = @get(base, index)
  @branch(base, :one(Change { index, before, after: value }))
}

// Returns a new version that's like `base`, apart from each (index, value) in `edits`. If an index
// is given twice, its last value wins. With no edits, this makes a second handle to the same items.
pub fn Store.set_many(edit self, base: Version, edits: [(Int, T)]) -> Version fails Error {
  claim succeeds == ((old self).has(base) and every (index, _) in edits { 0 <= index < @size })
  claim if succeeds {
    @has(result) and not (old self).has(result) and @is_at_front(result)
  }

  tested claim if succeeds {
    identical(@contents(result), edited((old self).contents(base), edits))
  }

  @check_held(base)
  for (index, _) in edits { @check_index(index) }
  @copies.bring_to_front(@tree, base.slot)

  var changes = Map<Size, Values<T>>()
  for at, (index, after) in edits {
    changes[index] = Values { before: @copies.front_items()[index], after }
  }

  @branch(base, :listed(changes.map((index, values) => {
    Change { index, before: values.before, after: values.after }
  })))
}

// Lists the items that differ between two versions, in order of index. It only reads the
// differences on the path between them, and moves no copy.
pub fn Store.compare<T: Owned + Copy + Equal>(
  self,
  before: Version,
  after: Version,
) -> List<Change<T>> fails Error {
  spec first = @contents(before)
  spec second = @contents(after)

  claim succeeds == (@has(before) and @has(after))
  tested claim if succeeds {
    every change in result {
      change.index < @size
        and identical(change.before, first[change.index])
        and identical(change.after, second[change.index])
        and change.before != change.after
    }
  }

  tested claim if succeeds {
    every index in 0..@size {
      // A NaN is unequal even to itself, so it takes both tests to say that an item has changed.
      if first[index] != second[index] and not identical(first[index], second[index]) {
        any change in result { change.index == index }
      }
    }
  }

  tested claim if succeeds {
    every at in 1..result.size { result[at - 1].index < result[at].index }
  }

  @compare_as(before, after, (index, from, to) => Change { index, before: from, after: to })
}

// Like `compare`, but lists `make(index, before, after)`, so that a Table needn't list them twice.
internal fn Store.compare_as<T: Owned + Copy + Equal, R: Owned>(
  self,
  before: Version,
  after: Version,
  make: fn(Size, T, T) -> R,
) -> List<R> fails Error {
  @check_held(before)
  @check_held(after)
  comparison.net_changes(@tree.path(before.slot, after.slot), make)
}

// Gives up a version, and collects whatever only it needed. Its handle is rejected from then on.
pub fn Store.release(edit self, version: Version) fails Error {
  claim succeeds == (old self).has(version)
  claim if succeeds { @was_released(version) }
  claim every other: Version { other == version or @has(other) == (old self).has(other) }

  @check_held(version)
  parent = @tree.parent(version.slot)
  @tree.release(version.slot)
  @version_count -= 1
  @collect(version.slot)

  // A released parent may now be down to one child. That child takes its place, so nothing further
  // up is affected.
  if parent is some(slot) { @collect(slot) }
}

// Changes how many extra copies the store may hold, and drops any that no longer fit.
pub fn Store.set_budget(edit self, budget: Size) {
  claim @copies.budget == budget

  @copies.set_budget(budget)
}

pub fn Store.usage(self) -> Usage {
  claim result.real_copies <= 1 + result.budget

  Usage {
    versions_kept: @tree.node_count(),
    budget: @copies.budget,
    real_copies: @copies.count(),
    copies_made: @copies.copies_made,
    distance_moved: @copies.distance_moved,
  }
}

// How many changed items the store is keeping track of. This looks at every slot.
pub fn Store.change_count(self) -> Int { @tree.change_count() }

fn Store.collect(edit self, slot: tree.Slot) {
  if not @tree.can_remove(slot) { return }
  @copies.vacate(@tree, slot)
  @tree.remove(slot, @size)
}

fn Store.branch(edit self, base: Version, take changes: Difference<T>) -> Version {
  proved require @has(base) and @copies.is_at_front(base.slot)

  version = @tree.add(base.slot, changes)
  @version_count += 1
  @copies.advance_front(@tree, version.slot)
  version
}

fn Store.check_held(self, version: Version) fails Error {
  if not @has(version) { fail :released }
}

fn Store.check_index(self, index: Int) fails Error {
  if not 0 <= index < @size { fail :out_of_range(index) }
}

// The claims above are written in terms of these definitions, which are never compiled.

// Whether a handle is rejected, and is too old ever to be given out again.
pub spec fn Store.was_released(self, version: Version) -> Bool {
  not @has(version) and @tree.has_issued(version)
}

// The items of a version that's held.
pub spec fn Store.contents(self, version: Version) -> [T] {
  if @has(version) { @copies.items_at(@tree, version.slot) } else { [] }
}

// A list after each (index, value) has been written to it in turn.
pub spec fn edited<T: Owned + Copy>(items: [T], edits: [(Int, T)]) -> [T] {
  claim result.size == items.size

  (index, value) = edits.last() else return items
  earlier = edited(items, edits[..edits.size - 1])
  if 0 <= index < items.size { earlier.with_item_at(index, value) } else { earlier }
}
