// Keeps many branching versions of an array as one real copy plus reversible differences, and moves
// the real copy to whichever version is in use.

pub module

import ./difference { Difference }
import ./tree { Tree }

pub type Version = tree.Version
pub type Change<T: Owned + Copy> = difference.Change<T>

pub type Error = released | out_of_range(Int)

Error is Shown {
  fn text(self) -> Text {
    match self {
      :released => "the version has been released"
      :out_of_range(index) => "index {index} is out of range"
    }
  }
}

// It's unique, since a store that was copied by accident would double every real copy in it.
pub unique type Store<T: Owned + Copy> {
  tree: Tree<T>,
  front: tree.Slot,
  front_items: List<T>,
  // The number of items, which is the same in every version.
  pub readonly size: Size,
  // The number of versions that haven't been released.
  pub readonly version_count: Size = 1,
}

// Makes a store whose only version, `original()`, has these items.
pub fn Store.new(take items: List<T>) -> Store<T> {
  Store { tree: Tree.new(), front: tree.original.slot, size: items.size, front_items: items }
}

// The version that the store began with. It can be released like any other.
pub fn Store.original(self) -> Version { tree.original }

// Whether a handle can still be used, which it can until it's released.
pub fn Store.has(self, version: Version) -> Bool { @tree.has(version) }

// Brings a version to the front, and reads one item.
pub fn Store.get(edit self, version: Version, index: Int) -> T fails Error {
  @check_held(version)
  @check_index(index)
  @bring_to_front(version)
  @front_items[index]
}

// Brings a version to the front, and lends all of its items to `use` without copying them.
pub fn Store.view<T: Owned + Copy, R: Owned, E>(
  edit self,
  version: Version,
  use: fn([T]) -> R fails E,
) -> R fails Error | E {
  @check_held(version)
  @bring_to_front(version)
  use(@front_items)
}

// Brings a version to the front, and returns a copy of its items.
pub fn Store.to_list(edit self, version: Version) -> List<T> fails Error {
  @view(version, items => copy items)
}

// Returns a new version that's like `base`, apart from one item.
pub fn Store.set(edit self, base: Version, index: Int, take value: T) -> Version fails Error {
  before = @get(base, index)
  @branch(base, :one(Change { index, before, after: value }))
}

// Returns a new version that's like `base`, apart from each (index, value) in `edits`. If an index
// is given twice, its last value wins. With no edits, this makes a second handle to the same items.
pub fn Store.set_many(edit self, base: Version, edits: [(Int, T)]) -> Version fails Error {
  @check_held(base)
  for (index, _) in edits { @check_index(index) }
  @bring_to_front(base)

  var changes = Map<Size, Change<T>>()
  for (index, after) in edits {
    changes[index] = Change { index, before: @front_items[index], after }
  }

  @branch(base, :many(changes))
}

// Lists the items that differ between two versions, in order of index. It only reads the
// differences on the path between them, and moves no copy.
pub fn Store.compare<T: Owned + Copy + Equal>(
  self,
  before: Version,
  after: Version,
) -> List<Change<T>> fails Error {
  @check_held(before)
  @check_held(after)
  @tree.difference_between(before.slot, after.slot).net_changes()
}

// Gives up a version, and collects whatever only it needed. Its handle is rejected from then on.
pub fn Store.release(edit self, version: Version) fails Error {
  @check_held(version)
  parent = @tree.parent(version.slot)
  @tree.release(version.slot)
  @version_count -= 1
  @collect(version.slot)

  // A released parent may now be down to one child. That child takes its place, so nothing further
  // up is affected.
  if parent is some(slot) { @collect(slot) }
}

// How many changed items the store is keeping track of. This looks at every slot.
pub fn Store.change_count(self) -> Int { @tree.change_count() }

fn Store.collect(edit self, slot: tree.Slot) {
  if not @tree.can_remove(slot) { return }
  if @front == slot {
    if @tree.nearest_neighbor(slot) is some(neighbor) {
      @tree.move_items(edit @front_items, slot, neighbor)
      @front = neighbor
    } else {
      @front_items = []
    }
  }

  @tree.remove(slot)
}

fn Store.branch(edit self, base: Version, take changes: Difference<T>) -> Version {
  version = @tree.add(base.slot, changes)
  @version_count += 1
  @bring_to_front(version)
  version
}

fn Store.bring_to_front(edit self, version: Version) {
  @tree.move_items(edit @front_items, @front, version.slot)
  @front = version.slot
}

fn Store.check_held(self, version: Version) fails Error {
  if not @has(version) { fail :released }
}

fn Store.check_index(self, index: Int) fails Error {
  if not 0 <= index < @size { fail :out_of_range(index) }
}
