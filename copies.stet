// A store's real copies. This decides which one moves to a version, and when to spend another.

import ./tree { Slot, Tree, Walk }

// A move of up to this many changes is cheap enough to repeat forever. A longer one is a jump.
const short_move = 16

// Going somewhere far and coming back isn't yet a pattern, but a third jump is.
const free_jumps = 2

// The items of the version in `slot`.
type RealCopy<T: Owned + Copy> { slot: Slot, items: List<T> }

// The jumps that have been made since a copy was last considered.
type Jumps { count: Int = 0, distance: Int = 0 }

pub type Copies<T: Owned + Copy> {
  // These are in order of use, starting with the front.
  all: List<RealCopy<T>>,
  pub readonly budget: Size,
  jumps: Jumps = Jumps {},
  pub readonly copies_made: Int = 0,
  pub readonly distance_moved: Int = 0,
}
  // The extra copies are within the budget.
  claim @all.size <= 1 + @budget

pub fn Copies.new(slot: Slot, take items: List<T>, budget: Size) -> Copies<T> {
  Copies { all: [RealCopy { slot, items }], budget }
}

pub fn Copies.count(self) -> Size { @all.size }

pub fn Copies.front_items(self) -> [T] { @all[0].items }

pub fn Copies.is_at_front(self, slot: Slot) -> Bool { @all.size > 0 and @all[0].slot == slot }

// Drops the least recently used copies if they no longer fit.
pub fn Copies.set_budget(edit self, budget: Size) {
  @all.truncate(budget + 1)
  @budget = budget
}

pub inline fn Copies.bring_to_front(edit self, tree: Tree<T>, slot: Slot) {
  claim @is_at_front(slot)

  if not @is_at_front(slot) { @switch_to(tree, slot) }
}

// Moves the front to a version that was just made from it. However far that is, it isn't a jump,
// since another copy wouldn't have saved any work.
pub fn Copies.advance_front(edit self, tree: Tree<T>, slot: Slot) {
  claim @is_at_front(slot)

  _ = @move(tree, 0, slot)
}

// Moves every copy off a node that's about to be removed.
pub fn Copies.vacate(edit self, tree: Tree<T>, slot: Slot) {
  claim every real in @all { real.slot != slot }

  neighbor = tree.nearest_neighbor(slot) else {
    @all.clear()
    return
  }

  for at in 0..@all.size {
    if @all[at].slot == slot { _ = @move(tree, at, neighbor) }
  }
}

fn Copies.switch_to(edit self, tree: Tree<T>, slot: Slot) {
  claim @is_at_front(slot)

  nearest = @find_nearest(tree, slot)
  if @is_copy_due() and is_jump(tree, @all[nearest].slot, slot) {
    @duplicate(nearest)
    @jumps = Jumps {}
  } else {
    @promote(nearest)
  }

  distance = @move(tree, 0, slot)
  if distance > short_move {
    @jumps.count += 1
    @jumps.distance += distance
  }
}

// A copy waits until the jumps have written as many items as it would. So even if it's never used,
// copying at most doubles the work.
fn Copies.is_copy_due(self) -> Bool {
  @jumps.count >= free_jumps and @jumps.distance >= @front_items().size
}

fn is_jump<T: Owned + Copy>(tree: Tree<T>, start: Slot, end: Slot) -> Bool {
  var walk = Walk.new(start, end)
  not tree.arrives_within(edit walk, short_move)
}

// Measures from every copy side by side, so that a distant one costs no more than the nearest.
fn Copies.find_nearest(self, tree: Tree<T>, slot: Slot) -> Size {
  if @all.size == 1 { return 0 }
  if @all.find_where(real => real.slot == slot) is some(at) { return at }

  var walks = @all.map(real => Walk.new(real.slot, slot)), limit = short_move
  loop {
    var nearest: Size? = none
    for at in 0..walks.size {
      if tree.arrives_within(edit walks[at], limit) {
        nearest = at
        limit = walks[at].distance - 1
      }
    }

    if nearest is some(at) { return at }
    limit += limit / 2
  }
}

// Puts a duplicate of one copy at the front. If the budget is spent, the least recently used copy
// is dropped first, so that one which was left at an idle version is put back to work.
fn Copies.duplicate(edit self, at: Size) {
  // The one to drop would be this very copy.
  if at == @budget { return @promote(at) }

  @all.truncate(@budget)
  @all.insert(0, copy @all[at])
  @copies_made += 1
}

fn Copies.promote(edit self, at: Size) {
  if at > 0 { @all.insert(0, @all.remove(at)) }
}

// Returns how far the copy went.
fn Copies.move(edit self, tree: Tree<T>, at: Size, slot: Slot) -> Int {
  edit real = @all[at]
  distance = tree.move_items(edit real.items, real.slot, slot)
  real.slot = slot
  @distance_moved += distance
  distance
}

// The rest is only used by claims.

// The items that the front copy would have, if it were moved to a node.
pub fn Copies.items_at(self, tree: Tree<T>, slot: Slot) -> List<T> {
  var items = copy @front_items()
  _ = tree.move_items(edit items, @all[0].slot, slot)
  items
}

// Whether every copy has its own node's items, and each difference leads from the parent's items to
// the child's.
pub spec fn Copies.agree_with(self, tree: Tree<T>, size: Size) -> Bool {
  if @count() == 0 { return tree.node_count() == 0 }
  (every real in @all { tree.is_used(real.slot) and real.items.size == size })
    and (every real in @all { identical(real.items, @items_at(tree, real.slot)) })
    and every slot in 0..tree.slot_count() {
      if tree.is_used(slot) and tree.parent(slot) is some(parent) {
        tree.difference(slot).leads(@items_at(tree, parent), @items_at(tree, slot))
      }
    }
}
