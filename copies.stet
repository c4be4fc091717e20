// A store's real copies, of which the nearest moves to each version that's wanted. The rule for
// when a move leaves a copy behind is in making_way.stet.

part making_way

import ./counts
import ./tree { Slot, Tree, Walk }

// The items of the version in `slot`.
type RealCopy<T: Owned + Copy> { slot: Slot, items: List<T>, last_use: LastUse = LastUse {} }

pub type Copies<T: Owned + Copy> {
  front: RealCopy<T>,
  // The extra copies, starting with the one that was used last.
  extras: List<RealCopy<T>> = [],
  // This is false once the last version has gone, and the front's items with it.
  has_front: Bool = true,
  pub readonly item_count: Size,
  pub readonly budget: Size,
  // What was decided when a copy was last due, and the jumps that have been made since.
  last_decision: Decision = :leave_none,
  jumps: Jumps = Jumps {},
  // This is the clock by which a copy's idle time is told.
  all_jumps: Jumps = Jumps {},
  // No extra copy is nearer to the front than this.
  clearance: Int = 0,
  pub readonly copies_made: Int = 0,
  pub readonly distance_moved: Int = 0,
}
  // The extra copies are within the budget.
  claim @extras.size <= @budget
  claim @front.items.size <= @item_count
    and every extra in @extras { extra.items.size <= @item_count }

pub fn Copies.new(slot: Slot, take items: List<T>, budget: Size) -> Copies<T> {
  Copies { item_count: items.size, front: RealCopy { slot, items }, budget }
}

pub fn Copies.count(self) -> Size { Int(@has_front) + @extras.size }

pub fn Copies.front_items(self) -> [T] { @front.items }

pub fn Copies.front_slot(self) -> Slot { @front.slot }

pub fn Copies.is_at_front(self, slot: Slot) -> Bool { @front.slot == slot }

// Drops the least recently used copies if they no longer fit.
pub fn Copies.set_budget(edit self, budget: Size) {
  @extras.truncate(budget)
  @budget = budget
}

pub inline fn Copies.bring_to_front(edit self, tree: Tree<T>, slot: Slot) {
  proved require @agree_with(tree) and tree.is_used(slot)
  claim @agree_with(tree) and @is_at_front(slot)

  if not @is_at_front(slot) { @switch_to(tree, slot) }
}

// Drops all but the items of the version in `slot`, and starts again with those at `root`, which is
// in a new tree.
pub fn Copies.start_afresh(edit self, tree: Tree<T>, slot: Slot, root: Slot) {
  proved require @agree_with(tree) and tree.is_used(slot)

  // With the jumps forgotten, this move leaves no copy behind, which would only be dropped.
  @jumps = Jumps {}
  @bring_to_front(tree, slot)
  self = Copies.new(root, replace(edit @front.items, []), @budget)
}

// Moves the front to a version that was just made from it. However far that is, it isn't a jump,
// since another copy wouldn't have saved any work.
pub fn Copies.advance_front(edit self, tree: Tree<T>, slot: Slot) {
  proved require @agree_with(tree) and tree.is_used(slot)
  proved require tree.parent(slot) == @front.slot
  claim never panics except [counts.overflow]
  claim @agree_with(tree) and @is_at_front(slot)

  tree.move_down(edit @front.items, slot)
  @front.slot = slot
  @distance_moved = counts.plus(@distance_moved, tree.distance_to_parent(slot))
  @clearance = 0
}

// Whether the front, if it had gone this far, would surely be the nearest copy to where it is now.
pub fn Copies.would_come_back(self, distance: Size) -> Bool {
  distance <= @clearance or @extras.is_empty()
}

// Counts a move there and back, which the front's items were spared.
pub fn Copies.count_round_trip(edit self, distance: Size) {
  @distance_moved = counts.plus(@distance_moved, 2 * distance)
}

// Moves every copy off a node that's about to be removed.
pub inline fn Copies.vacate(edit self, tree: Tree<T>, slot: Slot) {
  proved require @agree_with(tree) and tree.is_used(slot) and tree.can_remove(slot)
  claim @are_off(tree, slot)
  claim (old self).is_at_front(slot) or @front_slot() == (old self).front_slot()

  @clearance = 0
  if @front.slot == slot or @extras.any(extra => extra.slot == slot) { @move_off(tree, slot) }
}

fn Copies.move_off(edit self, tree: Tree<T>, slot: Slot) {
  proved require @agree_with(tree) and tree.is_used(slot) and tree.can_remove(slot)
  claim never panics except [counts.overflow]
  claim @are_off(tree, slot)
  claim (old self).is_at_front(slot) or @front_slot() == (old self).front_slot()

  neighbor = tree.nearest_neighbor(slot) else {
    @front.items = []
    @has_front = false
    @extras.clear()
    return
  }

  if @front.slot == slot {
    @distance_moved = counts.plus(@distance_moved, @front.move(tree, neighbor))
  }

  for at in 0..@extras.size {
    invariant every extra in @extras { extra.agrees_with(tree) }
    invariant every done in 0..at { @extras[done].slot != slot }

    if @extras[at].slot == slot {
      @distance_moved = counts.plus(@distance_moved, @extras[at].move(tree, neighbor))
    }
  }
}

fn Copies.switch_to(edit self, tree: Tree<T>, slot: Slot) {
  proved require @agree_with(tree) and tree.is_used(slot) and not @is_at_front(slot)
  claim never panics except [counts.overflow]
  claim @agree_with(tree) and @is_at_front(slot)

  nearest = @find_nearest(tree, slot)
  if @is_copy_due(tree, nearest, slot) {
    @consider_copy(tree, nearest, slot)
  } else {
    @promote(nearest)
  }

  distance = @front.move(tree, slot)
  @distance_moved = counts.plus(@distance_moved, distance)
  @clearance = distance
  @record_use(distance)
}

// Puts the jumper's items at the front, and leaves a copy where it is if the rule decides on that.
fn Copies.consider_copy(edit self, tree: Tree<T>, jumper: Size, target: Slot) {
  proved require @has_front and @agree_with(tree)
  proved require jumper <= @extras.size and tree.is_used(target)
  claim never panics except [counts.overflow]
  claim @agree_with(tree)

  match @decide(tree, jumper, target) {
    :leave_none | :save_up(_) => @promote(jumper)
    :gain_copy => @gain_copy(jumper)
    :fetch(idle, _) => @fetch(tree, idle, jumper)
  }
}

fn Copies.has_room(self) -> Bool { @extras.size < @budget }

// A copy's rank is its place in order of use, so the front's is 0.
fn Copies.slot_of(self, rank: Size) -> Slot {
  if rank == 0 { @front.slot } else { @extras[rank - 1].slot }
}

fn Copies.find_nearest(self, tree: Tree<T>, slot: Slot) -> Size {
  proved require @has_front and @agree_with(tree) and tree.is_used(slot) and @front.slot != slot
  claim never panics except [counts.overflow]
  claim result <= @extras.size

  if @extras.is_empty() { return 0 }
  if @extras.find_where(extra => extra.slot == slot) is some(at) { return at + 1 }

  var walks = List.filled_by(1 + @extras.size, rank => Walk.new(@slot_of(rank), slot))
  tree.find_shortest(edit walks)
}

// Fetches the copy at `idle` to where the one at `rank` is, and puts it at the front.
fn Copies.fetch(edit self, tree: Tree<T>, idle: Size, rank: Size) {
  proved require @has_front and @agree_with(tree)
  proved require rank <= @extras.size and 1 <= idle <= @extras.size and idle != rank
  claim never panics except [counts.overflow]
  claim @agree_with(tree)

  @promote(idle)
  @front.fetch(tree, @extras[if rank < idle { rank } else { rank - 1 }])
  @copies_made = counts.plus(@copies_made, 1)
}

// Puts a new copy of the one at `rank` at the front. Nothing else copies every item, so a large one
// is paid for just once for each extra copy.
inline fn Copies.gain_copy(edit self, rank: Size) {
  // The room comes first, so the budget isn't exceeded even while the items are being copied.
  proved require rank <= @extras.size < @budget

  gained = if rank == 0 { copy @front } else { copy @extras[rank - 1] }
  @extras.insert(0, replace(edit @front, gained))
  @copies_made = counts.plus(@copies_made, 1)
}

fn Copies.promote(edit self, rank: Size) {
  for at in 0..rank { swap(edit @front, edit @extras[at]) }
}

// Returns how far the copy went.
fn RealCopy.move(edit self, tree: Tree<T>, slot: Slot) -> Int {
  proved require @agrees_with(tree) and tree.is_used(slot)
  claim never panics except [counts.overflow]
  claim @slot == slot and @agrees_with(tree)

  tree.move_items(edit @items, replace(edit @slot, slot), slot)
}

fn RealCopy.fetch(edit self, tree: Tree<T>, source: RealCopy<T>) {
  proved require @agrees_with(tree) and source.agrees_with(tree)
  claim never panics
  claim @slot == source.slot and @agrees_with(tree)

  tree.fetch_items(edit @items, replace(edit @slot, source.slot), source.items, source.slot)
}

// The claims above are written in terms of these definitions, which are never compiled.

// Whether every copy is on a node of the tree and has that version's items, and there's a front
// copy for as long as there's a node.
pub spec fn Copies.agree_with(self, tree: Tree<T>) -> Bool {
  if @item_count != tree.item_count or @front.slot >= tree.slot_count() { return false }
  if not @has_front {
    return @extras.is_empty() and every slot: Slot { not tree.is_used(slot) }
  }

  @front.agrees_with(tree) and every extra in @extras { extra.agrees_with(tree) }
}

// Whether there's just the front copy, and no past move is counted or can affect a later one.
pub spec fn Copies.are_as_new(self) -> Bool {
  @has_front
    and @extras.is_empty()
    and (@copies_made, @distance_moved) == (0, 0)
    and (@jumps, @all_jumps, @front.last_use) == (Jumps {}, Jumps {}, LastUse {})
    and @last_decision is :leave_none
    and @clearance == 0
}

// Whether they'll agree with the tree once a node has gone.
pub spec fn Copies.are_off(self, tree: Tree<T>, slot: Slot) -> Bool {
  if @has_front {
    @agree_with(tree) and @front.slot != slot and every extra in @extras { extra.slot != slot }
  } else {
    @extras.is_empty()
      and @front.slot < tree.slot_count()
      and every other: Slot { other == slot or not tree.is_used(other) }
  }
}

spec fn Copies.can_carry_out(self, decision: Decision, jumper: Size) -> Bool {
  match decision {
    :leave_none | :save_up(_) => true
    :gain_copy => @has_room()
    :fetch(rank, _) => 1 <= rank <= @extras.size and rank != jumper
  }
}

spec fn RealCopy.agrees_with(self, tree: Tree<T>) -> Bool {
  tree.is_used(@slot) and identical(@items, tree.items(@slot))
}
