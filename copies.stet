// A store's real copies. This decides which one moves to a version, and when to spend another.

import ./counts
import ./tree { Slot, Tree, Walk }

// A move of up to this many changes is cheap enough to repeat forever. A longer one is a jump.
const short_move = 16

// Going somewhere far and coming back isn't yet a pattern, but a third jump is.
const free_jumps = 2

type Count = Int where it >= 0

// A number of jumps, and how many changes they crossed.
type Jumps { count: Count = 0, distance: Count = 0 }

// The items of the version in `slot`.
type RealCopy<T: Owned + Copy> {
  slot: Slot,
  items: List<T>,
  // What `all_jumps` was when this was last the front.
  used_at: Jumps = Jumps {},
  // How far a jump has looked for it since then, without getting there.
  searched: Int = 0,
}

pub type Copies<T: Owned + Copy> {
  front: RealCopy<T>,
  // The extra copies, starting with the one that was used last.
  extras: List<RealCopy<T>> = [],
  // This is false once the last version has gone, and the front's items with it.
  has_front: Bool = true,
  pub readonly item_count: Size,
  pub readonly budget: Size,
  // The jumps that have been made since a copy was last considered.
  jumps: Jumps = Jumps {},
  // No extra copy is asked to make way until those have crossed this many changes.
  wait: Int = 0,
  // This is the clock by which an extra copy's idle time is told.
  all_jumps: Jumps = Jumps {},
  // No extra copy is nearer to the front than this.
  clearance: Int = 0,
  pub readonly copies_made: Int = 0,
  pub readonly distance_moved: Int = 0,
}
  // The extra copies are within the budget.
  claim @extras.size <= @budget
  claim @front.items.size <= @item_count
    and every extra in @extras { extra.items.size <= @item_count }

pub fn Copies.new(slot: Slot, take items: List<T>, budget: Size) -> Copies<T> {
  Copies { item_count: items.size, front: RealCopy { slot, items }, budget }
}

pub fn Copies.count(self) -> Size { Int(@has_front) + @extras.size }

pub fn Copies.front_items(self) -> [T] { @front.items }

pub fn Copies.front_slot(self) -> Slot { @front.slot }

pub fn Copies.is_at_front(self, slot: Slot) -> Bool { @front.slot == slot }

// Drops the least recently used copies if they no longer fit.
pub fn Copies.set_budget(edit self, budget: Size) {
  @extras.truncate(budget)
  @budget = budget
}

pub inline fn Copies.bring_to_front(edit self, tree: Tree<T>, slot: Slot) {
  proved require @agree_with(tree) and tree.is_used(slot)
  claim @agree_with(tree) and @is_at_front(slot)

  if not @is_at_front(slot) { @switch_to(tree, slot) }
}

// Drops all but the items of the version in `slot`, and starts again with those at `root`, which is
// in a new tree.
pub fn Copies.start_afresh(edit self, tree: Tree<T>, slot: Slot, root: Slot) {
  proved require @agree_with(tree) and tree.is_used(slot)

  // With the jumps forgotten, this move leaves no copy behind, which would only be dropped.
  @jumps = Jumps {}
  @bring_to_front(tree, slot)
  self = Copies.new(root, replace(edit @front.items, []), @budget)
}

// Moves the front to a version that was just made from it. However far that is, it isn't a jump,
// since another copy wouldn't have saved any work.
pub fn Copies.advance_front(edit self, tree: Tree<T>, slot: Slot) {
  proved require @agree_with(tree) and tree.is_used(slot)
  proved require tree.parent(slot) == @front.slot
  claim never panics except [counts.overflow]
  claim @agree_with(tree) and @is_at_front(slot)

  tree.move_down(edit @front.items, slot)
  @front.slot = slot
  @distance_moved = counts.plus(@distance_moved, tree.distance_to_parent(slot))
  @clearance = 0
}

// Whether the front, if it had gone this far, would surely be the nearest copy to where it is now.
pub fn Copies.would_come_back(self, distance: Size) -> Bool {
  distance <= @clearance or @extras.is_empty()
}

// Counts a move there and back, which the front's items were spared.
pub fn Copies.count_round_trip(edit self, distance: Size) {
  @distance_moved = counts.plus(@distance_moved, 2 * distance)
}

// Moves every copy off a node that's about to be removed.
pub inline fn Copies.vacate(edit self, tree: Tree<T>, slot: Slot) {
  proved require @agree_with(tree) and tree.is_used(slot) and tree.can_remove(slot)
  claim @are_off(tree, slot)
  claim (old self).is_at_front(slot) or @front_slot() == (old self).front_slot()

  @clearance = 0
  if @front.slot == slot or @extras.any(extra => extra.slot == slot) { @move_off(tree, slot) }
}

fn Copies.move_off(edit self, tree: Tree<T>, slot: Slot) {
  proved require @agree_with(tree) and tree.is_used(slot) and tree.can_remove(slot)
  claim never panics except [counts.overflow]
  claim @are_off(tree, slot)
  claim (old self).is_at_front(slot) or @front_slot() == (old self).front_slot()

  neighbor = tree.nearest_neighbor(slot) else {
    @front.items = []
    @has_front = false
    @extras.clear()
    return
  }

  if @front.slot == slot {
    @distance_moved = counts.plus(@distance_moved, @front.move(tree, neighbor))
  }

  for at in 0..@extras.size {
    invariant every extra in @extras { extra.agrees_with(tree) }
    invariant every done in 0..at { @extras[done].slot != slot }

    if @extras[at].slot == slot {
      @distance_moved = counts.plus(@distance_moved, @extras[at].move(tree, neighbor))
    }
  }
}

fn Copies.switch_to(edit self, tree: Tree<T>, slot: Slot) {
  proved require @agree_with(tree) and tree.is_used(slot) and not @is_at_front(slot)
  claim never panics except [counts.overflow]
  claim @agree_with(tree) and @is_at_front(slot)

  nearest = @find_nearest(tree, slot)
  if @is_copy_due() and not tree.is_within(@slot_of(nearest), slot, @small_jump()) {
    @duplicate(tree, nearest, slot)
    @jumps = Jumps {}
  } else {
    @promote(nearest)
  }

  distance = @front.move(tree, slot)
  @distance_moved = counts.plus(@distance_moved, distance)
  @clearance = distance
  if distance > short_move {
    @jumps.add(distance)
    @all_jumps.add(distance)
  }

  @front.used_at = @all_jumps
  @front.searched = 0
}

inline fn Jumps.add(edit self, distance: Count) {
  @count = counts.plus(@count, 1)
  @distance = counts.plus(@distance, distance)
}

// A copy waits until the jumps have written as many items as it would. So even if it's never used,
// copying at most doubles the work.
fn Copies.is_copy_due(self) -> Bool {
  @jumps.count >= free_jumps
    and @jumps.distance >= @item_count
    and (@jumps.distance >= @wait or @extras.size < @budget)
}

// A jump of up to this many changes leaves no copy behind. When that would take another's place, a
// small jump mustn't spend what the large ones have paid for.
fn Copies.small_jump(self) -> Int {
  proved require @is_copy_due()

  if @extras.is_empty() or @extras.size < @budget { return short_move }
  max(short_move, @jumps.distance / @jumps.count / 2)
}

// A copy's rank is its place in order of use, so the front's is 0.
fn Copies.slot_of(self, rank: Size) -> Slot {
  if rank == 0 { @front.slot } else { @extras[rank - 1].slot }
}

fn Copies.find_nearest(self, tree: Tree<T>, slot: Slot) -> Size {
  proved require @has_front and @agree_with(tree) and tree.is_used(slot) and @front.slot != slot
  claim never panics except [counts.overflow]
  claim result <= @extras.size

  if @extras.is_empty() { return 0 }
  if @extras.find_where(extra => extra.slot == slot) is some(at) { return at + 1 }

  var walks = List.filled_by(1 + @extras.size, rank => Walk.new(@slot_of(rank), slot))
  find_shortest(tree, edit walks)
}

// Measures the paths side by side, so that a long one costs no more than the shortest.
inline fn find_shortest<T: Owned + Copy>(tree: Tree<T>, edit walks: [Walk]) -> Size {
  proved require walks.size > 0
  proved require every walk in walks {
    walk.is_in(tree) and walk.distance == 0 and not walk.has_arrived()
  }

  claim never panics except [counts.overflow]
  claim result < walks.size and walks[result].has_arrived()
  claim every walk in walks { walk.steps <= walks[result].distance <= walk.distance }

  // The first to arrive takes the fewest steps, but another may cross fewer changes. So each goes
  // on for as long as it could still win, or tie.
  var shortest: Size = walks.size, limit = Int.max_value(), is_any_going = true
  spec var round = 0
  while is_any_going {
    // Each walk that's still going has taken one step in every round.
    invariant is_leading(walks, shortest, limit)
    invariant every walk in walks {
      walk.is_in(tree)
        and walk.steps <= round
        and (is_out(walk, limit) or (is_any_going and walk.steps == round))
    }

    invariant not is_any_going or round <= Int.max_value()
    decreases Int.max_value() - round

    is_any_going = false
    for at in 0..walks.size {
      // `shortest` is the best that has arrived so far.
      invariant is_leading(walks, shortest, limit)
      invariant every other, walk in walks {
        walk.is_in(tree)
          and walk.steps <= round + Int(other < at)
          and (is_out(walk, limit) or walk.steps == round + Int(other < at))
          and (is_out(walk, limit) or other >= at or is_any_going)
      }

      invariant not is_any_going or round < Int.max_value()

      edit walk = walks[at]
      if is_out(walk, limit) { continue }
      tree.step(edit walk)
      if not walk.has_arrived() {
        is_any_going = true
      } else if (walk.distance - 1, at) < (limit, shortest) {
        (limit, shortest) = (walk.distance - 1, at)
        for edit rival in walks { tree.rule_out(edit rival, limit) }
      }
    }

    spec round += 1
  }

  shortest
}

fn is_out(walk: Walk, limit: Int) -> Bool { walk.has_arrived() or walk.distance > limit }

// Puts a duplicate of one copy at the front, to jump to `target`. If the budget is spent and no
// extra copy makes way, that copy goes to the front itself.
fn Copies.duplicate(edit self, tree: Tree<T>, rank: Size, target: Slot) {
  proved require @has_front and @agree_with(tree) and rank <= @extras.size and tree.is_used(target)
  claim never panics except [counts.overflow]
  claim @agree_with(tree)

  @wait = 0
  if @extras.size < @budget {
    @gain_copy(rank)
  } else if @find_idle(tree, rank, target) is some(idle) {
    @fetch(tree, idle, rank)
  } else {
    return @promote(rank)
  }

  @copies_made = counts.plus(@copies_made, 1)
}

// The least recently used extra copy that no longer earns its place, and that the jumps have paid
// to fetch. It's never the one that's about to jump.
fn Copies.find_idle(edit self, tree: Tree<T>, jumper: Size, target: Slot) -> Size? {
  proved require @has_front
    and @agree_with(tree)
    and jumper <= @extras.size
    and tree.is_used(target)
  claim never panics except [counts.overflow]
  claim @agree_with(tree)
  claim if result is some(rank) { 1 <= rank <= @extras.size and rank != jumper }

  if @extras.is_empty() { return none }
  jump = tree.distance(@slot_of(jumper), target)
  paid = counts.plus(@jumps.distance, jump)
  for rank in reverse 1..=@extras.size {
    // A search for a distant extra copy goes all the way to its reach. Waiting for that to double
    // keeps all the searches together in proportion to the jumps.
    reach = @reach(rank, jump)
    if rank == jumper or reach / 2 < @extras[rank - 1].searched { continue }

    // Only the jumper looks that far, or the cost would be multiplied by the number of copies.
    has_neighbor = @has_other_within(tree, rank, min(reach, jump))
    limit = if has_neighbor { max(reach, paid) } else { reach }
    if tree.distance_within(@slot_of(jumper), @slot_of(rank), limit) is some(distance) {
      // The same jumps mustn't pay to fetch one extra copy after another.
      @wait = distance
      return rank
    }

    @extras[rank - 1].searched = reach

    // This one may be used too often for its reach ever to get here, so save up for it.
    if has_neighbor { @wait = counts.plus(paid, paid) }
  }

  none
}

fn Copies.has_other_within(self, tree: Tree<T>, rank: Size, reach: Int) -> Bool {
  proved require @has_front and @agree_with(tree) and rank <= @extras.size
  claim never panics except [counts.overflow]

  for other in 0..=@extras.size {
    if other != rank and tree.is_within(@slot_of(other), @slot_of(rank), reach) { return true }
  }

  false
}

// An extra copy earns its place unless another copy is this near. It saves that copy a trip there
// and back, and stays until the jumps since it was last used, with this one, have cost as much.
fn Copies.reach(self, rank: Size, jump: Int) -> Int {
  used_at = @extras[rank - 1].used_at
  count = counts.plus(@all_jumps.count - used_at.count, 1)
  distance = counts.plus(@all_jumps.distance - used_at.distance, jump)

  // Otherwise a few short jumps could have to search as far as some long ones had gone before them.
  min(distance / 2, count.saturating_mul(jump))
}

// Fetches the copy at `idle` to where the one at `rank` is, and puts it at the front.
fn Copies.fetch(edit self, tree: Tree<T>, idle: Size, rank: Size) {
  proved require @has_front and @agree_with(tree)
  proved require rank <= @extras.size and 1 <= idle <= @extras.size and idle != rank
  claim never panics
  claim @agree_with(tree)

  @promote(idle)
  @front.fetch(tree, @extras[if rank < idle { rank } else { rank - 1 }])
}

// Nothing else copies every item, so a large one is paid for just once for each extra copy.
inline fn Copies.gain_copy(edit self, rank: Size) {
  // The room comes first, so the budget isn't exceeded even while the items are being copied.
  proved require rank <= @extras.size < @budget

  gained = if rank == 0 { copy @front } else { copy @extras[rank - 1] }
  @extras.insert(0, replace(edit @front, gained))
}

fn Copies.promote(edit self, rank: Size) {
  for at in 0..rank { swap(edit @front, edit @extras[at]) }
}

// Returns how far the copy went.
fn RealCopy.move(edit self, tree: Tree<T>, slot: Slot) -> Int {
  proved require @agrees_with(tree) and tree.is_used(slot)
  claim never panics except [counts.overflow]
  claim @slot == slot and @agrees_with(tree)

  tree.move_items(edit @items, replace(edit @slot, slot), slot)
}

fn RealCopy.fetch(edit self, tree: Tree<T>, source: RealCopy<T>) {
  proved require @agrees_with(tree) and source.agrees_with(tree)
  claim never panics
  claim @slot == source.slot and @agrees_with(tree)

  tree.fetch_items(edit @items, replace(edit @slot, source.slot), source.items, source.slot)
}

// The claims above are written in terms of these definitions, which are never compiled.

// Whether every copy is on a node of the tree and has that version's items, and there's a front
// copy for as long as there's a node.
pub spec fn Copies.agree_with(self, tree: Tree<T>) -> Bool {
  if @item_count != tree.item_count or @front.slot >= tree.slot_count() { return false }
  if not @has_front {
    return @extras.is_empty() and every slot: Slot { not tree.is_used(slot) }
  }

  @front.agrees_with(tree) and every extra in @extras { extra.agrees_with(tree) }
}

// Whether there's just the front copy, and no past move is counted or can affect a later one.
pub spec fn Copies.are_as_new(self) -> Bool {
  @has_front
    and @extras.is_empty()
    and (@copies_made, @distance_moved) == (0, 0)
    and (@jumps, @all_jumps, @front.used_at) == (Jumps {}, Jumps {}, Jumps {})
    and (@wait, @clearance, @front.searched) == (0, 0, 0)
}

// Whether they'll agree with the tree once a node has gone.
pub spec fn Copies.are_off(self, tree: Tree<T>, slot: Slot) -> Bool {
  if @has_front {
    @agree_with(tree) and @front.slot != slot and every extra in @extras { extra.slot != slot }
  } else {
    @extras.is_empty()
      and @front.slot < tree.slot_count()
      and every other: Slot { other == slot or not tree.is_used(other) }
  }
}

spec fn RealCopy.agrees_with(self, tree: Tree<T>) -> Bool {
  tree.is_used(@slot) and identical(@items, tree.items(@slot))
}

// Whether the walk at `shortest` is the shortest of those that have arrived, and `limit` is just
// under its length. Until one arrives, it's past the end, and there's no limit.
spec fn is_leading(walks: [Walk], shortest: Size, limit: Int) -> Bool {
  leader = walks.get(shortest)
    else return limit == Int.max_value() and every walk in walks { not walk.has_arrived() }

  leader.has_arrived() and limit == leader.distance - 1 and every walk in walks {
    walk.steps <= leader.distance and if walk.has_arrived() { leader.distance <= walk.distance }
  }
}
