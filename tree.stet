// The family tree of a store's versions. It holds no items, only the difference between each
// version and its parent.

part measuring, proofs/forks, proofs/tree

import ./change { Direction, Snapshot }
import ./counts
import ./difference { Difference }
import ./path { Leg, connects }

// Making room for this many steps at once saves most moves from growing their list.
const usual_descent = 32

// A long history's nodes mostly lie in order, so a walk back along one starts to load this far
// ahead.
const slots_ahead = 64

// A node's position in the tree's list.
pub type Slot = Size

// A handle to one version. It's small, and can be copied, compared and used as a key. It has its
// store's id, so a store with a different one refuses it.
pub type Version { internal slot: Slot, serial: Int, internal store_id: Int }

pub Version is Equal

// A released node stays in the tree for as long as it joins two or more branches.
type State = held | released | vacant

type Node<T: Owned + Copy> {
  state: State,
  // Serials count up and are never reused. So a node's is greater than its ancestors', and tells it
  // from every node that has had its slot.
  serial: Int,
  parent: Slot?,
  difference: Difference<T>,
  // How far this would be from the original, if no differences had ever been joined. A u32 fits in
  // a node's padding, and stopping at its limit can only make two nodes seem nearer.
  depth: u32 = 0,
  child_count: Size = 0,
  // The children's slots, combined by exclusive or. A child only has to be found when it's the only
  // one, and then this is its slot.
  child_mix: u64 = 0,
  // The serials of this version and of all that it was made from, even those that have been
  // collected. A build leaves this out.
  lineage: ProofOnly<SpecSet<Int>>,
}

pub type Tree<T: Owned + Copy> {
  pub readonly store_id: Int,
  nodes: List<Node<T>>,
  vacant: List<Slot>,
  pub readonly next_serial: Int,
  // All the joins together have made no path shorter by more than this.
  shortening: Int = 0,
  // What the version in each slot should read. A build leaves these out.
  pub readonly snapshots: ProofOnly<List<Snapshot<T>>>,
  pub readonly item_count: ProofOnly<Size>,
}
  claim @next_serial > 0 and every node in @nodes { 0 <= node.serial < @next_serial }
  // The vacant list has just the vacant slots, and has none twice.
  claim @vacant.size == @nodes.count(node => node.state is :vacant)
  claim every slot in @vacant { slot < @nodes.size and @nodes[slot].state is :vacant }
  claim every j in 0..@vacant.size {
    every i in 0..j { @vacant[i] != @vacant[j] }
  }
  // Each node knows its children.
  claim every slot in 0..@nodes.size {
    if @is_used(slot) { @nodes[slot].child_count == count_children(@nodes, slot) }
  }
  claim every slot in 0..@nodes.size {
    if @is_used(slot) { is_mix_right(@nodes, slot) }
  }
  claim every slot, node in @nodes {
    if node.parent is some(parent) {
      @is_used(slot) and @is_used(parent) and @nodes[parent].serial < node.serial
    }
  }
  // A vacant slot or a root holds no changes.
  claim every node in @nodes { node.parent is not none or node.difference.size() == 0 }
  // There's only one root, which is older than every other node.
  claim every root in 0..@nodes.size {
    every slot in 0..@nodes.size {
      if @is_root(root) and @is_used(slot) and slot != root {
        @nodes[root].serial < @nodes[slot].serial
      }
    }
  }
  claim @snapshots.size == @nodes.size
    and every snapshot in @snapshots { snapshot.items.size == @item_count }
  // Each difference leads from the parent's items to the child's.
  claim every slot, node in @nodes {
    if node.parent is some(parent) { node.difference.leads(@items(parent), @items(slot)) }
  }
  // However many versions are collected, the one where two others forked isn't.
  claim keeps_forks(@nodes)
  // A node keeps the lineage and the items that it was made with.
  claim every pub method {
    every slot, was in old @nodes {
      if was.state is not :vacant and @is_used(slot) {
        @nodes[slot].serial == was.serial
          and identical(@nodes[slot].lineage, was.lineage)
          and identical(@items(slot), (old self).items(slot))
      }
    }
  }

// Its serials count up from `first_serial`, so it refuses any handle with an earlier one.
pub fn Tree.new(store_id: Int, snapshot: ProofOnly<Snapshot<T>>, first_serial: Int) -> Tree<T> {
  proved require first_serial >= 0
  claim result.store_id == store_id and result.held_count() == 1 and result.is_collected()
  claim identical(result.snapshots, [snapshot])
  claim every version: Version {
    result.has(version) == (version == result.original(first_serial))
  }

  root = Node<T> {
    state: :held,
    serial: first_serial,
    parent: none,
    difference: Difference.empty(),
    lineage: proof_only(SpecSet<Int>().with_key(first_serial)),
  }

  Tree {
    store_id,
    nodes: [root],
    vacant: [],
    next_serial: counts.plus(first_serial, 1),
    snapshots: proof_only([snapshot]),
    item_count: proof_only(snapshot.items.size),
  }
}

// The only version in a new tree.
pub fn Tree.original(self, first_serial: Int) -> Version { @handle(0, first_serial) }

fn Tree.handle(self, slot: Slot, serial: Int) -> Version {
  Version { slot, serial, store_id: @store_id }
}

pub fn Tree.owns(self, version: Version) -> Bool { version.store_id == @store_id }

pub fn Tree.has(self, version: Version) -> Bool {
  @owns(version)
    and @nodes.get(version.slot) is some(node)
    and node.serial == version.serial
    and node.state is :held
}

// The handle to a node's version, unless that's been released.
pub fn Tree.held_version(self, slot: Slot) -> Version? {
  node = @nodes[slot]
  if node.state is :held { @handle(slot, node.serial) } else { none }
}

// The handle that `add` will return next, if the tree doesn't change first.
pub fn Tree.next_version(self) -> Version { @handle(@vacant.last() else @nodes.size, @next_serial) }

// Uses up that handle, without adding a node for it.
pub fn Tree.skip_version(edit self) { @next_serial = counts.plus(@next_serial, 1) }

// Makes room for the next node, so that `add` takes constant time even if a read calls it. If that
// will overwrite a vacant node, this starts to load it.
pub inline fn Tree.prepare_to_add(edit self) {
  claim identical(self, old self)

  if @vacant.last() is some(slot) { @nodes.prefetch(slot) } else { @nodes.reserve(1) }
}

pub fn Tree.parent(self, slot: Slot) -> Slot? { @nodes[slot].parent }

pub fn Tree.distance_to_parent(self, slot: Slot) -> Size { @nodes[slot].distance_to_parent() }

pub fn Tree.slot_count(self) -> Size { @nodes.size }

pub fn Tree.node_count(self) -> Int { @nodes.size - @vacant.size }

// How many changes the tree holds in all.
pub fn Tree.change_count(self) -> Int {
  claim never panics except [counts.overflow]
  claim 0 <= result <= @item_count * max(@node_count() - 1, 0)

  proof changes_are_few(self)
  var total = 0
  for node in @nodes { total = counts.plus(total, node.difference.size()) }
  total
}

pub fn Tree.add(
  edit self,
  parent: Slot,
  take difference: Difference<T>,
  snapshot: ProofOnly<Snapshot<T>>,
) -> Version {
  proved require @is_used(parent) and difference.leads(@items(parent), snapshot.items)
  claim never panics except [counts.overflow]
  claim @held_count() == (old self).held_count() + 1
    and if (old self).is_collected() { @is_collected() }

  // The list of slots only grows when it's full.
  claim @slot_count() == max((old self).slot_count(), (old self).node_count() + 1)
  claim @node_count() == (old self).node_count() + 1
  claim result == (old self).next_version() and @parent(result.slot) == parent
  claim identical(@items(result.slot), snapshot.items)
  claim identical(@nodes[result.slot].lineage, (old @nodes)[parent].lineage.with_key(result.serial))
  claim every slot: Slot {
    if (old self).is_used(slot) { identical(@items(slot), (old self).items(slot)) }
  }

  claim not (old self).has_issued(result) and not (old self).is_used(result.slot)
  claim every version: Version {
    @has(version) == ((old self).has(version) or version == result)
  }

  claim every slot: Slot {
    @is_used(slot) == ((old self).is_used(slot) or slot == result.slot)
  }

  serial = @next_serial
  @next_serial = counts.plus(@next_serial, 1)
  lineage: ProofOnly<SpecSet<Int>> = proof_only(@nodes[parent].lineage.with_key(serial))
  depth = u32.of(Int(@nodes[parent].depth) + difference.distance()) else u32.max_value()
  node = Node { state: :held, serial, parent, difference, depth, lineage }
  slot = @vacant.pop() else @nodes.size
  proof mix_of_few(@nodes, slot, none, @nodes.size)
  if slot == @nodes.size {
    @nodes.push(node)
    @snapshots = proof_only(@snapshots + [snapshot])
  } else {
    @nodes[slot] = node
    @snapshots = proof_only(@snapshots.with_item_at(slot, snapshot))
  }

  @nodes[parent].add_child(slot)
  proof mixes_follow_parent(old @nodes, @nodes, slot)
  proof adding_keeps_forks(old self, @nodes, slot, parent)
  @handle(slot, serial)
}

// Ends the life of a node's handle. The node stays in the tree until it's removed.
pub fn Tree.release(edit self, slot: Slot) {
  proved require @is_used(slot) and @held_version(slot) is not none
  claim @held_count() == (old self).held_count() - 1

  @nodes[slot].state = :released
  proof releasing_keeps_forks(old self, @nodes)
}

pub fn Tree.can_remove(self, slot: Slot) -> Bool {
  @nodes[slot].state is :released and @nodes[slot].child_count <= 1
}

// Whichever of a removable node's parent and child is nearer, or none if it's the last node.
pub fn Tree.nearest_neighbor(self, slot: Slot) -> Slot? {
  proved require @is_used(slot) and @can_remove(slot)
  claim never panics
  claim if result is some(neighbor) {
    neighbor != slot and @is_used(neighbor)
  } else {
    every other: Slot { other == slot or not @is_used(other) }
  }

  proof family_of_a_removable_node(self, slot)
  node = @nodes[slot]
  child = @only_child(slot) else return node.parent
  parent = node.parent else return child
  if node.difference.size() < @nodes[child].difference.size() { parent } else { child }
}

// Frees a node's slot. If it has a child, that takes its place in the tree.
pub fn Tree.remove(edit self, slot: Slot, item_count: Size) {
  require @can_remove(slot)
  proved require item_count == @item_count

  claim never panics
  claim every version: Version { @has(version) == (old self).has(version) }
  claim every other: Slot {
    other == slot or @is_used(other) == (old self).is_used(other)
  }

  claim @held_count() == (old self).held_count() and @is_pruned_from(old self, slot)

  proof family_of_a_removable_node(self, slot)
  parent = @nodes[slot].parent
  heir = @only_child(slot)
  prove if parent is some(above) { 1 <= @nodes[above].child_count <= @nodes.size }
  earlier = replace(edit @nodes[slot].difference, Difference.empty())
  if heir is some(child) {
    later = replace(edit @nodes[child].difference, Difference.empty())
    @nodes[child].parent = parent

    // A child that becomes the root has nothing to differ from.
    if parent is some(above) {
      apart = earlier.distance() + later.distance()
      @nodes[child].difference = join(
        earlier,
        later,
        item_count,
        proof_only(@snapshots[above]),
        proof_only(@snapshots[slot]),
        proof_only(@snapshots[child]),
      )
      @nodes[above].add_child(child)
      @shortening = @shortening.saturating_add(apart - @nodes[child].distance_to_parent())
    }

    proof mixes_follow_parent(old @nodes, @nodes, child)
  }

  prove every other: Slot {
    if other != slot and (old self).is_used(other) { is_mix_right(@nodes, other) }
  }

  spec adopted = @nodes
  if parent is some(above) { @nodes[above].remove_child(slot) }
  @nodes[slot].parent = none
  @nodes[slot].state = :vacant
  @vacant.push(slot)
  proof mixes_follow_parent(adopted, @nodes, slot)
  proof removing_keeps_forks(old self, @nodes, slot)
}

inline fn join<T: Owned + Copy>(
  take earlier: Difference<T>,
  take later: Difference<T>,
  item_count: Size,
  first: ProofOnly<Snapshot<T>>,
  middle: ProofOnly<Snapshot<T>>,
  last: ProofOnly<Snapshot<T>>,
) -> Difference<T> {
  proved require earlier.leads(first.items, middle.items) and later.leads(middle.items, last.items)
  proved require item_count == first.items.size
  claim result.leads(first.items, last.items)

  earlier.followed_by(later, item_count)
}

// Turns the items of one version into those of another. It undoes the differences back to their
// common ancestor, and then applies those that lead down from there. Returns the distance.
pub fn Tree.move_items(self, edit items: [T], start: Slot, end: Slot) -> Int {
  proved require @is_used(start) and @is_used(end) and identical(items, @items(start))
  claim never panics except [counts.overflow]
  claim identical(items, @items(end))

  var up = start, down = end, descent = List<Slot>(), distance = 0
  while up != down {
    invariant @is_used(up) and @is_used(down) and identical(items, @items(up))
    invariant @climbs(descent, end, down)
    decreases @nodes[up].serial + @nodes[down].serial

    if @is_younger(up, down) {
      @move_up(edit items, up)
      distance = counts.plus(distance, @nodes[up].distance_to_parent())
      up = @step_up(up)
    } else {
      if descent.is_empty() { descent.reserve(usual_descent) }
      descent.push(down)
      distance = counts.plus(distance, @nodes[down].distance_to_parent())
      down = @step_up(down)
    }
  }

  for at, slot in reverse descent {
    invariant identical(items, @items(descent.get(at) else down))

    @move_down(edit items, slot)
  }

  distance
}

// Turns a node's items into its parent's.
inline fn Tree.move_up(self, edit items: [T], slot: Slot) {
  proved require @is_used(slot) and not @is_root(slot) and identical(items, @items(slot))
  claim never panics
  claim @parent(slot) is some(parent) and identical(items, @items(parent))

  @nodes[slot].difference.undo(edit items)
}

// Turns the items of a node's parent into the node's own.
pub inline fn Tree.move_down(self, edit items: [T], slot: Slot) {
  proved require @is_used(slot)
    and @parent(slot) is some(parent)
    and identical(items, @items(parent))
  claim never panics
  claim identical(items, @items(slot))

  @nodes[slot].difference.apply(edit items)
}

// Turns the items of one version into those of another, which `source` already has. It copies just
// the items that the path between them changes, and each of those once, since any may be large.
pub fn Tree.fetch_items(self, edit items: [T], start: Slot, source: [T], end: Slot) {
  proved require @is_used(start) and identical(items, @items(start))
  proved require @is_used(end) and identical(source, @items(end))
  claim never panics
  claim identical(items, source)

  var is_copied = List.filled(items.size, false), uncopied: Int = items.size
  var up = start, down = end
  while up != down and uncopied > 0 {
    invariant @is_used(up) and @is_used(down)
    invariant is_copied.size == items.size and uncopied == is_copied.count(is_done => not is_done)
    invariant every index in 0..items.size {
      if is_copied[index] {
        identical(items[index], source[index])
      } else {
        identical(items[index], @items(up)[index]) and identical(source[index], @items(down)[index])
      }
    }

    decreases @nodes[up].serial + @nodes[down].serial

    slot = if @is_younger(up, down) { up } else { down }
    parent = @step_up(slot)
    @nodes.prefetch(slot - slots_ahead)
    difference = @nodes[slot].difference
    prove difference.leads(@items(parent), @items(slot))

    // An item that isn't copied here is the same on both sides of this step.
    prove every index in 0..items.size {
      difference.at(index) is not none or identical(@items(parent)[index], @items(slot)[index])
    }

    uncopied -= difference.fetch_items(edit items, source, edit is_copied)
    if slot == up { up = parent } else { down = parent }
  }
}

// The differences that lead from one version to another, in order.
pub fn Tree.legs(self, start: Slot, end: Slot) -> List<Leg<T>> {
  proved require @is_used(start) and @is_used(end)
  claim never panics
  claim connects(result, @snapshots[start], @snapshots[end])
  claim if start == end { result.is_empty() }

  var up = start, down = end, ascent = List<Leg<T>>(), descent = List<Leg<T>>()
  while up != down {
    invariant @is_used(up) and connects(ascent, @snapshots[start], @snapshots[up])
    invariant @is_used(down) and connects(descent.reversed(), @snapshots[down], @snapshots[end])
    decreases @nodes[up].serial + @nodes[down].serial

    if @is_younger(up, down) {
      ascent.push(@leg(up, :backward))
      up = @step_up(up)
    } else {
      descent.push(@leg(down, :forward))
      down = @step_up(down)
    }
  }

  // A merge's paths usually only descend, and then the legs needn't be copied.
  descent.reverse()
  if ascent.is_empty() { return descent }
  ascent.append(descent)
  ascent
}

// The latest version that two nodes were both made from, which may be one of them. If it's neither,
// it joins two branches, so it's still here even if it has been released.
pub fn Tree.fork(self, one: Slot, other: Slot) -> Version {
  proved require @is_used(one) and @is_used(other)
  claim never panics
  claim terminates
  claim @is_used(result.slot) and @fork_slot(one, other) == result.slot

  proof unfold keeps_forks(@nodes)
  var left = one, right = other
  while left != right {
    invariant @is_used(left) and @is_used(right)
    invariant every serial: Int {
      @are_made_from(left, right, serial) == @are_made_from(one, other, serial)
    }

    decreases @nodes[left].serial + @nodes[right].serial

    if @is_younger(left, right) { left = @step_up(left) } else { right = @step_up(right) }
  }

  proof fork_is_unique(self, left, one, other)
  @handle(left, @nodes[left].serial)
}

// The difference between a node and its parent, as part of a path.
inline fn Tree.leg(self, slot: Slot, direction: Direction) -> Leg<T> {
  spec above = @snapshots[@parent(slot) else slot]
  proved require @is_used(slot) and not @is_root(slot)
  claim identical(result.start, if direction is :forward { above } else { @snapshots[slot] })
  claim identical(result.end, if direction is :forward { @snapshots[slot] } else { above })

  Leg.new(@nodes[slot].difference, direction, proof_only(above), proof_only(@snapshots[slot]))
}

// The younger of two nodes can't be the other's ancestor, so the path between them goes through its
// parent. That finds a path in time that depends only on its length.
fn Tree.is_younger(self, a: Slot, b: Slot) -> Bool { @nodes[a].serial > @nodes[b].serial }

fn Tree.step_up(self, slot: Slot) -> Slot { @nodes[slot].parent else never }

fn Tree.only_child(self, slot: Slot) -> Slot? {
  proved require @is_used(slot)
  claim never panics
  claim (result is not none) == (@nodes[slot].child_count == 1)
  claim if result is some(child) { child < @nodes.size and @nodes[child].parent == slot }

  if @nodes[slot].child_count != 1 { return none }
  proof mix_is_the_only_child(self, slot)
  Slot(@nodes[slot].child_mix)
}

fn Node.distance_to_parent(self) -> Size { @difference.distance() }

fn Node.add_child(edit self, child: Slot) {
  proved require @child_count <= Size.max_items()

  @child_count += 1
  @child_mix ^= u64(child)
}

fn Node.remove_child(edit self, child: Slot) {
  proved require @child_count > 0

  @child_count -= 1
  @child_mix ^= u64(child)
}

// The claims above are written in terms of these definitions, which are never compiled.

pub spec fn Tree.is_used(self, slot: Int) -> Bool {
  0 <= slot < @nodes.size and @nodes[slot].state is not :vacant
}

spec fn Tree.is_root(self, slot: Int) -> Bool { @is_used(slot) and @nodes[slot].parent is none }

pub spec fn Tree.items(self, slot: Int) -> [T] { @snapshots.get(slot)?.items else [] }

pub spec fn Tree.held_count(self) -> Int { @nodes.count(node => node.state is :held) }

// Whether every released node that's left joins two branches.
pub spec fn Tree.is_collected(self) -> Bool {
  every slot in 0..@nodes.size { not @can_remove(slot) }
}

// Whether a node has gone, and the others are as they were, except that a leaf's parent has lost a
// child.
pub spec fn Tree.is_pruned_from(self, earlier: Tree<T>, removed: Slot) -> Bool {
  gone = earlier.nodes.get(removed) else return false
  @nodes.size == earlier.nodes.size and not @is_used(removed) and every slot, node in @nodes {
    was = earlier.nodes[slot]
    lost = Int(gone.parent == slot and gone.child_count == 0)
    slot == removed or (node.state == was.state and node.child_count == was.child_count - lost)
  }
}

spec fn is_mix_right<T: Owned + Copy>(nodes: [Node<T>], slot: Int) -> Bool {
  nodes.size <= Size.max_items()
    and nodes.get(slot)?.child_mix == mix_of_children(nodes, slot, nodes.size)
}

// The slots of a node's children that are below `end`, combined by exclusive or.
spec fn mix_of_children<T: Owned + Copy>(nodes: [Node<T>], slot: Int, end: Size) -> u64 {
  if end == 0 {
    0
  } else {
    mix_of_children(nodes, slot, end - 1) ^ share_of_mix(nodes, slot, end - 1)
  }
}

spec fn share_of_mix<T: Owned + Copy>(nodes: [Node<T>], slot: Int, child: Size) -> u64 {
  if nodes.get(child) is some(node) and node.parent is some(parent) and parent == slot {
    u64(child)
  } else {
    0
  }
}

spec fn count_children<T: Owned + Copy>(nodes: [Node<T>], slot: Int) -> Int {
  nodes.count(node => node.parent is some(parent) and parent == slot)
}

pub spec fn Tree.has_issued(self, version: Version) -> Bool {
  @owns(version) and version.serial < @next_serial
}

// The slot of the latest version that two nodes were both made from, going by their lineages.
pub spec fn Tree.fork_slot(self, one: Int, other: Int) -> Int? {
  opaque

  @nodes.find_where(node => node.state is not :vacant and @is_fork(node.serial, one, other))
}

spec fn Tree.is_fork(self, serial: Int, one: Int, other: Int) -> Bool {
  @are_made_from(one, other, serial) and every shared: Int {
    if @are_made_from(one, other, shared) { shared <= serial }
  }
}

spec fn Tree.are_made_from(self, one: Int, other: Int, serial: Int) -> Bool {
  @is_used(one)
    and @is_used(other)
    and @nodes[one].lineage.has(serial)
    and @nodes[other].lineage.has(serial)
}

// Whether `path` goes from parent to parent, starting at `bottom` and stopping just short of `top`.
spec fn Tree.climbs(self, path: [Slot], bottom: Slot, top: Slot) -> Bool {
  (path.get(0) else top) == bottom and every at, slot in path {
    @is_used(slot) and @nodes[slot].parent == (path.get(at + 1) else top)
  }
}
