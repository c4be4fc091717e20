// The family tree of a store's versions. It holds no items, only the difference between each
// version and its parent.

import ./difference { Difference }

// A node's position in the tree's list.
pub type Slot = Size

// A handle to one version. It's small, and can be copied, compared and used as a key. Nothing ties
// it to a store, so use it only with the one that it came from.
pub type Version { internal slot: Slot, serial: Int }

// Serials count up and are never reused, so a node's is always greater than its ancestors'.
type Node<T: Owned + Copy> { serial: Int, parent: Slot?, difference: Difference<T> }

pub type Tree<T: Owned + Copy> { nodes: List<Node<T>>, next_serial: Int }

// The only version in a new tree.
pub const original: Version = Version { slot: 0, serial: 0 }

pub fn Tree.new() -> Tree<T> {
  Tree { nodes: [Node { serial: 0, parent: none, difference: Difference.empty() }], next_serial: 1 }
}

pub fn Tree.has(self, version: Version) -> Bool {
  @nodes.get(version.slot) is some(node) and node.serial == version.serial
}

pub fn Tree.add(edit self, parent: Slot, take difference: Difference<T>) -> Version {
  serial = @next_serial
  @next_serial += 1
  @nodes.push(Node { serial, parent, difference })
  Version { slot: @nodes.size - 1, serial }
}

// Turns the items of one version into those of another. It undoes the differences back to their
// common ancestor, and then applies those that lead down from there.
pub fn Tree.move_items(self, edit items: [T], start: Slot, end: Slot) {
  var up = start, down = end, descent = List<Slot>()
  while up != down {
    if @is_younger(up, down) {
      @nodes[up].difference.undo(edit items)
      up = @parent(up)
    } else {
      descent.push(down)
      down = @parent(down)
    }
  }

  for slot in reverse descent { @nodes[slot].difference.apply(edit items) }
}

// The younger of two nodes can't be the other's ancestor, so the path between them goes through its
// parent. That finds a path in time that depends only on its length.
fn Tree.is_younger(self, a: Slot, b: Slot) -> Bool { @nodes[a].serial > @nodes[b].serial }

fn Tree.parent(self, slot: Slot) -> Slot {
  @nodes[slot].parent else panic("only the oldest node has no parent")
}
