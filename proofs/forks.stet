part of tree

// Whether the versions that were collected between each node and its parent are in no older node's
// lineage. A walk up the tree then can't step over a fork.
spec fn keeps_forks<T: Owned + Copy>(nodes: [Node<T>]) -> Bool {
  opaque

  (every node in nodes {
    node.lineage.has(node.serial) and every serial: Int {
      if node.lineage.has(serial) { serial <= node.serial }
    }
  })
    and (every node in nodes {
      if node.parent is some(parent) {
        parent < nodes.size and every serial: Int {
          if nodes[parent].lineage.has(serial) { node.lineage.has(serial) }
        }
      }
    })
    and every slot, node in nodes {
      every other, elder in nodes {
        if other != slot and elder.state is not :vacant and elder.serial <= node.serial {
          meets_above(nodes, node, elder)
        }
      }
    }
}

// Whether a node's parent is made from every version that the node shares with another.
spec fn meets_above<T: Owned + Copy>(nodes: [Node<T>], node: Node<T>, other: Node<T>) -> Bool {
  parent = node.parent else return true
  parent < nodes.size and every serial: Int {
    if node.lineage.has(serial) and other.lineage.has(serial) { nodes[parent].lineage.has(serial) }
  }
}

spec fn Node.is_same_version(self, other: Node<T>) -> Bool {
  @serial == other.serial
    and identical(@lineage, other.lineage)
    and (@state is :vacant or other.state is not :vacant)
}

proof fn adding_keeps_forks<T: Owned + Copy>(
  tree: Tree<T>,
  after: [Node<T>],
  added: Slot,
  parent: Slot,
) {
  spec before = tree.nodes

  require tree.is_used(parent),
    not tree.is_used(added),
    added < after.size,
    before.size <= after.size
  require after[added].serial == tree.next_serial, after[added].parent == parent
  require identical(after[added].lineage, before[parent].lineage.with_key(tree.next_serial))
  require every slot, node in after {
    slot == added
      or (slot < before.size
        and node.is_same_version(before[slot])
        and node.parent == before[slot].parent)
  }

  claim keeps_forks(after)

  unfold keeps_forks(before)
}

proof fn releasing_keeps_forks<T: Owned + Copy>(tree: Tree<T>, after: [Node<T>]) {
  spec before = tree.nodes

  require after.size == before.size
  require every slot, node in after {
    node.is_same_version(before[slot]) and node.parent == before[slot].parent
  }

  claim keeps_forks(after)
}

proof fn removing_keeps_forks<T: Owned + Copy>(tree: Tree<T>, after: [Node<T>], removed: Slot) {
  spec before = tree.nodes

  require tree.is_used(removed), before[removed].child_count <= 1, after.size == before.size
  require after[removed].state is :vacant, after[removed].parent is none
  require every slot, node in after { node.is_same_version(before[slot]) }
  require every slot, node in after {
    slot == removed
      or node.parent
        == if before[slot].parent == removed { before[removed].parent } else { before[slot].parent }
  }

  claim keeps_forks(after)

  unfold keeps_forks(before)
  prove every heir in 0..before.size {
    every other in 0..before.size {
      if before[heir].parent == removed
          and tree.is_used(other)
          and other != removed
          and other != heir
          and before[other].serial <= before[heir].serial {
        meets_above(before, before[removed], before[other])
      }
    }
  } by {
    meets_above_removed(tree, removed, heir, other)
  }

  unfold keeps_forks(after)
}

// A node that's no younger than the heir can't be below the removed node, so the two meet above it.
proof fn meets_above_removed<T: Owned + Copy>(
  tree: Tree<T>,
  removed: Slot,
  heir: Slot,
  other: Slot,
) {
  spec nodes = tree.nodes

  require tree.is_used(heir), nodes[heir].parent == removed, nodes[removed].child_count <= 1
  require tree.is_used(other),
    other != removed,
    other != heir,
    nodes[other].serial <= nodes[heir].serial
  decreases nodes[other].serial

  claim meets_above(nodes, nodes[removed], nodes[other])

  unfold keeps_forks(nodes)

  // The heir is the only child, so the walk up from `other` never comes to the removed node.
  family_of_a_removable_node(tree, removed)
  if nodes[other].parent is some(parent) { meets_above_removed(tree, removed, heir, parent) }
}

proof fn fork_is_unique<T: Owned + Copy>(tree: Tree<T>, slot: Slot, one: Slot, other: Slot) {
  require tree.is_used(slot), tree.is_fork(tree.nodes[slot].serial, one, other)
  claim tree.fork_slot(one, other) == slot

  unfold keeps_forks(tree.nodes)
  prove every at, node in tree.nodes {
    at == slot or node.state is :vacant or node.serial != tree.nodes[slot].serial
  }
}
