part of tree

// A node with at most one child is either alone, or has all the others on one side of it or below
// that child.
proof fn family_of_a_removable_node<T: Owned + Copy>(tree: Tree<T>, slot: Slot) {
  spec nodes = tree.nodes

  require tree.is_used(slot), nodes[slot].child_count <= 1

  claim every child in 0..nodes.size {
    if nodes[child].parent == slot { nodes[slot].child_count == 1 }
  }

  claim every a in 0..nodes.size {
    every b in 0..nodes.size {
      if nodes[a].parent == slot and nodes[b].parent == slot { a == b }
    }
  }

  claim every other in 0..nodes.size {
    if tree.is_root(slot) and tree.is_used(other) and other != slot {
      any child in 0..nodes.size {
        nodes[child].parent == slot
          and (child == other or nodes[child].serial < nodes[other].serial)
      }
    }
  } by {
    if tree.is_root(slot) and tree.is_used(other) and other != slot {
      descends_from_root(tree, slot, other)
    }
  }
}

proof fn descends_from_root<T: Owned + Copy>(tree: Tree<T>, root: Slot, slot: Slot) {
  spec nodes = tree.nodes

  require tree.is_root(root), tree.is_used(slot), slot != root
  decreases nodes[slot].serial - nodes[root].serial

  claim any child in 0..nodes.size {
    nodes[child].parent == root and (child == slot or nodes[child].serial < nodes[slot].serial)
  }

  if nodes[slot].parent is some(parent) and parent != root {
    descends_from_root(tree, root, parent)
  }
}
