part of tree

// A node with at most one child is either alone, or has all the others on one side of it or below
// that child.
proof fn family_of_a_removable_node<T: Owned + Copy>(tree: Tree<T>, slot: Slot) {
  spec nodes = tree.nodes

  require tree.is_used(slot), nodes[slot].child_count <= 1

  claim every child in 0..nodes.size {
    if nodes[child].parent == slot { nodes[slot].child_count == 1 }
  }

  claim every a in 0..nodes.size {
    every b in 0..nodes.size {
      if nodes[a].parent == slot and nodes[b].parent == slot { a == b }
    }
  }

  claim every other in 0..nodes.size {
    if tree.is_root(slot) and tree.is_used(other) and other != slot {
      any child in 0..nodes.size {
        nodes[child].parent == slot
          and (child == other or nodes[child].serial < nodes[other].serial)
      }
    }
  } by {
    if tree.is_root(slot) and tree.is_used(other) and other != slot {
      descends_from_root(tree, slot, other)
    }
  }
}

proof fn descends_from_root<T: Owned + Copy>(tree: Tree<T>, root: Slot, slot: Slot) {
  spec nodes = tree.nodes

  require tree.is_root(root), tree.is_used(slot), slot != root
  decreases nodes[slot].serial - nodes[root].serial

  claim any child in 0..nodes.size {
    nodes[child].parent == root and (child == slot or nodes[child].serial < nodes[slot].serial)
  }

  if nodes[slot].parent is some(parent) and parent != root {
    descends_from_root(tree, root, parent)
  }
}

// Each released node has at least two children, so there are fewer of those than of held ones.
pub proof fn nodes_are_few<T: Owned + Copy>(tree: Tree<T>) {
  require tree.is_collected()
  claim tree.held_count() <= tree.node_count() <= max(2 * tree.held_count() - 1, 0)

  all_but_one_have_parents(tree)
  prove every at, node in tree.nodes { node.state is not :released or node.child_count >= 2 } by {
    prove not tree.can_remove(at)
  }

  states_add_up(tree.nodes)
  forks_have_children(tree.nodes)
}

proof fn states_add_up<T: Owned + Copy>(nodes: [Node<T>]) {
  claim nodes.size
    == nodes.count(node => node.state is :held)
      + nodes.count(node => node.state is :released)
      + nodes.count(node => node.state is :vacant)
}

proof fn forks_have_children<T: Owned + Copy>(nodes: [Node<T>]) {
  require every node in nodes { node.state is not :released or node.child_count >= 2 }
  claim 2 * nodes.count(node => node.state is :released) <= nodes.sum(node => node.children())
}

proof fn all_but_one_have_parents<T: Owned + Copy>(tree: Tree<T>) {
  spec nodes = tree.nodes
  claim nodes.count(node => node.parent is not none) <= max(tree.node_count() - 1, 0)

  prove every node in nodes { node.parent is none or node.state is not :vacant }
  prove nodes.size
    == nodes.count(node => node.parent is not none)
      + nodes.count(node => node.parent is none and node.state is not :vacant)
      + nodes.count(node => node.state is :vacant)

  if nodes.find_where(node => node.state is not :vacant) is some(slot) { has_a_root(tree, slot) }
}

proof fn has_a_root<T: Owned + Copy>(tree: Tree<T>, slot: Slot) {
  require tree.is_used(slot)
  decreases tree.nodes[slot].serial - Int.min_value()
  claim tree.nodes.count(node => node.parent is none and node.state is not :vacant) >= 1

  if tree.nodes[slot].parent is some(parent) { has_a_root(tree, parent) }
}

proof fn changes_are_few<T: Owned + Copy>(tree: Tree<T>) {
  claim tree.nodes.sum(node => node.difference.size())
    <= tree.item_count * max(tree.node_count() - 1, 0)

  prove every slot, node in tree.nodes { node.difference.size() <= tree.item_count } by {
    if node.parent is some(parent) {
      unfold node.difference.leads(tree.items(parent), tree.items(slot))
      difference.has_one_change_for_each_item(node.difference, tree.item_count)
    }
  }

  only_children_have_changes(tree.nodes, tree.item_count)
  all_but_one_have_parents(tree)
}

proof fn only_children_have_changes<T: Owned + Copy>(nodes: [Node<T>], most: Size) {
  require every node in nodes {
    node.difference.size() <= if node.parent is none { 0 } else { most }
  }

  decreases nodes.size
  claim nodes.sum(node => node.difference.size())
    <= most * nodes.count(node => node.parent is not none)

  if nodes.size > 0 { only_children_have_changes(nodes[..nodes.size - 1], most) }
}
