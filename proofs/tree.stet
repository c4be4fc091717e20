part of tree

// A node with at most one child is either alone, or has all the others on one side of it or below
// that child.
proof fn family_of_a_removable_node<T: Owned + Copy>(tree: Tree<T>, slot: Slot) {
  spec nodes = tree.nodes

  require tree.is_used(slot), nodes[slot].child_count <= 1

  claim every child in 0..nodes.size {
    if nodes[child].parent == slot { nodes[slot].child_count == 1 }
  }

  claim every a in 0..nodes.size {
    every b in 0..nodes.size {
      if nodes[a].parent == slot and nodes[b].parent == slot { a == b }
    }
  }

  claim every other in 0..nodes.size {
    if tree.is_root(slot) and tree.is_used(other) and other != slot {
      any child in 0..nodes.size {
        nodes[child].parent == slot
          and (child == other or nodes[child].serial < nodes[other].serial)
      }
    }
  } by {
    if tree.is_root(slot) and tree.is_used(other) and other != slot {
      descends_from_root(tree, slot, other)
    }
  }
}

proof fn descends_from_root<T: Owned + Copy>(tree: Tree<T>, root: Slot, slot: Slot) {
  spec nodes = tree.nodes

  require tree.is_root(root), tree.is_used(slot), slot != root
  decreases nodes[slot].serial - nodes[root].serial

  claim any child in 0..nodes.size {
    nodes[child].parent == root and (child == slot or nodes[child].serial < nodes[slot].serial)
  }

  if nodes[slot].parent is some(parent) and parent != root {
    descends_from_root(tree, root, parent)
  }
}

// Each released node has at least two children, so there are fewer of those than of held ones.
pub proof fn nodes_are_few<T: Owned + Copy>(tree: Tree<T>) {
  require tree.is_collected()
  claim tree.held_count() <= tree.node_count() <= max(2 * tree.held_count() - 1, 0)

  all_but_one_have_parents(tree)
  states_add_up(tree.nodes)
  forks_have_children(tree, tree.nodes.size)
}

proof fn states_add_up<T: Owned + Copy>(nodes: [Node<T>]) {
  claim nodes.size
    == nodes.count(node => node.state is :held)
      + nodes.count(node => node.state is :released)
      + nodes.count(node => node.state is :vacant)
}

// The released nodes below `end` are the parents of at least twice as many nodes.
proof fn forks_have_children<T: Owned + Copy>(tree: Tree<T>, end: Int) {
  spec nodes = tree.nodes

  require tree.is_collected(), 0 <= end <= nodes.size
  decreases end

  claim 2 * nodes[..end].count(node => node.state is :released) <= count_children_below(nodes, end)

  if end > 0 {
    forks_have_children(tree, end - 1)
    children_add_up(nodes, end - 1)
  }
}

spec fn count_children_below<T: Owned + Copy>(nodes: [Node<T>], end: Int) -> Int {
  nodes.count(node => node.parent is some(parent) and parent < end)
}

proof fn children_add_up<T: Owned + Copy>(nodes: [Node<T>], slot: Int) {
  claim count_children_below(nodes, slot + 1)
    == count_children_below(nodes, slot) + count_children(nodes, slot)
}

proof fn all_but_one_have_parents<T: Owned + Copy>(tree: Tree<T>) {
  spec nodes = tree.nodes
  claim nodes.count(node => node.parent is not none) <= max(tree.node_count() - 1, 0)

  prove every node in nodes { node.parent is none or node.state is not :vacant }
  prove nodes.size
    == nodes.count(node => node.parent is not none)
      + nodes.count(node => node.parent is none and node.state is not :vacant)
      + nodes.count(node => node.state is :vacant)

  if nodes.find_where(node => node.state is not :vacant) is some(slot) { has_a_root(tree, slot) }
}

proof fn has_a_root<T: Owned + Copy>(tree: Tree<T>, slot: Slot) {
  require tree.is_used(slot)
  decreases tree.nodes[slot].serial - Int.min_value()
  claim tree.nodes.count(node => node.parent is none and node.state is not :vacant) >= 1

  if tree.nodes[slot].parent is some(parent) { has_a_root(tree, parent) }
}

proof fn changes_are_few<T: Owned + Copy>(tree: Tree<T>) {
  claim tree.nodes.sum(node => node.difference.size())
    <= tree.item_count * max(tree.node_count() - 1, 0)

  prove every slot, node in tree.nodes { node.difference.size() <= tree.item_count } by {
    if node.parent is some(parent) {
      unfold node.difference.leads(tree.items(parent), tree.items(slot))
      difference.has_one_change_for_each_item(node.difference, tree.item_count)
    }
  }

  only_children_have_changes(tree.nodes, tree.item_count)
  all_but_one_have_parents(tree)
}

proof fn only_children_have_changes<T: Owned + Copy>(nodes: [Node<T>], most: Size) {
  require every node in nodes {
    node.difference.size() <= if node.parent is none { 0 } else { most }
  }

  decreases nodes.size
  claim nodes.sum(node => node.difference.size())
    <= most * nodes.count(node => node.parent is not none)

  if nodes.size > 0 { only_children_have_changes(nodes[..nodes.size - 1], most) }
}

// If one node changes its parent, each mix changes by just that node's share.
proof fn mix_follows_parent<T: Owned + Copy>(
  before: [Node<T>],
  after: [Node<T>],
  moved: Size,
  slot: Int,
  end: Size,
) {
  spec was = mix_of_children(before, slot, end)

  require end <= after.size,
    every at, node in after { at == moved or node.parent == before.get(at)?.parent }
  decreases end

  claim mix_of_children(after, slot, end)
    == if moved < end {
      was ^ share_of_mix(before, slot, moved) ^ share_of_mix(after, slot, moved)
    } else {
      was
    }

  if end > 0 {
    mix_follows_parent(before, after, moved, slot, end - 1)
    order_is_ignored(
      mix_of_children(before, slot, end - 1),
      share_of_mix(before, slot, moved),
      share_of_mix(after, slot, moved),
      share_of_mix(before, slot, end - 1),
    )
  }
}

proof fn order_is_ignored(mix: u64, a: u64, b: u64, c: u64) {
  claim mix ^ a ^ b ^ c == mix ^ c ^ a ^ b and mix ^ a ^ a ^ b == mix ^ b by bits
}

// The same for every mix, in the form that the code works it out.
proof fn mixes_follow_parent<T: Owned + Copy>(before: [Node<T>], after: [Node<T>], moved: Size) {
  require before.size <= after.size <= min(before.size + 1, Size.max_items()), moved < after.size
  require every at, node in after { at == moved or node.parent == before.get(at)?.parent }
  claim every slot: Slot {
    was = mix_of_children(before, slot, before.size)
    is_affected = (before.get(moved)?.parent == slot) != (after[moved].parent == slot)
    mix_of_children(after, slot, after.size) == if is_affected { was ^ u64(moved) } else { was }
  } by {
    mix_follows_parent(before, after, moved, slot, after.size)
  }
}

proof fn mix_of_few<T: Owned + Copy>(nodes: [Node<T>], slot: Int, child: Slot?, end: Size) {
  require end <= nodes.size, every at, node in nodes { (node.parent == slot) == (child == at) }
  decreases end
  claim mix_of_children(nodes, slot, end)
    == if child is some(at) and at < end { u64(at) } else { 0 }

  if end > 0 { mix_of_few(nodes, slot, child, end - 1) }
}

proof fn mix_is_the_only_child<T: Owned + Copy>(tree: Tree<T>, slot: Slot) {
  spec nodes = tree.nodes

  require tree.is_used(slot), nodes[slot].child_count == 1

  claim nodes[slot].child_mix < nodes.size and nodes[Int(nodes[slot].child_mix)].parent == slot

  if nodes.find_where(node => node.parent is some(parent) and parent == slot) is some(child) {
    mix_of_few(nodes, slot, child, nodes.size)
  }
}
