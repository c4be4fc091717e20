part of listing

// In a list with no repeats, an item's change is the one that's listed.
pub proof fn listed_change_is_net<T: Owned + Copy>(changes: [Change<T>], at: Int) {
  spec index = changes[at].index

  require are_distinct(changes), 0 <= at < changes.size
  decreases changes.size

  claim identical(net(changes, index), changes[at].at(index))

  if at < changes.size - 1 { listed_change_is_net(changes[..changes.size - 1], at) }
}

proof fn one_is_replaced<T: Owned + Copy>(before: [Change<T>], after: [Change<T>], at: Int) {
  spec changed = before[at].index

  require are_distinct(before), 0 <= at < before.size, after.size == before.size
  require after[at].index == changed,
    every k in 0..before.size { k == at or identical(after[k], before[k]) }

  claim identical(net(before, changed), before[at].at(changed))
  claim every index: Int {
    identical(
      net(after, index),
      if index == changed { after[at].at(index) } else { net(before, index) },
    )
  } by {
    // Int, Text and F64 don't need this step, but an importer's variant does.
    if before.find_where(change => change.index == index) is some(k) {
      listed_change_is_net(after, k)
    }
  }
}

proof fn one_is_removed<T: Owned + Copy>(before: [Change<T>], after: [Change<T>], at: Int) {
  spec removed = before[at].index

  require are_distinct(before), is_swap_removed(before, after, at)

  claim are_distinct(after) and identical(net(before, removed), before[at].at(removed))
  claim every index: Int {
    identical(net(after, index), if index == removed { none } else { net(before, index) })
  } by {
    if index != removed and before.find_where(change => change.index == index) is some(k) {
      listed_change_is_net(before, k)
      listed_change_is_net(after, if k == after.size { at } else { k })
    }
  }
}

proof fn disjoint_lists_join<T: Owned + Copy>(
  changes: [Change<T>],
  others: [Change<T>],
  side: Side,
) {
  require are_distinct(changes), are_distinct(others)
  require every change in changes {
    every other in others { change.index != other.index }
  }

  claim are_distinct(changes + others)
  claim every index: Int {
    identical(net(changes + others, index), joined_lists(changes, others, index, side))
  } by {
    net_of_both(changes, others, index)
  }
}

proof fn net_of_both<T: Owned + Copy>(first: [Change<T>], second: [Change<T>], index: Int) {
  decreases second.size
  claim identical(net(first + second, index), joined_lists(first, second, index, :later))

  if second.size > 0 { net_of_both(first, second[..second.size - 1], index) }
}
