part of difference

pub proof fn has_one_change_for_each_item<T: Owned + Copy>(
  difference: Difference<T>,
  item_count: Size,
) {
  require difference.is_valid(), difference.stays_below(item_count)
  claim difference.size() <= item_count

  if difference is :one(change) { prove difference.at(change.index) is not none }
  if difference is :listed(changes) {
    prove every change in changes { change.index < item_count } by {
      prove difference.at(change.index) is not none
    }

    pigeonhole_in_range(changes, change => change.index, 0, item_count)
  }

  if difference is :indexed(changes) {
    pigeonhole_in_range(changes.value.keys(), index => index, 0, item_count)
  }

  if difference is :dense(changes) { dense.size_is_within(changes.value, item_count) }
}

proof fn changed_item_is_below<T: Owned + Copy>(difference: Difference<T>, index: Int, end: Int) {
  require difference.stays_below(end), difference.at(index) is not none
  claim index < end
}
