part of versions

// Whether just the same versions are held as were, and with the same items.
spec fn Store.has_versions_of(self, earlier: Store<T>) -> Bool {
  @version_count == earlier.version_count
    and @reuses_slots_of(earlier)
    and every version: Version { @treats_as(version, earlier) }
}

// The same, apart from one version that's been made since.
spec fn Store.adds(self, added: Version, earlier: Store<T>) -> Bool {
  @has(added)
    and @reuses_slots_of(earlier)
    and @version_count == earlier.version_count + 1
    and not earlier.has(added)
    and not earlier.was_released(added)
    and every version: Version { version == added or @treats_as(version, earlier) }
}

// The same, apart from one version that's been released since.
spec fn Store.drops(self, dropped: Version, earlier: Store<T>) -> Bool {
  @was_released(dropped)
    and @reuses_slots_of(earlier)
    and @version_count == earlier.version_count - 1
    and every version: Version { version == dropped or @treats_as(version, earlier) }
}

spec fn Store.treats_as(self, version: Version, earlier: Store<T>) -> Bool {
  @has(version) == earlier.has(version)
    and (if @has(version) { identical(@contents(version), earlier.contents(version)) })
    and if earlier.was_released(version) { @was_released(version) }
}

spec fn maps_changes<T: Owned + Copy>(
  changes: Map<Size, Values<T>>,
  before: [T],
  after: [T],
) -> Bool {
  before.size == after.size
    and (every index, _ in changes { index < before.size })
    and every index in 0..before.size {
      change.explains(changes.get(index), before[index], after[index])
    }
}

proof fn each_item_is_merged_or_settled<T: Owned + Copy + Equal>(
  sides: Sides<T>,
  plan: Merge<T>,
  edits: [(Int, T)],
) {
  require plan.is_right_for(sides), plan.is_settled_below(plan.conflicts.size, edits)
  claim every index, item in edited(sides.ours, edits) {
    sides.merge_to(index, item) or any at, conflict in plan.conflicts {
      identical(sides.conflict_at(index), conflict)
        and identical(item, edits[plan.edits.size + at].1)
    }
  }

  each_item_is_edited_or_kept(sides.ours, edits)
}

proof fn each_item_is_edited_or_kept<T: Owned + Copy>(items: [T], edits: [(Int, T)]) {
  decreases edits.size
  claim every index, item in edited(items, edits) {
    (any (at, value) in edits { at == index and identical(item, value) })
      or (identical(item, items[index]) and every (at, _) in edits { at != index })
  }

  if edits.size > 0 { each_item_is_edited_or_kept(items, edits[..edits.size - 1]) }
}
