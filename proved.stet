// This file is only here for its proofs, and the package's users can't import it.

import cost
import ./versions { Store, Version }

// Reading the frontmost version takes a few steps, however many items, versions and copies there
// are. It's stated for numbers, since `get` returns a copy, and a larger item takes longer to copy.
pub fn read_front(edit store: Store<Int>, version: Version, index: Int) -> Int {
  require store.is_at_front(version)

  claim if succeeds { cost.steps() <= 10 }

  store.get(version, index)
}

// A generic function is only proved for the types that something calls it with. This has the whole
// store proved for items that own memory, as well as for numbers.
pub fn use_texts(take items: List<Text>, edits: [(Int, Text)]) -> List<Text> {
  var store = Store.new(items)
  store.set_budget(store.usage().budget)
  first = store.set_many(store.original(), edits)
  second = store.set(first, 0, store.get(first, 1))
  if store.compare(first, second).is_empty() { store.release(first) }
  store.to_list(second)
}
