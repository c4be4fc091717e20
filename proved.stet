// This file is only here for its proofs, and the package's users can't import it.

import ./versions { Store }

// A generic function is only proved for the types that something calls it with. This has the whole
// store proved for items that own memory, as well as for numbers.
pub fn use_texts(take items: List<Text>, edits: [(Int, Text)]) -> List<Text> {
  var store = Store.new(items)
  store.set_budget(store.usage().budget)
  first = store.set_many(store.original(), edits)
  second = store.set(first, 0, store.get(first, 1))
  if store.compare(first, second).is_empty() { store.release(first) }
  store.to_list(second)
}
