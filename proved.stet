// This file is only here for its proofs, and the package's users can't import it.

import cost
import ./versions { Store, Version }

// Reading the frontmost version takes a few steps, however many items, versions and copies there
// are. It's stated for numbers, since `get` returns a copy, and a larger item takes longer to copy.
pub fn read_front(edit store: Store<Int>, version: Version, index: Int) -> Int {
  require store.is_at_front(version)

  claim if succeeds { cost.steps() <= 10 }

  store.get(version, index)
}
