// This file is only here for its proofs, and the package's users can't import it.

import ./counts
import ./tables { Cell, Table }
import ./versions { Store }

// A generic function is only proved for the types that something calls it with. This has every call
// proved for numbers, for items that own memory, and for items that may be unequal to themselves.
pub fn use_each_kind_of_item(number: Int, text: Text, float: F64) {
  use_every_call(number)
  use_every_call(text)
  use_every_call(float)
}

fn use_every_call<T: Owned + Copy + Equal>(item: T) {
  var store = Store.new(List.filled(2, item))
  store.set_budget(store.usage().budget)
  _ = store.change_count()
  first = store.set_many(store.original(), [(0, item)])
  second = store.set(first, 0, store.get(first, 1))
  if store.compare(first, second).is_empty() { store.release(first) }
  _ = store.to_list(second)

  cell = Cell { row: 0, column: 0 }
  var grid = Table<T>.new(2, 2, _ => item)
  grid.set_budget(0)
  third = grid.set_many(grid.original(), [(cell, item)])
  fourth = grid.set(third, cell, grid.get(third, cell))
  if grid.compare(third, fourth).is_empty() { grid.release(third) }
  _ = grid.view(fourth, cells => cells.size)
}

// These calls take a function, so whether they panic depends on that. They don't if it doesn't.
pub fn make_and_view_a_table(rows: u16, columns: u16, row: Int) -> Size {
  claim never panics except [counts.overflow]

  var grid = Table<Int>.new(rows, columns, cell => cell.column)
  next = grid.set(grid.original(), Cell { row, column: 0 }, 1)
  grid.view(next, cells => cells.size)
}
