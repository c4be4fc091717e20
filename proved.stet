// This file is only here for its proofs, and the package's users can't import it.

import ./counts
import ./tables { Cell, Table }
import ./versions { Store }

// A generic function is only proved for the types that something calls it with. This has the whole
// store proved for items that own memory, as well as for numbers.
pub fn use_texts(take items: List<Text>, edits: [(Int, Text)]) -> List<Text> {
  var store = Store.new(items)
  store.set_budget(store.usage().budget)
  first = store.set_many(store.original(), edits)
  second = store.set(first, 0, store.get(first, 1))
  if store.compare(first, second).is_empty() { store.release(first) }
  store.to_list(second)
}

// The same for a table.
pub fn use_a_table_of_texts(rows: Size, columns: Size, cell: Cell, edits: [(Cell, Text)]) -> Size {
  var grid = Table<Text>.new(rows, columns, _ => "")
  grid.set_budget(grid.store.usage().budget)
  first = grid.set_many(grid.original(), edits)
  second = grid.set(first, cell, grid.get(first, cell))
  if grid.compare(first, second).is_empty() { grid.release(first) }
  grid.view(second, cells => cells.size)
}

// These calls take a function, so whether they panic depends on that. They don't if it doesn't.
pub fn make_and_view_a_table(rows: u16, columns: u16, row: Int) -> Size {
  claim never panics except [counts.overflow]

  var grid = Table<Int>.new(rows, columns, cell => cell.column)
  next = grid.set(grid.original(), Cell { row, column: 0 }, 1)
  grid.view(next, cells => cells.size)
}
