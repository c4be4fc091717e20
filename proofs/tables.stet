part of tables

// Each cell has an index of its own, and each index has a cell.
proof fn cells_are_numbered(rows: Size, columns: Size) {
  claim every cell: Cell {
    index = cell.row * columns + cell.column
    if 0 <= cell.row < rows and 0 <= cell.column < columns {
      0 <= index < rows * columns and index / columns == cell.row and index % columns == cell.column
    }
  }

  claim every index in 0..rows * columns {
    0 <= index / columns < rows
      and 0 <= index % columns < columns
      and index / columns * columns + index % columns == index
  }
}

// Whether two lists have the same edits, one by cell and the other by index.
spec fn Table.are_indexed(self, edits: [(Cell, T)], by_index: [(Int, T)]) -> Bool {
  by_index.size == edits.size and every at, (cell, value) in edits {
    @has_cell(cell)
      and 0 <= by_index[at].0 < @store.size
      and by_index[at].0 == @position(cell)
      and identical(by_index[at].1, value)
  }
}

proof fn last_edit_wins<T: Owned + Copy>(
  grid: Table<T>,
  items: [T],
  edits: [(Cell, T)],
  by_index: [(Int, T)],
  cell: Cell,
) {
  require items.size == grid.store.size, grid.are_indexed(edits, by_index), grid.has_cell(cell)
  decreases edits.size
  claim identical(
    edited(items, by_index).get(grid.position(cell)),
    last_value(edits, cell) else items.get(grid.position(cell)),
  )

  if edits.size > 0 {
    last_edit_wins(grid, items, edits[..edits.size - 1], by_index[..edits.size - 1], cell)
  }
}
