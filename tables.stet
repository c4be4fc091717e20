// Keeps many versions of a table of rows and columns, in a Store that holds them row by row.

pub module

import ./versions { Store, Version }

pub data Cell { row: Int, column: Int }
pub data CellChange<T: Owned + Copy> { cell: Cell, before: T, after: T }

pub data NoSuchCell { cell: Cell }

NoSuchCell is Shown {
  fn text(self) -> Text { "there's no cell at row {@cell.row}, column {@cell.column}" }
}

pub type Table<T: Owned + Copy> {
  // Use this for `version_count`, `is_at_front`, `usage` and `change_count`.
  pub readonly store: Store<T>,
  pub readonly rows: Size,
  pub readonly columns: Size,
} where rows * columns == store.size

// Makes a table whose only version, `original()`, has `value_of(cell)` in each cell. `budget` is
// how many extra copies of the table it may hold.
pub fn Table.new(rows: Size, columns: Size, value_of: fn(Cell) -> T, budget: Size = 1) -> Table<T> {
  items = List.filled_by(rows * columns, index => value_of(cell_at(index, columns)))
  Table { store: Store.new(items, budget), rows, columns }
}

pub fn Table.original(self) -> Version { @store.original() }

pub fn Table.has(self, version: Version) -> Bool { @store.has(version) }

// Brings a version to the front, and reads one cell.
pub inline fn Table.get(edit self, version: Version, cell: Cell) -> T
    fails versions.Error | NoSuchCell {
  @store.get(version, @index_of(cell))
}

// Brings a version to the front, and lends all of its cells to `use`, one row after another.
pub fn Table.view<T: Owned + Copy, R: Owned, E>(
  edit self,
  version: Version,
  use: fn([T]) -> R fails E,
) -> R fails versions.Error | E {
  @store.view(version, use)
}

// Returns a new version that's like `base`, apart from one cell.
pub fn Table.set(edit self, base: Version, cell: Cell, take value: T) -> Version
    fails versions.Error | NoSuchCell {
  @store.set(base, @index_of(cell), value)
}

// Returns a new version that's like `base`, apart from each (cell, value) in `edits`.
pub fn Table.set_many(edit self, base: Version, edits: [(Cell, T)]) -> Version
    fails versions.Error | NoSuchCell {
  var by_index: ProofOnly<List<(Int, T)>> = proof_only([])
  for at, (cell, value) in edits {
    invariant by_index.size == at and every done, (index, item) in by_index {
      @has_cell(edits[done].0)
        and 0 <= index < @store.size
        and index == @position(edits[done].0)
        and identical(item, edits[done].1)
    }

    index = @index_of(cell)
    by_index = proof_only(by_index + [(index, value)])
  }

  columns = @columns
  @store.set_each(base, edits, cell => index_in(cell, columns), by_index)
}

// Lists the cells that differ between two versions, in order of row and then column.
pub fn Table.compare<T: Owned + Copy + Equal>(
  self,
  before: Version,
  after: Version,
) -> List<CellChange<T>> fails versions.Error {
  var changes: ProofOnly<List<versions.Change<T>>> = proof_only([])
  @store.compare_as(before, after, edit changes, (index, from, to) => {
    CellChange { cell: cell_at(index, @columns), before: from, after: to }
  })
}

pub fn Table.release(edit self, version: Version) fails versions.Error { @store.release(version) }

pub fn Table.set_budget(edit self, budget: Size) { @store.set_budget(budget) }

// The store's own range check would let a column past the end reach into the next row.
fn Table.index_of(self, cell: Cell) -> Int fails NoSuchCell {
  // No two cells share an item.
  claim if succeeds {
    0 <= result < @rows * @columns and cell_at(result, @columns) == cell
  }

  if not (0 <= cell.row < @rows and 0 <= cell.column < @columns) { fail NoSuchCell { cell } }
  index_in(cell, @columns)
}

fn index_in(cell: Cell, columns: Size) -> Int { cell.row * columns + cell.column }

fn cell_at(index: Int, columns: Size) -> Cell {
  Cell { row: index / columns, column: index % columns }
}

// The claims above are written in terms of these definitions, which are never compiled.

pub spec fn Table.has_cell(self, cell: Cell) -> Bool {
  0 <= cell.row < @rows and 0 <= cell.column < @columns
}

// Where a cell comes, if the rows are laid one after another.
pub spec fn Table.position(self, cell: Cell) -> Int { cell.row * @columns + cell.column }
