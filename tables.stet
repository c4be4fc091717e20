// Keeps many versions of a table of rows and columns, in a Store that holds them row by row.

pub module

part proofs/tables

import ./copies { Copies }
import ./counts
import ./merging { Sides }
import ./versions { Conflict, ConflictAt, Store, Version, edited }

pub data Cell { row: Int, column: Int }
pub data CellChange<T: Owned + Copy> { cell: Cell, before: T, after: T }
pub data CellConflict<T: Owned + Copy> { cell: Cell, base: T, ours: T, theirs: T }

pub data NoSuchCell { cell: Cell }

// A merge fails with this at its first conflict.
pub data ConflictAtCell { cell: Cell }

type Width = Size where it > 0

NoSuchCell is Shown {
  fn text(self) -> Text { "there's no cell at row {@cell.row}, column {@cell.column}" }
}

ConflictAtCell is Shown {
  fn text(self) -> Text {
    "the two versions conflict at row {@cell.row}, column {@cell.column}"
  }
}

pub type Table<T: Owned + Copy> {
  // Use this for `version_count`, `is_at_front`, `usage` and `change_count`.
  pub readonly store: Store<T>,
  pub readonly rows: Size,
  pub readonly columns: Size,
} where rows * columns == store.size
  // A version keeps its cells for as long as it's held.
  claim every pub method {
    every version: Version {
      if (old self).has(version) and @has(version) {
        every cell: Cell {
          identical(@item(version, cell), (old self).item(version, cell))
        }
      }
    }
  }
  // A version is held until it's released, and never comes back to life.
  claim every pub method except [release, start_afresh] {
    every version: Version {
      if (old self).has(version) { @has(version) }
    }
  }
  claim every pub method {
    every version: Version {
      if (old @store).was_released(version) { @store.was_released(version) }
    }
  }
  // Only a set or a merge adds to the versions, and only the caller changes the budget.
  claim every pub method except [set, set_many, merge, merge_with, release, start_afresh] {
    @store.version_count == old @store.version_count
  }
  claim every pub method except [set_budget] { @store.budget() == (old @store).budget() }
  // The original is the same handle until the table starts afresh.
  claim every pub method except [start_afresh] { @original() == (old self).original() }
  // It keeps the id that it was made with.
  claim every pub method { @store.id() == (old @store).id() }
  // A call that fails changes nothing. A view may also pass on a failure of its caller's.
  claim every pub method except [view] {
    if fails { identical(self, old self) }
  }

// Makes a table whose only version, `original()`, has `value_of(cell)` in each cell. `budget` is
// how many extra copies of the table it may hold. It refuses the handles of any table or store with
// a different `id`.
pub fn Table.new(
  rows: Size,
  columns: Size,
  value_of: fn(Cell) -> T,
  budget: Size = 1,
  id: Int = 0,
) -> Table<T> {
  require rows * columns <= Size.max_items()
  claim result.rows == rows and result.columns == columns and result.has(result.original())
  claim result.store.version_count == 1 and result.store.budget() == budget
  claim result.store.id() == id
  claim every cell: Cell {
    if result.has_cell(cell) {
      identical(result.item(result.original(), cell), value_of(cell))
    }
  }

  items = List.filled_by(rows * columns, index => value_of(cell_at(index, columns)))
  Table { store: Store.new(items, budget, id), rows, columns }
}

pub fn Table.original(self) -> Version { @store.original() }

pub fn Table.has(self, version: Version) -> Bool { @store.has(version) }

// Brings a version to the front, and reads one cell.
pub inline fn Table.get(edit self, version: Version, cell: Cell) -> T
    fails versions.Error | NoSuchCell {
  claim never panics except [counts.overflow]
  claim terminates
  claim succeeds == ((old self).has(version) and @has_cell(cell))
  claim if not @has_cell(cell) {
    fails NoSuchCell { cell }
  } else if @store.owns(version) {
    succeeds or fails versions.Error.released
  } else {
    fails versions.Error.other_store
  }

  claim if succeeds { @store.is_at_front(version) }
  claim if succeeds { identical((old self).item(version, cell), result) }
  claim if (old @store).is_at_front(version) { identical(self, old self) }

  @store.get(version, @index_of(cell))
}

// Brings a version to the front, and lends all of its cells to `use`, one row after another.
pub fn Table.view<T: Owned + Copy, R: Owned, E>(
  edit self,
  version: Version,
  use: fn([T]) -> R fails E,
) -> R fails versions.Error | E {
  claim if not @store.owns(version) {
    fails versions.Error.other_store and identical(self, old self)
  } else if not (old self).has(version) {
    fails versions.Error.released and identical(self, old self)
  }

  claim if (old self).has(version) {
    @store.is_at_front(version) and versions.lend.calls.size == 1
  }

  claim if succeeds { identical(result, use((old @store).contents(version))) }

  // Viewing the front never looks for a copy to move, and changes nothing unless it's a draft.
  claim if (old @store).is_at_front(version) { Copies.switch_to never called }
  claim if (old @store).is_at_front(version) and not (old @store).has_draft() {
    identical(self, old self)
  }

  @store.view(version, use)
}

// Returns a new version that's like `base`, apart from one cell.
pub fn Table.set(edit self, base: Version, cell: Cell, take value: T) -> Version
    fails versions.Error | NoSuchCell {
  claim never panics except [counts.overflow]
  claim terminates
  claim succeeds == ((old self).has(base) and @has_cell(cell))
  claim if not @has_cell(cell) {
    fails NoSuchCell { cell }
  } else if @store.owns(base) {
    succeeds or fails versions.Error.released
  } else {
    fails versions.Error.other_store
  }

  claim if succeeds { @store.adds_at_front(result, old @store) }
  claim if succeeds {
    every other: Cell {
      identical(
        @item(result, other),
        if other == cell { value } else { (old self).item(base, other) },
      )
    }
  }

  @store.set(base, @index_of(cell), value)
}

// Returns a new version that's like `base`, apart from each (cell, value) in `edits`.
pub fn Table.set_many(edit self, base: Version, edits: [(Cell, T)]) -> Version
    fails versions.Error | NoSuchCell {
  claim never panics except [counts.overflow]
  claim terminates
  claim succeeds == ((old self).has(base) and every (cell, _) in edits { @has_cell(cell) })
  claim if not (every (cell, _) in edits { @has_cell(cell) }) {
    fails NoSuchCell { .. }
  } else if @store.owns(base) {
    succeeds or fails versions.Error.released
  } else {
    fails versions.Error.other_store
  }

  claim if succeeds { @store.adds_at_front(result, old @store) }
  claim if succeeds {
    every cell: Cell {
      identical(@item(result, cell), last_value(edits, cell) else (old self).item(base, cell))
    }
  }

  var by_index: ProofOnly<List<(Int, T)>> = proof_only([])
  for at, (cell, value) in edits {
    invariant @are_indexed(edits[..at], by_index)

    index = @index_of(cell)
    by_index = proof_only(by_index + [(index, value)])
  }

  prove every cell: Cell {
    if @has(base) and @has_cell(cell) {
      identical(
        edited(@store.contents(base), by_index).get(@position(cell)),
        last_value(edits, cell) else @item(base, cell),
      )
    }
  } by {
    if @has(base) and @has_cell(cell) {
      last_edit_wins(self, @store.contents(base), edits, by_index, cell)
    }
  }

  columns = @columns
  @store.set_each(base, edits, cell => index_in(cell, columns), by_index)
}

// Lists the cells that differ between two versions, in order of row and then column.
pub fn Table.compare<T: Owned + Copy + Equal>(
  self,
  before: Version,
  after: Version,
) -> List<CellChange<T>> fails versions.Error {
  claim never panics
  claim terminates
  claim succeeds == (@has(before) and @has(after))
  claim if fails {
    refused = if @has(before) { after } else { before }
    if @store.owns(refused) {
      fails versions.Error.released
    } else {
      fails versions.Error.other_store
    }
  }

  claim if succeeds {
    every change in result {
      identical(@item(before, change.cell), change.before)
        and identical(@item(after, change.cell), change.after)
        and change.before != change.after
    }
  }

  claim if succeeds {
    every cell: Cell {
      (first, second) = (@item(before, cell), @item(after, cell))
      if first != second and not identical(first, second) {
        any change in result { change.cell == cell }
      }
    }
  }

  claim if succeeds {
    every at in 1..result.size { @position(result[at - 1].cell) < @position(result[at].cell) }
  }

  proof cells_are_numbered(@rows, @columns)

  width = @width()
  var changes: ProofOnly<List<versions.Change<T>>> = proof_only([])
  @store.compare_as(before, after, edit changes, (index, from, to) => {
    CellChange { cell: cell_at(index, width), before: from, after: to }
  })
}

// Lists the cells that both versions have changed since `base`, to unequal values, in order of row
// and then column. With no `base`, it's the latest version that both were made from.
pub fn Table.conflicts<T: Owned + Copy + Equal>(
  self,
  ours: Version,
  theirs: Version,
  base: Version? = none,
) -> List<CellConflict<T>> fails versions.Error {
  spec sides = @store.sides(ours, theirs, base)

  claim never panics
  claim terminates
  claim if @store.first_refused(ours, theirs, base) is some(refused) {
    if @store.owns(refused) {
      fails versions.Error.released
    } else {
      fails versions.Error.other_store
    }
  } else {
    succeeds
  }

  claim if succeeds {
    every conflict in result {
      @has_cell(conflict.cell)
        and identical(@conflict_at(sides, @position(conflict.cell)), conflict)
    }
  }

  claim if succeeds {
    every index in 0..@store.size {
      if sides.must_conflict(index) {
        any conflict in result { @position(conflict.cell) == index }
      }
    }
  }

  claim if succeeds {
    every at in 1..result.size { @position(result[at - 1].cell) < @position(result[at].cell) }
  }

  proof cells_are_numbered(@rows, @columns)
  @store.conflicts(ours, theirs, base).map(conflict => by_cell(conflict, @width()))
}

// Returns a new version that's made from `ours`, and has each cell that only `theirs` has changed
// since `base`. It fails at the first of their `conflicts`, if they have any.
pub fn Table.merge<T: Owned + Copy + Equal>(
  edit self,
  ours: Version,
  theirs: Version,
  base: Version? = none,
) -> Version fails versions.Error | ConflictAtCell {
  spec sides = (old @store).sides(ours, theirs, base)

  claim never panics except [counts.overflow]
  claim terminates
  claim if (old @store).first_refused(ours, theirs, base) is some(refused) {
    if @store.owns(refused) {
      fails versions.Error.released
    } else {
      fails versions.Error.other_store
    }
  } else {
    succeeds or fails ConflictAtCell { .. }
  }

  claim every cell: Cell {
    if fails ConflictAtCell { cell } {
      @has_cell(cell) and sides.is_first_conflict(@position(cell))
    }
  }

  claim if succeeds { @store.adds_at_front(result, old @store) }
  claim if succeeds {
    every index, item in @store.contents(result) { sides.merge_to(index, item) }
  }

  proof cells_are_numbered(@rows, @columns)
  @store.merge(ours, theirs, base) catch ConflictAt(first) {
    fail ConflictAtCell { cell: cell_at(first.index, @columns) }
  }
}

// Like `merge`, but gives each conflict to `settle` in order, and uses the value that it returns.
// If `settle` fails, so does the merge, and nothing changes.
pub fn Table.merge_with<T: Owned + Copy + Equal, E>(
  edit self,
  ours: Version,
  theirs: Version,
  settle: fn(CellConflict<T>) -> T fails E,
  base: Version? = none,
) -> Version fails versions.Error | E {
  spec sides = (old @store).sides(ours, theirs, base)

  claim if (old @store).first_refused(ours, theirs, base) is some(refused) {
    if @store.owns(refused) {
      fails versions.Error.released
    } else {
      fails versions.Error.other_store
    }
  }

  claim if succeeds { @store.adds_at_front(result, old @store) }
  claim if succeeds {
    every index, item in @store.contents(result) {
      sides.merge_to(index, item) or sides.may_conflict(index)
    }
  }

  // This one calls `settle`, so it only covers a function that has no effects.
  claim if succeeds {
    every index, item in @store.contents(result) {
      sides.merge_to(index, item)
        or (@conflict_at(sides, index) is some(conflict) and identical(item, settle(conflict)))
    }
  }

  width = @width()
  @store.merge_with(ours, theirs, conflict => settle(by_cell(conflict, width)), base)
}

pub fn Table.release(edit self, version: Version) fails versions.Error {
  claim never panics except [counts.overflow]
  claim terminates
  claim succeeds == (old self).has(version)
  claim if fails {
    if @store.owns(version) {
      fails versions.Error.released
    } else {
      fails versions.Error.other_store
    }
  }

  claim if succeeds { @store.was_released(version) }
  claim every other: Version { other == version or @has(other) == (old self).has(other) }
  claim @store.keeps_front_of(old @store) or (old @store).is_at_front(version)

  @store.release(version)
}

// Releases every version, including this one, and returns the new `original()`, which has its
// cells. The table is then like a new one with those cells, the same id and its current budget.
pub fn Table.start_afresh(edit self, version: Version) -> Version fails versions.Error {
  claim never panics except [counts.overflow]
  claim terminates
  claim succeeds == (old self).has(version)
  claim if fails {
    if @store.owns(version) {
      fails versions.Error.released
    } else {
      fails versions.Error.other_store
    }
  }

  claim @rows == old @rows and @columns == old @columns
  claim if succeeds { result == @original() and @store.is_as_new() }
  claim if succeeds {
    every cell: Cell {
      identical(@item(result, cell), (old self).item(version, cell))
    }
  }

  claim if succeeds {
    every other: Version {
      if (old self).has(other) { @store.was_released(other) }
    }
  }

  @store.start_afresh(version)
}

pub fn Table.set_budget(edit self, budget: Size) {
  claim never panics
  claim terminates
  claim @store.budget() == budget and @store.keeps_front_of(old @store)

  @store.set_budget(budget)
}

// With no columns there's no index to turn into a cell, so any width will do.
fn Table.width(self) -> Width { max(@columns, 1) }

// The store's own range check would let a column past the end reach into the next row.
fn Table.index_of(self, cell: Cell) -> Int fails NoSuchCell {
  // No two cells share an item.
  claim if succeeds {
    0 <= result < @rows * @columns and cell_at(result, @columns) == cell
  }

  claim if succeeds { result == @position(cell) }

  if not (is_below(cell.row, @rows) and is_below(cell.column, @columns)) {
    fail NoSuchCell { cell }
  }

  // The claim shows that this never wraps, but a build would still test for overflow.
  cell.row *% @columns +% cell.column
}

// Tests both ends of the range at once, which a loop of reads notices.
inline fn is_below(at: Int, count: Size) -> Bool {
  claim result == (0 <= at < count)

  u64.wrap(at) < u64(count)
}

fn index_in(cell: Cell, columns: Size) -> Int { cell.row * columns + cell.column }

fn cell_at(index: Int, columns: Size) -> Cell {
  Cell { row: index / columns, column: index % columns }
}

fn by_cell<T: Owned + Copy>(conflict: Conflict<T>, columns: Width) -> CellConflict<T> {
  Conflict { index, base, ours, theirs } = conflict
  CellConflict { cell: cell_at(index, columns), base, ours, theirs }
}

// The claims above are written in terms of these definitions, which are never compiled.

pub spec fn Table.has_cell(self, cell: Cell) -> Bool {
  0 <= cell.row < @rows and 0 <= cell.column < @columns
}

// Where a cell comes, if the rows are laid one after another.
pub spec fn Table.position(self, cell: Cell) -> Int { cell.row * @columns + cell.column }

// What a version has in a cell, or none if there's no such cell.
pub spec fn Table.item(self, version: Version, cell: Cell) -> T? {
  if @has_cell(cell) { @store.contents(version).get(@position(cell)) } else { none }
}

// The conflict that a merge may find in the cell at this position.
spec fn Table.conflict_at<T: Owned + Copy + Equal>(
  self,
  sides: Sides<T>,
  position: Int,
) -> CellConflict<T>? {
  if @columns == 0 or not 0 <= position < @store.size { return none }
  Conflict { index, base, ours, theirs } = try sides.conflict_at(position)
  CellConflict {
    cell: Cell { row: index / @columns, column: index % @columns },
    base,
    ours,
    theirs,
  }
}

// The value of the last edit to a cell, if there is one.
pub spec fn last_value<T: Owned + Copy>(edits: [(Cell, T)], cell: Cell) -> T? {
  claim result is none or any (edited_cell, _) in edits { edited_cell == cell }

  (last_cell, value) = try edits.last()
  if last_cell == cell { value } else { last_value(edits[..edits.size - 1], cell) }
}
