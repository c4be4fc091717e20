fn numbered() -> Table<Int> { Table.new(2, 3, cell => 10 * cell.row + cell.column) }

test "versions of a table are read and compared by row and column" {
  var grid = numbered()
  top_right = Cell { row: 0, column: 2 }
  bottom_left = Cell { row: 1, column: 0 }
  first = grid.set(grid.original(), bottom_left, -1)
  second = grid.set_many(grid.original(), [(top_right, -2)])
  expect grid.get(first, bottom_left) == -1 and grid.get(second, bottom_left) == 10
  expect grid.view(second, cells => copy cells) == [0, 1, -2, 10, 11, 12]
  expect grid.compare(first, second) == [
    CellChange { cell: top_right, before: 2, after: -2 },
    CellChange { cell: bottom_left, before: -1, after: 10 },
  ]

  grid.release(first)
  expect not grid.has(first) and grid.store.version_count == 2
  expect grid.get(first, top_right) fails versions.Error.released
}

test "a cell outside the table is rejected, and never taken for one in another row" {
  var grid = numbered()
  (row, column) = each((0, 3), (1, -1), (2, 0), (-1, 3), (Int.max_value(), 0))
  cell = Cell { row, column }
  expect grid.get(grid.original(), cell) fails NoSuchCell { cell }
  expect grid.set(grid.original(), cell, 0) fails NoSuchCell { cell }
  expect grid.set_many(grid.original(), [(cell, 0)]) fails NoSuchCell { cell }
  expect grid.store.version_count == 1
}

test "a bad cell is rejected wherever it comes in a long list of edits" {
  var grid = numbered()
  cell = each(Cell { row: 0, column: 3 }, Cell { row: 1, column: -1 })
  var edits = List.filled(40, (Cell { row: 0, column: 0 }, -1))
  edits[each(0, 15, 16, 17, 39)].0 = cell
  expect grid.set_many(grid.original(), edits) fails NoSuchCell { cell }
  expect grid.store.version_count == 1
}

type Row = Int where 0 <= it < 2
type Column = Int where 0 <= it < 3

// Repeating the edits takes them past the number that a draft holds.
test "a table agrees with a list of rows" (picks: [(Row, Column, Int)], is_long: Bool) {
  edits = picks.map(((row, column, value)) => (Cell { row, column }, value))
  start: List<List<Int>> = [[0, 1, 2], [10, 11, 12]]
  var grid = numbered(), end = copy start, changes = List<CellChange<Int>>()
  next = grid.set_many(grid.original(), List.filled(if is_long { 17 } else { 1 }, edits).join([]))
  for (cell, value) in edits { end[cell.row][cell.column] = value }

  for row in 0..2 {
    for column in 0..3 {
      (cell, before, after) = (Cell { row, column }, start[row][column], end[row][column])
      expect grid.get(next, cell) == after and grid.get(grid.original(), cell) == before
      if before != after { changes.push(CellChange { cell, before, after }) }
    }
  }

  expect grid.compare(grid.original(), next) == changes
}

test "a table can have no columns" {
  var grid = Table<Int>.new(3, 0, _ => 0)
  next = grid.set_many(grid.original(), [])
  expect grid.compare(grid.original(), next).is_empty()
  expect grid.conflicts(grid.original(), next).is_empty()
  merged = grid.merge(grid.original(), next)
  expect grid.has(merged)
}

test "a table's conflicts are by cell, row by row" {
  var rota = Table<Text>.new(2, 3, _ => "off")
  (top_right, bottom_left) = (Cell { row: 0, column: 2 }, Cell { row: 1, column: 0 })
  bottom_right = Cell { row: 1, column: 2 }
  a = rota.set_many(rota.original(), [(bottom_left, "early"), (top_right, "early")])
  b = rota.set_many(rota.original(), [
    (bottom_left, "late"),
    (top_right, "night"),
    (bottom_right, "late"),
  ])
  expect rota.conflicts(a, b) == [
    CellConflict<Text> { cell: top_right, base: "off", ours: "early", theirs: "night" },
    CellConflict<Text> { cell: bottom_left, base: "off", ours: "early", theirs: "late" },
  ]

  usage = rota.store.usage()
  expect rota.merge(a, b) fails ConflictAtCell { cell: top_right }
  expect rota.merge_with(a, b, refuse) fails Refused { cell: top_right }
  expect rota.store.is_at_front(b) and rota.store.usage() == usage

  var asked = List<CellConflict<Text>>()
  both = rota.merge_with(a, b, conflict => {
    asked.push(conflict)
    if conflict.cell.row == 0 { conflict.theirs } else { conflict.ours }
  })

  expect asked == rota.conflicts(a, b) and rota.store.is_at_front(both)
  expect rota.view(both, cells => copy cells) == ["off", "off", "night", "early", "off", "late"]
}

type Refused { cell: Cell }

fn refuse<T: Owned + Copy>(conflict: CellConflict<T>) -> T { fail Refused { cell: conflict.cell } }

test "a table merges from a named base, which is the last handle to be checked" {
  var grid = numbered()
  cell = Cell { row: 1, column: 1 }
  a = grid.set(grid.original(), cell, -1)
  b = grid.set(grid.original(), cell, -2)
  expect grid.conflicts(a, b).size == 1 and grid.conflicts(a, b, base: a).is_empty()
  for version in [grid.merge(a, b, base: a), grid.merge_with(a, b, refuse, base: a)] {
    expect grid.get(version, cell) == -2
  }

  grid.release(a)
  foreign = Table<Int>.new(2, 3, _ => 0, id: 1).original()
  expect grid.conflicts(b, b, base: a) fails :released
  expect grid.merge(b, a, base: foreign) fails versions.Error.released
  expect grid.merge_with(foreign, a, refuse) fails versions.Error.other_store
}

test "a table's budget is its store's" {
  var grid = Table<Int>.new(1, 1, _ => 0, budget: 3)
  expect grid.store.usage().budget == 3
  grid.set_budget(0)
  expect grid.store.usage().budget == 0
}

test "a table that starts afresh keeps its rows and columns" {
  var rota = Table<Text>.new(2, 3, _ => "off")
  a = rota.set(rota.original(), Cell { row: 1, column: 2 }, "late")
  b = rota.set(a, Cell { row: 0, column: 0 }, "early")
  fresh = rota.start_afresh(a)
  expect rota.rows == 2 and rota.columns == 3 and rota.original() == fresh
  expect rota.view(fresh, cells => copy cells) == ["off", "off", "off", "off", "off", "late"]
  outside = Cell { row: 2, column: 0 }
  expect rota.get(fresh, outside) fails NoSuchCell { cell: outside }

  for version in [a, b] { expect rota.start_afresh(version) fails :released }
  expect rota.start_afresh(Table<Int>.new(2, 3, _ => 0, id: 1).original()) fails :other_store
  expect rota.has(fresh) and rota.store.version_count == 1
}

test "an error names the first bad cell, even of a released version" {
  var grid = numbered(), message = ""
  gone = grid.set_many(grid.original(), [])
  grid.release(gone)
  edits = [(0, 0), (0, 3), (2, 0)].map(((row, column)) => (Cell { row, column }, 0))
  _ = grid.set_many(gone, edits) catch error { message = "{error}" }
  expect message == "there's no cell at row 0, column 3"
}
