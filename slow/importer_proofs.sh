#!/bin/sh
# An importer's `stet prove` proves the package's claims again, for its own type of item. That may
# need a step which Int, Text and F64 don't, so run this from the package's folder after pruning.
set -eu

package=$PWD
project=$(mktemp -d)
trap 'rm -rf "$project"' EXIT
cd "$project"
stet new . tool empty
stet add "$package" acme/versions

cat > src/main.stet <<'STET'
import acme/versions/tables { Cell, Table }

type Shift = off | on(Text)
data Reading { level: F64, count: Int }

fn use_a_table<T: Owned + Copy + Equal>(item: T) {
  cell = Cell { row: 0, column: 0 }
  var grid = Table<T>.new(2, 2, _ => item)
  first = grid.set_many(grid.original(), [(cell, item)])
  second = grid.set(first, cell, grid.get(first, cell))
  if grid.conflicts(first, second).is_empty() { _ = grid.merge(first, second) }
  var settled = List<Cell>()
  _ = grid.merge_with(first, second, conflict => {
    settled.push(conflict.cell)
    conflict.theirs
  })

  if grid.compare(first, second).is_empty() { grid.release(first) }
  Console.print("{grid.view(second, cells => cells.size)}")
  _ = grid.start_afresh(second)
}

fn main() {
  use_a_table(Shift.off)
  use_a_table(Reading { level: 0.0, count: 0 })
  use_a_table<Text?>(none)
  use_a_table<Frozen<Text>>(Frozen.of(""))
}
STET
stet prove
