#!/bin/sh
# Adds the package to a new project, and uses it from there. Code in this folder counts as part of
# the package, so the compiler lets it do things that a real user can't.
set -eu

package=$PWD
project=$(mktemp -d)
trap 'rm -rf "$project"' EXIT
cd "$project"
stet new . tool empty
stet add "$package" acme/versions

# Runs the program that's on standard input, and compares what it prints with the arguments.
expect_lines() {
  cat > src/main.stet
  stet run src/main.stet > printed
  printf '%s\n' "$@" | diff - printed
}

# A handle can be compared, and used as a key, even once its slot has been reused.
expect_lines 'true false 2' <<'STET'
import acme/versions { Store }

fn main() {
  var store = Store<Int>.new([0])
  base = store.original()
  stale = store.set(base, 0, 1)
  store.release(stale)
  fresh = store.set(base, 0, 1)
  Console.print("{base == store.original()} {stale == fresh} {Set.of([stale, fresh, fresh]).size}")
}
STET

# Reading, setting and releasing work on items that have no `==`, and never fail with a conflict.
expect_lines 'true released' <<'STET'
import acme/versions { Store }
import acme/versions/tables { Cell, Table }
import random { Rng }

fn main() {
  (rng, cell) = (random.new(1), Cell { row: 0, column: 0 })
  var store = Store<Rng>.new([rng]), grid = Table<Rng>.new(1, 1, _ => rng)
  next = store.set_many(store.original(), [(0, random.new(2))])
  plan = grid.set(grid.original(), cell, random.new(2))
  var first = store.get(next, 0), second = grid.get(plan, cell)
  store.release(next)
  store.release(next) catch error {
    reason = match error {
      :released => "released"
      :out_of_range(_) | :other_store => "refused"
    }

    Console.print("{first.float() == second.float()} {reason}")
  }
}
STET

# Starting afresh works on such items too.
expect_lines true <<'STET'
import acme/versions { Store }
import acme/versions/tables { Cell, Table }
import random { Rng }

fn main() {
  (rng, cell) = (random.new(1), Cell { row: 0, column: 0 })
  var store = Store<Rng>.new([rng]), grid = Table<Rng>.new(1, 1, _ => rng)
  next = store.start_afresh(store.set(store.original(), 0, random.new(2)))
  plan = grid.start_afresh(grid.set(grid.original(), cell, random.new(2)))
  var first = store.get(next, 0), second = grid.get(plan, cell)
  Console.print("{first.float() == second.float()}")
}
STET

# A table's conflicts can be read from outside, and its error says where the first one is.
expect_lines '1: 0 1 2' 'the two versions conflict at row 0, column 1' <<'STET'
import acme/versions/tables { Cell, Table }

fn main() {
  var grid = Table<Int>.new(1, 2, _ => 0)
  ours = grid.set(grid.original(), Cell { row: 0, column: 1 }, 1)
  theirs = grid.set(grid.original(), Cell { row: 0, column: 1 }, 2)
  for conflict in grid.conflicts(ours, theirs) {
    Console.print("{conflict.cell.column}: {conflict.base} {conflict.ours} {conflict.theirs}")
  }

  _ = grid.merge(ours, theirs) catch error { Console.print("{error}") }
}
STET

# Users copy the examples, so each has to work from outside. This prints one of README's.
readme_example() {
  awk -v wanted="$1" '/^```/ { fences++; next } fences == 2 * wanted - 1' "$package/README.md"
}

readme_example 1 | expect_lines 'worker 0: 9 -> 6' 'worker 2: 2 -> 5' '2 versions are held'
readme_example 2 | expect_lines '0 10 20' '3: 10 -> 20' '7: 0 -> 1' false
readme_example 3 | expect_lines Ann
readme_example 4 | expect_lines 'the version belongs to another store'
readme_example 5 | expect_lines '1: 2.5'
readme_example 6 | expect_lines 'the two versions conflict at index 1' '[11, 23, 33]'
readme_example 7 | expect_lines '[1, 2, 0]' 1 '[1, 3, 4]' '[0, 3, 4]'
readme_example 8 | expect_lines '[9, 2, 3] true' 'false false 1'

# There's no ninth that goes unchecked.
test -z "$(readme_example 9)"

# So do the demo and the benchmarks, whose shared module lies beside them.
cp "$package"/bench/timing.stet src
for program in "$package"/demo/main.stet "$package"/bench/main.stet "$package"/bench/*/main.stet; do
  sed 's|^import versions|import acme/versions|; s|^import \.\./|import ./|' "$program" > src/main.stet
  stet check src/main.stet
done
