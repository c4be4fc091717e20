// Checks that reading the front is as quick in a large store with a long history as in a tiny one.
// Both are timed here, in turn, so the check doesn't depend on how fast the machine is.

import versions { Version }
import versions/tables { Cell, Table }

// The two are about equal. A read that looked at every item or version of the large store would be
// hundreds of times as slow.
const allowed_ratio = 4

// A busy machine can only slow a round down, so the best one counts.
const rounds = 12
const round_time = 2ms

// Every read is of this many cells in the first row, so that the cache treats both stores alike.
const cells_read = 16

type Reading = get | view

// The front may be a new version whose edits are still waiting to be written.
type Front = written | just_made

type Subject { grid: Table<Int>, front: Version, total: Int = 0 }

// Makes a square table, and two branches that are each `length` long.
fn Subject.new(side: Size, length: Int, front: Front) -> Subject {
  var grid = Table<Int>.new(side, side, _ => 1), tips = [grid.original(), grid.original()]
  for n in 0..2 * length {
    tips[n / length] =
      grid.set(tips[n / length], Cell { row: n / side % side, column: n % side }, 1)
  }

  // In the large table, this much jumping earns an extra copy.
  for n in 0..100 { _ = grid.get(tips[n % 2], Cell { row: 0, column: 0 }) }

  if front is :written { return Subject { grid, front: tips[1] } }
  edits = List.filled_by(cells_read / 2, column => (Cell { row: 0, column }, 1))
  newest = grid.set_many(tips[1], edits)
  Subject { grid, front: newest }
}

// How many times the cells can be read in one round.
fn Subject.passes_in_a_round(edit self, reading: Reading) -> Int {
  var passes = 0
  start = Clock.monotonic()
  while Clock.monotonic() - start < round_time {
    for column in 0..cells_read {
      @total += match reading {
        :get => @grid.get(@front, Cell { row: 0, column })
        :view => @grid.view(@front, cells => cells[column])
      }
    }

    passes += 1
  }

  passes
}

fn check(reading: Reading, front: Front) {
  var small = Subject.new(cells_read, 1, front), large = Subject.new(1000, 10_000, front)
  if large.grid.store.usage().real_copies != 2 { panic("expected an extra copy") }

  var small_best = 0, large_best = 0
  for _ in 0..rounds {
    small_best = max(small_best, small.passes_in_a_round(reading))
    large_best = max(large_best, large.passes_in_a_round(reading))
  }

  // The totals are printed so that the compiler can't drop the reads.
  Console.print("{reading}, {front}: {small_best} and {large_best} ({small.total + large.total})")
  if small_best > allowed_ratio * large_best {
    panic("expected a {reading} of the front to take constant time")
  }
}

fn main() {
  for reading in Reading.all {
    for front in Front.all { check(reading, front) }
  }
}
