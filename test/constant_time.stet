// Checks that reading the front is as quick in a large store with a long history as in a tiny one.

import versions { Version }
import versions/tables { Cell, Table }

import ./harness { check, check_times, time_a_million }

// The two are about equal. A read that looked at every item or version of the large store would be
// hundreds of times as slow.
const allowed_ratio = 4
const tries = 12

// Every read is of this many cells in the first row, so that the cache treats both stores alike.
const cells_read = 16

type Reading = get | view

// The front may be a new version whose edits are still waiting to be written.
type Front = written | just_made

type Subject { grid: Table<Int>, front: Version, total: Int = 0 }

// Makes a square table, and two branches that are each `length` long.
fn Subject.new(side: Size, length: Int, front: Front) -> Subject {
  var grid = Table<Int>.new(side, side, _ => 1), tips = [grid.original(), grid.original()]
  for n in 0..2 * length {
    tips[n / length] =
      grid.set(tips[n / length], Cell { row: n / side % side, column: n % side }, 1)
  }

  // In the large table, this much jumping earns an extra copy.
  for n in 0..100 { _ = grid.get(tips[n % 2], Cell { row: 0, column: 0 }) }

  if front is :written { return Subject { grid, front: tips[1] } }
  edits = List.filled_by(cells_read / 2, column => (Cell { row: 0, column }, 1))
  newest = grid.set_many(tips[1], edits)
  Subject { grid, front: newest }
}

fn Subject.time(edit self, reading: Reading) -> Duration {
  time_a_million(() => {
    for column in 0..cells_read {
      @total += match reading {
        :get => @grid.get(@front, Cell { row: 0, column })
        :view => @grid.view(@front, cells => cells[column])
      }
    }
  })
}

fn check_reading(reading: Reading, front: Front) {
  var small = Subject.new(cells_read, 1, front), large = Subject.new(1000, 10_000, front)
  check(large.grid.store.usage().real_copies == 2, "the large table has an extra copy")
  rule = "a {reading} of a front that's {front} takes constant time"
  check_times(rule, allowed_ratio, tries, () => small.time(reading), () => large.time(reading))

  // This is printed so that the compiler can't drop the reads.
  Console.print("total {small.total + large.total}")
}

fn main() {
  for reading in Reading.all {
    for front in Front.all { check_reading(reading, front) }
  }
}
