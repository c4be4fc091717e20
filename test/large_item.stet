// Checks that a large item which is never set or read doesn't slow down reads of the others. It's
// timed against an item of one byte.

import versions { Store }
import versions/tables { Cell, Table }

import ./harness { check, check_times }

const allowed_ratio = 5
const tries = 5

const plan_count = 20
const reads = 30_000

fn time_reads<E>(first_item: fn(Int) -> Text fails E) -> Duration fails E {
  names = List.filled_by(plan_count, plan => "{plan}")
  start = Clock.monotonic()
  for turn in 0..reads {
    check(first_item(turn % plan_count) == names[turn % plan_count], "each plan reads its own item")
  }

  Clock.monotonic() - start
}

fn time_store(last: Text, budget: Size) -> Duration {
  var store = Store<Text>.new(List.filled(99, copy "") + [last], budget)
  plans = List.filled_by(plan_count, plan => {
    store.set_many(store.original(), List.filled_by(20, index => (index, "{plan}")))
  })

  elapsed = time_reads(plan => store.get(plans[plan], 0))
  for plan in plans {
    check(store.get(plan, 99) == last, "every plan has the whole last item")
  }

  elapsed
}

fn time_table(last: Text) -> Duration {
  corner = Cell { row: 9, column: 9 }
  var grid = Table<Text>.new(10, 10, cell => if cell == corner { last } else { "" }, budget: 1)
  two_rows = List.filled_by(20, index => Cell { row: index / 10, column: index % 10 })
  plans = List.filled_by(plan_count, plan => {
    grid.set_many(grid.original(), two_rows.map(cell => (cell, "{plan}")))
  })

  elapsed = time_reads(plan => grid.get(plans[plan], Cell { row: 0, column: 0 }))
  for plan in plans {
    check(grid.get(plan, corner) == last, "every plan has the whole last cell")
  }

  elapsed
}

fn check_load<E>(name: Str, time: readonly fn(Text) -> Duration fails E) fails E {
  rule = "a large item doesn't slow down reads of the others, with {name}"
  check_times(rule, allowed_ratio, tries, () => time("x"), () => time("x".repeat(10_000_000)))
}

fn main() {
  for budget in [1, 4] {
    check_load("a budget of {budget}", last => time_store(last, budget))
  }

  check_load("a table", last => time_table(last))
}
