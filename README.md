# versions
Keeps thousands of branching versions of an array or a table as one real copy plus reversible
differences. Reading a version moves the real copy there, by undoing and applying the differences on
the way. It suits a planner or a search that tries many small changes to one big table.

Add it with `stet add PATH acme/versions`, where PATH is this folder and `acme` is any scope.

```stet
import acme/versions { Store }

fn main() {
  var store = Store.new(List.filled(1_000_000, 0))
  base = store.original()
  left = store.set(base, 3, 10)
  right = store.set_many(base, [(3, 20), (7, 1)])
  Console.print("{store.get(base, 3)} {store.get(left, 3)} {store.get(right, 3)}")  // 0 10 20

  for change in store.compare(left, right) {
    Console.print("{change.index}: {change.before} -> {change.after}")  // 3: 10 -> 20, 7: 0 -> 1
  }

  store.release(left)
  Console.print("{store.has(left)}")  // false
}
```

| Call | What it does |
|-|-|
| `Store.new(items, budget = 1)` | Makes a store that may hold `budget` extra copies of the items. |
| `original()` | Returns the version that the store began with. |
| `get(version, index)` | Returns one item. |
| `view(version, items => …)` | Lends all the items without copying them. `to_list(version)` copies them. |
| `set(base, index, value)`, `set_many(base, edits)` | Return a new version, and leave `base` as it was. |
| `compare(before, after)` | Lists the items that differ, in order of index. |
| `release(version)` | Gives up a version, and collects whatever only it needed. |
| `has(version)`, `is_at_front(version)` | Say whether a version is still held, and whether it's frontmost. |
| `set_budget(budget)` | Changes the budget, and drops any copies that no longer fit. |
| `size`, `version_count`, `usage()`, `change_count()` | Report what the store holds and has done. |

A call fails with `:released` or `:out_of_range(index)`, and then changes nothing. Use a handle only
with the store that gave it out, since another store may take it for one of its own.

For rows and columns, use a `Table`. demo/main.stet is a small planner that does.

```stet
import acme/versions/tables { Cell, Table }

fn main() {
  var rota = Table<Text>.new(7, 3, _ => "nobody")
  monday_late = Cell { row: 0, column: 2 }
  plan = rota.set(rota.original(), monday_late, "Ann")
  Console.print(rota.get(plan, monday_late))  // Ann
}
```

## What it costs
The version that was last read or made is the *front*, and reading it takes constant time. Reading
another takes time in proportion to the changes on the path to it, and so does comparing two. Items
are copied as changes are applied, so wrap large ones in `Frozen`.

A new version of up to 16 edits is only written to the real copy once you do more than `get` from it
or compare it. So an attempt that's read and then released is cheapest with `get`, and not `view`.

A move of more than 16 changes is a *jump*. Once two or more jumps have crossed as many changes as
the array has items, the next jump leaves a copy behind. From then on the nearest copy is the one
that moves. If the budget is spent, the least recently used copy makes way.

Budget one copy for each place that you work in, after the first. If you read versions at random,
use a budget of 0, since looking for the nearest copy then costs more than it saves.

bench/main.stet gave these times on one machine, for a million Ints:

| Operation | Time |
|-|-:|
| Read the front | 1 ns |
| Make a version and keep it | 20 to 60 ns |
| Make a version and release it | 6 ns |
| Copy the whole array instead | 1 to 4 ms |
| Compare versions that are 10,000 changes apart | 100 µs |
| Switch between them, with a budget of 0 | 26 µs |
| The same with a budget of 1, averaged over the first 10,000 switches | 0.5 µs |
| Read any of 10,000 versions at random, with a budget of 0, 1 or 8 | 0.6, 1.2 or 1.2 µs |

bench/planners/main.stet runs three planners on a table of 1,000 by 1,000 Ints. Each attempt sets 1
to 8 cells and reads 16. Much of the time is spent waiting for memory, so it varies with what else
the machine is doing. bench/unusual/main.stet times tiny and unusual loads.

| Planner | Time | Peak memory |
|-|-:|-:|
| A beam search of 4 million attempts, 1,000 plans wide | 1.7 s | 19 MB |
| A local search of 5 million attempts | 0.44 s | 51 MB |
| The same on four lines of plans, with a budget of 3 | 1.1 s | 73 MB |

## What's proved
These are proved for stores of Int and of Text, and for calls that return:
- A released handle is rejected for good, even after its slot has been reused. A handle stays held
  until it's released, and is always accepted until then, given an index in range.
- The extra copies are within the budget after every call, and only you change the budget.
- `get`, `set` and `set_many` leave their version at the front. A `get` of the frontmost version
  moves no copy and makes none.
- No two cells of a table share an item.

**What a handle reads is only tested.** That covers that a new version has its base's items with just
the edits that were asked for, that it keeps them whatever is done to other versions, and that a
comparison lists exactly the items that differ, once each and in order.

These are only tested too: that reading the front takes constant time, that released versions are
collected, when a copy is spent and which one moves, the figures that a store reports, and the rest
of `Table`. So is that no call panics or loops forever. The link to a released version's only child
is checked each time that it's followed. tests/model.tests compares the store with a whole list for
each version, and tests/same_answers.tests compares every answer and figure with a plain store's.
