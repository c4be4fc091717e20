# versions
This package keeps thousands of branching versions of an array or a table, without a copy for each. It
suits a planner or a search that tries many small changes to one big table.

A *store* holds one real copy of the items, and the differences between its versions. You get a small
handle for each version, which always reads the same items. Reading a version moves the real copy there,
by undoing and applying the differences on the way. The version that was last read or made is the
*front*, and reading it takes constant time. If you keep jumping between distant versions, the store
makes an extra copy, but never more than your *budget* allows.

## Trying changes and keeping the best
Add the package with `stet add PATH acme/versions`, where PATH is this folder and `acme` is any scope.

This planner shares jobs among four workers. It tries handing three of the first worker's jobs to each
of the others, scores each attempt, keeps the best, releases the rest, and lists what changed.

```stet
import acme/versions { Store }

// This is lowest when the jobs are shared evenly.
fn score(jobs: [Int]) -> Int { jobs.sum(count => count * count) }

fn main() {
  var store = Store<Int>.new([9, 4, 2, 5])
  start = store.original()
  var best = start, best_score = store.view(start, score)

  for worker in 1..store.size {
    edits = [(0, store.get(start, 0) - 3), (worker, store.get(start, worker) + 3)]
    attempt = store.set_many(start, edits)
    attempt_score = store.view(attempt, score)
    if attempt_score < best_score {
      if best != start { store.release(best) }
      best = attempt
      best_score = attempt_score
    } else {
      store.release(attempt)
    }
  }

  for change in store.compare(start, best) {
    Console.print("worker {change.index}: {change.before} -> {change.after}")
  }

  Console.print("{store.version_count} versions are held")
}
```

It prints these lines:

    worker 0: 9 -> 6
    worker 2: 2 -> 5
    2 versions are held

`set_many` makes a new version and leaves `start` as it was, and `view` lends a version's items to your
function without copying them. The store keeps each version until you release it, so release the ones
that you no longer need. To search further, make the next attempts from `best`. demo/main.stet does that
with a table of rows and columns.

## What's proved, and what's only tested
These rules are proved of the code that runs, for every sequence of calls, on stores and tables of Int,
Text and F64. They share three limits:

- **Your own functions.** `view`, `merge_with` and `Table.new` take a function. They're proved with a
  few sample ones, which never fail, panic or hang. Other functions are only tested.
- **Equality.** Items differ if `!=` says so. So comparisons and merges don't see a change from 0.0 to
  -0.0, and an item that's NaN in both versions may or may not count as changed.
- **Stores with the same id,** or with none, may take each other's handles for their own.

The sections further down describe each call, including merging and starting afresh. The rules are:

- **A handle always reads the same items,** whatever is done to other versions. `get`, `view` and
  `to_list` give those items. The first original has the ones that the store was made with, and a new
  version has its base's with just your edits, where the last edit to an item wins.
- **A comparison lists exactly the items that differ,** with both values, once each and in order.
- **A merge never loses or invents a change since its base.** Each item of its result follows the rule
  under Merging, or is a conflict. `conflicts` lists exactly the conflicts, in order. `merge` fails at
  the first, and succeeds if there's none. `merge_with` gives each the value that the function returns.
- **A merge's base is the latest version that both sides were made from,** whatever you've released,
  unless you name another. That the store records which version a new one was made from is only tested.
- **A merge adds just one version,** with a new handle.
- **Starting afresh keeps exactly the named version's items,** in a new original that's at the front and
  is the only version. Every earlier handle is released for good, and no other call changes which handle
  is the original. The store keeps its id and budget, and has one real copy and no changes. Copies made
  and distance moved are 0. That later calls give a new store's figures, and that the memory is freed,
  are only tested.
- **A table does the same, cell by cell.** No two cells share an item, and a cell that's outside the
  table is refused, wherever it comes in a list of edits.
- **A released handle is rejected for good,** even after a new version has reused its *slot*, the room
  that it had in the store. Until it's released it's always accepted, given an index or a cell in range.
- **A handle with another store's id is refused** by every call that takes one, and a store's id never
  changes. That two stores with different ids share no handle is proved on Ints.
- **The error says what was wrong:** `:other_store` for a handle with a different id, `:released` for
  any other that isn't held, `:out_of_range` for an index and `NoSuchCell` for a cell.
- **A call that's refused changes nothing,** and nor does a `merge` that fails at a conflict. That
  `merge_with` changes nothing when your function fails is only tested. A `view` whose function fails
  has already moved the front.
- **The extra copies are within the budget** after every call, and only you change the budget. Room
  is made for a copy before the items are copied.
- **What you release is collected.** A store keeps fewer than two versions for each one that you
  hold, and each has at most one change for each item. It has at most twice as many slots as the most
  versions that you've held at once, and no real copy once the last is released.
- **Reading the front never looks for a copy to move.** A `get` of it changes nothing at all. Nor
  does a `view`, unless it has a new version's edits to write, and those are at most 16.
- **`get`, `view`, `set`, `set_many` and the merges leave their version at the front.** It stays there
  if you release another version, or change the budget.
- **Every call ends, and none panics,** unless a 64-bit count such as `distance_moved` overflows,
  memory runs out, or `Table.new` is asked for more than 2^48 cells. For `Table.new` and a table's
  `view`, this is proved only on Ints.

The proofs say nothing about time or bytes. Those and a few other things are only tested:

| What | Where |
|-|-|
| That `get` and `view` of the front take constant time | test/constant_time.stet times a million items and 20,000 versions against a tiny store, and tests/memory.tests limits what they allocate |
| That a long search fits in memory | test/scale.stet |
| That a large item isn't copied over and over, and that its released values are freed | tests/memory.tests |
| That reads copy an untouched large item just once for each extra copy | tests/memory.tests, and test/large_item.stet times them |
| When a copy is spent, and which one moves | tests/budget.tests |
| Which copy makes way, and which stay | tests/making_way.tests |
| That a distant copy doesn't slow down a read near another | test/nearest_copy.stet |
| That a look back along a long history doesn't slow down nearby reads | test/look_back.stet |
| The exact figures that a store reports, beyond the limits above | tests/same_answers.tests compares each with a plain store's |
| That a merge's time doesn't depend on the number of items, or on those that only our side changed | test/merge_cost.stet |
| Which NaNs a merge counts as changed, that its result is made from ours, and that your function gets each conflict once and in order | tests/same_answers.tests compares merges with a plain store's, which forgets no version |
| That a merge passes on your function's error | tests/merge.tests and tables.tests |
| That a merge changes nothing if your function fails | tests/merge.tests |
| That a store that has started afresh gives a new store's figures from then on | tests/afresh.tests, and tests/same_answers.tests against a new plain store |
| That starting afresh frees the memory, and doesn't copy the array | tests/memory.tests, and test/afresh_memory.stet for ten searches of a million versions |
| Which index or cell a failed `set_many` names | versions.tests and tables.tests |
| That the examples work from another project | test/importer.sh |
| Other types of item | tests/model.tests compares a store of bytes with a whole list for each version |

The claims behind this list are in versions.stet, tables.stet and proved.stet. The other modules have
their own, with the longer arguments in proofs/. A `ProofOnly` value, such as a snapshot or a trail,
is never worked out when the code runs.

Proving a program that imports the package proves some of those claims again for its own type of item,
which took 15 to 45 s for each type on one machine. That doesn't prove all the rules above for your
types or functions. slow/importer_proofs.sh tries it for four types. Run it after you change or prune
a proof.

## The calls
| Call | What it does |
|-|-|
| `Store.new(items, budget = 1, id = 0)` | Makes a store that may hold `budget` extra copies of the items. Its handles carry `id`. |
| `original()` | Returns the version that the store began with, or last started afresh with. |
| `get(version, index)` | Returns one item. |
| `view(version, items => …)` | Lends all the items without copying them. `to_list(version)` copies them. |
| `set(base, index, value)`, `set_many(base, edits)` | Return a new version, and leave `base` as it was. |
| `compare(before, after)` | Lists the items that differ, in order of index. |
| `conflicts(ours, theirs, base = none)` | Lists the items that both have changed, to unequal values, in order of index. |
| `merge(ours, theirs, base = none)` | Returns a new version with both sides' changes, or fails with `ConflictAt { index }` at the first conflict. |
| `merge_with(ours, theirs, conflict => …, base = none)` | The same, but your function gives the value for each conflict. |
| `release(version)` | Gives up a version, and collects whatever only it needed. |
| `start_afresh(version)` | Releases every version, and returns a new original that has this one's items. |
| `has(version)`, `is_at_front(version)` | Say whether a version is still held, and whether it's frontmost. |
| `set_budget(budget)` | Changes the budget, and drops any copies that no longer fit. |
| `size`, `version_count`, `usage()`, `change_count()` | Report what the store holds and has done. |

A call fails with `:released`, `:other_store` or `:out_of_range(index)`, and then changes nothing.
Handles can be compared with `==`, and used as keys. Any version can be the base of several others, and
any two can be compared.

```stet
import acme/versions { Store }

fn main() {
  var store = Store.new(List.filled(1_000_000, 0))
  base = store.original()
  left = store.set(base, 3, 10)
  right = store.set_many(base, [(3, 20), (7, 1)])
  Console.print("{store.get(base, 3)} {store.get(left, 3)} {store.get(right, 3)}")  // 0 10 20

  for change in store.compare(left, right) {
    Console.print("{change.index}: {change.before} -> {change.after}")  // 3: 10 -> 20, 7: 0 -> 1
  }

  store.release(left)
  Console.print("{store.has(left)}")  // false
}
```

For rows and columns, use a `Table`.

```stet
import acme/versions/tables { Cell, Table }

fn main() {
  var rota = Table<Text>.new(7, 3, _ => "nobody")
  monday_late = Cell { row: 0, column: 2 }
  plan = rota.set(rota.original(), monday_late, "Ann")
  Console.print(rota.get(plan, monday_late))  // Ann
}
```

## Several stores
If you have several stores or tables, give each its own `id`, which can be any Int. Each then refuses
the others' handles with `:other_store`. Stores with the same id can't be told apart, so one may take
the other's handle for its own, and read or release the wrong version. That includes any two that
were given no id.

**With no ids, starting afresh from another store's handle may succeed, and then releases every version
of the wrong store.** Say that `p` and `q` have no ids, and each still holds its first original. Then
`q.start_afresh(p.original())` takes `q` back to its own original items, and all of its versions are lost.
With different ids, that call is refused.

```stet
import acme/versions { Store }
import acme/versions/tables { Table }

fn main() {
  var stock = Store<Int>.new([1, 2, 3], id: 1)
  rota = Table<Text>.new(7, 3, _ => "nobody", id: 2)
  stock.release(rota.original()) catch error {
    Console.print("{error}")  // the version belongs to another store
  }
}
```

## Comparing
**An item that's changed back is still kept as a change.** If you set an item to 1 and then back to 0,
`compare` doesn't list it, but `change_count()` still counts it, even once you release the version in
between. So it goes on slowing comparisons of versions that are equal, and moves between them. Two equal
versions can be a change apart for every item.

`compare` uses `!=`, so it may list an item that's NaN on both sides. To leave those out, filter them.

```stet
import acme/versions { Store }

fn main() {
  nan = 0.0 / 0.0
  var store = Store<F64>.new([nan, nan])
  next = store.set_many(store.original(), [(0, nan), (1, 2.5)])
  changes = store.compare(store.original(), next)
    .filter(change => not (change.before.is_nan() and change.after.is_nan()))
  for change in changes { Console.print("{change.index}: {change.after}") }  // 1: 2.5
}
```

## Merging
A merge brings the changes of one version, *theirs*, into another, *ours*. It starts from a *base*,
which is the latest version that both were made from, even if you've released it. That may be ours or
theirs itself. You can name any version that you hold as the base instead.

A side has changed an item if `compare(base, side)` would list it. So an item that was changed back
hasn't changed, unless it's a NaN. If only theirs changed an item, the result has their value. If
both did, to unequal values, it's a *conflict*, which has the `index` and the values in `base`, `ours`
and `theirs`. Otherwise the result has our value.

```stet
import acme/versions { Store }

fn main() {
  var store = Store<Int>.new([10, 20, 30])
  ours = store.set_many(store.original(), [(0, 11), (1, 25)])
  theirs = store.set_many(store.original(), [(1, 18), (2, 33)])
  store.release(store.original())

  _ = store.merge(ours, theirs) catch error {
    Console.print("{error}")  // the two versions conflict at index 1
  }

  both = store.merge_with(ours, theirs, conflict => conflict.ours + conflict.theirs - conflict.base)
  Console.print("{store.to_list(both)}")  // [11, 23, 33]
}
```

Your function is given each conflict once, in order, and if it fails, the merge fails with its error.
The handles are checked before that: ours, theirs and then the base. A merge that fails changes
nothing. One that succeeds makes one new version, at the front, even if there was nothing to take. A
table has the same three calls, with a `cell` in place of an `index`, and fails with `ConflictAtCell`.

**The items' own `==` decides what has changed,** for every type of item, in merges and in comparisons
too. So a merge drops a change that `==` doesn't see, with no conflict. Two Maps are equal whatever their
order, for example. If ours has Ann: 1 and then Bo: 2, and their side only puts Bo first, `compare` lists
nothing, and the result still has Ann first. The same goes for a change from 0.0 to -0.0. If such a
change matters, use a type whose `==` sees it, such as a List of pairs.

**The result counts as made from ours alone,** so theirs is collected as usual once you release it.
The limit is that a second merge from the same branch starts from the same fork. It may then find
conflicts with what the first one took, or silently keep a change that either side has since undone.
To avoid that, keep the version that you last merged, and name it as the base.

That doesn't help if the first merge took a NaN, which is unequal even to itself. It counts as a change
of ours, so if their side sets that item again, there's a false conflict. To mark an empty cell, use an
optional item such as `F64?`, with `none` in place of the NaN.

A named base can also undo one old step and keep the later ones. Merge the version from before that
step, and name the one after it as the base.

```stet
import acme/versions { Store }

fn main() {
  var store = Store<Int>.new([0, 0, 0])
  step = store.set(store.original(), 0, 1)
  branch = store.set(store.original(), 1, 2)
  first = store.merge(step, branch)
  Console.print("{store.to_list(first)}")  // [1, 2, 0]

  // Merge the same branch again, once it has moved on.
  further = store.set_many(branch, [(1, 3), (2, 4)])
  Console.print("{store.conflicts(first, further).size}")  // 1
  second = store.merge(first, further, base: branch)
  Console.print("{store.to_list(second)}")  // [1, 3, 4]

  // Undo the step that set item 0.
  undone = store.merge(second, store.original(), base: step)
  Console.print("{store.to_list(undone)}")  // [0, 3, 4]
}
```

## Starting afresh
When a search ends, `start_afresh` begins the next from the version that you chose. It releases every
version, **including the one that you name,** so carry on with the handle that it returns, which is the
new `original()`. The store is then like a new one with those items, the same id and its current budget.
Its figures start again, and the memory for the old versions and the extra copies is freed. A table has
the same call, and keeps its rows and columns.

```stet
import acme/versions { Store }

fn main() {
  var store = Store<Int>.new([1, 2, 3])
  best = store.set(store.original(), 0, 9)
  rival = store.set(store.original(), 1, 8)

  plan = store.start_afresh(best)
  Console.print("{store.to_list(plan)} {plan == store.original()}")  // [9, 2, 3] true
  Console.print("{store.has(best)} {store.has(rival)} {store.version_count}")  // false false 1
}
```

## What it costs
Reading the front takes constant time. Reading another version takes time in proportion to the changes
on the path to it, and so does comparing two. Items are copied as changes are applied, so wrap large
ones in `Frozen`.

Over a run of reads, neither the length of the history nor the size of the items that those changes don't
touch matters, apart from making each extra copy once. A single read may take longer, if it's the one that
makes or fetches a copy.

Listing conflicts or merging takes time in proportion to the changes on the path from the base to
theirs. Each version that the store keeps on the path to ours adds at most as much again, and no more
than its own changes would. So once you release those, the time doesn't grow with the items that only
our side has changed. A merge that succeeds also brings ours to the front, as `set` does its base.

Starting afresh takes the time of reading that version, plus time in proportion to what it frees. It
doesn't copy the array.

A new version of up to 16 edits is only written to the real copy once you do more than `get` from it
or compare it. So an attempt that's read and then released is cheapest with `get`, and not `view`.

bench/main.stet gave these times on one machine, for a million Ints:

| Operation | Time |
|-|-:|
| Read the front | 1 ns |
| Make a version and keep it | 20 to 60 ns |
| Make a version and release it | 6 ns |
| Copy the whole array instead | 1 to 4 ms |
| Compare versions that are 10,000 changes apart | 100 µs |
| Switch between them, with a budget of 0 | 26 µs |
| The same with a budget of 1, averaged over the first 10,000 switches | 0.5 µs |
| Read any of 10,000 versions at random, with a budget of 0, 1 or 8 | 0.6, 1.2 or 1.2 µs |

bench/planners/main.stet runs three planners on a table of 1,000 by 1,000 Ints. Each attempt sets 1
to 8 cells and reads 16. Much of the time is spent waiting for memory, so it varies with what else
the machine is doing. bench/unusual/main.stet times tiny and unusual loads.

| Planner | Time | Peak memory |
|-|-:|-:|
| A beam search of 4 million attempts, 1,000 plans wide | 1.7 s | 20 MB |
| A local search of 5 million attempts | 0.44 s | 51 MB |
| The same on four lines of plans, with a budget of 3 | 1.1 s | 81 MB |


## Extra copies
Budget one extra copy for each place that you work in, after the first. If you read at random among
versions that are up to a few hundred changes apart, use a budget of 0, since looking for the nearest
copy then costs more than it saves. Along one long chain of versions, more copies do help. Each move and
each release looks at every copy, and choosing one to make way may look at every pair, so a budget of a
hundred or more slows them down.

The store follows this rule, whose code is in making_way.stet.

1. **The nearest copy is the one that moves.** A move of more than 16 changes is a *jump*.
2. **A copy is due once two or more jumps have crossed as many changes as the array has items.** The next
   jump then considers leaving a copy behind, and the count starts again whatever it decides. If the
   budget has room, the store gains a copy, which is the only time that the whole array is copied.
3. **If the budget is spent, another copy has to make way.** A short jump doesn't spend what long ones
   have paid for, so no copy is due for one of up to half the average length of those in the count.
4. **A copy stays until the jumps since it was last used have cost as much as a trip to it and back,**
   from the nearest other copy. That includes the jump that wants it, and they count as no longer, on
   average, than twice that one. If every other copy is further from it than that jump is long, the trip
   is from where you're working.
5. **The least recently used copy is asked first.** One that stays isn't asked again until those jumps
   count for twice as much, or it has been used. If none makes way, no copy is left behind.
6. **The copy that makes way is fetched,** by rewriting just the items that were changed between the two
   places. A fetch waits until the jumps have crossed as many changes as it will, and no copy is due
   again until they've crossed as many more. A copy with another beside it may be fetched on what the
   jumps in the count have crossed. If that's too little, the store saves up twice as much before it
   asks any copy again.

So a copy that you've left may stay until the jumps where you now work have cost about two trips to it
and back, or longer while they're paying to fetch another.

The limit is that this looks back, and not ahead. If your jumps elsewhere cost more than the trip, you
lose the copy even though you're coming back, and pay for the long jump again. With four or more
places, the jumps between the others can be enough, so now and then the copies never settle one to a
place. A larger budget helps with that.
