// This file is only here for its proofs, and the package's users can't import it.

import ./counts
import ./tables { Cell, Table }
import ./versions { Store, Usage, Version }

// A generic function is only proved for the types that something calls it with. This has every call
// proved for numbers, for items that own memory, and for items that may be unequal to themselves.
pub fn use_each_kind_of_item(number: Int, text: Text, float: F64) {
  use_every_call(number)
  use_every_call(text)
  use_every_call(float)
}

fn use_every_call<T: Owned + Copy + Equal>(item: T) {
  var store = Store.new(List.filled(2, item))
  store.set_budget(store.usage().budget)
  _ = store.change_count()
  first = store.set_many(store.original(), [(0, item)])
  second = store.set(first, 0, store.get(first, 1))
  if store.compare(first, second).is_empty() { store.release(first) }
  _ = store.to_list(second)
  _ = figures_after_starting_afresh(edit store, second)

  cell = Cell { row: 0, column: 0 }
  var grid = Table<T>.new(2, 2, _ => item)
  grid.set_budget(0)
  third = grid.set_many(grid.original(), [(cell, item)])
  fourth = grid.set(third, cell, grid.get(third, cell))
  if grid.compare(third, fourth).is_empty() { grid.release(third) }
  _ = view_all(edit grid, fourth)
  if grid.conflicts(third, fourth).is_empty() { _ = grid.merge(third, fourth) }
  _ = prefer_theirs(edit grid, third, fourth, none)
  _ = grid.start_afresh(fourth)
}

// This says what `is_as_new` comes to, in the figures that a caller sees.
fn figures_after_starting_afresh<T: Owned + Copy>(
  edit store: Store<T>,
  version: Version,
) -> (Usage, Int) {
  spec budget = (old store).budget()

  claim if succeeds {
    result.0
        == Usage { versions_kept: 1, budget, real_copies: 1, copies_made: 0, distance_moved: 0 }
      and result.1 == 0
  }

  _ = store.start_afresh(version)
  (store.usage(), store.change_count())
}

// `merge_with` can't claim to succeed or to end, as that depends on the function that it's given.
fn prefer_theirs<T: Owned + Copy + Equal>(
  edit grid: Table<T>,
  ours: Version,
  theirs: Version,
  base: Version?,
) -> Version {
  claim never panics except [counts.overflow]
  claim terminates
  claim succeeds == ((old grid).store.first_refused(ours, theirs, base) is none)

  grid.merge_with(ours, theirs, conflict => conflict.theirs, base)
}

// `view` can't claim to succeed, as the function that it's given may fail.
fn view_all<T: Owned + Copy>(edit grid: Table<T>, version: Version) -> List<T> {
  claim succeeds == (old grid).has(version)
  claim if succeeds { identical(result, (old grid).store.contents(version)) }

  grid.view(version, cells => copy cells)
}

// Every handle is held by its store when it's given out, and every call refuses one that isn't
// held. So no store ever acts on a handle from one with a different id.
pub proof fn stores_share_no_handle(first: Store<Int>, second: Store<Int>, version: Version) {
  require first.id() != second.id(), first.has(version) or version == first.original()
  claim not second.has(version) and not second.is_at_front(version) and version != second.original()
}

// The calls that have no claim of their own about panics or ending. `Table.new` and `view` can't
// have one, as the function that they're given may panic or hang.
pub fn make_a_table(rows: Size, columns: Size, budget: Size) -> Table<Int> {
  require rows * columns <= Size.max_items()
  claim never panics
  claim terminates

  Table.new(rows, columns, cell => cell.column, budget)
}

pub fn ask_and_view(edit grid: Table<Int>, version: Version) -> Size {
  claim never panics except [counts.overflow]
  claim terminates

  _ = (grid.original(), grid.has(version), grid.store.is_at_front(version))
  grid.view(version, cells => cells.size)
}
