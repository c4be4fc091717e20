// Checks that starting afresh gives a search's memory back, so that ten searches on ten stores need
// little more than one does.

import unix { Process }
import versions { Store }

import ./harness { check }

fn peak_memory() -> Int {
  :ok(_, _, bytes) = Process.resource_usage() else panic("expected to be told the peak memory")
  bytes
}

// Holds a million versions, and then starts afresh from the last.
fn store_after_search() -> Store<Int> {
  var store = Store.new(List.filled(1000, 0)), plan = store.original()
  for round in 1..=1_000_000 { plan = store.set(plan, round % 1000, round) }
  _ = store.start_afresh(plan)
  store
}

fn main() {
  var stores: List<Store<Int>> = [store_after_search()]
  for_one = peak_memory()
  while stores.size < 10 { stores.push(store_after_search()) }
  for_ten = peak_memory()

  for edit store in stores {
    check(store.view(store.original(), items => items.sum()) == 999_500_500, "the plan is kept")
  }

  Console.print("{for_one / 1_000_000} MB for one store, and {for_ten / 1_000_000} MB for ten")
  check(for_ten <= 2 * for_one, "a store's memory doesn't depend on the versions that it once held")
}
