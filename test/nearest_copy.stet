// Checks that a read near one copy is quick, however far away the other copies are. A store whose
// copies are far apart is timed against one where they're close, so the machine's speed doesn't
// matter.

import versions { Store, Version }

// The two are about equal. Measuring the whole way from a distant copy is hundreds of times as
// slow.
const allowed_ratio = 4

// A busy machine can only slow a round down, so the best one counts.
const rounds = 12
const round_time = 2ms

// There are three places, and a copy for each. `deep` is many small steps from the original, `wide`
// is one large step from it, and the two `cousins` are each two small steps from it.
type Subject { store: Store<Int>, deep: Version, wide: Version, cousins: List<Version> }

fn Subject.new(size: Size) -> Subject {
  var store = Store.new(List.filled(size, 0), budget: 2), deep = store.original()
  for index in 0..size { deep = store.set(deep, index, 1) }
  wide = store.set_many(store.original(), List.filled_by(size, index => (index, 2)))
  cousins = List.filled_by(2, n => store.set(store.set(store.original(), 0, n), 1, n))

  var subject = Subject { store, deep, wide, cousins }
  for _ in 0..10 { subject.tour() }
  if subject.store.usage().real_copies != 3 { panic("expected a copy for each place") }
  subject
}

fn Subject.tour(edit self) {
  for cousin in @cousins {
    for version in [@deep, @wide, cousin] { _ = @store.get(version, 0) }
  }
}

fn Subject.tours_in_a_round(edit self) -> Int {
  var tours = 0
  start = Clock.monotonic()
  while Clock.monotonic() - start < round_time {
    @tour()
    tours += 1
  }

  tours
}

fn main() {
  var small = Subject.new(50), large = Subject.new(100_000)
  var small_best = 0, large_best = 0
  for _ in 0..rounds {
    small_best = max(small_best, small.tours_in_a_round())
    large_best = max(large_best, large.tours_in_a_round())
  }

  Console.print("{small_best} and {large_best} tours")
  if small_best > allowed_ratio * large_best {
    panic("expected a distant copy not to slow a read down")
  }
}
