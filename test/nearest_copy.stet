// Checks that a read near one copy is quick, however far away the other copies are. A store whose
// copies are far apart is timed against one where they're close.

import versions { Store, Version }

import ./harness { check, check_times, time_a_million }

// The two are about equal. Measuring the whole way from a distant copy is hundreds of times as
// slow.
const allowed_ratio = 4
const tries = 12

// There are three places, and a copy for each. `deep` is many small steps from the original, `wide`
// is one large step from it, and the two `cousins` are each two small steps from it.
type Subject { store: Store<Int>, deep: Version, wide: Version, cousins: List<Version> }

fn Subject.new(size: Size) -> Subject {
  var store = Store.new(List.filled(size, 0), budget: 2), deep = store.original()
  for index in 0..size { deep = store.set(deep, index, 1) }
  wide = store.set_many(store.original(), List.filled_by(size, index => (index, 2)))
  cousins = List.filled_by(2, n => store.set(store.set(store.original(), 0, n), 1, n))

  var subject = Subject { store, deep, wide, cousins }
  for _ in 0..10 { subject.tour() }
  check(subject.store.usage().real_copies == 3, "each place has a copy")
  subject
}

fn Subject.tour(edit self) {
  for cousin in @cousins {
    for version in [@deep, @wide, cousin] { _ = @store.get(version, 0) }
  }
}

fn Subject.time(edit self) -> Duration { time_a_million(() => @tour()) }

fn main() {
  var small = Subject.new(50), large = Subject.new(100_000)
  rule = "a distant copy doesn't slow a read down"
  check_times(rule, allowed_ratio, tries, () => small.time(), () => large.time())
}
