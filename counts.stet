// Adds to the counts that go up for as long as a store is used.

pub inline fn plus(count: Int, more: Int) -> Int {
  claim result == count + more

  count.checked_add(more) else overflow()
}

// This is the one panic that the package's claims allow. At a change a nanosecond, it would take
// nearly 300 years to get here.
pub fn overflow() -> never { panic("one of the store's counts has passed 2^63") }
