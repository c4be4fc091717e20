// Stores with different ids refuse each other's handles.

import versions { Store }

test "a store doesn't take another's handle for its own" {
  var first = Store<Int>.new([1, 2, 3], id: 1), second = Store<Int>.new([7, 8, 9], id: 2)
  a = first.set(first.original(), 0, 10)
  b = second.set(second.original(), 0, 70)
  second.release(a) catch _ {}
  expect second.has(b)
}
