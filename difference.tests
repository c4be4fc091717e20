// With so few items, edits often overlap.
type Index = Int where 0 <= it < 4

// Makes the edits, and returns the difference that they made.
fn edited(edit items: [u8], edits: [(Index, u8)]) -> Difference<u8> {
  var difference = Difference<u8>.empty()
  for (index, after) in edits {
    difference = difference.followed_by(:one(Change { index, before: items[index], after }))
    items[index] = after
  }

  difference
}

test "a single change can be applied and undone" {
  difference: Difference<Text> = :one(Change { index: 1, before: "b", after: "x" })
  var items: List<Text> = ["a", "b"]
  difference.apply(edit items)
  expect items == ["a", "x"]
  difference.undo(edit items)
  expect items == ["a", "b"]
}

test "a joined difference does the work of both" (first: [(Index, u8)], second: [(Index, u8)]) {
  start: List<u8> = [10, 20, 30, 40]
  var end = copy start
  earlier = edited(edit end, first)
  later = edited(edit end, second)
  joined = earlier.followed_by(later)
  expect joined.size() == Set.of((first + second).map(((index, _)) => index)).size

  var items = copy start
  joined.apply(edit items)
  expect items == end
  joined.undo(edit items)
  expect items == start
}
