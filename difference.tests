import random

import ./dense

// With so few items, edits often overlap.
type Index = Int where 0 <= it < 4

// Makes the edits, and returns the difference that they made.
fn edited(edit items: [u8], edits: [(Index, u8)]) -> Difference<u8> {
  var difference = Difference<u8>.empty()
  for (index, after) in edits {
    difference =
      difference.followed_by(:one(Change { index, before: items[index], after }), items.size)
    items[index] = after
  }

  difference
}

test "a single change can be applied and undone" {
  difference: Difference<Text> = :one(Change { index: 1, before: "b", after: "x" })
  var items: List<Text> = ["a", "b"]
  difference.apply(edit items)
  expect items == ["a", "x"]
  difference.undo(edit items)
  expect items == ["a", "b"]
}

test "a joined difference does the work of both" (first: [(Index, u8)], second: [(Index, u8)]) {
  start: List<u8> = [10, 20, 30, 40]
  var end = copy start
  earlier = edited(edit end, first)
  later = edited(edit end, second)
  joined = earlier.followed_by(later, start.size)
  expect joined.size() == Set.of((first + second).map(((index, _)) => index)).size

  var items = copy start
  joined.apply(edit items)
  expect items == end
  joined.undo(edit items)
  expect items == start
}

test "a difference does the same in every form, whichever side it grows on" {
  item_count = each(100, 3000, 200_000)
  var rng = random.new(1), end = List.filled(item_count, 0)
  start = copy end

  // Most steps are tiny, and a few are large enough to be indexed or dense themselves.
  var steps = List<Difference<Int>>(), touched = Set<Int>()
  for number in 0..60 {
    var step = Difference<Int>.empty()
    for _ in 0..if number % 10 == 0 { 150 } else { 3 } {
      index = rng.below(min(item_count, 1000))
      step = step.followed_by(:one(Change { index, before: end[index], after: number }), item_count)
      end[index] = number
      touched.add(index)
    }

    steps.push(step)
  }

  var joined = steps[30], first = 30, last = 30
  while first > 0 or last < steps.size - 1 {
    if first > 0 and (last == steps.size - 1 or rng.below(2) == 0) {
      first -= 1
      joined = steps[first].followed_by(joined, item_count)
    } else {
      last += 1
      joined = joined.followed_by(steps[last], item_count)
    }
  }

  expect joined.size() == touched.size and (joined is :dense(_)) == (item_count <= 3000)
  var items = copy start
  joined.apply(edit items)
  expect items == end
  joined.undo(edit items)
  expect items == start
}

test "a small dense difference that was given an item twice still joins to one change" {
  var twice = dense.Dense<Int>.new(1000)
  for before in 1..=2 {
    twice.add(Change { index: 0, before, after: before + 1 }, :later)
  }

  first: Difference<Int> = :one(Change { index: 0, before: 0, after: 1 })
  joined = first.followed_by(:dense(Box.of(twice)), 1000)

  var items = List.filled(1000, 0)
  joined.apply(edit items)
  expect joined.size() == 1 and items[0] == 3
  joined.undo(edit items)
  expect items[0] == 0
}
