// What separates two versions. A difference holds each item's value on both sides, so it can be
// applied in either direction, and to any number of copies.

// The item at `index` is `before` in one version, and `after` in the other.
pub data Change<T: Owned + Copy> { index: Size, before: T, after: T }

// One item's values on the two sides of a difference.
pub data Values<T: Owned + Copy> { before: T, after: T }

// Most versions change a single item, and `one` saves those from allocating.
pub type Difference<T: Owned + Copy> = one(Size, Values<T>) | many(Map<Size, Values<T>>)

pub fn Difference.empty() -> Difference<T> {
  tested claim every index: Size { result.at(index) is none }

  :many(Map())
}

// How many items it changes.
pub fn Difference.size(self) -> Size {
  match self {
    :one(_, _) => 1
    :many(changes) => changes.size
  }
}

// Turns the earlier version's items into the later one's.
pub fn Difference.apply(self, edit items: [T]) {
  tested claim every index in 0..items.size {
    identical(items[index], @at(index)?.after else (old items)[index])
  }

  match self {
    :one(index, values) => items[index] = values.after
    :many(changes) => for index, values in changes { items[index] = values.after }
  }
}

// Turns the later version's items into the earlier one's.
pub fn Difference.undo(self, edit items: [T]) {
  tested claim every index in 0..items.size {
    identical(items[index], @at(index)?.before else (old items)[index])
  }

  match self {
    :one(index, values) => items[index] = values.before
    :many(changes) => for index, values in changes { items[index] = values.before }
  }
}

// Joins this difference to the one that follows it, leaving one change for each item. It takes time
// in proportion to the smaller of the two, so a long chain can be merged a link at a time.
pub fn Difference.followed_by(take self, take later: Difference<T>) -> Difference<T> {
  tested claim every index: Size {
    identical(result.at(index), joined((old self).at(index), (old later).at(index)))
  }

  if @size() >= later.size() {
    var changes = @into_map()
    match take later {
      :one(index, values) => append(edit changes, index, values)
      :many(others) => for index, values in others { append(edit changes, index, values) }
    }

    return :many(changes)
  }

  var changes = later.into_map()
  match take self {
    :one(index, values) => prepend(edit changes, index, values)
    :many(others) => for index, values in others { prepend(edit changes, index, values) }
  }

  :many(changes)
}

// The same difference, as seen from the later version.
pub fn Difference.reversed(self) -> Difference<T> {
  tested claim every index: Size { identical(result.at(index), flipped(@at(index))) }

  match self {
    :one(index, values) => :one(index, values.reversed())
    :many(changes) => {
      var opposites = Map<Size, Values<T>>()
      for index, values in changes { opposites[index] = values.reversed() }
      :many(opposites)
    }
  }
}

// Lists the changes in order of index, leaving out any item that ended up with its old value.
pub fn Difference.net_changes<T: Owned + Copy + Equal>(take self) -> List<Change<T>> {
  tested claim every change in result {
    change.before != change.after
      and (old self).at(change.index) is some(values)
      and identical(change.before, values.before)
      and identical(change.after, values.after)
  }

  tested claim every index: Size {
    if (old self).at(index) is some(values) and values.before != values.after {
      any change in result { change.index == index }
    }
  }

  tested claim every at in 1..result.size { result[at - 1].index < result[at].index }

  touched = @into_map()
  var changes = List<Change<T>>()
  for index, values in touched {
    if values.before != values.after {
      changes.push(Change { index, before: values.before, after: values.after })
    }
  }

  changes.sort_by_int(change => change.index)
  changes
}

fn Values.reversed(self) -> Values<T> { Values { before: @after, after: @before } }

fn Difference.into_map(take self) -> Map<Size, Values<T>> {
  tested claim every index: Size { identical(result.get(index), (old self).at(index)) }

  match take self {
    :one(index, values) => {
      var changes = Map<Size, Values<T>>()
      changes[index] = values
      changes
    }
    :many(changes) => changes
  }
}

fn append<T: Owned + Copy>(edit changes: Map<Size, Values<T>>, index: Size, later: Values<T>) {
  if edit changes.get(index) is some(values) {
    values.after = later.after
  } else {
    changes[index] = later
  }
}

fn prepend<T: Owned + Copy>(edit changes: Map<Size, Values<T>>, index: Size, earlier: Values<T>) {
  if edit changes.get(index) is some(values) {
    values.before = earlier.before
  } else {
    changes[index] = earlier
  }
}

// The claims above are written in terms of these definitions, which are never compiled.

// Whether this is the difference between two lists.
pub spec fn Difference.leads(self, before: [T], after: [T]) -> Bool {
  before.size == after.size and every index in 0..before.size {
    if @at(index) is some(values) {
      identical(values.before, before[index]) and identical(values.after, after[index])
    } else {
      identical(before[index], after[index])
    }
  }
}

// One item's values, or none if this difference leaves it alone.
pub spec fn Difference.at(self, index: Size) -> Values<T>? {
  match self {
    :one(changed, values) => if changed == index { values } else { none }
    :many(changes) => changes.get(index)
  }
}

spec fn joined<T: Owned + Copy>(earlier: Values<T>?, later: Values<T>?) -> Values<T>? {
  first = earlier else return later
  last = later else return earlier
  Values { before: first.before, after: last.after }
}

spec fn flipped<T: Owned + Copy>(values: Values<T>?) -> Values<T>? {
  Values { before, after } = try values
  Values { before: after, after: before }
}
