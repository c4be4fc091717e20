// What separates two versions. A difference holds each item's value on both sides, so it can be
// applied in either direction, and to any number of copies.

// The item at `index` is `before` in one version, and `after` in the other.
pub data Change<T: Owned + Copy> { index: Size, before: T, after: T }

// Most versions change a single item, and `one` saves those from allocating.
pub type Difference<T: Owned + Copy> = one(Change<T>) | many(Map<Size, Change<T>>)

pub fn Difference.empty() -> Difference<T> { :many(Map()) }

// How many items it changes.
pub fn Difference.size(self) -> Size {
  match self {
    :one(_) => 1
    :many(changes) => changes.size
  }
}

// Turns the earlier version's items into the later one's.
pub fn Difference.apply(self, edit items: [T]) {
  match self {
    :one(change) => items[change.index] = change.after
    :many(changes) => for index, change in changes { items[index] = change.after }
  }
}

// Turns the later version's items into the earlier one's.
pub fn Difference.undo(self, edit items: [T]) {
  match self {
    :one(change) => items[change.index] = change.before
    :many(changes) => for index, change in changes { items[index] = change.before }
  }
}

// Joins this difference to the one that follows it, leaving one change for each item. It takes time
// in proportion to the smaller of the two, so a long chain can be merged a link at a time.
pub fn Difference.followed_by(take self, take later: Difference<T>) -> Difference<T> {
  if @size() >= later.size() {
    var changes = @into_map()
    match take later {
      :one(change) => append(edit changes, change)
      :many(others) => for _, change in others { append(edit changes, change) }
    }

    return :many(changes)
  }

  var changes = later.into_map()
  match take self {
    :one(change) => prepend(edit changes, change)
    :many(others) => for _, change in others { prepend(edit changes, change) }
  }

  :many(changes)
}

// The same difference, as seen from the later version.
pub fn Difference.reversed(self) -> Difference<T> {
  match self {
    :one(change) => :one(change.reversed())
    :many(changes) => {
      var opposites = Map<Size, Change<T>>()
      for index, change in changes { opposites[index] = change.reversed() }
      :many(opposites)
    }
  }
}

// Lists the changes in order of index, leaving out any item that ended up with its old value.
pub fn Difference.net_changes<T: Owned + Copy + Equal>(take self) -> List<Change<T>> {
  var changes = @into_map().values()
  changes.retain(change => change.before != change.after)
  changes.sort_by_int(change => change.index)
  changes
}

fn Change.reversed(self) -> Change<T> { Change { index: @index, before: @after, after: @before } }

fn Difference.into_map(take self) -> Map<Size, Change<T>> {
  match take self {
    :one(change) => {
      var changes = Map<Size, Change<T>>()
      changes[change.index] = change
      changes
    }
    :many(changes) => changes
  }
}

fn append<T: Owned + Copy>(edit changes: Map<Size, Change<T>>, later: Change<T>) {
  if edit changes.get(later.index) is some(change) {
    change.after = later.after
  } else {
    changes[later.index] = later
  }
}

fn prepend<T: Owned + Copy>(edit changes: Map<Size, Change<T>>, earlier: Change<T>) {
  if edit changes.get(earlier.index) is some(change) {
    change.before = earlier.before
  } else {
    changes[earlier.index] = earlier
  }
}
