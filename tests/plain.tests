// A slow and obvious store, which keeps a whole list for each version. It follows README's rules
// for the front and the copies too, so it gives every figure that the real store reports.

import versions { Change, Conflict, Usage }

// Versions are numbered in the order that they were made, starting with 0 for the original.
pub type Number = Int

// `touched` has the indexes that were set between the parent and this version.
type Node<T: Owned + Copy> { parent: Number?, items: List<T>, touched: Set<Int>, is_held: Bool }

// Where a real copy would be. Since it was last used, `missed` jumps have crossed `idle` changes,
// and the store has looked for it as far as `searched`.
type RealCopy { version: Number, missed: Int = 0, idle: Int = 0, searched: Int = 0 }

pub type PlainStore<T: Owned + Copy> {
  nodes: Map<Number, Node<T>>,
  // Every version as it was made. A merge only looks at these, so no release can affect it.
  history: List<Node<T>>,
  budget: Size,
  latest: Number = 0,
  // These are in order of use, starting with the front.
  copies: List<RealCopy> = [RealCopy { version: 0 }],
  jump_count: Int = 0,
  jump_distance: Int = 0,
  wait: Int = 0,
  copies_made: Int = 0,
  distance_moved: Int = 0,
}

pub fn PlainStore.new(take items: List<T>, budget: Size) -> PlainStore<T> {
  original = Node<T> { parent: none, items, touched: Set(), is_held: true }
  PlainStore { nodes: Map.of_pairs([(0, original)]), history: [original], budget }
}

pub fn PlainStore.is_at_front(self, version: Number) -> Bool {
  @copies.first()?.version == version and @nodes[version].is_held
}

pub fn PlainStore.items(self, version: Number) -> [T] { @nodes[version].items }

pub fn PlainStore.bring_to_front(edit self, version: Number) {
  distances = @copies.map(real => @distance(real.version, version))
  nearest = distances.find_min_by(distance => distance) else panic("a held version has one")
  distance = distances[nearest]
  if not @is_copy_due(distance) {
    _ = @copies.remove(nearest)
  } else {
    saved = @jump_distance + distance
    (@jump_count, @jump_distance, @wait) = (0, 0, 0)
    if @copies.size <= @budget {
      @copies_made += 1
    } else if @find_idle(nearest, distance, saved) is some(at) {
      _ = @copies.remove(at)
      @copies_made += 1
    } else {
      _ = @copies.remove(nearest)
    }
  }

  @distance_moved += distance
  if distance > 16 {
    (@jump_count, @jump_distance) = (@jump_count + 1, @jump_distance + distance)
    for edit real in @copies {
      real.missed += 1
      real.idle += distance
    }
  }

  @copies.insert(0, RealCopy { version })
}

fn PlainStore.is_copy_due(self, distance: Int) -> Bool {
  size = @items(@copies[0].version).size
  if distance <= 16 or @jump_count < 2 or @jump_distance < size { return false }
  if @copies.size <= @budget { return true }
  @jump_distance >= @wait and (@budget == 0 or 2 * distance * @jump_count > @jump_distance)
}

// The extra copy that makes way for a jump of this distance, if any does. The jumps have crossed
// `saved` changes since the store last asked.
fn PlainStore.find_idle(edit self, jumper: Int, distance: Int, saved: Int) -> Int? {
  for at in reverse 1..@copies.size {
    RealCopy { version, missed, idle, searched } = @copies[at]
    paid = min(idle + distance, (missed + 1) * 2 * distance)
    if at == jumper or paid < 4 * searched { continue }
    others = @copies[..at] + @copies[at + 1..]
    has_neighbor = others.any(real => @distance(real.version, version) <= min(paid / 2, distance))
    away = @distance(@copies[jumper].version, version)
    if paid >= 2 * away or (has_neighbor and saved >= away) {
      @wait = away
      return at
    }

    @copies[at].searched = paid / 2
    if has_neighbor { @wait = 2 * saved }
  }

  none
}

pub fn PlainStore.set_many(edit self, base: Number, edits: [(Int, T)]) -> Number {
  @bring_to_front(base)
  var items = copy @items(base)
  for (index, value) in edits { items[index] = value }
  touched = Set.of(edits.map(((index, _)) => index))
  @latest += 1
  @nodes[@latest] = Node { parent: base, items, touched, is_held: true }
  @history.push(@nodes[@latest])
  @move(0, @latest)
  @latest
}

pub fn PlainStore.compare<T: Owned + Copy + Equal>(self, a: Number, b: Number) -> List<Change<T>> {
  var touched = Set<Int>()
  for step in @path(a, b) { touched.add_all(@nodes[step].touched) }
  touched.keys()
    .sorted()
    .map(index => Change { index, before: @items(a)[index], after: @items(b)[index] })
    .filter(change => change.before != change.after)
}

// Returns the edits that a merge takes from their side, and its conflicts.
pub fn PlainStore.plan_merge<T: Owned + Copy + Equal>(
  self,
  ours: Number,
  theirs: Number,
  named: Number?,
) -> (List<(Int, T)>, List<Conflict<T>>) {
  common = @lineage(ours).intersection(@lineage(theirs)).keys()
  base = named else common.max() else panic("both come from the original")
  changed_by_us = Set.of(@changed_since(base, ours))
  var edits = List<(Int, T)>(), conflicts = List<Conflict<T>>()
  for index in @changed_since(base, theirs) {
    item = Conflict {
      index,
      base: @history[base].items[index],
      ours: @history[ours].items[index],
      theirs: @history[theirs].items[index],
    }

    if not changed_by_us.has(index) { edits.push((index, item.theirs)) }
    if changed_by_us.has(index) and item.ours != item.theirs { conflicts.push(item) }
  }

  (edits, conflicts)
}

// The indexes that a comparison would list, if nothing had been released.
fn PlainStore.changed_since<T: Owned + Copy + Equal>(
  self,
  base: Number,
  side: Number,
) -> List<Int> {
  var touched = Set<Int>()
  for step in in_just_one(@lineage(base), @lineage(side)) {
    touched.add_all(@history[step].touched)
  }

  touched.keys().sorted().filter(at => @history[base].items[at] != @history[side].items[at])
}

// A version and all that it was made from, including those that have been collected.
fn PlainStore.lineage(self, version: Number) -> Set<Number> {
  var line = Set.of([version]), oldest = version
  while @history[oldest].parent is some(parent) {
    line.add(parent)
    oldest = parent
  }

  line
}

pub fn PlainStore.release(edit self, version: Number) {
  parent = @nodes[version].parent
  @nodes[version].is_held = false
  @collect(version)
  if parent is some(above) { @collect(above) }
}

pub fn PlainStore.set_budget(edit self, budget: Size) {
  @budget = budget
  @copies.truncate(budget + 1)
}

pub fn PlainStore.usage(self) -> Usage {
  Usage {
    versions_kept: @nodes.size,
    budget: @budget,
    real_copies: @copies.size,
    copies_made: @copies_made,
    distance_moved: @distance_moved,
  }
}

pub fn PlainStore.change_count(self) -> Int { @nodes.map((_, node) => node.touched.size).sum() }

fn PlainStore.collect(edit self, version: Number) {
  children = @nodes.keys().filter(other => @nodes[other].parent == version)
  if @nodes[version].is_held or children.size > 1 { return }

  // Its copies go to the neighbor with the smaller difference, which is the child if they tie.
  Node { parent, touched, .. } = copy @nodes[version]
  var neighbors = children.map(child => (child, @nodes[child].touched.size))
  if parent is some(above) { neighbors.push((above, touched.size)) }
  if neighbors.min_by(((_, size)) => size) is some((neighbor, _)) {
    for at in 0..@copies.size {
      if @copies[at].version == version { @move(at, neighbor) }
    }
  } else {
    @copies.clear()
  }

  for child in children {
    edit heir = @nodes[child]
    heir.parent = parent
    if parent is none { heir.touched = Set() } else { heir.touched.add_all(touched) }
  }

  _ = @nodes.swap_remove(version)
}

fn PlainStore.move(edit self, at: Int, version: Number) {
  @distance_moved += @distance(@copies[at].version, version)
  @copies[at].version = version
}

fn PlainStore.distance(self, a: Number, b: Number) -> Int {
  @path(a, b).sum(step => max(@nodes[step].touched.size, 1))
}

// The versions whose differences lie between two.
fn PlainStore.path(self, a: Number, b: Number) -> List<Number> {
  in_just_one(@ancestry(a), @ancestry(b))
}

fn in_just_one(one: Set<Number>, other: Set<Number>) -> List<Number> {
  one.difference(other).union(other.difference(one)).keys()
}

fn PlainStore.ancestry(self, version: Number) -> Set<Number> {
  var line = Set.of([version]), oldest = version
  while @nodes[oldest].parent is some(parent) {
    line.add(parent)
    oldest = parent
  }

  line
}
