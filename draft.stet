// The edits of the newest version, until it's known whether that version will last. Most of a
// planner's attempts are read and then released, and this way those never write to a real copy, or
// wait for the old values to come from memory.

import ./change { Change, Direction, Snapshot, Trail, Values, cross, explains, net, toward }
import ./difference { Difference }
import ./listing
import ./tree { Tree, Version }

// A read may have to search all the edits, so a version with more than this isn't drafted.
pub const max_edits = 16

// A read of an item that wasn't edited seldom has to search at all, with this many marks.
const mark_count = 1024

pub data Edit<T: Owned + Copy> { index: Size, value: T }

pub type Draft<T: Owned + Copy> {
  // The version that it was made from, or none if there's no draft now.
  pub readonly base: Version? = none,
  pub readonly edits: List<Edit<T>> = [],
  // An edit sets its index's mark to `stamp`, so a new stamp clears them all. Stamps come round
  // again, but an old mark only costs a search.
  marks: [u16; mark_count] = [0; mark_count],
  stamp: u16 = 1,
  // What its version should read. A build leaves this out.
  pub readonly snapshot: ProofOnly<Snapshot<T>> = proof_only(Snapshot { items: [] }),
}
  claim @edits.size <= max_edits
  claim every j in 0..@edits.size {
    every i in 0..j { @edits[i].index != @edits[j].index }
  }
  claim @base is not none or @edits.is_empty()
  claim every each_edit in @edits { @marks[each_edit.index % mark_count] == @stamp }

pub fn Draft.new() -> Draft<T> { Draft {} }

pub fn Draft.is_open(self) -> Bool { @base is not none }

// `snapshot` has the base's items.
pub fn Draft.open(edit self, base: Version, snapshot: ProofOnly<Snapshot<T>>) {
  proved require not @is_open()
  claim @base == base
    and @edits.is_empty()
    and identical(@snapshot, snapshot)
    and @is_made_from(snapshot.items)

  @base = base
  @snapshot = snapshot
}

// If this is false, the item wasn't edited.
pub inline fn Draft.may_have(self, index: Size) -> Bool { @marks[index % mark_count] == @stamp }

pub fn Draft.find(self, index: Size) -> Size? { @edits.find_where(other => other.index == index) }

// Sets an item. `items` are the base's.
pub inline fn Draft.put(edit self, index: Size, take value: T, items: [T]) {
  proved require @is_open()
    and @is_made_from(items)
    and index < items.size
    and @edits.size < max_edits
  claim @is_made_from(items) and @edits.size <= old @edits.size + 1
  claim identical(@snapshot.items, (old @snapshot).items.with_item_at(index, value))

  @snapshot = proof_only(Snapshot { items: @snapshot.items.with_item_at(index, value) })

  // If the version lasts, the old value will be needed.
  items.prefetch(index)
  if @may_have(index) and @find(index) is some(at) {
    @edits[at].value = value
  } else {
    @marks[index % mark_count] = @stamp
    @edits.push(Edit { index, value })
  }
}

pub fn Draft.close(edit self) {
  @base = none
  @edits.clear()
  @stamp = @stamp +% 1
}

// Gives this version a node below its base's, and closes the draft. `items` are the base's.
pub inline fn Draft.become_node(
  edit self,
  edit family: Tree<T>,
  base: Version,
  items: [T],
) -> Version {
  proved require @base == base and family.is_used(base.slot)
  proved require @is_made_from(items) and identical(items, family.items(base.slot))

  version = family.add(base.slot, @difference_from(items), @snapshot)
  @close()
  version
}

// How far this version is from its base. Even one with no edits is a step away.
pub fn Draft.distance(self) -> Size { max(@edits.size, 1) }

// Calls `visit` for each edit, as it's seen when going in that direction. `items` are the base's.
pub inline fn Draft.play(
  self,
  items: [T],
  direction: Direction,
  edit trail: ProofOnly<Trail<T>>,
  visit: fn(Size, T, T),
) {
  proved require @is_made_from(items) and every index: Int { trail.at(index) is none }
  claim every index: Int {
    identical(trail.at(index), toward(@at(items, index), direction))
  }

  for done, made in @edits {
    invariant every index: Int {
      is_played = any at in 0..done { @edits[at].index == index }
      identical(
        trail.at(index),
        if is_played { toward(@at(items, index), direction) } else { none },
      )
    }

    cross(made.index, items[made.index], made.value, direction, edit trail, visit)
  }
}

// What the edits do to these items.
inline fn Draft.difference_from(self, items: [T]) -> Difference<T> {
  proved require @is_made_from(items)
  claim never panics
  claim result.leads(items, @snapshot.items) and result.size() == @edits.size

  if @edits.size == 1 { return :one(@edits[0].applied_to(items)) }
  changes = @edits.map(each_edit => each_edit.applied_to(items))
  prove every index in 0..items.size {
    explains(net(changes, index), items[index], @snapshot.items[index])
  } by {
    if @find(index) is some(at) { listing.listed_change_is_net(changes, at) }
  }

  :listed(changes)
}

inline fn Edit.applied_to(self, items: [T]) -> Change<T> {
  Change { index: @index, before: items[@index], after: @value }
}

// Whether the edits turn these items into the snapshot's.
pub spec fn Draft.is_made_from(self, items: [T]) -> Bool {
  end = @snapshot.items
  end.size == items.size
    and (every made in @edits {
      made.index < items.size and identical(end[made.index], made.value)
    })
    and every index in 0..items.size {
      identical(end[index], items[index]) or any each_edit in @edits { each_edit.index == index }
    }
}

// One item's values in the base, which has these items, and here. It's none if it wasn't edited.
pub spec fn Draft.at(self, items: [T], index: Int) -> Values<T>? {
  if every made in @edits { made.index != index } { return none }
  Values { before: try items.get(index), after: try @snapshot.items.get(index) }
}

pub proof fn edits_are_few<T: Owned + Copy>(draft: Draft<T>, items: [T]) {
  require draft.is_made_from(items)
  claim draft.edits.size <= items.size

  pigeonhole_in_range(draft.edits, made => made.index, 0, items.size)
}
