// Measures how many changes lie between nodes, and stops as soon as a path is known to be too long.

part of tree

// A path that's being measured. Its two ends close in, one difference at a time.
pub type Walk {
  one_end: Slot,
  other_end: Slot,
  // Once the ends have met, this is the path's length. Until then, the path is longer than this.
  // It's what the ends have covered, unless `rule_out` has raised it.
  lower_bound: Int = 0,
  // How many differences they've crossed, and so how long the measuring has taken.
  steps: ProofOnly<Int> = proof_only(0),
}
  claim 0 <= @steps <= @lower_bound

// How many changes lie between two nodes.
pub fn Tree.distance(self, start: Slot, end: Slot) -> Int {
  proved require @is_used(start) and @is_used(end)
  claim never panics except [counts.overflow]

  @measure(start, end, Int.max_value())
}

// The length of the path between two nodes, or none if that's over `limit`.
pub fn Tree.distance_within(self, start: Slot, end: Slot, limit: Int) -> Int? {
  proved require @is_used(start) and @is_used(end)
  claim never panics except [counts.overflow]

  length = @measure(start, end, limit)
  if length <= limit { length } else { none }
}

// Whether the path between two nodes is no longer than `limit`.
pub inline fn Tree.is_within(self, start: Slot, end: Slot, limit: Int) -> Bool {
  proved require @is_used(start) and @is_used(end)
  claim never panics except [counts.overflow]

  @distance_within(start, end, limit) is not none
}

// The length of the path between two nodes. If that's over `limit`, it's any number that is too.
inline fn Tree.measure(self, start: Slot, end: Slot, limit: Int) -> Int {
  proved require @is_used(start) and @is_used(end)
  claim never panics except [counts.overflow]

  var walk = Walk.new(start, end)
  @rule_out(edit walk, limit)
  while not walk.has_ended(limit) {
    decreases limit - walk.lower_bound

    @nodes.prefetch(walk.one_end - slots_ahead)
    @step(edit walk)
  }

  walk.lower_bound
}

// Which of some new walks has the shortest path, or the first of those that tie. It measures them
// side by side, so that a long one costs no more than the shortest.
pub inline fn Tree.find_shortest(self, edit walks: [Walk]) -> Size {
  proved require walks.size > 0
  proved require every walk in walks {
    walk.is_in(self) and walk.lower_bound == 0 and not walk.has_arrived()
  }

  claim never panics except [counts.overflow]
  claim result < walks.size and walks[result].has_arrived()
  claim every walk in walks { walk.steps <= walks[result].lower_bound <= walk.lower_bound }

  // The first to arrive takes the fewest steps, but another may cross fewer changes. So each goes
  // on for as long as it could still win, or tie.
  var shortest: Size = walks.size, limit = Int.max_value(), is_any_going = true
  spec var round = 0
  while is_any_going {
    invariant is_leading(walks, shortest, limit)

    // Each walk that's still going has taken one step in every round.
    invariant every walk in walks {
      walk.is_in(self)
        and walk.steps <= round
        and (walk.has_ended(limit) or (is_any_going and walk.steps == round))
    }

    invariant not is_any_going or round <= Int.max_value()
    decreases Int.max_value() - round

    is_any_going = false
    for at in 0..walks.size {
      // `shortest` is the best that has arrived so far.
      invariant is_leading(walks, shortest, limit)
      invariant every other, walk in walks {
        walk.is_in(self)
          and walk.steps <= round + Int(other < at)
          and (walk.has_ended(limit) or walk.steps == round + Int(other < at))
          and (walk.has_ended(limit) or other >= at or is_any_going)
      }

      // A walk's steps are within its bound, which is an Int, so the rounds can't run out.
      invariant not is_any_going or round < Int.max_value()

      edit walk = walks[at]
      if walk.has_ended(limit) { continue }
      @step(edit walk)
      if not walk.has_arrived() {
        is_any_going = true
      } else if (walk.lower_bound - 1, at) < (limit, shortest) {
        (limit, shortest) = (walk.lower_bound - 1, at)
        for edit rival in walks { @rule_out(edit rival, limit) }
      }
    }

    spec round += 1
  }

  shortest
}

// Ends a walk without a step, if its ends' depths show that it would pass `limit` before it
// arrived. That saves following a path that goes far back in the history.
inline fn Tree.rule_out(self, edit walk: Walk, limit: Int) {
  proved require walk.is_in(self)
  claim never panics except [counts.overflow]

  // The ends are at least this far apart.
  gap = (Int(@nodes[walk.one_end].depth) - @nodes[walk.other_end].depth).abs()
    .saturating_sub(@shortening)
  if gap <= 0 or walk.has_arrived() { return }

  // They may be exactly that far, and the path has to be longer than the bound, so this takes one
  // off. Otherwise `find_shortest` could rule out a walk that was going to tie.
  raised = counts.plus(walk.lower_bound, gap - 1)
  if raised > limit { walk.lower_bound = raised }
}

// Takes a walk that hasn't arrived across one more difference.
inline fn Tree.step(self, edit walk: Walk) {
  proved require walk.is_in(self) and not walk.has_arrived()
  claim never panics except [counts.overflow]
  claim walk.is_in(self)
  claim walk.steps == old walk.steps + 1 and walk.lower_bound > old walk.lower_bound

  if @is_younger(walk.other_end, walk.one_end) { swap(edit walk.one_end, edit walk.other_end) }
  walk.lower_bound = counts.plus(walk.lower_bound, @nodes[walk.one_end].distance_to_parent())
  walk.steps = proof_only(walk.steps + 1)
  walk.one_end = @step_up(walk.one_end)
}

pub fn Walk.new(start: Slot, end: Slot) -> Walk { Walk { one_end: start, other_end: end } }

fn Walk.has_arrived(self) -> Bool { @one_end == @other_end }

fn Walk.has_ended(self, limit: Int) -> Bool { @has_arrived() or @lower_bound > limit }

// The claims above are written in terms of these definitions, which are never compiled.

spec fn Walk.is_in<T: Owned + Copy>(self, tree: Tree<T>) -> Bool {
  tree.is_used(@one_end) and tree.is_used(@other_end)
}

// Whether the walk at `shortest` is the shortest of those that have arrived, and `limit` is just
// under its length. Until one arrives, it's past the end, and there's no limit.
spec fn is_leading(walks: [Walk], shortest: Size, limit: Int) -> Bool {
  leader = walks.get(shortest)
    else return limit == Int.max_value() and every walk in walks { not walk.has_arrived() }

  leader.has_arrived() and limit == leader.lower_bound - 1 and every walk in walks {
    walk.steps <= leader.lower_bound
      and if walk.has_arrived() { leader.lower_bound <= walk.lower_bound }
  }
}
