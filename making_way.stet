// The rule for copies, which README.md tells under "Extra copies". It decides when a jump leaves a
// copy behind, and which copy makes way for that. Carrying it out is left to copies.stet.

part of copies

// A move of up to this many changes is cheap enough to repeat forever. A longer one is a jump.
const short_move = 16

// Going somewhere far and coming back isn't yet a pattern, but a third jump is.
const free_jumps = 2

type Count = Int where it >= 0

// A number of jumps, and how many changes they crossed.
type Jumps { count: Count = 0, distance: Count = 0 }

// What the rule remembers about one copy, from when it was last used.
type LastUse {
  // What `all_jumps` was then.
  clock: Jumps = Jumps {},
  // The trip that had been paid for when the copy was last asked to make way, and stayed.
  refused_trip: Int = 0,
}

type Decision =
  | leave_none
  // The budget has room, so the whole array is copied.
  | gain_copy
  // The extra copy of this rank makes way, and fetching it crosses this many changes.
  | fetch(Size, Int)
  // One could make way, but the jumps have only paid this much, and that's too little to fetch it.
  | save_up(Int)

// Whether it's time to consider leaving a copy behind, as the one of rank `jumper` goes to
// `target`.
inline fn Copies.is_copy_due(self, tree: Tree<T>, jumper: Size, target: Slot) -> Bool {
  proved require @has_front and @agree_with(tree)
  proved require jumper <= @extras.size and tree.is_used(target)

  // A copy waits until the jumps have written as many items as it would. So even if it's never
  // used, copying at most doubles the work.
  if @jumps.count < free_jumps or @jumps.distance < @item_count { return false }

  var too_short: Int = short_move
  if not @has_room() {
    if not @last_decision.is_paid_by(@jumps) { return false }

    // A short jump mustn't take another copy's place, and spend what long ones have paid for.
    half_average = @jumps.distance / @jumps.count / 2
    if not @extras.is_empty() { too_short = max(too_short, half_average) }
  }

  not tree.is_within(@slot_of(jumper), target, too_short)
}

// Whether the jumps since a decision have crossed enough changes for the store to ask again.
fn Decision.is_paid_by(self, jumps: Jumps) -> Bool {
  match self {
    :leave_none | :gain_copy => true
    // The same jumps mustn't pay to fetch one copy after another.
    :fetch(_, length) => jumps.distance >= length
    :save_up(too_little) => jumps.distance / 2 >= too_little
  }
}

// Decides what to do about a copy that's due. That spends the jumps so far, whatever is decided.
inline fn Copies.decide(edit self, tree: Tree<T>, jumper: Size, target: Slot) -> Decision {
  proved require @has_front and @agree_with(tree)
  proved require jumper <= @extras.size and tree.is_used(target)
  claim never panics except [counts.overflow]
  claim @agree_with(tree) and @can_carry_out(result, jumper)

  @last_decision = if @has_room() { :gain_copy } else { @ask_to_make_way(tree, jumper, target) }
  @jumps = Jumps {}
  @last_decision
}

// Asks each extra copy but the jumper, starting with the least recently used, until one makes way.
// Those that stay remember the trip that they refused.
fn Copies.ask_to_make_way(edit self, tree: Tree<T>, jumper: Size, target: Slot) -> Decision {
  proved require @has_front and @agree_with(tree)
  proved require jumper <= @extras.size and tree.is_used(target)
  claim never panics except [counts.overflow]
  claim @agree_with(tree) and @can_carry_out(result, jumper)

  if @extras.is_empty() { return :leave_none }
  jump = tree.distance(@slot_of(jumper), target)
  paid = counts.plus(@jumps.distance, jump)
  var should_save_up = false
  for rank in reverse 1..=@extras.size {
    // A search for a distant copy goes as far as the trip. Waiting for that to double keeps all the
    // searches together in proportion to the jumps.
    trip = @paid_trip(rank, jump)
    if rank == jumper or trip / 2 < @extras[rank - 1].last_use.refused_trip { continue }

    // A copy with another beside it saves little, so it makes way once the fetch is paid for. Only
    // the jumper looks further than the jump, or the cost would be multiplied by the copies.
    has_neighbor = @has_other_within(tree, rank, min(trip, jump))
    limit = if has_neighbor { max(trip, paid) } else { trip }
    if tree.distance_within(@slot_of(jumper), @slot_of(rank), limit) is some(length) {
      return :fetch(rank, length)
    }

    @extras[rank - 1].last_use.refused_trip = trip

    // This one may be used too often for a trip from here ever to be paid for.
    if has_neighbor { should_save_up = true }
  }

  if should_save_up { :save_up(paid) } else { :leave_none }
}

// A copy stays until the jumps since it was last used, with this one, have cost as much as a trip
// to it and back. This is the longest trip, one way, that they've paid for.
fn Copies.paid_trip(self, rank: Size, jump: Int) -> Int {
  then = @extras[rank - 1].last_use.clock
  count = counts.plus(@all_jumps.count - then.count, 1)
  distance = counts.plus(@all_jumps.distance - then.distance, jump)

  // They count as no longer, on average, than twice this one. Otherwise a few short jumps could
  // have to search as far as some long ones had gone before them.
  min(distance / 2, count.saturating_mul(jump))
}

fn Copies.has_other_within(self, tree: Tree<T>, rank: Size, limit: Int) -> Bool {
  proved require @has_front and @agree_with(tree) and rank <= @extras.size
  claim never panics except [counts.overflow]

  for other in 0..=@extras.size {
    if other != rank and tree.is_within(@slot_of(other), @slot_of(rank), limit) { return true }
  }

  false
}

// Notes that the front copy has been used, and has moved this far to a version.
inline fn Copies.record_use(edit self, distance: Int) {
  if distance > short_move {
    @jumps.add(distance)
    @all_jumps.add(distance)
  }

  @front.last_use = LastUse { clock: @all_jumps }
}

inline fn Jumps.add(edit self, distance: Count) {
  @count = counts.plus(@count, 1)
  @distance = counts.plus(@distance, distance)
}
