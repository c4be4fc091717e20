// Times three planners, each on a table of 1,000 by 1,000 numbers whose original stays held.
// Name the ones to run (beam, local or lines), or give no arguments to run them all.

import random { Rng }
import versions { Version }
import versions/tables { Cell, Table }

const side = 1000
const window_side = 4

const beam_width = 1000
const beam_rounds = 500
const attempts_per_plan = 8
const rivals_compared = 10

const local_attempts = 5_000_000
const attempts_per_turn = 1000
const attempts_per_comparison = 500_000

// `total` depends on every answer, so two builds can be checked against each other.
type Planner { grid: Table<Int>, rng: Rng, total: Int = 0 }

fn Planner.new(budget: Size = 1) -> Planner {
  grid = Table<Int>.new(side, side, cell => cell.row * side + cell.column, budget)
  Planner { grid, rng: random.new(1) }
}

fn Planner.any_edit(edit self) -> (Cell, Int) {
  (Cell { row: @rng.below(side), column: @rng.below(side) }, @rng.below(1_000_000))
}

// Makes a version that changes a few cells, and reads a square of 16 cells from it.
fn Planner.attempt(edit self, base: Version) -> Version {
  version = if @rng.below(2) == 0 {
    (cell, value) = @any_edit()
    @grid.set(base, cell, value)
  } else {
    edits = List.filled_by(@rng.between(2, 8), _ => @any_edit())
    @grid.set_many(base, edits)
  }

  top = @rng.below(side - window_side + 1)
  left = @rng.below(side - window_side + 1)
  for row in top..top + window_side {
    for column in left..left + window_side { @total += @grid.get(version, Cell { row, column }) }
  }

  version
}

fn Planner.compare(edit self, before: Version, after: Version) {
  for change in @grid.compare(before, after) {
    @total += change.cell.row + change.cell.column + change.after - change.before
  }
}

fn Planner.release(edit self, plan: Version) {
  if plan != @grid.original() { @grid.release(plan) }
}

fn Planner.beam_search(edit self) {
  var plans = List.filled(beam_width, @grid.original())
  for _ in 0..beam_rounds {
    var attempts = List<Version>()
    for plan in plans {
      for _ in 0..attempts_per_plan { attempts.push(@attempt(plan)) }
    }

    for plan in plans { @release(plan) }
    @rng.shuffle(edit attempts)
    for attempt in attempts[beam_width..] { @release(attempt) }
    plans = copy attempts[..beam_width]
    for rival in plans[1..1 + rivals_compared] { @compare(plans[0], rival) }
  }
}

fn Planner.local_search(edit self, line_count: Size) {
  var plans = List.filled(line_count, @grid.original())
  for turn in 0..local_attempts / attempts_per_turn {
    edit plan = plans[turn % line_count]
    for _ in 0..attempts_per_turn {
      attempt = @attempt(plan)
      if @rng.below(10) == 0 { @release(replace(edit plan, attempt)) } else { @release(attempt) }
    }

    if (turn + 1) * attempts_per_turn % attempts_per_comparison == 0 {
      @compare(@grid.original(), plan)
    }
  }
}

fn run(name: Str) {
  start = Clock.monotonic()
  var planner = if name == "lines" { Planner.new(budget: 3) } else { Planner.new() }
  match name {
    "beam" => planner.beam_search()
    "local" => planner.local_search(1)
    "lines" => planner.local_search(4)
    else => panic("the planners are beam, local and lines")
  }

  elapsed = Clock.monotonic() - start
  usage = planner.grid.store.usage()
  Console.print(
    "{name}: total {planner.total}, {usage.versions_kept} versions kept, "
      + "{planner.grid.store.change_count()} changes, {usage.real_copies} copies"
  )
  Log.line("{elapsed.ms()} ms, {usage.copies_made} copies made, {usage.distance_moved} moved")
}

fn main() {
  if Env.args().is_empty() {
    for name in ["beam", "local", "lines"] { run(name) }
  }

  for name in Env.args() { run("{name}") }
}
