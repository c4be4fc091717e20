// A planner that evens out a rota. It tries every way to hand one shift to someone else, keeps the
// best, and goes round again until nothing helps. Each attempt is a version, and none is a copy.

import versions { Version }
import versions/tables { Cell, Table }

const days: List<Text> = ["Monday", "Tuesday", "Wednesday"]
const shifts: List<Text> = ["early", "late"]
const staff: List<Text> = ["Ann", "Bo", "Cy"]

// This is lowest when everyone has the same number of shifts, and nobody has two in a day.
fn strain(cells: [Text]) -> Int {
  double_shifts = cells.chunks(shifts.size).filter(day => day[0] == day[1]).size
  double_shifts + staff.sum(person => cells.count(name => name == person).pow(2))
}

// Returns the best plan that's one change from `base`, if any is better, and releases the others.
fn improve(edit rota: Table<Text>, base: Version) -> Version? {
  var best: Version? = none, least_strain = rota.view(base, strain)
  for row in 0..rota.rows {
    for column in 0..rota.columns {
      for person in staff {
        attempt = rota.set(base, Cell { row, column }, person)
        attempt_strain = rota.view(attempt, strain)
        if attempt_strain < least_strain {
          if best is some(beaten) { rota.release(beaten) }
          best = attempt
          least_strain = attempt_strain
        } else {
          rota.release(attempt)
        }
      }
    }
  }

  best
}

fn main() {
  var rota = Table<Text>.new(days.size, shifts.size, _ => "Ann")
  var plan = rota.original()
  while improve(edit rota, plan) is some(better) {
    if plan != rota.original() { rota.release(plan) }
    plan = better
  }

  for change in rota.compare(rota.original(), plan) {
    shift = "{days[change.cell.row]} {shifts[change.cell.column]}"
    Console.print("{shift}: {change.before} -> {change.after}")
  }
}
