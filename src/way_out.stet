// Turns a leak's trail of cells into a few clear legs, from its source to the outside.
import ./barriers { Barriers }
import ./flood { Visit }
import ./forms { Leg }
import ./lattice { Node }
import ./scene { Vector, vector }
import ./survey { Cell, Survey }

// In nodes. Where there's room, the way keeps this far from floors and roofs.
const headroom = 12

// How far to search, to center a corner, in micrometres, and to aim the last leg, in radians.
const corner_play = 2000.0
const heading_play = 0.2

// `source` has a clear leg to `first`, which is in the trail's first cell.
pub fn corners(
  survey: Survey,
  source: Vector,
  first: Node,
  trail: [Visit],
  exit: Leg,
) -> List<Vector> {
  var all: List<Vector> = [source, survey.lattice.position(first)], level = first[2]
  cells = cells_to_exit(survey, trail)
  for at in 1..cells.size {
    (from, to) = (cells[at - 1], cells[at])
    (bottom, top) = (Int(max(from.bottom, to.bottom)), Int(min(from.top, to.top)))
    room = min((top - bottom) / 2, headroom)
    level = level.clamp(bottom + room, top - room)
    step = survey.step_between(from, to, level) else panic("the water took a step here")
    all.extend([step.start, step.end])
  }

  all.extend([exit.start, exit.end])
  centered(survey.barriers, straightened(survey.barriers, all))
}

fn cells_to_exit(survey: Survey, trail: [Visit]) -> List<Cell> {
  var at = trail.size - 1
  var cells: List<Cell> = [survey.cells[trail[at].cell]]
  while at > 0 {
    at = trail[at].from
    cells.push(survey.cells[trail[at].cell])
  }

  cells.reversed()
}

// Each leg goes as far as it can see. One that points to the outside runs straight on, as a jet
// would, which shows the hole that it came from.
fn straightened(barriers: Barriers, all: [Vector]) -> List<Vector> {
  var kept: List<Vector> = [all[0]], start = all[0]
  for at in 1..all.size {
    if all.get(at + 1) is some(end) and barriers.is_clear(barriers.all, Leg { start, end }) {
      continue
    }

    if (all[at] - start).normalize() is some(heading)
        and barriers.escape(start, heading) is some(jet) {
      return kept + [jet.end]
    }

    start = all[at]
    kept.push(start)
  }

  kept
}

// A way that grazes a wall is hard to tell from one that goes through it.
fn centered(barriers: Barriers, take way: List<Vector>) -> List<Vector> {
  last = way.size - 1
  for at in 1..last {
    way[at] = middle_of(way[at], corner_play, start => {
      [way[at - 1], way[at + 1]].all(end => barriers.is_clear(barriers.all, Leg { start, end }))
    })
  }

  nozzle = way[last - 1]
  heading = middle_of((way[last] - nozzle).normalize_or_zero(), heading_play, tried => {
    barriers.escape(nozzle, tried.normalize_or_zero()) is not none
  })

  if barriers.escape(nozzle, heading.normalize_or_zero()) is some(jet) { way[last] = jet.end }
  way
}

// The mean of the good points around one that's good, unless that mean isn't.
fn middle_of(known: Vector, play: F64, is_good: fn(Vector) -> Bool) -> Vector {
  var sum = known, count = 1.0
  for number in 0..125 {
    point = known + vector([number % 5 - 2, number / 5 % 5 - 2, number / 25 - 2]).scale(play / 2.0)
    if is_good(point) { (sum, count) = (sum + point, count + 1.0) }
  }

  mean = sum.scale(1.0 / count)
  if is_good(mean) { mean } else { known }
}
