// Refuses a water's point that's in metal or a stopper, or too near one to be sure of.
import ./barriers { Barriers }
import ./forms { Leg }
import ./lattice { Lattice }
import ./scene { Part, Point, Vector, Water, micrometres_per_mm, vector }

// In micrometres. With the nudge, it's just under 0.125 mm.
const clearance = 124.0

pub data Misplaced { line_number: Int, message: Text }

// A point is nudged for the same reason as the nodes.
pub fn position(point: Point) -> Vector { vector(point) + lattice.nudge }

pub fn text(point: Point) -> Text {
  point.map(length => (F64(length) / F64(micrometres_per_mm)).to_fixed(3)).join(",")
}

pub fn check(water: Water, parts: [Part], barriers: Barriers, nodes: Lattice) {
  for point in [water.source] + water.targets {
    start = position(point)
    (where_it_is, body) = if first_met(barriers, [Leg { start, end: start }]) is some(holder) {
      ("in", holder)
    } else {
      ("within 0.125 mm of", first_met(barriers, feelers(start, nodes)) else continue)
    }

    name = if parts.get(body) is some(part) { "the part {part.name}" } else { "a stopper" }
    message = "the point {text(point)} is {where_it_is} {name}"
    fail Misplaced { line_number: water.line_number, message }
  }
}

// One leads to the nearest node, and the rest run along the axes.
fn feelers(start: Vector, nodes: Lattice) -> List<Leg> {
  toward = (nodes.position(nodes.nearest(start)) - start).normalize_or_zero()
  var legs: List<Leg> = [Leg { start, end: start + toward.scale(clearance) }]
  for axis in scene.axes {
    reach = vector(axis).scale(clearance)
    legs.push(Leg { start: start - reach, end: start + reach })
  }

  legs
}

fn first_met(barriers: Barriers, legs: [Leg]) -> Int? {
  barriers.bodies().find_where(own => legs.any(leg => not barriers.is_clear(own, leg)))
}
