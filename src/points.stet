// Refuses a water's point that's in metal or a stopper, or too near one to be sure of.
import ./barriers { Barriers }
import ./forms { Leg }
import ./lattice { Lattice }
import ./numbers { in_mm }
import ./scene { Part, Point, Triple, Vector, Water, vector }

const diagonals: [Triple; 4] = [[1, 1, 1], [1, 1, -1], [1, -1, 1], [-1, 1, 1]]

pub data Misplaced { line_number: Int, message: Text }

// A point is nudged for the same reason as the nodes.
pub fn position(point: Point) -> Vector { vector(point) + lattice.nudge }

pub fn text(point: Point) -> Text { numbers.point_in_mm(vector(point)) }

pub fn check(water: Water, parts: [Part], barriers: Barriers, nodes: Lattice) {
  for point in [water.source] + water.targets {
    start = position(point)
    ball = nodes.ball_at(start)
    holder = first_met(barriers, [Leg { start, end: start }])
    body = holder else first_met(barriers, feelers(start, ball, nodes)) else continue
    where_it_is = if holder is none { "within {in_mm(F64(ball.ceil_div(2)))} mm of" } else { "in" }
    name = if parts.get(body) is some(part) { "the part {part.name}" } else { "a stopper" }
    message = "the point {text(point)} is {where_it_is} {name}"
    fail Misplaced { line_number: water.line_number, message }
  }
}

// They're all within the ball. One leads past the nearest node, so that water can start there. The
// diagonals span a cube of nodes, so water gets all along a straight bore or slot that they fit in.
fn feelers(start: Vector, ball: Int, nodes: Lattice) -> List<Leg> {
  clearance = F64(ball) / 2.0 - 1.0  // The micrometre allows for the nudge.
  toward = (nodes.position(nodes.nearest(start)) - start).normalize_or_zero()
  var legs: List<Leg> = [Leg { start, end: start + toward.scale(clearance) }]
  for direction in scene.axes[..] + diagonals {
    reach = vector(direction).normalize_or_zero().scale(clearance)
    legs.push(Leg { start: start - reach, end: start + reach })
  }

  legs
}

fn first_met(barriers: Barriers, legs: [Leg]) -> Int? {
  barriers.bodies().find_where(own => legs.any(leg => not barriers.is_clear(own, leg)))
}
