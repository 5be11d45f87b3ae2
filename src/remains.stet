// Finds how far the metal that the holes leave reaches, so that the picture can be framed on it.
//
// It's never too short, and it's exact for a shape that's trimmed by one block. Whether a hole
// leaves anything is decided in whole numbers, so that a shim isn't lost, and a flush face isn't
// kept.
import ./measure { Core }
import ./scene { Extent, Part, Point, Shape, Step, Triple, Vector, offset, vector }
import ./space { Exact3, exact, is_inside, is_outside, spot }

// In micrometres. A hole's flat sides are drawn in by the first, and each end of an extent is moved
// out by the second. Both are far more than the rounding that they cover.
const side_margin = 1e-7
const end_margin = 1e-3

// `direction` must have a length of 1. Returns none if the holes are found to leave nothing.
pub fn extent(parts: [Part], direction: Vector) -> Extent? {
  (back, on) = (try reach(parts, direction.scale(-1.0)), try reach(parts, direction))

  // The ends cross if holes from both sides overlap, and take all of a shape between them.
  if on + back < -end_margin { return none }
  Extent { low: -back - end_margin, high: on + end_margin }
}

data Added { part: Size, step: Size, reach: F64 }

const nowhere = -F64.infinity()

fn reach(parts: [Part], direction: Vector) -> F64? {
  var all = List<Added>()
  for part, Part { steps, .. } in parts {
    for step, Step { operation, shape } in steps {
      if operation is :add {
        all.push(Added { part, step, reach: shape.extent(direction).high })
      }
    }
  }

  // Taking the furthest first means that few shapes have to meet their holes.
  all.sort_by(added => -added.reach)
  var best = nowhere
  for added in all {
    if added.reach <= best { break }
    best = max(best, trimmed_reach(parts[added.part].steps[added.step..], direction))
  }

  if best == nowhere { none } else { best }
}

// The reach of the first step's shape, as it's left by whichever later hole trims it most.
fn trimmed_reach(steps: [Step], direction: Vector) -> F64 {
  shape = steps[0].shape
  tip = furthest(shape, direction)
  var least = tip.dot(direction)
  for step in steps {
    if step.operation is :add or is_block_away_from(step.shape, tip) { continue }
    sides = sides_passed(shape, step.shape) else continue
    if sides.any(side => side.height(tip) >= 0.0) { continue }
    least = min(least, sides.map(side => side.reach(shape, direction)).max() else nowhere)
  }

  least
}

// This only saves time, where a part has many slots.
fn is_block_away_from(hole: Shape, point: Vector) -> Bool {
  :block(low, high) = hole else return false
  (point.max(vector(low)).min(vector(high)) - point).length_squared() > 1.0
}

// The plane of one of a hole's flat sides.
data HoleSide { through: Point, outward: Triple }

spec fn HoleSide.is_passed_at(self, p: Exact3) -> Bool {
  p.dot(exact(@outward)) > spot(@through).dot(exact(@outward))
}

// Returns none if the shape may stick out through a curved side.
fn sides_passed(shape: Shape, hole: Shape) -> List<HoleSide>? {
  // All that the hole leaves of the shape, however thin, is beyond one of them.
  claim every p: Exact3 {
    if result is some(sides) and is_inside(p, shape) and is_outside(p, hole) {
      any side in sides { side.is_passed_at(p) }
    }
  }

  sides: List<HoleSide> = match hole {
    :block(low, high) => block_sides(low, high)
    :cylinder(start, end, diameter) => {
      core = Core { through: start, axis: offset(start, end) }
      if core.surrounds(shape, diameter) { ends(start, end) } else { return none }
    }
    :sphere(center, diameter) => {
      core = Core { through: center, axis: none }
      if core.surrounds(shape, diameter) { [] } else { return none }
    }
  }

  sides.filter(side => side.is_passed_by(shape))
}

fn block_sides(low: Point, high: Point) -> List<HoleSide> {
  claim every p: Exact3 {
    if is_outside(p, :block(low, high)) {
      any side in result { side.is_passed_at(p) }
    }
  }

  [
    HoleSide { through: low, outward: [-1, 0, 0] },
    HoleSide { through: low, outward: [0, -1, 0] },
    HoleSide { through: low, outward: [0, 0, -1] },
    HoleSide { through: high, outward: [1, 0, 0] },
    HoleSide { through: high, outward: [0, 1, 0] },
    HoleSide { through: high, outward: [0, 0, 1] },
  ]
}

fn ends(start: Point, end: Point) -> List<HoleSide> {
  spec axis = exact(end).minus(exact(start))
  claim every p: Exact3 {
    0 <= p.minus(spot(start)).dot(axis) <= space.fineness * axis.square()
      or any side in result { side.is_passed_at(p) }
  }

  [
    HoleSide { through: start, outward: offset(end, start) },
    HoleSide { through: end, outward: offset(start, end) },
  ]
}

fn HoleSide.is_passed_by(self, shape: Shape) -> Bool {
  claim every p: Exact3 {
    if is_inside(p, shape) and @is_passed_at(p) { result }
  }

  measure.reach(shape, @outward).high > 2 * measure.dot(@through, @outward)
}

fn HoleSide.normal(self) -> Vector { vector(@outward).normalize_or_zero() }

fn HoleSide.height(self, point: Vector) -> F64 {
  (point - vector(@through)).dot(@normal()) + side_margin
}

// The reach of what's beyond this side, for a shape whose tip isn't. As the direction swings toward
// the side's normal, the tip crosses the plane, and that's the furthest point that's left.
fn HoleSide.reach(self, shape: Shape, direction: Vector) -> F64 {
  normal = @normal()
  var beyond = furthest(shape, normal), short = furthest(shape, direction)
  var low = 0.0, high = 1.0
  for _ in 0..64 {
    share = (low + high) / 2.0
    tip = furthest(shape, normal.scale(1.0 - share) + direction.scale(share))
    if @height(tip) >= 0.0 { (beyond, low) = (tip, share) } else { (short, high) = (tip, share) }
  }

  // The tip jumps across a straight edge or a flat face.
  crossing = beyond.mix(short, @height(beyond) / (@height(beyond) - @height(short)))
  crossing.dot(direction)
}

// One of the shape's points that are furthest in a direction, which can have any length.
pub fn furthest(shape: Shape, direction: Vector) -> Vector {
  match shape {
    :block(low, high) => {
      var corner: Triple = low
      for axis in 0..3 {
        if direction.component(axis) > 0.0 { corner[axis] = high[axis] }
      }

      vector(corner)
    }
    :cylinder(start, end, diameter) => {
      axis = vector(offset(start, end))
      spoke = axis.cross(direction).cross(axis).normalize_or_zero()
      vector(if axis.dot(direction) > 0.0 { end } else { start }) + spoke.scale(F64(diameter) / 2.0)
    }
    :sphere(center, diameter) =>
      vector(center) + direction.normalize_or_zero().scale(F64(diameter) / 2.0)
  }
}
