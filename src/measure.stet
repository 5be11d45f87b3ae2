// Measures shapes in whole numbers, so that no rounding can clear a fit that's too tight.
part proofs/measure

import ./scene { Coordinate, Diameter, Point, Shape, Triple, offset }
import ./space { Exact3, Gauge, are_close, exact, fineness, is_inside, radius, spot }

// Twice the least and the greatest of a direction's dot products with some points.
pub data Reach { low: Int, high: Int }

pub spec fn Reach.has(self, p: Exact3, direction: Triple) -> Bool {
  fineness * @low < 2 * p.dot(exact(direction)) < fineness * @high
}

pub spec fn Reach.touches(self, p: Exact3, direction: Triple) -> Bool {
  fineness * @low <= 2 * p.dot(exact(direction)) <= fineness * @high
}

pub fn Reach.common(self, other: Reach) -> Reach {
  Reach { low: max(@low, other.low), high: min(@high, other.high) }
}

// Takes in the points that are close enough to touch.
pub fn Reach.widened(self, direction: Triple) -> Reach {
  claim every p: Exact3 {
    every q: Exact3 {
      if @has(q, direction) and are_close(p, q) { result.has(p, direction) }
    }
  }

  slack = 2 * (direction[0].abs() + direction[1].abs() + direction[2].abs())
  Reach { low: @low - slack, high: @high + slack }
}

pub fn Reach.is_empty(self) -> Bool { @low >= @high }

// It's exact if that's a whole number, and otherwise rounded outward.
pub fn reach(shape: Shape, direction: Triple) -> Reach {
  spec n = exact(direction)
  claim every p: Exact3 {
    if is_inside(p, shape) and n.square() > 0 { result.has(p, direction) }
  }

  match shape {
    :block(low, high) => block_reach(low, high, direction)
    :sphere(center, diameter) => sphere_reach(center, diameter, direction)
    :cylinder(start, end, diameter) => cylinder_reach(start, end, diameter, direction)
  }
}

fn block_reach(low: Point, high: Point, direction: Triple) -> Reach {
  claim every p: Exact3 {
    if is_inside(p, :block(low, high)) and exact(direction).square() > 0 {
      result.has(p, direction)
    }
  } by {
    stays_between(low[0], p.x, high[0], direction[0])
    stays_between(low[1], p.y, high[1], direction[1])
    stays_between(low[2], p.z, high[2], direction[2])
  }

  x = ordered(low[0] * direction[0], high[0] * direction[0])
  y = ordered(low[1] * direction[1], high[1] * direction[1])
  z = ordered(low[2] * direction[2], high[2] * direction[2])
  Reach { low: x.low + y.low + z.low, high: x.high + y.high + z.high }
}

fn sphere_reach(center: Point, diameter: Diameter, direction: Triple) -> Reach {
  spec n = exact(direction)
  claim every p: Exact3 {
    if is_inside(p, :sphere(center, diameter)) and n.square() > 0 { result.has(p, direction) }
  }

  rim = root_above(square(direction) * diameter * diameter)
  found = Reach { low: 2 * dot(center, direction) - rim, high: 2 * dot(center, direction) + rim }
  prove every p: Exact3 {
    if is_inside(p, :sphere(center, diameter)) and n.square() > 0 { found.has(p, direction) }
  } by {
    space.ball_reach(p.minus(spot(center)), radius(diameter), n, radius(rim))
  }

  found
}

fn cylinder_reach(start: Point, end: Point, diameter: Diameter, direction: Triple) -> Reach {
  spec n = exact(direction)
  claim every p: Exact3 {
    if is_inside(p, :cylinder(start, end, diameter)) and n.square() > 0 { result.has(p, direction) }
  }

  axis = offset(start, end)
  rim = rim_of(diameter, square(cross(direction, axis)), square(axis))
  ends = between(start, end, direction)
  found = Reach { low: ends.low - rim, high: ends.high + rim }
  prove every p: Exact3 {
    if is_inside(p, :cylinder(start, end, diameter)) and n.square() > 0 { found.has(p, direction) }
  } by {
    rim_is_enough(p, start, end, diameter, direction, rim, found)
  }

  found
}

pub spec fn Reach.runs_between(self, a: Point, b: Point, direction: Triple, rim: Int) -> Bool {
  (first, second) = (exact(a).dot(exact(direction)), exact(b).dot(exact(direction)))
  @low == 2 * min(first, second) - rim and @high == 2 * max(first, second) + rim
}

// The reach of the line from `a` to `b`.
pub fn between(a: Point, b: Point, direction: Triple) -> Reach {
  claim result.runs_between(a, b, direction, 0)

  ordered(dot(a, direction), dot(b, direction))
}

fn ordered(a: Int, b: Int) -> Reach { Reach { low: 2 * min(a, b), high: 2 * max(a, b) } }

fn rim_of(diameter: Diameter, across: i128, along: i128) -> Int {
  require across >= 0, along > 0
  claim result >= 0, diameter * diameter * across <= result * result * along

  // `across` is under 2^101, so there's only room for one of the diameters before dividing.
  (share, rest) = (across * diameter / along, across * diameter % along)
  rim = root_above(share * diameter + (rest * diameter + along - 1) / along)
  rim
}

fn root_above(n: i128) -> Int {
  claim result >= 0, result * result >= n

  var root = F64(n).sqrt().to_int(0, 1 << 53) else panic("a length is never that large")
  while i128(root) * root < n { root += 1 }
  root
}

// The middle of a round hole: a sphere's center, or a cylinder's axis, which has no ends.
pub data Core { through: Point, axis: Triple? }

pub spec fn Core.gauge(self) -> Gauge {
  if @axis is some(axis) { Gauge { axis: exact(axis) } } else { Gauge { axis: none } }
}

// Whether a point is within half a diameter of it.
pub spec fn Core.reaches(self, p: Exact3, diameter: Int) -> Bool {
  @gauge().is_near(p.minus(spot(@through)), radius(diameter))
}

// Whether all of a shape is.
pub fn Core.surrounds(self, shape: Shape, diameter: Diameter) -> Bool {
  spec gauge = @gauge()
  spec origin = spot(@through)
  claim every p: Exact3 {
    if result and is_inside(p, shape) { @reaches(p, diameter) }
  } by {
    if shape is :block(low, high) {
      space.block_is_near(
        gauge,
        spot(low).minus(origin),
        spot(high).minus(origin),
        p.minus(origin),
        radius(diameter),
      )
    }

    if shape is :sphere(center, own) {
      space.ball_is_near(
        gauge,
        spot(center).minus(origin),
        p.minus(spot(center)),
        radius(diameter - own),
        radius(own),
      )
    }

    if shape is :cylinder(start, end, own) {
      (from, axis) = (spot(start).minus(origin), exact(end).minus(exact(start)))
      space.rod_is_near(
        gauge,
        from,
        axis,
        p.minus(spot(start)),
        radius(diameter - own),
        radius(own),
      )
    }
  }

  match shape {
    :block(low, high) =>
      @has_side(low, high, low[2], diameter) and @has_side(low, high, high[2], diameter)
    :cylinder(start, end, own) => @has(start, diameter - own) and @has(end, diameter - own)
    :sphere(center, own) => @has(center, diameter - own)
  }
}

// Whether all that touches a shape is too. Points that touch are under 2 micrometres apart.
pub fn Core.clears(self, shape: Shape, diameter: Diameter) -> Bool {
  claim every p: Exact3 {
    every q: Exact3 {
      if result and is_inside(q, shape) and are_close(p, q) { @reaches(p, diameter) }
    }
  } by {
    touching_is_near(self, p, q, diameter)
  }

  diameter > 4 and @surrounds(shape, diameter - 4)
}

// Whether it reaches a block's four corners at the height `z`.
fn Core.has_side(self, low: Point, high: Point, z: Coordinate, diameter: Diameter) -> Bool {
  spec origin = spot(@through)
  claim if result {
    @gauge().has_side(
      spot(low).minus(origin),
      spot(high).minus(origin),
      fineness * z - origin.z,
      radius(diameter),
    )
  }

  @has([low[0], low[1], z], diameter)
    and @has([high[0], low[1], z], diameter)
    and @has([low[0], high[1], z], diameter)
    and @has([high[0], high[1], z], diameter)
}

inline fn Core.has(self, point: Point, diameter: Int) -> Bool {
  claim result == @reaches(spot(point), diameter)

  if diameter < 0 { return false }
  [x, y, z] = offset(@through, point)
  (doubled, limit) = ([2 * x, 2 * y, 2 * z], i128(diameter * diameter))
  axis = @axis else return square(doubled) <= limit
  square(cross(doubled, axis)) <= limit * dot(axis, axis)
}

pub fn dot(a: Triple, b: Triple) -> Int { a[0] * b[0] + a[1] * b[1] + a[2] * b[2] }

fn cross(a: Triple, b: Triple) -> Triple {
  [a[1] * b[2] - a[2] * b[1], a[2] * b[0] - a[0] * b[2], a[0] * b[1] - a[1] * b[0]]
}

fn square(v: Triple) -> i128 { i128(v[0]) * v[0] + i128(v[1]) * v[1] + i128(v[2]) * v[2] }
