part of measure

proof fn stays_between(low: Int, at: Int, high: Int, n: Int) {
  require fineness * low < at < fineness * high
  claim if n == 0 {
    at * n == 0 and low * n == 0 and high * n == 0
  } else {
    fineness * min(low * n, high * n) < at * n < fineness * max(low * n, high * n)
  }
}

proof fn rim_is_enough(
  p: Exact3,
  start: Point,
  end: Point,
  diameter: Diameter,
  direction: Triple,
  rim: Int,
  found: Reach,
) {
  spec n = exact(direction)
  spec axis = exact(end).minus(exact(start))

  require is_inside(p, :cylinder(start, end, diameter)), n.square() > 0, rim >= 0
  require diameter * diameter * n.cross(axis).square() <= rim * rim * axis.square()
  require found.runs_between(start, end, direction, rim)

  claim found.has(p, direction)

  space.rod_reach(p.minus(spot(start)), axis, radius(diameter), n, radius(rim))
}

// A point that's near a cylinder's axis and between its ends isn't outside it.
pub proof fn is_in_bore(
  p: Exact3,
  start: Point,
  end: Point,
  diameter: Diameter,
  direction: Triple,
  length: Reach,
) {
  spec n = exact(direction)
  spec axis = exact(end).minus(exact(start))

  require n.cross(axis) == exact([0, 0, 0]), n.square() > 0, axis.square() > 0
  require Gauge { axis }.is_near(p.minus(spot(start)), radius(diameter))
  require length.runs_between(start, end, direction, 0), length.touches(p, direction)

  claim not space.is_outside(p, :cylinder(start, end, diameter))

  space.between_ends(p.minus(spot(start)), axis, n)
}

proof fn touching_is_near(core: Core, p: Exact3, q: Exact3, diameter: Int) {
  require core.reaches(q, diameter - 4), are_close(p, q)
  claim core.reaches(p, diameter)

  // The three squares add up to less than that of 2 micrometres.
  v = p.minus(q)
  square_is_small(v.x)
  square_is_small(v.y)
  square_is_small(v.z)
  space.ball_is_near(core.gauge(), q.minus(spot(core.through)), v, radius(diameter - 4), radius(4))
}

proof fn square_is_small(n: Int) {
  require -fineness <= n <= fineness
  claim n * n <= fineness * fineness
}
