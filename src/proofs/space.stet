// Facts of geometry.
part of space

// Lagrange's identity.
proof fn lagrange(u: Exact3, v: Exact3) {
  claim u.cross(v).square() + u.dot(v) * u.dot(v) == u.square() * v.square()
}

proof fn smaller_root(a: Int, b: Int) {
  require b >= 0
  claim if a * a <= b * b { -b <= a <= b }
  claim if a * a < b * b { -b < a < b }
}

// Splits `v` into its parts along and across `a`.
proof fn split(v: Exact3, a: Exact3, n: Exact3) {
  claim a.square() * v.dot(n) == v.dot(a) * a.dot(n) + v.cross(a).dot(n.cross(a))
}

// How far a ball reaches in the direction `n`, times that direction's length.
pub proof fn ball_reach(v: Exact3, r: Int, n: Exact3, most: Int) {
  require is_in_ball(v, r), n.square() > 0, most >= 0, r * r * n.square() <= most * most
  claim -most < v.dot(n) < most

  lagrange(v, n)
}

// The same for a cylinder, which reaches `rim` beyond the centers of its ends.
pub proof fn rod_reach(v: Exact3, a: Exact3, r: Int, n: Exact3, rim: Int) {
  require is_in_rod(v, a, r),
    n.square() > 0,
    rim >= 0,
    r * r * n.cross(a).square() <= rim * rim * a.square()
  claim min(0, fineness * a.dot(n)) - rim < v.dot(n) < max(0, fineness * a.dot(n)) + rim

  split(v, a, n)
  lagrange(v.cross(a), n.cross(a))
  lagrange(n, a)
  side_bound(
    v.cross(a).dot(n.cross(a)),
    v.cross(a).square(),
    n.cross(a).square(),
    a.square(),
    r,
    rim,
  )
  rod_sum(v.dot(n), v.dot(a), a.dot(n), v.cross(a).dot(n.cross(a)), a.square(), rim)
}

proof fn side_bound(side: Int, u: Int, w: Int, size: Int, r: Int, rim: Int) {
  require side * side <= u * w,
    0 <= u < r * r * size,
    w >= 0,
    size > 0,
    rim >= 0,
    r * r * w <= rim * rim * size
  claim -rim * size <= side <= rim * size
  claim if w > 0 { -rim * size < side < rim * size }

  mul_monotonic(u + 1, r * r * size, w)
  smaller_root(side, rim * size)
}

proof fn rod_sum(total: Int, along: Int, slope: Int, side: Int, size: Int, rim: Int) {
  require size * total == along * slope + side, 0 < along < fineness * size
  require -rim * size <= side <= rim * size, slope != 0 or -rim * size < side < rim * size
  claim min(0, fineness * slope) - rim < total < max(0, fineness * slope) + rim
}

// A round shape is within its radius of its center or its axis, in x, in y and in z.
pub proof fn stays_within_radius(v: Exact3, axis: Exact3, r: Int) {
  require r >= 0
  claim if is_in_ball(v, r) { -r < v.x < r and -r < v.y < r and -r < v.z < r }
  claim if is_in_rod(v, axis, r) {
    end = axis.times(fineness)
    min(0, end.x) - r < v.x < max(0, end.x) + r
      and min(0, end.y) - r < v.y < max(0, end.y) + r
      and min(0, end.z) - r < v.z < max(0, end.z) + r
  }

  unit_reach(v, axis, r, exact([1, 0, 0]))
  unit_reach(v, axis, r, exact([0, 1, 0]))
  unit_reach(v, axis, r, exact([0, 0, 1]))
}

proof fn unit_reach(v: Exact3, a: Exact3, r: Int, n: Exact3) {
  require r >= 0, n.square() == 1
  claim if is_in_ball(v, r) { -r < v.dot(n) < r } by { ball_reach(v, r, n, r) }
  claim if is_in_rod(v, a, r) {
    min(0, fineness * a.dot(n)) - r < v.dot(n) < max(0, fineness * a.dot(n)) + r
  } by {
    lagrange(n, a)
    rod_reach(v, a, r, n, r)
  }
}

// Distances from a line through the origin, or without an axis, from the origin itself.
pub spec data Gauge { axis: Exact3? }

pub spec fn Gauge.is_near(self, v: Exact3, r: Int) -> Bool {
  r >= 0 and @away(v).square() <= r * r * @weight()
}

// This is as long as the distance, times the root of the weight.
pub spec fn Gauge.away(self, v: Exact3) -> Exact3 {
  if @axis is some(axis) { v.cross(axis) } else { v }
}

pub spec fn Gauge.weight(self) -> Int {
  if @axis is some(axis) { axis.square() } else { 1 }
}

proof fn triangle(u: Exact3, v: Exact3, a: Int, b: Int, weight: Int) {
  require a >= 0, b >= 0, weight >= 0, u.square() <= a * a * weight, v.square() <= b * b * weight
  claim u.plus(v).square() <= (a + b) * (a + b) * weight

  lagrange(u, v)
  product_grows(u.square(), v.square(), a * a * weight, b * b * weight)
  smaller_root(u.dot(v), a * b * weight)
}

proof fn sum_is_near(gauge: Gauge, u: Exact3, v: Exact3, a: Int, b: Int) {
  require gauge.is_near(u, a), gauge.is_near(v, b)
  claim gauge.is_near(u.plus(v), a + b)

  triangle(gauge.away(u), gauge.away(v), a, b, gauge.weight())
}

proof fn multiple_is_near(gauge: Gauge, v: Exact3, r: Int, n: Int) {
  require n > 0
  claim gauge.is_near(v.times(n), n * r) == gauge.is_near(v, r)

  prove gauge.away(v.times(n)).square() == n * n * gauge.away(v).square()
}

pub proof fn ball_is_near(gauge: Gauge, center: Exact3, v: Exact3, slack: Int, r: Int) {
  require gauge.is_near(center, slack), r >= 0, v.square() <= r * r
  claim gauge.is_near(center.plus(v), slack + r)

  if gauge.axis is some(axis) {
    lagrange(v, axis)
    mul_monotonic(v.square(), r * r, axis.square())
  }

  sum_is_near(gauge, center, v, slack, r)
}

proof fn blend_is_near(gauge: Gauge, u: Exact3, v: Exact3, s: Int, t: Int, r: Int) {
  require gauge.is_near(u, r), gauge.is_near(v, r), s > 0, t > 0
  claim gauge.is_near(u.times(s).plus(v.times(t)), (s + t) * r)

  multiple_is_near(gauge, u, r, s)
  multiple_is_near(gauge, v, r, t)  // Each end brings its share of the distance.
  sum_is_near(gauge, u.times(s), v.times(t), s * r, t * r)
}

// A cylinder's point is within `r` of a blend of its ends. All is scaled up to keep it whole.
pub proof fn rod_is_near(gauge: Gauge, start: Exact3, a: Exact3, v: Exact3, slack: Int, r: Int) {
  require gauge.is_near(start, slack), gauge.is_near(start.plus(a.times(fineness)), slack)
  require r >= 0, is_in_rod(v, a, r)
  claim gauge.is_near(start.plus(v), slack + r)

  (end, whole, along) = (start.plus(a.times(fineness)), fineness * a.square(), v.dot(a))
  foot = start.times(whole - along).plus(end.times(along))
  spoke = v.times(whole).minus(a.times(fineness * along))
  blend_is_near(gauge, start, end, whole - along, along, slack)
  spoke_is_short(v, a, r)
  ball_is_near(gauge, foot, spoke, whole * slack, whole * r)
  prove foot.plus(spoke) == start.plus(v).times(whole)
  multiple_is_near(gauge, start.plus(v), slack + r, whole)
}

proof fn spoke_is_short(v: Exact3, a: Exact3, r: Int) {
  require is_in_rod(v, a, r)

  spec whole = fineness * a.square()
  spec spoke = v.times(whole).minus(a.times(fineness * v.dot(a)))
  claim spoke.square() <= (whole * r) * (whole * r)

  prove spoke.square() == fineness * whole * v.cross(a).square()
}

proof fn between_is_near(gauge: Gauge, u: Exact3, v: Exact3, p: Exact3, s: Int, t: Int, r: Int) {
  require gauge.is_near(u, r), gauge.is_near(v, r), s > 0, t > 0
  require u.times(s).plus(v.times(t)) == p.times(s + t)
  claim gauge.is_near(p, r)

  blend_is_near(gauge, u, v, s, t, r)
  multiple_is_near(gauge, p, r, s + t)
}

spec fn Gauge.has_edge(self, a: Exact3, b: Exact3, y: Int, z: Int, r: Int) -> Bool {
  @is_near(Exact3 { x: a.x, y, z }, r) and @is_near(Exact3 { x: b.x, y, z }, r)
}

pub spec fn Gauge.has_side(self, a: Exact3, b: Exact3, z: Int, r: Int) -> Bool {
  @has_edge(a, b, a.y, z, r) and @has_edge(a, b, b.y, z, r)
}

proof fn edge_is_near(gauge: Gauge, a: Exact3, b: Exact3, p: Exact3, r: Int) {
  require gauge.has_edge(a, b, p.y, p.z, r), a.x < p.x < b.x
  claim gauge.is_near(p, r)

  between_is_near(gauge, Exact3 { ..p, x: a.x }, Exact3 { ..p, x: b.x }, p, b.x - p.x, p.x - a.x, r)
}

proof fn side_is_near(gauge: Gauge, a: Exact3, b: Exact3, p: Exact3, r: Int) {
  require gauge.has_side(a, b, p.z, r), a.x < p.x < b.x, a.y < p.y < b.y
  claim gauge.is_near(p, r)

  (u, v) = (Exact3 { ..p, y: a.y }, Exact3 { ..p, y: b.y })
  edge_is_near(gauge, a, b, u, r)
  edge_is_near(gauge, a, b, v, r)
  between_is_near(gauge, u, v, p, b.y - p.y, p.y - a.y, r)
}

// If a block's corners are near, so is all of it.
pub proof fn block_is_near(gauge: Gauge, a: Exact3, b: Exact3, p: Exact3, r: Int) {
  require gauge.has_side(a, b, a.z, r), gauge.has_side(a, b, b.z, r)
  require a.x < p.x < b.x, a.y < p.y < b.y, a.z < p.z < b.z
  claim gauge.is_near(p, r)

  (u, v) = (Exact3 { ..p, z: a.z }, Exact3 { ..p, z: b.z })
  side_is_near(gauge, a, b, u, r)
  side_is_near(gauge, a, b, v, r)
  between_is_near(gauge, u, v, p, b.z - p.z, p.z - a.z, r)
}

// A cylinder's length can be measured in any direction `n` that's parallel to its axis.
pub proof fn between_ends(v: Exact3, a: Exact3, n: Exact3) {
  require n.cross(a) == exact([0, 0, 0]), n.square() > 0, a.square() > 0
  require min(0, fineness * a.dot(n)) <= v.dot(n) <= max(0, fineness * a.dot(n))
  claim 0 <= v.dot(a) <= fineness * a.square()

  split(v, a, n)  // The part across the axis counts for nothing.
  lagrange(n, a)
  product_grows(1, 1, n.square(), a.square())
  share_of_length(v.dot(n), v.dot(a), a.dot(n), a.square())
}

proof fn share_of_length(total: Int, along: Int, slope: Int, size: Int) {
  require size > 0, slope != 0, size * total == along * slope
  require min(0, fineness * slope) <= total <= max(0, fineness * slope)
  claim 0 <= along <= fineness * size
}

pub proof fn multiple_is_parallel(v: Exact3, n: Int) {
  claim v.cross(v.times(n)) == exact([0, 0, 0])
}
