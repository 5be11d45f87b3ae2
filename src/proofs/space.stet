// Facts of geometry.
part of space

// Lagrange's identity.
proof fn lagrange(u: Exact3, v: Exact3) {
  claim u.cross(v).square() + u.dot(v) * u.dot(v) == u.square() * v.square()
}

proof fn smaller_root(a: Int, b: Int) {
  require b >= 0
  claim if a * a <= b * b { -b <= a <= b }
  claim if a * a < b * b { -b < a < b }
}

// Splits `v` into its parts along and across `a`.
proof fn split(v: Exact3, a: Exact3, n: Exact3) {
  claim a.square() * v.dot(n) == v.dot(a) * a.dot(n) + v.cross(a).dot(n.cross(a))
}

// How far a ball reaches in the direction `n`, times that direction's length.
pub proof fn ball_reach(v: Exact3, r: Int, n: Exact3, most: Int) {
  require is_in_ball(v, r), n.square() > 0, most >= 0, r * r * n.square() <= most * most
  claim -most < v.dot(n) < most

  lagrange(v, n)
  smaller_root(v.dot(n), most)
}

// The same for a cylinder, which reaches `rim` beyond the centers of its ends.
pub proof fn rod_reach(v: Exact3, a: Exact3, r: Int, n: Exact3, rim: Int) {
  require is_in_rod(v, a, r),
    n.square() > 0,
    rim >= 0,
    r * r * n.cross(a).square() <= rim * rim * a.square()
  claim min(0, fineness * a.dot(n)) - rim < v.dot(n) < max(0, fineness * a.dot(n)) + rim

  split(v, a, n)
  lagrange(v.cross(a), n.cross(a))
  lagrange(n, a)
  side_bound(
    v.cross(a).dot(n.cross(a)),
    v.cross(a).square(),
    n.cross(a).square(),
    a.square(),
    r,
    rim,
  )
  rod_sum(v.dot(n), v.dot(a), a.dot(n), v.cross(a).dot(n.cross(a)), a.square(), rim)
}

proof fn side_bound(side: Int, u: Int, w: Int, size: Int, r: Int, rim: Int) {
  require side * side <= u * w,
    0 <= u < r * r * size,
    w >= 0,
    size > 0,
    rim >= 0,
    r * r * w <= rim * rim * size
  claim -rim * size <= side <= rim * size
  claim if w > 0 { -rim * size < side < rim * size }

  mul_monotonic(u + 1, r * r * size, w)
  mul_monotonic(r * r * w, rim * rim * size, size)
  smaller_root(side, rim * size)
}

proof fn rod_sum(total: Int, along: Int, slope: Int, side: Int, size: Int, rim: Int) {
  require size * total == along * slope + side, 0 < along < fineness * size
  require -rim * size <= side <= rim * size, slope != 0 or -rim * size < side < rim * size
  claim min(0, fineness * slope) - rim < total < max(0, fineness * slope) + rim
}

// A round shape is within its radius of its center or its axis, in x, in y and in z.
pub proof fn stays_within_radius(v: Exact3, axis: Exact3, r: Int) {
  require r >= 0
  claim if is_in_ball(v, r) { -r < v.x < r and -r < v.y < r and -r < v.z < r }
  claim if is_in_rod(v, axis, r) {
    end = axis.times(fineness)
    min(0, end.x) - r < v.x < max(0, end.x) + r
      and min(0, end.y) - r < v.y < max(0, end.y) + r
      and min(0, end.z) - r < v.z < max(0, end.z) + r
  }

  unit_reach(v, axis, r, exact([1, 0, 0]))
  unit_reach(v, axis, r, exact([0, 1, 0]))
  unit_reach(v, axis, r, exact([0, 0, 1]))
}

proof fn unit_reach(v: Exact3, a: Exact3, r: Int, n: Exact3) {
  require r >= 0, n.square() == 1
  claim if is_in_ball(v, r) { -r < v.dot(n) < r } by { ball_reach(v, r, n, r) }
  claim if is_in_rod(v, a, r) {
    min(0, fineness * a.dot(n)) - r < v.dot(n) < max(0, fineness * a.dot(n)) + r
  } by {
    lagrange(n, a)
    mul_monotonic(n.cross(a).square(), a.square(), r * r)
    rod_reach(v, a, r, n, r)
  }
}
