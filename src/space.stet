// Says exactly which points are in a shape or a part. Only claims use this.
part proofs/space

import ./scene { Part, Shape, Step, Triple }

// Claims are about every point of a grid that's a picometre apart.
pub const fineness = 1_000_000

// A point of that grid, or a direction.
pub spec data Exact3 { x: Int, y: Int, z: Int }

pub spec fn exact(v: Triple) -> Exact3 { Exact3 { x: v[0], y: v[1], z: v[2] } }

pub spec fn spot(point: Triple) -> Exact3 { exact(point).times(fineness) }

pub spec fn Exact3.times(self, n: Int) -> Exact3 { Exact3 { x: n * @x, y: n * @y, z: n * @z } }

pub spec fn Exact3.plus(self, v: Exact3) -> Exact3 {
  Exact3 { x: @x + v.x, y: @y + v.y, z: @z + v.z }
}

pub spec fn Exact3.minus(self, v: Exact3) -> Exact3 {
  Exact3 { x: @x - v.x, y: @y - v.y, z: @z - v.z }
}

pub spec fn Exact3.dot(self, v: Exact3) -> Int { @x * v.x + @y * v.y + @z * v.z }

pub spec fn Exact3.cross(self, v: Exact3) -> Exact3 {
  Exact3 { x: @y * v.z - @z * v.y, y: @z * v.x - @x * v.z, z: @x * v.y - @y * v.x }
}

// The square of its length.
pub spec fn Exact3.square(self) -> Int {
  claim result >= 0

  @dot(self)
}

// A point on the surface doesn't count.
pub spec fn is_inside(p: Exact3, shape: Shape) -> Bool {
  match shape {
    :block(low, high) => {
      (a, b) = (spot(low), spot(high))
      a.x < p.x < b.x and a.y < p.y < b.y and a.z < p.z < b.z
    }
    :sphere(center, diameter) => is_in_ball(p.minus(spot(center)), radius(diameter))
    :cylinder(start, end, diameter) =>
      is_in_rod(p.minus(spot(start)), exact(end).minus(exact(start)), radius(diameter))
  }
}

pub spec fn radius(diameter: Int) -> Int { fineness / 2 * diameter }

pub spec fn is_in_ball(v: Exact3, r: Int) -> Bool { v.square() < r * r }

// `v` is from the cylinder's start. `axis` runs from there to its end, in micrometres.
pub spec fn is_in_rod(v: Exact3, axis: Exact3, r: Int) -> Bool {
  0 < v.dot(axis) < fineness * axis.square() and v.cross(axis).square() < r * r * axis.square()
}

// A point on the surface doesn't count here either.
pub spec fn is_outside(p: Exact3, shape: Shape) -> Bool {
  match shape {
    :block(low, high) => {
      (a, b) = (spot(low), spot(high))
      not (a.x <= p.x <= b.x and a.y <= p.y <= b.y and a.z <= p.z <= b.z)
    }
    :sphere(center, diameter) =>
      p.minus(spot(center)).square() > radius(diameter) * radius(diameter)
    :cylinder(start, end, diameter) => {
      (v, axis, r) = (p.minus(spot(start)), exact(end).minus(exact(start)), radius(diameter))
      not (0 <= v.dot(axis) <= fineness * axis.square())
        or v.cross(axis).square() > r * r * axis.square()
    }
  }
}

// Whether one of a part's steps adds a point, and no later hole reaches it.
pub spec fn leaves(steps: [Step], at: Int, p: Exact3) -> Bool {
  0 <= at < steps.size
    and steps[at].operation is :add
    and is_inside(p, steps[at].shape)
    and every later in at + 1..steps.size {
      steps[later].operation is :add or is_outside(p, steps[later].shape)
    }
}

pub spec fn is_in_part(p: Exact3, part: Part) -> Bool {
  any at in 0..part.steps.size { leaves(part.steps, at, p) }
}

// Whether they have metal within a micrometre of each other, in x, in y and in z.
pub spec fn do_touch(a: Part, b: Part) -> Bool {
  any p: Exact3 {
    any q: Exact3 { is_in_part(p, a) and is_in_part(q, b) and are_close(p, q) }
  }
}

pub spec fn are_close(p: Exact3, q: Exact3) -> Bool {
  -fineness <= p.x - q.x <= fineness
    and -fineness <= p.y - q.y <= fineness
    and -fineness <= p.z - q.z <= fineness
}
