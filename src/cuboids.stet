// Boxes that are square to the axes, in micrometres.
import vectors { vec3 }
import ./scene { Extent, Shape, Vector, vector }

pub data Cuboid { low: Vector, high: Vector }

pub const nothing = Cuboid { low: everywhere(F64.infinity()), high: everywhere(-F64.infinity()) }

fn everywhere(length: F64) -> Vector { vec3(length, length, length) }

pub fn between(a: Vector, b: Vector) -> Cuboid { Cuboid { low: a.min(b), high: a.max(b) } }

pub fn around(shape: Shape) -> Cuboid {
  [x, y, z] = scene.axes
  of_extents(shape.extent(vector(x)), shape.extent(vector(y)), shape.extent(vector(z)))
}

pub fn of_extents(xs: Extent, ys: Extent, zs: Extent) -> Cuboid {
  Cuboid { low: vec3(xs.low, ys.low, zs.low), high: vec3(xs.high, ys.high, zs.high) }
}

pub fn Cuboid.grown(self, length: F64) -> Cuboid {
  Cuboid { low: @low - everywhere(length), high: @high + everywhere(length) }
}

pub fn Cuboid.joined(self, other: Cuboid) -> Cuboid {
  Cuboid { low: @low.min(other.low), high: @high.max(other.high) }
}

pub fn Cuboid.common(self, other: Cuboid) -> Cuboid {
  Cuboid { low: @low.max(other.low), high: @high.min(other.high) }
}

// The length of its longest side.
pub fn Cuboid.size(self) -> F64 {
  max(max(@high.x - @low.x, @high.y - @low.y), @high.z - @low.z)
}

pub fn Cuboid.volume(self) -> F64 { (@high.x - @low.x) * (@high.y - @low.y) * (@high.z - @low.z) }

// Each share is from 0 to 1.
pub fn Cuboid.point_at(self, shares: Vector) -> Vector { @low + (@high - @low).times(shares) }

// How far a point has to go to leave it behind for good.
pub fn Cuboid.distance_out(self, start: Vector, direction: Vector) -> F64 {
  var least = F64.infinity()
  for axis in 0..3 {
    pace = direction.component(axis)
    side = if pace > 0.0 { @high } else { @low }
    if pace != 0.0 { least = min(least, (side - start).component(axis) / pace) }
  }

  max(least, 0.0)
}

pub fn Cuboid.holds(self, other: Cuboid) -> Bool {
  is_below(@low, other.low) & is_below(other.high, @high)
}

pub inline fn Cuboid.meets(self, other: Cuboid) -> Bool {
  is_below(@low, other.high) & is_below(other.low, @high)
}

pub fn Cuboid.meets_in_x(self, other: Cuboid) -> Bool {
  @low.x <= other.high.x and other.low.x <= @high.x
}

inline fn is_below(a: Vector, b: Vector) -> Bool { (a.x <= b.x) & (a.y <= b.y) & (a.z <= b.z) }
