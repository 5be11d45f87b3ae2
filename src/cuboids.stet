// Boxes that are square to the axes, in micrometres.
import vectors { vec3 }
import ./scene { Shape, Vector, vector }

pub data Cuboid { low: Vector, high: Vector }

pub const nothing = Cuboid { low: everywhere(F64.infinity()), high: everywhere(-F64.infinity()) }

fn everywhere(length: F64) -> Vector { vec3(length, length, length) }

pub fn between(a: Vector, b: Vector) -> Cuboid { Cuboid { low: a.min(b), high: a.max(b) } }

pub fn around(shape: Shape) -> Cuboid {
  [x, y, z] = scene.axes
  (xs, ys, zs) = (shape.extent(vector(x)), shape.extent(vector(y)), shape.extent(vector(z)))
  Cuboid { low: vec3(xs.low, ys.low, zs.low), high: vec3(xs.high, ys.high, zs.high) }
}

pub fn Cuboid.grown(self, length: F64) -> Cuboid {
  Cuboid { low: @low - everywhere(length), high: @high + everywhere(length) }
}

pub fn Cuboid.joined(self, other: Cuboid) -> Cuboid {
  Cuboid { low: @low.min(other.low), high: @high.max(other.high) }
}

pub inline fn Cuboid.meets(self, other: Cuboid) -> Bool {
  is_below(@low, other.high) & is_below(other.low, @high)
}

inline fn is_below(a: Vector, b: Vector) -> Bool { (a.x <= b.x) & (a.y <= b.y) & (a.z <= b.z) }
