// What's to be drawn: parts that are made of shapes, and a wedge to cut away.
//
// Lengths are whole micrometres, so whether two faces coincide is an exact question.
import vectors { vec3 }

pub const micrometres_per_mm = 1000

// Ten metres. Within it, every depth fits in 32 bits, and every exact surface in 64.
pub const max_length = 10_000_000

pub type Coordinate = Int where -max_length <= it <= max_length
pub type Diameter = Int where 1 <= it <= max_length

// x, y and z. In the picture, z is up.
pub type Triple = [Int; 3]
pub type Point = Triple where every length in it { -max_length <= length <= max_length }

pub inline fn triple(along: fn(Int) -> Int) -> Triple { [along(0), along(1), along(2)] }

pub const axes: [Triple; 3] = [[1, 0, 0], [0, 1, 0], [0, 0, 1]]

pub type Vector = vectors.Vec3<F64>

pub fn vector(v: Triple) -> Vector { vec3(F64(v[0]), F64(v[1]), F64(v[2])) }

pub fn rounded(v: Vector) -> Triple {
  triple(axis => v.component(axis).round().to_int() else panic("a vector is finite"))
}

pub fn offset(from: Point, to: Point) -> Triple {
  [to[0] - from[0], to[1] - from[1], to[2] - from[2]]
}

pub type Shape =
  | block(low: Point, high: Point)
  | cylinder(start: Point, end: Point, diameter: Diameter)
  | sphere(center: Point, diameter: Diameter)

// The least and the greatest that a shape's points reach in some direction.
pub data Extent { low: F64, high: F64 }

// For a sphere, `direction` must have a length of 1. Other shapes' extents grow with its length.
pub fn Shape.extent(self, direction: Vector) -> Extent {
  match self {
    :block(low, high) => {
      (a, b) = (vector(low).times(direction), vector(high).times(direction))
      ones = vector([1, 1, 1])
      Extent { low: a.min(b).dot(ones), high: a.max(b).dot(ones) }
    }
    :cylinder(start, end, diameter) => {
      (a, b) = (vector(start).dot(direction), vector(end).dot(direction))
      axis = vector(offset(start, end))
      rim = F64(diameter) / 2.0 * axis.cross(direction).length() / axis.length()
      Extent { low: min(a, b) - rim, high: max(a, b) + rim }
    }
    :sphere(center, diameter) => {
      middle = vector(center).dot(direction)
      Extent { low: middle - F64(diameter) / 2.0, high: middle + F64(diameter) / 2.0 }
    }
  }
}

pub type Operation = add | subtract

pub data Step { operation: Operation, shape: Shape }

pub type Material = brass | bronze | copper | steel | rubber | ptfe

// Any two differ in the directions of their lines. None are upright or level, since a thin wall
// could lie between two such lines, or along one.
pub type Weave = rising | falling | crossed | steep | grid | shallow

// The steps apply in order, and only to this part.
pub data Part { name: Text, material: Material, steps: List<Step> }

// Angles around an axis start at the next axis, and reach the one after that at 90 degrees.
pub type Axis = x | y | z

// All the space between two half-planes, which meet in an edge that's parallel to an axis. The
// angles are in thousandths of a degree.
pub data Wedge { axis: Axis, through: Point, start: Angle, opening: Opening }

pub const degree = 1000
pub const half_turn = 180 * degree
pub const max_angle = 2 * half_turn

pub type Angle = Int where -max_angle <= it <= max_angle
pub type Opening = Int where 0 < it <= half_turn

// Returns the direction that's square to the wedge's edge, at an angle around it.
pub fn Wedge.spoke(self, angle: Int) -> Vector {
  radians = (F64(angle) / F64(degree)).to_radians()
  (cos, sin) = (radians.cos(), radians.sin())
  match @axis {
    :x => vec3(0.0, cos, sin)
    :y => vec3(sin, 0.0, cos)
    :z => vec3(cos, sin, 0.0)
  }
}

// It fills all that it can reach from `source`, which should include each of `targets`.
pub data Water { name: Text, source: Point, targets: List<Point>, line_number: Int }

// Stoppers are only there for the water, and aren't drawn.
pub data Scene {
  parts: List<Part>,
  wedge: Wedge?,
  stoppers: List<Shape> = [],
  waters: List<Water> = [],
  // The weaves that `hatch` lines name.
  weaves: Map<Material, Weave> = Map(),
}
