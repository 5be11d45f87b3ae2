// What's to be drawn: parts that are made of shapes, and a wedge to cut away.
//
// Lengths are whole micrometres, so whether two faces coincide is an exact question.

pub const micrometres_per_mm = 1000

// Ten metres. Within it, every depth fits in 32 bits, and every exact surface in 64.
pub const max_length = 10_000_000

pub type Coordinate = Int where -max_length <= it <= max_length
pub type Diameter = Int where 1 <= it <= max_length

// x, y and z. In the picture, z is up.
pub type Point = [Coordinate; 3]

pub type Shape =
  | block(low: Point, high: Point)
  | cylinder(start: Point, end: Point, diameter: Diameter)
  | sphere(center: Point, diameter: Diameter)

pub type Operation = add | subtract

pub data Step { operation: Operation, shape: Shape }

pub type Material = brass | bronze | copper | steel | rubber | ptfe

// The steps apply in order, and only to this part.
pub data Part { name: Text, material: Material, steps: List<Step> }

// Angles around an axis start at the next axis, and reach the one after that at 90 degrees.
pub type Axis = x | y | z

// All the space between two half-planes, which meet in an edge that's parallel to an axis. The
// angles are in thousandths of a degree.
pub data Wedge { axis: Axis, through: Point, start: Angle, opening: Opening }

pub const half_turn = 180_000

pub type Angle = Int where -2 * half_turn <= it <= 2 * half_turn
pub type Opening = Int where 0 < it <= half_turn

pub data Scene { parts: List<Part>, wedge: Wedge? }
