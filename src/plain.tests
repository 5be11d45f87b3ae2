// A slow model of one line of sight, which shares no geometry with the program. It has no tiles,
// span lists or view space. It finds where the line meets every surface, and then asks which parts
// hold a point in the middle of each piece.
import vectors { vec3 }
import ./scene { Part, Scene, Shape, Step, Triple, Vector, Wedge }

// A piece of the line, in micrometres from its origin, and the parts that have metal there.
pub data Piece { near: F64, far: F64, parts: List<Int>, is_in_wedge: Bool }

// Crossings this close together are the same surface, reached by different arithmetic.
const same_place = 1e-4

fn at(p: Triple) -> Vector { vec3(F64(p[0]), F64(p[1]), F64(p[2])) }

pub fn shape_holds(shape: Shape, p: Vector) -> Bool {
  match shape {
    :block(low, high) => every axis in 0..3 { F64(low[axis]) < p.component(axis) < F64(high[axis]) }
    :sphere(center, diameter) => 2.0 * (p - at(center)).length() < F64(diameter)
    :cylinder(start, end, diameter) => {
      axis = at(end) - at(start)
      share = (p - at(start)).dot(axis) / axis.dot(axis)
      0.0 < share < 1.0 and 2.0 * (p - at(start) - axis.scale(share)).length() < F64(diameter)
    }
  }
}

// The last step that reaches a point decides it.
pub fn part_holds(part: Part, p: Vector) -> Bool {
  part.steps.last_where(step => shape_holds(step.shape, p)) is some(last) and last.operation is :add
}

// The two coordinates that are square to the wedge's edge.
fn around(wedge: Wedge, v: Vector) -> (F64, F64) {
  (v.component((Int(wedge.axis) + 1) % 3), v.component((Int(wedge.axis) + 2) % 3))
}

fn wedge_holds(wedge: Wedge, p: Vector) -> Bool {
  (u, v) = around(wedge, p - at(wedge.through))
  (v.atan2(u).to_degrees() * 1000.0 - F64(wedge.start)).floor_mod(360_000.0) < F64(wedge.opening)
}

// Where `from + t * step` has a length of half the diameter. It starts from the nearest point,
// since the quadratic formula would lose a small radius beside the square of a long distance.
fn at_radius(from: Vector, step: Vector, diameter: Int) -> List<F64> {
  nearest = -from.dot(step) / step.dot(step)
  miss = from + step.scale(nearest)
  half = ((F64(diameter * diameter) / 4.0 - miss.dot(miss)) / step.dot(step)).sqrt()
  [nearest - half, nearest + half]
}

// Some of these may be far away, infinite or not numbers at all.
fn shape_crossings(shape: Shape, origin: Vector, forward: Vector) -> List<F64> {
  match shape {
    :block(low, high) => List.filled_by(6, side => {
      corner = if side < 3 { low } else { high }
      (at(corner) - origin).component(side % 3) / forward.component(side % 3)
    })
    :sphere(center, diameter) => at_radius(origin - at(center), forward, diameter)
    :cylinder(start, end, diameter) => {
      axis = (at(end) - at(start)).normalize_or_zero()
      ends = [start, end].map(p => (at(p) - origin).dot(axis) / forward.dot(axis))
      ends + at_radius((origin - at(start)).cross(axis), forward.cross(axis), diameter)
    }
  }
}

fn wedge_crossings(wedge: Wedge, origin: Vector, forward: Vector) -> List<F64> {
  (u, v) = around(wedge, origin - at(wedge.through))
  (du, dv) = around(wedge, forward)
  [wedge.start, wedge.start + wedge.opening].map(angle => {
    radians = (F64(angle) / 1000.0).to_radians()
    (v * radians.cos() - u * radians.sin()) / (du * radians.sin() - dv * radians.cos())
  })
}

pub fn pieces(scene: Scene, origin: Vector, forward: Vector) -> List<Piece> {
  var all = List<F64>()
  for part in scene.parts {
    for step in part.steps { all.append(shape_crossings(step.shape, origin, forward)) }
  }

  if scene.wedge is some(wedge) { all.append(wedge_crossings(wedge, origin, forward)) }
  crossings = all.filter(t => t.abs() < 1e8).sorted_by(t => t)

  var found = List<Piece>()
  for i in 1..crossings.size {
    (near, far) = (crossings[i - 1], crossings[i])
    if far - near < same_place { continue }
    middle = origin + forward.scale((near + far) / 2.0)
    var parts = List<Int>()
    for index, part in scene.parts {
      if part_holds(part, middle) { parts.push(index) }
    }

    is_in_wedge = scene.wedge is some(wedge) and wedge_holds(wedge, middle)
    found.push(Piece { near, far, parts, is_in_wedge })
  }

  found
}

// Whether there's no metal and no stopper between two points.
pub fn is_open(scene: Scene, start: Vector, end: Vector) -> Bool {
  stoppers = scene.stoppers.map(shape => {
    Part { name: "", material: :rubber, steps: [Step { operation: :add, shape }] }
  })

  found = pieces(
    Scene { parts: scene.parts + stoppers, wedge: none },
    start,
    (end - start).normalize_or_zero(),
  )
  found.all(
    piece => piece.parts.is_empty() or piece.far <= 0.0 or piece.near >= (end - start).length()
  )
}
