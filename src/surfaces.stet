// The planes, tubes and balls that shapes are bounded by, and their depths across the picture.
//
// A surface has just one spelling in integers, whichever shape it came from, and its depths are
// worked out from that spelling alone. So a stem and the bore that it fits get the very same
// depths, and telling a fit from an overlap needs no tolerance.
import ./camera { Camera, ticks_per_micrometre }
import ./scene { Diameter, Point, Triple, Vector, vector }
import ./space { exact }
import ./spans { Face }

// A direction is in lowest terms, and its first number that isn't 0 is positive.
pub type Surface =
  | plane(normal: Triple, offset: Int)  // The points p where normal . p = offset.
  // Its moment is p x axis, for any p on the axis.
  | tube(axis: Triple, moment: Triple, diameter: Diameter)
  | ball(center: Point, diameter: Diameter)

pub fn plane(through: Point, normal: Triple) -> Surface {
  n = lowest_terms(normal)
  :plane(n, n[0] * through[0] + n[1] * through[1] + n[2] * through[2])
}

pub fn tube(p: Point, direction: Triple, diameter: Diameter) -> Surface {
  a = lowest_terms(direction)
  moment = [p[1] * a[2] - p[2] * a[1], p[2] * a[0] - p[0] * a[2], p[0] * a[1] - p[1] * a[0]]
  :tube(a, moment, diameter)
}

pub fn lowest_terms(v: Triple) -> Triple {
  claim exact(result).cross(exact(v)) == exact([0, 0, 0])
  claim exact(result).square() > 0, exact(v).square() > 0

  leading = v.first_where(n => n != 0) else panic("a direction can't be zero")
  divisor = v[0].gcd(v[1]).gcd(v[2]) * leading.sign()
  proof {
    divides_evenly(v[0], v[0].gcd(v[1]), divisor)
    divides_evenly(v[1], v[0].gcd(v[1]), divisor)
  }

  least = [v[0] / divisor, v[1] / divisor, v[2] / divisor]
  prove exact(v) == exact(least).times(divisor)
  proof space.multiple_is_parallel(exact(least), divisor)
  least
}

proof fn divides_evenly(n: Int, factor: Int, divisor: Int) {
  require divisor != 0, factor % divisor == 0, n == 0 or (factor > 0 and n % factor == 0)
  claim n == divisor * (n / divisor)
}

// A number that changes evenly across view space.
pub data Ramp { per_x: F64, per_y: F64, base: F64 }

pub inline fn Ramp.at(self, x: F64, y: F64) -> F64 { @per_x * x + (@per_y * y + @base) }

fn ramp_through(point: Vector, value: F64, per_x: F64, per_y: F64) -> Ramp {
  Ramp { per_x, per_y, base: value - per_x * point.x - per_y * point.y }
}

// A plane in view space. Its normal points toward the viewer, and its depth is in ticks.
pub data Flat { normal: Vector, depth: Ramp }

// A tube or a ball in view space. A line of sight passes its center at a distance whose two parts
// are `across` and `along`. It's inside for `stretch * sqrt(radius^2 - distance^2)` ticks on either
// side of `middle`.
pub data Round {
  center: Vector,
  // This is zero for a ball.
  axis: Vector,
  radius: F64,
  across: Ramp,
  along: Ramp,
  middle: Ramp,
  stretch: F64,
}

pub inline fn Round.half_chord(self, x: F64, y: F64) -> F64 {
  (across, along) = (@across.at(x, y), @along.at(x, y))
  inside = @radius * @radius - across * across - along * along
  @stretch * (if inside > 0.0 { inside } else { 0.0 }).sqrt()
}

// Whether it's a tube that runs straight up the picture, as one along z does from every viewpoint.
// Its chords and its normals are then the same all the way down a column.
pub inline fn Round.is_upright(self) -> Bool { @across.per_y == 0.0 and @along.per_y == 0.0 }

// From the center or the axis, straight out to a point in view space.
pub inline fn Round.outward(self, point: Vector) -> Vector {
  spoke = point - @center
  spoke - @axis.scale(spoke.dot(@axis))
}

// On one of its faces, this times `outward` is the normal that points toward the viewer.
pub fn Round.curvature(self, face: Face) -> F64 {
  (if face % 2 == 0 { 1.0 } else { -1.0 }) / @radius
}

pub type Placed = flat(Flat) | round(Round)

// A surface that's seen exactly edge-on is leaned by this many radians, which moves it by far less
// than a tick. Lines of sight then cross it far outside the scene, on one side or the other, and it
// needs no special case.
const least_lean = 1e-12

fn place(surface: Surface, camera: Camera) -> Placed {
  match surface {
    :plane(normal, offset) => {
      length = vector(normal).length()
      :flat(place_plane(camera.to_view(vector(normal)).scale(1.0 / length), F64(offset) / length))
    }
    :tube(axis, moment, diameter) => {
      a = vector(axis)
      center = a.cross(vector(moment)).scale(1.0 / a.length_squared())
      unit_axis = camera.to_view(a).scale(1.0 / a.length())
      :round(place_tube(camera.to_view(center), unit_axis, F64(diameter) / 2.0))
    }
    :ball(center, diameter) =>
      :round(place_ball(camera.to_view(vector(center)), F64(diameter) / 2.0))
  }
}

fn place_plane(normal: Vector, offset: F64) -> Flat {
  lean = if normal.z.abs() < least_lean { least_lean } else { normal.z }
  scale = ticks_per_micrometre / lean
  Flat {
    normal: normal.scale(-lean.sign()),
    depth: Ramp { per_x: -normal.x * scale, per_y: -normal.y * scale, base: offset * scale },
  }
}

fn place_tube(center: Vector, axis: Vector, radius: F64) -> Round {
  sine = axis.x.hypot(axis.y)
  (x, y) = if sine < least_lean { (1.0, 0.0) } else { (axis.x / sine, axis.y / sine) }
  stretch = ticks_per_micrometre / max(sine, least_lean)
  slope = axis.z * stretch
  Round {
    center,
    axis,
    radius,
    across: ramp_through(center, 0.0, -y, x),
    along: Ramp { per_x: 0.0, per_y: 0.0, base: 0.0 },
    middle: ramp_through(center, center.z * ticks_per_micrometre, x * slope, y * slope),
    stretch,
  }
}

fn place_ball(center: Vector, radius: F64) -> Round {
  Round {
    center,
    axis: Vector.zero(),
    radius,
    across: ramp_through(center, 0.0, 1.0, 0.0),
    along: ramp_through(center, 0.0, 0.0, 1.0),
    middle: ramp_through(center, center.z * ticks_per_micrometre, 0.0, 0.0),
    stretch: ticks_per_micrometre,
  }
}

// Each surface has two faces in a row: the half of a round one that's nearer the viewer, and then
// its far half. A plane only uses the first.
pub type Surfaces { faces: Map<Surface, Face> = Map(), placed: List<Placed> = [] }

pub fn Surfaces.new() -> Surfaces { Surfaces {} }

pub fn Surfaces.clear(edit self) {
  @faces.clear()
  @placed.clear()
}

// Returns the surface's first face, which is the same however often it's added.
pub fn Surfaces.add(edit self, surface: Surface, camera: Camera) -> Face {
  if @faces.get(surface) is some(face) { return face }
  face = Face(2 * @placed.size)
  @faces[surface] = face
  @placed.push(place(surface, camera))
  face
}

pub fn Surfaces.of(self, face: Face) -> read Placed { @placed[face / 2] }
