// Finds where a straight leg, in any direction, is inside a shape.
//
// It's in floats, so solids are grown and holes are shrunk by a margin. Rounding then can't open a
// way, even where two shapes only graze each other.
import ./scene { Point, Shape, Triple, Vector, offset, vector }
import ./spans { Face }
import ./stretches { End, Stretch }
import ./surfaces { Surface }

// In micrometres. It's ten times the rounding in the furthest corner of a scene.
const margin = 2e-7

pub data Leg { start: Vector, end: Vector }

// Places along a leg run from 0 to this.
pub const whole_leg = 1 << 60

pub fn Leg.point_at(self, at: Int) -> Vector { @start.mix(@end, F64(at) / F64(whole_leg)) }

// The points whose dot products with `normal` are from `low` to `high`.
data Slab { normal: Vector, low: F64, high: F64, low_face: Face, high_face: Face }

// A tube, or a ball if `axis` is zero. A leg enters by `face`, and leaves by the next.
data Round { center: Vector, axis: Vector, radius: F64, face: Face }

pub type Form { slabs: List<Slab> = [], round: Round? = none }

// Gives a surface the same faces, whichever shape it came from.
pub type FaceNumbers { first_faces: Map<Surface, Face> = Map() }

pub fn FaceNumbers.new() -> FaceNumbers { FaceNumbers {} }

// Faces 0 and 1 are for the ends of a stretch that has none.
fn FaceNumbers.of(edit self, surface: Surface) -> Face {
  @first_faces.get_or_insert(surface, Face(2 * @first_faces.size + 2))
}

pub fn Form.new(shape: Shape, is_hole: Bool, edit faces: FaceNumbers) -> Form {
  growth = if is_hole { -margin } else { margin }
  match shape {
    :block(low, high) => Form {
      slabs: scene.axes.map(axis => slab(low, high, axis, growth, edit faces)),
    }
    :cylinder(start, end, diameter) => {
      ends = slab(start, end, offset(start, end), growth, edit faces)
      face = faces.of(surfaces.tube(start, offset(start, end), diameter))
      radius = F64(diameter) / 2.0 + growth
      Form {
        slabs: [ends],
        round: Round { center: vector(start), axis: ends.normal, radius, face },
      }
    }
    :sphere(center, diameter) => {
      (radius, face) = (F64(diameter) / 2.0 + growth, faces.of(:ball(center, diameter)))
      Form { round: Round { center: vector(center), axis: Vector.zero(), radius, face } }
    }
  }
}

fn slab(low: Point, high: Point, direction: Triple, growth: F64, edit faces: FaceNumbers) -> Slab {
  normal = vector(direction).normalize_or_zero()
  Slab {
    normal,
    low: vector(low).dot(normal) - growth,
    high: vector(high).dot(normal) + growth,
    low_face: faces.of(surfaces.plane(low, direction)),
    high_face: faces.of(surfaces.plane(high, direction)),
  }
}

// With a `sign` of 1, it holds every point that's within `reach` of the shape, along each axis.
// With -1, it holds only points that are that far inside.
pub fn Form.widened(take self, reach: Vector, sign: F64) -> Form {
  for edit each in @slabs {
    growth = sign * each.normal.abs().dot(reach)
    (each.low, each.high) = (each.low - growth, each.high + growth)
  }

  if edit @round is some(round) {
    round.radius = max(round.radius + sign * reach.length(), 0.0)
  }

  self
}

// Whether a stretch is so thin that the margins could account for it.
pub fn Leg.is_hairline(self, stretch: Stretch) -> Bool {
  F64(stretch.far.at - stretch.near.at) / F64(whole_leg) * (@end - @start).length() < 5.0 * margin
}

// The stretch may reach past the leg's ends. It's none if the leg misses the shape.
pub fn Form.cross(self, leg: Leg) -> Stretch? {
  var inside = Inside {}
  for each in @slabs {
    if not inside.keep_within(each, leg) { return none }
  }

  if @round is some(round) and not inside.keep_near(round, leg) { return none }
  Stretch {
    near: End { at: place(inside.near), face: inside.near_face },
    far: End { at: place(inside.far), face: inside.far_face },
  }
}

// Of a place that's far beyond the leg, only the side matters.
fn place(share: F64) -> Int {
  (share * F64(whole_leg)).to_int_clamped(-whole_leg, 2 * whole_leg)
}

// In shares of the leg. Its methods return false once nothing of the leg is left.
data Inside {
  near: F64 = -F64.infinity(),
  far: F64 = F64.infinity(),
  near_face: Face = 0,
  far_face: Face = 1,
}

inline fn Inside.keep(edit self, near: F64, near_face: Face, far: F64, far_face: Face) -> Bool {
  if near > @near { (@near, @near_face) = (near, near_face) }
  if far < @far { (@far, @far_face) = (far, far_face) }
  @near < @far and @near <= 1.0 and @far >= 0.0
}

inline fn Inside.keep_within(edit self, between: Slab, leg: Leg) -> Bool {
  Slab { normal, low, high, low_face, high_face } = between
  (height, climb) = (leg.start.dot(normal), (leg.end - leg.start).dot(normal))
  if climb == 0.0 { return low <= height <= high }
  (at_low, at_high) = ((low - height) / climb, (high - height) / climb)
  if climb > 0.0 {
    @keep(at_low, low_face, at_high, high_face)
  } else {
    @keep(at_high, high_face, at_low, low_face)
  }
}

// It starts from the nearest point, since the quadratic formula would lose a small radius beside
// the square of a long distance.
inline fn Inside.keep_near(edit self, round: Round, leg: Leg) -> Bool {
  (spoke, step) = (round.across(leg.start - round.center), round.across(leg.end - leg.start))
  pace = step.length_squared()
  nearest = if pace == 0.0 { 0.0 } else { -spoke.dot(step) / pace }
  room = round.radius * round.radius - (spoke + step.scale(nearest)).length_squared()
  if room <= 0.0 { return false }
  half = (room / pace).sqrt()
  @keep(nearest - half, round.face, nearest + half, round.face + 1)
}

inline fn Round.across(self, v: Vector) -> Vector { v - @axis.scale(v.dot(@axis)) }
