// Works out the span of a shape or the wedge on each of a row of lines of sight.
//
// They're all convex, so a line is inside from its last entry through any of their surfaces to its
// first exit.
import ./camera { Camera }
import ./scene { Point, Shape, Triple, Vector, Wedge, half_turn, offset, rounded, vector }
import ./spans { Depth, Face, Faces, SpanRow, horizon, lanes }
import ./surfaces { Ramp, Round, Surface, Surfaces }

pub data Wall { depth: Ramp, face: Face }

// Its far half is the next face.
pub data Curve { round: Round, face: Face } where face < u32.max_value()

pub data Solid { curve: Curve? = none, entries: List<Wall> = [], exits: List<Wall> = [] }

pub fn Solid.of_shape(shape: Shape, camera: Camera, edit table: Surfaces) -> Solid {
  var solid = Solid {}
  match shape {
    :block(low, high) => for (up, down) in [
      ([1, 0, 0], [-1, 0, 0]),
      ([0, 1, 0], [0, -1, 0]),
      ([0, 0, 1], [0, 0, -1]),
    ] {
      solid.add_wall(low, up, camera, edit table)
      solid.add_wall(high, down, camera, edit table)
    }
    :cylinder(start, end, diameter) => {
      solid.set_curve(surfaces.tube(start, offset(start, end), diameter), camera, edit table)
      solid.add_wall(start, offset(start, end), camera, edit table)
      solid.add_wall(end, offset(end, start), camera, edit table)
    }
    :sphere(center, diameter) => solid.set_curve(:ball(center, diameter), camera, edit table)
  }

  solid
}

pub fn Solid.of_wedge(wedge: Wedge, camera: Camera, edit table: Surfaces) -> Solid {
  var solid = Solid {}
  for angle in [wedge.start + half_turn / 2, wedge.start + wedge.opening - half_turn / 2] {
    // In whole numbers, a cut at a right angle is exactly the plane of a face that lies there.
    solid.add_wall(wedge.through, rounded(wedge.spoke(angle).scale(1e9)), camera, edit table)
  }

  solid
}

fn Solid.add_wall(edit self, through: Point, inward: Triple, camera: Camera, edit table: Surfaces) {
  face = table.add(surfaces.plane(through, inward), camera)
  :flat(flat) = table.of(face) else panic("a plane is flat")
  wall = Wall { depth: flat.depth, face }
  faces_viewer = camera.to_view(vector(inward)).dot(flat.normal) < 0.0
  if faces_viewer { @entries.push(wall) } else { @exits.push(wall) }
}

fn Solid.set_curve(edit self, surface: Surface, camera: Camera, edit table: Surfaces) {
  face = table.add(surface, camera)
  :round(round) = table.of(face) else panic("a tube or a ball is round")
  @curve = Curve { round, face }
}

// Where each line enters and leaves the solid. A hole has the face at its far end, and metal the
// one at its near end. This is the last place where depths are floats.
pub inline fn Solid.cross(self, xs: [F64; lanes], y: F64, is_hole: Bool) -> SpanRow {
  claim result.is_valid()

  var near = [F64(-horizon); lanes], far = [F64(horizon); lanes], faces = [Face(0); lanes]
  if @curve is some(Curve { round, face }) {
    faces = [face + u32(Int(is_hole)); lanes]
    for k in 0..lanes {
      (middle, half) = (round.middle.at(xs[k], y), round.half_chord(xs[k], y))
      (near[k], far[k]) = (middle - half, middle + half)
    }
  }

  for wall in @entries {
    for k in 0..lanes {
      depth = wall.depth.at(xs[k], y)
      faces[k] = if (not is_hole) & (depth > near[k]) { wall.face } else { faces[k] }
      near[k] = if depth > near[k] { depth } else { near[k] }
    }
  }

  for wall in @exits {
    for k in 0..lanes {
      depth = wall.depth.at(xs[k], y)
      faces[k] = if is_hole & (depth < far[k]) { wall.face } else { faces[k] }
      far[k] = if depth < far[k] { depth } else { far[k] }
    }
  }

  to_spans(near, far, faces)
}

// What `cross_rows` finds for one row.
pub spec fn Solid.crossing(self, xs: [F64; lanes], y: F64, is_hole: Bool) -> SpanRow {
  if @upright() is some(upright) {
    upright.cross(upright.half_chords(xs), xs, y, is_hole)
  } else {
    @cross(xs, y, is_hole)
  }
}

// Passes `visit` the number of each row, and what `cross` gives for it.
pub inline fn Solid.cross_rows(
  self,
  xs: [F64; lanes],
  ys: [F64],
  is_hole: Bool,
  visit: fn(Int, SpanRow),
) {
  if @upright() is some(upright) {
    halves = upright.half_chords(xs)
    for row, y in ys { visit(row, upright.cross(halves, xs, y, is_hole)) }
  } else {
    for row, y in ys { visit(row, @cross(xs, y, is_hole)) }
  }
}

// The rows of an upright cylinder share their square roots.
data Upright { curve: Curve, entry: Wall, exit: Wall }

inline fn Solid.upright(self) -> Upright? {
  curve = try @curve
  if curve.round.is_upright() and @entries is [entry] and @exits is [exit] {
    Upright { curve, entry, exit }
  } else {
    none
  }
}

inline fn Upright.half_chords(self, xs: [F64; lanes]) -> [F64; lanes] {
  var halves = [0.0; lanes]
  for k in 0..lanes { halves[k] = @curve.round.half_chord(xs[k], 0.0) }
  halves
}

inline fn Upright.cross(
  self,
  halves: [F64; lanes],
  xs: [F64; lanes],
  y: F64,
  is_hole: Bool,
) -> SpanRow {
  claim result.is_valid()

  (side, end) = if is_hole { (@curve.face + 1, @exit.face) } else { (@curve.face, @entry.face) }
  var near = [0.0; lanes], far = [0.0; lanes], faces = [side; lanes]
  for k in 0..lanes {
    middle = @curve.round.middle.at(xs[k], y)
    (front, back) = (middle - halves[k], middle + halves[k])
    (first, last) = (@entry.depth.at(xs[k], y), @exit.depth.at(xs[k], y))
    near[k] = if first > front { first } else { front }
    far[k] = if last < back { last } else { back }
    faces[k] = if (if is_hole { last < back } else { first > front }) { end } else { side }
  }

  to_spans(near, far, faces)
}

inline fn to_spans(near: [F64; lanes], far: [F64; lanes], faces: Faces) -> SpanRow {
  claim result.is_valid()

  var near_tick = [Depth(0); lanes], far_tick = [Depth(0); lanes]
  for k in 0..lanes {
    // No depth is beyond the horizons, but proofs can't see that through a float's bits.
    (entry, exit) = (max(inner_tick(near[k]), -horizon), min(inner_tick(far[k]), horizon))
    is_hit = (near[k] < far[k]) & (entry < exit)
    near_tick[k] = if is_hit { entry } else { horizon }
    far_tick[k] = if is_hit { exit } else { -horizon }
  }

  SpanRow { near: near_tick, far: far_tick, face: faces }
}

// Rounding never puts two depths in the opposite order, so it can't make an overlap.
pub inline fn to_tick(depth: F64) -> Depth {
  Depth(depth.round_half_even().to_int_clamped(-horizon, horizon))
}

// This is `to_tick` for a depth within the horizon, as both ends of a span are. Adding 1.5 * 2^52
// rounds a float to a whole number, which is then in its lowest bits.
inline fn inner_tick(depth: F64) -> Depth { i32.wrap((depth + F64(3 << 51)).bits()) }
