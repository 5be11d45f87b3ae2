// Bounds the depths at which a solid begins and ends, over a whole rectangle of the picture.
//
// A bound is given at the rectangle's corners, and runs evenly between them. So it follows a
// slanted face closely, and tells the two sides of a thin wall apart.
import ./solids { Curve, Solid, Wall }
import ./spans { Depth, Face, horizon }
import ./surfaces { Ramp }

// A number at each corner.
pub type Sheet = [F64; 4]

// The corners in view space. The first and the last are opposite.
pub data Patch { xs: Sheet, ys: Sheet }

inline fn sheet(at: fn(Int) -> F64) -> Sheet {
  var all = [0.0; 4]
  for k in 0..4 { all[k] = at(k) }
  all
}

spec fn precedes(a: Sheet, b: Sheet) -> Bool {
  a[0] < b[0] and a[1] < b[1] and a[2] < b[2] and a[3] < b[3]
}

pub inline fn is_before(a: Sheet, b: Sheet) -> Bool {
  claim result == precedes(a, b)

  var bits: u64 = 0
  for k in 0..4 {
    bits |= if a[k] < b[k] { u64(1) << k } else { 0 }
  }

  bits == 15
}

pub inline fn is_mostly_before(a: Sheet, b: Sheet) -> Bool { a[0] + a[3] < b[0] + b[3] }

inline fn lesser(a: F64, b: F64) -> F64 {
  if a < b { a } else { b }
}

inline fn greater(a: F64, b: F64) -> F64 {
  if a > b { a } else { b }
}

pub inline fn nearest(a: Sheet, b: Sheet) -> Sheet { sheet(k => lesser(a[k], b[k])) }

pub inline fn furthest(a: Sheet, b: Sheet) -> Sheet { sheet(k => greater(a[k], b[k])) }

inline fn least(a: Sheet) -> F64 {
  claim if has_numbers(a) {
    every k in 0..4 { result <= a[k] }
  }

  lesser(lesser(a[0], a[1]), lesser(a[2], a[3]))
}

inline fn most(a: Sheet) -> F64 {
  claim if has_numbers(a) {
    every k in 0..4 { result >= a[k] }
  }

  greater(greater(a[0], a[1]), greater(a[2], a[3]))
}

// One end of a solid. On every line, its depth in whole ticks is between `low` and `high`. Unless
// `face` is `several`, it's exactly that face's depth.
pub data End { low: Sheet, high: Sheet, face: Face }

pub const several: Face = u32.max_value()

// Whether it's sure to be at or before the other on every line.
pub inline fn End.is_by(self, other: End) -> Bool {
  claim every spot: Spot {
    not (result and spot.is_short_of(self) and spot.is_past(other))
  }

  is_before(@high, other.low) | ((@face == other.face) & (@face != several))
}

pub data Bounds { near: End, far: End }

// For claims, a depth on any one line in the rectangle. It lists some sheets that the line has
// crossed by that depth, some that are still a tick or more ahead, and all the faces that it has
// crossed. Sheets run evenly between their corners, so every real point meets the condition.
pub spec data Spot { depth: Depth, crossed: List<Sheet>, ahead: List<Sheet>, faces: List<Face> }
  where -horizon <= depth < horizon

pub spec fn Spot.is_possible(self) -> Bool {
  (every a in @crossed { is_somewhere_by(a, @depth) })
    and (every b in @ahead { is_somewhere_from(b, Depth(@depth + 1)) })
    and every a in @crossed {
      every b in @ahead { not precedes(b, a) }
    }
}

spec fn has_numbers(a: Sheet) -> Bool {
  every k in 0..4 { not a[k].is_nan() }
}

spec fn is_somewhere_by(a: Sheet, depth: Depth) -> Bool {
  has_numbers(a) and any k in 0..4 { a[k] <= F64(depth) }
}

spec fn is_somewhere_from(a: Sheet, depth: Depth) -> Bool {
  has_numbers(a) and any k in 0..4 { a[k] >= F64(depth) }
}

// Whether an end's bounds allow it to be at or in front of the spot.
pub spec fn Spot.is_past(self, end: End) -> Bool {
  @is_possible()
    and (any a in @crossed { identical(a, end.low) })
    and (end.face == several or @faces.has(end.face))
}

// Whether they allow it to be behind the spot.
pub spec fn Spot.is_short_of(self, end: End) -> Bool {
  @is_possible()
    and (any b in @ahead { identical(b, end.high) })
    and (end.face == several or not @faces.has(end.face))
}

pub spec fn Bounds.may_hold(self, spot: Spot) -> Bool {
  spot.is_past(@near) and spot.is_short_of(@far)
}

pub spec fn Bounds.may_miss(self, spot: Spot) -> Bool {
  spot.is_short_of(@near) or spot.is_past(@far)
}

pub inline fn End.first_tick(self) -> Depth {
  claim every spot: Spot {
    if spot.is_past(self) { result <= spot.depth }
  }

  Depth(least(@low).to_int_clamped(-horizon, horizon))
}

pub inline fn End.last_tick(self) -> Depth {
  claim every spot: Spot {
    if spot.is_short_of(self) { spot.depth < result }
  }

  Depth(most(@high).to_int_clamped(-horizon, horizon))
}

const beyond = 1e30

inline fn level(low: F64, high: F64) -> End {
  End { low: [low; 4], high: [high; 4], face: several }
}

// For a shape that may be anywhere between two depths, and may miss any line.
pub inline fn between(near: Depth, far: Depth) -> Bounds {
  Bounds { near: level(F64(near), beyond), far: level(-beyond, F64(far)) }
}

// Returns none if every line misses the solid.
pub inline fn of_solid(solid: Solid, patch: Patch) -> Bounds? {
  var near = level(-beyond, -beyond), far = level(beyond, beyond)
  if solid.curve is some(curve) {
    both = try of_curve(curve, patch)
    (near, far) = (both.near, both.far)
  }

  for wall in solid.entries {
    end = of_wall(wall, patch)
    if near.is_by(end) {
      near = end
    } else if not end.is_by(near) {
      if is_before(far.high, end.low) { return none }
      low = if is_mostly_before(near.low, end.low) { end.low } else { near.low }
      near = End { low, high: furthest(near.high, end.high), face: several }
    }
  }

  for wall in solid.exits {
    end = of_wall(wall, patch)
    if end.is_by(far) {
      far = end
    } else if not far.is_by(end) {
      high = if is_mostly_before(end.high, far.high) { end.high } else { far.high }
      far = End { low: nearest(far.low, end.low), high, face: several }
    }
  }

  if is_before(far.high, near.low) { none } else { Bounds { near, far } }
}

inline fn Patch.of(self, ramp: Ramp) -> Sheet { sheet(k => ramp.at(@xs[k], @ys[k])) }

// Covers rounding to a tick, and the floats' own rounding, which is large on a face seen edge-on.
inline fn Patch.margin(self, ramp: Ramp) -> Sheet {
  sheet(
    k => 0.6 + 1e-14 * ((ramp.per_x * @xs[k]).abs() + (ramp.per_y * @ys[k]).abs() + ramp.base.abs())
  )
}

inline fn of_wall(wall: Wall, patch: Patch) -> End {
  (depth, margin) = (patch.of(wall.depth), patch.margin(wall.depth))
  End {
    low: sheet(k => depth[k] - margin[k]),
    high: sheet(k => depth[k] + margin[k]),
    face: wall.face,
  }
}

// A round surface bulges. So it's outside the sheet through its corners, and inside the plane that
// touches it in the middle of the patch.
inline fn of_curve(curve: Curve, patch: Patch) -> Bounds? {
  round = curve.round
  (across, along) = (patch.of(round.across), patch.of(round.along))

  // The radius squared, with room for rounding either way.
  (inner, outer) = (round.radius * (round.radius - 1e-4), round.radius * (round.radius + 1e-4))
  clearance = sheet(k => inner - across[k] * across[k] - along[k] * along[k])
  var short = [0.0; 4], long = [0.0; 4]
  if is_before([0.0; 4], clearance) {
    (u, v) = ((across[0] + across[3]) / 2.0, (along[0] + along[3]) / 2.0)
    scale = round.stretch / (outer - u * u - v * v).sqrt()
    short = sheet(k => round.stretch * clearance[k].sqrt())
    long = sheet(k => scale * (outer - u * across[k] - v * along[k]))
  } else {
    (u, v) = (least_size(across), least_size(along))
    widest = outer - u * u - v * v
    if widest <= 0.0 { return none }
    long = [round.stretch * widest.sqrt(); 4]
  }

  (middle, margin) = (patch.of(round.middle), patch.margin(round.middle))
  (low, high) = (sheet(k => middle[k] - margin[k]), sheet(k => middle[k] + margin[k]))
  Bounds {
    near: End {
      low: sheet(k => low[k] - long[k]),
      high: sheet(k => high[k] - short[k]),
      face: curve.face,
    },
    far: End {
      low: sheet(k => low[k] + short[k]),
      high: sheet(k => high[k] + long[k]),
      face: curve.face + 1,
    },
  }
}

inline fn least_size(values: Sheet) -> F64 { greater(greater(least(values), -most(values)), 0.0) }
