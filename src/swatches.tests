// Finds which ways the lines run in a square of hatching, from its pixels alone.

pub const side = 110

// In degrees above level, from 0 up to 180.
pub fn directions(is_inked: fn(Int, Int) -> Bool) -> List<F64> {
  ink = List.filled_by(side * side, at => is_inked(at % side, at / side))
  var found = List<F64>()
  for up in 0..=4 {
    for across in -4..=4 {
      if across.gcd(up) != 1 or (up, across) == (0, -1) { continue }
      has_line = any start in 44..side - 44 {
        any bottom in side - 24..side {
          every k in 0..12 { ink[(bottom - k * up) * side + start + k * across] }
        }
      }

      if has_line { found.push(F64(up).atan2(F64(across)).to_degrees()) }
    }
  }

  found
}

// Whether one has lines that are at least 25 degrees from all of the other's.
pub fn plainly_differ(a: [F64], b: [F64]) -> Bool {
  not a.is_empty() and not b.is_empty() and (stands_out(a, b) or stands_out(b, a))
}

fn stands_out(ours: [F64], theirs: [F64]) -> Bool {
  ours.any(own => theirs.all(other => 25.0 <= (own - other).abs() <= 155.0))
}
