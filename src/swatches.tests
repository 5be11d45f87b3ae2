// Measures hatching from its pixels alone: which ways its lines run, and how often they cross a
// wall.
import ./scene { Vector }

pub const side = 110

// In degrees above level, from 0 up to 180.
pub fn directions(is_inked: fn(Int, Int) -> Bool) -> List<F64> {
  ink = List.filled_by(side * side, at => is_inked(at % side, at / side))
  var found = List<F64>()
  for up in 0..=4 {
    for across in -4..=4 {
      if across.gcd(up) != 1 or (up, across) == (0, -1) { continue }
      has_line = any start in 44..side - 44 {
        any bottom in side - 24..side {
          every k in 0..12 { ink[(bottom - k * up) * side + start + k * across] }
        }
      }

      if has_line { found.push(F64(up).atan2(F64(across)).to_degrees()) }
    }
  }

  found
}

// Whether one has lines that are at least 25 degrees from all of the other's.
pub fn plainly_differ(a: [F64], b: [F64]) -> Bool {
  not a.is_empty() and not b.is_empty() and (stands_out(a, b) or stands_out(b, a))
}

fn stands_out(ours: [F64], theirs: [F64]) -> Bool {
  ours.any(own => theirs.all(other => 25.0 <= (own - other).abs() <= 155.0))
}

// The longest stretch, in pixels, in which a wall has no pixel that `is_wanted`. Each of its rows
// or columns has `width` of them.
pub fn longest_without(
  heading: Vector,
  width: Int,
  start: F64,
  is_wanted: fn(Int, Int) -> Bool,
) -> F64 {
  is_steep = heading.y.abs() > heading.x.abs()
  slope = if is_steep { heading.x / heading.y } else { heading.y / heading.x }
  var longest = 0, run = 0
  for along in 0..500 {
    first = (start + slope * F64(along)).to_int_clamped(0, 9999)
    is_found = any across in first..first + width {
      if is_steep { is_wanted(across, along) } else { is_wanted(along, across) }
    }

    run = if is_found { 0 } else { run + 1 }
    longest = max(longest, run)
  }

  F64(longest + 1) * slope.hypot(1.0)
}
