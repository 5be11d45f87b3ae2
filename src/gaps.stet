// Guesses the direction across the gap between two shapes. It's only a guess, in floats, so
// contact.stet checks it in whole numbers.
import ./scene { Shape, Triple, Vector, max_length, offset, rounded, vector }

const rounds = 16

// Goes back and forth between the shapes' spines, each time to the nearest point. The result is
// zero if they meet.
pub fn direction(a: Shape, b: Shape) -> Triple {
  var ours = nearest_on_spine(a, crossing(a, b) else Vector.zero())
  var theirs = nearest_on_spine(b, ours)
  for _ in 0..rounds {
    next = nearest_on_spine(a, theirs)
    if (next - ours).length_squared() < 1e-9 { break }
    (ours, theirs) = (next, nearest_on_spine(b, next))
  }

  rounded((theirs - ours).normalize_or_zero().scale(F64(max_length)))
}

// Where one cylinder's axis passes nearest to another's. Going back and forth would only creep
// there, if they're nearly parallel.
fn crossing(a: Shape, b: Shape) -> Vector? {
  :cylinder(start, end, _) = a else return none
  :cylinder(other_start, other_end, _) = b else return none
  (axis, other_axis) = (vector(offset(start, end)), vector(offset(other_start, other_end)))
  normal = axis.cross(other_axis)
  if normal.length_squared() == 0.0 { return none }
  share = vector(offset(start, other_start)).cross(other_axis).dot(normal) / normal.length_squared()
  vector(start) + axis.scale(share)
}

// A spine is a sphere's center, a cylinder's axis, or all of a block.
fn nearest_on_spine(shape: Shape, point: Vector) -> Vector {
  match shape {
    :block(low, high) => point.max(vector(low)).min(vector(high))
    :sphere(center, _) => vector(center)
    :cylinder(start, end, _) => {
      axis = vector(offset(start, end))
      share = (point - vector(start)).dot(axis) / axis.length_squared()
      vector(start) + axis.scale(share.clamp(0.0, 1.0))
    }
  }
}
