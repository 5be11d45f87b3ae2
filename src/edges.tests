// Finds how far metal reaches, slowly, by trying many points that are just inside its edges.
import math { pi }
import ./plain
import ./scene { Part, Shape, Vector, vector }

// In micrometres. This keeps the points off the surfaces, where rounding would decide.
const inset = 1e-6

// The points p where normal . p = offset. The normal points out of a hole.
data Plane { normal: Vector, offset: F64 }

// Every point is in the part's metal. If it's one shape less one block, they reach as far as it
// does in each of the directions, to within a hundredth of its size.
pub fn points(part: Part, directions: [Vector]) -> List<Vector> {
  var planes: List<Plane> = [Plane { normal: unit(2), offset: 0.0 }]
  for step in part.steps {
    if step.operation is :subtract and step.shape is :block(low, high) {
      for axis in 0..3 {
        planes.push(Plane { normal: unit(axis), offset: F64(high[axis]) + inset })
        planes.push(Plane { normal: unit(axis).scale(-1.0), offset: inset - F64(low[axis]) })
      }
    }
  }

  added = part.steps.filter(step => step.operation is :add)
  added
    .flat_map(step => planes.flat_map(plane => on_shape(step.shape, plane, directions)))
    .filter(point => plain.part_holds(part, point))
}

fn unit(axis: Int) -> Vector { vector([Int(axis == 0), Int(axis == 1), Int(axis == 2)]) }

fn on_shape(shape: Shape, plane: Plane, directions: [Vector]) -> List<Vector> {
  match shape {
    :block(low, high) => {
      corners = List.filled_by(8, bits => {
        var corner = Vector.zero()
        for axis in 0..3 {
          at = if (bits >> axis) & 1 == 0 {
            F64(low[axis]) + inset
          } else {
            F64(high[axis]) - inset
          }

          corner = corner + unit(axis).scale(at)
        }

        corner
      })

      corners.flat_map(a => corners.flat_map(b => on_line(a, b, plane)))
    }
    :sphere(center, diameter) => {
      radius = F64(diameter) / 2.0 - inset
      height = plane.offset - vector(center).dot(plane.normal)
      middle = vector(center) + plane.normal.scale(height)
      rim = (radius * radius - height * height).sqrt()
      directions.map(direction => vector(center) + direction.scale(radius))
        + spokes(plane.normal, plane.normal).map(spoke => middle + spoke.scale(rim))
    }
    :cylinder(start, end, diameter) => {
      axis = (vector(end) - vector(start)).normalize_or_zero()
      (a, b) = (vector(start) + axis.scale(inset), vector(end) - axis.scale(inset))
      spokes(axis, plane.normal).flat_map(spoke => {
        out = spoke.scale(F64(diameter) / 2.0 - inset)
        on_line(a + out, b + out, plane)
      })
    }
  }
}

// Its ends, and where it crosses the plane.
fn on_line(a: Vector, b: Vector, plane: Plane) -> List<Vector> {
  share = (plane.offset - a.dot(plane.normal)) / (b - a).dot(plane.normal)
  if 0.0 < share < 1.0 { [a, b, a.mix(b, share)] } else { [a, b] }
}

// Directions all around an axis. They crowd toward one side, where a hole may leave just a sliver.
fn spokes(axis: Vector, side: Vector) -> List<Vector> {
  across = axis.cross(side).normalize() else axis.unit_perpendicular() else panic("it's not zero")
  List.filled_by(3000, n => {
    angle = pi * F64(0.994).powi(n / 2) * if n % 2 == 0 { 1.0 } else { -1.0 }
    across.cross(axis).scale(angle.cos()) + across.scale(angle.sin())
  })
}
