// Finds which ways a part's thin cut walls run in the picture.
//
// A face of the wedge cuts a block, or a cylinder that lies along it, in four straight edges. A
// wall is between two edges that face each other. Each shape is cut by itself, so a wall may be
// found where another shape has filled it out or taken it away.
import vectors
import ./camera { Camera }
import ./scene { Part, Point, Shape, Vector, Wedge, half_turn, vector }

// Across and down the picture. It has a length of 1.
pub type Heading = vectors.Vec2<F64>

// Edges count as parallel within 8 degrees, whose cosine this is.
const parallel = 0.99

// `thickest` is in pixels.
pub fn headings(part: Part, wedge: Wedge, camera: Camera, thickest: F64) -> List<Heading> {
  var found = List<Heading>()
  for face in [
    WedgeFace(wedge, wedge.start, 1),
    WedgeFace(wedge, wedge.start + wedge.opening, -1),
  ] {
    facing = -face.normal.dot(camera.forward)
    if facing <= 0.0 { continue }
    edges = face.edges(part).filter(edge => edge.length > camera.pitch)
    for edge in edges {
      seen = camera.to_view(edge.along).xy()
      heading = seen.normalize_or_zero()
      if not face.reaches(edge) or found.any(other => other.cross(heading).abs() < 1e-6) {
        continue
      }

      // A wall of this thickness is a pixel thick in the picture.
      pixel = camera.pitch * seen.length() / facing
      if edges.any(other => edge.wall_to(other) is some(wall) and pixel < wall < thickest * pixel) {
        found.push(heading)
      }
    }
  }

  found
}

// `spoke` leads away from the wedge's edge, and `normal` into the wedge.
data WedgeFace { through: Vector, spoke: Vector, normal: Vector }

fn WedgeFace.new(wedge: Wedge, angle: Int, turn: Int) -> WedgeFace {
  WedgeFace {
    through: vector(wedge.through),
    spoke: wedge.spoke(angle),
    normal: wedge.spoke(angle + turn * half_turn / 2),
  }
}

// Both directions have a length of 1, and `inward` leads into the metal.
data Edge { start: Vector, along: Vector, length: F64, inward: Vector }

fn Edge.end(self) -> Vector { @start + @along.scale(@length) }

// The thickness of the wall between two edges, at its middle. It's negative if they have a gap.
fn Edge.wall_to(self, other: Edge) -> F64? {
  if @inward.dot(other.inward) > -parallel { return none }
  (a, b) = ((other.start - @start).dot(@along), (other.end() - @start).dot(@along))
  (first, last) = (max(min(a, b), 0.0), min(max(a, b), @length))
  if first >= last { return none }
  opposite = other.start.mix(other.end(), ((first + last) / 2.0 - a) / (b - a))
  (opposite - @start).dot(@inward)
}

// A face is only half of its plane.
fn WedgeFace.reaches(self, edge: Edge) -> Bool {
  [edge.start, edge.end()].any(end => (end - @through).dot(@spoke) > 0.0)
}

fn WedgeFace.edges(self, part: Part) -> List<Edge> {
  var all = List<Edge>()
  for step in part.steps {
    corners = @corners(step.shape) else continue
    for at, start in corners {
      side = corners[(at + 1) % 4] - start
      along = side.normalize_or_zero()
      inward = @normal.cross(along).scale(if step.operation is :add { 1.0 } else { -1.0 })
      all.push(Edge { start, along, length: side.length(), inward })
    }
  }

  all
}

// Where the plane cuts a shape. They go anticlockwise, as seen from inside the wedge.
fn WedgeFace.corners(self, shape: Shape) -> [Vector; 4]? {
  match shape {
    :block(low, high) => @block_corners(low, high)
    :cylinder(start, end, diameter) => {
      (near, near_half) = try @chord(start, diameter)
      (far, far_half) = try @chord(end, diameter)
      left = @normal.cross(far - near).normalize_or_zero()
      (a, b) = (left.scale(near_half), left.scale(far_half))
      [near - a, far - b, far + b, near + a]
    }
    :sphere(_, _) => none
  }
}

// The middle of the line in which the plane cuts a cylinder's end, and half of its length.
fn WedgeFace.chord(self, center: Point, diameter: Int) -> (Vector, F64)? {
  height = (vector(center) - @through).dot(@normal)
  square = F64(diameter * diameter) / 4.0 - height * height
  if square <= 0.0 { return none }
  (vector(center) - @normal.scale(height), square.sqrt())
}

fn WedgeFace.block_corners(self, low: Point, high: Point) -> [Vector; 4]? {
  (block, level) = (Shape.block(low, high), @through.dot(@normal))
  heights = block.extent(@normal)
  if not (heights.low < level < heights.high) { return none }
  var near = -F64.infinity(), far = F64.infinity()
  for axis in 0..3 {
    pace = @spoke.component(axis)
    if pace == 0.0 { continue }
    a = (vector(low) - @through).component(axis) / pace
    b = (vector(high) - @through).component(axis) / pace
    (near, far) = (max(near, min(a, b)), min(far, max(a, b)))
  }

  left = @normal.cross(@spoke)
  (sides, origin) = (block.extent(left), @normal.scale(level) + @spoke.scale(@through.dot(@spoke)))
  (inner, outer) = (origin + @spoke.scale(near), origin + @spoke.scale(far))
  (first, second) = (left.scale(sides.low), left.scale(sides.high))
  [inner + first, outer + first, outer + second, inner + second]
}
