// The nodes that water moves between. Where they are depends only on the parts and the stoppers.
//
// A ball of 0.25 mm always holds the node that's nearest its center. As it rolls on, it holds both
// that node and the next nearest, so the step between them is clear.
import vectors { vec3 }
import ./barriers { Barriers }
import ./cuboids { Cuboid }
import ./forms { Leg }
import ./remains
import ./scene { Part, Shape, Triple, Vector, triple, vector }

// In micrometres. A cube whose side is the pitch is 243 across its corners.
pub const finest_ball = 250
const finest_pitch = 140

// They're that small for an assembly of up to this size, and grow with a larger one.
const usual_size = 400_000

// Further than this outside the parts' box, the stoppers' size counts too.
const surroundings = 200_000.0

// Nodes are this far off whole micrometres. Otherwise the round numbers in a scene would put some
// steps exactly along the seam between two holes, where they'd be blocked.
pub const nudge: Vector = vec3(0.318_309_886, 0.414_213_562, 0.367_879_441)

// A node's numbers along x, y and z.
pub type Node = Triple

// The nodes along one axis. Those from 0 to `count` are `fine` apart, and the rest `coarse`.
pub data Ruler { origin: Int, count: Size, fine: Pitch, coarse: Pitch }

pub type Pitch = Int where it > 0

pub spec fn Ruler.place(self, number: Int) -> Int {
  if number < 0 { return @origin + number * @coarse }
  @origin + min(number, @count) * @fine + max(number - @count, 0) * @coarse
}

pub fn Ruler.position(self, number: Int) -> Int {
  claim result == @place(number)

  inner = number.clamp(0, @count)
  @origin + inner * @fine + (number - inner) * @coarse
}

// The last node that isn't beyond a position.
pub fn Ruler.below(self, position: Int) -> Int {
  claim @place(result) <= position < @place(result + 1)

  (along, inner_length) = (position - @origin, @count * @fine)
  if along < 0 {
    along.floor_div(@coarse)
  } else if along < inner_length {
    along / @fine
  } else {
    @count + (along - inner_length) / @coarse
  }
}

// The ball is `fine_ball` micrometres across where nodes are `fine` apart, and else `coarse_ball`.
pub data Lattice { rulers: [Ruler; 3], fine_ball: Int, coarse_ball: Int }

pub fn Lattice.new(parts: [Part], barriers: Barriers) -> Lattice {
  metal = metal_bounds(parts) else cuboids.between(Vector.zero(), Vector.zero())
  inner = metal.grown(surroundings)
  var measured = if metal.size() <= F64(usual_size) {
    metal
  } else {
    found_metal(barriers, parts.size, metal)
  }

  fine_ball = ball_for(measured)
  for barrier in barriers.list {
    if barrier.body >= parts.size { measured = measured.joined(barrier.bounds) }
  }

  coarse_ball = ball_for(measured)
  (fine, coarse) = (pitch_for(fine_ball), pitch_for(coarse_ball))
  var rulers = [Ruler { origin: 0, count: 0, fine, coarse }; 3]
  for axis, edit ruler in rulers {
    ruler.origin = floor(inner.low.component(axis))
    ruler.count = (floor(inner.high.component(axis)) - ruler.origin).ceil_div(fine)
  }

  Lattice { rulers, fine_ball, coarse_ball }
}

// The size is rounded, so that the margins in measuring it don't grow the ball.
fn ball_for(bounds: Cuboid) -> Int {
  (finest_ball * floor(max(bounds.size(), F64(usual_size)) + 0.5)).ceil_div(usual_size)
}

fn pitch_for(ball: Int) -> Pitch {
  // The ball holds a cube of this side, and so it holds a node.
  claim 3 * result * result < ball * ball

  ball * finest_pitch / finest_ball
}

fn floor(length: F64) -> Int { length.floor().to_int() else panic("a length is finite") }

// It holds all the metal, but can be far too large where several holes trim a shape together.
fn metal_bounds(parts: [Part]) -> Cuboid? {
  [x, y, z] = scene.axes
  cuboids.of_extents(
    try remains.extent(parts, vector(x)),
    try remains.extent(parts, vector(y)),
    try remains.extent(parts, vector(z)),
  )
}

// The box around the metal that some lines meet. It can only be too small, which just costs time.
fn found_metal(barriers: Barriers, part_count: Int, limit: Cuboid) -> Cuboid {
  var found = cuboids.nothing
  for own in barriers.bodies()[..part_count] {
    for at in own {
      searched = barriers.list[at].bounds.common(limit)
      if barriers.list[at].is_hole or found.holds(searched) { continue }
      near = own.filter(other => barriers.list[other].bounds.meets(searched))
      for leg in legs_through(searched) + legs_between_tips(barriers.list[at].shape) {
        for blockage in barriers.blockages(near, leg) {
          found =
            found.joined(cuboids.between(leg.point_at(blockage.near), leg.point_at(blockage.far)))
        }
      }
    }
  }

  found
}

fn legs_through(bounds: Cuboid) -> List<Leg> {
  shares = [0.03, 0.27, 0.5, 0.73, 0.97]
  var legs = List<Leg>()
  for u in shares {
    for v in shares {
      for axis, start in [vec3(0.0, u, v), vec3(u, 0.0, v), vec3(u, v, 0.0)] {
        end = start + vector(scene.axes[axis])
        legs.push(Leg { start: bounds.point_at(start) + nudge, end: bounds.point_at(end) + nudge })
      }
    }
  }

  legs
}

// Each direction is tilted a little, so that a tube's tips are on its rims, and not in its bore.
fn legs_between_tips(shape: Shape) -> List<Leg> {
  scene.axes.map(axis => {
    direction = vector(axis) + nudge.scale(1e-6)
    Leg {
      start: remains.furthest(shape, direction.scale(-1.0)) + nudge,
      end: remains.furthest(shape, direction) + nudge,
    }
  })
}

pub fn Lattice.ball_at(self, point: Vector) -> Int {
  node = @below(point)
  is_fine = every axis in 0..3 { 0 <= node[axis] < @rulers[axis].count }
  if is_fine { @fine_ball } else { @coarse_ball }
}

pub fn Lattice.position(self, node: Node) -> Vector {
  vector(triple(axis => @rulers[axis].position(node[axis]))) + nudge
}

pub fn Lattice.leg(self, start: Node, end: Node) -> Leg {
  Leg { start: @position(start), end: @position(end) }
}

// The lowest of the eight nodes around a point.
pub fn Lattice.below(self, point: Vector) -> Node {
  triple(axis => @rulers[axis].below(floor((point - nudge).component(axis))))
}

pub fn Lattice.nearest(self, point: Vector) -> Node {
  low = @below(point)
  middle = @position(low).mix(@position(triple(axis => low[axis] + 1)), 0.5)
  triple(axis => low[axis] + Int(point.component(axis) > middle.component(axis)))
}
