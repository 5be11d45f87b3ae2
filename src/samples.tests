// Parts, scenes and views for tests. The random ones are on a coarse grid, so that faces often
// coincide, parts often touch, and the wedge and the view often run exactly along a face.
import random { Rng }
import vectors { vec3 }
import ./camera { Viewpoint }
import ./cuboids { Cuboid }
import ./reference/spans as reference
import ./spans { Face, SpanRow }
import ./scene {
  Axis, Material, Part, Point, Scene, Shape, Step, Triple, Vector, Weave, Wedge, max_length, triple,
}

fn point(edit rng: Rng) -> Point {
  [1000 * (rng.below(7) - 3), 1000 * (rng.below(7) - 3), 1000 * (rng.below(7) - 3)]
}

pub fn point_in(bounds: Cuboid, edit rng: Rng) -> Vector {
  bounds.point_at(vec3(rng.float(), rng.float(), rng.float()))
}

pub fn shape(edit rng: Rng) -> Shape {
  start = point(edit rng)
  diameter = 2000 * (1 + rng.below(3))
  var end = start
  match rng.below(4) {
    0 => return :sphere(start, diameter)
    1 => {
      for axis in 0..3 { end[axis] += 1000 * (1 + rng.below(5)) }
      return :block(start, end)
    }
    2 => end[rng.below(3)] -= 1000 * (1 + rng.below(6))
    else => while end == start { end = point(edit rng) }
  }

  :cylinder(start, end, diameter)
}

// A part that's one shape, less its holes.
pub fn drilled(added: Shape, holes: [Shape], material: Material = :brass) -> Part {
  var steps: List<Step> = [Step { operation: :add, shape: added }]
  for hole in holes { steps.push(Step { operation: :subtract, shape: hole }) }
  Part { name: "a", material, steps }
}

fn part(edit rng: Rng, number: Int) -> Part {
  var steps: List<Step> = [Step { operation: :add, shape: shape(edit rng) }]
  for _ in 0..rng.below(5) {
    steps.push(Step {
      operation: if rng.chance(0.4) { :add } else { :subtract },
      shape: shape(edit rng),
    })
  }

  Part { name: "p{number}", material: Material.all[number % Material.all.size], steps }
}

pub fn scene(edit rng: Rng) -> Scene {
  parts = List.filled_by(1 + rng.below(4), number => part(edit rng, number))
  step = if rng.chance(0.7) { 90_000 } else { 15_000 }
  wedge = Wedge {
    axis: Axis.all[rng.below(3)],
    through: point(edit rng),
    start: step * rng.below(360_000 / step) - 180_000,
    opening: step * (1 + rng.below(180_000 / step)),
  }

  Scene { parts, wedge: if rng.chance(0.9) { wedge } else { none } }
}

// What any number of hatch lines might name.
pub fn weaves(edit rng: Rng) -> Map<Material, Weave> {
  var named = Map<Material, Weave>()
  for _ in 0..rng.below(20) { named[Material.all[rng.below(6)]] = Weave.all[rng.below(6)] }
  named
}

// Most added shapes are drilled out of the parts before them, so they fit, or miss by a micrometre.
pub fn assembly(edit rng: Rng) -> Scene { fitted(scene(edit rng), edit rng) }

fn fitted(take built: Scene, edit rng: Rng) -> Scene {
  for later in 1..built.parts.size {
    for step in built.parts[later].steps.filter(step => step.operation is :add) {
      for edit earlier in built.parts[..later] {
        if rng.chance(0.1) { continue }
        hole = if rng.chance(0.2) { nudged(step.shape, edit rng) } else { step.shape }
        earlier.steps.push(Step { operation: :subtract, shape: hole })
      }
    }
  }

  if rng.chance(0.5) { built.parts.reverse() }
  built
}

// So many shapes that the limits on how many are compared come into play.
pub fn crowd(edit rng: Rng) -> Scene {
  var built = scene(edit rng)
  if rng.chance(0.3) {
    for number in 4..24 { built.parts.push(part(edit rng, number)) }
    return built
  }

  add_chance = [0.0, 0.1, 0.7][rng.below(3)]
  for _ in 0..[40, 300][rng.below(2)] {
    var center = point(edit rng)
    center[rng.below(3)] += 250 * rng.below(4)
    built.parts[0].steps.push(Step {
      operation: if rng.chance(add_chance) { :add } else { :subtract },
      shape: :sphere(center, 500 * (1 + rng.below(4))),
    })
  }

  built
}

// A scene or an assembly that's from micrometres to metres across, anywhere that a file could put
// it. A fit still misses by just a micrometre.
pub fn far_flung(edit rng: Rng) -> Scene {
  var built = scene(edit rng)
  pitch = [2, 3, 37, 1000, 31_623, 1_111_111][rng.below(6)]
  room = max_length - 9 * pitch
  origin = triple(_ => [-room, room, rng.below(2 * room + 1) - room][rng.below(3)])
  grid = Grid { origin, pitch, play: if rng.chance(0.7) { 1 } else { min(pitch - 1, 5) } }
  for edit each in built.parts {
    for edit step in each.steps { step.shape = grid.shape(step.shape, edit rng) }
    if rng.chance(0.3) {
      hole = vast_shape(grid.point(point(edit rng), edit rng), 2 * pitch, edit rng)
      each.steps.push(Step { operation: :subtract, shape: hole })
    }
  }

  if edit built.wedge is some(wedge) { wedge.through = grid.point(wedge.through, edit rng) }
  if rng.chance(0.3) { built } else { fitted(built, edit rng) }
}

// Where the millimetre grid is moved to. Each point strays from it by less than `play`, which
// leaves axes that are all but parallel, and faces that all but coincide.
data Grid { origin: Triple, pitch: Int, play: Int }

fn Grid.point(self, original: Point, edit rng: Rng) -> Point {
  triple(axis => @origin[axis] + original[axis] / 1000 * @pitch + rng.below(@play))
}

fn Grid.shape(self, original: Shape, edit rng: Rng) -> Shape {
  match original {
    :block(low, high) => :block(@point(low, edit rng), @point(high, edit rng))
    :cylinder(start, end, diameter) =>
      :cylinder(@point(start, edit rng), @point(end, edit rng), diameter / 1000 * @pitch)
    :sphere(center, diameter) => :sphere(@point(center, edit rng), diameter / 1000 * @pitch)
  }
}

// A shape that's metres long, and whose surface passes through `spot`.
fn vast_shape(spot: Point, drill: Int, edit rng: Rng) -> Shape {
  inward = triple(axis => if spot[axis] > 0 { -1_000_000 } else { 1_000_000 })
  center: Point = [spot[0] + 3 * inward[0], spot[1] + 4 * inward[1], spot[2]]
  beyond: Point = [center[0], center[1], center[2] + 9 * inward[2]]
  match rng.below(4) {
    0 => :sphere(center, max_length)
    1 => :cylinder(center, beyond, max_length)
    2 => :cylinder(beyond, spot, max_length)
    else => :cylinder(beyond, spot, drill)
  }
}

// From 1 to `most`, and as often small as large.
fn any_size(most: Int, edit rng: Rng) -> Int { F64(most).pow(rng.float()).to_int_clamped(1, most) }

// One shape of any size, less one block, which may be flush with it, leave a sliver or take it all.
pub fn trimmed(edit rng: Rng) -> Scene {
  size = 2 + any_size(2_000_000, edit rng)
  start: Point = triple(_ => [0, 5_000_000, -rng.below(5_000_000)][rng.below(3)])
  var end = start
  for axis in 0..3 { end[axis] += 1 + rng.below(size) }
  diameter = 2 * (1 + rng.below(size))
  added: Shape = match rng.below(4) {
    0 => :block(start, end)
    1 => :sphere(start, diameter)
    2 => :cylinder(start, end, diameter)
    else => {
      axis = rng.below(3)
      :cylinder(
        start,
        triple(k => if k == axis { end[k] } else { start[k] + rng.below(2) }),
        diameter,
      )
    }
  }

  // Usually it's at just one of the six ends that something is left.
  var low = start, high = end, is_left = List.filled_by(6, _ => rng.chance(0.1))
  is_left[rng.below(6)] = rng.chance(0.9)
  for axis in 0..3 {
    extent = added.extent(scene.vector(triple(k => Int(k == axis))))
    first = extent.low.floor().to_int_clamped(-max_length, max_length)
    last = extent.high.ceil().to_int_clamped(-max_length, max_length)
    low[axis] = min(first + left_over(is_left[axis], last - first, edit rng), last - 1)
    high[axis] = max(last - left_over(is_left[axis + 3], last - first, edit rng), low[axis] + 1)
  }

  Scene { parts: [drilled(added, [:block(low, high)])], wedge: none }
}

// How much of a shape's length a block leaves at one end.
fn left_over(is_left: Bool, length: Int, edit rng: Rng) -> Int {
  choices = if is_left { [any_size(length, edit rng), rng.below(length)] } else { [0, -1000] }
  choices[rng.below(2)]
}

fn nudged(original: Shape, edit rng: Rng) -> Shape {
  match original {
    :block(low, high) => :block(beside(low, edit rng), high)
    :cylinder(start, end, diameter) =>
      :cylinder(beside(start, edit rng), end, diameter - rng.below(2))
    :sphere(center, diameter) => :sphere(beside(center, edit rng), diameter - rng.below(2))
  }
}

fn beside(original: Point, edit rng: Rng) -> Point {
  var moved = original
  moved[rng.below(3)] += rng.below(3) - 1
  moved
}

// From here, x is to the right and z is up.
pub const front = Viewpoint { azimuth: -90.0, elevation: 0.0 }

pub fn viewpoint(edit rng: Rng) -> Viewpoint {
  if rng.chance(0.5) {
    Viewpoint { azimuth: F64(45 * rng.below(8)), elevation: F64(45 * (rng.below(5) - 2)) }
  } else {
    Viewpoint { azimuth: 360.0 * rng.float(), elevation: 180.0 * rng.float() - 90.0 }
  }
}

// Often just off a square view, so that faces are seen all but edge-on.
pub fn grazing_viewpoint(edit rng: Rng) -> Viewpoint {
  Viewpoint { azimuth, elevation } = viewpoint(edit rng)
  angles = [0.0, 0.0, 1e-11, 1e-10, 1e-7, 1e-3]
  (turn, tilt) = (angles[rng.below(6)], angles[rng.below(6)])
  Viewpoint { azimuth: azimuth - turn, elevation: elevation - tilt.copysign(elevation) }
}

// There are few depths, so that spans often touch or tie.
pub fn span_row(edit rng: Rng, face: Face) -> SpanRow {
  var row = SpanRow { ..spans.empty, face: [face; spans.lanes] }
  for lane in 0..spans.lanes {
    if rng.chance(0.2) { continue }
    row.near[lane] = i32(rng.below(16) - 8)
    row.far[lane] = row.near[lane] + i32(1 + rng.below(1 + lane))
  }

  row
}

pub fn in_lane(row: SpanRow, lane: Int) -> reference.Span {
  reference.Span { near: row.near[lane], far: row.far[lane], face: row.face[lane] }
}
