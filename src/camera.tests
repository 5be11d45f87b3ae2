import random
import ./edges
import ./samples
import ./scene_file

fn is_near(a: Vector, b: Vector) -> Bool { (a - b).length() < 1e-9 }

test "from the front, x is to the right and z is up" {
  cube = scene_file.parse("part a brass\nadd block 0,0,0 1,1,1")
  camera = Camera(cube, samples.front, 10, 10)
  expect is_near(camera.to_view(vec3(1.0, 2.0, 3.0)), vec3(1.0, -3.0, 2.0))
}

test "the metal fills nine tenths of the picture, however long the drill is" {
  bar = scene_file.parse("""
    part a brass
    add cylinder 10,0,0 100,0,0 diameter 4
    subtract cylinder 50,0,-900 50,0,900 diameter 1
    """)
  camera = Camera(bar, samples.front, 100, 20)
  expect camera.pitch.is_near(1000.0, 1e-9)
  expect (camera.point_at(5, 10, 70.0) - vec3(10_500.0, 7.0, -500.0)).length() < 5.0
}

test "the default view looks into the wedge" (wedge: Wedge) {
  cube = scene_file.parse("part a brass\nadd block 0,0,0 1,1,1")
  eye = Camera(cube, default_viewpoint(wedge), 10, 10).forward.scale(-1.0)
  quarter = scene.half_turn / 2
  expect eye.dot(wedge.spoke(wedge.start + quarter)) > -1e-9
  expect eye.dot(wedge.spoke(wedge.start + wedge.opening - quarter)) > -1e-9
}

fn without_holes(scene: Scene) -> Scene {
  parts = scene.parts.map(part => {
    scene.Part { ..part, steps: part.steps.filter(step => step.operation is :add) }
  })

  Scene { ..scene, parts }
}

fn metal_points(scene: Scene, camera: Camera) -> List<Vector> {
  directions = [camera.right, camera.right.scale(-1.0), camera.down, camera.down.scale(-1.0)]
  scene.parts.flat_map(part => edges.points(part, directions))
}

// Where points are across and down the picture, from 0 at one edge to 1 at the other.
fn Camera.shares(self, points: [Vector]) -> [Extent; 2] {
  var xs = Extent { low: F64.infinity(), high: -F64.infinity() }, ys = xs
  for point in points {
    x = ((point.dot(@right) - @left) / @pitch + x_in_pixel) / F64(@width)
    y = ((point.dot(@down) - @top) / @pitch + y_in_pixel) / F64(@height)
    xs = Extent { low: min(xs.low, x), high: max(xs.high, x) }
    ys = Extent { low: min(ys.low, y), high: max(ys.high, y) }
  }

  [xs, ys]
}

fn Camera.share_filled(self, points: [Vector]) -> F64 {
  [xs, ys] = @shares(points)
  max(xs.high - xs.low, ys.high - ys.low)
}

// The frame for a scene from any view and at any size, and the one that it would have with no
// holes.
fn frames(scene: Scene, edit rng: random.Rng) -> (Camera, Camera) {
  viewpoint = samples.grazing_viewpoint(edit rng)
  (width, height) = (1 + rng.below(2000), 1 + rng.below(2000))
  (Camera(scene, viewpoint, width, height), Camera(without_holes(scene), viewpoint, width, height))
}

test "no metal is outside the frame, which holes never make looser" (seed: u64) {
  set_time_limit(120s)
  var rng = random.new(seed)
  scene = match rng.below(3) {
    0 => samples.scene(edit rng)
    1 => samples.far_flung(edit rng)
    else => samples.trimmed(edit rng)
  }

  (camera, whole) = frames(scene, edit rng)
  expect 0.0 < camera.pitch <= whole.pitch
  for shares in camera.shares(metal_points(scene, camera)) {
    expect shares.low > 0.049 and shares.high < 0.951
  }
}

test "what one block leaves of a shape fills the frame, which only moves if it must" (seed: u64) {
  set_time_limit(120s)
  var rng = random.new(seed)
  scene = samples.trimmed(edit rng)
  (camera, whole) = frames(scene, edit rng)
  points = metal_points(scene, camera)
  if camera == whole {
    // The points can fall a hundredth short of the metal's edges.
    expect points.is_empty() or whole.share_filled(points) > 0.79
  } else {
    expect whole.share_filled(points) < 0.8
    expect 0.8 <= camera.share_filled(points) <= 0.9
    for shares in camera.shares(points) { expect (shares.low + shares.high - 1.0).abs() <= 0.1 }
  }
}

// How many micrometres a scene's frame takes in, from the front, if it's square.
fn framed(steps: Str) -> Int {
  scene = scene_file.parse("part a brass\n" + steps.replace("; ", "\n"))
  camera = Camera(scene, samples.front, 100, 100)
  (100.0 * camera.pitch).round().to_int() else panic("a frame is finite")
}

test framed {
  // Exactly 80% stays as it was.
  "add block 0,0,0 90,1,1; subtract block 80,0,0 90,1,1"                                    => 100_000
  "add block 0,0,0 90,1,1; subtract block 79.999,0,0 90,1,1"                                => 94_116
  // A shim counts, and so does metal that's put back, or is in another part.
  "add block 0,0,0 90,1,1; subtract block 17,0,0 89.999,1,1"                                => 100_000
  "add block 0,0,0 90,1,1; subtract block 17,0,0 90,1,1; add block 89,0,0 90,1,1"           => 100_000
  "add block 0,0,0 90,1,1; part b brass; add sphere 1,0,1 diameter 1; subtract block 17,0,0 90,1,1" => 100_000
  // Two holes take it all.
  "add block 0,0,0 90,1,1; subtract block 0,0,0 60,1,1; subtract block 30,0,0 90,1,1"       => 100_000
  // A round hole counts if it's as wide as the shape.
  "add cylinder 0,0,0 90,0,0 diameter 4; subtract cylinder 17,0,0 90,0,0 diameter 4"        => 20_000
  "add cylinder 0,0,0 90,0,0 diameter 4; subtract cylinder 17,0,0 90,0,0 diameter 3.999"    => 100_000
  "add block 0,0,0 17,1,1; add sphere 88,0,0 diameter 4; subtract sphere 88,0,0 diameter 4" => 20_000
  // The slanted rod's rim just meets the block's side, at x = 62.002.
  "add cylinder 30,0,0 60,0,40 diameter 5.005; subtract block 0,-9,-9 62.002,9,99; add block 0,0,0 17,1,1" => 20_000
}
