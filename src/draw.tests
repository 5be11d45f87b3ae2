import random
import ./camera { Viewpoint }
import ./cases
import ./drawn
import ./reference/picture
import ./samples
import ./scene_file

fn check(scene: Scene, camera: Camera) {
  (found, expected) = (drawn.picture(scene, camera), picture.draw(scene, camera))
  expect found.overlaps == expected.overlaps
  expect found.rgb.size == expected.rgb.size
  expect found.rgb.common_prefix(expected.rgb).size == expected.rgb.size
}

// A small piece of a large picture, where tiles are as small beside the shapes as they are in
// print.
fn close_up(scene: Scene, edit rng: random.Rng) -> Camera {
  side = [200, 600, 5000][rng.below(3)]
  piece_of(Camera(scene, samples.viewpoint(edit rng), side, side), edit rng)
}

fn piece_of(whole: Camera, edit rng: random.Rng) -> Camera {
  side = whole.width
  (column, row) = (side / 4 + rng.below(side / 2) - 35, side / 4 + rng.below(side / 2) - 35)
  Camera { ..whole, width: 75, height: 70, left: whole.view_x(column), top: whole.view_y(row) }
}

test "random scenes match the reference, byte for byte, at any small size" (seed: u64) {
  set_time_limit(120s)
  var rng = random.new(seed)
  scene = if rng.chance(0.5) { samples.scene(edit rng) } else { samples.assembly(edit rng) }
  most = if rng.chance(0.3) { 4 } else { 70 }
  check(scene, Camera(scene, samples.viewpoint(edit rng), 1 + rng.below(most), 1 + rng.below(most)))
}

test "random scenes match the reference in close-up" (seed: u64) {
  set_time_limit(120s)
  var rng = random.new(seed)
  scene = if rng.chance(0.5) { samples.scene(edit rng) } else { samples.assembly(edit rng) }
  check(scene, close_up(scene, edit rng))
}

test "hatch lines change just the hatching, as they do in the reference" (seed: u64) {
  set_time_limit(120s)
  var rng = random.new(seed)
  bare = samples.assembly(edit rng)
  scene = Scene { ..bare, weaves: samples.weaves(edit rng) }
  viewpoint = camera.default_viewpoint(scene.wedge)
  whole = Camera(scene, viewpoint, 50, 50)
  expect whole == Camera(bare, viewpoint, 50, 50)
  check(scene, if rng.chance(0.5) { whole } else { close_up(scene, edit rng) })
}

test "tiny, vast and distant scenes match the reference, whole and in close-up" (seed: u64) {
  set_time_limit(120s)
  var rng = random.new(seed)
  scene = samples.far_flung(edit rng)
  side = [50, 50, 200, 600, 8192][rng.below(5)]
  whole = Camera(scene, samples.grazing_viewpoint(edit rng), side, side)
  check(scene, if side == 50 { whole } else { piece_of(whole, edit rng) })
}

test "what a block leaves of a far larger shape matches the reference" (seed: u64) {
  set_time_limit(120s)
  var rng = random.new(seed)
  scene = samples.trimmed(edit rng)
  side = [50, 50, 200, 8192][rng.below(4)]
  whole = Camera(scene, samples.grazing_viewpoint(edit rng), side, side)
  check(scene, if side == 50 { whole } else { piece_of(whole, edit rng) })
}

test "crowded scenes match the reference" (seed: u64) {
  set_time_limit(120s)
  var rng = random.new(seed)
  scene = samples.crowd(edit rng)
  whole = Camera(scene, samples.viewpoint(edit rng), 30, 30)
  check(
    scene,
    if rng.chance(0.5) {
      whole
    } else {
      Camera { ..close_up(scene, edit rng), width: 30, height: 30 }
    },
  )
}

test "the valve matches the reference in close-up" (seed: u64) {
  set_time_limit(120s)
  var rng = random.new(seed)
  scene = scene_file.parse(cases.valve())
  check(scene, close_up(scene, edit rng))
}

test "the whole valve matches the reference" {
  set_time_limit(120s)
  scene = scene_file.parse(cases.valve())
  check(scene, Camera(scene, Viewpoint { azimuth: -36.0, elevation: 24.0 }, 400, 300))
}

test "a chain of holes that's written from the back, and a flush plug, match the reference" {
  var text = "part a brass\nadd block -9,0,-9 9,20,9\n"
  for y in reverse 0..12 { text.add("subtract block -7,{y - 1},-7 -1,{y}.5,7\n") }
  plug = "cylinder 5,0,0 5,20,0 diameter 6\n"
  scene = scene_file.parse("{text}subtract {plug}part b steel\nadd {plug}")
  check(scene, Camera(scene, Viewpoint { azimuth: each(-90.0, -88.0), elevation: 0.0 }, 100, 100))
}
