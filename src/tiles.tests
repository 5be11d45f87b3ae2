import random
import ./samples
import ./scene { Scene }
import ./scene_file

fn band_of(stage: Stage, top: Int) -> Band {
  var band = Band()
  band.fill(stage, top)
  band
}

fn Segment.has(self, column: Int) -> Bool {
  match self {
    :mixed(mixed) => mixed.left <= column < mixed.left + tile_width
    :single(single) => single.left <= column < single.right
  }
}

test "a shape is in the tile of every pixel that it covers" (seed: u64) {
  var rng = random.new(seed), table = Surfaces()
  camera = Camera(samples.scene(edit rng), samples.viewpoint(edit rng), 96, 70)
  shape = samples.shape(edit rng)
  solid = Solid.of_shape(shape, camera, edit table)
  alone = Scene { parts: [samples.drilled(shape, [])], wedge: none }
  bands = [0, band_height].map(top => band_of(Stage(alone, camera), top))
  for row in 0..70 {
    segments = bands[row / band_height].strips[row % band_height / tile_height]
    for left in 0..96 by tile_width {
      var xs = [0.0; spans.lanes]
      for k in 0..spans.lanes { xs[k] = camera.view_x((left + k - 1).clamp(0, 95)) }
      is_covered = not solid.cross(xs, camera.view_y(row), false).is_empty()
      expect not is_covered or segments.any(segment => segment.has(left))
      rows = Stage(alone, camera).items[0].rows
      expect not is_covered or rows.start <= row < rows.end
    }
  }
}

test "a slanted rod is only in the tiles along it" {
  rod = scene_file.parse("part a brass\nadd cylinder 0,0,0 100,0,100 diameter 1")
  camera = Camera(rod, samples.front, 320, 320)
  expect band_of(Stage(rod, camera), 160).strips[0].size == 2
}

// The steps that are kept for a tile in the middle of a view from the front.
fn kept_in_middle(text: Str) -> List<u32> {
  built = scene_file.parse("part a brass\nadd block -5,0,-5 5,9,5\n" + text)
  band = band_of(Stage(built, Camera(built, samples.front, 98, 98)), 0)
  some(:mixed(segment)) =
    band.strips[3].first_where(it => it.has(42)) else panic("the dimple is there")
  band.entries[segment.start..segment.end].map(entry => entry.item)
}

test "a tile does without hidden shapes, unless they may overlap" {
  dimple = "subtract sphere 0,0,0 diameter 1\n"
  cavity = dimple + "subtract sphere 0,5,0 diameter 4\npart b steel\n"
  expect kept_in_middle(cavity + "add sphere 0,5,0 diameter 4") == [0, 1]
  expect kept_in_middle(cavity + "add sphere 0,5,0 diameter 4.001") == [0, 1, 2, 3]
}
