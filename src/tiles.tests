import random
import ./camera { Viewpoint }
import ./samples
import ./scene_file

test "a shape is in the tile of every pixel that it covers" (seed: u64) {
  var rng = random.new(seed), table = Surfaces()
  camera = Camera(samples.scene(edit rng), samples.viewpoint(edit rng), 96, 70)
  shape = samples.shape(edit rng)
  solid = Solid.of_shape(shape, camera, edit table)
  footprint = Footprint(shape, camera)
  for row in 0..70 {
    for tile, shapes in sort_band([footprint], row - row % tile_height, 96) {
      var xs = [0.0; spans.lanes]
      for k in 0..spans.lanes {
        xs[k] = camera.view_x((tile * tile_width + k - 1).clamp(0, 95))
      }

      crossings = solid.cross(xs, camera.view_y(row), false)
      is_covered = any k in 0..spans.lanes { crossings.near[k] < crossings.far[k] }
      expect not is_covered or (shapes == [0] and footprint.rows.start <= row < footprint.rows.end)
    }
  }
}

test "a slanted rod is only in the tiles along it" {
  rod = scene_file.parse("part a brass\nadd cylinder 0,0,0 100,0,100 diameter 1")
  camera = Camera(rod, Viewpoint { azimuth: -90.0, elevation: 0.0 }, 320, 320)
  tiles = sort_band([Footprint(rod.parts[0].steps[0].shape, camera)], 160, 320)
  expect tiles.count(shapes => not shapes.is_empty()) == 2
}
