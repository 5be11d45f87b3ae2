import random
import ./camera { Camera }
import ./samples
import ./spans { lanes }
import ./surfaces { Surfaces }

fn inside(corners: Sheet, across: Int, down: Int) -> F64 {
  (u, v) = (F64(across) / 15.0, F64(down) / 15.0)
  (corners[0] * (1.0 - u) + corners[1] * u) * (1.0 - v)
    + (corners[2] * (1.0 - u) + corners[3] * u) * v
}

test "every line's span is within the bounds, and on their faces" (seed: u64) {
  var rng = random.new(seed), table = Surfaces()
  camera = Camera(samples.scene(edit rng), samples.viewpoint(edit rng), 9, 9)
  solid = Solid.of_shape(samples.shape(edit rng), camera, edit table)
  for size in [10.0, 300.0, 300.0, 1000.0, 1000.0, 5000.0] {
    check_patch(solid, 8000.0 * rng.float() - 4000.0, 8000.0 * rng.float() - 4000.0, size)
  }
}

test "the bounds hold for tiny, vast and distant shapes, and for the wedge" (seed: u64) {
  set_time_limit(120s)
  var rng = random.new(seed), table = Surfaces()
  scene = samples.far_flung(edit rng)
  camera = Camera(scene, samples.grazing_viewpoint(edit rng), 900, 900)
  var all = scene.parts[0].steps.map(step => Solid.of_shape(step.shape, camera, edit table))
  if scene.wedge is some(wedge) { all.push(Solid.of_wedge(wedge, camera, edit table)) }
  for solid in all {
    for pixels in [2.0, 15.0, 200.0] {
      check_patch(
        solid,
        camera.view_x(rng.below(700)),
        camera.view_y(rng.below(700)),
        pixels * camera.pitch,
      )
    }
  }
}

// The wedge's depths stop at the horizons.
fn depth_inside(corners: Sheet, across: Int, down: Int) -> F64 {
  inside(corners, across, down).clamp(F64(-horizon), F64(horizon))
}

fn check_patch(solid: Solid, x: F64, y: F64, size: F64) {
  patch = Patch { xs: [x, x + size, x, x + size], ys: [y, y, y + size, y + size] }
  found = of_solid(solid, patch)
  var xs = [0.0; lanes]
  for k in 0..lanes { xs[k] = inside(patch.xs, k, 0) }
  for row in 0..16 {
    metal = solid.cross(xs, inside(patch.ys, 0, row), false)
    hole = solid.cross(xs, inside(patch.ys, 0, row), true)
    Bounds { near, far } = found else {
      expect metal.is_empty()
      continue
    }

    for k in 0..lanes {
      if metal.near[k] >= metal.far[k] {
        expect depth_inside(near.high, k, row) >= depth_inside(far.low, k, row)
        continue
      }

      expect depth_inside(near.low, k, row) <= F64(metal.near[k]) <= depth_inside(near.high, k, row)
      expect depth_inside(far.low, k, row) <= F64(metal.far[k]) <= depth_inside(far.high, k, row)

      // Where the wedge runs on to a horizon, that end has no face.
      expect [several, metal.face[k]].has(near.face) or metal.near[k] == -horizon
      expect [several, hole.face[k]].has(far.face) or hole.far[k] == horizon
    }
  }
}
