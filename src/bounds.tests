import random
import ./camera { Camera }
import ./samples
import ./spans { lanes }
import ./surfaces { Surfaces }

fn inside(corners: Sheet, across: Int, down: Int) -> F64 {
  (u, v) = (F64(across) / 15.0, F64(down) / 15.0)
  (corners[0] * (1.0 - u) + corners[1] * u) * (1.0 - v)
    + (corners[2] * (1.0 - u) + corners[3] * u) * v
}

test "every line's span is within the bounds, and on their faces" (seed: u64) {
  var rng = random.new(seed), table = Surfaces()
  camera = Camera(samples.scene(edit rng), samples.viewpoint(edit rng), 9, 9)
  solid = Solid.of_shape(samples.shape(edit rng), camera, edit table)
  for size in [10.0, 300.0, 300.0, 1000.0, 1000.0, 5000.0] {
    (x, y) = (8000.0 * rng.float() - 4000.0, 8000.0 * rng.float() - 4000.0)
    patch = Patch { xs: [x, x + size, x, x + size], ys: [y, y, y + size, y + size] }
    found = of_solid(solid, patch)
    var xs = [0.0; lanes]
    for k in 0..lanes { xs[k] = inside(patch.xs, k, 0) }
    for row in 0..16 {
      metal = solid.cross(xs, inside(patch.ys, 0, row), false)
      hole = solid.cross(xs, inside(patch.ys, 0, row), true)
      Bounds { near, far } = found else {
        expect metal.is_empty()
        continue
      }

      for k in 0..lanes {
        if metal.near[k] >= metal.far[k] {
          expect inside(near.high, k, row) >= inside(far.low, k, row)
          continue
        }

        expect inside(near.low, k, row) <= F64(metal.near[k]) <= inside(near.high, k, row)
        expect inside(far.low, k, row) <= F64(metal.far[k]) <= inside(far.high, k, row)
        expect [several, metal.face[k]].has(near.face) and [several, hole.face[k]].has(far.face)
      }
    }
  }
}
