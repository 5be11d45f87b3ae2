import ./samples
import ./scene_file

// From the front, view space is (x, -z, y).
fn front() -> Camera {
  cube = scene_file.parse("part a brass\nadd block 0,0,0 1,1,1")
  Camera(cube, samples.front, 10, 10)
}

fn depths(solid: Solid, x: F64, z: F64) -> (Depth, Depth)? {
  span = samples.in_lane(solid.cross([x; lanes], -z, false), lanes - 1)
  if span.near < span.far { (span.near, span.far) } else { none }
}

fn shape_depths(shape: Shape, x: F64, z: F64) -> (Depth, Depth)? {
  var table = Surfaces()
  depths(Solid.of_shape(shape, front(), edit table), x, z)
}

test shape_depths {
  :block([0, 2, 0], [4, 7, 4]), 1.0, 3.0          => (20, 70)
  :block([0, 2, 0], [4, 7, 4]), 4.01, 3.0         => none
  :block([0, 2, 0], [4, 7, 4]), 1.0, -0.01        => none
  :sphere([0, 10, 0], 26), 3.0, 4.0               => (-20, 220)
  :sphere([0, 10, 0], 26), 12.0, 6.0              => none
  :cylinder([0, 0, 0], [0, 0, 9], 10), 3.0, 1.0   => (-40, 40)
  :cylinder([0, 0, 0], [0, 0, 9], 10), 3.0, 9.5   => none
  :cylinder([0, 8, 0], [0, 1, 0], 10), 3.0, 3.9   => (10, 80)
  :cylinder([0, 8, 0], [0, 1, 0], 10), -3.0, 4.1  => none
  :cylinder([0, 0, 0], [30, 40, 0], 6), 15.0, 0.0 => (150, 250)
  :cylinder([0, 0, 0], [30, 40, 0], 6), 0.0, 0.0  => (0, 50)
}

fn wedge_depths(start: Int, end: Int, x: F64) -> (Depth, Depth)? {
  var table = Surfaces()
  wedge = Wedge { axis: :z, through: [0, 1, 0], start: start * 1000, opening: (end - start) * 1000 }
  depths(Solid.of_wedge(wedge, front(), edit table), x, 5.0)
}

test wedge_depths {
  -90, 0, 2.0   => (-1_000_000_000, 10)
  -90, 0, -2.0  => none
  180, 360, 2.0 => (-1_000_000_000, 10)
  0, 180, 2.0   => (10, 1_000_000_000)
  -45, 45, 2.0  => (-10, 30)
}

test "both ways of rounding agree within the horizon" (quarters: i32) {
  expect inner_tick(F64(quarters) / 4.0) == to_tick(F64(quarters) / 4.0)
  expect (inner_tick(-1e9), inner_tick(1e9)) == (-horizon, horizon)
}
