import vectors { vec3 }
import ./reference/picture
import ./samples
import ./scene_file

type Small = Int where -50 <= it <= 50

fn triple(v: [Small; 3]) -> Triple { [v[0], v[1], v[2]] }

fn moved(p: Triple, by: Triple, times: Int) -> Triple {
  [p[0] + by[0] * times, p[1] + by[1] * times, p[2] + by[2] * times]
}

test "a tube is the same from any point on its axis, in either direction" (
  start: [Small; 3],
  direction: [Small; 3],
  slide: Small,
  length: Small,
) {
  (p, axis) = (triple(start), triple(direction))
  if axis == [0, 0, 0] or length == 0 { return }
  expect tube(moved(p, axis, slide), moved([0, 0, 0], axis, length), 7) == tube(p, axis, 7)
}

test "a plane is the same from any point on it, and from either side" {
  expect plane([1, 1, 5], [0, 0, -3]) == plane([9, -4, 5], [0, 0, 1])
  expect plane([2, 0, 0], [2, 4, 0]) == plane([0, 1, 7], [-1, -2, 0])
  expect plane([0, 0, 5], [0, 0, 1]) != plane([0, 0, 6], [0, 0, 1])
}

test "a surface keeps its face, and its normals point toward the viewer" {
  cube = scene_file.parse("part a brass\nadd block 0,0,0 1,1,1")
  front = Camera(cube, samples.front, 10, 10)
  var surfaces = Surfaces()
  wall = surfaces.add(plane([0, 3, 0], [0, 1, 0]), front)
  bore = surfaces.add(tube([0, 0, 0], [0, 0, 1], 10), front)
  expect surfaces.add(plane([5, 3, 5], [0, -2, 0]), front) == wall

  for (normal, expected) in [
    (picture.normal(surfaces, wall, vec3(0.0, 0.0, 3.0)), vec3(0.0, 0.0, -1.0)),
    (picture.normal(surfaces, bore, vec3(3.0, 9.0, -4.0)), vec3(0.6, 0.0, -0.8)),
    (picture.normal(surfaces, bore + 1, vec3(3.0, 9.0, 4.0)), vec3(-0.6, 0.0, -0.8)),
  ] {
    expect (normal - expected).length() < 1e-9
  }
}
