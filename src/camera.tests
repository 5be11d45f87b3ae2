import ./scene_file

fn is_near(a: Vector, b: Vector) -> Bool { (a - b).length() < 1e-9 }

test "from the front, x is to the right and z is up" {
  cube = scene_file.parse("part a brass\nadd block 0,0,0 1,1,1")
  camera = Camera(cube, Viewpoint { azimuth: -90.0, elevation: 0.0 }, 10, 10)
  expect is_near(camera.to_view(vec3(1.0, 2.0, 3.0)), vec3(1.0, -3.0, 2.0))
}

test "the metal fills nine tenths of the picture, however long the drill is" {
  bar = scene_file.parse("""
    part a brass
    add cylinder 10,0,0 100,0,0 diameter 4
    subtract cylinder 50,0,-900 50,0,900 diameter 1
    """)
  camera = Camera(bar, Viewpoint { azimuth: -90.0, elevation: 0.0 }, 100, 20)
  expect camera.pitch.is_near(1000.0, 1e-9)
  expect (camera.point_at(5, 10, 70.0) - vec3(10_500.0, 7.0, -500.0)).length() < 5.0
}

test "the default view looks into the wedge" (wedge: Wedge) {
  cube = scene_file.parse("part a brass\nadd block 0,0,0 1,1,1")
  eye = Camera(cube, default_viewpoint(wedge), 10, 10).forward.scale(-1.0)
  quarter = scene.half_turn / 2
  expect eye.dot(wedge.spoke(wedge.start + quarter)) > -1e-9
  expect eye.dot(wedge.spoke(wedge.start + wedge.opening - quarter)) > -1e-9
}
