import random
import ./camera { Viewpoint }
import ./plain { Piece }
import ./samples
import ./scene_file

const front = Viewpoint { azimuth: -90.0, elevation: 0.0 }

fn view_of(text: Str, viewpoint: Viewpoint, width: Int = 40, height: Int = 36) -> View {
  scene = scene_file.parse(text)
  trace(scene, Camera(scene, viewpoint, width, height))
}

fn View.center(self) -> Pixel {
  @pixels[@camera.height / 2 * @camera.width + @camera.width / 2]
}

fn check_pixel(pixel: Pixel, pieces: [Piece]) {
  expect (pixel.overlap != :clear) == pieces.any(piece => piece.parts.size > 1)
  first = pieces.find_where(piece => not piece.is_in_wedge and not piece.parts.is_empty()) else {
    expect pixel.kind == :background
    return
  }

  piece = pieces[first]
  expect piece.parts.has(pixel.part)
  expect F64(pixel.depth).is_near(piece.near * 10.0, 0.51)
  expect (pixel.overlap == :exposed) == (piece.parts.size > 1)
  was_covered = first > 0 and pieces[first - 1].parts.has(pixel.part)
  expect pixel.kind == if was_covered { :cut_face } else { :own_face }
}

test "every pixel agrees with the plain model" (seed: u64) {
  set_time_limit(120s)
  var rng = random.new(seed)
  scene = samples.scene(edit rng)
  camera = Camera(scene, samples.viewpoint(edit rng), 35, 21)
  view = trace(scene, camera)
  var too_fine = 0
  for at, pixel in view.pixels {
    pieces = plain.pieces(scene, camera.point_at(at % 35, at / 35, 0.0), camera.forward)

    // A piece that's shorter than a tick may or may not be seen.
    if pieces.any(piece => piece.far - piece.near < 0.11) {
      too_fine += 1
    } else {
      check_pixel(pixel, pieces)
    }
  }

  expect too_fine < view.pixels.size / 10
}

test "a hole goes through its own part and no other" {
  drilled =
    "part drilled brass\nadd block -5,0,-5 5,2,5\nsubtract cylinder 0,-9,0 0,9,0 diameter 4\n"
  behind = "part behind steel\nadd block -5,2,-5 5,4,5\n"
  for (text, expected) in [(drilled + behind, 1), (behind + drilled, 0)] {
    center = view_of(text, front).center()
    expect center.kind == :own_face and center.part == expected and center.depth == 20_000
  }
}

test "a face that was already on the wedge's plane isn't a cut face, but a seam there is" {
  half = "wedge z through 0,0,0 from 180 to 360\npart a brass\nadd block -5,0,-5 5,2,5\n"
  expect view_of(half, front).center().kind == :own_face
  expect view_of(half + "add block -5,-2,-5 5,0,5", front).center().kind == :cut_face
  expect view_of(half + "part b brass\nadd block -5,-2,-5 5,0,5", front).center().kind == :own_face
}

test "a line of sight can have any number of spans" {
  var comb =
    "wedge z through 0,298.5,0 from 180 to 360\npart comb brass\nadd block -5,0,-5 5,300,5\n"
  for slot in 0..150 {
    comb.add("subtract block -6,{2 * slot},-6 6,{2 * slot + 1},6\n")
  }

  expect view_of(comb, front, 3, 3).center().depth == 2_990_000
}
