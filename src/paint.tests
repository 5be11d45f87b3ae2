import random
import ./camera { Viewpoint }
import ./cases
import ./drawn
import ./plain
import ./reference/picture { Picture }
import ./samples { drilled }
import ./scene { Material, Shape, Weave, Wedge, rounded }
import ./scene_file
import ./swatches

fn front_view(text: Str, width: Int, height: Int) -> (Picture, Camera) {
  scene = scene_file.parse(text)
  camera = Camera(scene, samples.front, width, height)
  (drawn.picture(scene, camera), camera)
}

// From the front, each scene here is 9 mm square, so that a pixel is a tenth of a millimetre.
fn picture_of(text: Str) -> Picture { front_view(text, 100, 100).0 }

fn color_at(picture: Picture, column: Int, row: Int) -> List<Int> {
  picture.rgb[3 * (100 * row + column)..][..3].map(level => Int(level))
}

fn brightness(picture: Picture, column: Int, row: Int) -> Int {
  color_at(picture, column, row).sum()
}

test "a ball is lit from the upper left, on pale paper" {
  ball = picture_of("part a brass\nadd sphere 0,0,0 diameter 9")
  expect color_at(ball, 0, 0) == [250, 249, 245]
  expect brightness(ball, 35, 35) > brightness(ball, 70, 70) + 100
}

test "a line is drawn between two parts, and not between two shapes of one" {
  (left, right) = ("part a brass\nadd block 0,0,0 4.5,1,9\n", "add block 4.5,0,0 9,2,9")
  one = picture_of(left + right)
  two = picture_of(left + "part b brass\n" + right)
  expect brightness(one, 50, 50) == brightness(one, 30, 50)
  expect brightness(two, 50, 50) < brightness(two, 30, 50) - 100
}

test "an overlap is red where it's cut open, and tinted where it's hidden" {
  buried = "part a steel\nadd block 0,0,0 9,9,9\npart b steel\nadd block 3,3,3 6,6,6\n"
  redness = [buried + "wedge z through 0,4,0 from 180 to 360", buried].map(text => {
    color = color_at(picture_of(text), 50, 50)
    color[0] - color[1]
  })

  expect redness[0] > 160 and 60 < redness[1] < 120
  expect color_at(picture_of(buried), 20, 20).is_sorted()
}

// Which pixels of a small square are darker than its lightest.
fn ink_in(picture: Picture, left: Int, top: Int) -> List<Bool> {
  levels = List.filled_by(20 * 20, at => brightness(picture, left + at % 20, top + at / 20))
  lightest = levels.max() else panic("the square has pixels")
  levels.map(level => level < lightest)
}

test "cut faces are hatched, differently for touching parts, and a pocket's floor isn't" {
  picture = picture_of("""
    wedge z through 0,2,0 from 180 to 360
    part a brass
    add block 0,0,0 4.5,4,9
    subtract block 0,1,0 4.5,3,4.5
    part b brass
    add block 4.5,0,0 9,4,9
    subtract block 4.5,0,0 9,2,4.5
    """)
  expect ink_in(picture, 20, 20).has(true) and ink_in(picture, 60, 20).has(true)
  expect ink_in(picture, 20, 20) != ink_in(picture, 60, 20)
  expect not ink_in(picture, 20, 60).has(true)

  // This face is on the wedge's plane, but it was there before the cut.
  expect not ink_in(picture, 60, 60).has(true)
}

test "each rod of a slanted bundle has ink on its cut face" {
  var text = "wedge z through 0,0,0 from 180 to 360\n"
  for n in 0..64 {
    (x, z) = (4 * (n % 8), 4 * (n / 8))
    text.add("part rod{n} copper\n")
    text.add("add cylinder {x - 14},-60,{z - 14} {x + 14},60,{z + 14} diameter 3\n")
  }

  (picture, camera) = front_view(text, 400, 400)
  blank_count = List.filled_by(64, n => n).count(n => {
    column = ((F64(4000 * (n % 8)) - camera.left) / camera.pitch).to_int_clamped(0, 399)
    row = ((F64(-4000 * (n / 8)) - camera.top) / camera.pitch).to_int_clamped(0, 399)
    reds = List.filled_by(10 * 10, at => {
      picture.rgb[3 * (400 * (row - 4 + at / 10) + column - 4 + at % 10)]
    })

    reds.min() == reds.max()
  })

  expect blank_count == 0
}

// The red of a pixel that's across and down from a point in millimetres, seen from the front.
fn red_near(picture: Picture, camera: Camera, x: F64, z: F64, across: Int, down: Int) -> u8 {
  column = ((1000.0 * x - camera.left) / camera.pitch).round().to_int_clamped(0, camera.width)
  row = ((-1000.0 * z - camera.top) / camera.pitch).round().to_int_clamped(0, camera.height)
  picture.rgb[3 * (camera.width * (row + down) + column + across)]
}

test "both thin walls of each of six tubes are hatched all the way down" {
  set_time_limit(120s)
  (picture, camera) = front_view(cases.tubes(), 1600, 1200)
  for tube in 0..6 {
    for side in [-3.6, 3.6] {
      x = F64(30 * tube) + side
      wall = List.filled_by(1040, down => red_near(picture, camera, x, 149.0, 0, down))
      expect (tube, wall.chunks(40).all(reds => reds.min() != reds.max())) == (tube, true)
    }
  }
}

test "both walls of a slanted wand are hatched all the way along" {
  set_time_limit(120s)
  (picture, camera) = front_view(cases.wand, 1600, 1200)
  for side in [-2.475, 2.475] {
    wall = List.filled_by(1008, k => red_near(picture, camera, 1.0 + side, 1.0 - side, k, -k))
    expect wall.chunks(14).all(reds => reds.min() != reds.max())
  }
}

test "a body's lines run other ways than those of six plugs that are listed before it" {
  set_time_limit(120s)
  (picture, camera) = front_view(cases.plugs(), 1600, 1200)
  body = swatches.directions((x, y) => red_near(picture, camera, 1.0, 11.0, x, y) < 170)
  for n in 0..6 {
    left = F64(10 * n) + 2.5
    plug = swatches.directions((x, y) => red_near(picture, camera, left, 19.0, x, y) < 170)
    expect swatches.plainly_differ(body, plug)
  }
}

// Which ways the lines run on a block's cut face, in degrees above level.
fn slopes_of(weave: Str) -> List<Int> {
  block = "wedge z through 0,2,0 from 180 to 360\npart a brass\nadd block 0,0,0 9,4,9"
  (picture, view) = front_view("{block}\nhatch brass {weave}", 150, 150)
  swatches
    .directions((x, y) => red_near(picture, view, 0.5, 8.5, x, y) < 170)
    .map(angle => angle.round().to_int() else panic("an angle is finite"))
    .sorted()
}

test slopes_of {
  "rising"  => [45]
  "falling" => [135]
  "crossed" => [45, 135]
  "steep"   => [72]
  "shallow" => [162]
  "grid"    => [18, 108]
}

// The columns and the rows that aren't just paper, at 400 by 300 from the default view.
fn drawn_on(text: Str) -> (List<Int>, List<Int>) {
  scene = scene_file.parse(text)
  picture = drawn.picture(scene, Camera(scene, camera.default_viewpoint(scene.wedge), 400, 300))
  marked = List.filled_by(400 * 300, at => at).filter(at => picture.rgb[3 * at + 2] != 245)
  (marked.map(at => at % 400).sorted(), marked.map(at => at / 400))
}

test "a cap that's trimmed from a large sphere fills the middle of the picture" {
  ([left, .., right], [top, .., bottom]) = drawn_on(cases.cap) else panic("it's blank")
  expect 320 <= right - left <= 360 and bottom - top <= 270
  expect (left + right - 400).abs() <= 40 and (top + bottom - 300).abs() <= 30
}

expect drawn_on(cases.gone).0.is_empty()

// Compares each pixel with the dry scene's. `is_wet` is given the point in front of the face that
// the slow model sees there, and returns none for a corner that may stay plain.
fn expect_tinted(text: Str, viewpoint: Viewpoint, is_wet: fn(Vector) -> Bool?) {
  built = scene_file.parse(text)
  view = Camera(built, viewpoint, 100, 100)
  wet = drawn.picture(built, view)
  dry = drawn.picture(Scene { parts: built.parts, wedge: built.wedge }, view)
  expect wet.overlaps == dry.overlaps
  for row in 0..100 {
    for column in 0..100 {
      origin = view.point_at(column, row, 0.0)
      seen = plain.pieces(built, origin, view.forward)
        .filter(piece => not piece.is_in_wedge and not piece.parts.is_empty())
      expected: Bool? = if seen is [first, ..] {
        is_wet(origin + view.forward.scale(first.near - 0.1))
      } else {
        false
      }

      expect expected is none
        or expected == (color_at(wet, column, row) != color_at(dry, column, row))
    }
  }
}

test "the tube's bore is tinted up to the foil, and nothing else is, from any side" (seed: u64) {
  set_time_limit(120s)
  var rng = random.new(seed)
  expect_tinted(
    cases.foil,
    samples.viewpoint(edit rng),
    p => p.xy().length() < 3000.0 and 0.0 < p.z < 17_700.0,
  )
}

test "a face is dry under a stopper, or under a part that's cut away" (seed: u64) {
  set_time_limit(120s)
  var rng = random.new(seed)
  text = """
    wedge x through 0,0,0 from 0 to 180
    part tank brass
      add block -5,-5,-1 5,5,4
      subtract block -4,-4,0 4,4,3
    part shim steel
      add block -4,-4,0 -1,4,0.001
    stopper block 1,-4,0 4,4,0.001
    water w from 0,0,1
    """
  viewpoint = Viewpoint { azimuth: 360.0 * rng.float(), elevation: 5.0 + 85.0 * rng.float() }
  expect_tinted(text, viewpoint, p => {
    if 990.0 < p.x.abs() < 1000.1 {
      none
    } else {
      p.x.abs() < 1000.0 and p.y.abs() < 4000.0 and p.z > 0.0
    }
  })
}

// Five wells, side by side, seen from their open fronts.
fn wells(material: Str, more: Str) -> Picture {
  var text = "stopper block 0,-1,0 9,0,9\npart a {material}\nadd block 0,0,0 9,3,9\n"
  for n in 0..5 {
    text.add("subtract block {n}.1,0,1 {n}.9,1,8\nwater w{n} from {n}.5,0.5,4\n")
  }

  picture_of(text + more)
}

fn well_colors(picture: Picture) -> List<List<Int>> {
  List.filled_by(5, n => color_at(picture, 10 * n + 10, 50))
}

test "the first water is blue, the next three differ, and none is red" {
  found = well_colors(wells(each(scene.Material.all).name, ""))
  expect found[0][2] > found[0][1] * 3 / 2 and found[0][2] > 2 * found[0][0]
  expect found[4] == found[0]
  hues = (found[..4] + [[237, 13, 51]]).map(
    color => color.map(level => 100 * level / (color.max() else 1))
  )
  for at, hue in hues {
    for other in hues[..at] {
      expect any k in 0..3 { (hue[k] - other[k]).abs() >= 45 }
    }
  }
}

test "mixed waters take the earliest one's color" {
  apart = well_colors(wells("brass", ""))
  expect well_colors(wells("brass", "subtract block 1.5,0,1 2.5,1,2"))
    == [apart[0], apart[1], apart[1], apart[3], apart[4]]
}

test "a wet face keeps its shading and its outline, and an overlap's red goes on top" {
  bowl = """
    wedge z through 0,0,0 from -180 to 0
    part a brass
      add sphere 0,0,0 diameter 9
      subtract sphere 0,0,0 diameter 7
    water w from 0,0,0
    """
  wet = picture_of(bowl)
  expect brightness(wet, 65, 65) > brightness(wet, 30, 30) + 100
  expect brightness(wet, 84, 50) < brightness(wet, 82, 50) - 30
  marked = picture_of("{bowl}\npart b steel\nadd sphere 0,4,0 diameter 0.5")
  expect color_at(marked, 50, 50)[0] > color_at(wet, 50, 50)[0] + 70
}

test "a leak tints nothing, and is a thin line in front of metal, red and paper" {
  dry = """
    part a brass
      add block 0,0,0 9,9,9
      subtract cylinder 2,4,4.45 10,4,4.45 diameter 0.25
    part b steel
      add block 6,0,0 7,1,9
    """
  (before, after) = (picture_of(dry), picture_of("water w from 2.5,4,4.45\n{dry}"))
  for column in 0..100 {
    changed = List
      .filled_by(100, row => row)
      .filter(row => color_at(after, column, row) != color_at(before, column, row))
    expect changed.size <= 3 and changed.all(row => 47 <= row <= 53 and column >= 28)
    if column >= 30 {
      expect changed.any(row => color_at(after, column, row) == [20, 84, 255])
    }
  }
}

test "a tube that's cut along its axis is hatched along it, at any slant and from any view" (
  seed: u64,
) {
  set_time_limit(120s)
  var rng = random.new(seed)
  wedge = Wedge {
    axis: scene.Axis.all[rng.below(3)],
    through: [0, 0, 0],
    start: 15_000 * rng.between(-12, 12),
    opening: [90_000, 180_000][rng.below(2)],
  }

  // It lies in one of the wedge's faces, clear of the other.
  (angle, inward) = [(0, 90_000), (Int(wedge.opening), -90_000)][rng.below(2)]
  (spoke, normal) = (wedge.spoke(wedge.start + angle), wedge.spoke(wedge.start + angle + inward))
  slant = (180.0 * rng.float()).to_radians()
  axis = spoke.scale(slant.sin()) + spoke.cross(normal).scale(slant.cos())
  marks = List.filled_by(21, n => rounded(spoke.scale(9000.0) + axis.scale(7500.0 * F64(n))))
  wall = 300 + rng.below(2500)

  // It's listed anywhere among its collars, which may have named weaves.
  var parts = List.filled_by(rng.below(10), n => {
    (start, end) = (marks[2 * n + 1], marks[2 * n + 2 + rng.below(2)])
    drilled(:cylinder(start, end, 10_000), [:cylinder(start, end, 7990)], Material.all[1 + n % 5])
  })

  tube = rng.below(parts.size + 1)
  bore = Shape.cylinder(marks[0], marks[20], 8000 - 2 * wall)
  parts.insert(tube, drilled(:cylinder(marks[19], marks[1], 8000), [bore]))
  var built = Scene { parts, wedge }
  for n in 0..rng.below(4) { built.weaves[Material.all[1 + n]] = Weave.all[rng.below(6)] }
  for _ in 0..10 {
    view = Camera(built, samples.viewpoint(edit rng), 1600, 1200)
    heading = view.to_view(axis)
    facing = -normal.dot(view.forward)
    thickness = F64(wall) * facing / heading.xy().length() / view.pitch
    if facing < 1e-6 or thickness < 2.0 { continue }

    // The outlines take up to three pixels.
    (width, start) = ((thickness - 3.0).to_int_clamped(1, 99), 600.0 + 99.0 * rng.float())
    Palette { hatches, pen, .. } = Palette(built, [], view)
    expect swatches.longest_without(
      heading,
      width,
      start,
      (x, y) => picture.has_ink(hatches[tube], x, y, pen),
    ) <= 40.0

    // A line that ran along the wall would only make it dark.
    expect not built.weaves.is_empty()
      or swatches.longest_without(
        heading,
        width,
        start,
        (x, y) => not picture.has_ink(hatches[tube], x, y, pen),
      ) <= 40.0
    expect hatches.count(hatch => hatch % 6 == hatches[tube] % 6) == 1
    for at, hatch in hatching.choose(built.parts, built.weaves) {
      if built.weaves.get(built.parts[at].material) == Weave.all[hatch] {
        expect hatches[at] == hatch
      }
    }
  }
}
