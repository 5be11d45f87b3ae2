import random
import ./camera { Viewpoint }
import ./plain { Piece }
import ./reference/picture { Pixel }
import ./samples
import ./scene { Scene }
import ./surfaces { Surfaces }
import ./scene_file

// The pixels are in rows, from the top. Each band has its own surfaces.
data View { camera: Camera, surfaces: List<Surfaces>, pixels: List<Pixel>, overlaps: Overlaps }

fn trace(scene: Scene, camera: Camera) -> View {
  stage = Stage(scene, camera)
  pixels = List.filled(camera.width * camera.height, Pixel {})
  var view = View { camera, surfaces: [], pixels, overlaps: Overlaps() }, tile = Tile()
  var band = Band()
  for top in 0..camera.height by tiles.band_height {
    band.fill(stage, top)
    view.surfaces.push(band.surfaces)
    for number, segments in band.strips {
      for segment in segments {
        view.fill(stage, band, top + number * tile_height, segment, edit tile)
      }
    }
  }

  view
}

fn View.fill(
  edit self,
  stage: Stage,
  band: Band,
  top: Int,
  segment: tiles.Segment,
  edit tile: Tile,
) {
  (left, right) = match segment {
    :single(single) => (single.left, single.right)
    :mixed(mixed) => {
      tile.trace(stage, band, top, mixed, edit @overlaps)
      (mixed.left, min(mixed.left + tile_width, @camera.width))
    }
  }

  for row in top..min(top + tile_height, @camera.height) {
    for column in left..right {
      @pixels[row * @camera.width + column] = match segment {
        :mixed(_) => tile.pixel(row - top + rows_above, column - left + columns_beside)
        :single(single) =>
          pixel_on(band.surfaces, single.label, @camera.view_x(column), @camera.view_y(row))
      }
    }
  }
}

fn pixel_on(table: Surfaces, label: sight.Label, x: F64, y: F64) -> Pixel {
  depth = match table.of(label.face) {
    :flat(flat) => flat.depth.at(x, y)
    :round(round) =>
      round.middle.at(x, y) - round.curvature(label.face).sign() * round.half_chord(x, y)
  }

  pixel_of(label.owner, label.face, solids.to_tick(depth))
}

fn Tile.pixel(self, row: Int, lane: Int) -> Pixel {
  var overlap = picture.Overlap.clear
  if (@overlapped[row] >> lane) & 1 == 1 { overlap = :hidden }
  if (@exposed[row] >> lane) & 1 == 1 { overlap = :exposed }
  seen = @seen[row]
  Pixel { ..pixel_of(seen.owner[lane], seen.face[lane], seen.depth[lane]), overlap }
}

fn pixel_of(owner: sight.Owner, face: spans.Face, depth: spans.Depth) -> Pixel {
  if owner == sight.nobody { return Pixel {} }
  Pixel {
    kind: if sight.is_cut(owner) { :cut_face } else { :own_face },
    part: sight.part_of(owner),
    face,
    depth,
  }
}

fn view_of(text: Str, viewpoint: Viewpoint, width: Int = 40, height: Int = 36) -> View {
  scene = scene_file.parse(text)
  trace(scene, Camera(scene, viewpoint, width, height))
}

fn View.center(self) -> Pixel {
  @pixels[@camera.height / 2 * @camera.width + @camera.width / 2]
}

fn check_pixel(pixel: Pixel, pieces: [Piece]) {
  expect (pixel.overlap != :clear) == pieces.any(piece => piece.parts.size > 1)
  first = pieces.find_where(piece => not piece.is_in_wedge and not piece.parts.is_empty()) else {
    expect pixel.kind == :background
    return
  }

  piece = pieces[first]
  expect piece.parts.has(pixel.part)
  expect F64(pixel.depth).is_near(piece.near * 10.0, 0.51)
  expect (pixel.overlap == :exposed) == (piece.parts.size > 1)
  was_covered = first > 0 and pieces[first - 1].parts.has(pixel.part)
  expect pixel.kind == if was_covered { :cut_face } else { :own_face }
}

test "every pixel agrees with the plain model" (seed: u64) {
  set_time_limit(120s)
  var rng = random.new(seed)
  scene = samples.scene(edit rng)
  camera = Camera(scene, samples.viewpoint(edit rng), 35, 21)
  view = trace(scene, camera)
  var too_fine = 0
  for at, pixel in view.pixels {
    pieces = plain.pieces(scene, camera.point_at(at % 35, at / 35, 0.0), camera.forward)

    // A piece that's shorter than a tick may or may not be seen.
    if pieces.any(piece => piece.far - piece.near < 0.11) {
      too_fine += 1
    } else {
      check_pixel(pixel, pieces)
    }
  }

  expect too_fine < view.pixels.size / 10
}

test "what's seen lies on its face, and that face is turned to the viewer" (seed: u64) {
  var rng = random.new(seed)
  scene = samples.scene(edit rng)
  camera = Camera(scene, samples.viewpoint(edit rng), 30, 30)
  view = trace(scene, camera)
  for at, pixel in view.pixels {
    if pixel.kind is :background { continue }
    point = camera.to_view(camera.point_at(at % 30, at / 30, F64(pixel.depth)))
    table = view.surfaces[at / 30 / tiles.band_height]
    normal = picture.normal(table, pixel.face, point)
    expect normal.z < 1e-4

    // A round face's normal only has this length at the right distance from its center.
    expect normal.length().is_near(1.0, 1e-4)
    if table.of(pixel.face) is :flat(flat) {
      expect flat.depth.at(point.x, point.y).is_near(F64(pixel.depth), 0.51)
    }
  }
}

test "a hole goes through its own part and no other" {
  drilled =
    "part drilled brass\nadd block -5,0,-5 5,2,5\nsubtract cylinder 0,-9,0 0,9,0 diameter 4\n"
  behind = "part behind steel\nadd block -5,2,-5 5,4,5\n"
  for (text, expected) in [(drilled + behind, 1), (behind + drilled, 0)] {
    center = view_of(text, samples.front).center()
    expect center.kind == :own_face and center.part == expected and center.depth == 20_000
  }
}

test "a face that was already on the wedge's plane isn't a cut face, but a seam there is" {
  half = "wedge z through 0,0,0 from 180 to 360\npart a brass\nadd block -5,0,-5 5,2,5\n"
  expect view_of(half, samples.front).center().kind == :own_face
  expect view_of(half + "add block -5,-2,-5 5,0,5", samples.front).center().kind == :cut_face
  expect view_of(half + "part b brass\nadd block -5,-2,-5 5,0,5", samples.front).center().kind
    == :own_face
}

test "a line of sight can have any number of spans" {
  var comb =
    "wedge z through 0,298.5,0 from 180 to 360\npart comb brass\nadd block -5,0,-5 5,300,5\n"
  for slot in 0..150 {
    comb.add("subtract block -6,{2 * slot},-6 6,{2 * slot + 1},6\n")
  }

  expect view_of(comb, samples.front, 3, 3).center().depth == 2_990_000
}

fn pairs_in(pieces: [Piece]) -> Set<overlaps.PartPair> {
  var pairs = Set<overlaps.PartPair>()
  for piece in pieces {
    for i, first in piece.parts {
      for second in piece.parts[i + 1..] { pairs.add((u32(first), u32(second))) }
    }
  }

  pairs
}

test "the overlaps and their pixels agree with the plain model" (seed: u64) {
  set_time_limit(120s)
  var rng = random.new(seed)
  check_overlaps(samples.scene(edit rng), samples.viewpoint(edit rng))
}

test "the overlaps of tiny, vast and distant scenes agree with the plain model" (seed: u64) {
  set_time_limit(120s)
  var rng = random.new(seed)
  check_overlaps(samples.far_flung(edit rng), samples.viewpoint(edit rng))
}

test "the plain model finds where a line grazes a tiny ball, far from the origin" {
  scene = scene_file.parse("""
    part a brass
    add sphere -7667.033,9247.643,9999.986 diameter 0.012
    part b bronze
    add block -7667.041,9247.641,9999.976 -7667.035,9247.649,9999.986
    """)
  check_overlaps(scene, Viewpoint { azimuth: 0.0, elevation: -45.0 })
}

fn check_overlaps(scene: Scene, viewpoint: Viewpoint) {
  camera = Camera(scene, viewpoint, 21, 35)

  // A piece that's shorter than a tick may be missed, so each count has a least and a most.
  var least = Map<overlaps.PartPair, Int>(), most = Map<overlaps.PartPair, Int>()
  for at in 0..21 * 35 {
    pieces = plain.pieces(scene, camera.point_at(at % 21, at / 21, 0.0), camera.forward)
    for pair in pairs_in(pieces) { most.increment(pair) }
    for pair in pairs_in(pieces.filter(piece => piece.far - piece.near > 0.11)) {
      least.increment(pair)
    }
  }

  found = trace(scene, camera).overlaps.by_pair
  expect least.all((pair, _) => found.has(pair))
  for pair, finding in found {
    expect (least.get(pair) else 0) <= finding.pixel_count <= (most.get(pair) else 0)
  }
}

// The holes and what fills them are written from different points, so that only their surfaces are
// the same. The last part touches its bore along a circle.
fn assembly(stem_diameter: Str) -> Text {
  """
    part body brass
    add block 9000,-10,-10 9020,10,10
    subtract cylinder 8998,-9,-12 9022,9,12 diameter 6.35
    subtract sphere 9003,5,10 diameter 5.001
    subtract cylinder 9016,-5,0 9016,-5,11 diameter 3
    part stem steel
    add cylinder 9014,3,4 9002,-6,-8 diameter {stem_diameter}
    part ball steel
    add sphere 9003,5,10 diameter 5.001
    part lid brass
    add block 9020,-10,-10 9023,0,10
    part roller steel
    add sphere 9016,-5,8 diameter 3
    """
}

test "an exact fit is never an overlap, and a micrometre more always is" (seed: u64) {
  var rng = random.new(seed)
  viewpoint = samples.viewpoint(edit rng)
  expect view_of(assembly("6.35"), viewpoint, 100, 100).overlaps.by_pair.is_empty()
  expect view_of(assembly("6.351"), viewpoint, 100, 100).overlaps.by_pair.keys() == [(0, 1)]
}

test "an overlap is found inside a third part, and inside the wedge" {
  buried = """
    part a brass
    add block -5,-5,-5 5,5,5
    subtract block -3,-3,-3 3,3,3
    part b steel
    add block -2,-2,-2 2,-1,2
    part c steel
    add block -2,-1.001,-2 2,0,2

    """
  for text in [buried, buried + "wedge z through 0,1,0 from 180 to 360"] {
    view = view_of(text, samples.front)
    expect view.overlaps.by_pair.keys() == [(1, 2)]
    expect view.center().overlap == :hidden
  }
}

test "where the cut goes through an overlap, it shows the metal that began nearer, or else the first" {
  both = """
    wedge z through 0,6,0 from 180 to 360
    part a brass
    add block -5,2,-5 5,9,5
    part b steel
    add block -5,2,-5 5,9,5

    """
  for (more, part) in [
    ("", 0),
    ("add block -5,0,-5 5,2,5", 1),
    ("add block -5,0,-5 5,1.999,5", 0),
  ] {
    center = view_of(both + more, samples.front).center()
    expect center.kind == :cut_face and center.overlap == :exposed and center.part == part
  }
}
