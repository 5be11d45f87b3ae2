// The program as it was before it was tuned, but with no tiles. Each pixel meets every shape, has
// its own lists, and is colored by itself.
import shading { Rgb, rgb }
import vectors { vec3 }
import ../camera { Camera, ticks_per_micrometre }
import ../colors { Finish }
import ../hatching
import ../ink { Hatch }
import ../overlaps { PartPair, Place, Sample }
import ../scene { Scene, Vector }
import ../solids { Curve, Solid }
import ../surfaces { Surfaces }
import ./sight { Clash, Layer, PartIndex, Sight }
import ./spans { Depth, Face, Span, Spans }

pub type Kind = background | own_face | cut_face
pub type Overlap = clear | hidden | exposed

pub data Pixel {
  kind: Kind = :background,
  overlap: Overlap = :clear,
  part: PartIndex = 0,
  face: Face = 0,
  depth: Depth = 0,
}

// Three bytes for each pixel, in rows from the top, and each pair's pixel count and longest clash.
pub data Picture { rgb: List<u8>, overlaps: Map<PartPair, (Int, Sample)> }

pub fn draw(scene: Scene, camera: Camera) -> Picture {
  var table = Surfaces(), picture = Picture { rgb: [], overlaps: Map() }, pixels = List<Pixel>()
  solids =
    scene.parts.map(part => part.steps.map(step => Solid.of_shape(step.shape, camera, edit table)))
  wedge = scene.wedge.map(each => Solid.of_wedge(each, camera, edit table))
  for at in 0..camera.width * camera.height {
    place = Place { row: at / camera.width, column: at % camera.width }
    (x, y) = (camera.view_x(place.column), camera.view_y(place.row))
    var line = Sight(), clashes = List<Clash>()
    for index, part in scene.parts {
      var metal = Spans()
      for number, step in part.steps {
        span = cross(solids[index][number], x, y, step.operation is :subtract)
        if span.near >= span.far { continue }
        if step.operation is :add { metal.add(span) } else { metal.subtract(span) }
      }

      for span in metal.items { line.insert(Layer { part: PartIndex(index), span }) }
    }

    line.find_clashes(edit clashes)
    note(edit picture.overlaps, place, clashes)
    cut = wedge.map(solid => cross(solid, x, y, true)) else Span { near: 0, far: 0, face: 0 }
    pixels.push(pixel(line, cut, clashes))
  }

  hatches = hatching.for_view(scene, camera)
  for at, each in pixels {
    (column, row) = (at % camera.width, at / camera.width)
    bare = color(scene, camera, table, hatches, each, column, row)
    done =
      bare.mix(ink_color, outline(pixels, camera, column, row)).mix(alarm, warning(each.overlap))
    picture.rgb.extend([to_byte(done.r), to_byte(done.g), to_byte(done.b)])
  }

  picture
}

fn cross(solid: Solid, x: F64, y: F64, is_hole: Bool) -> Span {
  var near = -1e9, far = 1e9, near_face = Face(0), far_face = Face(0)
  if solid.curve is some(Curve { round, face }) {
    (across, along) = (round.across.at(x, y), round.along.at(x, y))
    inside = round.radius * round.radius - across * across - along * along
    half = round.stretch * max(inside, 0.0).sqrt()
    (near, far) = (round.middle.at(x, y) - half, round.middle.at(x, y) + half)
    (near_face, far_face) = (face, face + 1)
  }

  for wall in solid.entries {
    if wall.depth.at(x, y) > near { (near, near_face) = (wall.depth.at(x, y), wall.face) }
  }

  for wall in solid.exits {
    if wall.depth.at(x, y) < far { (far, far_face) = (wall.depth.at(x, y), wall.face) }
  }

  Span { near: to_tick(near), far: to_tick(far), face: if is_hole { far_face } else { near_face } }
}

fn to_tick(depth: F64) -> Depth {
  Depth(depth.round_half_even().to_int_clamped(-1_000_000_000, 1_000_000_000))
}

fn note(edit found: Map<PartPair, (Int, Sample)>, place: Place, clashes: [Clash]) {
  for i, Clash { first, second, near, far } in clashes {
    sample = Sample { place, near, far }
    edit finding = found.get_or_insert((first, second), (0, sample))
    if not clashes[..i].any(it => (it.first, it.second) == (first, second)) { finding.0 += 1 }
    if far - near > finding.1.far - finding.1.near { finding.1 = sample }
  }
}

fn pixel(line: Sight, cut: Span, clashes: [Clash]) -> Pixel {
  overlap: Overlap = if clashes.is_empty() { :clear } else { :hidden }
  seen = line.first_seen(cut) else return Pixel { overlap }
  is_exposed = clashes.any(clash => clash.near <= seen.depth < clash.far)
  Pixel {
    kind: if seen.is_cut { :cut_face } else { :own_face },
    overlap: if is_exposed { :exposed } else { overlap },
    part: seen.part,
    face: seen.face,
    depth: seen.depth,
  }
}

const paper = rgb(0.98, 0.975, 0.96)
const ink_color = rgb(0.13, 0.1, 0.08)
const alarm = rgb(0.93, 0.05, 0.2)
const light: Vector = vec3(-0.45, -0.6, -0.66).normalize_or_zero()
const fill_light: Vector = vec3(0.8, 0.3, -0.5).normalize_or_zero()
const glint: Vector = vec3(-0.3, -0.4, -0.87).normalize_or_zero()

fn color(
  scene: Scene,
  camera: Camera,
  table: Surfaces,
  hatches: [Hatch],
  pixel: Pixel,
  column: Int,
  row: Int,
) -> Rgb {
  if pixel.kind is :background { return paper }
  point = vec3(camera.view_x(column), camera.view_y(row), F64(pixel.depth) / ticks_per_micrometre)
  (finish, facing) =
    (colors.finish(scene.parts[pixel.part].material), normal(table, pixel.face, point))
  if pixel.kind is :own_face { return lit(finish, facing) }
  plain = finish.color.mix(shading.white, 0.5) * (0.88 + 0.14 * F32(facing.dot(light)))
  pen = min(camera.width, camera.height).ceil_div(800)
  if has_ink(hatches[pixel.part], column, row, pen) { plain.mix(ink_color, 0.6) } else { plain }
}

// Returns the normal that points toward the viewer, at a point in view space that's on the face.
pub fn normal(table: Surfaces, face: Face, point: Vector) -> Vector {
  match table.of(face) {
    :flat(flat) => flat.normal
    :round(round) => {
      spoke = point - round.center
      outward = spoke - round.axis.scale(spoke.dot(round.axis))
      side = if face % 2 == 0 { 1.0 } else { -1.0 }
      outward.scale(side / round.radius)
    }
  }
}

fn lit(finish: Finish, normal: Vector) -> Rgb {
  diffuse = 0.3 + 0.72 * max(normal.dot(light), 0.0) + 0.3 * max(normal.dot(fill_light), 0.0)
  shine = max(normal.dot(glint), 0.0).powi(24)
  (finish.color * F32(diffuse)).mix(shading.white, finish.gloss * F32(shine))
}

// Whether a hatching puts ink on a pixel.
pub fn has_ink(hatch: Hatch, column: Size, row: Size, pen: Int) -> Bool {
  require pen > 0

  // Once the weaves run out, they're used again with wider gaps.
  gap = pen * (6 + 2 * (hatch / 6))
  (up, down) = ((column + row) % (2 * gap), (column - row).floor_mod(2 * gap))
  match hatch % 6 {
    0 => up % gap < pen
    1 => down % gap < pen
    2 => up < pen or down < pen
    3 => (3 * column + row) % (3 * gap) < 3 * pen
    4 => min((column - row / 3).floor_mod(gap), (row + column / 3) % gap) < pen.ceil_div(2)
    else => (column / 3 - row).floor_mod(gap) < pen
  }
}

fn outline(pixels: [Pixel], camera: Camera, column: Int, row: Int) -> F32 {
  own = pixels[row * camera.width + column]
  var weight = 0
  for down in -1..=1 {
    for across in -1..=1 {
      start = (row + down).clamp(0, camera.height - 1) * camera.width
      other = pixels[start + (column + across).clamp(0, camera.width - 1)]
      if other.face != own.face or other.part != own.part or other.kind != own.kind {
        weight += if down == 0 or across == 0 { 2 } else { 1 }
      }
    }
  }

  min(F32(weight) * 0.15, 0.9)
}

table warning(overlap: Overlap) -> F32 {
  :clear   => 0.0
  :hidden  => 0.45
  :exposed => 0.85
}

fn to_byte(level: F32) -> u8 { u8((level * 255.0 + 0.5).to_int_clamped(0, 255)) }
