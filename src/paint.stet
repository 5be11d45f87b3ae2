// Colors a traced view: lit metal, hatched cut faces, outlines, and red where parts overlap.
import parallel
import shading { Rgb, rgb }
import vectors { vec3 }
import ./camera { Side, ticks_per_micrometre }
import ./hatching { Hatch }
import ./png { Change, Encoder, Piece }
import ./scene { Material, Part, Vector }
import ./trace { Pixel, View }

const paper = rgb(0.98, 0.975, 0.96)
const ink = rgb(0.13, 0.1, 0.08)
const alarm = rgb(0.93, 0.05, 0.2)

// The main light is above the viewer's left shoulder, and a weak one on the right lifts the
// shadows. A face whose normal is near `glint` shines.
const light: Vector = vec3(-0.45, -0.6, -0.66).normalize_or_zero()
const fill_light: Vector = vec3(0.8, 0.3, -0.5).normalize_or_zero()
const glint: Vector = vec3(-0.3, -0.4, -0.87).normalize_or_zero()

// Hatching grows with the picture, so that it survives being printed or scaled down.
const pixels_per_pen = 800

data Finish { color: Rgb, gloss: F32 }

fn finish(material: Material) -> Finish {
  match material {
    :brass => Finish { color: rgb(0.86, 0.66, 0.24), gloss: 0.55 }
    :bronze => Finish { color: rgb(0.64, 0.46, 0.27), gloss: 0.45 }
    :copper => Finish { color: rgb(0.85, 0.47, 0.3), gloss: 0.55 }
    :steel => Finish { color: rgb(0.66, 0.7, 0.76), gloss: 0.75 }
    :rubber => Finish { color: rgb(0.33, 0.34, 0.37), gloss: 0.12 }
    :ptfe => Finish { color: rgb(0.9, 0.92, 0.9), gloss: 0.1 }
  }
}

// Three bytes for each pixel, red first, in rows from the top.
pub data Picture { width: Side, height: Side, rgb: List<u8> } where rgb.size == 3 * width * height

const piece_rows = 60

pub fn Picture.compress(self) -> List<Piece> {
  parallel.filled_by(@height.ceil_div(piece_rows), number => {
    var encoder = Encoder(@width), changes = List<Change>()
    for row in number * piece_rows..min((number + 1) * piece_rows, @height) {
      changes.clear()
      for column in 0..@width {
        above = if row == 0 { 0 } else { @color(column, row - 1) }
        difference = png.difference(@color(column, row), above)
        if difference != 0 { changes.push(Change { difference, column: u32(column) }) }
      }

      encoder.add_row(changes)
    }

    encoder.finish()
  })
}

fn Picture.color(self, column: Int, row: Int) -> png.Color {
  u32(@rgb[3 * (row * @width + column)..][..3].load_le64_padded())
}

data Painter { view: read View, finishes: List<Finish>, hatches: List<Hatch>, pen: Int }

pub fn paint(view: View, parts: [Part]) -> Picture {
  (width, height) = (view.camera.width, view.camera.height)
  painter = Painter {
    view,
    finishes: parts.map(part => finish(part.material)),
    hatches: hatching.choose(parts),
    pen: min(width, height).ceil_div(pixels_per_pen),
  }

  var bytes = List.filled(3 * width * height, u8(0))
  bytes.parallel_chunks(
    3 * width,
    (start, edit line) => painter.paint_row(start / (3 * width), edit line),
  )
  Picture { width, height, rgb: bytes }
}

fn Painter.paint_row(self, row: Int, edit line: [u8]) {
  above = @view.row(max(row - 1, 0))
  here = @view.row(row)
  below = @view.row(min(row + 1, @view.camera.height - 1))
  for column, pixel in here {
    (left, right) = (max(column - 1, 0), min(column + 1, here.size - 1))
    sides = count_unlike(pixel, [above[column], below[column], here[left], here[right]])
    corners = count_unlike(pixel, [above[left], above[right], below[left], below[right]])

    // Most pixels need no marks, and many are just paper.
    bytes = if sides + corners > 0 or pixel.overlap is not :clear {
      outlined = @color(pixel, column, row).mix(ink, outline(sides, corners))
      to_bytes(outlined.mix(alarm, warning(pixel.overlap)))
    } else if pixel.kind is :background {
      paper_bytes
    } else {
      to_bytes(@color(pixel, column, row))
    }

    line[3 * column..3 * column + 3].copy_from(bytes)
  }
}

inline fn Painter.color(self, pixel: Pixel, column: Int, row: Int) -> Rgb {
  if pixel.kind is :background { return paper }
  depth = F64(pixel.depth) / ticks_per_micrometre
  point = vec3(@view.camera.view_x(column), @view.camera.view_y(row), depth)
  normal = @view.surfaces.normal(pixel.face, point)
  if pixel.kind is :own_face { return lit(@finishes[pixel.part], normal) }
  plain = section(@finishes[pixel.part], normal)
  if hatching.has_ink(@hatches[pixel.part], column, row, @pen) {
    plain.mix(ink, 0.6)
  } else {
    plain
  }
}

const paper_bytes: [u8; 3] = to_bytes(paper)

inline fn to_bytes(color: Rgb) -> [u8; 3] { [to_byte(color.r), to_byte(color.g), to_byte(color.b)] }

inline fn to_byte(level: F32) -> u8 { u8((level * 255.0 + 0.5).to_int_clamped(0, 255)) }

fn lit(finish: Finish, normal: Vector) -> Rgb {
  diffuse = 0.3 + 0.72 * max(normal.dot(light), 0.0) + 0.3 * max(normal.dot(fill_light), 0.0)
  shine = max(normal.dot(glint), 0.0).powi(24)
  (finish.color * F32(diffuse)).mix(shading.white, finish.gloss * F32(shine))
}

// A cut face is pale and dull, so that it stands out from the passages that it opens.
fn section(finish: Finish, normal: Vector) -> Rgb {
  finish.color.mix(shading.white, 0.5) * (0.88 + 0.14 * F32(normal.dot(light)))
}

// Shapes that share a surface share its faces, so no line is drawn at a seam between them.
inline fn count_unlike(pixel: Pixel, neighbors: [Pixel; 4]) -> Int {
  neighbors.count(
    other => other.face != pixel.face or other.part != pixel.part or other.kind != pixel.kind
  )
}

// How much ink a pixel gets, from how many of its neighbors are on other faces. Grading it softens
// the steps in a slanted edge.
fn outline(sides: Int, corners: Int) -> F32 { min(F32(2 * sides + corners) * 0.15, 0.9) }

table warning(overlap: trace.Overlap) -> F32 {
  :clear   => 0.0
  :hidden  => 0.45
  :exposed => 0.85
}
