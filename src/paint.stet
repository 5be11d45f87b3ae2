// Colors a strip of tiles: lit metal, hatched cut faces, water, outlines, and red where parts
// overlap.
import masks
import shading { Rgb, rgb }
import vectors { vec3 }
import ./camera { Camera, ticks_per_micrometre }
import ./colors { Finish }
import ./findings { Finding }
import ./flood { Floods }
import ./hatching
import ./ink { Hatch, Pen, ink_bits }
import ./overlaps { Place }
import ./png { Change, Color, Encoder }
import ./room
import ./scene { Scene, Vector }
import ./sight { Owner }
import ./spans { Depth, Face, lanes }
import ./strokes { Stroke }
import ./surfaces { Round, Surfaces }
import ./tiles { Single, columns_beside, tile_height, tile_width }
import ./trace { Tile }

pub data Palette {
  camera: Camera,
  finishes: List<Finish>,
  hatches: List<Hatch>,
  pen: Pen,
  leaks: List<Stroke>,
}

pub fn Palette.new(scene: Scene, waters: [Finding], camera: Camera) -> Palette {
  Palette {
    camera,
    finishes: scene.parts.map(part => colors.finish(part.material)),
    hatches: hatching.for_view(scene, camera),
    pen: ink.pen(camera.width, camera.height),
    leaks: strokes.of_leaks(waters, camera),
  }
}

// How one face of one part is colored.
type Brush = even(Rgb) | hatched(Hatched) | curved(Curved)

data Hatched { plain: Rgb, inked: Rgb, hatch: Hatch }

// `side` is -1 for the half that's nearer the viewer, and 1 for the other.
data Curved { finish: Finish, round: Round, curvature: F64, side: F64 }

inline fn Palette.brush(self, surfaces: Surfaces, owner: Owner, face: Face) -> Brush {
  // Only a cut face is hatched, and with its own part's hatching. The wedge's faces are flat.
  claim (result is :hatched(_)) == (sight.is_cut(owner) and surfaces.of(face) is :flat(_))
  claim if result is :hatched(brush) { @hatches.get(sight.part_of(owner)) == brush.hatch }

  if owner == sight.nobody { return :even(colors.paper) }
  part = sight.part_of(owner)
  finish = @finishes[part]
  match surfaces.of(face) {
    :round(round) => {
      curvature = round.curvature(face)
      :curved(Curved { finish, round, curvature, side: -curvature.sign() })
    }
    :flat(flat) if sight.is_cut(owner) => {
      plain = colors.section(finish, flat.normal)
      :hatched(Hatched { plain, inked: colors.hatched(plain), hatch: @hatches[part] })
    }
    :flat(flat) => :even(colors.lit(finish, flat.normal))
  }
}

// This is in ticks, but not yet a whole number of them.
inline fn Curved.depth(self, x: F64, y: F64) -> F64 {
  @round.middle.at(x, y) + @side * @round.half_chord(x, y)
}

inline fn Curved.normal(self, x: F64, y: F64, ticks: F64) -> Vector {
  @round.outward(vec3(x, y, ticks / ticks_per_micrometre)).scale(@curvature)
}

inline fn Curved.color(self, x: F64, y: F64, ticks: F64) -> Rgb {
  colors.lit(@finish, @normal(x, y, ticks))
}

inline fn Curved.pixel(self, x: F64, y: F64) -> Color {
  colors.packed(@color(x, y, @depth(x, y).round_half_even()))
}

// The row above a tile is painted too, to see which pixels differ from it. It's the second that's
// traced.
const painted_rows = tile_height + 1

data RgbRow { r: [F32; lanes], g: [F32; lanes], b: [F32; lanes] }

const black = RgbRow { r: [0.0; lanes], g: [0.0; lanes], b: [0.0; lanes] }

inline fn has_lane(bits: u16, lane: Int) -> Bool { u32(bits) & (u32(1) << lane) != 0 }

inline fn RgbRow.set(edit self, bits: u16, color: fn(Int) -> Rgb) {
  var r = @r, g = @g, b = @b
  for k in 0..lanes {
    new = color(k)
    r[k] = if has_lane(bits, k) { new.r } else { r[k] }
    g[k] = if has_lane(bits, k) { new.g } else { g[k] }
    b[k] = if has_lane(bits, k) { new.b } else { b[k] }
  }

  self = RgbRow { r, g, b }
}

// A strip of the picture that's one tile high. It's painted from the left, and starts as paper.
pub type Canvas {
  rows: List<List<Change>>,
  // A tile's colors before they're outlined and marked.
  undercoat: [RgbRow; painted_rows] = [black; painted_rows],
  // The colors of the columns that are being painted, and their differences from those above.
  colors: [[Color; lanes]; painted_rows] = [[0; lanes]; painted_rows],
  differences: [[Color; lanes]; painted_rows] = [[0; lanes]; painted_rows],
}
  claim @rows.size == tile_height

pub fn Canvas.new(width: Int) -> Canvas {
  Canvas { rows: List.filled_by(tile_height, _ => room.list_for<Change>(width)) }
}

pub simd fn Canvas.paint_tile(
  edit self,
  palette: Palette,
  surfaces: Surfaces,
  tile: Tile,
  corner: Place,
) {
  @paint_faces(palette, surfaces, tile, corner)
  for row in 0..painted_rows { @finish_row(tile, row) }
  @record_tile(palette, corner)
}

// It's kept apart from `paint_tile`, which would otherwise be built with narrower vectors.
pub simd fn Canvas.paint_wet_tile(
  edit self,
  palette: Palette,
  surfaces: Surfaces,
  tile: Tile,
  corner: Place,
  floods: Floods,
) {
  @paint_faces(palette, surfaces, tile, corner)
  @tint(palette, tile, floods)
  for row in 0..painted_rows { @finish_row(tile, row) }
  for stroke in palette.leaks { @draw_stroke(stroke, corner) }
  @record_tile(palette, corner)
}

inline fn Canvas.record_tile(edit self, palette: Palette, corner: Place) {
  if corner.row == 0 { @colors[0] = [paper; lanes] }
  own_columns = first_lanes(min(tile_width, palette.camera.width - corner.column))
  @record(corner.column - columns_beside, own_columns << columns_beside)
}

// Takes the first pixel that's still bare, and paints all that show the same face.
inline fn Canvas.paint_faces(
  edit self,
  palette: Palette,
  surfaces: Surfaces,
  tile: Tile,
  corner: Place,
) {
  var bare = [u16.max_value(); painted_rows], shown = [u16(0); painted_rows]
  var bare_rows = u16.max_value()
  while bare_rows != 0 {
    first = bare_rows.trailing_zeros()
    lane = bare[first].trailing_zeros()
    (owner, face) = (tile.seen[first + 1].owner[lane], tile.seen[first + 1].face[lane])
    for row in 0..painted_rows {
      seen = tile.seen[row + 1]
      shown[row] = masks.bitmask_x16(k => (seen.owner[k] == owner) & (seen.face[k] == face))
    }

    for row in 0..painted_rows { bare[row] &= ~shown[row] }
    bare_rows = masks.bitmask_x16(row => bare[row] != 0)
    rows = masks.bitmask_x16(row => shown[row] != 0)
    match palette.brush(surfaces, owner, face) {
      :even(color) => for row in 0..painted_rows { @undercoat[row].set(shown[row], _ => color) }
      :hatched(Hatched { plain, inked, hatch }) => each_bit(rows, row => {
        left = corner.column - columns_beside
        ink = u16(ink_bits(hatch, left, corner.row - 1 + row, palette.pen, lanes))
        @undercoat[row].set(shown[row], _ => plain)
        @undercoat[row].set(shown[row] & ink, _ => inked)
      })
      :curved(curved) => each_bit(rows, row => {
        (xs, y, depths) = (tile.xs, tile.ys[row + 1], tile.seen[row + 1].depth)
        @undercoat[row].set(shown[row], k => curved.color(xs[k], y, F64(depths[k])))
      })
    }
  }
}

fn Canvas.tint(edit self, palette: Palette, tile: Tile, floods: Floods) {
  for row in 0..painted_rows {
    seen = tile.seen[row + 1]
    edit coat = @undercoat[row]
    for k in 0..lanes {
      if seen.owner[k] == sight.nobody or sight.is_cut(seen.owner[k]) { continue }

      // A depth is rounded, so it takes a whole tick to be sure of being in front of the face.
      point = palette.camera.from_view(tile.xs[k], tile.ys[row + 1], F64(seen.depth[k] - 1))
      water = floods.water_at(point) else continue
      finish = palette.finishes[sight.part_of(seen.owner[k])]
      color = colors.wet(rgb(coat.r[k], coat.g[k], coat.b[k]), finish, water)
      (coat.r[k], coat.g[k], coat.b[k]) = (color.r, color.g, color.b)
    }
  }
}

inline fn each_bit(bits: u64, visit: fn(Int)) {
  var remaining = bits
  while remaining != 0 {
    visit(masks.first_set_bit(remaining))
    remaining = masks.clear_first_set_bit(remaining)
  }
}

inline fn Canvas.finish_row(edit self, tile: Tile, row: Int) {
  (coat, weights) = (@undercoat[row], outline_weights(tile, row + 1))
  (overlapped, exposed) = (tile.overlapped[row + 1], tile.exposed[row + 1])
  var packed = [Color(0); lanes]
  if overlapped == 0 {
    for k in 0..lanes {
      packed[k] = colors.packed(colors.outlined(rgb(coat.r[k], coat.g[k], coat.b[k]), weights[k]))
    }
  } else {
    for k in 0..lanes {
      color = colors.outlined(rgb(coat.r[k], coat.g[k], coat.b[k]), weights[k])
      packed[k] = colors.packed(colors.marked(color, has_lane(overlapped, k), has_lane(exposed, k)))
    }
  }

  @colors[row] = packed
}

fn Canvas.draw_stroke(edit self, stroke: Stroke, corner: Place) {
  (left, top) = (corner.column - columns_beside, corner.row - 1)
  if stroke.distance(left, top) > F64(lanes + painted_rows) { return }
  for row in 0..painted_rows {
    for k in 0..lanes {
      under = colors.unpacked(@colors[row][k])
      @colors[row][k] = colors.packed(stroke.drawn_over(under, left + k, top + row))
    }
  }
}

// Shapes that share a surface share its faces, so no line is drawn at a seam between them. The
// first and last lanes aren't the tile's own, and their weights mean nothing.
inline fn outline_weights(tile: Tile, row: Int) -> [i32; lanes] {
  var weights = [i32(0); lanes]
  weigh(edit weights, tile.seen[row], tile.seen[row - 1], 1, 2)
  weigh(edit weights, tile.seen[row], tile.seen[row], 2, 0)
  weigh(edit weights, tile.seen[row], tile.seen[row + 1], 1, 2)
  weights
}

inline fn weigh(
  edit weights: [i32; lanes],
  here: sight.Seen,
  other: sight.Seen,
  beside: i32,
  in_line: i32,
) {
  (owner, face, other_owner, other_face) = (here.owner, here.face, other.owner, other.face)
  for k in 0..lanes {
    (left, right) = ((k + lanes - 1) % lanes, (k + 1) % lanes)
    weights[k] = weights[k]
      + (if (other_owner[left] == owner[k]) & (other_face[left] == face[k]) { 0 } else { beside })
      + (if (other_owner[right] == owner[k]) & (other_face[right] == face[k]) { 0 } else { beside })
      + (if (other_owner[k] == owner[k]) & (other_face[k] == face[k]) { 0 } else { in_line })
  }
}

// `top` is the strip's first row.
pub fn Canvas.paint_single(
  edit self,
  palette: Palette,
  surfaces: Surfaces,
  single: Single,
  top: Int,
) {
  match palette.brush(surfaces, single.label.owner, single.label.face) {
    :even(_) => {}  // Every pixel is like the one above it.
    :hatched(hatched) => @paint_hatched(hatched, palette.pen, single, top)
    :curved(curved) if curved.round.is_upright() =>
      @paint_upright(curved, palette.camera, single, top)
    :curved(curved) => @paint_curved(curved, palette.camera, single, top)
  }
}

simd fn Canvas.paint_hatched(edit self, brush: Hatched, pen: Pen, single: Single, top: Int) {
  (plain, inked) = (colors.packed(brush.plain), colors.packed(brush.inked))
  differences = [png.difference(plain, inked), png.difference(inked, plain)]
  for left in single.left..single.right by 64 {
    count = min(single.right - left, 64)
    var above = ink_bits(brush.hatch, left, top - 1, pen, count)
    for row in 0..tile_height {
      ink = ink_bits(brush.hatch, left, top + row, pen, count)
      edit changes = @rows[row]
      each_bit(ink ^ above, bit => {
        changes.push(Change {
          difference: differences[Int((ink >> bit) & 1)],
          column: u32(left + bit),
        })
      })

      above = ink
    }
  }
}

simd fn Canvas.paint_curved(edit self, brush: Curved, camera: Camera, single: Single, top: Int) {
  for left in single.left..single.right by lanes {
    xs = camera.view_xs(left)
    for row in 0..painted_rows {
      y = camera.view_y(top - 1 + row)
      var packed = [Color(0); lanes]
      for k in 0..lanes { packed[k] = brush.pixel(xs[k], y) }
      @colors[row] = packed
    }

    @record(left, first_lanes(single.right - left))
  }
}

// Down a column of an upright tube, only the rounding of depths to ticks can change the color. So
// just the few columns whose color is near a step are painted.
simd fn Canvas.paint_upright(edit self, brush: Curved, camera: Camera, single: Single, top: Int) {
  wobble = F32(0.51 / ticks_per_micrometre / brush.round.radius)
  y = camera.view_y(top)
  for left in single.left..single.right by lanes {
    xs = camera.view_xs(left)
    steady = masks.bitmask_x16(k => {
      colors.is_steady(brush.finish, brush.normal(xs[k], y, brush.depth(xs[k], y)), wobble)
    })

    each_bit(
      ~steady & first_lanes(single.right - left),
      lane => @paint_column(brush, camera, left + lane, top),
    )
  }
}

// Here each lane has a row.
inline fn Canvas.paint_column(edit self, brush: Curved, camera: Camera, column: Int, top: Int) {
  (x, ys) = (camera.view_x(column), camera.view_ys(top - 1))
  var packed = [Color(0); painted_rows]
  for k in 0..painted_rows { packed[k] = brush.pixel(x, ys[k]) }
  each_bit(masks.bitmask_x16(k => packed[k] != packed[min(k + 1, tile_height)]), row => {
    @rows[row].push(Change {
      difference: png.difference(packed[row + 1], packed[row]),
      column: u32(column),
    })
  })
}

inline fn first_lanes(count: Int) -> u16 { u16((1 << min(count, lanes)) - 1) }

// Notes which of `colors` differ from those above, in the lanes whose bits are set.
inline fn Canvas.record(edit self, left: Int, own_lanes: u16) {
  // Four rows share a mask, as the end of each loop over its bits is hard to predict.
  var changed = [u64(0); 4]
  for row in 0..tile_height {
    var differences = [Color(0); lanes]
    for k in 0..lanes {
      differences[k] = png.difference(@colors[row + 1][k], @colors[row][k])
    }

    @differences[row] = differences
    bits = masks.bitmask_x16(k => differences[k] != 0) & own_lanes
    changed[row / 4] |= u64(bits) << (row % 4 * lanes)
  }

  for group, bits in changed {
    each_bit(bits, bit => {
      (row, lane) = (4 * group + bit / lanes, bit % lanes)
      @rows[row].push(Change { difference: @differences[row][lane], column: u32(left + lane) })
    })
  }
}

// Compresses the strip that starts at row `top`, and leaves the canvas blank.
pub fn Canvas.flush(edit self, camera: Camera, top: Int, edit encoder: Encoder) {
  require top < camera.height
  claim encoder.rows == old encoder.rows + min(camera.height - top, tile_height)
  claim encoder.width == old encoder.width

  if top == 0 { @rows[0] = first_row(@rows[0], camera.width) }
  for row in @rows.first_items(camera.height - top) { encoder.add_row(row) }
  for edit row in @rows { row.clear() }
}

// A canvas has paper above the picture's first row, where a PNG has black.
fn first_row(changes: [Change], width: Int) -> List<Change> {
  var row = List.filled_by(width, column => Change { difference: paper, column: u32(column) })
  for Change { difference, column } in changes {
    row[column].difference = png.difference(difference, png.difference(0, paper))
  }

  row
}

const paper: Color = colors.packed(colors.paper)
