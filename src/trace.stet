// Follows the lines of sight of one tile's pixels, and of the pixels around it.
import masks
import ./camera { Camera }
import ./culling { Window }
import ./lines { Lines }
import ./overlaps { Overlaps, Place }
import ./sight { Clashes, Layer, PartIndex, Seen }
import ./solids { Solid }
import ./spans { SpanRow, Spans, lanes }
import ./stage { Run, Stage }
import ./tiles { Band, Mixed, columns_beside, rows_above, tile_height, tile_width, traced_rows }

// The working space for one tile. Its lists keep their room from tile to tile, so that they seldom
// allocate, and yet have no limit.
pub type Tile {
  // Where each column and each row is in view space.
  pub readonly xs: [F64; lanes] = [0.0; lanes],
  pub readonly ys: [F64; traced_rows] = [0.0; traced_rows],
  pub readonly seen: [Seen; traced_rows] = [sight.nothing; traced_rows],
  // For each row, a bit for each line that has an overlap, and for each that shows one.
  pub readonly overlapped: [u16; traced_rows] = [0; traced_rows],
  pub readonly exposed: [u16; traced_rows] = [0; traced_rows],
  rows: List<Lines> = List.filled(traced_rows, Lines()),
  found: List<Clashes> = [],
}

pub fn Tile.new() -> Tile { Tile {} }

// `top` is the first row of the cell's strip.
pub simd fn Tile.trace(
  edit self,
  stage: Stage,
  band: Band,
  top: Int,
  cell: Mixed,
  edit overlaps: Overlaps,
) {
  corner = Place { row: top, column: cell.left }
  @aim(stage.camera, corner)
  if cell.has_wedge and band.wedge is some(wedge) {
    for row in 0..traced_rows { @rows[row].begin(wedge.cross(@xs, @ys[row], true)) }
  } else {
    for row in 0..traced_rows { @rows[row].begin(spans.empty) }
  }

  entries = band.entries[cell.start..cell.end]
  for index, entry in entries {
    item = stage.items[entry.item]
    rows = traced(item.rows, top, stage.camera.height)

    // Each call is compiled for its own kind of step.
    if item.is_hole {
      @apply(band.solid(entry.item), rows, true)
    } else {
      @apply(band.solid(entry.item), rows, false)
    }

    is_last = index + 1 == entries.size or stage.items[entries[index + 1].item].part != item.part
    if is_last {
      for edit row in @rows { row.finish_part(item.part, entry.is_watched) }
    }
  }

  for row in 0..traced_rows { @seen[row] = @rows[row].seen() }
  (@overlapped, @exposed) = ([0; traced_rows], [0; traced_rows])
  if not cell.window.is_empty() {
    @find_overlaps(stage.camera, corner, cell.window, edit overlaps)
  }
}

// A line that would be outside the picture repeats the nearest one inside, so no outline is drawn
// along the picture's edge.
inline fn Tile.aim(edit self, camera: Camera, corner: Place) {
  for lane in 0..lanes {
    @xs[lane] = camera.view_x((corner.column - columns_beside + lane).clamp(0, camera.width - 1))
  }

  for row in 0..traced_rows {
    @ys[row] = camera.view_y((corner.row - rows_above + row).clamp(0, camera.height - 1))
  }
}

// Which of a tile's traced rows are among the picture's `rows`, or repeat one that is.
inline fn traced(rows: Run, top: Int, height: Int) -> Run {
  Run {
    start: if rows.start == 0 { 0 } else { i16(max(rows.start - top + rows_above, 0)) },
    end: if rows.end == height {
      traced_rows
    } else {
      i16(min(rows.end - top + rows_above, traced_rows))
    },
  }
}

inline fn Tile.apply(edit self, solid: Solid, rows: Run, is_hole: Bool) {
  edit lines = @rows[rows.start..rows.end]
  solid.cross_rows(
    @xs,
    @ys[rows.start..rows.end],
    is_hole,
    (row, span) => lines[row].apply(is_hole, span),
  )
}

// The pixels around the tile are marked, but it's for their own tiles to report them.
inline fn Tile.find_overlaps(
  edit self,
  camera: Camera,
  corner: Place,
  window: Window,
  edit overlaps: Overlaps,
) {
  own_columns = u16(((1 << min(tile_width, camera.width - corner.column)) - 1) << columns_beside)
  bottom = min(corner.row + tile_height, camera.height)
  for row in 0..traced_rows {
    start = Place { row: corner.row - rows_above + row, column: corner.column - columns_beside }
    own_lines = if corner.row <= start.row < bottom { own_columns } else { 0 }
    depth = @seen[row].depth
    var overlapped: u16 = 0, exposed: u16 = 0
    for edit layer in @rows[row].layers { layer.clip(window.near, window.far) }
    sight.arrange(edit @rows[row].layers)
    for at in 0..@rows[row].layers.size {
      sight.find_clashes(@rows[row].layers, at, edit @found)
      for clashes in @found {
        overlapped |= clashes.lines
        exposed |= masks.bitmask_x16(
          k => (clashes.near[k] <= depth[k]) & (depth[k] < clashes.far[k])
        )
        lines = clashes.lines & own_lines
        if lines != 0 { overlaps.add(start, Clashes { ..clashes, lines }) }
      }
    }

    (@overlapped[row], @exposed[row]) = (overlapped, exposed)
    @rows[row].layers.clear()
  }
}
