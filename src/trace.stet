// Follows the lines of sight of one tile's pixels, and of the pixels around it.
import ./camera { Camera }
import ./culling { Entry }
import ./lines { Built, Crossing, Lines, Pixels }
import ./overlaps { Overlaps, PartPair, Place }
import ./sight { PartIndex, Seen }
import ./solids { Solid }
import ./spans { SpanRow, lanes }
import ./stage { Item, Run, Stage }
import ./tiles { Band, Mixed, columns_beside, rows_above, tile_height, tile_width, traced_rows }

// The working space for one tile. Its lists keep their room from tile to tile, so that they seldom
// allocate, and yet have no limit.
pub type Tile {
  // Where each column and each row is in view space.
  pub readonly xs: [F64; lanes] = [0.0; lanes],
  pub readonly ys: [F64; traced_rows] = [0.0; traced_rows],
  pub readonly seen: [Seen; traced_rows] = [sight.nothing; traced_rows],
  // For each row, a bit for each line that has an overlap, and for each that shows one.
  pub readonly overlapped: [u16; traced_rows] = [0; traced_rows],
  pub readonly exposed: [u16; traced_rows] = [0; traced_rows],
  rows: List<Lines> = List.filled(traced_rows, Lines()),
}
  claim @rows.size == traced_rows

pub fn Tile.new() -> Tile { Tile {} }

// One of a tile's shapes, which is crossed in the traced rows `start..end`.
pub spec data Step {
  part: PartIndex,
  is_hole: Bool,
  is_watched: Bool,
  solid: Solid,
  start: Int,
  end: Int,
}

pub spec fn step_of(entry: Entry, stage: Stage, band: Band, top: Int) -> Step {
  Item { part, is_hole, rows, .. } = (stage.items.get(entry.item) else Item { part: 0, step: 0 })
  Step {
    part,
    is_hole,
    is_watched: entry.is_watched,
    solid: band.placed(entry.item),
    start: if rows.start == 0 { 0 } else { rows.start - top + rows_above },
    end: if rows.end == stage.camera.height { traced_rows } else { rows.end - top + rows_above },
  }
}

// All that a tile's pixels depend on, apart from the wedge.
pub spec data Task { steps: List<Step>, xs: [F64; lanes], ys: [F64; traced_rows] }

type Row = Int where 0 <= it < traced_rows

// Where a row crosses one part's own shapes, in order, among the first `count` steps.
spec fn Task.crossings(self, part: PartIndex, row: Row, count: Int) -> [Crossing] {
  decreases count
  claim if every i in 0..min(count, @steps.size) { @steps[i].part != part } { result.is_empty() }

  if not (0 < count <= @steps.size) { return [] }
  (step, before) = (@steps[count - 1], @crossings(part, row, count - 1))
  if step.part != part or not (step.start <= row < step.end) { return before }
  before
    + [Crossing { is_hole: step.is_hole, span: step.solid.crossing(@xs, @ys[row], step.is_hole) }]
}

// Each part whose last step is among the first `count`.
spec fn Task.finished(self, row: Row, count: Int) -> [Built] {
  decreases count

  if not (0 < count <= @steps.size) { return [] }
  (Step { part, is_watched, .. }, before) = (@steps[count - 1], @finished(row, count - 1))
  if any i in count..@steps.size { @steps[i].part == part } { return before }
  before + [Built { part, is_watched, crossings: @crossings(part, row, count) }]
}

pub spec fn Task.parts(self, row: Row) -> [Built] { @finished(row, @steps.size) }

// `top` is the first row of the tile's strip.
pub simd fn Tile.trace(
  edit self,
  stage: Stage,
  band: Band,
  top: Int,
  mixed: Mixed,
  edit overlaps: Overlaps,
) {
  require mixed.start <= mixed.end <= band.entries.size

  spec steps = band.entries[mixed.start..mixed.end].map(entry => step_of(entry, stage, band, top))

  // Each pixel shows the nearest metal that the wedge leaves, where a part is made of its own
  // steps.
  claim every row in 0..traced_rows {
    lines.is_view_of(
      @seen[row],
      Task { steps, xs: @xs, ys: @ys }.parts(row),
      cut_of(band, mixed, @xs, @ys[row]),
    )
  }

  // Two watched parts that share a depth in the window, behind one of its own pixels, are reported.
  claim every row in 0..traced_rows {
    parts = Task { steps, xs: @xs, ys: @ys }.parts(row)
    every k in 0..lanes {
      every pair: PartPair {
        if is_own(stage.camera, top, mixed.left, row, k)
            and lines.is_caught(parts, mixed.window, pair, k) {
          overlaps.by_pair.has(pair)
        }
      }
    }
  }

  // No pair is lost, and one is only added if it shares a depth on some line.
  claim every pair: PartPair {
    if (old overlaps).by_pair.has(pair) {
      overlaps.by_pair.has(pair)
    } else {
      not overlaps.by_pair.has(pair) or any row in 0..traced_rows {
        lines.do_overlap(Task { steps, xs: @xs, ys: @ys }.parts(row), pair)
      }
    }
  }

  corner = Place { row: top, column: mixed.left }
  @aim(stage.camera, corner)
  for row in 0..traced_rows {
    @rows[row].begin(cut_of(band, mixed, @xs, @ys[row]), mixed.window)
  }

  spec task = Task { steps, xs: @xs, ys: @ys }
  @build(stage, band, top, band.entries[mixed.start..mixed.end], proof_only(task))
  for row in 0..traced_rows { @seen[row] = @rows[row].seen() }
  (@overlapped, @exposed) = ([0; traced_rows], [0; traced_rows])
  if not mixed.window.is_empty() { @find_overlaps(stage.camera, corner, edit overlaps) }
}

inline fn cut_of(band: Band, mixed: Mixed, xs: [F64; lanes], y: F64) -> SpanRow {
  claim result.is_valid()

  if mixed.has_wedge and band.wedge is some(wedge) { wedge.cross(xs, y, true) } else { spans.empty }
}

spec fn Tile.is_aimed_like(self, other: Tile) -> Bool {
  identical(@xs, other.xs) and identical(@ys, other.ys) and every row in 0..traced_rows {
    @rows[row].cut == other.rows[row].cut and @rows[row].window == other.rows[row].window
  }
}

inline fn Tile.build(
  edit self,
  stage: Stage,
  band: Band,
  top: Int,
  entries: [Entry],
  task: ProofOnly<Task>,
) {
  require every entry in entries { entry.item < stage.items.size }

  // The shapes are in the scene's order.
  require every i in 1..entries.size {
    entries[i - 1].item < entries[i].item
      and stage.items[entries[i - 1].item].part <= stage.items[entries[i].item].part
  }

  proved require identical(task.xs, @xs), identical(task.ys, @ys), task.steps.size == entries.size
  proved require every i in 0..entries.size {
    identical(task.steps[i], step_of(entries[i], stage, band, top))
  }

  proved require every row in 0..traced_rows {
    @rows[row].parts.is_empty() and @rows[row].crossings.is_empty()
  }

  claim every row in 0..traced_rows { @rows[row].parts == task.parts(row) }
  claim @is_aimed_like(old self)

  spec steps = task.steps
  proof parts_are_in_order(steps)
  for index, entry in entries {
    invariant every row in 0..traced_rows { @rows[row].parts == task.finished(row, index) }
    invariant index == entries.size or every row in 0..traced_rows {
      @rows[row].crossings == task.crossings(steps[index].part, row, index)
    }

    invariant index == entries.size or every row in 0..traced_rows {
      every built in @rows[row].parts { built.part < steps[index].part }
    }

    item = stage.items[entry.item]
    rows = traced(item.rows, top, stage.camera.height)

    // Each call is compiled for its own kind of step.
    if item.is_hole {
      @apply(band.solid(entry.item), rows, true)
    } else {
      @apply(band.solid(entry.item), rows, false)
    }

    prove every row in 0..traced_rows {
      @rows[row].crossings == task.crossings(item.part, row, index + 1)
    }

    is_last = index + 1 == entries.size or stage.items[entries[index + 1].item].part != item.part
    if is_last { @finish_part(item.part, entry.is_watched) }
  }
}

proof fn parts_are_in_order(steps: [Step]) {
  require every i in 1..steps.size { steps[i - 1].part <= steps[i].part }
  claim every j in 0..steps.size {
    every i in 0..j { steps[i].part <= steps[j].part }
  }
}

// A line that would be outside the picture repeats the nearest one inside, so no outline is drawn
// along the picture's edge.
inline fn Tile.aim(edit self, camera: Camera, corner: Place) {
  for lane in 0..lanes {
    @xs[lane] = camera.view_x((corner.column - columns_beside + lane).clamp(0, camera.width - 1))
  }

  for row in 0..traced_rows {
    @ys[row] = camera.view_y((corner.row - rows_above + row).clamp(0, camera.height - 1))
  }
}

// Which of a tile's traced rows are among the picture's `rows`, or repeat one that is.
inline fn traced(rows: Run, top: Int, height: Int) -> Run {
  Run {
    start: if rows.start == 0 { 0 } else { i16(max(rows.start - top + rows_above, 0)) },
    end: if rows.end == height {
      traced_rows
    } else {
      i16(min(rows.end - top + rows_above, traced_rows))
    },
  }
}

inline fn Tile.apply(edit self, solid: Solid, rows: Run, is_hole: Bool) {
  claim @is_aimed_like(old self)
  claim every row in 0..traced_rows {
    if rows.start <= row < rows.end {
      @rows[row].follows((old @rows)[row], is_hole, solid.crossing(@xs, @ys[row], is_hole))
    } else {
      identical(@rows[row], (old @rows)[row])
    }
  }

  apply_to_all(edit @rows[rows.start..rows.end], solid, @xs, @ys[rows.start..rows.end], is_hole)
}

inline fn apply_to_all(
  edit rows: [Lines],
  solid: Solid,
  xs: [F64; lanes],
  ys: [F64],
  is_hole: Bool,
) {
  proved require rows.size == ys.size
  claim every row in 0..rows.size {
    rows[row].follows((old rows)[row], is_hole, solid.crossing(xs, ys[row], is_hole))
  }

  spec before = rows
  solid.cross_rows(xs, ys, is_hole, (at, span) => {
    invariant every row in at..rows.size { identical(rows[row], before[row]) }
    invariant every row in 0..at {
      rows[row].follows(before[row], is_hole, solid.crossing(xs, ys[row], is_hole))
    }

    rows[at].apply(is_hole, span)
  })
}

inline fn Tile.finish_part(edit self, part: PartIndex, is_watched: Bool) {
  proved require every row in 0..traced_rows {
    every built in @rows[row].parts { built.part < part }
  }

  claim @is_aimed_like(old self)
  claim every row in 0..traced_rows { @rows[row].finishes((old @rows)[row], part, is_watched) }

  for at in 0..traced_rows { @rows[at].finish_part(part, is_watched) }
}

// Whether a traced pixel is in the tile, and in the picture.
pub spec fn is_own(camera: Camera, top: Int, left: Int, row: Int, lane: Int) -> Bool {
  (down, across) = (row - rows_above, lane - columns_beside)
  0 <= down < min(tile_height, camera.height - top)
    and 0 <= across < min(tile_width, camera.width - left)
}

inline fn own_lanes(count: Int) -> u16 {
  require 1 <= count <= tile_width
  claim every k in 0..lanes {
    spans.has_lane(result, k) == (0 <= k - columns_beside < count)
  }

  u16(((1 << count) - 1) << columns_beside)
}

// The pixels around the tile are marked, but it's for their own tiles to report them.
inline fn Tile.find_overlaps(edit self, camera: Camera, corner: Place, edit overlaps: Overlaps) {
  claim (old self).has_reported(traced_rows, camera, corner, overlaps)
  claim (old self).explains(old overlaps, overlaps)

  own_columns = own_lanes(min(tile_width, camera.width - corner.column))
  bottom = min(corner.row + tile_height, camera.height)
  for row in 0..traced_rows {
    invariant (old self).has_reported(row, camera, corner, overlaps)

    start = Place { row: corner.row - rows_above + row, column: corner.column - columns_beside }
    own_lines = if corner.row <= start.row < bottom { own_columns } else { 0 }
    pixels = Pixels { start, own_lines, depths: @seen[row].depth }
    marks = @rows[row].find_overlaps(pixels, edit overlaps)
    (@overlapped[row], @exposed[row]) = (marks.overlapped, marks.exposed)
  }
}

spec fn Tile.has_reported(
  self,
  count: Int,
  camera: Camera,
  corner: Place,
  overlaps: Overlaps,
) -> Bool {
  every row in 0..min(count, traced_rows) {
    every k in 0..lanes {
      every pair: PartPair {
        if is_own(camera, corner.row, corner.column, row, k)
            and lines.is_caught(@rows[row].parts, @rows[row].window, pair, k) {
          overlaps.by_pair.has(pair)
        }
      }
    }
  }
}

spec fn Tile.explains(self, before: Overlaps, after: Overlaps) -> Bool {
  every pair: PartPair {
    if before.by_pair.has(pair) {
      after.by_pair.has(pair)
    } else {
      not after.by_pair.has(pair)
        or any row in 0..traced_rows { lines.do_overlap(@rows[row].parts, pair) }
    }
  }
}
