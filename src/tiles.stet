// Sorts shapes into the tiles of one band of the picture, so that a pixel only meets the shapes
// that matter to it. The band is halved again and again, and each half keeps fewer of them.
import ./bounds { Patch }
import ./camera { Camera }
import ./culling { Candidate, Culler, Entry, Window }
import ./fits { Suspect }
import ./sight { Label }
import ./solids { Solid }
import ./spans
import ./stage { Run, Stage }
import ./surfaces { Surfaces }

// A pixel's outline depends on its neighbors, and it's stored as its difference from the one above.
// So these pixels around a tile are traced with it, and no tile needs another's results.
pub const columns_beside = 1
pub const rows_above = 2
const rows_below = 1

pub const tile_width = spans.lanes - 2 * columns_beside
pub const tile_height = 15
pub const traced_rows = rows_above + tile_height + rows_below

// A strip is one tile high.
const strips_per_band = 4
pub const band_height = strips_per_band * tile_height

// A stretch of a strip that isn't just paper.
pub type Segment = mixed(Mixed) | single(Single)

// A tile whose pixels have to be traced. Its shapes are the band's entries in `start..end`.
pub data Mixed { left: Int, start: Size, end: Size, has_wedge: Bool, window: Window }

// Columns whose pixels all show the same face, as do the pixels around them.
pub data Single { left: Int, right: Int, label: Label }

pub type Band {
  top: Int = 0,
  // Shapes are only placed once they're needed, so each band numbers its own faces.
  pub readonly surfaces: Surfaces = Surfaces(),
  pub readonly wedge: Solid? = none,
  solids: List<Solid> = [],
  // For each of the stage's items, 0 or else one more than its place in `solids`.
  solid_numbers: List<u32> = [],
  // Each strip's segments, from the left.
  pub readonly strips: List<List<Segment>> = [],
  pub readonly entries: List<Entry> = [],
  // The shapes and the suspects of each region that's being divided, from the largest.
  stack: List<Entry> = [],
  suspects: List<Suspect> = [],
  culler: Culler = Culler(),
}

// What matters to a region. Its shapes and its suspects are the tops of their stacks.
data Contents { first: Size, first_suspect: Size, has_wedge: Bool, window: Window }

// Over more tiles than this, bounds are too loose to be worth working out.
const widest_culled = 16

// Some of a band's tiles, which are counted from its first.
data Region { left: Int, right: Int, top: Int, bottom: Int }

pub fn Band.new() -> Band { Band {} }

// Makes this the band that starts at row `top`.
pub fn Band.fill(edit self, stage: Stage, top: Int) {
  require 0 <= top < stage.camera.height
  claim @strips.size == min(stage.camera.height - top, band_height).ceil_div(tile_height)

  count = min(stage.camera.height - top, band_height).ceil_div(tile_height)
  @clear(top, count)
  whole = Region { left: 0, right: stage.camera.width.ceil_div(tile_width), top: 0, bottom: count }
  (_, rows) = @traced_pixels(whole, stage.camera)
  stage.each_item_in(rows, item => @stack.push(Entry { item, is_watched: false }))
  if @stack.is_empty() and not stage.has_water() { return }

  @solid_numbers.grow_to(stage.items.size, 0)
  @wedge = stage.scene.wedge.map(wedge => Solid.of_wedge(wedge, stage.camera, edit @surfaces))
  if stage.suspects is some(all) {
    for pair in all {
      if stage.items[pair.first].rows.meets(rows) and stage.items[pair.second].rows.meets(rows) {
        @suspects.push(pair)
      }
    }
  }

  contents = Contents { first: 0, first_suspect: 0, has_wedge: true, window: culling.every_depth }
  @sort(stage, whole, contents)
}

fn Band.clear(edit self, top: Int, strip_count: Int) {
  @top = top
  @strips.truncate(strip_count)
  @strips.grow_to(strip_count, [])
  for edit segments in @strips { segments.clear() }
  @surfaces.clear()
  @solids.clear()
  @solid_numbers.clear()
  @entries.clear()
  @stack.clear()
  @suspects.clear()
}

// The solid of an item that's in one of the band's tiles.
pub inline fn Band.solid(self, item: u32) -> read Solid { @solids[@solid_numbers[item] - 1] }

pub spec fn Band.placed(self, item: u32) -> Solid {
  @solids.get((@solid_numbers.get(item) else 0) - 1) else Solid {}
}

inline fn Band.place(edit self, stage: Stage, item: u32) {
  if @solid_numbers[item] != 0 { return }
  @solids.push(Solid.of_shape(stage.shape(stage.items[item]), stage.camera, edit @surfaces))
  @solid_numbers[item] = u32(@solids.size)
}

// The columns and the rows that are traced for a region.
inline fn Band.traced_pixels(self, region: Region, camera: Camera) -> (Run, Run) {
  columns = Run {
    start: i16(max(region.left * tile_width - columns_beside, 0)),
    end: i16(min(region.right * tile_width + columns_beside, camera.width)),
  }

  rows = Run {
    start: i16(max(@top + region.top * tile_height - rows_above, 0)),
    end: i16(min(@top + region.bottom * tile_height + rows_below, camera.height)),
  }

  (columns, rows)
}

inline fn patch_of(columns: Run, rows: Run, camera: Camera) -> Patch {
  (left, right) = (camera.view_x(columns.start), camera.view_x(columns.end - 1))
  (top, bottom) = (camera.view_y(rows.start), camera.view_y(rows.end - 1))
  Patch { xs: [left, right, left, right], ys: [top, top, bottom, bottom] }
}

simd fn Band.sort(edit self, stage: Stage, region: Region, outer: Contents) {
  claim @strips.size == old @strips.size

  (columns, rows) = @traced_pixels(region, stage.camera)
  var own = Contents { ..outer, first: @stack.size }
  suspect_count = @suspects.size
  is_culled = region.right - region.left <= widest_culled
  if not is_culled {
    for at in outer.first..own.first {
      if stage.items[@stack[at].item].columns.meets(columns) { @stack.push(@stack[at]) }
    }
  } else {
    @cull(stage, columns, rows, outer)
    own = Contents {
      ..own,
      first_suspect: suspect_count,
      has_wedge: @culler.needs_wedge,
      window: @culler.window,
    }
  }

  if @stack.size > own.first or stage.has_water() {
    // The picture's first row has no pixels above it, so its tiles are always traced.
    must_trace = @top + region.top == 0 or stage.has_water()
    if is_culled and not must_trace and @culler.only_face() is some(label) {
      @push_single(region, label, stage.camera)
    } else if region.is_one_tile() {
      @push_mixed(stage, region, own)
    } else {
      region.divide(piece => @sort(stage, piece, own))
    }
  }

  @stack.truncate(own.first)
  @suspects.truncate(suspect_count)
}

inline fn Band.push_single(edit self, region: Region, label: Label, camera: Camera) {
  (left, right) = (region.left * tile_width, min(region.right * tile_width, camera.width))
  for edit segments in @strips[region.top..region.bottom] {
    if edit segments.last() is some(:single(last)) and last.right == left and last.label == label {
      last.right = right
    } else {
      segments.push(:single(Single { left, right, label }))
    }
  }
}

inline fn Band.push_mixed(edit self, stage: Stage, region: Region, contents: Contents) {
  start = @entries.size
  for at in contents.first..@stack.size {
    @place(stage, @stack[at].item)
    @entries.push(@stack[at])
  }

  Contents { has_wedge, window, .. } = contents
  left = region.left * tile_width
  @strips[region.top].push(:mixed(Mixed { left, start, end: @entries.size, has_wedge, window }))
}

// Pushes those of the outer region's shapes and suspects that matter to these pixels.
inline fn Band.cull(edit self, stage: Stage, columns: Run, rows: Run, outer: Contents) {
  patch = patch_of(columns, rows, stage.camera)
  @culler.begin(
    if outer.has_wedge and @wedge is some(wedge) { bounds.of_solid(wedge, patch) } else { none }
  )
  for at in outer.first..@stack.size {
    number = @stack[at].item
    item = stage.items[number]
    if not (item.columns.meets(columns) & item.rows.meets(rows)) { continue }

    // A small shape's box will do, so a fine hole that's hidden is never placed at all.
    is_small = (item.columns.length() < columns.length()) & (item.rows.length() < rows.length())
    found = if is_small {
      bounds.between(item.near, item.far)
    } else {
      @place(stage, number)
      bounds.of_solid(@solid(number), patch) else continue
    }

    @culler.offer(item.part, Candidate { bounds: found, item: number, is_hole: item.is_hole })
  }

  if stage.suspects is none { @culler.watch_everything() }
  for at in outer.first_suspect..@suspects.size {
    if @culler.watch(@suspects[at], outer.window) { @suspects.push(@suspects[at]) }
  }

  @culler.cull(edit @stack)
}

inline fn Region.is_one_tile(self) -> Bool { @right - @left == 1 and @bottom - @top == 1 }

// Visits the halves of a wide region, or else the quarters, those on the left first.
inline fn Region.divide(self, visit: fn(Region)) {
  (width, height) = (@right - @left, @bottom - @top)
  across = (width + 1) / 2
  down = if width >= 2 * height { height } else { (height + 1) / 2 }
  var left = @left
  while left < @right {
    var top = @top
    while top < @bottom {
      visit(Region {
        left,
        right: min(left + across, @right),
        top,
        bottom: min(top + down, @bottom),
      })

      top += down
    }

    left += across
  }
}
