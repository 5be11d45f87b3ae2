// Sorts shapes into the tiles of one band of the picture, so that a pixel only meets the shapes
// that matter to it. The band is halved again and again, and each half keeps fewer of them.
import ./bounds { Patch }
import ./camera { Camera }
import ./solids { Solid }
import ./spans
import ./stage { Run, Stage }
import ./surfaces { Surfaces }

// A pixel's outline depends on its neighbors, and it's stored as its difference from the one above.
// So these pixels around a tile are traced with it, and no tile needs another's results.
pub const columns_beside = 1
pub const rows_above = 2
const rows_below = 1

pub const tile_width = spans.lanes - 2 * columns_beside
pub const tile_height = 15
pub const traced_rows = rows_above + tile_height + rows_below

// A strip is one tile high.
const strips_per_band = 4
pub const band_height = strips_per_band * tile_height

// A shape in a tile. Its part is watched if it may overlap another there.
pub data Entry { item: u32, is_watched: Bool }

// A tile that has some shapes, which are the band's entries in `start..end`.
pub data Cell { left: Int, start: Size, end: Size }

pub type Band {
  top: Int,
  // Shapes are only placed once they're needed, so each band numbers its own faces.
  pub readonly surfaces: Surfaces = Surfaces(),
  pub readonly wedge: Solid? = none,
  solids: List<Solid> = [],
  // For each of the stage's items, 0 or else one more than its place in `solids`.
  solid_numbers: List<u32> = [],
  // Each strip's cells, from the left.
  pub readonly strips: List<List<Cell>>,
  pub readonly entries: List<Entry> = [],
  // The shapes of each region that's being divided, from the largest.
  stack: List<Entry> = [],
}

// Some of a band's tiles, which are counted from its first.
data Region { left: Int, right: Int, top: Int, bottom: Int }

pub fn Band.new(stage: Stage, top: Int) -> Band {
  count = min(stage.camera.height - top, band_height).ceil_div(tile_height)
  var band = Band { top, strips: List.filled(count, List<Cell>()) }
  whole = Region { left: 0, right: stage.camera.width.ceil_div(tile_width), top: 0, bottom: count }
  (_, rows) = band.traced_pixels(whole, stage.camera)
  for index, item in stage.items {
    if item.rows.meets(rows) {
      is_watched =
        stage.suspects.map(all => all.any(it => it.first == index or it.second == index)) else true
      band.stack.push(Entry { item: u32(index), is_watched })
    }
  }

  if band.stack.is_empty() { return band }
  band.solid_numbers = List.filled(stage.items.size, u32(0))
  if stage.scene.wedge is some(wedge) {
    band.wedge = Solid.of_wedge(wedge, stage.camera, edit band.surfaces)
  }

  band.sort(stage, whole, 0)
  band
}

// The solid of an item that's in one of the band's tiles.
pub inline fn Band.solid(self, item: u32) -> read Solid { @solids[@solid_numbers[item] - 1] }

fn Band.place(edit self, stage: Stage, item: u32) {
  if @solid_numbers[item] != 0 { return }
  @solids.push(Solid.of_shape(stage.shape(stage.items[item]), stage.camera, edit @surfaces))
  @solid_numbers[item] = u32(@solids.size)
}

// The columns and the rows that are traced for a region.
inline fn Band.traced_pixels(self, region: Region, camera: Camera) -> (Run, Run) {
  columns = Run {
    start: i16(max(region.left * tile_width - columns_beside, 0)),
    end: i16(min(region.right * tile_width + columns_beside, camera.width)),
  }

  rows = Run {
    start: i16(max(@top + region.top * tile_height - rows_above, 0)),
    end: i16(min(@top + region.bottom * tile_height + rows_below, camera.height)),
  }

  (columns, rows)
}

inline fn patch_of(columns: Run, rows: Run, camera: Camera) -> Patch {
  (left, right) = (camera.view_x(columns.start), camera.view_x(columns.end - 1))
  (top, bottom) = (camera.view_y(rows.start), camera.view_y(rows.end - 1))
  Patch { xs: [left, right, left, right], ys: [top, top, bottom, bottom] }
}

// The shapes that may matter to the region are on the stack from `first`.
simd fn Band.sort(edit self, stage: Stage, region: Region, first: Size) {
  (columns, rows) = @traced_pixels(region, stage.camera)
  patch = patch_of(columns, rows, stage.camera)
  own = @stack.size
  for at in first..own {
    entry = @stack[at]
    item = stage.items[entry.item]
    if not (item.columns.meets(columns) & item.rows.meets(rows)) { continue }
    @place(stage, entry.item)
    if bounds.of_solid(@solid(entry.item), patch) is not none { @stack.push(entry) }
  }

  if @stack.size == own { return }
  if region.is_one_tile() {
    start = @entries.size
    @entries.extend(@stack[own..])
    @strips[region.top].push(Cell { left: region.left * tile_width, start, end: @entries.size })
  } else {
    region.divide(piece => @sort(stage, piece, own))
  }

  @stack.truncate(own)
}

inline fn Region.is_one_tile(self) -> Bool { @right - @left == 1 and @bottom - @top == 1 }

// Visits the halves of a wide region, or else the quarters, those on the left first.
inline fn Region.divide(self, visit: fn(Region)) {
  (width, height) = (@right - @left, @bottom - @top)
  across = (width + 1) / 2
  down = if width >= 2 * height { height } else { (height + 1) / 2 }
  var left = @left
  while left < @right {
    var top = @top
    while top < @bottom {
      visit(Region {
        left,
        right: min(left + across, @right),
        top,
        bottom: min(top + down, @bottom),
      })

      top += down
    }

    left += across
  }
}
