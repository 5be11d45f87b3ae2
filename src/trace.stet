// Follows every pixel's line of sight through the scene, one tile at a time, on all cores.
import masks
import parallel
import ./camera { Camera }
import ./overlaps { Overlaps, Place }
import ./scene { Operation, Scene }
import ./sight { Clash, Layer, PartIndex, Sight }
import ./solids { Solid }
import ./spans { Depth, Face, Span, Spans }
import ./surfaces { Surfaces }
import ./tiles { Footprint, tile_size }

pub type Kind = background | own_face | cut_face

// Overlapping metal is exposed if it's what the pixel shows. Otherwise it's behind that, or in the
// wedge.
pub type Overlap = clear | hidden | exposed

pub data Pixel {
  kind: Kind = :background,
  overlap: Overlap = :clear,
  part: PartIndex = 0,
  face: Face = 0,
  depth: Depth = 0,
}

// The pixels are in rows, from the top.
pub data View { camera: Camera, surfaces: Surfaces, pixels: List<Pixel>, overlaps: Overlaps }

pub fn View.row(self, row: Int) -> [Pixel] {
  @pixels[row * @camera.width..(row + 1) * @camera.width]
}

data Item { part: PartIndex, operation: Operation, solid: Solid }

// A scene in view space. There's an item and a footprint for each step of each part, in order.
data Stage { camera: Camera, items: List<Item>, footprints: List<Footprint>, wedge: Solid? }

pub fn trace(scene: Scene, camera: Camera) -> View {
  var surfaces = Surfaces()
  stage = Stage(scene, camera, edit surfaces)
  var pixels = List.filled(camera.width * camera.height, Pixel {})
  bounds = List.filled_by(camera.height.ceil_div(tile_size) + 1, band => {
    min(band * tile_size, camera.height) * camera.width
  })

  by_band = parallel.map_parts(edit pixels, bounds, (number, edit band) => {
    stage.trace_band(number * tile_size, edit band)
  })

  var overlaps = Overlaps()
  for found in by_band { overlaps.merge(found) }
  View { camera, surfaces, pixels, overlaps }
}

fn Stage.new(scene: Scene, camera: Camera, edit surfaces: Surfaces) -> Stage {
  var stage = Stage { camera, items: [], footprints: [], wedge: none }
  for index, part in scene.parts {
    for step in part.steps {
      solid = Solid.of_shape(step.shape, camera, edit surfaces)
      stage.items.push(Item { part: PartIndex(index), operation: step.operation, solid })
      stage.footprints.push(Footprint(step.shape, camera))
    }
  }

  if scene.wedge is some(wedge) { stage.wedge = Solid.of_wedge(wedge, camera, edit surfaces) }
  stage
}

// The working space for one tile. Its lists keep their room from tile to tile, so that they seldom
// allocate, and yet have no limit.
type Tile {
  left: Int = 0,
  top: Int,
  height: Int,
  xs: [F64; tile_size] = [0.0; tile_size],
  // For each pixel, the spans of the part that's being built. Holes can reach nothing else.
  building: List<Spans> = List.filled(tile_size * tile_size, Spans()),
  // For each row, a bit for each pixel at which that part has had metal.
  started: [u16; tile_size] = [0; tile_size],
  // For each pixel, the parts that are finished.
  sights: List<Sight> = List.filled(tile_size * tile_size, Sight()),
  clashes: List<Clash> = [],
}

fn Stage.trace_band(self, top: Int, edit band: [Pixel]) -> Overlaps {
  var tile = Tile { top, height: band.size / @camera.width }, overlaps = Overlaps()
  for number, indexes in tiles.sort_band(@footprints, top, @camera.width) {
    if indexes.is_empty() { continue }
    tile.left = number * tile_size
    for lane in 0..tile_size { tile.xs[lane] = @camera.view_x(tile.left + lane) }
    for steps in indexes.chunks_by(index => @items[index].part) {
      for index in steps { tile.apply(@items[index], @footprints[index].rows, @camera) }
      tile.finish_part(@items[steps[0]].part)
    }

    tile.resolve(@wedge, @camera, edit band, edit overlaps)
  }

  overlaps
}

fn Tile.apply(edit self, item: Item, rows: tiles.Run, camera: Camera) {
  for row in max(rows.start - @top, 0)..min(rows.end - @top, @height) {
    if item.operation is :subtract and @started[row] == 0 { continue }
    crossings = item.solid.cross(@xs, camera.view_y(@top + row))
    crossed = masks.bitmask_x16(lane => crossings.near[lane] < crossings.far[lane])
    edit lists = @building[row * tile_size..(row + 1) * tile_size]
    match item.operation {
      :add => {
        @started[row] |= crossed
        each_lane(crossed, lane => lists[lane].add(crossings.as_metal(lane)))
      }
      :subtract =>
        each_lane(crossed & @started[row], lane => lists[lane].subtract(crossings.as_hole(lane)))
    }
  }
}

fn Tile.finish_part(edit self, part: PartIndex) {
  for row in 0..@height {
    each_lane(replace(edit @started[row], 0), lane => {
      at = row * tile_size + lane
      for span in @building[at].items { @sights[at].insert(Layer { part, span }) }
      @building[at].clear()
    })
  }
}

inline fn each_lane(lanes: u16, visit: fn(Int)) {
  var remaining = lanes
  while remaining != 0 {
    visit(remaining.trailing_zeros())
    remaining &= remaining - 1
  }
}

// Turns the tile's lines of sight into pixels, and leaves them empty for the next tile.
fn Tile.resolve(
  edit self,
  wedge: Solid?,
  camera: Camera,
  edit band: [Pixel],
  edit overlaps: Overlaps,
) {
  for row in 0..@height {
    cuts = if wedge is some(solid) {
      solid.cross(@xs, camera.view_y(@top + row))
    } else {
      solids.missed
    }

    for lane in 0..tile_size {
      edit sight = @sights[row * tile_size + lane]
      if sight.layers.is_empty() { continue }
      if @left + lane < camera.width {
        sight.find_clashes(edit @clashes)
        overlaps.add_pixel(Place { row: @top + row, column: @left + lane }, @clashes)
        band[row * camera.width + @left + lane] = pixel(sight, cuts.as_hole(lane), @clashes)
      }

      sight.clear()
    }
  }
}

fn pixel(sight: Sight, cut: Span, clashes: [Clash]) -> Pixel {
  overlap: Overlap = if clashes.is_empty() { :clear } else { :hidden }
  seen = sight.first_seen(cut) else return Pixel { overlap }
  Pixel {
    kind: if seen.is_cut { :cut_face } else { :own_face },
    overlap: if clashes.any(clash => clash.near <= seen.depth < clash.far) {
      :exposed
    } else {
      overlap
    },
    part: seen.part,
    face: seen.face,
    depth: seen.depth,
  }
}
