// Follows every pixel's line of sight through the scene, one tile at a time, on all cores.
import parallel
import ./camera { Camera }
import ./overlaps { Overlaps, Place }
import ./scene { Operation, Scene }
import ./sight { Clashes, Layer, PartIndex, Seen }
import ./solids { Solid }
import ./spans { Depth, Face, SpanRow, Spans, lanes }
import ./surfaces { Surfaces }
import ./tiles { Footprint, tile_size }

pub type Kind = background | own_face | cut_face

// Overlapping metal is exposed if it's what the pixel shows. Otherwise it's behind that, or in the
// wedge.
pub type Overlap = clear | hidden | exposed

pub data Pixel {
  kind: Kind = :background,
  overlap: Overlap = :clear,
  part: PartIndex = 0,
  face: Face = 0,
  depth: Depth = 0,
}

// The pixels are in rows, from the top.
pub data View { camera: Camera, surfaces: Surfaces, pixels: List<Pixel>, overlaps: Overlaps }

pub fn View.row(self, row: Int) -> [Pixel] {
  @pixels[row * @camera.width..(row + 1) * @camera.width]
}

data Item { part: PartIndex, operation: Operation, solid: Solid }

// A scene in view space. There's an item and a footprint for each step of each part, in order.
data Stage { camera: Camera, items: List<Item>, footprints: List<Footprint>, wedge: Solid? }

pub fn trace(scene: Scene, camera: Camera) -> View {
  var surfaces = Surfaces()
  stage = Stage(scene, camera, edit surfaces)
  var pixels = List.filled(camera.width * camera.height, Pixel {})
  bounds = List.filled_by(camera.height.ceil_div(tile_size) + 1, band => {
    min(band * tile_size, camera.height) * camera.width
  })

  by_band = parallel.map_parts(edit pixels, bounds, (number, edit band) => {
    stage.trace_band(number * tile_size, edit band)
  })

  var overlaps = Overlaps()
  for found in by_band { overlaps.merge(found) }
  View { camera, surfaces, pixels, overlaps }
}

fn Stage.new(scene: Scene, camera: Camera, edit surfaces: Surfaces) -> Stage {
  var stage = Stage { camera, items: [], footprints: [], wedge: none }
  for index, part in scene.parts {
    for step in part.steps {
      solid = Solid.of_shape(step.shape, camera, edit surfaces)
      stage.items.push(Item { part: PartIndex(index), operation: step.operation, solid })
      stage.footprints.push(Footprint(step.shape, camera))
    }
  }

  if scene.wedge is some(wedge) { stage.wedge = Solid.of_wedge(wedge, camera, edit surfaces) }
  stage
}

// The working space for one tile. Its lists keep their room from tile to tile, so that they seldom
// allocate, and yet have no limit.
type Tile {
  left: Int = 0,
  top: Int,
  height: Int,
  xs: [F64; tile_size] = [0.0; tile_size],
  // For each row, the spans of the part that's being built. Holes can reach nothing else.
  building: List<Spans> = List.filled(tile_size, Spans()),
  // For each row, the parts that are finished.
  layers: List<List<Layer>> = List.filled(tile_size, List<Layer>()),
  cuts: [SpanRow; tile_size] = [spans.empty; tile_size],
  seen: [Seen; tile_size] = [sight.nothing; tile_size],
}

simd fn Stage.trace_band(self, top: Int, edit band: [Pixel]) -> Overlaps {
  var tile = Tile { top, height: band.size / @camera.width }, overlaps = Overlaps()
  for number, indexes in tiles.sort_band(@footprints, top, @camera.width) {
    if indexes.is_empty() { continue }
    tile.left = number * tile_size
    for lane in 0..tile_size { tile.xs[lane] = @camera.view_x(tile.left + lane) }
    if @wedge is some(wedge) {
      for row in 0..tile.height {
        tile.cuts[row] = wedge.cross(tile.xs, @camera.view_y(top + row), true)
      }
    }

    for steps in indexes.chunks_by(index => @items[index].part) {
      for index in steps { tile.apply(@items[index], @footprints[index].rows, @camera) }
      tile.finish_part(@items[steps[0]].part)
    }

    tile.resolve(@camera, edit band, edit overlaps)
  }

  overlaps
}

simd fn Tile.apply(edit self, item: Item, rows: tiles.Run, camera: Camera) {
  for row in max(rows.start - @top, 0)..min(rows.end - @top, @height) {
    y = camera.view_y(@top + row)
    match item.operation {
      :add => @building[row].add(item.solid.cross(@xs, y, false))
      :subtract => @building[row].subtract(item.solid.cross(@xs, y, true))
    }
  }
}

simd fn Tile.finish_part(edit self, part: PartIndex) {
  for row in 0..@height {
    for span in @building[row].items {
      @seen[row].insert(part, span, @cuts[row])
      @layers[row].push(Layer { part, near: span.near, far: span.far })
    }

    @building[row].clear()
  }
}

// Turns the tile's lines of sight into pixels, and leaves them empty for the next tile.
simd fn Tile.resolve(edit self, camera: Camera, edit band: [Pixel], edit overlaps: Overlaps) {
  width = min(lanes, camera.width - @left)
  for row in 0..@height {
    @seen[row].cut_open(@cuts[row])
    seen = replace(edit @seen[row], sight.nothing)
    edit pixels = band[row * camera.width + @left..][..width]
    for k in 0..width { pixels[k] = pixel(seen, k) }
    sight.find_clashes(@layers[row], clashes => {
      lines = clashes.lines & u16((1 << width) - 1)
      if lines != 0 {
        overlaps.add(Place { row: @top + row, column: @left }, Clashes { ..clashes, lines })
      }

      for k in 0..width {
        if clashes.near[k] <= seen.depth[k] < clashes.far[k] {
          pixels[k].overlap = :exposed
        } else if clashes.near[k] < clashes.far[k] and pixels[k].overlap is :clear {
          pixels[k].overlap = :hidden
        }
      }
    })

    @layers[row].clear()
  }
}

fn pixel(seen: Seen, lane: Int) -> Pixel {
  owner = seen.owner[lane]
  if owner == sight.nobody { return Pixel {} }
  Pixel {
    kind: if sight.is_cut(owner) { :cut_face } else { :own_face },
    part: sight.part_of(owner),
    face: seen.face[lane],
    depth: seen.depth[lane],
  }
}
