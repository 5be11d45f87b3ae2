// Sorts shapes into square tiles of the picture, so that a pixel only meets the shapes near it.
import ./camera { Camera }
import ./fits
import ./scene { Extent, Operation, Scene, Shape, Triple, offset, vector }
import ./sight { PartIndex }
import ./solids { Solid }
import ./surfaces { Surfaces }
import ./spans

// A pixel's outline depends on its neighbors, and it's stored as its difference from the one above.
// So these pixels around a tile are traced with it, and no tile needs another's results.
pub const columns_beside = 1
pub const rows_above = 2
const rows_below = 1

pub const tile_width = spans.lanes - 2 * columns_beside
pub const tile_height = 15
pub const traced_rows = rows_above + tile_height + rows_below
pub const band_height = 4 * tile_height

pub data Item { part: PartIndex, operation: Operation, solid: Solid, is_suspect: Bool = false }

// A scene in view space. There's an item and a footprint for each step of each part, in order.
pub data Stage {
  camera: Camera,
  surfaces: Surfaces,
  items: List<Item>,
  footprints: List<Footprint>,
  wedge: Solid?,
}

pub fn Stage.new(scene: Scene, camera: Camera) -> Stage {
  var stage = Stage { camera, surfaces: Surfaces(), items: [], footprints: [], wedge: none }
  for index, part in scene.parts {
    for step in part.steps {
      solid = Solid.of_shape(step.shape, camera, edit stage.surfaces)
      stage.items.push(Item { part: PartIndex(index), operation: step.operation, solid })
      stage.footprints.push(Footprint(step.shape, camera))
    }
  }

  if fits.suspects(scene.parts) is some(suspects) {
    for suspect in suspects {
      stage.items[suspect.first].is_suspect = true
      stage.items[suspect.second].is_suspect = true
    }
  } else {
    for edit item in stage.items { item.is_suspect = true }
  }

  if scene.wedge is some(wedge) {
    stage.wedge = Solid.of_wedge(wedge, camera, edit stage.surfaces)
  }

  stage
}

// The pixels from `start` up to but not including `end`, across or down the picture.
pub data Run { start: Int, end: Int }

// The pixels for which `per_column * column + per_row * row` is within `extent`.
data Strip { per_column: F64, per_row: F64, extent: Extent }

// Includes every pixel whose line of sight meets a shape. The strips follow the shape's straight
// edges, since a slanted drilling would otherwise land in every tile of a large rectangle.
pub type Footprint { columns: Run, pub readonly rows: Run, strips: List<Strip> }

// Footprints are this many pixels too large all round, which is far more than any rounding.
const margin = 1.0

pub fn Footprint.new(shape: Shape, camera: Camera) -> Footprint {
  edges: List<Triple> = match shape {
    :block(_, _) => [[1, 0, 0], [0, 1, 0], [0, 0, 1]]
    :cylinder(start, end, _) => [offset(start, end)]
    :sphere(_, _) => []
  }

  Footprint {
    columns: strip(shape, camera, 1.0, 0.0).run(camera.width),
    rows: strip(shape, camera, 0.0, 1.0).run(camera.height),
    strips: edges.filter_map(edge => {
      // An edge that points at the viewer has no direction in the picture.
      along = try camera.to_view(vector(edge)).xy().normalize()
      strip(shape, camera, -along.y, along.x)
    }),
  }
}

fn strip(shape: Shape, camera: Camera, per_column: F64, per_row: F64) -> Strip {
  Extent { low, high } = shape.extent(camera.right.scale(per_column) + camera.down.scale(per_row))
  origin = per_column * camera.left + per_row * camera.top
  extent = Extent {
    low: (low - origin) / camera.pitch - margin,
    high: (high - origin) / camera.pitch + margin,
  }

  Strip { per_column, per_row, extent }
}

// A hole may reach outside the picture, and that part of it is left out.
fn Strip.run(self, size: camera.Side) -> Run {
  Run {
    start: @extent.low.ceil().to_int_clamped(0, size),
    end: @extent.high.ceil().to_int_clamped(0, size),
  }
}

fn Strip.meets_tile(self, left: Int, top: Int) -> Bool {
  (across, down) = (F64(spans.lanes - 1) / 2.0, F64(traced_rows - 1) / 2.0)
  center =
    @per_column * (F64(left - columns_beside) + across) + @per_row * (F64(top - rows_above) + down)
  reach = across * @per_column.abs() + down * @per_row.abs()
  @extent.low - reach <= center <= @extent.high + reach
}

// For each tile of the band that starts at row `top`, lists the footprints that may reach it. They
// stay in order, since a part's steps depend on that.
pub fn sort_band(footprints: [Footprint], top: Int, width: camera.Side) -> List<List<u32>> {
  var tiles = List.filled_by(width.ceil_div(tile_width), _ => List<u32>())
  for index, footprint in footprints {
    if footprint.rows.end <= top - rows_above
        or footprint.rows.start >= top + tile_height + rows_below {
      continue
    }

    for tile in (footprint.columns.start - 1) / tile_width
        ..min(footprint.columns.end + 1, width).ceil_div(tile_width) {
      if footprint.strips.all(each => each.meets_tile(tile * tile_width, top)) {
        tiles[tile].push(u32(index))
      }
    }
  }

  tiles
}
