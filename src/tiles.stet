// Sorts shapes into square tiles of the picture, so that a pixel only meets the shapes near it.
import ./camera { Camera }
import ./scene { Extent, Shape, Triple, offset, vector }
import ./spans

pub const tile_size = spans.lanes

// The pixels from `start` up to but not including `end`, across or down the picture.
pub data Run { start: Int, end: Int }

// The pixels for which `per_column * column + per_row * row` is within `extent`.
data Strip { per_column: F64, per_row: F64, extent: Extent }

// Includes every pixel whose line of sight meets a shape. The strips follow the shape's straight
// edges, since a slanted drilling would otherwise land in every tile of a large rectangle.
pub type Footprint { columns: Run, pub readonly rows: Run, strips: List<Strip> }

// Footprints are this many pixels too large all round, which is far more than any rounding.
const margin = 1.0

pub fn Footprint.new(shape: Shape, camera: Camera) -> Footprint {
  edges: List<Triple> = match shape {
    :block(_, _) => [[1, 0, 0], [0, 1, 0], [0, 0, 1]]
    :cylinder(start, end, _) => [offset(start, end)]
    :sphere(_, _) => []
  }

  Footprint {
    columns: strip(shape, camera, 1.0, 0.0).run(camera.width),
    rows: strip(shape, camera, 0.0, 1.0).run(camera.height),
    strips: edges.filter_map(edge => {
      // An edge that points at the viewer has no direction in the picture.
      along = try camera.to_view(vector(edge)).xy().normalize()
      strip(shape, camera, -along.y, along.x)
    }),
  }
}

fn strip(shape: Shape, camera: Camera, per_column: F64, per_row: F64) -> Strip {
  Extent { low, high } = shape.extent(camera.right.scale(per_column) + camera.down.scale(per_row))
  origin = per_column * camera.left + per_row * camera.top
  extent = Extent {
    low: (low - origin) / camera.pitch - margin,
    high: (high - origin) / camera.pitch + margin,
  }

  Strip { per_column, per_row, extent }
}

// A hole may reach outside the picture, and that part of it is left out.
fn Strip.run(self, size: camera.Side) -> Run {
  Run {
    start: @extent.low.ceil().to_int_clamped(0, size),
    end: @extent.high.ceil().to_int_clamped(0, size),
  }
}

fn Strip.meets_tile(self, left: Int, top: Int) -> Bool {
  half = F64(tile_size - 1) / 2.0
  center = @per_column * (F64(left) + half) + @per_row * (F64(top) + half)
  reach = half * (@per_column.abs() + @per_row.abs())
  @extent.low - reach <= center <= @extent.high + reach
}

// For each tile of the band that starts at row `top`, lists the footprints that may reach it. They
// stay in order, since a part's steps depend on that.
pub fn sort_band(footprints: [Footprint], top: Int, width: camera.Side) -> List<List<u32>> {
  var tiles = List.filled_by(width.ceil_div(tile_size), _ => List<u32>())
  for index, footprint in footprints {
    if footprint.rows.end <= top or footprint.rows.start >= top + tile_size { continue }
    for tile in footprint.columns.start / tile_size..footprint.columns.end.ceil_div(tile_size) {
      if footprint.strips.all(each => each.meets_tile(tile * tile_size, top)) {
        tiles[tile].push(u32(index))
      }
    }
  }

  tiles
}
