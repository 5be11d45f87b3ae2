// Draws the picture in bands, on all cores. A band is sorted, traced, painted and compressed before
// its core starts another, so the whole picture is never in memory.
import parallel
import ./camera { Camera }
import ./overlaps { Overlaps, Place }
import ./paint { Canvas, Palette }
import ./png { Encoder, Piece }
import ./scene { Scene }
import ./stage { Stage }
import ./tiles { Band, band_height, tile_height }
import ./trace { Tile }

pub data Drawing { pieces: List<Piece>, overlaps: Overlaps }

pub fn draw(scene: Scene, camera: Camera) -> Drawing {
  (stage, palette) = (Stage(scene, camera), Palette(scene.parts, camera))
  bands = parallel.filled_by(camera.height.ceil_div(band_height), number => {
    draw_band(stage, palette, number * band_height)
  })

  var drawing = Drawing { pieces: [], overlaps: Overlaps() }
  for (piece, overlaps) in take bands {
    drawing.pieces.push(piece)
    drawing.overlaps.merge(overlaps)
  }

  drawing
}

fn draw_band(stage: Stage, palette: Palette, band_top: Int) -> (Piece, Overlaps) {
  camera = stage.camera
  var tile = Tile(), canvas = Canvas(), encoder = Encoder(camera.width), overlaps = Overlaps()
  band = Band(stage, band_top)
  for number, cells in band.strips {
    top = band_top + number * tile_height
    for cell in cells {
      match cell {
        :single(single) => canvas.paint_single(palette, band.surfaces, single, top)
        :mixed(mixed) => {
          tile.trace(stage, band, top, mixed, edit overlaps)
          canvas.paint_tile(palette, band.surfaces, tile, Place { row: top, column: mixed.left })
        }
      }
    }

    canvas.flush(camera, top, edit encoder)
  }

  (encoder.finish(), overlaps)
}
