// Draws the picture in bands, on all cores. A band is sorted, traced, painted and compressed before
// its core starts another, so the whole picture is never in memory.
import parallel
import ./camera { Camera }
import ./overlaps { Overlaps, Place }
import ./paint { Canvas, Palette }
import ./png { Encoder, Piece }
import ./scene { Scene }
import ./tiles { Stage, band_height, tile_height, tile_width }
import ./trace { Tile }

pub data Drawing { pieces: List<Piece>, overlaps: Overlaps }

pub fn draw(scene: Scene, camera: Camera) -> Drawing {
  (stage, palette) = (Stage(scene, camera), Palette(scene.parts, camera))
  bands = parallel.filled_by(camera.height.ceil_div(band_height), number => {
    draw_band(stage, palette, number * band_height)
  })

  var drawing = Drawing { pieces: [], overlaps: Overlaps() }
  for (piece, overlaps) in take bands {
    drawing.pieces.push(piece)
    drawing.overlaps.merge(overlaps)
  }

  drawing
}

fn draw_band(stage: Stage, palette: Palette, band_top: Int) -> (Piece, Overlaps) {
  camera = stage.camera
  var tile = Tile(), canvas = Canvas(), encoder = Encoder(camera.width), overlaps = Overlaps()
  for top in band_top..min(band_top + band_height, camera.height) by tile_height {
    for number, indexes in tiles.sort_band(stage.footprints, top, camera.width) {
      if indexes.is_empty() { continue }
      corner = Place { row: top, column: number * tile_width }
      tile.trace(stage, corner, indexes, edit overlaps)
      canvas.paint_tile(palette, stage.surfaces, tile, corner)
    }

    canvas.flush(camera, top, edit encoder)
  }

  (encoder.finish(), overlaps)
}
