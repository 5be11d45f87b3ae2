// Draws the picture in bands, on all cores. A band is sorted, traced, painted and compressed before
// its core starts another, so the whole picture is never in memory.
import cores
import parallel
import ./filling { Filling }
import ./camera { Camera }
import ./overlaps { Overlaps, PartPair, Place }
import ./paint { Canvas, Palette }
import ./png { Encoder, Piece }
import ./scene { Scene }
import ./stage { Stage }
import ./tiles { Band, band_height, tile_height }
import ./trace { Tile }

pub data Drawing { pieces: List<Piece>, overlaps: Overlaps }

// All that a core needs to draw a band. It's used again for later ones, so it seldom allocates.
type Workspace {
  band: Band = Band(),
  tile: Tile = Tile(),
  canvas: Canvas,
  encoder: Encoder,
  // These are from every band that it has drawn.
  overlaps: Overlaps = Overlaps(),
}

// The last of the bands that are `waiting` is drawn next.
data Agenda { waiting: List<Int>, idle: List<Box<Workspace>> = [], pieces: List<Piece> }

pub fn draw(scene: Scene, camera: Camera, filled: Filling) -> Drawing {
  (stage, palette) = (Stage(scene, camera), Palette(scene, filled.findings, camera))
  count = camera.height.ceil_div(band_height)
  done = parallel.work_through(
    Agenda { waiting: bands_by_work(stage, count), pieces: List.filled(count, Piece {}) },
    at_once: cores.count(),
    next: (edit agenda) => agenda.next_job(camera),
    run: (take job) => {
      piece = job.workspace.draw_band(stage, palette, filled, job.number * band_height)
      (job, piece)
    },
    finish: (edit agenda, take result) => {
      (job, piece) = take result
      agenda.pieces[job.number] = piece
      agenda.idle.push(job.workspace)
    },
  )

  Drawing { pieces: done.pieces, overlaps: all_overlaps(done.idle) }
}

fn all_overlaps(workspaces: [Box<Workspace>]) -> Overlaps {
  claim every pair: PartPair {
    result.by_pair.has(pair) == any workspace in workspaces { workspace.overlaps.by_pair.has(pair) }
  }

  var overlaps = Overlaps()
  for workspace in workspaces { overlaps.merge(workspace.overlaps) }
  overlaps
}

// A band that's full of fine holes has to be started early, or the other cores would wait for it.
fn bands_by_work(stage: Stage, count: Int) -> List<Int> {
  var shapes = List.filled(count, 0)
  for item in stage.items {
    for band in Int(item.rows.start) / band_height..Int(item.rows.end).ceil_div(band_height) {
      shapes[band] += 1
    }
  }

  List.filled_by(count, band => band).sorted_by(band => shapes[band])
}

data Job { number: Int, workspace: Box<Workspace> }

fn Agenda.next_job(edit self, camera: Camera) -> Job? {
  number = try @waiting.pop()
  workspace = @idle.pop()
    else Box.of(Workspace { canvas: Canvas(camera.width), encoder: Encoder(camera.width) })
  Job { number, workspace }
}

fn Workspace.draw_band(
  edit self,
  stage: Stage,
  palette: Palette,
  filled: Filling,
  band_top: Int,
) -> Piece {
  require @encoder.rows == 0, @encoder.width == stage.camera.width

  // The piece has each of the band's rows that's in the picture.
  claim result.size
    == min(stage.camera.height - band_top, band_height) * png.row_size(stage.camera.width)

  // What earlier bands found is kept.
  claim every pair, _ in old @overlaps.by_pair { @overlaps.by_pair.has(pair) }

  @band.fill(stage, band_top)
  for number, segments in @band.strips {
    invariant @encoder.rows == min(stage.camera.height - band_top, number * tile_height)

    top = band_top + number * tile_height
    for segment in segments {
      match segment {
        :single(single) => @canvas.paint_single(palette, @band.surfaces, single, top)
        :mixed(mixed) => {
          @tile.trace(stage, @band, top, mixed, edit @overlaps)
          corner = Place { row: top, column: mixed.left }
          match filled.floods {
            none => @canvas.paint_tile(palette, @band.surfaces, @tile, corner)
            some(floods) => @canvas.paint_wet_tile(palette, @band.surfaces, @tile, corner, floods)
          }
        }
      }
    }

    @canvas.flush(stage.camera, top, edit @encoder)
  }

  @encoder.take_piece()
}
