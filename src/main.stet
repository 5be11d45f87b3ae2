// cutaway SCENE -o PICTURE.png
//
// Exits with 0 if all is well, 1 if parts overlap or a water goes wrong, 2 if the scene or an
// option is wrong, and 3 if output was lost.
import cli
import io
import system
import unix { Stderr }
import ./filling { Filling }
import ./camera { Camera, Side, Viewpoint, max_side }
import ./draw
import ./findings { Finding }
import ./numbers
import ./overlaps { Overlaps }
import ./png
import ./scene { Scene }
import ./scene_file

// Draws a cutaway view of a scene's parts, and reports where they overlap.
data Options {
  scene: cli.File,
  out: cli.File,          // the PNG file to write
  width: Side = 1600,     // in pixels
  height: Side = 1200,    // in pixels
  azimuth: Azimuth?,      // where to look from, in degrees around z from the x axis
  elevation: Elevation?,  // where to look from, in degrees above the horizon
}

Options is cli.Cli { scene as "SCENE", out as "-o --out FILE" }

type Azimuth = F64 where -360.0 <= it <= 360.0, "must be from -360 to 360"
type Elevation = F64 where -90.0 <= it <= 90.0, "must be from -90 to 90"

// The options that have ranges. `cli.parse` can't read Options itself, since that has files.
data RangedOptions { width: Side?, height: Side?, azimuth: Azimuth?, elevation: Elevation? }

RangedOptions is cli.Cli

// std/cli doesn't give an option's range if the number is too large even for an Int or an F64. So
// it's asked again, with one that's just past the widest range.
fn reworded(take mistake: cli.Error) -> cli.Error {
  argument = Env.args()[mistake.position else return mistake]
  (word, joined) = argument.cut('=')
  if not numbers.is_beyond(joined else word, max_side) { return mistake }
  retry = "{mistake.name}={max_side + 1}"
  _ = cli.parse<RangedOptions>("cutaway", [retry]) catch refusal {
    if refusal.reason is :invalid { return refusal }
  }

  mistake
}

data Failure { exit_code: u8, message: Text }

fn read_scene(path: Path, name: Str) -> Scene {
  var reader = scene_file.Reader()
  read_lines(path, edit reader) catch e { fail Failure { exit_code: 2, message: "{e}" } }
  reader.finish() catch mistake {
    message = "{name}:{mistake.line_number}: {mistake.problem.message}"
    fail Failure { exit_code: 2, message }
  }
}

fn read_lines(path: Path, edit reader: scene_file.Reader) {
  io.reader(path)
    .each_line(line => reader.add_line(line.utf8() else fail io.error(path, :not_utf8)))
}

fn fill(scene: Scene, name: Str) -> Filling {
  filling.run(scene.parts, scene.stoppers, scene.waters) catch point {
    fail Failure { exit_code: 2, message: "{name}:{point.line_number}: {point.message}" }
  }
}

fn unsaved(reason: io.Error) -> Failure {
  Failure { exit_code: 3, message: "the picture wasn't saved: {reason}" }
}

fn save_picture(path: Path, camera: Camera, pieces: [png.Piece]) {
  io.save_or_print(path, add => png.write(camera.width, camera.height, pieces, add)) catch e {
    fail unsaved(e)
  }
}

type Stream = output | error

// The report keeps out of the picture's file or pipe. They can share a device, such as /dev/null.
fn report_stream(picture: Path) -> Stream {
  is_shared = io.is_same_file(picture, "/dev/stdout") and io.stat(picture)?.kind != :char_device
  if is_shared { :error } else { :output }
}

fn print_report(
  stream: Stream,
  overlaps: Overlaps,
  waters: [Finding],
  scene: Scene,
  camera: Camera,
) -> u8 {
  claim if succeeds and stream is :output {
    io.printed() == overlaps.report(scene.parts, camera).bytes + findings.report(waters).bytes
  }

  claim if succeeds and stream is :error {
    io.printed() == "".bytes
      and Stderr.write.calls.flat_map(call => call.args.bytes)
        == overlaps.report(scene.parts, camera).bytes + findings.report(waters).bytes
  }

  claim if succeeds {
    result == if overlaps.by_pair.is_empty() and findings.is_faultless(waters) { 0 } else { 1 }
  }

  report = overlaps.report(scene.parts, camera) + findings.report(waters)
  match stream {
    :output => io.write_stdout(report) catch e {
      fail Failure { exit_code: 3, message: "the report is incomplete: {e}" }
    }
    :error => if Stderr.write(report) is not :done {
      fail Failure { exit_code: 3, message: "the report is incomplete" }
    }
  }

  if overlaps.by_pair.is_empty() and not findings.has_fault(waters) { 0 } else { 1 }
}

fn run(options: Options) -> u8 {
  scene = read_scene(options.scene.path(), options.scene.text())
  is_scene = io.is_same_file(options.scene.path(), options.out.path()) catch e { fail unsaved(e) }

  if is_scene {
    fail Failure { exit_code: 2, message: "the picture would replace the scene" }
  }

  stream = report_stream(options.out.path()) catch e { fail unsaved(e) }
  filled = fill(scene, options.scene.text())
  usual = camera.default_viewpoint(scene.wedge)
  viewpoint = Viewpoint {
    azimuth: options.azimuth else usual.azimuth,
    elevation: options.elevation else usual.elevation,
  }

  view = Camera(scene, viewpoint, options.width, options.height)
  drawing = draw.draw(scene, view, filled)
  save_picture(options.out.path(), view, drawing.pieces)
  print_report(stream, drawing.overlaps, filled.findings, scene, view)
}

fn main() -> u8 {
  options = cli.read<Options>("cutaway") catch e { return cli.report(reworded(e)) }
  run(options) catch failure {
    io.report(failure.exit_code, "cutaway: {system.unquoted_line(failure.message)}")
  }
}
