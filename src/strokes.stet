// The lines that show the leaks' ways out. Lengths here are in pixels.
import shading { Rgb }
import vectors { Vec2, vec2 }
import ./camera { Camera }
import ./colors
import ./findings { Finding }
import ./ink
import ./scene { Vector }

pub data Stroke { start: Vec2<F64>, end: Vec2<F64>, radius: F64, color: Rgb }

pub fn of_leaks(all: [Finding], camera: Camera) -> List<Stroke> {
  radius = 0.5 + 0.5 * F64(ink.pen(camera.width, camera.height))
  var strokes = List<Stroke>()
  for number, finding in all {
    :leaks(corners) = finding.outcome else continue
    for at in 1..corners.size {
      (start, end) = (pixel_of(corners[at - 1], camera), pixel_of(corners[at], camera))
      strokes.push(Stroke { start, end, radius, color: colors.water(number) })
    }
  }

  strokes
}

fn pixel_of(point: Vector, camera: Camera) -> Vec2<F64> {
  (camera.to_view(point).xy() - vec2(camera.left, camera.top)).scale(1.0 / camera.pitch)
}

// How far a pixel is outside the stroke.
pub fn Stroke.distance(self, column: Int, row: Int) -> F64 {
  (spoke, along) = (vec2(F64(column), F64(row)) - @start, @end - @start)
  share = if @start == @end { 0.0 } else { spoke.dot(along) / along.length_squared() }
  (spoke - along.scale(share.clamp(0.0, 1.0))).length() - @radius
}

pub fn Stroke.drawn_over(self, color: Rgb, column: Int, row: Int) -> Rgb {
  color.mix(@color, F32((0.5 - @distance(column, row)).clamp(0.0, 1.0)))
}
