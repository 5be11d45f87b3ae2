// The colors of paper, ink and lit metal.
import shading { Rgb, rgb }
import vectors { vec3 }
import ./png { Color }
import ./scene { Material, Vector }

pub const paper = rgb(0.98, 0.975, 0.96)
const ink = rgb(0.13, 0.1, 0.08)
const alarm = rgb(0.93, 0.05, 0.2)

// The main light is above the viewer's left shoulder, and a weak one on the right lifts the
// shadows. A face whose normal is near `glint` shines.
const light: Vector = vec3(-0.45, -0.6, -0.66).normalize_or_zero()
const fill_light: Vector = vec3(0.8, 0.3, -0.5).normalize_or_zero()
const glint: Vector = vec3(-0.3, -0.4, -0.87).normalize_or_zero()

pub data Finish { color: Rgb, gloss: F32 }

pub fn finish(material: Material) -> Finish {
  match material {
    :brass => Finish { color: rgb(0.86, 0.66, 0.24), gloss: 0.55 }
    :bronze => Finish { color: rgb(0.64, 0.46, 0.27), gloss: 0.45 }
    :copper => Finish { color: rgb(0.85, 0.47, 0.3), gloss: 0.55 }
    :steel => Finish { color: rgb(0.66, 0.7, 0.76), gloss: 0.75 }
    :rubber => Finish { color: rgb(0.33, 0.34, 0.37), gloss: 0.12 }
    :ptfe => Finish { color: rgb(0.9, 0.92, 0.9), gloss: 0.1 }
  }
}

pub inline fn lit(finish: Finish, normal: Vector) -> Rgb {
  diffuse = 0.3 + 0.72 * facing(normal, light) + 0.3 * facing(normal, fill_light)
  shine = facing(normal, glint).powi(24)
  (finish.color * F32(diffuse)).mix(shading.white, finish.gloss * F32(shine))
}

// Whether `lit` gives the same bytes for every normal that's within `wobble` of this one.
pub inline fn is_steady(finish: Finish, normal: Vector, wobble: F32) -> Bool {
  steepness = 1.03 + 24.1 * finish.gloss * (F32(facing(normal, glint)) + wobble).powi(23)
  room = 0.4998 - 255.0 * steepness * wobble
  color = lit(finish, normal)
  (off_whole(color.r) < room) & (off_whole(color.g) < room) & (off_whole(color.b) < room)
}

inline fn off_whole(level: F32) -> F32 { (level * 255.0 - (level * 255.0).round_half_even()).abs() }

inline fn facing(normal: Vector, direction: Vector) -> F64 {
  cosine = normal.dot(direction)
  if cosine > 0.0 { cosine } else { 0.0 }
}

// A cut face is pale and dull, so that it stands out from the passages that it opens.
pub fn section(finish: Finish, normal: Vector) -> Rgb {
  finish.color.mix(shading.white, 0.5) * (0.88 + 0.14 * F32(normal.dot(light)))
}

// Blue, green, violet and turquoise.
const waters = [
  rgb(0.08, 0.33, 1.0),
  rgb(0.16, 0.72, 0.1),
  rgb(0.68, 0.2, 0.95),
  rgb(0.0, 0.82, 0.82),
]

pub fn water(number: Size) -> Rgb { waters[number % waters.size] }

// The water's color is lit as the metal was, and a little of the metal shows through.
pub fn wet(color: Rgb, finish: Finish, number: Size) -> Rgb {
  brightness = (color.r + color.g + color.b) / (finish.color.r + finish.color.g + finish.color.b)
  color.mix(water(number) * brightness, 0.8)
}

pub fn hatched(color: Rgb) -> Rgb { color.mix(ink, 0.6) }

// `weight` has 2 for each side of a pixel that's on another face, and 1 for each corner. Grading
// the ink softens the steps in a slanted edge.
pub inline fn outlined(color: Rgb, weight: i32) -> Rgb {
  share = F32(weight) * 0.15
  color.mix(ink, if share < 0.9 { share } else { 0.9 })
}

// Overlapping metal is exposed if it's what the pixel shows. Otherwise it's behind that, or in the
// wedge.
pub inline fn marked(color: Rgb, is_overlapped: Bool, is_exposed: Bool) -> Rgb {
  tint: F32 = if is_overlapped { 0.45 } else { 0.0 }
  color.mix(alarm, if is_exposed { 0.85 } else { tint })
}

pub inline fn packed(color: Rgb) -> Color {
  to_byte(color.r) | (to_byte(color.g) << 8) | (to_byte(color.b) << 16)
}

pub fn unpacked(color: Color) -> Rgb {
  rgb(F32(color & 255), F32((color >> 8) & 255), F32(color >> 16)) / 255.0
}

inline fn to_byte(level: F32) -> u32 { u32((level * 255.0 + 0.5).to_int_clamped(0, 255)) }
