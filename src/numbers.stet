// Numbers as people write and read them.
import ./scene { Vector, micrometres_per_mm }

// Whether a word is a number that's further from 0 than a limit, however many digits it has.
pub fn is_beyond(word: Str, limit: Int) -> Bool {
  number = word.parse_float() catch e { return e is :too_large }
  number.abs() > F64(limit)
}

pub fn in_mm(micrometres: F64, places: Int = 3) -> Text {
  // Adding zero turns -0 into 0.
  ((micrometres / F64(micrometres_per_mm)).round_to(places) + 0.0).to_fixed(places)
}

// As a scene would give it.
pub fn point_in_mm(point: Vector) -> Text { "{in_mm(point.x)},{in_mm(point.y)},{in_mm(point.z)}" }
