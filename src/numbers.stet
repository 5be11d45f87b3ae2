// Whether a word is a number that's further from 0 than a limit, however many digits it has.
pub fn is_beyond(word: Str, limit: Int) -> Bool {
  number = word.parse_float() catch e { return e is :too_large }
  number.abs() > F64(limit)
}
