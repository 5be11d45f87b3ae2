// Reads a cylinder's or a sphere's line in one pass, if it's written in the usual way.
// scene_file.stet reads every other line, and finds every mistake.
import ./scene { Coordinate, Diameter, Operation, Point, Shape, Step }

type Cursor { line: [u8], at: Size = 0 }

pub fn step(line: [u8]) -> Step? {
  var cursor = Cursor { line }
  while cursor.skip(" ") or cursor.skip("\t") {}
  operation: Operation = if cursor.skip("subtract ") {
    :subtract
  } else if cursor.skip("add ") {
    :add
  } else {
    return none
  }

  shape = try cursor.shape()
  if cursor.at == line.size { Step { operation, shape } } else { none }
}

inline fn Cursor.shape(edit self) -> Shape? {
  if @skip("cylinder ") {
    start = try @point()
    if not @skip(" ") { return none }
    end = try @point()
    if start == end { return none }
    Shape.cylinder(start, end, try @diameter())
  } else if @skip("sphere ") {
    center = try @point()
    Shape.sphere(center, try @diameter())
  } else {
    none
  }
}

inline fn Cursor.skip(edit self, word: [u8]) -> Bool {
  if not @line[@at..].starts_with(word) { return false }
  @at += word.size
  true
}

inline fn Cursor.point(edit self) -> Point? {
  x = try Coordinate.of(try @thousandths())
  if not @skip(",") { return none }
  y = try Coordinate.of(try @thousandths())
  if not @skip(",") { return none }
  point: Point = [x, y, try Coordinate.of(try @thousandths())]
  point
}

inline fn Cursor.diameter(edit self) -> Diameter? {
  if @skip(" diameter ") { Diameter.of(try @thousandths()) } else { none }
}

// Stops after five digits and three places, and the caller then finds no separator.
inline fn Cursor.thousandths(edit self) -> Int? {
  sign = if @skip("-") { -1 } else { 1 }
  var number = try @digit()
  for _ in 0..4 { number = 10 * number + (@digit() else break) }
  number *= 1000
  if @skip(".") {
    for worth in [100, 10, 1] { number += worth * (@digit() else break) }
  }

  sign * number
}

inline fn Cursor.digit(edit self) -> Int? {
  byte = try @line.get(@at)
  if not byte.is_digit() { return none }
  @at += 1
  Int(byte - '0')
}
