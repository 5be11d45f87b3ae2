import ./reference/picture
import ./swatches

test "the first sixty hatchings all look different, and none is blank or solid" {
  for pen in 1..=2 {
    swatches = List.filled_by(
      60,
      hatch => List.filled_by(50 * 50, at => ink_bits(hatch, at % 50, at / 50, pen, 1) == 1),
    )
    expect Set.of(swatches).size == 60
    expect swatches.all(swatch => 0 < swatch.count(is_ink => is_ink) < swatch.size / 2)
  }
}

test "a row's bits are the reference's pixels" (
  hatch: u8,
  column: u16,
  row: u16,
  pen: Pen,
  size: u8,
) {
  count = 1 + Int(size) % 64
  bits = ink_bits(hatch, column, row, pen, count)
  for k in 0..64 {
    expect ((bits >> k) & 1 == 1)
      == (k < count and picture.has_ink(hatch, Int(column) + k, row, pen))
  }
}

// The most pixels in a row that are all inked or all plain.
fn longest_run(length: Int, is_inked: fn(Int) -> Bool) -> Int {
  var longest = 1, run = 1
  for at in 1..length {
    run = if is_inked(at) == is_inked(at - 1) { run + 1 } else { 1 }
    longest = max(longest, run)
  }

  longest
}

// A wall that's one pixel thick is a single row or column. If a line runs along it, it's only dark.
fn longest_unhatched(hatch: Hatch, pen: Pen, wall: Int, length: Int) -> Int {
  upright = longest_run(length, row => ink_bits(hatch, wall, row, pen, 1) == 1)
  level = longest_run(length, column => ink_bits(hatch, column, wall, pen, 1) == 1)
  max(upright, level)
}

test "at the default size, the closest weaves cross every row and column within 40 pixels" {
  hatch = each(0..weave_count)
  for wall in 0..1600 {
    expect longest_unhatched(hatch, pen(1600, 1200), wall, 1600) < 40
  }
}

test "at any size and with any gaps, lines keep crossing every row and column" (
  hatch: u8,
  pen: Pen,
  wall: u16,
) {
  length = pen * (20 + 8 * (Int(hatch) / weave_count))
  expect longest_unhatched(hatch, pen, wall, 3 * length) < length
}

fn directions(hatch: Hatch) -> List<F64> {
  swatches.directions((column, row) => ink_bits(hatch, column, row, pen(1600, 1200), 1) == 1)
}

test "any two of the six weaves plainly differ in the directions of their lines" {
  (a, b) = (each(0..6), each(0..6))
  expect swatches.plainly_differ(directions(a), directions(b)) == (a != b)
}
