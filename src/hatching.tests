import random
import ./plain
import ./reference/picture
import ./samples
import ./scene_file

test "a part that touches six others, each in its own weave, gets a seventh hatching" {
  var text = ""
  for n in 0..6 {
    text.add("part p{n} brass\nadd block {2 * n},0,0 {2 * n + 1},1,1\n")
  }

  apart = scene_file.parse(text + "part bar steel\nadd block 0,1.001,0 11,2,1")
  touching = scene_file.parse(text + "part bar steel\nadd block 0,1,0 11,2,1")
  expect choose(apart.parts) == [0, 1, 2, 3, 4, 5, 0]
  expect choose(touching.parts) == [0, 1, 2, 3, 4, 5, 6]
}

test "a part's bounds hold all of its added shapes" (seed: u64) {
  var rng = random.new(seed)
  for part in samples.scene(edit rng).parts {
    bounds = part_bounds(part)
    for _ in 0..300 {
      p = [rng.below(16_000) - 8000, rng.below(16_000) - 8000, rng.below(16_000) - 8000]
      if part.steps.any(
        step => step.operation is :add and plain.shape_holds(step.shape, scene.vector(p))
      ) {
        expect every axis in 0..3 { bounds.low[axis] <= p[axis] <= bounds.high[axis] }
      }
    }
  }
}

test "the first sixty hatchings all look different, and none is blank or solid" {
  for pen in 1..=2 {
    swatches = List.filled_by(
      60,
      hatch => List.filled_by(50 * 50, at => ink_bits(hatch, at % 50, at / 50, pen, 1) == 1),
    )
    expect Set.of(swatches).size == 60
    expect swatches.all(swatch => 0 < swatch.count(is_ink => is_ink) < swatch.size / 2)
  }
}

test "a row's bits are the reference's pixels" (
  hatch: u8,
  column: u16,
  row: u16,
  pen: Pen,
  size: u8,
) {
  count = 1 + Int(size) % 64
  bits = ink_bits(hatch, column, row, pen, count)
  for k in 0..64 {
    expect ((bits >> k) & 1 == 1)
      == (k < count and picture.has_ink(hatch, Int(column) + k, row, pen))
  }
}
