// What each hatching looks like: which ways its lines run, and which pixels they ink.
import vectors { Vec2, vec2 }
import ./camera { Side }
import ./scene { Weave }

// A line's width in pixels. It grows with the picture, so that it survives being printed or scaled
// down.
pub type Pen = Int where 1 <= it <= 11

pub fn pen(width: Side, height: Side) -> Pen { min(width, height).ceil_div(800) }

// A weave and the width of its gaps. The first six are the weaves with the closest gaps, and each
// six after that have wider ones. So there are enough for any number of neighbors.
pub type Hatch = Size

pub const weave_count = Weave.all.size

pub inline fn closest(weave: Weave) -> Hatch {
  claim weave_of(result) == weave, widening(result) == 0

  Int(weave)
}

pub inline fn weave_of(hatch: Hatch) -> Weave { Weave.all[hatch % weave_count] }

pub inline fn is_wide(hatch: Hatch) -> Bool {
  claim result == (widening(hatch) > 0)

  hatch >= weave_count
}

// How many times its gaps have been widened.
pub inline fn widening(hatch: Hatch) -> Int { hatch / weave_count }

// Parallel lines, which go `across` columns to the right in every `down` rows.
data Ruling { across: Int, down: Int, spacing: Int = 1, is_fine: Bool = false }

// It calls `visit` in each case, so that the painting is compiled with these numbers in it.
inline fn each_ruling(weave: Weave, visit: fn(Ruling)) {
  match weave {
    :rising => visit(Ruling { across: -1, down: 1 })
    :falling => visit(Ruling { across: 1, down: 1 })
    :crossed => {
      visit(Ruling { across: -1, down: 1, spacing: 2 })
      visit(Ruling { across: 1, down: 1, spacing: 2 })
    }
    :steep => visit(Ruling { across: -1, down: 3 })
    :grid => {
      visit(Ruling { across: 1, down: 3, is_fine: true })
      visit(Ruling { across: -3, down: 1, is_fine: true })
    }
    :shallow => visit(Ruling { across: 3, down: 1 })
  }
}

// The ways that a weave's lines run, across and down.
pub fn lines_of(weave: Weave) -> List<Vec2<F64>> {
  var lines = List<Vec2<F64>>()
  each_ruling(weave, ruling => lines.push(vec2(F64(ruling.across), F64(ruling.down))))
  lines
}

// Has a bit for each of `count` pixels from `column`, which is set if a hatching puts ink there.
pub inline fn ink_bits(hatch: Hatch, column: Int, row: Int, pen: Pen, count: Int) -> u64 {
  require 1 <= count <= 64

  gap = pen * (6 + 2 * widening(hatch))
  var bits: u64 = 0
  each_ruling(weave_of(hatch), ruling => {
    start = column - ruling.across * row.floor_div(ruling.down)
    width = if ruling.is_fine { pen.ceil_div(2) } else { pen }

    // A row stays on a shallow line for longer, and in its gap too.
    stretch = ruling.across.abs()
    bits |= stripes(start, stretch * ruling.spacing * gap, stretch * width, count)
  })

  bits & (u64.max_value() >> (64 - count))
}

// Of the first `count` bits, bit k is set if `start + k` is among the first `width` of its period.
inline fn stripes(start: Int, period: Int, width: Int, count: Int) -> u64 {
  (stripe, phase) = ((u64(1) << width) - 1, start.floor_mod(period))
  var bits = stripe >> min(phase, width), next = period - phase
  while next < count {
    bits |= stripe <<% next
    next += period
  }

  bits
}
