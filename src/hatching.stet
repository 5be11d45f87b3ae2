// Chooses each part's hatching, so that parts which touch never look like one piece.
import ./camera { Side }
import ./scene { Part, Shape, Triple }

// Any two numbers give different patterns, so there are enough for any number of neighbors.
pub type Hatch = Size

// Hatching grows with the picture, so that it survives being printed or scaled down.
pub type Pen = Int where 1 <= it <= 11

pub fn pen(width: Side, height: Side) -> Pen { min(width, height).ceil_div(800) }

type Weave = rising | falling | crossed | dotted | grid | paired

const weave_count = Weave.all.size

// Has a bit for each of `count` pixels from `column`, which is set if a hatching puts ink there.
// Its lines are `pen` pixels wide along a row.
pub inline fn ink_bits(hatch: Hatch, column: Int, row: Int, pen: Pen, count: Int) -> u64 {
  require 1 <= count <= 64

  // Once the weaves run out, they're used again with wider gaps.
  gap = pen * (6 + 2 * (hatch / weave_count))
  (up, down, thin) = (column + row, column - row, pen.ceil_div(2))
  bits = match Weave.all[hatch % weave_count] {
    :rising => stripes(up, gap, pen, count)
    :falling => stripes(down, gap, pen, count)
    :crossed => stripes(up, 2 * gap, pen, count) | stripes(down, 2 * gap, pen, count)
    :dotted => {
      // Every other column of dots is half a gap lower.
      phase = row.floor_mod(gap)
      (shift, height) = if phase < gap / 2 { (0, phase) } else { (gap, phase - gap / 2) }
      if height < pen { stripes(column + shift, 2 * gap, pen, count) } else { 0 }
    }
    :grid => if row.floor_mod(gap) < thin {
      u64.max_value()
    } else {
      stripes(column, gap, thin, count)
    }
    :paired => stripes(up, 2 * gap, pen, count) | stripes(up - 2 * pen, 2 * gap, pen, count)
  }

  bits & (u64.max_value() >> (64 - count))
}

// Of the first `count` bits, bit k is set if `start + k` is among the first `width` of its period.
inline fn stripes(start: Int, period: Int, width: Int, count: Int) -> u64 {
  (stripe, phase) = ((u64(1) << width) - 1, start.floor_mod(period))
  var bits = stripe >> min(phase, width), next = period - phase
  while next < count {
    bits |= stripe <<% next
    next += period
  }

  bits
}

// A box that's square to the axes, and includes its faces.
data Bounds { low: Triple, high: Triple }

spec fn Bounds.has(self, x: Int, y: Int, z: Int) -> Bool {
  @low[0] <= x <= @high[0] and @low[1] <= y <= @high[1] and @low[2] <= z <= @high[2]
}

spec fn share_a_point(a: Bounds, b: Bounds) -> Bool {
  any x: Int {
    any y: Int {
      any z: Int { a.has(x, y, z) and b.has(x, y, z) }
    }
  }
}

fn Bounds.meets(self, other: Bounds) -> Bool {
  claim if share_a_point(self, other) { result }

  every axis in 0..3 {
    @low[axis] <= other.high[axis] and other.low[axis] <= @high[axis]
  }
}

fn shape_bounds(shape: Shape) -> Bounds {
  match shape {
    :block(low, high) => Bounds { low, high }
    :cylinder(start, end, diameter) => around(start, end, diameter.ceil_div(2))
    :sphere(center, diameter) => around(center, center, diameter.ceil_div(2))
  }
}

// Holds everything that's within `radius` of the line from `a` to `b`.
fn around(a: Triple, b: Triple, radius: Int) -> Bounds {
  var bounds = Bounds { low: a, high: b }
  for axis in 0..3 {
    bounds.low[axis] = min(a[axis], b[axis]) - radius
    bounds.high[axis] = max(a[axis], b[axis]) + radius
  }

  bounds
}

// Holes can only make a part smaller, so they're left out.
fn part_bounds(part: Part) -> Bounds {
  var all = Bounds { low: [Int.max_value(); 3], high: [Int.min_value(); 3] }
  for step in part.steps {
    if step.operation is :subtract { continue }
    Bounds { low, high } = shape_bounds(step.shape)
    for axis in 0..3 {
      all.low[axis] = min(all.low[axis], low[axis])
      all.high[axis] = max(all.high[axis], high[axis])
    }
  }

  all
}

// Parts that touch have bounds that meet, wherever they touch and whatever the view. Some parts
// that don't touch are told apart too, which does no harm.
pub fn choose(parts: [Part]) -> List<Hatch> {
  claim result.size == parts.size
  claim every later in 0..parts.size {
    every earlier in 0..later {
      if share_a_point(part_bounds(parts[later]), part_bounds(parts[earlier])) {
        result[later] != result[earlier]
      }
    }
  }

  tell_apart(parts.map(part => part_bounds(part)))
}

fn tell_apart(bounds: [Bounds]) -> List<Hatch> {
  claim result.size == bounds.size
  claim every later in 0..bounds.size {
    every earlier in 0..later {
      if share_a_point(bounds[later], bounds[earlier]) { result[later] != result[earlier] }
    }
  }

  var hatches = List<Hatch>()
  for index, own in bounds {
    invariant hatches.size == index

    var taken = Set<Hatch>()
    for earlier in 0..index {
      invariant every other in 0..earlier {
        if own.meets(bounds[other]) { taken.has(hatches[other]) }
      }

      if own.meets(bounds[earlier]) { taken.add(hatches[earlier]) }
    }

    hatches.push(free_hatch(taken, index))
  }

  hatches
}

// Parts take the weaves in turn, so that even those which are only near each other seldom match.
fn free_hatch(taken: Set<Hatch>, turn: Size) -> Hatch {
  claim not taken.has(result)

  for step in 0..weave_count {
    hatch = (turn + step) % weave_count
    if not taken.has(hatch) { return hatch }
  }

  var wider: Hatch = weave_count
  while taken.has(wider) { wider += 1 }
  wider
}
