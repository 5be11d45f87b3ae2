// Chooses each part's hatching, so that parts which touch never look like one piece.
import ./camera { Side }
import ./scene { Part, Shape, Triple }
import ./space { Exact3, exact, is_in_part, is_inside, spot }

// Any two numbers give different patterns, so there are enough for any number of neighbors.
pub type Hatch = Size

// Hatching grows with the picture, so that it survives being printed or scaled down.
pub type Pen = Int where 1 <= it <= 11

pub fn pen(width: Side, height: Side) -> Pen { min(width, height).ceil_div(800) }

type Weave = rising | falling | crossed | dotted | grid | paired

const weave_count = Weave.all.size

// Has a bit for each of `count` pixels from `column`, which is set if a hatching puts ink there.
// Its lines are `pen` pixels wide along a row.
pub inline fn ink_bits(hatch: Hatch, column: Int, row: Int, pen: Pen, count: Int) -> u64 {
  require 1 <= count <= 64

  // Once the weaves run out, they're used again with wider gaps.
  gap = pen * (6 + 2 * (hatch / weave_count))
  (up, down, thin) = (column + row, column - row, pen.ceil_div(2))
  bits = match Weave.all[hatch % weave_count] {
    :rising => stripes(up, gap, pen, count)
    :falling => stripes(down, gap, pen, count)
    :crossed => stripes(up, 2 * gap, pen, count) | stripes(down, 2 * gap, pen, count)
    :dotted => {
      // Every other column of dots is half a gap lower.
      phase = row.floor_mod(gap)
      (shift, height) = if phase < gap / 2 { (0, phase) } else { (gap, phase - gap / 2) }
      if height < pen { stripes(column + shift, 2 * gap, pen, count) } else { 0 }
    }
    :grid => if row.floor_mod(gap) < thin {
      u64.max_value()
    } else {
      stripes(column, gap, thin, count)
    }
    :paired => stripes(up, 2 * gap, pen, count) | stripes(up - 2 * pen, 2 * gap, pen, count)
  }

  bits & (u64.max_value() >> (64 - count))
}

// Of the first `count` bits, bit k is set if `start + k` is among the first `width` of its period.
inline fn stripes(start: Int, period: Int, width: Int, count: Int) -> u64 {
  (stripe, phase) = ((u64(1) << width) - 1, start.floor_mod(period))
  var bits = stripe >> min(phase, width), next = period - phase
  while next < count {
    bits |= stripe <<% next
    next += period
  }

  bits
}

// A box that's square to the axes, and includes its faces.
data Bounds { low: Triple, high: Triple }

spec fn Bounds.has(self, x: Int, y: Int, z: Int) -> Bool {
  @low[0] <= x <= @high[0] and @low[1] <= y <= @high[1] and @low[2] <= z <= @high[2]
}

spec fn share_a_point(a: Bounds, b: Bounds) -> Bool {
  any x: Int {
    any y: Int {
      any z: Int { a.has(x, y, z) and b.has(x, y, z) }
    }
  }
}

fn Bounds.meets(self, other: Bounds) -> Bool {
  claim if share_a_point(self, other) { result }

  every axis in 0..3 {
    @low[axis] <= other.high[axis] and other.low[axis] <= @high[axis]
  }
}

spec fn Bounds.holds(self, p: Exact3) -> Bool {
  (low, high) = (spot(@low), spot(@high))
  low.x < p.x < high.x and low.y < p.y < high.y and low.z < p.z < high.z
}

spec fn Bounds.holds_part(self, part: Part) -> Bool {
  every p: Exact3 {
    if is_in_part(p, part) { @holds(p) }
  }
}

fn shape_bounds(shape: Shape) -> Bounds {
  claim every p: Exact3 {
    if is_inside(p, shape) { result.holds(p) }
  } by {
    if shape is :cylinder(start, end, diameter) {
      space.stays_within_radius(
        p.minus(spot(start)),
        exact(end).minus(exact(start)),
        space.radius(diameter),
      )
    }

    if shape is :sphere(center, diameter) {
      space.stays_within_radius(p.minus(spot(center)), exact([0, 0, 0]), space.radius(diameter))
    }
  }

  match shape {
    :block(low, high) => Bounds { low, high }
    :cylinder(start, end, diameter) => around(start, end, diameter.ceil_div(2))
    :sphere(center, diameter) => around(center, center, diameter.ceil_div(2))
  }
}

// Holds everything that's within `radius` of the line from `a` to `b`.
fn around(a: Triple, b: Triple, radius: Int) -> Bounds {
  claim every axis in 0..3 {
    result.low[axis] == min(a[axis], b[axis]) - radius
      and result.high[axis] == max(a[axis], b[axis]) + radius
  }

  var bounds = Bounds { low: a, high: b }
  for axis in 0..3 {
    bounds.low[axis] = min(a[axis], b[axis]) - radius
    bounds.high[axis] = max(a[axis], b[axis]) + radius
  }

  bounds
}

// Holes can only make a part smaller, so they're left out.
fn part_bounds(part: Part) -> Bounds {
  claim result.holds_part(part)

  var all = Bounds { low: [Int.max_value(); 3], high: [Int.min_value(); 3] }
  for at, step in part.steps {
    invariant every i in 0..at {
      every p: Exact3 {
        if part.steps[i].operation is :add and is_inside(p, part.steps[i].shape) { all.holds(p) }
      }
    }

    if step.operation is :subtract { continue }
    Bounds { low, high } = shape_bounds(step.shape)
    for axis in 0..3 {
      all.low[axis] = min(all.low[axis], low[axis])
      all.high[axis] = max(all.high[axis], high[axis])
    }
  }

  all
}

// Parts that touch have bounds that meet, wherever they touch and whatever the view. Some parts
// that don't touch are told apart too, which does no harm.
pub fn choose(parts: [Part]) -> List<Hatch> {
  claim result.size == parts.size
  claim every later in 0..parts.size {
    every earlier in 0..later {
      if share_a_point(part_bounds(parts[later]), part_bounds(parts[earlier])) {
        result[later] != result[earlier]
      }
    }
  }

  claim every later in 0..parts.size {
    every earlier in 0..later {
      if space.do_touch(parts[later], parts[earlier]) { result[later] != result[earlier] }
    }
  }

  bounds = parts.map(part => part_bounds(part))
  prove every later in 0..parts.size {
    every earlier in 0..later {
      if space.do_touch(parts[later], parts[earlier]) {
        share_a_point(bounds[later], bounds[earlier])
      }
    }
  } by {
    bounds_meet(parts[later], parts[earlier], bounds[later], bounds[earlier])
  }

  tell_apart(bounds)
}

proof fn bounds_meet(a: Part, b: Part, ours: Bounds, theirs: Bounds) {
  require space.do_touch(a, b), ours.holds_part(a), theirs.holds_part(b)
  claim share_a_point(ours, theirs)

  (x, y) = (max(ours.low[0], theirs.low[0]), max(ours.low[1], theirs.low[1]))
  z = max(ours.low[2], theirs.low[2])
  prove ours.has(x, y, z) and theirs.has(x, y, z)
}

fn tell_apart(bounds: [Bounds]) -> List<Hatch> {
  claim result.size == bounds.size
  claim every later in 0..bounds.size {
    every earlier in 0..later {
      if share_a_point(bounds[later], bounds[earlier]) { result[later] != result[earlier] }
    }
  }

  var hatches = List<Hatch>()
  for index, own in bounds {
    invariant hatches.size == index

    var taken = Set<Hatch>()
    for earlier in 0..index {
      invariant every other in 0..earlier {
        if own.meets(bounds[other]) { taken.has(hatches[other]) }
      }

      if own.meets(bounds[earlier]) { taken.add(hatches[earlier]) }
    }

    hatches.push(free_hatch(taken, index))
  }

  hatches
}

// Parts take the weaves in turn, so that even those which are only near each other seldom match.
fn free_hatch(taken: Set<Hatch>, turn: Size) -> Hatch {
  claim not taken.has(result)

  for step in 0..weave_count {
    hatch = (turn + step) % weave_count
    if not taken.has(hatch) { return hatch }
  }

  var wider: Hatch = weave_count
  while taken.has(wider) { wider += 1 }
  wider
}
