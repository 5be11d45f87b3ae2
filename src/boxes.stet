// Boxes that are square to the axes, in whole numbers, for telling that shapes or parts are apart.
import ./measure { Reach, reach }
import ./scene { Part, Shape, Triple, axes }
import ./space { Exact3, exact, is_in_part, is_inside, spot }

// In half micrometres, so that it fits a shape exactly even if its diameter is odd. It takes that
// to clear an exact fit.
pub type TightBox = [Reach; 3]

pub spec fn is_in_box(p: Exact3, box: TightBox) -> Bool {
  box[0].has(p, [1, 0, 0]) and box[1].has(p, [0, 1, 0]) and box[2].has(p, [0, 0, 1])
}

pub fn tight(shape: Shape) -> TightBox {
  claim every p: Exact3 {
    if is_inside(p, shape) { is_in_box(p, result) }
  }

  [reach(shape, axes[0]), reach(shape, axes[1]), reach(shape, axes[2])]
}

// In whole micrometres, like a block.
pub data WholeBox { low: Triple, high: Triple }

pub fn rounded_out(box: TightBox) -> WholeBox {
  claim every p: Exact3 {
    if is_in_box(p, box) { result.holds(p) }
  }

  [x, y, z] = box
  WholeBox {
    low: [x.low.floor_div(2), y.low.floor_div(2), z.low.floor_div(2)],
    high: [x.high.ceil_div(2), y.high.ceil_div(2), z.high.ceil_div(2)],
  }
}

pub fn rounded_in(box: TightBox) -> WholeBox {
  [x, y, z] = box
  WholeBox {
    low: [x.low.ceil_div(2), y.low.ceil_div(2), z.low.ceil_div(2)],
    high: [x.high.floor_div(2), y.high.floor_div(2), z.high.floor_div(2)],
  }
}

spec fn WholeBox.has(self, x: Int, y: Int, z: Int) -> Bool {
  @low[0] <= x <= @high[0] and @low[1] <= y <= @high[1] and @low[2] <= z <= @high[2]
}

// The point may be on their faces.
pub spec fn share_a_point(a: WholeBox, b: WholeBox) -> Bool {
  any x: Int {
    any y: Int {
      any z: Int { a.has(x, y, z) and b.has(x, y, z) }
    }
  }
}

pub fn WholeBox.meets(self, other: WholeBox) -> Bool {
  claim if share_a_point(self, other) { result }

  every axis in 0..3 {
    @low[axis] <= other.high[axis] and other.low[axis] <= @high[axis]
  }
}

// A point on a face doesn't count here, as it doesn't for a shape.
pub spec fn WholeBox.holds(self, p: Exact3) -> Bool {
  (low, high) = (spot(@low), spot(@high))
  low.x < p.x < high.x and low.y < p.y < high.y and low.z < p.z < high.z
}

pub spec fn WholeBox.holds_part(self, part: Part) -> Bool {
  every p: Exact3 {
    if is_in_part(p, part) { @holds(p) }
  }
}

fn around_shape(shape: Shape) -> WholeBox {
  claim every p: Exact3 {
    if is_inside(p, shape) { result.holds(p) }
  } by {
    if shape is :cylinder(start, end, diameter) {
      space.stays_within_radius(
        p.minus(spot(start)),
        exact(end).minus(exact(start)),
        space.radius(diameter),
      )
    }

    if shape is :sphere(center, diameter) {
      space.stays_within_radius(p.minus(spot(center)), exact([0, 0, 0]), space.radius(diameter))
    }
  }

  match shape {
    :block(low, high) => WholeBox { low, high }
    :cylinder(start, end, diameter) => around_line(start, end, diameter.ceil_div(2))
    :sphere(center, diameter) => around_line(center, center, diameter.ceil_div(2))
  }
}

// Holds everything that's within `radius` of the line from `a` to `b`.
fn around_line(a: Triple, b: Triple, radius: Int) -> WholeBox {
  claim every axis in 0..3 {
    result.low[axis] == min(a[axis], b[axis]) - radius
      and result.high[axis] == max(a[axis], b[axis]) + radius
  }

  var box = WholeBox { low: a, high: b }
  for axis in 0..3 {
    box.low[axis] = min(a[axis], b[axis]) - radius
    box.high[axis] = max(a[axis], b[axis]) + radius
  }

  box
}

// Holes can only make a part smaller, so they're left out. It reaches a radius past a cylinder's
// ends. A tighter one would change the hatching, which tries to tell apart any two parts whose
// boxes meet.
pub fn around_part(part: Part) -> WholeBox {
  claim result.holds_part(part)

  var all = WholeBox { low: [Int.max_value(); 3], high: [Int.min_value(); 3] }
  for at, step in part.steps {
    invariant every i in 0..at {
      every p: Exact3 {
        if part.steps[i].operation is :add and is_inside(p, part.steps[i].shape) { all.holds(p) }
      }
    }

    if step.operation is :subtract { continue }
    WholeBox { low, high } = around_shape(step.shape)
    for axis in 0..3 {
      all.low[axis] = min(all.low[axis], low[axis])
      all.high[axis] = max(all.high[axis], high[axis])
    }
  }

  all
}

pub proof fn meet_if_touching(a: Part, b: Part, ours: WholeBox, theirs: WholeBox) {
  require space.do_touch(a, b), ours.holds_part(a), theirs.holds_part(b)
  claim share_a_point(ours, theirs)

  (x, y) = (max(ours.low[0], theirs.low[0]), max(ours.low[1], theirs.low[1]))
  z = max(ours.low[2], theirs.low[2])
  prove ours.has(x, y, z) and theirs.has(x, y, z)
}
