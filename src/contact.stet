// Decides whether two parts may touch, by a closer look than the boxes around them can give.
part of fits

// A close look clears more pairs, but can take a thousand times as long.
pub type Look = quick | close

pub fn may_touch(a: Part, b: Part, look: Look) -> Bool {
  claim if space.do_touch(a, b) or space.do_touch(b, a) { result }

  (ours, theirs) = (added_shapes(a.steps), added_shapes(b.steps))
  for at, own in ours {
    invariant every i in 0..at {
      every j in 0..theirs.size { never_touch(a.steps, ours[i].step, b.steps, theirs[j].step) }
    }

    for next, other in theirs {
      invariant every j in 0..next { never_touch(a.steps, own.step, b.steps, theirs[j].step) }

      if not are_spaced(a.steps, own, b.steps, other, look) { return true }
    }
  }

  false
}

data Added { step: Size, box: [Reach; 3] }

spec fn Added.is_right(self, steps: [Step]) -> Bool {
  every p: Exact3 {
    if leaves(steps, @step, p) { is_in_box(p, @box) }
  }
}

fn added_shapes(steps: [Step]) -> List<Added> {
  claim every added in result { added.is_right(steps) }
  claim every at in 0..steps.size {
    steps[at].operation is :subtract or any added in result { added.step == at }
  }

  var all = List<Added>()
  for step, Step { operation, shape } in steps {
    if operation is :add { all.push(Added { step, box: box_of(shape) }) }
  }

  all
}

spec fn never_touch(ours: [Step], i: Int, theirs: [Step], j: Int) -> Bool {
  every p: Exact3 {
    every q: Exact3 {
      not (leaves(ours, i, p) and leaves(theirs, j, q) and are_close(p, q))
    }
  }
}

inline fn are_spaced(ours: [Step], a: Added, theirs: [Step], b: Added, look: Look) -> Bool {
  proved require a.is_right(ours), b.is_right(theirs)
  claim if result { never_touch(ours, a.step, theirs, b.step) }

  var common = a.box
  for axis in 0..3 {
    common[axis] = a.box[axis].common(b.box[axis].widened(axes[axis]))
    if common[axis].is_empty() { return true }
  }

  pair = Pair { ours: ours[a.step..], theirs: theirs[b.step..], is_loose: true }
  pair.has_gap()
    or pair.is_in_our_holes()
    or Pair { ours: pair.theirs, theirs: pair.ours, is_loose: true }.is_in_our_holes()
    or (look is :close and pair.misses_box(common))
}

fn Pair.has_gap(self) -> Bool {
  claim if result { @is_empty() }

  (a, b) = (@ours[0].shape, @theirs[0].shape)
  if @is_end_to_end(a) or @is_end_to_end(b) { return true }
  direction = gaps.direction(a, b)
  direction != [0, 0, 0] and @reach(direction).is_empty()
}

fn Pair.is_in_our_holes(self) -> Bool {
  claim if result { @is_empty() }

  var bores = List<Bore>(), holes_left = holes_per_step * @ours.size
  @is_drilled_by(@ours, edit bores, edit holes_left)
}

// How many steps a close look at two shapes may go through, over all of its cells.
const steps_per_look = 20_000

// Divides a box into smaller and smaller cells, until one part or the other is clear of each.
fn Pair.misses_box(self, box: [Reach; 3]) -> Bool {
  claim every p: Exact3 { not (result and @has(p) and is_in_box(p, box)) }

  [x, y, z] = box
  low = Point.of([x.low.floor_div(2), y.low.floor_div(2), z.low.floor_div(2)]) else return false
  high = Point.of([x.high.ceil_div(2), y.high.ceil_div(2), z.high.ceil_div(2)]) else return false
  var steps_left = steps_per_look

  // Like parts that are packed together touch in the middle, and that saves searching.
  var center = low
  for axis in 0..3 { center[axis] = (low[axis] + high[axis]) / 2 }
  @misses_cell(center, center, edit steps_left) and @misses_cell(low, high, edit steps_left)
}

fn Pair.misses_cell(self, low: Point, high: Point, edit steps_left: Int) -> Bool {
  claim every p: Exact3 { not (result and @has(p) and is_inside(p, :block(low, high))) }

  steps_left -= @ours.size + @theirs.size
  if steps_left < 0 { return false }
  if is_clear_of(@ours, low, high) or is_clear_of(@theirs, low, high) { return true }
  (axis, at) = hole_side(@ours, low, high)
    else hole_side(@theirs, low, high)
    else middle(low, high)
    else return false

  // A cell doesn't include its faces, so the two overlap by a micrometre.
  var first_high = high, second_low = low
  first_high[axis] = at + 1
  second_low[axis] = at

  // allow(slow-guard): Checking a point's three coordinates is nothing beside testing a cell.
  @misses_cell(low, first_high, edit steps_left) and @misses_cell(second_low, high, edit steps_left)
}

// Whether no metal that the first step leaves is in a cell, or touches it.
fn is_clear_of(steps: [Step], low: Point, high: Point) -> Bool {
  claim every p: Exact3 {
    every q: Exact3 {
      not (result and leaves(steps, 0, p) and is_inside(q, :block(low, high)) and are_close(p, q))
    }
  }

  cell = [Step { operation: :add, shape: :block(low, high) }]
  pair = Pair { ours: steps, theirs: cell, is_loose: true }
  pair.is_in_our_holes() or pair.has_gap()
}

// Where to divide a cell so that one piece is just inside a hole's box. Halving would take
// thousands of cells to follow the flat side of a shallow dome.
fn hole_side(steps: [Step], low: Point, high: Point) -> (Int, Int)? {
  for step in steps {
    if step.operation is :add { continue }
    box = box_of(step.shape)
    if any k in 0..3 { box[k].high <= 2 * low[k] or 2 * high[k] <= box[k].low } { continue }
    for axis, sides in box {
      for at in [sides.low.ceil_div(2) + 1, sides.high.floor_div(2) - 2] {
        if low[axis] < at < high[axis] - 1 { return (axis, at) }
      }
    }
  }

  none
}

// Returns none if the cell is too small to divide.
fn middle(low: Point, high: Point) -> (Int, Int)? {
  sizes = offset(low, high)
  axis = sizes.find_max_by(size => size) else panic("there are three axes")
  if sizes[axis] < 3 { none } else { (axis, low[axis] + sizes[axis] / 2) }
}
