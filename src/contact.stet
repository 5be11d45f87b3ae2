// Decides whether two parts may touch, by a closer look than the boxes around them can give.
part of fits

// A close look clears more pairs, but can take a thousand times as long.
pub type Look = quick | close

pub fn may_touch(a: Part, b: Part, look: Look) -> Bool {
  claim if space.do_touch(a, b) or space.do_touch(b, a) { result }

  (ours, theirs) = (added_shapes(a.steps), added_shapes(b.steps))
  for at, own in ours {
    invariant every i in 0..at {
      every j in 0..theirs.size { never_touch(a.steps, ours[i].step, b.steps, theirs[j].step) }
    }

    for next, other in theirs {
      invariant every j in 0..next { never_touch(a.steps, own.step, b.steps, theirs[j].step) }

      if not are_spaced(a.steps, own, b.steps, other, look) { return true }
    }
  }

  false
}

data Added { step: Size, box: [Reach; 3] }

spec fn Added.is_right(self, steps: [Step]) -> Bool {
  every p: Exact3 {
    if leaves(steps, @step, p) { is_in_box(p, @box) }
  }
}

fn added_shapes(steps: [Step]) -> List<Added> {
  claim every added in result { added.is_right(steps) }
  claim every at in 0..steps.size {
    steps[at].operation is :subtract or any added in result { added.step == at }
  }

  var all = List<Added>()
  for step, Step { operation, shape } in steps {
    if operation is :add { all.push(Added { step, box: box_of(shape) }) }
  }

  all
}

spec fn never_touch(ours: [Step], i: Int, theirs: [Step], j: Int) -> Bool {
  every p: Exact3 {
    every q: Exact3 {
      not (leaves(ours, i, p) and leaves(theirs, j, q) and are_close(p, q))
    }
  }
}

inline fn are_spaced(ours: [Step], a: Added, theirs: [Step], b: Added, look: Look) -> Bool {
  proved require a.is_right(ours), b.is_right(theirs)
  claim if result { never_touch(ours, a.step, theirs, b.step) }

  var common = a.box
  for axis in 0..3 {
    common[axis] = a.box[axis].common(b.box[axis].widened(axes[axis]))
    if common[axis].is_empty() { return true }
  }

  pair = Pair { ours: ours[a.step..], theirs: theirs[b.step..], is_loose: true }
  pair.has_gap()
    or pair.is_in_our_holes()
    or Pair { ours: pair.theirs, theirs: pair.ours, is_loose: true }.is_in_our_holes()
    or (look is :close and pair.misses_box(common))
}

fn Pair.has_gap(self) -> Bool {
  claim if result { @is_empty() }

  (a, b) = (@ours[0].shape, @theirs[0].shape)
  if @is_end_to_end(a) or @is_end_to_end(b) { return true }
  direction = gaps.direction(a, b)
  direction != [0, 0, 0] and @reach(direction).is_empty()
}

fn Pair.is_in_our_holes(self) -> Bool {
  claim if result { @is_empty() }

  var bores = List<Bore>(), holes_left = holes_per_step * @ours.size
  @is_drilled_by(@ours, edit bores, edit holes_left)
}

// How many cells a close look at two shapes may try.
const cells_per_look = 10_000

// A box that doesn't include its faces.
data Cell { low: Point, high: Point }

spec fn Cell.has(self, p: Exact3) -> Bool { is_inside(p, :block(@low, @high)) }

// Halves a box into smaller and smaller cells, until one part or the other is clear of each. Holes
// have no say in where the cells are, or in how many are allowed, so another can only help.
fn Pair.misses_box(self, box: [Reach; 3]) -> Bool {
  claim every p: Exact3 { not (result and @has(p) and is_in_box(p, box)) }

  [x, y, z] = box
  low = Point.of([x.low.floor_div(2), y.low.floor_div(2), z.low.floor_div(2)]) else return false
  high = Point.of([x.high.ceil_div(2), y.high.ceil_div(2), z.high.ceil_div(2)]) else return false
  var cells_left = cells_per_look

  // Like parts that are packed together touch in the middle, and that saves searching.
  var center = low
  for axis in 0..3 { center[axis] = (low[axis] + high[axis]) / 2 }
  (speck, whole) = (Cell { low: center, high: center }, Cell { low, high })
  @misses_cell(speck, speck, edit cells_left) and @misses_cell(whole, whole, edit cells_left)
}

// `cell` is what's left of `frame` after trimming. It's the frame that's halved.
fn Pair.misses_cell(self, cell: Cell, frame: Cell, edit cells_left: Int) -> Bool {
  claim every p: Exact3 { not (result and @has(p) and cell.has(p)) }

  cells_left -= 1
  if cells_left < 0 { return false }
  (ours, theirs) = (steps_near(@ours, cell), steps_near(@theirs, cell))
  pair = Pair { ours, theirs, is_loose: @is_loose }
  if pair.misses_plainly(cell) { return true }
  rest = pair.trimmed(cell) else return true
  var around = frame
  loop {
    (axis, at) = around.middle()
    (lower, upper) = around.divided(axis, at) else return false
    if rest.divided(axis, at) is some((first, second)) {
      return pair.misses_cell(first, lower, edit cells_left)
        and pair.misses_cell(second, upper, edit cells_left)
    }

    around = if rest.low[axis] < at { lower } else { upper }
  }
}

// The added shape, and those of its holes that may reach a cell.
fn steps_near(steps: [Step], cell: Cell) -> List<Step> {
  claim every p: Exact3 {
    if leaves(steps, 0, p) { leaves(result, 0, p) }
  }

  var near = room.list_for<Step>(steps.size)
  near.push(steps[0])
  for at in 1..steps.size {
    if steps[at].operation is :subtract and cell.is_near(steps[at].shape) { near.push(steps[at]) }
  }

  near
}

inline fn Cell.is_near(self, shape: Shape) -> Bool {
  (a, b, radius) = match shape {
    :block(low, high) => (low, high, 0)
    :cylinder(start, end, diameter) => (start, end, diameter / 2)
    :sphere(center, diameter) => (center, center, diameter / 2)
  }

  every k in 0..3 {
    min(a[k], b[k]) - radius <= @high[k] and @low[k] <= max(a[k], b[k]) + radius
  }
}

// Halving alone would take thousands of cells to follow the flat side of a shallow dome. Returns
// none if the pair misses what's left.
fn Pair.trimmed(self, cell: Cell) -> Cell? {
  claim every p: Exact3 {
    if @has(p) and cell.has(p) { result is some(rest) and rest.has(p) }
  }

  var rest = cell
  loop {
    smaller = rest.trimmed_by(@ours).trimmed_by(@theirs)
    if smaller == rest { return rest }
    if @misses_plainly(smaller) { return none }
    rest = smaller
  }
}

fn Pair.misses_plainly(self, cell: Cell) -> Bool {
  claim every p: Exact3 { not (result and @has(p) and cell.has(p)) }

  is_clear_of(@ours, cell) or is_clear_of(@theirs, cell)
}

// Whether metal that the first step leaves is at a point, or touches it.
spec fn comes_to(steps: [Step], q: Exact3) -> Bool {
  any p: Exact3 { leaves(steps, 0, p) and are_close(p, q) }
}

fn is_clear_of(steps: [Step], cell: Cell) -> Bool {
  claim every q: Exact3 { not (result and cell.has(q) and comes_to(steps, q)) }

  filled = [Step { operation: :add, shape: :block(cell.low, cell.high) }]
  pair = Pair { ours: steps, theirs: filled, is_loose: true }
  pair.is_in_our_holes() or pair.has_gap()
}

// Cuts off each end that's inside one hole.
fn Cell.trimmed_by(self, steps: [Step]) -> Cell {
  claim every q: Exact3 {
    if @has(q) and comes_to(steps, q) { result.has(q) }
  }

  var rest = self
  for at in 1..steps.size { rest = rest.trimmed_by_one([steps[0], steps[at]]) }

  rest
}

// `steps` has the added shape and the hole.
fn Cell.trimmed_by_one(self, steps: [Step]) -> Cell {
  claim every q: Exact3 {
    if @has(q) and comes_to(steps, q) { result.has(q) }
  }

  box = box_of(steps[1].shape)
  for axis, sides in box {
    // This only saves time. A cell can stand a little proud of a hole that's flush with its shape.
    if any k in 0..3 {
      k != axis and (box[k].low > 2 * @low[k] + 4 or box[k].high < 2 * @high[k] - 4)
    } {
      continue
    }

    if @divided(axis, sides.high.floor_div(2) - 2) is some((end, rest))
        and is_clear_of(steps, end) {
      return rest
    }

    if @divided(axis, sides.low.ceil_div(2) + 1) is some((rest, end)) and is_clear_of(steps, end) {
      return rest
    }
  }

  self
}

// The longest axis, and the place that's halfway along it.
fn Cell.middle(self) -> (Int, Int) {
  sizes = offset(@low, @high)
  axis = sizes.find_max_by(size => size) else panic("there are three axes")
  (axis, @low[axis] + sizes[axis] / 2)
}

// The pieces overlap by a micrometre. Returns none unless both would be smaller.
fn Cell.divided(self, axis: Int, at: Int) -> (Cell, Cell)? {
  claim every p: Exact3 {
    if result is some((first, second)) and @has(p) { first.has(p) or second.has(p) }
  }

  if not (@low[axis] < at < @high[axis] - 1) { return none }
  var first = self, second = self
  first.high[axis] = at + 1
  second.low[axis] = at
  (first, second)
}
