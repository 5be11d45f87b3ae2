// Decides whether two parts may touch, by a closer look than the boxes around them can give.
part of fits

// A close look clears more pairs, but can take a thousand times as long.
pub type Look = quick | close

pub fn may_touch(a: Part, b: Part, look: Look) -> Bool {
  claim if space.do_touch(a, b) or space.do_touch(b, a) { result }

  (ours, theirs) = (added_shapes(a.steps), added_shapes(b.steps))
  for at, own in ours {
    invariant every i in 0..at {
      every j in 0..theirs.size { never_touch(a.steps, ours[i].step, b.steps, theirs[j].step) }
    }

    for next, other in theirs {
      invariant every j in 0..next { never_touch(a.steps, own.step, b.steps, theirs[j].step) }

      if not are_spaced(a.steps, own, b.steps, other, look) { return true }
    }
  }

  false
}

data Added { step: Size, box: TightBox }

spec fn Added.is_right(self, steps: [Step]) -> Bool {
  every p: Exact3 {
    if leaves(steps, @step, p) { is_in_box(p, @box) }
  }
}

fn added_shapes(steps: [Step]) -> List<Added> {
  claim every added in result { added.is_right(steps) }
  claim every at in 0..steps.size {
    steps[at].operation is :subtract or any added in result { added.step == at }
  }

  var all = List<Added>()
  for step, Step { operation, shape } in steps {
    if operation is :add { all.push(Added { step, box: boxes.tight(shape) }) }
  }

  all
}

spec fn never_touch(ours: [Step], i: Int, theirs: [Step], j: Int) -> Bool {
  every p: Exact3 {
    every q: Exact3 {
      not (leaves(ours, i, p) and leaves(theirs, j, q) and are_close(p, q))
    }
  }
}

inline fn are_spaced(ours: [Step], a: Added, theirs: [Step], b: Added, look: Look) -> Bool {
  proved require a.is_right(ours), b.is_right(theirs)
  claim if result { never_touch(ours, a.step, theirs, b.step) }

  var common = a.box
  for axis in 0..3 {
    common[axis] = a.box[axis].common(b.box[axis].widened(axes[axis]))
    if common[axis].is_empty() { return true }
  }

  pair = ShapePair { ours: ours[a.step..], theirs: theirs[b.step..], is_loose: true }
  pair.has_gap()
    or pair.is_in_our_holes()
    or ShapePair { ours: pair.theirs, theirs: pair.ours, is_loose: true }.is_in_our_holes()
    or (look is :close and pair.misses_closely(common))
}

fn ShapePair.has_gap(self) -> Bool {
  claim if result { @is_empty() }

  (a, b) = (@ours[0].shape, @theirs[0].shape)
  if @is_end_to_end(a) or @is_end_to_end(b) { return true }
  direction = gaps.direction(a, b)
  direction != [0, 0, 0] and @reach(direction).is_empty()
}

fn ShapePair.is_in_our_holes(self) -> Bool {
  claim if result { @is_empty() }

  var bores = List<Bore>(), holes_left = holes_per_step * @ours.size
  @is_drilled_by(@ours, edit bores, edit holes_left)
}

// How many boxes a close look at two shapes may try.
const boxes_per_look = 10_000

// Halves a box again and again, until one part or the other is clear of each piece. Holes have no
// say in where it's halved, or in how many pieces are allowed, so another can only help.
fn ShapePair.misses_closely(self, common: TightBox) -> Bool {
  claim every p: Exact3 { not (result and @has(p) and is_in_box(p, common)) }

  // Each piece is tried as a block, so it has to be where a block could be.
  whole = boxes.rounded_out(common)
  if Point.of(whole.low) is none or Point.of(whole.high) is none { return false }
  var boxes_left = boxes_per_look

  // Like parts that are packed together touch in the middle, and that saves searching.
  center = triple(axis => (whole.low[axis] + whole.high[axis]) / 2)
  speck = WholeBox { low: center, high: center }
  @misses_box(speck, speck, edit boxes_left) and @misses_box(whole, whole, edit boxes_left)
}

// `box` is what's left of `frame` after trimming. It's the frame that's halved.
fn ShapePair.misses_box(self, box: WholeBox, frame: WholeBox, edit boxes_left: Int) -> Bool {
  claim every p: Exact3 { not (result and @has(p) and box.holds(p)) }

  boxes_left -= 1
  if boxes_left < 0 { return false }
  (ours, theirs) = (steps_near(@ours, box), steps_near(@theirs, box))
  pair = ShapePair { ours, theirs, is_loose: @is_loose }
  if pair.misses_plainly(box) { return true }
  rest = pair.trimmed(box) else return true
  var around = frame
  loop {
    (axis, at) = middle(around)
    (lower, upper) = divided(around, axis, at) else return false
    if divided(rest, axis, at) is some((first, second)) {
      return pair.misses_box(first, lower, edit boxes_left)
        and pair.misses_box(second, upper, edit boxes_left)
    }

    around = if rest.low[axis] < at { lower } else { upper }
  }
}

// The added shape, and those of its holes that may reach a box.
fn steps_near(steps: [Step], box: WholeBox) -> List<Step> {
  claim every p: Exact3 {
    if leaves(steps, 0, p) { leaves(result, 0, p) }
  }

  var near = room.list_for<Step>(steps.size)
  near.push(steps[0])
  for at in 1..steps.size {
    if steps[at].operation is :subtract and is_near(steps[at].shape, box) { near.push(steps[at]) }
  }

  near
}

inline fn is_near(shape: Shape, box: WholeBox) -> Bool {
  (a, b, radius) = match shape {
    :block(low, high) => (low, high, 0)
    :cylinder(start, end, diameter) => (start, end, diameter / 2)
    :sphere(center, diameter) => (center, center, diameter / 2)
  }

  every k in 0..3 {
    min(a[k], b[k]) - radius <= box.high[k] and box.low[k] <= max(a[k], b[k]) + radius
  }
}

// Halving alone would take thousands of boxes to follow the flat side of a shallow dome. Returns
// none if the pair misses what's left.
fn ShapePair.trimmed(self, box: WholeBox) -> WholeBox? {
  claim every p: Exact3 {
    if @has(p) and box.holds(p) { result is some(rest) and rest.holds(p) }
  }

  var rest = box
  loop {
    smaller = trimmed_by(trimmed_by(rest, @ours), @theirs)
    if smaller == rest { return rest }
    if @misses_plainly(smaller) { return none }
    rest = smaller
  }
}

fn ShapePair.misses_plainly(self, box: WholeBox) -> Bool {
  claim every p: Exact3 { not (result and @has(p) and box.holds(p)) }

  is_clear_of(@ours, box) or is_clear_of(@theirs, box)
}

// Whether metal that the first step leaves is at a point, or touches it.
spec fn comes_to(steps: [Step], q: Exact3) -> Bool {
  any p: Exact3 { leaves(steps, 0, p) and are_close(p, q) }
}

fn is_clear_of(steps: [Step], box: WholeBox) -> Bool {
  claim every q: Exact3 { not (result and box.holds(q) and comes_to(steps, q)) }

  filled = [Step { operation: :add, shape: :block(box.low, box.high) }]
  pair = ShapePair { ours: steps, theirs: filled, is_loose: true }
  pair.is_in_our_holes() or pair.has_gap()
}

// Cuts off each end that's inside one hole.
fn trimmed_by(box: WholeBox, steps: [Step]) -> WholeBox {
  claim every q: Exact3 {
    if box.holds(q) and comes_to(steps, q) { result.holds(q) }
  }

  var rest = box
  for at in 1..steps.size { rest = trimmed_by_one(rest, [steps[0], steps[at]]) }

  rest
}

// In micrometres. Metal touches whatever is this near, so only what's this far inside a hole is
// clear of the metal around it.
const touching_distance = 1

// A box can stand this proud of a hole that's flush with its shape, since it was widened by the
// touching distance and then rounded out.
const overhang = touching_distance + 1

// A box doesn't hold the points on its faces, so its pieces have to overlap to hold all that it
// did.
const piece_overlap = 1

// `steps` has the added shape and the hole.
fn trimmed_by_one(box: WholeBox, steps: [Step]) -> WholeBox {
  claim every q: Exact3 {
    if box.holds(q) and comes_to(steps, q) { result.holds(q) }
  }

  hole = boxes.rounded_in(boxes.tight(steps[1].shape))
  for axis in 0..3 {
    // This only saves time, by passing over a hole that's too narrow to take a whole end.
    if any k in 0..3 {
      k != axis and (hole.low[k] > box.low[k] + overhang or hole.high[k] < box.high[k] - overhang)
    } {
      continue
    }

    // The lower end is cut off up to `top`, or else the upper end down to `bottom`.
    (bottom, top) = (hole.low[axis] + touching_distance, hole.high[axis] - touching_distance)
    if divided(box, axis, top - piece_overlap) is some((end, rest)) and is_clear_of(steps, end) {
      return rest
    }

    if divided(box, axis, bottom) is some((rest, end)) and is_clear_of(steps, end) { return rest }
  }

  box
}

// The longest axis, and the place that's halfway along it.
fn middle(box: WholeBox) -> (Int, Int) {
  sizes = triple(k => box.high[k] - box.low[k])
  axis = sizes.find_max_by(size => size) else panic("there are three axes")
  (axis, box.low[axis] + sizes[axis] / 2)
}

// The second piece begins at `at`. Returns none unless both would be smaller.
fn divided(box: WholeBox, axis: Int, at: Int) -> (WholeBox, WholeBox)? {
  claim every p: Exact3 {
    if result is some((first, second)) and box.holds(p) { first.holds(p) or second.holds(p) }
  }

  if not (box.low[axis] < at < box.high[axis] - piece_overlap) { return none }
  var first = box, second = box
  first.high[axis] = at + piece_overlap
  second.low[axis] = at
  (first, second)
}
