// Decides whether two parts may touch, by a closer look than the boxes around them can give.
part of fits

pub fn may_touch(a: Part, b: Part) -> Bool {
  claim if space.do_touch(a, b) or space.do_touch(b, a) { result }

  (ours, theirs) = (added_shapes(a.steps), added_shapes(b.steps))
  for at, own in ours {
    invariant every i in 0..at {
      every j in 0..theirs.size { never_touch(a.steps, ours[i].step, b.steps, theirs[j].step) }
    }

    for next, other in theirs {
      invariant every j in 0..next { never_touch(a.steps, own.step, b.steps, theirs[j].step) }

      if not are_spaced(a.steps, own, b.steps, other) { return true }
    }
  }

  false
}

data Added { step: Size, box: [Reach; 3] }

spec fn Added.is_right(self, steps: [Step]) -> Bool {
  every p: Exact3 {
    if leaves(steps, @step, p) { is_in_box(p, @box) }
  }
}

fn added_shapes(steps: [Step]) -> List<Added> {
  claim every added in result { added.is_right(steps) }
  claim every at in 0..steps.size {
    steps[at].operation is :subtract or any added in result { added.step == at }
  }

  var all = List<Added>()
  for step, Step { operation, shape } in steps {
    if operation is :add { all.push(Added { step, box: box_of(shape) }) }
  }

  all
}

spec fn never_touch(ours: [Step], i: Int, theirs: [Step], j: Int) -> Bool {
  every p: Exact3 {
    every q: Exact3 {
      not (leaves(ours, i, p) and leaves(theirs, j, q) and are_close(p, q))
    }
  }
}

inline fn are_spaced(ours: [Step], a: Added, theirs: [Step], b: Added) -> Bool {
  proved require a.is_right(ours), b.is_right(theirs)
  claim if result { never_touch(ours, a.step, theirs, b.step) }

  for axis in 0..3 {
    if a.box[axis].common(b.box[axis].widened(axes[axis])).is_empty() { return true }
  }

  pair = Pair { ours: ours[a.step..], theirs: theirs[b.step..], is_loose: true }
  pair.has_gap()
    or pair.is_in_our_holes()
    or Pair { ours: pair.theirs, theirs: pair.ours, is_loose: true }.is_in_our_holes()
}

fn Pair.has_gap(self) -> Bool {
  claim if result { @is_empty() }

  (a, b) = (@ours[0].shape, @theirs[0].shape)
  if @is_end_to_end(a) or @is_end_to_end(b) { return true }
  direction = gaps.direction(a, b)
  direction != [0, 0, 0] and @reach(direction).is_empty()
}

fn Pair.is_in_our_holes(self) -> Bool {
  claim if result { @is_empty() }

  var bores = List<Bore>(), holes_left = holes_per_step * @ours.size
  @is_drilled_by(@ours, edit bores, edit holes_left)
}
