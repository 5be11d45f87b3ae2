// Finds the pairs of shapes in which two parts might overlap, whatever the view.
//
// Two added shapes can't overlap if they're apart, or if all that they share is drilled out of one
// of them later. That clears the usual fits, so hidden metal is only traced around the rest. A pair
// that's suspected wrongly only costs time.
part contact

import ./boxes { TightBox, WholeBox, is_in_box }
import ./gaps
import ./measure { Core, Reach, reach }
import ./room
import ./scene { Diameter, Part, Point, Shape, Step, Triple, axes, offset, triple }
import ./space { Exact3, are_close, exact, is_outside, leaves }
import ./surfaces { lowest_terms }

// Added shapes of different parts, numbered through all the scene's steps. The first is the lower.
pub data Suspect { first: u32, second: u32 }

data Metal { number: u32, part: Int, step: Int, box: TightBox }

// For each step of the scene, this is how much comparing is worth doing.
const boxes_per_step = 256
const holes_per_step = 64
const suspects_per_step = 4

// A step's number among all the scene's.
spec fn number_of(parts: [Part], part: Int, step: Int) -> Int {
  parts[..part.clamp(0, parts.size)].sum(earlier => earlier.steps.size) + step
}

spec fn has_pair(found: [Suspect], a: Int, b: Int) -> Bool {
  any suspect in found { suspect.first == min(a, b) and suspect.second == max(a, b) }
}

// Returns none if the scene is so crowded that it's quicker to suspect everything.
pub fn suspects(parts: [Part]) -> List<Suspect>? {
  // If steps of two parts both leave metal at some point, they're suspected.
  claim if result is some(found) {
    every b in 0..parts.size {
      every a in 0..b {
        every i in 0..parts[a].steps.size {
          every j in 0..parts[b].steps.size {
            every p: Exact3 {
              if leaves(parts[a].steps, i, p) and leaves(parts[b].steps, j, p) {
                has_pair(found, number_of(parts, a, i), number_of(parts, b, j))
              }
            }
          }
        }
      }
    }
  }

  sweep(parts, sorted_metals(parts))
}

spec fn Metal.has(self, parts: [Part], p: Exact3) -> Bool {
  0 <= @part < parts.size and leaves(parts[@part].steps, @step, p)
}

spec fn Metal.is_right(self, parts: [Part]) -> Bool {
  @number == number_of(parts, @part, @step) and every p: Exact3 {
    if @has(parts, p) { is_in_box(p, @box) }
  }
}

// Whether they include each added shape among some of a part's first steps.
spec fn has_steps(metals: [Metal], part: Int, steps: [Step], count: Int) -> Bool {
  every step in 0..min(count, steps.size) {
    steps[step].operation is :subtract
      or any metal in metals { metal.part == part and metal.step == step }
  }
}

fn sorted_metals(parts: [Part]) -> List<Metal> {
  claim every metal in result { metal.is_right(parts) }
  claim every a in 0..parts.size { has_steps(result, a, parts[a].steps, parts[a].steps.size) }
  claim is_sorted(result)

  var metals = List<Metal>(), count = 0
  for index, part in parts {
    invariant count == number_of(parts, index, 0)

    for step, Step { operation, shape } in part.steps {
      invariant every metal in metals { metal.is_right(parts) }
      invariant every a in 0..index { has_steps(metals, a, parts[a].steps, parts[a].steps.size) }
      invariant has_steps(metals, index, part.steps, step)

      if operation is :subtract { continue }
      metal = Metal { number: u32(count + step), part: index, step, box: boxes.tight(shape) }
      metals.push(metal)
    }

    count += part.steps.size
  }

  metals.sort_by_int(metal => metal.box[0].low)
  metals
}

spec fn is_sorted(metals: [Metal]) -> Bool {
  every j in 0..metals.size {
    every i in 0..j { metals[i].box[0].low <= metals[j].box[0].low }
  }
}

spec fn is_settled(a: Metal, b: Metal, parts: [Part], found: [Suspect]) -> Bool {
  a.part == b.part or has_pair(found, a.number, b.number) or are_apart(a, b, parts)
}

spec fn are_apart(a: Metal, b: Metal, parts: [Part]) -> Bool {
  every p: Exact3 { not (a.has(parts, p) and b.has(parts, p)) }
}

fn sweep(parts: [Part], metals: [Metal]) -> List<Suspect>? {
  proved require is_sorted(metals), every metal in metals { metal.is_right(parts) }
  claim if result is some(found) {
    every j in 0..metals.size {
      every i in 0..j { is_settled(metals[i], metals[j], parts, found) }
    }
  }

  count = parts.sum(part => part.steps.size)
  var found = List<Suspect>()
  var boxes_left = boxes_per_step * count
  var holes_left = holes_per_step * count
  for at, a in metals {
    for next in at + 1..metals.size {
      invariant every i in 0..at {
        every j in i + 1..metals.size { is_settled(metals[i], metals[j], parts, found) }
      }

      invariant every j in at + 1..next { is_settled(a, metals[j], parts, found) }

      b = metals[next]
      if b.box[0].low >= a.box[0].high { break }

      boxes_left -= 1
      if boxes_left < 0 or found.size > suspects_per_step * count { return none }
      if a.part != b.part and not is_clear(a, b, parts, edit holes_left) {
        found.push(Suspect { first: min(a.number, b.number), second: max(a.number, b.number) })
      }
    }
  }

  found
}

inline fn is_clear(a: Metal, b: Metal, parts: [Part], edit holes_left: Int) -> Bool {
  proved require a.is_right(parts), b.is_right(parts)
  claim if result { are_apart(a, b, parts) }

  if a.box[1].common(b.box[1]).is_empty() or a.box[2].common(b.box[2]).is_empty() { return true }
  pair = ShapePair { ours: parts[a.part].steps[a.step..], theirs: parts[b.part].steps[b.step..] }

  pair.is_end_to_end(pair.ours[0].shape)
    or pair.is_end_to_end(pair.theirs[0].shape)
    or pair.is_drilled_out(edit holes_left)
}

// Stands for the metal that two shapes share. Each list has an added shape, and then the later
// steps of its part. A loose pair also has any of our metal that touches theirs.
data ShapePair { ours: [Step], theirs: [Step], is_loose: Bool = false }

spec fn ShapePair.has(self, p: Exact3) -> Bool {
  leaves(@ours, 0, p)
    and if @is_loose {
      any q: Exact3 { leaves(@theirs, 0, q) and are_close(p, q) }
    } else {
      leaves(@theirs, 0, p)
    }
}

spec fn ShapePair.is_empty(self) -> Bool {
  every p: Exact3 { not @has(p) }
}

spec fn ShapePair.avoids(self, hole: Shape) -> Bool {
  every p: Exact3 {
    if @has(p) { is_outside(p, hole) }
  }
}

// Whether one shape stops before the other starts, along a cylinder's axis.
fn ShapePair.is_end_to_end(self, shape: Shape) -> Bool {
  claim if result { @is_empty() }

  :cylinder(start, end, _) = shape else return false
  start != end and @reach(offset(start, end)).is_empty()
}

// A hole that's wide enough for a pair, though it may take several to be long enough.
data Bore { axis: Triple, length: Reach }

spec fn ShapePair.misses(self, bore: Bore) -> Bool {
  every p: Exact3 {
    if @has(p) { not bore.length.touches(p, bore.axis) }
  }
}

fn ShapePair.is_drilled_out(self, edit holes_left: Int) -> Bool {
  proved require not @is_loose
  claim if result { @is_empty() }

  var bores = List<Bore>()
  @is_drilled_by(@ours, edit bores, edit holes_left)
    or @is_drilled_by(@theirs, edit bores, edit holes_left)
}

// `bores` has the earlier holes that may help, in order of where they begin.
fn ShapePair.is_drilled_by(
  self,
  steps: [Step],
  edit bores: List<Bore>,
  edit holes_left: Int,
) -> Bool {
  proved require every p: Exact3 {
    if @has(p) { leaves(steps, 0, p) }
  }

  proved require every bore in bores { @misses(bore) }
  claim every bore in bores { @misses(bore) }
  claim if result { @is_empty() }

  for at in 1..steps.size {
    holes_left -= 1 + bores.size
    if holes_left < 0 { return false }
    if steps[at].operation is :subtract and @is_in_hole(steps[at].shape, edit bores) { return true }
  }

  false
}

fn ShapePair.is_in_hole(self, hole: Shape, edit bores: List<Bore>) -> Bool {
  proved require @avoids(hole), every bore in bores { @misses(bore) }
  claim every bore in bores { @misses(bore) }
  claim if result { @is_empty() }

  match hole {
    :block(low, high) => @is_between(low, high, axes[0])
      and @is_between(low, high, axes[1])
      and @is_between(low, high, axes[2])
    :sphere(center, diameter) => @is_within(Core { through: center, axis: none }, diameter)
    :cylinder(start, end, diameter) => {
      bore = @bore(start, end, diameter) else return false
      bores.insert(bores.partition_point(other => other.length.low < bore.length.low), bore)
      @is_in_bores(bores, bore.axis)
    }
  }
}

fn ShapePair.is_between(self, low: Point, high: Point, axis: Triple) -> Bool {
  spec n = exact(axis)
  proved require n.square() > 0
  claim every p: Exact3 {
    if result and @has(p) {
      space.spot(low).dot(n) <= p.dot(n) <= space.spot(high).dot(n)
    }
  }

  inner = @reach(axis)
  2 * measure.dot(low, axis) <= inner.low and inner.high <= 2 * measure.dot(high, axis)
}

fn ShapePair.bore(self, start: Point, end: Point, diameter: Diameter) -> Bore? {
  proved require @avoids(:cylinder(start, end, diameter))
  claim if result is some(bore) { @misses(bore) and exact(bore.axis).square() > 0 }

  if not @is_within(Core { through: start, axis: offset(start, end) }, diameter) { return none }
  axis = lowest_terms(offset(start, end))
  length = measure.between(start, end, axis)
  prove every p: Exact3 {
    if @has(p) { not length.touches(p, axis) }
  } by {
    measure.is_in_bore(p, start, end, diameter, axis, length)
  }

  Bore { axis, length }
}

fn ShapePair.is_in_bores(self, bores: [Bore], axis: Triple) -> Bool {
  proved require exact(axis).square() > 0, every bore in bores { @misses(bore) }
  claim if result { @is_empty() }

  var left = @reach(axis)
  for bore in bores {
    invariant every p: Exact3 {
      if @has(p) { left.has(p, axis) }
    }

    if bore.axis == axis and bore.length.low <= left.low {
      left.low = max(left.low, bore.length.high)
    }
  }

  left.is_empty()
}

fn ShapePair.reach(self, direction: Triple) -> Reach {
  proved require exact(direction).square() > 0
  claim every p: Exact3 {
    if @has(p) { result.has(p, direction) }
  }

  theirs = reach(@theirs[0].shape, direction)
  reach(@ours[0].shape, direction)
    .common(if @is_loose { theirs.widened(direction) } else { theirs })
}

fn ShapePair.is_within(self, core: Core, diameter: Diameter) -> Bool {
  claim every p: Exact3 {
    if result and @has(p) { core.reaches(p, diameter) }
  }

  (ours, theirs) = (@ours[0].shape, @theirs[0].shape)
  core.surrounds(ours, diameter)
    or if @is_loose { core.clears(theirs, diameter) } else { core.surrounds(theirs, diameter) }
}
