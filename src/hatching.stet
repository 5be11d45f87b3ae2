// Chooses each part's hatching, so that parts which touch never look like one piece.
part named, slants, turns

import ./camera { Camera }
import ./fits { Look }
import ./ink { Hatch, weave_count, weave_of }
import ./scene { Material, Part, Scene, Shape, Triple, Weave }
import ./space { Exact3, exact, is_in_part, is_inside, spot }
import ./walls { Heading }

// A box that's square to the axes, and includes its faces.
data Bounds { low: Triple, high: Triple }

spec fn Bounds.has(self, x: Int, y: Int, z: Int) -> Bool {
  @low[0] <= x <= @high[0] and @low[1] <= y <= @high[1] and @low[2] <= z <= @high[2]
}

spec fn share_a_point(a: Bounds, b: Bounds) -> Bool {
  any x: Int {
    any y: Int {
      any z: Int { a.has(x, y, z) and b.has(x, y, z) }
    }
  }
}

fn Bounds.meets(self, other: Bounds) -> Bool {
  claim if share_a_point(self, other) { result }

  every axis in 0..3 {
    @low[axis] <= other.high[axis] and other.low[axis] <= @high[axis]
  }
}

spec fn Bounds.holds(self, p: Exact3) -> Bool {
  (low, high) = (spot(@low), spot(@high))
  low.x < p.x < high.x and low.y < p.y < high.y and low.z < p.z < high.z
}

spec fn Bounds.holds_part(self, part: Part) -> Bool {
  every p: Exact3 {
    if is_in_part(p, part) { @holds(p) }
  }
}

fn shape_bounds(shape: Shape) -> Bounds {
  claim every p: Exact3 {
    if is_inside(p, shape) { result.holds(p) }
  } by {
    if shape is :cylinder(start, end, diameter) {
      space.stays_within_radius(
        p.minus(spot(start)),
        exact(end).minus(exact(start)),
        space.radius(diameter),
      )
    }

    if shape is :sphere(center, diameter) {
      space.stays_within_radius(p.minus(spot(center)), exact([0, 0, 0]), space.radius(diameter))
    }
  }

  match shape {
    :block(low, high) => Bounds { low, high }
    :cylinder(start, end, diameter) => around(start, end, diameter.ceil_div(2))
    :sphere(center, diameter) => around(center, center, diameter.ceil_div(2))
  }
}

// Holds everything that's within `radius` of the line from `a` to `b`.
fn around(a: Triple, b: Triple, radius: Int) -> Bounds {
  claim every axis in 0..3 {
    result.low[axis] == min(a[axis], b[axis]) - radius
      and result.high[axis] == max(a[axis], b[axis]) + radius
  }

  var bounds = Bounds { low: a, high: b }
  for axis in 0..3 {
    bounds.low[axis] = min(a[axis], b[axis]) - radius
    bounds.high[axis] = max(a[axis], b[axis]) + radius
  }

  bounds
}

// Holes can only make a part smaller, so they're left out.
fn part_bounds(part: Part) -> Bounds {
  claim result.holds_part(part)

  var all = Bounds { low: [Int.max_value(); 3], high: [Int.min_value(); 3] }
  for at, step in part.steps {
    invariant every i in 0..at {
      every p: Exact3 {
        if part.steps[i].operation is :add and is_inside(p, part.steps[i].shape) { all.holds(p) }
      }
    }

    if step.operation is :subtract { continue }
    Bounds { low, high } = shape_bounds(step.shape)
    for axis in 0..3 {
      all.low[axis] = min(all.low[axis], low[axis])
      all.high[axis] = max(all.high[axis], high[axis])
    }
  }

  all
}

// In pens. Several lines fit along a wall that's thicker than this.
const thin_wall = 20

pub fn for_view(scene: Scene, camera: Camera) -> List<Hatch> {
  var thin_walls = Map<Size, List<Heading>>()
  if scene.wedge is some(wedge) {
    thickest = F64(thin_wall * ink.pen(camera.width, camera.height))
    for at, part in scene.parts {
      headings = walls.headings(part, wedge, camera, thickest)
      if not headings.is_empty() { thin_walls[at] = headings }
    }
  }

  choose(scene.parts, scene.weaves, thin_walls)
}

pub fn choose(
  parts: [Part],
  weaves: Map<Material, Weave> = Map(),
  thin_walls: Map<Size, List<Heading>> = Map(),
) -> List<Hatch> {
  claim result.size == parts.size
  claim every later in 0..parts.size {
    every earlier in 0..later {
      if space.do_touch(parts[later], parts[earlier]) { result[later] != result[earlier] }
    }
  }

  // Parts that touch only share a weave if they're both in a crowd.
  claim every later in 0..parts.size {
    every earlier in 0..later {
      if space.do_touch(parts[later], parts[earlier])
          and weave_of(result[later]) == weave_of(result[earlier]) {
        any group: Set<Size> {
          is_crowd(group, parts, :close) and group.has(later) and group.has(earlier)
        }
      }
    }
  }

  // A part only gets wider gaps if each closer hatching is on a part that may touch it, or has the
  // weave that's named for such a part.
  spec named = parts.map(part => named_weave(part, weaves))
  claim every at in 0..parts.size {
    if parts.any(part => weaves.has(part.material)) {
      is_wide_for_cause(at, parts, named, result)
    } else {
      is_no_wider_than_needed(at, parts, result)
    }
  }

  // A part has its material's weave, unless an earlier one that it may touch rightly has that.
  claim if is_roomy(parts, named) {
    every at, part in parts {
      if weaves.get(part.material) is some(weave) {
        result[at] == Int(weave) or any earlier in 0..at {
          fits.may_touch(part, parts[earlier], :close)
            and weaves.get(parts[earlier].material) == weave
            and result[earlier] == Int(weave)
        }
      }
    }
  }

  // Parts that touch have bounds that meet, wherever they touch and whatever the view.
  bounds = parts.map(part => part_bounds(part))
  prove every a in 0..parts.size {
    every b in 0..parts.size {
      if space.do_touch(parts[a], parts[b]) { share_a_point(bounds[a], bounds[b]) }
    }
  } by {
    bounds_meet(parts[a], parts[b], bounds[a], bounds[b])
  }

  names = parts.map(part => named_weave(part, weaves))
  (first, look) = if parts.any(part => weaves.has(part.material)) {
    (as_named(parts, bounds, names), Look.close)
  } else {
    // The weaves usually last in the order that's listed, which takes far fewer comparisons.
    (as_listed(parts, bounds) else in_turns(parts, bounds), Look.quick)
  }

  Sheet { parts, bounds, named: names, slants: slants_of(thin_walls), look }.across_walls(first)
}

fn named_weave(part: Part, weaves: Map<Material, Weave>) -> Weave? { weaves.get(part.material) }

spec fn is_no_wider_than_needed(at: Size, parts: [Part], hatches: [Hatch]) -> Bool {
  at < parts.size
    and hatches.size == parts.size
    and (hatches[at] < weave_count or every closer in 0..hatches[at] {
      any other in 0..parts.size {
        other != at and hatches[other] == closer and fits.may_touch(parts[at], parts[other], :quick)
      }
    })
}

proof fn bounds_meet(a: Part, b: Part, ours: Bounds, theirs: Bounds) {
  require space.do_touch(a, b), ours.holds_part(a), theirs.holds_part(b)
  claim share_a_point(ours, theirs)

  (x, y) = (max(ours.low[0], theirs.low[0]), max(ours.low[1], theirs.low[1]))
  z = max(ours.low[2], theirs.low[2])
  prove ours.has(x, y, z) and theirs.has(x, y, z)
}

spec fn are_told_apart(parts: [Part], bounds: [Bounds], hatches: [Hatch]) -> Bool {
  hatches.size <= min(parts.size, bounds.size) and every later in 0..hatches.size {
    every earlier in 0..later {
      if share_a_point(bounds[later], bounds[earlier])
          and space.do_touch(parts[later], parts[earlier]) {
        hatches[later] != hatches[earlier]
      }
    }
  }
}

// Returns none if the weaves run out.
fn as_listed(parts: [Part], bounds: [Bounds]) -> List<Hatch>? {
  proved require parts.size == bounds.size
  claim if result is some(hatches) {
    hatches.size == bounds.size
      and are_told_apart(parts, bounds, hatches)
      and every hatch in hatches { hatch < weave_count }
  }

  var hatches = List<Hatch>()
  for index, own in bounds {
    invariant hatches.size == index, are_told_apart(parts, bounds, hatches)

    near = meeting(own, bounds[..index])

    // Parts that are only near each other are told apart too, so long as the weaves last.
    free = free_weave(index, hatch => near.any(earlier => hatches[earlier] == hatch))
      else free_weave(index, hatch => is_on_neighbor(hatch, parts, near, hatches))
    hatches.push(try free)
  }

  hatches
}

fn meeting(own: Bounds, bounds: [Bounds]) -> List<Size> {
  claim every at in result { at < bounds.size }
  claim every at in 0..bounds.size {
    if share_a_point(own, bounds[at]) { result.has(at) }
  }

  var near = List<Size>()
  for at, other in bounds {
    if own.meets(other) { near.push(at) }
  }

  near
}

// Parts take the weaves in turn, so that even those which are only near each other seldom match.
fn free_weave(part: Size, is_taken: fn(Hatch) -> Bool) -> Hatch? {
  for step in 0..weave_count {
    hatch = (part + step) % weave_count
    if not is_taken(hatch) { return hatch }
  }

  none
}

spec fn is_unlike_neighbors(hatch: Int, parts: [Part], near: [Size], hatches: [Hatch]) -> Bool {
  hatches.size < parts.size and every earlier in 0..hatches.size {
    if near.has(earlier) and space.do_touch(parts[hatches.size], parts[earlier]) {
      hatch != hatches[earlier]
    }
  }
}

// This is for the part after those that have `hatches`.
fn is_on_neighbor(hatch: Hatch, parts: [Part], near: [Size], hatches: [Hatch]) -> Bool {
  proved require hatches.size < parts.size, every earlier in near { earlier < hatches.size }
  claim result or is_unlike_neighbors(hatch, parts, near, hatches)

  for earlier in near {
    if hatches[earlier] == hatch and fits.may_touch(parts[hatches.size], parts[earlier], :quick) {
      return true
    }
  }

  false
}
