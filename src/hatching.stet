// Chooses each part's hatching, so that parts which touch never look like one piece.
part hatching/named, hatching/queue, hatching/slants, hatching/turns

import ./boxes { WholeBox, share_a_point }
import ./camera { Camera }
import ./fits { Look }
import ./ink { Hatch, weave_count, weave_of }
import ./scene { Material, Part, Scene, Weave }
import ./space
import ./walls { Heading }

// In pens. Several lines fit along a wall that's thicker than this.
const thin_wall = 20

pub fn for_view(scene: Scene, camera: Camera) -> List<Hatch> {
  var thin_walls = Map<Size, List<Heading>>()
  if scene.wedge is some(wedge) {
    thickest = F64(thin_wall * ink.pen(camera.width, camera.height))
    for at, part in scene.parts {
      headings = walls.headings(part, wedge, camera, thickest)
      if not headings.is_empty() { thin_walls[at] = headings }
    }
  }

  choose(scene.parts, scene.weaves, thin_walls)
}

pub fn choose(
  parts: [Part],
  weaves: Map<Material, Weave> = Map(),
  thin_walls: Map<Size, List<Heading>> = Map(),
) -> List<Hatch> {
  claim result.size == parts.size
  claim every later in 0..parts.size {
    every earlier in 0..later {
      if space.do_touch(parts[later], parts[earlier]) { result[later] != result[earlier] }
    }
  }

  // Parts that touch only share a weave if they're both in a crowd.
  claim every later in 0..parts.size {
    every earlier in 0..later {
      if space.do_touch(parts[later], parts[earlier])
          and weave_of(result[later]) == weave_of(result[earlier]) {
        any group: Set<Size> {
          is_crowd(group, parts, :close) and group.has(later) and group.has(earlier)
        }
      }
    }
  }

  // A part only gets wider gaps if each closer hatching is on a part that may touch it, or has the
  // weave that's named for such a part.
  spec named = parts.map(part => named_weave(part, weaves))
  spec wide_look = if parts.any(part => weaves.has(part.material)) {
    Look.close
  } else {
    Look.quick
  }

  claim every at in 0..parts.size { is_wide_for_cause(at, parts, named, wide_look, result) }

  // A part has its material's weave, unless an earlier one that it may touch rightly has that.
  claim if is_roomy(parts, named) {
    every at, part in parts {
      if weaves.get(part.material) is some(weave) {
        result[at] == Int(weave) or any earlier in 0..at {
          fits.may_touch(part, parts[earlier], :close)
            and weaves.get(parts[earlier].material) == weave
            and result[earlier] == Int(weave)
        }
      }
    }
  }

  // Parts that touch have bounds that meet, wherever they touch and whatever the view.
  bounds = parts.map(part => boxes.around_part(part))
  prove every a in 0..parts.size {
    every b in 0..parts.size {
      if space.do_touch(parts[a], parts[b]) { share_a_point(bounds[a], bounds[b]) }
    }
  } by {
    boxes.meet_if_touching(parts[a], parts[b], bounds[a], bounds[b])
  }

  names = parts.map(part => named_weave(part, weaves))
  (first, look) = if parts.any(part => weaves.has(part.material)) {
    (as_named(parts, bounds, names), Look.close)
  } else {
    // The weaves usually last in the order that's listed, which takes far fewer comparisons.
    var plan = Plan { parts, bounds, named: names, weaves: names, spare: [], look: :quick }
    (as_listed(parts, bounds) else plan.in_turns(), Look.quick)
  }

  Sheet { parts, bounds, named: names, slants: slants_of(thin_walls), look }.across_walls(first)
}

fn named_weave(part: Part, weaves: Map<Material, Weave>) -> Weave? { weaves.get(part.material) }

spec fn are_told_apart(parts: [Part], bounds: [WholeBox], hatches: [Hatch]) -> Bool {
  hatches.size <= min(parts.size, bounds.size) and every later in 0..hatches.size {
    every earlier in 0..later {
      if share_a_point(bounds[later], bounds[earlier])
          and space.do_touch(parts[later], parts[earlier]) {
        hatches[later] != hatches[earlier]
      }
    }
  }
}

// Returns none if the weaves run out.
fn as_listed(parts: [Part], bounds: [WholeBox]) -> List<Hatch>? {
  proved require parts.size == bounds.size
  claim if result is some(hatches) {
    hatches.size == bounds.size
      and are_told_apart(parts, bounds, hatches)
      and every hatch in hatches { hatch < weave_count }
  }

  var hatches = List<Hatch>()
  for index, own in bounds {
    invariant hatches.size == index, are_told_apart(parts, bounds, hatches)

    near = meeting(own, bounds[..index])

    // Parts that are only near each other are told apart too, so long as the weaves last.
    wishes = weaves_from(index).map(weave => ink.closest(weave))
    free = wishes.first_where(hatch => not near.any(earlier => hatches[earlier] == hatch))
      else wishes.first_where(hatch => not is_on_neighbor(hatch, parts, near, hatches))
    hatches.push(try free)
  }

  hatches
}

fn meeting(own: WholeBox, bounds: [WholeBox]) -> List<Size> {
  claim every at in result { at < bounds.size }
  claim every at in 0..bounds.size {
    if share_a_point(own, bounds[at]) { result.has(at) }
  }

  var near = List<Size>()
  for at, other in bounds {
    if own.meets(other) { near.push(at) }
  }

  near
}

// Parts take the weaves in turn, so that even those which are only near each other seldom match.
fn weaves_from(first: Size) -> List<Weave> {
  claim every weave: Weave { result.has(weave) }

  List.filled_by(weave_count, step => weave_of(first + step))
}

spec fn is_unlike_neighbors(hatch: Int, parts: [Part], near: [Size], hatches: [Hatch]) -> Bool {
  hatches.size < parts.size and every earlier in 0..hatches.size {
    if near.has(earlier) and space.do_touch(parts[hatches.size], parts[earlier]) {
      hatch != hatches[earlier]
    }
  }
}

// This is for the part after those that have `hatches`.
fn is_on_neighbor(hatch: Hatch, parts: [Part], near: [Size], hatches: [Hatch]) -> Bool {
  proved require hatches.size < parts.size, every earlier in near { earlier < hatches.size }
  claim result or is_unlike_neighbors(hatch, parts, near, hatches)

  for earlier in near {
    if hatches[earlier] == hatch and fits.may_touch(parts[hatches.size], parts[earlier], :quick) {
      return true
    }
  }

  false
}
