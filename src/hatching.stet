// Chooses each part's hatching, so that parts which touch never look like one piece.
//
// 1. The parts choose as they're listed (listed.stet), or by their materials if any has a named
//    weave (named.stet).
// 2. If that leaves one with no weave, they line up and choose again (queue.stet, turns.stet).
// 3. Those whose weaves run along their thin walls are moved to others (slants.stet).
part hatching/listed, hatching/named, hatching/queue
part hatching/search, hatching/slants, hatching/turns

import ./camera { Camera }
import ./fits { Look }
import ./hatching/assembly {
  Assembly, are_neighbors, are_neighbors_of, has_all_touching, named_weave, really_touch,
  seem_to_touch,
}
import ./ink { Hatch, is_wide, weave_count, weave_of }
import ./scene { Material, Part, Scene, Weave }
import ./space
import ./walls { Heading }

// In pens. Several lines fit along a wall that's thicker than this.
const thin_wall = 20

pub fn for_view(scene: Scene, camera: Camera) -> List<Hatch> {
  var thin_walls = Map<Size, List<Heading>>()
  if scene.wedge is some(wedge) {
    thickest = F64(thin_wall * ink.pen(camera.width, camera.height))
    for at, part in scene.parts {
      headings = walls.headings(part, wedge, camera, thickest)
      if not headings.is_empty() { thin_walls[at] = headings }
    }
  }

  choose(scene.parts, scene.weaves, thin_walls)
}

pub fn choose(
  parts: [Part],
  weaves: Map<Material, Weave> = Map(),
  thin_walls: Map<Size, List<Heading>> = Map(),
) -> List<Hatch> {
  claim result.size == parts.size
  claim every later in 0..parts.size {
    every earlier in 0..later {
      if space.do_touch(parts[later], parts[earlier]) { result[later] != result[earlier] }
    }
  }

  // Parts that touch only share a weave if they're both in a crowd.
  claim every later in 0..parts.size {
    every earlier in 0..later {
      if space.do_touch(parts[later], parts[earlier])
          and weave_of(result[later]) == weave_of(result[earlier]) {
        any group: Set<Size> {
          is_crowd(group, parts, :close) and group.has(later) and group.has(earlier)
        }
      }
    }
  }

  // A part only gets wider gaps if each closer hatching is on a part that may touch it, or has the
  // weave that's named for such a part.
  spec named = parts.map(part => named_weave(part, weaves))
  spec wide_look = if parts.any(part => weaves.has(part.material)) {
    Look.close
  } else {
    Look.quick
  }

  claim every at in 0..parts.size { is_wide_for_cause(at, parts, named, wide_look, result) }

  // A part has its material's weave, unless an earlier one that it may touch rightly has that.
  claim if is_roomy(parts, named) {
    every at, part in parts {
      if weaves.get(part.material) is some(weave) {
        result[at] == ink.closest(weave) or any earlier in 0..at {
          fits.may_touch(part, parts[earlier], :close)
            and weaves.get(parts[earlier].material) == weave
            and result[earlier] == ink.closest(weave)
        }
      }
    }
  }

  var assembly = Assembly(parts, weaves)
  first = if assembly.has_named_weaves {
    as_named(edit assembly)
  } else {
    as_listed(assembly) else in_turns(edit assembly, List.filled(parts.size, none))
  }

  across_walls(edit assembly, Slants(thin_walls), first)
}

// All the weaves. Parts begin with them in turn, so that even those which are only near each other
// seldom match.
fn weaves_from(first: Size) -> List<Weave> {
  claim every weave: Weave { result.has(weave) }

  List.filled_by(weave_count, step => weave_of(first + step))
}
