// Gives parts the weaves that are named for their materials, so far as parts that touch still
// differ.
//
// Those parts choose first, and the rest take what's left. If that leaves one with no weave, a
// search moves others to make room. Failing that, they all choose again in turns, and keep to the
// plan where they can.
part of hatching

data Plan {
  parts: [Part],
  bounds: [WholeBox],
  // For each part, the weave that's named for it, and the one that it has so far.
  named: [Weave?],
  weaves: List<Weave?>,
  // These are named for no part, so they can't be taken for another material's.
  spare: List<Weave>,
  look: Look = :close,
  // These are slow to find, so they're only found as they're needed.
  neighbors: Map<Size, Set<Size>> = Map(),
}

spec fn Plan.is_right(self) -> Bool {
  meet_where_touching(@bounds, @parts)
    and @named.size == @parts.size
    and @weaves.size == @parts.size
    and differ_where_touching(@weaves, @parts)
    and every part, found in @neighbors { are_neighbors_of(found, part, @parts) }
}

spec fn differ_where_touching(weaves: [Weave?], parts: [Part]) -> Bool {
  every a in 0..weaves.size {
    every b in 0..weaves.size {
      if really_touch(parts, a, b) { weaves[a] is none or weaves[a] != weaves[b] }
    }
  }
}

spec fn are_neighbors(parts: [Part], a: Int, b: Int) -> Bool { may_touch(parts, a, b, :close) }

spec fn may_touch(parts: [Part], a: Int, b: Int, look: Look) -> Bool {
  0 <= a < parts.size
    and 0 <= b < parts.size
    and a != b
    and fits.may_touch(parts[a], parts[b], look)
}

spec fn are_neighbors_of(found: Set<Size>, part: Size, parts: [Part]) -> Bool {
  (every other in found { are_neighbors(parts, part, other) }) and every other in 0..parts.size {
    if really_touch(parts, part, other) { found.has(other) }
  }
}

spec fn may_touch_six(part: Size, parts: [Part]) -> Bool {
  any found: Set<Size> { found.size >= 6 and are_neighbors_of(found, part, parts) }
}

// Whether a weave is named for a part, and for no earlier one that it may touch.
spec fn has_first_call(part: Size, parts: [Part], named: [Weave?]) -> Bool {
  part < named.size and named[part] is not none and every earlier in 0..part {
    if are_neighbors(parts, part, earlier) { named[earlier] != named[part] }
  }
}

// Whether the parts that may have to take what's left are sure to find something.
spec fn is_roomy(parts: [Part], named: [Weave?]) -> Bool {
  every part in 0..parts.size {
    has_first_call(part, parts, named) or not may_touch_six(part, parts)
  }
}

// Whether each part has the weave that's named for it, unless an earlier neighbor rightly has it.
spec fn go_by_name(weaves: [Weave?], parts: [Part], named: [Weave?]) -> Bool {
  weaves.size <= named.size and every part in 0..weaves.size {
    named[part] is none or weaves[part] == named[part] or any earlier in 0..part {
      are_neighbors(parts, part, earlier)
        and named[earlier] == named[part]
        and weaves[earlier] == named[part]
    }
  }
}

// How many times the search may move a part. It could go on for years where there's no room.
const moves_per_part = 2000
const moves_per_scene = 20_000

fn as_named(parts: [Part], bounds: [WholeBox], named: [Weave?]) -> List<Hatch> {
  proved require meet_where_touching(bounds, parts), named.size == parts.size
  claim only_match_in_crowds(result, parts)
  claim every at in 0..parts.size { is_wide_for_cause(at, parts, named, :close, result) }
  claim if is_roomy(parts, named) {
    (every hatch in result { hatch < weave_count })
      and go_by_name(result.map(hatch => some(weave_of(hatch))), parts, named)
  }

  spare = Weave.all.filter(weave => not named.has(weave))
  var plan = Plan { parts, bounds, named, weaves: first_come(parts, bounds, named), spare }
  for part in 0..parts.size {
    invariant plan.is_right(), go_by_name(plan.weaves, parts, named)
    invariant every each in 0..parts.size {
      if has_first_call(each, parts, named) or (each < part and not may_touch_six(each, parts)) {
        plan.weaves[each] is not none
      }
    }

    if plan.weaves[part] is none { plan.give_free_weave(part) }
  }

  if plan.weaves.has(none) { plan.search() }
  plan.hatches() else plan.in_turns()
}

// Of two parts that touch and have one weave named for them, only the earlier gets it.
fn first_come(parts: [Part], bounds: [WholeBox], named: [Weave?]) -> List<Weave?> {
  proved require meet_where_touching(bounds, parts), named.size == parts.size
  claim result.size == parts.size,
    differ_where_touching(result, parts),
    go_by_name(result, parts, named)
  claim every part in 0..parts.size {
    if has_first_call(part, parts, named) { result[part] is not none }
  }

  var weaves = List<Weave?>()
  for weave in named {
    invariant every at, each in weaves { each is none or each == named[at] }

    is_free = weave is some(own) and not is_on_earlier_neighbor(own, parts, bounds, weaves)
    weaves.push(if is_free { weave } else { none })
  }

  weaves
}

// This is for the part after those that have `weaves`. It isn't denied one without a close look.
fn is_on_earlier_neighbor(
  weave: Weave,
  parts: [Part],
  bounds: [WholeBox],
  weaves: [Weave?],
) -> Bool {
  proved require meet_where_touching(bounds, parts), weaves.size < parts.size
  claim if result {
    any earlier in 0..weaves.size {
      weaves[earlier] == weave and are_neighbors(parts, weaves.size, earlier)
    }
  } else {
    every earlier in 0..weaves.size {
      weaves[earlier] != weave or not really_touch(parts, weaves.size, earlier)
    }
  }

  part = weaves.size
  for earlier in meeting(bounds[part], bounds[..part]) {
    if weaves[earlier] == weave and fits.may_touch(parts[part], parts[earlier], :close) {
      return true
    }
  }

  false
}

fn Plan.neighbors_of(edit self, part: Size) -> Set<Size> {
  proved require @is_right(), part < @parts.size
  claim @is_right(), are_neighbors_of(result, part, @parts)

  if @neighbors.get(part) is some(known) { return known }
  near = meeting(@bounds[part], @bounds)
  var found = Set<Size>()
  for at, other in near {
    invariant every each in found { are_neighbors(@parts, part, each) }
    invariant every i in 0..at {
      found.has(near[i]) or not really_touch(@parts, part, near[i])
    }

    if other != part and fits.may_touch(@parts[part], @parts[other], :close) { found.add(other) }
  }

  @neighbors[part] = found
  found
}

fn Plan.give_free_weave(edit self, part: Size) {
  proved require @is_right(), part < @parts.size
  claim @is_right(), @weaves[part] is not none or may_touch_six(part, @parts)
  claim every other in 0..@parts.size { other == part or @weaves[other] == (old @weaves)[other] }

  wishes = weaves_from(part).sorted_by(weave => not @spare.has(weave))

  // Parts that are only near each other are told apart too, so long as the spare weaves last.
  near = meeting(@bounds[part], @bounds)
  var choice: Weave? = wishes.first_where(
    weave => @spare.has(weave) and not near.any(other => @weaves[other] == weave)
  )
  if choice is none {
    neighbors = @neighbors_of(part)
    choice = first_free(wishes, neighbors.keys().map(other => @weaves[other]))
  }

  if choice is some(weave) { @give(part, weave) }
}

fn Plan.give(edit self, part: Size, weave: Weave) {
  proved require @is_right(), part < @parts.size
  proved require every other, held in @weaves {
    held != weave or not really_touch(@parts, part, other)
  }

  claim @is_right()

  @weaves[part] = weave
}

fn first_free(wishes: [Weave], taken: [Weave?]) -> Weave? {
  proved require every weave: Weave { wishes.has(weave) }
  claim if result is none { taken.size >= weave_count } else { not taken.has(result) }

  for weave in wishes {
    if not taken.has(weave) { return weave }
  }

  // It takes six neighbors to have all six weaves.
  proof pigeonhole(Weave.all, weave => some(weave), taken)
  none
}

fn Plan.search(edit self) {
  proved require @is_right()
  claim @is_right()

  var unspent = moves_per_scene
  for part in 0..@parts.size {
    if @weaves[part] is not none { continue }
    var moves_left = min(moves_per_part, unspent)
    unspent -= moves_left
    _ = @make_room([part], [], edit moves_left)
    unspent += moves_left
  }

  // A part may have given way to one that has since moved.
  for part in 0..@parts.size {
    weave = @named[part] else continue
    if @weaves[part] == weave { continue }
    neighbors = @neighbors_of(part)
    if not neighbors.any(other => @weaves[other] == weave) { @give(part, weave) }
  }
}

// Tries to give each `waiting` part a weave. One that has none free takes one from its neighbors,
// who then wait too. It's `settled` from then on, so the search never goes in circles.
fn Plan.make_room(
  edit self,
  take waiting: List<Size>,
  settled: [Size],
  edit moves_left: Int,
) -> Bool {
  proved require @is_right(), every part in waiting { part < @parts.size }
  claim @is_right()

  while waiting.pop() is some(part) {
    invariant @is_right(), every each in waiting { each < @parts.size }

    if moves_left == 0 { return false }
    moves_left -= 1
    @give_free_weave(part)
    if @weaves[part] is not none { continue }

    (neighbors, before) = (@neighbors_of(part), copy @weaves)

    // A part only loses its named weave to one with as good a right to it, and as a last resort.
    for weave in Weave.all.sorted_by(each => @named[part] == each) {
      // Each try starts from the same plan.
      invariant @is_right(), @weaves == before

      holders = neighbors.keys().filter(other => @weaves[other] == weave)
      if holders.any(holder => settled.has(holder)) { continue }
      if @named[part] != weave and @keeper_count(weave, neighbors) > 0 { continue }
      for at, holder in holders {
        invariant every other in 0..before.size {
          @weaves[other] == if holders[..at].has(other) { none } else { before[other] }
        }

        @weaves[holder] = none
      }

      @give(part, weave)
      if @make_room((copy waiting) + holders, settled + [part], edit moves_left) { return true }
      @weaves = before
    }

    return false
  }

  true
}

// Returns none if a part has no weave.
fn Plan.hatches(self) -> List<Hatch>? {
  claim (result is none) == @weaves.has(none)
  claim if result is some(hatches) {
    hatches.size == @weaves.size
      and every part, hatch in hatches { hatch < weave_count and @weaves[part] == weave_of(hatch) }
  }

  var hatches = List<Hatch>()
  for weave in @weaves { hatches.push(Int(try weave)) }
  hatches
}
