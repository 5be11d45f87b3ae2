// Gives parts the weaves that are named for their materials, so far as parts that touch still
// differ.
//
// Those parts choose first, and the rest take what's left. If that leaves one with no weave, a
// search moves others to make room. Failing that, they all choose again in turns, and keep to the
// plan where they can.
part of hatching

spec fn may_touch_six(part: Size, parts: [Part]) -> Bool {
  any found: Set<Size> { found.size >= 6 and are_neighbors_of(found, part, parts) }
}

// Whether a weave is named for a part, and for no earlier one that it may touch.
spec fn has_first_call(part: Size, parts: [Part], named: [Weave?]) -> Bool {
  part < named.size and named[part] is not none and every earlier in 0..part {
    if are_neighbors(parts, part, earlier) { named[earlier] != named[part] }
  }
}

// Whether the parts that may have to take what's left are sure to find something.
spec fn is_roomy(parts: [Part], named: [Weave?]) -> Bool {
  every part in 0..parts.size {
    has_first_call(part, parts, named) or not may_touch_six(part, parts)
  }
}

// Whether each part has the weave that's named for it, unless an earlier neighbor rightly has it.
spec fn go_by_name(weaves: [Weave?], parts: [Part], named: [Weave?]) -> Bool {
  weaves.size <= named.size and every part in 0..weaves.size {
    named[part] is none or weaves[part] == named[part] or any earlier in 0..part {
      are_neighbors(parts, part, earlier)
        and named[earlier] == named[part]
        and weaves[earlier] == named[part]
    }
  }
}

fn as_named(edit assembly: Assembly) -> List<Hatch> {
  spec parts = (old assembly).parts
  spec named = (old assembly).named
  claim only_match_in_crowds(result, parts)
  claim every at in 0..parts.size { is_wide_for_cause(at, parts, named, assembly.look(), result) }
  claim if is_roomy(parts, named) {
    (every hatch in result { not is_wide(hatch) })
      and go_by_name(result.map(hatch => some(weave_of(hatch))), parts, named)
  }

  var plan = first_come(assembly)
  for part in 0..assembly.parts.size {
    invariant is_sound(plan, parts), go_by_name(plan, parts, named)
    invariant every each in 0..parts.size {
      if has_first_call(each, parts, named) or (each < part and not may_touch_six(each, parts)) {
        plan[each] is not none
      }
    }

    if plan[part] is none { plan[part] = free_weave(edit assembly, plan, part) }
  }

  if plan.has(none) { make_room(edit assembly, edit plan) }
  hatches_of(plan) else in_turns(edit assembly, plan)
}

// Of two parts that touch and have one weave named for them, only the earlier gets it.
fn first_come(assembly: Assembly) -> Plan {
  claim is_sound(result, assembly.parts), go_by_name(result, assembly.parts, assembly.named)
  claim every part in 0..assembly.parts.size {
    if has_first_call(part, assembly.parts, assembly.named) { result[part] is not none }
  }

  var plan: Plan = []
  for weave in assembly.named {
    invariant every at, each in plan { each is none or each == assembly.named[at] }

    is_free = weave is some(own) and not is_on_earlier_neighbor(own, assembly, plan)
    plan.push(if is_free { weave } else { none })
  }

  plan
}

// This is for the part after those in `plan`. It isn't denied a weave without a close look.
fn is_on_earlier_neighbor(weave: Weave, assembly: Assembly, plan: Plan) -> Bool {
  proved require plan.size < assembly.parts.size
  claim if result {
    any earlier in 0..plan.size {
      plan[earlier] == weave and are_neighbors(assembly.parts, plan.size, earlier)
    }
  } else {
    is_free_for(plan.size, weave, plan, assembly.parts)
  }

  part = plan.size
  for earlier in assembly.near_among(part, part) {
    if plan[earlier] == weave and assembly.may_touch(part, earlier, :close) { return true }
  }

  false
}

fn free_weave(edit assembly: Assembly, plan: Plan, part: Size) -> Weave? {
  proved require plan.size == assembly.parts.size
  claim if result is some(weave) {
    is_free_for(part, weave, plan, assembly.parts)
  } else {
    may_touch_six(part, assembly.parts)
  }

  wishes = weaves_from(part).sorted_by(weave => not assembly.spare.has(weave))

  // Parts that are only near each other are told apart too, so long as the spare weaves last.
  near = assembly.near(part)
  for weave in wishes {
    if assembly.spare.has(weave) and not near.any(other => plan[other] == weave) { return weave }
  }

  neighbors = assembly.neighbors_of(part)
  first_free(wishes, neighbors.keys().map(other => plan[other]))
}

fn first_free(wishes: [Weave], taken: [Weave?]) -> Weave? {
  proved require every weave: Weave { wishes.has(weave) }
  claim if result is none { taken.size >= weave_count } else { not taken.has(result) }

  for weave in wishes {
    if not taken.has(weave) { return weave }
  }

  // It takes six neighbors to have all six weaves.
  proof pigeonhole(Weave.all, weave => some(weave), taken)
  none
}

// How many times the search may move a part. It could go on for years where there's no room.
const moves_per_part = 2000
const moves_per_scene = 20_000

// Moves other parts, for the sake of each that has no weave.
fn make_room(edit assembly: Assembly, edit plan: Plan) {
  proved require is_sound(plan, assembly.parts)
  claim is_sound(plan, assembly.parts)

  var unspent = moves_per_scene
  for part in 0..assembly.parts.size {
    invariant is_sound(plan, assembly.parts)

    if plan[part] is not none { continue }
    var rules = RoomRules { moves_left: min(moves_per_part, unspent) }
    unspent -= rules.moves_left
    _ = search(edit rules, edit assembly, edit plan, [part])
    unspent += rules.moves_left
  }

  // A part may have given way to one that has since moved.
  for part in 0..assembly.parts.size {
    invariant is_sound(plan, assembly.parts)

    weave = assembly.named[part] else continue
    if plan[part] == weave { continue }
    neighbors = assembly.neighbors_of(part)
    if not neighbors.any(other => plan[other] == weave) { plan[part] = weave }
  }
}

// Any weave will do, and a part may be moved many times, so every move is counted.
data RoomRules { moves_left: Int }

RoomRules is SearchRules {
  fn options(edit self, edit assembly: Assembly, plan: Plan, part: Size) -> WeaveOptions {
    if @moves_left == 0 { return :held([]) }
    @moves_left -= 1
    if free_weave(edit assembly, plan, part) is some(weave) { return :free(weave) }

    // Taking its own named weave may cost a neighbor theirs, so that's its last resort.
    :held(Weave.all.sorted_by(weave => assembly.named[part] == weave))
  }

  fn ousted(
    edit self,
    edit assembly: Assembly,
    plan: Plan,
    part: Size,
    weave: Weave,
    takers: [Size],
  ) -> List<Size>? {
    holders = assembly.neighbors_of(part).keys().filter(other => plan[other] == weave)

    // A part only loses its named weave to one with as good a right to it.
    is_refused = holders.any(holder => {
      takers.has(holder) or (assembly.named[holder] == weave and assembly.named[part] != weave)
    })

    if is_refused { none } else { holders }
  }
}

// Returns none if a part has no weave.
fn hatches_of(plan: Plan) -> List<Hatch>? {
  claim (result is none) == plan.has(none)
  claim if result is some(hatches) {
    hatches.size == plan.size
      and every part, hatch in hatches { not is_wide(hatch) and plan[part] == weave_of(hatch) }
  }

  var hatches = List<Hatch>()
  for weave in plan { hatches.push(ink.closest(try weave)) }
  hatches
}
