// Has each part take its turn in the queue, once simpler ways have left one with no weave. Only
// here does a part get wider gaps.
part of hatching

spec fn only_match_in_crowds(hatches: [Hatch], parts: [Part]) -> Bool {
  hatches.size == parts.size and every a in 0..parts.size {
    every b in 0..parts.size {
      if really_touch(parts, a, b) and weave_of(hatches[a]) == weave_of(hatches[b]) {
        hatches[a] != hatches[b] and any group: Set<Size> {
          is_crowd(group, parts, :close) and group.has(a) and group.has(b)
        }
      }
    }
  }
}

// Whether a part has the closest gaps, or else each closer hatching is on a part that it may touch,
// or has the weave that's named for one.
spec fn is_wide_for_cause(
  at: Size,
  parts: [Part],
  named: [Weave?],
  look: Look,
  hatches: [Hatch],
) -> Bool {
  at < parts.size
    and hatches.size == parts.size
    and named.size == parts.size
    and (not is_wide(hatches[at]) or every closer in 0..hatches[at] {
      any other in 0..parts.size {
        seem_to_touch(parts, at, other, look)
          and (hatches[other] == closer or named[other] == weave_of(closer))
      }
    })
}

spec fn Turn.is_denied(
  self,
  hatch: Hatch,
  hatches: [Hatch],
  assembly: Assembly,
  look: Look,
) -> Bool {
  hatches.size == assembly.parts.size and any other in 0..assembly.parts.size {
    seem_to_touch(assembly.parts, @part, other, look)
      and ((@rivals.has(other) and hatches[other] == hatch)
        or assembly.named[other] == weave_of(hatch))
  }
}

// Whether a part's hatching is unlike its rivals', with gaps no wider than it has cause for.
spec fn Turn.is_well_taken(
  self,
  hatch: Hatch,
  hatches: [Hatch],
  assembly: Assembly,
  look: Look,
  is_crowded: Bool,
) -> Bool {
  hatches.size == assembly.parts.size
    and (every rival in @rivals {
      if really_touch(assembly.parts, @part, rival) {
        hatches[rival] != hatch and (is_crowded or weave_of(hatches[rival]) != weave_of(hatch))
      }
    })
    and (not is_wide(hatch)
      or every closer in 0..hatch { @is_denied(closer, hatches, assembly, look) })
}

// They keep to `plan` where they can.
fn in_turns(edit assembly: Assembly, take plan: Plan) -> List<Hatch> {
  claim only_match_in_crowds(result, assembly.parts)
  claim every at in 0..assembly.parts.size {
    is_wide_for_cause(at, assembly.parts, assembly.named, assembly.look(), result)
  }

  (queue, crowd) = line_up(assembly)
  hatches = take_turns_until_settled(edit assembly, plan, queue, crowd)
  prove every a in 0..assembly.parts.size {
    every b in 0..assembly.parts.size {
      if really_touch(assembly.parts, a, b) and weave_of(hatches[a]) == weave_of(hatches[b]) {
        hatches[a] != hatches[b] and crowd.has(a) and crowd.has(b)
      }
    }
  } by {
    one_is_rival(queue, assembly.parts, a, b)
  }

  hatches
}

// A part may leave a weave to a neighbor that then can't have it. So such neighbors are struck from
// the plan, and they all choose again.
fn take_turns_until_settled(
  edit assembly: Assembly,
  take plan: Plan,
  queue: Queue,
  crowd: Set<Size>,
) -> List<Hatch> {
  proved require queue.is_right(assembly.parts), queue.keeps_to(crowd)
  claim result.size == assembly.parts.size
  claim every turn in queue.turns {
    turn.is_well_taken(result[turn.part], result, assembly, assembly.look(), crowd.has(turn.part))
  }

  loop {
    hatches = take_turns(edit assembly, plan, queue, crowd)
    var is_settled = true
    for part, hatch in hatches {
      weave = assembly.named[part] else continue
      if plan[part] == weave and weave_of(hatch) != weave {
        plan[part] = none
        is_settled = false
      }
    }

    if is_settled { return hatches }
  }
}

fn take_turns(edit assembly: Assembly, plan: Plan, queue: Queue, crowd: Set<Size>) -> List<Hatch> {
  proved require queue.is_right(assembly.parts), queue.keeps_to(crowd)
  claim result.size == assembly.parts.size
  claim every turn in queue.turns {
    turn.is_well_taken(result[turn.part], result, assembly, assembly.look(), crowd.has(turn.part))
  }

  var hatches = List.filled(assembly.parts.size, Hatch(0))
  for at, turn in reverse queue.turns {
    invariant every i in at..queue.turns.size {
      done = queue.turns[i]
      done.is_well_taken(
        hatches[done.part],
        hatches,
        assembly,
        assembly.look(),
        crowd.has(done.part),
      )
    }

    hatches[turn.part] = best_hatch(edit assembly, plan, turn, hatches, crowd.has(turn.part))
  }

  hatches
}

fn best_hatch(
  edit assembly: Assembly,
  plan: Plan,
  turn: Turn,
  hatches: [Hatch],
  is_crowded: Bool,
) -> Hatch {
  proved require turn.part < assembly.parts.size, hatches.size == assembly.parts.size
  proved require turn.rivals.size < weave_count
    or (is_crowded and hem_in(turn.rivals, turn.part, assembly.parts, :quick))
  claim turn.is_well_taken(result, hatches, assembly, assembly.look(), is_crowded)

  if assembly.has_named_weaves {
    neighbors = assembly.neighbors_of(turn.part)
    return planned_hatch(assembly, plan, turn, neighbors, hatches, is_crowded)
  }

  // With no named weave to lose, it's quicker to differ from all the rivals than to look closely.
  closest_hatch(weaves_from(turn.part), turn.rivals.map(rival => hatches[rival]), [])
}

// It only has to differ from the rivals that are neighbors, and spares those yet to choose.
fn planned_hatch(
  assembly: Assembly,
  plan: Plan,
  turn: Turn,
  neighbors: Set<Size>,
  hatches: [Hatch],
  is_crowded: Bool,
) -> Hatch {
  proved require turn.part < assembly.parts.size, hatches.size == assembly.parts.size
  proved require is_crowded or turn.rivals.size < weave_count
  proved require are_neighbors_of(neighbors, turn.part, assembly.parts)
  claim turn.is_well_taken(result, hatches, assembly, :close, is_crowded)

  taken = turn.rivals.filter(rival => neighbors.has(rival)).map(rival => hatches[rival])
  waiting = neighbors.difference(Set.of(turn.rivals))
  wishes = wishes_in_turn(assembly, plan, turn.part, waiting)

  // In a crowd, a part can take wider gaps and leave a weave to those that it's named for.
  avoided = if is_crowded {
    kept_weaves(assembly, plan, wishes[1..], waiting)
  } else {
    List<Weave>()
  }

  prove every hatch in taken { turn.is_denied(hatch, hatches, assembly, :close) }
  prove every hatch: Hatch {
    if avoided.has(weave_of(hatch)) { turn.is_denied(hatch, hatches, assembly, :close) }
  }

  closest_hatch(wishes, taken, avoided)
}

// Those of some weaves that have a keeper `among` some parts.
fn kept_weaves(assembly: Assembly, plan: Plan, weaves: [Weave], among: Set<Size>) -> List<Weave> {
  claim every weave in result {
    any part in among { part < assembly.named.size and assembly.named[part] == weave }
  }

  var kept = List<Weave>()
  for weave in weaves {
    if keeper_count(assembly, plan, weave, among) > 0 { kept.push(weave) }
  }

  kept
}

// How many have a weave that's named for them.
fn keeper_count(assembly: Assembly, plan: Plan, weave: Weave, among: Set<Size>) -> Int {
  claim result == 0
    or any part in among { part < assembly.named.size and assembly.named[part] == weave }

  among.count(part => plan[part] == weave and assembly.named[part] == weave)
}

// All the weaves, starting with those that least upset the neighbors that have yet to choose.
fn wishes_in_turn(assembly: Assembly, plan: Plan, part: Size, waiting: Set<Size>) -> List<Weave> {
  claim every weave: Weave { result.has(weave) }

  Weave.all.sorted_by(weave => {
    keepers = keeper_count(assembly, plan, weave, waiting)
    holders = waiting.count(other => plan[other] == weave)
    (keepers > 0, assembly.named[part] != weave, plan[part] != weave, keepers, holders)
  })
}

fn closest_hatch(wishes: [Weave], taken: [Hatch], avoided: [Weave]) -> Hatch {
  require avoided.size < weave_count
  proved require every weave: Weave { wishes.has(weave) }
  claim not taken.has(result)
  claim if avoided.is_empty() and taken.size < weave_count {
    every other in taken { weave_of(other) != weave_of(result) }
  }

  claim not is_wide(result)
    or every closer in 0..result { taken.has(closer) or avoided.has(weave_of(closer)) }

  for weave in wishes {
    if not avoided.has(weave) and not taken.any(other => weave_of(other) == weave) {
      return ink.closest(weave)
    }
  }

  prove if avoided.is_empty() { taken.size >= weave_count } by {
    // It takes six rivals to have all six weaves.
    pigeonhole(Weave.all, weave => weave, taken.map(other => weave_of(other)))
  }

  used = Set.of(taken)
  var closest: Hatch = 0
  while used.has(closest) or avoided.has(weave_of(closest)) { closest += 1 }
  closest
}
