// Searches for a way to give a part a weave, by moving its neighbors to others, and theirs in turn.
//
// named.stet uses it for a part that has no weave, and slants.stet for one whose weave runs along
// its walls. Each has its own rules for who may move, where to, and when to give up.
part of hatching

// The weave that each part has so far.
type Plan = List<Weave?>

spec fn is_sound(plan: [Weave?], parts: [Part]) -> Bool {
  plan.size == parts.size and every a in 0..plan.size {
    every b in 0..plan.size {
      if really_touch(parts, a, b) { plan[a] is none or plan[a] != plan[b] }
    }
  }
}

// Whether they include each part that touches `part` and has the weave.
spec fn has_holders(found: [Size], part: Int, weave: Weave, plan: [Weave?], parts: [Part]) -> Bool {
  every other, held in plan {
    if held == weave and really_touch(parts, part, other) { found.has(other) }
  }
}

spec fn is_free_for(part: Int, weave: Weave, plan: [Weave?], parts: [Part]) -> Bool {
  every other, held in plan { held != weave or not really_touch(parts, part, other) }
}

// A weave that a part can simply have, or else those that it may try to take, from the best.
type WeaveOptions = free(Weave) | held(List<Weave>)

trait SearchRules {
  options(edit self, edit assembly: Assembly, plan: Plan, part: Size) -> WeaveOptions
    require plan.size == assembly.parts.size
    claim if result is :free(weave) { is_free_for(part, weave, plan, assembly.parts) }

  // The parts that have to move if `part` takes a weave. It's none if it mustn't, as when one of
  // them is among the `takers`. That keeps the search from going in circles.
  ousted(
    edit self,
    edit assembly: Assembly,
    plan: Plan,
    part: Size,
    weave: Weave,
    takers: [Size],
  ) -> List<Size>?
    require plan.size == assembly.parts.size
    claim if result is some(found) { has_holders(found, part, weave, plan, assembly.parts) }
}

// Tries to give each `waiting` part a weave. One that has none free takes one from its neighbors,
// who then wait too. `takers` are those that have done so. If a lone part can't have one, the plan
// is left as it was.
fn search(
  edit rules: any SearchRules,
  edit assembly: Assembly,
  edit plan: Plan,
  take waiting: List<Size>,
  takers: [Size] = [],
) -> Bool {
  claim if is_sound(old plan, assembly.parts) { is_sound(plan, assembly.parts) }

  while waiting.pop() is some(part) {
    invariant if is_sound(old plan, assembly.parts) { is_sound(plan, assembly.parts) }

    if plan[part] is not none { continue }  // It was ousted twice, and has already moved.
    match rules.options(edit assembly, plan, part) {
      :free(weave) => plan[part] = weave
      :held(wishes) => {
        for weave in wishes {
          ousted = rules.ousted(edit assembly, plan, part, weave, takers) else continue
          var trial = after_taking(plan, part, weave, ousted, assembly.parts)
          if search(
            edit rules,
            edit assembly,
            edit trial,
            (copy waiting) + ousted,
            takers + [part],
          ) {
            plan = trial
            return true
          }
        }

        return false
      }
    }
  }

  true
}

fn after_taking(plan: Plan, part: Size, weave: Weave, ousted: [Size], parts: [Part]) -> Plan {
  proved require has_holders(ousted, part, weave, plan, parts)
  claim if is_sound(plan, parts) { is_sound(result, parts) }

  var after = copy plan
  for at, holder in ousted {
    invariant every other in 0..plan.size {
      after[other] == if ousted[..at].has(other) { none } else { plan[other] }
    }

    after[holder] = none
  }

  after[part] = weave
  after
}
