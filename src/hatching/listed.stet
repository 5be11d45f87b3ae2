// Has the parts choose in the order that they're listed, if none has a named weave. The weaves
// usually last that way, and it takes far fewer comparisons than a queue.
part of hatching

spec fn are_told_apart(parts: [Part], hatches: [Hatch]) -> Bool {
  every later in 0..hatches.size {
    every earlier in 0..later {
      if really_touch(parts, later, earlier) { hatches[later] != hatches[earlier] }
    }
  }
}

// Returns none if the weaves run out.
fn as_listed(assembly: Assembly) -> List<Hatch>? {
  claim if result is some(hatches) {
    hatches.size == assembly.parts.size
      and are_told_apart(assembly.parts, hatches)
      and every hatch in hatches { not is_wide(hatch) }
  }

  var hatches = List<Hatch>()
  for part in 0..assembly.parts.size {
    invariant hatches.size == part, are_told_apart(assembly.parts, hatches)

    near = assembly.near_among(part, part)
    wishes = weaves_from(part).map(weave => ink.closest(weave))

    // Parts that are only near each other are told apart too, so long as the weaves last.
    free = wishes.first_where(hatch => not near.any(earlier => hatches[earlier] == hatch))
      else wishes.first_where(hatch => {
        not near.any(
          earlier => hatches[earlier] == hatch and assembly.may_touch(part, earlier, :quick)
        )
      })

    hatches.push(try free)
  }

  hatches
}
