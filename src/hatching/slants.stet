// Moves parts off weaves whose lines run along their thin walls, and so may miss them.
//
// This comes after the rest of the choosing. A search proposes each change, and a proved check sees
// that it undoes none of that.
part of hatching

// The sine of 18 degrees. At that angle the closest lines still cross a wall every 40 pixels, and
// every weave is at a wider one to an upright or level wall.
const least_sine = 0.309

// The worst that a weave may leave a thin wall looking.
type Showing = hatched | dark | blank

fn showing(weave: Weave, headings: [Heading]) -> Showing {
  runs_along = ink.lines_of(weave).any(line => {
    headings.any(heading => line.cross(heading).abs() < least_sine * line.length())
  })

  // The other lines of `crossed` then still cross the wall. The grid's are so fine that a wall can
  // slip between their pixels.
  if not runs_along { :hatched } else if weave is :crossed { :dark } else { :blank }
}

// Whether only parts with the closest gaps, and without their named weaves, were given others.
spec fn only_moves_free_parts(before: [Hatch], after: [Hatch], named: [Weave?]) -> Bool {
  after.size == before.size and named.size == before.size and every part, hatch in before {
    after[part] == hatch
      or (not is_wide(hatch) and not is_wide(after[part]) and named[part] != weave_of(hatch))
  }
}

// Whether any parts that touch and share a weave are just as they were.
spec fn adds_no_match(before: [Hatch], after: [Hatch], parts: [Part]) -> Bool {
  before.size == parts.size and after.size == parts.size and every a in 0..parts.size {
    every b in 0..parts.size {
      if really_touch(parts, a, b) and weave_of(after[a]) == weave_of(after[b]) {
        after[a] == before[a] and after[b] == before[b]
      }
    }
  }
}

spec fn is_beside(hatch: Hatch, part: Int, hatches: [Hatch], parts: [Part], look: Look) -> Bool {
  0 <= part < parts.size and hatches.size == parts.size and any other in 0..parts.size {
    hatches[other] == hatch and seem_to_touch(parts, part, other, look)
  }
}

// Whether the parts with wider gaps that may touch `mover` all have a hatching beside them.
spec fn is_spared(mover: Int, hatch: Hatch, hatches: [Hatch], parts: [Part], look: Look) -> Bool {
  0 <= mover < parts.size and hatches.size == parts.size and every wide in 0..parts.size {
    if is_wide(hatches[wide]) and seem_to_touch(parts, wide, mover, look) {
      is_beside(hatch, wide, hatches, parts, look)
    }
  }
}

// Whether each part with wider gaps still has all the hatchings beside it that it had.
spec fn keeps_causes(before: [Hatch], after: [Hatch], parts: [Part], look: Look) -> Bool {
  every part, hatch in before { is_spared(part, hatch, after, parts, look) }
}

// For each part that has thin walls, how each weave shows on them.
data Slants { by_part: Map<Size, List<Showing>> }

fn Slants.new(thin_walls: Map<Size, List<Heading>>) -> Slants {
  all = thin_walls.map((part, headings) => (part, Weave.all.map(weave => showing(weave, headings))))
  Slants { by_part: Map.of_pairs(all) }
}

// A place among the cases of `Showing`, so the lower, the better.
fn Slants.rank(self, part: Size, weave: Weave) -> Int {
  Int(if @by_part.get(part) is some(each) { each[Int(weave)] } else { Showing.hatched })
}

// How many times the search for one part may take a weave from others.
const tries_per_part = 200

fn across_walls(edit assembly: Assembly, take slants: Slants, first: [Hatch]) -> List<Hatch> {
  proved require first.size == assembly.parts.size
  claim only_moves_free_parts(first, result, assembly.named)
  claim adds_no_match(first, result, assembly.parts)
  claim keeps_causes(first, result, assembly.parts, assembly.look())

  var hatches = copy first, search = Search { slants }

  // Walls that could be blank are seen to first, and then those that a line could darken.
  for goal in [Showing.dark, Showing.hatched] {
    for part in 0..assembly.parts.size {
      invariant adds_no_match(first, hatches, assembly.parts)
      invariant keeps_causes(first, hatches, assembly.parts, assembly.look())

      if search.slants.rank(part, weave_of(hatches[part])) <= Int(goal) { continue }
      proposed = search.propose(edit assembly, Quest { hatches, part, goal }) else continue
      if is_allowed(assembly, hatches, proposed) { hatches = proposed }
    }
  }

  hatches
}

fn is_allowed(assembly: Assembly, before: [Hatch], after: [Hatch]) -> Bool {
  proved require before.size == assembly.parts.size
  require after.size == before.size
  claim if result {
    only_moves_free_parts(before, after, assembly.named)
      and adds_no_match(before, after, assembly.parts)
      and keeps_causes(before, after, assembly.parts, assembly.look())
  }

  for part, hatch in before {
    if after[part] == hatch { continue }
    if not is_unpinned(assembly, part, hatch) or is_wide(after[part]) { return false }
    if has_match(assembly, part, after) or is_missed(assembly, part, hatch, after) { return false }
  }

  true
}

fn is_unpinned(assembly: Assembly, part: Size, hatch: Hatch) -> Bool {
  not is_wide(hatch) and assembly.named[part] != weave_of(hatch)
}

spec fn stands_alone(part: Int, hatches: [Hatch], parts: [Part]) -> Bool {
  hatches.size == parts.size and every other in 0..parts.size {
    if really_touch(parts, part, other) { weave_of(hatches[other]) != weave_of(hatches[part]) }
  }
}

fn has_match(assembly: Assembly, part: Size, hatches: [Hatch]) -> Bool {
  proved require hatches.size == assembly.parts.size, part < assembly.parts.size
  claim result or stands_alone(part, hatches, assembly.parts)

  for other in assembly.near(part) {
    if weave_of(hatches[other]) == weave_of(hatches[part])
        and assembly.may_touch(part, other, :close) {
      return true
    }
  }

  false
}

fn is_missed(assembly: Assembly, mover: Size, hatch: Hatch, hatches: [Hatch]) -> Bool {
  proved require hatches.size == assembly.parts.size, mover < assembly.parts.size
  claim result or is_spared(mover, hatch, hatches, assembly.parts, assembly.look())

  for part in 0..assembly.parts.size {
    if would_miss(assembly, part, mover, hatch, hatches) { return true }
  }

  false
}

// Whether `part` took wider gaps, or gave up its named weave, for a hatching that only `mover` had.
fn would_miss(assembly: Assembly, part: Size, mover: Size, hatch: Hatch, hatches: [Hatch]) -> Bool {
  require hatches.size == assembly.parts.size,
    part < assembly.parts.size,
    mover < assembly.parts.size
  claim if is_wide(hatches[part]) and seem_to_touch(assembly.parts, part, mover, assembly.look()) {
    result or is_beside(hatch, part, hatches, assembly.parts, assembly.look())
  }

  gave_way =
    is_wide(hatches[part]) or (assembly.named[part] == weave_of(hatch) and hatches[part] != hatch)
  if not gave_way or not assembly.may_touch(part, mover, assembly.look()) { return false }

  for other in assembly.near(part) {
    if other == mover or hatches[other] != hatch { continue }
    if assembly.may_touch(part, other, assembly.look()) { return false }
  }

  true
}

// To bring one part up to a goal. Others may move, if they then meet it too, or are no worse off.
data Quest { hatches: [Hatch], part: Size, goal: Showing }

data Search {
  slants: Slants,
  tries_left: Int = 0,
  // These are slow to find, so they're kept.
  movable: Map<Size, Bool> = Map(),
}

fn Search.propose(edit self, edit assembly: Assembly, quest: Quest) -> List<Hatch>? {
  if not @can_move(edit assembly, quest.part, quest.hatches) { return none }
  @tries_left = tries_per_part
  @make_way(edit assembly, quest, copy quest.hatches, [quest.part])
}

// Gives each `waiting` part another weave. One that has none free takes one from its neighbors, who
// then wait too. No part moves twice, so the search never goes in circles.
fn Search.make_way(
  edit self,
  edit assembly: Assembly,
  quest: Quest,
  take trial: List<Hatch>,
  take waiting: List<Size>,
) -> List<Hatch>? {
  while waiting.pop() is some(part) {
    if trial[part] != quest.hatches[part] { continue }
    near = assembly.kept_near(part)
    wishes = @wishes(assembly, quest, part, near.map(other => trial[other]))
    free = wishes.first_where(
      wish => not near.any(other => @holds(edit assembly, other, wish, part, trial))
    )
    if free is some(wish) {
      trial[part] = wish
      continue
    }

    for wish in wishes {
      if @tries_left == 0 { break }
      holders = near.filter(other => @holds(edit assembly, other, wish, part, trial))
      if holders.any(other => trial[other] != quest.hatches[other]) { continue }
      if not holders.all(other => @can_move(edit assembly, other, quest.hatches)) { continue }
      @tries_left -= 1
      trial[part] = wish
      if @make_way(edit assembly, quest, copy trial, (copy waiting) + holders) is some(found) {
        return found
      }
    }

    return none
  }

  trial
}

// The hatchings that a part could move to. Of those that show equally well, it prefers the spare
// ones, and then those that aren't `nearby`.
fn Search.wishes(
  self,
  assembly: Assembly,
  quest: Quest,
  part: Size,
  nearby: [Hatch],
) -> List<Hatch> {
  own = quest.hatches[part]
  worst = if part == quest.part {
    Int(quest.goal)
  } else {
    max(Int(quest.goal), @slants.rank(part, weave_of(own)))
  }

  List
    .filled_by(weave_count - 1, step => Hatch((own + 1 + step) % weave_count))
    .filter(wish => @slants.rank(part, weave_of(wish)) <= worst)
    .sorted_by(
      wish => (
        @slants.rank(part, weave_of(wish)),
        not assembly.spare.has(weave_of(wish)),
        nearby.has(wish),
      )
    )
}

// Whether `holder` has a weave, and may touch a part that wishes for it.
fn Search.holds(
  edit self,
  edit assembly: Assembly,
  holder: Size,
  wish: Hatch,
  part: Size,
  hatches: [Hatch],
) -> Bool {
  weave_of(hatches[holder]) == weave_of(wish) and assembly.is_neighbor(part, holder)
}

fn Search.can_move(edit self, edit assembly: Assembly, part: Size, hatches: [Hatch]) -> Bool {
  is_unpinned(assembly, part, hatches[part]) and @movable.get_or_insert_by(part, () => {
    near = assembly.kept_near(part)
    not near.any(other => would_miss(assembly, other, part, hatches[part], hatches))
  })
}
