// Moves parts off weaves whose lines run along their thin walls, and so may miss them.
//
// This comes after the rest of the choosing. A search proposes each change, and a proved check sees
// that it undoes none of that.
part of hatching

// The sine of 18 degrees. At that angle the closest lines still cross a wall every 40 pixels, and
// every weave is at a wider one to an upright or level wall.
const least_sine = 0.309

// The worst that a weave may leave a thin wall looking.
type Showing = hatched | dark | blank

fn showing(weave: Weave, headings: [Heading]) -> Showing {
  runs_along = ink.lines_of(weave).any(line => {
    headings.any(heading => line.cross(heading).abs() < least_sine * line.length())
  })

  // The other lines of `crossed` then still cross the wall. The grid's are so fine that a wall can
  // slip between their pixels.
  if not runs_along { :hatched } else if weave is :crossed { :dark } else { :blank }
}

// Whether only parts with the closest gaps, and without their named weaves, were given others.
spec fn only_moves_unpinned(before: [Hatch], after: [Hatch], named: [Weave?]) -> Bool {
  after.size == before.size and named.size == before.size and every part, hatch in before {
    after[part] == hatch
      or (not is_wide(hatch) and not is_wide(after[part]) and named[part] != weave_of(hatch))
  }
}

// Whether any parts that touch and share a weave are just as they were.
spec fn adds_no_match(before: [Hatch], after: [Hatch], parts: [Part]) -> Bool {
  before.size == parts.size and after.size == parts.size and every a in 0..parts.size {
    every b in 0..parts.size {
      if really_touch(parts, a, b) and weave_of(after[a]) == weave_of(after[b]) {
        after[a] == before[a] and after[b] == before[b]
      }
    }
  }
}

spec fn is_beside(hatch: Hatch, part: Int, hatches: [Hatch], parts: [Part], look: Look) -> Bool {
  0 <= part < parts.size and hatches.size == parts.size and any other in 0..parts.size {
    hatches[other] == hatch and seem_to_touch(parts, part, other, look)
  }
}

// Whether the parts with wider gaps that may touch `mover` all have a hatching beside them.
spec fn is_spared(mover: Int, hatch: Hatch, hatches: [Hatch], parts: [Part], look: Look) -> Bool {
  0 <= mover < parts.size and hatches.size == parts.size and every wide in 0..parts.size {
    if is_wide(hatches[wide]) and seem_to_touch(parts, wide, mover, look) {
      is_beside(hatch, wide, hatches, parts, look)
    }
  }
}

// Whether each part with wider gaps still has all the hatchings beside it that it had.
spec fn keeps_causes(before: [Hatch], after: [Hatch], parts: [Part], look: Look) -> Bool {
  every part, hatch in before { is_spared(part, hatch, after, parts, look) }
}

// For each part that has thin walls, how each weave shows on them.
data Slants { by_part: Map<Size, List<Showing>> }

fn Slants.new(thin_walls: Map<Size, List<Heading>>) -> Slants {
  all = thin_walls.map((part, headings) => (part, Weave.all.map(weave => showing(weave, headings))))
  Slants { by_part: Map.of_pairs(all) }
}

// A place among the cases of `Showing`, so the lower, the better.
fn Slants.rank(self, part: Size, weave: Weave) -> Int {
  Int(if @by_part.get(part) is some(each) { each[Int(weave)] } else { Showing.hatched })
}

fn across_walls(edit assembly: Assembly, take slants: Slants, first: [Hatch]) -> List<Hatch> {
  proved require first.size == assembly.parts.size
  claim only_moves_unpinned(first, result, assembly.named)
  claim adds_no_match(first, result, assembly.parts)
  claim keeps_causes(first, result, assembly.parts, assembly.look())

  var hatches = copy first, rules = WallRules { slants }

  // Walls that could be blank are seen to first, and then those that a line could darken.
  for goal in [Showing.dark, Showing.hatched] {
    for part in 0..assembly.parts.size {
      invariant adds_no_match(first, hatches, assembly.parts)
      invariant keeps_causes(first, hatches, assembly.parts, assembly.look())

      if rules.slants.rank(part, weave_of(hatches[part])) <= Int(goal) { continue }
      proposed = rules.propose(edit assembly, hatches, part, goal) else continue
      if is_allowed(assembly, hatches, proposed) { hatches = proposed }
    }
  }

  hatches
}

fn is_allowed(assembly: Assembly, before: [Hatch], after: [Hatch]) -> Bool {
  proved require before.size == assembly.parts.size
  require after.size == before.size
  claim if result {
    only_moves_unpinned(before, after, assembly.named)
      and adds_no_match(before, after, assembly.parts)
      and keeps_causes(before, after, assembly.parts, assembly.look())
  }

  for part, hatch in before {
    if after[part] == hatch { continue }
    if not is_unpinned(assembly, part, hatch) or is_wide(after[part]) { return false }
    if has_match(assembly, part, after) or is_missed(assembly, part, hatch, after) { return false }
  }

  true
}

// A part is pinned if it has wider gaps, or its named weave.
fn is_unpinned(assembly: Assembly, part: Size, hatch: Hatch) -> Bool {
  not is_wide(hatch) and assembly.named[part] != weave_of(hatch)
}

spec fn stands_alone(part: Int, hatches: [Hatch], parts: [Part]) -> Bool {
  hatches.size == parts.size and every other in 0..parts.size {
    if really_touch(parts, part, other) { weave_of(hatches[other]) != weave_of(hatches[part]) }
  }
}

fn has_match(assembly: Assembly, part: Size, hatches: [Hatch]) -> Bool {
  proved require hatches.size == assembly.parts.size, part < assembly.parts.size
  claim result or stands_alone(part, hatches, assembly.parts)

  for other in assembly.near(part) {
    if weave_of(hatches[other]) == weave_of(hatches[part])
        and assembly.may_touch(part, other, :close) {
      return true
    }
  }

  false
}

fn is_missed(assembly: Assembly, mover: Size, hatch: Hatch, hatches: [Hatch]) -> Bool {
  proved require hatches.size == assembly.parts.size, mover < assembly.parts.size
  claim result or is_spared(mover, hatch, hatches, assembly.parts, assembly.look())

  for part in 0..assembly.parts.size {
    if would_miss(assembly, part, mover, hatch, hatches) { return true }
  }

  false
}

// Whether `part` took wider gaps, or gave up its named weave, for a hatching that only `mover` had.
fn would_miss(assembly: Assembly, part: Size, mover: Size, hatch: Hatch, hatches: [Hatch]) -> Bool {
  require hatches.size == assembly.parts.size,
    part < assembly.parts.size,
    mover < assembly.parts.size
  claim if is_wide(hatches[part]) and seem_to_touch(assembly.parts, part, mover, assembly.look()) {
    result or is_beside(hatch, part, hatches, assembly.parts, assembly.look())
  }

  gave_way =
    is_wide(hatches[part]) or (assembly.named[part] == weave_of(hatch) and hatches[part] != hatch)
  if not gave_way or not assembly.may_touch(part, mover, assembly.look()) { return false }

  for other in assembly.near(part) {
    if other == mover or hatches[other] != hatch { continue }
    if assembly.may_touch(part, other, assembly.look()) { return false }
  }

  true
}

// How many times the search for one part may take a weave from others.
const tries_per_part = 200

// These are for bringing the `seeker` up to a goal. Others may move, if they then meet it too, or
// are no worse off. No part moves twice, so only the weaves that are taken from others are counted.
data WallRules {
  slants: Slants,
  // This is slow to find, so it's kept from one search to the next.
  movable: Map<Size, Bool> = Map(),
  // The rest are set for each search.
  before: List<Hatch> = [],
  seeker: Size = 0,
  goal: Showing = :hatched,
  tries_left: Int = 0,
}

fn WallRules.propose(
  edit self,
  edit assembly: Assembly,
  hatches: [Hatch],
  seeker: Size,
  goal: Showing,
) -> List<Hatch>? {
  if not can_move(edit assembly, seeker, hatches, edit @movable) { return none }
  (@before, @seeker, @goal, @tries_left) = (copy hatches, seeker, goal, tries_per_part)
  var plan: Plan = hatches.map(hatch => some(weave_of(hatch)))
  plan[seeker] = none
  if not search(edit self, edit assembly, edit plan, [seeker]) { return none }
  var after = copy hatches
  for part, weave in plan {
    if weave is some(new) and @has_moved(plan, part) { after[part] = ink.closest(new) }
  }

  after
}

WallRules is SearchRules {
  fn options(edit self, edit assembly: Assembly, plan: Plan, part: Size) -> WeaveOptions {
    near = assembly.kept_near(part)
    wishes = @wishes(assembly, plan, part, near)
    for weave in wishes {
      if @is_free(edit assembly, plan, part, weave, near) { return :free(weave) }
    }

    :held(wishes)
  }

  fn ousted(
    edit self,
    edit assembly: Assembly,
    plan: Plan,
    part: Size,
    weave: Weave,
    _takers: [Size],
  ) -> List<Size>? {
    if @tries_left == 0 { return none }
    near = assembly.kept_near(part)
    holders = near.filter(other => @holds(plan, other, weave) and assembly.is_neighbor(part, other))
    if holders.any(holder => @has_moved(plan, holder)) { return none }
    if not holders.all(holder => can_move(edit assembly, holder, @before, edit @movable)) {
      return none
    }

    @tries_left -= 1
    holders
  }
}

fn WallRules.is_free(
  self,
  edit assembly: Assembly,
  plan: Plan,
  part: Size,
  weave: Weave,
  near: [Size],
) -> Bool {
  proved require has_all_touching(near, part, assembly.parts, plan.size)
  claim if result { is_free_for(part, weave, plan, assembly.parts) }

  for other in near {
    if @holds(plan, other, weave) and assembly.is_neighbor(part, other) { return false }
  }

  true
}

// A part that's waiting to move keeps others off its old weave until it has.
inline fn WallRules.holds(self, plan: Plan, part: Size, weave: Weave) -> Bool {
  (plan[part] else weave_of(@before[part])) == weave
}

inline fn WallRules.has_moved(self, plan: Plan, part: Size) -> Bool {
  not @holds(plan, part, weave_of(@before[part]))
}

// The weaves that a part could move to. Of those that show equally well, it prefers the spare ones,
// and then those that won't look just like a part that's `near`.
fn WallRules.wishes(self, assembly: Assembly, plan: Plan, part: Size, near: [Size]) -> List<Weave> {
  own = weave_of(@before[part])
  worst = if part == @seeker { Int(@goal) } else { max(Int(@goal), @slants.rank(part, own)) }
  weaves_from(ink.closest(own))[1..]
    .filter(weave => @slants.rank(part, weave) <= worst)
    .sorted_by(weave => {
      is_nearby = near.any(other => @holds(plan, other, weave) and not is_wide(@before[other]))
      (@slants.rank(part, weave), not assembly.spare.has(weave), is_nearby)
    })
}

fn can_move(
  edit assembly: Assembly,
  part: Size,
  hatches: [Hatch],
  edit known: Map<Size, Bool>,
) -> Bool {
  is_unpinned(assembly, part, hatches[part]) and known.get_or_insert_by(part, () => {
    near = assembly.kept_near(part)
    not near.any(other => would_miss(assembly, other, part, hatches[part], hatches))
  })
}
