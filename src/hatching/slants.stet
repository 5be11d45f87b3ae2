// Moves parts off weaves whose lines run along their thin walls, and so may miss them.
//
// This comes after the rest of the choosing. A search proposes each change, and a proved check sees
// that it undoes none of that.
part of hatching

// The sine of 18 degrees. At that angle the closest lines still cross a wall every 40 pixels, and
// every weave is at a wider one to an upright or level wall.
const least_sine = 0.309

// The worst that a weave may leave a thin wall looking.
type Showing = hatched | dark | blank

fn showing(weave: Weave, headings: [Heading]) -> Showing {
  runs_along = ink.lines_of(weave).any(line => {
    headings.any(heading => line.cross(heading).abs() < least_sine * line.length())
  })

  // The other lines of `crossed` then still cross the wall. The grid's are so fine that a wall can
  // slip between their pixels.
  if not runs_along { :hatched } else if weave is :crossed { :dark } else { :blank }
}

// Whether only parts with the closest gaps, and without their named weaves, were given others.
spec fn only_moves_free_parts(before: [Hatch], after: [Hatch], named: [Weave?]) -> Bool {
  after.size == before.size and named.size == before.size and every part, hatch in before {
    after[part] == hatch
      or (hatch < weave_count and after[part] < weave_count and named[part] != weave_of(hatch))
  }
}

// Whether any parts that touch and share a weave are just as they were.
spec fn adds_no_match(before: [Hatch], after: [Hatch], parts: [Part]) -> Bool {
  before.size == parts.size and after.size == parts.size and every a in 0..parts.size {
    every b in 0..parts.size {
      if really_touch(parts, a, b) and weave_of(after[a]) == weave_of(after[b]) {
        after[a] == before[a] and after[b] == before[b]
      }
    }
  }
}

spec fn is_beside(hatch: Hatch, part: Int, hatches: [Hatch], parts: [Part], look: Look) -> Bool {
  0 <= part < parts.size and hatches.size == parts.size and any other in 0..parts.size {
    other != part and hatches[other] == hatch and fits.may_touch(parts[part], parts[other], look)
  }
}

// Whether the parts with wider gaps that may touch `mover` all have a hatching beside them.
spec fn is_spared(mover: Int, hatch: Hatch, hatches: [Hatch], parts: [Part], look: Look) -> Bool {
  0 <= mover < parts.size and hatches.size == parts.size and every wide in 0..parts.size {
    if hatches[wide] >= weave_count
        and wide != mover
        and fits.may_touch(parts[wide], parts[mover], look) {
      is_beside(hatch, wide, hatches, parts, look)
    }
  }
}

// Whether each part with wider gaps still has all the hatchings beside it that it had.
spec fn keeps_causes(before: [Hatch], after: [Hatch], parts: [Part], look: Look) -> Bool {
  every part, hatch in before { is_spared(part, hatch, after, parts, look) }
}

data Sheet {
  parts: [Part],
  bounds: [WholeBox],
  named: [Weave?],
  // For each part that has thin walls, how each weave shows on them.
  slants: Map<Size, List<Showing>>,
  // How closely a part looked at its neighbors before it took wider gaps.
  look: Look,
}

spec fn Sheet.is_right(self, hatches: [Hatch]) -> Bool {
  meet_where_touching(@bounds, @parts)
    and @named.size == @parts.size
    and hatches.size == @parts.size
}

fn slants_of(thin_walls: Map<Size, List<Heading>>) -> Map<Size, List<Showing>> {
  Map.of_pairs(
    thin_walls.map((part, headings) => (part, Weave.all.map(weave => showing(weave, headings))))
  )
}

// A place among the cases of `Showing`, so the lower, the better.
fn Sheet.rank(self, part: Size, hatch: Hatch) -> Int {
  if @slants.get(part) is some(each) {
    Int(each[hatch % weave_count])
  } else {
    Int(Showing.hatched)
  }
}

// How many times the search for one part may take a weave from others.
const tries_per_part = 200

fn Sheet.across_walls(self, first: [Hatch]) -> List<Hatch> {
  proved require @is_right(first)
  claim only_moves_free_parts(first, result, @named)
  claim adds_no_match(first, result, @parts)
  claim keeps_causes(first, result, @parts, @look)

  spare = Weave.all.filter(weave => not @named.has(weave))
  var hatches = copy first, search = Search { sheet: self, spare }

  // Walls that could be blank are seen to first, and then those that a line could darken.
  for goal in [Showing.dark, Showing.hatched] {
    for part in 0..@parts.size {
      invariant adds_no_match(first, hatches, @parts)
      invariant keeps_causes(first, hatches, @parts, @look)

      if @rank(part, hatches[part]) <= Int(goal) { continue }
      proposed = search.propose(Quest { hatches, part, goal }) else continue
      if @allows(hatches, proposed) { hatches = proposed }
    }
  }

  hatches
}

fn Sheet.allows(self, before: [Hatch], after: [Hatch]) -> Bool {
  proved require @is_right(before)
  require after.size == before.size
  claim if result {
    only_moves_free_parts(before, after, @named)
      and adds_no_match(before, after, @parts)
      and keeps_causes(before, after, @parts, @look)
  }

  for part, hatch in before {
    if after[part] == hatch { continue }
    if not @is_free(part, hatch) or after[part] >= weave_count { return false }
    if @has_match(part, after) or @is_missed(part, hatch, after) { return false }
  }

  true
}

fn Sheet.is_free(self, part: Size, hatch: Hatch) -> Bool {
  hatch < weave_count and @named[part] != weave_of(hatch)
}

spec fn stands_alone(part: Int, hatches: [Hatch], parts: [Part]) -> Bool {
  hatches.size == parts.size and every other in 0..parts.size {
    if really_touch(parts, part, other) { weave_of(hatches[other]) != weave_of(hatches[part]) }
  }
}

fn Sheet.has_match(self, part: Size, hatches: [Hatch]) -> Bool {
  proved require @is_right(hatches), part < @parts.size
  claim result or stands_alone(part, hatches, @parts)

  for other in meeting(@bounds[part], @bounds) {
    if other != part
        and weave_of(hatches[other]) == weave_of(hatches[part])
        and fits.may_touch(@parts[part], @parts[other], :close) {
      return true
    }
  }

  false
}

fn Sheet.is_missed(self, mover: Size, hatch: Hatch, hatches: [Hatch]) -> Bool {
  proved require @is_right(hatches), mover < @parts.size
  claim result or is_spared(mover, hatch, hatches, @parts, @look)

  for part in 0..@parts.size {
    if @would_miss(part, mover, hatch, hatches) { return true }
  }

  false
}

// Whether `part` took wider gaps, or gave up its named weave, for a hatching that only `mover` had.
fn Sheet.would_miss(self, part: Size, mover: Size, hatch: Hatch, hatches: [Hatch]) -> Bool {
  require hatches.size == @parts.size, part < @parts.size, mover < @parts.size
  claim if hatches[part] >= weave_count
      and part != mover
      and fits.may_touch(@parts[part], @parts[mover], @look) {
    result or is_beside(hatch, part, hatches, @parts, @look)
  }

  gave_way =
    hatches[part] >= weave_count or (@named[part] == weave_of(hatch) and hatches[part] != hatch)
  if part == mover or not gave_way or not fits.may_touch(@parts[part], @parts[mover], @look) {
    return false
  }

  for other in meeting(@bounds[part], @bounds) {
    if other == part or other == mover or hatches[other] != hatch { continue }
    if fits.may_touch(@parts[part], @parts[other], @look) { return false }
  }

  true
}

// To bring one part up to a goal. Others may move, if they then meet it too, or are no worse off.
data Quest { hatches: [Hatch], part: Size, goal: Showing }

data Search {
  sheet: read Sheet,
  // These are named for no part.
  spare: List<Weave>,
  tries_left: Int = 0,
  // These are slow to find, so they're kept.
  near: Map<Size, List<Size>> = Map(),
  touching: Map<(Size, Size), Bool> = Map(),
  movable: Map<Size, Bool> = Map(),
}

fn Search.propose(edit self, quest: Quest) -> List<Hatch>? {
  if not @can_move(quest.part, quest.hatches) { return none }
  @tries_left = tries_per_part
  @make_way(quest, copy quest.hatches, [quest.part])
}

// Gives each `waiting` part another weave. One that has none free takes one from its neighbors, who
// then wait too. No part moves twice, so the search never goes in circles.
fn Search.make_way(
  edit self,
  quest: Quest,
  take trial: List<Hatch>,
  take waiting: List<Size>,
) -> List<Hatch>? {
  while waiting.pop() is some(part) {
    if trial[part] != quest.hatches[part] { continue }
    near = copy @near.get_or_insert_by(part, () => meeting(@sheet.bounds[part], @sheet.bounds))
    wishes = @wishes(quest, part, near.map(other => trial[other]))
    free = wishes.first_where(wish => not near.any(other => @holds(other, wish, part, trial)))
    if free is some(wish) {
      trial[part] = wish
      continue
    }

    for wish in wishes {
      if @tries_left == 0 { break }
      holders = near.filter(other => @holds(other, wish, part, trial))
      if holders.any(other => trial[other] != quest.hatches[other]) { continue }
      if not holders.all(other => @can_move(other, quest.hatches)) { continue }
      @tries_left -= 1
      trial[part] = wish
      if @make_way(quest, copy trial, (copy waiting) + holders) is some(found) { return found }
    }

    return none
  }

  trial
}

// The hatchings that a part could move to. Of those that show equally well, it prefers the spare
// ones, and then those that aren't `nearby`.
fn Search.wishes(self, quest: Quest, part: Size, nearby: [Hatch]) -> List<Hatch> {
  own = quest.hatches[part]
  worst = if part == quest.part {
    Int(quest.goal)
  } else {
    max(Int(quest.goal), @sheet.rank(part, own))
  }

  List
    .filled_by(weave_count - 1, step => Hatch((own + 1 + step) % weave_count))
    .filter(wish => @sheet.rank(part, wish) <= worst)
    .sorted_by(wish => (@sheet.rank(part, wish), not @spare.has(weave_of(wish)), nearby.has(wish)))
}

// Whether `holder` has a weave, and may touch a part that wishes for it.
fn Search.holds(edit self, holder: Size, wish: Hatch, part: Size, hatches: [Hatch]) -> Bool {
  parts = @sheet.parts
  weave_of(hatches[holder]) == weave_of(wish)
    and @touching.get_or_insert_by((min(holder, part), max(holder, part)), () => {
      fits.may_touch(parts[part], parts[holder], :close)
    })
}

fn Search.can_move(edit self, part: Size, hatches: [Hatch]) -> Bool {
  @sheet.is_free(part, hatches[part]) and @movable.get_or_insert_by(part, () => {
    near = meeting(@sheet.bounds[part], @sheet.bounds)
    not near.any(other => @sheet.would_miss(other, part, hatches[part], hatches))
  })
}
