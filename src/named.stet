// Gives parts the weaves that are named for their materials, so far as parts that touch still
// differ.
//
// Those parts choose first, and the rest take what's left. If that leaves one with no weave, a
// search moves others to make room. Failing that, they all choose again in turns, and keep to the
// plan where they can.
part of hatching

data Plan {
  parts: [Part],
  bounds: [Bounds],
  // For each part, the weave that's named for it, and the one that it has so far.
  named: [Weave?],
  weaves: List<Weave?>,
  // These are named for no part, so they can't be taken for another material's.
  spare: List<Weave>,
  // These are slow to find, so they're only found as they're needed.
  neighbors: Map<Size, Set<Size>> = Map(),
}

// How many times the search may move a part. It can be a very long one where there's no room.
const moves_per_part = 2000
const moves_per_scene = 20_000

fn as_named(parts: [Part], bounds: [Bounds], named: [Weave?]) -> List<Hatch> {
  spare = Weave.all.filter(weave => not named.has(weave))
  var plan = Plan { parts, bounds, named, weaves: first_come(parts, bounds, named), spare }
  for part in 0..parts.size {
    if plan.weaves[part] is none { plan.give_free_weave(part) }
  }

  if plan.weaves.has(none) { plan.search() }
  plan.hatches() else plan.in_turns()
}

// Of two parts that touch and have one weave named for them, only the earlier gets it.
fn first_come(parts: [Part], bounds: [Bounds], named: [Weave?]) -> List<Weave?> {
  var weaves = List<Weave?>()
  for part, weave in named {
    is_taken = weave is not none
      and meeting(bounds[part], bounds[..part])
        .any(earlier => weaves[earlier] == weave and seem_to_touch(parts[part], parts[earlier]))
    weaves.push(if is_taken { none } else { weave })
  }

  weaves
}

// Nobody gives up a named weave without a close look.
fn seem_to_touch(a: Part, b: Part) -> Bool {
  fits.may_touch(a, b, :quick) and fits.may_touch(a, b, :close)
}

fn Plan.neighbors_of(edit self, part: Size) -> Set<Size> {
  if @neighbors.get(part) is some(known) { return known }
  var found = Set<Size>()
  for other in meeting(@bounds[part], @bounds) {
    if other != part and seem_to_touch(@parts[part], @parts[other]) { found.add(other) }
  }

  @neighbors[part] = found
  found
}

fn Plan.give_free_weave(edit self, part: Size) {
  wishes = List
    .filled_by(weave_count, step => weave_of(part + step))
    .sorted_by(weave => not @spare.has(weave))

  // Parts that are only near each other are told apart too, so long as the spare weaves last.
  near = meeting(@bounds[part], @bounds)
  var choice: Weave? = wishes.first_where(
    weave => @spare.has(weave) and not near.any(other => @weaves[other] == weave)
  )
  if choice is none {
    neighbors = @neighbors_of(part)
    choice = wishes.first_where(weave => not neighbors.any(other => @weaves[other] == weave))
  }

  @weaves[part] = choice
}

fn Plan.search(edit self) {
  var unspent = moves_per_scene
  for part in 0..@parts.size {
    if @weaves[part] is not none { continue }
    var moves_left = min(moves_per_part, unspent)
    unspent -= moves_left
    _ = @make_room([part], [], edit moves_left)
    unspent += moves_left
  }

  // A part may have given way to one that has since moved.
  for part, weave in @named {
    if weave is none or @weaves[part] == weave { continue }
    neighbors = @neighbors_of(part)
    if not neighbors.any(other => @weaves[other] == weave) { @weaves[part] = weave }
  }
}

// Tries to give each `waiting` part a weave. One that has none free takes one from its neighbors,
// who then wait too. It's `settled` from then on, so the search never goes in circles.
fn Plan.make_room(
  edit self,
  take waiting: List<Size>,
  settled: [Size],
  edit moves_left: Int,
) -> Bool {
  while waiting.pop() is some(part) {
    if moves_left == 0 { return false }
    moves_left -= 1
    @give_free_weave(part)
    if @weaves[part] is not none { continue }

    (neighbors, before) = (@neighbors_of(part), copy @weaves)

    // A part only loses its named weave to one with as good a right to it, and as a last resort.
    for weave in Weave.all.sorted_by(each => @named[part] == each) {
      holders = neighbors.keys().filter(other => @weaves[other] == weave)
      if holders.any(holder => settled.has(holder)) { continue }
      if @named[part] != weave and @keeper_count(weave, neighbors) > 0 { continue }
      for holder in holders { @weaves[holder] = none }
      @weaves[part] = weave
      if @make_room((copy waiting) + holders, settled + [part], edit moves_left) { return true }
      @weaves = before
    }

    return false
  }

  true
}

// Returns none if a part has no weave.
fn Plan.hatches(self) -> List<Hatch>? {
  var hatches = List<Hatch>()
  for weave in @weaves { hatches.push(Int(try weave)) }
  hatches
}

fn Plan.in_turns(edit self) -> List<Hatch> {
  (queue, crowd) = line_up(@parts, @bounds)
  var hatches = List.filled(@parts.size, Hatch(0))
  for turn in reverse queue.turns {
    neighbors = @neighbors_of(turn.part)
    taken = turn.rivals.filter(rival => neighbors.has(rival)).map(rival => hatches[rival])
    waiting = neighbors.difference(Set.of(turn.rivals))
    wishes = @wishes(turn.part, waiting)

    // In a crowd, a part can take wider gaps and leave a weave to those that it's named for.
    avoided: List<Weave> = if crowd.has(turn.part) {
      wishes[1..].filter(weave => @keeper_count(weave, waiting) > 0)
    } else {
      []
    }

    hatches[turn.part] = closest_hatch(wishes, taken, avoided)
  }

  hatches
}

// How many have a weave that's named for them.
fn Plan.keeper_count(self, weave: Weave, among: Set<Size>) -> Int {
  among.count(part => @weaves[part] == weave and @named[part] == weave)
}

// All the weaves, starting with those that least upset the neighbors that have yet to choose.
fn Plan.wishes(self, part: Size, waiting: Set<Size>) -> List<Weave> {
  Weave.all.sorted_by(weave => {
    keepers = @keeper_count(weave, waiting)
    holders = waiting.count(other => @weaves[other] == weave)
    (keepers > 0, @named[part] != weave, @weaves[part] != weave, keepers, holders)
  })
}

fn closest_hatch(wishes: [Weave], taken: [Hatch], avoided: [Weave]) -> Hatch {
  require avoided.size < weave_count

  for weave in wishes {
    if not avoided.has(weave) and not taken.any(other => weave_of(other) == weave) {
      return Int(weave)
    }
  }

  used = Set.of(taken)
  var closest: Hatch = 0
  while used.has(closest) or avoided.has(weave_of(closest)) { closest += 1 }
  closest
}
