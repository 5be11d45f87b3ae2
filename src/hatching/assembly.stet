// All that the choice of hatching goes by: the parts, their named weaves, and who touches whom.
//
// Parts are *near* if their boxes meet, and *neighbors* if even a close look can't show that
// they're apart. Those that really touch are both.
import ../boxes { WholeBox, share_a_point }
import ../fits { Look }
import ../scene { Material, Part, Weave }
import ../space

pub spec fn really_touch(parts: [Part], a: Int, b: Int) -> Bool {
  0 <= a < parts.size
    and 0 <= b < parts.size
    and a != b
    and (space.do_touch(parts[a], parts[b]) or space.do_touch(parts[b], parts[a]))
}

pub spec fn seem_to_touch(parts: [Part], a: Int, b: Int, look: Look) -> Bool {
  0 <= a < parts.size
    and 0 <= b < parts.size
    and a != b
    and fits.may_touch(parts[a], parts[b], look)
}

pub spec fn are_neighbors(parts: [Part], a: Int, b: Int) -> Bool {
  seem_to_touch(parts, a, b, :close)
}

pub spec fn are_neighbors_of(found: Set<Size>, part: Size, parts: [Part]) -> Bool {
  (every other in found { are_neighbors(parts, part, other) }) and every other in 0..parts.size {
    if really_touch(parts, part, other) { found.has(other) }
  }
}

pub spec fn has_all_touching(near: [Size], part: Size, parts: [Part], count: Int) -> Bool {
  (every other in near { other < count }) and every other in 0..count {
    if really_touch(parts, part, other) { near.has(other) }
  }
}

spec fn meet_where_touching(around: [WholeBox], parts: [Part]) -> Bool {
  around.size == parts.size and every a in 0..parts.size {
    every b in 0..parts.size {
      if really_touch(parts, a, b) { share_a_point(around[a], around[b]) }
    }
  }
}

pub type Assembly {
  pub readonly parts: [Part],
  pub readonly boxes: List<WholeBox>,
  // For each part, the weave that a hatch line names for its material.
  pub readonly named: List<Weave?>,
  pub readonly has_named_weaves: Bool,
  // These are named for no part, so they can't be taken for another material's.
  pub readonly spare: List<Weave>,
  // These are slow to find, so they're found as they're needed, and kept.
  known_near: Map<Size, List<Size>> = Map(),
  known_neighbors: Map<Size, Set<Size>> = Map(),
  known_pairs: Map<(Size, Size), Bool> = Map(),
}
  claim meet_where_touching(@boxes, @parts), @named.size == @parts.size
  claim every part, near in @known_near { has_all_touching(near, part, @parts, @parts.size) }
  claim every part, found in @known_neighbors { are_neighbors_of(found, part, @parts) }
  claim every pair, may_touch in @known_pairs {
    may_touch or not really_touch(@parts, pair.0, pair.1)
  }

pub fn named_weave(part: Part, weaves: Map<Material, Weave>) -> Weave? { weaves.get(part.material) }

pub fn Assembly.new(parts: [Part], weaves: Map<Material, Weave>) -> Assembly {
  claim identical(result.parts, parts), result.named == parts.map(part => named_weave(part, weaves))
  claim result.has_named_weaves == parts.any(part => weaves.has(part.material))

  around = parts.map(part => boxes.around_part(part))
  prove every a in 0..parts.size {
    every b in 0..parts.size {
      if space.do_touch(parts[a], parts[b]) { share_a_point(around[a], around[b]) }
    }
  } by {
    boxes.meet_if_touching(parts[a], parts[b], around[a], around[b])
  }

  named = parts.map(part => named_weave(part, weaves))
  has_named_weaves = parts.any(part => weaves.has(part.material))
  spare = Weave.all.filter(weave => not named.has(weave))
  Assembly { parts, boxes: around, named, has_named_weaves, spare }
}

// How closely a part looks at the others before it takes wider gaps. A close look is only worth its
// time if a named weave is at stake.
pub fn Assembly.look(self) -> Look {
  if @has_named_weaves { :close } else { :quick }
}

pub fn Assembly.may_touch(self, a: Size, b: Size, look: Look) -> Bool {
  require a < @parts.size, b < @parts.size
  claim result == seem_to_touch(@parts, a, b, look), result or not really_touch(@parts, a, b)

  a != b and fits.may_touch(@parts[a], @parts[b], look)
}

// Those of the first `count` parts that are near one.
pub fn Assembly.near_among(self, part: Size, count: Size) -> List<Size> {
  claim has_all_touching(result, part, @parts, count)

  own = @boxes[part]
  var near = List<Size>()
  for at, other in @boxes[..count] {
    if own.meets(other) { near.push(at) }
  }

  near
}

// They include the part itself.
pub fn Assembly.near(self, part: Size) -> List<Size> { @near_among(part, @parts.size) }

// This is for a part that will be asked about again. Keeping every part's would take much memory.
pub fn Assembly.kept_near(edit self, part: Size) -> List<Size> {
  claim has_all_touching(result, part, @parts, @parts.size)

  if @known_near.get(part) is some(known) { return known }
  near = @near(part)
  @known_near[part] = near
  near
}

pub fn Assembly.neighbors_of(edit self, part: Size) -> Set<Size> {
  claim are_neighbors_of(result, part, @parts)

  if @known_neighbors.get(part) is some(known) { return known }
  near = @near(part)
  var found = Set<Size>()
  for at, other in near {
    invariant every each in found { are_neighbors(@parts, part, each) }
    invariant every i in 0..at {
      found.has(near[i]) or not really_touch(@parts, part, near[i])
    }

    if @may_touch(part, other, :close) { found.add(other) }
  }

  @known_neighbors[part] = found
  found
}

// This saves a close look at all of a part's neighbors, where only a few matter. It doesn't share
// the answers of `neighbors_of`: a narrow gap may only be found from one side, and here the side
// that asks first answers for both.
pub fn Assembly.is_neighbor(edit self, part: Size, other: Size) -> Bool {
  claim result or not really_touch(@parts, part, other)

  pair = (min(part, other), max(part, other))
  if @known_pairs.get(pair) is some(known) { return known }
  found = @may_touch(part, other, :close)
  @known_pairs[pair] = found
  found
}
