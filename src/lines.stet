// Joins the steps on a row of lines of sight: builds each part in turn, and then says what's seen
// and which parts overlap.
part layers, proofs/lines

import masks
import ./culling { Window }
import ./overlaps { Overlaps, PartPair, Place }
import ./sight { Clashes, Layer, PartIndex, Seen, is_cut, is_part, part_of }
import ./spans { Depths, Face, Lane, SpanRow, Spans, covers, has_lane, horizon, lanes }

// Where the lines cross one of a part's shapes.
pub spec data Crossing { is_hole: Bool, span: SpanRow }

// The last shape that reaches a depth decides it.
pub spec fn is_metal(crossings: [Crossing], k: Lane, depth: Int) -> Bool {
  last = crossings.last() else return false
  if last.span.has(k, depth) { return not last.is_hole }
  is_metal(crossings[..crossings.size - 1], k, depth)
}

// Whether an added shape begins on this face at this depth, or a hole ends there.
pub spec fn has_face(crossings: [Crossing], k: Lane, depth: Int, face: Face) -> Bool {
  any i in 0..crossings.size {
    Crossing { is_hole, span } = crossings[i]
    span.is_used(k)
      and span.face[k] == face
      and depth == if is_hole { span.far[k] } else { span.near[k] }
  }
}

// A finished part. Its metal depends on its own shapes alone.
pub spec data Built { part: PartIndex, is_watched: Bool, crossings: List<Crossing> }

pub spec fn Built.has(self, k: Lane, depth: Int) -> Bool { is_metal(@crossings, k, depth) }

// Whether a lane shows this part's metal, outside the wedge. It's a cut face exactly if the part
// has metal just in front, which the wedge took. Any other face is one of the part's own.
pub spec fn Built.is_shown(self, seen: Seen, cut: SpanRow, k: Lane) -> Bool {
  (owner, depth) = (seen.owner[k], Int(seen.depth[k]))
  is_part(owner)
    and part_of(owner) == @part
    and @has(k, depth)
    and not cut.has(k, depth)
    and is_cut(owner) == @has(k, depth - 1)
    and if is_cut(owner) {
      cut.has(k, depth - 1) and seen.face[k] == cut.face[k]
    } else {
      has_face(@crossings, k, depth, seen.face[k])
    }
}

// No metal that the wedge leaves is in front of what's seen.
spec fn is_nearest(seen: Seen, parts: [Built], cut: SpanRow) -> Bool {
  every i in 0..parts.size {
    every k in 0..lanes {
      every depth: Int {
        if parts[i].has(k, depth) and not cut.has(k, depth) {
          is_part(seen.owner[k]) and seen.depth[k] <= depth
        }
      }
    }
  }
}

pub spec fn is_view_of(seen: Seen, parts: [Built], cut: SpanRow) -> Bool {
  is_nearest(seen, parts, cut) and every k in 0..lanes {
    seen.owner[k] == sight.nobody or any i in 0..parts.size { parts[i].is_shown(seen, cut, k) }
  }
}

// Whether a lane has the start of one of this part's spans, which the wedge doesn't take whole.
spec fn Built.leads(self, front: Seen, cut: SpanRow, k: Lane) -> Bool {
  (owner, depth) = (front.owner[k], Int(front.depth[k]))
  is_part(owner)
    and part_of(owner) == @part
    and not is_cut(owner)
    and @has(k, depth)
    and not @has(k, depth - 1)
    and has_face(@crossings, k, depth, front.face[k])
    and (not cut.has(k, depth) or (@has(k, cut.far[k] - 1) and @has(k, cut.far[k])))
}

spec fn is_front_of(front: Seen, parts: [Built], cut: SpanRow) -> Bool {
  is_nearest(front, parts, cut) and every k in 0..lanes {
    (front.owner[k] == sight.nobody and front.depth[k] == horizon)
      or any i in 0..parts.size { parts[i].leads(front, cut, k) }
  }
}

spec fn are_spans_of(items: [SpanRow], crossings: [Crossing]) -> Bool {
  (every k in 0..lanes {
    every depth: Int { covers(items, k, depth) == is_metal(crossings, k, depth) }
  })
    and every i in 0..items.size {
      every k in 0..lanes {
        if items[i].is_used(k) { has_face(crossings, k, items[i].near[k], items[i].face[k]) }
      }
    }
}

pub type Lines {
  // The depths inside the wedge.
  pub readonly cut: SpanRow = spans.empty,
  // The part that's being built. Holes can reach nothing else.
  building: Spans = Spans(),
  pub readonly crossings: ProofOnly<List<Crossing>> = proof_only([]),
  // The parts that are finished.
  front: Seen = sight.nothing,
  pub readonly parts: ProofOnly<List<Built>> = proof_only([]),
  // Overlaps are looked for at these depths, among the layers of the parts that are watched.
  pub readonly window: Window = culling.every_depth,
  layers: List<Layer> = [],
  found: List<Clashes> = [],
}
  claim @cut.is_valid()
  claim are_spans_of(@building.items, @crossings)
  claim is_front_of(@front, @parts, @cut)
  claim every k in 0..lanes { @front.depth[k] <= horizon }
  claim are_layers_of(@layers, @parts), has_all_layers(@layers, @parts, @window)

pub fn Lines.new() -> Lines { Lines {} }

pub inline fn Lines.begin(edit self, cut: SpanRow, window: Window) {
  proved require cut.is_valid()
  claim @cut == cut, @window == window, @crossings.is_empty(), @parts.is_empty()

  @building.clear()
  @layers.clear()
  (@cut, @front, @window) = (cut, sight.nothing, window)
  @crossings = proof_only([])
  @parts = proof_only([])
}

pub spec fn Lines.follows(self, before: Lines, is_hole: Bool, span: SpanRow) -> Bool {
  @crossings == before.crossings + [Crossing { is_hole, span }]
    and @parts == before.parts
    and @cut == before.cut
    and @window == before.window
}

pub inline fn Lines.apply(edit self, is_hole: Bool, span: SpanRow) {
  proved require span.is_valid()
  claim @follows(old self, is_hole, span)

  if is_hole { @building.subtract(span) } else { @building.add(span) }
  @crossings = proof_only(@crossings + [Crossing { is_hole, span }])
}

pub spec fn Lines.finishes(self, before: Lines, part: PartIndex, is_watched: Bool) -> Bool {
  @parts == before.parts + [Built { part, is_watched, crossings: before.crossings }]
    and @crossings.is_empty()
    and @cut == before.cut
    and @window == before.window
}

pub inline fn Lines.finish_part(edit self, part: PartIndex, is_watched: Bool) {
  proved require every i in 0..@parts.size { @parts[i].part != part }
  claim @finishes(old self, part, is_watched)

  spec built = Built { part, is_watched, crossings: @crossings }
  show(edit @front, part, @building, @cut, proof_only(built))
  spec (layers, parts) = (@layers, @parts)
  if is_watched { add_layers(edit @layers, part, @building, @window) }
  proof layers_follow(layers, @layers, parts, built, @building.items, @window)
  @building.clear()
  @crossings = proof_only([])
  @parts = proof_only(@parts + [built])
}

// Brings a part's metal to the front, in each lane where it's the nearest so far.
inline fn show(
  edit front: Seen,
  part: PartIndex,
  metal: Spans,
  cut: SpanRow,
  built: ProofOnly<Built>,
) {
  proved require every k in 0..lanes { front.depth[k] <= horizon }
  proved require built.part == part, are_spans_of(metal.items, built.crossings)
  claim every k in 0..lanes { is_kept_or_taken(front, old front, built, cut, k) }
  claim every k in 0..lanes {
    every depth: Int {
      if built.has(k, depth) and not cut.has(k, depth) { front.depth[k] <= depth < horizon }
    }
  }

  for at, span in metal.items {
    invariant every i in 0..at {
      every k in 0..lanes {
        every depth: Int {
          if metal.items[i].has(k, depth) and not cut.has(k, depth) { front.depth[k] <= depth }
        }
      }
    }

    front.insert(part, span, cut)
  }
}

spec fn is_kept_or_taken(front: Seen, before: Seen, built: Built, cut: SpanRow, k: Lane) -> Bool {
  if front.depth[k] < before.depth[k] {
    built.leads(front, cut, k)
  } else {
    front.depth[k] == before.depth[k]
      and front.owner[k] == before.owner[k]
      and front.face[k] == before.face[k]
  }
}

pub inline fn Lines.seen(self) -> Seen {
  claim is_view_of(result, @parts, @cut)

  var seen = @front
  seen.cut_open(@cut)
  seen
}
