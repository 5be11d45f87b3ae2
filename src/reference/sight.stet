// All the metal on one pixel's line of sight: what's seen first, and where parts overlap.
import ./spans { Depth, Face, Span }

// A part's position in the scene's list of parts.
pub type PartIndex = u32

pub data Layer { part: PartIndex, span: Span }

// The nearest metal that the cutaway leaves. `is_cut` says that the cutaway made its face.
pub data Seen { part: PartIndex, depth: Depth, face: Face, is_cut: Bool }

pub type Sight { pub readonly layers: List<Layer> = [] }
  claim every layer in @layers { layer.span.near < layer.span.far }
  claim every i in 0..@layers.size {
    every j in i + 1..@layers.size { @layers[i].span.near <= @layers[j].span.near }
  }

pub fn Sight.new() -> Sight { Sight {} }

pub fn Sight.clear(edit self) {
  claim @layers.is_empty()

  @layers.clear()
}

pub fn Sight.insert(edit self, layer: Layer) {
  require layer.span.near < layer.span.far

  // Another part's metal is left as it was.
  claim is_permutation(@layers, old @layers + [layer])

  var at = @layers.size
  while at > 0 and @layers[at - 1].span.near > layer.span.near { at -= 1 }
  if at == @layers.size { @layers.push(layer) } else { @layers.insert(at, layer) }
}

// `cut` is the depths inside the wedge, and its face is the one at its far end. It's empty if the
// line misses the wedge.
pub fn Sight.first_seen(self, cut: Span) -> Seen? {
  // What's seen is that part's metal, outside the wedge, and no such metal is in front of it.
  claim if result is some(seen) {
    not cut.has(seen.depth)
      and any layer in @layers { layer.part == seen.part and layer.span.has(seen.depth) }
  }

  claim every layer in @layers {
    every depth: Int {
      if layer.span.has(depth) and not cut.has(depth) {
        result is some(seen) and seen.depth <= depth
      }
    }
  }

  // On a cut face, the wedge took this part's metal from just in front. Any other face would be
  // there without the wedge.
  claim if result is some(seen) {
    any layer in @layers {
      layer.part == seen.part
        and layer.span.has(seen.depth)
        and seen.is_cut == layer.span.has(Int(seen.depth) - 1)
    }
  }

  claim if result is some(seen) and seen.is_cut { cut.has(Int(seen.depth) - 1) }

  for Layer { part, span } in @layers {
    if span.near < cut.near or span.near >= cut.far {
      return Seen { part, depth: span.near, face: span.face, is_cut: false }
    }

    if span.far > cut.far {
      return Seen { part, depth: cut.far, face: cut.face, is_cut: true }
    }
  }

  none
}

// Two parts both have metal from `near` up to `far`. `first` is the one that's earlier in the
// scene.
pub data Clash { first: PartIndex, second: PartIndex, near: Depth, far: Depth }

spec fn Clash.is_between(self, a: Layer, b: Layer) -> Bool {
  @first == min(a.part, b.part)
    and @second == max(a.part, b.part)
    and @near == max(a.span.near, b.span.near)
    and @far == min(a.span.far, b.span.far)
}

// Replaces `clashes` with this line's. The cutaway plays no part, so it can't hide one.
pub fn Sight.find_clashes(self, edit clashes: List<Clash>) {
  // Any two layers that share a depth are found.
  claim every i in 0..@layers.size {
    every j in i + 1..@layers.size {
      every depth: Int {
        if @layers[i].span.has(depth) and @layers[j].span.has(depth) {
          any clash in clashes { clash.is_between(@layers[i], @layers[j]) }
        }
      }
    }
  }

  // Layers that only touch aren't.
  claim every clash in clashes {
    clash.near < clash.far and any i in 0..@layers.size {
      any j in i + 1..@layers.size { clash.is_between(@layers[i], @layers[j]) }
    }
  }

  clashes.clear()
  for i, front in @layers {
    var j = i + 1
    while j < @layers.size and @layers[j].span.near < front.span.far {
      back = @layers[j]
      clashes.push(Clash {
        first: min(front.part, back.part),
        second: max(front.part, back.part),
        near: back.span.near,
        far: min(front.span.far, back.span.far),
      })

      j += 1
    }
  }
}
