// Keeps the spans of the parts that are watched, and finds where they overlap.
part of lines

pub spec fn holds(parts: [Built], part: PartIndex, k: Lane, depth: Int) -> Bool {
  any i in 0..parts.size { parts[i].part == part and parts[i].has(k, depth) }
}

pub spec fn watches(parts: [Built], part: PartIndex, k: Lane, depth: Int) -> Bool {
  any i in 0..parts.size {
    parts[i].part == part and parts[i].is_watched and parts[i].has(k, depth)
  }
}

// Whether two different parts have metal at the same depth on some line.
pub spec fn do_overlap(parts: [Built], pair: PartPair) -> Bool {
  pair.0 < pair.1 and any k in 0..lanes {
    any depth: Int {
      holds(parts, pair.0, k, depth) and holds(parts, pair.1, k, depth)
    }
  }
}

// The same for one line, where both are watched and the depth is in the window.
pub spec fn is_caught(parts: [Built], window: Window, pair: PartPair, k: Lane) -> Bool {
  pair.0 < pair.1 and any depth: Int {
    window.has(depth) and watches(parts, pair.0, k, depth) and watches(parts, pair.1, k, depth)
  }
}

// No pair is lost, and parts that only touch aren't added.
pub spec fn adds_only_overlaps(after: Overlaps, before: Overlaps, parts: [Built]) -> Bool {
  every pair: PartPair {
    if before.by_pair.has(pair) {
      after.by_pair.has(pair)
    } else {
      not after.by_pair.has(pair) or do_overlap(parts, pair)
    }
  }
}

// Each layer is its part's metal, and has none that another of that part's layers has.
spec fn are_layers_of(layers: [Layer], parts: [Built]) -> Bool {
  (every i in 0..layers.size { is_layer_of(layers[i], parts) }) and are_distinct(layers)
}

spec fn is_layer_of(layer: Layer, parts: [Built]) -> Bool {
  every k in 0..lanes {
    every depth: Int {
      if layer.has(k, depth) { holds(parts, layer.part, k, depth) }
    }
  }
}

spec fn are_distinct(layers: [Layer]) -> Bool {
  every i in 0..layers.size {
    every j in 0..layers.size { i == j or not repeats(layers[i], layers[j]) }
  }
}

spec fn repeats(a: Layer, b: Layer) -> Bool {
  a.part == b.part and any k in 0..lanes { a.clashes_with(b, k) }
}

spec fn has_layer(layers: [Layer], part: PartIndex, k: Lane, depth: Int) -> Bool {
  any i in 0..layers.size { layers[i].part == part and layers[i].has(k, depth) }
}

spec fn has_all_layers(layers: [Layer], parts: [Built], window: Window) -> Bool {
  every part: PartIndex {
    every k in 0..lanes {
      every depth: Int {
        if window.has(depth) and watches(parts, part, k, depth) {
          has_layer(layers, part, k, depth)
        }
      }
    }
  }
}

// Whether `after` is `before` and then some distinct layers, all of them within a part's spans.
spec fn adds_layers(after: [Layer], before: [Layer], part: PartIndex, items: [SpanRow]) -> Bool {
  before.size <= after.size
    and (every i in 0..before.size { after[i] == before[i] })
    and every i in before.size..after.size {
      after[i].part == part
        and (every j in before.size..i { not repeats(after[i], after[j]) })
        and any n in 0..items.size { is_within(after[i], items[n]) }
    }
}

spec fn is_within(layer: Layer, span: SpanRow) -> Bool {
  every k in 0..lanes {
    span.near[k] <= layer.near[k] and layer.far[k] <= span.far[k]
  }
}

spec fn has_spans(layers: [Layer], part: PartIndex, items: [SpanRow], window: Window) -> Bool {
  every n in 0..items.size {
    every k in 0..lanes {
      every depth: Int {
        if window.has(depth) and items[n].has(k, depth) { has_layer(layers, part, k, depth) }
      }
    }
  }
}

inline fn add_layers(edit layers: List<Layer>, part: PartIndex, metal: Spans, window: Window) {
  claim adds_layers(layers, old layers, part, metal.items)
  claim has_spans(layers, part, metal.items, window)

  for at, span in metal.items {
    invariant adds_layers(layers, old layers, part, metal.items[..at])

    if span.is_empty() { continue }
    var layer = Layer { part, near: span.near, far: span.far }
    layer.clip(window.near, window.far)
    layers.push(layer)
  }
}

// A bit for each line that has an overlap, and for each that shows one.
pub data Marks { overlapped: u16 = 0, exposed: u16 = 0 }

// A row's pixels: where the first is, which of them are reported, and the depths that they show.
pub data Pixels { start: Place, own_lines: u16, depths: Depths }

pub spec fn is_noted(
  pair: PartPair,
  k: Lane,
  pixels: Pixels,
  marks: Marks,
  overlaps: Overlaps,
) -> Bool {
  has_lane(marks.overlapped, k)
    and (overlaps.by_pair.has(pair) or not has_lane(pixels.own_lines, k))
}

pub inline fn Lines.find_overlaps(edit self, pixels: Pixels, edit overlaps: Overlaps) -> Marks {
  // Two watched parts that share a depth in the window are noted, whatever is seen or cut away.
  claim every pair: PartPair {
    every k in 0..lanes {
      if is_caught(@parts, @window, pair, k) { is_noted(pair, k, pixels, result, overlaps) }
    }
  }

  claim adds_only_overlaps(overlaps, old overlaps, @parts)
  claim @parts == old @parts, @window == old @window

  sight.arrange(edit @layers)
  proof any_order_will_do(old @layers, @layers, @parts, @window)
  marks = note_all(@layers, pixels, edit @found, edit overlaps, @parts)
  prove every pair: PartPair {
    every k in 0..lanes {
      every depth: Int {
        if pair.0 < pair.1
            and has_layer(@layers, pair.0, k, depth)
            and has_layer(@layers, pair.1, k, depth) {
          is_noted(pair, k, pixels, marks, overlaps)
        }
      }
    }
  }

  marks
}

spec fn pair_of(a: Layer, b: Layer) -> PartPair { (min(a.part, b.part), max(a.part, b.part)) }

// Whether the clashes of the first `count` layers are all noted.
spec fn are_noted(
  layers: [Layer],
  count: Int,
  pixels: Pixels,
  marks: Marks,
  overlaps: Overlaps,
) -> Bool {
  every j in 0..layers.size {
    every i in 0..min(j, count) {
      every k in 0..lanes {
        if layers[i].clashes_with(layers[j], k) {
          is_noted(pair_of(layers[i], layers[j]), k, pixels, marks, overlaps)
        }
      }
    }
  }
}

inline fn note_all(
  layers: [Layer],
  pixels: Pixels,
  edit found: List<Clashes>,
  edit overlaps: Overlaps,
  parts: ProofOnly<List<Built>>,
) -> Marks {
  proved require sight.is_arranged(layers), are_layers_of(layers, parts)
  claim are_noted(layers, layers.size, pixels, result, overlaps)
  claim adds_only_overlaps(overlaps, old overlaps, parts)

  var marks = Marks {}
  for at in 0..layers.size {
    invariant are_noted(layers, at, pixels, marks, overlaps)

    sight.find_clashes(layers, at, edit found)
    prove every clashes in found { do_overlap(parts, (clashes.first, clashes.second)) } by {
      clash_is_real(layers, at, parts, clashes)
    }

    note(found, pixels, edit marks, edit overlaps)
  }

  marks
}

inline fn note(found: [Clashes], pixels: Pixels, edit marks: Marks, edit overlaps: Overlaps) {
  claim every clashes in found {
    every k in 0..lanes {
      if has_lane(clashes.lines, k) {
        is_noted((clashes.first, clashes.second), k, pixels, marks, overlaps)
      }
    }
  }

  claim every k in 0..lanes {
    if has_lane(old marks.overlapped, k) { has_lane(marks.overlapped, k) }
  }

  claim every pair: PartPair {
    if (old overlaps).by_pair.has(pair) {
      overlaps.by_pair.has(pair)
    } else {
      not overlaps.by_pair.has(pair)
        or any clashes in found { pair == (clashes.first, clashes.second) }
    }
  }

  depths = pixels.depths
  for clashes in found {
    marks.overlapped |= clashes.lines
    marks.exposed |= masks.bitmask_x16(
      k => (clashes.near[k] <= depths[k]) & (depths[k] < clashes.far[k])
    )
    lines = clashes.lines & pixels.own_lines
    if lines != 0 { overlaps.add(pixels.start, Clashes { ..clashes, lines }) }
  }
}
