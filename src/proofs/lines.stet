part of lines

proof fn layers_follow(
  before: [Layer],
  after: [Layer],
  parts: [Built],
  built: Built,
  items: [SpanRow],
  window: Window,
) {
  require are_layers_of(before, parts), has_all_layers(before, parts, window)
  require every i in 0..parts.size { parts[i].part != built.part }
  require are_spans_of(items, built.crossings), adds_layers(after, before, built.part, items)
  require not built.is_watched or has_spans(after, built.part, items, window)
  claim are_layers_of(after, parts + [built])
  claim has_all_layers(after, parts + [built], window)

  prove every i in 0..before.size {
    every k in 0..lanes {
      before[i].part != built.part or not before[i].has(k, before[i].near[k])
    }
  }
}

proof fn any_order_will_do(before: [Layer], after: [Layer], parts: [Built], window: Window) {
  require is_permutation(after, before)
  require are_layers_of(before, parts), has_all_layers(before, parts, window)
  claim are_layers_of(after, parts)
  claim has_all_layers(after, parts, window)
}

proof fn clash_is_real(layers: [Layer], at: Int, parts: [Built], clashes: Clashes) {
  require 0 <= at < layers.size, are_layers_of(layers, parts), clashes.lines != 0
  require any j in at + 1..layers.size { clashes.is_between(layers[at], layers[j]) }
  claim do_overlap(parts, (clashes.first, clashes.second))

  k = clashes.lines.trailing_zeros()
  prove holds(parts, clashes.first, k, clashes.near[k])
    and holds(parts, clashes.second, k, clashes.near[k])
}
