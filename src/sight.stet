// All the metal on each of a row of lines of sight: what's seen first, and where parts overlap.
// reference/sight.stet does the same for a single line.
import masks
import ./spans { Depth, Depths, Face, Faces, Lane, SpanRow, has_lane, horizon, lanes }

// A part's position in the scene's list of parts.
pub type PartIndex = u32

// Which part a pixel shows, and whether the cutaway made that face, in one number.
pub type Owner = u32

pub const nobody: Owner = 0

pub inline fn owner(part: PartIndex, is_cut: Bool) -> Owner { 2 * part + 2 + u32(Int(is_cut)) }

pub spec fn is_part(owner: Owner) -> Bool { owner >= 2 }

pub inline fn part_of(owner: Owner) -> PartIndex { owner / 2 - 1 }

pub inline fn is_cut(owner: Owner) -> Bool { owner % 2 == 1 }

// One face of one part.
pub data Label { owner: Owner, face: Face }

// In each lane, the nearest metal that the cutaway leaves.
pub data Seen { owner: [Owner; lanes], depth: Depths, face: Faces }

pub const nothing = Seen { owner: [nobody; lanes], depth: [horizon; lanes], face: [0; lanes] }

// Takes in a span of a part's metal. `cut` is the depths inside the wedge. Until `cut_open` is
// called, each lane has the near end of the first span that the wedge doesn't take whole.
pub inline fn Seen.insert(edit self, part: PartIndex, span: SpanRow, cut: SpanRow) {
  // A lane takes the span exactly if it begins nearer and reaches outside the wedge.
  claim every k in 0..lanes {
    if span.near[k] < (old @depth)[k]
        and not (cut.near[k] <= span.near[k] and span.far[k] <= cut.far[k]) {
      @depth[k] == span.near[k]
        and @face[k] == span.face[k]
        and is_part(@owner[k])
        and part_of(@owner[k]) == part
        and not is_cut(@owner[k])
    } else {
      @depth[k] == (old @depth)[k] and @face[k] == (old @face)[k] and @owner[k] == (old @owner)[k]
    }
  }

  own = owner(part, false)
  var owners = @owner, depth = @depth, face = @face
  for k in 0..lanes {
    is_left = (span.near[k] < cut.near[k]) | (span.far[k] > cut.far[k])
    is_first = is_left & (span.near[k] < depth[k])
    owners[k] = if is_first { own } else { owners[k] }
    face[k] = if is_first { span.face[k] } else { face[k] }
    depth[k] = if is_first { span.near[k] } else { depth[k] }
  }

  self = Seen { owner: owners, depth, face }
}

// A span that begins inside the wedge is seen at the wedge's far end, which is `cut.face`.
pub inline fn Seen.cut_open(edit self, cut: SpanRow) {
  // Nothing is seen inside the wedge.
  claim every k in 0..lanes { not cut.has(k, @depth[k]) }

  // Only a face that was inside it is moved, or marked as cut, and it stays with its part.
  claim every k in 0..lanes {
    before = (old @owner)[k]
    if cut.has(k, (old @depth)[k]) {
      @depth[k] == cut.far[k]
        and @face[k] == cut.face[k]
        and is_cut(@owner[k])
        and (not is_part(before) or (is_part(@owner[k]) and part_of(@owner[k]) == part_of(before)))
    } else {
      @depth[k] == (old @depth)[k] and @face[k] == (old @face)[k] and @owner[k] == before
    }
  }

  var owners = @owner, depth = @depth, face = @face
  for k in 0..lanes {
    is_inside = (cut.near[k] <= depth[k]) & (depth[k] < cut.far[k])
    owners[k] = if is_inside { owners[k] | 1 } else { owners[k] }
    face[k] = if is_inside { cut.face[k] } else { face[k] }
    depth[k] = if is_inside { cut.far[k] } else { depth[k] }
  }

  self = Seen { owner: owners, depth, face }
}

pub data Layer { part: PartIndex, near: Depths, far: Depths }

pub spec fn Layer.has(self, k: Lane, depth: Int) -> Bool { @near[k] <= depth < @far[k] }

pub inline fn Layer.clip(edit self, near: Depth, far: Depth) {
  claim @part == old @part
  claim every k in 0..lanes {
    @near[k] == max((old @near)[k], near) and @far[k] == min((old @far)[k], far)
  }

  for k in 0..lanes {
    (@near[k], @far[k]) = (max(@near[k], near), min(@far[k], far))
  }
}

// Two parts both have metal from `near` up to `far`, in each lane whose bit is set in `lines`.
// `first` is the one that's earlier in the scene.
pub data Clashes { first: PartIndex, second: PartIndex, near: Depths, far: Depths, lines: u16 }

pub spec fn Clashes.is_between(self, a: Layer, b: Layer) -> Bool {
  @first == min(a.part, b.part) and @second == max(a.part, b.part) and every k in 0..lanes {
    @near[k] == max(a.near[k], b.near[k])
      and @far[k] == min(a.far[k], b.far[k])
      and has_lane(@lines, k) == a.clashes_with(b, k)
  }
}

// Whether the two share a depth. It isn't enough to touch.
pub spec fn Layer.clashes_with(self, other: Layer, k: Lane) -> Bool {
  max(@near[k], other.near[k]) < min(@far[k], other.far[k])
}

const few_layers = 24

// Many layers are sorted, so that each is only compared with those near it.
pub inline fn arrange(edit layers: [Layer]) {
  claim is_arranged(layers), is_permutation(layers, old layers)

  if layers.size > few_layers { layers.sort_by_int(layer => layer.start()) }
}

pub spec fn is_arranged(layers: [Layer]) -> Bool {
  layers.size <= few_layers or every j in 0..layers.size {
    every i in 0..j { layers[i].start() <= layers[j].start() }
  }
}

// Replaces `found` with the clashes between one layer and those after it. The cutaway plays no
// part, so it can't hide one.
pub inline fn find_clashes(layers: [Layer], at: Size, edit found: List<Clashes>) {
  require at < layers.size
  proved require is_arranged(layers)

  // Any layer that shares a depth with this one is found.
  claim every j in at + 1..layers.size {
    every k in 0..lanes {
      if layers[at].clashes_with(layers[j], k) {
        any clashes in found { clashes.is_between(layers[at], layers[j]) }
      }
    }
  }

  // Layers that only touch it aren't.
  claim every clashes in found {
    clashes.lines != 0
      and any j in at + 1..layers.size { clashes.is_between(layers[at], layers[j]) }
  }

  found.clear()
  is_sorted = layers.size > few_layers
  end = if is_sorted { layers[at].end() } else { horizon }
  for next in at + 1..layers.size {
    if is_sorted and layers[next].start() >= end { break }
    clashes = compare(layers[at], layers[next])
    if clashes.lines != 0 { found.push(clashes) }
  }
}

inline fn compare(a: Layer, b: Layer) -> Clashes {
  claim result.is_between(a, b)

  var near = a.near, far = a.far
  for k in 0..lanes {
    near[k] = max(near[k], b.near[k])
    far[k] = min(far[k], b.far[k])
  }

  lines = masks.bitmask_x16(k => near[k] < far[k])
  Clashes { first: min(a.part, b.part), second: max(a.part, b.part), near, far, lines }
}

inline fn Layer.start(self) -> Depth {
  claim every k in 0..lanes { result <= @near[k] }

  var least = @near[0]
  for k in 0..lanes { least = min(least, @near[k]) }
  least
}

inline fn Layer.end(self) -> Depth {
  claim every k in 0..lanes { @far[k] <= result }

  var most = @far[0]
  for k in 0..lanes { most = max(most, @far[k]) }
  most
}
