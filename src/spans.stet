// The depths that one part's metal occupies along each of a row of lines of sight.
//
// Every line has its own list of spans, and the lists are kept side by side, one in each lane of a
// vector. reference/spans.stet does the same for a single line.
import masks

// How many pixels are worked out side by side.
pub const lanes = 16

// A distance along a line of sight, in ticks. Greater depths are further from the viewer.
pub type Depth = i32

// Identifies a surface, so that it can be shaded once it turns out to be visible.
pub type Face = u32

pub type Depths = [Depth; lanes]
pub type Faces = [Face; lanes]

// No shape comes near this depth. It stands for the wedge's open side, and for faces seen edge-on.
pub const horizon = 1_000_000_000

// In each lane, the depths from `near` up to but not including `far`. The viewer can only ever see
// the near end, which lies on `face`. An empty lane runs backward from one horizon to the other, so
// that it meets nothing.
pub data SpanRow { near: Depths, far: Depths, face: Faces }

pub const empty = SpanRow { near: [horizon; lanes], far: [-horizon; lanes], face: [0; lanes] }

pub inline fn SpanRow.is_empty(self) -> Bool { masks.bitmask_x16(k => @near[k] < @far[k]) == 0 }

pub spec fn SpanRow.has(self, lane: Int, depth: Int) -> Bool { @near[lane] <= depth < @far[lane] }

// A lane's spans are in no order, but have air between them. So each end of a span is a real face
// of the part, and never a seam between two of its shapes.
pub type Spans { pub readonly items: List<SpanRow> = [] }

pub fn Spans.new() -> Spans { Spans {} }

pub inline fn Spans.clear(edit self) {
  claim @items.is_empty()

  @items.clear()
}

pub inline fn Spans.add(edit self, span: SpanRow) {
  // The new span takes in each one that it meets.
  var near = span.near, far = span.far, face = span.face
  for edit item in @items {
    var item_near = item.near, item_far = item.far
    item_face = item.face
    for k in 0..lanes {
      meets = (item_far[k] >= near[k]) & (item_near[k] <= far[k])
      is_front = meets & (item_near[k] <= near[k])
      face[k] = if is_front { item_face[k] } else { face[k] }
      near[k] = if is_front { item_near[k] } else { near[k] }
      far[k] = if meets { max(far[k], item_far[k]) } else { far[k] }
      item_near[k] = if meets { horizon } else { item_near[k] }
      item_far[k] = if meets { -horizon } else { item_far[k] }
    }

    (item.near, item.far) = (item_near, item_far)
  }

  @store(SpanRow { near, far, face })
}

// Here `hole.face` is the surface at the hole's far end, since that's the wall which it exposes.
pub inline fn Spans.subtract(edit self, hole: SpanRow) {
  // A hole can split at most one span of a lane in two. This is where the back half ends.
  var split_far = empty.far
  for edit item in @items {
    var near = item.near, far = item.far, face = item.face
    for k in 0..lanes {
      is_hit = (far[k] > hole.near[k]) & (near[k] < hole.far[k])
      (has_front, has_back) = (near[k] < hole.near[k], far[k] > hole.far[k])
      split_far[k] = if is_hit & has_front & has_back { far[k] } else { split_far[k] }
      back_near = if has_back { hole.far[k] } else { horizon }
      back_far = if has_back { far[k] } else { -horizon }
      kept_far = if has_front { hole.near[k] } else { back_far }
      far[k] = if is_hit { kept_far } else { far[k] }
      near[k] = if is_hit & (not has_front) { back_near } else { near[k] }
      face[k] = if is_hit & (not has_front) { hole.face[k] } else { face[k] }
    }

    item = SpanRow { near, far, face }
  }

  var split_near = empty.near
  for k in 0..lanes {
    split_near[k] = if split_far[k] > -horizon { hole.far[k] } else { horizon }
  }

  @store(SpanRow { near: split_near, far: split_far, face: hole.face })
}

// Puts each lane's span in the first place that's free in that lane.
inline fn Spans.store(edit self, span: SpanRow) {
  var near = span.near, far = span.far
  for edit item in @items {
    if masks.bitmask_x16(k => near[k] < far[k]) == 0 { return }
    var item_near = item.near, item_far = item.far, item_face = item.face
    for k in 0..lanes {
      is_free = item_near[k] >= item_far[k]
      item_face[k] = if is_free { span.face[k] } else { item_face[k] }
      item_near[k] = if is_free { near[k] } else { item_near[k] }
      item_far[k] = if is_free { far[k] } else { item_far[k] }
      near[k] = if is_free { horizon } else { near[k] }
      far[k] = if is_free { -horizon } else { far[k] }
    }

    item = SpanRow { near: item_near, far: item_far, face: item_face }
  }

  rest = SpanRow { near, far, face: span.face }
  if not rest.is_empty() { @items.push(rest) }
}
