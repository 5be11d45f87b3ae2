// The depths that one part's metal occupies along each of a row of lines of sight.
//
// Every line has its own list of spans, and the lists are kept side by side, one in each lane of a
// vector. reference/spans.stet does the same for a single line.
import masks

// How many pixels are worked out side by side.
pub const lanes = 16

pub type Lane = Int where 0 <= it < lanes

pub spec fn has_lane(bits: u16, k: Lane) -> Bool { (u64(bits) >> k) & 1 == 1 }

// A distance along a line of sight, in ticks. Greater depths are further from the viewer.
pub type Depth = i32

// Identifies a surface, so that it can be shaded once it turns out to be visible.
pub type Face = u32

pub type Depths = [Depth; lanes]
pub type Faces = [Face; lanes]

// No shape comes near this depth. It stands for the wedge's open side, and for faces seen edge-on.
pub const horizon = 1_000_000_000

// In each lane, the depths from `near` up to but not including `far`. The viewer can only ever see
// the near end, which lies on `face`. An empty lane runs backward from one horizon to the other, so
// that it meets nothing.
pub data SpanRow { near: Depths, far: Depths, face: Faces }

pub const empty = SpanRow { near: [horizon; lanes], far: [-horizon; lanes], face: [0; lanes] }

pub inline fn SpanRow.is_empty(self) -> Bool {
  claim result == every k in 0..lanes { not @is_used(k) }

  masks.bitmask_x16(k => @near[k] < @far[k]) == 0
}

pub spec fn SpanRow.has(self, k: Lane, depth: Int) -> Bool { @near[k] <= depth < @far[k] }

pub spec fn SpanRow.is_used(self, k: Lane) -> Bool { @near[k] < @far[k] }

spec fn SpanRow.is_blank(self, k: Lane) -> Bool { @near[k] == horizon and @far[k] == -horizon }

pub spec fn SpanRow.is_valid(self) -> Bool {
  every k in 0..lanes { @is_blank(k) or -horizon <= @near[k] < @far[k] <= horizon }
}

spec fn SpanRow.begins_like(self, other: SpanRow, k: Lane) -> Bool {
  @near[k] == other.near[k] and @face[k] == other.face[k]
}

spec fn SpanRow.is_like(self, other: SpanRow, k: Lane) -> Bool {
  @begins_like(other, k) and @far[k] == other.far[k]
}

// Whether the two share a depth, or only touch.
spec fn SpanRow.meets(self, other: SpanRow, k: Lane) -> Bool {
  @is_used(k) and other.is_used(k) and @near[k] <= other.far[k] and other.near[k] <= @far[k]
}

pub spec fn covers(rows: [SpanRow], k: Lane, depth: Int) -> Bool {
  any i in 0..rows.size { rows[i].has(k, depth) }
}

spec fn are_valid(rows: [SpanRow]) -> Bool {
  every i in 0..rows.size { rows[i].is_valid() }
}

spec fn are_apart(rows: [SpanRow]) -> Bool {
  every i in 0..rows.size {
    every j in 0..rows.size {
      every k in 0..lanes { i == j or not rows[i].meets(rows[j], k) }
    }
  }
}

spec fn is_clear_of(rows: [SpanRow], span: SpanRow) -> Bool {
  every i in 0..rows.size {
    every k in 0..lanes { not rows[i].meets(span, k) }
  }
}

// A lane's spans are in no order, but have air between them. So each end of a span is a real face
// of the part, and never a seam between two of its shapes.
pub type Spans { pub readonly items: List<SpanRow> = [] }
  claim are_valid(@items), are_apart(@items)

pub fn Spans.new() -> Spans { Spans {} }

pub inline fn Spans.clear(edit self) {
  claim @items.is_empty()

  @items.clear()
}

pub inline fn Spans.add(edit self, span: SpanRow) {
  proved require span.is_valid()
  claim every k in 0..lanes {
    every depth: Int {
      covers(@items, k, depth) == (covers(old @items, k, depth) or span.has(k, depth))
    }
  }

  // A span keeps its face, and the new face only shows where there was no metal.
  claim every item in @items {
    every k in 0..lanes {
      if item.is_used(k) {
        (any before in old @items { item.begins_like(before, k) })
          or (item.begins_like(span, k) and not covers(old @items, k, span.near[k]))
      }
    }
  }

  joined = gather(edit @items, span)
  store(edit @items, joined)
}

// Takes out each span that meets the new one, and returns them all as one.
inline fn gather(edit items: [SpanRow], span: SpanRow) -> SpanRow {
  proved require are_valid(items), are_apart(items), span.is_valid()
  claim are_valid(items), are_apart(items), result.is_valid(), is_clear_of(items, result)
  claim every k in 0..lanes {
    every depth: Int {
      (covers(items, k, depth) or result.has(k, depth))
        == (covers(old items, k, depth) or span.has(k, depth))
    }
  }

  claim every i in 0..items.size {
    every k in 0..lanes { items[i].is_blank(k) or items[i].is_like((old items)[i], k) }
  }

  claim every k in 0..lanes {
    (any before in old items { result.begins_like(before, k) })
      or (result.begins_like(span, k) and not covers(old items, k, span.near[k]))
  }

  var joined = span
  for at, edit item in items {
    invariant joined.is_valid()

    // One pass is enough, since the new span can't grow to meet one that it has passed.
    invariant every i in 0..at {
      every k in 0..lanes { not items[i].meets(joined, k) }
    }

    joined.absorb(edit item)
  }

  joined
}

// Takes in the other span, in each lane where the two meet.
inline fn SpanRow.absorb(edit self, edit item: SpanRow) {
  proved require @is_valid(), item.is_valid()
  claim every k in 0..lanes {
    if (old item).far[k] >= (old self).near[k] and (old item).near[k] <= (old self).far[k] {
      item.is_blank(k)
        and @far[k] == max((old self).far[k], (old item).far[k])
        and if (old item).near[k] <= (old self).near[k] {
          @begins_like(old item, k)
        } else {
          @begins_like(old self, k)
        }
    } else {
      @is_like(old self, k) and item.is_like(old item, k)
    }
  }

  var near = @near, far = @far, face = @face, item_near = item.near, item_far = item.far
  item_face = item.face
  for k in 0..lanes {
    meets = (item_far[k] >= near[k]) & (item_near[k] <= far[k])
    is_front = meets & (item_near[k] <= near[k])
    face[k] = if is_front { item_face[k] } else { face[k] }
    near[k] = if is_front { item_near[k] } else { near[k] }
    far[k] = if meets { max(far[k], item_far[k]) } else { far[k] }
    item_near[k] = if meets { horizon } else { item_near[k] }
    item_far[k] = if meets { -horizon } else { item_far[k] }
  }

  (item.near, item.far) = (item_near, item_far)
  self = SpanRow { near, far, face }
}

// Here `hole.face` is the surface at the hole's far end, since that's the wall which it exposes.
pub inline fn Spans.subtract(edit self, hole: SpanRow) {
  proved require hole.is_valid()
  claim every k in 0..lanes {
    every depth: Int {
      covers(@items, k, depth) == (covers(old @items, k, depth) and not hole.has(k, depth))
    }
  }

  // A span keeps its face, unless the hole took the metal from just in front of it.
  claim every item in @items {
    every k in 0..lanes {
      if item.is_used(k) {
        (any before in old @items { item.begins_like(before, k) })
          or (item.is_exposed_by(hole, k) and covers(old @items, k, hole.far[k] - 1))
      }
    }
  }

  back = drill_all(edit @items, hole)
  store(edit @items, back)
}

spec fn SpanRow.is_exposed_by(self, hole: SpanRow, k: Lane) -> Bool {
  hole.is_used(k) and @near[k] == hole.far[k] and @face[k] == hole.face[k]
}

spec fn SpanRow.is_split_by(self, hole: SpanRow, k: Lane) -> Bool {
  @near[k] < hole.near[k] < hole.far[k] < @far[k]
}

// Whether this is the first piece that a hole leaves of `whole`.
spec fn SpanRow.is_left_of(self, whole: SpanRow, hole: SpanRow, k: Lane) -> Bool {
  if whole.far[k] <= hole.near[k] or hole.far[k] <= whole.near[k] {
    @is_like(whole, k)
  } else if whole.near[k] < hole.near[k] {
    @begins_like(whole, k) and @far[k] == hole.near[k]
  } else if whole.far[k] > hole.far[k] {
    @is_exposed_by(hole, k) and @far[k] == whole.far[k]
  } else {
    @is_blank(k)
  }
}

// A hole can split at most one span of a lane in two. This returns the back half.
inline fn drill_all(edit items: [SpanRow], hole: SpanRow) -> SpanRow {
  proved require are_valid(items), are_apart(items), hole.is_valid()
  claim are_valid(items), are_apart(items), result.is_valid(), is_clear_of(items, result)
  claim every k in 0..lanes {
    every depth: Int {
      (covers(items, k, depth) or result.has(k, depth))
        == (covers(old items, k, depth) and not hole.has(k, depth))
    }
  }

  claim every i in 0..items.size {
    every k in 0..lanes { items[i].is_left_of((old items)[i], hole, k) }
  }

  claim every k in 0..lanes {
    result.is_blank(k) or (result.is_exposed_by(hole, k) and covers(old items, k, hole.far[k] - 1))
  }

  var split_far = empty.far
  for at, edit item in items {
    invariant every i in 0..at {
      every k in 0..lanes { items[i].is_left_of((old items)[i], hole, k) }
    }

    invariant every i in 0..at {
      every k in 0..lanes {
        if (old items)[i].is_split_by(hole, k) { split_far[k] == (old items)[i].far[k] }
      }
    }

    invariant every k in 0..lanes {
      split_far[k] == -horizon or any i in 0..at { (old items)[i].is_split_by(hole, k) }
    }

    item.drill(hole, edit split_far)
  }

  behind(hole, split_far)
}

inline fn SpanRow.drill(edit self, hole: SpanRow, edit split_far: Depths) {
  proved require @is_valid(), hole.is_valid()
  claim every k in 0..lanes { @is_left_of(old self, hole, k) }
  claim every k in 0..lanes {
    split_far[k] == if (old self).is_split_by(hole, k) { (old @far)[k] } else { (old split_far)[k] }
  }

  var near = @near, far = @far, face = @face
  for k in 0..lanes {
    is_hit = (far[k] > hole.near[k]) & (near[k] < hole.far[k])
    (has_front, has_back) = (near[k] < hole.near[k], far[k] > hole.far[k])
    split_far[k] = if is_hit & has_front & has_back { far[k] } else { split_far[k] }
    back_near = if has_back { hole.far[k] } else { horizon }
    back_far = if has_back { far[k] } else { -horizon }
    kept_far = if has_front { hole.near[k] } else { back_far }
    far[k] = if is_hit { kept_far } else { far[k] }
    near[k] = if is_hit & (not has_front) { back_near } else { near[k] }
    face[k] = if is_hit & (not has_front) { hole.face[k] } else { face[k] }
  }

  self = SpanRow { near, far, face }
}

// The span from a hole's end to `far`, in each lane where that isn't the near horizon.
inline fn behind(hole: SpanRow, far: Depths) -> SpanRow {
  claim result.far == far, result.face == hole.face
  claim every k in 0..lanes {
    result.near[k] == if far[k] > -horizon { hole.far[k] } else { horizon }
  }

  var near = empty.near
  for k in 0..lanes {
    near[k] = if far[k] > -horizon { hole.far[k] } else { horizon }
  }

  SpanRow { near, far, face: hole.face }
}

// Puts each lane's span in the first place that's free in that lane.
inline fn store(edit items: List<SpanRow>, span: SpanRow) {
  proved require are_valid(items), are_apart(items), span.is_valid(), is_clear_of(items, span)
  claim are_valid(items), are_apart(items)
  claim every k in 0..lanes {
    every depth: Int {
      covers(items, k, depth) == (covers(old items, k, depth) or span.has(k, depth))
    }
  }

  claim every i in 0..items.size {
    every k in 0..lanes {
      items[i].is_blank(k)
        or items[i].is_like(span, k)
        or (i < old items.size and items[i].is_like((old items)[i], k))
    }
  }

  var rest = span
  for at, edit item in items {
    invariant every i in 0..at {
      every k in 0..lanes {
        items[i].is_like((old items)[i], k)
          or ((old items)[i].is_blank(k)
            and (items[i].is_blank(k) or (items[i].is_like(span, k) and rest.is_blank(k))))
      }
    }

    invariant every k in 0..lanes {
      rest.is_like(span, k) or (rest.is_blank(k) and any i in 0..at { items[i].is_like(span, k) })
    }

    if rest.is_empty() { return }
    item.fill_from(edit rest)
  }

  if not rest.is_empty() { items.push(rest) }
}

// Moves spans out of `rest`, into the lanes that are free here.
inline fn SpanRow.fill_from(edit self, edit rest: SpanRow) {
  claim every k in 0..lanes {
    if (old self).is_used(k) {
      @is_like(old self, k) and rest.is_like(old rest, k)
    } else {
      @is_like(old rest, k) and rest.is_blank(k)
    }
  }

  var near = @near, far = @far, face = @face, rest_near = rest.near, rest_far = rest.far
  for k in 0..lanes {
    is_free = near[k] >= far[k]
    face[k] = if is_free { rest.face[k] } else { face[k] }
    near[k] = if is_free { rest_near[k] } else { near[k] }
    far[k] = if is_free { rest_far[k] } else { far[k] }
    rest_near[k] = if is_free { horizon } else { rest_near[k] }
    rest_far[k] = if is_free { -horizon } else { rest_far[k] }
  }

  (rest.near, rest.far) = (rest_near, rest_far)
  self = SpanRow { near, far, face }
}
