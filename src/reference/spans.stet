// The depths that one part's metal occupies along one line of sight.

// A distance along a line of sight, in ticks. Greater depths are further from the viewer.
pub type Depth = i32

// Identifies a surface, so that it can be shaded once it turns out to be visible.
pub type Face = u32

// The depths from `near` up to but not including `far`. The viewer can only ever see its near end,
// which lies on `face`.
pub data Span { near: Depth, far: Depth, face: Face }

pub spec fn Span.has(self, depth: Int) -> Bool { @near <= depth < @far }

pub spec fn covers(spans: [Span], depth: Int) -> Bool {
  any span in spans { span.has(depth) }
}

// The spans are in order, with air between them. So each end of a span is a real face of the part,
// and never a seam between two of its shapes.
pub type Spans { pub readonly items: List<Span> = [] }
  claim every span in @items { span.near < span.far }
  claim every i in 0..@items.size {
    every j in i + 1..@items.size { @items[i].far < @items[j].near }
  }

pub fn Spans.new() -> Spans { Spans {} }

pub fn Spans.clear(edit self) {
  claim @items.is_empty()

  @items.clear()
}

pub fn Spans.add(edit self, span: Span) {
  require span.near < span.far
  claim every depth: Int {
    covers(@items, depth) == (covers(old @items, depth) or span.has(depth))
  }

  // The items in first..end meet the new span, and are merged with it.
  first = @items.find_where(item => item.far >= span.near) else {
    @items.push(span)
    return
  }

  var end = first
  while end < @items.size and @items[end].near <= span.far { end += 1 }
  if first == end {
    @items.insert(first, span)
    return
  }

  front = if @items[first].near <= span.near { @items[first] } else { span }
  @items[first] = Span { ..front, far: max(span.far, @items[end - 1].far) }
  @items.remove_range(first + 1, end)
}

// Here `hole.face` is the surface at the hole's far end, since that's the wall which it exposes.
pub fn Spans.subtract(edit self, hole: Span) {
  require hole.near < hole.far
  claim every depth: Int {
    covers(@items, depth) == (covers(old @items, depth) and not hole.has(depth))
  }

  // The items in first..end lose metal. Only the first and the last of them can keep any.
  first = @items.find_where(item => item.far > hole.near) else return
  var end = first
  while end < @items.size and @items[end].near < hole.far { end += 1 }
  if first == end { return }

  front = Span { ..@items[first], far: hole.near }
  back = Span { near: hole.far, far: @items[end - 1].far, face: hole.face }
  var kept = first
  if front.near < front.far {
    @items[kept] = front
    kept += 1
  }

  if back.near < back.far {
    if kept == end {
      @items.insert(kept, back)
      return
    }

    @items[kept] = back
    kept += 1
  }

  if kept < end { @items.remove_range(kept, end) }
}
