fn span(near: Depth, far: Depth, face: Face) -> Span { Span { near, far, face } }

test "shapes that meet become one span, with the nearest one's face" {
  var spans = Spans()
  spans.add(span(5, 8, 1))
  spans.add(span(0, 2, 2))
  expect spans.items == [span(0, 2, 2), span(5, 8, 1)]
  spans.add(span(2, 5, 3))
  expect spans.items == [span(0, 8, 2)]
}

test "a hole exposes its far wall, and one that only touches changes nothing" {
  var spans = Spans()
  spans.add(span(0, 9, 1))
  spans.subtract(span(-4, 0, 2))
  spans.subtract(span(9, 12, 2))
  expect spans.items == [span(0, 9, 1)]
  spans.subtract(span(3, 5, 3))
  expect spans.items == [span(0, 3, 1), span(5, 9, 3)]
}

type Start = i32 where 0 <= it < 16
type Length = i32 where 1 <= it <= 8
data Step { is_hole: Bool, near: Start, length: Length }

test "the spans agree with a flag for each depth" (steps: List<Step>) {
  var spans = Spans(), is_metal = [false; 25]
  for step in steps {
    shape = span(step.near, step.near + step.length, 0)
    if step.is_hole { spans.subtract(shape) } else { spans.add(shape) }
    for depth in Int(shape.near)..Int(shape.far) { is_metal[depth] = not step.is_hole }

    var runs = List<Span>()
    for depth in 0..25 {
      if not is_metal[depth] { continue }
      if depth == 0 or not is_metal[depth - 1] { runs.push(span(i32(depth), 0, 0)) }
      runs[runs.size - 1].far = i32(depth + 1)
    }

    expect spans.items == runs
  }
}
