const own_face: Face = 1
const wedge_face: Face = 2

fn sight_of(parts: [(Depth, Depth)]) -> Sight {
  var sight = Sight()
  for index, (near, far) in parts {
    sight.insert(Layer { part: u32(index), span: Span { near, far, face: own_face } })
  }

  sight
}

fn seen_past(near: Depth, far: Depth, parts: [(Depth, Depth)]) -> Seen? {
  sight_of(parts).first_seen(Span { near, far, face: wedge_face })
}

fn clashes_of(parts: [(Depth, Depth)]) -> List<Clash> {
  var clashes = List<Clash>()
  sight_of(parts).find_clashes(edit clashes)
  clashes
}

test "a wedge that ends inside metal makes a cut face" {
  expect seen_past(0, 5, [(2, 9)]) == Seen { part: 0, depth: 5, face: wedge_face, is_cut: true }
}

test "a part's own face isn't a cut face, even where it lies on the wedge" {
  expect seen_past(0, 5, [(5, 9), (2, 5)])
    == Seen { part: 0, depth: 5, face: own_face, is_cut: false }
}

test "metal in front of the wedge hides it, and a line that misses the wedge loses nothing" {
  whole = Seen { part: 0, depth: 2, face: own_face, is_cut: false }
  expect seen_past(3, 5, [(2, 9)]) == whole
  expect seen_past(7, 1, [(2, 9)]) == whole
}

test "metal that's all inside the wedge isn't seen" { expect seen_past(0, 5, [(0, 5)]) is none }

test "parts that touch don't clash, and a long one clashes with each that it passes through" {
  expect clashes_of([(0, 3), (3, 6)]).is_empty()
  expect clashes_of([(1, 2), (4, 12), (0, 9)]) == [
    Clash { first: 0, second: 2, near: 1, far: 2 },
    Clash { first: 1, second: 2, near: 4, far: 9 },
  ]
}
