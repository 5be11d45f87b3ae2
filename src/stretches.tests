fn crossing(body: Size, is_hole: Bool, near: Int, far: Int) -> Crossing {
  stretch = Stretch { near: End { at: near, face: 0 }, far: End { at: far, face: 1 } }
  Crossing { body, is_hole, stretch }
}

test "a hole only takes from its own body, and a later shape can fill it" {
  found = solid([
    crossing(0, false, 0, 3),
    crossing(1, false, 2, 10),
    crossing(1, true, 1, 8),
    crossing(1, false, 5, 6),
  ])
  expect List.filled_by(12, at => at).filter(at => found.any(it => it.near.at <= at < it.far.at))
    == [0, 1, 2, 5, 8, 9]
}
