fn clash(near: i32, far: i32, lines: u16 = 1) -> Clashes {
  Clashes { first: 0, second: 1, near: [near; lanes], far: [far; lanes], lines }
}

test "a pixel counts once, and the longest clash is kept, or the first of equals" {
  var upper = Overlaps(), lower = Overlaps()
  upper.add(Place { row: 1, column: 0 }, clash(0, 2))
  upper.add(Place { row: 1, column: 0 }, clash(5, 9))
  upper.add(Place { row: 0, column: 15 }, clash(7, 11, 0b110))
  upper.add(Place { row: 0, column: 15 }, clash(1, 5, 0b010))
  lower.add(Place { row: 16, column: 0 }, clash(0, 4))
  lower.merge(upper)
  tally = lower.by_pair[(0, 1)]
  expect tally.pixel_count == 4
  expect tally.longest == Sample { place: Place { row: 0, column: 16 }, near: 1, far: 5 }
}
