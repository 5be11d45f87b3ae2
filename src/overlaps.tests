fn clash(near: i32, far: i32) -> Clash { Clash { first: 0, second: 1, near, far } }

test "a pixel counts once, and the longest clash is kept, or the first of equals" {
  var upper = Overlaps(), lower = Overlaps()
  upper.add_pixel(Place { row: 1, column: 0 }, [clash(0, 2), clash(5, 9)])
  upper.add_pixel(Place { row: 0, column: 16 }, [clash(1, 5)])
  lower.add_pixel(Place { row: 16, column: 0 }, [clash(0, 4)])
  lower.merge(upper)
  finding = lower.by_pair[(0, 1)]
  expect finding.pixel_count == 3
  expect finding.longest == Sample { place: Place { row: 0, column: 16 }, clash: clash(1, 5) }
}
