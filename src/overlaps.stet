// Collects the pixels' clashes into one finding for each pair of parts, and words the report.
import ./camera { Camera, ticks_per_micrometre }
import ./scene { Part, micrometres_per_mm }
import ./sight { Clash, PartIndex }

pub type Pair = (PartIndex, PartIndex)

pub data Place { row: Int, column: Int }

// A clash, and the pixel that it's behind.
pub data Sample { place: Place, clash: Clash }

// Two parts may clash several times behind one pixel. `latest` is there to count it only once.
pub data Finding { pixel_count: Int, latest: Place, longest: Sample }

pub type Overlaps { pub readonly by_pair: Map<Pair, Finding> = Map() }

pub fn Overlaps.new() -> Overlaps { Overlaps {} }

// Takes all the clashes behind one pixel.
pub fn Overlaps.add_pixel(edit self, place: Place, clashes: [Clash]) {
  // No pair is lost, and none is made up.
  claim every pair: Pair {
    @by_pair.has(pair)
      == ((old @by_pair).has(pair) or any clash in clashes { pair == (clash.first, clash.second) })
  }

  for clash in clashes {
    sample = Sample { place, clash }
    first_time = Finding { pixel_count: 1, latest: place, longest: sample }
    edit finding = @by_pair.get_or_insert((clash.first, clash.second), first_time)
    if finding.latest != place { finding.pixel_count += 1 }
    finding.latest = place
    finding.longest = longer(finding.longest, sample)
  }
}

// `other` is from different pixels.
pub fn Overlaps.merge(edit self, other: Overlaps) {
  claim every pair: Pair {
    @by_pair.has(pair) == ((old @by_pair).has(pair) or other.by_pair.has(pair))
  }

  for pair, more in other.by_pair {
    edit finding = @by_pair.get_or_insert(pair, Finding { ..more, pixel_count: 0 })
    finding.pixel_count += more.pixel_count
    finding.longest = longer(finding.longest, more.longest)
  }
}

fn Sample.ticks(self) -> Int { Int(@clash.far) - Int(@clash.near) }

// A tie goes to the first in reading order, so that the report doesn't depend on the tiles.
fn longer(a: Sample, b: Sample) -> Sample {
  if (-b.ticks(), b.place.row, b.place.column) < (-a.ticks(), a.place.row, a.place.column) {
    b
  } else {
    a
  }
}

// Has a line for each pair, in the order of the scene's parts.
pub fn Overlaps.report(self, parts: [Part], camera: Camera) -> Text {
  if @by_pair.is_empty() { return "no overlaps on any line of sight\n" }
  var text = ""
  for (first, second) in @by_pair.keys().sorted() {
    Finding { pixel_count, longest, .. } = @by_pair[(first, second)]
    Place { row, column } = longest.place
    length = millimetres(F64(longest.ticks()) / ticks_per_micrometre, 4)
    middle = camera.point_at(column, row, F64(longest.clash.near) + F64(longest.ticks()) / 2.0)
    point = [middle.x, middle.y, middle.z].map(each => millimetres(each, 3)).join(",")
    text.add("overlap: {parts[first].name} and {parts[second].name}, ")
    text.add("behind {pixel_count.with_noun("pixel", "pixels")}; ")
    text.add("longest {length} mm, at pixel {column},{row}, around {point}\n")
  }

  text
}

fn millimetres(micrometres: F64, places: Int) -> Text {
  // Adding zero turns -0 into 0.
  ((micrometres / F64(micrometres_per_mm)).round_to(places) + 0.0).to_fixed(places)
}
