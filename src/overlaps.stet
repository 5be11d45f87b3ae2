// Collects the pixels' clashes into one tally for each pair of parts, and words the report.
import masks
import ./camera { Camera, ticks_per_micrometre }
import ./numbers
import ./scene { Part }
import ./sight { Clashes, PartIndex }
import ./spans { Depth, lanes }

pub type PartPair = (PartIndex, PartIndex)

pub data Place { row: Int, column: Int }

// A stretch that two parts share, and the pixel that it's behind.
pub data Sample { place: Place, near: Depth, far: Depth }

// Two parts may clash several times behind one pixel. To count it only once, `counted` has the
// lines that were counted in the `latest` row.
pub data Tally { pixel_count: Int, latest: Place, counted: u16, longest: Sample }

pub type Overlaps { pub readonly by_pair: Map<PartPair, Tally> = Map() }

pub fn Overlaps.new() -> Overlaps { Overlaps {} }

// `start` is the pixel of the first lane. All of one row's clashes have to come together.
pub simd fn Overlaps.add(edit self, start: Place, clashes: Clashes) {
  require clashes.lines != 0

  // No pair is lost, and none is made up.
  claim every pair: PartPair {
    @by_pair.has(pair) == ((old @by_pair).has(pair) or pair == (clashes.first, clashes.second))
  }

  lane = longest_lane(clashes)
  place = Place { ..start, column: start.column + lane }
  sample = Sample { place, near: clashes.near[lane], far: clashes.far[lane] }
  first_time = Tally { pixel_count: 0, latest: start, counted: 0, longest: sample }
  edit tally = @by_pair.get_or_insert((clashes.first, clashes.second), first_time)
  counted = if tally.latest == start { tally.counted } else { 0 }
  tally.pixel_count += (clashes.lines & ~counted).count_ones()
  tally.counted = counted | clashes.lines
  tally.latest = start
  tally.longest = longer(tally.longest, sample)
}

inline fn longest_lane(clashes: Clashes) -> Int {
  var ticks = [Depth(0); lanes], most: Depth = 0
  for k in 0..lanes {
    length = clashes.far[k] - clashes.near[k]
    ticks[k] = if (u32(clashes.lines) >> k) & 1 == 1 { length } else { 0 }
  }

  for k in 0..lanes { most = max(most, ticks[k]) }
  masks.bitmask_x16(k => ticks[k] == most).trailing_zeros()
}

// `other` is from different pixels.
pub fn Overlaps.merge(edit self, other: Overlaps) {
  claim every pair: PartPair {
    @by_pair.has(pair) == ((old @by_pair).has(pair) or other.by_pair.has(pair))
  }

  for pair, more in other.by_pair {
    edit tally = @by_pair.get_or_insert(pair, Tally { ..more, pixel_count: 0 })
    tally.pixel_count += more.pixel_count
    tally.longest = longer(tally.longest, more.longest)
  }
}

fn Sample.ticks(self) -> Int { Int(@far) - Int(@near) }

// A tie goes to the first in reading order, and then the nearest, so that the report doesn't depend
// on the tiles.
fn Sample.rank(self) -> (Int, Int, Int, Depth) { (-@ticks(), @place.row, @place.column, @near) }

fn longer(a: Sample, b: Sample) -> Sample {
  if b.rank() < a.rank() { b } else { a }
}

const all_clear = "no overlaps on any line of sight\n"

// Has a line for each pair, in the order of the scene's parts.
pub fn Overlaps.report(self, parts: [Part], camera: Camera) -> Text {
  claim if @by_pair.is_empty() {
    result == all_clear
  } else {
    result == @lines(parts, camera).join("")
  }

  if @by_pair.is_empty() { all_clear } else { @lines(parts, camera).join("") }
}

spec fn is_line_for(line: [u8], pair: PartPair, parts: [Part]) -> Bool {
  parts.get(pair.0) is some(a)
    and parts.get(pair.1) is some(b)
    and "overlap: {a.name} and {b.name}, ".bytes.is_prefix_of(line)
    and line.last() == '\n'
}

fn Overlaps.lines(self, parts: [Part], camera: Camera) -> List<Text> {
  claim result.size == @by_pair.size
  claim every pair, _ in @by_pair {
    any line in result { is_line_for(line, pair, parts) }
  }

  @by_pair.keys().sorted().map(pair => @line(pair, parts, camera))
}

fn Overlaps.line(self, pair: PartPair, parts: [Part], camera: Camera) -> Text {
  claim is_line_for(result, pair, parts)

  "overlap: {parts[pair.0].name} and {parts[pair.1].name}, {@by_pair[pair].describe(camera)}\n"
}

fn Tally.describe(self, camera: Camera) -> Text {
  Place { row, column } = @longest.place
  length = numbers.in_mm(F64(@longest.ticks()) / ticks_per_micrometre, 4)
  middle = camera.point_at(column, row, F64(@longest.near) + F64(@longest.ticks()) / 2.0)
  point = numbers.point_in_mm(middle)
  pixels = @pixel_count.with_noun("pixel", "pixels")
  "behind {pixels}; longest {length} mm, at pixel {column},{row}, around {point}"
}
