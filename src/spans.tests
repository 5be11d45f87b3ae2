import random
import ./reference/spans as reference
import ./samples

test "each lane has the spans of the reference's list" (seed: u64) {
  var rng = random.new(seed), spans = Spans(), lists = List.filled(lanes, reference.Spans())
  for face in 0..30 {
    (row, is_hole) = (samples.span_row(edit rng, Face(face)), rng.chance(0.5))
    if is_hole { spans.subtract(row) } else { spans.add(row) }
    for lane in 0..lanes {
      span = samples.in_lane(row, lane)
      if span.near < span.far {
        if is_hole { lists[lane].subtract(span) } else { lists[lane].add(span) }
      }

      found = spans.items.map(item => samples.in_lane(item, lane)).filter(it => it.near < it.far)
      expect found.sorted_by(each => each.near) == lists[lane].items
    }
  }
}
