import random
import ./reference/sight as reference
import ./samples

test "each lane sees what the reference sees, and has the same clashes" (seed: u64) {
  var rng = random.new(seed), seen = nothing, layers = List<Layer>(), all = List<Clashes>()
  cut = samples.span_row(edit rng, 99)
  rows =
    List.filled_by(rng.below([6, 60][rng.below(2)]), part => samples.span_row(edit rng, u32(part)))
  for part, row in rows {
    seen.insert(u32(part), row, cut)
    layers.push(Layer { part: u32(part), near: row.near, far: row.far })
  }

  seen.cut_open(cut)
  arrange(edit layers)
  var latest = List<Clashes>()
  for at in 0..layers.size {
    find_clashes(layers, at, edit latest)
    all.extend(latest)
  }

  for k in 0..lanes {
    var sight = reference.Sight(), expected = List<reference.Clash>()
    for part, row in rows {
      span = samples.in_lane(row, k)
      if span.near < span.far { sight.insert(reference.Layer { part: u32(part), span }) }
    }

    if sight.first_seen(samples.in_lane(cut, k)) is some(first) {
      expect (part_of(seen.owner[k]), is_cut(seen.owner[k])) == (first.part, first.is_cut)
      expect (seen.depth[k], seen.face[k]) == (first.depth, first.face)
    } else {
      expect (seen.owner[k], seen.face[k]) == (nobody, 0)
    }

    sight.find_clashes(edit expected)
    found = all.filter(it => (it.lines >> k) & 1 == 1)
    expect found.map(it => (it.first, it.second, it.near[k], it.far[k])).sorted()
      == expected.map(it => (it.first, it.second, it.near, it.far)).sorted()
  }
}
