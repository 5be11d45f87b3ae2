import random
import ./filling
import ./cases
import ./cuboids
import ./plain
import ./samples
import ./scene { Scene, Water, triple, vector }
import ./scene_file

fn expect_a_way_out(built: Scene, way: [Vector]) {
  expect (way[0] - vector(built.waters[0].source)).length() < 1.0
  for at in 1..way.size { expect plain.is_open(built, way[at - 1], way[at]) }
  end = way[way.size - 1]
  expect not Barriers(built.parts, built.stoppers).bounds.holds(cuboids.between(end, end))
}

test "a way out runs from the source, through open space, to the outside" (seed: u64) {
  set_time_limit(120s)
  var rng = random.new(seed)
  var built = if rng.chance(0.5) { samples.crowd(edit rng) } else { samples.assembly(edit rng) }
  built.stoppers = List.filled_by(rng.below(3), _ => samples.shape(edit rng))
  source = triple(_ => rng.between(-3000, 3000))
  built.waters = [Water { name: "w", source, targets: [], line_number: 1 }]
  filled = filling.run(built.parts, built.stoppers, built.waters) catch _ { return }
  if filled.findings[0].outcome is :leaks(way) { expect_a_way_out(built, way) }
}

test "the valve's water leaves by the gauge tapping, in a few legs" {
  built = scene_file.parse(cases.tapping())
  filled = filling.run(built.parts, built.stoppers, built.waters)
  :leaks(way) = filled.findings[0].outcome else panic("it leaks")
  expect_a_way_out(built, way)
  expect way.size < 12
  jet = (way[way.size - 1] - way[way.size - 2]).normalize_or_zero()
  expect jet.dot(vector([4, 0, 3])) > 4.5
}
