import random
import ./samples
import ./scene_file

fn pitch_of(lines: Str) -> Int { ruler_of(lines).fine }

fn ruler_of(lines: Str) -> Ruler {
  built = scene_file.parse("part a brass\n{lines}")
  Lattice(built.parts, Barriers(built.parts, built.stoppers)).rulers[0]
}

test "nodes are only spread out if the metal that's left is over 400 mm across" {
  expect pitch_of("add block 0,0,0 400,400,400") == 140
  expect 1390 < pitch_of("add block 0,0,0 1,1,4000") <= 1400
  expect pitch_of("add block 0,0,0 9,9,9\nstopper sphere 0,0,0 diameter 10000") == 140
  expect pitch_of("add block 0,0,0 9,9,9\nsubtract sphere 0,0,0 diameter 10000") == 140
  trimmed = """
    add block 0,0,0 4000,10,10
    subtract block 20,0,0 4000,5,10
    subtract block 20,5,0 4000,10,10
    """
  expect pitch_of(trimmed) == 140
  expect ruler_of("{trimmed}\nstopper block 0,0,0 1,400,1").coarse == 140
}

test "a ball in or near the assembly holds the node that's nearest its center" (seed: u64) {
  var rng = random.new(seed)
  parts = samples.far_flung(edit rng).parts
  metal = metal_bounds(parts) else return
  lattice = Lattice(parts, Barriers(parts, [:sphere([0, 0, 0], 10_000_000)]))
  radius = 125.0 * max(metal.size() / 400_000.0, 1.0)
  for _ in 0..200 {
    center = samples.point_in(metal.grown(199_000.0), edit rng)
    expect (lattice.position(lattice.nearest(center)) - center).length() < radius
  }
}
