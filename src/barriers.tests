import random { Rng }
import vectors { vec3 }
import ./plain
import ./samples
import ./scene { Vector }
import ./scene_file

test "a leg is blocked just where the slow model finds metal" (seed: u64) {
  var rng = random.new(seed)
  built = if rng.chance(0.5) { samples.far_flung(edit rng) } else { samples.assembly(edit rng) }
  barriers = Barriers(built.parts, [])
  for _ in 0..20 {
    leg = Leg {
      start: samples.point_in(barriers.bounds, edit rng),
      end: samples.point_in(barriers.bounds, edit rng),
    }

    (found, step) = (barriers.blockages(barriers.all, leg), leg.end - leg.start)
    var has_metal = false
    for piece in plain.pieces(built, leg.start, step.normalize_or_zero()) {
      (near, far) = (max(piece.near / step.length(), 0.0), min(piece.far / step.length(), 1.0))
      if near >= far { continue }
      middle = (near + far) / 2.0 * F64(whole_leg)
      expect found.any(it => F64(it.near) < middle < F64(it.far)) == not piece.parts.is_empty()
      has_metal = has_metal or not piece.parts.is_empty()
    }

    expect barriers.is_clear(barriers.all, leg) == not has_metal
  }
}

// The leg runs through the origin, between two holes in a block.
fn can_pass(first: Str, second: Str, reach: Vector) -> Bool {
  text = "part a brass\nadd block -9,-9,-9 9,9,9\nsubtract {first}\nsubtract {second}"
  barriers = Barriers(scene_file.parse(text).parts, [])
  barriers.is_clear(barriers.all, Leg { start: reach.scale(-0.7), end: reach })
}

test "holes that meet end to end are open, and the thinnest wall between them isn't" {
  reach = vec3(110.0, 230.0, 290.0)
  lower = "cylinder -1,-2,-3 0,0,0 diameter 3"
  expect can_pass(lower, "cylinder 0.002,-0.001,0 2.002,3.999,6 diameter 2", reach)
  expect not can_pass(lower, "cylinder 0.001,0,0 2.001,4,6 diameter 2", reach)
  expect can_pass("block -1,-1,-1 1,1,0", "cylinder 0,0,5 0,0,0 diameter 2", reach)

  // These ends are a ten millionth of a micrometre apart.
  expect not can_pass(
    "cylinder -0.001,0,-9999 0,0,0 diameter 3",
    "cylinder 0.001,0,0 0.002,0,9999 diameter 3",
    reach,
  )
}

test "holes that only graze each other are shut, even through the place where they do" {
  reach = vec3(300.0, 400.0, 0.0)
  expect not can_pass("sphere -3,-4,0 diameter 10", "sphere 3,4,0 diameter 10", reach)
  expect not can_pass("sphere -3,-4,0 diameter 10", "cylinder 3,4,-1 3,4,1 diameter 10", reach)
  expect can_pass("sphere -3,-4,0 diameter 10", "sphere 3,4,0 diameter 10.001", reach)
}
