import random

test "a steady color survives any wobble of its normal, and many colors are steady" (
  seed: u64,
  material: Material,
) {
  var rng = random.new(seed), steady_count = 0
  for _ in 0..300 {
    normal = (glint + direction(edit rng).scale(2.0 * rng.float())).normalize_or_zero()
    if not is_steady(finish(material), normal, 0.0001) { continue }
    steady_count += 1
    moved = normal + direction(edit rng).scale(0.0001)
    expect packed(lit(finish(material), moved)) == packed(lit(finish(material), normal))
  }

  expect steady_count > 100
}

fn direction(edit rng: random.Rng) -> Vector {
  vec3(rng.float() - 0.5, rng.float() - 0.5, rng.float() - 0.5).normalize_or_zero()
}
