import random
import ./plain
import ./samples

test "a part's box holds all of its added shapes" (seed: u64) {
  var rng = random.new(seed)
  for part in samples.scene(edit rng).parts {
    box = around_part(part)
    for _ in 0..300 {
      p = [rng.below(16_000) - 8000, rng.below(16_000) - 8000, rng.below(16_000) - 8000]
      if part.steps.any(
        step => step.operation is :add and plain.shape_holds(step.shape, scene.vector(p))
      ) {
        expect every axis in 0..3 { box.low[axis] <= p[axis] <= box.high[axis] }
      }
    }
  }
}
