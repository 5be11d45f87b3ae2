// The bench test: fills the assembly with each water, and words what's found. It's never given the
// wedge or the camera.
import ./barriers { Barriers }
import ./lattice { Lattice }
import ./points
import ./scene { Part, Shape, Water }

pub fn run(parts: [Part], stoppers: [Shape], waters: [Water]) {
  if waters.is_empty() { return }
  barriers = Barriers(parts, stoppers)
  lattice = Lattice(parts, barriers)
  for water in waters { points.check(water, parts, barriers, lattice) }
}
