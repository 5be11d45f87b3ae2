import random
import ./plain
import ./samples

test "two nodes are joined just if the slow model finds no metal between them" (seed: u64) {
  set_time_limit(120s)
  var rng = random.new(seed)
  built = if rng.chance(0.3) { samples.far_flung(edit rng) } else { samples.assembly(edit rng) }
  barriers = Barriers(built.parts, [])
  var survey = Survey(barriers, Lattice(built.parts, barriers))
  for _ in 0..30 {
    // Most of what can go wrong is at a surface.
    probe = Leg {
      start: samples.point_in(barriers.bounds, edit rng),
      end: samples.point_in(barriers.bounds, edit rng),
    }

    hit = rng.choice(barriers.blockages(barriers.all, probe)) else continue
    start = survey.lattice.below(probe.point_at(hit.near))
    survey.cover(start, start)
    for axis in scene.axes {
      end = triple(k => start[k] + axis[k])
      is_open = plain.is_open(built, survey.lattice.position(start), survey.lattice.position(end))
      (some(from), some(to)) = (survey.cell_at(start), survey.cell_at(end)) else {
        expect not is_open
        continue
      }

      if from == to or axis[2] == 1 {
        expect is_open == (from == to)
        continue
      }

      var is_neighbor = false
      survey.each_neighbor(survey.cells[from], next => { is_neighbor = is_neighbor or next == to })
      expect is_neighbor
      match survey.step_between(survey.cells[from], survey.cells[to], rng.below(100)) {
        some(step) => expect plain.is_open(built, step.start, step.end)
        none => expect not is_open
      }
    }
  }
}
