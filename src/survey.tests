import random
import ./plain
import ./samples
import ./scene_file

test "two nodes are joined just if the slow model finds no metal between them" (seed: u64) {
  set_time_limit(120s)
  var rng = random.new(seed)
  built = if rng.chance(0.3) { samples.far_flung(edit rng) } else { samples.assembly(edit rng) }
  barriers = Barriers(built.parts, [])
  var survey = Survey(barriers, Lattice(built.parts, barriers))
  for _ in 0..30 {
    // Most of what can go wrong is at a surface.
    probe = Leg {
      start: samples.point_in(barriers.bounds, edit rng),
      end: samples.point_in(barriers.bounds, edit rng),
    }

    hit = rng.choice(barriers.blockages(barriers.all, probe)) else continue
    start = survey.lattice.below(probe.point_at(hit.near))
    survey.cover(start, start)
    for axis in scene.axes {
      end = triple(k => start[k] + axis[k])
      is_open = plain.is_open(built, survey.lattice.position(start), survey.lattice.position(end))
      (some(from), some(to)) = (survey.cell_at(start), survey.cell_at(end)) else {
        expect not is_open
        continue
      }

      if from == to or axis[2] == 1 {
        expect is_open == (from == to)
        continue
      }

      var is_neighbor = false
      survey.each_neighbor(survey.cells[from], next => { is_neighbor = is_neighbor or next == to })
      expect is_neighbor
      found = survey.step_between(survey.cells[from], survey.cells[to], rng.below(100))
      expect survey.are_joined(survey.cells[from], survey.cells[to]) == (found is not none)
      match found {
        some(step) => expect plain.is_open(built, step.start, step.end)
        none => expect not is_open
      }
    }
  }
}

test "levels that are taken to be open all over a plot have no metal" (seed: u64) {
  set_time_limit(120s)
  var rng = random.new(seed)
  built = if rng.chance(0.7) { samples.far_flung(edit rng) } else { samples.assembly(edit rng) }
  barriers = Barriers(built.parts, [])
  for _ in 0..10 {
    var survey = Survey(barriers, Lattice(built.parts, barriers))
    [left, front, _] = survey.lattice.below(samples.point_in(barriers.bounds, edit rng))
    survey.add_plot(left, front)
    wide = survey.cells.map(cell => Levels { bottom: cell.bottom, top: cell.top })
    for run in wide + survey.storeys.flat_map(storey => storey.open) {
      for z in [run.bottom, rng.between(run.bottom, run.top), run.top] {
        (x, y) = (rng.below(2), rng.below(2))
        diagonal = survey.lattice.leg(
          [left - 1 + 17 * x, front - 1 + 17 * y, z],
          [left + 16 - 17 * x, front + 16 - 17 * y, z],
        )
        expect plain.is_open(built, diagonal.start, diagonal.end)
      }
    }
  }
}

test "the gaps between level plates take few cells, whatever is curved above or below" (seed: u64) {
  var rng = random.new(seed), text = ""
  (x, y) = (rng.between(-20, 20), rng.between(-20, 20))
  surroundings: List<Text> = [
    "sphere {x},{y},0 diameter 300\nsubtract sphere {x},{y},0 diameter 299",
    "cylinder -99,{y},{x} 99,0,0 diameter 250\nsubtract cylinder -99,{y},{x} 99,0,0 diameter 246",
    "sphere {x},{y},90 diameter 160\nsubtract block -190,-190,-9 190,190,90",
    "cylinder -150,0,-50 150,0,250 diameter 30",
    "block -50,-50,-9 50,50,-8\nsubtract cylinder 0,0,-99 0,0,99 diameter 1",
    "block 0,0,80 50,50,81",
  ]
  for n in 0..=rng.below(4) {
    text.add("part p{n} steel\nadd {surroundings[rng.below(6)]}\n")
  }

  for z in 0..=50 {
    plates: List<Text> = ["block -40,-40,{z} 40,40,{z}.2", "cylinder 0,0,{z} 0,0,{z}.2 diameter 80"]
    text.add("{["add", "stopper"][rng.below(2)]} {plates[rng.below(2)]}\n")
  }

  built = scene_file.parse(text)
  barriers = Barriers(built.parts, built.stoppers)
  var survey = Survey(barriers, Lattice(built.parts, barriers))
  for z in 0..50 {
    node = survey.lattice.nearest(vector([0, 0, 1000 * z + 600]))
    survey.cover(node, node)
    expect survey.cell_at(node) is not none
  }

  // A column is beside up to four plots.
  expect survey.cells.size <= 4 * 60
}
