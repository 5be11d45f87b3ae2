// Measures a water that doesn't leak.
//
// Counting its nodes would be up to 6% out for a 5 mm cube. So each cell is grown out to the nodes
// around it, and points in those boxes are tried against the real walls. They're the same in every
// run.
import parallel
import random
import vectors { vec3 }
import ./cuboids { Cuboid }
import ./flood { Floods, Visit, WaterNumber }
import ./scene { Vector, triple }
import ./survey { CellNumber, Survey }

// This leaves a standard error of about 0.1% for a 5 mm cube, and less for anything larger.
const most_samples = 1 << 17

// In cubic micrometres. A tiny pocket needs fewer samples.
const least_per_sample = 1e6

const cubic_micrometres_per_ml = 1e12

pub fn millilitres(floods: Floods, water: WaterNumber, trail: [Visit]) -> F64 {
  var running_totals = List<F64>(), total = 0.0
  for visit in trail {
    total += grown(floods.survey, visit.cell).volume()
    running_totals.push(total)
  }

  count = (total / least_per_sample).to_int_clamped(1, most_samples)
  shares = parallel.filled_by(count, number => {
    var rng = random.new(u64(number))
    reached = (F64(number) + rng.float()) / F64(count) * total
    cell = trail[running_totals.partition_point(sum => sum < reached)].cell
    point = grown(floods.survey, cell).point_at(vec3(rng.float(), rng.float(), rng.float()))
    if floods.water_at(point) == water { 1.0 / F64(boxes_at(floods, cell, point)) } else { 0.0 }
  })

  total * shares.sum() / F64(count) / cubic_micrometres_per_ml
}

fn grown(survey: Survey, number: CellNumber) -> Cuboid {
  cell = survey.cells[number]
  Cuboid {
    low: survey.lattice.position(triple(axis => cell.low()[axis] - 1)),
    high: survey.lattice.position(triple(axis => cell.high()[axis] + 1)),
  }
}

// How many of a water's grown cells hold a point that's in one of them.
fn boxes_at(floods: Floods, own: CellNumber, point: Vector) -> Int {
  [x, y, z] = floods.survey.lattice.below(point)
  var holders: List<CellNumber> = [own]
  for (across, along) in [(x, y), (x + 1, y), (x, y + 1), (x + 1, y + 1)] {
    floods.survey.each_cell_at(across, along, z, z + 1, cell => {
      if floods.water_in(cell) == floods.water_in(own) { holders.push_unique(cell) }
    })
  }

  holders.size
}
