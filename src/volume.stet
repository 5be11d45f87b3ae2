// Measures a water that doesn't leak.
//
// It starts from the space that's nearest to its nodes, which can be 6% out for a 5 mm cube. That's
// corrected by trying points in and around its cells against the real walls. They're the same
// points in every run.
import parallel
import random
import vectors { vec3 }
import ./cuboids { Cuboid }
import ./flood { Floods, Visit, WaterNumber }
import ./scene { Vector, triple }
import ./survey { CellNumber, Survey }

// This leaves a standard error of under 0.1% for a 5 mm cube, and less for anything larger.
const most_samples = 1 << 17

// In cubic micrometres. A tiny pocket needs fewer samples.
const least_per_sample = 1e6

const cubic_micrometres_per_ml = 1e12

pub fn millilitres(floods: Floods, water: WaterNumber, trail: [Visit]) -> F64 {
  var running_totals = List<F64>(), total = 0.0, rough = 0.0
  for visit in trail {
    rough += grown(floods.survey, visit.cell, 0.5).volume()
    total += grown(floods.survey, visit.cell, 1.0).volume()
    running_totals.push(total)
  }

  count = (total / least_per_sample).to_int_clamped(1, most_samples)
  errors = parallel.filled_by(count, number => {
    var rng = random.new(u64(number))
    reached = (F64(number) + rng.float()) / F64(count) * total
    cell = trail[running_totals.partition_point(sum => sum < reached)].cell
    point = grown(floods.survey, cell, 1.0).point_at(vec3(rng.float(), rng.float(), rng.float()))
    error = Int(is_counted(floods, water, point)) - Int(floods.water_at(point) == water)
    if error == 0 { 0.0 } else { F64(error) / F64(boxes_at(floods, cell, point)) }
  })

  // The correction could overshoot for a film of water that has next to no volume.
  max(rough - total * errors.sum() / F64(count), 0.0) / cubic_micrometres_per_ml
}

// A cell's box, with a share of the way to the nodes around it.
fn grown(survey: Survey, number: CellNumber, share: F64) -> Cuboid {
  cell = survey.cells[number]
  inner = survey.lattice.leg(cell.low(), cell.high())
  outer = survey.lattice.leg(triple(k => cell.low()[k] - 1), triple(k => cell.high()[k] + 1))
  Cuboid { low: inner.start.mix(outer.start, share), high: inner.end.mix(outer.end, share) }
}

fn is_counted(floods: Floods, water: WaterNumber, point: Vector) -> Bool {
  floods.survey.cell_at(floods.survey.lattice.nearest(point)) is some(cell)
    and floods.water_in(cell) == water
}

// How many of a water's grown cells hold a point that's in one of them.
fn boxes_at(floods: Floods, own: CellNumber, point: Vector) -> Int {
  [x, y, z] = floods.survey.lattice.below(point)
  var holders: List<CellNumber> = [own]
  for (across, along) in [(x, y), (x + 1, y), (x, y + 1), (x + 1, y + 1)] {
    floods.survey.each_cell_at(across, along, z, z + 1, cell => {
      if floods.water_in(cell) == floods.water_in(own) { holders.push_unique(cell) }
    })
  }

  holders.size
}
