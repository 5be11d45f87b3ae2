// Fills the assembly with each water in turn. It's never given the wedge or the camera.
import ./barriers { Barriers }
import ./findings { Finding, Held }
import ./flood { Floods, WaterNumber }
import ./lattice { Lattice }
import ./points
import ./scene { Part, Shape, Water }
import ./survey { Survey }
import ./volume
import ./way_out

// There's a finding for each water. Without any, there are no floods.
pub data Filling { findings: List<Finding> = [], floods: Floods? = none }

pub fn run(parts: [Part], stoppers: [Shape], waters: [Water]) -> Filling {
  claim if succeeds {
    result.findings.size == waters.size
      and every i in 0..waters.size { result.findings[i].name == waters[i].name }
  }

  if waters.is_empty() { return Filling {} }
  barriers = Barriers(parts, stoppers)
  lattice = Lattice(parts, barriers)
  for water in waters { points.check(water, parts, barriers, lattice) }

  var floods = Floods(Survey(barriers, lattice)), found = List<Finding>()
  for water in waters {
    found.push(Finding { name: water.name, outcome: pour(water, found, edit floods) })
  }

  Filling { findings: found, floods }
}

fn pour(water: Water, earlier: [Finding], edit floods: Floods) -> findings.Outcome {
  own = WaterNumber(earlier.size)
  source = points.position(water.source)
  start = floods.open_node_for(source) else panic("a point that wasn't refused can see a node")
  space = floods.water_in(start.cell) else own
  millilitres = if earlier.get(space)?.outcome is some(:held(first)) {
    first.millilitres
  } else {
    spread = floods.spread(start.cell, own)
    if spread.exit is some(exit) {
      return :leaks(way_out.corners(floods.survey, source, start.node, spread.trail, exit))
    }

    volume.millilitres(floods, own, spread.trail)
  }

  missed = water.targets.filter(target => {
    not (floods.open_node_for(points.position(target)) is some(end)
      and floods.water_in(end.cell) == space)
  })

  :held(Held { space, millilitres, missed, ball: floods.survey.lattice.fine_ball })
}
