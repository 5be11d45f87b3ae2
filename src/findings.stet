// What became of each water, and the report's words for it.
import ./flood { WaterNumber }
import ./lattice
import ./points
import ./scene { Point, Vector }

pub data Finding { name: Text, outcome: Outcome }

// A leak has the corners of one way out, from the water's source.
pub type Outcome = leaks(List<Vector>) | held(Held)

// `space` is the first water that filled the same space, which may be this one. A leak that's
// narrower than `ball`, in micrometres, may have been missed.
pub data Held { space: WaterNumber, millilitres: F64, missed: List<Point>, ball: Int }

spec fn are_mixed(a: Finding, b: Finding) -> Bool {
  a.outcome is :held(ours) and b.outcome is :held(theirs) and ours.space == theirs.space
}

// Nothing leaks, misses a point or mixes.
pub spec fn is_faultless(all: [Finding]) -> Bool {
  every j in 0..all.size {
    all[j].outcome is :held(held)
      and held.missed.is_empty()
      and every i in 0..j { not are_mixed(all[i], all[j]) }
  }
}

pub fn has_fault(all: [Finding]) -> Bool {
  claim result == not is_faultless(all)

  for at, finding in all {
    :held(held) = finding.outcome else return true
    if not held.missed.is_empty() or all[..at].any(earlier => earlier.fills(held.space)) {
      return true
    }
  }

  false
}

fn Finding.fills(self, space: WaterNumber) -> Bool {
  @outcome is :held(held) and held.space == space
}

pub fn report(all: [Finding]) -> Text {
  claim if all.is_empty() { result == "" }

  var text = ""
  for at, finding in all {
    for remark in remarks(finding.outcome, all[..at]) {
      text.add("water {finding.name}: {remark}\n")
    }
  }

  text
}

fn remarks(outcome: Outcome, earlier: [Finding]) -> List<Text> {
  :held(held) = outcome else return ["leaks"]
  var all: List<Text> = [
    "holds {held.millilitres.to_fixed(1)} ml, no leak found{caveat(held.ball)}",
  ]
  for point in held.missed { all.push("doesn't reach {points.text(point)}") }
  for other in earlier {
    if other.fills(held.space) { all.push("mixes with {other.name}") }
  }

  all
}

fn caveat(ball: Int) -> Text {
  if ball <= lattice.finest_ball { return "" }
  tenths = ball.ceil_div(100)
  " down to {tenths / 10}.{tenths % 10} mm"
}
