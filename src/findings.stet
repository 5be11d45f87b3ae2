// What became of each water, and the report's words for it.
import ./flood { WaterNumber }
import ./points
import ./scene { Point }

pub data Finding { name: Text, outcome: Outcome }

pub type Outcome = leaks | held(Held)

// `space` is the first water that filled the same space, which may be this one.
pub data Held { space: WaterNumber, millilitres: F64, missed: List<Point> }
