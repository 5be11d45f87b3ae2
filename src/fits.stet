// Finds the pairs of shapes in which two parts might overlap, whatever the view.
//
// Two added shapes can't overlap if they're apart, or if all that they share is drilled out of one
// of them later. That clears the usual fits, so hidden metal is only traced around the rest. A pair
// that's suspected wrongly only costs time.
import ./scene { Extent, Part, Shape, Step, Triple, Vector, offset, vector }
import ./surfaces { lowest_terms }

// Added shapes of different parts, numbered through all the scene's steps. The first is the lower.
pub data Suspect { first: u32, second: u32 }

data Metal { number: u32, part: Int, step: Int, box: [Extent; 3] }

const axes: [Triple; 3] = [[1, 0, 0], [0, 1, 0], [0, 0, 1]]

// For each step of the scene, this is how much comparing is worth doing.
const boxes_per_step = 256
const holes_per_step = 64
const suspects_per_step = 4

// Returns none if the scene is so crowded that it's quicker to suspect everything.
pub fn suspects(parts: [Part]) -> List<Suspect>? {
  var metals = List<Metal>(), count = 0
  for index, part in parts {
    for step, Step { operation, shape } in part.steps {
      if operation is :subtract { continue }
      metals.push(Metal { number: u32(count + step), part: index, step, box: box_of(shape) })
    }

    count += part.steps.size
  }

  metals.sort_by(metal => metal.box[0].low)
  var found = List<Suspect>()
  var boxes_left = boxes_per_step * count
  var holes_left = holes_per_step * count
  for i, a in metals {
    for b in metals[i + 1..] {
      if b.box[0].low >= a.box[0].high { break }
      boxes_left -= 1
      if boxes_left < 0 or found.size > suspects_per_step * count { return none }
      if a.part == b.part or any k in 1..3 { is_empty(common(a.box[k], b.box[k])) } { continue }

      (ours, theirs) = (parts[a.part].steps[a.step..], parts[b.part].steps[b.step..])
      if not is_clear(ours, theirs, edit holes_left) {
        found.push(Suspect { first: min(a.number, b.number), second: max(a.number, b.number) })
      }
    }
  }

  found
}

// Each list has an added shape, and then the later steps of its part.
fn is_clear(ours: [Step], theirs: [Step], edit holes_left: Int) -> Bool {
  pair = Pair { a: ours[0].shape, b: theirs[0].shape }
  for shape in [pair.a, pair.b] {
    if shape is :cylinder(start, end, _) and is_empty(pair.reach(offset(start, end))) {
      return true
    }
  }

  var bores = List<Bore>()
  for steps in [ours[1..], theirs[1..]] {
    for step in steps {
      holes_left -= 1 + bores.size
      if holes_left < 0 { return false }
      if step.operation is :subtract and pair.is_drilled_out(step.shape, edit bores) { return true }
    }
  }

  false
}

// Stands for the space that two shapes share.
data Pair { a: Shape, b: Shape }

// A hole that's wide enough for a pair, though it may take several to be long enough.
data Bore { axis: Triple, extent: Extent }

// `bores` has the earlier holes that may help, in order of where they begin.
fn Pair.is_drilled_out(self, hole: Shape, edit bores: List<Bore>) -> Bool {
  match hole {
    :block(_, _) => axes.all(axis => {
      (inner, outer) = (@reach(axis), reach(hole, axis))
      outer.low <= inner.low and inner.high <= outer.high
    })
    :sphere(center, diameter) => @is_within(diameter, point => (point - vector(center)).length())
    :cylinder(start, end, diameter) => {
      along = vector(offset(start, end))
      if not @is_within(
        diameter,
        point => (point - vector(start)).cross(along).length() / along.length(),
      ) {
        return false
      }

      axis = lowest_terms(offset(start, end))
      extent = reach(hole, axis)
      bores.insert(bores.partition_point(bore => bore.extent.low < extent.low), Bore {
        axis,
        extent,
      })

      var left = @reach(axis)
      for bore in bores {
        if bore.axis == axis and bore.extent.low <= left.low {
          left.low = max(left.low, bore.extent.high)
        }
      }

      is_empty(left)
    }
  }
}

fn Pair.reach(self, direction: Triple) -> Extent {
  common(reach(@a, direction), reach(@b, direction))
}

fn Pair.is_within(self, diameter: Int, distance: fn(Vector) -> F64) -> Bool {
  is_within(@a, diameter, distance) or is_within(@b, diameter, distance)
}

// Whether all of a shape is within half a diameter of the point or the line that `distance` is
// from.
fn is_within(shape: Shape, diameter: Int, distance: fn(Vector) -> F64) -> Bool {
  match shape {
    :block(low, high) => every corner in 0..8 {
      2.0 * distance(corner_of(low, high, corner)) <= F64(diameter)
    }
    :cylinder(start, end, own) => own <= diameter
      and 2.0 * max(distance(vector(start)), distance(vector(end))) <= F64(diameter - own)
    :sphere(center, own) =>
      own <= diameter and 2.0 * distance(vector(center)) <= F64(diameter - own)
  }
}

fn corner_of(low: Triple, high: Triple, number: Int) -> Vector {
  var corner = low
  for axis in 0..3 {
    if (number >> axis) & 1 == 1 { corner[axis] = high[axis] }
  }

  vector(corner)
}

// The extent times the direction's length. It's exact for a face that's square to the direction.
fn reach(shape: Shape, direction: Triple) -> Extent {
  along = vector(direction)
  :sphere(center, diameter) = shape else return shape.extent(along)
  (middle, radius) = (vector(center).dot(along), F64(diameter) / 2.0 * along.length())
  Extent { low: middle - radius, high: middle + radius }
}

fn box_of(shape: Shape) -> [Extent; 3] {
  [reach(shape, axes[0]), reach(shape, axes[1]), reach(shape, axes[2])]
}

fn common(a: Extent, b: Extent) -> Extent {
  Extent { low: max(a.low, b.low), high: min(a.high, b.high) }
}

fn is_empty(extent: Extent) -> Bool { extent.low >= extent.high }
