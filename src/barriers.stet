// All that stops water, and whether a straight leg is clear of it. The wedge plays no part.
import ./cuboids { Cuboid }
import ./forms { FaceNumbers, Form, Leg, whole_leg }
import ./scene { Part, Shape, Vector }
import ./stretches { Crossing, Stretch }

// One shape of one body. The parts are the first bodies, and then each stopper is one.
pub data Barrier { body: Size, is_hole: Bool, shape: Shape, bounds: Cuboid, form: Form }

// Places in the list of barriers, in order. They have to include all that a leg may meet.
pub type Choice = [u32]

pub type Barriers {
  pub readonly list: List<Barrier>,
  pub readonly all: List<u32>,
  // It holds everything solid.
  pub readonly bounds: Cuboid,
}

pub fn Barriers.new(parts: [Part], stoppers: [Shape]) -> Barriers {
  var list = List<Barrier>(), faces = FaceNumbers(), bounds = cuboids.nothing
  for body, part in parts {
    for step in part.steps {
      list.push(Barrier(body, step.shape, step.operation is :subtract, edit faces))
    }
  }

  for number, shape in stoppers {
    list.push(Barrier(parts.size + number, shape, false, edit faces))
  }

  for barrier in list {
    if not barrier.is_hole { bounds = bounds.joined(barrier.bounds) }
  }

  Barriers { all: List.filled_by(list.size, at => u32(at)), list, bounds }
}

// Its bounds are too large by a micrometre, which is far more than any rounding.
fn Barrier.new(body: Size, shape: Shape, is_hole: Bool, edit faces: FaceNumbers) -> Barrier {
  form = Form(shape, is_hole, edit faces)
  Barrier { body, is_hole, shape, bounds: cuboids.around(shape).grown(1.0), form }
}

// Each body's own barriers.
pub fn Barriers.bodies(self) -> List<Choice> { @all.chunks_by(at => @list[at].body) }

inline fn Barriers.crossings(
  self,
  among: Choice,
  cross: fn(Barrier) -> Stretch?,
) -> List<Crossing> {
  var found = List<Crossing>()
  for at in among {
    barrier = @list[at]
    if cross(barrier) is some(stretch) {
      found.push(Crossing { body: barrier.body, is_hole: barrier.is_hole, stretch })
    }
  }

  found
}

// From `near` up to `far`, a leg is in something solid.
pub data Blockage { near: Int, far: Int }

pub spec fn Blockage.has(self, at: Int) -> Bool { @near <= at < @far }

// They're in no order, and may overlap.
pub fn Barriers.blockages(self, among: Choice, leg: Leg) -> List<Blockage> {
  around = cuboids.between(leg.start, leg.end)
  crossings = @crossings(among, barrier => {
    if barrier.bounds.meets(around) { barrier.form.cross(leg) } else { none }
  })

  blockages_of(crossings, _ => true)
}

// A film is left out if `is_seam` says that there's really nothing there.
fn blockages_of(crossings: [Crossing], is_seam: fn(Stretch) -> Bool) -> List<Blockage> {
  // Only what's solid blocks a leg.
  claim every found in result {
    0 <= found.near < found.far <= whole_leg
      and every at in found.near..found.far { stretches.is_solid(crossings, at) }
  }

  // All that's solid does, however thin, unless it's between a face and itself.
  claim every at in 0..whole_leg {
    not stretches.is_solid(crossings, at)
      or (any found in result { found.has(at) })
      or any film in stretches.solid(crossings) { film.has(at) and film.near.face == film.far.face }
  }

  solid = stretches.solid(crossings)
  var all = List<Blockage>()
  for count, stretch in solid {
    invariant every i in 0..count {
      every at in 0..whole_leg {
        solid[i].is_film() or not solid[i].has(at) or any found in all { found.has(at) }
      }
    }

    (near, far) = (max(stretch.near.at, 0), min(stretch.far.at, whole_leg))
    if near < far and not (stretch.is_film() and is_seam(stretch)) {
      all.push(Blockage { near, far })
    }
  }

  all
}

// All the legs that are `middle` moved by up to `reach` along each axis.
pub data Bundle { middle: Leg, reach: Vector }

pub type Blocking = any_leg | every_leg

// For `any_leg` it has at least all that blocks one of the legs, since solids are widened and holes
// are narrowed. For `every_leg` it's the other way round, so it has only what blocks them all.
pub fn Barriers.bundle_blockages(
  self,
  among: Choice,
  bundle: Bundle,
  blocking: Blocking,
) -> List<Blockage> {
  crossings = @crossings(among, barrier => {
    sign = if barrier.is_hole == (blocking is :every_leg) { 1.0 } else { -1.0 }
    barrier.form.widened(bundle.reach, sign).cross(bundle.middle)
  })

  // A film that was widened could hide real metal.
  blockages_of(crossings, film => bundle.middle.is_hairline(film))
}

pub fn Barriers.is_clear(self, among: Choice, leg: Leg) -> Bool {
  @blockages(among, leg).is_empty()
}

// A clear leg that ends well beyond everything solid. `direction` must have a length of 1.
pub fn Barriers.escape(self, start: Vector, direction: Vector) -> Leg? {
  length = @bounds.distance_out(start, direction) + @bounds.size() / 3.0
  leg = Leg { start, end: start + direction.scale(length) }
  if @is_clear(@all, leg) { leg } else { none }
}
