import random { Rng }
import vectors { vec3 }
import ./barriers { Barriers }
import ./cuboids
import ./lattice { Lattice }
import ./points
import ./samples { drilled }
import ./scene { Part, Point, Shape, Triple, triple }

fn floods_in(parts: [Part], stoppers: [Shape]) -> Floods {
  barriers = Barriers(parts, stoppers)
  Floods(Survey(barriers, Lattice(parts, barriers)))
}

fn Floods.pour(edit self, source: Vector) -> Spread {
  @spread(@open_node_for(source)?.cell else panic("the ball fits there"), 0)
}

// A pipe that's closed at both ends, and runs any way, anywhere that a scene allows.
data Pipe { middle: Point, axis: Triple }

fn any_pipe(edit rng: Rng) -> Pipe {
  most = [0, 1000, 9_900_000][rng.below(3)]
  var axis = [0, 0, 0]
  while axis == [0, 0, 0] {
    axis = triple(_ => if rng.chance(0.4) { 0 } else { rng.between(-2, 2) })
  }

  Pipe { middle: triple(_ => rng.between(-most, most)), axis }
}

fn Pipe.at(self, count: Int) -> Point { triple(k => @middle[k] + count * @axis[k]) }

fn Pipe.rod(self, start: Int, end: Int, diameter: Int) -> Shape {
  :cylinder(@at(start), @at(end), diameter)
}

fn Pipe.lets_through(self, bores: [Shape], parts: [Part], stoppers: [Shape]) -> Bool {
  var floods = floods_in(parts + [drilled(@rod(-2001, 2001, 2002), bores)], stoppers)
  expect floods.pour(points.position(@at(-1500))).exit is none
  floods.water_at(points.position(@at(1500))) is not none
}

test "a foil or an exact fit stops water, as metal or as a stopper" (seed: u64) {
  set_time_limit(120s)
  var rng = random.new(seed)
  pipe = any_pipe(edit rng)
  bore = pipe.rod(-2000, 2000, 2000)
  plug =
    [pipe.rod(0, 1, 2000), pipe.rod(-500, 500, 2000), Shape.sphere(pipe.middle, 2000)][rng.below(3)]
  expect not pipe.lets_through([bore], [drilled(plug, [])], [])
  expect not pipe.lets_through([bore], [], [plug])
}

test "water gets through holes of 0.25 mm that meet end to end" (seed: u64) {
  set_time_limit(120s)
  var rng = random.new(seed)
  pipe = any_pipe(edit rng)
  jet = drilled(pipe.rod(-500, 500, 2000), [pipe.rod(-500, 0, 250), pipe.rod(500, 0, 250)])
  expect pipe.lets_through([pipe.rod(-2000, 700, 2000), pipe.rod(700, 2000, 2000)], [jet], [])
}

// Six stoppers that enclose a cube around the origin.
fn tank(half: Int) -> List<Shape> {
  var walls = List<Shape>()
  for axis in 0..3 {
    for start in [-half - 1, half] {
      low = triple(k => if k == axis { start } else { -half })
      walls.push(:block(low, triple(k => if k == axis { start + 1 } else { half })))
    }
  }

  walls
}

// It's negative inside the shape, and never further from 0 than the real distance.
fn distance(shape: Shape, p: Vector) -> F64 {
  match shape {
    :block(low, high) => {
      beyond = (vector(low) - p).max(p - vector(high))
      max(max(beyond.x, beyond.y), beyond.z)
    }
    :sphere(center, diameter) => (p - vector(center)).length() - F64(diameter) / 2.0
    :cylinder(start, end, diameter) => {
      axis = (vector(end) - vector(start)).normalize_or_zero()
      beyond = max((vector(start) - p).dot(axis), (p - vector(end)).dot(axis))
      max(beyond, (p - vector(start)).cross(axis).length() - F64(diameter) / 2.0)
    }
  }
}

// A ball of this radius would fit.
fn room_at(parts: [Part], p: Vector) -> F64 {
  var least = 3000.0 - p.max_abs_component()
  for each in parts {
    var room = F64.infinity()
    for step in each.steps {
      away = distance(step.shape, p)
      room = if step.operation is :add { min(room, away) } else { max(room, -away) }
    }

    least = min(least, room)
  }

  least
}

test "in a tank of random parts, water is wherever a 0.25 mm ball wanders" (seed: u64) {
  set_time_limit(120s)
  var rng = random.new(seed)
  parts = (if rng.chance(0.3) { samples.crowd(edit rng) } else { samples.assembly(edit rng) }).parts
  var ball = samples.point_in(cuboids.around(:sphere([0, 0, 0], 6000)), edit rng)
  if room_at(parts, ball) < 125.0 { return }
  var floods = floods_in(parts, tank(3000))
  expect floods.pour(ball).exit is none
  for _ in 0..20 {
    heading = vec3(rng.normal(), rng.normal(), rng.normal()).normalize_or_zero()
    for _ in 0..20 {
      next = ball + heading.scale(room_at(parts, ball) - 125.0)
      if room_at(parts, next) > 135.0 { ball = next }
    }

    expect floods.water_at(ball) == 0
    expect floods.water_at(ball + heading.scale(125.0)) == 0
  }
}

test "water that's between two vast stoppers soon finds the way out" {
  stoppers: List<Shape> = [
    :sphere([0, 0, 5_001_000], 10_000_000),
    :sphere([0, 0, -5_001_000], 10_000_000),
  ]
  cup = drilled(:sphere([0, 0, 0], 1800), [:cylinder([-300, -300, 0], [1000, 1000, 0], 600)])
  var floods = floods_in([cup], stoppers)
  spread = floods.pour(points.position([0, 0, 0]))
  expect spread.exit is not none and spread.trail.size < 2 * cells_per_look
}
