import math { pi }
import random
import ./cuboids
import ./samples { drilled }
import ./scene { Point, triple, vector }
import ./scene_file

fn outcomes(text: Str) -> List<findings.Outcome> {
  built = scene_file.parse(text)
  run(built.parts, built.stoppers, built.waters).findings.map(each => each.outcome)
}

fn expect_volume(outcome: findings.Outcome, cubic_mm: F64) {
  expect outcome is :held(held) and (1000.0 * held.millilitres / cubic_mm - 1.0).abs() < 0.006
}

test "a 5 mm bore or chamber is measured to well within 1%, however it lies" (seed: u64) {
  set_time_limit(120s)
  var rng = random.new(seed)
  center: Point = triple(_ => rng.below(1000))
  var half = triple(_ => [0, 0, rng.below(40), rng.below(3000)][rng.below(4)])
  half[rng.below(3)] += 2500
  reach = triple(k => max(half[k], 2500))
  holes: List<(Shape, F64)> = [
    (:sphere(center, 5000), pi / 6.0 * 125.0),
    (
      :cylinder(triple(k => center[k] - half[k]), triple(k => center[k] + half[k]), 5000),
      pi * 6.25 * vector(half).length() / 500.0,
    ),
    (
      :block(triple(k => center[k] - reach[k]), triple(k => center[k] + reach[k])),
      F64(reach[0] * reach[1] * reach[2]) * 8e-9,
    ),
  ]
  (hole, cubic_mm) = holes[rng.below(3)]
  ball = drilled(:sphere([0, 0, 0], 400_000), [hole])
  water = Water { name: "w", source: center, targets: [], line_number: 1 }
  expect_volume(run([ball], [], [water]).findings[0].outcome, cubic_mm)
}

test "two waters that a foil keeps apart each have their own volume" {
  found = outcomes("""
    part tank brass
      add block -1,-1,-1 31,21,11
      subtract block 0,0,0 10,20,10
      subtract block 10.001,0,0 30.001,20,10
    water a from 5,5,5
    water b from 15,5,5
    """)
  expect_volume(found[0], 2000.0)
  expect_volume(found[1], 4000.0)
}

test "a water that starts far outside the assembly leaks" {
  source = each("0,0,50", "0,0,-50", "50,0,0", "10000,-10000,10000")
  expect outcomes("part a brass\nadd sphere 0,0,0 diameter 9\nwater w from {source}") is [:leaks(_)]
}

test "a litre is measured to within 0.3 ml" {
  tank = "part a brass\nadd block -1,-1,-1 101,101,101\nsubtract block 0,0,0 100,100,100"
  expect outcomes("{tank}\nwater w from 5,5,5") is [:held(held)]
    and (held.millilitres - 1000.0).abs() < 0.3
}

// Whether water gets up a bore of 6 mm, and into a chamber of 14 mm.
fn gets_past(valve: Str) -> Bool {
  found = outcomes("""
    part body brass
      add block -9,-9,-9 9,9,13
      subtract cylinder 0,0,-8 0,0,0 diameter 6
      subtract cylinder 0,0,0 0,0,12 diameter 14
    water w from 0,0,-7 to 0,0,11
    part valve steel
    {valve}
    """)
  found is [:held(held)] and held.missed.is_empty()
}

test "a ball on a sharp rim is shut, until it's lifted" {
  expect not gets_past("add sphere 0,0,4 diameter 10")
  expect gets_past("add sphere 0,0,4.31 diameter 10")
}

test "halves that meet leave no crack, and flush holes leave no skin" {
  halves = "add block -4,-4,0 0,4,1\npart other steel\nadd block 0,-4,0 4,4,1\n"
  expect not gets_past(halves)
  expect gets_past(halves + "subtract cylinder 1,0,0 1,0,1 diameter 0.25")
  expect gets_past("add sphere 0,0,0 diameter 8\nsubtract sphere 0,0,0 diameter 8")
}

test "a hole in one part lets no water through another, or through what's added after it" {
  (lid, hole) = ("add block -4,-4,0 4,4,1\n", "subtract cylinder 0,0,-1 0,0,2 diameter 2\n")
  expect gets_past(lid + hole)
  expect not gets_past(lid + hole + lid)
  expect not gets_past(lid + "part other steel\n" + lid + hole)
  expect not gets_past(lid + "stopper block -4,-4,0 4,4,1\n" + hole)
}

// README.md's ball, in micrometres.
fn ball_around(shape: Shape) -> F64 { 250.0 * max(cuboids.around(shape).size() / 400_000.0, 1.0) }

// From 100 mm to 16 m long, at any slant.
fn any_axis(edit rng: random.Rng) -> (Point, Point) {
  reach = (50_000.0 * 160.0.pow(rng.float())).to_int_clamped(50_000, 8_000_000)
  var half = triple(_ => [0, reach, -reach, rng.between(-reach, reach)][rng.below(4)])
  half[rng.below(3)] = reach
  middle = triple(_ => rng.below(10_000))
  (triple(k => middle[k] - half[k]), triple(k => middle[k] + half[k]))
}

// It should reach its own start.
fn water_at(source: Point) -> Water {
  Water { name: "w", source, targets: [source], line_number: 1 }
}

test "water in an open tube of any size leaks, or is refused for want of room" (seed: u64) {
  set_time_limit(120s)
  var rng = random.new(seed)
  (start, end) = any_axis(edit rng)
  outside = Shape.cylinder(start, end, 30_000)
  bore = (ball_around(outside) * (0.1 + 1.2 * rng.float())).to_int_clamped(1, 20_000)
  tube = drilled(outside, [:cylinder(start, end, bore)])
  filled = run([tube], [], [water_at(triple(k => (start[k] + end[k]) / 2))]) catch refusal {
    expect F64(bore) < ball_around(outside) + 1.0 and refusal.message.ends_with("the part a")
    return
  }

  expect filled.findings[0].outcome is :leaks(_)
}

test "so does water in a slot between vast stoppers, far from the metal" (seed: u64) {
  var rng = random.new(seed)
  (floor, gap) = (500_000 + rng.below(100_000), 2 * (1 + rng.below(4000)))
  slabs = [floor - 9000, floor + gap].map(
    z => Shape.block([-4_000_000, -4_000_000, z], [4_000_000, 4_000_000, z + 9000])
  )
  speck = drilled(:sphere([0, 0, 0], 1000), [])
  filled = run([speck], slabs, [water_at([0, 0, floor + gap / 2])]) catch refusal {
    expect gap < 5001 and refusal.message.ends_with("a stopper")
    return
  }

  expect filled.findings[0].outcome is :leaks(_)
}

test "a sealed water reaches its start, and has the ball's size just if that's grown" (seed: u64) {
  set_time_limit(120s)
  var rng = random.new(seed)
  (start, end) = any_axis(edit rng)
  outside = Shape.cylinder(start, end, 60_000)
  ball = ball_around(outside)
  width = (ball * (0.5 + 2.0 * rng.float())).to_int_clamped(1, 30_000)
  center: Point = triple(k => (start[k] + end[k]) / 2)
  parts = [
    drilled(outside, [:cylinder(start, end, 59_000)]),
    drilled(:sphere(center, 40_000), [:sphere(center, width)]),
  ]
  source: Point = triple(k => center[k] + rng.below(width / 4))
  filled = run(parts, [], [water_at(source)]) catch _ {
    expect F64(width) - 2.0 * (vector(source) - vector(center)).length() < ball + 1.0
    return
  }

  // The metal is measured by probing it, which can fall a little short.
  endings = [ball, 0.9999 * ball].map(size => {
    if size > 250.0 { " down to {((size / 100.0).ceil() / 10.0).to_fixed(1)} mm\n" } else { "\n" }
  })

  report = findings.report(filled.findings)
  expect endings.any(ending => report.ends_with(" ml, no leak found{ending}"))
}

fn verdict_in_bar(length: Str) -> Text {
  bar = "part a brass\nadd block 0,0,0 {length},20,20\nsubtract block 1,1,1 11,11,11"
  built = scene_file.parse("{bar}\nwater w from 6,6,6\nstopper block -9999,-9,-9 9999,0,0")
  findings.report(run(built.parts, built.stoppers, built.waters).findings)
}

test verdict_in_bar {
  "400"     => "water w: holds 1.0 ml, no leak found\n"
  "400.001" => "water w: holds 1.0 ml, no leak found down to 0.3 mm\n"
  "800"     => "water w: holds 1.0 ml, no leak found down to 0.5 mm\n"
  "800.001" => "water w: holds 1.0 ml, no leak found down to 0.6 mm\n"
  "1600"    => "water w: holds 1.0 ml, no leak found down to 1.0 mm\n"
}
