import math { pi }
import random
import ./scene { Point, Step, triple, vector }
import ./scene_file

fn outcomes(text: Str) -> List<findings.Outcome> {
  built = scene_file.parse(text)
  run(built.parts, built.stoppers, built.waters).findings.map(each => each.outcome)
}

fn expect_volume(outcome: findings.Outcome, cubic_mm: F64) {
  expect outcome is :held(held) and (1000.0 * held.millilitres / cubic_mm - 1.0).abs() < 0.006
}

test "a 5 mm bore or chamber is measured to well within 1%, however it lies" (seed: u64) {
  set_time_limit(120s)
  var rng = random.new(seed)
  center: Point = triple(_ => rng.below(1000))
  var half = triple(_ => [0, 0, rng.below(40), rng.below(3000)][rng.below(4)])
  half[rng.below(3)] += 2500
  reach = triple(k => max(half[k], 2500))
  holes: List<(Shape, F64)> = [
    (:sphere(center, 5000), pi / 6.0 * 125.0),
    (
      :cylinder(triple(k => center[k] - half[k]), triple(k => center[k] + half[k]), 5000),
      pi * 6.25 * vector(half).length() / 500.0,
    ),
    (
      :block(triple(k => center[k] - reach[k]), triple(k => center[k] + reach[k])),
      F64(reach[0] * reach[1] * reach[2]) * 8e-9,
    ),
  ]
  (hole, cubic_mm) = holes[rng.below(3)]
  steps: List<Step> = [
    Step { operation: :add, shape: :sphere([0, 0, 0], 400_000) },
    Step { operation: :subtract, shape: hole },
  ]
  water = Water { name: "w", source: center, targets: [], line_number: 1 }
  expect_volume(
    run([Part { name: "a", material: :brass, steps }], [], [water]).findings[0].outcome,
    cubic_mm,
  )
}

test "two waters that a foil keeps apart each have their own volume" {
  found = outcomes("""
    part tank brass
      add block -1,-1,-1 31,21,11
      subtract block 0,0,0 10,20,10
      subtract block 10.001,0,0 30.001,20,10
    water a from 5,5,5
    water b from 15,5,5
    """)
  expect_volume(found[0], 2000.0)
  expect_volume(found[1], 4000.0)
}

test "a water that starts far outside the assembly leaks" {
  source = each("0,0,50", "0,0,-50", "50,0,0", "10000,-10000,10000")
  expect outcomes("part a brass\nadd sphere 0,0,0 diameter 9\nwater w from {source}") is [:leaks(_)]
}

test "a litre is measured to within 0.3 ml" {
  tank = "part a brass\nadd block -1,-1,-1 101,101,101\nsubtract block 0,0,0 100,100,100"
  expect outcomes("{tank}\nwater w from 5,5,5") is [:held(held)]
    and (held.millilitres - 1000.0).abs() < 0.3
}

// Whether water gets up a bore of 6 mm, and into a chamber of 14 mm.
fn gets_past(valve: Str) -> Bool {
  found = outcomes("""
    part body brass
      add block -9,-9,-9 9,9,13
      subtract cylinder 0,0,-8 0,0,0 diameter 6
      subtract cylinder 0,0,0 0,0,12 diameter 14
    water w from 0,0,-7 to 0,0,11
    part valve steel
    {valve}
    """)
  found is [:held(held)] and held.missed.is_empty()
}

test "a ball on a sharp rim is shut, until it's lifted" {
  expect not gets_past("add sphere 0,0,4 diameter 10")
  expect gets_past("add sphere 0,0,4.31 diameter 10")
}

test "halves that meet leave no crack, and flush holes leave no skin" {
  halves = "add block -4,-4,0 0,4,1\npart other steel\nadd block 0,-4,0 4,4,1\n"
  expect not gets_past(halves)
  expect gets_past(halves + "subtract cylinder 1,0,0 1,0,1 diameter 0.25")
  expect gets_past("add sphere 0,0,0 diameter 8\nsubtract sphere 0,0,0 diameter 8")
}

test "a hole in one part lets no water through another, or through what's added after it" {
  (lid, hole) = ("add block -4,-4,0 4,4,1\n", "subtract cylinder 0,0,-1 0,0,2 diameter 2\n")
  expect gets_past(lid + hole)
  expect not gets_past(lid + hole + lid)
  expect not gets_past(lid + "part other steel\n" + lid + hole)
  expect not gets_past(lid + "stopper block -4,-4,0 4,4,1\n" + hole)
}
