import random
import vectors { vec2, vec3 }
import ./cases
import ./samples
import ./scene { Shape, Triple }
import ./scene_file
import ./swatches

test "a part that touches six others chooses before them" {
  var text = ""
  for n in 0..6 {
    text.add("part p{n} brass\nadd block {2 * n},0,0 {2 * n + 1},1,1\n")
  }

  apart = scene_file.parse(text + "part bar steel\nadd block 0,1.001,0 11,2,1")
  touching = scene_file.parse(text + "part bar steel\nadd block 0,1,0 11,2,1")
  expect choose(apart.parts) == [0, 1, 2, 3, 4, 5, 0]
  expect choose(touching.parts) == [1, 1, 2, 3, 4, 5, 0]
}

test "of parts that all touch each other, only those after the sixth get wider gaps" {
  balls = List.filled_by(8, n => "part p{n} brass\nadd sphere {n},0,0 diameter 9\n")
  expect choose(scene_file.parse(balls.join("")).parts) == [0, 1, 2, 3, 4, 5, 6, 7]
}

// Ways to pack parts closely, so that each touches just the one before it and the one after.
type Packing = washers | sleeves | rods | crossed_rods | fan | elbows | shells | frames | combs

// Each has three directions that are square to each other, and 9 long.
const leanings: [[Triple; 3]; 3] = [
  [[9, 0, 0], [0, 9, 0], [0, 0, 9]],
  [[1, 4, 8], [4, 7, -4], [8, -4, 1]],
  [[3, 6, 6], [6, 3, -6], [6, -6, 3]],
]

data Layout { origin: Triple, directions: [Triple; 3], scale: Int }

fn Layout.point(self, at: Triple) -> scene.Point {
  var point = @origin
  for k, direction in @directions {
    for axis in 0..3 { point[axis] += at[k] * direction[axis] * @scale }
  }

  point
}

fn Layout.rod(self, start: Triple, end: Triple, diameter: Int) -> Shape {
  :cylinder(@point(start), @point(end), 9 * @scale * diameter)
}

fn Layout.ball(self, center: Triple, diameter: Int) -> Shape {
  :sphere(@point(center), 9 * @scale * diameter)
}

fn Layout.slab(self, half: Int) -> Shape {
  square = Layout { ..self, directions: leanings[0] }
  :block(square.point([-half, -half, 0]), square.point([half, half, 9]))
}

// The added shapes and the holes of part `n`, which counts from 1.
fn Layout.shapes(self, packing: Packing, n: Int) -> (List<Shape>, List<Shape>) {
  match packing {
    :washers => ([@rod([0, 0, n], [0, 0, n + 1], 80)], [@rod([0, 0, 0], [0, 0, 99], 9)])
    :sleeves => ([@rod([0, 0, 0], [0, 0, 9], n + 1)], [@rod([0, 0, 0], [0, 0, 9], n)])
    :rods => ([@rod([n, 0, 0], [n, 0, 150 + n], 1)], [])
    :crossed_rods => ([@rod([n, -n, -99], [n, n, 99], 1)], [])
    :fan => ([@rod([2 * n, 0, 0], [3 * n, 0, 150], 1), @ball([2 * n, 0, 0], 2)], [])
    :elbows => ([@rod([n, 0, 0], [n, n, 0], 1), @rod([n, n, 0], [0, n, 0], 1)], [])
    :shells => ([@ball([0, 0, 0], n + 1)], [@ball([0, 0, 0], n)])
    :frames => ([@slab(n + 1)], [@slab(n)])
    :combs => ([@ball([n, 0, 0], 1), @ball([n + 99, 0, 0], 1)], [])
  }
}

test "however closely parts are packed, those that touch few others keep close hatching" (
  seed: u64,
) {
  var rng = random.new(seed)
  var directions = leanings[rng.below(3)]
  rng.shuffle(edit directions)
  origin = [rng.below(5_000_000), -rng.below(5_000_000), rng.below(1000)]
  layout = Layout { origin, directions, scale: 2 + rng.below(1000) }
  var numbers = List.filled_by(7 + rng.below(40), n => n + 1)
  if rng.chance(0.5) { rng.shuffle(edit numbers) }
  for packing in Packing.all {
    hatches = choose(numbers.map(n => {
      (added, holes) = layout.shapes(packing, n)
      steps = added.map(shape => scene.Step { operation: :add, shape })
        + holes.map(shape => scene.Step { operation: :subtract, shape })
      Part { name: "p{n}", material: :brass, steps }
    }))

    expect (packing, hatches.count(hatch => hatch >= 6)) == (packing, 0)
    for i, a in numbers {
      for j, b in numbers { expect b != a + 1 or hatches[i] != hatches[j] }
    }
  }
}

// Parts that are numbered from 0, and touch in just these pairs. Each pair has two blocks of its
// own.
fn joined(count: Int, pairs: [(Int, Int)]) -> List<Part> {
  var parts = List.filled_by(count, n => Part { name: "p{n}", material: :brass, steps: [] })
  for at, (a, b) in pairs {
    x = 20 * at
    parts[a].steps.push(scene.Step { operation: :add, shape: :block([x, 0, 0], [x + 9, 9, 9]) })
    parts[b].steps.push(scene.Step { operation: :add, shape: :block([x, 9, 0], [x + 9, 18, 9]) })
  }

  parts
}

test "in any order, parts that were each fitted to five or fewer others get other weaves" (
  seed: u64,
) {
  var rng = random.new(seed), pairs = List<(Int, Int)>()
  var order = List.filled_by(10 + rng.below(30), n => n)
  rng.shuffle(edit order)

  // The first few all touch each other, and may be too many for the weaves.
  knot = 1 + rng.below(9)
  for later in 1..knot {
    for earlier in 0..later { pairs.push((order[earlier], order[later])) }
  }

  (first_fitted, most) = (if knot > 6 { pairs.size } else { 0 }, 1 + rng.below(5))
  for later in knot..order.size {
    reach = if rng.chance(0.5) { later } else { knot }
    for _ in 0..most { pairs.push((order[rng.below(reach)], order[later])) }
  }

  var parts = joined(order.size, pairs)
  for edit part in parts { part.material = Material.all[rng.below(6)] }
  for hatches in [choose(parts), choose(parts, samples.weaves(edit rng))] {
    for (a, b) in pairs { expect hatches[a] != hatches[b] }
    for (a, b) in pairs[first_fitted..] { expect hatches[a] % 6 != hatches[b] % 6 }
  }
}

// Plugs that stand on a plate, well apart, though the shapes that they're cut from overlap.
type Plug = dome | faced_dome | ridge | cup

fn plug_steps(plug: Plug, n: Int, pitch: Int) -> Text {
  x = pitch * n
  below = "subtract block -9999,-9999,-9999 9999,9999,0\n"
  match plug {
    :dome => "add sphere {x},0,-999.95 diameter 2000\n" + below
    :faced_dome => "add sphere {x},{x % 7},-499.9 diameter 1000\n"
      + "subtract cylinder {x},0,0 {x},0,-1001 diameter 1100\n"
    :ridge => "add cylinder {x},-9,-999.95 {x + 1},9,-999.95 diameter 2000\n" + below
    :cup => "add sphere 0,0,30 diameter {4 * n + 8}\nsubtract sphere 0,0,30 diameter {4 * n + 6}\n"
      + "subtract block -99,-99,-99 99,99,30\n"
      + "add cylinder 0,0,0 0,0,30 diameter {4 * n + 8}\n"
      + "subtract cylinder 0,0,-1 0,0,30 diameter {4 * n + 6}\n"
  }
}

test "a body's weave is its own wherever it's listed, even if its plugs are cut from large shapes" (
  seed: u64,
) {
  var rng = random.new(seed)
  (plug, pitch) = (Plug.all[rng.below(Plug.all.size)], 21 + rng.below(20))
  var parts =
    List.filled_by(6 + rng.below(9), n => "part p{n} brass\n" + plug_steps(plug, n, pitch))
  rng.shuffle(edit parts)
  body = rng.below(parts.size + 1)
  parts.insert(body, "part body brass\nadd block -99,-99,-9 999,99,0\n")
  hatches = choose(scene_file.parse(parts.join("")).parts)
  expect hatches.count(hatch => hatch % 6 == hatches[body] % 6) == 1
  expect hatches.all(hatch => hatch < 6)
}

fn chosen_for(text: Str) -> List<Hatch> {
  built = scene_file.parse(text)
  choose(built.parts, built.weaves)
}

// Each part's weave, with a + for each time that its gaps were widened.
fn names_for(text: Str) -> Text {
  chosen_for(text).map(hatch => weave_of(hatch).name + "+".repeat(ink.widening(hatch))).join(" ")
}

// Each touches the next.
fn in_a_row(materials: Str) -> Text {
  var text = ""
  for n, material in materials.words().list() {
    text.add("part p{n} {material}\nadd block {n},0,0 {n + 1},1,1\n")
  }

  text
}

// They all touch each other.
fn in_a_heap(materials: Str) -> Text {
  var text = ""
  for n, material in materials.words().list() {
    text.add("part p{n} {material}\nadd block 0,0,0 {n + 1},1,1\n")
  }

  text
}

test "the workshop's parts have the weaves that are named for their materials" {
  // The valve has a body, a seat, a stem, a bonnet, a packing, a knob and two pipes.
  expect names_for(cases.sheet()) == "falling grid shallow rising crossed crossed steep steep"
  expect names_for(cases.six_weaves()) == "shallow crossed falling grid steep steep rising rising"
  expect names_for(cases.apart) == "grid grid"
  expect names_for(cases.hatched_pin()) == "crossed shallow"
}

test "a hatch line does nothing if no part has its material" {
  text = each(in_a_row("brass steel brass"), in_a_heap("brass ".repeat(8)))
  expect chosen_for("hatch ptfe {each(Weave.all).name}\n{text}") == chosen_for(text)
}

test "of two parts that touch and are named one weave, the later gives way" {
  lines = "hatch brass steep\nhatch steel steep\n"
  expect names_for(lines + in_a_row("brass brass brass steel")) == "steep falling steep grid"
}

test "parts with no hatch line leave the named weaves alone" {
  expect names_for("hatch rubber rising\n" + in_a_row("steel brass rubber"))
    == "falling crossed rising"
}

test "parts that are only near each other all have their named weave" {
  plug = each(Plug.all)
  plugs = List.filled_by(8, n => "part p{n} brass\n" + plug_steps(plug, n, 21)).join("")
  text = "hatch brass grid\npart body steel\nadd block -99,-99,-9 999,99,0\n{plugs}"
  expect names_for(text) == "rising" + " grid".repeat(8)
}

test "a crowd takes wider gaps, and leaves a named weave to its part" {
  expect names_for("hatch steel rising\n" + in_a_heap("brass ".repeat(6) + "steel"))
    == "falling crossed steep grid shallow falling+ rising"

  plug = "hatch steel rising\npart plug steel\nadd block 7,0,0 8,1,1\n"
  expect names_for(in_a_heap("brass ".repeat(7)) + plug)
    == "falling crossed steep grid shallow rising falling+ rising"
}

// Part n is of material `kinds[n]`. The first `named_count` materials have the weaves in order.
fn chosen_when_joined(kinds: [Int], named_count: Int, pairs: [(Int, Int)]) -> List<Hatch> {
  var parts = joined(kinds.size, pairs)
  for n, edit part in parts { part.material = Material.all[kinds[n]] }
  choose(parts, Map.of_pairs(List.filled_by(named_count, n => (Material.all[n], Weave.all[n]))))
}

test "if five named weaves leave just one for two parts that touch, one plug gives way" {
  kinds = [5, 5, 0, 1, 2, 3, 4, 0, 1, 2, 3, 4]
  pairs = List.filled_by(10, n => (n / 5, n + 2)) + [(0, 1)]
  hatches = chosen_when_joined(kinds, 5, pairs)
  expect pairs.all(((a, b)) => hatches[a] != hatches[b]) and hatches.all(hatch => hatch < 6)
  expect List.filled_by(10, n => n + 2).count(n => hatches[n] != kinds[n]) == 1
}

test "in any order, a brass body with a plug of each material costs only the brass plug its weave" {
  body = each(0..7)
  var kinds: List<Int> = [0, 1, 2, 3, 4, 5]
  kinds.insert(body, 0)
  pairs = List.filled_by(7, n => (n, body)).filter(((plug, _)) => plug != body)
  hatches = chosen_when_joined(kinds, 6, pairs)
  expect List.filled_by(7, n => n).filter(n => hatches[n] != kinds[n]) == [Int(body == 0)]
}

// Tries every weave for each part that has no named one.
fn can_all_differ(so_far: [Int], kinds: [Int], named_count: Int, pairs: [(Int, Int)]) -> Bool {
  next = so_far.size
  if pairs.any(((a, b)) => max(a, b) < next and so_far[a] == so_far[b]) { return false }
  next == kinds.size or any weave in 0..6 {
    (kinds[next] >= named_count or kinds[next] == weave)
      and can_all_differ(so_far + [weave], kinds, named_count, pairs)
  }
}

test "a part only gives way if there's no way for all to have their named weaves" (seed: u64) {
  var rng = random.new(seed), pairs = List<(Int, Int)>()
  (named_count, body_count) = (3 + rng.below(3), 2 + rng.below(6))

  // Each body has plugs of most of the named materials, and touches up to three earlier bodies.
  var kinds = List<Int>(), owners = List<Int>()
  for body in 0..body_count {
    for kind in 0..named_count {
      if rng.chance(0.15) { continue }
      kinds.push(kind)
      owners.push(body)
    }
  }

  plug_count = kinds.size
  kinds.grow_by(body_count, 5)
  for plug, body in owners { pairs.push((plug, plug_count + body)) }
  for body in 1..body_count {
    for _ in 0..3 {
      pairs.push((plug_count + rng.below(body), plug_count + body))
    }
  }

  hatches = chosen_when_joined(kinds, named_count, pairs)
  expect pairs.all(((a, b)) => hatches[a] != hatches[b]) and hatches.all(hatch => hatch < 6)
  expect (every plug in 0..plug_count { hatches[plug] == kinds[plug] })
    == can_all_differ([], kinds, named_count, pairs)
}

// Parts of any materials that touch in just these `pairs`. Each has a thin wall at some slant.
data Tangle {
  parts: List<Part>,
  pairs: List<(Int, Int)>,
  weaves: Map<Material, Weave>,
  thin_walls: Map<Size, List<Heading>>,
}

fn tangle(seed: u64) -> Tangle {
  var rng = random.new(seed), pairs = List<(Int, Int)>()
  (count, most) = (2 + rng.below(20), 1 + rng.below(12))
  for later in 1..count {
    for _ in 0..=rng.below(most) { pairs.push((rng.below(later), later)) }
  }

  var parts = joined(count, pairs)
  for edit part in parts { part.material = Material.all[rng.below(6)] }
  weaves = samples.weaves(edit rng)
  thin_walls = Map.of_pairs(List.filled_by(count, n => (Size(n), slanted(180.0 * rng.float()))))
  Tangle { parts, pairs, weaves, thin_walls }
}

fn expect_no_weave_unclaimed(seed: u64) {
  Tangle { parts, pairs, weaves, thin_walls } = tangle(seed)
  for hatches in [choose(parts, weaves), choose(parts, weaves, thin_walls)] {
    given = hatches.map(hatch => weave_of(hatch))
    for n, part in parts {
      weave = weaves.get(part.material) else continue
      expect given[n] == weave
        or pairs.any(((a, b)) => (a == n and given[b] == weave) or (b == n and given[a] == weave))
    }
  }
}

test "however parts touch, one only lacks its named weave if a neighbor has it" (seed: u64) {
  expect_no_weave_unclaimed(seed)
}

test "a part doesn't give way to one that then loses the weave itself" {
  expect_no_weave_unclaimed(10_717_756_989_163_919_883)
}

// The rules allow many choices, but the workshop's pictures shouldn't change by accident.
test "three hundred tangles keep the hatching that they've had" {
  set_time_limit(120s)
  var checksum = 0
  for seed in 0..300 {
    Tangle { parts, weaves, thin_walls, .. } = tangle(u64(seed))
    for named in [Map<Material, Weave>(), weaves] {
      for hatch in choose(parts, named) + choose(parts, named, thin_walls) {
        checksum = (31 * checksum + hatch) % 1_000_000_007
      }
    }
  }

  expect checksum == 410_575_149
}

test "a perforated screen that's clear of its cup has its named weave" {
  expect names_for(cases.screen()) == "crossed crossed"
}

test "a body's weave differs from those of six perforated domes" {
  hatches = chosen_for(cases.domes())
  expect hatches[..6].all(dome => weave_of(dome) != weave_of(hatches[6]))
}

// One wall, in degrees above level.
fn slanted(degrees: F64) -> List<Heading> {
  [vec2(degrees.to_radians().cos(), -degrees.to_radians().sin())]
}

test "at any slant, a weave that's let stay inks a wall of one pixel within every 40" {
  set_time_limit(120s)
  weave = each(Weave.all)
  for step in 0..720 {
    wall = slanted(F64(step) / 4.0)
    if showing(weave, wall) is :blank { continue }
    for shift in 0..36 {
      blank = swatches.longest_without(
        vec3(wall[0].x, wall[0].y, 0.0),
        1,
        600.0 + 1.03 * F64(shift),
        (x, y) => {
          ink.ink_bits(ink.closest(weave), x, y, ink.pen(1600, 1200), 1) == 1
        },
      )

      expect (step, max(blank, 40.0)) == (step, 40.0)
    }
  }
}

test "no part moves for an upright or level wall" {
  expect showing(each(Weave.all), slanted(each(0.0, 90.0))) is :hatched
}

fn weave_from_front(text: Str) -> Weave {
  built = scene_file.parse(text)
  view = Camera(built, samples.front, 1600, 1200)
  weave_of(for_view(built, view)[0])
}

// Balls of these materials sit along the wand.
fn beads(materials: Str) -> Text {
  var text = ""
  for n, material in materials.words().list() {
    at = "{n / 10}.{n % 10}"
    text.add("\npart p{n} {material}\nadd sphere {at},4,{at} diameter 0.1")
  }

  text
}

test "a slanted wand gives up its weave, unless it's named, and named weaves come first" {
  set_time_limit(120s)
  expect weave_from_front(cases.wand) == :falling
  expect weave_from_front("hatch copper rising\n" + cases.wand) == :rising
  expect weave_from_front(cases.wand + beads("steel ".repeat(1400))) == :falling

  four = "hatch brass falling\nhatch bronze steep\nhatch steel shallow\nhatch rubber grid\n"
  beaded = cases.wand + beads("brass bronze steel rubber ptfe")
  expect weave_from_front(four + beaded) == :crossed
  expect weave_from_front("{four}hatch ptfe crossed\n{beaded}") == :rising
}
