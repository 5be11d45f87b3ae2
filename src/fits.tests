import random
import ./camera { Camera }
import ./cases
import ./reference/picture
import ./samples
import ./scene { Scene, triple }
import ./scene_file

test "all the valve's fits are cleared" {
  expect suspects(scene_file.parse(cases.valve()).parts) == List<Suspect>()
}

fn is_pin_suspected(holes: Str) -> Bool {
  pin = "part pin steel\nadd cylinder 0,0,2 0,0,12 diameter 4\n"
  scene = scene_file.parse("{pin}part plate brass\nadd block -5,-5,0 5,5,8\nsubtract {holes}")
  suspects(scene.parts) != List<Suspect>()
}

test is_pin_suspected {
  "cylinder 0,0,8 0,0,2 diameter 4"         => false
  "cylinder 0,0,8 0,0,2.001 diameter 4"     => true
  "cylinder 0,0,8 0,0,2 diameter 3.999"     => true
  "cylinder 0.001,0,8 0.001,0,2 diameter 4" => true
  "cylinder 0,0,5 0,0,9 diameter 6\nsubtract cylinder 0,0,5 0,0,2 diameter 4" => false
  "cylinder 0,0,5 0,0,9 diameter 6\nsubtract cylinder 0,0,4 0,0,2 diameter 4" => true
  "cylinder 0,0,8 0,0,2 diameter 4\nadd sphere 0,0,5 diameter 1" => true
  "block -2,-2,2 2,2,8"                     => false
  "block -2,-2,2 2,1.999,8"                 => true
  "sphere 0,0,7 diameter 14"                => false
  "sphere 0,0,7 diameter 10"                => true
}

test "parts that overlap are always suspected" (seed: u64) {
  set_time_limit(120s)
  var rng = random.new(seed)
  check_suspects(samples.assembly(edit rng), edit rng)
  check_suspects(samples.far_flung(edit rng), edit rng)
}

test "the largest slanted fit is cleared, unless it's a micrometre too thick or too long" {
  axis = "-10000,-10000,-10000 10000,9999.999,9999.998"
  sleeve = "part sleeve brass\nadd cylinder 10000,-10000,10000 -10000,10000,-9999 diameter 10000\n"
  cap = "add sphere 9999,9999,9999 diameter 9\n"
  drilled =
    "{sleeve}{cap}subtract cylinder {axis} diameter 9999.999\npart core steel\nadd cylinder "
  for (core, expected) in [
    ("{axis} diameter 9999.999", false),
    ("{axis} diameter 10000", true),
    ("-10000,-10000,-10000 10000,10000,9999.998 diameter 1", true),
  ] {
    expect (suspects(scene_file.parse(drilled + core).parts) != List<Suspect>()) == expected
  }
}

fn check_suspects(scene: Scene, edit rng: random.Rng) {
  found = suspects(scene.parts) else return
  var owners = List<u32>()
  for index, part in scene.parts { owners.grow_by(part.steps.size, u32(index)) }
  for pair, _ in picture.draw(scene, Camera(scene, samples.viewpoint(edit rng), 30, 30)).overlaps {
    expect found.any(suspect => (owners[suspect.first], owners[suspect.second]) == pair)
  }
}

fn may_touch_pin(steps: Str) -> Bool {
  pin = "part pin steel\nadd cylinder 0,0,0 0,0,9 diameter 4\n"
  parts = scene_file.parse("{pin}part other brass\nadd {steps}").parts
  answer = may_touch(parts[0], parts[1], :quick)
  for look in Look.all {
    expect may_touch(parts[0], parts[1], look) == answer
    expect may_touch(parts[1], parts[0], look) == answer
  }

  answer
}

test may_touch_pin {
  "cylinder 0,0,9 0,0,10 diameter 30"                             => true
  "cylinder 0,0,9.001 0,0,10 diameter 30"                         => false
  "cylinder 3,4,0 3,4,9 diameter 6"                               => true
  "cylinder 3,4,0 3,4,9 diameter 5.996"                           => false
  "sphere 3,4,5 diameter 6"                                       => true
  "sphere 3,4,5 diameter 5.996"                                   => false
  "block 1.2,1.6,0 5,5,5"                                         => true
  "block 1.202,1.602,0 5,5,5"                                     => false
  "block -5,-5,0 5,5,9\nsubtract cylinder 0,0,0 0,0,9 diameter 4" => true
  "block -5,-5,0 5,5,9\nsubtract cylinder 0,0,0 0,0,9 diameter 4.004" => false
  "block -5,-5,-1 5,5,9\nsubtract cylinder 0,0,0 0,0,9 diameter 4.004" => true
}

// Each is 20 mm across, and trimmed from a 2 m sphere.
fn may_domes_touch(distance: Str, look: Look) -> Bool {
  var text = ""
  for x in ["0", distance] {
    text.add("part at{x} brass\nadd sphere {x},0,-999.95 diameter 2000\n")
    text.add("subtract block -2000,-2000,-2000 2000,2000,0\n")
  }

  parts = scene_file.parse(text).parts
  may_touch(parts[0], parts[1], look)
}

expect may_domes_touch("500", :quick)
expect may_domes_touch("19.999", :close)
expect not may_domes_touch("21", :close)

test "parts of any size that are seen to overlap may touch, and distant ones can be compared" (
  seed: u64,
) {
  set_time_limit(120s)
  var rng = random.new(seed)
  scene = samples.far_flung(edit rng)
  seen = picture.draw(scene, Camera(scene, samples.viewpoint(edit rng), 20, 20)).overlaps
  parts = scene.parts + samples.far_flung(edit rng).parts
  for i, a in parts {
    for j, b in parts {
      for look in Look.all {
        expect may_touch(a, b, look) or not seen.has((u32(i), u32(j)))
      }
    }
  }
}

// Two parts that are `gap` mm apart or more, though the shapes that they're cut from overlap.
fn trimmed_pair(gap: Int, edit rng: random.Rng) -> List<Part> {
  below = [
    "subtract block -400,-400,-500 400,400,0",
    "subtract cylinder 0,0,0 0,0,-300 diameter 500",
  ][rng.below(2)]
  dome = "add sphere 0,0,-132 diameter 267\nsubtract sphere 0,0,-132 diameter 266\n{below}"
  other = [
    "add sphere {40 + gap},0,-132 diameter 267\n{below}",
    "add block -90,-90,-90 90,90,-{gap}",
    "add cylinder 0,0,-50 0,0,9 diameter 120\nsubtract cylinder 0,0,-{gap} 0,0,9 diameter {40 + 2 * gap}",
    "add block -60,-60,-50 60,60,9\nsubtract block -{20 + gap},-50,-{gap} 50,{20 + gap},9",
  ][rng.below(4)]
  scene_file.parse("part a steel\n{dome}\npart b steel\n{other}").parts
}

// A drilled, punched or slotted hole, or a dimple.
fn perforation(kind: Int, width: Int, edit rng: random.Rng) -> Shape {
  [x, y, z] = triple(_ => rng.between(-25_000, 25_000))
  match kind {
    0 => :cylinder([x, y, -1000], [x, y, 9000], width)
    1 => :cylinder([x, y, -900_000], [x, y, 900_000], width)
    2 => :cylinder([0, 0, -132_000], [x, y, 9000], width)
    3 => :block([x, y, -1000], [x + width, y + width, 9000])
    4 => :block([x, -200_000, -300_000], [x + width / 10, 200_000, 9000])
    else => :sphere([x, y, z / 10], width)
  }
}

test "parts that are apart stay apart, however they're perforated" (seed: u64) {
  set_time_limit(120s)
  var rng = random.new(seed)
  var parts = trimmed_pair(1 + rng.below(20), edit rng)
  (kind, width) = (rng.below(6), 50 + rng.below(2000))
  for edit each in parts {
    for _ in 0..[0, 10, 100, 1000][rng.below(4)] {
      hole = Step { operation: :subtract, shape: perforation(kind, width, edit rng) }
      each.steps.insert(1 + rng.below(each.steps.size), hole)
    }
  }

  expect not may_touch(parts[0], parts[1], :close) and not may_touch(parts[1], parts[0], :close)
}

test "no hole makes any two parts count as touching" (seed: u64) {
  set_time_limit(120s)
  var rng = random.new(seed)
  [a, b, ..] = samples.scene(edit rng).parts else return
  if may_touch(a, b, :close) { return }
  var drilled = copy a
  for _ in 0..10 {
    hole = Step { operation: :subtract, shape: samples.shape(edit rng) }
    drilled.steps.insert(1 + rng.below(drilled.steps.size), hole)
    expect not may_touch(drilled, b, :close)
  }
}
