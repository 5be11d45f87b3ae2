import random
import ./camera { Camera }
import ./reference/picture
import ./samples
import ./scene { Scene }
import ./scene_file

const valve: [u8] = embed "../examples/valve.scene"

test "all the valve's fits are cleared" {
  expect suspects(scene_file.parse(valve.utf8_lossy()).parts) == List<Suspect>()
}

fn is_pin_suspected(holes: Str) -> Bool {
  pin = "part pin steel\nadd cylinder 0,0,2 0,0,12 diameter 4\n"
  scene = scene_file.parse("{pin}part plate brass\nadd block -5,-5,0 5,5,8\nsubtract {holes}")
  suspects(scene.parts) != List<Suspect>()
}

test is_pin_suspected {
  "cylinder 0,0,8 0,0,2 diameter 4"         => false
  "cylinder 0,0,8 0,0,2.001 diameter 4"     => true
  "cylinder 0,0,8 0,0,2 diameter 3.999"     => true
  "cylinder 0.001,0,8 0.001,0,2 diameter 4" => true
  "cylinder 0,0,5 0,0,9 diameter 6\nsubtract cylinder 0,0,5 0,0,2 diameter 4" => false
  "cylinder 0,0,5 0,0,9 diameter 6\nsubtract cylinder 0,0,4 0,0,2 diameter 4" => true
  "cylinder 0,0,8 0,0,2 diameter 4\nadd sphere 0,0,5 diameter 1" => true
  "block -2,-2,2 2,2,8"                     => false
  "block -2,-2,2 2,1.999,8"                 => true
  "sphere 0,0,7 diameter 14"                => false
  "sphere 0,0,7 diameter 10"                => true
}

test "parts that overlap are always suspected" (seed: u64) {
  set_time_limit(120s)
  var rng = random.new(seed)
  check_suspects(samples.assembly(edit rng), edit rng)
  check_suspects(samples.far_flung(edit rng), edit rng)
}

test "the largest slanted fit is cleared, unless it's a micrometre too thick or too long" {
  axis = "-10000,-10000,-10000 10000,9999.999,9999.998"
  sleeve = "part sleeve brass\nadd cylinder 10000,-10000,10000 -10000,10000,-9999 diameter 10000\n"
  cap = "add sphere 9999,9999,9999 diameter 9\n"
  drilled =
    "{sleeve}{cap}subtract cylinder {axis} diameter 9999.999\npart core steel\nadd cylinder "
  for (core, expected) in [
    ("{axis} diameter 9999.999", false),
    ("{axis} diameter 10000", true),
    ("-10000,-10000,-10000 10000,10000,9999.998 diameter 1", true),
  ] {
    expect (suspects(scene_file.parse(drilled + core).parts) != List<Suspect>()) == expected
  }
}

fn check_suspects(scene: Scene, edit rng: random.Rng) {
  found = suspects(scene.parts) else return
  var owners = List<u32>()
  for index, part in scene.parts { owners.grow_by(part.steps.size, u32(index)) }
  for pair, _ in picture.draw(scene, Camera(scene, samples.viewpoint(edit rng), 30, 30)).overlaps {
    expect found.any(suspect => (owners[suspect.first], owners[suspect.second]) == pair)
  }
}

fn may_touch_pin(steps: Str) -> Bool {
  pin = "part pin steel\nadd cylinder 0,0,0 0,0,9 diameter 4\n"
  parts = scene_file.parse("{pin}part other brass\nadd {steps}").parts
  answer = may_touch(parts[0], parts[1], :quick)
  for look in Look.all {
    expect may_touch(parts[0], parts[1], look) == answer
    expect may_touch(parts[1], parts[0], look) == answer
  }

  answer
}

test may_touch_pin {
  "cylinder 0,0,9 0,0,10 diameter 30"                             => true
  "cylinder 0,0,9.001 0,0,10 diameter 30"                         => false
  "cylinder 3,4,0 3,4,9 diameter 6"                               => true
  "cylinder 3,4,0 3,4,9 diameter 5.996"                           => false
  "sphere 3,4,5 diameter 6"                                       => true
  "sphere 3,4,5 diameter 5.996"                                   => false
  "block 1.2,1.6,0 5,5,5"                                         => true
  "block 1.202,1.602,0 5,5,5"                                     => false
  "block -5,-5,0 5,5,9\nsubtract cylinder 0,0,0 0,0,9 diameter 4" => true
  "block -5,-5,0 5,5,9\nsubtract cylinder 0,0,0 0,0,9 diameter 4.004" => false
  "block -5,-5,-1 5,5,9\nsubtract cylinder 0,0,0 0,0,9 diameter 4.004" => true
}

// Each is 20 mm across, and trimmed from a 2 m sphere.
fn may_domes_touch(distance: Str, look: Look) -> Bool {
  var text = ""
  for x in ["0", distance] {
    text.add("part at{x} brass\nadd sphere {x},0,-999.95 diameter 2000\n")
    text.add("subtract block -2000,-2000,-2000 2000,2000,0\n")
  }

  parts = scene_file.parse(text).parts
  may_touch(parts[0], parts[1], look)
}

expect may_domes_touch("500", :quick)
expect may_domes_touch("19.999", :close)
expect not may_domes_touch("21", :close)

test "parts of any size that are seen to overlap may touch, and distant ones can be compared" (
  seed: u64,
) {
  set_time_limit(120s)
  var rng = random.new(seed)
  scene = samples.far_flung(edit rng)
  seen = picture.draw(scene, Camera(scene, samples.viewpoint(edit rng), 20, 20)).overlaps
  parts = scene.parts + samples.far_flung(edit rng).parts
  for i, a in parts {
    for j, b in parts {
      for look in Look.all {
        expect may_touch(a, b, look) or not seen.has((u32(i), u32(j)))
      }
    }
  }
}
