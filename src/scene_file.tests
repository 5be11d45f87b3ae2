import random

test "every kind of line" {
  text = """
    # A comment
    part body brass
      add block 10,0,5 -10,0.001,0  # The corners can come in any order.
      subtract cylinder 0,0,0 1,2,3 diameter 6.35

    wedge z through 1,0,0 from -22.5 to 90
    part ball steel
      add sphere 0,0,-10000 diameter 4
    """
  body: List<Step> = [
    Step { operation: :add, shape: :block([-10_000, 0, 0], [10_000, 1, 5000]) },
    Step { operation: :subtract, shape: :cylinder([0, 0, 0], [1000, 2000, 3000], 6350) },
  ]
  ball: List<Step> = [Step { operation: :add, shape: :sphere([0, 0, -10_000_000], 4000) }]
  expect parse(text) == Scene {
    parts: [
      Part { name: "body", material: :brass, steps: body },
      Part { name: "ball", material: :steel, steps: ball },
    ],
    wedge: Wedge { axis: :z, through: [1000, 0, 0], start: -22_500, opening: 112_500 },
  }
}

test "stoppers and waters can come anywhere, and don't end a part" {
  text = """
    water a from 1,2,3
    stopper sphere 0,0,0 diameter 1
    part a brass
    stopper sphere 0,0,0 diameter 2
      add sphere 0,0,0 diameter 4
    water to from 0,0,0 to 0,0,2 0,0,1  # A comment
      subtract sphere 0,0,0 diameter 3
    """
  found = parse(text)
  expect found.parts.map(each => each.steps.size) == [2]
  expect found.stoppers == [:sphere([0, 0, 0], 1000), :sphere([0, 0, 0], 2000)]
  expect found.waters == [
    Water { name: "a", source: [1000, 2000, 3000], targets: [], line_number: 1 },
    Water { name: "to", source: [0, 0, 0], targets: [[0, 0, 2000], [0, 0, 1000]], line_number: 6 },
  ]
  expect parse("{text}\nwater a from 0,0,0") fails Mistake {
    line_number: 8,
    problem: :repeated_water,
  }
}

test "hatch lines can come anywhere, once for each material, and don't end a part" {
  text = """
    hatch rubber crossed
    part a brass
    hatch brass grid
      add sphere 0,0,0 diameter 4
    hatch steel grid  # A comment
      subtract sphere 0,0,0 diameter 3
    """
  found = parse(text)
  expect found.parts.map(each => each.steps.size) == [2]
  expect found.weaves.map((material, weave) => (material, weave))
    == [(:rubber, :crossed), (:brass, :grid), (:steel, :grid)]
  again = each("brass grid", "brass steep", "rubber crossed")
  expect parse("{text}\nhatch {again}") fails Mistake { line_number: 7, problem: :second_hatch }
}

test "a file from Windows" {
  expect parse("\u{feff}part a brass\r\n\tadd sphere 0,0,0 diameter 1\r\n").parts.size == 1
}

fn problem_on_line_3(line: Str) -> Problem? {
  _ = parse("part a brass\nadd sphere 0,0,0 diameter 1\n{line}\n") catch mistake {
    return if mistake.line_number == 3 { mistake.problem } else { none }
  }

  none
}

test problem_on_line_3 {
  "drill"                                   => :unknown_line
  "part b"                                  => :bad_part
  "part b\u{1b} brass"                      => :bad_name
  "part b gold"                             => :bad_material
  "part a steel"                            => :repeated_name
  "part b steel"                            => :empty_part
  "add"                                     => :unknown_shape
  "add block 0,0,0"                         => :bad_block
  "add cylinder 0,0,0 0,0,1 radius 1"       => :bad_cylinder
  "add sphere 0,0,0 1"                      => :bad_sphere
  "add sphere 0,0 diameter 1"               => :bad_point
  "add sphere 0,0,0 diameter 1.0001"        => :bad_number
  "add sphere 0,nan,0 diameter 1"           => :bad_number
  "add sphere 0,0,10000.001 diameter 1"     => :bad_coordinate
  "add sphere 0,0,0 diameter 0"             => :bad_diameter
  "add block 0,0,0 1,0,1"                   => :flat_block
  "add cylinder 1,1,1 1,1,1 diameter 1"     => :flat_cylinder
  "wedge z"                                 => :bad_wedge
  "wedge w through 0,0,0 from 0 to 90"      => :bad_axis
  "wedge z through 0,0,0 from 350 to 361"   => :bad_angle
  "wedge z through 0,0,0 from 90 to 90"     => :bad_opening
  "wedge z through 0,0,0 from 0 to 180.001" => :bad_opening
  "stopper"                                 => :unknown_shape
  "stopper block 0,0,0 1,0,1"               => :flat_block
  "water w"                                 => :bad_water
  "water w from 0,0,0 to"                   => :bad_water
  "water w from 0,0,0 1,1,1"                => :bad_water
  "water w from 0,0,0 to 1,1,1 2,2"         => :bad_point
  "water w\u{1b} from 0,0,0"                => :bad_water_name
  "hatch"                                   => :bad_hatch
  "hatch brass"                             => :bad_hatch
  "hatch brass steep grid"                  => :bad_hatch
  "hatch iron rising"                       => :bad_material
  "hatch brass dotted"                      => :bad_weave
  "hatch ptfe tilted_grid"                  => :bad_weave
}

test "a number that's too large has one problem, however many digits it has" {
  (line, problem) = each([
    ("add sphere 0,0,0 diameter N", Problem.bad_diameter),
    ("stopper cylinder 0,0,0 0,0,1 diameter N", Problem.bad_diameter),
    ("subtract block 0,0,0 1,N,1", Problem.bad_coordinate),
    ("water w from 0,0,0 to N,0,0", Problem.bad_coordinate),
    ("wedge z through 0,0,0 from N to 0", Problem.bad_angle),
    ("wedge z through 0,0,0 from 0 to N", Problem.bad_angle),
  ])
  for count in 5..400 {
    digits = "9".repeat(count)
    for number in [digits, "-{digits}", "+{digits}.125", "{digits}.0001", "1.5e{count}"] {
      expect problem_on_line_3(line.replace("N", number)) == problem
    }

    for word in ["{digits}mm", "{digits}.1.1", "0.{digits}", "1e-{count}"] {
      expect problem_on_line_3(line.replace("N", word)) == :bad_number
    }
  }
}

expect Material.all.all(material => Problem.bad_material.message.contains(material.name))
expect Weave.all.all(weave => Problem.bad_weave.message.contains(weave.name))

test "lines that are out of place" {
  cut = "wedge z through 0,0,0 from 0 to 90\n"
  expect parse("") fails Mistake { line_number: 1, problem: :no_parts }
  expect parse(cut + cut) fails Mistake { line_number: 2, problem: :second_wedge }
  expect parse("add block 0,0,0 1,1,1") fails Mistake { line_number: 1, problem: :outside_part }
  expect parse("part a brass\nsubtract block 0,0,0 1,1,1") fails Mistake {
    line_number: 2,
    problem: :subtract_first,
  }
}

test "a line that's read in one pass means what its words do" (seed: u64) {
  var rng = random.new(seed)
  for usual in [
    "  subtract cylinder -1.5,20,0.125 -1.5,20,0.12 diameter 0.4",
    "add sphere 10000,-9999.999,0 diameter 1",
  ] {
    expect usual_lines.step(usual) is not none
    for _ in 0..50 {
      var line = copy usual.bytes
      for _ in 0..rng.below(3) {
        at = rng.below(line.size)
        if rng.chance(0.5) {
          line.remove(at)
        } else {
          line.insert(at + 1, "0019.-+, e#\t"[rng.below(12)])
        }
      }

      step = usual_lines.step(line) else continue
      var reader = Reader()
      for each in ["part a brass", "add block 0,0,0 1,1,1"] { reader.add_line(each) }
      text = line.utf8_lossy()
      reader.read_words(text.words().list(), 3)
      expect reader.scene.parts[0].steps[1] == step
    }
  }
}
