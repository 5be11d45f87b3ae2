// Reads a scene from text. README.md describes the format.
import ./numbers
import ./scene {
  Angle, Axis, Coordinate, Diameter, Material, Opening, Part, Point, Scene, Shape, Step, Water,
  Weave, Wedge,
}
import ./usual_lines

pub table Problem | message: Str {
  unknown_line    | "expected part, add, subtract, wedge, stopper, water or hatch"
  bad_part        | "expected: part NAME MATERIAL"
  bad_name        | "a part's name can't have control characters"
  bad_material    | "the material must be brass, bronze, copper, steel, rubber or ptfe"
  repeated_name   | "another part has this name"
  empty_part      | "this part has no shapes"
  outside_part    | "a shape must come after a part line"
  subtract_first  | "a part must begin with an added shape"
  unknown_shape   | "expected block, cylinder or sphere"
  bad_block       | "expected: block X,Y,Z X,Y,Z"
  bad_cylinder    | "expected: cylinder X,Y,Z X,Y,Z diameter D"
  bad_sphere      | "expected: sphere X,Y,Z diameter D"
  bad_point       | "expected a point, as X,Y,Z with no spaces"
  bad_number      | "expected a number with at most three decimal places"
  bad_coordinate  | "a coordinate must be from -10000 to 10000 mm"
  bad_diameter    | "a diameter must be from 0.001 to 10000 mm"
  flat_block      | "a block's corners must differ in x, in y and in z"
  flat_cylinder   | "a cylinder's ends must differ"
  bad_wedge       | "expected: wedge AXIS through X,Y,Z from DEGREES to DEGREES"
  bad_axis        | "the axis must be x, y or z"
  bad_angle       | "an angle must be from -360 to 360 degrees"
  bad_opening     | "the second angle must be above the first, by at most 180 degrees"
  second_wedge    | "there can only be one wedge"
  bad_water       | "expected: water NAME from X,Y,Z, and then perhaps: to X,Y,Z X,Y,Z ..."
  bad_water_name  | "a water's name can't have control characters"
  repeated_water  | "another water has this name"
  bad_hatch       | "expected: hatch MATERIAL WEAVE"
  bad_weave       | "the weave must be rising, falling, crossed, steep, shallow or grid"
  second_hatch    | "this material already has a hatch line"
  no_parts        | "the scene has no parts"
}

pub data Mistake { line_number: Int, problem: Problem }

// Takes a file a line at a time, so that its text needn't be kept.
pub type Reader {
  scene: Scene = Scene { parts: [], wedge: none },
  // The line on which each part was named.
  part_lines: Map<Text, Int> = Map(),
  water_names: Set<Text> = Set(),
  line_count: Size = 0,
  first_mistake: Mistake? = none,
}

pub fn Reader.new() -> Reader { Reader {} }

pub fn parse(text: Str) -> Scene {
  var reader = Reader()
  for line in text.lines() { reader.add_line(line) }
  reader.finish()
}

pub fn Reader.add_line(edit self, line: Str) {
  @line_count += 1
  if @first_mistake is not none { return }
  @read_line(line) catch problem {
    @first_mistake = Mistake { line_number: @line_count, problem }
  }
}

pub fn Reader.finish(take self) -> Scene {
  if @first_mistake is some(mistake) { fail mistake }
  if @scene.parts.is_empty() {
    fail Mistake { line_number: max(@line_count, 1), problem: :no_parts }
  }

  if @scene.parts.first_where(part => part.steps.is_empty()) is some(part) {
    fail Mistake { line_number: @part_lines[part.name], problem: :empty_part }
  }

  @scene
}

fn Reader.read_line(edit self, line: Str) {
  if usual_lines.step(line) is some(step) { return @push_step(step) }
  (code, _) = (if @line_count == 1 { line.trim_prefix("\u{feff}") } else { line }).cut('#')
  @read_words(code.words().list(), @line_count)
}

fn Reader.read_words(edit self, words: [Str], line_number: Int) {
  match words {
    [] => {}
    ["part", name, material] => @begin_part(name, material, line_number)
    ["part", ..] => fail Problem.bad_part
    ["add", ..] => @push_step(Step { operation: :add, shape: shape(words[1..]) })
    ["subtract", ..] => @push_step(Step { operation: :subtract, shape: shape(words[1..]) })
    ["wedge", axis, "through", through, "from", start, "to", end] => {
      if @scene.wedge is not none { fail Problem.second_wedge }
      @scene.wedge = wedge(axis, through, start, end)
    }
    ["wedge", ..] => fail Problem.bad_wedge
    ["stopper", ..] => @scene.stoppers.push(shape(words[1..]))
    ["water", name, "from", source] => @add_water(name, source, [], line_number)
    ["water", name, "from", source, "to", _, ..] =>
      @add_water(name, source, words[5..], line_number)
    ["water", ..] => fail Problem.bad_water
    ["hatch", material, weave] => @name_weave(material, weave)
    ["hatch", ..] => fail Problem.bad_hatch
    else => fail Problem.unknown_line
  }
}

fn Reader.begin_part(edit self, name: Str, material_name: Str, line_number: Int) {
  if not is_printable(name) { fail Problem.bad_name }
  if @part_lines.has(name) { fail Problem.repeated_name }
  material = Material.from_name(material_name) else fail Problem.bad_material
  @part_lines[name] = line_number
  @scene.parts.push(Part { name, material, steps: [] })
}

fn Reader.add_water(edit self, name: Str, source: Str, targets: [Str], line_number: Int) {
  if not is_printable(name) { fail Problem.bad_water_name }
  if @water_names.has(name) { fail Problem.repeated_water }
  @water_names.add(name)
  @scene.waters.push(Water {
    name,
    source: point(source),
    targets: targets.map(word => point(word)),
    line_number,
  })
}

fn Reader.name_weave(edit self, material_name: Str, weave_name: Str) {
  material = Material.from_name(material_name) else fail Problem.bad_material
  weave = Weave.from_name(weave_name) else fail Problem.bad_weave
  if @scene.weaves.has(material) { fail Problem.second_hatch }
  @scene.weaves[material] = weave
}

// The report prints names on a terminal.
fn is_printable(name: Str) -> Bool { not name.char_list().any(char => char.is_unsafe_to_print()) }

fn Reader.push_step(edit self, step: Step) {
  if @scene.parts.is_empty() { fail Problem.outside_part }
  edit steps = @scene.parts[@scene.parts.size - 1].steps
  if steps.is_empty() and step.operation is :subtract { fail Problem.subtract_first }
  steps.push(step)
}

fn shape(words: [Str]) -> Shape {
  match words {
    ["block", corner, opposite] => block(point(corner), point(opposite))
    ["cylinder", start, end, "diameter", size] => cylinder(point(start), point(end), diameter(size))
    ["sphere", center, "diameter", size] => :sphere(point(center), diameter(size))
    ["block", ..] => fail Problem.bad_block
    ["cylinder", ..] => fail Problem.bad_cylinder
    ["sphere", ..] => fail Problem.bad_sphere
    else => fail Problem.unknown_shape
  }
}

fn block(corner: Point, opposite: Point) -> Shape {
  var low = corner, high = opposite
  for axis in 0..3 {
    if corner[axis] == opposite[axis] { fail Problem.flat_block }
    low[axis] = min(corner[axis], opposite[axis])
    high[axis] = max(corner[axis], opposite[axis])
  }

  :block(low, high)
}

fn cylinder(start: Point, end: Point, size: Diameter) -> Shape {
  if start == end { fail Problem.flat_cylinder }
  :cylinder(start, end, size)
}

fn wedge(axis: Str, through: Str, start: Str, end: Str) -> Wedge {
  Wedge {
    axis: Axis.from_name(axis) else fail Problem.bad_axis,
    through: point(through),
    start: angle(start),
    opening: Opening.of(angle(end) - angle(start)) else fail Problem.bad_opening,
  }
}

fn point(word: Str) -> Point {
  [x, y, z] = word.split(',').list() else fail Problem.bad_point
  [coordinate(x), coordinate(y), coordinate(z)]
}

const max_mm = scene.max_length / scene.micrometres_per_mm
const max_degrees = scene.max_angle / scene.degree

fn coordinate(word: Str) -> Coordinate {
  if numbers.is_beyond(word, max_mm) { fail Problem.bad_coordinate }
  Coordinate(thousandths(word))
}

fn diameter(word: Str) -> Diameter {
  if numbers.is_beyond(word, max_mm) { fail Problem.bad_diameter }
  Diameter.of(thousandths(word)) else fail Problem.bad_diameter
}

fn angle(word: Str) -> Angle {
  if numbers.is_beyond(word, max_degrees) { fail Problem.bad_angle }
  Angle(thousandths(word))
}

type Number = Decimal(3)

// A fourth decimal place is refused, since rounding it could make or hide an overlap.
fn thousandths(word: Str) -> Int {
  number = Number.read(word) else fail Problem.bad_number
  number.units
}
