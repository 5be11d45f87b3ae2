// Where each of a scene's shapes is in the picture, roughly.
import ./camera { Camera, Side, ticks_per_micrometre }
import ./fits { Suspect }
import ./scene { Extent, Scene, Shape }
import ./sight { PartIndex }
import ./solids
import ./spans { Depth }

// The pixels from `start` up to but not including `end`, across or down the picture.
pub data Run { start: i16, end: i16 }

pub inline fn Run.meets(self, other: Run) -> Bool { (@start < other.end) & (other.start < @end) }

pub inline fn Run.length(self) -> Int { Int(@end) - Int(@start) }

// One step of one part, and a box in view space that holds its shape.
pub data Item {
  part: PartIndex,
  step: u32,
  is_hole: Bool = false,
  columns: Run = Run { start: 0, end: 0 },
  rows: Run = Run { start: 0, end: 0 },
  near: Depth = 0,
  far: Depth = 0,
}

// There's an item for each step of each part, in order. Without `suspects`, any parts may overlap.
pub data Stage {
  scene: read Scene,
  camera: Camera,
  items: List<Item>,
  // The rows that each bundle of items reaches.
  bundles: List<Run>,
  suspects: List<Suspect>?,
}

const bundle_size = 32

pub fn Stage.new(scene: Scene, camera: Camera) -> Stage {
  var items = List<Item>()
  items.reserve_exact(scene.parts.sum(part => part.steps.size))
  for index, part in scene.parts {
    for step in 0..part.steps.size { items.push(Item { part: PartIndex(index), step: u32(step) }) }
  }

  items.parallel_chunks(512, (_, edit chunk) => {
    for edit item in chunk { item.locate(scene, camera) }
  })

  bundles = items.chunks(bundle_size).map(bundle => rows_of(bundle))
  Stage { scene, camera, items, bundles, suspects: fits.suspects(scene.parts) }
}

fn rows_of(items: [Item]) -> Run {
  var all = items[0].rows
  for item in items {
    all = Run { start: min(all.start, item.rows.start), end: max(all.end, item.rows.end) }
  }

  all
}

// Visits the items that reach some rows, in order.
pub inline fn Stage.each_item_in(self, rows: Run, visit: fn(u32)) {
  for number, bundle in @bundles {
    if not bundle.meets(rows) { continue }
    for index, item in @items.chunk_up_to(number, bundle_size) {
      if item.rows.meets(rows) { visit(u32(number * bundle_size + index)) }
    }
  }
}

// Water may mark any pixel, so then every tile is traced.
pub inline fn Stage.has_water(self) -> Bool { not @scene.waters.is_empty() }

pub fn Stage.shape(self, item: Item) -> read Shape {
  @scene.parts[item.part].steps[item.step].shape
}

fn Item.locate(edit self, scene: Scene, camera: Camera) {
  step = scene.parts[@part].steps[@step]
  @is_hole = step.operation is :subtract
  @columns = run(step.shape.extent(camera.right), camera.left, camera.pitch, camera.width)
  @rows = run(step.shape.extent(camera.down), camera.top, camera.pitch, camera.height)
  depths = step.shape.extent(camera.forward)
  @near = solids.to_tick(depths.low * ticks_per_micrometre) - depth_margin
  @far = solids.to_tick(depths.high * ticks_per_micrometre) + depth_margin
}

// Boxes are too large by this many pixels and ticks, which is far more than any rounding.
const margin = 0.125
const depth_margin = 10

// A hole may reach outside the picture, and that part of it is left out.
fn run(extent: Extent, origin: F64, pitch: F64, size: Side) -> Run {
  Run {
    start: i16(((extent.low - origin) / pitch + (1.0 - margin)).to_int_clamped(0, size)),
    end: i16(((extent.high - origin) / pitch + (1.0 + margin)).to_int_clamped(0, size)),
  }
}
