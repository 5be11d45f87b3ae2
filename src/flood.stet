// Spreads water from cell to cell, by clear steps, until it's filled its space or got out.
import ./forms { Leg }
import ./lattice { Node }
import ./scene { Vector, vector }
import ./survey { Cell, CellNumber, OpenNode, Survey }

// A water's place in the scene's list.
pub type WaterNumber = u32

const dry = u32.max_value()

pub type Floods {
  pub readonly survey: Survey,
  // For each cell, the first water that filled it, or else `dry`.
  marks: List<WaterNumber> = [],
}

pub fn Floods.new(take survey: Survey) -> Floods { Floods { survey } }

// `from` is the place in the trail that the water came from.
pub data Visit { cell: CellNumber, from: u32 }

// If the water leaks, `exit` runs from the trail's last cell to the outside.
pub data Spread { trail: List<Visit>, exit: Leg? }

// Between two vast stoppers, water could go a long way before it had nothing above or below it. So
// once in this many cells, it looks for an exit anyway.
const cells_per_look = 4096

// A water that leaks leaves its cells dry.
pub fn Floods.spread(edit self, start: CellNumber, water: WaterNumber) -> Spread {
  var trail: List<Visit> = [Visit { cell: start, from: 0 }], done = 0
  @marks[start] = water

  // These are places in the trail. A plot is finished while it's in the cache, before the next.
  var in_plot = Deque<u32>(), elsewhere = Deque<u32>()
  in_plot.push_back(0)
  while (in_plot.pop_front() else elsewhere.pop_front()) is some(from) {
    cell = @survey.cells[trail[from].cell]
    should_look = @survey.is_unbounded(cell) or done % cells_per_look == 0
    if should_look and @exit_from(cell) is some(exit) {
      for visit in trail { @marks[visit.cell] = dry }
      trail.truncate(from + 1)
      return Spread { trail, exit }
    }

    if cell.is_at_border() { @cover(cell.low(), cell.high()) }
    @survey.each_neighbor(cell, next => {
      if @marks[next] == dry and @survey.are_joined(cell, @survey.cells[next]) {
        @marks[next] = water
        edit waiting = if cell.shares_plot(@survey.cells[next]) { in_plot } else { elsewhere }
        waiting.push_back(u32(trail.size))
        trail.push(Visit { cell: next, from })
      }
    })

    done += 1
  }

  Spread { trail, exit: none }
}

fn Floods.cover(edit self, low: Node, high: Node) {
  @survey.cover(low, high)
  @marks.grow_to(@survey.cells.size, dry)
}

// It only looks along the lattice, so it finds no leak that spreading wouldn't.
fn Floods.exit_from(self, cell: Cell) -> Leg? {
  middle = @survey.lattice.position(cell.middle())
  for axis in scene.axes {
    for sign in [1.0, -1.0] {
      if @survey.barriers.escape(middle, vector(axis).scale(sign)) is some(leg) { return leg }
    }
  }

  none
}

// It's only none where the ball wouldn't fit.
pub fn Floods.open_node_for(edit self, point: Vector) -> OpenNode? {
  node = @survey.lattice.nearest(point)
  @cover(node, node)
  @survey.open_node_beside(point, _ => true)
}

pub fn Floods.water_in(self, cell: CellNumber) -> WaterNumber? {
  if @marks[cell] == dry { none } else { @marks[cell] }
}

pub fn Floods.water_at(self, point: Vector) -> WaterNumber? {
  beside = try @survey.open_node_beside(point, cell => @marks[cell] != dry)
  @water_in(beside.cell)
}
