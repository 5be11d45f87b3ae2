// Finds the open nodes, a plot of upright columns at a time, and only where water comes.
import vectors { vec3 }
import ./barriers { Barrier, Barriers, Choice }
import ./cuboids { Cuboid }
import ./forms { Leg }
import ./lattice { Lattice, Node }
import ./scene { Vector, triple, vector }

// In columns.
const plot_side = 16

// A box of nodes with nothing solid among them. It's one column across, or else a whole plot.
pub data Cell { x: i32, y: i32, side: i32, bottom: i32, top: i32 }

pub fn Cell.low(self) -> Node { [@x, @y, @bottom] }

pub fn Cell.high(self) -> Node { [@x + @side - 1, @y + @side - 1, @top] }

pub fn Cell.middle(self) -> Node { triple(axis => (@low()[axis] + @high()[axis]) / 2) }

// A place in the survey's list of cells.
pub type CellNumber = u32

pub data Spot { cell: CellNumber, node: Node }

data Plot {
  // The barriers within two columns of it.
  near: List<u32>,
  // Where each column's cells begin, and where the last one's end. They rise. If all the columns
  // are alike, they count as one.
  starts: List<CellNumber>,
}

pub type Survey {
  pub readonly barriers: Barriers,
  pub readonly lattice: Lattice,
  // The levels of nodes that are just below and just above everything solid.
  floor: Int,
  ceiling: Int,
  // For each row of plots along y, the barriers that are near it.
  rows: Map<Int, List<u32>> = Map(),
  plots: Map<(Int, Int), Plot> = Map(),
  pub readonly cells: List<Cell> = [],
}

pub fn Survey.new(take barriers: Barriers, lattice: Lattice) -> Survey {
  (floor, ceiling) =
    (lattice.below(barriers.bounds.low)[2], lattice.below(barriers.bounds.high)[2] + 1)
  Survey { barriers, lattice, floor, ceiling }
}

// Whether there's nothing at all above a cell, or else below it.
pub fn Survey.is_unbounded(self, cell: Cell) -> Bool {
  cell.bottom == @floor or cell.top == @ceiling
}

fn plot_of(x: Int, y: Int) -> (Int, Int) { (x.floor_div(plot_side), y.floor_div(plot_side)) }

pub fn Cell.shares_plot(self, other: Cell) -> Bool { plot_of(@x, @y) == plot_of(other.x, other.y) }

// Surveys the columns from `low` to `high` and those next to them, unless that's been done.
pub fn Survey.cover(edit self, low: Node, high: Node) {
  (first, last) = (plot_of(low[0] - 1, low[1] - 1), plot_of(high[0] + 1, high[1] + 1))
  for x in first.0..=last.0 {
    for y in first.1..=last.1 {
      if not @plots.has((x, y)) { @add_plot(x * plot_side, y * plot_side) }
    }
  }
}

fn Survey.add_plot(edit self, left: Int, front: Int) {
  bounds = Cuboid {
    low: @lattice.position([left - 2, front - 2, @floor]),
    high: @lattice.position([left + plot_side + 1, front + plot_side + 1, @ceiling]),
  }

  near_row = @rows.get_or_insert_by(left, () => {
    @barriers.all.filter(at => @barriers.list[at].bounds.meets_in_x(bounds))
  })

  near = near_row.filter(at => may_reach(@barriers.list[at], bounds))
  side = if near.all(at => is_level_across(@barriers.list[at], bounds)) { plot_side } else { 1 }
  var starts: List<CellNumber> = [CellNumber(@cells.size)]
  for y in front..front + plot_side by side {
    for x in left..left + plot_side by side {
      @add_column(x, y, side, near)
      starts.push(CellNumber(@cells.size))
    }
  }

  @plots[plot_of(left, front)] = Plot { near, starts }
}

// A slanted cylinder's box is mostly empty, so it's measured from its axis too, as seen from above.
inline fn may_reach(barrier: Barrier, plot: Cuboid) -> Bool {
  if not barrier.bounds.meets(plot) { return false }
  :cylinder(start, end, diameter) = barrier.shape else return true
  along = (vector(end) - vector(start)).xy().normalize_or_zero()
  distance = along.cross((plot.low.mix(plot.high, 0.5) - vector(start)).xy()).abs()
  2.0 * distance <= F64(diameter) + (plot.high - plot.low).xy().length()
}

// Whether a shape has the same heights all over a plot.
fn is_level_across(barrier: Barrier, plot: Cuboid) -> Bool {
  (lower, upper) = match barrier.shape {
    :block(low, high) => (low, high)
    :cylinder(start, end, _) if start[..2] == end[..2] => (start, end)
    else => return false
  }

  [plot.low.x, plot.high.x].all(x => {
    [plot.low.y, plot.high.y].all(y => {
      corner = vec3(x, y, F64(lower[2] + upper[2]) / 2.0)
      barrier.form.cross(Leg { start: corner, end: corner }) is not none
    })
  })
}

fn Survey.add_column(edit self, x: Int, y: Int, side: Int, near: Choice) {
  leg = @lattice.leg([x, y, @floor], [x, y, @ceiling])
  var blockages = @barriers.blockages(near, leg)
  blockages.sort_by(blockage => blockage.near)
  var rest = Cell { x: i32(x), y: i32(y), side: i32(side), bottom: i32(@floor), top: i32(@ceiling) }
  for blockage in blockages {
    top = i32(@lattice.below(leg.point_at(blockage.near))[2])
    if rest.bottom <= top { @cells.push(Cell { ..rest, top }) }
    rest.bottom = max(rest.bottom, i32(@lattice.below(leg.point_at(blockage.far))[2] + 1))
  }

  @cells.push(rest)
}

// Visits the surveyed cells that have one of a column's nodes from `bottom` to `top`.
pub inline fn Survey.each_cell_at(
  self,
  x: Int,
  y: Int,
  bottom: Int,
  top: Int,
  visit: fn(CellNumber),
) {
  plot = @plots.get(plot_of(x, y)) else return
  column = if plot.starts.size == 2 {
    0
  } else {
    y.floor_mod(plot_side) * plot_side + x.floor_mod(plot_side)
  }

  (start, end) = (Int(plot.starts[column]), Int(plot.starts[column + 1]))
  for number in start + @cells[start..end].partition_point(cell => cell.top < bottom)..end {
    if @cells[number].bottom > top { break }
    visit(CellNumber(number))
  }
}

pub fn Survey.cell_at(self, node: Node) -> CellNumber? {
  var found: CellNumber? = none
  @each_cell_at(node[0], node[1], node[2], node[2], cell => { found = cell })
  found
}

// Visits the cells that are a step from one, along x or y. A wide one may come several times.
pub inline fn Survey.each_neighbor(self, cell: Cell, visit: fn(CellNumber)) {
  Cell { x, y, side, bottom, top } = cell
  for k in 0..side {
    for (across, along) in [(side, k), (-1, k), (k, side), (k, -1)] {
      @each_cell_at(x + across, y + along, bottom, top, visit)
    }
  }
}

// A clear step from a cell to its neighbor. There may be a foil between them, with a hole at any
// level, so they're all tried, from `first_level` on.
pub fn Survey.step_between(self, from: Cell, to: Cell, first_level: Int) -> Leg? {
  var end = triple(axis => from.low()[axis].clamp(to.low()[axis], to.high()[axis]))
  var start = triple(axis => end[axis].clamp(from.low()[axis], from.high()[axis]))
  near = @plots[plot_of(from.x, from.y)].near
  bottom = Int(max(from.bottom, to.bottom))
  count = min(from.top, to.top) + 1 - bottom
  for tried in 0..count {
    start[2] = bottom + (first_level - bottom + tried).floor_mod(count)
    end[2] = start[2]
    step = @lattice.leg(start, end)
    if @barriers.is_clear(near, step) { return step }
  }

  none
}

pub fn Survey.are_joined(self, from: Cell, to: Cell) -> Bool {
  middle = (max(from.bottom, to.bottom) + min(from.top, to.top)) / 2
  @step_between(from, to, middle) is not none
}

// The first wanted cell that a clear leg joins to a point, at its nearest node or at one of the 26
// around that. Those include the nearest node of any ball that touches the point.
pub inline fn Survey.spot_beside(self, point: Vector, is_wanted: fn(CellNumber) -> Bool) -> Spot? {
  [x, y, height] = @lattice.nearest(point)
  z = height.clamp(@floor, @ceiling)  // The columns stop where there's only open space beyond.
  for across in [x, x - 1, x + 1] {
    for along in [y, y - 1, y + 1] {
      for level in [z, z - 1, z + 1] {
        node = [across, along, level]
        cell = @cell_at(node) else continue
        if is_wanted(cell) and @can_see(point, node) { return Spot { cell, node } }
      }
    }
  }

  none
}

fn Survey.can_see(self, point: Vector, node: Node) -> Bool {
  leg = Leg { start: point, end: @lattice.position(node) }
  @barriers.is_clear(@plots[plot_of(node[0], node[1])].near, leg)
}
