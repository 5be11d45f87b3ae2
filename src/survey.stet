// Finds the open nodes, a plot of upright columns at a time, and only where water comes.
import vectors { vec3 }
import ./barriers { Barrier, Barriers, Blockage, Blocking, Bundle, Choice }
import ./cuboids { Cuboid }
import ./forms { Leg }
import ./lattice { Lattice, Node }
import ./scene { Vector, triple, vector }

// In columns.
const plot_side = 16

// A box of nodes with nothing solid among them.
pub type Cell {
  x: i32,
  y: i32,
  pub readonly bottom: i32,
  pub readonly top: i32,
  // There can be tens of millions of cells, and a plain CellWidth would make each a fifth larger.
  // Only `new` and `width` know how it's packed.
  packed_width: u32,
}

// A cell is a whole plot across, or else it's in one column of a storey.
type CellWidth = plot | column(StoreyNumber)

// A place in the survey's list of storeys.
type StoreyNumber = u32

inline fn Cell.new(x: Int, y: Int, levels: Levels, width: CellWidth) -> Cell {
  packed_width: u32 = if width is :column(storey) { storey + 1 } else { 0 }
  Cell { x: i32(x), y: i32(y), bottom: i32(levels.bottom), top: i32(levels.top), packed_width }
}

inline fn Cell.width(self) -> CellWidth {
  if @packed_width == 0 { :plot } else { :column(@packed_width - 1) }
}

fn Cell.side(self) -> Int {
  if @width() is :plot { plot_side } else { 1 }
}

pub fn Cell.low(self) -> Node { [@x, @y, @bottom] }

pub fn Cell.high(self) -> Node { [@x + @side() - 1, @y + @side() - 1, @top] }

pub fn Cell.middle(self) -> Node { triple(axis => (@low()[axis] + @high()[axis]) / 2) }

// A place in the survey's list of cells.
pub type CellNumber = u32

pub data OpenNode { cell: CellNumber, node: Node }

// The levels of nodes from one to another.
data Levels { bottom: Int, top: Int }

fn Levels.meets(self, other: Levels) -> Bool { @bottom <= other.top and other.bottom <= @top }

// Levels at which a plot's columns may differ. Every column is blocked just below and above them.
data Storey {
  levels: Levels,
  // Those at which there's nothing solid within two columns of the plot.
  open: List<Levels>,
  // Those of the plot's barriers that reach these levels.
  near: List<u32>,
  // Where each column's cells begin, and where the last one's end. They rise. It's empty until the
  // storey is surveyed.
  starts: List<CellNumber> = [],
}

data Plot {
  // The barriers within two columns of it.
  near: List<u32>,
  // Where its wide cells and its storeys begin and end, in the survey's lists. Both rise.
  wide: (Size, Size),
  storeys: (Size, Size),
}

pub type Survey {
  pub readonly barriers: Barriers,
  pub readonly lattice: Lattice,
  // The levels of nodes that are just below and just above everything solid.
  floor: Int,
  ceiling: Int,
  // For each row of plots along y, the barriers that are near it.
  rows: Map<Int, List<u32>> = Map(),
  plots: Map<(Int, Int), Plot> = Map(),
  storeys: List<Storey> = [],
  pub readonly cells: List<Cell> = [],
}

pub fn Survey.new(take barriers: Barriers, lattice: Lattice) -> Survey {
  (floor, ceiling) =
    (lattice.below(barriers.bounds.low)[2], lattice.below(barriers.bounds.high)[2] + 1)
  Survey { barriers, lattice, floor, ceiling }
}

// Whether there's nothing at all above a cell, or else below it.
pub fn Survey.is_unbounded(self, cell: Cell) -> Bool {
  cell.bottom == @floor or cell.top == @ceiling
}

fn plot_of(x: Int, y: Int) -> (Int, Int) { (x.floor_div(plot_side), y.floor_div(plot_side)) }

pub fn Cell.shares_plot(self, other: Cell) -> Bool { plot_of(@x, @y) == plot_of(other.x, other.y) }

// Surveys the nodes from `low` to `high` and those next to them, unless that's been done.
pub fn Survey.cover(edit self, low: Node, high: Node) {
  (first, last) = (plot_of(low[0] - 1, low[1] - 1), plot_of(high[0] + 1, high[1] + 1))
  levels = Levels { bottom: min(low[2], @ceiling) - 1, top: max(high[2], @floor) + 1 }
  for x in first.0..=last.0 {
    for y in first.1..=last.1 {
      if not @plots.has((x, y)) { @add_plot(x * plot_side, y * plot_side) }
      (start, end) = @storeys_at(@plots[(x, y)], levels)
      for at in start..end {
        if @storeys[at].starts.is_empty() {
          @add_columns(x * plot_side, y * plot_side, StoreyNumber(at))
        }
      }
    }
  }
}

// Whether a cell has neighbors in other plots, which may not have been surveyed.
pub fn Cell.is_at_border(self) -> Bool {
  [@x, @y].any(place => not (0 < Int(place).floor_mod(plot_side) < plot_side - 1))
}

// Where those of a plot's storeys that have some levels begin and end.
inline fn Survey.storeys_at(self, plot: Plot, levels: Levels) -> (Int, Int) {
  (first, last) = plot.storeys
  start = first + @storeys[first..last].partition_point(storey => storey.levels.top < levels.bottom)
  var end = start
  while end < last and @storeys[end].levels.bottom <= levels.top { end += 1 }
  (start, end)
}

// Finds its wide cells, and leaves its storeys' columns for later.
fn Survey.add_plot(edit self, left: Int, front: Int) {
  bounds = Cuboid {
    low: @lattice.position([left - 2, front - 2, @floor]),
    high: @lattice.position([left + plot_side + 1, front + plot_side + 1, @ceiling]),
  }

  near = @barriers_reaching(bounds, left)
  (first_cell, first_storey) = (@cells.size, @storeys.size)
  for gap in take @gaps(bounds, near) {
    if gap.is_alike_all_over() {
      @cells.push(Cell(left, front, gap.levels, :plot))
    } else {
      reaching = near.filter(at => @reaches(@barriers.list[at], gap.levels))
      @storeys.push(Storey { levels: gap.levels, open: gap.open, near: reaching })
    }
  }

  @plots[plot_of(left, front)] = Plot {
    near,
    wide: (first_cell, @cells.size),
    storeys: (first_storey, @storeys.size),
  }
}

// `left` is the plot's first column, which all its row shares.
fn Survey.barriers_reaching(edit self, plot: Cuboid, left: Int) -> List<u32> {
  near_row = @rows.get_or_insert_by(left, () => {
    @barriers.all.filter(at => @barriers.list[at].bounds.meets_in_x(plot))
  })

  near_row.filter(at => may_reach(@barriers.list[at], plot))
}

// The levels between two blockages that each stop all of a plot's columns. Nothing stops any of
// them at those that are `open`.
data Gap { levels: Levels, open: List<Levels> }

// Every upright leg through the plot is clear at the `open` levels, and blocked just beyond the
// gap's. So if those levels are the same, each column has just that run of open nodes. There's no
// foil between two columns either, since the legs there are in the bundle too.
fn Gap.is_alike_all_over(self) -> Bool { @open == [@levels] }

// From the bottom up.
fn Survey.gaps(self, plot: Cuboid, near: Choice) -> List<Gap> {
  middle = Leg {
    start: plot.point_at(vec3(0.5, 0.5, 0.0)),
    end: plot.point_at(vec3(0.5, 0.5, 1.0)),
  }

  columns = Bundle { middle, reach: middle.start - plot.low }
  open_in_all = @levels_left(near, columns, :any_leg)
  @levels_left(near, columns, :every_leg)
    .map(levels => Gap { levels, open: open_in_all.filter(open => open.meets(levels)) })
}

// What an upright bundle's blockages leave.
fn Survey.levels_left(self, near: Choice, columns: Bundle, blocking: Blocking) -> List<Levels> {
  blockages = @barriers.bundle_blockages(near, columns, blocking)
  all = Levels { bottom: @floor, top: @ceiling }
  var runs = List<Levels>()
  each_run(@lattice, columns.middle, blockages, all, run => runs.push(run))
  runs
}

fn Survey.reaches(self, barrier: Barrier, levels: Levels) -> Bool {
  heights = @lattice.leg([0, 0, levels.bottom - 1], [0, 0, levels.top + 1])
  barrier.bounds.low.z <= heights.end.z and heights.start.z <= barrier.bounds.high.z
}

// A slanted cylinder's box is mostly empty, so it's measured from its axis too, as seen from above.
inline fn may_reach(barrier: Barrier, plot: Cuboid) -> Bool {
  if not barrier.bounds.meets(plot) { return false }
  :cylinder(start, end, diameter) = barrier.shape else return true
  along = (vector(end) - vector(start)).xy().normalize_or_zero()
  distance = along.cross((plot.low.mix(plot.high, 0.5) - vector(start)).xy()).abs()
  2.0 * distance <= F64(diameter) + (plot.high - plot.low).xy().length()
}

fn Survey.add_columns(edit self, left: Int, front: Int, number: StoreyNumber) {
  edit storey = @storeys[number]
  storey.starts.reserve_exact(plot_side * plot_side + 1)
  storey.starts.push(CellNumber(@cells.size))
  for y in front..front + plot_side {
    for x in left..left + plot_side {
      leg = @lattice.leg([x, y, @floor], [x, y, @ceiling])
      blockages = @barriers.blockages(storey.near, leg)
      each_run(
        @lattice,
        leg,
        blockages,
        storey.levels,
        run => @cells.push(Cell(x, y, run, :column(number))),
      )
      storey.starts.push(CellNumber(@cells.size))
    }
  }
}

// Visits what an upright leg's blockages leave of some levels, from the bottom up.
inline fn each_run(
  nodes: Lattice,
  leg: Leg,
  take blockages: List<Blockage>,
  levels: Levels,
  visit: fn(Levels),
) {
  blockages.sort_by(blockage => blockage.near)
  var rest = levels
  for blockage in blockages {
    top = min(rest.top, nodes.below(leg.point_at(blockage.near))[2])
    if rest.bottom <= top { visit(Levels { ..rest, top }) }
    rest.bottom = max(rest.bottom, nodes.below(leg.point_at(blockage.far))[2] + 1)
  }

  if rest.bottom <= rest.top { visit(rest) }
}

// Visits the surveyed cells that have one of a column's nodes from `bottom` to `top`.
pub inline fn Survey.each_cell_at(
  self,
  x: Int,
  y: Int,
  bottom: Int,
  top: Int,
  visit: fn(CellNumber),
) {
  @each_cell_along(Columns { x, y }, Levels { bottom, top }, visit)
}

// Columns that are side by side in one plot. They run from `x` and `y`, along y or else along x.
data Columns { x: Int, y: Int, count: Int = 1, is_along_y: Bool = false }

// A wide cell is visited once, however many of the columns it has.
inline fn Survey.each_cell_along(self, columns: Columns, levels: Levels, visit: fn(CellNumber)) {
  Columns { x, y, count, is_along_y } = columns
  plot = @plots.get(plot_of(x, y)) else return
  @each_cell_among(plot.wide.0, plot.wide.1, levels, visit)
  (start, end) = @storeys_at(plot, levels)
  for storey in @storeys[start..end] {
    for k in 0..count {
      @each_cell_in(storey, x + k * Int(not is_along_y), y + k * Int(is_along_y), levels, visit)
    }
  }
}

inline fn Survey.each_cell_in(
  self,
  storey: Storey,
  x: Int,
  y: Int,
  levels: Levels,
  visit: fn(CellNumber),
) {
  if storey.starts.is_empty() { return }
  column = y.floor_mod(plot_side) * plot_side + x.floor_mod(plot_side)
  @each_cell_among(storey.starts[column], storey.starts[column + 1], levels, visit)
}

inline fn Survey.each_cell_among(
  self,
  start: Int,
  end: Int,
  levels: Levels,
  visit: fn(CellNumber),
) {
  for number in start + @cells[start..end].partition_point(cell => cell.top < levels.bottom)..end {
    if @cells[number].bottom > levels.top { break }
    visit(CellNumber(number))
  }
}

pub fn Survey.cell_at(self, node: Node) -> CellNumber? {
  var found: CellNumber? = none
  @each_cell_at(node[0], node[1], node[2], node[2], cell => { found = cell })
  found
}

// Visits the cells that are a step from one, along x or y.
pub inline fn Survey.each_neighbor(self, cell: Cell, visit: fn(CellNumber)) {
  (side, levels) = (cell.side(), Levels { bottom: cell.bottom, top: cell.top })
  for (across, along) in [(side, 0), (-1, 0), (0, side), (0, -1)] {
    (x, y) = (cell.x + across, cell.y + along)
    if cell.width() is :column(storey) and plot_of(x, y) == plot_of(cell.x, cell.y) {
      @each_cell_in(@storeys[storey], x, y, levels, visit)  // This saves looking up the plot.
    } else {
      @each_cell_along(Columns { x, y, count: side, is_along_y: along == 0 }, levels, visit)
    }
  }
}

// They include all that a step from the cell may meet.
inline fn Survey.barriers_near(self, cell: Cell) -> Choice {
  match cell.width() {
    :plot => @plots[plot_of(cell.x, cell.y)].near
    :column(storey) => @storeys[storey].near
  }
}

// A clear step from a cell to its neighbor. There may be a foil between them, with a hole at any
// level, so they're all tried, from `first_level` on.
pub fn Survey.step_between(self, from: Cell, to: Cell, first_level: Int) -> Leg? {
  var end = triple(axis => from.low()[axis].clamp(to.low()[axis], to.high()[axis]))
  var start = triple(axis => end[axis].clamp(from.low()[axis], from.high()[axis]))
  near = @barriers_near(from)
  bottom = Int(max(from.bottom, to.bottom))
  count = min(from.top, to.top) + 1 - bottom
  for tried in 0..count {
    start[2] = bottom + (first_level - bottom + tried).floor_mod(count)
    end[2] = start[2]
    step = @lattice.leg(start, end)
    if @barriers.is_clear(near, step) { return step }
  }

  none
}

// This is for neighbors. No step needs to be tried at a level where the whole plot is open.
pub fn Survey.are_joined(self, from: Cell, to: Cell) -> Bool {
  :column(storey) = from.width() else return true
  both = Levels { bottom: max(from.bottom, to.bottom), top: min(from.top, to.top) }
  @storeys[storey].open.any(run => run.meets(both))
    or @step_between(from, to, (both.bottom + both.top) / 2) is not none
}

// The first wanted cell that a clear leg joins to a point, at its nearest node or at one of the 26
// around that. Those include the nearest node of any ball that touches the point.
pub inline fn Survey.open_node_beside(
  self,
  point: Vector,
  is_wanted: fn(CellNumber) -> Bool,
) -> OpenNode? {
  [x, y, height] = @lattice.nearest(point)
  z = height.clamp(@floor, @ceiling)  // The columns stop where there's only open space beyond.
  for across in [x, x - 1, x + 1] {
    for along in [y, y - 1, y + 1] {
      for level in [z, z - 1, z + 1] {
        node = [across, along, level]
        cell = @cell_at(node) else continue
        if is_wanted(cell) and @can_see(point, node) { return OpenNode { cell, node } }
      }
    }
  }

  none
}

fn Survey.can_see(self, point: Vector, node: Node) -> Bool {
  leg = Leg { start: point, end: @lattice.position(node) }
  @barriers.is_clear(@plots[plot_of(node[0], node[1])].near, leg)
}
