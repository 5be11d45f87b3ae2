// Decides which shapes a region of the picture can do without.
//
// The shapes that are kept give every pixel the same face as all of them would, and the same
// overlaps. Whatever the bounds leave in doubt is kept, for the pixels' own lists to decide.
import ./bounds { Bounds, End, Sheet, furthest, is_before, is_mostly_before, nearest }
import ./fits { Suspect }
import ./sight { Label, PartIndex }
import ./solids
import ./spans { Depth, horizon }

pub data Candidate { bounds: Bounds, item: u32, is_hole: Bool, is_kept: Bool = false }

// One part's candidates. It's watched if it may overlap another part in the region.
data Group {
  part: PartIndex,
  start: Size,
  end: Size,
  add_count: Size = 0,
  is_watched: Bool = false,
}

// Each added shape is compared with each hole, so a part with more than these is kept whole.
const max_adds = 48
const max_suspect_steps = 256

// Holes that lead into each other are followed for this many passes over them.
const max_passes = 4

// Where an added shape's metal first appears, once holes and the wedge have taken theirs. It has
// none before `end.low`, and any that it has begins by `end.high`.
data Front {
  end: End,
  candidate: Size,
  // On every line, it has no metal left, or is hidden.
  is_gone: Bool = false,
  // It has metal on every line.
  is_everywhere: Bool = false,
  // Any metal begins exactly on `end.face`, if that's one face.
  is_exact: Bool = true,
  // The wedge was the last to move it.
  is_cut: Bool = false,
  // What took metal from in front, or may have: the wedge, and the holes in a range of `erasers`.
  needs_wedge: Bool = false,
  first_eraser: Size,
  end_eraser: Size = 0,
}

// The depths that hold all of a region's overlaps. Outside them, a pixel's lists may be wrong
// behind what it shows.
pub data Window { near: Depth, far: Depth }

pub const every_depth = Window { near: -horizon, far: horizon }
const no_depth = Window { near: horizon, far: -horizon }

pub spec fn Window.has(self, depth: Int) -> Bool { @near <= depth < @far }

pub inline fn Window.is_empty(self) -> Bool { @near >= @far }

pub type Culler {
  candidates: List<Candidate> = [],
  groups: List<Group> = [],
  wedge: Bounds? = none,
  fronts: List<Front> = [],
  erasers: List<u32> = [],
  // Every line meets visible metal by this depth.
  limit: Sheet = [0.0; 4],
  pub readonly window: Window = no_depth,
  pub readonly needs_wedge: Bool = false,
}

pub fn Culler.new() -> Culler { Culler {} }

pub inline fn Culler.begin(edit self, wedge: Bounds?) {
  @candidates.clear()
  @groups.clear()
  @fronts.clear()
  @erasers.clear()
  (@wedge, @limit, @window, @needs_wedge) = (wedge, [F64.infinity(); 4], no_depth, false)
}

// Shapes come in the scene's order.
pub inline fn Culler.offer(edit self, part: PartIndex, candidate: Candidate) {
  if @groups.is_empty() or @groups[@groups.size - 1].part != part {
    @groups.push(Group { part, start: @candidates.size, end: @candidates.size })
  }

  edit group = @groups[@groups.size - 1]
  group.end += 1
  group.add_count += Int(not candidate.is_hole)
  @candidates.push(candidate)
}

// Whether a pair of shapes may overlap in this region. If so, their parts are watched, and the
// window grows to hold it. `outer` is the window of the region around this one.
pub simd fn Culler.watch(edit self, suspect: Suspect, outer: Window) -> Bool {
  a = @find(suspect.first) else return false
  b = @find(suspect.second) else return false
  (our_end, their_end) = (@candidates[a].bounds.far, @candidates[b].bounds.far)
  (ours, theirs) = (@group_of(a), @group_of(b))
  steps = @groups[ours].end - a + @groups[theirs].end - b
  var near = outer.near
  for start in [a, b] {
    var front = Front { end: @candidates[start].bounds.near, candidate: start, first_eraser: 0 }
    for _ in 0..max_passes {
      if our_end.is_by(front.end) | their_end.is_by(front.end) { return false }
      if steps > max_suspect_steps { break }
      moved = @pass_holes(edit front, a + 1, @groups[ours].end)
      if not @pass_holes(edit front, b + 1, @groups[theirs].end) and not moved { break }
    }

    near = max(near, solids.to_tick(bounds.least(front.end.low)))
  }

  far = min(outer.far, solids.to_tick(min(bounds.most(our_end.high), bounds.most(their_end.high))))
  if near >= far { return false }
  @window = Window { near: min(@window.near, near), far: max(@window.far, far) }
  @groups[ours].is_watched = true
  @groups[theirs].is_watched = true
  true
}

pub fn Culler.watch_everything(edit self) {
  @window = every_depth
  for edit group in @groups { group.is_watched = true }
}

inline fn Culler.find(self, item: u32) -> Int? {
  at = @candidates.partition_point(candidate => candidate.item < item)
  if at < @candidates.size and @candidates[at].item == item { at } else { none }
}

inline fn Culler.group_of(self, candidate: Int) -> Int {
  @groups.partition_point(group => group.end <= candidate)
}

// Call this once the shapes have been offered and the suspects watched. It passes on the items that
// are kept, in order, and whether their parts are watched.
pub inline fn Culler.cull(edit self, keep: fn(u32, Bool)) {
  @erasers.clear()
  for number in 0..@groups.size {
    Group { start, end, add_count, .. } = @groups[number]
    if add_count > max_adds { continue }
    for at in start..end {
      if not @candidates[at].is_hole and not @is_hidden(@candidates[at].bounds.near) {
        @find_front(at, end)
      }
    }
  }

  var first = 0
  for number in 0..@groups.size {
    group = @groups[number]
    var end = first
    while end < @fronts.size and @fronts[end].candidate < group.end { end += 1 }
    @mark_group(group, first, end)
    for candidate in @candidates[group.start..group.end] {
      if candidate.is_kept { keep(candidate.item, group.is_watched) }
    }

    first = end
  }
}

inline fn Culler.is_hidden(self, end: End) -> Bool { is_before(@limit, end.low) }

// The steps after the added shape `at`, up to `end`, are the rest of its part.
inline fn Culler.find_front(edit self, at: Size, end: Size) {
  far = @candidates[at].bounds.far
  var front = Front { end: @candidates[at].bounds.near, candidate: at, first_eraser: @erasers.size }
  for _ in 0..max_passes {
    if @wedge is some(wedge) and front.pass(wedge) {
      (front.needs_wedge, front.is_cut) = (true, true)
    }

    if far.is_by(front.end) or not @pass_holes(edit front, at + 1, end) { break }
  }

  front.is_gone = far.is_by(front.end) | @is_hidden(front.end)
  if not front.is_gone {
    @allow_for_holes(edit front, far, end)
    front.is_everywhere = is_before(front.end.high, far.low)
    if front.is_everywhere {
      if is_mostly_before(front.end.high, @limit) { @limit = front.end.high }
    } else if is_mostly_before(far.high, front.end.high) {
      front.end.high = far.high
    }
  }

  front.end_eraser = @erasers.size
  @fronts.push(front)
}

// Moves the front through a hole, if that's sure to have begun by there.
inline fn Front.pass(edit self, hole: Bounds) -> Bool {
  if not (hole.near.is_by(@end) & is_mostly_before(@end.low, hole.far.low)) { return false }
  (@is_exact, @is_cut) = (is_before(@end.high, hole.far.low), false)
  @end = End { ..hole.far, high: furthest(@end.high, hole.far.high) }
  true
}

inline fn Culler.pass_holes(edit self, edit front: Front, start: Size, end: Size) -> Bool {
  count = @erasers.size
  for at in start..end {
    if @candidates[at].is_hole and front.pass(@candidates[at].bounds) { @erasers.push(u32(at)) }
  }

  @erasers.size > count
}

// A hole that may hold the front on some lines may put it as far back as the hole's own end. `far`
// is where the added shape ends.
inline fn Culler.allow_for_holes(edit self, edit front: Front, far: End, end: Size) {
  passed = @erasers.size
  for pass in 0..=max_passes {
    if pass == max_passes { front.end.high = [F64.infinity(); 4] }
    before = front.end.high
    @erasers.truncate(passed)
    if @wedge is some(wedge) and front.allow_for(wedge, far) { front.needs_wedge = true }
    for at in front.candidate + 1..end {
      if @candidates[at].is_hole and front.allow_for(@candidates[at].bounds, far) {
        @erasers.push(u32(at))
      }
    }

    if front.end.high == before { return }
  }
}

inline fn Front.allow_for(edit self, hole: Bounds, far: End) -> Bool {
  if hole.far.is_by(@end)
      | is_before(@end.high, hole.near.low)
      | is_before(far.high, hole.near.low) {
    return false
  }

  @is_exact = false
  @end.high = furthest(@end.high, hole.far.high)
  true
}

// The group's fronts are those in `first..end`.
inline fn Culler.mark_group(edit self, group: Group, first: Size, end: Size) {
  var low = [F64.infinity(); 4], high = [-F64.infinity(); 4], may_be_seen = false
  for front in @fronts[first..end] {
    if front.is_gone or @is_hidden(front.end) { continue }
    (low, high, may_be_seen) = (nearest(low, front.end.low), furthest(high, front.end.high), true)
  }

  if group.add_count > max_adds {
    (low, high, may_be_seen) = ([-F64.infinity(); 4], [F64.infinity(); 4], true)
    @needs_wedge = @wedge is not none
  }

  // Any shape that reaches the depth that's seen may decide its face, or whether it's a cut.
  if may_be_seen {
    for at in group.start..group.end {
      Bounds { near, far } = @candidates[at].bounds
      @candidates[at].is_kept =
        not (is_before(far.high, low) | is_before(high, near.low) | @is_hidden(near))
    }
  }

  if group.is_watched { @mark_window(group) }

  // Metal that's kept needs whatever takes it out of sight.
  for front in @fronts[first..end] {
    if not @candidates[front.candidate].is_kept { continue }
    if front.needs_wedge { @needs_wedge = true }
    for at in @erasers[front.first_eraser..front.end_eraser] {
      if not is_before(@limit, @candidates[at].bounds.near.low) { @candidates[at].is_kept = true }
    }
  }
}

inline fn Culler.mark_window(edit self, group: Group) {
  var near = [F64(@window.near); 4]
  far = [F64(@window.far); 4]

  // Where the cut goes through an overlap, the pixel shows the metal that began nearer.
  if @wedge is some(wedge)
      and not is_before(wedge.far.high, near)
      and not is_before(far, wedge.far.low) {
    near = [-F64.infinity(); 4]
  }

  for edit candidate in @candidates[group.start..group.end] {
    if not is_before(candidate.bounds.far.high, near)
        and not is_before(far, candidate.bounds.near.low) {
      candidate.is_kept = true
    }
  }
}

// After `cull`, returns what every pixel shows, if one face is in front of all else and no parts
// overlap. Each pixel's list would then begin with that face, so there's nothing to combine.
pub inline fn Culler.only_face(self) -> Label? {
  if not @window.is_empty() or @groups.any(group => group.add_count > max_adds) { return none }
  first = try @fronts.first_where(front => front.is_everywhere and not @is_hidden(front.end))
  (face, group) = (first.end.face, @groups[@group_of(first.candidate)])
  if face == bounds.several { return none }
  for front in @fronts {
    if front.is_gone or @is_hidden(front.end) { continue }
    if not front.is_exact or front.end.face != face { return none }
    if not (group.start <= front.candidate < group.end) { return none }
  }

  // Where a part has a face on the wedge's plane, it takes the lists to say what was cut.
  if @wedge is some(wedge) and wedge.far.face == face {
    steps = @candidates[group.start..group.end]
    if not first.is_cut or steps.any(it => it.is_hole and it.bounds.far.face == face) {
      return none
    }
  }

  Label { owner: sight.owner(group.part, first.is_cut), face }
}
