// Decides which shapes a region of the picture can do without.
//
// The shapes that are kept give every pixel the same face as all of them would, and the same
// overlaps. Whatever the bounds leave in doubt is kept, for the pixels' own lists to decide.
import ./bounds { Bounds, End, Sheet, Spot, furthest, is_before, is_mostly_before, nearest }
import ./fits { Suspect }
import ./sight { Label, PartIndex }
import ./solids
import ./spans { Depth, horizon }

pub data Candidate { bounds: Bounds, item: u32, is_hole: Bool, is_kept: Bool = false }

// A shape that's kept. Its part is watched if it may overlap another in the region.
pub data Entry { item: u32, is_watched: Bool }

// One part's candidates. It's watched if it may overlap another part in the region.
data Group {
  part: PartIndex,
  start: Size,
  end: Size,
  add_count: Size = 0,
  is_watched: Bool = false,
}

// Each added shape is compared with each hole, so a part with more than these is kept whole.
const max_adds = 48
const max_suspect_steps = 256

// Holes that lead into each other are followed for this many passes over them.
const max_passes = 4

// Where an added shape's metal first appears, once holes and the wedge have taken theirs. It has
// none before `end.low`, and any that it has begins by `end.high`.
data Front {
  end: End,
  candidate: Size,
  // On every line, it has no metal left, or is hidden.
  is_gone: Bool = false,
  // It has metal on every line.
  is_everywhere: Bool = false,
  // Any metal begins exactly on `end.face`, if that's one face.
  is_exact: Bool = true,
  // The wedge was the last to move it.
  is_cut: Bool = false,
  // What took metal from in front, or may have: the wedge, and the holes in a range of `erasers`.
  needs_wedge: Bool = false,
  first_eraser: Size,
  end_eraser: Size = 0,
}

// The depths that hold all of a region's overlaps. Outside them, a pixel's lists may be wrong
// behind what it shows.
pub data Window { near: Depth, far: Depth }

pub const every_depth = Window { near: -horizon, far: horizon }
const no_depth = Window { near: horizon, far: -horizon }

pub spec fn Window.has(self, depth: Int) -> Bool { @near <= depth < @far }

pub inline fn Window.is_empty(self) -> Bool { @near >= @far }

pub type Culler {
  candidates: List<Candidate> = [],
  groups: List<Group> = [],
  wedge: Bounds? = none,
  fronts: List<Front> = [],
  erasers: List<u32> = [],
  // Every line meets visible metal by this depth.
  limit: Sheet = [0.0; 4],
  pub readonly window: Window = no_depth,
  pub readonly needs_wedge: Bool = false,
}
  claim are_in_order(@candidates), are_end_to_end(@groups, @candidates.size)

spec fn are_in_order(candidates: [Candidate]) -> Bool {
  every j in 0..candidates.size {
    every i in 0..j { candidates[i].item < candidates[j].item }
  }
}

spec fn are_end_to_end(groups: [Group], count: Int) -> Bool {
  count == (groups.last()?.end else 0) and every j in 0..groups.size {
    groups[j].start < groups[j].end <= count
      and every i in 0..j { groups[i].end <= groups[j].start }
  }
}

pub fn Culler.new() -> Culler { Culler {} }

pub inline fn Culler.begin(edit self, wedge: Bounds?) {
  @candidates.clear()
  @groups.clear()
  @fronts.clear()
  @erasers.clear()
  (@wedge, @limit, @window, @needs_wedge) = (wedge, [F64.infinity(); 4], no_depth, false)
}

pub inline fn Culler.offer(edit self, part: PartIndex, candidate: Candidate) {
  // Shapes come in the scene's order.
  require @candidates.is_empty() or @candidates[@candidates.size - 1].item < candidate.item
  claim identical(@candidates, old @candidates + [candidate])
  claim @groups.last() is some(group) and group.part == part and group.end == @candidates.size

  if @groups.is_empty() or @groups[@groups.size - 1].part != part {
    @groups.push(Group { part, start: @candidates.size, end: @candidates.size })
  }

  edit group = @groups[@groups.size - 1]
  group.end += 1
  group.add_count += Int(not candidate.is_hole)
  @candidates.push(candidate)
}

spec fn may_miss_holes(spot: Spot, candidates: [Candidate], start: Int, end: Int) -> Bool {
  every at in max(start, 0)..min(end, candidates.size) {
    not candidates[at].is_hole or candidates[at].bounds.may_miss(spot)
  }
}

// Whether the bounds allow one of a group's shapes to have metal at a spot, after its later holes.
spec fn Group.may_leave(self, candidates: [Candidate], item: u32, spot: Spot) -> Bool {
  any at in @start..min(@end, candidates.size) {
    candidates[at].item == item
      and candidates[at].bounds.may_hold(spot)
      and may_miss_holes(spot, candidates, at + 1, @end)
  }
}

// Whether a pair of shapes may overlap in this region. If so, their parts are watched, and the
// window grows to hold it. `outer` is the window of the region around this one.
pub simd fn Culler.watch(edit self, suspect: Suspect, outer: Window) -> Bool {
  // No spot where both may have metal is overlooked.
  claim every g in 0..@groups.size {
    every h in 0..@groups.size {
      every spot: Spot {
        if outer.has(spot.depth)
            and @groups[g].may_leave(@candidates, suspect.first, spot)
            and @groups[h].may_leave(@candidates, suspect.second, spot) {
          result and @window.has(spot.depth) and @groups[g].is_watched and @groups[h].is_watched
        }
      }
    }
  }

  // Nor is one that an earlier pair may share.
  claim @window.near <= old @window.near, @window.far >= old @window.far
  claim identical(@candidates, old @candidates), @groups.size == old @groups.size
  claim every g, group in old @groups {
    @groups[g] == group or @groups[g] == Group { ..group, is_watched: true }
  }

  a = @find(suspect.first) else return false
  b = @find(suspect.second) else return false
  (ours, theirs) = (@group_of(a), @group_of(b))
  pair = CandidatePair { a, b, our_end: @groups[ours].end, their_end: @groups[theirs].end }

  shared = pair.window(@candidates, outer) else return false
  @window = Window { near: min(@window.near, shared.near), far: max(@window.far, shared.far) }
  @groups[ours].is_watched = true
  @groups[theirs].is_watched = true
  true
}

// Where two added shapes are among the candidates, and where their parts end.
data CandidatePair { a: Size, b: Size, our_end: Size, their_end: Size }

spec fn CandidatePair.may_share(self, candidates: [Candidate], spot: Spot) -> Bool {
  @a < candidates.size
    and @b < candidates.size
    and candidates[@a].bounds.may_hold(spot)
    and may_miss_holes(spot, candidates, @a + 1, @our_end)
    and candidates[@b].bounds.may_hold(spot)
    and may_miss_holes(spot, candidates, @b + 1, @their_end)
}

inline fn CandidatePair.window(self, candidates: [Candidate], outer: Window) -> Window? {
  claim every spot: Spot {
    if @may_share(candidates, spot) and outer.has(spot.depth) {
      result is some(shared) and shared.has(spot.depth)
    }
  }

  near = max(outer.near, max(try @first_tick(candidates, @a), try @first_tick(candidates, @b)))
  far = min(
    outer.far,
    min(candidates[@a].bounds.far.last_tick(), candidates[@b].bounds.far.last_tick()),
  )
  if near < far { Window { near, far } } else { none }
}

// Follows both parts' holes from where one of the shapes begins. Returns none if they lead past
// the end of either shape.
inline fn CandidatePair.first_tick(self, candidates: [Candidate], start: Size) -> Depth? {
  proved require start == @a or start == @b
  claim every spot: Spot {
    if @may_share(candidates, spot) { result is some(near) and near <= spot.depth }
  }

  (our_far, their_far) = (candidates[@a].bounds.far, candidates[@b].bounds.far)
  var front = Front { end: candidates[start].bounds.near, candidate: start, first_eraser: 0 }
  for _ in 0..max_passes {
    invariant every spot: Spot {
      if @may_share(candidates, spot) { spot.is_past(front.end) }
    }

    if our_far.is_by(front.end) | their_far.is_by(front.end) { return none }
    if @our_end - @a + @their_end - @b > max_suspect_steps { break }
    moved = front.pass_all(candidates, @a + 1, @our_end)
    if not front.pass_all(candidates, @b + 1, @their_end) and not moved { break }
  }

  front.end.first_tick()
}

inline fn Front.pass_all(edit self, candidates: [Candidate], start: Size, end: Size) -> Bool {
  claim every spot: Spot {
    if spot.is_past(old @end) and may_miss_holes(spot, candidates, start, end) {
      spot.is_past(@end)
    }
  }

  var moved = false
  for at in start..end {
    if candidates[at].is_hole and @pass(candidates[at].bounds) { moved = true }
  }

  moved
}

pub fn Culler.watch_everything(edit self) {
  claim every depth in -horizon..horizon { @window.has(depth) }
  claim every group in @groups { group.is_watched }

  @window = every_depth
  for edit group in @groups { group.is_watched = true }
}

inline fn Culler.find(self, item: u32) -> Int? {
  claim every i in 0..@candidates.size { (@candidates[i].item == item) == (result == i) }

  at = @candidates.partition_point(candidate => candidate.item < item)
  if at < @candidates.size and @candidates[at].item == item { at } else { none }
}

inline fn Culler.group_of(self, candidate: Int) -> Int {
  claim every g in 0..@groups.size {
    if @groups[g].start <= candidate < @groups[g].end { result == g }
  }

  @groups.partition_point(group => group.end <= candidate)
}

spec fn Window.may_reach(self, bounds: Bounds) -> Bool {
  any spot: Spot { @has(spot.depth) and bounds.may_hold(spot) }
}

spec fn Culler.has_same_shapes(self, other: Culler) -> Bool {
  @groups == other.groups
    and @window == other.window
    and are_same_shapes(@candidates, other.candidates)
}

spec fn are_same_shapes(a: [Candidate], b: [Candidate]) -> Bool {
  a.size == b.size and every i in 0..a.size {
    a[i].item == b[i].item and identical(a[i].bounds, b[i].bounds)
  }
}

// Whether the first `count` groups, if they're watched, keep each shape that may reach the window.
spec fn Culler.keeps_window(self, count: Int, kept: [Entry]) -> Bool {
  every g in 0..min(count, @groups.size) {
    every at in @groups[g].start..@groups[g].end {
      if @groups[g].is_watched and @window.may_reach(@candidates[at].bounds) {
        kept.has(Entry { item: @candidates[at].item, is_watched: true })
      }
    }
  }
}

// Call this once the shapes have been offered and the suspects watched. It pushes the items that
// are kept, in order.
pub inline fn Culler.cull(edit self, edit kept: List<Entry>) {
  // In the window, a watched part loses neither metal nor holes.
  claim kept.size >= old kept.size
    and (old self).keeps_window(old @groups.size, kept[old kept.size..])
  claim @window == old @window

  @find_fronts()
  var first = 0
  for number in 0..@groups.size {
    invariant @has_same_shapes(old self)
    invariant kept.size >= old kept.size and (old self).keeps_window(number, kept[old kept.size..])

    group = @groups[number]
    var end = first
    while end < @fronts.size and @fronts[end].candidate < group.end { end += 1 }
    @mark_visible(group, first, end)
    if group.is_watched { @mark_window(group) }
    @mark_erasers(first, end)
    push_kept(@candidates, group, edit kept, proof_only(old kept.size))
    first = end
  }
}

inline fn push_kept(
  candidates: [Candidate],
  group: Group,
  edit kept: List<Entry>,
  from: ProofOnly<Size>,
) {
  proved require from <= kept.size, group.end <= candidates.size
  claim from <= kept.size and every entry in (old kept)[from..] { kept[from..].has(entry) }
  claim every at in group.start..group.end {
    if candidates[at].is_kept {
      kept[from..].has(Entry { item: candidates[at].item, is_watched: group.is_watched })
    }
  }

  for at in group.start..group.end {
    if candidates[at].is_kept {
      kept.push(Entry { item: candidates[at].item, is_watched: group.is_watched })
    }
  }
}

inline fn Culler.find_fronts(edit self) {
  claim @has_same_shapes(old self)

  for number in 0..@groups.size {
    Group { start, end, add_count, .. } = @groups[number]
    if add_count > max_adds { continue }
    for at in start..end {
      if not @candidates[at].is_hole and not @is_hidden(@candidates[at].bounds.near) {
        @find_front(at, end)
      }
    }
  }
}

inline fn Culler.is_hidden(self, end: End) -> Bool { is_before(@limit, end.low) }

// The steps after the added shape `at`, up to `end`, are the rest of its part.
inline fn Culler.find_front(edit self, at: Size, end: Size) {
  far = @candidates[at].bounds.far
  var front = Front { end: @candidates[at].bounds.near, candidate: at, first_eraser: @erasers.size }
  for _ in 0..max_passes {
    if @wedge is some(wedge) and front.pass(wedge) {
      (front.needs_wedge, front.is_cut) = (true, true)
    }

    if far.is_by(front.end) or not @pass_holes(edit front, at + 1, end) { break }
  }

  front.is_gone = far.is_by(front.end) | @is_hidden(front.end)
  if not front.is_gone {
    @allow_for_holes(edit front, far, end)
    front.is_everywhere = is_before(front.end.high, far.low)
    if front.is_everywhere {
      if is_mostly_before(front.end.high, @limit) { @limit = front.end.high }
    } else if is_mostly_before(far.high, front.end.high) {
      front.end.high = far.high
    }
  }

  front.end_eraser = @erasers.size
  @fronts.push(front)
}

// Moves the front through a hole, if that's sure to have begun by there.
inline fn Front.pass(edit self, hole: Bounds) -> Bool {
  claim every spot: Spot {
    if spot.is_past(old @end) and hole.may_miss(spot) { spot.is_past(@end) }
  }

  if not (hole.near.is_by(@end) & is_mostly_before(@end.low, hole.far.low)) { return false }
  (@is_exact, @is_cut) = (is_before(@end.high, hole.far.low), false)
  @end = End { ..hole.far, high: furthest(@end.high, hole.far.high) }
  true
}

inline fn Culler.pass_holes(edit self, edit front: Front, start: Size, end: Size) -> Bool {
  count = @erasers.size
  for at in start..end {
    if @candidates[at].is_hole and front.pass(@candidates[at].bounds) { @erasers.push(u32(at)) }
  }

  @erasers.size > count
}

// A hole that may hold the front on some lines may put it as far back as the hole's own end. `far`
// is where the added shape ends.
inline fn Culler.allow_for_holes(edit self, edit front: Front, far: End, end: Size) {
  passed = @erasers.size
  for pass in 0..=max_passes {
    if pass == max_passes { front.end.high = [F64.infinity(); 4] }
    before = front.end.high
    @erasers.truncate(passed)
    if @wedge is some(wedge) and front.allow_for(wedge, far) { front.needs_wedge = true }
    for at in front.candidate + 1..end {
      if @candidates[at].is_hole and front.allow_for(@candidates[at].bounds, far) {
        @erasers.push(u32(at))
      }
    }

    if front.end.high == before { return }
  }
}

inline fn Front.allow_for(edit self, hole: Bounds, far: End) -> Bool {
  if hole.far.is_by(@end)
      | is_before(@end.high, hole.near.low)
      | is_before(far.high, hole.near.low) {
    return false
  }

  @is_exact = false
  @end.high = furthest(@end.high, hole.far.high)
  true
}

// The group's fronts are those in `first..end`.
inline fn Culler.mark_visible(edit self, group: Group, first: Size, end: Size) {
  claim @has_same_shapes(old self)

  var low = [F64.infinity(); 4], high = [-F64.infinity(); 4], may_be_seen = false
  for front in @fronts[first..end] {
    if front.is_gone or @is_hidden(front.end) { continue }
    (low, high, may_be_seen) = (nearest(low, front.end.low), furthest(high, front.end.high), true)
  }

  if group.add_count > max_adds {
    (low, high, may_be_seen) = ([-F64.infinity(); 4], [F64.infinity(); 4], true)
    @needs_wedge = @wedge is not none
  }

  // Any shape that reaches the depth that's seen may decide its face, or whether it's a cut.
  if may_be_seen {
    for at in group.start..group.end {
      Bounds { near, far } = @candidates[at].bounds
      @candidates[at].is_kept =
        not (is_before(far.high, low) | is_before(high, near.low) | @is_hidden(near))
    }
  }
}

// Metal that's kept needs whatever takes it out of sight.
inline fn Culler.mark_erasers(edit self, first: Size, end: Size) {
  claim @has_same_shapes(old self)
  claim every at in 0..@candidates.size {
    if (old @candidates)[at].is_kept { @candidates[at].is_kept }
  }

  for front in @fronts[first..end] {
    if not @candidates[front.candidate].is_kept { continue }
    if front.needs_wedge { @needs_wedge = true }
    for at in @erasers[front.first_eraser..front.end_eraser] {
      if not is_before(@limit, @candidates[at].bounds.near.low) { @candidates[at].is_kept = true }
    }
  }
}

inline fn Culler.mark_window(edit self, group: Group) {
  claim @has_same_shapes(old self)
  claim every at in group.start..group.end {
    if @window.may_reach(@candidates[at].bounds) { @candidates[at].is_kept }
  }

  var near = [F64(@window.near); 4]
  far = [F64(@window.far); 4]

  // Where the cut goes through an overlap, the pixel shows the metal that began nearer.
  if @wedge is some(wedge)
      and not is_before(wedge.far.high, near)
      and not is_before(far, wedge.far.low) {
    near = [-F64.infinity(); 4]
  }

  for edit candidate in @candidates[group.start..group.end] {
    if not is_before(candidate.bounds.far.high, near)
        and not is_before(far, candidate.bounds.near.low) {
      candidate.is_kept = true
    }
  }
}

// After `cull`, returns what every pixel shows, if one face is in front of all else and no parts
// overlap. Each pixel's list would then begin with that face, so there's nothing to combine.
pub inline fn Culler.only_face(self) -> Label? {
  claim every depth: Int {
    if @window.has(depth) { result is none }
  }

  if not @window.is_empty() or @groups.any(group => group.add_count > max_adds) { return none }
  first = try @fronts.first_where(front => front.is_everywhere and not @is_hidden(front.end))
  (face, group) = (first.end.face, @groups[@group_of(first.candidate)])
  if face == bounds.several { return none }
  for front in @fronts {
    if front.is_gone or @is_hidden(front.end) { continue }
    if not front.is_exact or front.end.face != face { return none }
    if not (group.start <= front.candidate < group.end) { return none }
  }

  // Where a part has a face on the wedge's plane, it takes the lists to say what was cut.
  if @wedge is some(wedge) and wedge.far.face == face {
    steps = @candidates[group.start..group.end]
    if not first.is_cut or steps.any(it => it.is_hole and it.bounds.far.face == face) {
      return none
    }
  }

  Label { owner: sight.owner(group.part, first.is_cut), face }
}
