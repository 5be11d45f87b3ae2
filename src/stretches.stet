// The solid stretches of one straight line, which may run in any direction.
import ./spans { Face }

// Where the line crosses a face.
pub data End { at: Int, face: Face }

pub data Stretch { near: End, far: End }

pub spec fn Stretch.has(self, at: Int) -> Bool { @near.at <= at < @far.at }

// Shapes are crossed with a margin, which leaves a film where a hole is flush with a face, or with
// another hole. It lies between a face and itself, so there's really nothing there.
pub fn Stretch.is_film(self) -> Bool { @near.face == @far.face }

// Where the line is inside one of a body's shapes. A body is a part or a stopper.
pub data Crossing { body: Size, is_hole: Bool, stretch: Stretch }

// Whether the latest body is solid at a place, after the first `count` crossings.
spec fn is_in_latest(crossings: [Crossing], count: Int, at: Int) -> Bool {
  decreases count

  if not (0 < count <= crossings.size) { return false }
  last = crossings[count - 1]
  if last.stretch.has(at) { return not last.is_hole }
  not begins_body(crossings, count - 1) and is_in_latest(crossings, count - 1, at)
}

// The same for any body before the latest.
spec fn is_in_earlier(crossings: [Crossing], count: Int, at: Int) -> Bool {
  decreases count

  if not (0 < count <= crossings.size) { return false }
  is_in_earlier(crossings, count - 1, at)
    or (begins_body(crossings, count - 1) and is_in_latest(crossings, count - 1, at))
}

spec fn begins_body(crossings: [Crossing], i: Int) -> Bool {
  0 < i < crossings.size and crossings[i].body != crossings[i - 1].body
}

pub spec fn is_solid(crossings: [Crossing], at: Int) -> Bool {
  is_in_earlier(crossings, crossings.size, at) or is_in_latest(crossings, crossings.size, at)
}

spec fn covers(all: [Stretch], start: Int, end: Int, at: Int) -> Bool {
  any i in max(start, 0)..min(end, all.size) { all[i].has(at) }
}

// Each body's crossings come together, in order. What's returned is in no order, and may overlap or
// be empty.
pub fn solid(crossings: [Crossing]) -> List<Stretch> {
  claim every at: Int {
    is_solid(crossings, at) == any stretch in result { stretch.has(at) }
  }

  var all = List<Stretch>(), first = 0
  for count, crossing in crossings {
    invariant 0 <= first <= all.size
    invariant every at: Int {
      covers(all, 0, first, at) == is_in_earlier(crossings, count, at)
    }

    invariant every at: Int {
      covers(all, first, all.size, at) == is_in_latest(crossings, count, at)
    }

    if count > 0 and crossing.body != crossings[count - 1].body { first = all.size }
    if crossing.is_hole {
      subtract(edit all, first, crossing.stretch)
    } else {
      all.push(crossing.stretch)
    }
  }

  all
}

// Takes a hole out of the stretches from `first` on.
fn subtract(edit all: List<Stretch>, first: Size, hole: Stretch) {
  require first <= all.size
  claim all.size >= old all.size
  claim every i in 0..first { all[i] == (old all)[i] }
  claim every at: Int {
    covers(all, first, all.size, at)
      == (covers(old all, first, old all.size, at) and not hole.has(at))
  }

  count = all.size
  for next in first..count {
    invariant every i in 0..count { first <= i < next or all[i] == (old all)[i] }
    invariant every at: Int {
      (covers(all, first, next, at) or covers(all, count, all.size, at))
        == (covers(old all, first, next, at) and not hole.has(at))
    }

    Stretch { near, far } = all[next]
    if max(near.at, hole.near.at) >= min(far.at, hole.far.at) { continue }
    all[next].far = hole.near
    if hole.far.at < far.at { all.push(Stretch { near: hole.far, far }) }
  }
}
