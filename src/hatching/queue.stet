// Lines the parts up to choose their hatching, in an order that makes the weaves last.
//
// A part that touches fewer of those left than there are weaves is set aside, to choose after them.
// Whatever they take, there's a weave for it. Any that can't be set aside are a crowd.
part of hatching

// Whether each part in a group may touch six or more of the others.
spec fn is_crowd(group: Set<Size>, parts: [Part], look: Look) -> Bool {
  every at in group {
    any others: List<Size> {
      hem_in(others, at, parts, look) and every other in others { group.has(other) }
    }
  }
}

spec fn hem_in(others: [Size], at: Size, parts: [Part], look: Look) -> Bool {
  others.size >= 6
    and others.all_distinct(other => other)
    and at < parts.size
    and every other in others { seem_to_touch(parts, at, other, look) }
}

// Whether a crowd's parts only have each other as rivals, and the rest have fewer than six.
spec fn Queue.keeps_to(self, crowd: Set<Size>) -> Bool {
  every turn in @turns {
    if crowd.has(turn.part) {
      every rival in turn.rivals { crowd.has(rival) }
    } else {
      turn.rivals.size < weave_count
    }
  }
}

// Gives each part a turn, and finds those that are in a crowd.
fn line_up(assembly: Assembly) -> (Queue, Set<Size>) {
  claim result.0.is_right(assembly.parts), result.0.left.is_empty(), result.0.keeps_to(result.1)
  claim is_crowd(result.1, assembly.parts, :close)

  var queue = Queue { left: Set.of(List.filled_by(assembly.parts.size, at => Size(at))) }
  queue.set_aside_uncrowded(assembly, :quick)
  queue.set_aside_uncrowded(assembly, :close)
  crowd = queue.left
  queue.set_aside_crowd(assembly)
  (queue, crowd)
}

// Whichever of two touching parts was set aside first has the other as a rival.
proof fn one_is_rival(queue: Queue, parts: [Part], a: Size, b: Size) {
  require queue.is_right(parts), queue.left.is_empty(), really_touch(parts, a, b)
  claim any turn in queue.turns {
    (turn.part == a and turn.rivals.has(b)) or (turn.part == b and turn.rivals.has(a))
  }
}

// A part's rivals choose before it. They include all of those that touch it.
data Turn { part: Size, rivals: List<Size> }

// The parts that are `left` choose first, and then those that have `turns`, from the last.
data Queue { left: Set<Size>, turns: List<Turn> = [] }

// Whether a part was set aside in one of the first `count` turns.
spec fn Queue.had_gone(self, part: Int, count: Int) -> Bool {
  any at in 0..min(count, @turns.size) { @turns[at].part == part }
}

// Each part is left or has had one turn, and its rivals were all still left at that turn.
spec fn Queue.is_right(self, parts: [Part]) -> Bool {
  (every part in @left { part < parts.size })
    and (every part in 0..parts.size { @left.has(part) != @had_gone(part, @turns.size) })
    and every at, turn in @turns {
      turn.part < parts.size
        and not @had_gone(turn.part, at)
        and (every rival in turn.rivals { rival < parts.size and not @had_gone(rival, at + 1) })
        and (turn.rivals.size < weave_count or hem_in(turn.rivals, turn.part, parts, :quick))
        and every other in 0..parts.size {
          if really_touch(parts, turn.part, other) {
            turn.rivals.has(other) or @had_gone(other, at)
          }
        }
    }
}

fn Queue.set_aside_uncrowded(edit self, assembly: Assembly, look: Look) {
  proved require @is_right(assembly.parts)
  proved require every turn in @turns { turn.rivals.size < weave_count }
  claim @is_right(assembly.parts), is_crowd(@left, assembly.parts, look)
  claim every turn in @turns { turn.rivals.size < weave_count }

  // Six others that each part was found to touch. It can't be set aside while they're all left.
  var found = List.filled(assembly.parts.size, List<Size>())
  loop {
    invariant @is_right(assembly.parts), every turn in @turns { turn.rivals.size < weave_count }
    invariant found.size == assembly.parts.size
    invariant every part, others in found {
      others.is_empty() or hem_in(others, part, assembly.parts, look)
    }

    waiting = @left.keys()
    for at, part in reverse waiting {
      invariant @is_right(assembly.parts), every turn in @turns { turn.rivals.size < weave_count }
      invariant found.size == assembly.parts.size
      invariant every each, others in found {
        others.is_empty() or hem_in(others, each, assembly.parts, look)
      }

      invariant @left.size <= waiting.size, every i in 0..at { @left.has(waiting[i]) }
      invariant every each in @left { waiting.has(each) }
      invariant @left.size < waiting.size or every i in at..waiting.size {
        not found[waiting[i]].is_empty() and every other in found[waiting[i]] { @left.has(other) }
      }

      if not found[part].is_empty() and found[part].all(other => @left.has(other)) { continue }
      rivals = @rivals(part, assembly, look, weave_count)
      if rivals.size < weave_count {
        @set_aside(part, rivals, assembly.parts)
      } else {
        found[part] = rivals
      }
    }

    if @left.size == waiting.size { return }
  }
}

// A crowd's parts choose in the order that they're listed.
fn Queue.set_aside_crowd(edit self, assembly: Assembly) {
  proved require @is_right(assembly.parts)
  proved require every turn in @turns { turn.rivals.size < weave_count }
  claim @is_right(assembly.parts), @left.is_empty()
  claim @keeps_to(old @left)

  for part in reverse 0..assembly.parts.size {
    invariant @is_right(assembly.parts),
      every each in @left { each < part and (old @left).has(each) }
    invariant @keeps_to(old @left)

    if @left.has(part) {
      @set_aside(part, @rivals(part, assembly, :quick, none), assembly.parts)
    }
  }
}

spec fn Queue.may_be_rivals(self, rivals: [Size], part: Size, parts: [Part], look: Look) -> Bool {
  (every rival in rivals { @left.has(rival) and rival != part })
    and (rivals.size < weave_count or hem_in(rivals, part, parts, look))
}

spec fn Queue.has_touching_in(self, rivals: [Size], part: Size, parts: [Part]) -> Bool {
  every other in @left {
    if really_touch(parts, part, other) { rivals.has(other) }
  }
}

fn Queue.set_aside(edit self, part: Size, take rivals: List<Size>, parts: [Part]) {
  proved require @is_right(parts),
    @left.has(part),
    @may_be_rivals(rivals, part, parts, :quick),
    @has_touching_in(rivals, part, parts)
  claim @is_right(parts)
  claim @turns == old @turns + [Turn { part, rivals: old rivals }]
  claim @left.size == old @left.size - Int((old @left).has(part))
  claim every other: Size {
    @left.has(other) == ((old @left).has(other) and other != part)
  }

  spec before = self
  @left.swap_remove(part)
  @turns.push(Turn { part, rivals })
  prove every other: Int {
    every count in 0..@turns.size { @had_gone(other, count) == before.had_gone(other, count) }
  }

  prove every other: Int {
    @had_gone(other, @turns.size) == (before.had_gone(other, before.turns.size) or other == part)
  }
}

// It stops looking once it has found `enough`.
fn Queue.rivals(self, part: Size, assembly: Assembly, look: Look, enough: Size?) -> List<Size> {
  proved require @is_right(assembly.parts), part < assembly.parts.size
  claim @may_be_rivals(result, part, assembly.parts, look)
  claim result.size == enough or @has_touching_in(result, part, assembly.parts)

  own = assembly.boxes[part]
  var near = List<Size>()
  for other in @left {
    invariant near.all_distinct(each => each)
    invariant every each in near { @left.has(each) and each != part and not _rest.has(each) }

    if own.meets(assembly.boxes[other]) and other != part { near.push(other) }
  }

  prove @has_touching_in(near, part, assembly.parts)
  if near.size < weave_count { return near }
  var touching = List<Size>()
  for at, other in near {
    invariant touching.all_distinct(each => each), every each in touching { near[..at].has(each) }
    invariant every i in 0..at {
      if really_touch(assembly.parts, part, near[i]) { touching.has(near[i]) }
    }

    if touching.size == enough { break }
    if assembly.may_touch(part, other, look) { touching.push(other) }
  }

  touching
}
