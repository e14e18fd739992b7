// For each pattern, the stops that a chain of patterns that beat each other may go on to.
//
// Each stop has a depth, and chains only lead deeper. So a search for a chain can leave out every
// stop that's deeper than its end, and most new preferences need no search at all.

// A pattern in a chain, and whether the link to it was containment rather than a preference.
pub data Stop { id: Size, is_by_containment: Bool = false }

// The depths of one pattern's two stops.
data Depths { by_preference: Int = 0, by_containment: Int = 0 }

pub type Exits { lists: List<List<Stop>>, depths: List<Depths> }
  claim @depths.size == @lists.size and are_in_range(@lists) and are_bounded(@depths)
  claim every stop: Stop { never_rises(@lists, @depths, stop) }

pub fn Exits.new() -> Exits {
  claim result.size() == 0

  Exits { lists: [], depths: [] }
}

pub fn Exits.size(self) -> Size { @lists.size }

pub fn Exits.of(self, id: Size) -> [Stop] { @lists[id] }

pub spec fn Exits.has(self, id: Size, next: Stop) -> Bool {
  id < @lists.size and @lists[id].has(next)
}

pub spec fn Exits.keeps(self, before: Exits) -> Bool {
  every id: Size {
    every next: Stop {
      if before.has(id, next) { @has(id, next) }
    }
  }
}

// Containment is transitive, so a chain never needs it twice in a row.
pub fn may_follow(stop: Stop, next: Stop) -> Bool {
  not (stop.is_by_containment and next.is_by_containment)
}

// Whether the stop is too deep for a chain to lead from it to this pattern.
pub fn Exits.is_past(self, stop: Stop, end: Size) -> Bool {
  stop.id < @size()
    and end < @size()
    and depth_of(@depths, stop) > max(@depths[end].by_preference, @depths[end].by_containment)
}

pub proof fn past_stays_past(exits: Exits, stop: Stop, next: Stop, end: Size) {
  require exits.is_past(stop, end) and exits.has(stop.id, next) and may_follow(stop, next)
  claim exits.is_past(next, end)
}

pub fn Exits.add_pattern(edit self) {
  claim @size() == (old self).size() + 1 and @keeps(old self)

  @lists.push([])
  @depths.push(Depths {})
}

// A depth only grows, and never past the length of the longest chain, so all the calls together
// look at an exit about that many times at most.
pub fn Exits.add(edit self, id: Size, exit: Stop) {
  proved require id < @size() and exit.id < @size()
  claim never panics
  claim @size() == (old self).size() and @keeps(old self) and @has(id, exit)

  @lists[id].push(exit)
  var waiting = List<Stop>()
  deepen(edit @depths, Stop { id }, exit, edit waiting)
  deepen(edit @depths, Stop { id, is_by_containment: true }, exit, edit waiting)
  while waiting.pop() is some(stop) {
    invariant @depths.size == @lists.size and are_bounded(@depths)
    invariant every other in waiting { other.id < @lists.size }
    invariant every other: Stop { waiting.has(other) or never_rises(@lists, @depths, other) }

    for done, next in @lists[stop.id] {
      invariant every other: Stop {
        other == stop or waiting.has(other) or never_rises(@lists, @depths, other)
      }

      invariant waiting.has(stop)
        or every i in 0..done { is_as_deep(@depths, stop, @lists[stop.id][i]) }

      deepen(edit @depths, stop, next, edit waiting)
    }
  }
}

// Moves `next` below `stop` if it has to be, and then its own exits wait to be looked at.
fn deepen(edit depths: List<Depths>, stop: Stop, next: Stop, edit waiting: List<Stop>) {
  // No chain has more stops than there are. Only a circle could get this deep, and its stops would
  // then share one depth, which is slow but still right.
  depth = min(depth_of(depths, stop) + 1, 2 * depths.size)
  if not may_follow(stop, next) or depth_of(depths, next) >= depth { return }
  if next.is_by_containment {
    depths[next.id].by_containment = depth
  } else {
    depths[next.id].by_preference = depth
  }

  waiting.push(next)
}

fn depth_of(depths: [Depths], stop: Stop) -> Int {
  if stop.is_by_containment {
    depths[stop.id].by_containment
  } else {
    depths[stop.id].by_preference
  }
}

spec fn are_in_range(lists: [List<Stop>]) -> Bool {
  every list in lists {
    every next in list { next.id < lists.size }
  }
}

spec fn are_bounded(depths: [Depths]) -> Bool {
  every one in depths {
    max(one.by_preference, one.by_containment) <= 2 * depths.size
  }
}

spec fn is_as_deep(depths: [Depths], stop: Stop, next: Stop) -> Bool {
  stop.id < depths.size
    and next.id < depths.size
    and (not may_follow(stop, next) or depth_of(depths, stop) <= depth_of(depths, next))
}

spec fn never_rises(lists: [List<Stop>], depths: [Depths], stop: Stop) -> Bool {
  stop.id >= lists.size or every next in lists[stop.id] { is_as_deep(depths, stop, next) }
}
