// Searches for the circle that a new preference would close, which is a chain that leads from its
// loser back to its winner.
//
// - A *chain* is a run of patterns, in which each one beats the next.
// - A *stop* is a pattern in a chain, along with how the chain came to it. So a pattern has two.
// - A *link* leads from one stop to the next, by a preference or by containment. A known chain has
//   only the links that are certain. A possible chain may also cross an undecided pair, either way.
// - An *exit* is a stop that a pattern may have a link to. Each pattern's exits are kept in a list,
//   so that a search needn't try all of the patterns. Every link has an exit.
// - Each stop has a *depth*, and a possible chain never leads to a shallower one. So a search can
//   leave out stops that are deeper than its end, and most new preferences need no search at all.
// - A *fence* is a set of stops that no link leads out of. Only claims and proofs use one, to say
//   that there's no chain: some fence has the start inside it, and the end outside.
part of ranking

// A pattern in a chain, and whether the link to it was containment rather than a preference.
data Stop { id: Size, is_by_containment: Bool = false }

// Whether a chain has only the links that are known, or also each undecided pair, both ways.
type Links = known | possible

// Containment is transitive, so a chain never needs it twice in a row. In a possible chain, that
// would link two patterns that are known not to be nested, through a third that's undecided with
// both.
fn may_follow(stop: Stop, next: Stop) -> Bool {
  not (stop.is_by_containment and next.is_by_containment)
}

fn Ranking.is_link(self, a: Stop, b: Stop, links: Links) -> Bool {
  claim if result {
    a.id < @size()
      and b.id < @size()
      and (@beats(a.id, b.id) or (links is :possible and @is_undecided(a.id, b.id)))
  }

  if a.id >= @size() or b.id >= @size() { return false }
  if not b.is_by_containment {
    return @is_preferred(a.id, b.id) and not @is_known_narrower(a.id, b.id)
  }

  match links {
    :known => @is_known_narrower(a.id, b.id)
    :possible => may_follow(a, b) and (@is_known_narrower(a.id, b.id) or @is_undecided(a.id, b.id))
  }
}

// A chain of links leads from one pattern to another just if no fence keeps them apart.
spec fn Ranking.leads_to(self, start: Size, end: Size, links: Links) -> Bool {
  every fence: Fence {
    if @fences_in(fence, start, links) { stops_at(fence, end) }
  }
}

// A fence can have two stops for each pattern, which is more than an ordinary list is sure to hold.
spec data Fence { stops: List<Stop> }

// Whether the fence's stops include the start, and no link leads out of them.
spec fn Ranking.fences_in(self, fence: Fence, start: Size, links: Links) -> Bool {
  fence.stops.has(Stop { id: start }) and every stop in fence.stops {
    every next: Stop {
      if @is_link(stop, next, links) { fence.stops.has(next) }
    }
  }
}

spec fn stops_at(fence: Fence, id: Size) -> Bool {
  fence.stops.has(Stop { id }) or fence.stops.has(Stop { id, is_by_containment: true })
}

// A stop that a search has come to, and how many of its exits it has looked at.
data Visit { stop: Stop, done: Size = 0 }

// The starts share one search, so no stop is explored twice.
fn Ranking.first_leading_to(self, starts: [Size], end: Size, links: Links) -> Size? {
  proved require end < @size(), every start in starts { start < @size() }
  claim if result is some(start) { starts.has(start) and @leads_to(start, end, links) }
  claim if result is none {
    every start in starts { not @leads_to(start, end, links) }
  }

  var seen = Set<Stop>()
  for start in starts {
    if @explore(start, end, links, edit seen) { return start }
  }

  none
}

// Returns whether a chain leads from the start to the end. The stops that have been seen already
// are known to lead nowhere, and if this returns false, that's true of the ones that it adds too.
fn Ranking.explore(self, start: Size, end: Size, links: Links, edit seen: Set<Stop>) -> Bool {
  require start < @size() and end < @size()
  proved require every stop in seen { @is_dead_end(seen, stop, end, links) }
  claim result == @leads_to(start, end, links)
  claim result or every stop in seen { @is_dead_end(seen, stop, end, links) }

  first = Stop { id: start }
  if @is_too_deep(first, end) {
    proof beyond_leads_nowhere(self, seen, start, end, links)
    return false
  }

  if start == end { return true }

  // In a table that's mostly settled, going deep and looking one link ahead soon finds a circle.
  seen.add(first)
  var trail: List<Visit> = [Visit { stop: first }]
  while trail.pop() is some(visit) {
    invariant seen.has(first)
    invariant every other in trail { @is_on_the_way(seen, other, start, end, links) }
    invariant every other in seen {
      is_in_trail(trail, other) or @is_dead_end(seen, other, end, links)
    }

    prove @is_on_the_way(seen, visit, start, end, links)
    (stop, untried) = (visit.stop, @exits.of(visit.stop.id)[visit.done..])
    found = untried.find_where(next => {
      not @is_too_deep(next, end) and not seen.has(next) and @is_link(stop, next, links)
    })

    at = found else {
      prove every next: Stop {
        if @is_link(stop, next, links) { @exits.has(stop.id, next) }
      } by {
        link_is_an_exit(self, stop, next, links)
      }

      prove @is_dead_end(seen, stop, end, links)
      continue
    }

    next = untried[at]
    prove @reaches(start, next, links)
    if next.id == end or @is_link(next, Stop { id: end }, links) { return true }
    seen.add(next)
    trail.push(Visit { stop, done: visit.done + at + 1 })
    trail.push(Visit { stop: next })
  }

  proof beyond_leads_nowhere(self, seen, start, end, links)
  false
}

// A known chain may go on from containment to more containment, which needn't lead deeper. So this
// only rules out the other stops.
fn Ranking.is_too_deep(self, stop: Stop, end: Size) -> Bool {
  not stop.is_by_containment and @exits.is_past(stop, end)
}

// The depths of one pattern's two stops.
data Depths { by_preference: Int = 0, by_containment: Int = 0 }

// Both lists are indexed by a pattern's id.
type Exits { lists: List<List<Stop>>, depths: List<Depths> }
  claim @depths.size == @lists.size and are_in_range(@lists) and are_bounded(@depths)
  claim every stop: Stop { never_rises(@lists, @depths, stop) }

fn Exits.new() -> Exits {
  claim result.size() == 0

  Exits { lists: [], depths: [] }
}

fn Exits.size(self) -> Size { @lists.size }

fn Exits.of(self, id: Size) -> [Stop] { @lists[id] }

spec fn Exits.has(self, id: Size, next: Stop) -> Bool { id < @lists.size and @lists[id].has(next) }

spec fn Exits.keeps(self, before: Exits) -> Bool {
  every id: Size {
    every next: Stop {
      if before.has(id, next) { @has(id, next) }
    }
  }
}

// Whether the stop is too deep for a chain to lead from it to this pattern.
fn Exits.is_past(self, stop: Stop, end: Size) -> Bool {
  stop.id < @size()
    and end < @size()
    and depth_of(@depths, stop) > max(@depths[end].by_preference, @depths[end].by_containment)
}

fn Exits.add_pattern(edit self) {
  claim @size() == (old self).size() + 1 and @keeps(old self)

  @lists.push([])
  @depths.push(Depths {})
}

// A depth only grows, and never past the length of the longest chain, so all the calls together
// look at an exit about that many times at most.
fn Exits.add(edit self, id: Size, exit: Stop) {
  proved require id < @size() and exit.id < @size()
  claim never panics
  claim @size() == (old self).size() and @keeps(old self) and @has(id, exit)

  @lists[id].push(exit)
  var waiting = List<Stop>()
  deepen(edit @depths, Stop { id }, exit, edit waiting)
  deepen(edit @depths, Stop { id, is_by_containment: true }, exit, edit waiting)
  while waiting.pop() is some(stop) {
    invariant @depths.size == @lists.size and are_bounded(@depths)
    invariant every other in waiting { other.id < @lists.size }
    invariant every other: Stop { waiting.has(other) or never_rises(@lists, @depths, other) }

    for done, next in @lists[stop.id] {
      invariant every other: Stop {
        other == stop or waiting.has(other) or never_rises(@lists, @depths, other)
      }

      invariant waiting.has(stop)
        or every i in 0..done { is_as_deep(@depths, stop, @lists[stop.id][i]) }

      deepen(edit @depths, stop, next, edit waiting)
    }
  }
}

// Moves `next` below `stop` if it has to be, and then its own exits wait to be looked at.
fn deepen(edit depths: List<Depths>, stop: Stop, next: Stop, edit waiting: List<Stop>) {
  // No chain has more stops than there are. Only a circle could get this deep, and its stops would
  // then share one depth, which is slow but still right.
  depth = min(depth_of(depths, stop) + 1, 2 * depths.size)
  if not may_follow(stop, next) or depth_of(depths, next) >= depth { return }
  if next.is_by_containment {
    depths[next.id].by_containment = depth
  } else {
    depths[next.id].by_preference = depth
  }

  waiting.push(next)
}

fn depth_of(depths: [Depths], stop: Stop) -> Int {
  if stop.is_by_containment {
    depths[stop.id].by_containment
  } else {
    depths[stop.id].by_preference
  }
}

fn add_exits(edit exits: Exits, earlier: Size, later: Size, found: Relation) {
  proved require earlier < later < exits.size()
  claim exits.size() == (old exits).size() and exits.keeps(old exits)
  claim has_exits_for(exits, earlier, later, found)

  if found is :narrower | :undecided {
    exits.add(earlier, Stop { id: later, is_by_containment: true })
  }

  if found is :wider | :undecided {
    exits.add(later, Stop { id: earlier, is_by_containment: true })
  }
}
