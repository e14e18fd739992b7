// The terms and lemmas that show that the search for a circle misses no chain.
part of ranking

spec fn are_in_range(lists: [List<Stop>]) -> Bool {
  every list in lists {
    every next in list { next.id < lists.size }
  }
}

spec fn are_bounded(depths: [Depths]) -> Bool {
  every one in depths {
    max(one.by_preference, one.by_containment) <= 2 * depths.size
  }
}

spec fn is_as_deep(depths: [Depths], stop: Stop, next: Stop) -> Bool {
  stop.id < depths.size
    and next.id < depths.size
    and (not may_follow(stop, next) or depth_of(depths, stop) <= depth_of(depths, next))
}

spec fn never_rises(lists: [List<Stop>], depths: [Depths], stop: Stop) -> Bool {
  stop.id >= lists.size or every next in lists[stop.id] { is_as_deep(depths, stop, next) }
}

proof fn past_stays_past(exits: Exits, stop: Stop, next: Stop, end: Size) {
  require exits.is_past(stop, end) and exits.has(stop.id, next) and may_follow(stop, next)
  claim exits.is_past(next, end)
}

spec fn is_recorded_narrower(entries: [Entry], a: Size, b: Size) -> Bool {
  if a < b < entries.size { return entries[b].earlier.get(a) is some(:narrower) }
  b < a < entries.size and entries[a].earlier.get(b) is some(:wider)
}

spec fn has_exits_for(exits: Exits, earlier: Size, later: Size, found: Relation) -> Bool {
  goes_on = exits.has(earlier, Stop { id: later, is_by_containment: true })
  goes_back = exits.has(later, Stop { id: earlier, is_by_containment: true })
  match found {
    :narrower => goes_on
    :wider => goes_back
    :undecided => goes_on and goes_back
    :equivalent(_) | :overlapping(_) | :disjoint => true
  }
}

spec fn Ranking.reaches(self, start: Size, end: Stop, links: Links) -> Bool {
  every fence: Fence {
    if @fences_in(fence, start, links) { fence.stops.has(end) }
  }
}

// Whether this stop isn't the end, and every stop that it links to is seen or too deep.
spec fn Ranking.is_dead_end(self, seen: Set<Stop>, stop: Stop, end: Size, links: Links) -> Bool {
  stop.id != end and every next: Stop {
    if @is_link(stop, next, links) { seen.has(next) or @is_too_deep(next, end) }
  }
}

spec fn is_in_trail(trail: [Visit], stop: Stop) -> Bool {
  any visit in trail { visit.stop == stop }
}

// Whether a chain reaches this visit's stop short of the end, and no link of it has been missed.
spec fn Ranking.is_on_the_way(
  self,
  seen: Set<Stop>,
  visit: Visit,
  start: Size,
  end: Size,
  links: Links,
) -> Bool {
  visit.stop.id < @size()
    and visit.stop.id != end
    and @reaches(start, visit.stop, links)
    and visit.done <= @exits.of(visit.stop.id).size
    and every i in 0..visit.done {
      next = @exits.of(visit.stop.id)[i]
      not @is_link(visit.stop, next, links) or seen.has(next) or @is_too_deep(next, end)
    }
}

// These stops include all that a chain can reach from one that's too deep.
spec fn Ranking.is_beyond(self, stop: Stop, end: Size, links: Links) -> Bool {
  opaque

  @exits.is_past(stop, end)
    and (links is :possible or not stop.is_by_containment or any inner in 0..@size() {
      @is_too_deep(Stop { id: inner }, end) and is_inside(@pattern(inner), @pattern(stop.id))
    })
}

proof fn link_is_an_exit(ranking: Ranking, stop: Stop, next: Stop, links: Links) {
  claim if ranking.is_link(stop, next, links) { ranking.exits.has(stop.id, next) }
}

proof fn beyond_stays_beyond(ranking: Ranking, stop: Stop, next: Stop, end: Size, links: Links) {
  require ranking.is_beyond(stop, end, links) and ranking.is_link(stop, next, links)
  claim ranking.is_beyond(next, end, links)

  if stop.is_by_containment and next.is_by_containment {
    // What's inside this stop's pattern is inside the next one's too, so it has an exit to there.
    prove every inner in 0..ranking.size() {
      if ranking.is_too_deep(Stop { id: inner }, end)
          and is_inside(ranking.pattern(inner), ranking.pattern(stop.id)) {
        ranking.is_beyond(next, end, links)
      }
    } by {
      if ranking.is_too_deep(Stop { id: inner }, end)
          and is_inside(ranking.pattern(inner), ranking.pattern(stop.id)) {
        relation.inside_is_transitive(
          ranking.pattern(inner),
          ranking.pattern(stop.id),
          ranking.pattern(next.id),
        )
        link_is_an_exit(ranking, Stop { id: inner }, next, :possible)
        past_stays_past(ranking.exits, Stop { id: inner }, next, end)
      }
    }
  } else {
    link_is_an_exit(ranking, stop, next, links)
  }
}

spec fn Ranking.seen_or_beyond(
  self,
  seen: Set<Stop>,
  end: Size,
  links: Links,
  size: Size,
) -> [Stop] {
  opaque

  claim every stop: Stop {
    result.has(stop) == (stop.id < size and (seen.has(stop) or @is_beyond(stop, end, links)))
  }

  decreases size

  if size == 0 { return [] }
  (plain, contained) = (Stop { id: size - 1 }, Stop { id: size - 1, is_by_containment: true })
  @seen_or_beyond(seen, end, links, size - 1)
    + (if seen.has(plain) or @is_beyond(plain, end, links) { [plain] } else { [] })
    + (if seen.has(contained) or @is_beyond(contained, end, links) { [contained] } else { [] })
}

proof fn fence_keeps_apart(ranking: Ranking, fence: Fence, start: Size, end: Size, links: Links) {
  require ranking.fences_in(fence, start, links) and not stops_at(fence, end)
  claim not ranking.leads_to(start, end, links)
}

// The stops that were seen, and those beyond the end, are a fence that keeps the start from it.
proof fn beyond_leads_nowhere(
  ranking: Ranking,
  seen: Set<Stop>,
  start: Size,
  end: Size,
  links: Links,
) {
  spec fence = Fence { stops: ranking.seen_or_beyond(seen, end, links, ranking.size()) }

  require start < ranking.size()
  require seen.has(Stop { id: start }) or ranking.is_too_deep(Stop { id: start }, end)
  require every stop in seen { ranking.is_dead_end(seen, stop, end, links) }

  claim not ranking.leads_to(start, end, links)

  prove every stop in fence.stops {
    every next: Stop {
      if ranking.is_link(stop, next, links) { fence.stops.has(next) }
    }
  } by {
    if ranking.is_beyond(stop, end, links) and ranking.is_link(stop, next, links) {
      beyond_stays_beyond(ranking, stop, next, end, links)
    }
  }

  fence_keeps_apart(ranking, fence, start, end, links)
}
