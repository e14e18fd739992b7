// The terms and lemmas that the ranking's proofs use, mostly to show that it has no circle.
part of ranking

spec fn is_recorded_narrower(entries: [Entry], a: Size, b: Size) -> Bool {
  if a < b < entries.size { return entries[b].earlier.get(a) is some(:narrower) }
  b < a < entries.size and entries[a].earlier.get(b) is some(:wider)
}

spec fn has_exits_for(exits: Exits, earlier: Size, later: Size, found: Relation) -> Bool {
  goes_on = exits.has(earlier, Stop { id: later, is_by_containment: true })
  goes_back = exits.has(later, Stop { id: earlier, is_by_containment: true })
  match found {
    :narrower => goes_on
    :wider => goes_back
    :undecided => goes_on and goes_back
    :equivalent(_) | :overlapping(_) | :disjoint => true
  }
}

spec fn Ranking.reaches(self, start: Size, end: Stop, links: Links) -> Bool {
  every fence: Fence {
    if @fences_in(fence, start, links) { fence.stops.has(end) }
  }
}

// Whether this stop isn't the end, and every stop that it links to is seen or too deep.
spec fn Ranking.is_dead_end(self, seen: Set<Stop>, stop: Stop, end: Size, links: Links) -> Bool {
  stop.id != end and every next: Stop {
    if @is_link(stop, next, links) { seen.has(next) or @is_too_deep(next, end) }
  }
}

spec fn is_in_trail(trail: [Visit], stop: Stop) -> Bool {
  any visit in trail { visit.stop == stop }
}

// Whether a chain reaches this visit's stop short of the end, and no link of it has been missed.
spec fn Ranking.is_on_the_way(
  self,
  seen: Set<Stop>,
  visit: Visit,
  start: Size,
  end: Size,
  links: Links,
) -> Bool {
  visit.stop.id < @size()
    and visit.stop.id != end
    and @reaches(start, visit.stop, links)
    and visit.done <= @exits.of(visit.stop.id).size
    and every i in 0..visit.done {
      next = @exits.of(visit.stop.id)[i]
      not @is_link(visit.stop, next, links) or seen.has(next) or @is_too_deep(next, end)
    }
}

// These stops include all that a chain can reach from one that's too deep.
spec fn Ranking.is_beyond(self, stop: Stop, end: Size, links: Links) -> Bool {
  opaque

  @exits.is_past(stop, end)
    and (links is :possible or not stop.is_by_containment or any inner in 0..@size() {
      @is_too_deep(Stop { id: inner }, end) and is_inside(@pattern(inner), @pattern(stop.id))
    })
}

proof fn link_is_an_exit(ranking: Ranking, stop: Stop, next: Stop, links: Links) {
  claim if ranking.is_link(stop, next, links) { ranking.exits.has(stop.id, next) }
}

proof fn beyond_stays_beyond(ranking: Ranking, stop: Stop, next: Stop, end: Size, links: Links) {
  require ranking.is_beyond(stop, end, links) and ranking.is_link(stop, next, links)
  claim ranking.is_beyond(next, end, links)

  if stop.is_by_containment and next.is_by_containment {
    // What's inside this stop's pattern is inside the next one's too, so it has an exit to there.
    prove every inner in 0..ranking.size() {
      if ranking.is_too_deep(Stop { id: inner }, end)
          and is_inside(ranking.pattern(inner), ranking.pattern(stop.id)) {
        ranking.is_beyond(next, end, links)
      }
    } by {
      if ranking.is_too_deep(Stop { id: inner }, end)
          and is_inside(ranking.pattern(inner), ranking.pattern(stop.id)) {
        relation.inside_is_transitive(
          ranking.pattern(inner),
          ranking.pattern(stop.id),
          ranking.pattern(next.id),
        )
        link_is_an_exit(ranking, Stop { id: inner }, next, :possible)
        past_stays_past(ranking.exits, Stop { id: inner }, next, end)
      }
    }
  } else {
    link_is_an_exit(ranking, stop, next, links)
  }
}

spec fn Ranking.seen_or_beyond(
  self,
  seen: Set<Stop>,
  end: Size,
  links: Links,
  size: Size,
) -> [Stop] {
  opaque

  claim every stop: Stop {
    result.has(stop) == (stop.id < size and (seen.has(stop) or @is_beyond(stop, end, links)))
  }

  decreases size

  if size == 0 { return [] }
  (plain, contained) = (Stop { id: size - 1 }, Stop { id: size - 1, is_by_containment: true })
  @seen_or_beyond(seen, end, links, size - 1)
    + (if seen.has(plain) or @is_beyond(plain, end, links) { [plain] } else { [] })
    + (if seen.has(contained) or @is_beyond(contained, end, links) { [contained] } else { [] })
}

proof fn fence_keeps_apart(ranking: Ranking, fence: Fence, start: Size, end: Size, links: Links) {
  require ranking.fences_in(fence, start, links) and not stops_at(fence, end)
  claim not ranking.leads_to(start, end, links)
}

// The stops that were seen, and those beyond the end, are a fence that keeps the start from it.
proof fn beyond_leads_nowhere(
  ranking: Ranking,
  seen: Set<Stop>,
  start: Size,
  end: Size,
  links: Links,
) {
  spec fence = Fence { stops: ranking.seen_or_beyond(seen, end, links, ranking.size()) }

  require start < ranking.size()
  require seen.has(Stop { id: start }) or ranking.is_too_deep(Stop { id: start }, end)
  require every stop in seen { ranking.is_dead_end(seen, stop, end, links) }

  claim not ranking.leads_to(start, end, links)

  prove every stop in fence.stops {
    every next: Stop {
      if ranking.is_link(stop, next, links) { fence.stops.has(next) }
    }
  } by {
    if ranking.is_beyond(stop, end, links) and ranking.is_link(stop, next, links) {
      beyond_stays_beyond(ranking, stop, next, end, links)
    }
  }

  fence_keeps_apart(ranking, fence, start, end, links)
}

// Whether no chain arrives by a preference at this pattern, or at any that's inside it.
spec fn Ranking.is_out_of_reach(self, reached: Fence, id: Size) -> Bool {
  id < @size() and not reached.stops.has(Stop { id }) and every inner in 0..@size() {
    if is_inside(@pattern(inner), @pattern(id)) { not reached.stops.has(Stop { id: inner }) }
  }
}

proof fn fenced_out_is_out_of_reach(ranking: Ranking, reached: Fence, start: Size, id: Size) {
  require id < ranking.size()
  require ranking.fences_in(reached, start, :possible) and not stops_at(reached, id)
  claim ranking.is_out_of_reach(reached, id)
}

proof fn better_is_out_of_reach(
  ranking: Ranking,
  reached: Fence,
  start: Size,
  better: Size,
  id: Size,
) {
  require ranking.fences_in(reached, start, :possible) and ranking.is_out_of_reach(reached, id)
  require outranks(ranking.entries, ranking.preferences, better, id)
  claim ranking.is_out_of_reach(reached, better)

  // Containment is transitive, and a preference is a link however a chain came to its winner.
  if not is_inside(ranking.pattern(better), ranking.pattern(id)) {
    prove ranking.is_link(Stop { id: better, is_by_containment: true }, Stop { id }, :possible)
  }
}

// A circle through the new pattern would be one without it, since whatever is inside the new
// pattern is also inside all that contain it.
proof fn adding_closes_no_circle(
  before: [Entry],
  after: [Entry],
  preferences: Preferences,
  ids: List<Size>,
) {
  spec new = before.size
  spec rest = ids.filter(id => id != new)

  require after.size == new + 1, every id in 0..new { after[id].pattern == before[id].pattern }
  require every pair in preferences { pair.0 < new and pair.1 < new }
  require has_no_circle(before, preferences)

  claim not is_circle(after, preferences, ids)

  prove not is_circle(before, preferences, rest)
  if is_circle(after, preferences, ids) {
    prove every id in ids {
      any other in rest { outranks(after, preferences, other, id) }
    } by {
      if ids.first_where(other => outranks(after, preferences, other, id)) is some(middle)
          and middle == new
          and ids.first_where(other => outranks(after, preferences, other, middle)) is some(inner) {
        relation.inside_is_transitive(
          after[inner].pattern,
          after[middle].pattern,
          after[id].pattern,
        )
      }
    }
  }
}

// The part of a circle that the loser can't reach would be a circle already. If there's no such
// part, the winner isn't in the circle, so it doesn't need the new preference.
proof fn preferring_closes_no_circle(
  ranking: Ranking,
  after: Preferences,
  winner: Size,
  loser: Size,
  reached: Fence,
  ids: List<Size>,
) {
  spec rest = ids.filter(id => ranking.is_out_of_reach(reached, id))

  require winner < ranking.size() and loser < ranking.size()
  require every pair in after { pair == (winner, loser) or ranking.preferences.has(pair) }
  require ranking.fences_in(reached, loser, :possible) and not stops_at(reached, winner)

  claim not is_circle(ranking.entries, after, ids)

  fenced_out_is_out_of_reach(ranking, reached, loser, winner)
  prove not is_circle(ranking.entries, ranking.preferences, ids)
  prove not is_circle(ranking.entries, ranking.preferences, rest)
  if is_circle(ranking.entries, after, ids) {
    prove every id in rest {
      any other in rest { outranks(ranking.entries, ranking.preferences, other, id) }
    } by {
      if ids.first_where(other => outranks(ranking.entries, after, other, id)) is some(better) {
        prove outranks(ranking.entries, ranking.preferences, better, id)
        better_is_out_of_reach(ranking, reached, loser, better, id)
      }
    }
  }
}

proof fn allowed_preference_is_safe(
  ranking: Ranking,
  after: Preferences,
  winner: Size,
  loser: Size,
) {
  require winner < ranking.size() and loser < ranking.size()
  require every pair in after { pair == (winner, loser) or ranking.preferences.has(pair) }
  require ranking.is_known_to_beat(winner, loser) or not ranking.leads_to(loser, winner, :possible)
  claim has_no_circle(ranking.entries, after)

  prove every ids: List<Size> { not is_circle(ranking.entries, after, ids) } by {
    prove every fence: Fence {
      if ranking.fences_in(fence, loser, :possible) and not stops_at(fence, winner) {
        not is_circle(ranking.entries, after, ids)
      }
    } by {
      preferring_closes_no_circle(ranking, after, winner, loser, fence, ids)
    }
  }
}

// A fence that keeps a pattern from the winner has no link from the winner in it, so it still
// holds.
proof fn preferring_opens_no_way_back(
  before: Ranking,
  after: Ranking,
  winner: Size,
  loser: Size,
  start: Size,
) {
  require identical(after.entries, before.entries)
  require every pair: (Size, Size) {
    after.is_preferred(pair.0, pair.1) == (pair == (winner, loser) or before.preferences.has(pair))
  }

  require not before.leads_to(start, winner, :possible)
  claim not after.leads_to(start, winner, :possible)
}

// An undecided pair is a chain by itself, so these two were compared.
proof fn acceptable_loser_overlaps(ranking: Ranking, winner: Size, loser: Size) {
  require ranking.needs_preference(winner, loser) and not ranking.leads_to(loser, winner, :possible)
  claim not relation.are_disjoint(ranking.pattern(winner), ranking.pattern(loser))
}

proof fn more_preferences_add_no_need(before: Ranking, after: Ranking, winner: Size, id: Size) {
  require identical(after.entries, before.entries) and winner < before.size() and id < before.size()
  require every pair: (Size, Size) {
    if before.is_preferred(pair.0, pair.1) { after.is_preferred(pair.0, pair.1) }
  }

  claim if after.needs_preference(winner, id) { before.needs_preference(winner, id) }

  prove every wider in 0..before.size() {
    if before.is_known_narrower(id, wider) and before.is_preferred(wider, winner) {
      after.is_known_narrower(id, wider) and after.is_preferred(wider, winner)
    }
  }
}

proof fn more_preferences_keep_it_over_all(before: Ranking, after: Ranking) {
  require identical(after.entries, before.entries)
  require every pair: (Size, Size) {
    if before.is_preferred(pair.0, pair.1) { after.is_preferred(pair.0, pair.1) }
  }

  claim after.keeps_preferred_over_all(before)

  prove every winner in 0..before.size() {
    every id in 0..before.size() {
      if after.needs_preference(winner, id) { before.needs_preference(winner, id) }
    }
  }
}

proof fn leader_over_all_is_alone(ranking: Ranking, winner: Size, other: Size, name: List<Char>) {
  require ranking.is_preferred_over_all(winner)
  require ranking.is_leader(winner, name) and ranking.is_leader(other, name)
  claim other == winner

  prove not ranking.needs_preference(winner, other)
}

pub proof fn preferred_over_all_never_ties(ranking: Ranking, winner: Size, name: List<Char>) {
  require ranking.is_preferred_over_all(winner)
  claim if ranking.choose(name) is :tied(ids) | :undecided(ids) { not ids.has(winner) }

  if ranking.choose(name) is :tied(ids) | :undecided(ids) and ids.has(winner) {
    leader_over_all_is_alone(ranking, winner, ids[0], name)
    leader_over_all_is_alone(ranking, winner, ids[1], name)
  }
}

proof fn other_names_keep_their_choice(
  before: Ranking,
  after: Ranking,
  winner: Size,
  name: List<Char>,
) {
  require identical(after.entries, before.entries) and winner < before.size()
  require not before.pattern(winner).accepts(name)
  require every pair: (Size, Size) {
    pair.0 == winner or after.is_preferred(pair.0, pair.1) == before.is_preferred(pair.0, pair.1)
  }

  claim after.choose(name) == before.choose(name)

  prove every id: Size { after.is_leader(id, name) == before.is_leader(id, name) }
  prove after.is_doubtful(name) == before.is_doubtful(name)

  if before.choose(name) is :found(id) {
    if after.choose(name) is :tied(ids) | :undecided(ids) {
      prove before.is_leader(ids[0], name) and before.is_leader(ids[1], name)
    }
  }

  if before.choose(name) is :tied(ids) | :undecided(ids) {
    prove before.is_leader(ids[0], name) and before.is_leader(ids[1], name)
    if after.choose(name) is :tied(others) | :undecided(others) {
      same_members_sorted(ids, others, (a, b) => a < b)
    }
  }
}
