// The terms and lemmas that the ranking's proofs use, mostly to show that it has no circle.
part of ranking

spec fn has_exit(exits: [List<Stop>], id: Size, next: Stop) -> Bool {
  id < exits.size and exits[id].has(next)
}

spec fn has_exits_for(exits: [List<Stop>], earlier: Size, later: Size, found: Relation) -> Bool {
  goes_on = has_exit(exits, earlier, Stop { id: later, is_by_containment: true })
  goes_back = has_exit(exits, later, Stop { id: earlier, is_by_containment: true })
  match found {
    :narrower => goes_on
    :wider => goes_back
    :undecided => goes_on and goes_back
    :equivalent(_) | :overlapping(_) | :disjoint => true
  }
}

spec fn keeps_exits(before: [List<Stop>], after: [List<Stop>]) -> Bool {
  every id: Size {
    every next: Stop {
      if has_exit(before, id, next) { has_exit(after, id, next) }
    }
  }
}

spec fn Ranking.reaches(self, start: Size, end: Stop, links: Links) -> Bool {
  every stops: List<Stop> {
    if @fences_in(stops, start, links) { stops.has(end) }
  }
}

// Whether this stop isn't the end, and every stop that it links to has been seen.
spec fn Ranking.is_passed(self, seen: Set<Stop>, stop: Stop, end: Size, links: Links) -> Bool {
  stop.id != end and every next: Stop {
    if @is_link(stop, next, links) { seen.has(next) }
  }
}

// Whether no chain arrives by a preference at this pattern, or at any that's inside it.
spec fn Ranking.is_out_of_reach(self, reached: [Stop], id: Size) -> Bool {
  id < @size() and not reached.has(Stop { id }) and every inner in 0..@size() {
    if is_inside(@pattern(inner), @pattern(id)) { not reached.has(Stop { id: inner }) }
  }
}

proof fn fenced_out_is_out_of_reach(ranking: Ranking, reached: List<Stop>, start: Size, id: Size) {
  require id < ranking.size()
  require ranking.fences_in(reached, start, :possible) and not stops_at(reached, id)
  claim ranking.is_out_of_reach(reached, id)
}

proof fn better_is_out_of_reach(
  ranking: Ranking,
  reached: List<Stop>,
  start: Size,
  better: Size,
  id: Size,
) {
  require ranking.fences_in(reached, start, :possible) and ranking.is_out_of_reach(reached, id)
  require outranks(ranking.entries, ranking.preferences, better, id)
  claim ranking.is_out_of_reach(reached, better)

  // Containment is transitive, and a preference is a link however a chain came to its winner.
  if not is_inside(ranking.pattern(better), ranking.pattern(id)) {
    prove ranking.is_link(Stop { id: better, is_by_containment: true }, Stop { id }, :possible)
  }
}

// A circle through the new pattern would be one without it, since whatever is inside the new
// pattern is also inside all that contain it.
proof fn adding_closes_no_circle(
  before: [Entry],
  after: [Entry],
  preferences: Preferences,
  ids: List<Size>,
) {
  spec new = before.size
  spec rest = ids.filter(id => id != new)

  require after.size == new + 1, every id in 0..new { after[id].pattern == before[id].pattern }
  require every pair in preferences { pair.0 < new and pair.1 < new }
  require has_no_circle(before, preferences)

  claim not is_circle(after, preferences, ids)

  prove not is_circle(before, preferences, rest)
  if is_circle(after, preferences, ids) {
    prove every id in ids {
      any other in rest { outranks(after, preferences, other, id) }
    } by {
      if ids.first_where(other => outranks(after, preferences, other, id)) is some(middle)
          and middle == new
          and ids.first_where(other => outranks(after, preferences, other, middle)) is some(inner) {
        relation.inside_is_transitive(
          after[inner].pattern,
          after[middle].pattern,
          after[id].pattern,
        )
      }
    }
  }
}

// The part of a circle that the loser can't reach would be a circle already. If there's no such
// part, the winner isn't in the circle, so it doesn't need the new preference.
proof fn preferring_closes_no_circle(
  ranking: Ranking,
  after: Preferences,
  winner: Size,
  loser: Size,
  reached: List<Stop>,
  ids: List<Size>,
) {
  spec rest = ids.filter(id => ranking.is_out_of_reach(reached, id))

  require winner < ranking.size() and loser < ranking.size()
  require every pair in after { pair == (winner, loser) or ranking.preferences.has(pair) }
  require ranking.fences_in(reached, loser, :possible) and not stops_at(reached, winner)

  claim not is_circle(ranking.entries, after, ids)

  fenced_out_is_out_of_reach(ranking, reached, loser, winner)
  prove not is_circle(ranking.entries, ranking.preferences, ids)
  prove not is_circle(ranking.entries, ranking.preferences, rest)
  if is_circle(ranking.entries, after, ids) {
    prove every id in rest {
      any other in rest { outranks(ranking.entries, ranking.preferences, other, id) }
    } by {
      if ids.first_where(other => outranks(ranking.entries, after, other, id)) is some(better) {
        prove outranks(ranking.entries, ranking.preferences, better, id)
        better_is_out_of_reach(ranking, reached, loser, better, id)
      }
    }
  }
}

proof fn some_match_is_a_candidate(ranking: Ranking, ids: List<Size>, name: List<Char>) {
  require not ids.is_empty()
  require every id: Size {
    ids.has(id) == (id < ranking.size() and ranking.pattern(id).accepts(name))
  }

  claim any id in ids { ranking.is_candidate(id, name) }

  // If each match were beaten by another, they'd be a circle.
  prove not is_circle(ranking.entries, ranking.preferences, ids)
  prove every id in ids {
    every other in ids {
      if ranking.beats(other, id) { outranks(ranking.entries, ranking.preferences, other, id) }
    }
  }
}

proof fn allowed_preference_is_safe(
  ranking: Ranking,
  after: Preferences,
  winner: Size,
  loser: Size,
) {
  require winner < ranking.size() and loser < ranking.size()
  require every pair in after { pair == (winner, loser) or ranking.preferences.has(pair) }
  require ranking.is_known_to_beat(winner, loser) or not ranking.leads_to(loser, winner, :possible)
  claim has_no_circle(ranking.entries, after)

  prove every ids: List<Size> { not is_circle(ranking.entries, after, ids) } by {
    prove every reached: List<Stop> {
      if ranking.fences_in(reached, loser, :possible) and not stops_at(reached, winner) {
        not is_circle(ranking.entries, after, ids)
      }
    } by {
      preferring_closes_no_circle(ranking, after, winner, loser, reached, ids)
    }
  }
}

// A fence that keeps a pattern from the winner has no link from the winner in it, so it still
// holds.
proof fn preferring_opens_no_way_back(
  before: Ranking,
  after: Ranking,
  winner: Size,
  loser: Size,
  start: Size,
) {
  require identical(after.entries, before.entries)
  require every pair: (Size, Size) {
    after.is_preferred(pair.0, pair.1) == (pair == (winner, loser) or before.preferences.has(pair))
  }

  require not before.leads_to(start, winner, :possible)
  claim not after.leads_to(start, winner, :possible)
}

// An undecided pair is a chain by itself, so these two were compared.
proof fn acceptable_loser_overlaps(ranking: Ranking, winner: Size, loser: Size) {
  require ranking.needs_preference(winner, loser) and not ranking.leads_to(loser, winner, :possible)
  claim not relation.are_disjoint(ranking.pattern(winner), ranking.pattern(loser))
}

proof fn beating_is_noticed(ranking: Ranking, a: Size, b: Size, name: List<Char>) {
  require a < ranking.size() and b < ranking.size()
  require ranking.pattern(a).accepts(name) and ranking.pattern(b).accepts(name)
  claim not ranking.is_known_disjoint(a, b)
  claim if ranking.beats(a, b) { ranking.may_beat(a, b) }
}

proof fn more_preferences_add_no_need(before: Ranking, after: Ranking, winner: Size, id: Size) {
  require identical(after.entries, before.entries) and winner < before.size() and id < before.size()
  require every pair: (Size, Size) {
    if before.is_preferred(pair.0, pair.1) { after.is_preferred(pair.0, pair.1) }
  }

  claim if after.needs_preference(winner, id) { before.needs_preference(winner, id) }

  prove every wider in 0..before.size() {
    if before.is_known_narrower(id, wider) and before.is_preferred(wider, winner) {
      after.is_known_narrower(id, wider) and after.is_preferred(wider, winner)
    }
  }
}

proof fn more_preferences_keep_settled(before: Ranking, after: Ranking) {
  require identical(after.entries, before.entries)
  require every pair: (Size, Size) {
    if before.is_preferred(pair.0, pair.1) { after.is_preferred(pair.0, pair.1) }
  }

  claim after.keeps_settled(before)

  prove every winner in 0..before.size() {
    every id in 0..before.size() {
      if after.needs_preference(winner, id) { before.needs_preference(winner, id) }
    }
  }
}

proof fn settled_leader_is_alone(ranking: Ranking, winner: Size, other: Size, name: List<Char>) {
  require ranking.is_settled(winner)
  require ranking.is_leader(winner, name) and ranking.is_leader(other, name)
  claim other == winner

  prove not ranking.needs_preference(winner, other)
}

pub proof fn settled_pattern_never_ties(ranking: Ranking, winner: Size, name: List<Char>) {
  require ranking.is_settled(winner)
  claim if ranking.choose(name) is :tied(ids) | :undecided(ids) { not ids.has(winner) }

  if ranking.choose(name) is :tied(ids) | :undecided(ids) and ids.has(winner) {
    settled_leader_is_alone(ranking, winner, ids[0], name)
    settled_leader_is_alone(ranking, winner, ids[1], name)
  }
}

proof fn other_names_keep_their_choice(
  before: Ranking,
  after: Ranking,
  winner: Size,
  name: List<Char>,
) {
  require identical(after.entries, before.entries) and winner < before.size()
  require not before.pattern(winner).accepts(name)
  require every pair: (Size, Size) {
    pair.0 == winner or after.is_preferred(pair.0, pair.1) == before.is_preferred(pair.0, pair.1)
  }

  claim after.choose(name) == before.choose(name)

  prove every id: Size { after.is_leader(id, name) == before.is_leader(id, name) }
  prove after.is_doubtful(name) == before.is_doubtful(name)

  if before.choose(name) is :found(id) {
    if after.choose(name) is :tied(ids) | :undecided(ids) {
      prove before.is_leader(ids[0], name) and before.is_leader(ids[1], name)
    }
  }

  if before.choose(name) is :tied(ids) | :undecided(ids) {
    prove before.is_leader(ids[0], name) and before.is_leader(ids[1], name)
    if after.choose(name) is :tied(others) | :undecided(others) {
      same_members_sorted(ids, others, (a, b) => a < b)
    }
  }
}
