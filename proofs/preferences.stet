// The lemmas that show that a preference closes no circle, and what preferring over all achieves.
part of ranking

// Whether no chain arrives by a preference at this pattern, or at any that's inside it.
spec fn Ranking.is_out_of_reach(self, reached: Fence, id: Size) -> Bool {
  id < @size() and not reached.stops.has(Stop { id }) and every inner in 0..@size() {
    if is_inside(@pattern(inner), @pattern(id)) { not reached.stops.has(Stop { id: inner }) }
  }
}

proof fn fenced_out_is_out_of_reach(ranking: Ranking, reached: Fence, start: Size, id: Size) {
  require id < ranking.size()
  require ranking.fences_in(reached, start, :possible) and not stops_at(reached, id)
  claim ranking.is_out_of_reach(reached, id)
}

proof fn better_is_out_of_reach(
  ranking: Ranking,
  reached: Fence,
  start: Size,
  better: Size,
  id: Size,
) {
  require ranking.fences_in(reached, start, :possible) and ranking.is_out_of_reach(reached, id)
  require outranks(ranking.entries, ranking.preferences, better, id)
  claim ranking.is_out_of_reach(reached, better)

  // Containment is transitive, and a preference is a link however a chain came to its winner.
  if not is_inside(ranking.pattern(better), ranking.pattern(id)) {
    prove ranking.is_link(Stop { id: better, is_by_containment: true }, Stop { id }, :possible)
  }
}

// The part of a circle that the loser can't reach would be a circle already. If there's no such
// part, the winner isn't in the circle, so it doesn't need the new preference.
proof fn preferring_closes_no_circle(
  ranking: Ranking,
  after: Preferences,
  winner: Size,
  loser: Size,
  reached: Fence,
  ids: List<Size>,
) {
  spec rest = ids.filter(id => ranking.is_out_of_reach(reached, id))

  require winner < ranking.size() and loser < ranking.size()
  require every pair in after { pair == (winner, loser) or ranking.preferences.has(pair) }
  require ranking.fences_in(reached, loser, :possible) and not stops_at(reached, winner)

  claim not is_circle(ranking.entries, after, ids)

  fenced_out_is_out_of_reach(ranking, reached, loser, winner)
  prove not is_circle(ranking.entries, ranking.preferences, ids)
  prove not is_circle(ranking.entries, ranking.preferences, rest)
  if is_circle(ranking.entries, after, ids) {
    prove every id in rest {
      any other in rest { outranks(ranking.entries, ranking.preferences, other, id) }
    } by {
      if ids.first_where(other => outranks(ranking.entries, after, other, id)) is some(better) {
        prove outranks(ranking.entries, ranking.preferences, better, id)
        better_is_out_of_reach(ranking, reached, loser, better, id)
      }
    }
  }
}

proof fn allowed_preference_is_safe(
  ranking: Ranking,
  after: Preferences,
  winner: Size,
  loser: Size,
) {
  require winner < ranking.size() and loser < ranking.size()
  require every pair in after { pair == (winner, loser) or ranking.preferences.has(pair) }
  require ranking.is_known_to_beat(winner, loser) or not ranking.leads_to(loser, winner, :possible)
  claim has_no_circle(ranking.entries, after)

  prove every ids: List<Size> { not is_circle(ranking.entries, after, ids) } by {
    prove every fence: Fence {
      if ranking.fences_in(fence, loser, :possible) and not stops_at(fence, winner) {
        not is_circle(ranking.entries, after, ids)
      }
    } by {
      preferring_closes_no_circle(ranking, after, winner, loser, fence, ids)
    }
  }
}

// A fence that keeps a pattern from the winner has no link from the winner in it, so it still
// holds.
proof fn preferring_opens_no_way_back(
  before: Ranking,
  after: Ranking,
  winner: Size,
  loser: Size,
  start: Size,
) {
  require identical(after.entries, before.entries)
  require every pair: (Size, Size) {
    after.is_preferred(pair.0, pair.1) == (pair == (winner, loser) or before.preferences.has(pair))
  }

  require not before.leads_to(start, winner, :possible)
  claim not after.leads_to(start, winner, :possible)
}

// An undecided pair is a chain by itself, so these two were compared.
proof fn acceptable_loser_overlaps(ranking: Ranking, winner: Size, loser: Size) {
  require ranking.needs_preference(winner, loser) and not ranking.leads_to(loser, winner, :possible)
  claim not relation.are_disjoint(ranking.pattern(winner), ranking.pattern(loser))
}

proof fn more_preferences_add_no_need(before: Ranking, after: Ranking, winner: Size, id: Size) {
  require identical(after.entries, before.entries) and winner < before.size() and id < before.size()
  require every pair: (Size, Size) {
    if before.is_preferred(pair.0, pair.1) { after.is_preferred(pair.0, pair.1) }
  }

  claim if after.needs_preference(winner, id) { before.needs_preference(winner, id) }

  prove every wider in 0..before.size() {
    if before.is_known_narrower(id, wider) and before.is_preferred(wider, winner) {
      after.is_known_narrower(id, wider) and after.is_preferred(wider, winner)
    }
  }
}

proof fn more_preferences_keep_it_over_all(before: Ranking, after: Ranking) {
  require identical(after.entries, before.entries)
  require every pair: (Size, Size) {
    if before.is_preferred(pair.0, pair.1) { after.is_preferred(pair.0, pair.1) }
  }

  claim after.keeps_preferred_over_all(before)

  prove every winner in 0..before.size() {
    every id in 0..before.size() {
      if after.needs_preference(winner, id) { before.needs_preference(winner, id) }
    }
  }
}

proof fn leader_over_all_is_alone(ranking: Ranking, winner: Size, other: Size, name: List<Char>) {
  require ranking.is_preferred_over_all(winner)
  require ranking.is_leader(winner, name) and ranking.is_leader(other, name)
  claim other == winner

  prove not ranking.needs_preference(winner, other)
}

pub proof fn preferred_over_all_never_ties(ranking: Ranking, winner: Size, name: List<Char>) {
  require ranking.is_preferred_over_all(winner)
  claim if ranking.choose(name) is :tied(ids) | :undecided(ids) { not ids.has(winner) }

  if ranking.choose(name) is :tied(ids) | :undecided(ids) and ids.has(winner) {
    leader_over_all_is_alone(ranking, winner, ids[0], name)
    leader_over_all_is_alone(ranking, winner, ids[1], name)
  }
}

proof fn other_names_keep_their_choice(
  before: Ranking,
  after: Ranking,
  winner: Size,
  name: List<Char>,
) {
  require identical(after.entries, before.entries) and winner < before.size()
  require not before.pattern(winner).accepts(name)
  require every pair: (Size, Size) {
    pair.0 == winner or after.is_preferred(pair.0, pair.1) == before.is_preferred(pair.0, pair.1)
  }

  claim after.choose(name) == before.choose(name)

  prove every id: Size { after.is_leader(id, name) == before.is_leader(id, name) }
  prove after.is_doubtful(name) == before.is_doubtful(name)

  if before.choose(name) is :found(id) {
    if after.choose(name) is :tied(ids) | :undecided(ids) {
      prove before.is_leader(ids[0], name) and before.is_leader(ids[1], name)
    }
  }

  if before.choose(name) is :tied(ids) | :undecided(ids) {
    prove before.is_leader(ids[0], name) and before.is_leader(ids[1], name)
    if after.choose(name) is :tied(others) | :undecided(others) {
      // Without this step, only the longer search finds the proof.
      prove every id: Size { ids.has(id) == others.has(id) }
      same_members_sorted(ids, others, (a, b) => a < b)
    }
  }
}
