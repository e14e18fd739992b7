// The terms and lemmas that the ranking's proofs use, mostly to show that it has no circle.
part of ranking

spec fn Ranking.reaches(self, start: Size, end: Stop, links: Links) -> Bool {
  every stops: List<Stop> { not (@cuts_off(stops, start, links) and stops.has(end)) }
}

// Whether no chain arrives by a preference at this pattern, or at any that's inside it.
spec fn Ranking.is_out_of_reach(self, unreached: [Stop], id: Size) -> Bool {
  id < @size() and unreached.has(Stop { id }) and every inner in 0..@size() {
    if is_inside(@pattern(inner), @pattern(id)) { unreached.has(Stop { id: inner }) }
  }
}

proof fn cut_off_is_out_of_reach(ranking: Ranking, unreached: List<Stop>, start: Size, id: Size) {
  require id < ranking.size()
  require ranking.cuts_off(unreached, start, :possible) and has_both_stops(unreached, id)
  claim ranking.is_out_of_reach(unreached, id)

  prove every inner in 0..ranking.size() {
    if is_inside(ranking.pattern(inner), ranking.pattern(id)) {
      ranking.is_link(Stop { id: inner }, Stop { id, is_by_containment: true }, :possible)
    }
  }
}

proof fn better_is_out_of_reach(
  ranking: Ranking,
  unreached: List<Stop>,
  start: Size,
  better: Size,
  id: Size,
) {
  require ranking.cuts_off(unreached, start, :possible) and ranking.is_out_of_reach(unreached, id)
  require outranks(ranking.entries, ranking.preferences, better, id)
  claim ranking.is_out_of_reach(unreached, better)

  if is_inside(ranking.pattern(better), ranking.pattern(id)) {
    prove every inner in 0..ranking.size() {
      if is_inside(ranking.pattern(inner), ranking.pattern(better)) {
        is_inside(ranking.pattern(inner), ranking.pattern(id))
      }
    } by {
      relation.inside_is_transitive(
        ranking.pattern(inner),
        ranking.pattern(better),
        ranking.pattern(id),
      )
    }
  } else {
    prove ranking.is_link(Stop { id: better }, Stop { id }, :possible)
    prove ranking.is_link(Stop { id: better, is_by_containment: true }, Stop { id }, :possible)
    cut_off_is_out_of_reach(ranking, unreached, start, better)
  }
}

// A circle through the new pattern would be one without it, since whatever is inside the new
// pattern is also inside all that contain it.
proof fn adding_closes_no_circle(
  before: [Entry],
  after: [Entry],
  preferences: Preferences,
  ids: List<Size>,
) {
  spec new = before.size
  spec rest = ids.filter(id => id != new)

  require after.size == new + 1, every id in 0..new { after[id].pattern == before[id].pattern }
  require every pair in preferences { pair.0 < new and pair.1 < new }
  require has_no_circle(before, preferences)

  claim not is_circle(after, preferences, ids)

  prove not is_circle(before, preferences, rest)
  if is_circle(after, preferences, ids) {
    prove every id in ids {
      any other in rest { outranks(after, preferences, other, id) }
    } by {
      if ids.first_where(other => outranks(after, preferences, other, id)) is some(middle)
          and middle == new
          and ids.first_where(other => outranks(after, preferences, other, middle)) is some(inner) {
        relation.inside_is_transitive(
          after[inner].pattern,
          after[middle].pattern,
          after[id].pattern,
        )
      }
    }
  }
}

// The part of a circle that the loser can't reach would be a circle already. If there's no such
// part, the winner isn't in the circle, so it doesn't need the new preference.
proof fn preferring_closes_no_circle(
  ranking: Ranking,
  after: Preferences,
  winner: Size,
  loser: Size,
  unreached: List<Stop>,
  ids: List<Size>,
) {
  spec rest = ids.filter(id => ranking.is_out_of_reach(unreached, id))

  require winner < ranking.size() and loser < ranking.size()
  require every pair in after { pair == (winner, loser) or ranking.preferences.has(pair) }
  require ranking.cuts_off(unreached, loser, :possible) and has_both_stops(unreached, winner)

  claim not is_circle(ranking.entries, after, ids)

  cut_off_is_out_of_reach(ranking, unreached, loser, winner)
  prove not is_circle(ranking.entries, ranking.preferences, ids)
  prove not is_circle(ranking.entries, ranking.preferences, rest)
  if is_circle(ranking.entries, after, ids) {
    prove every id in rest {
      any other in rest { outranks(ranking.entries, ranking.preferences, other, id) }
    } by {
      if ids.first_where(other => outranks(ranking.entries, after, other, id)) is some(better) {
        prove outranks(ranking.entries, ranking.preferences, better, id)
        better_is_out_of_reach(ranking, unreached, loser, better, id)
      }
    }
  }
}

proof fn some_pattern_is_unbeaten(ranking: Ranking, ids: List<Size>) {
  require not ids.is_empty(), every id in ids { id < ranking.size() }
  claim any id in ids {
    every other in ids { not ranking.is_known_to_beat(other, id) }
  }
}

proof fn allowed_preference_is_safe(
  ranking: Ranking,
  after: Preferences,
  winner: Size,
  loser: Size,
) {
  require winner < ranking.size() and loser < ranking.size()
  require every pair in after { pair == (winner, loser) or ranking.preferences.has(pair) }
  require ranking.is_known_to_beat(winner, loser) or not ranking.leads_to(loser, winner, :possible)
  claim has_no_circle(ranking.entries, after)

  prove every ids: List<Size> { not is_circle(ranking.entries, after, ids) } by {
    prove every unreached: List<Stop> {
      if ranking.cuts_off(unreached, loser, :possible) and has_both_stops(unreached, winner) {
        not is_circle(ranking.entries, after, ids)
      }
    } by {
      preferring_closes_no_circle(ranking, after, winner, loser, unreached, ids)
    }
  }
}

proof fn beating_is_noticed(ranking: Ranking, a: Size, b: Size, name: List<Char>) {
  require a < ranking.size() and b < ranking.size()
  require ranking.pattern(a).accepts(name) and ranking.pattern(b).accepts(name)
  claim not ranking.is_known_disjoint(a, b)
  claim if ranking.beats(a, b) { ranking.may_beat(a, b) }
}
