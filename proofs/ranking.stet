// The lemmas that the ranking's proofs use, mostly to show that it has no circle.
part of ranking

// A circle through the new pattern would be one without it, since whatever is inside the new
// pattern is also inside all that contain it.
proof fn adding_closes_no_circle(
  before: [Entry],
  after: [Entry],
  preferences: Preferences,
  ids: List<Size>,
) {
  spec new = before.size
  spec rest = ids.filter(id => id != new)

  require after.size == new + 1, every id in 0..new { after[id].pattern == before[id].pattern }
  require every pair in preferences { pair.0 < new and pair.1 < new }
  require has_no_circle(before, preferences)

  claim not is_circle(after, preferences, ids)

  prove not is_circle(before, preferences, rest)
  if is_circle(after, preferences, ids) {
    prove every id in ids {
      any other in rest { outranks(after, preferences, other, id) }
    } by {
      if ids.first_where(other => outranks(after, preferences, other, id)) is some(middle)
          and middle == new
          and ids.first_where(other => outranks(after, preferences, other, middle)) is some(inner) {
        relation.inside_is_transitive(
          after[inner].pattern,
          after[middle].pattern,
          after[id].pattern,
        )
      }
    }
  }
}

// The part of a circle that the loser can't reach would be a circle already. If there's no such
// part, the winner isn't in the circle, so it doesn't need the new preference.
proof fn preferring_closes_no_circle(
  ranking: Ranking,
  after: Preferences,
  winner: Size,
  loser: Size,
  unreached: List<Size>,
  ids: List<Size>,
) {
  spec rest = ids.filter(id => unreached.has(id))

  require winner < ranking.size() and loser < ranking.size()
  require every pair in after { pair == (winner, loser) or ranking.preferences.has(pair) }
  require ranking.cuts_off(unreached, loser, winner, :possible)

  claim not is_circle(ranking.entries, after, ids)

  prove not is_circle(ranking.entries, ranking.preferences, ids)
  if is_circle(ranking.entries, after, ids) {
    prove every id in rest {
      any other in rest { outranks(ranking.entries, ranking.preferences, other, id) }
    } by {
      if ids.first_where(other => outranks(ranking.entries, after, other, id)) is some(better) {
        prove outranks(ranking.entries, ranking.preferences, better, id)
        outranking_is_noticed(ranking, better, id)
      }
    }
  }
}

proof fn outranking_is_noticed(ranking: Ranking, a: Size, b: Size) {
  require a < ranking.size() and b < ranking.size()
  claim if ranking.is_known_to_beat(a, b) { outranks(ranking.entries, ranking.preferences, a, b) }
  claim if outranks(ranking.entries, ranking.preferences, a, b) { ranking.may_beat(a, b) }
}

proof fn some_pattern_is_unbeaten(ranking: Ranking, ids: List<Size>) {
  require not ids.is_empty(), every id in ids { id < ranking.size() }
  claim any id in ids {
    every other in ids { not ranking.is_known_to_beat(other, id) }
  }
}

proof fn allowed_preference_is_safe(
  ranking: Ranking,
  after: Preferences,
  winner: Size,
  loser: Size,
) {
  require winner < ranking.size() and loser < ranking.size()
  require every pair in after { pair == (winner, loser) or ranking.preferences.has(pair) }
  require ranking.is_known_to_beat(winner, loser) or not ranking.leads_to(loser, winner, :possible)
  claim has_no_circle(ranking.entries, after)

  prove every ids: List<Size> { not is_circle(ranking.entries, after, ids) } by {
    prove every unreached: List<Size> {
      if ranking.cuts_off(unreached, loser, winner, :possible) {
        not is_circle(ranking.entries, after, ids)
      }
    } by {
      preferring_closes_no_circle(ranking, after, winner, loser, unreached, ids)
    }
  }
}

proof fn beating_is_noticed(ranking: Ranking, a: Size, b: Size, name: List<Char>) {
  require a < ranking.size() and b < ranking.size()
  require ranking.pattern(a).accepts(name) and ranking.pattern(b).accepts(name)
  claim not ranking.is_known_disjoint(a, b)
  claim if ranking.beats(a, b) { ranking.may_beat(a, b) }
}
