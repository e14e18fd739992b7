// The lemmas that the proof of a lookup's answer uses.
part of ranking

proof fn some_match_is_a_candidate(ranking: Ranking, ids: List<Size>, name: List<Char>) {
  require not ids.is_empty()
  require every id: Size {
    ids.has(id) == (id < ranking.size() and ranking.pattern(id).accepts(name))
  }

  claim any id in ids { ranking.is_candidate(id, name) }

  // If each match were beaten by another, they'd be a circle.
  prove not is_circle(ranking.entries, ranking.preferences, ids)
  prove every id in ids {
    every other in ids {
      if ranking.beats(other, id) { outranks(ranking.entries, ranking.preferences, other, id) }
    }
  }
}

proof fn beating_is_noticed(ranking: Ranking, a: Size, b: Size, name: List<Char>) {
  require a < ranking.size() and b < ranking.size()
  require ranking.pattern(a).accepts(name) and ranking.pattern(b).accepts(name)
  claim not ranking.is_known_disjoint(a, b)
  claim if ranking.beats(a, b) { ranking.may_beat(a, b) }
}
