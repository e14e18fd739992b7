// The terms and lemmas that the audit's proofs use.
part of audit

spec fn lists_challengers(ranking: Ranking, ids: [Size], loser: Size) -> Bool {
  every id: Size { ids.has(id) == ranking.is_challenger(id, loser) }
}

spec fn is_rival(ranking: Ranking, id: Size, first: Size, second: Size) -> Bool {
  (ranking.is_challenger(id, first) and not ranking.is_known_disjoint(id, second))
    or (ranking.is_challenger(id, second) and not ranking.is_known_disjoint(id, first))
}

spec fn lists_rivals(ranking: Ranking, ids: [Size], first: Size, second: Size) -> Bool {
  every id: Size { ids.has(id) == is_rival(ranking, id, first, second) }
}

// Whether both patterns match the name, and none of the rivals does.
spec fn is_free(ranking: Ranking, first: Size, second: Size, rivals: [Size], name: [Char]) -> Bool {
  ranking.pattern(first).accepts(name)
    and ranking.pattern(second).accepts(name)
    and every id in rivals { not ranking.pattern(id).accepts(name) }
}

proof fn winners_settle(ranking: Ranking, first: Size, second: Size, winners: [Size]) {
  require first < second < ranking.size()
  require every id in winners {
    id < ranking.size()
      and (ranking.is_known_to_beat(id, first) or ranking.is_known_to_beat(id, second))
  }

  require every name: List<Char> { not is_free(ranking, first, second, winners, name) }
  claim never_tie(ranking, first, second)
}

proof fn matching_challenger_is_rival(
  ranking: Ranking,
  first: Size,
  second: Size,
  id: Size,
  name: List<Char>,
) {
  require first < second < ranking.size() and id < ranking.size()
  require ranking.pattern(first).accepts(name) and ranking.pattern(second).accepts(name)
  require ranking.pattern(id).accepts(name)
  claim is_rival(ranking, id, first, second)
    == (ranking.may_beat(id, first) or ranking.may_beat(id, second))
  claim if ranking.beats(id, first) { ranking.may_beat(id, first) }
  claim if ranking.beats(id, second) { ranking.may_beat(id, second) }
}

proof fn free_name_ties(
  ranking: Ranking,
  first: Size,
  second: Size,
  rivals: [Size],
  name: List<Char>,
) {
  require first < second < ranking.size() and lists_rivals(ranking, rivals, first, second)
  require is_free(ranking, first, second, rivals, name)
  claim tie_on(ranking, first, second, name)

  prove every id in 0..ranking.size() {
    if ranking.pattern(id).accepts(name) {
      not ranking.beats(id, first) and not ranking.beats(id, second)
    }
  } by {
    prove not rivals.has(id)
    matching_challenger_is_rival(ranking, first, second, id, name)
  }
}

proof fn free_name_seems_to_tie(
  ranking: Ranking,
  first: Size,
  second: Size,
  winners: [Size],
  name: List<Char>,
) {
  require first < second < ranking.size(), every id in winners { id < ranking.size() }
  require every id in 0..ranking.size() {
    if is_rival(ranking, id, first, second)
        and (ranking.is_known_to_beat(id, first) or ranking.is_known_to_beat(id, second)) {
      winners.has(id)
    }
  }

  require is_free(ranking, first, second, winners, name)
  claim seem_to_tie_on(ranking, first, second, name)

  prove every id in 0..ranking.size() {
    if ranking.pattern(id).accepts(name) {
      not ranking.is_known_to_beat(id, first) and not ranking.is_known_to_beat(id, second)
    }
  } by {
    prove not winners.has(id)
    matching_challenger_is_rival(ranking, first, second, id, name)
  }
}

proof fn rivals_leave_a_doubt(ranking: Ranking, first: Size, second: Size, rivals: [Size]) {
  require first < second < ranking.size(),
    every id in rivals { is_rival(ranking, id, first, second) }
  require every name: List<Char> { not is_free(ranking, first, second, rivals, name) }
  claim every name: List<Char> {
    if seem_to_tie_on(ranking, first, second, name) { is_in_doubt(ranking, first, second, name) }
  }
}

spec fn is_resolved(ranking: Ranking, first: Size, second: Size) -> Bool {
  not ranking.is_undecided(first, second) and never_tie(ranking, first, second)
}

pub proof fn resolved_pairs_leave_no_tie(ranking: Ranking, name: List<Char>) {
  require every second in 0..ranking.size() {
    every first in 0..second { is_resolved(ranking, first, second) }
  }

  claim ranking.choose(name) is :unmatched | :found(_)

  if ranking.choose(name) is :tied(ids) {
    prove ranking.is_candidate(ids[0], name) and ranking.is_candidate(ids[1], name)
  }
}
