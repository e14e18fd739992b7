// The terms and lemmas that the audit's proofs use.
part of audit

spec fn lists_beaters(ranking: Ranking, ids: [Size], loser: Size) -> Bool {
  every id: Size {
    ids.has(id) == (id < ranking.size() and ranking.is_known_to_beat(id, loser))
  }
}

spec fn are_rivals(ranking: Ranking, first: Size, second: Size, patterns: [Pattern]) -> Bool {
  every name: List<Char> {
    if ranking.pattern(first).accepts(name) and ranking.pattern(second).accepts(name) {
      is_unclaimed(ranking, first, second, name)
        == not (any pattern in patterns { pattern.accepts(name) })
    }
  }
}

spec fn is_resolved(ranking: Ranking, first: Size, second: Size) -> Bool {
  not ranking.is_undecided(first, second) and never_tie(ranking, first, second)
}

proof fn resolved_pairs_leave_no_tie(ranking: Ranking, name: List<Char>) {
  require every second in 0..ranking.size() {
    every first in 0..second { is_resolved(ranking, first, second) }
  }

  claim ranking.choose(name) is :unmatched | :found(_)

  if ranking.choose(name) is :tied(ids) {
    prove ranking.is_candidate(ids[0], name) and ranking.is_candidate(ids[1], name)
  }

  if ranking.choose(name) is :undecided(ids) {
    prove every a in ids {
      every b in ids { not ranking.is_undecided(a, b) }
    } by {
      prove a == b or is_resolved(ranking, min(a, b), max(a, b))
    }
  }
}
