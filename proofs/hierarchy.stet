// The terms and the lemma that the hierarchy's proofs use.
part of hierarchy

spec fn lists_ancestors(ranking: Ranking, ids: [Size], child: Size) -> Bool {
  every id: Size { ids.has(id) == is_ancestor(ranking, id, child) }
}

spec fn has_ancestors_first(ranking: Ranking, order: [Size]) -> Bool {
  every at, child in order {
    every id: Size {
      if is_ancestor(ranking, id, child) {
        any i in 0..at { order[i] == id }
      }
    }
  }
}

proof fn some_pattern_is_widest(ranking: Ranking, ids: [Size]) {
  require not ids.is_empty(), every id in ids { id < ranking.size() }
  claim any id in ids {
    every other in ids { not contains(ranking, other, id) }
  }

  decreases ids.size

  if ids.size > 1 {
    some_pattern_is_widest(ranking, ids[1..])
    prove every id in ids[1..] {
      every other in ids[1..] {
        if contains(ranking, ids[0], id) and contains(ranking, other, ids[0]) {
          contains(ranking, other, id)
        }
      }
    }
  }
}
