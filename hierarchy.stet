// Arranges patterns by containment.
part proofs/hierarchy

import ./ranking { Ranking }
import ./relation

pub data Place { id: Size, parents: List<Size> }

pub spec fn contains(ranking: Ranking, outer: Size, inner: Size) -> Bool {
  outer < ranking.size()
    and inner < ranking.size()
    and relation.is_inside(ranking.pattern(inner), ranking.pattern(outer))
}

// An ancestor is a pattern that's known to contain the child.
spec fn is_ancestor(ranking: Ranking, id: Size, child: Size) -> Bool {
  id < ranking.size() and child < ranking.size() and ranking.is_known_narrower(child, id)
}

pub spec fn is_parent(ranking: Ranking, id: Size, child: Size) -> Bool {
  is_ancestor(ranking, id, child) and every middle: Size {
    not (is_ancestor(ranking, id, middle) and is_ancestor(ranking, middle, child))
  }
}

// A parent always contains its child. If every pair was decided, the parents are just the nearest
// patterns that do.
pub proof fn parents_are_nearest(ranking: Ranking, id: Size, child: Size) {
  spec is_decided = every a in 0..ranking.size() {
    every b in 0..ranking.size() { not ranking.is_undecided(a, b) }
  }

  spec is_nearest = contains(ranking, id, child) and every middle: Size {
    not (contains(ranking, id, middle) and contains(ranking, middle, child))
  }

  claim if is_parent(ranking, id, child) { contains(ranking, id, child) }
  claim if is_decided { is_parent(ranking, id, child) == is_nearest }
}

pub fn arrange(ranking: Ranking) -> List<Place> {
  // Each pattern has one place.
  claim result.size == ranking.size() and every place in result { place.id < ranking.size() }
  claim every id in 0..ranking.size() {
    any place in result { place.id == id }
  }

  // That lists just its parents, and comes after theirs.
  claim every place in result {
    every id: Size { place.parents.has(id) == is_parent(ranking, id, place.id) }
  }

  claim every at, place in result {
    every parent in place.parents {
      any i in 0..at { result[i].id == parent }
    }
  }

  ancestors = List.filled_by(ranking.size(), id => ancestors_of(ranking, id))
  widest_first(ranking, ancestors)
    .map(id => Place { id, parents: narrowest_of(ranking, ancestors[id]) })
}

fn ancestors_of(ranking: Ranking, child: Size) -> List<Size> {
  require child < ranking.size()
  claim lists_ancestors(ranking, result, child)

  var ids = List<Size>()
  for id in 0..ranking.size() {
    if ranking.is_known_narrower(child, id) { ids.push(id) }
  }

  ids
}

// A pattern has more ancestors than any of its ancestors has, so sorting by that number is nearly
// enough. But an undecided pair can hide some, so each pattern also waits for those that are known.
fn widest_first(ranking: Ranking, ancestors: [List<Size>]) -> List<Size> {
  proved require ancestors.size == ranking.size()
  proved require every child, ids in ancestors { lists_ancestors(ranking, ids, child) }
  claim result.size == ranking.size() and every id: Size { result.has(id) == (id < ranking.size()) }
  claim has_ancestors_first(ranking, result)

  var waiting = List<Size>.filled_by(ranking.size(), id => id)
  waiting.sort_by(id => ancestors[id].size)
  var order = List<Size>(), is_placed = List.filled(ranking.size(), false)
  while waiting.find_where(id => ancestors[id].all(other => is_placed[other])) is some(at) {
    invariant every id: Size { (order.has(id) or waiting.has(id)) == (id < ranking.size()) }
    invariant every id in 0..ranking.size() { is_placed[id] == order.has(id) }
    invariant has_ancestors_first(ranking, order)

    next = waiting.remove(at)
    is_placed[next] = true
    order.push(next)
  }

  proof if not waiting.is_empty() {
    some_pattern_is_widest(ranking, waiting)
    prove every id in waiting {
      any other in waiting { is_ancestor(ranking, other, id) }
    }
  }

  // Containment has no circle, so no pattern waits forever.
  prove waiting.is_empty()
  order
}

fn narrowest_of(ranking: Ranking, ids: [Size]) -> List<Size> {
  proved require every id in ids { id < ranking.size() }
  claim every id: Size {
    result.has(id) == (ids.has(id) and every other in ids { not is_ancestor(ranking, id, other) })
  }

  ids.filter(id => not ids.any(other => ranking.is_known_narrower(other, id)))
}
