// Arranges patterns by containment.
import ./ranking { Ranking }

pub data Place { id: Size, parents: List<Size> }

// A pattern has more ancestors than any of its ancestors has, so sorting by that number puts it
// after them.
pub fn arrange(ranking: Ranking) -> List<Place> {
  ids = List<Size>.filled_by(ranking.size(), id => id)
  ancestors = ids.map(id => ids.filter(other => ranking.is_known_narrower(id, other)))
  ids
    .sorted_by(id => ancestors[id].size)
    .map(id => Place { id, parents: narrowest_of(ranking, ancestors[id]) })
}

fn narrowest_of(ranking: Ranking, ids: [Size]) -> List<Size> {
  ids.filter(id => not ids.any(other => ranking.is_known_narrower(other, id)))
}
