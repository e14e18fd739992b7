// The lemma that shows that adding a pattern closes no circle.
part of ranking

// A circle through the new pattern would be one without it, since whatever is inside the new
// pattern is also inside all that contain it.
proof fn adding_closes_no_circle(
  before: [Entry],
  after: [Entry],
  preferences: Preferences,
  ids: List<Size>,
) {
  spec new = before.size
  spec rest = ids.filter(id => id != new)

  require after.size == new + 1, every id in 0..new { after[id].pattern == before[id].pattern }
  require every pair in preferences { pair.0 < new and pair.1 < new }
  require has_no_circle(before, preferences)

  claim not is_circle(after, preferences, ids)

  prove not is_circle(before, preferences, rest)
  if is_circle(after, preferences, ids) {
    prove every id in ids {
      any other in rest { outranks(after, preferences, other, id) }
    } by {
      if ids.first_where(other => outranks(after, preferences, other, id)) is some(middle)
          and middle == new
          and ids.first_where(other => outranks(after, preferences, other, middle)) is some(inner) {
        relation.inside_is_transitive(
          after[inner].pattern,
          after[middle].pattern,
          after[id].pattern,
        )
      }
    }
  }
}
