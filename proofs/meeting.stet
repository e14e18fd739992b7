// The terms and the lemma that the proof of `may_meet` uses.
part of meeting

spec fn meet_from(a: Spelling, b: Spelling, place: Place, rest: [Char]) -> Bool {
  a.accepts_from(place.in_first(), rest) and b.accepts_from(place.in_second(), rest)
}

spec fn may_follow(a: Spelling, b: Spelling, place: Place, next: Place) -> Bool {
  (first_from, first_to) = a.next_range_for(place.in_first(), next.starts_segment)
  (second_from, second_to) = b.next_range_for(place.in_second(), next.starts_segment)
  first_from <= next.first < first_to
    and second_from <= next.second < second_to
    and not steps_clash(a, b, place, next)
}

// Whether no path ends at this place, and all that may follow it have been seen.
spec fn is_passed(a: Spelling, b: Spelling, seen: Set<Place>, place: Place) -> Bool {
  not (a.is_end(place.in_first()) and b.is_end(place.in_second())) and every next: Place {
    if may_follow(a, b, place, next) { seen.has(next) }
  }
}

// Whether no place has been dropped, and each new one is waiting.
spec fn Walk.extends(self, before: Walk) -> Bool {
  (every place in before.seen { @seen.has(place) })
    and (every place in before.waiting { @waiting.has(place) })
    and every place in @seen { before.seen.has(place) or @waiting.has(place) }
}

proof fn passed_places_meet_nowhere(
  a: Spelling,
  b: Spelling,
  seen: Set<Place>,
  place: Place,
  name: List<Char>,
) {
  require a.is_path and b.is_path
  require seen.has(place), every other in seen { is_passed(a, b, seen, other) }
  claim not meet_from(a, b, place, name)
  decreases name.size

  if meet_from(a, b, place, name) and not name.is_empty() {
    next = Place {
      first: a.next_at(place.in_first(), name),
      second: b.next_at(place.in_second(), name),
      starts_segment: name[0] == '/',
    }

    passed_places_meet_nowhere(a, b, seen, next, name[1..])
  }
}
