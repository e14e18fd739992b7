// The terms and the lemma that the proof of `may_meet` uses.
part of meeting

spec fn meet_from(a: Spelling, b: Spelling, point: Point, rest: [Char]) -> Bool {
  a.accepts_from(point.in_first(), rest) and b.accepts_from(point.in_second(), rest)
}

spec fn may_move_to(a: Spelling, b: Spelling, point: Point, next: Point) -> Bool {
  (first_from, first_to) = a.next_range_for(point.in_first(), next.starts_segment)
  (second_from, second_to) = b.next_range_for(point.in_second(), next.starts_segment)
  first_from <= next.first < first_to
    and second_from <= next.second < second_to
    and not steps_clash(a, b, point, next)
}

// Whether no path ends at this point, and all that may follow it have been seen.
spec fn is_walked(a: Spelling, b: Spelling, seen: Set<Point>, point: Point) -> Bool {
  not (a.is_end(point.in_first()) and b.is_end(point.in_second())) and every next: Point {
    if may_move_to(a, b, point, next) { seen.has(next) }
  }
}

// Whether no point has been dropped, and each new one is waiting.
spec fn Walk.extends(self, before: Walk) -> Bool {
  (every point in before.seen { @seen.has(point) })
    and (every point in before.waiting { @waiting.has(point) })
    and every point in @seen { before.seen.has(point) or @waiting.has(point) }
}

proof fn walked_points_meet_nowhere(
  a: Spelling,
  b: Spelling,
  seen: Set<Point>,
  point: Point,
  name: List<Char>,
) {
  require a.is_for_paths and b.is_for_paths
  require seen.has(point), every other in seen { is_walked(a, b, seen, other) }
  claim not meet_from(a, b, point, name)
  decreases name.size

  if meet_from(a, b, point, name) and not name.is_empty() {
    next = Point {
      first: a.next_at(point.in_first(), name),
      second: b.next_at(point.in_second(), name),
      starts_segment: name[0] == '/',
    }

    walked_points_meet_nowhere(a, b, seen, next, name[1..])
  }
}
