// The terms and lemmas that the shortcuts' proofs use.
part of shortcuts

// Before the first gap, each step reads the character at its own position.
proof fn head_lines_up(spelling: Spelling, at: Size, step: Size, name: [Char]) {
  require at <= step < spelling.steps.size, spelling.is_gapless(at, step + 1)
  claim if spelling.fits_from(at, name) {
    step - at < name.size and spelling.allows(step, name[step - at])
  }

  decreases name.size

  if at < step and not name.is_empty() { head_lines_up(spelling, at + 1, step, name[1..]) }
}

// While the tail is short of the part that they share, the open gap waits for it.
proof fn ending_accepts(
  whole: Spelling,
  tail: Spelling,
  joint: Size,
  position: Position,
  name: [Char],
) {
  spec at = max(joint, position.at + whole.steps.size - tail.steps.size)

  require joint <= whole.steps.size and whole.is_for_paths and ends_as(whole, tail, joint)
  require position.at <= tail.steps.size

  claim if tail.accepts_from(position, name) {
    whole.accepts_from(Position { ..position, at }, name)
  }

  decreases name.size

  if tail.accepts_from(position, name) and not name.is_empty() {
    ending_accepts(whole, tail, joint, tail.after(name[0], tail.next_at(position, name)), name[1..])
  }
}

// The head's part ends with a slash, so the tail can't have begun its last segment by then.
proof fn joined_accepts(
  whole: Spelling,
  head: Spelling,
  tail: Spelling,
  joint: Size,
  position: Position,
  tail_at: Size,
  name: [Char],
) {
  spec in_tail = Position { ..position, at: tail_at }

  require position.at < joint <= whole.steps.size and tail_at <= tail.steps.size
  require starts_as(whole, head, joint) and ends_as(whole, tail, joint)
  require every at in joint - 1..whole.steps.size {
    (whole.steps[at].chars is :literal('/')) == (at < joint)
  }

  claim if head.accepts_from(position, name) and tail.accepts_from(in_tail, name) {
    whole.accepts_from(position, name)
  }

  decreases name.size

  if head.accepts_from(position, name)
      and tail.accepts_from(in_tail, name)
      and not name.is_empty() {
    (next, tail_next) = (head.next_at(position, name), tail.next_at(in_tail, name))
    if next < joint {
      joined_accepts(whole, head, tail, joint, head.after(name[0], next), tail_next, name[1..])
    } else {
      ending_accepts(whole, tail, joint, tail.after(name[0], tail_next), name[1..])
    }
  }
}

spec fn meet_from(a: Spelling, b: Spelling, point: Point, rest: [Char]) -> Bool {
  a.accepts_from(point.in_first(), rest) and b.accepts_from(point.in_second(), rest)
}

spec fn may_move_to(a: Spelling, b: Spelling, point: Point, next: Point) -> Bool {
  (first_from, first_to) = a.next_range_for(point.in_first(), next.starts_segment)
  (second_from, second_to) = b.next_range_for(point.in_second(), next.starts_segment)
  first_from <= next.first < first_to
    and second_from <= next.second < second_to
    and not steps_clash(a, b, point, next)
}

// Whether no path ends at this point, and all that may follow it have been seen.
spec fn is_walked(a: Spelling, b: Spelling, seen: Set<Point>, point: Point) -> Bool {
  not (a.is_end(point.in_first()) and b.is_end(point.in_second())) and every next: Point {
    if may_move_to(a, b, point, next) { seen.has(next) }
  }
}

// Whether no point has been dropped, and each new one is waiting.
spec fn Walk.extends(self, before: Walk) -> Bool {
  (every point in before.seen { @seen.has(point) })
    and (every point in before.waiting { @waiting.has(point) })
    and every point in @seen { before.seen.has(point) or @waiting.has(point) }
}

proof fn walked_points_meet_nowhere(
  a: Spelling,
  b: Spelling,
  seen: Set<Point>,
  point: Point,
  name: List<Char>,
) {
  require a.is_for_paths and b.is_for_paths
  require seen.has(point), every other in seen { is_walked(a, b, seen, other) }
  claim not meet_from(a, b, point, name)
  decreases name.size

  if meet_from(a, b, point, name) and not name.is_empty() {
    next = Point {
      first: a.next_at(point.in_first(), name),
      second: b.next_at(point.in_second(), name),
      starts_segment: name[0] == '/',
    }

    walked_points_meet_nowhere(a, b, seen, next, name[1..])
  }
}
