// A cheap test of whether two spellings of paths may share one. Two lists of four dozen folders
// have thousands of pairs of spellings, and a budget wouldn't cover a whole search for each.
part proofs/meeting

import ./budget { Budget, OverBudget }
import ./spelling { Position, Spelling }

// How many steps each spelling has matched, after the start of a path.
data Point { first: Size, second: Size, starts_segment: Bool }

// The points that have been found, and those of them that haven't been looked at yet.
type Walk { seen: Set<Point>, waiting: List<Point> }

const units_per_point = 2

// It chooses no characters, and just supposes that two steps can share one unless they plainly
// can't.
pub fn may_meet(a: Spelling, b: Spelling, edit budget: Budget) -> Bool fails OverBudget {
  proved require a.is_for_paths and b.is_for_paths
  claim if succeeds and not result {
    every name: List<Char> { not (a.accepts(name) and b.accepts(name)) }
  }

  claim fails == Budget.spend failed OverBudget

  start = Point { first: 0, second: 0, starts_segment: true }
  var walk = Walk { seen: Set(), waiting: [] }
  walk.seen.reserve(64)
  walk.waiting.reserve(32)
  walk.add(start)
  while walk.waiting.pop() is some(point) {
    invariant every other in walk.seen {
      walk.waiting.has(other) or is_walked(a, b, walk.seen, other)
    }

    decreases budget.left

    budget.spend(units_per_point)
    if a.is_end(point.in_first()) and b.is_end(point.in_second()) { return true }
    walk.go_on(a, b, point, is_slash: false)
    walk.go_on(a, b, point, is_slash: true)
  }

  prove every name: List<Char> { not meet_from(a, b, start, name) } by {
    walked_points_meet_nowhere(a, b, walk.seen, start, name)
  }

  false
}

fn Point.in_first(self) -> Position { Position { at: @first, starts_segment: @starts_segment } }

fn Point.in_second(self) -> Position { Position { at: @second, starts_segment: @starts_segment } }

// Adds the points that a slash can lead to, or that any other character may.
fn Walk.go_on(edit self, a: Spelling, b: Spelling, point: Point, is_slash: Bool) {
  claim @extends(old self)
  claim every next: Point {
    if next.starts_segment == is_slash and may_move_to(a, b, point, next) { @seen.has(next) }
  }

  (first_from, first_to) = a.next_range_for(point.in_first(), is_slash)
  (second_from, second_to) = b.next_range_for(point.in_second(), is_slash)
  for first in first_from..first_to {
    for second in second_from..second_to {
      invariant @extends(old self)
      invariant every next: Point {
        if next.starts_segment == is_slash
            and may_move_to(a, b, point, next)
            and (next.first < first or (next.first == first and next.second < second)) {
          @seen.has(next)
        }
      }

      next = Point { first, second, starts_segment: is_slash }
      if not steps_clash(a, b, point, next) { @add(next) }
    }
  }
}

// Whether both spellings take a step, and no character suits the two.
fn steps_clash(a: Spelling, b: Spelling, point: Point, next: Point) -> Bool {
  next.first > point.first
    and next.second > point.second
    and a.steps[point.first].chars.plainly_avoids(b.steps[point.second].chars)
}

fn Walk.add(edit self, point: Point) {
  claim @extends(old self) and @seen.has(point)

  if @seen.add(point) { @waiting.push(point) }
}
