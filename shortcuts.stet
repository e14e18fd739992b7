// The shortcuts that save a search for a name. Each tries to show that there's no name to find, and
// if it can't, the search goes ahead. They're tried in this order:
//
// - `differ_at_an_end` shows that two spellings share no name, as with *.c and *.h. A comparison of
//   two patterns with one spelling each tries it first, for free.
// - `in_any_folder` widens a pattern to one spelling, so that fewer searches may do. The audit
//   tries it if both patterns of a pair have many spellings.
// - `plainly_differ` is `differ_at_an_end`, paid for from the budget. It's tried on each pair of
//   spellings, and then drops the excluded spellings that can't matter to that pair.
// - `joins` shows that an excluded spelling takes every path of the pair. It's tried on each one
//   that wasn't dropped.
// - `may_meet` shows that two spellings of paths share none, as with **/dist/* and **/out/*. It
//   costs the most, so it's tried last.
part proofs/shortcuts

import ./budget { Budget, OverBudget }
import ./pattern { Pattern }
import ./spelling { Position, Spelling, accepting_needs_a_fit, tail_lines_up }

// Most pairs in a registry start or end differently, and this is far quicker than a search.
pub fn differ_at_an_end(a: Spelling, b: Spelling) -> Bool {
  claim if result {
    every name: List<Char> { not (a.accepts(name) and b.accepts(name)) }
  }

  prove every name: List<Char> {
    if a.accepts(name) and b.accepts(name) { a.fits_from(0, name) and b.fits_from(0, name) }
  } by {
    accepting_needs_a_fit(a, a.start(), name)
    accepting_needs_a_fit(b, b.start(), name)
  }

  start_differently(a, b) or end_differently(a, b)
}

fn start_differently(a: Spelling, b: Spelling) -> Bool {
  claim if result {
    every name: List<Char> { not (a.fits_from(0, name) and b.fits_from(0, name)) }
  }

  for at in 0..min(a.steps.size, b.steps.size) {
    if a.has_gap(at) or b.has_gap(at) { break }
    if a.steps[at].chars.plainly_avoids(b.steps[at].chars) {
      prove every name: List<Char> { not (a.fits_from(0, name) and b.fits_from(0, name)) } by {
        head_lines_up(a, 0, at, name)
        head_lines_up(b, 0, at, name)
      }

      return true
    }
  }

  false
}

fn end_differently(a: Spelling, b: Spelling) -> Bool {
  claim if result {
    every name: List<Char> { not (a.fits_from(0, name) and b.fits_from(0, name)) }
  }

  for back in 0..min(a.steps.size, b.steps.size) {
    invariant a.is_gapless(a.steps.size - back + 1, a.steps.size + 1)
    invariant b.is_gapless(b.steps.size - back + 1, b.steps.size + 1)

    (in_a, in_b) = (a.steps.size - 1 - back, b.steps.size - 1 - back)
    if a.has_gap(in_a + 1) or b.has_gap(in_b + 1) { break }
    if a.steps[in_a].chars.plainly_avoids(b.steps[in_b].chars) {
      prove every name: List<Char> { not (a.fits_from(0, name) and b.fits_from(0, name)) } by {
        tail_lines_up(a, 0, in_a, name)
        tail_lines_up(b, 0, in_b, name)
      }

      return true
    }
  }

  false
}

// Returns a wider pattern of one spelling, if all of this one's are for the same files in different
// folders. For {src,lib}/**/*.c, that's **/*.c.
pub fn in_any_folder(pattern: Pattern) -> Pattern? {
  claim if result is some(wider) {
    every name: List<Char> {
      if pattern.accepts(name) { wider.accepts(name) }
    }
  }

  ending = last_segment(try pattern.spellings().first())
  if pattern.spellings().all(whole => is_ending_of(ending, whole)) {
    :single([ending])
  } else {
    none
  }
}

// The last segment by itself, which is **/*.c for src/**/*.c.
fn last_segment(whole: Spelling) -> Spelling {
  start = if last_slash(whole) is some(slash) { slash + 1 } else { 0 }
  Spelling { ..whole, steps: copy whole.steps[start..] }
}

fn last_slash(whole: Spelling) -> Size? {
  whole.steps.find_last_where(step => step.chars is :literal('/'))
}

// Whether the ending is one segment in any folder, and the whole plainly ends with it.
fn is_ending_of(ending: Spelling, whole: Spelling) -> Bool {
  claim if result {
    every name: List<Char> {
      if whole.accepts(name) { ending.accepts(name) }
    }
  }

  if not (ending.is_for_paths and ends_as(ending, whole, 0)) { return false }
  prove every name: List<Char> {
    if whole.accepts(name) { ending.accepts(name) }
  } by {
    ending_accepts(ending, whole, 0, whole.start(), name)
  }

  true
}

// A test of a character outside a search takes a small part of the time that one does inside.
pub const quick_tests_per_unit = 16

// This has to be paid for, since two patterns can have a million pairs of spellings.
pub fn plainly_differ(a: Spelling, b: Spelling, edit budget: Budget) -> Bool fails OverBudget {
  claim if succeeds and result {
    every name: List<Char> { not (a.accepts(name) and b.accepts(name)) }
  }

  budget.spend(1 + (a.weight() + b.weight()) / quick_tests_per_unit)
  differ_at_an_end(a, b)
}

// Whether the whole is the start of the head, and then the tail's file names in any folder below
// that, as src/**/*.c is of src/** and **/*.c. That's how most overlaps of paths are settled.
pub fn joins(whole: Spelling, head: Spelling, tail: Spelling) -> Bool {
  claim if result {
    every name: List<Char> {
      if head.accepts(name) and tail.accepts(name) { whole.accepts(name) }
    }
  }

  slash = last_slash(whole) else return false
  joint = slash + 1
  if not (starts_as(whole, head, joint) and ends_as(whole, tail, joint)) { return false }
  prove every name: List<Char> {
    if head.accepts(name) and tail.accepts(name) { whole.accepts(name) }
  } by {
    joined_accepts(whole, head, tail, joint, head.start(), 0, name)
  }

  true
}

fn starts_as(whole: Spelling, head: Spelling, joint: Size) -> Bool {
  proved require joint <= whole.steps.size

  whole.is_for_paths
    and head.is_for_paths
    and joint <= head.steps.size
    and every at in 0..joint { whole.steps[at] == head.steps[at] }
}

// Whether the gap at the joint is open, and the rest is one segment that ends as the tail does.
fn ends_as(whole: Spelling, tail: Spelling, joint: Size) -> Bool {
  proved require joint <= whole.steps.size

  shift = tail.steps.size - whole.steps.size
  tail.is_for_paths
    and joint + shift >= 0
    and whole.has_open_gap(joint)
    and (whole.gap(joint) is :anything or whole.gap(joint) == tail.gap(joint + shift))
    and every at in joint..whole.steps.size {
      whole.steps[at].chars == tail.steps[at + shift].chars
        and whole.gap(at + 1) == tail.gap(at + 1 + shift)
        and not whole.has_open_gap(at + 1)
    }
}

// How many steps each spelling has matched, after the start of a path.
data Point { first: Size, second: Size, starts_segment: Bool }

// The points that have been found, and those of them that haven't been looked at yet.
type Walk { seen: Set<Point>, waiting: List<Point> }

const units_per_point = 2

// Whether two spellings of paths may share one. Two lists of four dozen folders have thousands of
// pairs of spellings, and a budget wouldn't cover a whole search for each. This walk chooses no
// characters, and just supposes that two steps can share one unless they plainly can't.
pub fn may_meet(a: Spelling, b: Spelling, edit budget: Budget) -> Bool fails OverBudget {
  proved require a.is_for_paths and b.is_for_paths
  claim if succeeds and not result {
    every name: List<Char> { not (a.accepts(name) and b.accepts(name)) }
  }

  claim fails == Budget.spend failed OverBudget

  start = Point { first: 0, second: 0, starts_segment: true }
  var walk = Walk { seen: Set(), waiting: [] }
  walk.seen.reserve(64)
  walk.waiting.reserve(32)
  walk.add(start)
  while walk.waiting.pop() is some(point) {
    invariant every other in walk.seen {
      walk.waiting.has(other) or is_walked(a, b, walk.seen, other)
    }

    decreases budget.left

    budget.spend(units_per_point)
    if a.is_end(point.in_first()) and b.is_end(point.in_second()) { return true }
    walk.go_on(a, b, point, is_slash: false)
    walk.go_on(a, b, point, is_slash: true)
  }

  prove every name: List<Char> { not meet_from(a, b, start, name) } by {
    walked_points_meet_nowhere(a, b, walk.seen, start, name)
  }

  false
}

fn Point.in_first(self) -> Position { Position { at: @first, starts_segment: @starts_segment } }

fn Point.in_second(self) -> Position { Position { at: @second, starts_segment: @starts_segment } }

// Adds the points that a slash can lead to, or that any other character may.
fn Walk.go_on(edit self, a: Spelling, b: Spelling, point: Point, is_slash: Bool) {
  claim @extends(old self)
  claim every next: Point {
    if next.starts_segment == is_slash and may_move_to(a, b, point, next) { @seen.has(next) }
  }

  (first_from, first_to) = a.next_range_for(point.in_first(), is_slash)
  (second_from, second_to) = b.next_range_for(point.in_second(), is_slash)
  for first in first_from..first_to {
    for second in second_from..second_to {
      invariant @extends(old self)
      invariant every next: Point {
        if next.starts_segment == is_slash
            and may_move_to(a, b, point, next)
            and (next.first < first or (next.first == first and next.second < second)) {
          @seen.has(next)
        }
      }

      next = Point { first, second, starts_segment: is_slash }
      if not steps_clash(a, b, point, next) { @add(next) }
    }
  }
}

// Whether both spellings take a step, and no character suits the two.
fn steps_clash(a: Spelling, b: Spelling, point: Point, next: Point) -> Bool {
  next.first > point.first
    and next.second > point.second
    and a.steps[point.first].chars.plainly_avoids(b.steps[point.second].chars)
}

fn Walk.add(edit self, point: Point) {
  claim @extends(old self) and @seen.has(point)

  if @seen.add(point) { @waiting.push(point) }
}
