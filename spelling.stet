// What a pattern with no braces means, and how a name is matched against one.
part proofs/spelling

import ./char_set { CharSet }
import ./threads

// What may come between two steps. A star in a name's pattern is :anything. In a path's, `*` is
// :in_segment, `**/` is :folders, and `**/*` or a last `**` is :anything.
pub type Gap = nothing | in_segment | folders | anything

// A step matches one character, which may have a gap before it.
pub data Step { gap: Gap, chars: CharSet }

pub data Spelling { steps: List<Step>, last_gap: Gap, is_for_paths: Bool = false }

// `at` is the number of steps that have been matched. Folding each gap into a position means that
// every move reads exactly one character. Only a path has segments to start.
pub data Position { at: Size, starts_segment: Bool }

pub fn Spelling.start(self) -> Position { Position { at: 0, starts_segment: @is_for_paths } }

pub fn Spelling.is_end(self, position: Position) -> Bool {
  position.at == @steps.size and not position.starts_segment
}

pub fn Spelling.gap(self, at: Size) -> Gap {
  if at < @steps.size { @steps[at].gap } else if at == @steps.size { @last_gap } else { :nothing }
}

pub fn Spelling.has_gap(self, at: Size) -> Bool {
  if at < @steps.size { return @steps[at].gap is not :nothing }
  at == @steps.size and @last_gap is not :nothing
}

// Whether the gap here can take any character that a name may go on with.
pub fn Spelling.has_open_gap(self, at: Size) -> Bool {
  @has_gap(at) and not (@is_for_paths and @gap(at) is :in_segment)
}

// Whether the next step's set has this character.
pub fn Spelling.allows(self, at: Size, char: Char) -> Bool {
  at < @steps.size and @steps[at].chars.has(char)
}

fn Spelling.is_separator(self, char: Char) -> Bool { @is_for_paths and char == '/' }

// Whether the gap can take this character. No segment is empty.
pub fn Spelling.skips(self, position: Position, char: Char) -> Bool {
  if not @is_separator(char) { return @has_gap(position.at) }
  @has_open_gap(position.at) and not position.starts_segment
}

// Whether the next step can take this character. A step after folders has to start a segment, and
// only a literal matches a separator.
pub fn Spelling.takes(self, position: Position, char: Char) -> Bool {
  if not @allows(position.at, char) { return false }
  step = @steps[position.at]
  if @is_for_paths and step.gap is :folders and not position.starts_segment { return false }
  not @is_separator(char) or (step.chars is :literal(_) and not position.starts_segment)
}

// The one character that can come next, if there's a literal here with no gap before it.
pub fn Spelling.only_next(self, position: Position) -> Char? {
  step = try @steps.get(position.at)
  if step.gap is :nothing and step.chars is :literal(only) { only } else { none }
}

// The position after a character that leads to this many steps.
pub fn Spelling.after(self, char: Char, at: Size) -> Position {
  Position { at, starts_segment: @is_separator(char) }
}

// The range of `at` that a character can lead to, which doesn't include its end.
pub fn Spelling.next_range(self, position: Position, char: Char) -> (Size, Size) {
  at = position.at
  (
    if @skips(position, char) { at } else { at + 1 },
    if @takes(position, char) { at + 2 } else { at + 1 },
  )
}

// The same in a path, for a slash or for all of the other characters together.
pub fn Spelling.next_range_for(self, position: Position, is_slash: Bool) -> (Size, Size) {
  if is_slash { return @next_range(position, '/') }
  at = position.at
  may_take = @steps.get(at) is some(step)
    and step.chars is not :literal('/')
    and (step.gap is not :folders or position.starts_segment)
  (if @has_gap(at) { at } else { at + 1 }, if may_take { at + 2 } else { at + 1 })
}

// The definition of a match, on which all of the package's claims rest.
pub spec fn Spelling.accepts_from(self, position: Position, name: [Char]) -> Bool {
  decreases name.size

  if name.is_empty() { return @is_end(position) }
  (char, rest) = (name[0], name[1..])
  (@skips(position, char) and @accepts_from(@after(char, position.at), rest))
    or (@takes(position, char) and @accepts_from(@after(char, position.at + 1), rest))
}

// The same, for a name that's made of `char` and then `rest`.
pub spec fn Spelling.accepts_after(self, position: Position, char: Char, rest: [Char]) -> Bool {
  (@skips(position, char) and @accepts_from(@after(char, position.at), rest))
    or (@takes(position, char) and @accepts_from(@after(char, position.at + 1), rest))
}

// Where the first character of an accepted name leads, in one of the ways to match it.
pub spec fn Spelling.next_at(self, position: Position, name: [Char]) -> Size {
  is_step = not name.is_empty()
    and @takes(position, name[0])
    and @accepts_from(@after(name[0], position.at + 1), name[1..])
  if is_step { position.at + 1 } else { position.at }
}

// Whether two characters lead to the same positions.
pub spec fn Spelling.treats_alike(self, position: Position, a: Char, b: Char) -> Bool {
  @allows(position.at, a) == @allows(position.at, b) and @is_separator(a) == @is_separator(b)
}

pub spec fn Spelling.accepts(self, name: [Char]) -> Bool { @accepts_from(@start(), name) }

// One or more non-empty segments, joined by single slashes.
pub spec fn is_path(name: [Char]) -> Bool {
  not name.is_empty()
    and name[0] != '/'
    and name[name.size - 1] != '/'
    and every at in 1..name.size { name[at - 1] != '/' or name[at] != '/' }
}

// A lookup tries this on every pattern, and is a third slower if its quick test takes a call.
pub inline fn Spelling.matches(self, name: [Char]) -> Bool {
  claim result == @accepts(name)

  proof accepting_needs_a_fit(self, @start(), name)
  if not (@may_end_like(name) and @fits(name)) { return false }

  // Retrying only the latest star isn't enough once a star can't take a slash.
  not @is_for_paths or threads.matches([self], name)
}

// Whether the name would match if slashes were ordinary, and each gap were a star.
// Takes at most the name's length times the spelling's, since only the latest star is ever retried.
fn Spelling.fits(self, name: [Char]) -> Bool {
  claim result == @fits_from(0, name)

  var at: Size = 0, used: Size = 0
  var star: Size? = none
  while used < name.size {
    invariant at <= @steps.size and at <= used <= name.size
    invariant if star is some(last) { last <= at and @has_gap(last) }
    invariant @fits_from(0, name)
      == (@fits_from(at, name[used..]) or @retry_fits(star, at, name, used))
    decreases (name.size - (used - at), @steps.size - at)

    if @has_gap(at) {
      proof if star is some(last) and used - (at - last) < name.size {
        star_catches_up(self, last, at, name[used - (at - last) + 1..])
      }

      star = at
    }

    if @allows(at, name[used]) {
      at += 1
      used += 1
    } else {
      last = star else return false
      used = used - (at - last) + 1
      at = last
    }
  }

  proof if star is some(last) and used - (at - last) < name.size {
    needs_a_char_per_step(self, last, name[used - (at - last) + 1..])
  }

  at == @steps.size
}

// A quick test of the steps after the last gap, which is where most names fail.
inline fn Spelling.may_end_like(self, name: [Char]) -> Bool {
  claim result or not @fits_from(0, name)

  if name.size < @steps.size {
    proof needs_a_char_per_step(self, 0, name)
    return false
  }

  if @has_gap(@steps.size) { return true }
  for back in 0..@steps.size {
    at = @steps.size - 1 - back
    proof tail_lines_up(self, 0, at, name)
    if not @allows(at, name[name.size - 1 - back]) { return false }
    if @has_gap(at) { break }
  }

  true
}

// How many tests of a character it takes to try each step once.
pub fn Spelling.weight(self) -> Size { @steps.sum(step => step.chars.weight()) }

// An arbitrary order, in which one of any two different spellings comes first.
pub fn Spelling.sorts_before(self, other: Spelling) -> Bool {
  for at in 0..min(@steps.size, other.steps.size) {
    (mine, theirs) = (@steps[at], other.steps[at])
    if mine.gap != theirs.gap { return Int(mine.gap) < Int(theirs.gap) }
    if mine.chars != theirs.chars { return mine.chars.sort_key() < theirs.chars.sort_key() }
  }

  (@steps.size, Int(@last_gap)) < (other.steps.size, Int(other.last_gap))
}
