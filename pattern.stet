// What a pattern means, and how a name is matched against one.
part proofs/pattern

import ./char_set { CharSet }

// A step matches one character, which may have a star before it.
pub data Step { follows_star: Bool, chars: CharSet }

// A position in a pattern is the number of steps that have been matched. Folding each star into a
// position means that every move reads exactly one character.
pub data Pattern { steps: List<Step>, ends_with_star: Bool }

// Whether a character can be skipped at this position.
pub fn Pattern.has_star(self, at: Size) -> Bool {
  if at < @steps.size { @steps[at].follows_star } else { at == @steps.size and @ends_with_star }
}

// Whether this character leads to the next position.
pub fn Pattern.allows(self, at: Size, char: Char) -> Bool {
  at < @steps.size and @steps[at].chars.has(char)
}

// The range of positions that a character can lead to, which doesn't include its end.
pub fn Pattern.next_positions(self, at: Size, char: Char) -> (Size, Size) {
  (if @has_star(at) { at } else { at + 1 }, if @allows(at, char) { at + 2 } else { at + 1 })
}

// The definition of a match, on which all of the package's claims rest.
pub spec fn Pattern.accepts_from(self, at: Size, name: [Char]) -> Bool {
  decreases name.size

  if name.is_empty() { return at == @steps.size }
  (@has_star(at) and @accepts_from(at, name[1..]))
    or (@allows(at, name[0]) and @accepts_from(at + 1, name[1..]))
}

// The same, for a name that's made of `char` and then `rest`.
pub spec fn Pattern.accepts_after(self, at: Size, char: Char, rest: [Char]) -> Bool {
  (@has_star(at) and @accepts_from(at, rest)) or (@allows(at, char) and @accepts_from(at + 1, rest))
}

pub spec fn Pattern.accepts(self, name: [Char]) -> Bool { @accepts_from(0, name) }

// Takes at most the name's length times the pattern's, since only the latest star is ever retried.
pub fn Pattern.matches(self, name: [Char]) -> Bool {
  claim result == @accepts(name)

  if not @may_end_like(name) { return false }
  var at: Size = 0, used: Size = 0
  var star: Size? = none
  while used < name.size {
    invariant at <= @steps.size and at <= used <= name.size
    invariant if star is some(last) { last <= at and @has_star(last) }
    invariant @accepts(name)
      == (@accepts_from(at, name[used..]) or @retry_accepts(star, at, name, used))
    decreases (name.size - (used - at), @steps.size - at)

    if @has_star(at) {
      proof if star is some(last) and used - (at - last) < name.size {
        star_catches_up(self, last, at, name[used - (at - last) + 1..])
      }

      star = at
    }

    if @allows(at, name[used]) {
      at += 1
      used += 1
    } else {
      last = star else return false
      used = used - (at - last) + 1
      at = last
    }
  }

  proof if star is some(last) and used - (at - last) < name.size {
    needs_a_char_per_step(self, last, name[used - (at - last) + 1..])
  }

  at == @steps.size
}

// A quick test of the steps after the last star, which is where most names fail.
fn Pattern.may_end_like(self, name: [Char]) -> Bool {
  claim result or not @accepts(name)

  if name.size < @steps.size {
    proof needs_a_char_per_step(self, 0, name)
    return false
  }

  for back in 0..@steps.size {
    at = @steps.size - 1 - back
    if @has_star(at + 1) { break }
    proof tail_lines_up(self, 0, at, name)
    if not @allows(at, name[name.size - 1 - back]) { return false }
  }

  true
}

// An arbitrary order, in which one of any two different patterns comes first.
pub fn Pattern.sorts_before(self, other: Pattern) -> Bool {
  for at in 0..min(@steps.size, other.steps.size) {
    (mine, theirs) = (@steps[at], other.steps[at])
    if mine.follows_star != theirs.follows_star { return theirs.follows_star }
    if mine.chars != theirs.chars { return mine.chars.sort_key() < theirs.chars.sort_key() }
  }

  (@steps.size, @ends_with_star) < (other.steps.size, other.ends_with_star)
}

// Whether two patterns plainly start or end differently, as *.c and *.h do. Most pairs in a
// registry do, and this is far quicker than a search.
pub fn Pattern.differs_at_an_end(self, other: Pattern) -> Bool {
  claim if result {
    every name: List<Char> { not (@accepts(name) and other.accepts(name)) }
  }

  @starts_differently(other) or @ends_differently(other)
}

fn Pattern.starts_differently(self, other: Pattern) -> Bool {
  claim if result {
    every name: List<Char> { not (@accepts(name) and other.accepts(name)) }
  }

  for at in 0..min(@steps.size, other.steps.size) {
    if @has_star(at) or other.has_star(at) { break }
    if @steps[at].chars.plainly_avoids(other.steps[at].chars) {
      prove every name: List<Char> { not (@accepts(name) and other.accepts(name)) } by {
        head_lines_up(self, 0, at, name)
        head_lines_up(other, 0, at, name)
      }

      return true
    }
  }

  false
}

fn Pattern.ends_differently(self, other: Pattern) -> Bool {
  claim if result {
    every name: List<Char> { not (@accepts(name) and other.accepts(name)) }
  }

  for back in 0..min(@steps.size, other.steps.size) {
    invariant @is_starless(@steps.size - back + 1, @steps.size + 1)
    invariant other.is_starless(other.steps.size - back + 1, other.steps.size + 1)

    (at, other_at) = (@steps.size - 1 - back, other.steps.size - 1 - back)
    if @has_star(at + 1) or other.has_star(other_at + 1) { break }
    if @steps[at].chars.plainly_avoids(other.steps[other_at].chars) {
      prove every name: List<Char> { not (@accepts(name) and other.accepts(name)) } by {
        tail_lines_up(self, 0, at, name)
        tail_lines_up(other, 0, other_at, name)
      }

      return true
    }
  }

  false
}
