// What a pattern means, and how a name is matched against one.
import ./char_set { CharSet }

// A step matches one character, which may have a star before it.
pub data Step { follows_star: Bool, chars: CharSet }

// A position in a pattern is the number of steps that have been matched. Folding each star into a
// position means that every move reads exactly one character.
pub data Pattern { steps: List<Step>, ends_with_star: Bool }

// Whether a character can be skipped at this position.
pub fn Pattern.has_star(self, at: Size) -> Bool {
  if at < @steps.size { @steps[at].follows_star } else { at == @steps.size and @ends_with_star }
}

// Whether this character leads to the next position.
pub fn Pattern.allows(self, at: Size, char: Char) -> Bool {
  at < @steps.size and @steps[at].chars.has(char)
}

// The range of positions that a character can lead to, which doesn't include its end.
pub fn Pattern.next_positions(self, at: Size, char: Char) -> (Size, Size) {
  (if @has_star(at) { at } else { at + 1 }, if @allows(at, char) { at + 2 } else { at + 1 })
}

// The definition of a match, on which all of the package's claims rest.
pub spec fn Pattern.accepts_from(self, at: Size, name: [Char]) -> Bool {
  decreases name.size

  if name.is_empty() { return at == @steps.size }
  (@has_star(at) and @accepts_from(at, name[1..]))
    or (@allows(at, name[0]) and @accepts_from(at + 1, name[1..]))
}

// The same, for a name that's made of `char` and then `rest`.
pub spec fn Pattern.accepts_after(self, at: Size, char: Char, rest: [Char]) -> Bool {
  (@has_star(at) and @accepts_from(at, rest)) or (@allows(at, char) and @accepts_from(at + 1, rest))
}

pub spec fn Pattern.accepts(self, name: [Char]) -> Bool { @accepts_from(0, name) }

// Takes at most the name's length times the pattern's, since only the latest star is ever retried.
pub fn Pattern.matches(self, name: [Char]) -> Bool {
  claim result == @accepts(name)

  var at: Size = 0, used: Size = 0
  var star: Size? = none
  while used < name.size {
    invariant at <= @steps.size and at <= used <= name.size
    invariant if star is some(last) { last <= at and @has_star(last) }
    invariant @accepts(name)
      == (@accepts_from(at, name[used..]) or @retry_accepts(star, at, name, used))
    decreases (name.size - (used - at), @steps.size - at)

    if @has_star(at) {
      proof if star is some(last) and used - (at - last) < name.size {
        star_catches_up(self, last, at, name[used - (at - last) + 1..])
      }

      star = at
    }

    if @allows(at, name[used]) {
      at += 1
      used += 1
    } else {
      last = star else return false
      used = used - (at - last) + 1
      at = last
    }
  }

  proof if star is some(last) and used - (at - last) < name.size {
    needs_a_char_per_step(self, last, name[used - (at - last) + 1..])
  }

  at == @steps.size
}

// Whether the name matches if the latest star takes at least one more character than it has.
spec fn Pattern.retry_accepts(self, star: Size?, at: Size, name: [Char], used: Size) -> Bool {
  star is some(last)
    and 0 <= used - (at - last) < name.size
    and @accepts_from(last, name[used - (at - last) + 1..])
}

pub proof fn needs_a_char_per_step(pattern: Pattern, at: Size, name: [Char]) {
  claim if pattern.accepts_from(at, name) { 0 <= pattern.steps.size - at <= name.size }
}

// Whatever matches from before a star also matches from the star, even if it has read up to one
// character for each step between them.
proof fn star_catches_up(pattern: Pattern, at: Size, star: Size, name: [Char]) {
  require at <= star and pattern.has_star(star)
  claim if pattern.accepts_from(at, name) {
    star - at <= name.size
      and every used in 0..=star - at { pattern.accepts_from(star, name[used..]) }
  }
}

pub proof fn star_covers_earlier(pattern: Pattern, at: Size, star: Size) {
  claim every name: List<Char> {
    if at <= star and pattern.has_star(star) and pattern.accepts_from(at, name) {
      pattern.accepts_from(star, name)
    }
  } by {
    star_catches_up(pattern, at, star, name)
  }
}
