// The terms and lemmas that the proofs about matching use.
part of pattern

// Whether the name would match if slashes were ordinary, and each gap were a star.
spec fn Pattern.fits_from(self, at: Size, name: [Char]) -> Bool {
  decreases name.size

  if name.is_empty() { return at == @steps.size }
  (@has_star(at) and @fits_from(at, name[1..]))
    or (@allows(at, name[0]) and @fits_from(at + 1, name[1..]))
}

// The rules for paths only ever take matches away.
proof fn accepting_needs_a_fit(pattern: Pattern, position: Position, name: [Char]) {
  claim if pattern.accepts_from(position, name) { pattern.fits_from(position.at, name) }
  claim if not (pattern.is_path or position.starts_segment) {
    pattern.accepts_from(position, name) == pattern.fits_from(position.at, name)
  }

  decreases name.size

  if not name.is_empty() {
    accepting_needs_a_fit(pattern, pattern.after(name[0], position.at), name[1..])
    if position.at < pattern.steps.size {
      accepting_needs_a_fit(pattern, pattern.after(name[0], position.at + 1), name[1..])
    }
  }
}

// Whether the name fits if the latest star takes at least one more character than it has.
spec fn Pattern.retry_fits(self, star: Size?, at: Size, name: [Char], used: Size) -> Bool {
  star is some(last)
    and 0 <= used - (at - last) < name.size
    and @fits_from(last, name[used - (at - last) + 1..])
}

proof fn needs_a_char_per_step(pattern: Pattern, at: Size, name: [Char]) {
  claim if pattern.fits_from(at, name) { 0 <= pattern.steps.size - at <= name.size }
}

// Whatever matches from before a star also matches from the star, even if it has read up to one
// character for each step between them.
proof fn star_catches_up(pattern: Pattern, at: Size, star: Size, name: [Char]) {
  require at <= star and pattern.has_star(star)
  claim if pattern.fits_from(at, name) {
    star - at <= name.size and every used in 0..=star - at { pattern.fits_from(star, name[used..]) }
  }
}

proof fn open_gap_catches_up(pattern: Pattern, inner: Position, at: Size, name: [Char]) {
  require inner.at <= at and pattern.has_open_gap(at)
  claim if pattern.accepts_from(inner, name) {
    pattern.accepts_from(Position { ..inner, at }, name)
  }

  decreases name.size

  if inner.at < at and not name.is_empty() {
    open_gap_catches_up(pattern, pattern.after(name[0], inner.at), at, name[1..])
    open_gap_catches_up(pattern, pattern.after(name[0], inner.at + 1), at, name[1..])
  }
}

pub proof fn open_gap_covers_earlier(pattern: Pattern, inner: Position, at: Size) {
  claim every name: List<Char> {
    if inner.at <= at and pattern.has_open_gap(at) and pattern.accepts_from(inner, name) {
      pattern.accepts_from(Position { ..inner, at }, name)
    }
  } by {
    open_gap_catches_up(pattern, inner, at, name)
  }
}

spec fn Pattern.is_starless(self, start: Int, end: Int) -> Bool {
  every at in 0..=@steps.size { not (start <= at < end and @has_star(at)) }
}

// Before the first star, each step reads the character at its own position.
proof fn head_lines_up(pattern: Pattern, at: Size, step: Size, name: [Char]) {
  require at <= step < pattern.steps.size, pattern.is_starless(at, step + 1)
  claim if pattern.fits_from(at, name) {
    step - at < name.size and pattern.allows(step, name[step - at])
  }

  decreases name.size

  if at < step and not name.is_empty() { head_lines_up(pattern, at + 1, step, name[1..]) }
}

// After the last star the same is true, counting from the end.
proof fn tail_lines_up(pattern: Pattern, at: Size, step: Size, name: [Char]) {
  require at <= step < pattern.steps.size, pattern.is_starless(step + 1, pattern.steps.size + 1)
  claim if pattern.fits_from(at, name) {
    pattern.steps.size - step <= name.size
      and pattern.allows(step, name[name.size - (pattern.steps.size - step)])
  }

  decreases name.size

  if not name.is_empty() {
    tail_lines_up(pattern, at, step, name[1..])
    if at < step {
      tail_lines_up(pattern, at + 1, step, name[1..])
    } else {
      tail_has_a_fixed_size(pattern, at + 1, name[1..])
    }
  }
}

proof fn tail_has_a_fixed_size(pattern: Pattern, at: Size, name: [Char]) {
  require at <= pattern.steps.size, pattern.is_starless(at, pattern.steps.size + 1)
  claim if pattern.fits_from(at, name) { name.size == pattern.steps.size - at }
}
