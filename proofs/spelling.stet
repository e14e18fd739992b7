// The terms and lemmas that the proofs about matching use.
part of spelling

// Whether the name would match if slashes were ordinary, and each gap were a star.
pub spec fn Spelling.fits_from(self, at: Size, name: [Char]) -> Bool {
  decreases name.size

  if name.is_empty() { return at == @steps.size }
  (@has_gap(at) and @fits_from(at, name[1..]))
    or (@allows(at, name[0]) and @fits_from(at + 1, name[1..]))
}

// The rules for paths only ever take matches away.
pub proof fn accepting_needs_a_fit(spelling: Spelling, position: Position, name: [Char]) {
  claim if spelling.accepts_from(position, name) { spelling.fits_from(position.at, name) }
  claim if not (spelling.is_for_paths or position.starts_segment) {
    spelling.accepts_from(position, name) == spelling.fits_from(position.at, name)
  }

  decreases name.size

  if not name.is_empty() {
    accepting_needs_a_fit(spelling, spelling.after(name[0], position.at), name[1..])
    if position.at < spelling.steps.size {
      accepting_needs_a_fit(spelling, spelling.after(name[0], position.at + 1), name[1..])
    }
  }
}

// Whether the name fits if the latest star takes at least one more character than it has.
spec fn Spelling.retry_fits(self, star: Size?, at: Size, name: [Char], used: Size) -> Bool {
  star is some(last)
    and 0 <= used - (at - last) < name.size
    and @fits_from(last, name[used - (at - last) + 1..])
}

proof fn needs_a_char_per_step(spelling: Spelling, at: Size, name: [Char]) {
  claim if spelling.fits_from(at, name) { 0 <= spelling.steps.size - at <= name.size }
}

// Whatever matches from before a star also matches from the star, even if it has read up to one
// character for each step between them.
proof fn star_catches_up(spelling: Spelling, at: Size, star: Size, name: [Char]) {
  require at <= star and spelling.has_gap(star)
  claim if spelling.fits_from(at, name) {
    star - at <= name.size
      and every used in 0..=star - at { spelling.fits_from(star, name[used..]) }
  }
}

proof fn open_gap_catches_up(spelling: Spelling, inner: Position, at: Size, name: [Char]) {
  require inner.at <= at and spelling.has_open_gap(at)
  claim if spelling.accepts_from(inner, name) {
    spelling.accepts_from(Position { ..inner, at }, name)
  }

  decreases name.size

  if inner.at < at and not name.is_empty() {
    open_gap_catches_up(spelling, spelling.after(name[0], inner.at), at, name[1..])
    open_gap_catches_up(spelling, spelling.after(name[0], inner.at + 1), at, name[1..])
  }
}

pub proof fn open_gap_covers_earlier(spelling: Spelling, inner: Position, at: Size) {
  claim every name: List<Char> {
    if inner.at <= at and spelling.has_open_gap(at) and spelling.accepts_from(inner, name) {
      spelling.accepts_from(Position { ..inner, at }, name)
    }
  } by {
    open_gap_catches_up(spelling, inner, at, name)
  }
}

pub spec fn Spelling.is_gapless(self, start: Int, end: Int) -> Bool {
  every at in 0..=@steps.size { not (start <= at < end and @has_gap(at)) }
}

// After the last gap, each step reads the character at its own position, counting from the end.
pub proof fn tail_lines_up(spelling: Spelling, at: Size, step: Size, name: [Char]) {
  require at <= step < spelling.steps.size, spelling.is_gapless(step + 1, spelling.steps.size + 1)
  claim if spelling.fits_from(at, name) {
    spelling.steps.size - step <= name.size
      and spelling.allows(step, name[name.size - (spelling.steps.size - step)])
  }

  decreases name.size

  if not name.is_empty() {
    tail_lines_up(spelling, at, step, name[1..])
    if at < step {
      tail_lines_up(spelling, at + 1, step, name[1..])
    } else {
      tail_has_a_fixed_size(spelling, at + 1, name[1..])
    }
  }
}

proof fn tail_has_a_fixed_size(spelling: Spelling, at: Size, name: [Char]) {
  require at <= spelling.steps.size, spelling.is_gapless(at, spelling.steps.size + 1)
  claim if spelling.fits_from(at, name) { name.size == spelling.steps.size - at }
}

proof fn no_segment_is_empty(spelling: Spelling, position: Position, name: [Char]) {
  require spelling.is_for_paths
  claim if spelling.accepts_from(position, name) {
    (if name.is_empty() { not position.starts_segment } else { name[name.size - 1] != '/' })
      and (not position.starts_segment or name[0] != '/')
      and every at in 1..name.size { name[at - 1] != '/' or name[at] != '/' }
  }

  decreases name.size

  if not name.is_empty() {
    no_segment_is_empty(spelling, spelling.after(name[0], position.at), name[1..])
    if position.at < spelling.steps.size {
      no_segment_is_empty(spelling, spelling.after(name[0], position.at + 1), name[1..])
    }
  }
}

pub proof fn accepts_only_paths(spelling: Spelling, name: [Char]) {
  require spelling.is_for_paths
  claim if spelling.accepts(name) { is_path(name) }

  no_segment_is_empty(spelling, spelling.start(), name)
}

pub proof fn star_accepts_everything(spelling: Spelling, name: [Char]) {
  require spelling.steps.is_empty() and spelling.last_gap is :anything and not spelling.is_for_paths
  claim spelling.accepts(name)
  decreases name.size

  if not name.is_empty() { star_accepts_everything(spelling, name[1..]) }
}
