// Follows every way in which some patterns could still match, as a name is read.
//
// A list of threads is kept in order of pattern, and then from the latest position back. No claim
// relies on that order, but it's what lets `advance` and `is_within` notice a redundant thread.
import ./pattern { Pattern, Position, open_gap_covers_earlier }

// A position in one of a list of patterns.
pub data Thread { pattern: Size, position: Position }

pub spec fn Thread.accepts(self, patterns: [Pattern], name: [Char]) -> Bool {
  @pattern < patterns.size and patterns[@pattern].accepts_from(@position, name)
}

// Whether the thread accepts a name that's made of `char` and then `rest`.
pub spec fn Thread.accepts_after(self, patterns: [Pattern], char: Char, rest: [Char]) -> Bool {
  @pattern < patterns.size and patterns[@pattern].accepts_after(@position, char, rest)
}

pub spec fn any_accepts(patterns: [Pattern], threads: [Thread], name: [Char]) -> Bool {
  any thread in threads { thread.accepts(patterns, name) }
}

pub spec fn any_accepts_after(
  patterns: [Pattern],
  threads: [Thread],
  char: Char,
  rest: [Char],
) -> Bool {
  any thread in threads { thread.accepts_after(patterns, char, rest) }
}

pub fn start(patterns: [Pattern]) -> List<Thread> {
  claim every name: List<Char> {
    any_accepts(patterns, result, name) == any pattern in patterns { pattern.accepts(name) }
  }

  List.filled_by(patterns.size, pattern => Thread { pattern, position: patterns[pattern].start() })
}

// Takes at most the name's length times the patterns'.
pub fn matches(patterns: [Pattern], name: [Char]) -> Bool {
  claim result == any pattern in patterns { pattern.accepts(name) }

  var threads = start(patterns)
  for used, char in name {
    invariant any_accepts(patterns, threads, name[used..])
      == any pattern in patterns { pattern.accepts(name) }

    threads = advance(patterns, threads, char)
  }

  has_finished(patterns, threads)
}

// Whether the name that has been read so far matches one of the patterns.
pub fn has_finished(patterns: [Pattern], threads: [Thread]) -> Bool {
  claim result == any_accepts(patterns, threads, [])

  threads.any(thread => patterns[thread.pattern].is_end(thread.position))
}

// Returns the threads that are left after one more character.
pub fn advance(patterns: [Pattern], threads: [Thread], char: Char) -> List<Thread> {
  claim every rest: List<Char> {
    any_accepts(patterns, result, rest) == any_accepts_after(patterns, threads, char, rest)
  }

  var next = List<Thread>()
  for thread in threads {
    (pattern, at) = (patterns[thread.pattern], thread.position.at)
    if pattern.takes(thread.position, char) {
      add(patterns, edit next, Thread { ..thread, position: pattern.after(char, at + 1) })
    }

    if pattern.skips(thread.position, char) {
      add(patterns, edit next, Thread { ..thread, position: pattern.after(char, at) })
    }
  }

  next
}

fn add(patterns: [Pattern], edit threads: List<Thread>, thread: Thread) {
  claim every name: List<Char> {
    any_accepts(patterns, threads, name)
      == (any_accepts(patterns, old threads, name) or thread.accepts(patterns, name))
  }

  if threads.last() is some(last) and covers(patterns, last, thread) { return }
  threads.push(thread)
}

// If this is true, `outer` accepts every name that `inner` does. It may be false even so.
pub fn is_within(patterns: [Pattern], inner: [Thread], outer: [Thread]) -> Bool {
  claim if result {
    every name: List<Char> {
      if any_accepts(patterns, inner, name) { any_accepts(patterns, outer, name) }
    }
  }

  var at: Size = 0
  for thread in inner {
    at += outer[at..].find_where(other => covers(patterns, other, thread)) else return false
  }

  true
}

// A thread that has reached an open gap can still do whatever an earlier one can.
fn covers(patterns: [Pattern], outer: Thread, inner: Thread) -> Bool {
  claim if result {
    every name: List<Char> {
      if inner.accepts(patterns, name) { outer.accepts(patterns, name) }
    }
  }

  proof if outer.pattern < patterns.size {
    open_gap_covers_earlier(patterns[outer.pattern], inner.position, outer.position.at)
  }

  outer == inner
    or (outer.pattern == inner.pattern
      and inner.position.at < outer.position.at
      and inner.position.starts_segment == outer.position.starts_segment
      and patterns[outer.pattern].has_open_gap(outer.position.at))
}
