// Follows every way in which some spellings could still match, as a name is read.
//
// A list of threads is kept in order of spelling, and then from the latest position back. No claim
// relies on that order, but it's what lets `advance` and `is_within` notice a redundant thread.
import ./spelling { Spelling, Position, open_gap_covers_earlier }

// A position in one of a list of spellings.
pub data Thread { spelling: Size, position: Position }

pub spec fn Thread.accepts(self, spellings: [Spelling], name: [Char]) -> Bool {
  @spelling < spellings.size and spellings[@spelling].accepts_from(@position, name)
}

// Whether the thread accepts a name that's made of `char` and then `rest`.
pub spec fn Thread.accepts_after(self, spellings: [Spelling], char: Char, rest: [Char]) -> Bool {
  @spelling < spellings.size and spellings[@spelling].accepts_after(@position, char, rest)
}

pub spec fn any_accepts(spellings: [Spelling], threads: [Thread], name: [Char]) -> Bool {
  any thread in threads { thread.accepts(spellings, name) }
}

pub spec fn any_accepts_after(
  spellings: [Spelling],
  threads: [Thread],
  char: Char,
  rest: [Char],
) -> Bool {
  any thread in threads { thread.accepts_after(spellings, char, rest) }
}

spec fn are_all_in(spellings: [Spelling], threads: [Thread]) -> Bool {
  every thread in threads { thread.spelling < spellings.size }
}

pub fn start(spellings: [Spelling]) -> List<Thread> {
  claim are_all_in(spellings, result)
  claim every name: List<Char> {
    any_accepts(spellings, result, name) == any spelling in spellings { spelling.accepts(name) }
  }

  List.filled_by(spellings.size, spelling => Thread {
    spelling,
    position: spellings[spelling].start(),
  })
}

// Takes at most the name's length times the spellings'.
pub fn matches(spellings: [Spelling], name: [Char]) -> Bool {
  claim never panics
  claim result == any spelling in spellings { spelling.accepts(name) }

  var threads = start(spellings)
  for used, char in name {
    invariant any_accepts(spellings, threads, name[used..])
      == any spelling in spellings { spelling.accepts(name) }

    threads = advance(spellings, threads, char)
  }

  has_finished(spellings, threads)
}

// Whether the name that has been read so far matches one of the spellings.
pub fn has_finished(spellings: [Spelling], threads: [Thread]) -> Bool {
  claim result == any_accepts(spellings, threads, [])

  threads.any(thread => spellings[thread.spelling].is_end(thread.position))
}

// Returns the threads that are left after one more character.
pub fn advance(spellings: [Spelling], threads: [Thread], char: Char) -> List<Thread> {
  claim are_all_in(spellings, result)
  claim every rest: List<Char> {
    any_accepts(spellings, result, rest) == any_accepts_after(spellings, threads, char, rest)
  }

  var next = List<Thread>()
  for thread in threads {
    invariant are_all_in(spellings, next)

    (spelling, at) = (spellings[thread.spelling], thread.position.at)
    if spelling.takes(thread.position, char) {
      add(spellings, edit next, Thread { ..thread, position: spelling.after(char, at + 1) })
    }

    if spelling.skips(thread.position, char) {
      add(spellings, edit next, Thread { ..thread, position: spelling.after(char, at) })
    }
  }

  next
}

fn add(spellings: [Spelling], edit threads: List<Thread>, thread: Thread) {
  claim every name: List<Char> {
    any_accepts(spellings, threads, name)
      == (any_accepts(spellings, old threads, name) or thread.accepts(spellings, name))
  }

  if threads.last() is some(last) and covers(spellings, last, thread) { return }
  threads.push(thread)
}

// If this is true, `outer` accepts every name that `inner` does. It may be false even so.
pub fn is_within(spellings: [Spelling], inner: [Thread], outer: [Thread]) -> Bool {
  claim if result {
    every name: List<Char> {
      if any_accepts(spellings, inner, name) { any_accepts(spellings, outer, name) }
    }
  }

  var at: Size = 0
  for thread in inner {
    at += outer[at..].find_where(other => covers(spellings, other, thread)) else return false
  }

  true
}

// A thread that has reached an open gap can still do whatever an earlier one can.
fn covers(spellings: [Spelling], outer: Thread, inner: Thread) -> Bool {
  claim if result {
    every name: List<Char> {
      if inner.accepts(spellings, name) { outer.accepts(spellings, name) }
    }
  }

  proof if outer.spelling < spellings.size {
    open_gap_covers_earlier(spellings[outer.spelling], inner.position, outer.position.at)
  }

  outer == inner
    or (outer.spelling == inner.spelling
      and inner.position.at < outer.position.at
      and inner.position.starts_segment == outer.position.starts_segment
      and spellings[outer.spelling].has_open_gap(outer.position.at))
}
