// A pattern matches whatever any of its spellings does. Only braces give it more than one.
import ./spelling { Spelling }

pub data Pattern { spellings: List<Spelling> }

pub spec fn Pattern.accepts(self, name: [Char]) -> Bool {
  any spelling in @spellings { spelling.accepts(name) }
}

pub fn Pattern.matches(self, name: [Char]) -> Bool {
  claim result == @accepts(name)

  @spellings.any(spelling => spelling.matches(name))
}

// An arbitrary order, in which one of any two different patterns comes first.
pub fn Pattern.sorts_before(self, other: Pattern) -> Bool {
  for at in 0..min(@spellings.size, other.spellings.size) {
    (mine, theirs) = (@spellings[at], other.spellings[at])
    if mine != theirs { return mine.sorts_before(theirs) }
  }

  @spellings.size < other.spellings.size
}
