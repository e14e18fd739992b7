// A pattern matches whatever any of its spellings does. Only braces give it more than one.
import ./spelling { Spelling, is_path }

// A lone spelling is held in place, since a lookup would be much slower if it had to follow a
// pointer for each pattern.
pub type Pattern = single([Spelling; 1]) | several(List<Spelling>)

pub fn Pattern.spellings(self) -> [Spelling] {
  match self {
    :single(spellings) => spellings
    :several(spellings) => spellings
  }
}

pub spec fn Pattern.accepts(self, name: [Char]) -> Bool {
  any spelling in @spellings() { spelling.accepts(name) }
}

pub spec fn Pattern.accepts_only_paths(self) -> Bool {
  every name: List<Char> {
    if @accepts(name) { is_path(name) }
  }
}

pub fn Pattern.matches(self, name: [Char]) -> Bool {
  claim result == @accepts(name)

  match self {
    :single([spelling]) => spelling.matches(name)
    :several(spellings) => spellings.any(spelling => spelling.matches(name))
  }
}

// An arbitrary order, in which one of any two different patterns comes first.
pub fn Pattern.sorts_before(self, other: Pattern) -> Bool {
  for at in 0..min(@spellings().size, other.spellings().size) {
    (mine, theirs) = (@spellings()[at], other.spellings()[at])
    if mine != theirs { return mine.sorts_before(theirs) }
  }

  @spellings().size < other.spellings().size
}
