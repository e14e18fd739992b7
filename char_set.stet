// The characters that one place in a pattern allows.

// Both ends are included.
pub data CharRange { low: Char, high: Char }

CharRange is Ordered

pub type CharSet = literal(Char) | among(List<CharRange>) | outside(List<CharRange>)

pub fn CharSet.has(self, char: Char) -> Bool {
  match self {
    :literal(only) => char == only
    :among(ranges) => ranges.any(range => range.low <= char <= range.high)
    :outside(ranges) => not ranges.any(range => range.low <= char <= range.high)
  }
}

// If this is true, no character is in both sets. It only looks if one of them is a literal.
pub fn CharSet.plainly_avoids(self, other: CharSet) -> Bool {
  claim if result {
    every char: Char { not (@has(char) and other.has(char)) }
  }

  (self is :literal(mine) and not other.has(mine))
    or (other is :literal(theirs) and not @has(theirs))
}

// How many tests `has` may make.
pub fn CharSet.weight(self) -> Size {
  match self {
    :literal(_) => 1
    :among(ranges) | :outside(ranges) => max(ranges.size, 1)
  }
}

// Different sets have different keys.
pub fn CharSet.sort_key(self) -> (Int, List<CharRange>) {
  match self {
    :literal(only) => (0, [CharRange { low: only, high: only }])
    :among(ranges) => (1, ranges)
    :outside(ranges) => (2, ranges)
  }
}

// Whether none of the sets can tell two characters apart.
pub spec fn are_alike(sets: [read CharSet], a: Char, b: Char) -> Bool {
  every set in sets { set.has(a) == set.has(b) }
}

// Returns a few characters that stand for all of Unicode, with the most readable first.
pub fn sample_chars(sets: [read CharSet]) -> List<Char> {
  claim every char: Char {
    any sample in result { are_alike(sets, sample, char) }
  }

  if sample_literals(sets) is some(few) { return few }

  // Only the first is needed. The others let a wide range be shown by a readable character.
  var samples = List<Char>()
  samples.reserve(6 + 2 * sets.size)
  samples.extend(['\0', '!', '0', 'A', 'a', 'À'])
  for set in sets { add_edges(edit samples, set) }

  proof edges_stand_for_all(sets, samples)
  samples.sort_by(char => (oddness(char), char))
  samples.dedup()
  samples
}

// Most sets are a literal or a ?, and then one letter stands for all that isn't among the literals.
fn sample_literals(sets: [read CharSet]) -> List<Char>? {
  claim if result is some(samples) {
    every char: Char {
      any sample in samples { are_alike(sets, sample, char) }
    }
  }

  var samples = List<Char>()
  samples.reserve(sets.size + 1)
  for done, set in sets {
    invariant every i in 0..done { is_plain_among(sets[i], samples) }

    match set {
      :literal(only) => _ = samples.push_unique(only)
      :among(ranges) | :outside(ranges) => if not ranges.is_empty() { return none }
    }
  }

  other = try letters.first_where(letter => not samples.has(letter))
  prove every char: Char { samples.has(char) or are_alike(sets, other, char) }
  samples.push(other)
  samples.sort_by(char => (oddness(char), char))
  samples
}

const letters: List<Char> = "abcdefghijklmnopqrstuvwxyz".char_list()

// Whether the set is one of these literals, or else treats every character the same.
spec fn is_plain_among(set: CharSet, literals: [Char]) -> Bool {
  match set {
    :literal(only) => literals.has(only)
    :among(ranges) | :outside(ranges) => ranges.is_empty()
  }
}

table oddness(char: Char) -> Int {
  'a'..='z'              => 0
  '0'..='9' or 'A'..='Z' => 1
  '!'..='~'              => 2
  else                   => if char.is_unsafe_to_print() { 4 } else { 3 }
}

// Adds the characters at which the set's answer may differ from that for the character before.
fn add_edges(edit edges: List<Char>, set: CharSet) {
  claim has_edges(edges, set) and every edge in old edges { edges.has(edge) }

  match set {
    :literal(only) => add_range_edges(edit edges, only, only)
    :among(ranges) | :outside(ranges) => for range in ranges {
      add_range_edges(edit edges, range.low, range.high)
    }
  }
}

fn add_range_edges(edit edges: List<Char>, low: Char, high: Char) {
  claim has_range_edges(edges, low, high) and every edge in old edges { edges.has(edge) }

  edges.push(low)
  if char_after(high) is some(next) { edges.push(next) }
}

// Steps over the surrogates, which aren't characters.
fn char_after(char: Char) -> Char? {
  if char == '\u{d7ff}' { '\u{e000}' } else { Char.of(u32(char) + 1) }
}

spec fn has_range_edges(edges: [Char], low: Char, high: Char) -> Bool {
  edges.has(low) and if char_after(high) is some(next) { edges.has(next) } else { true }
}

spec fn has_edges(edges: [Char], set: CharSet) -> Bool {
  match set {
    :literal(only) => has_range_edges(edges, only, only)
    :among(ranges) | :outside(ranges) => every range in ranges {
      has_range_edges(edges, range.low, range.high)
    }
  }
}

spec fn edge_below(edges: [Char], char: Char) -> Char {
  claim result <= char and (result == '\0' or edges.has(result))
  claim every edge in edges { edge <= result or edge > char }

  last = edges.last() else return '\0'
  best = edge_below(edges[..edges.size - 1], char)
  if best < last <= char { last } else { best }
}

// Each character is like the nearest edge that's at or below it.
proof fn edges_stand_for_all(sets: [read CharSet], edges: [Char]) {
  require edges.has('\0'), every set in sets { has_edges(edges, set) }
  claim every char: Char {
    any edge in edges { are_alike(sets, edge, char) }
  }

  prove every char: Char {
    any edge in edges { are_alike(sets, edge, char) }
  } by {
    prove are_alike(sets, edge_below(edges, char), char)
  }
}
