// The characters that one place in a pattern allows.

// Both ends are included.
pub data CharRange { low: Char, high: Char }

pub type CharSet = literal(Char) | among(List<CharRange>) | outside(List<CharRange>)

pub fn CharSet.has(self, char: Char) -> Bool {
  match self {
    :literal(only) => char == only
    :among(ranges) => ranges.any(range => range.low <= char <= range.high)
    :outside(ranges) => not ranges.any(range => range.low <= char <= range.high)
  }
}
