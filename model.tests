// A slow and obvious model of patterns, which shares no code with the package. It compares them by
// trying every short name.

pub table Piece | text: Str | chars: Str {
  star          | "*"       | ""
  a             | "a"       | "a"
  b             | "b"       | "b"
  one           | "?"       | "abc"
  a_or_b        | "[a-b]"   | "ab"
  not_a         | "[!a]"    | "bc"
}

pub type Pieces = List<Piece> where it.size <= 4

pub fn text_of(pieces: [Piece]) -> Text { pieces.map(piece => piece.text).join("") }

pub fn matches(pieces: [Piece], name: [u8]) -> Bool {
  piece = pieces.first() else return name.is_empty()
  if piece is :star {
    matches(pieces[1..], name) or (not name.is_empty() and matches(pieces, name[1..]))
  } else {
    not name.is_empty() and piece.chars.bytes.has(name[0]) and matches(pieces[1..], name[1..])
  }
}

// Every text that's made of at most this many of the pieces.
pub fn all_texts(pieces: [Str], max_size: Size) -> List<Text> {
  if max_size == 0 { return [""] }
  [""] + all_texts(pieces, max_size - 1).flat_map(rest => pieces.map(piece => "{piece}{rest}"))
}

// The c stands for every character that no piece mentions.
pub fn all_names(max_size: Size) -> List<Text> { all_texts(["a", "b", "c"], max_size) }

pub fn all_patterns(max_size: Size) -> List<List<Piece>> {
  if max_size == 0 { return [[]] }
  [[]] + all_patterns(max_size - 1).flat_map(rest => Piece.all.map(piece => rest + [piece]))
}

// Which of the names a pattern matches.
pub fn coverage(pieces: [Piece], names: [Text]) -> List<Bool> {
  names.map(name => matches(pieces, name))
}

pub fn is_within(inner: [Bool], outer: [Bool]) -> Bool {
  every i in 0..inner.size { outer[i] or not inner[i] }
}

pub fn share_a_name(a: [Bool], b: [Bool]) -> Bool {
  any i in 0..a.size { a[i] and b[i] }
}
