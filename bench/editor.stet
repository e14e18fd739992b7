// Most of an editor's patterns are extensions or exact names, and a few cut across those.
pub fn editor_pattern(n: Int) -> Text {
  match n % 100 {
    0 => "kind{n}_*"
    1..=9 => "kind{n - n % 100}_*.ext{n + 9}"
    10..=69 => "*.ext{n}"
    else => "file{n}.ext{n - 30}"
  }
}
