fn letter(char: Char, gap: Gap = :nothing) -> Step { Step { gap, chars: :literal(char) } }

test "a star gives back what the rest of the pattern needs" {
  // This is *aab.
  pattern = Pattern {
    steps: [letter('a', :anything), letter('a'), letter('b')],
    last_gap: :nothing,
  }

  expect pattern.matches(each("aab", "aaab", "aabaab", "xaxaab").char_list())
  expect not pattern.matches(each("", "ab", "aaba").char_list())
}

test "a pattern with no steps matches the empty name, or with a star every name" (name: Text) {
  expect Pattern { steps: [], last_gap: :anything }.matches(name.char_list())
  expect Pattern { steps: [], last_gap: :nothing }.matches(name.char_list()) == name.is_empty()
}

fn path_pattern(steps: List<Step>, last_gap: Gap = :nothing) -> Pattern {
  Pattern { steps, last_gap, is_path: true }
}

test "a path's pattern only matches paths" {
  everything = path_pattern([], :anything)
  expect everything.matches(each("a", "a/b/c", "./..").char_list())
  expect not everything.matches(each("", "/", "/a", "a/", "a//b").char_list())
}

test "a gap in a path stays in its segment, takes whole folders or takes anything" {
  names = ["x", "ax", "a/x", "a/b/x", "a/bx"]
  (gap, expected) = each(
    (Gap.in_segment, "x ax"),
    (Gap.folders, "x a/x a/b/x"),
    (Gap.anything, "x ax a/x a/b/x a/bx"),
  )
  pattern = path_pattern([letter('x', gap)])
  expect names.filter(name => pattern.matches(name.char_list())).join(" ") == expected
}

test "only a literal matches a path's slash" {
  any_char = Step { gap: :nothing, chars: :outside([]) }
  expect path_pattern([letter('a'), letter('/'), letter('b')]).matches("a/b".char_list())
  expect not path_pattern([letter('a'), any_char, letter('b')]).matches("a/b".char_list())
}
