fn letter(char: Char, gap: Gap = :nothing) -> Step { Step { gap, chars: :literal(char) } }

test "a star gives back what the rest of the spelling needs" {
  // This is *aab.
  spelling = Spelling {
    steps: [letter('a', :anything), letter('a'), letter('b')],
    last_gap: :nothing,
  }

  expect spelling.matches(each("aab", "aaab", "aabaab", "xaxaab").char_list())
  expect not spelling.matches(each("", "ab", "aaba").char_list())
}

test "a spelling with no steps matches the empty name, or with a star every name" (name: Text) {
  expect Spelling { steps: [], last_gap: :anything }.matches(name.char_list())
  expect Spelling { steps: [], last_gap: :nothing }.matches(name.char_list()) == name.is_empty()
}

fn path_spelling(steps: List<Step>, last_gap: Gap = :nothing) -> Spelling {
  Spelling { steps, last_gap, is_for_paths: true }
}

test "a path's spelling only matches paths" {
  everything = path_spelling([], :anything)
  expect everything.matches(each("a", "a/b/c", "./..").char_list())
  expect not everything.matches(each("", "/", "/a", "a/", "a//b").char_list())
}

test "a gap in a path stays in its segment, takes whole folders or takes anything" {
  names = ["x", "ax", "a/x", "a/b/x", "a/bx"]
  (gap, expected) = each(
    (Gap.in_segment, "x ax"),
    (Gap.folders, "x a/x a/b/x"),
    (Gap.anything, "x ax a/x a/b/x a/bx"),
  )
  spelling = path_spelling([letter('x', gap)])
  expect names.filter(name => spelling.matches(name.char_list())).join(" ") == expected
}

test "only a literal matches a path's slash" {
  any_char = Step { gap: :nothing, chars: :outside([]) }
  expect path_spelling([letter('a'), letter('/'), letter('b')]).matches("a/b".char_list())
  expect not path_spelling([letter('a'), any_char, letter('b')]).matches("a/b".char_list())
}
