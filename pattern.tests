fn letter(char: Char, follows_star: Bool = false) -> Step {
  Step { follows_star, chars: :literal(char) }
}

test "a star gives back what the rest of the pattern needs" {
  // This is *aab.
  pattern = Pattern { steps: [letter('a', true), letter('a'), letter('b')], ends_with_star: false }
  expect pattern.matches(each("aab", "aaab", "aabaab", "xaxaab").char_list())
  expect not pattern.matches(each("", "ab", "aaba").char_list())
}

test "a pattern with no steps matches the empty name, or with a star every name" (name: Text) {
  expect Pattern { steps: [], ends_with_star: true }.matches(name.char_list())
  expect Pattern { steps: [], ends_with_star: false }.matches(name.char_list()) == name.is_empty()
}
