fn between(low: Char, high: Char) -> List<CharRange> { [CharRange { low, high }] }

test "the first sample that a set has is a readable one" {
  set = CharSet.outside(between('a', 'w'))
  expect sample_chars([set]).first_where(char => set.has(char)) == 'x'

  not_ascii = CharSet.outside(between('\0', '~'))
  expect sample_chars([not_ascii]).first_where(char => not_ascii.has(char)) == 'À'
}

test "samples reach past the surrogates, and up to the last character" {
  set = CharSet.outside(between('\0', each('\u{d7ff}', '\u{10fffe}')))
  expect sample_chars([set]).count(char => set.has(char)) == 1

  everything = CharSet.among(between('\0', '\u{10ffff}'))
  expect sample_chars([everything]).all(char => everything.has(char))
}

test "some sample is in just the sets that a character is in" (a: CharSet, b: CharSet, char: Char) {
  samples = sample_chars([a, b])
  expect samples.any(sample => a.has(sample) == a.has(char) and b.has(sample) == b.has(char))
}

test "literals need one other sample, which is a letter if any is left" {
  (dot, a, anything) = (CharSet.literal('.'), CharSet.literal('a'), CharSet.outside([]))
  expect sample_chars([dot, a, anything, dot]) == ['a', 'b', '.']

  alphabet = letters.map(letter => CharSet.literal(letter))
  expect sample_chars(alphabet.map(set => set)).any(char => not letters.has(char))
}
