import glob
import ./model { all_texts }
import ./spelling_helpers { spelling_of }

fn matches(pattern: Str, name: Str) -> Bool { parse(pattern).matches(name.char_list()) }

test "wildcards match whole names, and know nothing of paths" {
  expect matches("test_*.txt", each("test_.txt", "test_a.txt", "test_a/b.txt.txt"))
  expect not matches("test_*.txt", each("test_txt", "test_a.txt~", "Test_a.txt"))
  expect matches("*", each("", ".hidden", "a\nb"))
  expect matches("", "") and not matches("", "a")
  expect parse("a***b") == parse("a*b")
}

test "a question mark or a set matches one character, and not one byte" {
  expect matches("?", each("a", "é", "😀")) and not matches("??", "é")
  expect matches("[α-ω]", "λ") and not matches("[!α-ω]", "λ")
}

test "a set's own punctuation can be a member" {
  expect matches("[]a]", "]") and matches("[!]]", "a") and not matches("[^]]", "]")
  expect matches(each("[-a]", "[a-]", `[a\-z]`), "-") and not matches(`[a\-z]`, "b")
  expect matches("[*?[]", each("*", "?", "[")) and not matches("[*?[]", "a")
  expect matches("[[:]", ":") and matches(`[\[:a:]`, "a")
}

test "a backslash makes a character literal, and braces always are" {
  expect matches(`\*\?\[\\`, `*?[\`) and not matches(`\*`, "a")
  expect matches(`{a,b}`, `{a,b}`) and not matches(`{a,b}`, "a")
}

test "a mistake is refused, with its position" {
  expect parse(each("é[", "é[a", "é[]", "é[!]", "é[a-")) fails BadPattern {
    position: 1,
    mistake: :unclosed_set,
    ..,
  }

  expect parse("[az-a]") fails BadPattern { position: 2, mistake: :backward_range, .. }
  expect parse(each("[[:digit:]]", "[[.a.]]", "[[=a=]]")) fails BadPattern {
    position: 1,
    mistake: :named_class,
    ..,
  }

  expect parse(each(`a\`, `[\`)) fails BadPattern { position: 1, mistake: :trailing_backslash, .. }
}

test "a class is refused even if its name is a ] or is missing" {
  expect parse(each("[[.].]]", "[[=]=]]", "[[::]]")) fails BadPattern { mistake: :named_class, .. }
}

test "a mistake's message counts from 1" {
  _ = parse("*.[ch") catch e {
    expect "{e}" == "in the pattern *.[ch at character 3, this [ has no ] to close it"
    return
  }

  expect false
}

test "no text makes the parser panic" (text: Text) {
  _ = parse(text) catch _ { return }
}

test "a long set of classes' opening halves is read in time" {
  expect spelling_of<Names>("[{"[:".repeat(1_000_000)}a]").steps.size == 1
}

// No budget covers the parser. If it took quadratic time, this would exceed the test's limits.
test "a long run of any two special characters is read in time, in a set or out of one" {
  special = `* [ ] - : . \`.words().list()
  run = "{special[each(0..7)]}{special[each(0..7)]}".repeat(250_000)
  parsed = spelling_of<Names>("{each("", "[")}{run}a]") catch _ { return }
  expect not parsed.steps.is_empty()
}

// Returns how many of the texts were accepted.
fn expect_as_in_fnmatch(texts: [Text], names: [Text]) -> Int {
  var accepted = 0
  for text in texts {
    pattern = parse(text) catch _ { continue }
    accepted += 1
    for name in names {
      expected = glob.fnmatch(text, name, glob.Options {})
      expect (text, name, pattern.matches(name.char_list())) == (text, name, expected)
    }
  }

  accepted
}

test "every short pattern that's accepted means what it does to fnmatch" {
  set_time_limit(120s)
  names = all_texts(`a c ] - !`.words().list(), 2) + all_texts(`b [ \ *`.words().list(), 1)
  expect expect_as_in_fnmatch(all_texts(`a c * ? [ ] ! - \`.words().list(), 5), names) > 30_000
}

test "a set with the halves of classes in it is refused, or means what it does to fnmatch" {
  set_time_limit(120s)
  sets = all_texts(`[: :] [. .] [= =] ] a - ^ \`.words().list(), 4).map(members => "[{members}]")
  expect expect_as_in_fnmatch(sets, all_texts(`a [ ] : . = ^`.words().list(), 2)) > 5_000
}
