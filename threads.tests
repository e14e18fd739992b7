import ./syntax

fn after(patterns: [Pattern], name: Str) -> List<Thread> {
  var threads = start(patterns)
  for char in name.chars { threads = advance(patterns, threads, char) }
  threads
}

test "threads finish when one of their patterns matches" {
  patterns = ["*.c", "a?"].map(text => syntax.parse(text))
  expect has_finished(patterns, after(patterns, each("a.c.c", "ab", ".c")))
  expect not has_finished(patterns, after(patterns, each("", "a.cc", "abc")))
}

test "reaching a star drops the pattern's earlier threads" {
  patterns = [syntax.parse("*aa*b")]
  expect after(patterns, "a").map(thread => thread.position.at) == [1, 0]
  expect after(patterns, "aaaa").map(thread => thread.position.at) == [2]
}

test "fewer or earlier threads are within more or later ones" {
  patterns = ["*a??", "x*b*c"].map(text => syntax.parse(text))
  expect is_within(patterns, after(patterns, "xay"), after(patterns, "xbaa"))
  expect not is_within(patterns, after(patterns, "xaa"), after(patterns, "xay"))
  expect not is_within(patterns, after(patterns, "xb"), after(patterns, "xy"))
}
