import ./syntax

fn after(spellings: [Spelling], name: Str) -> List<Thread> {
  var threads = start(spellings)
  for char in name.chars { threads = advance(spellings, threads, char) }
  threads
}

test "threads finish when one of their spellings matches" {
  spellings = ["*.c", "a?"].map(text => syntax.parse(text).spellings()[0])
  expect has_finished(spellings, after(spellings, each("a.c.c", "ab", ".c")))
  expect not has_finished(spellings, after(spellings, each("", "a.cc", "abc")))
}

test "reaching a star drops the spelling's earlier threads" {
  spellings = [syntax.parse("*aa*b").spellings()[0]]
  expect after(spellings, "a").map(thread => thread.position.at) == [1, 0]
  expect after(spellings, "aaaa").map(thread => thread.position.at) == [2]
}

test "fewer or earlier threads are within more or later ones" {
  spellings = ["*a??", "x*b*c"].map(text => syntax.parse(text).spellings()[0])
  expect is_within(spellings, after(spellings, "xay"), after(spellings, "xbaa"))
  expect not is_within(spellings, after(spellings, "xaa"), after(spellings, "xay"))
  expect not is_within(spellings, after(spellings, "xb"), after(spellings, "xy"))
}
