import ./spelling_helpers { spelling_of }
import ./syntax { Names }

fn after(spellings: [Spelling], name: Str) -> List<Thread> {
  var threads = start(spellings)
  for char in name.chars { threads = advance(spellings, threads, char) }
  threads
}

test "threads finish when one of their spellings matches" {
  spellings = ["*.c", "a?"].map(text => spelling_of<Names>(text))
  expect has_finished(spellings, after(spellings, each("a.c.c", "ab", ".c")))
  expect not has_finished(spellings, after(spellings, each("", "a.cc", "abc")))
}

test "reaching a star drops the spelling's earlier threads" {
  spellings = [spelling_of<Names>("*aa*b")]
  expect after(spellings, "a").map(thread => thread.position.at) == [1, 0]
  expect after(spellings, "aaaa").map(thread => thread.position.at) == [2]
}

test "fewer or earlier threads are within more or later ones" {
  spellings = ["*a??", "x*b*c"].map(text => spelling_of<Names>(text))
  expect is_within(spellings, after(spellings, "xay"), after(spellings, "xbaa"))
  expect not is_within(spellings, after(spellings, "xaa"), after(spellings, "xay"))
  expect not is_within(spellings, after(spellings, "xb"), after(spellings, "xy"))
}
