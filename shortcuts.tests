import ./breadth_first { Query }
import ./model { all_texts }
import ./path_model
import ./spelling_helpers { spelling_of }
import ./syntax { Paths }

fn texts_join(whole: Str, head: Str, tail: Str) -> Bool {
  joins(spelling_of<Paths>(whole), spelling_of<Paths>(head), spelling_of<Paths>(tail))
}

test "a spelling joins one's folders to the file names that another ends with" {
  expect texts_join("src/**/*.c", "src/**", each("**/*.c", "**/*.test.c", "*/lib/main.c"))
  expect texts_join("**/src/**/Makefile", "**/src/**/*", "**/lib/**/Makefile")
}

test "a spelling doesn't join two others if it could miss a path that they share" {
  expect not texts_join("src/*.c", "src/**", "**/*.c")
  expect not texts_join("src/**/Makefile", "src/**", "**/*Makefile")
  expect not texts_join("src/**/src/*.c", "src/**", "**/src/*.c")
  expect not texts_join("src/**/*.c", each("**/src/**", "src*/**"), "**/*.c")
}

// The claim only says that it never wrongly rules a pair out.
test "spellings without sets may meet just if a search finds a path for both" {
  set_time_limit(120s)
  spellings = all_texts(["a", "b", "*", "/", "**/"], 4)
    .filter(text => path_model.is_accepted(text))
    .map(text => spelling_of<Paths>(text))
  for at, first in spellings {
    for second in spellings[..=at] {
      var budget = Budget.new(100_000)
      path = Query { first, second, excluded: [] }.search_breadth_first(edit budget)
      expect may_meet(first, second, edit budget) == (path is not none)
    }
  }
}

test "asking whether two spellings may meet gives no answer if the budget runs out" {
  var budget = Budget.new(10)
  expect may_meet(
    spelling_of<Paths>("**/dist/*"),
    spelling_of<Paths>("**/out/*"),
    edit budget,
  ) fails OverBudget {}
}
