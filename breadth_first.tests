import ./spelling { Gap }
import ./spelling_helpers { spelling_of }
import ./syntax { Names }

fn find(first: Str, second: Str, excluded: [Str], units: Size = 100_000) -> Text? {
  spellings = excluded.map(text => spelling_of<Names>(text))
  (a, b) = (spelling_of<Names>(first), spelling_of<Names>(second))
  var budget = Budget.new(units)
  query = Query { first: a, second: b, excluded: spellings }
  Text.from_chars(try query.search_breadth_first(edit budget))
}

test "the name that's found is short and readable" {
  expect find("test_*", "*.txt", []) == "test_.txt"
  expect find("ab*", "*bc", []) == "abc"
  expect find("??", "[0-9]*", []) == "0a"
  expect find("*", "*", []) == ""
}

test "the name avoids every excluded spelling" {
  expect find("ab*", "*bc", ["abc"]) == "abbc"
  expect find("?", "*", ["[a-m]", "[n-y]"]) == "z"
  expect find("?", "*", ["[!😀]"]) == "😀"
}

test "several spellings can exclude together what none does alone" {
  expect find("a?*", "*", ["a[!b]*", "ab", "ab?*"]) is none
  expect find("a?*", "*", ["a[!b]*", "ab?*"]) == "ab"
}

test "many wildcards after a star don't make the search exponential" {
  id = "????????-????-????-????-????????????"
  expect find("*-{id}.log", "*", ["*-{id}*"]) is none
}

test "a search that runs out of budget gives no answer" {
  expect find("test_*", "*.txt", [], each(0, 20)) fails OverBudget {}
}

fn only_a_gap(gap: Gap) -> Spelling { Spelling { steps: [], last_gap: gap, is_for_paths: true } }

test "a search of paths finds a path, and tries a slash that no spelling mentions" {
  (anything, one_segment) = (only_a_gap(:anything), only_a_gap(:in_segment))
  var budget = Budget.new(1000)
  query = Query { first: anything, second: anything, excluded: [one_segment] }
  expect Text.from_chars(try query.search_breadth_first(edit budget)) == "a/a"
}
