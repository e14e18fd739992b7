import ./path_model
import ./search { Query }
import ./syntax

fn spelling_of(text: Str) -> Spelling { syntax.parse_path(text).spellings()[0] }

// The claim only says that it never wrongly rules a pair out.
test "spellings without sets may meet just if a search finds a path for both" {
  set_time_limit(120s)
  spellings = path_model.all_texts(["a", "b", "*", "/", "**/"], 4)
    .filter(text => path_model.is_accepted(text))
    .map(text => spelling_of(text))
  for at, first in spellings {
    for second in spellings[..=at] {
      var budget = Budget.new(100_000)
      path = Query { first, second, excluded: [] }.find_name(edit budget)
      expect may_meet(first, second, edit budget) == (path is not none)
    }
  }
}

test "a walk that runs out of budget gives no answer" {
  var budget = Budget.new(10)
  expect may_meet(
    spelling_of("**/dist/*"),
    spelling_of("**/out/*"),
    edit budget,
  ) fails OverBudget {}
}
