import narrowest { Names }
import ./helpers { costly_a, registry_of }

fn outline(patterns: [Str], budget: Size = narrowest.default_budget) -> List<Text> {
  places = registry_of<Names>(patterns, budget).hierarchy()
  places.map(place => "{place.pattern} in ({place.parents.join(" ")})")
}

test "each pattern comes after its nearest containers, and names only those" {
  expect outline(["test_*.txt", "*.txt", "test_*", "*", "notes.txt"]) == [
    "* in ()",
    "*.txt in (*)",
    "test_* in (*)",
    "notes.txt in (*.txt)",
    "test_*.txt in (*.txt test_*)",
  ]
}

test "two patterns that match the same names stand side by side" {
  expect outline(["a", "?*", "*?"]) == ["?* in ()", "*? in ()", "a in (?* *?)"]
}

test "a preference doesn't change the hierarchy" {
  var registry = registry_of<Names>(["a*", "*z"])
  before = registry.hierarchy()
  registry.prefer("a*", over: "*z")
  expect registry.hierarchy() == before
}

test "an undecided pair isn't linked" {
  expect outline(["test_*.txt", "*.txt"], budget: 10) == ["test_*.txt in ()", "*.txt in ()"]
}

test "a pattern comes after its parent, even if it couldn't be compared with a grandparent" {
  child = "{costly_a}b"
  expect narrowest.compare(child, "*?*?*", budget: 7500) == :undecided
  expect outline([child, "a?", "*a*", "*?*?*", "??"], budget: 7500)
    == ["*a* in ()", "*?*?* in ()", "?? in (*?*?*)", "a? in (*a* ??)", "{child} in (a?)"]
}

test "a pattern that matches nothing has no parent" {
  nothing = "[!\0-\u{10ffff}]"
  expect outline([nothing, "*"]) == ["{nothing} in ()", "* in ()"]
}
