import ./helpers { registry_of }

fn outline(patterns: [Str]) -> List<Text> {
  registry_of(patterns).hierarchy().map(place => "{place.pattern} in ({place.parents.join(" ")})")
}

test "each pattern comes after its nearest containers, and names only those" {
  expect outline(["test_*.txt", "*.txt", "test_*", "*", "notes.txt"]) == [
    "* in ()",
    "*.txt in (*)",
    "test_* in (*)",
    "notes.txt in (*.txt)",
    "test_*.txt in (*.txt test_*)",
  ]
}

test "two spellings of one pattern stand side by side" {
  expect outline(["a", "?*", "*?"]) == ["?* in ()", "*? in ()", "a in (?* *?)"]
}

test "a preference doesn't change the hierarchy" {
  var registry = registry_of(["a*", "*z"])
  before = registry.hierarchy()
  registry.prefer("a*", over: "*z")
  expect registry.hierarchy() == before
}
