import narrowest { Audit, BadPattern, Duplicate, Names, Registry }
import ./helpers { answer, costly_a, message_of, registry_of }

test "a lookup returns the narrowest match's value" {
  var handlers = Registry<Text>.new()
  handlers.add("*.txt", "editor")
  handlers.add("test_*.txt", "test runner")
  expect handlers.lookup("test_a.txt") is :found(winner) and winner.value == "test runner"
  expect handlers.lookup("notes.txt") is :found(winner) and winner.value == "editor"
  expect handlers.lookup("notes.md") is :unmatched
}

test "an empty registry matches nothing" {
  expect answer(registry_of<Names>([]), each("", "a")) == "unmatched"
}

test "a short pattern beats a long one that contains it, in any order" {
  var patterns: List<Str> = ["*", "[a-z0-9_]*.[a-z][a-z][a-z]", "x*.txt"]
  patterns.swap(0, each(0..3))
  patterns.swap(1, each(1..3))
  registry = registry_of<Names>(patterns)
  expect answer(registry, "x1.txt") == "found x*.txt"
  expect answer(registry, "y1.txt") == "found [a-z0-9_]*.[a-z][a-z][a-z]"
  expect answer(registry, "") == "found *"
}

test "the narrower pattern wins in both orders or in neither, even at the budget's edge" {
  (inner, outer, budget) = ("b*?_ba_.", "?*a*.*", 5 * each(200..250))
  expect (registry_of<Names>([inner, outer], budget).lookup("bx_ba_.") is :found(_))
    == (registry_of<Names>([outer, inner], budget).lookup("bx_ba_.") is :found(_))
}

test "a tie has all of the narrowest matches, and no wider one" {
  registry = registry_of<Names>(["*", "test_*", "*.txt", "*_old*", "*.md"])
  expect answer(registry, "test_old.txt") == "tied test_* *.txt *_old*"
  expect answer(registry, "test_new.txt") == "tied test_* *.txt"
}

test "two patterns that match the same names tie" {
  expect answer(registry_of<Names>(["?*", "*?"]), "a") == "tied ?* *?"
}

test "a pattern that's refused changes nothing" {
  var registry = registry_of<Names>(["*.c"])
  expect registry.add("*.c", 7) fails Duplicate { pattern: "*.c" }
  expect registry.add("*.[ch", 7) fails BadPattern { mistake: :unclosed_set, .. }
  registry.add("*.h", 8)
  expect registry.lookup("a.c") is :found(winner) and winner.value == 0
  expect registry.lookup("a.h") is :found(winner) and winner.value == 8
}

test "a lookup that depends on an undecided comparison says so" {
  registry = registry_of<Names>(["*.txt", "test_*.txt"], budget: 10)
  expect answer(registry, "test_a.txt") == "undecided *.txt test_*.txt"
  expect answer(registry, "notes.txt") == "found *.txt"
}

test "an undecided comparison doesn't matter if a narrower pattern beats both" {
  gap = "?".repeat(20)
  (hard, other) = ("a".repeat(20) + "[ab]".repeat(60), "*a{gap}b{gap}[ab]*")
  name = "a".repeat(30) + "b".repeat(50)
  expect answer(registry_of<Names>([hard, other]), name) == "undecided {hard} {other}"
  expect answer(registry_of<Names>([hard, other, name]), name) == "found {name}"
}

test "a pattern that's known to have lost is never offered, and doesn't hide the winner" {
  (child, parent, grandparent) = ("{costly_a}b", "a?", "*?*?*")
  expect narrowest.compare(child, grandparent, budget: 7500) == :undecided
  var registry = registry_of<Names>([grandparent, parent, child], budget: 7500)
  expect answer(registry, "ab") == "found {child}"

  registry.add("ab", 3)
  expect answer(registry, "ab") == "undecided {child} ab"
}

test "two patterns can be compared without a registry" {
  expect narrowest.compare("*.tar.gz", "*.gz") == :narrower
  expect narrowest.compare("*.tar.gz", "*.gz", budget: 0) == :undecided
  expect narrowest.compare("*", "[") fails BadPattern { pattern: "[", .. }
}

test "a duplicate's message names the pattern" {
  var registry = registry_of<Names>(["*.c", "*.h"])
  expect message_of(() => registry.add("*.c", 2)) == "the pattern *.c has already been added"
}

test "the empty pattern takes the empty name, and is ranked as any other is" {
  registry = registry_of<Names>(["", "*", "?*"])
  expect registry.lookup("") is :found(winner) and winner.pattern == ""
  expect answer(registry, "a") == "found ?*"
  expect registry.audit() == Audit {}
  expect registry.hierarchy().map(place => (place.pattern, place.parents))
    == [("*", []), ("", ["*"]), ("?*", ["*"])]
}
