import narrowest { BadPreference, Names, Paths, Registry, UnknownPattern }
import ./helpers { answer, costly_a, registry_of }

fn registry_of_five() -> Registry<Int> {
  registry_of<Names>(["*", "*.h", "test_*", "*.c", "Makefile"])
}

test "a pattern is preferred over all that overlap it, whether that was a conflict or settled" {
  var registry =
    registry_of<Paths>(["**/*.js", "**/*.json", "**/package.json", "**/node_modules/**"])
  expect registry.audit().conflicts.size == 3
  expect registry.prefer_over_all("**/node_modules/**")
    == ["**/*.js", "**/*.json", "**/package.json"]
  expect answer(registry, "node_modules/x/index.js") == "found **/node_modules/**"
  expect answer(registry, "node_modules/x/package.json") == "found **/node_modules/**"
  expect answer(registry, "src/a.js") == "found **/*.js"
  expect answer(registry, "package.json") == "found **/package.json"
  expect registry.audit().is_clean() and registry.audit().settled.size == 3
}

test "preferring over all includes an overlap that a narrower pattern has settled" {
  var registry = registry_of<Names>(["a?", "?b", "ab"])
  expect registry.audit().is_clean()
  expect registry.prefer_over_all("a?") == ["?b"]
  expect registry.prefer("?b", over: "a?") fails BadPreference { reason: :circular, .. }
}

test "preferring over all includes a pattern that matches just the same paths" {
  var registry = registry_of<Paths>([`*.{c,h}`, "*.[ch]"])
  expect registry.prefer_over_all("*.[ch]") == [`*.{c,h}`]
  expect answer(registry, "a.c") == "found *.[ch]"
  expect registry.audit().is_clean()
}

test "preferring over all states ordinary preferences, and none over wider or disjoint patterns" {
  var registry = registry_of_five()
  expect registry.prefer_over_all("test_*") == ["*.h", "*.c"]
  expect answer(registry, "test_a.c") == "found test_*"
  expect answer(registry, "a.c") == "found *.c"
  expect registry.prefer_over_all("test_*") == []
  expect registry.prefer("Makefile", over: "test_*") succeeds
  expect registry.prefer("*.c", over: "test_*") fails BadPreference { reason: :circular, .. }
}

test "preferring a name pattern over all returns its losers in order, and leaves a clean audit" {
  var registry = registry_of<Names>(["*.h", "test_*", "*.c"])
  expect registry.prefer_over_all("test_*") == ["*.h", "*.c"]
  expect answer(registry, "test_a.c") == "found test_*"
  expect answer(registry, "a.c") == "found *.c"
  expect registry.audit().is_clean()
}

test "preferring over all has to be repeated for a pattern that's added afterwards" {
  var registry = registry_of_five()
  _ = registry.prefer_over_all("test_*")
  registry.add("*.py", 5)
  expect answer(registry, "test_a.py") == "tied test_* *.py"
  expect registry.prefer_over_all("test_*") == ["*.py"]
  expect answer(registry, "test_a.py") == "found test_*"
}

test "preferring over all doesn't list a pattern that has lost to the winner already" {
  var registry = registry_of_five()
  registry.prefer("test_*", over: "*.h")
  expect registry.prefer_over_all("test_*") == ["*.c"]
}

test "preferring over all leaves the ties among the other patterns" {
  var registry = registry_of<Names>(["a*", "*b*", "*c"])
  expect registry.prefer_over_all("a*") == ["*b*", "*c"]
  expect answer(registry, "abc") == "found a*"
  expect answer(registry, "bc") == "tied *b* *c"
  expect registry.audit().conflicts.map(pair => "{pair.first} {pair.second}") == ["*b* *c"]
}

test "preferring over all lists nothing for a lone pattern, and refuses an unknown one" {
  var registry = registry_of<Names>(["*.c"])
  expect registry.prefer_over_all("*.c") == []
  expect registry.prefer_over_all("*.[c]") fails UnknownPattern { pattern: "*.[c]" }
}

test "a pattern that's preferred over all loses to a narrower one" {
  var registry = registry_of<Names>(["test_*", "test_db*", "*.c"])
  expect registry.prefer_over_all("test_*") == ["*.c"]
  expect answer(registry, "test_db.c") == "found test_db*"
  expect answer(registry, "test_a.c") == "found test_*"
}

test "a pattern that's preferred over all loses to an earlier winner, and to what's inside that" {
  var registry = registry_of<Paths>(["**/*.js", "**/dist/**", "**/vendor/bin/*", "**/vendor/**"])
  expect registry.prefer_over_all("**/vendor/**") == ["**/*.js", "**/dist/**"]
  expect registry.prefer_over_all("**/dist/**") == ["**/*.js"]
  expect answer(registry, "dist/vendor/a.js") == "found **/vendor/**"
  expect answer(registry, "dist/vendor/bin/a.js") == "found **/vendor/bin/*"
  expect answer(registry, "dist/a.js") == "found **/dist/**"
  expect registry.audit().is_clean()
}

test "preferring over all fails if it would close a longer circle, and states no preference" {
  var registry = registry_of<Names>(["*x*", "*a*", "*b*", "*c*", "*y*"])
  registry.prefer("*a*", over: "*b*")
  registry.prefer("*b*", over: "*c*")
  before = registry.audit()
  expect registry.prefer_over_all("*c*") fails BadPreference {
    winner: "*c*",
    loser: "*a*",
    reason: :circular,
  }

  expect registry.audit() == before

  // The opposite preference settles that pair, and then the call goes through.
  registry.prefer("*a*", over: "*c*")
  expect registry.prefer_over_all("*c*") == ["*x*", "*y*"]
}

test "preferring over all fails if the winner is in an undecided pair, and changes nothing" {
  costly = "{costly_a}b*"
  var registry = registry_of<Names>(["*y", "a*", costly, "*z"], budget: 1000)
  before = registry.audit()
  expect registry.prefer_over_all("a*") fails BadPreference { winner: "a*", loser, reason }
    and (loser, reason) == (costly, :undecided)
  expect registry.audit() == before
  expect answer(registry, "ay") == "tied *y a*"
}

test "preferring over all fails if it might close a circle through other patterns' undecided pair" {
  var registry = registry_of<Names>(["{costly_a}b*", "c*", "*z"], budget: 1000)
  registry.prefer("{costly_a}b*", over: "c*")
  expect registry.prefer_over_all("c*") fails BadPreference {
    winner: "c*",
    loser: "*z",
    reason: :undecided,
  }
}

test "preferring over all blames the earliest loser that closes a circle, before any that might" {
  var registry = registry_of<Names>(["{costly_a}*", "*a*", "*b*", "*c*", "*d*"], budget: 1000)
  registry.prefer("*b*", over: "*c*")
  registry.prefer("*a*", over: "*c*")
  registry.prefer("*c*", over: "*d*")
  expect registry.prefer("*d*", over: "{costly_a}*") fails BadPreference { reason: :undecided, .. }
  expect registry.prefer_over_all("*d*") fails BadPreference { loser: "*a*", reason: :circular, .. }
}

// This exceeds its time limit if a call takes half a second, as it does if each loser gets a search
// for a circle of its own.
test "preferring over all is quick among 500 path patterns that all overlap and have preferences" {
  set_time_limit(120s)
  var registry = registry_of<Paths>([])
  for n in 0..500 {
    pattern = "**/{n}/**"
    registry.add(pattern, n)
    expect registry.prefer_over_all(pattern).size == n
  }

  expect answer(registry, "7/499/30/a") == "found **/499/**"
  expect registry.audit().is_clean()

  // This call can be repeated, since it's refused, though only at the last pattern that it checks.
  for pattern in ["**/a/**", "**/b/**", "**/c/**"] { registry.add(pattern, 0) }
  registry.prefer("**/a/**", over: "**/b/**")
  registry.prefer("**/b/**", over: "**/c/**")
  for _ in 0..300 {
    expect registry.prefer_over_all("**/c/**") fails BadPreference { loser: "**/a/**", .. }
  }
}
