import narrowest { Audit, Names, Overlap, Paths, UndecidedPair }
import ./helpers { answer, costly_a, registry_of }

test "nested and disjoint patterns need nothing" {
  expect registry_of<Names>(["*", "*.c", "*.h", "test_*.c"]).audit() == Audit {}
  expect registry_of<Names>([]).audit().is_clean()
}

test "patterns that cross conflict until one is preferred" {
  overlap = Overlap { first: "test_*", second: "*.txt", example: "test_.txt" }
  var registry = registry_of<Names>(["test_*", "*.txt"])
  expect registry.audit() == Audit { conflicts: [overlap] }
  expect not registry.audit().is_clean()

  (winner, loser) = each(("test_*", "*.txt"), ("*.txt", "test_*"))
  registry.prefer(winner, over: loser)
  expect registry.audit() == Audit { settled: [overlap] }
  expect registry.audit().is_clean()
}

test "two patterns that match the same names conflict" {
  expect registry_of<Names>(["*", "**"]).audit().conflicts
    == [Overlap { first: "*", second: "**", example: "" }]
}

test "a conflict's example avoids the names that narrower patterns take" {
  var registry = registry_of<Names>(["ab*", "*bc", "abc"])
  expect registry.audit().conflicts == [Overlap { first: "ab*", second: "*bc", example: "abbc" }]
  expect answer(registry, "abbc") == "tied ab* *bc"

  // Neither of the narrower patterns covers the overlap, but the two do together.
  registry.add("ab*bc", 3)
  expect registry.audit()
    == Audit { settled: [Overlap { first: "ab*", second: "*bc", example: "abc" }] }
}

test "a pair that couldn't be compared is reported" {
  report = registry_of<Names>(["test_*", "*.txt"], budget: 10).audit()
  expect report
    == Audit { undecided: [UndecidedPair { first: "test_*", second: "*.txt", example: none }] }
  expect not report.is_clean()
}

test "an overlap keeps its example if the search for a tie runs out of budget" {
  // Together these take every name in the overlap, and each is easy to compare alone.
  rivals = List.filled_by(30, n => "x{"?".repeat(n)}y") + ["x{"?".repeat(30)}*y"]
  report = registry_of<Names>(["x*", "*y"] + rivals.map(rival => rival[..]), budget: 5_000).audit()
  expect report == Audit { undecided: [UndecidedPair { first: "x*", second: "*y", example: "xy" }] }
}

test "a pair isn't a conflict if a pattern that may be narrower takes all of its names" {
  patterns: List<Str> = ["a*", "*z", "{costly_a}*z"]
  registry = registry_of<Names>(patterns, budget: 1000)
  expect registry.lookup("az") is :undecided(_)
  expect registry.audit().conflicts == []
  expect registry.audit().undecided.has(UndecidedPair { first: "a*", second: "*z", example: "az" })
  expect registry_of<Names>(patterns).audit()
    == Audit { settled: [Overlap { first: "a*", second: "*z", example: "az" }] }
}

test "a conflict's example avoids the names of a pattern that may be narrower" {
  // This is enough for one search past the costly set, but not for a whole comparison.
  registry = registry_of<Names>(["a*", "*z", "{costly_a}z"], budget: 8000)
  expect registry.lookup("az") is :undecided(_)
  expect registry.audit().conflicts == [Overlap { first: "a*", second: "*z", example: "aaz" }]
  expect answer(registry, "aaz") == "tied a* *z"
}

test "a pair that a narrower pattern settles stays settled beside an undecided one" {
  report = registry_of<Names>(["a*", "*z", "a*z", "{costly_a}*z"], budget: 1000).audit()
  expect report.settled == [Overlap { first: "a*", second: "*z", example: "az" }]
}

test "the default budget decides all that's asked of elaborate real patterns" {
  uuid = "????????-????-????-????-????????????"
  hex = uuid.replace("?", "[0-9a-f]")
  date = "[0-9][0-9][0-9][0-9]-[0-1][0-9]-[0-3][0-9]"
  patterns: List<Text> = [
    "*",
    "*.*",
    ".*",
    "*~",
    "#*#",
    "*.log",
    "*.log.[0-9]*",
    "*.tar.*",
    "*.[ch]",
    "*[Tt]est*",
    "*_*_*_*.*",
    "*{uuid}*",
    "*-{uuid}.log",
    "*{hex}*",
    "{hex}.*",
    "*{date}*",
    "*{date}T??:??:??*.log",
    "lib*.so.[0-9]*.[0-9]*",
    "[!.]*.???",
  ]
  report = registry_of<Names>(patterns.map(pattern => pattern[..])).audit()
  expect report.undecided == []
}

test "a pattern for hashes doesn't hide that another pattern settles a pair" {
  bundle = "*.{"?".repeat(16)}.js"
  registry = registry_of<Names>(["*.js", "*.*.*", "*.*.js", bundle])
  expect answer(registry, "app.0123456789abcdef.js") == "found {bundle}"
  expect answer(registry, "app.min.js") == "found *.*.js"

  hashed = "*.{"?".repeat(each(16, 32, 64))}.js"
  overlap = Overlap { first: "*.js", second: "*.*.*", example: "..js" }
  expect registry_of<Names>(["*.js", "*.*.*", "*.*.js", hashed]).audit()
    == Audit { settled: [overlap] }
  expect registry_of<Names>(["*.js", "*.*.*", hashed]).audit() == Audit { conflicts: [overlap] }
}

test "a thousand extensions don't hide a conflict between two wider patterns" {
  extensions = List.filled_by(1000, n => "*.ext{n}")
  registry =
    registry_of<Names>(extensions.map(pattern => pattern[..]) + ["*.*", "*test*", ".*", "test*"])
  report = registry.audit()
  expect (report.conflicts.size, report.settled, report.undecided) == (3003, [], [])
  conflict =
    try report.conflicts.first_where(pair => (pair.first, pair.second) == ("*.*", "*test*"))
  expect answer(registry, conflict.example) == "tied *.* *test*"
}

test "a pair is settled if it takes a hundred narrower patterns together" {
  rivals = List.filled_by(100, n => "file{n.zero_pad(2)}*.txt")
  var registry =
    registry_of<Names>(["file[0-9][0-9]*", "*.txt"] + rivals[..99].map(rival => rival[..]))
  expect registry.audit().conflicts.map(pair => pair.example) == ["file99.txt"]

  registry.add(rivals[99], 0)
  expect registry.audit().is_clean()
}

// Testing all of the rivals' spellings for each pair of the two's would exceed this budget.
test "a pair with many spellings is settled without paying for rivals that take no example" {
  (folders, kinds) = (`{a,b,c,d,e,f,g}/**`, `**/*.{h,i,j,k,l,m,n}`)
  files = List.filled_by(1000, n => "a/file{n}.h")
  both = `{a,b,c,d,e,f,g}/**/*.{h,i,j,k,l,m,n}`
  patterns = [folders, kinds] + files.map(file => file[..]) + [both]
  report = registry_of<Paths>(patterns, budget: 40_000).audit()
  expect report == Audit { settled: [Overlap { first: folders, second: kinds, example: "a/.h" }] }
}
