// Path patterns with a few dozen alternatives in braces, as in a list of folders to ignore.
import narrowest { Audit, BadPreference, Relation, compare_paths }
import ./helpers { answer, path_registry_of }

const ignored: List<Text> = words_of("""
  node_modules dist build out coverage vendor target tmp temp bin obj .git .svn .hg .cache .next
  .nuxt .venv venv __pycache__ .idea .vscode .gradle .tox .mypy_cache .pytest_cache bower_components
  Pods third_party generated logs
  """)

fn words_of(text: Str) -> List<Text> { text.words().map(word => copy word) }

fn in_braces(words: [Text]) -> Text { "\{{words.join(",")}}" }

test "a list of folders is ranked against the scripts in those folders" {
  (folders, scripts) = ("**/{in_braces(ignored)}/**", "**/{in_braces(ignored)}/**/*.js")
  var patterns: List<Str> = [folders, scripts]
  patterns.swap(0, each(0, 1))
  var registry = path_registry_of(patterns)
  expect ["dist/a.js", "web/logs/x/a.js"].all(path => answer(registry, path) == "found {scripts}")
  expect answer(registry, "dist/a.css") == "found {folders}"
  expect answer(registry, "src/a.js") == "unmatched"
  expect registry.audit() == Audit {}
  expect registry.hierarchy().map(place => (place.pattern, place.parents))
    == [(folders, []), (scripts, [folders])]

  expect registry.prefer_over_all(folders) == [] and registry.prefer_over_all(scripts) == []
  expect registry.prefer(scripts, over: folders) succeeds
  expect registry.prefer(folders, over: scripts) fails BadPreference { reason: :circular, .. }
}

test "lists of four dozen folders are compared, unless the budget is too small" {
  names = List.filled_by(48, n => "folder{n}")
  (folders, reversed) = ("**/{in_braces(names)}/**", "**/{in_braces(names.reversed())}/**")
  (scripts, tests) = ("{folders}/*.js", "{folders}/test_*")
  expect compare_paths(scripts, folders) == :narrower
  expect compare_paths(scripts, tests) is :overlapping(_)
  expect compare_paths(folders, reversed) is :equivalent(_)
  for (first, second) in [(scripts, folders), (scripts, tests), (folders, reversed)] {
    expect compare_paths(first, second, budget: 10) == :undecided
  }
}
