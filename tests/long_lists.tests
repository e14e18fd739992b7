// Path patterns with a few dozen alternatives in braces, as in a list of folders to ignore.
import narrowest { Audit, BadPreference, Paths, Relation, compare_paths }
import ./helpers { answer, registry_of }

const ignored: List<Text> = words_of("""
  node_modules dist build out coverage vendor target tmp temp bin obj .git .svn .hg .cache .next
  .nuxt .venv venv __pycache__ .idea .vscode .gradle .tox .mypy_cache .pytest_cache bower_components
  Pods third_party generated logs
  """)

const all_ignored: List<Text> = ignored + words_of("""
  .terraform .parcel-cache .svelte-kit .turbo .yarn jspm_packages DerivedData Carthage htmlcov .eggs
  cmake-build-debug cmake-build-release site-packages .ruff_cache .ipynb_checkpoints .docusaurus
  storybook-static
  """)

const sources: List<Text> = words_of("""
  components containers controllers services models views helpers utilities middleware migrations
  fixtures hooks layouts pages routes schemas scripts stores styles templates themes types widgets
  validators workers adapters actions assets commands config constants contexts decorators entities
  directives events features filters guards handlers interfaces jobs locales modules plugins
  providers reducers repositories
  """)

fn words_of(text: Str) -> List<Text> { text.words().map(word => copy word) }

fn in_braces(words: [Text]) -> Text { "\{{words.join(",")}}" }

test "a list of folders is ranked against the scripts in those folders" {
  (folders, scripts) = ("**/{in_braces(ignored)}/**", "**/{in_braces(ignored)}/**/*.js")
  var patterns: List<Str> = [folders, scripts]
  patterns.swap(0, each(0, 1))
  var registry = registry_of<Paths>(patterns)
  expect ["dist/a.js", "web/logs/x/a.js"].all(path => answer(registry, path) == "found {scripts}")
  expect answer(registry, "dist/a.css") == "found {folders}"
  expect answer(registry, "src/a.js") == "unmatched"
  expect registry.audit() == Audit {}
  expect registry.hierarchy().map(place => (place.pattern, place.parents))
    == [(folders, []), (scripts, [folders])]

  expect registry.prefer_over_all(folders) == [] and registry.prefer_over_all(scripts) == []
  expect registry.prefer(scripts, over: folders) succeeds
  expect registry.prefer(folders, over: scripts) fails BadPreference { reason: :circular, .. }
}

test "lists of four dozen folders are compared, unless the budget is too small" {
  names = List.filled_by(48, n => "folder{n}")
  (folders, reversed) = ("**/{in_braces(names)}/**", "**/{in_braces(names.reversed())}/**")
  (scripts, tests) = ("{folders}/*.js", "{folders}/test_*")
  expect compare_paths(scripts, folders) == :narrower
  expect compare_paths(scripts, tests) is :overlapping(_)
  expect compare_paths(folders, reversed) is :equivalent(_)
  for (first, second) in [(scripts, folders), (scripts, tests), (folders, reversed)] {
    expect compare_paths(first, second, budget: 10) == :undecided
  }
}

// The ways in which people use a list, which goes in place of the @.
const layouts: List<Text> = words_of("""
  @/** **/@/** **/@/**/*.js **/@/**/test_* **/@/**/[!.]* **/@/* **/@/*/index.* **/@ **/@.* **/*.@
  **/*@* packages/*/src/main/@/** **/src/**/@/*.[jt]s **/[a-z]*/@/[A-Z]*
  """)

fn without_example(relation: Relation) -> Relation {
  match relation {
    :equivalent(_) => :equivalent("")
    :overlapping(_) => :overlapping("")
    else => relation
  }
}

fn relate(first: Str, first_list: [Text], second: Str, second_list: [Text]) -> Relation {
  without_example(
    compare_paths(
      first.replace("@", in_braces(first_list)),
      second.replace("@", in_braces(second_list)),
    )
  )
}

// Some words are part of others, or start with a capital, so the short lists have those kinds too.
const few_ignored: List<Text> = ["venv", ".venv", "temp", "Pods"]
const few_sources: List<Text> = ["templates", "hooks"]

test "everyday patterns compare the same with four dozen alternatives as with a few" {
  set_time_limit(120s)
  expect all_ignored.size == 48 and sources.size == 48
  at = each(0..layouts.size)
  (first, second) = (layouts[at], layouts[each(0..=at)])
  (list, few) = if each(true, false) { (all_ignored, few_ignored) } else { (sources, few_sources) }
  expected = relate(first, few_ignored, second, few)
  expect expected != :undecided
  expect (first, second, relate(first, all_ignored, second, list)) == (first, second, expected)
}

test "two patterns of four dozen spellings are settled by one for the files that they share" {
  folders = "**/{in_braces(all_ignored)}/**"
  (scripts, tests) = ("{folders}/*.js", "{folders}/test_*")
  var registry = registry_of<Paths>([scripts, tests])
  expect registry.audit().conflicts.size == 1

  // This one takes the shortest examples, but only for one of the folders.
  registry.add("**/node_modules/**/test_*.js", 2)
  expect registry.audit().conflicts.size == 1

  registry.add("{folders}/test_*.js", 3)
  expect registry.audit().is_clean()
}

test "two long lists are settled by a preference for a pattern that contains one of them" {
  (folders, named) = ("**/{in_braces(all_ignored)}/**", "**/{in_braces(sources)}.*")
  var registry = registry_of<Paths>([folders, named, "src/{named}"])
  registry.prefer(named, over: folders)
  expect registry.audit().is_clean() and registry.audit().settled.size == 2
}

test "two different lists of four dozen folders are audited in full, in any order" {
  folders = in_braces(List.filled_by(48, n => "folder{n}"))
  packages = "**/{in_braces(List.filled_by(48, n => "pkg{n}"))}/**"
  (folder_scripts, package_scripts) = ("**/{folders}/**/*.js", "{packages}/*.js")
  var patterns: List<Str> = [folder_scripts, packages, package_scripts]
  for at in 0..2 { patterns.swap(at, each(at..3)) }
  registry = registry_of<Paths>(patterns)

  // An answer lists its patterns in the order they were added.
  tying = patterns.filter(pattern => pattern != packages)
  settled = patterns.filter(pattern => pattern != package_scripts)
  report = registry.audit()
  expect report.conflicts is [pair] and (pair.first, pair.second) == (tying[0], tying[1])
  expect report.settled is [pair] and (pair.first, pair.second) == (settled[0], settled[1])
  expect report.undecided == []
  expect answer(registry, "folder3/pkg5/a.js") == "tied {tying.join(" ")}"
}
