import narrowest {
  Audit, BadPathPattern, BadPattern, BadPreference, Names, Overlap, Paths, compare_paths,
}
import ./helpers { answer, matches_path, registry_of }

test "folders are ranked by the paths that they match, in any order" {
  var patterns: List<Str> = ["src/*.c", "src/**/*.c", "**/*.c", "src/**"]
  for at in 0..3 { patterns.swap(at, each(at..4)) }
  var registry = registry_of<Paths>(patterns)
  expect answer(registry, "src/a.c") == "found src/*.c"
  expect answer(registry, "src/x/y/a.c") == "found src/**/*.c"
  expect answer(registry, "a.c") == "found **/*.c"
  expect answer(registry, "src/a.h") == "found src/**"
  expect ["src", "src/", "/a.c", "src//a.c"].all(name => answer(registry, name) == "unmatched")

  report = registry.audit()
  expect report.is_clean()
  expect report.settled is [pair] and [pair.first, pair.second].sorted() == ["**/*.c", "src/**"]

  outline =
    registry.hierarchy().map(place => "{place.pattern} in ({place.parents.sorted().join(" ")})")
  expect outline.sorted()
    == ["**/*.c in ()", "src/** in ()", "src/**/*.c in (**/*.c src/**)", "src/*.c in (src/**/*.c)"]
  expect registry.prefer("src/**/*.c", over: "src/*.c") fails BadPreference {
    reason: :circular,
    ..,
  }
}

test "a conflict's example is a path, and a preference settles it" {
  var registry = registry_of<Paths>(["packages/*/src/**", "**/*.ts"])
  overlap = Overlap { first: "packages/*/src/**", second: "**/*.ts", example: "packages/a/src/.ts" }
  expect registry.audit() == Audit { conflicts: [overlap] }
  expect answer(registry, overlap.example) == "tied packages/*/src/** **/*.ts"

  registry.prefer("**/*.ts", over: "packages/*/src/**")
  expect registry.audit().is_clean()
  expect answer(registry, "packages/ui/src/a.ts") == "found **/*.ts"
}

test "a name that isn't a path is unmatched, and dots are ordinary" {
  expect not matches_path("**", each("", "/", "/a", "a/", "a//b"))
  expect matches_path(each("**", "*/*", "?/??"), "./..")
  expect not matches_path("a/b", each("a/./b", "./a/b", "a/x/../b"))
}

test "no wildcard but ** matches a slash" {
  expect not matches_path("*.c", "src/a.c")
  expect not matches_path(each("a*b", "a?b", "a[!x]b", "a[/]b", `a[\/]b`, "a[+-9]b"), "a/b")
  expect matches_path("a[/x]b", "axb")
  expect matches_path(each(`a\/b`, `a\/**\/b`), "a/b")
}

test "** matches whole segments, and at least one if it's last" {
  expect matches_path("a/**/b", each("a/b", "a/x/b", "a/b/x/b"))
  expect not matches_path("a/**/b", each("ab", "a/xb", "ax/b", "a/x/xb"))
  expect matches_path("**/b", each("b", "x/y/b")) and not matches_path("**/b", "xb")
  expect matches_path(each("a/**", "a/**/**"), each("a/x", "a/x/y"))
  expect not matches_path(each("a/**", "a/**/**"), "a")
  expect matches_path(each(`\**`, "[*]*"), "*a") and not matches_path(`\**`, "*/a")
}

test "only paths count in a comparison" {
  expect compare_paths("src/*", "src/?*") == :equivalent("src/a")
  expect compare_paths("src/**", "src/**/*") == :equivalent("src/a")
  expect compare_paths("a[!x]b", "a/b") == :disjoint
  expect compare_paths("a[/]b", "**") == :disjoint
  expect compare_paths("src/*.c", "src/**/*.c") == :narrower
}

test "only paths count in a tie" {
  // As names, the first two would tie on a//b.
  registry = registry_of<Paths>(["a/*/*", "*/*/b", "a/?*/b"])
  expect registry.audit().is_clean()
}

test "a path pattern that could never match, or has stray stars, is refused and changes nothing" {
  var registry = registry_of<Paths>(["*.c"])
  (text, expected, at) = each(
    ("**.c", narrowest.PathMistake.misplaced_stars, 0),
    ("a/***", :misplaced_stars, 2),
    ("a**/b", :misplaced_stars, 1),
    ("/src/*", :empty_segment, 0),
    ("build/", :empty_segment, 5),
    (`a/\/b`, :empty_segment, 2),
    ("**/", :empty_segment, 2),
    ("", :empty_segment, 0),
    ("a/[b", :unclosed_set, 2),
    ("[z-a]", :backward_range, 1),
    ("[[:digit:]]", :named_class, 1),
    (`a\`, :trailing_backslash, 1),
  )
  expect registry.add(text, 1) fails BadPathPattern { pattern, position, mistake }
    and (pattern, position, mistake) == (text, at, expected)
  expect compare_paths("*", text) fails BadPathPattern { .. }
  expect registry.hierarchy().map(place => place.pattern) == ["*.c"]
}

test "a bad path pattern's message says what's wrong, and where" {
  _ = compare_paths("build/", "*") catch e {
    expect "{e}"
      == "in the pattern build/ at character 6, there's an empty segment here, which no path has"
    return
  }

  expect false
}

test "in a name pattern, slashes and braces are ordinary, and two stars are the same as one" {
  expect answer(registry_of<Names>(["*.c"]), "src/a.c") == "found *.c"
  expect answer(registry_of<Names>(["**.c"]), "a.c") == "found **.c"
  images = registry_of<Names>([`*.{jpg,png}`])
  expect images.lookup(`a.{jpg,png}`) is :found(_) and images.lookup("a.png") is :unmatched
  expect narrowest.compare("src/*.c", "src/**/*.c") == :wider
}

test "a match on a bad name pattern only has to cover four mistakes" {
  var registry = registry_of<Names>([])
  registry.add("[", 0) catch e {
    expect match e {
      BadPattern { mistake: :unclosed_set, .. } => true
      BadPattern { mistake: :backward_range | :named_class | :trailing_backslash, .. } => false
      narrowest.Duplicate(_) => false
    }

    return
  }

  expect false
}

test "the default budget decides all that's asked of elaborate real path patterns" {
  uuid = "????????-????-????-????-????????????"
  date = "[0-9][0-9][0-9][0-9]-[0-1][0-9]-[0-3][0-9]"
  patterns: List<Text> = [
    "**",
    "**/*.*",
    "**/.*",
    "**/.*/**",
    "**/node_modules/**",
    "**/node_modules/**/node_modules/**/package.json",
    `**/{__tests__,__mocks__,test,tests}/**/*.{js,jsx,ts,tsx,mjs,cjs}`,
    `**/*.{js,jsx,ts,tsx,mjs,cjs}`,
    `**/*.{test,spec,stories}.{js,jsx,ts,tsx}`,
    `**/*{.,-,_}{test,spec}*`,
    `{src,lib,test}/**/*.{test,spec}.{js,jsx,ts,tsx}`,
    `{apps,packages,tools}/*/{src,lib,test}/**/*.{test,spec}.{js,jsx,ts,tsx}`,
    `{apps,packages,tools}/*/{src,lib,test}/**/*.{js,jsx,ts,tsx,css,json}`,
    `{assets,public,static}/**/*.{png,jpg,jpeg,gif,svg,webp,avif,ico}`,
    `**/{Dockerfile,Makefile,docker-compose}{,.*}`,
    `**/src/{main,test}/{java,kotlin}/**/*{Test,Tests,IT}.{java,kt}`,
    "**/*_*_*_*.*",
    "**/*{uuid}*",
    "logs/*{uuid}*",
    "logs/*-{uuid}.log",
    "logs/*{uuid}*/**",
    "logs/*{date}*/**",
    "logs/*{date}T??:??:??*/*.log",
    "**/lib*.so.[0-9]*.[0-9]*",
  ]
  report = registry_of<Paths>(patterns.map(pattern => pattern[..])).audit()
  expect report.undecided == []
}

test "a build tool's table of 500 patterns is added and audited with nothing undecided" {
  set_time_limit(120s)
  patterns = List.filled_by(50, n => n).flat_map(n => [
    "**/*.ext{n}",
    "**/*.\{ext{n},ext{n + 1}}",
    "**/tool{n}.config.\{js,ts,json}",
    "**/generated{n}/**",
    "packages/*/src/**/*.ext{n}",
    "packages/module{n}/**",
    "packages/module{n}/package.json",
    "packages/module{n}/src/**/*.\{js,jsx,ts,tsx}",
    "packages/module{n}/\{src,lib,test}/**/*.\{test,spec}.\{js,jsx,ts,tsx}",
    "\{docs,examples}/topic{n}/*.md",
  ])
  broad: List<Str> = ["packages/**", `**/*.{js,ts}`, `**/*.{ts,tsx}`, "**/*.ts", "**/src/**"]
  registry = registry_of<Paths>(patterns.map(pattern => pattern[..]) + broad)
  expect registry.audit().undecided == []
  expect answer(registry, "packages/module7/package.json") == "found packages/module7/package.json"
}

test "the search for a tie spends no budget on rivals that it never meets" {
  var registry = registry_of<Paths>(["**/dist/**", "**/utils/**"], budget: 20_000)
  for n in 0..40 {
    rival = "**/{n}_folder/**"
    registry.add(rival, n)
    registry.prefer(rival, over: "**/dist/**")
  }

  registry.add("dist/utils/**", 0)
  report = registry.audit()
  expect report.undecided == []
  expect report.conflicts.first() is some(conflict)
    and answer(registry, conflict.example) == "tied **/dist/** **/utils/**"
}
