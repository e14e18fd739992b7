// Times the package on large registries, long inputs and a comparison that can't be decided. It
// checks nothing. Run it from `stet build`, since `stet run` doesn't optimize.
import narrowest { Names, Paths, Registry, Syntax }
import ./editor { editor_pattern }
import ./timing { timed }

// A build tool's rules for kinds of file cut across its rules for folders.
fn build_pattern(n: Int) -> Text {
  (kind, folder) = (n / 10, "packages/module{n / 10}")
  match n % 10 {
    0 => "**/*.ext{kind}"
    1 => "**/*.\{ext{kind},ext{kind + 1},ext{kind}x}"
    2 => "{folder}/**"
    3 => "{folder}/src/**/*.\{js,jsx,ts,tsx}"
    4 => "{folder}/\{src,lib,test}/**/*.\{test,spec}.\{js,jsx,ts,tsx}"
    5 => "{folder}/package.json"
    6 => "**/generated{kind}/**"
    7 => "packages/*/src/**/*.ext{kind}"
    8 => "**/tool{kind}.config.\{js,ts,json}"
    else => "\{docs,examples}/topic{kind}/*.md"
  }
}

fn time_registry<Style: Syntax>(title: Str, patterns: [Text], names: [Text]) {
  var registry = Registry<Int, Style>.new()
  _ = timed("add {patterns.size} {title}", () => {
    for n, pattern in patterns { registry.add(pattern, n) }
    ""
  })

  _ = timed(
    "  look up {names.size} names",
    () => "{names.count(name => registry.lookup(name) is :found(_))} found",
  )
  _ = timed(
    "  arrange",
    () => "{registry.hierarchy().count(place => place.parents.is_empty())} at the top",
  )
  _ = timed("  audit", () => {
    report = registry.audit()
    "{report.conflicts.size} conflicts, {report.settled.size} settled, {report.undecided.size} undecided"
  })
}

// A call right after each addition lets the later pattern win, so its losers have many preferences.
fn time_preferring_over_all(title: Str, patterns: [Text]) {
  var registry = Registry<Int, Paths>.new(), slowest = 0s, stated = 0, refused = 0
  _ = timed("add and prefer {patterns.size} {title}", () => {
    for n, pattern in patterns {
      registry.add(pattern, n)
      start = Clock.monotonic()
      stated += registry.prefer_over_all(pattern).size catch _ {
        refused += 1
        0
      }

      slowest = max(slowest, Clock.monotonic() - start)
    }

    "{stated} preferences, {refused} calls refused, slowest call {slowest}"
  })
}

fn time_comparison(label: Str, first: Str, second: Str) {
  _ = timed(label, () => "{narrowest.compare(first, second)}".first_bytes(20))
}

fn time_path_comparison(label: Str, first: Str, second: Str) {
  _ = timed(label, () => "{narrowest.compare_paths(first, second)}".first_bytes(20))
}

fn time_paths() {
  paths = List.filled_by(10_000, n => "packages/module{n % 70}/src/views/list.ext{n % 60}")
  time_registry<Paths>(
    "patterns of a build tool",
    List.filled_by(500, n => build_pattern(n)),
    paths,
  )
  time_registry<Paths>(
    "folders that all overlap",
    List.filled_by(500, n => "**/folder{n}/**"),
    paths,
  )
  time_registry<Paths>(
    "patterns and a long path",
    ["**/a/a/a/b", "**/a/**/*b", "**"],
    ["a/".repeat(5_000_000) + "b"],
  )

  time_preferring_over_all("of a build tool", List.filled_by(500, n => build_pattern(n)))
  time_preferring_over_all("that all overlap", List.filled_by(500, n => "**/folder{n}/**"))

  digits = `{0,1,2,3,4,5,6,7,8,9}`.repeat(3)
  time_path_comparison("compare 1000 spellings with a star", digits, "*")
  time_path_comparison("compare 1000 spellings with as many", "**/*{digits}*", "**/{digits}/**")
  long = "x".repeat(10_000)
  time_path_comparison(
    "compare 1000 long spellings with as many",
    "{long}{digits}a",
    "{long}{digits}b",
  )
}

fn main() {
  names = List.filled_by(10_000, n => "kind{n % 7 * 100}_report.ext{n % 1000}")
  time_registry<Names>("patterns of an editor", List.filled_by(1000, n => editor_pattern(n)), names)
  time_registry<Names>("patterns of an editor", List.filled_by(5000, n => editor_pattern(n)), names)
  time_registry<Names>("patterns that all overlap", List.filled_by(300, n => "*part{n}_*"), names)
  time_registry<Names>(
    "patterns that all nest",
    List.filled_by(100, n => "?".repeat(n) + "*"),
    names,
  )
  time_registry<Names>(
    "patterns and a long name",
    ["*aaaaaaaaab", "*a*a*a*b", "*"],
    ["a".repeat(10_000_000)],
  )

  gap = "?".repeat(40)
  time_comparison(
    "compare an exponential pair",
    "a".repeat(40) + "[ab]".repeat(120),
    "*a{gap}b{gap}*",
  )
  time_comparison("compare 4096 characters", "x".repeat(4092) + ".txt", "*.txt")
  time_comparison("compare a million characters", "x".repeat(1_000_000), "*x")
  set = Text.from_chars(
    List.filled_by(1000, n => Char.of(u32(0x4e00 + 2 * n)) else panic("CJK has no gaps"))
  )
  time_comparison("compare a set of 1000 characters", "[{set}]*.txt", "*.txt")

  time_paths()
}
