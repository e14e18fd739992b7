import narrowest { Audit, BadPathPattern, Duplicate, Overlap, PathMistake, Paths, compare_paths }
import ./helpers { answer, matches_path, registry_of }

const digit: Text = `{0,1,2,3,4,5,6,7,8,9}`

test "braces offer alternatives, unless they're escaped or in a set" {
  registry = registry_of<Paths>([`*.{jpg,png}`, `{a,b{,c}}.x`, `\{a,b\}`, `[{]x`])
  expect answer(registry, "a.png") == `found *.{jpg,png}`
  expect answer(registry, each("b.x", "bc.x")) == `found {a,b{,c}}.x`
  expect answer(registry, `{a,b}`) == `found \{a,b\}`
  expect answer(registry, `{x`) == `found [{]x`
  expect answer(registry, "d/a.png") == "unmatched"
  expect registry.audit() == Audit {}
}

test "a comma is ordinary outside braces, in a set or after a backslash" {
  expect matches_path(each("a,b", `{a\,b}`, `{a[,]b}`, `{a},{b}`), "a,b")
  expect not matches_path(each("a,b", `{a\,b}`, `{a[,]b}`), "a")
  expect matches_path(`{[}],b}`, `}`)
}

test "each spelling is read after its alternatives are chosen" {
  expect matches_path(`{**/*.c,doc/**}`, each("a.c", "x/a.c", "doc/x/y"))
  expect matches_path(`{,src/}*.c`, each("a.c", "src/a.c"))
  expect matches_path(each(`{*,a}*`, `*{}*`, `{**,x}/b`), "x/y/b")
  expect matches_path(digit.repeat(3), "042")
}

test "a pattern is known by its text, and never ties with itself" {
  var registry = registry_of<Paths>([`{a*,*b,ab}`])
  expect answer(registry, "ab") == `found {a*,*b,ab}`
  expect registry.audit() == Audit {}
  expect registry.add(`{a*,*b,ab}`, 1) fails Duplicate { .. }

  registry.add(`{*b,a*}`, 1)
  expect answer(registry, "ab") == `tied {a*,*b,ab} {*b,a*}`
}

test "a pattern for the shared alternative settles a conflict" {
  (scripts, typed) = (`**/*.{js,ts}`, `**/*.{ts,tsx}`)
  overlap = Overlap { first: scripts, second: typed, example: ".ts" }
  var registry = registry_of<Paths>([scripts, typed])
  expect answer(registry, "a.ts") == "tied {scripts} {typed}"
  expect registry.audit() == Audit { conflicts: [overlap] }

  registry.add("**/*.ts", 2)
  expect answer(registry, "a.ts") == "found **/*.ts"
  expect registry.hierarchy().last() is some(place)
    and place.pattern == "**/*.ts"
    and place.parents == [scripts, typed]
  expect registry.audit() == Audit { settled: [overlap] }
}

test "a pattern is ranked by all of its paths together" {
  expect compare_paths(`*.{c,h}`, "*.[ch]") is :equivalent(_)
  expect compare_paths("**", `{*,*/**}`) is :equivalent(_)
  expect compare_paths("a?", `{a[a-m],a[!a-m],b}`) == :narrower
}

test "one budget covers two whole patterns" {
  tests = `{src,lib,test}/**/*.{test,spec}.{js,jsx,ts,tsx}`
  sources = `**/*.{js,jsx,ts,tsx,mjs,cjs}`
  expect compare_paths(tests, sources) == :narrower
  expect compare_paths(tests, sources, budget: 10) == :undecided
}

test "a pattern with a thousand spellings can be ranked" {
  expect compare_paths(digit.repeat(3), each("**", "*", "???", "[0-9]*")) == :narrower
  expect compare_paths(digit.repeat(3), "042") == :wider
  expect compare_paths(digit.repeat(3), `{,src/}*.c`) == :disjoint
}

test "a mistake in the braces or in any spelling is refused, and changes nothing" {
  var registry = registry_of<Paths>(["*.c"])
  (text, expected, at) = each(
    (`*.{c,h`, PathMistake.unclosed_brace, 2),
    (`{a,{b}`, :unclosed_brace, 0),
    (`{[,a}]`, :unclosed_brace, 0),
    (`a}`, :unopened_brace, 1),
    (`\{a}`, :unopened_brace, 3),
    (`src/{a,}/b`, :empty_segment, 8),
    (`{a,}`, :empty_segment, 0),
    (`*{a,*}.c`, :misplaced_stars, 0),
  )
  expect registry.add(text, 1) fails BadPathPattern { pattern, position, mistake }
    and (pattern, position, mistake) == (text, at, expected)
  expect registry.hierarchy().map(place => place.pattern) == ["*.c"]
}

test "more than 1,000 spellings are refused, counting repeats" {
  var registry = registry_of<Paths>([])
  text = each(
    `{a,b}`.repeat(10),
    `{a,b}`.repeat(100),
    "\{{digit.repeat(3)},a}",
    "a\{{",".repeat(1000)}}",
  )
  expect registry.add(text, 0) fails BadPathPattern { mistake: :too_many_spellings, .. }
  expect registry.hierarchy().is_empty()
  expect matches_path("a\{{",".repeat(999)}}", "a")
}

// Writing out the first thousand of these would take gigabytes.
test "too many spellings are refused at once, however long they are" {
  text = digit.repeat(3) + "a".repeat(1_000_000) + `{a,b}`.repeat(100_000)
  expect compare_paths(text, "*") fails BadPathPattern { mistake: :too_many_spellings, .. }
}

// No budget covers the parser. If it recursed or took quadratic time, this would exceed its limits.
test "a long run or a deep nest of braces is read in time" {
  size = 200_000
  text = each(`{a}`.repeat(size), `{a`.repeat(size) + `}`.repeat(size))
  expect matches_path(text, "a".repeat(size))
}
