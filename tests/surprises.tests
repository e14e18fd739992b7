// Answers that follow from the rules, but that a user may not expect. README.md warns of each.
import narrowest { Audit, BadPreference, Paths }
import ./helpers { answer, registry_of }

test "neither a path nor a path pattern is normalized" {
  registry = registry_of<Paths>(["public/**", "./src/*"])
  expect answer(registry, "public/../secret") == "found public/**"
  expect answer(registry, "./src/a") == "found ./src/*"
  expect answer(registry, each("src/a", "./public/a")) == "unmatched"
}

test "other tools' ranges, groups and classes are accepted, and read as plain patterns" {
  registry = registry_of<Paths>([`f{1..3}`, "*.@(js|ts)", "f[:digit:]"])
  expect answer(registry, "f1..3") == `found f{1..3}`
  expect answer(registry, "a.@(js|ts)") == "found *.@(js|ts)"
  expect answer(registry, each("fd", "f:")) == "found f[:digit:]"
  expect answer(registry, each("f1", "f2", "a.js")) == "unmatched"
}

test "a path with a bracket is only its own pattern if the bracket is escaped" {
  var registry = registry_of<Paths>(["app/**", "app/[id]/page.tsx"])
  expect answer(registry, "app/[id]/page.tsx") == "found app/**"
  expect answer(registry, "app/d/page.tsx") == "found app/[id]/page.tsx"

  registry.add(`app/\[id]/page.tsx`, 2)
  expect answer(registry, "app/[id]/page.tsx") == `found app/\[id]/page.tsx`
  expect registry.audit() == Audit {}
}

test "a pattern that's added after another was preferred over all may need a new registry to win" {
  (scripts, minified, vendor) = ("vendor/**/*.js", "**/*.min.*", "vendor/**")
  var registry = registry_of<Paths>([scripts, minified])
  expect registry.prefer_over_all(minified) == [scripts]

  registry.add(vendor, 2)
  expect registry.prefer_over_all(vendor) fails BadPreference { reason: :circular, .. }
  expect registry.prefer(vendor, over: minified) fails BadPreference { reason: :circular, .. }
  expect answer(registry, "vendor/a.min.css") == "tied {minified} {vendor}"

  var rebuilt = registry_of<Paths>([scripts, minified, vendor])
  expect rebuilt.prefer_over_all(vendor) == [minified]
  expect answer(rebuilt, "vendor/a.min.css") == "found {vendor}"
}
