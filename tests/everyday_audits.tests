// Audits tables that are drawn from the patterns that people really write.
import narrowest { Names, Overlap, Paths }
import ./helpers { registry_of }

table Everyday | text: Str {
  scripts      | "*.js"
  dotted       | "*.*"
  two_dots     | "*.*.*"
  variants     | "*.*.js"
  minified     | "*.min.*"
  hidden       | ".*"
  tests        | "*test*"
  app          | "app*"
  app_scripts  | "app*.js"
  short_hash   | "*.????????.js"
  long_hash    | "*.????????????????????????????????.js"
  any_hash     | "*.????????????????.*"
  uuid         | "*????????-????-????-????-????????????*"
  dated        | "*[0-9][0-9][0-9][0-9]-[0-1][0-9]-[0-3][0-9]*"
}

fn pairs_of(overlaps: [Overlap]) -> List<(Text, Text)> {
  overlaps.map(pair => (copy pair.first.trim_prefix("**/"), copy pair.second.trim_prefix("**/")))
}

test "everyday name patterns are audited in full, and just as they are in any folder" (
  is_chosen: [Bool; 14],
  is_reversed: Bool,
) {
  set_time_limit(120s)
  var patterns = Everyday.all.filter(kind => is_chosen[Int(kind)]).map(kind => kind.text)
  if is_reversed { patterns.reverse() }
  in_any_folder = patterns.map(pattern => "**/{pattern}")
  names = registry_of<Names>(patterns).audit()
  paths = registry_of<Paths>(in_any_folder.map(pattern => pattern[..])).audit()
  expect (names.undecided, paths.undecided) == ([], [])
  expect pairs_of(names.conflicts) == pairs_of(paths.conflicts)
  expect pairs_of(names.settled) == pairs_of(paths.settled)
}
