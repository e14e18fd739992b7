// Runs random additions and preferences through a Registry, and checks it on every short name or
// path against the model in registry_model.tests.
import glob
import narrowest { BadPreference, Names, Paths, Registry, Syntax, UndecidedPair }
import ../model { Piece }
import ../path_model { Shape }
import ./registry_model { Model }

const names: List<Text> = model.all_names(5)

// A shape has at most three parts, so these are enough to tell any two apart.
const paths: List<Text> = path_model.all_paths(5)

// A generated pattern, of either kind.
trait Drawn {
  type Style: Syntax
  text(self) -> Text

  // Which of the short names or paths it matches.
  coverage(self) -> List<Bool>
}

// Three pieces are few enough for the short names to tell any two patterns apart.
data NamePattern { first: Piece, second: Piece, third: Piece? }

fn NamePattern.pieces(self) -> List<Piece> {
  if @third is some(third) { [@first, @second, third] } else { [@first, @second] }
}

NamePattern is Drawn {
  Style = Names
  fn text(self) -> Text { model.text_of(@pieces()) }
  fn coverage(self) -> List<Bool> { model.coverage(@pieces(), names) }
}

data PathPattern { shape: Shape }

PathPattern is Drawn {
  Style = Paths
  fn text(self) -> Text { @shape.text() }
  fn coverage(self) -> List<Bool> { path_model.coverage(@shape.text(), paths) }
}

// Two numbers that pick a winner and a loser from the patterns so far.
type Preference = (u8, u8)

data Addition<Pattern: Drawn> { pattern: Pattern, preference: Preference? }

type Additions = List<Addition<NamePattern>> where it.size <= 8
type PathAdditions = List<Addition<PathPattern>> where it.size <= 6

fn build<Pattern: Drawn>(
  additions: [Addition<Pattern>],
  budget: Size,
) -> (Registry<Int, Pattern.Style>, Model) {
  var registry = Registry<Int, Pattern.Style>.new(budget), plain = Model {}
  for addition in additions {
    text = addition.pattern.text()
    if not plain.texts.has(text) {
      id = plain.texts.size
      registry.add(text, id)
      for other, earlier in plain.texts {
        if is_undecided<Pattern.Style>(earlier, text, budget) {
          plain.undecided.extend([(other, id), (id, other)])
        }
      }

      plain.texts.push(text)
      plain.coverages.push(addition.pattern.coverage())
    }

    if addition.preference is some(preference) {
      check_prefer(edit registry, edit plain, preference)
    }
  }

  (registry, plain)
}

fn is_undecided<Style: Syntax>(first: Str, second: Str, budget: Size) -> Bool {
  if Style.has_paths {
    return narrowest.compare_paths(first, second, budget) is :undecided
  }

  narrowest.compare(first, second, budget) is :undecided
}

// The registry accepts just the preferences that the model allows, and none that closes a circle.
fn check_prefer<Style: Syntax>(
  edit registry: Registry<Int, Style>,
  edit plain: Model,
  preference: Preference,
) {
  (winner, loser) = (Size(preference.0) % plain.texts.size, Size(preference.1) % plain.texts.size)
  before = copy registry
  registry.prefer(plain.texts[winner], over: plain.texts[loser]) catch _ {
    expect not plain.allows(winner, loser) and registry == before
    return
  }

  expect plain.allows(winner, loser) and not plain.leads_to(loser, winner)
  plain.preferences.add((winner, loser))
}

// Returns the ids that a lookup offers, and whether it was decided.
fn offered<Style: Syntax>(registry: Registry<Int, Style>, name: Str) -> (List<Size>, Bool) {
  match registry.lookup(name) {
    :unmatched => ([], true)
    :found(winner) => ([Size(winner.value)], true)
    :tied(matches) => (matches.map(one => Size(one.value)), true)
    :undecided(matches) => (matches.map(one => Size(one.value)), false)
  }
}

test "a lookup returns the model's candidates" (additions: Additions) {
  (registry, plain) = build(additions, narrowest.default_budget)
  for at, name in names {
    expect offered(registry, name) == (plain.candidates(at), true)
  }
}

test "a small budget never gives a wrong answer, or hides a doubt from the audit" (
  additions: Additions,
  budget: u8,
) {
  (registry, plain) = build(additions, Size(budget) * 2)
  has_undecided_pair = not registry.audit().undecided.is_empty()
  for at, name in names {
    (ids, is_decided) = offered(registry, name)
    if is_decided {
      expect ids == plain.candidates(at)
    } else {
      expect has_undecided_pair and plain.candidates(at).all(id => ids.has(id))
    }
  }
}

test "a small budget only refuses a preference that might close a circle" (additions: Additions) {
  _ = build(additions, 30 * each(2..12))
}

type Preferences = List<Preference> where it.size <= 30

// An addition has at most one preference, which is too few to make long chains.
test "among many preferences, just those that might close a circle are refused" (
  additions: Additions,
  preferences: Preferences,
) {
  if additions.is_empty() { return }
  var (registry, plain) = build(additions, each(120, 250, narrowest.default_budget))
  for preference in preferences { check_prefer(edit registry, edit plain, preference) }
}

test "the audit has every overlap, and its conflicts are those that tie" (additions: Additions) {
  (registry, plain) = build(additions, narrowest.default_budget)
  candidates = List.filled_by(names.size, at => plain.candidates(at))
  var conflicts = List<(Text, Text)>(), settled = List<(Text, Text)>()
  for b in plain.ids() {
    for a in 0..b {
      if not plain.are_unranked(a, b) { continue }
      pair = (plain.texts[a], plain.texts[b])
      if candidates.any(ids => ids.has(a) and ids.has(b)) {
        conflicts.push(pair)
      } else {
        settled.push(pair)
      }
    }
  }

  report = registry.audit()
  expect report.conflicts.map(overlap => (overlap.first, overlap.second)) == conflicts
  expect report.settled.map(overlap => (overlap.first, overlap.second)) == settled
  expect report.undecided.is_empty()
  for overlap in report.conflicts {
    expect registry.lookup(overlap.example) is :tied(matches)
      and matches.any(one => one.pattern == overlap.first)
      and matches.any(one => one.pattern == overlap.second)
  }

  for overlap in report.conflicts + report.settled {
    expect glob.fnmatch(overlap.first, overlap.example, glob.Options {})
    expect glob.fnmatch(overlap.second, overlap.example, glob.Options {})
  }
}

test "a small budget never makes the audit wrong, or makes it miss a pair" (additions: Additions) {
  (registry, plain) = build(additions, each(60, 120, 180, 250, 400))
  report = registry.audit()
  for overlap in report.conflicts {
    candidates = plain.candidates_for(overlap.example)
    expect candidates.has(overlap.first) and candidates.has(overlap.second)
  }

  for overlap in report.settled {
    expect not names.any(name => {
      candidates = plain.candidates_for(name)
      candidates.has(overlap.first) and candidates.has(overlap.second)
    })
  }

  listed = (report.conflicts + report.settled).map(overlap => (overlap.first, overlap.second))
    + report.undecided.map(pair => (pair.first, pair.second))
  for b in plain.ids() {
    for a in 0..b {
      if plain.are_unranked(a, b) {
        expect listed.count(pair => pair == (plain.texts[a], plain.texts[b])) == 1
      }
    }
  }
}

test "a pair is undecided with no example just if comparing it is" (additions: Additions) {
  budget = each(0, 60, 120, 180, 250)
  (registry, plain) = build(additions, budget)
  undecided = registry.audit().undecided
  for at, second in plain.texts {
    for first in plain.texts[..at] {
      expect undecided.has(UndecidedPair { first, second, example: none })
        == (narrowest.compare(first, second, budget) is :undecided)
    }
  }
}

test "the hierarchy links each pattern to its nearest containers, which come first" (
  additions: Additions,
) {
  (registry, plain) = build(additions, narrowest.default_budget)
  places = registry.hierarchy()
  expect places.map(place => place.pattern).sorted() == plain.texts.sorted()
  for at, place in places {
    expect place.parents == plain.parents(try plain.texts.find(place.pattern))
    expect place.parents.all(parent => places[..at].any(earlier => earlier.pattern == parent))
  }
}

test "a small budget never gives a false parent, or puts one after its child" (
  additions: Additions,
) {
  (registry, plain) = build(additions, 40 * each(2..10))
  places = registry.hierarchy()
  expect places.map(place => place.pattern).sorted() == plain.texts.sorted()
  for at, place in places {
    for parent in place.parents {
      expect plain.is_narrower(try plain.texts.find(place.pattern), try plain.texts.find(parent))
      expect places[..at].any(earlier => earlier.pattern == parent)
    }
  }
}

test "path patterns are looked up, audited and arranged as in the model" (
  additions: PathAdditions,
) {
  set_time_limit(120s)
  (registry, plain) = build(additions, narrowest.default_budget)
  candidates = List.filled_by(paths.size, at => plain.candidates(at))
  for at, path in paths { expect offered(registry, path) == (candidates[at], true) }

  report = registry.audit()
  expect report.undecided.is_empty()
  for b, second in plain.texts {
    for a, first in plain.texts[..b] {
      ties = candidates.any(ids => ids.has(a) and ids.has(b))
      expect report.conflicts.any(pair => pair.first == first and pair.second == second) == ties
      expect report.settled.any(pair => pair.first == first and pair.second == second)
        == (plain.are_unranked(a, b) and not ties)
    }
  }

  for overlap in report.conflicts + report.settled {
    expect path_model.coverage(overlap.first, [overlap.example]) == [true]
    expect path_model.coverage(overlap.second, [overlap.example]) == [true]
  }

  for overlap in report.conflicts { expect registry.lookup(overlap.example) is :tied(_) }
  for place in registry.hierarchy() {
    expect place.parents == plain.parents(try plain.texts.find(place.pattern))
  }
}

test "a small budget never gives a path a wrong answer, or hides a tie" (
  additions: PathAdditions,
  budget: u8,
) {
  set_time_limit(120s)
  (registry, plain) = build(additions, Size(budget) * 8)
  is_clean = registry.audit().is_clean()
  for at, path in paths {
    (ids, is_decided) = offered(registry, path)
    candidates = plain.candidates(at)
    expect if is_decided { ids == candidates } else { candidates.all(id => ids.has(id)) }
    expect not is_clean or (is_decided and candidates.size <= 1)
  }
}

// Checks a call against the model, and against a twin that states the preferences one at a time.
fn check_prefer_over_all<Style: Syntax>(
  edit registry: Registry<Int, Style>,
  edit plain: Model,
  winner: Size,
  tried: [Text],
) {
  text = copy plain.texts[winner]
  losers = plain.to_prefer_over(winner)
  before = copy registry
  listed = registry.prefer_over_all(text) catch e {
    expect e is BadPreference(refused)
      and plain.texts.find(refused.loser) is some(loser)
      and losers.has(loser)
      and not plain.allows(winner, loser)
    expect registry == before
    return
  }

  expect listed == losers.map(id => plain.texts[id])
  var twin = copy before
  for loser in losers {
    expect plain.allows(winner, loser)
    plain.preferences.add((winner, loser))
    twin.prefer(text, over: plain.texts[loser])
  }

  expect registry == twin
  expect registry.prefer_over_all(text) == []
  for at, name in tried {
    (ids, is_decided) = offered(registry, name)
    expect ids == [winner] or not ids.has(winner)
    expect plain.coverages[winner][at] or (ids, is_decided) == offered(before, name)
    expect not is_decided or ids == plain.candidates(at)
  }
}

type Winners = List<u8> where it.size <= 3

test "a pattern is preferred over all the others as in the model, at any budget" (
  additions: Additions,
  winners: Winners,
) {
  set_time_limit(120s)
  if additions.is_empty() { return }
  var (registry, plain) = build(additions, each(120, 250, narrowest.default_budget))
  for winner in winners {
    check_prefer_over_all(edit registry, edit plain, Size(winner) % plain.texts.size, names)
  }
}

test "a path pattern is preferred over all the others as in the model, at any budget" (
  additions: PathAdditions,
  winners: Winners,
) {
  set_time_limit(120s)
  if additions.is_empty() { return }
  var (registry, plain) = build(additions, each(500, narrowest.default_budget))
  for winner in winners {
    check_prefer_over_all(edit registry, edit plain, Size(winner) % plain.texts.size, paths)
  }
}

test "preferring each pattern over all in turn settles a registry that had no preferences" (
  additions: Additions,
) {
  var (registry, plain) = build(
    additions.map(addition => Addition { ..addition, preference: none }),
    narrowest.default_budget,
  )
  for text in plain.texts { _ = registry.prefer_over_all(text) }
  expect registry.audit().is_clean()
}
