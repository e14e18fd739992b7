// Associates names with values through wildcard patterns, such as test_*.txt.
//
// Patterns are ranked by the names that they match, and never by their length or order: one beats
// another if it matches only some of the other's names.

pub module

import ./audit
import ./hierarchy
import ./ranking { Ranking }
import ./relation
import ./syntax

pub type BadPattern = syntax.BadPattern
pub type Mistake = syntax.Mistake
pub type Refusal = ranking.Refusal
pub type Relation = relation.Relation

// The work that one comparison may do, unless the caller says otherwise. Everyday patterns need a
// few thousand units.
pub const default_budget: Size = 1_000_000

// A pattern is identified by its text, so the same text can't be added twice.
pub data Duplicate { pattern: Text }

Duplicate is Shown {
  fn text(self) -> Text { "the pattern {@pattern} has already been added" }
}

pub data UnknownPattern { pattern: Text }

UnknownPattern is Shown {
  fn text(self) -> Text { "the pattern {@pattern} hasn't been added" }
}

pub data BadPreference { winner: Text, loser: Text, reason: Refusal }

BadPreference is Shown {
  fn text(self) -> Text { "can't prefer {@winner} over {@loser}: {@reason.message}" }
}

pub data Match<Value: Owned> { pattern: Str, value: read Value }

// The lists are in the order that their patterns were added.
pub type Lookup<Value: Owned> =
  | unmatched
  | found(Match<Value>)
  // Two or more patterns match, and nothing that matches beats them.
  | tied(List<Match<Value>>)
  // The answer is among these, but two of them couldn't be compared within the budget.
  | undecided(List<Match<Value>>)

// Two patterns in the order they were added, and a name that matches both.
pub data Overlap { first: Text, second: Text, example: Text }

// There's an example if the two are known to overlap, and the question was whether any name ties.
pub data UndecidedPair { first: Text, second: Text, example: Text? }

// Has every pair of patterns that overlap without either being narrower.
pub data Audit {
  // These need a preference, or a narrower pattern. The example is a name on which they tie.
  conflicts: List<Overlap> = [],
  // No name ties between these, since on each one something beats at least one of the two.
  settled: List<Overlap> = [],
  // The budget ran out, so these may or may not need a preference.
  undecided: List<UndecidedPair> = [],
}

// If this is true, every lookup is either unmatched or found.
pub fn Audit.is_clean(self) -> Bool { @conflicts.is_empty() and @undecided.is_empty() }

// A pattern's parents strictly contain it, with no other pattern in between.
pub data Placement { pattern: Text, parents: List<Text> }

type Entry<Value: Owned> { pattern: Text, value: Value }

// The entries are indexed by the ranking's ids.
pub type Registry<Value: Owned> {
  ranking: Ranking,
  entries: List<Entry<Value>>,
  ids: Map<Text, Size>,
}

// Says how the first pattern stands to the second.
pub fn compare(first: Str, second: Str, budget: Size = default_budget) -> Relation
    fails BadPattern {
  relation.compare(syntax.parse(first), syntax.parse(second), budget)
}

// The budget is for each comparison of two patterns.
pub fn Registry.new(budget: Size = default_budget) -> Registry<Value> {
  Registry { ranking: Ranking.new(budget), entries: [], ids: Map() }
}

// Compares the pattern with each one that's there already. A failure changes nothing.
pub fn Registry.add(edit self, pattern: Str, take value: Value) fails BadPattern | Duplicate {
  claim if fails { identical(self, old self) }

  if @ids.has(pattern) { fail Duplicate { pattern } }
  parsed = syntax.parse(pattern)
  @ranking.add(parsed)
  @ids[pattern] = @entries.size
  @entries.push(Entry { pattern, value })
}

// Makes `winner` beat `over` on every name that they both match. This can't make a pattern beat a
// narrower one, and a failure changes nothing.
pub fn Registry.prefer(edit self, winner: Str, over: Str) fails UnknownPattern | BadPreference {
  claim if fails { identical(self, old self) }

  @ranking.prefer(@id_of(winner), @id_of(over)) catch Refusal(reason) {
    fail BadPreference { winner, loser: over, reason }
  }
}

// Returns the narrowest pattern that matches the whole name, or the candidates if there isn't one.
pub fn Registry.lookup(self, name: Str) -> Lookup<Value> {
  from self

  match @ranking.choose(name.char_list()) {
    :unmatched => :unmatched
    :found(id) => :found(@match_of(id))
    :tied(ids) => :tied(ids.map(id => @match_of(id)))
    :undecided(ids) => :undecided(ids.map(id => @match_of(id)))
  }
}

pub fn Registry.audit(self) -> Audit {
  var report = Audit {}
  for finding in audit.findings(@ranking) {
    (first, second) = (@entries[finding.first].pattern, @entries[finding.second].pattern)
    match finding.verdict {
      :conflict(example) => report.conflicts.push(Overlap { first, second, example })
      :settled(example) => report.settled.push(Overlap { first, second, example })
      :undecided(example) => report.undecided.push(UndecidedPair { first, second, example })
    }
  }

  report
}

// Returns every pattern, each after all of its parents. Preferences play no part. A pair that the
// audit calls undecided isn't linked, so a parent may then have a pattern in between after all.
pub fn Registry.hierarchy(self) -> List<Placement> {
  hierarchy.arrange(@ranking).map(place => Placement {
    pattern: @entries[place.id].pattern,
    parents: place.parents.map(id => @entries[id].pattern),
  })
}

fn Registry.id_of(self, pattern: Str) -> Size {
  @ids.get(pattern) else fail UnknownPattern { pattern }
}

fn Registry.match_of(self, id: Size) -> Match<Value> {
  Match { pattern: @entries[id].pattern, value: @entries[id].value }
}
