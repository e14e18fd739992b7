// Associates names with values through wildcard patterns, such as test_*.txt, or paths with
// values through path patterns, such as src/**/*.{c,h}.
//
// Patterns are ranked by the names that they match, and never by their length or order: one beats
// another if it matches only some of the other's names.

pub module

part proofs/narrowest

import ./audit
import ./hierarchy
import ./ranking { Choice, Obstacle, Ranking }
import ./relation
import ./spelling { is_path }
import ./syntax

pub type BadPattern = syntax.BadPattern
pub type Mistake = syntax.Mistake
pub type BadPathPattern = syntax.BadPathPattern
pub type PathMistake = syntax.PathMistake
pub type Refusal = ranking.Refusal
pub type Relation = relation.Relation

// How a registry reads its patterns. With Paths, they know about folders and braces, and only match
// paths.
pub trait Syntax = syntax.Syntax
pub type Names = syntax.Names
pub type Paths = syntax.Paths

// The work that one comparison may do, unless the caller says otherwise. Everyday patterns need a
// few thousand units for each spelling.
pub const default_budget: Size = 1_000_000

// A pattern is identified by its text, so the same text can't be added twice.
pub data Duplicate { pattern: Text }

Duplicate is Shown {
  fn text(self) -> Text { "the pattern {@pattern} has already been added" }
}

pub data UnknownPattern { pattern: Text }

UnknownPattern is Shown {
  fn text(self) -> Text { "the pattern {@pattern} hasn't been added" }
}

pub data BadPreference { winner: Text, loser: Text, reason: Refusal }

BadPreference is Shown {
  fn text(self) -> Text { "can't prefer {@winner} over {@loser}: {@reason.message}" }
}

pub data Match<Value: Owned> { pattern: Str, value: read Value }

// The lists are in the order that their patterns were added.
pub type Lookup<Value: Owned> =
  | unmatched
  | found(Match<Value>)
  // Two or more patterns match, and nothing that matches beats them.
  | tied(List<Match<Value>>)
  // Nothing is known to beat these two or more, and the answer is among them. But one of them
  // couldn't be compared with another match within the budget.
  | undecided(List<Match<Value>>)

// Two patterns in the order they were added, and a name that matches both.
pub data Overlap { first: Text, second: Text, example: Text }

// There's an example if the two are known to overlap, and the question was whether any name ties.
pub data UndecidedPair { first: Text, second: Text, example: Text? }

// Has every pair of patterns that overlap without either being narrower.
pub data Audit {
  // These need a preference, or a narrower pattern. The example is a name on which they tie.
  conflicts: List<Overlap> = [],
  // No name ties between these, since on each one something beats at least one of the two.
  settled: List<Overlap> = [],
  // A budget ran out, on the pair itself or on a pattern that may take its names. So these may or
  // may not need a preference.
  undecided: List<UndecidedPair> = [],
}

// If this is true, every lookup is either unmatched or found.
pub fn Audit.is_clean(self) -> Bool {
  claim result == (@conflicts.size + @undecided.size == 0)

  @conflicts.is_empty() and @undecided.is_empty()
}

// A pattern's parents strictly contain it, with no other pattern in between.
pub data Placement { pattern: Text, parents: List<Text> }

type Entry<Value: Owned> { pattern: Text, value: Value }

// The entries are indexed by the ranking's ids.
pub type Registry<Value: Owned, Style: Syntax = Names> {
  ranking: Ranking,
  entries: List<Entry<Value>>,
  ids: Map<Text, Size>,
  // The claims below read this, since the prover can't yet take one that names Style.
  has_paths: Bool,
} where has_paths == Style.has_paths
  // The ranking has just the patterns that the entries' texts spell.
  claim @entries.size == @ranking.size()
  claim every id, entry in @entries {
    syntax.spells(entry.pattern, @ranking.pattern(id), @has_paths)
  }
  claim if @has_paths {
    every id in 0..@ranking.size() { @ranking.pattern(id).accepts_only_paths() }
  }
  // Each text leads to its own entry, and no other text leads to any.
  claim every id, entry in @entries { @ids.get(entry.pattern) == id }
  claim every text, id in @ids { id < @entries.size and @entries[id].pattern == text }

// Says how the first pattern stands to the second.
pub fn compare(first: Str, second: Str, budget: Size = default_budget) -> Relation
    fails BadPattern {
  claim fails == (syntax.parse(first) fails BadPattern or syntax.parse(second) fails BadPattern)
  claim if succeeds and syntax.parse(first) returns a and syntax.parse(second) returns b {
    relation.holds(result, a, b) and (result is :undecided) == relation.is_too_hard(a, b, budget)
  }

  relation.compare(syntax.parse(first), syntax.parse(second), budget)
}

// The same for two path patterns.
pub fn compare_paths(first: Str, second: Str, budget: Size = default_budget) -> Relation
    fails BadPathPattern {
  claim fails
    == (syntax.parse_path(first) fails BadPathPattern
      or syntax.parse_path(second) fails BadPathPattern)
  claim if succeeds and syntax.parse_path(first) returns a and syntax.parse_path(second) returns b {
    relation.holds(result, a, b) and (result is :undecided) == relation.is_too_hard(a, b, budget)
  }

  claim if succeeds and result is :equivalent(example) | :overlapping(example) {
    is_path(example.chars.remaining())
  }

  relation.compare(syntax.parse_path(first), syntax.parse_path(second), budget)
}

// The budget is for each comparison of two patterns.
pub fn Registry.new(budget: Size = default_budget) -> Registry<Value, Style> {
  claim result.entries.is_empty() and result.ranking.budget == budget

  Registry { ranking: Ranking.new(budget), entries: [], ids: Map(), has_paths: Style.has_paths }
}

// Compares the pattern with each one that's there already. A failure changes nothing.
pub fn Registry.add(edit self, pattern: Str, take value: Value) fails Style.Failure | Duplicate {
  claim if fails { identical(self, old self) }
  claim (fails Duplicate) == (old @ids).has(pattern)
  claim fails == ((old @ids).has(pattern) or not (Style.parse(pattern) succeeds))
  claim if succeeds {
    identical(@entries, old @entries + [Entry { pattern, value: old value }])
  }

  claim @ranking.budget == old @ranking.budget
  claim every pair: (Size, Size) {
    @ranking.is_preferred(pair.0, pair.1) == (old @ranking).is_preferred(pair.0, pair.1)
  }

  if @ids.has(pattern) { fail Duplicate { pattern } }
  parsed = Style.parse(pattern)
  @ranking.add(parsed)
  @ids[pattern] = @entries.size
  @entries.push(Entry { pattern, value })
}

// Makes `winner` beat `over` on every name that they both match. This can't make a pattern beat a
// narrower one, and a failure changes nothing.
pub fn Registry.prefer(edit self, winner: Str, over: Str) fails UnknownPattern | BadPreference {
  claim never panics
  claim if fails { identical(self, old self) }
  claim identical(@entries, old @entries) and @ranking.budget == old @ranking.budget
  claim (fails UnknownPattern) == not (@ids.has(winner) and @ids.has(over))
  claim if @ids.get(winner) is some(a) and @ids.get(over) is some(b) {
    if (old @ranking).refusal(a, b) is some(refusal) {
      fails BadPreference { reason, .. } and reason == refusal
    } else {
      succeeds and every pair: (Size, Size) {
        @ranking.is_preferred(pair.0, pair.1)
          == (pair == (a, b) or (old @ranking).is_preferred(pair.0, pair.1))
      }
    }
  }

  claim @ranking.keeps_preferred_over_all(old @ranking)

  @ranking.prefer(@id_of(winner), @id_of(over)) catch Refusal(reason) {
    fail BadPreference { winner, loser: over, reason }
  }
}

// Prefers `winner` over each pattern that shares a name with it, and returns those that it didn't
// beat before, in the order they were added. A pattern that already wins over it still does: one
// that's narrower, is preferred over it, or is narrower than one that is. If any other preference
// would be refused, the call fails and changes nothing.
pub fn Registry.prefer_over_all(edit self, winner: Str) -> List<Text>
    fails UnknownPattern | BadPreference {
  spec before = old @ranking

  claim never panics
  claim if fails { identical(self, old self) }
  claim identical(@entries, old @entries) and @ranking.budget == before.budget
  claim (fails UnknownPattern) == not @ids.has(winner)
  claim if succeeds and @ids.get(winner) is some(a) {
    @lists_in_order(result)
      and (every id, entry in @entries {
        result.has(entry.pattern) == before.needs_preference(a, id)
      })
      and every pair: (Size, Size) {
        @ranking.is_preferred(pair.0, pair.1)
          == (before.is_preferred(pair.0, pair.1)
            or (pair.0 == a and before.needs_preference(a, pair.1)))
      }
  }

  // It succeeds just if `prefer` would accept each preference, and each is for a name that's
  // shared.
  claim if succeeds and @ids.get(winner) is some(a) {
    every b in 0..@entries.size {
      if before.needs_preference(a, b) {
        before.refusal(a, b) is none
          and not relation.are_disjoint(before.pattern(a), before.pattern(b))
      }
    }
  }

  claim if fails BadPreference { loser, reason, .. } {
    @ids.get(winner) is some(a)
      and @ids.get(loser) is some(b)
      and before.needs_preference(a, b)
      and before.refusal(a, b) == reason
  }

  // The winner ties with nothing, and the names that it doesn't match are left alone.
  claim if succeeds and @ids.get(winner) is some(a) { @ranking.is_preferred_over_all(a) }
  claim @ranking.keeps_preferred_over_all(before)
  claim if @ids.get(winner) is some(a) {
    every name: List<Char> {
      before.pattern(a).accepts(name) or @ranking.choose(name) == before.choose(name)
    }
  }

  losers = @ranking.prefer_over_all(@id_of(winner)) catch Obstacle { loser, reason } {
    fail BadPreference { winner, loser: @entries[loser].pattern, reason }
  }

  losers.map(id => @entries[id].pattern)
}

// Returns the narrowest pattern that matches the whole name, or the candidates if there isn't one.
pub fn Registry.lookup(self, name: Str) -> Lookup<Value> {
  from self
  claim never panics
  claim terminates
  claim @presents(result, @ranking.choose(name.char_list()))

  // A name never goes to a text that doesn't match it, or past a narrower one that does.
  claim if result is :found(winner) and Style.parse(winner.pattern) returns chosen {
    chosen.accepts(name.char_list()) and every entry in @entries {
      if Style.parse(entry.pattern) returns other {
        not (other.accepts(name.char_list()) and relation.is_narrower(other, chosen))
      }
    }
  }

  // Without this step, the proof of the last claim takes minutes.
  prove every id, entry in @entries {
    if Style.parse(entry.pattern) returns parsed { parsed == @ranking.pattern(id) }
  }

  match @ranking.choose(name.char_list()) {
    :unmatched => :unmatched
    :found(id) => :found(@match_of(id))
    :tied(ids) => :tied(ids.map(id => @match_of(id)))
    :undecided(ids) => :undecided(ids.map(id => @match_of(id)))
  }
}

pub fn Registry.audit(self) -> Audit {
  claim @is_true_report(result)
  claim every second in 0..@entries.size {
    every first in 0..second { @is_reported(result, first, second) }
  }

  findings = audit.findings(@ranking)
  var report = Audit {}
  for done, finding in findings {
    invariant @is_true_report(report)
    invariant every i in 0..done { @is_reported(report, findings[i].first, findings[i].second) }

    (first, second) = (@entries[finding.first].pattern, @entries[finding.second].pattern)
    match finding.verdict {
      :conflict(example) => report.conflicts.push(Overlap { first, second, example })
      :settled(example) => report.settled.push(Overlap { first, second, example })
      :undecided(example) => report.undecided.push(UndecidedPair { first, second, example })
    }
  }

  report
}

// Returns every pattern, each after all of its parents. Preferences play no part. A pair that the
// audit calls undecided isn't linked, so a parent may then have a pattern in between after all.
pub fn Registry.hierarchy(self) -> List<Placement> {
  claim never panics
  claim if hierarchy.arrange(@ranking) returns places {
    result.size == places.size and every at, place in places { @is_placement_of(result[at], place) }
  }

  hierarchy.arrange(@ranking).map(place => Placement {
    pattern: @entries[place.id].pattern,
    parents: place.parents.map(id => @entries[id].pattern),
  })
}

fn Registry.id_of(self, pattern: Str) -> Size {
  @ids.get(pattern) else fail UnknownPattern { pattern }
}

fn Registry.match_of(self, id: Size) -> Match<Value> {
  Match { pattern: @entries[id].pattern, value: @entries[id].value }
}

// Whether a lookup's answer is the ranking's choice, with each id's own text and value.
spec fn Registry.presents(self, answer: Lookup<Value>, choice: Choice) -> Bool {
  match choice {
    :unmatched => answer is :unmatched
    :found(id) => answer is :found(winner) and @is_match_of(winner, id)
    :tied(ids) => answer is :tied(matches) and @are_matches_of(matches, ids)
    :undecided(ids) => answer is :undecided(matches) and @are_matches_of(matches, ids)
  }
}

spec fn Registry.are_matches_of(self, matches: [Match<Value>], ids: [Size]) -> Bool {
  matches.size == ids.size and every at, id in ids { @is_match_of(matches[at], id) }
}

spec fn Registry.is_match_of(self, offered: Match<Value>, id: Size) -> Bool {
  id < @entries.size
    and offered.pattern == @entries[id].pattern
    and identical(offered.value, @entries[id].value)
}

// Whether these texts have all been added, and in this order.
spec fn Registry.lists_in_order(self, texts: [Text]) -> Bool {
  (every text in texts { @ids.has(text) }) and every j in 0..texts.size {
    every i in 0..j {
      @ids.get(texts[i]) is some(a) and @ids.get(texts[j]) is some(b) and a < b
    }
  }
}

// Whether each pair in the report belongs in the list that it's in.
spec fn Registry.is_true_report(self, report: Audit) -> Bool {
  (every pair in report.conflicts {
    @is_verdict(pair.first, pair.second, :conflict(pair.example))
  })
    and (every pair in report.settled {
      @is_verdict(pair.first, pair.second, :settled(pair.example))
    })
    and (every pair in report.undecided {
      @is_verdict(pair.first, pair.second, :undecided(pair.example))
    })
}

spec fn Registry.is_verdict(self, a: Str, b: Str, verdict: audit.Verdict) -> Bool {
  @ids.get(a) is some(first)
    and @ids.get(b) is some(second)
    and audit.Finding { first, second, verdict }.is_true_of(@ranking)
}

// Whether the report has this pair, if it needs to.
spec fn Registry.is_reported(self, report: Audit, first: Size, second: Size) -> Bool {
  if first < second < @entries.size and audit.needs_finding(@ranking, first, second) {
    report.mentions(@entries[first].pattern, @entries[second].pattern)
  } else {
    true
  }
}

spec fn Audit.mentions(self, first: Str, second: Str) -> Bool {
  (any pair in @conflicts { pair.first == first and pair.second == second })
    or (any pair in @settled { pair.first == first and pair.second == second })
    or (any pair in @undecided { pair.first == first and pair.second == second })
}

spec fn Registry.is_placement_of(self, placement: Placement, place: hierarchy.Place) -> Bool {
  @ids.get(placement.pattern) == place.id
    and placement.parents.size == place.parents.size
    and every at, id in place.parents { @ids.get(placement.parents[at]) == id }
}
