// Records how each pattern relates to every other. A pattern's id is the number of patterns that
// were added before it.
//
// The parts in ranking/ choose a lookup's answer, search for circles and state preferences.
part ranking/choice, ranking/circles, ranking/preferences
part proofs/ranking, proofs/choice, proofs/circles, proofs/preferences

import ./pattern { Pattern }
import ./relation { Relation, is_inside, is_narrower }

// Most pairs are disjoint, so those are left out of the Map.
type Entry { pattern: Pattern, earlier: Map<Size, Relation> }

// Each preference is a winner's id and then a loser's.
type Preferences = Set<(Size, Size)>

pub type Ranking {
  pub readonly budget: Size,
  entries: List<Entry>,
  preferences: Preferences,
  exits: Exits,
}
  // All that's recorded about two patterns is true.
  claim every later, entry in @entries { entry.is_true_of(@entries[..later]) }
  // A pair is only left undecided if comparing it exceeds the budget.
  claim every later, entry in @entries { entry.has_tried(@entries[..later], @budget) }
  // A pair that's known to be disjoint isn't recorded.
  claim every entry in @entries { entry.omits_disjoint() }
  claim every pair in @preferences { pair.0 < @entries.size and pair.1 < @entries.size }
  // No patterns beat each other in a circle, even by containment that wasn't worked out.
  claim has_no_circle(@entries, @preferences)
  // No link is missing from the exits.
  claim @exits.size() == @entries.size
  claim every pair in @preferences {
    @exits.has(pair.0, Stop { id: pair.1 }) or is_recorded_narrower(@entries, pair.0, pair.1)
  }
  claim every later, entry in @entries {
    every id in 0..later {
      has_exits_for(@exits, id, later, entry.earlier.get(id) else :disjoint)
    }
  }

pub fn Ranking.new(budget: Size) -> Ranking {
  Ranking { budget, entries: [], preferences: Set(), exits: Exits.new() }
}

pub fn Ranking.size(self) -> Size { @entries.size }

pub fn Ranking.pattern(self, id: Size) -> read Pattern { @entries[id].pattern }

pub fn Ranking.add(edit self, take pattern: Pattern) {
  claim @size() == (old self).size() + 1 and @pattern(@size() - 1) == old pattern
  claim every id in 0..(old self).size() { @pattern(id) == (old self).pattern(id) }
  claim identical(@preferences, old @preferences) and @budget == old @budget

  later = @entries.size
  var entry = Entry { pattern, earlier: Map() }
  @exits.add_pattern()
  for id, other in @entries {
    invariant entry.pattern == old pattern and entry.is_true_of(@entries[..id])
    invariant entry.has_tried(@entries[..id], @budget) and entry.omits_disjoint()
    invariant every known, _ in entry.earlier { known < id }
    invariant @exits.size() == later + 1 and @exits.keeps(old @exits)
    invariant every i in 0..id {
      has_exits_for(@exits, i, later, entry.earlier.get(i) else :disjoint)
    }

    found = relation.compare(other.pattern, entry.pattern, @budget)
    add_exits(edit @exits, id, later, found)
    if found is not :disjoint { entry.earlier[id] = found }
  }

  spec before = @entries
  @entries.push(entry)
  prove every ids: List<Size> { not is_circle(@entries, @preferences, ids) } by {
    adding_closes_no_circle(before, @entries, @preferences, ids)
  }
}

pub fn Ranking.is_preferred(self, a: Size, b: Size) -> Bool { @preferences.has((a, b)) }

// How the earlier of two patterns stands to the later, or none if they're disjoint.
pub fn Ranking.relation(self, earlier: Size, later: Size) -> read Relation? {
  @entries[later].earlier.get(earlier)
}

pub fn Ranking.is_known_narrower(self, a: Size, b: Size) -> Bool {
  require a < @size() and b < @size()
  claim if result { is_inside(@pattern(a), @pattern(b)) }
  claim if is_inside(@pattern(a), @pattern(b)) { result or @is_undecided(a, b) }

  if a < b { @relation(a, b) is some(:narrower) } else { b < a and @relation(b, a) is some(:wider) }
}

pub fn Ranking.is_undecided(self, a: Size, b: Size) -> Bool {
  a != b and @relation(min(a, b), max(a, b)) is some(:undecided)
}

pub proof fn undecided_means_too_hard(ranking: Ranking, earlier: Size, later: Size) {
  require earlier < later < ranking.size()
  claim ranking.is_undecided(earlier, later)
    == relation.is_too_hard(ranking.pattern(earlier), ranking.pattern(later), ranking.budget)
}

pub fn Ranking.is_known_to_beat(self, a: Size, b: Size) -> Bool {
  @is_known_narrower(a, b) or @is_preferred(a, b)
}

// Either of an undecided pair may be the narrower.
pub fn Ranking.may_beat(self, a: Size, b: Size) -> Bool {
  @is_known_to_beat(a, b) or @is_undecided(a, b)
}

pub fn Ranking.is_known_disjoint(self, a: Size, b: Size) -> Bool {
  require a < @size() and b < @size()
  claim if result { relation.are_disjoint(@pattern(a), @pattern(b)) }

  a != b and @relation(min(a, b), max(a, b)) is none
}

// Returns the patterns that may take a name from this one.
pub fn Ranking.challengers(self, loser: Size) -> List<Size> {
  require loser < @size()
  claim every id: Size { result.has(id) == @is_challenger(id, loser) }

  var ids = List<Size>()
  for id in 0..@size() {
    if @is_challenger(id, loser) { ids.push(id) }
  }

  ids
}

pub fn Ranking.is_challenger(self, id: Size, loser: Size) -> Bool {
  id < @size() and not @is_known_disjoint(id, loser) and @may_beat(id, loser)
}

// The rule for lookups, in terms of what's true and not of what was worked out.
pub spec fn Ranking.beats(self, a: Size, b: Size) -> Bool {
  is_narrower(@pattern(a), @pattern(b)) or @is_preferred(a, b)
}

spec fn has_no_circle(entries: [Entry], preferences: Preferences) -> Bool {
  every ids: List<Size> { not is_circle(entries, preferences, ids) }
}

// Whether each of these patterns is beaten by one of them.
spec fn is_circle(entries: [Entry], preferences: Preferences, ids: [Size]) -> Bool {
  opaque

  not ids.is_empty() and every id in ids {
    any other in ids { outranks(entries, preferences, other, id) }
  }
}

spec fn outranks(entries: [Entry], preferences: Preferences, a: Size, b: Size) -> Bool {
  a < entries.size
    and b < entries.size
    and (is_inside(entries[a].pattern, entries[b].pattern) or preferences.has((a, b)))
}

spec fn Entry.is_true_of(self, others: [Entry]) -> Bool {
  every id, other in others {
    relation.holds(@earlier.get(id) else :disjoint, other.pattern, @pattern)
  }
}

spec fn Entry.has_tried(self, others: [Entry], budget: Size) -> Bool {
  every id, other in others {
    (@earlier.get(id) is some(:undecided)) == relation.is_too_hard(other.pattern, @pattern, budget)
  }
}

spec fn Entry.omits_disjoint(self) -> Bool {
  every id: Size { @earlier.get(id) is not some(:disjoint) }
}

pub spec fn is_increasing(ids: [Size]) -> Bool {
  every j in 0..ids.size {
    every i in 0..j { ids[i] < ids[j] }
  }
}
