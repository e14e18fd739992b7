// Keeps how each pattern relates to every other, and chooses among those that match a name. A
// pattern's id is the number of patterns that were added before it.
part ranking/choice, ranking/circles
part proofs/ranking, proofs/choice, proofs/circles

import ./pattern { Pattern }
import ./relation { Relation, is_inside, is_narrower }

// Most pairs are disjoint, so those are left out of the Map.
type Entry { pattern: Pattern, earlier: Map<Size, Relation> }

// Each preference is a winner's id and then a loser's.
type Preferences = Set<(Size, Size)>

pub type Ranking {
  pub readonly budget: Size,
  entries: List<Entry>,
  preferences: Preferences,
  exits: Exits,
}
  // All that's recorded about two patterns is true.
  claim every later, entry in @entries { entry.is_true_of(@entries[..later]) }
  // A pair is only left undecided if comparing it exceeds the budget.
  claim every later, entry in @entries { entry.has_tried(@entries[..later], @budget) }
  // A pair that's known to be disjoint isn't recorded.
  claim every entry in @entries { entry.omits_disjoint() }
  claim every pair in @preferences { pair.0 < @entries.size and pair.1 < @entries.size }
  // No patterns beat each other in a circle, even by containment that wasn't worked out.
  claim has_no_circle(@entries, @preferences)
  // No link is missing from the exits.
  claim @exits.size() == @entries.size
  claim every pair in @preferences {
    @exits.has(pair.0, Stop { id: pair.1 }) or is_recorded_narrower(@entries, pair.0, pair.1)
  }
  claim every later, entry in @entries {
    every id in 0..later {
      has_exits_for(@exits, id, later, entry.earlier.get(id) else :disjoint)
    }
  }

pub table Refusal | message: Str {
  circular        | "it's the same pattern, or is already beaten by it, perhaps through others"
  undecided       | "a comparison exceeded its budget, so that might go against a narrower pattern"
}

// One of several preferences, and why it can't be stated.
pub data Obstacle { loser: Size, reason: Refusal }

pub fn Ranking.new(budget: Size) -> Ranking {
  Ranking { budget, entries: [], preferences: Set(), exits: Exits.new() }
}

pub fn Ranking.size(self) -> Size { @entries.size }

pub fn Ranking.pattern(self, id: Size) -> read Pattern { @entries[id].pattern }

pub fn Ranking.add(edit self, take pattern: Pattern) {
  claim @size() == (old self).size() + 1 and @pattern(@size() - 1) == old pattern
  claim every id in 0..(old self).size() { @pattern(id) == (old self).pattern(id) }
  claim identical(@preferences, old @preferences) and @budget == old @budget

  later = @entries.size
  var entry = Entry { pattern, earlier: Map() }
  @exits.add_pattern()
  for id, other in @entries {
    invariant entry.pattern == old pattern and entry.is_true_of(@entries[..id])
    invariant entry.has_tried(@entries[..id], @budget) and entry.omits_disjoint()
    invariant every known, _ in entry.earlier { known < id }
    invariant @exits.size() == later + 1 and @exits.keeps(old @exits)
    invariant every i in 0..id {
      has_exits_for(@exits, i, later, entry.earlier.get(i) else :disjoint)
    }

    found = relation.compare(other.pattern, entry.pattern, @budget)
    add_exits(edit @exits, id, later, found)
    if found is not :disjoint { entry.earlier[id] = found }
  }

  spec before = @entries
  @entries.push(entry)
  prove every ids: List<Size> { not is_circle(@entries, @preferences, ids) } by {
    adding_closes_no_circle(before, @entries, @preferences, ids)
  }
}

// If patterns beat each other in a circle, a name that they all match would have no candidate. An
// undecided pair counts as a link each way, since either of the two may be the narrower.
pub fn Ranking.prefer(edit self, winner: Size, loser: Size) fails Refusal {
  require winner < @size() and loser < @size()
  claim if fails { identical(self, old self) }
  claim identical(self, Ranking { ..old self, preferences: @preferences, exits: @exits })
  claim if succeeds {
    every pair: (Size, Size) {
      @is_preferred(pair.0, pair.1) == (pair == (winner, loser) or (old @preferences).has(pair))
    }
  }

  claim match (old self).refusal(winner, loser) {
    none => succeeds
    some(:circular) => fails :circular
    some(:undecided) => fails :undecided
  }

  claim @keeps_preferred_over_all(old self)

  spec before = self
  if @is_preferred(winner, loser) { return }
  if not @is_known_narrower(winner, loser) {
    if @has_chain(loser, winner, :known) { fail :circular }
    if @has_chain(loser, winner, :possible) { fail :undecided }
  }

  @record(winner, loser)
  proof more_preferences_keep_it_over_all(before, self)
}

// States a preference over each pattern that needs one, and returns those patterns. They can all be
// checked first, since a chain that ends at the winner never needs a link that leaves it.
pub fn Ranking.prefer_over_all(edit self, winner: Size) -> List<Size> fails Obstacle {
  require winner < @size()
  claim if fails { identical(self, old self) }
  claim identical(self, Ranking { ..old self, preferences: @preferences, exits: @exits })
  claim if succeeds {
    is_increasing(result)
      and (every id: Size { result.has(id) == (old self).needs_preference(winner, id) })
      and (every id in result { (old self).refusal(winner, id) is none })
      and (every id in result { not relation.are_disjoint(@pattern(winner), @pattern(id)) })
      and @adds_preferences(old self, winner, result)
  }

  claim if fails Obstacle { loser, reason } {
    @needs_preference(winner, loser) and @refusal(winner, loser) == reason
  }

  claim if succeeds { @is_preferred_over_all(winner) }
  claim @keeps_preferred_over_all(old self)
  claim every name: List<Char> {
    @pattern(winner).accepts(name) or @choose(name) == (old self).choose(name)
  }

  spec before = self
  losers = @needing_preference(winner)
  if @first_leading_to(losers, winner, :known) is some(loser) {
    fail Obstacle { loser, reason: :circular }
  }

  if @first_leading_to(losers, winner, :possible) is some(loser) {
    fail Obstacle { loser, reason: :undecided }
  }

  prove every id in losers { not relation.are_disjoint(@pattern(winner), @pattern(id)) } by {
    acceptable_loser_overlaps(self, winner, id)
  }

  for done, loser in losers {
    invariant @adds_preferences(before, winner, losers[..done])
    invariant every id in losers { not @leads_to(id, winner, :possible) }

    spec previous = self
    @record(winner, loser)
    prove every id in losers { not @leads_to(id, winner, :possible) } by {
      preferring_opens_no_way_back(previous, self, winner, loser, id)
    }
  }

  proof more_preferences_keep_it_over_all(before, self)
  prove every id in 0..@size() { not @needs_preference(winner, id) } by {
    more_preferences_add_no_need(before, self, winner, id)
    prove if losers.has(id) { @is_preferred(winner, id) }
  }

  prove every name: List<Char> {
    if not @pattern(winner).accepts(name) { @choose(name) == before.choose(name) }
  } by {
    other_names_keep_their_choice(before, self, winner, name)
  }

  losers
}

fn Ranking.record(edit self, winner: Size, loser: Size) {
  proved require winner < @size() and loser < @size()
  proved require @is_known_to_beat(winner, loser) or not @leads_to(loser, winner, :possible)
  claim identical(self, Ranking { ..old self, preferences: @preferences, exits: @exits })
  claim every pair: (Size, Size) {
    @is_preferred(pair.0, pair.1) == (pair == (winner, loser) or (old @preferences).has(pair))
  }

  spec before = self

  // A preference that containment already gives is no link, and wasn't checked for a circle.
  if not @is_known_narrower(winner, loser) { @exits.add(winner, Stop { id: loser }) }
  @preferences.add((winner, loser))
  proof allowed_preference_is_safe(before, @preferences, winner, loser)
}

// Returns the patterns that may share a name with the winner, where neither wins over the other
// yet.
fn Ranking.needing_preference(self, winner: Size) -> List<Size> {
  require winner < @size()
  claim every id: Size { result.has(id) == @needs_preference(winner, id) }
  claim is_increasing(result)

  var superiors = List<Size>()
  for id in 0..@size() {
    if @is_preferred(id, winner) { superiors.push(id) }
  }

  prove every id: Size { superiors.has(id) == @is_preferred(id, winner) }
  var ids = List<Size>()
  for id in 0..@size() {
    invariant every other: Size {
      ids.has(other) == (other < id and @needs_preference(winner, other))
    }

    if id == winner or @is_known_disjoint(id, winner) { continue }
    if @is_known_to_beat(winner, id) or @is_known_to_beat(id, winner) { continue }

    // The winner has already lost every name of a pattern that's inside one of its superiors.
    has_lost = superiors.any(superior => @is_known_narrower(id, superior))
    if not has_lost { ids.push(id) }
  }

  ids
}

// The rule for preferring over all: which patterns get a preference.
pub spec fn Ranking.needs_preference(self, winner: Size, id: Size) -> Bool {
  winner < @size()
    and id < @size()
    and id != winner
    and not @is_known_disjoint(id, winner)
    and not @is_known_to_beat(winner, id)
    and not @is_known_to_win_over(id, winner)
}

pub spec fn Ranking.is_known_to_win_over(self, a: Size, b: Size) -> Bool {
  a < @size()
    and b < @size()
    and (@is_known_to_beat(a, b)
      or any wider in 0..@size() { @is_known_narrower(a, wider) and @is_preferred(wider, b) })
}

// Whether this pattern has nothing left to be preferred over, as after `prefer_over_all`.
pub spec fn Ranking.is_preferred_over_all(self, winner: Size) -> Bool {
  winner < @size() and every id in 0..@size() { not @needs_preference(winner, id) }
}

pub spec fn Ranking.keeps_preferred_over_all(self, before: Ranking) -> Bool {
  every id in 0..before.size() {
    if before.is_preferred_over_all(id) { @is_preferred_over_all(id) }
  }
}

// Whether the preferences are the earlier ones, and the winner's over each of these losers.
pub spec fn Ranking.adds_preferences(self, before: Ranking, winner: Size, losers: [Size]) -> Bool {
  every pair: (Size, Size) {
    @is_preferred(pair.0, pair.1)
      == (before.is_preferred(pair.0, pair.1) or (pair.0 == winner and losers.has(pair.1)))
  }
}

// The rule for preferences: why one is refused, or none if it's accepted.
pub spec fn Ranking.refusal(self, winner: Size, loser: Size) -> Refusal? {
  if winner < @size() and loser < @size() and @is_known_to_beat(winner, loser) { return none }
  if @leads_to(loser, winner, :known) { return :circular }
  if @leads_to(loser, winner, :possible) { :undecided } else { none }
}

pub fn Ranking.is_preferred(self, a: Size, b: Size) -> Bool { @preferences.has((a, b)) }

// How the earlier of two patterns stands to the later, or none if they're disjoint.
pub fn Ranking.relation(self, earlier: Size, later: Size) -> read Relation? {
  @entries[later].earlier.get(earlier)
}

pub fn Ranking.is_known_narrower(self, a: Size, b: Size) -> Bool {
  require a < @size() and b < @size()
  claim if result { is_inside(@pattern(a), @pattern(b)) }
  claim if is_inside(@pattern(a), @pattern(b)) { result or @is_undecided(a, b) }

  if a < b { @relation(a, b) is some(:narrower) } else { b < a and @relation(b, a) is some(:wider) }
}

pub fn Ranking.is_undecided(self, a: Size, b: Size) -> Bool {
  a != b and @relation(min(a, b), max(a, b)) is some(:undecided)
}

pub proof fn undecided_means_too_hard(ranking: Ranking, earlier: Size, later: Size) {
  require earlier < later < ranking.size()
  claim ranking.is_undecided(earlier, later)
    == relation.is_too_hard(ranking.pattern(earlier), ranking.pattern(later), ranking.budget)
}

pub fn Ranking.is_known_to_beat(self, a: Size, b: Size) -> Bool {
  @is_known_narrower(a, b) or @is_preferred(a, b)
}

// Either of an undecided pair may be the narrower.
pub fn Ranking.may_beat(self, a: Size, b: Size) -> Bool {
  @is_known_to_beat(a, b) or @is_undecided(a, b)
}

pub fn Ranking.is_known_disjoint(self, a: Size, b: Size) -> Bool {
  require a < @size() and b < @size()
  claim if result { relation.are_disjoint(@pattern(a), @pattern(b)) }

  a != b and @relation(min(a, b), max(a, b)) is none
}

// Returns the patterns that may take a name from this one.
pub fn Ranking.challengers(self, loser: Size) -> List<Size> {
  require loser < @size()
  claim every id: Size { result.has(id) == @is_challenger(id, loser) }

  var ids = List<Size>()
  for id in 0..@size() {
    if @is_challenger(id, loser) { ids.push(id) }
  }

  ids
}

pub fn Ranking.is_challenger(self, id: Size, loser: Size) -> Bool {
  id < @size() and not @is_known_disjoint(id, loser) and @may_beat(id, loser)
}

// The rule for lookups, in terms of what's true and not of what was worked out.
pub spec fn Ranking.beats(self, a: Size, b: Size) -> Bool {
  is_narrower(@pattern(a), @pattern(b)) or @is_preferred(a, b)
}

spec fn has_no_circle(entries: [Entry], preferences: Preferences) -> Bool {
  every ids: List<Size> { not is_circle(entries, preferences, ids) }
}

// Whether each of these patterns is beaten by one of them.
spec fn is_circle(entries: [Entry], preferences: Preferences, ids: [Size]) -> Bool {
  opaque

  not ids.is_empty() and every id in ids {
    any other in ids { outranks(entries, preferences, other, id) }
  }
}

spec fn outranks(entries: [Entry], preferences: Preferences, a: Size, b: Size) -> Bool {
  a < entries.size
    and b < entries.size
    and (is_inside(entries[a].pattern, entries[b].pattern) or preferences.has((a, b)))
}

spec fn Entry.is_true_of(self, others: [Entry]) -> Bool {
  every id, other in others {
    relation.holds(@earlier.get(id) else :disjoint, other.pattern, @pattern)
  }
}

spec fn Entry.has_tried(self, others: [Entry], budget: Size) -> Bool {
  every id, other in others {
    (@earlier.get(id) is some(:undecided)) == relation.is_too_hard(other.pattern, @pattern, budget)
  }
}

spec fn Entry.omits_disjoint(self) -> Bool {
  every id: Size { @earlier.get(id) is not some(:disjoint) }
}

pub spec fn is_increasing(ids: [Size]) -> Bool {
  every j in 0..ids.size {
    every i in 0..j { ids[i] < ids[j] }
  }
}
