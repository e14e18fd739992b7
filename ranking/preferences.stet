// States preferences, one at a time or for one pattern over all, and refuses any that might close a
// circle.
part of ranking

pub table Refusal | message: Str {
  circular        | "it's the same pattern, or is already beaten by it, perhaps through others"
  undecided       | "a comparison exceeded its budget, so that might go against a narrower pattern"
}

// One of several preferences, and why it can't be stated.
pub data Obstacle { loser: Size, reason: Refusal }

// If patterns beat each other in a circle, a name that they all match would have no candidate. An
// undecided pair counts as a link each way, since either of the two may be the narrower.
pub fn Ranking.prefer(edit self, winner: Size, loser: Size) fails Refusal {
  require winner < @size() and loser < @size()
  claim if fails { identical(self, old self) }
  claim identical(self, Ranking { ..old self, preferences: @preferences, exits: @exits })
  claim if succeeds {
    every pair: (Size, Size) {
      @is_preferred(pair.0, pair.1) == (pair == (winner, loser) or (old @preferences).has(pair))
    }
  }

  claim match (old self).refusal(winner, loser) {
    none => succeeds
    some(:circular) => fails :circular
    some(:undecided) => fails :undecided
  }

  claim @keeps_preferred_over_all(old self)

  spec before = self
  if @is_preferred(winner, loser) { return }
  if not @is_known_narrower(winner, loser) {
    if @first_leading_to([loser], winner, :known) is not none { fail :circular }
    if @first_leading_to([loser], winner, :possible) is not none { fail :undecided }
  }

  @record(winner, loser)
  proof more_preferences_keep_it_over_all(before, self)
}

// States a preference over each pattern that needs one, and returns those patterns. They can all be
// checked first, since a chain that ends at the winner never needs a link that leaves it.
pub fn Ranking.prefer_over_all(edit self, winner: Size) -> List<Size> fails Obstacle {
  require winner < @size()
  claim if fails { identical(self, old self) }
  claim identical(self, Ranking { ..old self, preferences: @preferences, exits: @exits })
  claim if succeeds {
    is_increasing(result)
      and (every id: Size { result.has(id) == (old self).needs_preference(winner, id) })
      and (every id in result { (old self).refusal(winner, id) is none })
      and (every id in result { not relation.are_disjoint(@pattern(winner), @pattern(id)) })
      and @adds_preferences(old self, winner, result)
  }

  claim if fails Obstacle { loser, reason } {
    @needs_preference(winner, loser) and @refusal(winner, loser) == reason
  }

  claim if succeeds { @is_preferred_over_all(winner) }
  claim @keeps_preferred_over_all(old self)
  claim every name: List<Char> {
    @pattern(winner).accepts(name) or @choose(name) == (old self).choose(name)
  }

  spec before = self
  losers = @needing_preference(winner)
  if @first_leading_to(losers, winner, :known) is some(loser) {
    fail Obstacle { loser, reason: :circular }
  }

  if @first_leading_to(losers, winner, :possible) is some(loser) {
    fail Obstacle { loser, reason: :undecided }
  }

  prove every id in losers { not relation.are_disjoint(@pattern(winner), @pattern(id)) } by {
    acceptable_loser_overlaps(self, winner, id)
  }

  for done, loser in losers {
    invariant @adds_preferences(before, winner, losers[..done])
    invariant every id in losers { not @leads_to(id, winner, :possible) }

    spec previous = self
    @record(winner, loser)
    prove every id in losers { not @leads_to(id, winner, :possible) } by {
      preferring_opens_no_way_back(previous, self, winner, loser, id)
    }
  }

  proof more_preferences_keep_it_over_all(before, self)
  prove every id in 0..@size() { not @needs_preference(winner, id) } by {
    more_preferences_add_no_need(before, self, winner, id)
    prove if losers.has(id) { @is_preferred(winner, id) }
  }

  prove every name: List<Char> {
    if not @pattern(winner).accepts(name) { @choose(name) == before.choose(name) }
  } by {
    other_names_keep_their_choice(before, self, winner, name)
  }

  losers
}

fn Ranking.record(edit self, winner: Size, loser: Size) {
  proved require winner < @size() and loser < @size()
  proved require @is_known_to_beat(winner, loser) or not @leads_to(loser, winner, :possible)
  claim identical(self, Ranking { ..old self, preferences: @preferences, exits: @exits })
  claim every pair: (Size, Size) {
    @is_preferred(pair.0, pair.1) == (pair == (winner, loser) or (old @preferences).has(pair))
  }

  spec before = self

  // A preference that containment already gives is no link, and wasn't checked for a circle.
  if not @is_known_narrower(winner, loser) { @exits.add(winner, Stop { id: loser }) }
  @preferences.add((winner, loser))
  proof allowed_preference_is_safe(before, @preferences, winner, loser)
}

// Returns the patterns that may share a name with the winner, where neither wins over the other
// yet.
fn Ranking.needing_preference(self, winner: Size) -> List<Size> {
  require winner < @size()
  claim every id: Size { result.has(id) == @needs_preference(winner, id) }
  claim is_increasing(result)

  var superiors = List<Size>()
  for id in 0..@size() {
    if @is_preferred(id, winner) { superiors.push(id) }
  }

  prove every id: Size { superiors.has(id) == @is_preferred(id, winner) }
  var ids = List<Size>()
  for id in 0..@size() {
    invariant every other: Size {
      ids.has(other) == (other < id and @needs_preference(winner, other))
    }

    if id == winner or @is_known_disjoint(id, winner) { continue }
    if @is_known_to_beat(winner, id) or @is_known_to_beat(id, winner) { continue }

    // The winner has already lost every name of a pattern that's inside one of its superiors.
    has_lost = superiors.any(superior => @is_known_narrower(id, superior))
    if not has_lost { ids.push(id) }
  }

  ids
}

// The rule for preferring over all: which patterns get a preference.
pub spec fn Ranking.needs_preference(self, winner: Size, id: Size) -> Bool {
  winner < @size()
    and id < @size()
    and id != winner
    and not @is_known_disjoint(id, winner)
    and not @is_known_to_beat(winner, id)
    and not @is_known_to_win_over(id, winner)
}

pub spec fn Ranking.is_known_to_win_over(self, a: Size, b: Size) -> Bool {
  a < @size()
    and b < @size()
    and (@is_known_to_beat(a, b)
      or any wider in 0..@size() { @is_known_narrower(a, wider) and @is_preferred(wider, b) })
}

// Whether this pattern has nothing left to be preferred over, as after `prefer_over_all`.
pub spec fn Ranking.is_preferred_over_all(self, winner: Size) -> Bool {
  winner < @size() and every id in 0..@size() { not @needs_preference(winner, id) }
}

pub spec fn Ranking.keeps_preferred_over_all(self, before: Ranking) -> Bool {
  every id in 0..before.size() {
    if before.is_preferred_over_all(id) { @is_preferred_over_all(id) }
  }
}

// Whether the preferences are the earlier ones, and the winner's over each of these losers.
pub spec fn Ranking.adds_preferences(self, before: Ranking, winner: Size, losers: [Size]) -> Bool {
  every pair: (Size, Size) {
    @is_preferred(pair.0, pair.1)
      == (before.is_preferred(pair.0, pair.1) or (pair.0 == winner and losers.has(pair.1)))
  }
}

// The rule for preferences: why one is refused, or none if it's accepted.
pub spec fn Ranking.refusal(self, winner: Size, loser: Size) -> Refusal? {
  if winner < @size() and loser < @size() and @is_known_to_beat(winner, loser) { return none }
  if @leads_to(loser, winner, :known) { return :circular }
  if @leads_to(loser, winner, :possible) { :undecided } else { none }
}
