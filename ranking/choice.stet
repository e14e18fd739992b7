// Chooses a lookup's answer from among the patterns that match a name.
part of ranking

// Each list of ids is in increasing order.
pub type Choice = unmatched | found(Size) | tied(List<Size>) | undecided(List<Size>)

// A candidate matches the name, and nothing that beats it does.
pub spec fn Ranking.is_candidate(self, id: Size, name: [Char]) -> Bool {
  id < @size()
    and @pattern(id).accepts(name)
    and every other in 0..@size() { not (@pattern(other).accepts(name) and @beats(other, id)) }
}

// A leader matches the name, and nothing that's known to beat it does.
spec fn Ranking.is_leader(self, id: Size, name: [Char]) -> Bool {
  id < @size() and @pattern(id).accepts(name) and every other in 0..@size() {
    not (@pattern(other).accepts(name) and @is_known_to_beat(other, id))
  }
}

// Whether a leader couldn't be compared with some pattern that matches the name.
spec fn Ranking.is_doubtful(self, name: [Char]) -> Bool {
  any id in 0..@size() {
    @is_leader(id, name)
      and any other in 0..@size() { @pattern(other).accepts(name) and @is_undecided(other, id) }
  }
}

pub fn Ranking.choose(self, name: [Char]) -> Choice {
  claim (result is :unmatched) == every id in 0..@size() { not @pattern(id).accepts(name) }

  // Any other answer is just the leaders, and it's only undecided for a reason.
  claim if result is :found(winner) {
    every id: Size { @is_leader(id, name) == (id == winner) }
  }

  claim if result is :tied(ids) | :undecided(ids) {
    ids.size > 1
      and is_increasing(ids)
      and (every id: Size { @is_leader(id, name) == ids.has(id) })
      and (result is :undecided(_)) == @is_doubtful(name)
  }

  // A decided answer is just the candidates, and an undecided one leaves none out.
  claim match result {
    :unmatched => true
    :found(winner) => every id: Size { @is_candidate(id, name) == (id == winner) }
    :tied(ids) => every id: Size { @is_candidate(id, name) == ids.has(id) }
    :undecided(ids) => every id: Size {
      if @is_candidate(id, name) { ids.has(id) }
    }
  }

  // Whatever is preferred, a name never goes to a pattern when a narrower one matches it.
  claim if result is :found(winner) {
    every id in 0..@size() {
      not (@pattern(id).accepts(name) and is_narrower(@pattern(id), @pattern(winner)))
    }
  }

  matches = @matching(name)
  if matches.is_empty() { return :unmatched }
  leaders = @unbeaten(matches)
  prove every id: Size {
    if @is_candidate(id, name) { leaders.has(id) }
  }

  // Some match is a candidate, so a lone leader has won whatever is undecided.
  proof some_match_is_a_candidate(self, matches, name)
  if leaders is [winner] { return :found(winner) }
  if @has_doubt(leaders, matches) { return :undecided(leaders) }
  prove every id in leaders { @is_candidate(id, name) } by {
    prove every other in matches { not @beats(other, id) } by {
      beating_is_noticed(self, other, id, name)
    }
  }

  :tied(leaders)
}

fn Ranking.unbeaten(self, matches: [Size]) -> List<Size> {
  proved require every id in matches { id < @size() }
  claim every id: Size {
    result.has(id)
      == (matches.has(id) and every other in matches { not @is_known_to_beat(other, id) })
  }

  claim if is_increasing(matches) { is_increasing(result) }

  matches.filter(id => not matches.any(other => @is_known_to_beat(other, id)))
}

// Whether some match may be narrower than a leader, for all that we know.
fn Ranking.has_doubt(self, leaders: [Size], matches: [Size]) -> Bool {
  proved require every id in matches { id < @size() }, every id in leaders { id < @size() }
  claim never panics

  leaders.any(leader => matches.any(id => @is_undecided(id, leader)))
}

fn Ranking.matching(self, name: [Char]) -> List<Size> {
  claim every id: Size {
    result.has(id) == (id < @size() and @pattern(id).accepts(name))
  }

  claim is_increasing(result)

  var ids = List<Size>()
  for id, entry in @entries {
    if entry.pattern.matches(name) { ids.push(id) }
  }

  ids
}
