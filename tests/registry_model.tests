// A slow and obvious model of a registry, which shares no code with the package. It knows a pattern
// only by which of a list of names it matches.
import glob
import ../model

pub data Model {
  texts: List<Text> = [],
  coverages: List<List<Bool>> = [],
  preferences: Set<(Size, Size)> = Set(),
  // Each pair that's too hard to compare, both ways round.
  undecided: Set<(Size, Size)> = Set(),
}

pub fn Model.ids(self) -> List<Size> { List.filled_by(@texts.size, id => id) }

pub fn Model.is_narrower(self, a: Size, b: Size) -> Bool {
  model.is_within(@coverages[a], @coverages[b])
    and not model.is_within(@coverages[b], @coverages[a])
}

pub fn Model.are_unranked(self, a: Size, b: Size) -> Bool {
  model.share_a_name(@coverages[a], @coverages[b])
    and not (@is_narrower(a, b) or @is_narrower(b, a))
}

fn Model.beats(self, a: Size, b: Size) -> Bool { @is_narrower(a, b) or @preferences.has((a, b)) }

pub fn Model.leads_to(self, a: Size, b: Size) -> Bool {
  a == b or @ids().any(next => @beats(a, next) and @leads_to(next, b))
}

fn Model.might_be_within(self, a: Size, b: Size) -> Bool {
  a == b or @is_narrower(a, b) or @undecided.has((a, b))
}

// Only the preferences that say more than containment does can make a circle, so only the
// comparisons between their patterns can leave one in doubt.
fn Model.might_lead_to(self, a: Size, b: Size) -> Bool {
  @might_be_within(a, b) or @preferences.any(((winner, loser)) => {
    not @is_known_narrower(winner, loser)
      and @might_be_within(a, winner)
      and @might_lead_to(loser, b)
  })
}

fn Model.is_known_narrower(self, a: Size, b: Size) -> Bool {
  @is_narrower(a, b) and not @undecided.has((a, b))
}

fn Model.is_known_to_beat(self, a: Size, b: Size) -> Bool {
  @is_known_narrower(a, b) or @preferences.has((a, b))
}

pub fn Model.allows(self, winner: Size, loser: Size) -> Bool {
  @is_known_to_beat(winner, loser) or not @might_lead_to(loser, winner)
}

// The patterns that may share a name with the winner, and neither lose to it nor win over it yet.
pub fn Model.to_prefer_over(self, winner: Size) -> List<Size> {
  @ids().filter(id => {
    id != winner
      and (model.share_a_name(@coverages[winner], @coverages[id]) or @undecided.has((winner, id)))
      and not (@is_known_to_beat(winner, id) or @is_known_to_beat(id, winner))
      and not @preferences.any(((a, b)) => b == winner and @is_known_narrower(id, a))
  })
}

fn Model.unbeaten(self, matching: [Size]) -> List<Size> {
  matching.filter(id => not matching.any(other => @beats(other, id)))
}

pub fn Model.candidates(self, name: Size) -> List<Size> {
  @unbeaten(@ids().filter(id => @coverages[id][name]))
}

// Returns the candidates' texts, for a name that needn't be one of the short ones.
pub fn Model.candidates_for(self, name: Str) -> List<Text> {
  matching = @ids().filter(id => glob.fnmatch(@texts[id], name, glob.Options {}))
  @unbeaten(matching).map(id => @texts[id])
}

pub fn Model.parents(self, id: Size) -> List<Text> {
  wider = @ids().filter(other => @is_narrower(id, other))
  nearest = wider.filter(other => not wider.any(between => @is_narrower(between, other)))
  nearest.map(other => @texts[other])
}
