import narrowest { Match, Paths, Registry, Syntax }

// Matches only an a, but takes hundreds of units of a budget each time that it's looked at.
pub const costly_a: Text = "[{"a".repeat(300)}]"

// Each pattern's value is its position in the list.
pub fn registry_of<Style: Syntax>(
  patterns: [Str],
  budget: Size = narrowest.default_budget,
) -> Registry<Int, Style> {
  var registry = Registry<Int, Style>.new(budget)
  for position, pattern in patterns { registry.add(pattern, position) }
  registry
}

pub fn answer<Style: Syntax>(registry: Registry<Int, Style>, name: Str) -> Text {
  match registry.lookup(name) {
    :unmatched => "unmatched"
    :found(winner) => "found {winner.pattern}"
    :tied(matches) => "tied {listed(matches)}"
    :undecided(matches) => "undecided {listed(matches)}"
  }
}

fn listed(matches: [Match<Int>]) -> Text { matches.map(one => one.pattern).join(" ") }

pub fn matches_path(pattern: Str, name: Str) -> Bool {
  registry_of<Paths>([pattern]).lookup(name) is :found(_)
}

// How the call's failure is shown.
pub fn message_of<E: Shown>(call: fn() fails E) -> Text {
  call() catch e { return "{e}" }
  panic("the call didn't fail")
}
