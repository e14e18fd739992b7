import narrowest { BadPreference, Names, Overlap, UnknownPattern }
import ./helpers { answer, costly_a, message_of, registry_of }

test "a preference breaks a tie, and leaves other names alone" {
  var registry = registry_of<Names>(["test_*", "*.txt"])
  registry.prefer("*.txt", over: "test_*")
  expect answer(registry, "test_a.txt") == "found *.txt"
  expect answer(registry, "test_a.md") == "found test_*"
}

test "what's narrower than the winner also wins, and what's narrower than the loser doesn't lose" {
  var registry = registry_of<Names>(["test_*", "*.txt", "test_db*", "*.old.txt"])
  registry.prefer("test_*", over: "*.txt")
  expect answer(registry, "test_db.txt") == "found test_db*"
  expect answer(registry, "test_a.old.txt") == "tied test_* *.old.txt"
}

test "preferences only chain through a pattern that matches the name" {
  var registry = registry_of<Names>(["*a*", "*b*", "*c*"])
  registry.prefer("*a*", over: "*b*")
  registry.prefer("*b*", over: "*c*")
  expect answer(registry, "abc") == "found *a*"
  expect answer(registry, "ac") == "tied *a* *c*"
}

test "a pattern can't be preferred to a narrower one, or to itself" {
  var registry = registry_of<Names>(["*.txt", "a.txt"])
  expect registry.prefer("*.txt", over: each("a.txt", "*.txt")) fails BadPreference {
    reason: :circular,
    ..,
  }

  expect answer(registry, "a.txt") == "found a.txt"
}

test "a preference can't close a circle, even one that goes through containment" {
  var registry = registry_of<Names>(["ab*", "a*", "*z"])
  registry.prefer("a*", over: "*z")
  expect registry.prefer("*z", over: each("a*", "ab*")) fails BadPreference {
    reason: :circular,
    ..,
  }

  expect answer(registry, "abz") == "found ab*"
}

test "a preference is refused if the loser might be narrower" {
  var registry = registry_of<Names>(["*.txt", "test_*.txt"], budget: 10)
  expect registry.prefer("*.txt", over: "test_*.txt") fails BadPreference { reason: :undecided, .. }
}

test "a preference can't close a circle through containment that's undecided" {
  inner = "{costly_a}b*"
  var registry = registry_of<Names>([inner, "a*", "c*"], budget: 1000)
  registry.prefer("a*", over: "c*")
  expect registry.prefer("c*", over: inner) fails BadPreference { reason: :undecided, .. }
}

test "a conflict can be settled beside a pattern that couldn't be compared with either side" {
  var registry = registry_of<Names>(["a*", "*z", "{costly_a}b*z"], budget: 1000)
  expect registry.audit().conflicts.size == 1
  (winner, loser) = each(("a*", "*z"), ("*z", "a*"))
  expect registry.prefer(winner, over: loser) succeeds
  expect answer(registry, "az") == "found {winner}"
}

test "a pattern that's added between two others closes no circle" {
  var registry = registry_of<Names>(["abc*", "a*", "*z"])
  registry.prefer("abc*", over: "*z")
  registry.prefer("*z", over: "a*")
  registry.add("ab*", 3)
  expect answer(registry, "abcz") == "found abc*"
  expect answer(registry, "abz") == "tied *z ab*"
}

test "a preference that already holds is accepted, even beside undecided pairs" {
  var registry = registry_of<Names>(["a*", "*z", "ab*"], budget: 1000)
  registry.prefer("a*", over: "*z")
  registry.add("{costly_a}*z", 3)
  (winner, loser) = each(("a*", "*z"), ("ab*", "a*"))
  expect registry.prefer(winner, over: loser) succeeds
  expect registry.prefer(loser, over: winner) fails BadPreference { reason: :circular, .. }
}

type Policy = earlier_wins | later_wins | prefix_wins | extension_wins

fn Policy.favors_first(self, conflict: Overlap) -> Bool {
  match self {
    :earlier_wins => true
    :later_wins => false
    :prefix_wins => conflict.first.ends_with("*")
    :extension_wins => conflict.first.starts_with("*")
  }
}

// This exceeds a test's time limit if each link of a chain costs a look at every pattern.
test "all of a large registry's conflicts can be settled, by any policy" {
  policy = each(Policy.all)
  patterns = List.filled_by(1000, n => if n % 500 == 499 { "kind{n}_*" } else { "*.ext{n}" })
  var registry = registry_of<Names>(patterns.map(pattern => pattern[..]))
  for conflict in registry.audit().conflicts {
    if policy.favors_first(conflict) {
      registry.prefer(conflict.first, over: conflict.second)
    } else {
      registry.prefer(conflict.second, over: conflict.first)
    }
  }

  expect registry.audit().is_clean()
}

test "a preference is refused if either pattern hasn't been added" {
  var registry = registry_of<Names>(["a*"])
  expect registry.prefer("a*", over: "b*") fails UnknownPattern { pattern: "b*" }
  expect registry.prefer("b*", over: "a*") fails UnknownPattern { pattern: "b*" }
}

test "two patterns that share no name can be given a preference, but not the reverse as well" {
  var registry = registry_of<Names>(["*.c", "*.h"])
  expect registry.prefer("*.c", over: "*.h") succeeds
  expect message_of(() => registry.prefer("*.h", over: "*.c"))
    == "can't prefer *.h over *.c: it's the same pattern, or is already beaten by it, perhaps through others"
  expect answer(registry, "a.h") == "found *.h"
}

test "a refused preference's message names an unknown pattern, or blames the budget" {
  var registry = registry_of<Names>(["*.c", "*.h"])
  expect message_of(() => registry.prefer("*.c", over: "*.py"))
    == "the pattern *.py hasn't been added"

  var hurried = registry_of<Names>(["*.txt", "test_*"], budget: 10)
  expect message_of(() => hurried.prefer("*.txt", over: "test_*"))
    == "can't prefer *.txt over test_*: a comparison exceeded its budget, so that might go against a narrower pattern"
}
