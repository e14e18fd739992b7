// Finds the pairs of patterns that overlap with neither being narrower, and works out whether any
// name really ties between them.
part proofs/audit

import ./budget { Budget, OverBudget }
import ./pattern { Pattern }
import ./ranking { Ranking }
import ./relation { are_disjoint, is_example, is_narrower }

// Each Text is a name that both patterns match.
pub type Verdict = conflict(Text) | settled(Text) | undecided(Text?)

pub data Finding { first: Size, second: Size, verdict: Verdict }

// What each verdict means.
pub spec fn Finding.is_true_of(self, ranking: Ranking) -> Bool {
  if not @first < @second < ranking.size() { return false }
  (a, b) = (ranking.pattern(@first), ranking.pattern(@second))
  match @verdict {
    :conflict(name) => is_example(name, a, b)
      and are_unranked(a, b)
      and is_unclaimed(ranking, @first, @second, name.chars.remaining())
    :settled(name) => is_example(name, a, b)
      and are_unranked(a, b)
      and not ranking.is_undecided(@first, @second)
      and never_tie(ranking, @first, @second)
    :undecided(example) => if example is some(name) { is_example(name, a, b) } else { true }
  }
}

// Whether two patterns overlap without either being narrower.
spec fn are_unranked(a: Pattern, b: Pattern) -> Bool {
  not (are_disjoint(a, b) or is_narrower(a, b) or is_narrower(b, a))
}

// Whether nothing that's known to beat either pattern matches the name.
spec fn is_unclaimed(ranking: Ranking, first: Size, second: Size, name: [Char]) -> Bool {
  every id in 0..ranking.size() {
    if ranking.pattern(id).accepts(name) {
      not ranking.is_known_to_beat(id, first) and not ranking.is_known_to_beat(id, second)
    }
  }
}

spec fn never_tie(ranking: Ranking, first: Size, second: Size) -> Bool {
  every name: List<Char> {
    not (ranking.is_candidate(first, name) and ranking.is_candidate(second, name))
  }
}

spec fn needs_finding(ranking: Ranking, first: Size, second: Size) -> Bool {
  ranking.is_undecided(first, second)
    or are_unranked(ranking.pattern(first), ranking.pattern(second))
}

spec fn is_reported(ranking: Ranking, findings: [Finding], first: Size, second: Size) -> Bool {
  not needs_finding(ranking, first, second)
    or any finding in findings { finding.first == first and finding.second == second }
}

pub fn findings(ranking: Ranking) -> List<Finding> {
  claim every finding in result { finding.is_true_of(ranking) }
  claim every second in 0..ranking.size() {
    every first in 0..second { is_reported(ranking, result, first, second) }
  }

  beaters = List.filled_by(ranking.size(), id => ranking.beaters(id))
  var found = List<Finding>()
  for second in 0..ranking.size() {
    for first in 0..second {
      invariant every finding in found { finding.is_true_of(ranking) }
      invariant every j in 0..second {
        every i in 0..j { is_reported(ranking, found, i, j) }
      }

      invariant every i in 0..first { is_reported(ranking, found, i, second) }

      verdict = examine(ranking, beaters, first, second) else continue
      found.push(Finding { first, second, verdict })
    }
  }

  found
}

fn examine(ranking: Ranking, beaters: [List<Size>], first: Size, second: Size) -> Verdict? {
  proved require first < second < ranking.size() and beaters.size == ranking.size()
  proved require lists_beaters(ranking, beaters[first], first),
    lists_beaters(ranking, beaters[second], second)
  claim (result is not none) == needs_finding(ranking, first, second)
  claim if result is some(verdict) { Finding { first, second, verdict }.is_true_of(ranking) }

  match try ranking.relation(first, second) {
    :narrower | :wider | :disjoint => none
    :undecided => :undecided(none)
    :equivalent(example) | :overlapping(example) => {
      if ranking.is_preferred(first, second) or ranking.is_preferred(second, first) {
        return :settled(example)
      }

      tie = find_tie(
        ranking,
        first,
        second,
        rivals(ranking, beaters, first, second),
        example,
      ) catch OverBudget(_) {
        return :undecided(example)
      }

      if tie is some(name) { :conflict(name) } else { :settled(example) }
    }
  }
}

// Returns the patterns that beat one of a pair, and that could take a name from its overlap.
fn rivals(ranking: Ranking, beaters: [List<Size>], first: Size, second: Size) -> List<Pattern> {
  proved require first < second < ranking.size() and beaters.size == ranking.size()
  proved require lists_beaters(ranking, beaters[first], first),
    lists_beaters(ranking, beaters[second], second)
  claim are_rivals(ranking, first, second, result)

  ids = beaters[first].filter(id => not ranking.is_known_disjoint(id, second))
    + beaters[second].filter(id => not ranking.is_known_disjoint(id, first))
  ids.map(id => ranking.pattern(id))
}

// Returns a name that both patterns match and no rival does. The example that's known usually is
// one.
fn find_tie(ranking: Ranking, first: Size, second: Size, rivals: [Pattern], example: Str) -> Text?
    fails OverBudget {
  proved require first < second < ranking.size() and are_rivals(ranking, first, second, rivals)
  proved require is_example(example, ranking.pattern(first), ranking.pattern(second))
  claim if succeeds and result is some(name) {
    is_example(name, ranking.pattern(first), ranking.pattern(second))
      and is_unclaimed(ranking, first, second, name.chars.remaining())
  }

  claim if succeeds and result is none { never_tie(ranking, first, second) }

  chars = example.char_list()
  if not rivals.any(rival => rival.matches(chars)) { return example }
  var budget = Budget.new(ranking.budget)
  relation.find_example(ranking.pattern(first), ranking.pattern(second), rivals, edit budget)
}

// If every finding is settled, then every name that matches has one winner.
pub proof fn clean_audit_leaves_no_tie(ranking: Ranking, name: List<Char>) {
  claim if findings(ranking) returns found and is_clean(found) {
    ranking.choose(name) is :unmatched | :found(_)
  }

  if findings(ranking) returns found and is_clean(found) {
    resolved_pairs_leave_no_tie(ranking, name)
  }
}

spec fn is_clean(found: [Finding]) -> Bool {
  every finding in found { finding.verdict is :settled(_) }
}
