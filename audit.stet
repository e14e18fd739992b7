// Finds the pairs of patterns that overlap with neither being narrower, and works out whether any
// name really ties between them.
part proofs/audit

import ./budget { Budget, OverBudget }
import ./name_search { find_by_widening, is_wanted }
import ./pattern { Pattern }
import ./ranking { Ranking, undecided_means_too_hard }
import ./relation { are_disjoint, is_example, is_narrower }
import ./spelling { Spelling }

// Each Text is a name that both patterns match.
pub type Verdict = conflict(Text) | settled(Text) | undecided(Text?)

pub data Finding { first: Size, second: Size, verdict: Verdict }

// What each verdict means.
pub spec fn Finding.is_true_of(self, ranking: Ranking) -> Bool {
  if not @first < @second < ranking.size() { return false }
  (a, b) = (ranking.pattern(@first), ranking.pattern(@second))
  match @verdict {
    :conflict(name) => is_example(name, a, b)
      and are_unranked(a, b)
      and tie_on(ranking, @first, @second, name.chars.remaining())
    :settled(name) => is_example(name, a, b)
      and are_unranked(a, b)
      and not ranking.is_undecided(@first, @second)
      and never_tie(ranking, @first, @second)
    :undecided(none) => relation.is_too_hard(a, b, ranking.budget)
    :undecided(some(name)) => is_example(name, a, b)
      and are_unranked(a, b)
      and not (ranking.is_preferred(@first, @second) or ranking.is_preferred(@second, @first))
      and (hangs_on_a_doubt(ranking, @first, @second)
        or is_too_hard_to_judge(ranking, @first, @second, name))
  }
}

// Whether two patterns overlap without either being narrower.
spec fn are_unranked(a: Pattern, b: Pattern) -> Bool {
  not (are_disjoint(a, b) or is_narrower(a, b) or is_narrower(b, a))
}

spec fn tie_on(ranking: Ranking, first: Size, second: Size, name: [Char]) -> Bool {
  ranking.is_candidate(first, name) and ranking.is_candidate(second, name)
}

spec fn never_tie(ranking: Ranking, first: Size, second: Size) -> Bool {
  every name: List<Char> { not tie_on(ranking, first, second, name) }
}

// Whether the two tie on this name, going by just the comparisons that were decided.
spec fn seem_to_tie_on(ranking: Ranking, first: Size, second: Size, name: [Char]) -> Bool {
  ranking.pattern(first).accepts(name)
    and ranking.pattern(second).accepts(name)
    and every id in 0..ranking.size() {
      if ranking.pattern(id).accepts(name) {
        not ranking.is_known_to_beat(id, first) and not ranking.is_known_to_beat(id, second)
      }
    }
}

// Whether the name matches a pattern that couldn't be compared with one of the two.
spec fn is_in_doubt(ranking: Ranking, first: Size, second: Size, name: [Char]) -> Bool {
  any id in 0..ranking.size() {
    ranking.pattern(id).accepts(name)
      and (ranking.is_undecided(id, first) or ranking.is_undecided(id, second))
  }
}

// Whether some names seem to tie, but all of them are in doubt.
spec fn hangs_on_a_doubt(ranking: Ranking, first: Size, second: Size) -> Bool {
  (any name: List<Char> { seem_to_tie_on(ranking, first, second, name) })
    and every name: List<Char> {
      if seem_to_tie_on(ranking, first, second, name) { is_in_doubt(ranking, first, second, name) }
    }
}

// Whether the search for a name that ties exceeds its budget.
spec fn is_too_hard_to_judge(ranking: Ranking, first: Size, second: Size, example: Str) -> Bool {
  first < second < ranking.size()
    and is_example(example, ranking.pattern(first), ranking.pattern(second))
    and ranking.challengers(first) returns _
    and ranking.challengers(second) returns _
    and judge_overlap(
      ranking,
      first,
      second,
      find_rivals(ranking, first, second, ranking.challengers(first), ranking.challengers(second)),
      example,
    ) fails OverBudget
}

pub spec fn needs_finding(ranking: Ranking, first: Size, second: Size) -> Bool {
  ranking.is_undecided(first, second)
    or are_unranked(ranking.pattern(first), ranking.pattern(second))
}

spec fn is_reported(ranking: Ranking, findings: [Finding], first: Size, second: Size) -> Bool {
  not needs_finding(ranking, first, second)
    or any finding in findings { finding.first == first and finding.second == second }
}

pub fn findings(ranking: Ranking) -> List<Finding> {
  claim every finding in result { finding.is_true_of(ranking) }
  claim every second in 0..ranking.size() {
    every first in 0..second { is_reported(ranking, result, first, second) }
  }

  challengers = List.filled_by(ranking.size(), id => ranking.challengers(id))
  var found = List<Finding>()
  for second in 0..ranking.size() {
    for first in 0..second {
      invariant every finding in found { finding.is_true_of(ranking) }
      invariant every j in 0..second {
        every i in 0..j { is_reported(ranking, found, i, j) }
      }

      invariant every i in 0..first { is_reported(ranking, found, i, second) }

      verdict = examine(ranking, challengers, first, second) else continue
      found.push(Finding { first, second, verdict })
    }
  }

  found
}

fn examine(ranking: Ranking, challengers: [List<Size>], first: Size, second: Size) -> Verdict? {
  proved require first < second < ranking.size() and challengers.size == ranking.size()
  proved require ranking.challengers(first) returns _
    and challengers[first] == ranking.challengers(first)
  proved require ranking.challengers(second) returns _
    and challengers[second] == ranking.challengers(second)
  claim (result is not none) == needs_finding(ranking, first, second)
  claim if result is some(verdict) { Finding { first, second, verdict }.is_true_of(ranking) }

  proof undecided_means_too_hard(ranking, first, second)
  match try ranking.relation(first, second) {
    :narrower | :wider | :disjoint => none
    :undecided => :undecided(none)
    :equivalent(example) | :overlapping(example) => {
      if ranking.is_preferred(first, second) or ranking.is_preferred(second, first) {
        return :settled(example)
      }

      rivals = find_rivals(ranking, first, second, challengers[first], challengers[second])
      judge_overlap(ranking, first, second, rivals, example) catch OverBudget(_) {
        :undecided(example)
      }
    }
  }
}

// Returns those of a pair's challengers that may take a name from its overlap.
fn find_rivals(
  ranking: Ranking,
  first: Size,
  second: Size,
  of_first: [Size],
  of_second: [Size],
) -> List<Size> {
  proved require first < second < ranking.size()
  proved require lists_challengers(ranking, of_first, first),
    lists_challengers(ranking, of_second, second)
  claim lists_rivals(ranking, result, first, second)

  of_first.filter(id => not ranking.is_known_disjoint(id, second))
    + of_second.filter(id => not ranking.is_known_disjoint(id, first))
}

// Only the rivals that are known to win can settle an overlap, but a conflict's name has to escape
// them all.
fn judge_overlap(
  ranking: Ranking,
  first: Size,
  second: Size,
  rivals: [Size],
  example: Str,
) -> Verdict fails OverBudget {
  proved require first < second < ranking.size() and lists_rivals(ranking, rivals, first, second)
  proved require is_example(example, ranking.pattern(first), ranking.pattern(second))
  claim if succeeds {
    match result {
      :conflict(name) => tie_on(ranking, first, second, name.chars.remaining())
      :settled(name) => name == example and never_tie(ranking, first, second)
      :undecided(name) => name == example and hangs_on_a_doubt(ranking, first, second)
    }
  }

  // It only gives up when it has spent a whole budget.
  claim fails == Budget.spend failed OverBudget
  claim before Budget.new(units) { units == ranking.budget }
  claim Budget.new.calls.size == 1

  var budget = Budget.new(ranking.budget)
  winners =
    rivals.filter(id => ranking.is_known_to_beat(id, first) or ranking.is_known_to_beat(id, second))
  suspect = find_by_adding_rivals(ranking, first, second, winners, example, edit budget) else {
    proof winners_settle(ranking, first, second, winners)
    return :settled(example)
  }

  tie = find_by_adding_rivals(ranking, first, second, rivals, suspect, edit budget) else {
    proof rivals_leave_a_doubt(ranking, first, second, rivals)
    proof free_name_seems_to_tie(ranking, first, second, winners, suspect.chars.remaining())
    return :undecided(example)
  }

  proof free_name_ties(ranking, first, second, rivals, tie.chars.remaining())
  :conflict(tie)
}

// Each trial searches the pair's spellings anew, and few pairs need more than this.
const max_rivals_added = 4

// Returns a name that both patterns match and no rival does. The example that's known usually is
// one. A pair can have hundreds of rivals that don't matter, so each is only brought in once it has
// taken a name that was tried. This is the top layer of the search that name_search.stet describes.
fn find_by_adding_rivals(
  ranking: Ranking,
  first: Size,
  second: Size,
  rivals: [Size],
  example: Str,
  edit budget: Budget,
) -> Text? fails OverBudget {
  proved require first < second < ranking.size(), every id in rivals { id < ranking.size() }
  proved require is_example(example, ranking.pattern(first), ranking.pattern(second))
  claim if succeeds and result is some(name) {
    is_free(ranking, first, second, rivals, name.chars.remaining())
  }

  claim if succeeds and result is none {
    every name: List<Char> { not is_free(ranking, first, second, rivals, name) }
  }

  claim fails == Budget.spend failed OverBudget

  if rivals.is_empty() { return example }
  (a, b) = (ranking.pattern(first), ranking.pattern(second))
  var tried: Text = example, excluded = List<Spelling>()
  for trials in 0..=max_rivals_added {
    invariant is_example(tried, a, b)
    invariant every name: List<Char> {
      if is_free(ranking, first, second, rivals, name) { is_wanted(a, b, excluded, name) }
    }

    chars = tried.char_list()
    taker = rivals.first_where(id => ranking.pattern(id).matches(chars)) else return tried

    // A rival that contains one of the two takes every name that they share.
    if ranking.is_known_narrower(first, taker) or ranking.is_known_narrower(second, taker) {
      return none
    }

    if trials == max_rivals_added { break }
    excluded.extend(ranking.pattern(taker).spellings())
    tried = try find_by_widening(a, b, excluded, edit budget)
  }

  all = rivals.flat_map(id => copy ranking.pattern(id).spellings())
  find_by_widening(a, b, all, edit budget)
}
