// Compares the names that two patterns match.
import ./budget { Budget, OverBudget }
import ./pattern { Pattern }
import ./search { Query }
import ./shortcuts { differ_at_an_end, joins, may_meet, plainly_differ, quick_tests_per_unit }
import ./spelling { Spelling, star_accepts_everything }

// How one pattern stands to another. Each Text is an example name that matches both.
pub type Relation = narrower | wider | equivalent(Text) | overlapping(Text) | disjoint | undecided

pub spec fn is_subset(a: Pattern, b: Pattern) -> Bool {
  every name: List<Char> {
    if a.accepts(name) { b.accepts(name) }
  }
}

pub spec fn is_narrower(a: Pattern, b: Pattern) -> Bool { is_subset(a, b) and not is_subset(b, a) }

pub spec fn are_disjoint(a: Pattern, b: Pattern) -> Bool {
  every name: List<Char> { not (a.accepts(name) and b.accepts(name)) }
}

// The same as being narrower, unless `a` matches nothing.
pub spec fn is_inside(a: Pattern, b: Pattern) -> Bool {
  is_narrower(a, b) and not are_disjoint(a, b)
}

pub proof fn inside_is_transitive(a: Pattern, b: Pattern, c: Pattern) {
  claim if is_inside(a, b) and is_inside(b, c) { is_inside(a, c) }
}

pub spec fn is_example(name: Str, a: Pattern, b: Pattern) -> Bool {
  a.accepts(name.chars.remaining()) and b.accepts(name.chars.remaining())
}

// What each answer means.
pub spec fn holds(relation: Relation, a: Pattern, b: Pattern) -> Bool {
  match relation {
    :narrower => is_inside(a, b)
    :wider => is_inside(b, a)
    :equivalent(name) => is_example(name, a, b) and is_subset(a, b) and is_subset(b, a)
    :overlapping(name) => is_example(name, a, b) and not is_subset(a, b) and not is_subset(b, a)
    :disjoint => are_disjoint(a, b)
    :undecided => true
  }
}

pub fn compare(a: Pattern, b: Pattern, units: Size) -> Relation {
  claim holds(result, a, b)
  claim (result is :undecided) == Budget.spend failed OverBudget
  claim before Budget.new(given) { given == units }
  claim Budget.new.calls.size == 1
  claim terminates

  var budget = Budget.new(units)
  decide(a, b, edit budget) catch OverBudget(_) { :undecided }
}

pub spec fn is_too_hard(a: Pattern, b: Pattern, units: Size) -> Bool {
  opaque

  compare(a, b, units) returns _ and compare(a, b, units) is :undecided
}

fn decide(a: Pattern, b: Pattern, edit budget: Budget) -> Relation fails OverBudget {
  claim if succeeds { holds(result, a, b) and result is not :undecided }

  if a.spellings() is [first] and b.spellings() is [second] and differ_at_an_end(first, second) {
    return :disjoint
  }

  // A search's cost depends on which pattern it takes first, so that mustn't be up to the caller.
  common = if a.sorts_before(b) {
    find_example(a, b, [], edit budget)
  } else {
    find_example(b, a, [], edit budget)
  }

  example = common else return :disjoint
  match (check_subset(a, b, edit budget), check_subset(b, a, edit budget)) {
    (true, true) => :equivalent(example)
    (true, false) => :narrower
    (false, true) => :wider
    (false, false) => :overlapping(example)
  }
}

pub spec fn is_wanted(a: Pattern, b: Pattern, excluded: [Spelling], name: [Char]) -> Bool {
  a.accepts(name) and b.accepts(name) and not (any spelling in excluded { spelling.accepts(name) })
}

// Returns a name that both patterns match, and that none of the excluded spellings does.
pub fn find_example(a: Pattern, b: Pattern, excluded: [Spelling], edit budget: Budget) -> Text?
    fails OverBudget {
  claim if succeeds and result is some(name) { is_wanted(a, b, excluded, name.chars.remaining()) }
  claim if succeeds and result is none {
    every name: List<Char> { not is_wanted(a, b, excluded, name) }
  }

  claim fails == Budget.spend failed OverBudget

  // One spelling is enough for each of the two, but a name has to escape all of the excluded ones.
  for first in a.spellings() {
    for second in b.spellings() {
      if find_name(Query { first, second, excluded }, edit budget) is some(name) {
        return text_of(name)
      }
    }
  }

  none
}

fn check_subset(a: Pattern, b: Pattern, edit budget: Budget) -> Bool fails OverBudget {
  claim if succeeds { result == is_subset(a, b) }

  anything = Pattern.single([Spelling { steps: [], last_gap: :anything }])
  prove every name: List<Char> { anything.accepts(name) } by {
    star_accepts_everything(anything.spellings()[0], name)
  }

  find_example(a, anything, b.spellings(), edit budget) is none
}

// Most spellings plainly have no name in common, and a search is far cheaper without those.
fn find_name(query: Query, edit budget: Budget) -> List<Char>? fails OverBudget {
  claim if succeeds and result is some(name) { query.wants(name) }
  claim if succeeds and result is none {
    every name: List<Char> { not query.wants(name) }
  }

  claim fails == Budget.spend failed OverBudget

  if plainly_differ(query.first, query.second, edit budget) { return none }
  var excluded = List<Spelling>()
  for done, spelling in query.excluded {
    invariant every name: List<Char> {
      Query { ..query, excluded }.wants(name)
        == Query { ..query, excluded: query.excluded[..done] }.wants(name)
    }

    if plainly_differ(query.first, spelling, edit budget) { continue }
    if plainly_differ(query.second, spelling, edit budget) { continue }

    // What was paid for those two tests covers these as well.
    if joins(spelling, query.first, query.second) or joins(spelling, query.second, query.first) {
      return none
    }

    excluded.push(spelling)
  }

  are_paths = query.first.is_for_paths and query.second.is_for_paths
  if are_paths and not may_meet(query.first, query.second, edit budget) { return none }
  find_name_by_trial(Query { ..query, excluded }, edit budget)
}

// Each trial is a new search, so if it takes more than this, one past all of the spellings is
// cheaper.
const max_trials = 32

// A search past many spellings costs the square of their number, though one of them often takes
// every name. So a spelling is only brought in once it has taken a name that was tried.
fn find_name_by_trial(query: Query, edit budget: Budget) -> List<Char>? fails OverBudget {
  claim if succeeds and result is some(name) { query.wants(name) }
  claim if succeeds and result is none {
    every name: List<Char> { not query.wants(name) }
  }

  claim fails == Budget.spend failed OverBudget

  if query.excluded.size <= 1 { return query.find_name(edit budget) }
  var takers = List<Spelling>()
  for _ in 0..max_trials {
    invariant every taker in takers { query.excluded.has(taker) }

    tried = try Query { ..query, excluded: takers }.find_name(edit budget)
    takers.push(find_taker(query.excluded, tried, edit budget) else return tried)
  }

  query.find_name(edit budget)
}

fn find_taker(spellings: [Spelling], name: [Char], edit budget: Budget) -> read Spelling?
    fails OverBudget {
  from spellings
  claim if succeeds and result is some(taker) { spellings.has(taker) }
  claim if succeeds and result is none {
    every spelling in spellings { not spelling.accepts(name) }
  }

  for spelling in spellings {
    budget.spend(1 + name.size * spelling.weight() / quick_tests_per_unit)
    if spelling.matches(name) { return spelling }
  }

  none
}

fn text_of(chars: [Char]) -> Text {
  claim result.chars.remaining() == chars

  Text.from_chars(chars)
}
