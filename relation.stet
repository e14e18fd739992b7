// Compares the names that two patterns match.
import ./budget { Budget, OverBudget }
import ./name_search { find_by_pairing_spellings }
import ./pattern { Pattern }
import ./shortcuts { differ_at_an_end }
import ./spelling { Spelling, star_accepts_everything }

// How one pattern stands to another. Each Text is an example name that matches both.
pub type Relation = narrower | wider | equivalent(Text) | overlapping(Text) | disjoint | undecided

pub spec fn is_subset(a: Pattern, b: Pattern) -> Bool {
  every name: List<Char> {
    if a.accepts(name) { b.accepts(name) }
  }
}

pub spec fn is_narrower(a: Pattern, b: Pattern) -> Bool { is_subset(a, b) and not is_subset(b, a) }

pub spec fn are_disjoint(a: Pattern, b: Pattern) -> Bool {
  every name: List<Char> { not (a.accepts(name) and b.accepts(name)) }
}

// The same as being narrower, unless `a` matches nothing.
pub spec fn is_inside(a: Pattern, b: Pattern) -> Bool {
  is_narrower(a, b) and not are_disjoint(a, b)
}

pub proof fn inside_is_transitive(a: Pattern, b: Pattern, c: Pattern) {
  claim if is_inside(a, b) and is_inside(b, c) { is_inside(a, c) }
}

pub spec fn is_example(name: Str, a: Pattern, b: Pattern) -> Bool {
  a.accepts(name.chars.remaining()) and b.accepts(name.chars.remaining())
}

// What each answer means.
pub spec fn holds(relation: Relation, a: Pattern, b: Pattern) -> Bool {
  match relation {
    :narrower => is_inside(a, b)
    :wider => is_inside(b, a)
    :equivalent(name) => is_example(name, a, b) and is_subset(a, b) and is_subset(b, a)
    :overlapping(name) => is_example(name, a, b) and not is_subset(a, b) and not is_subset(b, a)
    :disjoint => are_disjoint(a, b)
    :undecided => true
  }
}

pub fn compare(a: Pattern, b: Pattern, units: Size) -> Relation {
  claim holds(result, a, b)
  claim (result is :undecided) == Budget.spend failed OverBudget
  claim before Budget.new(given) { given == units }
  claim Budget.new.calls.size == 1
  claim terminates

  var budget = Budget.new(units)
  decide(a, b, edit budget) catch OverBudget(_) { :undecided }
}

pub spec fn is_too_hard(a: Pattern, b: Pattern, units: Size) -> Bool {
  opaque

  compare(a, b, units) returns _ and compare(a, b, units) is :undecided
}

fn decide(a: Pattern, b: Pattern, edit budget: Budget) -> Relation fails OverBudget {
  claim if succeeds { holds(result, a, b) and result is not :undecided }

  if a.spellings() is [first] and b.spellings() is [second] and differ_at_an_end(first, second) {
    return :disjoint
  }

  // A search's cost depends on which pattern it takes first, so that mustn't be up to the caller.
  common = if a.sorts_before(b) {
    find_by_pairing_spellings(a, b, [], edit budget)
  } else {
    find_by_pairing_spellings(b, a, [], edit budget)
  }

  example = common else return :disjoint
  match (check_subset(a, b, edit budget), check_subset(b, a, edit budget)) {
    (true, true) => :equivalent(example)
    (true, false) => :narrower
    (false, true) => :wider
    (false, false) => :overlapping(example)
  }
}

fn check_subset(a: Pattern, b: Pattern, edit budget: Budget) -> Bool fails OverBudget {
  claim if succeeds { result == is_subset(a, b) }

  anything = Pattern.single([Spelling { steps: [], last_gap: :anything }])
  prove every name: List<Char> { anything.accepts(name) } by {
    star_accepts_everything(anything.spellings()[0], name)
  }

  find_by_pairing_spellings(a, anything, b.spellings(), edit budget) is none
}
