// Searches for a name that two patterns match and some excluded spellings don't, and returns none
// if there's no such name. Containment, overlap and ties are each a question of that form.
//
// The search has layers, and each one calls the next:
//
// 1. `find_by_adding_rivals`, in audit.stet, picks the patterns to exclude, one at a time.
// 2. `find_by_widening` first tries a wider pattern in place of a long list of folders.
// 3. `find_by_pairing_spellings` tries each spelling of one pattern with each of the other's.
// 4. `find_with_shortcuts` rules out a pair, or drops excluded spellings, where that's plain.
// 5. `find_by_adding_spellings` brings in the excluded spellings that are left, one at a time.
// 6. `Query.search_breadth_first`, in breadth_first.stet, builds names a character at a time.
//
// The audit starts at the first, and a comparison at the third.
//
// Layers 1 and 5 both bring something in only once it has taken a name that was tried, but they
// save different work. Layer 1 keeps most rivals from layer 4, which tests every excluded spelling
// for every pair. Layer 5 keeps most spellings from layer 6, whose cost is the square of their
// number, and one pattern can have a thousand. A trial in layer 1 repeats the work for all of the
// pairs, and one in layer 5 for just one pair, so layer 1 has the lower limit on its trials.
import ./breadth_first { Query }
import ./budget { Budget, OverBudget }
import ./pattern { Pattern }
import ./shortcuts { in_any_folder, joins, may_meet, plainly_differ, quick_tests_per_unit }
import ./spelling { Spelling }

pub spec fn is_wanted(a: Pattern, b: Pattern, excluded: [Spelling], name: [Char]) -> Bool {
  a.accepts(name) and b.accepts(name) and not (any spelling in excluded { spelling.accepts(name) })
}

// With fewer spellings than this on either side, there's little to gain by leaving out folders.
const long_list = 8

// Two long lists of folders have thousands of pairs of spellings. But a rival that takes their
// overlap often does so whatever the folder of one of them is, which takes far fewer searches.
pub fn find_by_widening(a: Pattern, b: Pattern, excluded: [Spelling], edit budget: Budget) -> Text?
    fails OverBudget {
  claim if succeeds and result is some(name) { is_wanted(a, b, excluded, name.chars.remaining()) }

  claim if succeeds and result is none {
    every name: List<Char> { not is_wanted(a, b, excluded, name) }
  }

  claim fails == Budget.spend failed OverBudget

  if min(a.spellings().size, b.spellings().size) >= long_list {
    if in_any_folder(b) is some(wider)
        and find_by_pairing_spellings(a, wider, excluded, edit budget) is none {
      return none
    }

    if in_any_folder(a) is some(wider)
        and find_by_pairing_spellings(wider, b, excluded, edit budget) is none {
      return none
    }
  }

  find_by_pairing_spellings(a, b, excluded, edit budget)
}

// One spelling is enough for each of the two, but a name has to escape all of the excluded ones.
pub fn find_by_pairing_spellings(
  a: Pattern,
  b: Pattern,
  excluded: [Spelling],
  edit budget: Budget,
) -> Text? fails OverBudget {
  claim if succeeds and result is some(name) { is_wanted(a, b, excluded, name.chars.remaining()) }
  claim if succeeds and result is none {
    every name: List<Char> { not is_wanted(a, b, excluded, name) }
  }

  claim fails == Budget.spend failed OverBudget

  for first in a.spellings() {
    for second in b.spellings() {
      if find_with_shortcuts(Query { first, second, excluded }, edit budget) is some(name) {
        return text_of(name)
      }
    }
  }

  none
}

// Most spellings plainly have no name in common, and a search is far cheaper without those.
fn find_with_shortcuts(query: Query, edit budget: Budget) -> List<Char>? fails OverBudget {
  claim if succeeds and result is some(name) { query.wants(name) }
  claim if succeeds and result is none {
    every name: List<Char> { not query.wants(name) }
  }

  claim fails == Budget.spend failed OverBudget

  if plainly_differ(query.first, query.second, edit budget) { return none }
  var excluded = List<Spelling>()
  for done, spelling in query.excluded {
    invariant every name: List<Char> {
      Query { ..query, excluded }.wants(name)
        == Query { ..query, excluded: query.excluded[..done] }.wants(name)
    }

    if plainly_differ(query.first, spelling, edit budget) { continue }
    if plainly_differ(query.second, spelling, edit budget) { continue }

    // What was paid for those two tests covers these as well.
    if joins(spelling, query.first, query.second) or joins(spelling, query.second, query.first) {
      return none
    }

    excluded.push(spelling)
  }

  are_paths = query.first.is_for_paths and query.second.is_for_paths
  if are_paths and not may_meet(query.first, query.second, edit budget) { return none }
  find_by_adding_spellings(Query { ..query, excluded }, edit budget)
}

// Each trial is a new search, so if it takes more than this, one past all of the spellings is
// cheaper.
const max_spellings_added = 32

// One of the excluded spellings often takes every name, so each is only brought in once it has
// taken a name that was tried.
fn find_by_adding_spellings(query: Query, edit budget: Budget) -> List<Char>? fails OverBudget {
  claim if succeeds and result is some(name) { query.wants(name) }
  claim if succeeds and result is none {
    every name: List<Char> { not query.wants(name) }
  }

  claim fails == Budget.spend failed OverBudget

  if query.excluded.size <= 1 { return query.search_breadth_first(edit budget) }
  var takers = List<Spelling>()
  for _ in 0..max_spellings_added {
    invariant every taker in takers { query.excluded.has(taker) }

    tried = try Query { ..query, excluded: takers }.search_breadth_first(edit budget)
    takers.push(find_taker(query.excluded, tried, edit budget) else return tried)
  }

  query.search_breadth_first(edit budget)
}

fn find_taker(spellings: [Spelling], name: [Char], edit budget: Budget) -> read Spelling?
    fails OverBudget {
  from spellings
  claim if succeeds and result is some(taker) { spellings.has(taker) }
  claim if succeeds and result is none {
    every spelling in spellings { not spelling.accepts(name) }
  }

  for spelling in spellings {
    budget.spend(1 + name.size * spelling.weight() / quick_tests_per_unit)
    if spelling.matches(name) { return spelling }
  }

  none
}

fn text_of(chars: [Char]) -> Text {
  claim result.chars.remaining() == chars

  Text.from_chars(chars)
}
