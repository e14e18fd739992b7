import ./model { Piece, Pieces }
import ./path_model { Shape }
import ./syntax

fn relate(a: Str, b: Str, units: Size = 100_000) -> Relation {
  compare(syntax.parse(a), syntax.parse(b), units)
}

test "length doesn't decide which is narrower" {
  expect relate("test_*.txt", "*.txt") == :narrower
  expect relate("a", "[a-z]*") == :narrower
  expect relate("[a-z0-9_]*.???", "x*.txt") == :wider
}

test "containment is found where the wildcards don't line up" {
  expect relate("a*b", "*??") == :narrower
  expect relate("a[ab]b", "*ab*") == :narrower
  expect relate("*?", "?*") == :equivalent("a")
  expect relate("[a-cd-f]", "[a-f]") == :equivalent("a")
}

test "patterns that cross have an example" {
  expect relate("test_*", "*.txt") == :overlapping("test_.txt")
  expect relate("[!a-z]", "[!A-Z]") == :overlapping("0")
}

test "patterns with no name in common are disjoint" {
  expect relate("*.c", "*.h") == :disjoint
  expect relate("???", "*abcd*") == :disjoint
  expect relate("[!\0-\u{10ffff}]", "*") == :disjoint
}

test "patterns that start or end differently are told apart with no search" {
  expect relate("*.c", each("*.h", "*.[!c]", "main.cc"), 0) == :disjoint
  expect relate("test_*", each("tests*", "?[a-d]*"), 0) == :disjoint
}

test "the surrogates are no gap between two ranges" {
  expect relate("[\0-\u{d7ff}\u{e000}-\u{10ffff}]", "?") == :equivalent("a")
}

// Each choice of a or b in the first pattern leaves the second with different threads.
fn relate_with_gap(size: Size, units: Size) -> Relation {
  gap = "?".repeat(size)
  relate("a".repeat(size) + "[ab]".repeat(3 * size), "*a{gap}b{gap}*", units)
}

test "an exponential comparison is undecided" {
  expect relate_with_gap(3, 100_000) is :overlapping(_)
  expect relate_with_gap(30, 10_000_000) == :undecided
}

fn expect_as_in_model(a: [Piece], b: [Piece], a_names: [Bool], b_names: [Bool]) {
  answer = relate(model.text_of(a), model.text_of(b))
  within = (model.is_within(a_names, b_names), model.is_within(b_names, a_names))
  expect (answer is :disjoint) == not model.share_a_name(a_names, b_names)
  expect (answer is :narrower) == (within == (true, false))
  expect (answer is :wider) == (within == (false, true))
  expect (answer is :equivalent(_)) == (within == (true, true))
  expect answer is not :undecided
  if answer is :equivalent(name) | :overlapping(name) {
    expect model.matches(a, name) and model.matches(b, name)
  }
}

test "every pair of short patterns compares as in the model" {
  set_time_limit(120s)
  names = model.all_names(5)
  patterns = model.all_patterns(3).map(pieces => (pieces, model.coverage(pieces, names)))
  for (a, a_names) in patterns {
    for (b, b_names) in patterns { expect_as_in_model(a, b, a_names, b_names) }
  }
}

test "longer patterns compare as in the model" (a: Pieces, b: Pieces) {
  names = model.all_names(6)
  expect_as_in_model(a, b, model.coverage(a, names), model.coverage(b, names))
}

test "a small budget gives the full answer or none" (a: Pieces, b: Pieces, units: u8) {
  (first, second) = (model.text_of(a), model.text_of(b))
  answer = relate(first, second, Size(units) * 4)
  expect answer == :undecided or answer == relate(first, second)
}

// Returns the answer, and what's left of the budget.
fn measure(a: Pattern, b: Pattern) -> (Relation, Size) {
  var budget = Budget.new(100_000)
  answer = decide(a, b, edit budget)
  (answer, budget.left)
}

fn expect_same_both_ways(a: Pattern, b: Pattern) {
  (answer, left) = measure(a, b)
  mirrored: Relation = match answer {
    :narrower => :wider
    :wider => :narrower
    else => answer
  }

  expect measure(b, a) == (mirrored, left)
}

// The order of a search only shows where both patterns have several stars.
test "a comparison costs the same, and has the same example, either way round" {
  set_time_limit(120s)
  patterns = model.all_patterns(3)
    .filter(pieces => not pieces.has(:star))
    .map(pieces => pieces.flat_map(piece => [Piece.star, piece]))
    .map(pieces => syntax.parse(model.text_of(pieces)))
  for at, a in patterns {
    for b in patterns[..at] { expect_same_both_ways(a, b) }
  }
}

test "a comparison of path patterns costs the same, and has the same example, either way round" (
  a: Shape,
  b: Shape,
) {
  expect_same_both_ways(syntax.parse_path(a.text()), syntax.parse_path(b.text()))
}

fn union_of(texts: [Str]) -> Pattern {
  :several(texts.flat_map(text => copy syntax.parse_path(text).spellings()))
}

test "spellings can contain together what none does alone" {
  inner = union_of(["a?"])
  expect compare(inner, union_of(["a[a-m]", "a[!a-m]", "b"]), 100_000) == :narrower
  expect compare(inner, union_of(["a[a-m]", "b"]), 100_000) == :overlapping("aa")
  expect compare(union_of(["**"]), union_of(["*", "*/**"]), 100_000) == :equivalent("a")
}

test "one budget covers all of the spellings, even those that plainly differ" {
  (few, many) = (union_of(["a", "b"]), union_of(List.filled(500, "c"[..])))
  expect compare(few, many, 1000) == :disjoint
  expect compare(few, many, 999) == :undecided
}

test "spellings that are too many to bring in one at a time still contain together" {
  pairs = syntax.parse_path(`{0,1,2,3,4,5,6,7,8,9}`.repeat(2))
  expect compare(union_of(["[0-9][0-9]"]), pairs, 1_000_000) == :equivalent("00")

  all_but_last = Pattern.several(pairs.spellings().filter(one => not one.matches(['9', '9'])))
  expect compare(union_of(["[0-9][0-9]"]), all_but_last, 1_000_000) == :wider
}
