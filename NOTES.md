# Notes

## Open questions
None.

## Rules that must always hold
1. A pattern always beats one that strictly contains it, whatever their lengths, the order in which
   they were added, or the preferences.
2. A lookup only returns patterns that match my name, and finds nothing only if none does.
3. A tie is never broken silently: I get all of the tied candidates, and none that's known to lose.
4. Every example name really matches both patterns.
5. The audit misses nothing. If it's clean, no name ties. A conflict's example really does tie.
6. A comparison that exceeds its work budget is reported as undecided, and is never guessed. Nothing
   is undecided unless a budget ran out.
7. Patterns never beat each other in a circle, so a name that matches always has a candidate.
8. The hierarchy has each pattern once, after its parents, and they really contain it.

With path patterns those hold of paths, and so do these:

9. A path pattern always beats one that matches strictly more paths, however either is spelled.
10. Every example is a path, and really matches both patterns.
11. If the audit is clean, no path ties.

When I prefer a pattern over all the others, with either kind of pattern:

12. After the call succeeds, no name ties between that pattern and another, until I add more patterns.
13. The answer for a name that the pattern doesn't match stays as it was.
14. A call that fails changes nothing.

## Other rules
- Names are only paths if I choose path patterns, for a registry or for one comparison.
- An overlap needs no preference if narrower patterns take all of its names. The audit shows it with
  an example, as settled.
- Two patterns that match exactly the same names, as `*?` and `?*` do, tie until one is preferred.
- A pair is undecided, and not a conflict, if a pattern that couldn't be compared with it may take
  every name that ties.
- A pattern that matches nothing is disjoint from all the others, so it has no parents.
- Matching a name has no budget, so a lookup always has an answer, however long it takes.
- A set that lists hundreds of characters may not fit the default budget, and then needs a larger one.
- Tied candidates, and the two patterns of an overlap, are listed in the order they were added.
- Preferences aren't transitive. With a over b and b over c, a name that only a and c match ties.
- Preferring a pattern over another doesn't prefer it over those that are narrower than the loser.
- A preference is refused if it would close a circle, even one whose patterns share no name, or if
  it might because of an undecided pair. So a preference can't settle an undecided pair.
- Whether a preference is accepted doesn't depend on other patterns that are in no preference.
- Repeating a preference, or stating one that containment is known to give, is always accepted.
- Settling a table of 500 takes a few seconds at most, whichever side wins and in whatever order.
- Patterns and preferences can't be removed or replaced.
- An example is short, and uses letters and digits where it easily can. It may be empty, and isn't
  always a legal file name.
- Whether two patterns can be compared within the budget doesn't depend on which was added first.
- The audit's search for a name that ties has a budget of its own for each pair. Right at its edge,
  whether that search finishes may depend on the order in which the patterns were added.

## Other rules for preferring a pattern over all the others
- It states an ordinary preference over each pattern that shares a name with mine, whether the audit
  calls their overlap a conflict or settled. A pattern that's added afterwards gets none.
- It returns the patterns that mine was newly preferred over, in the order they were added. One that
  mine already beats isn't listed.
- A pattern that already wins over mine is skipped: it keeps winning, and isn't listed. That's one
  that is narrower, is preferred over mine, or is narrower than one that's preferred over mine.
- If any other preference would be refused, for a longer circle or an undecided pair, the whole call
  fails.
- Any other pattern that couldn't be compared with mine may share a name with it, so the call fails.
- If several preferences would be refused, the failure names the earliest pattern that's known to
  close a circle, or else the earliest that might.

## Other rules for path patterns
- A bad path pattern has a failure of its own, and the option is part of the registry's type.
- A path is one or more non-empty segments joined by single slashes. Any other name is unmatched,
  and plays no part in ranking patterns or in a tie.
- `*`, `?` and sets never match a slash. `**` as a whole segment matches zero or more segments, or
  one or more if it's the last.
- A pattern with braces is one pattern, known by its text as written and ranked by the paths of all
  its spellings together. One budget covers comparing it with another.
- Two everyday patterns with up to four dozen spellings each can be compared within the default
  budget.
- A pattern is refused if it has an unmatched brace or more than 1,000 spellings, or if a spelling
  has an empty segment, or two stars in a row that aren't a whole segment.
- Sets and backslashes are read before braces, so a set can't begin in one alternative and end in
  another. Stars are read after, so `{*,a}*` has the spelling `**`.
- A set that only lists a slash is accepted, and matches nothing.
- A pattern with several mistakes is refused for one of them, which needn't be the first.
