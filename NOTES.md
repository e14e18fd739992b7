# Notes

## Open questions
None.

## Rules that must always hold
These hold for both kinds of pattern. With path patterns, a name here is a path.

1. A pattern always beats one that strictly contains it, whatever their lengths, how they're
   spelled, the order in which they were added, or the preferences.
2. A lookup only returns patterns that match my name, and finds nothing only if none does.
3. A tie is never broken silently: I get all of the tied candidates, and none that's known to lose.
4. Every example really matches both patterns, and with path patterns it's a path.
5. The audit misses nothing. If it's clean, no name ties. A conflict's example really does tie.
6. A comparison that exceeds its work budget is reported as undecided, and is never guessed. Nothing
   is undecided unless a budget ran out.
7. Patterns never beat each other in a circle, so a name that matches always has a candidate.
8. The hierarchy has each pattern once, after its parents, and they really contain it.
9. Once I've preferred a pattern over all the others, no name ties between it and another, until I
   add more patterns. The answer for a name that it doesn't match stays as it was.
10. A call that fails changes nothing.

## Other rules
SPEC.md and README.md give the rest.

### Lookups and audits
- Two patterns that match exactly the same names, as `*?` and `?*` do, tie until one is preferred.
- A pattern that matches nothing is disjoint from all the others.
- Tied candidates, and the two patterns of an overlap, are listed in the order they were added.
- An example is short, and uses letters and digits where it easily can. It may be empty, and isn't
  always a legal file name.
- Whether two patterns can be compared within the budget doesn't depend on which was added first.
- The audit's search for a name that ties has a budget of its own for each pair. Right at its edge,
  whether that search finishes may depend on the order in which the patterns were added.

### Preferences
- Preferences aren't transitive. With a over b and b over c, a name that only a and c match ties.
- Preferring a pattern over another doesn't prefer it over those that are narrower than the loser.
- A circle is refused even if its patterns share no name. Neither pattern of an undecided pair can
  be preferred over the other, since either may be the narrower.
- Whether a preference is accepted doesn't depend on other patterns that are in no preference.
- Repeating a preference, or stating one that containment is known to give, is always accepted.
- If `prefer_over_all` would have several preferences refused, its failure names the earliest
  pattern that's known to close a circle, or else the earliest that might.
- Settling a table of 500 takes a few seconds at most, whichever side wins and in whatever order.

### Path patterns
- Sets and backslashes are read before braces, so a set can't begin in one alternative and end in
  another. Stars are read after, so `{*,a}*` has the spelling `**`.
- A set that only lists a slash is accepted, and matches nothing.
- A pattern with several mistakes is refused for one of them, which needn't be the first.
