# Notes

## Open questions
- **Are names paths?** The spec only speaks of names, so `/` and a leading dot are ordinary
  characters, and `**` means the same as `*`.
- **Does an overlap need a preference if narrower patterns take all of its names?** We say no. The
  audit still shows it with an example, but as settled.
- **What if two different patterns match exactly the same names,** as `*?` and `?*` do? Neither is
  narrower, so they tie until one is preferred.
- **Is a pair a conflict if a pattern that couldn't be compared with it may take every name that
  ties?** We say that it's undecided, since a larger budget may settle it.
- **May preferences form a circle that no one name goes round?** With `*.c` over `test_*` over `*.h`
  over `lib_*`, we refuse `lib_*` over `*.c`. Allowing it would take a search for a name that the
  whole circle matches, in each `prefer` and `add`.
- **Should matching a name have a budget too?** It has none, so a lookup always has an answer. But
  patterns thousands of characters long can then hold up a lookup or an audit for seconds.
- **Should a set that lists hundreds of characters fit the default budget?** It may not, and then the
  caller has to give a larger one. The alternative is a more elaborate search.
- **Is a pattern that matches nothing narrower than the others?** We say that it's disjoint from all
  of them, so it has no parents. No lookup could tell the difference.

## Rules that must always hold
1. A pattern always beats one that strictly contains it, whatever their lengths, the order in which
   they were added, or the preferences.
2. A lookup only returns patterns that match my name, and finds nothing only if none does.
3. A tie is never broken silently: I get all of the tied candidates, and none that's known to lose.
4. Every example name really matches both patterns.
5. The audit misses nothing. If it's clean, no name ties. A conflict's example really does tie.
6. A comparison that exceeds its work budget is reported as undecided, and is never guessed. Nothing
   is undecided unless a budget ran out.
7. Patterns never beat each other in a circle, so a name that matches always has a candidate.
8. The hierarchy has each pattern once, after its parents, and they really contain it.

## Other rules
- Tied candidates, and the two patterns of an overlap, are listed in the order they were added.
- Preferences aren't transitive. With a over b and b over c, a name that only a and c match ties.
- Preferring a pattern over another doesn't prefer it over those that are narrower than the loser.
- A preference is refused if it would close a circle, even one whose patterns share no name, or if
  it might because of an undecided pair. So a preference can't settle an undecided pair.
- Whether a preference is accepted doesn't depend on other patterns that are in no preference.
- Repeating a preference, or stating one that containment is known to give, is always accepted.
- Patterns and preferences can't be removed or replaced.
- An example is short, and uses letters and digits where it easily can. It may be empty, and isn't
  always a legal file name.
- Whether two patterns can be compared within the budget doesn't depend on which was added first.
- The audit's search for a name that ties has a budget of its own for each pair. Right at its edge,
  whether that search finishes may depend on the order in which the patterns were added.
