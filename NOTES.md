# Notes

## Open questions
- **Are names paths?** The spec only speaks of names, so `/` and a leading dot are ordinary
  characters, and `**` means the same as `*`.
- **Does an overlap need a preference if narrower patterns take all of its names?** We say no. The
  audit still shows it with an example, but as settled.
- **What if two different patterns match exactly the same names,** as `*?` and `?*` do? Neither is
  narrower, so they tie until one is preferred.

## Rules that must always hold
1. A pattern always beats one that strictly contains it, whatever their lengths, the order in which
   they were added, or the preferences.
2. A lookup only returns patterns that match my name, and finds nothing only if none does.
3. A tie is never broken silently: I get all of the tied candidates.
4. Every example name really matches both patterns.
5. The audit misses nothing. If it's clean, no name ties.
6. A comparison that exceeds its work budget is reported as undecided, and is never guessed.
