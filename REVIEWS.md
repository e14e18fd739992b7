# Reviews

## 2027-01-07, of ef8dd6a
No wrong answer and no panic was found. There's one bug of speed, and one gap in the proofs.

### What was tried
All of it went through a separate program that imports the package, with a record as the value.
- 20,000 random registries of name or path patterns, with additions between preferences. At the
  default budget, `add`, `prefer`, `prefer_over_all`, `lookup`, `audit` and `hierarchy` all agreed
  with an independent automaton that covers names of any length. Three in ten had a small budget,
  and there only lookups were checked: none missed a match, or went past a narrower one.
- Tables of 58 path patterns for a JavaScript repository and 54 name patterns for an editor, with
  dates, hashes and UUIDs. Nothing was undecided, and a call for each pattern in turn settled both.
- The empty pattern, sets at the ends of Unicode, 200,000 nested braces, and `{a,b}` 100,000 times.
- Tables of 500 to 5,000 patterns, settled in several orders, and audited before and after.

### Bugs
1. **Settling a large table with `prefer` takes minutes, if the later pattern wins.**
   - Input: add the path patterns `**/folder0/**` to `**/folder999/**`. Then, for each conflict of
     the audit in order, call `prefer(conflict.second, over: conflict.first)`.
   - Right: seconds. `prefer_over_all`, from the last pattern back, states the same preferences in
     5 s, and adding the patterns takes 20 s.
   - Seen: it was stopped, unfinished, after 7 minutes. With 500 of them it takes 37 s, against
     0.06 s if the earlier pattern wins.
   - The benchmark's editor table does the same. Settling it takes 0.1 s for 1,000 patterns, which
     is the only size that README.md times `prefer` at, but 3.5 s for 2,500 and 49 s for 5,000.
     Those 5,000 take 0.3 s if the earlier pattern wins, and 1 s with `prefer_over_all`.

### A gap in the proofs
**`Registry.prefer_over_all` isn't proved for name patterns,** though README.md said that it was.
In a scratch copy, the call was made to do nothing for name patterns, and `stet prove` still passed.
Only path registries make the call outside the tests. With a call for name patterns in proved.stet,
that slip was caught, and the committed code was proved as it is. README.md now names the gap.

### For the owner to decide
README.md or NOTES.md allows each of these, but it could hurt a user.
1. **A pattern that's added later may have no way to win.** Add `vendor/**/*.js` and `**/*.min.*`,
   and call `prefer_over_all` for the second. Add `vendor/**`, and the call for that fails as a
   circle. README.md's remedy gives `vendor/a.min.css` to `**/*.min.*`, the reverse of what was
   asked. No preference can be removed, so the user has to build the registry again.
2. **`prefer_over_all` doesn't say when an earlier preference still wins.** Prefer `**/*.js` over
   `**/node_modules/**`, and make the call for the latter. It succeeds and the audit is clean, but
   `node_modules/x/a.js` finds `**/*.js`. This is the first open question in NOTES.md.
3. **An everyday table of name patterns can be too much for the audit's default budget.** Add
   `*.ext0` to `*.ext999`, `*.*`, `*test*`, `.*` and `test*`. The audit lists `*.*` and `*test*` as
   undecided, though `a.test` ties between them. A user who only reads `conflicts` misses that. It's
   a conflict with ten times the budget, or with the same texts as path patterns.
4. **A small path pattern can take a great deal of memory,** whatever the budget. Adding
   `{0,1,2,3,4,5,6,7,8,9}` three times over and then 20,000 letters took 1.5 GB. That matters if a
   tool reads its patterns from someone else's repository.
5. **Other tools' spellings are accepted, and then silently miss.** As path patterns, `./src/*`
   doesn't match `src/a`, `f{1..3}` doesn't match `f2`, and `*.@(js|ts)` doesn't match `a.js`.
6. **`public/**` matches `public/../secret`,** since nothing is normalized. That matters if a lookup
   decides who may read a file.

## 2027-01-07, of e7b6d4c
No wrong match, wrong ranking or panic was found. There are two bugs, both with braces in path
patterns. The code hasn't changed since the review above, so its findings stand too.

### What was tried
All of it went through separate programs that import the package.
- 126,000 random texts as name or path patterns, mixing nested braces, sets, backslashes, `**`, NUL
  and emoji. Refusals, and 1.1 million lookups of names built from the patterns, all agreed with an
  independent translation to regular expressions. Some mistakes' messages were checked by hand.
- 60,000 random tables of up to 14 patterns, with `prefer_over_all` for each in a random order. No
  call failed, and no conflict was left.
- Braces that list 6 to 40 folders or extensions, and names with hashes of 8 to 64 characters.
- Tables of 25 to 500 patterns that overlap and nest, audited with no preferences and when partly
  settled, and one of 20,000 exact paths, which took 17 s to add.
- README.md's three examples, a registry that's copied and then changed, lookups from 64 tasks, and
  a value that can't be copied.

### Bugs
1. **Two patterns of 31 spellings each can't be compared within the default budget.**
   - Input: add the path patterns `**/F/**` and `**/F/**/*.js`, and look up `dist/a.js`. F is this
     list of folders to ignore, without its line breaks:
     ```
     {node_modules,dist,build,out,coverage,vendor,target,tmp,temp,bin,obj,.git,.svn,.hg,.cache,
     .next,.nuxt,.venv,venv,__pycache__,.idea,.vscode,.gradle,.tox,.mypy_cache,.pytest_cache,
     bower_components,Pods,third_party,generated,logs}
     ```
   - Right: it finds the second, which is narrower. README.md says "A few dozen spellings each fit
     the default easily".
   - Seen: the lookup is `:undecided`, and so is the pair in the audit. Preferring the second over
     the first is refused, and `prefer_over_all` fails for both. Adding the two took 4 ms, where
     README.md says that the default lasts some 50 ms. With twice the budget, all of it is right.
     Without `logs` the pair is decided.
2. **Adding and auditing 500 path patterns can take from half a minute to over a minute.** It's the
   lesser bug, since it needs a table in which most pairs overlap.
   - Input: for each N from 0 to 165, add `**/moduleN/**`, `**/moduleN/**/*.{js,jsx,ts,tsx}` and
     `**/moduleN/**/*.{test,spec}.{js,jsx,ts,tsx}`. Then audit.
   - Right: seconds. The ticket for path patterns (26197cd) asks for 500 everyday ones to be added
     and audited "in a few seconds". README.md's benchmark gives 5 s if every pair overlaps, and
     that table took 4 s here.
   - Seen: 7 s to add them, and 27 s for each audit. A random table of 500 like
     `**/{dist,out}/**/*.{js,css}`, with up to six alternatives in a group, took 43 s to audit and
     left 907 pairs undecided. After `prefer_over_all` for its first 50, that was 92 s and 7,536.

### For the owner to decide
README.md or NOTES.md allows each of these, but it could hurt a user.
1. **Four name patterns can be too much for the audit's default budget.** Add `*.js`, `*.*.*`,
   `*.*.js` and `*.????????????????.js`, for a bundle with a hash of 16 characters. The first two
   are listed as undecided, so the audit isn't clean, though the third takes every name that they
   share. A hash of 32 is still undecided with ten times the budget, and one of 64 with a hundred
   times. As path patterns after `**/`, they all fit the default.
2. **A file's own path may not match it, and no call escapes one.** Add `app/**` and Next.js's
   `app/[id]/page.tsx`. That very path finds `app/**`, and `app/d/page.tsx` finds the second.
3. **A class with one pair of brackets is accepted as a set.** `[[:digit:]]` is refused, but the
   commoner slip `f[:digit:]` matches `fd` and not `f1`.
