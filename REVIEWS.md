# Reviews

## 2027-01-09, at 1dbc2d4
There's one bug, which is in shipping a program that uses the package. I found no wrong answer from
a sound comparator.

### Bug: a program that calls `History.of` can't be released
**Input.** In an empty folder, with DIR as this one:

```sh
stet new . tool empty
stet add DIR contests/standings
# Put README.md's first program in src/main.stet, unchanged.
stet release
```

**The right answer** is a release in out/. SPEC.md asks for a package that other programs import,
and `stet release` is how they ship. README.md only warned of a comparator, measure or
`from_figures` that could panic, and this program has Int scores and `(a, b) => a > b`.

**What it did.** `stet run`, `stet build` and `stet prove` pass, but `stet release` exits with 1 and
builds nothing. Its errors, shortened:

```
deps/contests.standings/ledger.stet:68:45: error: unproved: This index may be out of range, and
  `must only panic explicitly` covers it. This is in package `contests/standings`. Its author needs
  to fix it.
deps/contests.standings/standings.stet:357:14: error: unproved: This index may be out of range …
  Also at 388:25.
deps/contests.standings/standings.stet:358:38: error: unproved: This panics if it's reached …
FAILED: 4 errors. Nothing was built.
```

Every importer that I tried failed: README.md's examples of a measure and of breaking ties, Usd and
Duration scores, and a program that only calls `History.of` and prints `careers.size`, which gets
just the first error. One that asks about rounds also gets errors at round_counts.stet:42, 68 and
73, and standings.stet:379. Writing `must only panic explicitly` in the importer didn't help. The
same project releases if it doesn't call the package. test/install.sh only uses `stet run`.

### Known gaps, for the owner to decide
1. **Ranking by the share of games won gives wrong ranks if people start at zero, with no warning.**
   README.md suggests both. A pair is (won, played), three places are followed, and the comparator
   is `a.won * b.played > b.won * a.played`. Ann, Bo and Cy are set to (0, 0) on day 0. On day 1 Ann
   adds (0, 1) and Bo (1, 1). On day 2 Bo adds (1, 1) and Cy (0, 1). All three finish first and
   there's no winner, though Bo won two of two and the others won nothing. Dividing as floats does
   the same. With `ties: :earliest_wins`, Cy led longest. No two scores beat each other and there's
   no circle, but (0, 0) ties with every score, so a sort couldn't use this comparator either.
   Should this be caught, or is a warning in README.md enough?
2. **Ordinary arithmetic in a comparator or a measure fails the importer's proofs.** With the
   measure `if r.played == 0 { 0 } else { r.won * 1000 / r.played }`, `stet release` stops after two
   minutes with six of the package's claims unproved. With the comparator
   `(a.won, -a.played) > (b.won, -b.played)`, it stops with four. The errors point into the
   package's proofs, and not at the caller's line that could overflow. A share that's worked out by
   `mul_div` passes the claims, and then meets the bug above. Is that acceptable?
3. **A large tie can fill memory from a small input.** Start 20,000 entrants at zero, follow three
   places, and have one of them add 1 and -1 in turn, 1,000 times in all. That makes 20 million
   spells, in about ten seconds and 3.1 GB, whether or not ties are broken.
4. **These are already settled, and do as README.md says.** None of them gives a warning. A circle
   of three scores puts one entrant above another who beats them. A `from_figures` that swaps two
   figures names the wrong winner. Without a measure, Ann still "comes back from 49".

### What I tried
- 60,000 drawn contests, run through a built program that adds the package, and compared with a
  model that I wrote in Python. They had five comparators, two measures, sets and additions, many
  ties, rounds, both ways of settling ties, empty lists, and the extremes of Int, Moment and
  `places`. Every answer agreed, including 13,559 refusals.
- README.md's Usd at both ends of its range, Durations down to a microsecond and past their range,
  an empty name, and `>=` with ties broken.
- Fourteen large contests of up to a million changes, each with ties shared and broken. Times and
  memory were about as README.md says. Breaking ties took the top thousand of 100,000 entrants from
  11 s to 20 s.
- Each thing that README.md calls proved, against its claims. They hold, but it didn't say how much
  "orders scores as a sort's has to" asks of a comparator (gap 1), or that a release fails. It now
  says both.
