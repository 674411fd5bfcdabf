# Reviews

## 2027-01-09, at 1dbc2d4
There's one bug, which is in shipping a program that uses the package. I found no wrong answer from
a sound comparator.

### Bug: a program that calls `History.of` can't be released
**Input.** In an empty folder, with DIR as this one:

```sh
stet new . tool empty
stet add DIR contests/standings
# Put README.md's first program in src/main.stet, unchanged.
stet release
```

**The right answer** is a release in out/. SPEC.md asks for a package that other programs import,
and `stet release` is how they ship. README.md only warned of a comparator, measure or
`from_figures` that could panic, and this program has Int scores and `(a, b) => a > b`.

**What it did.** `stet run`, `stet build` and `stet prove` pass, but `stet release` exits with 1 and
builds nothing. Its errors, shortened:

```
deps/contests.standings/ledger.stet:68:45: error: unproved: This index may be out of range, and
  `must only panic explicitly` covers it. This is in package `contests/standings`. Its author needs
  to fix it.
deps/contests.standings/standings.stet:357:14: error: unproved: This index may be out of range …
  Also at 388:25.
deps/contests.standings/standings.stet:358:38: error: unproved: This panics if it's reached …
FAILED: 4 errors. Nothing was built.
```

Every importer that I tried failed: README.md's examples of a measure and of breaking ties, Usd and
Duration scores, and a program that only calls `History.of` and prints `careers.size`, which gets
just the first error. One that asks about rounds also gets errors at round_counts.stet:42, 68 and
73, and standings.stet:379. Writing `must only panic explicitly` in the importer didn't help. The
same project releases if it doesn't call the package. test/install.sh only uses `stet run`.

### Known gaps, for the owner to decide
1. **Ranking by the share of games won gives wrong ranks if people start at zero, with no warning.**
   README.md suggests both. A pair is (won, played), three places are followed, and the comparator
   is `a.won * b.played > b.won * a.played`. Ann, Bo and Cy are set to (0, 0) on day 0. On day 1 Ann
   adds (0, 1) and Bo (1, 1). On day 2 Bo adds (1, 1) and Cy (0, 1). All three finish first and
   there's no winner, though Bo won two of two and the others won nothing. Dividing as floats does
   the same. With `ties: :earliest_wins`, Cy led longest. No two scores beat each other and there's
   no circle, but (0, 0) ties with every score, so a sort couldn't use this comparator either.
   Should this be caught, or is a warning in README.md enough?
2. **Ordinary arithmetic in a comparator or a measure fails the importer's proofs.** With the
   measure `if r.played == 0 { 0 } else { r.won * 1000 / r.played }`, `stet release` stops after two
   minutes with six of the package's claims unproved. With the comparator
   `(a.won, -a.played) > (b.won, -b.played)`, it stops with four. The errors point into the
   package's proofs, and not at the caller's line that could overflow. A share that's worked out by
   `mul_div` passes the claims, and then meets the bug above. Is that acceptable?
3. **A large tie can fill memory from a small input.** Start 20,000 entrants at zero, follow three
   places, and have one of them add 1 and -1 in turn, 1,000 times in all. That makes 20 million
   spells, in about ten seconds and 3.1 GB, whether or not ties are broken.
4. **These are already settled, and do as README.md says.** None of them gives a warning. A circle
   of three scores puts one entrant above another who beats them. A `from_figures` that swaps two
   figures names the wrong winner. Without a measure, Ann still "comes back from 49".

### What I tried
- 60,000 drawn contests, run through a built program that adds the package, and compared with a
  model that I wrote in Python. They had five comparators, two measures, sets and additions, many
  ties, rounds, both ways of settling ties, empty lists, and the extremes of Int, Moment and
  `places`. Every answer agreed, including 13,559 refusals.
- README.md's Usd at both ends of its range, Durations down to a microsecond and past their range,
  an empty name, and `>=` with ties broken.
- Fourteen large contests of up to a million changes, each with ties shared and broken. Times and
  memory were about as README.md says. Breaking ties took the top thousand of 100,000 entrants from
  11 s to 20 s.
- Each thing that README.md calls proved, against its claims. They hold, but it didn't say how much
  "orders scores as a sort's has to" asks of a comparator (gap 1), or that a release fails. It now
  says both.

## 2027-01-09, at 57a59b1
A second review, of what the first left out. There's one new bug, which is again in importing the
package, and the first review's bug is still open. I found no wrong answer.

### Bug: some ordinary types of entrant or score make an importer's `stet prove` fail
**Input.** Make a project and add the package as above. Put this in src/main.stet, and run
`stet prove`.

```stet
import contests/standings { Change, History }

data Team { club: Text, squad: Int }

Team is Ordered

fn main() {
  team = Team { club: "Albion", squad: 1 }
  changes: List<Change<Team, Int>> = [Change { at: Moment.epoch(), entrant: team, effect: :add(1) }]
  Console.print("{History.of(changes, (a, b) => a > b, places: 3).careers.size}")
}
```

**The right answer** is a pass, as it is with a Text or an Int for the entrant. README.md says that
the claims hold "for any type of entrant and score". It only warns that `stet prove` may fail if a
comparator, measure or `from_figures` could panic, and nothing here can.

**What it did.** `stet run` prints 1, but `stet prove` exits with 3. It fails with `--thorough` too,
so this importer can't pass a gate like ours. `stet release` stops at the same claim, before it gets
to the first review's errors. Shortened:

```
deps/contests.standings/ledger.stet:181: not proved: no proof was found. The search reached its limit
  This is for `number<Team, Int>`.
prove: NOT READY: it compiles, but the claim at deps/contests.standings/ledger.stet:181 isn't proved.
```

Entrants of type `(Text, Int)` and `time.Date` fail at the same line. A score with its own `==`,
which NOTES.md allows, fails at proofs/deferral.stet:114, even without rounds. Mine was
`Pts { points: Int, goals: Int }` with an `equals` that compares the points, Text entrants, and the
`figures` and `from_figures` of README.md's Record.

A user can't tell which types will fail. These entrants pass: `(Int, Int)`, u32, `List<u8>`, a
refined Text, and records of one Text, one Int, two Texts or two Ints. So do README.md's programs,
the demo, Usd and Duration, and scores that hold a Text, an array or a float.

### Known gaps, for the owner to decide
1. **Placing everyone in a large race takes minutes.** 200,000 finishers, one a second and each
   behind the last, take 99 s with all of them placed, though nobody ever moves. 50,000 take 8 s.
   Breaking ties has the same cost: placing 50,000 entrants who join at zero, one a second, takes
   26 ms with ties shared, and 10 s with `:earliest_wins`. README.md warns of both.
2. **Following everyone panics if there's nobody yet.** `places: names.size`, with no names and no
   changes, stops at the caller's line with "The value doesn't meet its type's `where` clause". A
   Rank has to be at least 1, which README.md doesn't say, and `stet build` doesn't warn of it.
3. **Renaming an entrant can change the largest comeback.** Rank by points and measure by goals. On
   day 1, Ann has 9 points and 2 goals, Bo 9 and 20, and Cy 3 and 1. Cy goes to 12 points on day 2,
   and has come back from 1. If Ann is called Zoe, it's from 19. That follows NOTES.md's rule on
   tied leaders, but README.md doesn't mention it.

### What I tried
- Answers for entrants that are records, tuples, dates, u64s and odd Unicode, and for scores with
  their own `==` or a cap, with ties shared and broken. All were right.
- 300 drawn contests of up to 20,000 changes, on both sides of 1970, with and without rounds and
  both ways of settling ties. I compared each with its mirror: negated Durations, listed backward,
  the lowest winning, and 50 more places. They agreed, `spells_at_rank` was in order for eight
  million spells, and every comeback by rounds was dated at closes.
- A million changes with long names and scores that own a list, ids that only differ in their high
  bits, times that are backward or far apart, and all in one moment or one round. None took more
  than about two seconds. test/large.stet and test/rounds.stet are as fast as before the tie option.
- The package's own `stet release`, and `stet prove deps` in an importer, which takes four and a
  half minutes. Both pass.
- A package that wraps this one. It releases as source, and its Python build gives the same answers
  from four threads as from one. Its `stet release --lib python` meets the first review's bug. It
  builds for C, JavaScript and WebAssembly, but I didn't run those.
