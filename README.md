# standings
A Stet package that turns a list of dated score changes into the history of the top places: who led
and when, each entrant's spells at each rank, and the standings at any moment.

Add it to your program with `stet add DIR contests/standings`, where DIR is this folder.

```stet
import contests/standings { Change, History }

fn day(number: Int) -> Moment { Moment.epoch() + 24h * number }

fn main() {
  changes: List<Change<Text, Int>> = [
    // An entrant takes part from their first change, so start everyone at zero.
    Change { at: day(0), entrant: "Ann", effect: :set(0) },
    Change { at: day(0), entrant: "Bo", effect: :set(0) },
    Change { at: day(1), entrant: "Ann", effect: :add(10) },
    Change { at: day(4), entrant: "Bo", effect: :add(4) },
    Change { at: day(6), entrant: "Bo", effect: :add(9) },
  ]

  history = History.of(changes, (a, b) => a > b, places: 3, ends: day(8))

  for row in history.standings_at(day(5)) {
    Console.print("{row.rank}. {row.entrant} {row.score}")  // 1. Ann 10, and then 2. Bo 4
  }

  Console.print("{history.longest_leaders().join(" and ")} led longest")  // Ann
  if history.winner() is some(winner) {
    Console.print("{winner.entrant} went ahead for good at {winner.ahead_since}")  // Bo, on day 6
  }

  if history.largest_comeback is some(comeback) {
    Console.print("{comeback.entrant} came back from {comeback.deficit} behind")  // Bo, from 10
  }
}
```

The changes can be in any order. Those at the same moment are applied together, with a `:set` before
any `:add`. Without `ends`, the contest ends at its last change.

The comparator says whether the first score beats the second, so pass `(a, b) => a < b` if the
lowest wins. Two scores tie if neither beats the other. Tied entrants share a rank, as in 1, 1, 3,
and everyone who ties for the last place is kept.

| On a History | What it gives |
|-|-|
| `standings_at(moment)` | The top places, with their scores, after all the changes up to and including that moment |
| `leaders_at(moment)` | Everyone who was first |
| `place_changes` | The moments when the top places changed |
| `lead_changes` | Who gained or lost the lead, and when. The first is the opening lead |
| `spells_at_rank(rank)` | Each spell at that rank, with its entrant |
| `longest_leaders()` | Who had the most time on top |
| `winner()` | Who finished first alone, and when they went ahead for good |
| `largest_comeback` | Who came back from the largest deficit, when they faced it, and when they next led |
| `careers`, `career_of(entrant)` | An entrant's `spells`, `best_rank()`, `time_on_top()`, `time_at_rank(rank)`, `rank_at(moment)` and `score_at(moment)`. Only ranks in the top places count |

`History.of` fails with a `Refused`, which says who, when and why, if a score doesn't fit its type,
if simultaneous changes set one to different values, or if a change comes after `ends`. It panics if
the comparator says that a score beats itself, as `>=` does.

## Other kinds of score
Int and Duration are ready to use. Any other score lists its whole numbers, which the package adds
up exactly. Deficits are measured in the first of them, which here is cents.

```stet
import contests/standings { Score }

type Usd = Decimal(2)

Usd is Score {
  fn figures(self) -> List<Int> { [@units] }
  fn from_figures(figures: [Int]) -> Usd? { Usd.units(try figures.first()) }
}
```

demo/main.stet is a football league that ranks by points and then goal difference.

## Cost
A million changes among 100,000 entrants take about two seconds for the top ten. Memory grows with
the changes and the spells, and each moment takes a pass over the distinct scores in the top places.
So following more places costs more: the top thousand make ten million spells, in about eight seconds
and 1.2 GB.

## What's proved
- An entrant's spells never overlap. This relies on ranks being recorded in order of time, which is
  checked on every call.
- A sum of figures is exact, or is refused because it doesn't fit an Int, whatever their order.
  Gathering the figures to add is only tested.
- An entrant's best rank, time at each rank and rank at a moment agree with their spells, and their
  score at a moment is the last that was recorded by then. Their time on top is never more than the
  time from their first spell to the end.
- The search behind `standings_at` finds, of the spells that it was given, exactly those that cover
  the moment.
- The search behind `largest_comeback` finds the highest of the values that it was given since
  a moment.

The proofs are checked for Int entrants and Int scores.

## What's only tested
That the right scores and spells are recorded in the first place is only tested. So are the rules
that depend on it: the standings equal a fresh ranking, the order of the changes makes no
difference, and tied leaders share the spell. The same goes for lead changes, the winner and the
comeback. The tests compare every answer with a plain model that ranks all the changes afresh, on
random contests with three comparators and on a full set of very small ones. test/large.stet runs a
million changes at a time.
