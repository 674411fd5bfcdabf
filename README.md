# standings
This Stet package tells you who led a contest, and when. You give it the dated changes to each
entrant's score, from a season or a sales contest, say. It works out the standings at any moment,
each entrant's spells at each rank, who led longest, when the winner went ahead for good, and the
largest comeback.

Its main rules are [proved](#whats-proved) for every contest. Scores are exact, the order in which
you list the changes makes no difference, and an entrant's spells never overlap. If your comparator
is one that a sort could use, the standings at any moment equal a fresh ranking of the changes up to
then, tied leaders share the spell, and no comeback was larger than the one that's reported. Its
speed, its messages and that your program can be released with it are
[only tested](#whats-only-tested).

## Getting started
Run these commands in an empty folder, with the path of this package's folder in place of DIR.

```sh
stet new . tool empty
stet add DIR contests/standings
```

Replace what's in src/main.stet with this program.

```stet
import contests/standings { Change, History }

fn day(number: Int) -> Moment { Moment.epoch() + 24h * number }

fn main() {
  changes: List<Change<Text, Int>> = [
    // An entrant takes part from their first change, so start everyone at zero.
    Change { at: day(0), entrant: "Ann", effect: :set(0) },
    Change { at: day(0), entrant: "Bo", effect: :set(0) },
    Change { at: day(1), entrant: "Ann", effect: :add(10) },
    Change { at: day(4), entrant: "Bo", effect: :add(4) },
    Change { at: day(6), entrant: "Bo", effect: :add(9) },
  ]

  history = History.of(changes, (a, b) => a > b, places: 3, ends: day(8))

  for row in history.standings_at(day(5)) {
    Console.print("{row.rank}. {row.entrant} {row.score}")
  }

  Console.print("{history.longest_leaders().join(" and ")} led longest")
  if history.winner() is some(winner) {
    Console.print("{winner.entrant} went ahead for good at {winner.ahead_since}")
  }

  if history.largest_comeback is some(comeback) {
    Console.print("{comeback.entrant} came back from {comeback.deficit} behind")
  }
}
```

Then run `stet run`, which prints this.

```text
1. Ann 10
2. Bo 4
Ann led longest
Bo went ahead for good at 1970-01-07T00:00:00.000Z
Bo came back from 10 behind
```

## Making a History and asking it questions
The changes can be in any order. Those at the same moment are applied together, with a `:set` before
any `:add`. Without `ends`, the contest ends at its last change.

`places` says how many of the top places to follow, and has to be at least 1. So
`places: names.size` panics at your call if there are no names. To follow everyone, pass the largest
Int, which is `Int.max_value()`.

The comparator says whether the first score beats the second, so pass `(a, b) => a < b` if the
lowest wins. Two scores tie if neither beats the other. Tied entrants share a rank, as in 1, 1, 3,
and everyone who ties for the last place is kept. A tie at zero is like any other. So if you start
everyone there, they all have a best rank of 1, and earn time on top until somebody scores, unless
you [judge by rounds](#judging-by-rounds). If a prize can't be split, you can
[let whoever got there first win a tie](#breaking-ties).

| On a History | What it gives |
|-|-|
| `standings_at(moment)` | The top places, with their scores, after all the changes up to and including that moment |
| `leaders_at(moment)` | Everyone who was first |
| `place_changes` | The moments when the top places changed |
| `lead_changes` | Who gained or lost the lead, and when. The first is the opening lead |
| `spells_at_rank(rank)` | Each spell at that rank, with its entrant |
| `longest_leaders()` | Who had the most time on top |
| `winner()` | Who finished first alone, and when they went ahead for good |
| `largest_comeback` | Who came back from the largest deficit, when they faced it, and when they next led |
| `careers`, `career_of(entrant)` | An entrant's `spells`, `best_rank()`, `time_on_top()`, `time_at_rank(rank)`, `rank_at(moment)` and `score_at(moment)`. Only ranks in the top places count |

`History.of` fails with a `Refused`, which says who, when and why, if a score doesn't fit its type,
if simultaneous changes set one to different values, or if a change comes after `ends`.

It panics if the comparator says that a score beats itself, as `>=` does, or if it compares two
scores that beat each other. So write a tiebreak as `(a.points, a.goals) > (b.points, b.goals)`, and
never as `a.points > b.points or a.goals > b.goals`. It only checks the pairs that it has to compare
anyway, which can include a score that has since been replaced. It doesn't look for other such
pairs, or for circles of three or more, in which a beats b, b beats c and c beats a. So a comparator
that a sort couldn't use can still give meaningless ranks, with no warning.

## Other kinds of score
Int and Duration are ready to use. Any other score lists its whole numbers, which the package adds
up exactly. Every score of a type has to list as many, and at least one, or `History.of` may panic.

```stet
import contests/standings { Score }

type Usd = Decimal(2)

Usd is Score {
  fn figures(self) -> List<Int> { [@units] }
  fn from_figures(figures: [Int]) -> Usd? { Usd.units(try figures.first()) }
}
```

demo/main.stet is a football league that ranks by points and then goal difference.

## Measuring a comeback
A deficit is the distance between the leader's measure and the entrant's, whichever is higher. The
measure is a score's first figure unless you give another, so it's microseconds for a Duration, and
cents for the Usd above. Give one whenever your comparator doesn't rank by the first figure, since
nothing checks that the two agree. Without one, Ann would come back from 49 here, which was her lead
in points.

```stet
import contests/standings { Change, History, Score }

data Record { points: Int, goals: Int }

Record is Score {
  fn figures(self) -> List<Int> { [@points, @goals] }

  fn from_figures(figures: [Int]) -> Record? {
    [points, goals] = figures else return none
    Record { points, goals }
  }
}

fn day(number: Int) -> Moment { Moment.epoch() + 24h * number }

fn by_goals(a: Record, b: Record) -> Bool { (a.goals, a.points) > (b.goals, b.points) }

fn main() {
  changes: List<Change<Text, Record>> = [
    Change { at: day(1), entrant: "Ann", effect: :set(Record { points: 50, goals: 1 }) },
    Change { at: day(1), entrant: "Bo", effect: :set(Record { points: 1, goals: 3 }) },
    Change { at: day(2), entrant: "Ann", effect: :add(Record { points: 0, goals: 3 }) },
  ]

  history = History.of(changes, by_goals, places: 3, measure: record => record.goals)
  if history.largest_comeback is some(comeback) {
    Console.print("{comeback.entrant} came back from {comeback.deficit} goals behind")  // Ann, 2
  }
}
```

A measure can be any Int that's worked out from a score, such as the
[share of games won](#ranking-by-share). It's taken of an entrant's whole score at a moment, and
never of a single change. It only affects `largest_comeback`, and the comparator still decides who
leads, and so who came back.

The default measure is the function `first_figure`. You can import it from the package, and pass it
or call it in a measure of your own.

If several entrants lead, a deficit is from the first of them, in the order of their type's `<`. So
if the measure tells their scores apart, a name can change the deficit. Say that you rank by points
alone and measure by goals, and that Ann leads with 2 goals, level on points with Bo, who has 20.
Then someone who has 1 goal is 1 behind. If Ann is called Zoe, they're 19 behind.

## Judging by rounds
A league's table counts after each round, and not as each result comes in. Pass `closes`, the
moments at which rounds close, and a change only counts from the first close at or after it. So a
start at zero doesn't make everyone a leader, as long as somebody has gone ahead by the first close.

```stet
import contests/standings { Change, History }

fn day(number: Int) -> Moment { Moment.epoch() + 24h * number }

fn main() {
  changes: List<Change<Text, Int>> = [
    Change { at: day(0), entrant: "Ann", effect: :set(0) },
    Change { at: day(0), entrant: "Bo", effect: :set(0) },
    Change { at: day(0), entrant: "Cy", effect: :set(0) },
    Change { at: day(2), entrant: "Ann", effect: :add(5) },
    Change { at: day(3), entrant: "Bo", effect: :add(3) },
    Change { at: day(8), entrant: "Cy", effect: :add(9) },
    Change { at: day(12), entrant: "Ann", effect: :add(6) },
    Change { at: day(20), entrant: "Bo", effect: :add(10) },
  ]

  history = History.of(changes, (a, b) => a > b, places: 3, closes: [day(7), day(14), day(21)])

  // Neither the tie at zero nor Cy's lead on day 8 lasted until a close, so Cy never led.
  if history.career_of("Cy")?.best_rank() is some(rank) {
    Console.print("Cy's best rank was {rank}")  // 2
  }

  for entrant in history.most_rounds_on_top() {
    Console.print("{entrant} finished {history.rounds_on_top(entrant)} rounds on top")  // Ann, 2
  }

  for run in history.longest_runs() {
    Console.print("{run.entrant} led from round {run.first_round} to {run.last_round}")  // 1 to 2
  }
}
```

Any question about a rank or a score is answered as of the last close at or before its moment.
Spells, place changes, lead changes, going ahead for good and comebacks are all dated at closes, and
a lead or a deficit that stood only between closes counts for nothing. Time on top is still time.

Changes are still applied at their own moments. So a `:set` replaces what was added earlier in its
round, two sets at different moments don't conflict, and the same changes are refused as without
rounds.

The closes can be in any order, and repeats count once. Without `ends`, the contest ends at the
close that its last change belongs to, or at that change if there's no such close. Closes after the
end are ignored, so you can pass the whole calendar in mid-season. If a change comes after all that
are left, the end closes one more round, so `closes: []` makes the changes one round.

| On a History | What it gives |
|-|-|
| `closes` | The closes that counted, in order |
| `round_of(moment)` | The round that a change at that moment would belong to, or none after the last close |
| `rounds_at_rank(entrant, rank)`, `rounds_on_top(entrant)` | How many rounds they finished there, alone or tied. Only ranks in the top places count |
| `most_rounds_on_top()` | Who finished the most rounds on top, with all who tie |
| `longest_runs()` | The longest run of consecutive rounds on top, alone or tied. Equal runs are all listed, by first round and then entrant |

Rounds are numbered from 1, including those in which nothing happened or nobody had started. Without
`closes` there are none, so the counts are 0 and the other answers are empty.

## Breaking ties
Pass `ties: :earliest_wins`, and of two entrants whose scores tie, the one who has had their score
for longer ranks higher. The default is `:shared`.

```stet
import contests/standings { Change, History }

fn day(number: Int) -> Moment { Moment.epoch() + 24h * number }

fn main() {
  changes: List<Change<Text, Int>> = [
    Change { at: day(1), entrant: "Bo", effect: :add(5) },
    Change { at: day(2), entrant: "Ann", effect: :add(2) },
    Change { at: day(4), entrant: "Ann", effect: :add(3) },
  ]

  history = History.of(changes, (a, b) => a > b, places: 3, ties: :earliest_wins)

  for row in history.standings_at(day(4)) {
    Console.print("{row.rank}. {row.entrant} {row.score}")  // 1. Bo 5, and then 2. Ann 5
  }
}
```

An entrant has had their score since it last became different in any figure, or else since their
first change.
- Adding 0, or setting the same total, costs them nothing. Nor do changes that cancel out at one
  moment.
- Someone who leaves a score and returns to it has only had it since their return.
- A figure counts even if your comparator ignores it. If you rank by points alone, a goal that earns
  no points still makes the score new.
- With rounds, it goes by the change's own moment and not its close. So the earlier of two changes
  in one round wins, and leaving a score between closes still starts its time again.

Entrants who got their scores at the very same moment still share a rank, so there can still be no
winner. That includes those who start at zero together.

Ties are broken for every place, and every answer follows those ranks. So someone who draws level
with the last of the top places stays outside them, and drawing level with the leader isn't leading
and doesn't complete a comeback. Someone who trailed only by getting there later, and then led, has
come back from a deficit of 0, unless your measure tells the two scores apart. Scores are shown,
measured and refused as they are without the option.

## Ranking by share
To rank by the share of games won, work out each score's share as an Int, and compare those.

```stet
import contests/standings { Change, Effect, History, Score }

data Games { won: Int, played: Int }

Games is Score {
  fn figures(self) -> List<Int> { [@won, @played] }

  // A total that has no share, such as more wins than games, is refused.
  fn from_figures(figures: [Int]) -> Games? {
    [won, played] = figures else return none
    if 0 <= won <= played { Games { won, played } } else { none }
  }
}

// In thousandths, rounded down. mul_div can't overflow, and only returns none here for no games.
fn share(games: Games) -> Int { games.won.mul_div(1000, games.played, :floor) else 0 }

fn by_share(a: Games, b: Games) -> Bool { share(a) > share(b) }

fn day(number: Int) -> Moment { Moment.epoch() + 24h * number }

fn change(on: Int, entrant: Str, effect: Effect<Games>) -> Change<Text, Games> {
  Change { at: day(on), entrant, effect }
}

fn main() {
  changes = [
    change(0, "Ann", :set(Games { won: 0, played: 0 })),
    change(0, "Bo", :set(Games { won: 0, played: 0 })),
    change(0, "Cy", :set(Games { won: 0, played: 0 })),
    change(1, "Ann", :add(Games { won: 0, played: 1 })),
    change(1, "Bo", :add(Games { won: 1, played: 1 })),
    change(2, "Bo", :add(Games { won: 1, played: 1 })),
    change(2, "Cy", :add(Games { won: 0, played: 1 })),
    change(3, "Ann", :add(Games { won: 3, played: 3 })),
    change(3, "Bo", :add(Games { won: 0, played: 2 })),
  ]

  history = History.of(changes, by_share, places: 3, measure: share)

  // Day 2: 1. Bo 1000, 2. Ann 0, 2. Cy 0
  // Day 3: 1. Ann 750, 2. Bo 500, 3. Cy 0
  for on in [2, 3] {
    rows = history.standings_at(day(on)).map(row => "{row.rank}. {row.entrant} {share(row.score)}")
    Console.print("Day {on}: {rows.join(", ")}")
  }

  if history.winner() is some(winner) {
    Console.print("{winner.entrant} went ahead for good at {winner.ahead_since}")  // Ann, on day 3
  }

  // Ann, from 1000 on day 1
  if history.largest_comeback is some(found) {
    Console.print("{found.entrant} came back from {found.deficit} behind at {found.trailed_at}")
  }
}
```

**Don't compare shares by cross-multiplying,** as in `a.won * b.played > b.won * a.played`, or by
dividing floats. Either way, 0 from 0 ties with every score, so the comparator isn't sound. It gives
wrong ranks with no warning: someone who won two of two can finish level with two who won nothing.

**Don't write the share as `won * 1000 / played` either.** That product could overflow, which can
[fail your proofs inside the package](#if-proofs-fail-inside-the-package).

## Proving and releasing your program
If your own code can't panic, the package doesn't get in the way of `stet prove` or `stet release`.
That goes for any type of entrant and score that `History.of` accepts, with or without rounds, and
with ties shared or broken. You can have `must only panic explicitly` too. These are the limits.
- **An entrant has to be a key that has an order,** as a Text, an Int, a date or a tuple of them is.
  A record needs a line such as `Team is Ordered`. It can't hold a float or have its own `==`, so
  for such an entrant, pass its id.
- **`must not panic` and `must terminate` can't cover calls of the package.** It has calls of
  `panic` and two loops that only its own claims account for, and Stet doesn't take those for your
  program. Nor can a plain `claim never panics` cover `History.of`, whose counter could overflow
  after 2^63 steps. Use `must only panic explicitly`, which covers just your own code.
- **A program that has any claim proves about a hundred of the package's again,** with its own types
  and functions. So does one that has a guard which `stet check` leaves for `stet prove`. That takes
  a minute or two the first time, where other programs take seconds, and your comparator, measure,
  `figures` and `from_figures` then have to be proved not to panic. No type is known to fail, but a
  search can miss a proof. If one does, and the cause isn't the one below, pass an Int or a Text for
  the entrant, and a record of Ints for the score.

### If proofs fail inside the package
After some minutes, `stet prove` or `stet release` says that several claims in
deps/contests.standings/ aren't proved, and that "the cause may be a type, a function or a provider
that you give it". The cause is most likely a line of your own, though none of those errors names
it. Your comparator, measure, `figures` or `from_figures` could panic, as `won * 1000` could by an
overflow, or `figures[1]` by an index that's out of range.

To find the line, run `stet check -v`, which takes seconds. Look for a guard in one of those
functions, or in what they call:

    src/main.stet:16:67: counted: This arithmetic keeps an overflow guard at run time, …

Then write that line so that it has no guard.

| In place of | Write |
|-|-|
| `won * 1000 / played` | `won.mul_div(1000, played, :floor)`, and say what none means, as `share` does above |
| `a.won - a.lost > b.won - b.lost` | `i128(a.won) - i128(a.lost) > i128(b.won) - i128(b.lost)` |
| `(a.won, -a.played) > (b.won, -b.played)` | `(a.won, b.played) > (b.won, a.played)` |
| `figures[0]` and `figures[1]` | `[won, played] = figures else return none` |

A program that doesn't prove the package's claims again is released with such a guard in it, and
panics if the guard ever fails.

## Cost
A million changes among 100,000 entrants take about two seconds for the top ten. Memory grows with
the changes and the spells, and following more places costs more: the top thousand make ten million
spells, in about ten seconds and 1.3 GB. Two kinds of contest cost more than their size suggests:
- **A large tie in the top places.** Each of its members starts a new spell whenever its rank
  changes. If those 100,000 all start at zero, the top hundred already make ten million spells.
- **Changes high up in thousands of places.** Each moment takes a pass over the distinct scores from
  the highest place that it affects down to the last, even if nobody moves. If the leader of 50,000
  who are all placed scores 50,000 times, that takes about twenty seconds. Those who are ahead of a
  change cost nothing, so placing 200,000 finishers of a race, each behind the last, takes under a
  second.

Once you have a History, `standings_at`, `leaders_at`, `spells_at_rank` and `winner` take a search
and time for each row that they find. `longest_leaders` reads every spell, and a career's
`best_rank` and times read all of its own.

Rounds add a sort of the closes and one more of the changes, and a round without changes costs
nothing else. `round_of` is a search of the closes, and `rounds_at_rank` reads the entrant's spells,
with two searches for each at that rank. `most_rounds_on_top` does that for everyone, and
`longest_runs` reads every spell at the top.

Breaking ties adds a pass over the changes and one over the careers, and a contest that shares them
does neither. Equal scores that were reached at different moments count as distinct, so a change
above or within a large tie takes a pass over those of its members who are placed below it.

## What's proved
These hold from the changes that you pass to the answers that you get, for any type of entrant and
score. proved.stet and standings.stet have the claims, and spec/ defines the words that they use.
They hold with and without rounds, and whether ties are shared or broken. With rounds, "up to then"
means up to the last close by then.

For any comparator:
- Listing the changes or the closes in another order gives the very same history, or the very same
  refusal. So does repeating a close.
- An entrant's score at any moment is what their changes up to then make of it, with exact sums. For
  Ints that are only added, that's the plain sum.
- The changes are refused if a score doesn't fit, two sets conflict or a change comes after the end,
  and never otherwise. The refusal names a change that has that fault.
- An entrant's spells never overlap, and each lasts as long as their rank does. Their best rank and
  their time at each rank agree with those spells.
- `place_changes` has just the moments when somebody's rank changed, and `lead_changes` has just
  those when the leaders changed, with who gained and lost the lead.
- `standings_at`, `leaders_at`, `spells_at_rank`, `longest_leaders`, `winner` and `career_of` agree
  with the entrants' careers.
- The end and the closes that count are as described above, and `round_of` finds the first of those
  at or after a moment. With rounds, places only change at closes.
- Neither rounds nor breaking ties ever changes a refusal, or whether there is one.
- An entrant's count of rounds at a rank is the number of closes at which the standings show them
  there, and `most_rounds_on_top` has just the leaders whose count on top nobody beats.
- `longest_runs` has just the runs of rounds on top that no other is longer than, in order.

The rest needs a sound comparator, as a sort does. No two scores may beat each other. And if a beats
b, then every other score has to lose to a or beat b. That goes for all the scores that your type
can hold, and not just those in the contest. So `a.won * b.played > b.won * a.played` isn't sound,
since a score of 0 from 0 games ties with every other. It can give wrong ranks with no warning. It's
always sound to work out an Int from each score and compare those with `>`, as in
[Ranking by share](#ranking-by-share).

For a sound comparator:
- The standings at any moment equal a fresh ranking of all the changes up to then. Unless you ask to
  break ties, the scores alone decide it. If you do, a tie goes to whoever has had their score for
  longer, as described above.
- Nobody ever ranks above an entrant whose score beats theirs, or level with them.
- If you break ties, drawing level with someone who got there first never takes or shares their
  place.
- Tied leaders share the spell. An entrant is in a spell at the top just when nobody beats them or
  wins a tie with them, and their time on top counts all of that time, up to the end.
- The comeback is from a deficit that really stood, by someone who led later, and none was larger.
  There's no comeback only if nobody came back. A deficit here is just the distance from the leader
  in your measure, or else in the first figure, and nothing checks that your comparator agrees.
- A measure never changes a rank, a spell, a place change or a lead change.
- Rounds never change the final standings.

Every loop ends, and no index or sum can fail, apart from a counter that would take 2^63 steps to
overflow. `History.of` panics only if the comparator isn't sound, if scores have no figures or
different numbers of them, or at that counter's limit or 2^48 tied entrants. No question about a
History panics. `stet add` still reports the counter as a guard, and some calls of `panic`. Those
are for these misuses, and for lookups and a sum that are proved not to fail.

The proofs stop at your own code. They take it that your comparator, measure, `figures` and
`from_figures` return, have no effects, and give the same answer each time. A score is whatever your
`from_figures` makes of the sums, so nothing checks that it undoes `figures`. Running out of memory
isn't covered.

The claims are proved here for stand-in types, of which only their traits are known. Your own
program only proves them again [if it has claims](#proving-and-releasing-your-program).

## What's only tested
The tests check these, and no proof covers them.
- That a measure is never taken of a single change.
- That Durations are turned into figures and back correctly, and the wording of a refusal.
- That a score which can't be worked out is reported ahead of a change that's too late.
- That spells which start together are listed by entrant in `spells_at_rank`.
- That a `>=` comparator does panic, and so does comparing two scores that beat each other. Both are
  checked at run time, and so is that the scores which are added together have all their figures.
- That the deficit of a comeback is dated at a close.
- That following no places panics, which is checked on every call.
- That it's fast. test/large.stet and test/ties.stet run a million changes at a time,
  test/rounds.stet runs a million rounds, test/race.stet places 200,000 finishers, and
  test/questions.stet checks that short answers come quickly. tests/effort.tests checks that a
  change takes no more comparisons for having many entrants ahead of it. Memory was only measured by
  hand.
- That another program can add the package, prove and release. test/install.sh ships each program
  here, test/shipping.sh one that asks every question, and test/types.sh does that with ten kinds of
  entrant and score. slow/own_claims.sh ships them all with a claim added, and is only run by hand.
- That the program which ranks by share gets each share right, in test/shares.sh.

The tests also compare every answer and refusal with a plain model that shares no code with the
package or its claims. They use four comparators on random contests, with Int scores and with named
entrants and a tiebreak, with five measures and with none, with and without rounds, and with ties
shared and broken. They use one comparator on a full set of very small contests.
