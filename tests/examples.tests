// Contests whose answers were worked out by hand.

import sim
import standings { Change, Comeback, History, LeadChange, Refused, Score, Spell, Winner }
import tasks

import ./model { day }
import ./records { Record }

// Each row is a day, an entrant and the points that they gain.
fn gains(rows: [(Int, Str, Int)]) -> List<Change<Text, Int>> {
  rows.map(((on, entrant, points)) => Change<Text, Int> {
    at: day(on),
    entrant,
    effect: :add(points),
  })
}

fn highest_wins(rows: [(Int, Str, Int)], places: Int = 3) -> History<Text, Int> {
  History.of(gains(rows), (a, b) => a > b, places)
}

fn spells(history: History<Text, Int>, entrant: Str) -> List<Spell> {
  (history.career_of(entrant) else panic("{entrant} has no career")).spells
}

fn table_on(history: History<Text, Int>, on: Int) -> Text {
  history.standings_at(day(on)).map(row => "{row.rank} {row.entrant} {row.score}").join(", ")
}

test "no changes make an empty history" {
  history = highest_wins([])
  expect history.careers.is_empty() and history.place_changes.is_empty()
  expect history.career_of("ann") is none
  expect history.standings_at(day(1)).is_empty()
  expect history.longest_leaders().is_empty() and history.winner() is none
}

test "an entrant with no changes has no career" {
  history = highest_wins([(1, "ann", 1), (1, "cy", 1)])
  expect history.career_of(each("", "bo", "zed")) is none
}

test "a moment is recorded only if the top places change" {
  rows = [(1, "ann", 5), (2, "bo", 1), (3, "ann", 1), (4, "cy", 2), (5, "bo", 9)]
  expect highest_wins(rows, places: 1).place_changes == [day(1), day(5)]
  expect highest_wins(rows, places: 2).place_changes == [day(1), day(2), day(4), day(5)]
}

test "any number of places can be followed" {
  history = highest_wins([(1, "ann", 2), (1, "bo", 1)], places: Int.max_value())
  expect history.careers.map(career => career.best_rank()) == [1, 2]
}

test "a leader's spell carries on through a tie, which both leaders get" {
  history = highest_wins([(1, "ann", 2), (2, "bo", 2), (5, "ann", 1), (6, "ann", 1)], places: 1)
  expect spells(history, "ann") == [Spell { rank: 1, since: day(1), until: day(6), is_final: true }]
  expect spells(history, "bo") == [Spell { rank: 1, since: day(2), until: day(5), is_final: false }]
}

test "the contest can end after its last change, but not before" {
  changes = gains([(1, "ann", 1), (3, "ann", 1)])
  history = History.of(changes, (a, b) => a > b, places: 1, ends: day(10))
  expect history.careers[0].time_on_top() == 24h * 9
  expect History.of(changes, (a, b) => a > b, places: 1, ends: day(2)) fails Refused {
    at: day(3),
    entrant: "ann",
    reason: :after_end,
  }
}

test "the standings have the latest scores, though no place has changed" {
  history = highest_wins([(1, "bo", 5), (1, "ann", 1), (2, "bo", 2), (3, "ann", 3)])
  expect history.place_changes == [day(1)]
  expect table_on(history, 0) == ""
  expect table_on(history, 2) == "1 bo 7, 2 ann 1"
  expect table_on(history, 99) == "1 bo 7, 2 ann 4"
}

test "a tie for the last place isn't cut, and is listed by entrant" {
  history = highest_wins([(1, "di", 9), (1, "cy", 5), (2, "bo", 5), (2, "ann", 1)], places: 2)
  expect table_on(history, 2) == "1 di 9, 2 bo 5, 2 cy 5"
}

test "when the lowest score wins, an entrant who hasn't started isn't ranked" {
  history = History.of(gains([(1, "ann", 72), (2, "bo", 70)]), (a, b) => a < b, places: 2)
  expect table_on(history, 1) == "1 ann 72"
  expect table_on(history, 2) == "1 bo 70, 2 ann 72"
}

test "simultaneous additions make no lead change, though the first alone would" {
  rows = [(1, "ann", 3), (1, "bo", 2), (2, "bo", 5), (2, "ann", 5)].list()
  history = highest_wins(if each(false, true) { rows } else { rows.reversed() })
  expect history.lead_changes == [LeadChange<Text> { at: day(1), gained: ["ann"], lost: [] }]
}

test "the winner is ahead for good only once the last tie is broken" {
  history = highest_wins([(1, "ann", 2), (2, "bo", 2), (5, "ann", 1), (6, "ann", 1)])
  expect history.winner() == Winner<Text> { entrant: "ann", ahead_since: day(5) }
  expect history.lead_changes[1..] == [
    LeadChange<Text> { at: day(2), gained: ["bo"], lost: [] },
    LeadChange<Text> { at: day(5), gained: [], lost: ["bo"] },
  ]
}

test "a contest that ends level has leaders, but no winner" {
  history = highest_wins([(1, "bo", 2), (2, "ann", 2)])
  expect history.winner() is none
  expect history.leaders_at(day(2)) == ["ann", "bo"]
}

test "the longest leader needn't win, and their spells are added up" {
  history = highest_wins([(0, "ann", 1), (2, "bo", 2), (5, "ann", 2), (7, "bo", 2)])
  expect history.longest_leaders() == ["ann"]
  expect history.winner()?.entrant == "bo"
}

test "in a contest that takes no time, only those who led have led longest" {
  expect highest_wins([(1, "ann", 1), (1, "bo", 2)]).longest_leaders() == ["bo"]
}

test "a comeback counts a deficit that grew while the entrant was idle and outside the places" {
  rows = [(0, "ann", 0), (0, "bo", 0), (1, "ann", 4), (2, "ann", 6), (3, "ann", -7), (4, "bo", 5)]
  expect highest_wins(rows, places: 1).largest_comeback
    == Comeback<Text> { entrant: "bo", deficit: 10, trailed_at: day(2), led_at: day(4) }
}

test "a deficit isn't a comeback unless the entrant leads afterward" {
  expect highest_wins([(1, "bo", 1), (2, "ann", 50), (3, "bo", 48)]).largest_comeback is none
}

test "drawing level completes a comeback, and so does the leader's fall" {
  history = highest_wins([(1, "ann", 5), (1, "bo", 2), each((2, "bo", 3), (2, "ann", -4))])
  expect history.largest_comeback
    == Comeback<Text> { entrant: "bo", deficit: 3, trailed_at: day(1), led_at: day(2) }
}

test "an entrant has no deficit before their first change" {
  expect highest_wins([(1, "ann", 10), (2, "bo", 11)]).largest_comeback is none
}

// Each row is a day, an entrant, and the points and goals that they gain.
fn results(rows: [(Int, Str, Int, Int)]) -> List<Change<Text, Record>> {
  rows.map(((on, entrant, points, goals)) => Change<Text, Record> {
    at: day(on),
    entrant,
    effect: :add(Record { points, goals }),
  })
}

test "one who trailed only on a tiebreak comes back from a deficit of 0" {
  changes = results([(1, "ann", 3, 2), (1, "bo", 3, 1), (2, "bo", 0, 2)])
  history = History.of(changes, (a, b) => (a.points, a.goals) > (b.points, b.goals), places: 2)
  expect history.leaders_at(day(1)) == ["ann"]
  expect history.largest_comeback
    == Comeback<Text> { entrant: "bo", deficit: 0, trailed_at: day(1), led_at: day(2) }
}

test "if tied leaders differ in their first figure, a deficit is from the first of them" {
  changes = results([(1, "bo", 9, 2), (1, "ann", 5, 2), (1, "cy", 1, 0), (2, "cy", 0, 3)])
  history = History.of(changes, (a, b) => a.goals > b.goals, places: 1)
  expect history.largest_comeback?.deficit == 4
}

test "the widest possible deficit is exact" {
  most = Int.max_value()
  rows = [
    (1, "ann", most),
    (1, "bo", Int.min_value()),
    (2, "ann", -most),
    (2, "bo", most),
    (2, "bo", 1),
  ]
  expect highest_wins(rows).largest_comeback?.deficit == u64.max_value()
}

test "a comparator that isn't strict panics, and doesn't loop forever" {
  sim.allow_panics(1)
  changes = gains([(1, "ann", 1)])
  expect tasks.isolated(
    () => History.of(changes, (a, b) => a >= b, places: 1).careers.size
  ) fails tasks.StopReport { reason: :panic, .. }
}

data Ragged { numbers: List<Int> }

Ragged is Score {
  fn figures(self) -> List<Int> { @numbers }
  fn from_figures(figures: [Int]) -> Ragged? { Ragged { numbers: figures } }
}

test "scores with no figures, or with different numbers of them, panic" {
  sim.allow_panics(1)
  scores: List<List<Int>> = if each(false, true) { [[]] } else { [[1], [1, 2]] }
  changes = scores.map(numbers => Change<Text, Ragged> {
    at: day(1),
    entrant: "ann",
    effect: :add(Ragged { numbers }),
  })

  expect tasks.isolated(
    () => History.of(changes, (a, b) => a.numbers > b.numbers, places: 1).careers.size
  ) fails tasks.StopReport { reason: :panic, .. }
}

// Its `from_figures` is written as the README's is, so it's none if there are no figures.
data Unlisted { points: Int }

Unlisted is Score {
  fn figures(self) -> List<Int> { [] }
  fn from_figures(figures: [Int]) -> Unlisted? { Unlisted { points: try figures.first() } }
}

test "a score with no figures panics, and isn't blamed for being out of range" {
  sim.allow_panics(1)
  changes: List<Change<Text, Unlisted>> = [
    Change { at: day(1), entrant: "ann", effect: :add(Unlisted { points: 1 }) },
  ]

  expect tasks.isolated(
    () => History.of(changes, (a, b) => a.points > b.points, places: 1).careers.size
  ) fails tasks.StopReport { reason: :panic, .. }
}

test "a contest can span the earliest moment and the latest" {
  earliest = Moment.epoch() - Duration.from_ms(Int.max_value())
  latest = Moment.epoch() + Duration.from_ms(Int.max_value())
  changes: List<Change<Text, Int>> = [
    Change { at: latest, entrant: "bo", effect: :add(2) },
    Change { at: earliest, entrant: "ann", effect: :add(1) },
  ]

  history = History.of(changes, (a, b) => a > b, places: 1)
  expect history.place_changes == [earliest, latest]
  expect history.careers[0].time_on_top().micros() == latest.micros() - earliest.micros()
  expect history.winner() == Winner<Text> { entrant: "bo", ahead_since: latest }
}
