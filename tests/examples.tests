// Contests whose answers were worked out by hand.

import standings { Change, History, LeadChange, Refused, Score, Spell, Winner }

import ./helpers { add, comeback, day, panic_of, table_on }
import ./records { Record, by_points_then_goals }

fn highest_wins(changes: [Change<Text, Int>], places: Int = 3) -> History<Text, Int> {
  History.of(changes, (a, b) => a > b, places)
}

fn spells(history: History<Text, Int>, entrant: Str) -> List<Spell> {
  (history.career_of(entrant) else panic("{entrant} has no career")).spells
}

test "no changes make an empty history" {
  history = highest_wins([])
  expect history.careers.is_empty() and history.place_changes.is_empty()
  expect history.career_of("ann") is none
  expect history.standings_at(day(1)).is_empty()
  expect history.longest_leaders().is_empty() and history.winner() is none
}

test "an entrant with no changes has no career" {
  history = highest_wins([add(1, "ann", 1), add(1, "cy", 1)])
  expect history.career_of(each("", "bo", "zed")) is none
}

test "a moment is recorded only if the top places change" {
  changes = [add(1, "ann", 5), add(2, "bo", 1), add(3, "ann", 1), add(4, "cy", 2), add(5, "bo", 9)]
  expect highest_wins(changes, places: 1).place_changes == [day(1), day(5)]
  expect highest_wins(changes, places: 2).place_changes == [day(1), day(2), day(4), day(5)]
}

test "any number of places can be followed" {
  history = highest_wins([add(1, "ann", 2), add(1, "bo", 1)], places: Int.max_value())
  expect history.careers.map(career => career.best_rank()) == [1, 2]
}

test "following no places panics, even if there are no changes" {
  names = List<Text>()
  expect panic_of(() => highest_wins([], places: names.size).careers.size) is not none
}

test "a leader's spell carries on through a tie, which both leaders get" {
  changes = [add(1, "ann", 2), add(2, "bo", 2), add(5, "ann", 1), add(6, "ann", 1)]
  history = highest_wins(changes, places: 1)
  expect spells(history, "ann") == [Spell { rank: 1, since: day(1), until: day(6), is_final: true }]
  expect spells(history, "bo") == [Spell { rank: 1, since: day(2), until: day(5), is_final: false }]
}

test "the contest can end after its last change, but not before" {
  changes = [add(1, "ann", 1), add(3, "ann", 1)]
  history = History.of(changes, (a, b) => a > b, places: 1, ends: day(10))
  expect history.careers[0].time_on_top() == 24h * 9
  expect History.of(changes, (a, b) => a > b, places: 1, ends: day(2)) fails Refused {
    at: day(3),
    entrant: "ann",
    reason: :after_end,
  }
}

test "the standings have the latest scores, though no place has changed" {
  history = highest_wins([add(1, "bo", 5), add(1, "ann", 1), add(2, "bo", 2), add(3, "ann", 3)])
  expect history.place_changes == [day(1)]
  expect table_on(history, 0) == ""
  expect table_on(history, 2) == "1 bo 7, 2 ann 1"
  expect table_on(history, 99) == "1 bo 7, 2 ann 4"
}

test "a tie for the last place isn't cut, and is listed by entrant" {
  changes = [add(1, "di", 9), add(1, "cy", 5), add(2, "bo", 5), add(2, "ann", 1)]
  history = highest_wins(changes, places: 2)
  expect table_on(history, 2) == "1 di 9, 2 bo 5, 2 cy 5"
}

test "when the lowest score wins, an entrant who hasn't started isn't ranked" {
  history = History.of([add(1, "ann", 72), add(2, "bo", 70)], (a, b) => a < b, places: 2)
  expect table_on(history, 1) == "1 ann 72"
  expect table_on(history, 2) == "1 bo 70, 2 ann 72"
}

test "simultaneous additions make no lead change, though the first alone would" {
  changes = [add(1, "ann", 3), add(1, "bo", 2), add(2, "bo", 5), add(2, "ann", 5)].list()
  history = highest_wins(if each(false, true) { changes } else { changes.reversed() })
  expect history.lead_changes == [LeadChange<Text> { at: day(1), gained: ["ann"], lost: [] }]
}

test "the winner is ahead for good only once the last tie is broken" {
  history = highest_wins([add(1, "ann", 2), add(2, "bo", 2), add(5, "ann", 1), add(6, "ann", 1)])
  expect history.winner() == Winner<Text> { entrant: "ann", ahead_since: day(5) }
  expect history.lead_changes[1..] == [
    LeadChange<Text> { at: day(2), gained: ["bo"], lost: [] },
    LeadChange<Text> { at: day(5), gained: [], lost: ["bo"] },
  ]
}

test "a contest that ends level has leaders, but no winner" {
  history = highest_wins([add(1, "bo", 2), add(2, "ann", 2)])
  expect history.winner() is none
  expect history.leaders_at(day(2)) == ["ann", "bo"]
}

test "the longest leader needn't win, and their spells are added up" {
  history = highest_wins([add(0, "ann", 1), add(2, "bo", 2), add(5, "ann", 2), add(7, "bo", 2)])
  expect history.longest_leaders() == ["ann"]
  expect history.winner()?.entrant == "bo"
}

test "in a contest that takes no time, only those who led have led longest" {
  expect highest_wins([add(1, "ann", 1), add(1, "bo", 2)]).longest_leaders() == ["bo"]
}

test "a comeback counts a deficit that grew while the entrant was idle and outside the places" {
  changes = [
    add(0, "ann", 0),
    add(0, "bo", 0),
    add(1, "ann", 4),
    add(2, "ann", 6),
    add(3, "ann", -7),
    add(4, "bo", 5),
  ]
  expect highest_wins(changes, places: 1).largest_comeback
    == comeback("bo", 10, trailed_on: 2, led_on: 4)
}

test "a deficit isn't a comeback unless the entrant leads afterward" {
  changes = [add(1, "bo", 1), add(2, "ann", 50), add(3, "bo", 48)]
  expect highest_wins(changes).largest_comeback is none
}

test "drawing level completes a comeback, and so does the leader's fall" {
  changes = [add(1, "ann", 5), add(1, "bo", 2), each(add(2, "bo", 3), add(2, "ann", -4))]
  history = highest_wins(changes)
  expect history.largest_comeback == comeback("bo", 3, trailed_on: 1, led_on: 2)
}

test "an entrant has no deficit before their first change" {
  expect highest_wins([add(1, "ann", 10), add(2, "bo", 11)]).largest_comeback is none
}

test "one who trailed only on a tiebreak comes back from a deficit of 0" {
  changes = [add(1, "ann", Record(3, 2)), add(1, "bo", Record(3, 1)), add(2, "bo", Record(0, 2))]
  history = History.of(changes, by_points_then_goals, places: 2)
  expect history.leaders_at(day(1)) == ["ann"]
  expect history.largest_comeback == comeback("bo", 0, trailed_on: 1, led_on: 2)
}

test "if tied leaders differ in their first figure, a deficit is from the first of them" {
  changes = [
    add(1, "bo", Record(9, 2)),
    add(1, "ann", Record(5, 2)),
    add(1, "cy", Record(1, 0)),
    add(2, "cy", Record(0, 3)),
  ]
  history = History.of(changes, (a, b) => a.goals > b.goals, places: 1)
  expect history.largest_comeback?.deficit == 4
}

test "the widest possible deficit is exact" {
  most = Int.max_value()
  changes = [
    add(1, "ann", most),
    add(1, "bo", Int.min_value()),
    add(2, "ann", -most),
    add(2, "bo", most),
    add(2, "bo", 1),
  ]
  expect highest_wins(changes).largest_comeback?.deficit == u64.max_value()
}

test "a comparator that isn't strict panics, and doesn't loop forever" {
  changes = [add(1, "ann", 1)]
  expect panic_of(() => History.of(changes, (a, b) => a >= b, places: 1).careers.size)
    == "the comparator has to be false for tied scores: use > and not >="
}

const figures_are_missing = "every score has to have the same number of figures, and at least one"

data Ragged { numbers: List<Int> }

Ragged is Score {
  fn figures(self) -> List<Int> { @numbers }
  fn from_figures(figures: [Int]) -> Ragged? { Ragged { numbers: figures } }
}

test "scores with no figures, or with different numbers of them, panic" {
  scores: List<List<Int>> = if each(false, true) { [[]] } else { [[1], [1, 2]] }
  changes = scores.map(numbers => add(1, "ann", Ragged { numbers }))
  expect panic_of(
    () => History.of(changes, (a, b) => a.numbers > b.numbers, places: 1).careers.size
  ) == figures_are_missing
}

// Its `from_figures` is written as the README's is, so it's none if there are no figures.
data Unlisted { points: Int }

Unlisted is Score {
  fn figures(self) -> List<Int> { [] }
  fn from_figures(figures: [Int]) -> Unlisted? { Unlisted { points: try figures.first() } }
}

test "a score with no figures panics, and isn't blamed for being out of range" {
  changes = [add(1, "ann", Unlisted { points: 1 })]
  expect panic_of(() => History.of(changes, (a, b) => a.points > b.points, places: 1).careers.size)
    == figures_are_missing
}

test "a contest can span the earliest moment and the latest" {
  earliest = Moment.epoch() - Duration.from_ms(Int.max_value())
  latest = Moment.epoch() + Duration.from_ms(Int.max_value())
  changes: List<Change<Text, Int>> = [
    Change { at: latest, entrant: "bo", effect: :add(2) },
    Change { at: earliest, entrant: "ann", effect: :add(1) },
  ]

  history = History.of(changes, (a, b) => a > b, places: 1)
  expect history.place_changes == [earliest, latest]
  expect history.careers[0].time_on_top().micros() == latest.micros() - earliest.micros()
  expect history.winner() == Winner<Text> { entrant: "bo", ahead_since: latest }
}
