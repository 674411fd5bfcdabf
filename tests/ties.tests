// Contests in which the earliest wins a tie, whose answers were worked out by hand.

import standings { Change, History, Refused, Run, Spell, Winner }

import ./helpers { add, comeback, day, days, set, table_on }
import ./records { Record, by_points }

fn earliest_wins(
  changes: [Change<Text, Int>],
  ends: Int? = none,
  closes: [Int]? = none,
  places: Int = 3,
) -> History<Text, Int> {
  History.of(
    changes,
    (a, b) => a > b,
    places,
    ends: ends.map(day),
    closes: closes.map(days),
    ties: :earliest_wins,
  )
}

fn ann_draws_level() -> List<Change<Text, Int>> {
  [add(1, "Bo", 5), add(2, "Ann", 2), add(4, "Ann", 3)]
}

test "drawing level isn't leading, and doesn't complete a comeback" {
  history = earliest_wins(ann_draws_level(), ends: 10)
  expect table_on(history, 4) == "1 Bo 5, 2 Ann 5"
  expect history.lead_changes.map(change => change.at) == days([1])
  expect history.place_changes == days([1, 2])
  expect history.winner() == Winner<Text> { entrant: "Bo", ahead_since: day(1) }
  expect history.career_of("Bo")?.time_on_top() == 24h * 9
  expect history.career_of("Ann")?.best_rank() == 2
  expect history.largest_comeback is none
}

test "without the option, the tie is shared" {
  history = History.of(ann_draws_level(), (a, b) => a > b, places: 3, ends: day(10))
  expect table_on(history, 3) == "1 Bo 5, 2 Ann 2"
  expect table_on(history, each(4, 10)) == "1 Ann 5, 1 Bo 5"
  expect history.winner() is none
  expect history.largest_comeback == comeback("Ann", 3, trailed_on: 2, led_on: 4)
}

test "going past the leader completes the comeback" {
  history = earliest_wins(ann_draws_level() + [add(6, "Ann", 1)], ends: 10)
  expect history.winner() == Winner<Text> { entrant: "Ann", ahead_since: day(6) }
  expect history.largest_comeback == comeback("Ann", 3, trailed_on: 2, led_on: 6)
  expect history.career_of("Bo")?.time_on_top() == 24h * 5
  expect history.career_of("Ann")?.time_on_top() == 24h * 4
}

test "an audit or adding 0 costs nothing, but leaving a score and returning to it does" {
  bos = [add(1, "Bo", 5), set(3, "Bo", 5), add(4, "Bo", 0), add(5, "Bo", 2), add(6, "Bo", -2)]
  history = earliest_wins(bos + [add(2, "Ann", 5)])
  for on in 1..=5 { expect history.leaders_at(day(on)) == ["Bo"] }
  expect table_on(history, 6) == "1 Ann 5, 2 Bo 5"
  expect history.largest_comeback == comeback("Ann", 2, trailed_on: 5, led_on: 6)
}

test "someone who draws level with the last of the top places stays outside them" {
  changes = [set(1, "Di", 70), set(2, "Cy", 68), set(3, "Bo", 70), set(4, "Ann", 70)]
  history = History.of(changes, (a, b) => a < b, places: 3, ties: :earliest_wins)
  expect table_on(history, 4) == "1 Cy 68, 2 Di 70, 3 Bo 70"
  expect history.career_of("Ann") is some(ann) and ann.best_rank() is none
  expect history.place_changes == days([1, 2, 3])
}

test "a figure that the comparator ignores still makes a score new" {
  changes = [add(1, "Bo", Record(5, 0)), add(2, "Ann", Record(5, 0)), add(3, "Bo", Record(0, 1))]
  history = History.of(changes, by_points, places: 3, ties: :earliest_wins)
  expect history.leaders_at(day(2)) == ["Bo"] and history.leaders_at(day(3)) == ["Ann"]
  expect history.largest_comeback == comeback("Ann", 0, trailed_on: 2, led_on: 3)
}

test "counts of rounds follow the broken tie" {
  changes = [add(2, "Bo", 5), add(3, "Ann", 1), add(9, "Ann", 4), add(16, "Ann", 1)]
  history = earliest_wins(changes, closes: [7, 14, 21])
  expect table_on(history, 14) == "1 Bo 5, 2 Ann 5"
  expect history.rounds_on_top("Bo") == 2 and history.rounds_on_top("Ann") == 1
  expect history.longest_runs() == [Run<Text> { entrant: "Bo", first_round: 1, last_round: 2 }]
  expect history.winner() == Winner<Text> { entrant: "Ann", ahead_since: day(21) }
  expect history.largest_comeback == comeback("Ann", 4, trailed_on: 7, led_on: 21)
}

test "entrants who get there at the same moment still share a rank" {
  history = earliest_wins([add(1, "Cy", 5), add(1, "Bo", 5), add(2, "Ann", 5)])
  expect table_on(history, 2) == "1 Bo 5, 1 Cy 5, 3 Ann 5"
  expect history.winner() is none
}

test "within a round, the earlier change wins" {
  history = earliest_wins([add(2, "Bo", 5), add(3, "Ann", 5)], closes: [7])
  expect table_on(history, 7) == "1 Bo 5, 2 Ann 5"
}

test "leaving a score between closes starts its time again" {
  changes = [add(1, "Bo", 5), add(2, "Ann", 5), add(8, "Bo", 2), add(9, "Bo", -2)]
  history = earliest_wins(changes, closes: [7, 14])
  expect table_on(history, 13) == "1 Bo 5, 2 Ann 5"
  expect table_on(history, 14) == "1 Ann 5, 2 Bo 5"
}

test "the earliest and the latest moments there are can settle a tie" {
  (first, last) = (day(-9_000_000), day(9_000_000))
  history = earliest_wins([
    Change { at: last, entrant: "Ann", effect: :add(5) },
    Change { at: first, entrant: "Bo", effect: :add(5) },
  ])

  expect history.winner() == Winner<Text> { entrant: "Bo", ahead_since: first }
}

test "with no changes, there's no tie to settle" {
  history = earliest_wins([], ends: 3)
  expect history.careers.is_empty() and history.winner() is none
}

test "one who trailed only by getting there later has a deficit, if the measure tells them apart" {
  changes = [add(1, "Bo", Record(5, 1)), add(2, "Ann", Record(5, 4)), add(3, "Bo", Record(0, 1))]
  history =
    History.of(changes, by_points, places: 3, measure: score => score.goals, ties: :earliest_wins)
  expect history.winner() == Winner<Text> { entrant: "Ann", ahead_since: day(3) }
  expect history.largest_comeback == comeback("Ann", 3, trailed_on: 2, led_on: 3)
}

test "with no changes, there are still rounds up to the end, and nothing else" {
  history = earliest_wins([], ends: 10, closes: [14, 7], places: Int.max_value())
  expect history.closes == days([7])
  expect history.round_of(day(7)) == 1 and history.round_of(day(8)) is none
  expect history.careers.is_empty() and table_on(history, each(7, 10)) == ""
  expect history.winner() is none and history.largest_comeback is none
  expect history.most_rounds_on_top().is_empty() and history.longest_runs().is_empty()
}

test "a tie is settled in the round that the end closes, and a later change is still refused" {
  changes = [add(1, "Bo", 5), add(8, "Ann", 5), add(9, "Bo", 1), add(10, "Bo", -1)]
  history = earliest_wins(changes, ends: 12, closes: [7, 14])
  expect history.closes == days([7, 12])
  expect table_on(history, 11) == "1 Bo 5"
  expect table_on(history, 12) == "1 Ann 5, 2 Bo 5"
  expect history.winner() == Winner<Text> { entrant: "Ann", ahead_since: day(12) }
  expect history.largest_comeback is none
  expect history.longest_runs() == [
    Run<Text> { entrant: "Bo", first_round: 1, last_round: 1 },
    Run<Text> { entrant: "Ann", first_round: 2, last_round: 2 },
  ]

  expect earliest_wins(changes, ends: 9, closes: [7, 14]) fails Refused {
    at: day(10),
    entrant: "Bo",
    reason: :after_end,
  }
}

test "someone who falls back to the last place shares it, but loses it if the earliest wins" {
  changes = [
    set(1, "Ann", 60),
    set(2, "Bo", 61),
    set(3, "Cy", 62),
    set(4, "Di", 63),
    set(5, "Ed", 64),
    add(6, "Bo", 3),
  ]

  tied = History.of(changes, (a, b) => a < b, places: 4)
  expect table_on(tied, 6) == "1 Ann 60, 2 Cy 62, 3 Di 63, 4 Bo 64, 4 Ed 64"
  expect tied.place_changes == days([1, 2, 3, 4, 6])

  broken = History.of(changes, (a, b) => a < b, places: 4, ties: :earliest_wins)
  expect table_on(broken, 6) == "1 Ann 60, 2 Cy 62, 3 Di 63, 4 Ed 64"
  expect broken.career_of("Bo") is some(bo)
    and bo.spells == [Spell { rank: 2, since: day(2), until: day(6), is_final: false }]
}
