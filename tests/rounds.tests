// Contests by rounds, whose answers were worked out by hand.

import standings { Change, History, Refused, Run, Winner }

import ./helpers { add, comeback, day, days, set, table_on }

fn by_rounds(changes: [Change<Text, Int>], closes: [Int], ends: Int? = none) -> History<Text, Int> {
  History.of(changes, (a, b) => a > b, places: 3, ends: ends.map(day), closes: days(closes))
}

fn early_and_late() -> List<Change<Text, Int>> {
  [add(1, "Ann", 5), add(1, "Bo", 1), add(4, "Bo", 9)]
}

test "closes come in any order, repeats count once, and those after the end are ignored" {
  calendar = [31, 1, 2, 2, 3, 4, 30]
  expect by_rounds(early_and_late(), calendar, ends: 30).closes == days([1, 2, 3, 4, 30])
  expect by_rounds(early_and_late(), calendar).closes == days([1, 2, 3, 4])
}

fn overtaken_on_day_9() -> List<Change<Text, Int>> { [add(1, "Ann", 5), add(9, "Bo", 8)] }

test "the end closes one more round only if a change comes after all the closes" {
  changes = overtaken_on_day_9()
  expect by_rounds(changes, [7]).closes == days([7, 9])
  expect by_rounds(changes, [7], ends: 12).closes == days([7, 12])
  expect by_rounds(changes, [7, 14], ends: 12).closes == days([7, 12])
  expect by_rounds(changes, [7, 10], ends: 12).closes == days([7, 10])
  expect History.of(changes, (a, b) => a > b, places: 3, closes: []).closes == days([9])
}

test "with no changes, there are rounds only if there's an end" {
  expect by_rounds([], [7, 14]).closes.is_empty()
  expect by_rounds([], [7, 14], ends: 10).closes == days([7])
  expect by_rounds([], [], ends: 10).closes.is_empty()
}

test "a moment belongs to the first close at or after it" {
  history = by_rounds([add(20, "Bo", 10)], [7, 14, 21])
  expect [-99, 7, 8, 21, 22].map(on => history.round_of(day(on))) == [1, 1, 2, 3, none]
  expect history.round_of(day(7) + 1us) == 2
}

fn three_weeks() -> List<Change<Text, Int>> {
  [
    set(0, "Ann", 0),
    set(0, "Bo", 0),
    set(0, "Cy", 0),
    add(2, "Ann", 5),
    add(3, "Bo", 3),
    add(8, "Cy", 9),
    add(12, "Ann", 6),
    add(20, "Bo", 10),
  ]
}

test "changes count from their close, and a lead between closes counts for nothing" {
  history = by_rounds(three_weeks(), [7, 14, 21])
  expect table_on(history, 6) == "" and history.careers[0].score_at(day(6)) is none
  expect table_on(history, 13) == "1 Ann 5, 2 Bo 3, 3 Cy 0"
  expect history.lead_changes.map(change => change.at) == days([7, 21])
  expect history.careers.map(career => career.best_rank()) == [1, 1, 2]
  expect history.careers.map(career => career.time_on_top()) == [24h * 14, 0s, 0s]
  expect history.winner() == Winner<Text> { entrant: "Bo", ahead_since: day(21) }
  expect history.largest_comeback == comeback("Bo", 8, trailed_on: 14, led_on: 21)
}

test "without rounds, changes count at once and there are no closes" {
  history = History.of(three_weeks(), (a, b) => a > b, places: 3)
  expect history.careers.map(career => career.best_rank()) == [1, 1, 1]
  expect history.winner() == Winner<Text> { entrant: "Bo", ahead_since: day(20) }
  expect history.closes.is_empty() and history.round_of(day(8)) is none
}

test "a set replaces what was added earlier in its round, and doesn't conflict with another" {
  anns = [add(1, "Ann", 5), set(2, "Ann", 2), add(3, "Ann", 1)]
  history = by_rounds(anns + [set(1, "Bo", 9), set(7, "Bo", 4)], [7])
  expect table_on(history, 7) == "1 Bo 4, 2 Ann 3"
  expect history.largest_comeback is none
}

test "time on top is still time, up to the end" {
  calendar = [31, 1, 2, 2, 3, 4, 30]
  history = by_rounds(early_and_late(), calendar, ends: 30)
  expect history.longest_leaders() == ["Bo"] and history.careers[1].time_on_top() == 24h * 26
  expect by_rounds(early_and_late(), calendar).longest_leaders() == ["Ann"]
  expect by_rounds(overtaken_on_day_9(), [7, 10], ends: 12).careers[1].time_on_top() == 24h * 2
}

test "a change after all the closes counts from the end" {
  changes = overtaken_on_day_9()
  history = by_rounds(changes, [7])
  expect history.winner() == Winner<Text> { entrant: "Bo", ahead_since: day(9) }
  expect history.largest_comeback is none
  expect table_on(by_rounds(changes, [7], ends: 12), 10) == "1 Ann 5"
  expect by_rounds(changes, []).careers[0].best_rank() == 2
}

test "a refusal names the change's own moment, even if the round would have put it right" {
  overflow = [set(1, "Ann", Int.max_value()), add(2, "Ann", 1), set(3, "Ann", 0)]
  expect by_rounds(overflow, [7]) fails Refused {
    at: day(2),
    entrant: "Ann",
    reason: :out_of_range,
  }

  conflict = [set(3, "Ann", 1), set(3, "Ann", 2), set(4, "Ann", 0)]
  expect by_rounds(conflict, [7]) fails Refused {
    at: day(3),
    entrant: "Ann",
    reason: :conflicting_sets,
  }

  late = [add(6, "Ann", 1)]
  expect by_rounds(late, [7], ends: 5) fails Refused {
    at: day(6),
    entrant: "Ann",
    reason: :after_end,
  }
}

fn rounds_on_top(history: History<Text, Int>) -> List<Int> {
  history.careers.map(career => history.rounds_on_top(career.entrant))
}

test "the last round counts, though it earns no time" {
  history = by_rounds(three_weeks(), [7, 14, 21])
  expect rounds_on_top(history) == [2, 1, 0]
  expect history.rounds_on_top("Nobody") == 0
}

test "nobody has the most rounds on top if there are no rounds, or nobody led" {
  history = History.of(three_weeks(), (a, b) => a > b, places: 3)
  expect rounds_on_top(history) == [0, 0, 0] and history.most_rounds_on_top().is_empty()
  expect by_rounds([], [7], ends: 7).most_rounds_on_top().is_empty()
}

test "the most rounds on top needn't go with the most time" {
  calendar = [31, 1, 2, 2, 3, 4, 30]
  history = by_rounds(early_and_late(), calendar, ends: 30)
  expect rounds_on_top(history) == [3, 2] and history.most_rounds_on_top() == ["Ann"]
  expect by_rounds(early_and_late(), calendar).most_rounds_on_top() == ["Ann"]
}

// Nobody has started in round 1. They're level in rounds 2 and 3, Ann leads in 4, and then Bo does.
fn daily(ends: Int) -> History<Text, Int> {
  changes = [add(2, "Ann", 3), add(2, "Bo", 3), add(4, "Ann", 1), add(5, "Bo", 2)]
  by_rounds(changes, [1, 2, 3, 4, 5, 6, 7], ends)
}

test "tied entrants each get the whole round" {
  expect daily(ends: 5).most_rounds_on_top() == ["Ann", "Bo"]
  expect rounds_on_top(daily(ends: 5)) == [3, 3]

  history = daily(ends: 6)
  expect history.most_rounds_on_top() == ["Bo"]
  expect history.rounds_on_top("Bo") == 4 and history.rounds_at_rank("Bo", 2) == 1
}

test "a run carries on through a tie, and all the longest are listed" {
  anns = Run<Text> { entrant: "Ann", first_round: 2, last_round: 4 }
  bos = Run<Text> { entrant: "Bo", first_round: 5, last_round: 7 }
  expect daily(ends: 6).longest_runs() == [anns]
  expect daily(ends: 7).longest_runs() == [anns, bos]
}

test "a run isn't broken by a lead that was lost between closes" {
  changes = [add(1, "Ann", 5), add(8, "Bo", 6), add(9, "Ann", 2)]
  expect by_rounds(changes, [7, 14]).longest_runs()
    == [Run<Text> { entrant: "Ann", first_round: 1, last_round: 2 }]
}

test "there's no longest run if there are no rounds, or nobody led" {
  expect History.of(three_weeks(), (a, b) => a > b, places: 3).longest_runs().is_empty()
  expect by_rounds([], [7], ends: 7).longest_runs().is_empty()
}
