// Contests by rounds, whose answers were worked out by hand.

import standings { Change, History }

import ./model { day }

fn add(on: Int, entrant: Str, points: Int) -> Change<Text, Int> {
  Change { at: day(on), entrant, effect: :add(points) }
}

fn days(numbers: [Int]) -> List<Moment> { numbers.map(day) }

fn by_rounds(changes: [Change<Text, Int>], closes: [Int], ends: Int? = none) -> History<Text, Int> {
  History.of(changes, (a, b) => a > b, places: 3, ends: ends.map(day), closes: days(closes))
}

fn early_and_late() -> List<Change<Text, Int>> {
  [add(1, "Ann", 5), add(1, "Bo", 1), add(4, "Bo", 9)]
}

test "closes come in any order, repeats count once, and those after the end are ignored" {
  calendar = [31, 1, 2, 2, 3, 4, 30]
  expect by_rounds(early_and_late(), calendar, ends: 30).closes == days([1, 2, 3, 4, 30])
  expect by_rounds(early_and_late(), calendar).closes == days([1, 2, 3, 4])
}

fn overtaken_on_day_9() -> List<Change<Text, Int>> { [add(1, "Ann", 5), add(9, "Bo", 8)] }

test "the end closes one more round only if a change comes after all the closes" {
  changes = overtaken_on_day_9()
  expect by_rounds(changes, [7]).closes == days([7, 9])
  expect by_rounds(changes, [7], ends: 12).closes == days([7, 12])
  expect by_rounds(changes, [7, 14], ends: 12).closes == days([7, 12])
  expect by_rounds(changes, [7, 10], ends: 12).closes == days([7, 10])
  expect History.of(changes, (a, b) => a > b, places: 3, closes: []).closes == days([9])
}

test "with no changes, there are rounds only if there's an end" {
  expect by_rounds([], [7, 14]).closes.is_empty()
  expect by_rounds([], [7, 14], ends: 10).closes == days([7])
  expect by_rounds([], [], ends: 10).closes.is_empty()
}

test "a moment belongs to the first close at or after it" {
  history = by_rounds([add(20, "Bo", 10)], [7, 14, 21])
  expect [-99, 7, 8, 21, 22].map(on => history.round_of(day(on))) == [1, 1, 2, 3, none]
  expect history.round_of(day(7) + 1us) == 2
}
