// Comebacks in a measure that the caller gives.

import standings { Change, History, Score }

import ./helpers { add, comeback, day, set }
import ./records { Record, by_points }

fn by_goals_then_points(a: Record, b: Record) -> Bool { (a.goals, a.points) > (b.goals, b.points) }

test "in a table by goals, one who's 49 points ahead comes back from 2 goals" {
  changes = [set(1, "Ann", Record(50, 1)), set(1, "Bo", Record(1, 3)), add(2, "Ann", Record(0, 3))]
  measured = History.of(changes, by_goals_then_points, places: 3, measure: score => score.goals)
  plain = History.of(changes, by_goals_then_points, places: 3)
  expect measured.largest_comeback == comeback("Ann", 2, trailed_on: 1, led_on: 2)
  expect plain.largest_comeback == comeback("Ann", 49, trailed_on: 1, led_on: 2)

  expect measured.careers.map(career => career.spells) == plain.careers.map(career => career.spells)
  expect measured.place_changes == plain.place_changes
  expect measured.lead_changes == plain.lead_changes
  expect measured.winner() == plain.winner()
  expect measured.longest_leaders() == plain.longest_leaders()
  for on in 0..=3 {
    expect measured.standings_at(day(on)) == plain.standings_at(day(on))
  }
}

data Games { won: Int, lost: Int }

Games is Score {
  fn figures(self) -> List<Int> { [@won, @lost] }
  fn from_figures(figures: [Int]) -> Games? { Games { won: figures[0], lost: figures[1] } }
}

fn thousandths_won(games: Games) -> Int {
  games.won.mul_div(1000, games.won + games.lost, :floor) else panic("no games were played")
}

fn has_larger_share(a: Games, b: Games) -> Bool { thousandths_won(a) > thousandths_won(b) }

test "the measure is taken of a whole score, and never of a change" {
  var changes: List<Change<Text, Games>> = [
    set(1, "Ann", Games { won: 6, lost: 4 }),
    set(1, "Bo", Games { won: 3, lost: 1 }),
    add(2, "Ann", Games { won: 0, lost: 2 }),
    add(3, "Bo", Games { won: 0, lost: 3 }),
  ]

  // Measuring this change would panic.
  if each(false, true) { changes.push(add(2, "Bo", Games { won: 0, lost: 0 })) }

  history = History.of(changes, has_larger_share, places: 3, measure: thousandths_won)
  expect history.largest_comeback == comeback("Ann", 250, trailed_on: 2, led_on: 3)
}

test "a deficit is a distance, whichever measure is higher" {
  changes = [add(1, "Ann", 70), add(1, "Bo", 75), add(2, "Ann", 72), add(2, "Bo", 66)]

  plain = History.of(changes, (a, b) => a < b, places: 3)
  negated = History.of(changes, (a, b) => a < b, places: 3, measure: score => -score)
  doubled = History.of(changes, (a, b) => a < b, places: 3, measure: score => 2 * score)
  expect plain.largest_comeback == comeback("Bo", 5, trailed_on: 1, led_on: 2)
  expect negated.largest_comeback == comeback("Bo", 5, trailed_on: 1, led_on: 2)
  expect doubled.largest_comeback == comeback("Bo", 10, trailed_on: 1, led_on: 2)
}

fn threes(score: Int) -> Int { score.floor_div(3) }

test "renaming a tied leader doesn't change a deficit, if the measure agrees with the comparator" {
  changes = [set(1, each("Ann", "Zoe"), 9), set(1, "Bo", 11), set(1, "Cy", 2), set(2, "Cy", 12)]

  history = History.of(changes, (a, b) => threes(a) > threes(b), places: 3, measure: threes)
  expect history.largest_comeback == comeback("Cy", 3, trailed_on: 1, led_on: 2)
}

fn extreme(score: Int) -> Int {
  if score > 0 { Int.max_value() } else { Int.min_value() }
}

test "a deficit is exact for any two measures" {
  changes = [set(1, "Ann", 1), set(1, "Bo", 0), add(2, "Bo", 1)]

  history = History.of(changes, (a, b) => a > b, places: 3, measure: extreme)
  expect history.largest_comeback
    == comeback("Bo", 18_446_744_073_709_551_615, trailed_on: 1, led_on: 2)
}

test "if the measure tells tied leaders apart, a deficit is from the first, so a name can change it" {
  (name, deficit) = each(("Ann", u64(1)), ("Zoe", u64(19)))
  changes = [
    set(1, name, Record(9, 2)),
    set(1, "Bo", Record(9, 20)),
    set(1, "Cy", Record(3, 1)),
    add(2, "Cy", Record(9, 0)),
  ]

  history = History.of(changes, by_points, places: 3, measure: score => score.goals)
  expect history.largest_comeback == comeback("Cy", deficit, trailed_on: 1, led_on: 2)
}
