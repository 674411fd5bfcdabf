// A score whose own `==` ignores one of its figures.

import contests/standings { Change, History, Score, Ties }

type Tally { points: Int, goals: Int }

Tally is Equal {
  fn equals(self, other: Tally) -> Bool { @points == other.points }
}

Tally is Score {
  fn figures(self) -> List<Int> { [@points, @goals] }

  fn from_figures(figures: [Int]) -> Tally? {
    [points, goals] = figures else return none
    Tally { points, goals }
  }
}

fn day(number: Int) -> Moment { Moment.epoch() + 24h * number }

fn main() {
  changes: List<Change<Text, Tally>> = [
    Change { at: day(1), entrant: "Bo", effect: :add(Tally { points: 5, goals: 0 }) },
    Change { at: day(2), entrant: "Ann", effect: :add(Tally { points: 5, goals: 0 }) },
    Change { at: day(3), entrant: "Bo", effect: :add(Tally { points: 0, goals: 1 }) },
  ]

  for ties in Ties.all {
    history = History.of(changes, (a, b) => a.points > b.points, places: 3, ties: ties)
    Console.print("Leaders: {history.leaders_at(day(2))}, and then {history.leaders_at(day(3))}")
  }
}
