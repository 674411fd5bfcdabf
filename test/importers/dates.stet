// Entrants that are dates, judged by rounds.

import time { Date }
import contests/standings { Change, History }

fn day(number: Int) -> Moment { Moment.epoch() + 24h * number }

fn main() {
  first = Date.of(2027, 3, 1) else return
  second = Date.of(2027, 3, 2) else return
  changes: List<Change<Date, Int>> = [
    Change { at: day(2), entrant: first, effect: :add(3) },
    Change { at: day(9), entrant: second, effect: :add(4) },
  ]

  history = History.of(changes, (a, b) => a > b, places: 3, closes: [day(7), day(14)])
  Console.print("Rounds on top: {history.rounds_on_top(first)} and {history.rounds_on_top(second)}")
  if history.winner() is some(winner) {
    Console.print("{winner.entrant} won from {winner.ahead_since}")
  }

  if history.largest_comeback is none { Console.print("No comeback") }
}
