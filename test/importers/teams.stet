// Entrants that are records, and the same ones as tuples.

import contests/standings { Change, History, Ties }

data Team { club: Text, squad: Int }

Team is Ordered

fn day(number: Int) -> Moment { Moment.epoch() + 24h * number }

fn report<E: Key + Ordered + Copy + Owned>(first: E, second: E, name: fn(E) -> Text) {
  changes: List<Change<E, Int>> = [
    Change { at: day(1), entrant: second, effect: :add(5) },
    Change { at: day(2), entrant: first, effect: :add(5) },
  ]

  for ties in Ties.all {
    history = History.of(changes, (a, b) => a > b, places: 3, ties: ties) catch _ { return }
    rows = history.standings_at(day(2)).map(row => "{row.rank}. {name(row.entrant)}")
    winner = history.winner().map(won => "{name(won.entrant)} from {won.ahead_since}") else "nobody"
    Console.print("{rows.join(", ")}, won by {winner}")
  }
}

fn main() {
  report(
    Team { club: "Albion", squad: 1 },
    Team { club: "Albion", squad: 2 },
    team => "{team.club} {team.squad}",
  )

  report<(Text, Int)>(("Albion", 1), ("Albion", 2), ((club, squad)) => "{club} {squad}")
}
