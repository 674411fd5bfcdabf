// Checks that a short answer comes quickly, however large the contest is.

import standings { Change, History }

const entrants = 100_000

data TooSlow { question: Text, rows: Int, taken: Duration }

fn second(number: Int) -> Moment { Moment.epoch() + 1s * number }

fn gain(at: Int, entrant: Int, points: Int) -> Change<Int, Int> {
  Change { at: second(at), entrant, effect: :add(points) }
}

fn all_at_zero() -> List<Change<Int, Int>> { List.filled_by(entrants, i => gain(0, i, 0)) }

fn highest_wins(changes: [Change<Int, Int>], places: Int) -> History<Int, Int> {
  History.of(changes, (a, b) => a > b, places)
}

// `ask` returns the number of rows in its answer. The limit is far more than a search takes, and
// far less than a pass over the entrants. One quick try in twenty will do, since the machine may be
// busy.
fn check_quick(question: Str, ask: fn() -> Int) {
  var rows = 0, fastest = 1h
  for _ in 0..20 {
    start = Clock.monotonic()
    rows = ask()
    fastest = min(fastest, Clock.monotonic() - start)
    if fastest <= 25us + 5us * rows { return }
  }

  fail TooSlow { question, rows, taken: fastest }
}

fn two_rivals_ahead_of_a_large_tie() {
  history = highest_wins(all_at_zero() + [gain(1, 0, 1), gain(2, 1, 2)], 3)
  check_quick("the leader of two rivals", () => history.leaders_at(second(2)).size)
}

fn a_rank_with_one_spell_among_many() {
  history = highest_wins(List.filled_by(entrants, i => gain(0, i, i)), entrants)
  check_quick("who came second", () => history.spells_at_rank(2).size)
}

fn the_survivor_of_a_knockout() {
  knockouts = List.filled_by(entrants - 1, i => gain(i + 1, entrants - 1 - i, -1))
  history = highest_wins(all_at_zero() + knockouts, 1)
  check_quick("the end of a knockout", () => history.standings_at(second(entrants)).size)
}

fn main() {
  two_rivals_ahead_of_a_large_tie()
  a_rank_with_one_spell_among_many()
  the_survivor_of_a_knockout()
}
