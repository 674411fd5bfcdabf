// Checks that a short answer comes quickly, however large the contest is.

import random
import standings { Change, History }

import ./helpers { gain, second }

const entrants = 100_000

data TooSlow { question: Text, rows: Int, taken: Duration }

fn all_at_zero() -> List<Change<Int, Int>> { List.filled_by(entrants, i => gain(0, i, 0)) }

fn highest_wins(changes: [Change<Int, Int>], places: Int) -> History<Int, Int> {
  History.of(changes, (a, b) => a > b, places)
}

// `ask` returns the number of rows in its answer. The limit is far more than a search takes, and
// far less than a pass over the entrants. One quick try in twenty will do, since the machine may be
// busy.
fn check_quick(question: Str, ask: fn() -> Int) {
  var rows = 0, fastest = 1h
  for _ in 0..20 {
    start = Clock.monotonic()
    rows = ask()
    fastest = min(fastest, Clock.monotonic() - start)
    if fastest <= 25us + 5us * rows { return }
  }

  fail TooSlow { question, rows, taken: fastest }
}

fn two_rivals_ahead_of_a_large_tie() {
  history = highest_wins(all_at_zero() + [gain(1, 0, 1), gain(2, 1, 2)], 3)
  check_quick("the leader of two rivals", () => history.leaders_at(second(2)).size)
}

fn a_rank_with_one_spell_among_many() {
  history = highest_wins(List.filled_by(entrants, i => gain(0, i, i)), entrants)
  check_quick("who came second", () => history.spells_at_rank(2).size)
}

fn the_survivor_of_a_knockout() {
  knockouts = List.filled_by(entrants - 1, i => gain(i + 1, entrants - 1 - i, -1))
  history = highest_wins(all_at_zero() + knockouts, 1)
  check_quick("the end of a knockout", () => history.standings_at(second(entrants)).size)
}

// In a round, each entrant has one change. It's the same for all, or depends on when their turn is.
type Round = up_one | down_one | later_is_better | later_is_worse | scattered
type Order = first_to_last | last_to_first | shuffled

fn one_round(round: Round, order: Order, edit rng: random.Rng) -> List<Change<Int, Int>> {
  var turns = List.filled_by(entrants, i => i)
  match order {
    :first_to_last => {}
    :last_to_first => turns.reverse()
    :shuffled => rng.shuffle(edit turns)
  }

  List.filled_by(entrants, turn => gain(turn + 1, turns[turn], match round {
    :up_one => 1
    :down_one => -1
    :later_is_better => turn + 1
    :later_is_worse => entrants - turn
    :scattered => rng.below(entrants)
  }))
}

// Asks everything that's about one moment, rank or entrant, from before the start to after the end.
fn check_every_question(contest: Str, history: History<Int, Int>) {
  // The winner is found among the final leaders, so a tie for first counts as that many rows.
  check_quick("the winner of {contest}", () => {
    if history.winner() is none { history.leaders_at(second(entrants)).size } else { 1 }
  })

  for rank in 1..=4 {
    check_quick("rank {rank} of {contest}", () => history.spells_at_rank(rank).size)
  }

  for number in [-1, 0, 1, 2, 3, entrants / 2, entrants - 1, entrants, entrants + 1] {
    at = second(number)
    check_quick("the standings at {number} of {contest}", () => history.standings_at(at).size)
    check_quick("the leaders at {number} of {contest}", () => history.leaders_at(at).size)
    check_quick("entrant {number} of {contest}", () => {
      career = history.career_of(number) else return 0
      Int(career.rank_at(at) is not none) + Int(career.score_at(at) is not none)
    })
  }
}

fn every_shape_of_contest() {
  var rng = random.new(1)
  for round in Round.all {
    for order in Order.all {
      changes = one_round(round, order, edit rng)
      from_zero = all_at_zero() + copy changes
      for places in [1, 3] {
        contest = "{round}, {order}, top {places}"
        check_every_question(contest, highest_wins(changes, places))
        check_every_question("{contest}, from zero", highest_wins(from_zero, places))
      }
    }
  }
}

fn main() {
  every_shape_of_contest()
  two_rivals_ahead_of_a_large_tie()
  a_rank_with_one_spell_among_many()
  the_survivor_of_a_knockout()
}
