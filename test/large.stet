// Runs a million changes in each of the shapes that could make the package slow, and checks answers
// that are known without it.

import random
import standings { Change, History }

import ./helpers { check, gain, second, timed_history }

const size = 1_000_000

// Compares the standings with a fresh ranking, ten times along the way.
fn random_season(entrants: Size, places: Int) {
  var rng = random.new(1), changes = List<Change<Int, Int>>()
  for at in 0..size {
    changes.push(gain(at, rng.below(entrants), rng.below(120) - 20))
  }

  history = timed_history("{entrants} entrants and {places} places", changes, places)

  var totals = Map<Int, Int>()
  for at, change in changes {
    if change.effect is :add(points) { totals.get_or_insert(change.entrant, 0) += points }
    if (at + 1) % (size / 10) != 0 { continue }

    order = totals.map((entrant, total) => (-total, entrant)).sorted()
    ranked =
      order.map(((key, entrant)) => (order.partition_point(row => row.0 < key) + 1, entrant, -key))
    found = history.standings_at(change.at).map(row => (Int(row.rank), row.entrant, row.score))
    check(found == ranked.filter(row => row.0 <= places), "the standings after {at + 1} changes")
  }
}

fn everyone_draws_level() {
  history = timed_history("one growing tie", List.filled_by(size, i => gain(i, i, 1)), 3)
  check(history.leaders_at(second(size)).size == size, "the size of the tie")
  check(history.longest_leaders() == [0], "the longest leader in the tie")
}

fn everyone_leads_in_turn() {
  history = timed_history("a new leader each time", List.filled_by(size, i => gain(i, i, i)), 3)
  for i in 0..size {
    check(history.leaders_at(second(i)) == [i], "who led in turn")
  }

  check(history.winner()?.ahead_since == second(size - 1), "when the last of them went ahead")
}

fn everyone_at_once() {
  history = timed_history("one moment", List.filled_by(size, i => gain(0, i, i)), size)
  check(history.careers[0].best_rank() == size, "the last of all the places")
}

// Everyone waits at zero while one entrant climbs and falls, and then they all lead together.
fn everyone_comes_back() {
  half = size / 2
  waiting = List.filled_by(half, i => gain(0, i + 1, 0))
  climb = List.filled_by(half, i => gain(i, 0, 1))
  changes = waiting + climb + [gain(half, 0, -size)]
  history = timed_history("a mass comeback", changes, 1)
  check(history.largest_comeback?.deficit == u64(half), "the deficit of the mass comeback")

  in_tens = History.of(changes, (a, b) => a > b, places: 1, measure: score => score / 10)
  check(in_tens.largest_comeback?.deficit == u64(half / 10), "that deficit in tens")
}

fn main() {
  random_season(entrants: 20, places: 20)
  random_season(entrants: 100_000, places: 10)
  random_season(entrants: 100_000, places: 200)
  everyone_draws_level()
  everyone_leads_in_turn()
  everyone_at_once()
  everyone_comes_back()
}
