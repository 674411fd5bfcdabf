// Runs contests with a million closes or changes, and checks answers that are known without the
// package.

import random
import standings { History, Run }

import ./helpers { check, check_time, gain, second, set }

const size = 1_000_000
const entrants = 100_000

// This allows for a busy machine. It's still far less than a pass over the entrants or the places
// in each round would take, or one over the closes for each entrant.
const limit = 10s

fn every_second() -> List<Moment> { List.filled_by(size, i => second(i + 1)) }

fn everyone_stays_level() {
  start = Clock.monotonic()
  changes = List.filled_by(entrants, i => set(1, i, 0))
  history =
    History.of(changes, (a, b) => a > b, places: 3, ends: second(size), closes: every_second())
  check(history.lead_changes.size == 1, "the lead changes of the long tie")
  for entrant in 0..entrants {
    check(history.rounds_on_top(entrant) == size, "an entrant's rounds in the long tie")
  }

  check(history.most_rounds_on_top().size == entrants, "who had the most rounds in the long tie")
  check(history.longest_runs().size == entrants, "the runs of the long tie")
  check_time("a long tie", start, limit)
}

fn everyone_keeps_their_place() {
  start = Clock.monotonic()
  changes = List.filled_by(entrants, i => set(1, i, -i))
  history = History.of(
    changes,
    (a, b) => a > b,
    places: entrants,
    ends: second(size),
    closes: every_second(),
  )
  for entrant in 0..entrants {
    check(history.rounds_at_rank(entrant, entrant + 1) == size, "the rounds in a place that's kept")
  }

  for round in 1..=size {
    check(history.round_of(second(round)) == round, "the round of a close")
  }

  check_time("a quiet table", start, limit)
}

// Two rivals pass each other at every second, so only the closes decide who's seen to lead.
fn rivals_take_turns() {
  changes = List.filled_by(size, i => set(i + 1, i % 2, i))
  var rng = random.new(1), closes = every_second()
  rng.shuffle(edit closes)

  start = Clock.monotonic()
  history = History.of(changes, (a, b) => a > b, places: 2, closes: closes)
  check(history.rounds_on_top(0) == size / 2, "a rival's rounds on top")
  check(history.most_rounds_on_top() == [0, 1], "which rival had the most rounds")
  check(history.longest_runs().size == size, "the rivals' runs")
  check_time("a change in each round", start, limit)

  even = List.filled_by(size / 2, i => second(2 * i + 2))
  runs = History.of(changes, (a, b) => a > b, places: 2, closes: even).longest_runs()
  check(
    runs == [Run<Int> { entrant: 1, first_round: 1, last_round: size / 2 }],
    "the run at even closes",
  )
}

// A year of weekly rounds has the standings that the contest without rounds has at each close.
fn random_season() {
  var rng = random.new(1)
  changes = List.filled_by(size, i => gain(i, rng.below(entrants), rng.below(120) - 20))
  closes = List.filled_by(52, week => second(size * (week + 1) / 52))
  start = Clock.monotonic()
  weekly = History.of(changes, (a, b) => a > b, places: 10, closes: closes)
  check_time("a season of 52 rounds", start, limit)

  live = History.of(changes, (a, b) => a > b, places: 10)
  for close in closes {
    check(weekly.standings_at(close + 1s) == live.standings_at(close), "the standings at {close}")
  }
}

fn main() {
  everyone_stays_level()
  everyone_keeps_their_place()
  rivals_take_turns()
  random_season()
}
