// Runs a million changes in which the earliest wins a tie, and checks answers that are known
// without the package.

import random
import standings { Winner }

import ./helpers { check, gain, second, set, timed_history }

const size = 1_000_000
const entrants = 100_000
const places = 10

// This allows for a busy machine. It's still far less than a pass over a tie, or over an entrant's
// earlier changes, would take at each change.
const limit = 30s

// The amounts are small, so the top places are full of ties. The standings are compared with a
// fresh ranking at each close, with rounds and without.
fn deals_closed() {
  var rng = random.new(1)
  changes = List.filled_by(size, at => gain(at, rng.below(entrants), rng.below(4) - 1))
  closes = List.filled_by(10, i => second((i + 1) * size / 10 - 1))
  live = timed_history("deals closed", changes, places, limit, ties: :earliest_wins)
  by_rounds = timed_history(
    "deals closed by rounds",
    changes,
    places,
    limit,
    closes: closes,
    ties: :earliest_wins,
  )

  var totals = Map<Int, (Int, Moment)>()
  for change in changes {
    edit own = totals.get_or_insert(change.entrant, (0, change.at))
    if change.effect is :add(points) and points != 0 { own = (own.0 + points, change.at) }

    if not closes.has(change.at) { continue }

    order = totals.map((entrant, (total, since)) => (-total, since, entrant)).sorted()
    ranked = List.filled_by(places, i => (i + 1, order[i].2, -order[i].0))
    rows = live.standings_at(change.at)
    check(rows.map(row => (Int(row.rank), row.entrant, row.score)) == ranked, "the standings")
    check(by_rounds.standings_at(change.at) == rows, "the standings by rounds")
  }
}

fn everyone_draws_level() {
  changes = List.filled_by(size, i => gain(i, size - i, 1))
  history = timed_history("everyone draws level", changes, places, limit, ties: :earliest_wins)
  check(history.winner() == Winner<Int> { entrant: size, ahead_since: second(0) }, "who was first")
  check(history.place_changes.size == places, "the place changes as the others drew level")
}

// Everyone starts together, and then they take turns to add nothing.
fn nobody_moves() {
  changes = List.filled_by(size, i => gain(if i < entrants { 0 } else { i }, i % entrants, 0))
  history = timed_history("audits of a large tie", changes, places, limit, ties: :earliest_wins)
  check(history.leaders_at(second(size)).size == entrants, "the size of the audited tie")
  check(history.place_changes == [second(0)], "the place changes during the audits")
}

fn everyone_joins_at_zero() {
  joiners = 50_000
  changes = List.filled_by(joiners, i => set(i + 1, i + 1, 0))
  history = timed_history("placing all who join", changes, joiners, limit: 5s, ties: :earliest_wins)
  rows = history.standings_at(second(joiners)).map(row => (Int(row.rank), row.entrant))
  check(rows == List.filled_by(joiners, i => (i + 1, i + 1)), "the ranks of those who joined")
  check(history.lead_changes.size == 1, "the lead changes as they joined")
  check(history.winner() == Winner<Int> { entrant: 1, ahead_since: second(1) }, "who joined first")
}

fn main() {
  deals_closed()
  everyone_draws_level()
  nobody_moves()
  everyone_joins_at_zero()
}
