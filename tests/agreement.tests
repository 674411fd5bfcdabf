// Compares every answer with the model's.

import random
import standings { Change, History }

import ./model { Model, Rule, day }

fn history_of(model: Model) -> History<Int, Int> {
  History.of(model.changes, (a, b) => model.rule.is_ahead(a, b), model.places, model.ends)
}

// The moment of each change, the instant before it, and one that's long after the end.
fn probes(model: Model) -> List<Moment> {
  model.moments() + model.moments().map(at => at - 1us) + [day(100_000)]
}

fn expect_careers_agree(history: History<Int, Int>, model: Model) {
  expect history.careers.map(career => career.entrant) == model.entrants()
  for entrant in model.entrants() {
    career = history.career_of(entrant) else panic("{entrant} has no career")
    expect career.entrant == entrant
    expect career.spells == model.spells(entrant)
    expect career.best_rank() == model.best_rank(entrant)
    expect career.time_on_top() == model.time_on_top(entrant)
    for at in probes(model) {
      expect career.score_at(at) == model.score(entrant, at)
      expect career.rank_at(at) == model.rank(entrant, at)
    }
  }
}

fn expect_leads_agree(history: History<Int, Int>, model: Model) {
  expect history.lead_changes == model.lead_changes()
  expect history.longest_leaders() == model.longest_leaders()
  expect history.winner() == model.winner()
  expect history.largest_comeback == model.largest_comeback()
  for at in probes(model) { expect history.leaders_at(at) == model.leaders(at) }
}

fn expect_agreement(model: Model) {
  history = history_of(model)
  expect_careers_agree(history, model)
  expect_leads_agree(history, model)
  expect history.place_changes == model.place_changes()
  for at in probes(model) { expect history.standings_at(at) == model.standings(at) }
  for rank in 1..=model.places + 1 {
    expect history.spells_at_rank(rank) == model.spells_at_rank(rank)
  }
}

// A few entrants, days and small amounts, so that ties and simultaneous changes are common.
fn random_contest(edit rng: random.Rng) -> Model {
  entrants = 1 + rng.below(6)
  days = 1 + rng.below(14)
  var changes = List<Change<Int, Int>>()
  for _ in 0..rng.below(30) {
    at = day(rng.below(days))
    entrant = rng.below(entrants)
    amount = rng.below(9) - 3

    // Sets that disagree are refused, which has a test of its own.
    is_set = rng.below(5) == 0
      and not changes.any(
        other => other.at == at and other.entrant == entrant and other.effect is :set(_)
      )

    changes.push(Change { at, entrant, effect: if is_set { :set(amount) } else { :add(amount) } })
  }

  Model {
    changes,
    rule: Rule.all[rng.below(Rule.all.size)],
    places: 1 + rng.below(entrants + 1),
    ends: day(days - 1 + rng.below(3)),
  }
}

test "a random contest agrees with the model" (seed: u64) {
  var rng = random.new(seed)
  expect_agreement(random_contest(edit rng))
}

test "every contest of three days and three entrants who score 0 or 1 agrees with the model" {
  set_time_limit(120s)
  places = each(1..=2)
  for outcomes in 0..1 << 9 {
    changes = List.filled_by(9, i => Change<Int, Int> {
      at: day(i / 3),
      entrant: i % 3,
      effect: :add((outcomes >> i) & 1),
    })

    expect_agreement(Model { changes, rule: :highest, places, ends: day(3) })
  }
}

test "the order of the changes makes no difference" (seed: u64) {
  var rng = random.new(seed)
  var model = random_contest(edit rng)
  before = history_of(model)
  rng.shuffle(edit model.changes)
  after = history_of(model)

  expect after.lead_changes == before.lead_changes
  expect after.largest_comeback == before.largest_comeback
  expect after.place_changes == before.place_changes
  for at in probes(model) { expect after.standings_at(at) == before.standings_at(at) }
  expect after.careers.map(career => career.spells) == before.careers.map(career => career.spells)
}
