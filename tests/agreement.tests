// Compares every answer with the model's.

import random
import standings { Change, History, Reason, Score, Ties }

import ./helpers { day }
import ./model { Measure, Model, Rule }

fn history_of<E: Key + Ordered + Copy + Owned, S: Score>(model: Model<E, S>) -> History<E, S> {
  Model { changes, rule, places, ends, calendar, ties, .. } = model
  measure = model.measure else return History.of(
    changes,
    (a, b) => rule.is_ahead(a, b),
    places,
    ends,
    closes: calendar,
    ties: ties,
  )

  History.of(
    changes,
    (a, b) => rule.is_ahead(a, b),
    places,
    ends,
    score => measure.of(score),
    calendar,
    ties,
  )
}

// The moment of each change and close, the instant before it, and one that's long after the end.
fn probes<E: Key + Ordered + Copy + Owned, S: Score>(model: Model<E, S>) -> List<Moment> {
  model.moments() + model.moments().map(at => at - 1us) + [day(100_000)]
}

fn expect_careers_agree<E: Key + Ordered + Copy + Owned, S: Score>(
  history: History<E, S>,
  model: Model<E, S>,
) {
  expect history.careers.map(career => career.entrant) == model.entrants()
  for entrant in model.entrants() {
    career = history.career_of(entrant) else panic("an entrant has no career")
    expect career.entrant == entrant
    expect career.spells == model.spells(entrant)
    expect career.best_rank() == model.best_rank(entrant)
    expect career.time_on_top() == model.time_on_top(entrant)
    for at in probes(model) {
      expect career.score_at(at) == model.score(entrant, at)
      expect career.rank_at(at) == model.rank(entrant, at)
    }
  }
}

fn expect_leads_agree<E: Key + Ordered + Copy + Owned, S: Score>(
  history: History<E, S>,
  model: Model<E, S>,
) {
  expect history.lead_changes == model.lead_changes()
  expect history.longest_leaders() == model.longest_leaders()
  expect history.winner() == model.winner()
  expect history.largest_comeback == model.largest_comeback()
  for at in probes(model) { expect history.leaders_at(at) == model.leaders(at) }
}

fn expect_rounds_agree<E: Key + Ordered + Copy + Owned, S: Score>(
  history: History<E, S>,
  model: Model<E, S>,
) {
  expect history.closes == model.closes()
  for at in probes(model) { expect history.round_of(at) == model.round_of(at) }
  expect history.most_rounds_on_top() == model.most_rounds_on_top()
  expect history.longest_runs() == model.longest_runs()
  for entrant in model.entrants() {
    expect history.rounds_on_top(entrant) == model.rounds_at_rank(entrant, 1)
    for rank in 1..=model.places + 1 {
      expect history.rounds_at_rank(entrant, rank) == model.rounds_at_rank(entrant, rank)
    }
  }
}

fn expect_agreement<E: Key + Ordered + Copy + Owned, S: Score>(model: Model<E, S>) {
  history = history_of(model) catch refused {
    expect model.refusal() == refused
    return
  }

  expect model.refusal() is none
  expect_careers_agree(history, model)
  expect_leads_agree(history, model)
  expect_rounds_agree(history, model)
  expect history.place_changes == model.place_changes()
  for at in probes(model) { expect history.standings_at(at) == model.standings(at) }
  for rank in 1..=model.places + 1 {
    expect history.spells_at_rank(rank) == model.spells_at_rank(rank)
  }
}

// A few entrants, days and small amounts, so that ties and simultaneous changes are common.
fn random_contest(edit rng: random.Rng) -> Model<Int, Int> {
  entrants = 1 + rng.below(6)
  days = 1 + rng.below(14)
  var changes = List<Change<Int, Int>>()
  for _ in 0..rng.below(30) {
    at = day(rng.below(days))
    entrant = rng.below(entrants)
    amount = rng.below(9) - 3

    // Sets that disagree are refused, so they're left to `risky_contest`.
    is_set = rng.below(5) == 0
      and not changes.any(
        other => other.at == at and other.entrant == entrant and other.effect is :set(_)
      )

    changes.push(Change { at, entrant, effect: if is_set { :set(amount) } else { :add(amount) } })
  }

  Model {
    changes,
    rule: Rule.all[rng.below(Rule.all.size)],
    places: 1 + rng.below(entrants + 1),
    ends: if rng.below(3) == 0 { none } else { day(days - 1 + rng.below(3)) },
  }
}

data Tally { points: i8, tiebreak: i8 }

Tally is Score {
  fn figures(self) -> List<Int> { [@points, @tiebreak] }

  fn from_figures(figures: [Int]) -> Tally? {
    Tally { points: try i8.of(figures[0]), tiebreak: try i8.of(figures[1]) }
  }
}

// The same kind of contest, with names that sort in another order and scores that have a tiebreak.
// Few of the changes give points, so the tiebreak often decides.
fn random_league(edit rng: random.Rng) -> Model<Text, Tally> {
  names: List<Text> = ["zoë", "Bo", "", "ann", "anna", "Émile"]
  contest = random_contest(edit rng)
  changes = contest.changes.map(change => {
    tally = Tally {
      points: i8(rng.below(6) / 4 - rng.below(9) / 8),
      tiebreak: i8(rng.below(5) - 2),
    }

    Change<Text, Tally> {
      at: change.at,
      entrant: names[change.entrant],
      effect: if change.effect is :set(_) { :set(tally) } else { :add(tally) },
    }
  })

  Model { changes, rule: contest.rule, places: contest.places, ends: contest.ends }
}

// A contest that may be refused for any of the three reasons, or for several. Some of its amounts
// are at the ends of their range, so a part of a moment's changes often doesn't fit when all do.
fn risky_contest(edit rng: random.Rng) -> Model<Int, Int> {
  amounts = [Int.max_value(), Int.min_value(), -Int.max_value(), -1, 0, 1, 1, 2]
  changes = List.filled_by(rng.below(10), _ => {
    amount = amounts[rng.below(amounts.size)]
    Change<Int, Int> {
      at: day(rng.below(3)),
      entrant: rng.below(2),
      effect: if rng.below(3) == 0 { :set(amount) } else { :add(amount) },
    }
  })

  Model {
    changes,
    rule: Rule.all[rng.below(Rule.all.size)],
    places: 1 + rng.below(2),
    ends: if rng.below(2) == 0 { none } else { day(rng.below(4)) },
  }
}

// The same, with a type that's much narrower than its figures.
fn risky_league(edit rng: random.Rng) -> Model<Text, Tally> {
  var league = random_league(edit rng)
  for edit change in league.changes {
    large = Tally { points: i8(rng.below(3) * 100 - 100), tiebreak: i8(rng.below(2) * 100) }
    if rng.below(4) == 0 {
      change.effect = if rng.below(2) == 0 { :set(large) } else { :add(large) }
    }
  }

  league
}

test "a random contest agrees with the model" (seed: u64) {
  var rng = random.new(seed)
  expect_agreement(random_contest(edit rng))
}

test "a random league with a tiebreak agrees with the model" (seed: u64) {
  var rng = random.new(seed)
  expect_agreement(random_league(edit rng))
}

test "with any measure, every answer agrees with the model" (seed: u64) {
  var rng = random.new(seed)
  measure = Measure.all[rng.below(Measure.all.size)]
  expect_agreement(Model { ..random_contest(edit rng), measure })
  expect_agreement(Model { ..random_league(edit rng), measure })
  expect_agreement(Model { ..risky_contest(edit rng), measure })
}

test "a contest is refused when and as the model says, in whatever order it's listed" (seed: u64) {
  var rng = random.new(seed)
  var contest = risky_contest(edit rng), league = risky_league(edit rng)
  for _ in 0..3 {
    expect_agreement(contest)
    expect_agreement(league)
    rng.shuffle(edit contest.changes)
    rng.shuffle(edit league.changes)
  }
}

test "the risky contests are refused for every reason, and are often accepted" {
  var rng = random.new(1)
  reasons = List.filled_by(300, _ => risky_contest(edit rng).refusal()?.reason)
  expect reasons.count(reason => reason is none) >= 60
  for wanted in Reason.all { expect reasons.count(reason => reason == wanted) >= 15 }
}

test "every contest of three days and three entrants who score 0 or 1 agrees with the model" {
  set_time_limit(120s)
  places = each(1..=2)
  ties = each(Ties.all)
  for outcomes in 0..1 << 9 {
    changes = List.filled_by(9, i => Change<Int, Int> {
      at: day(i / 3),
      entrant: i % 3,
      effect: :add((outcomes >> i) & 1),
    })

    expect_agreement(Model<Int, Int> { changes, rule: :highest, places, ends: day(3), ties })
  }
}

fn expect_order_is_ignored<E: Key + Ordered + Copy + Owned, S: Score>(
  take listed: Model<E, S>,
  edit rng: random.Rng,
) {
  var model = listed
  before = history_of(model)
  rng.shuffle(edit model.changes)
  if edit model.calendar is some(closes) { rng.shuffle(edit closes) }
  after = history_of(model)

  expect after.closes == before.closes
  expect after.lead_changes == before.lead_changes
  expect after.largest_comeback == before.largest_comeback
  expect after.place_changes == before.place_changes
  for at in probes(model) { expect after.standings_at(at) == before.standings_at(at) }
  expect after.careers.map(career => career.spells) == before.careers.map(career => career.spells)
}

test "the order of the changes makes no difference" (seed: u64) {
  var rng = random.new(seed)
  contest = random_contest(edit rng)
  expect_order_is_ignored(contest, edit rng)
  league = random_league(edit rng)
  expect_order_is_ignored(league, edit rng)
}

// The closes are in any order and may repeat. They can come before the first change or after the
// end.
fn by_rounds<E: Key + Ordered + Copy + Owned, S: Score>(
  take model: Model<E, S>,
  edit rng: random.Rng,
) -> Model<E, S> {
  days = 3 + rng.below(16)
  calendar = List.filled_by(rng.below(10), _ => day(rng.below(days) - 1))
  measure: Measure? = if rng.below(2) == 0 {
    none
  } else {
    Measure.all[rng.below(Measure.all.size)]
  }

  Model { ..model, measure, calendar }
}

test "a random contest by rounds agrees with the model" (seed: u64) {
  set_time_limit(120s)
  var rng = random.new(seed)
  contest = random_contest(edit rng)
  expect_agreement(by_rounds(contest, edit rng))
  league = random_league(edit rng)
  expect_agreement(by_rounds(league, edit rng))
}

fn expect_same_outcome<E: Key + Ordered + Copy + Owned, S: Score>(
  plain: Model<E, S>,
  edit rng: random.Rng,
) {
  model = by_rounds(plain, edit rng)
  without = history_of(plain) catch refused {
    _ = history_of(model) catch again {
      expect again == refused
      return
    }

    panic("rounds let refused changes through")
  }

  expect history_of(model).standings_at(day(100_000)) == without.standings_at(day(100_000))
}

test "rounds never change the final standings, or a refusal" (seed: u64) {
  var rng = random.new(seed)
  contest = risky_contest(edit rng)
  expect_same_outcome(contest, edit rng)
  expect_agreement(by_rounds(contest, edit rng))
  league = risky_league(edit rng)
  expect_same_outcome(league, edit rng)
}

test "the order of the closes makes no difference" (seed: u64) {
  var rng = random.new(seed)
  contest = random_contest(edit rng)
  model = by_rounds(contest, edit rng)
  expect_order_is_ignored(model, edit rng)
}

fn earliest_wins<E: Key + Ordered + Copy + Owned, S: Score>(
  take model: Model<E, S>,
) -> Model<E, S> {
  Model { ..model, ties: :earliest_wins }
}

test "if the earliest wins a tie, every answer agrees with the model" (seed: u64) {
  set_time_limit(120s)
  var rng = random.new(seed)
  measure = Measure.all[rng.below(Measure.all.size)]
  expect_agreement(earliest_wins(random_contest(edit rng)))
  expect_agreement(earliest_wins(Model { ..random_league(edit rng), measure }))
  expect_agreement(earliest_wins(risky_contest(edit rng)))
}

test "if the earliest wins a tie, a contest by rounds agrees with the model" (seed: u64) {
  set_time_limit(120s)
  var rng = random.new(seed)
  contest = earliest_wins(random_contest(edit rng))
  expect_agreement(by_rounds(contest, edit rng))
  league = earliest_wins(random_league(edit rng))
  expect_agreement(by_rounds(league, edit rng))
}

test "if the earliest wins a tie, rounds still keep the final standings and refusals" (seed: u64) {
  var rng = random.new(seed)
  contest = earliest_wins(random_contest(edit rng))
  expect_same_outcome(contest, edit rng)
  league = earliest_wins(risky_league(edit rng))
  expect_same_outcome(league, edit rng)
}

test "if the earliest wins a tie, the order of the changes still makes no difference" (seed: u64) {
  var rng = random.new(seed)
  contest = earliest_wins(random_contest(edit rng))
  expect_order_is_ignored(contest, edit rng)
  model = by_rounds(contest, edit rng)
  expect_order_is_ignored(model, edit rng)
}

test "letting the earliest win changes the standings of many of the random contests" {
  var rng = random.new(1)
  changed = List.filled_by(100, _ => random_contest(edit rng)).count(contest => {
    contest.moments().any(at => earliest_wins(contest).standings(at) != contest.standings(at))
  })

  expect changed >= 30
}
