// Comparators that a sort couldn't use.

import random
import standings { Change, History, LeadChange, Refused, Ties, Winner }

import ./helpers { add, comeback, day, panic_of, set }
import ./records { Record, by_points_then_goals }

const beat_each_other =
  "two scores beat each other: write a tiebreak as (a.points, a.goals) > (b.points, b.goals)"

fn points_or_goals(a: Record, b: Record) -> Bool { a.points > b.points or a.goals > b.goals }

fn season() -> List<Change<Text, Record>> {
  [
    set(1, "Ann", Record(9, 2)),
    set(1, "Bo", Record(3, 5)),
    add(2, "Bo", Record(0, 1)),
    add(3, "Ann", Record(3, 1)),
    add(4, "Bo", Record(0, 1)),
  ]
}

test "a tiebreak by which two scores beat each other panics" {
  places = each(3, 1)
  ties = each(Ties.all)
  expect panic_of(() => History.of(season(), points_or_goals, places, ties: ties).careers.size)
    == beat_each_other
}

test "with a sound tiebreak, that season has only its opening lead" {
  history = History.of(season(), by_points_then_goals, places: 3)
  expect history.lead_changes == [LeadChange<Text> { at: day(1), gained: ["Ann"], lost: [] }]
  expect history.winner() == Winner<Text> { entrant: "Ann", ahead_since: day(1) }
}

test "two scores that only come to beat each other later panic too" {
  changes = [set(1, "Ann", Record(9, 2)), set(1, "Bo", Record(3, 1)), add(2, "Bo", Record(0, 4))]
  expect panic_of(() => History.of(changes[..2], points_or_goals, places: 3).careers.size) is none
  expect panic_of(() => History.of(changes, points_or_goals, places: 3).careers.size)
    == beat_each_other
}

test "two scores that only beat each other between closes don't panic" {
  changes = [set(1, "Ann", Record(9, 2)), set(1, "Bo", Record(3, 5)), set(2, "Bo", Record(3, 1))]
  history = History.of(changes, points_or_goals, places: 3, closes: [day(7)])
  expect history.standings_at(day(7)).map(row => "{row.rank} {row.entrant}") == ["1 Ann", "2 Bo"]
  expect history.winner() == Winner<Text> { entrant: "Ann", ahead_since: day(7) }
  expect panic_of(() => History.of(changes, points_or_goals, places: 3).careers.size)
    == beat_each_other
}

test "a faulty tiebreak doesn't panic if no two scores beat each other" {
  changes = [set(1, "Ann", Record(9, 5)), set(1, "Bo", Record(3, 2)), add(2, "Bo", Record(7, 4))]
  history = History.of(changes, points_or_goals, places: 3)
  expect history.winner() == Winner<Text> { entrant: "Bo", ahead_since: day(2) }
  expect history.largest_comeback == comeback("Bo", 6, trailed_on: 1, led_on: 2)
}

test "a >= has its own message, though tied scores beat each other by it" {
  changes = [set(1, "Ann", Record(3, 1)), set(1, "Bo", Record(3, 1))]
  ties = each(Ties.all)
  expect panic_of(() => {
    History.of(changes, (a, b) => a.points >= b.points, places: 3, ties: ties).careers.size
  }) == "the comparator has to be false for tied scores: use > and not >="
}

test "changes are still refused, even if two earlier scores beat each other" {
  expect History.of(season(), points_or_goals, places: 3, ends: day(3)) fails Refused {
    at: day(4),
    entrant: "Bo",
    reason: :after_end,
  }

  expect History.of(
    season() + [set(5, "Bo", Record(1, 1)), set(5, "Bo", Record(2, 2))],
    points_or_goals,
    places: 3,
  ) fails Refused { at: day(5), entrant: "Bo", reason: :conflicting_sets }
  expect History.of(
    season() + [add(5, "Bo", Record(Int.max_value(), 0))],
    points_or_goals,
    places: 3,
  ) fails Refused { at: day(5), entrant: "Bo", reason: :out_of_range }
}

// Each entrant's score is set on some of the days.
fn random_sets<S: Copy + Owned>(edit rng: random.Rng, scores: [S]) -> List<Change<Int, S>> {
  var changes = List<Change<Int, S>>()
  entrants = 1 + rng.below(8)
  for on in 0..1 + rng.below(5) {
    for entrant in 0..entrants {
      if rng.below(2) == 0 { continue }
      changes.push(Change { at: day(on), entrant, effect: :set(scores[rng.below(scores.size)]) })
    }
  }

  changes
}

// The higher score wins, apart from these upsets. In each, the first also beats the second.
fn beats_with_upsets(a: Int, b: Int, upsets: [(Int, Int)]) -> Bool { a > b or upsets.has((a, b)) }

test "a history is never made once two scores that beat each other were compared" (seed: u64) {
  ties = each(Ties.all)
  var rng = random.new(seed)
  for _ in 0..20 {
    scores = List.filled_by(2 + rng.below(10), i => i)
    changes = random_sets(edit rng, scores)
    places = 1 + rng.below(4)
    upsets = List.filled_by(rng.below(3), _ => {
      higher = 1 + rng.below(scores.size - 1)
      (rng.below(higher), higher)
    })

    message = panic_of(() => {
      var was_upset_compared = false
      history = History.of(changes, (a, b) => {
        if upsets.has((min(a, b), max(a, b))) { was_upset_compared = true }
        beats_with_upsets(a, b, upsets)
      }, places, ties: ties)

      if was_upset_compared { panic("History.of compared them and carried on") }
      history.careers.size
    })

    effects = changes.map(change => change.effect)
    can_meet = upsets.any(((a, b)) => effects.has(:set(a)) and effects.has(:set(b)))
    expect message is none or (can_meet and message == beat_each_other)
  }
}

test "the faulty tiebreak either panics or gives the sound one's answers" (seed: u64) {
  var rng = random.new(seed)
  for _ in 0..20 {
    scores = List.filled_by(6, i => Record { points: i + rng.below(3), goals: i + rng.below(3) })
    changes = random_sets(edit rng, scores)
    places = 1 + rng.below(4)
    if panic_of(() => History.of(changes, points_or_goals, places).careers.size) is some(message) {
      expect message == beat_each_other
      continue
    }

    faulty = History.of(changes, points_or_goals, places)
    sound = History.of(changes, by_points_then_goals, places)
    expect faulty.winner() == sound.winner() and faulty.lead_changes == sound.lead_changes
    expect faulty.largest_comeback == sound.largest_comeback
    expect faulty.careers.map(career => career.spells) == sound.careers.map(career => career.spells)
  }
}
