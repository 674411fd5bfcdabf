// Comparators that a sort couldn't use.

import runtime
import sim
import standings { Change, Comeback, History, LeadChange, Refused, Winner }
import tasks

import ./model { day }
import ./records { Record, add, by_points_then_goals, set }

const beat_each_other =
  "two scores beat each other: write a tiebreak as (a.points, a.goals) > (b.points, b.goals)"

fn points_or_goals(a: Record, b: Record) -> Bool { a.points > b.points or a.goals > b.goals }

// The message of the panic that ends the call, or none if it returns.
fn panic_of(call: concurrent fn() -> Int) -> Text? {
  sim.allow_panics(1)
  _ = tasks.isolated(call) catch _ { return runtime.last_stop()?.message }
  none
}

fn season() -> List<Change<Text, Record>> {
  [
    set(1, "Ann", 9, 2),
    set(1, "Bo", 3, 5),
    add(2, "Bo", 0, 1),
    add(3, "Ann", 3, 1),
    add(4, "Bo", 0, 1),
  ]
}

test "a tiebreak by which two scores beat each other panics" {
  places = each(3, 1)
  expect panic_of(() => History.of(season(), points_or_goals, places).careers.size)
    == beat_each_other
}

test "with a sound tiebreak, that season has only its opening lead" {
  history = History.of(season(), by_points_then_goals, places: 3)
  expect history.lead_changes == [LeadChange<Text> { at: day(1), gained: ["Ann"], lost: [] }]
  expect history.winner() == Winner<Text> { entrant: "Ann", ahead_since: day(1) }
}

test "two scores that only come to beat each other later panic too" {
  changes = [set(1, "Ann", 9, 2), set(1, "Bo", 3, 1), add(2, "Bo", 0, 4)]
  expect panic_of(() => History.of(changes[..2], points_or_goals, places: 3).careers.size) is none
  expect panic_of(() => History.of(changes, points_or_goals, places: 3).careers.size)
    == beat_each_other
}

test "a faulty tiebreak doesn't panic if no two scores beat each other" {
  changes = [set(1, "Ann", 9, 5), set(1, "Bo", 3, 2), add(2, "Bo", 7, 4)]
  history = History.of(changes, points_or_goals, places: 3)
  expect history.winner() == Winner<Text> { entrant: "Bo", ahead_since: day(2) }
  expect history.largest_comeback
    == Comeback<Text> { entrant: "Bo", deficit: 6, trailed_at: day(1), led_at: day(2) }
}

test "a >= has its own message, though tied scores beat each other by it" {
  changes = [set(1, "Ann", 3, 1), set(1, "Bo", 3, 1)]
  expect panic_of(() => History.of(changes, (a, b) => a.points >= b.points, places: 3).careers.size)
    == "the comparator has to be false for tied scores: use > and not >="
}

test "changes are still refused, even if two earlier scores beat each other" {
  expect History.of(season(), points_or_goals, places: 3, ends: day(3)) fails Refused {
    at: day(4),
    entrant: "Bo",
    reason: :after_end,
  }

  expect History.of(
    season() + [set(5, "Bo", 1, 1), set(5, "Bo", 2, 2)],
    points_or_goals,
    places: 3,
  ) fails Refused { at: day(5), entrant: "Bo", reason: :conflicting_sets }
  expect History.of(
    season() + [add(5, "Bo", Int.max_value(), 0)],
    points_or_goals,
    places: 3,
  ) fails Refused { at: day(5), entrant: "Bo", reason: :out_of_range }
}
