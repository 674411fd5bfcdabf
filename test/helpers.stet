// What the programs in this folder share. It has no main, so it isn't run as a script.

import standings { Change, History, Rank, Ties }

pub data Wrong { what: Text }

pub fn check(holds: Bool, what: Str) {
  if not holds { fail Wrong { what } }
}

pub fn second(number: Int) -> Moment { Moment.epoch() + 1s * number }

pub fn gain(at: Int, entrant: Int, points: Int) -> Change<Int, Int> {
  Change { at: second(at), entrant, effect: :add(points) }
}

pub fn set(at: Int, entrant: Int, score: Int) -> Change<Int, Int> {
  Change { at: second(at), entrant, effect: :set(score) }
}

// Prints how long it's been since the start, and fails if that isn't under the limit.
pub fn check_time(name: Str, start: MonotonicTime, limit: Duration?) {
  taken = Clock.monotonic() - start
  Console.print("{name}: {taken.ms()} ms")
  if limit is some(most) { check(taken < most, "the time that {name} took") }
}

pub fn is_higher(a: Int, b: Int) -> Bool { a > b }

pub fn timed_history(
  name: Str,
  changes: [Change<Int, Int>],
  places: Rank,
  limit: Duration? = none,
  is_ahead: fn(Int, Int) -> Bool = is_higher,
  closes: [Moment]? = none,
  ties: Ties = :shared,
) -> History<Int, Int> {
  start = Clock.monotonic()
  history = History.of(changes, is_ahead, places, closes: closes, ties: ties)
  check_time(name, start, limit)
  Console.print("  {history.careers.sum(career => career.spells.size)} spells")
  history
}
