// Short ways to write a contest out by hand, and to read its answers.

import runtime
import sim
import standings { Change, Comeback, History }
import tasks

pub fn day(number: Int) -> Moment { Moment.epoch() + 24h * number }

pub fn days(numbers: [Int]) -> List<Moment> { numbers.map(day) }

pub fn add<S: Owned>(on: Int, entrant: Str, take amount: S) -> Change<Text, S> {
  Change { at: day(on), entrant, effect: :add(amount) }
}

pub fn set<S: Owned>(on: Int, entrant: Str, take score: S) -> Change<Text, S> {
  Change { at: day(on), entrant, effect: :set(score) }
}

// Each row's rank, entrant and score, as in "1 Bo 5, 2 Ann 3".
pub fn table_on(history: History<Text, Int>, on: Int) -> Text {
  history.standings_at(day(on)).map(row => "{row.rank} {row.entrant} {row.score}").join(", ")
}

pub fn comeback(entrant: Str, deficit: u64, trailed_on: Int, led_on: Int) -> Comeback<Text> {
  Comeback { entrant, deficit, trailed_at: day(trailed_on), led_at: day(led_on) }
}

// The message of the panic that ends the call, or none if it returns.
pub fn panic_of(call: concurrent fn() -> Int) -> Text? {
  sim.allow_panics(1)
  _ = tasks.isolated(call) catch _ { return runtime.last_stop()?.message }
  none
}
