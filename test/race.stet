// Places every finisher of a large race, in which each comes in behind the last.

import standings { Change, Comeback, History }

import ./helpers { check, second, set, timed_history }

const finishers = 200_000

fn race() -> List<Change<Int, Int>> { List.filled_by(finishers, i => set(i + 1, i + 1, i + 1)) }

fn place_everyone(name: Str, changes: [Change<Int, Int>]) -> History<Int, Int> {
  history = timed_history(name, changes, finishers, limit: 5s, is_ahead: (a, b) => a < b)
  check(history.careers.size == finishers, "the number of finishers")
  history
}

fn ranks_of(history: History<Int, Int>, finisher: Int) -> List<Int> {
  career = history.career_of(finisher) else return []
  career.spells.map(spell => Int(spell.rank))
}

fn nobody_moves() {
  history = place_everyone("the race", race())
  for n in 1..=finishers { check(ranks_of(history, n) == [n], "a finisher's one spell") }

  check(history.place_changes.size == finishers, "the place changes")
  check(history.lead_changes.size == 1, "the lead changes")
  check(history.largest_comeback is none, "that nobody came back")
}

fn the_runner_up_wins_on_appeal() {
  appeal = finishers + 1
  history = place_everyone("the race with an appeal", race() + [set(appeal, 2, 0)])
  check(ranks_of(history, 1) == [1, 2] and ranks_of(history, 2) == [2, 1], "the first two")
  for n in 3..=finishers { check(ranks_of(history, n) == [n], "that nobody else moved") }

  comeback = Comeback<Int> { entrant: 2, deficit: 1, trailed_at: second(2), led_at: second(appeal) }
  check(history.largest_comeback == comeback, "the comeback on appeal")
}

fn main() {
  nobody_moves()
  the_runner_up_wins_on_appeal()
}
