import ./tests/helpers { add, day, set }
import ./tests/records { Lap }

// For each posting, the day since which its entrant has had that score.
fn days_since<S: Score>(changes: [Change<Text, S>]) -> List<Int> {
  postings = with_seniority(ledger.settle(changes)).postings
  postings.map(posting => (posting.score.since - day(0)).seconds() / 86_400)
}

test "a score has been held since the entrant's first change, even if that adds 0" {
  expect days_since([add(1, "ann", 0), add(2, "bo", 0)]) == [1, 2]
}

test "changes that leave a score as it was don't start its time again" {
  expect days_since([
    add(1, "ann", 5),
    add(2, "ann", 0),
    set(3, "ann", 5),
    set(4, "ann", 3),
    add(4, "ann", 2),
  ]) == [1, 1, 1, 1]
}

test "a score that's left has only been held since the return" {
  changes = [add(1, "ann", 5), add(2, "ann", 2), add(3, "ann", -2)]
  expect days_since(changes) == [1, 2, 3]
}

test "a score is new if any figure differs, whatever its == says" {
  changes = [set(1, "ann", Lap(60, 0)), set(2, "ann", Lap(60, 0)), set(3, "ann", Lap(60, 1))]
  expect days_since(changes) == [1, 1, 3]
}

data UpToTen { points: Int }

UpToTen is Score {
  fn figures(self) -> List<Int> { [@points] }
  fn from_figures(figures: [Int]) -> UpToTen? { UpToTen { points: min(figures[0], 10) } }
}

test "an addition that the score's type caps away doesn't make it new" {
  changes = [1, 2, 3].map(on => add(on, "ann", UpToTen { points: 6 }))
  expect days_since(changes) == [1, 2, 2]
}
