import ./score { Score }
import ./tests/helpers { add, day, set }

fn scores(changes: [Change<Text, Int>]) -> List<Int> {
  settle(changes).postings.map(posting => posting.score)
}

test "changes are sorted, and those at one moment make one posting for each entrant" {
  ledger = settle([add(2, "bo", 1), add(1, "bo", 5), add(1, "ann", 3), add(1, "bo", -1)])

  expect ledger.entrants == ["ann", "bo"]
  expect ledger.postings == [
    Posting { at: day(1), id: 0, score: 3 },
    Posting { at: day(1), id: 1, score: 4 },
    Posting { at: day(2), id: 1, score: 5 },
  ]
}

test "a set replaces the score before simultaneous additions, wherever it's listed" {
  earlier = add(1, "ann", 7)
  expect scores([earlier, set(2, "ann", 20), add(2, "ann", 1)]) == [7, 21]
  expect scores([earlier, add(2, "ann", 1), set(2, "ann", 20)]) == [7, 21]
}

test "simultaneous sets have to agree" {
  first = set(1, "ann", 4)
  expect scores([first, first]) == [4]
  expect scores([first, set(1, "ann", 5)]) fails Refused {
    at: day(1),
    entrant: "ann",
    reason: :conflicting_sets,
  }
}

test "a score is refused only if it's out of range once the moment is over" {
  most = add(1, "ann", Int.max_value())
  over = add(2, "ann", 1)
  expect scores([most, over, add(2, "ann", -2)]).last() == Int.max_value() - 1
  expect scores([most, over, add(3, "ann", -2)]) fails Refused {
    at: day(2),
    entrant: "ann",
    reason: :out_of_range,
  }
}

test "a refusal says who, when and why" {
  refused = Refused<Text> { at: day(1), entrant: "ann", reason: :out_of_range }
  expect "{refused}" == "ann at 1970-01-02T00:00:00.000Z: the score doesn't fit its type"
}

// Two laps are equal if they take the same time, however many penalties they have.
type Lap { seconds: Int, penalties: Int }

Lap is Equal {
  fn equals(self, other: Lap) -> Bool { @seconds == other.seconds }
}

Lap is Score {
  fn figures(self) -> List<Int> { [@seconds, @penalties] }
  fn from_figures(figures: [Int]) -> Lap? { Lap { seconds: figures[0], penalties: figures[1] } }
}

test "simultaneous sets conflict if their figures differ, whatever the score's == says" {
  changes = [0, 1].map(penalties => set(1, "ann", Lap { seconds: 60, penalties }))
  listed = if each(false, true) { changes } else { changes.reversed() }
  expect settle(listed) fails Refused { reason: :conflicting_sets, .. }
}

// For each posting, the day since which its entrant has had that score.
fn days_since<S: Score>(changes: [Change<Text, S>]) -> List<Int> {
  postings = settle(changes).with_seniority().postings
  postings.map(posting => (posting.score.since - day(0)).seconds() / 86_400)
}

test "a score has been held since the entrant's first change, even if that adds 0" {
  expect days_since([add(1, "ann", 0), add(2, "bo", 0)]) == [1, 2]
}

test "changes that leave a score as it was don't start its time again" {
  expect days_since([
    add(1, "ann", 5),
    add(2, "ann", 0),
    set(3, "ann", 5),
    set(4, "ann", 3),
    add(4, "ann", 2),
  ]) == [1, 1, 1, 1]
}

test "a score that's left has only been held since the return" {
  changes = [add(1, "ann", 5), add(2, "ann", 2), add(3, "ann", -2)]
  expect days_since(changes) == [1, 2, 3]
}

test "a score is new if any figure differs, whatever its == says" {
  changes = [(1, 0), (2, 0), (3, 1)].map(((on, penalties)) => set(on, "ann", Lap {
    seconds: 60,
    penalties,
  }))

  expect days_since(changes) == [1, 1, 3]
}

data UpToTen { points: Int }

UpToTen is Score {
  fn figures(self) -> List<Int> { [@points] }
  fn from_figures(figures: [Int]) -> UpToTen? { UpToTen { points: min(figures[0], 10) } }
}

test "an addition that the score's type caps away doesn't make it new" {
  changes = [1, 2, 3].map(on => add(on, "ann", UpToTen { points: 6 }))
  expect days_since(changes) == [1, 2, 2]
}
