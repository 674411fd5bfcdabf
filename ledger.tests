import ./tests/helpers { add, day, set }
import ./tests/records { Lap }

fn scores(changes: [Change<Text, Int>]) -> List<Int> {
  settle(changes).postings.map(posting => posting.score)
}

test "changes are sorted, and those at one moment make one posting for each entrant" {
  ledger = settle([add(2, "bo", 1), add(1, "bo", 5), add(1, "ann", 3), add(1, "bo", -1)])

  expect ledger.entrants == ["ann", "bo"]
  expect ledger.postings == [
    Posting { at: day(1), id: 0, score: 3 },
    Posting { at: day(1), id: 1, score: 4 },
    Posting { at: day(2), id: 1, score: 5 },
  ]
}

test "a set replaces the score before simultaneous additions, wherever it's listed" {
  earlier = add(1, "ann", 7)
  expect scores([earlier, set(2, "ann", 20), add(2, "ann", 1)]) == [7, 21]
  expect scores([earlier, add(2, "ann", 1), set(2, "ann", 20)]) == [7, 21]
}

test "simultaneous sets have to agree" {
  first = set(1, "ann", 4)
  expect scores([first, first]) == [4]
  expect scores([first, set(1, "ann", 5)]) fails Refused {
    at: day(1),
    entrant: "ann",
    reason: :conflicting_sets,
  }
}

test "a score is refused only if it's out of range once the moment is over" {
  most = add(1, "ann", Int.max_value())
  over = add(2, "ann", 1)
  expect scores([most, over, add(2, "ann", -2)]).last() == Int.max_value() - 1
  expect scores([most, over, add(3, "ann", -2)]) fails Refused {
    at: day(2),
    entrant: "ann",
    reason: :out_of_range,
  }
}

test "a refusal says who, when and why" {
  refused = Refused<Text> { at: day(1), entrant: "ann", reason: :out_of_range }
  expect "{refused}" == "ann at 1970-01-02T00:00:00.000Z: the score doesn't fit its type"
}

test "simultaneous sets conflict if their figures differ, whatever the score's == says" {
  changes = [0, 1].map(penalties => set(1, "ann", Lap(60, penalties)))
  listed = if each(false, true) { changes } else { changes.reversed() }
  expect settle(listed) fails Refused { reason: :conflicting_sets, .. }
}
