import ./tests/helpers { day }

// Second on day 1, first on day 2, out of the places on day 4, and first again from day 7 to 10.
fn eventful() -> Career<Text, Int> {
  var career = Career<Text, Int>.new("ann", day(10))
  career.record_rank(day(1), 2)
  career.record_rank(day(2), 1)
  career.record_rank(day(4), none)
  career.record_rank(day(7), 1)
  career
}

test "each change of rank ends one spell, and the last runs to the end" {
  expect eventful().spells == [
    Spell { rank: 2, since: day(1), until: day(2), is_final: false },
    Spell { rank: 1, since: day(2), until: day(4), is_final: false },
    Spell { rank: 1, since: day(7), until: day(10), is_final: true },
  ]
}

test "a rank holds from the moment that it's reached, and the last one holds after the end" {
  career = eventful()
  expect [0, 1, 2, 3, 4, 7, 99].map(number => career.rank_at(day(number)))
    == [none, 2, 1, 1, none, 1, 1]
}

test "the best rank and the time on top come from the spells" {
  career = eventful()
  expect career.best_rank() == 1
  expect career.time_on_top() == 24h * 5
  expect career.time_at_rank(2) == 24h
}

test "an entrant outside the places has scores, but no best rank" {
  var career = Career<Text, Int>.new("bo", day(10))
  career.record_score(day(1), 5)
  career.record_score(day(3), 2)
  expect [0, 1, 2, 3, 99].map(number => career.score_at(day(number))) == [none, 5, 5, 2, 2]
  expect career.best_rank() is none and career.time_on_top() == 0s
}
