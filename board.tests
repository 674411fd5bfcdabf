fn post(edit board: Board<Int>, scores: [(Id, Int)]) -> List<Move> {
  postings = scores.map(((id, score)) => Posting { at: Moment.epoch(), id, score })
  board.update(postings, (a, b) => a > b).sorted_by(move => move.id)
}

test "a tie shares a rank, and the next rank is skipped" {
  var board = Board<Int>.new(3, 3)
  expect post(edit board, [(0, 5), (1, 2), (2, 5)]).map(move => move.after) == [1, 3, 1]
}

test "everyone who ties for the last place is in it" {
  var board = Board<Int>.new(4, 2)
  expect post(edit board, [(0, 9), (1, 5), (2, 5), (3, 4)]).map(move => move.id) == [0, 1, 2]
}

test "an outsider moves up when the leader falls, by their latest score" {
  var board = Board<Int>.new(3, 1)
  _ = post(edit board, [(0, 9), (1, 8), (2, 5)])
  expect post(edit board, [(1, 3)]).is_empty()
  expect post(edit board, [(0, 1)])
    == [Move { id: 0, before: 1, after: none }, Move { id: 2, before: none, after: 1 }]
}

const field = 6

type Runner = Int where 0 <= it < field
type Points = Int where 0 <= it <= 4
type Places = Int where 1 <= it <= field + 1

test "the moves are the differences between fresh rankings" (
  rounds: List<Map<Runner, Points>>,
  places: Places,
) {
  var board = Board<Int>.new(field, places)
  var scores = Map<Id, Int>()
  var ranks = List<Rank?>.filled(field, none)
  for round in rounds {
    for id, score in round { scores[id] = score }

    var expected = List<Move>()
    for id in 0..field {
      score = scores.get(id) else continue
      rank = 1 + scores.count((_, other) => other > score)
      after: Rank? = if rank <= places { rank } else { none }
      if after != ranks[id] { expected.push(Move { id, before: ranks[id], after }) }
      ranks[id] = after
    }

    expect post(edit board, round.map((id, score) => (Id(id), Int(score)))) == expected
  }
}
