// Tests of the README's program that ranks by share. test/shares.sh puts them beside it.

// A total that `from_figures` accepts, of any size.
fn games_of(a: Int, b: Int) -> Games {
  (one, other) = (max(a, ~a), max(b, ~b))
  Games { won: min(one, other), played: max(one, other) }
}

test "a share is the exact one, rounded down" (a: Int, b: Int) {
  games = games_of(each(a, 0, Int.max_value()), each(b, 0, Int.max_value()))
  exact = if games.played == 0 { 0 } else { i128(games.won) * 1000 / i128(games.played) }
  expect i128(share(games)) == exact
}

test "a total that has no share is refused" (won: Int, played: Int) {
  expect (Games.from_figures([won, played]) is none) == (won < 0 or won > played)
}

type Player = Int where 0 <= it < 4

test "after a start at zero, whoever has won a game is above whoever hasn't" (
  results: [(Player, Bool); 8],
) {
  var changes =
    List.filled_by(4, player => change(0, "{player}", :set(Games { won: 0, played: 0 })))
  for i, (player, has_won) in results {
    changes.push(change(i + 1, "{player}", :add(Games {
      won: if has_won { 1 } else { 0 },
      played: 1,
    })))
  }

  rows = History.of(changes, by_share, places: 4).standings_at(day(each(0..=8)))
  expect rows.size == 4
  for winner in rows.filter(row => row.score.won > 0) {
    expect rows.all(row => row.score.won > 0 or winner.rank < row.rank)
  }
}
