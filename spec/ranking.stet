// What a ranking is, for claims to refer to. Nothing here runs.

// The comparator orders scores as a sort's has to. No two scores beat each other, and if one beats
// another, any third score loses to the first or beats the second.
pub spec fn is_ordering<S: Copy + Owned>(is_ahead: fn(S, S) -> Bool) -> Bool {
  every a: S {
    every b: S {
      if is_ahead(a, b) {
        not is_ahead(b, a) and every c: S { is_ahead(a, c) or is_ahead(c, b) }
      }
    }
  }
}

// How many of the entrants' scores beat this one. An entrant who hasn't started has none.
pub spec fn count_ahead<S: Copy + Owned>(
  scores: [S?],
  score: S,
  is_ahead: fn(S, S) -> Bool,
) -> Int {
  scores.count(other => other is some(theirs) and is_ahead(theirs, score))
}

// The rank is what a fresh ranking of all the scores gives this one, or none outside the top
// places.
pub spec fn is_fresh_rank<S: Copy + Owned>(
  rank: Int?,
  own: S?,
  scores: [S?],
  is_ahead: fn(S, S) -> Bool,
  places: Int,
) -> Bool {
  score = own else return rank is none
  ahead = count_ahead(scores, score, is_ahead)
  if ahead < places { rank == ahead + 1 } else { rank is none }
}
