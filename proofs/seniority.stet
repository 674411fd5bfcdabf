// Why looking only at an entrant's previous posting tells since when they've had their score.

part of seniority

// They're the same postings, and each score is as old as the one before it, unless it's different.
spec fn have_seniority<S: Score>(held: [Posting<Held<S>>], plain: [Posting<S>]) -> Bool {
  held.size == plain.size and every i, posting in held {
    posting.at == plain[i].at
      and posting.id == plain[i].id
      and identical(posting.score.score, plain[i].score)
      and follows(posting, latest_score(held, posting.id, posting.at.micros() - 1))
  }
}

spec fn follows<S: Score>(posting: Posting<Held<S>>, before: Held<S>?) -> Bool {
  if before is some(held) and have_same_figures(some(held.score), some(posting.score.score)) {
    posting.score.since == held.since
  } else {
    posting.score.since == posting.at
  }
}

// The postings give each entrant's score at every time, and since when they've had it.
spec fn are_held<E: Key, S: Score>(
  postings: [Posting<Held<S>>],
  entrants: [E],
  changes: [Change<E, S>],
) -> Bool {
  every id, entrant in entrants {
    every time: Int {
      is_held(latest_score(postings, id, time), changes, entrant, time)
    }
  }
}

proof fn seniority_is_right<E: Key + Ordered, S: Score>(
  held: [Posting<Held<S>>],
  settled: Ledger<E, S>,
  changes: [Change<E, S>],
) {
  require is_ledger_of(settled, changes), have_seniority(held, settled.postings)

  claim are_held(held, settled.entrants, changes)

  prove every id, entrant in settled.entrants {
    every time: Int {
      is_held(latest_score(held, id, time), changes, entrant, time)
    }
  } by {
    postings_give_seniority(held, settled.postings, changes, entrant, id, time)
  }
}

proof fn postings_give_seniority<E: Key, S: Score>(
  held: [Posting<Held<S>>],
  plain: [Posting<S>],
  changes: [Change<E, S>],
  entrant: E,
  id: Int,
  time: Int,
) {
  require is_in_order(plain), have_seniority(held, plain)
  require every other: Int {
    identical(latest_score(plain, id, other), score_after(changes, entrant, other))
  }

  decreases time - Int.min_value() + 1

  claim is_held(latest_score(held, id, time), changes, entrant, time)

  latest_score_steps(held, id, time)
  latest_score_steps(plain, id, time)
  if time >= Int.min_value() {
    postings_give_seniority(held, plain, changes, entrant, id, time - 1)
  }
}
