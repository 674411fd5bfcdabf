// Why careers that are right so far are still right after one more moment.

part of contest

spec fn Contest.is_right(self, is_ahead: fn(S, S) -> Bool, measure: fn(S) -> Int) -> Bool {
  @top.is_valid(is_ahead)
    and are_fresh(@chronicle.careers, is_ahead, @top.places)
    and @comebacks.is_right(@chronicle.careers, measure)
}

// There's a career for each entrant, which has the scores that were posted.
pub spec fn follow<E: Key, S: Copy + Owned>(
  careers: [Career<E, S>],
  entrants: [E],
  postings: [Posting<S>],
  end: Moment,
) -> Bool {
  careers.size == entrants.size and every id, career in careers {
    career.entrant == entrants[id] and career.end() == end and every at: Moment {
      identical(career.score_at(at), latest_score(postings, id, at.micros()))
    }
  }
}

// Nobody's rank changes at a moment that has no posting.
spec fn only_move_when_posted<E, S>(careers: [Career<E, S>], postings: [Posting<S>]) -> Bool {
  every career in careers {
    every at: Moment {
      career.rank_at(at) == career.rank_before(at) or any posting in postings { posting.at == at }
    }
  }
}

spec fn are_at_one_moment<S: Copy + Owned>(postings: [Posting<S>], at: Moment) -> Bool {
  postings.size > 0 and is_in_order(postings) and every posting in postings { posting.at == at }
}

// The careers have gone on from before with one moment's postings.
spec fn have_posted<E: Key, S: Copy + Owned>(
  careers: [Career<E, S>],
  before: [Career<E, S>],
  postings: [Posting<S>],
  at: Moment,
) -> Bool {
  careers.size == before.size and every id, career in careers {
    before[id].is_recorded_by(at.micros() - 1)
      and career.continues(
        before[id],
        at,
        last_posted_score(postings, id) else before[id].score_at(at),
        career.rank_at(at),
      )
  }
}

spec fn has_score<E, S: Copy + Owned>(careers: [Career<E, S>], id: Id, at: Moment) -> Bool {
  id < careers.size and careers[id].score_at(at) is not none
}

spec fn is_position<E, S: Copy + Owned>(
  found: Position,
  careers: [Career<E, S>],
  at: Moment,
  measure: fn(S) -> Int,
) -> Bool {
  found.id < careers.size
    and measurement_at(careers[found.id], at, measure) == found.measurement
    and careers[found.id].leads_at(at) == found.is_leading
}

spec fn are_positions_of<E, S: Copy + Owned>(
  positions: [Position],
  postings: [Posting<S>],
  moves: [Move],
  careers: [Career<E, S>],
  at: Moment,
  measure: fn(S) -> Int,
) -> Bool {
  (every found in positions { is_position(found, careers, at, measure) })
    and (every posting in postings {
      any found in positions { found.id == posting.id }
    })
    and every move in moves {
      any found in positions { found.id == move.id }
    }
}

spec fn have_only_moved<E, S>(
  careers: [Career<E, S>],
  before: [Career<E, S>],
  moves: [Move],
  at: Moment,
) -> Bool {
  careers.size == before.size and every id, career in careers {
    career.rank_at(at) == before[id].rank_at(at) or any move in moves { move.id == id }
  }
}

proof fn chunk_is_one_moment<S: Copy + Owned>(
  postings: [Posting<S>],
  chunk: [Posting<S>],
  at: Moment,
) {
  require is_in_order(postings),
    chunk.size > 0,
    identical(chunk, postings.filter(posting => posting.at == at))

  claim are_at_one_moment(chunk, at)
}

proof fn careers_follow_on<E: Key, S: Copy + Owned>(
  careers: [Career<E, S>],
  before: [Career<E, S>],
  entrants: [E],
  played: [Posting<S>],
  chunk: [Posting<S>],
  at: Moment,
  end: Moment,
) {
  require follow(before, entrants, played, end),
    have_posted(careers, before, chunk, at),
    are_at_one_moment(chunk, at)

  claim follow(careers, entrants, played + chunk, end)

  prove every id, career in careers {
    every moment: Moment {
      identical(career.score_at(moment), latest_score(played + chunk, id, moment.micros()))
    }
  } by {
    latest_score_of_both(played, chunk, id, at, moment)
  }
}

proof fn nobody_moves_later<E: Key, S: Copy + Owned>(
  careers: [Career<E, S>],
  before: [Career<E, S>],
  postings: [Posting<S>],
  chunk: [Posting<S>],
  at: Moment,
) {
  require only_move_when_posted(before, postings), have_posted(careers, before, chunk, at)
  require any posting in postings { posting.at == at }

  claim only_move_when_posted(careers, postings)
}

proof fn latest_score_of_both<S: Copy + Owned>(
  played: [Posting<S>],
  chunk: [Posting<S>],
  id: Int,
  at: Moment,
  moment: Moment,
) {
  require every posting in chunk { posting.at == at }
  decreases chunk.size

  spec earlier = latest_score(played, id, moment.micros())
  claim identical(
    latest_score(played + chunk, id, moment.micros()),
    if moment < at { earlier } else { last_posted_score(chunk, id) else earlier },
  )

  if chunk.size > 0 {
    latest_score_of_both(played, chunk[..chunk.size - 1], id, at, moment)
  }
}

proof fn careers_stay_fresh<E: Key, S: Copy + Owned>(
  careers: [Career<E, S>],
  before: [Career<E, S>],
  at: Moment,
  scores: [S?],
  ranks: [Rank?],
  is_ahead: fn(S, S) -> Bool,
  places: Int,
) {
  require careers.size == before.size == scores.size == ranks.size,
    are_fresh(before, is_ahead, places)
  require every id, career in careers { career.continues(before[id], at, scores[id], ranks[id]) }
  require every id, score in scores { is_fresh_rank(ranks[id], score, scores, is_ahead, places) }

  claim are_fresh(careers, is_ahead, places)

  prove every moment: Moment {
    identical(
      scores_at(careers, moment),
      if moment < at { scores_at(before, moment) } else { scores },
    )
  }
}

proof fn careers_take_one_step<E: Key, S: Copy + Owned>(
  careers: [Career<E, S>],
  before: [Career<E, S>],
  postings: [Posting<S>],
  at: Moment,
  measure: fn(S) -> Int,
) {
  require have_posted(careers, before, postings, at)

  claim is_one_step(careers, before, at, measure)

  prove every moment: Moment {
    if moment < at { look_alike(careers, moment, before, moment, measure) }
  } by {
    same_standings_look_alike(careers, moment, before, moment, measure)
  }

  prove every moment: Moment {
    if moment >= at { look_alike(careers, moment, careers, at, measure) }
  }

  prove every moment: Moment {
    if moment >= at { look_alike(before, moment, before, at - 1us, measure) }
  } by {
    prove every career in before {
      identical(career.score_at(moment), career.score_at(at - 1us))
        and career.rank_at(moment) == career.rank_at(at - 1us)
    }
  }
}

proof fn same_standings_look_alike<E, S: Copy + Owned>(
  a: [Career<E, S>],
  at_a: Moment,
  b: [Career<E, S>],
  at_b: Moment,
  measure: fn(S) -> Int,
) {
  require a.size == b.size
  require every id, career in a {
    identical(career.score_at(at_a), b[id].score_at(at_b))
      and career.rank_at(at_a) == b[id].rank_at(at_b)
  }

  claim look_alike(a, at_a, b, at_b, measure)
}

proof fn first_leader_has_the_leading_measurement<E, S: Copy + Owned>(
  careers: [Career<E, S>],
  leader: Id,
  at: Moment,
  measure: fn(S) -> Int,
) {
  require leader < careers.size,
    careers[leader].leads_at(at),
    every other in 0..leader { not careers[other].leads_at(at) }

  claim leading_measurement_at(careers, at, measure) == measurement_at(careers[leader], at, measure)
}

proof fn positions_are_complete<E: Key, S: Copy + Owned>(
  positions: [Position],
  careers: [Career<E, S>],
  before: [Career<E, S>],
  postings: [Posting<S>],
  moves: [Move],
  at: Moment,
  measure: fn(S) -> Int,
) {
  require are_positions_of(positions, postings, moves, careers, at, measure)
  require have_posted(careers, before, postings, at), have_only_moved(careers, before, moves, at)

  claim are_positions(positions, careers, before, at, measure)
}
