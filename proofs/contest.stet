// Why careers that are right so far are still right after one more moment.

part of contest

spec fn Contest.is_right(self, is_ahead: fn(S, S) -> Bool) -> Bool {
  @top.is_valid(is_ahead) and are_fresh(@chronicle.careers, is_ahead, @top.places)
}

// There's a career for each entrant, which has the scores that were posted.
pub spec fn follow<E: Key, S: Copy + Owned>(
  careers: [Career<E, S>],
  entrants: [E],
  postings: [Posting<S>],
  end: Moment,
) -> Bool {
  careers.size == entrants.size and every id, career in careers {
    career.entrant == entrants[id] and career.end() == end and every at: Moment {
      identical(career.score_at(at), latest_score(postings, id, at.micros()))
    }
  }
}

spec fn are_at_one_moment<S: Copy + Owned>(postings: [Posting<S>], at: Moment) -> Bool {
  postings.size > 0 and is_in_order(postings) and every posting in postings { posting.at == at }
}

// The careers have gone on from before with one moment's postings.
spec fn have_posted<E: Key, S: Copy + Owned>(
  careers: [Career<E, S>],
  before: [Career<E, S>],
  postings: [Posting<S>],
  at: Moment,
) -> Bool {
  careers.size == before.size and every id, career in careers {
    before[id].is_recorded_by(at.micros() - 1)
      and career.continues(
        before[id],
        at,
        latest_score(postings, id, Int.max_value()) else before[id].score_at(at),
        career.rank_at(at),
      )
  }
}

proof fn run_is_one_moment<S: Copy + Owned>(postings: [Posting<S>], run: [Posting<S>], at: Moment) {
  require is_in_order(postings),
    run.size > 0,
    identical(run, postings.filter(posting => posting.at == at))

  claim are_at_one_moment(run, at)
}

proof fn careers_follow_on<E: Key, S: Copy + Owned>(
  careers: [Career<E, S>],
  before: [Career<E, S>],
  entrants: [E],
  played: [Posting<S>],
  run: [Posting<S>],
  at: Moment,
  end: Moment,
) {
  require follow(before, entrants, played, end),
    have_posted(careers, before, run, at),
    are_at_one_moment(run, at)

  claim follow(careers, entrants, played + run, end)

  prove every id, career in careers {
    every moment: Moment {
      identical(career.score_at(moment), latest_score(played + run, id, moment.micros()))
    }
  } by {
    latest_score_of_both(played, run, id, at, moment)
    before[id].stays_after(at.micros() - 1, at, max(at, moment))
  }
}

proof fn latest_score_of_both<S: Copy + Owned>(
  played: [Posting<S>],
  run: [Posting<S>],
  id: Int,
  at: Moment,
  moment: Moment,
) {
  require every posting in run { posting.at == at }
  decreases run.size

  spec earlier = latest_score(played, id, moment.micros())
  claim identical(
    latest_score(played + run, id, moment.micros()),
    if moment < at { earlier } else { latest_score(run, id, Int.max_value()) else earlier },
  )

  if run.size > 0 {
    latest_score_of_both(played, run[..run.size - 1], id, at, moment)
  }
}

proof fn careers_stay_fresh<E: Key, S: Copy + Owned>(
  careers: [Career<E, S>],
  before: [Career<E, S>],
  at: Moment,
  scores: [S?],
  ranks: [Rank?],
  is_ahead: fn(S, S) -> Bool,
  places: Int,
) {
  require careers.size == before.size == scores.size == ranks.size,
    are_fresh(before, is_ahead, places)
  require every id, career in careers { career.continues(before[id], at, scores[id], ranks[id]) }
  require every id, score in scores { is_fresh_rank(ranks[id], score, scores, is_ahead, places) }

  claim are_fresh(careers, is_ahead, places)

  prove every moment: Moment {
    identical(
      scores_at(careers, moment),
      if moment < at { scores_at(before, moment) } else { scores },
    )
  }
}
