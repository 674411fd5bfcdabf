// Why recording a moment leaves the earlier place changes and lead changes right.

part of chronicle

// An entrant's rank after some moves, given their rank before them.
pub spec fn rank_after(moves: [Move], id: Int, before: Int?) -> Int? {
  claim (result == before and not moves.any(move => move.id == id))
    or moves.any(move => move.id == id and move.after == result)

  last = moves.last() else return before
  if last.id == id { last.after } else { rank_after(moves[..moves.size - 1], id, before) }
}

// From this moment on, the career has the score that was posted, if any, and nothing else is new.
spec fn has_posted<E: Key, S: Copy + Owned>(
  career: Career<E, S>,
  before: Career<E, S>,
  at: Moment,
  score: S?,
) -> Bool {
  career.continues(before, at, score else before.score_at(at), before.rank_at(at))
    and career.spells == before.spells
    and career.is_recorded_by(at.micros())
}

// From this moment on, the career has this rank, and nothing else is new.
spec fn has_moved<E: Key, S: Copy + Owned>(
  career: Career<E, S>,
  before: Career<E, S>,
  at: Moment,
  rank: Int?,
) -> Bool {
  career.continues(before, at, before.score_at(at), rank) and career.is_recorded_by(at.micros())
}

// Nothing was recorded from this moment on before, and only what happened at it has been added.
spec fn are_continued<E: Key, S: Copy + Owned>(
  careers: [Career<E, S>],
  before: [Career<E, S>],
  at: Moment,
) -> Bool {
  careers.size == before.size and every id, career in careers {
    before[id].is_recorded_by(at.micros() - 1)
      and career.continues(before[id], at, career.score_at(at), career.rank_at(at))
  }
}

spec fn have_same_past<E: Key, S: Copy + Owned>(
  careers: [Career<E, S>],
  before: [Career<E, S>],
  at: Moment,
) -> Bool {
  careers.size == before.size and every id, career in careers {
    career.entrant == before[id].entrant and every moment: Moment {
      if moment < at {
        career.rank_before(moment) == before[id].rank_before(moment)
          and career.rank_at(moment) == before[id].rank_at(moment)
      }
    }
  }
}

// The moves are just the changes of rank at this moment.
spec fn are_moves_at<E, S>(moves: [Move], careers: [Career<E, S>], at: Moment) -> Bool {
  (every move in moves {
    move.id < careers.size
      and move.before == careers[move.id].rank_before(at)
      and move.after == careers[move.id].rank_at(at)
      and move.before != move.after
  })
    and every id, career in careers {
      career.rank_before(at) == career.rank_at(at) or any move in moves { move.id == id }
    }
}

proof fn only_this_moment_is_new<E: Key, S: Copy + Owned>(
  careers: [Career<E, S>],
  before: [Career<E, S>],
  at: Moment,
) {
  require are_continued(careers, before, at)

  claim have_same_past(careers, before, at)
  claim every id in 0..careers.size { careers[id].rank_before(at) == before[id].rank_at(at) }

  claim every career in careers {
    every moment: Moment {
      if moment > at { career.rank_before(moment) == career.rank_at(moment) }
    }
  }
}

proof fn lead_change_stands<E: Key + Ordered, S: Copy + Owned>(
  change: LeadChange<E>,
  careers: [Career<E, S>],
  before: [Career<E, S>],
  at: Moment,
) {
  require have_same_past(careers, before, at), change.at < at, is_lead_change(change, before)

  claim is_lead_change(change, careers)
}
