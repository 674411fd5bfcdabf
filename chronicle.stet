// Writes down each moment's scores and moves, in the entrants' careers and the lists of changes.

part proofs/chronicle

import ./career { Career }
import ./ids { by_id }
import ./ledger { Posting, last_posted_score }
import ./ranks { Move }
import ./spec/history { are_lead_changes, are_place_changes, is_lead_change }

// Who came to the top at a moment and who left it, each in order of entrant. One who draws level
// has gained the lead though nobody has lost it, and a tie that's broken is the other way round.
pub data LeadChange<E> { at: Moment, gained: List<E>, lost: List<E> }

// There's a career for each id.
pub type Chronicle<E: Key + Ordered + Copy + Owned, S: Copy + Owned> {
  pub readonly careers: List<Career<E, S>>,
  pub readonly place_changes: List<Moment> = [],
  pub readonly lead_changes: List<LeadChange<E>> = [],

  // The time of the last moment that was recorded, in microseconds.
  pub readonly latest: ProofOnly<Int> = proof_only(Int.min_value()),
}
  claim @careers.strictly_sorted((a, b) => a.entrant < b.entrant)
  claim every career in @careers { career.is_recorded_by(@latest) }
  claim every at in @place_changes { at.micros() <= @latest }
  claim every change in @lead_changes { change.at.micros() <= @latest }
  claim are_place_changes(@place_changes, @careers)
  claim are_lead_changes(@lead_changes, @careers)

internal fn Chronicle.new(entrants: [E], ends: Moment) -> Chronicle<E, S> {
  proved require entrants.strictly_sorted((a, b) => a < b)

  claim result.careers.size == entrants.size and result.latest == Int.min_value()
  claim every id, career in result.careers {
    career.entrant == entrants[id]
      and career.end() == ends
      and every at: Moment { career.score_at(at) is none and career.rank_at(at) is none }
  }

  Chronicle { careers: entrants.map(entrant => Career.new(entrant, ends)) }
}

// Records the new scores of one moment, and the moves that they caused.
internal fn Chronicle.record(edit self, at: Moment, postings: [Posting<S>], moves: [Move]) {
  proved require @latest < at.micros() and every career in @careers { at <= career.end() }
  proved require every posting in postings { posting.id < @careers.size }
  proved require postings.all_distinct(posting => posting.id)
  proved require every move in moves {
    move.id < @careers.size
      and move.before == @careers[move.id].rank_at(at)
      and move.before != move.after
      and (move.after is none
        or (last_posted_score(postings, move.id) else @careers[move.id].score_at(at)) is not none)
  }

  proved require moves.all_distinct(move => move.id)

  claim @latest == at.micros() and @careers.size == old @careers.size
  claim every id, career in @careers {
    spec before = (old @careers)[id]
    career.continues(
      before,
      at,
      last_posted_score(postings, id) else before.score_at(at),
      rank_after(moves, id, before.rank_at(at)),
    )
  }

  record_scores(edit @careers, at, postings)
  record_ranks(edit @careers, at, moves)
  @latest = proof_only(at.micros())
  prove are_continued(@careers, old @careers, at)
  prove every id, career in @careers {
    career.rank_at(at) == rank_after(moves, id, (old @careers)[id].rank_at(at))
  }

  proof only_this_moment_is_new(@careers, old @careers, at)

  if not moves.is_empty() { @place_changes.push(at) }

  prove are_moves_at(moves, @careers, at)
  gained = entrants_who_moved(moves, @careers, move => move.after == 1)
  lost = entrants_who_moved(moves, @careers, move => move.before == 1)
  if gained.size + lost.size > 0 {
    prove is_lead_change(LeadChange { at, gained, lost }, @careers)
    @lead_changes.push(LeadChange { at, gained, lost })
  }

  prove every change in old @lead_changes { is_lead_change(change, @careers) } by {
    lead_change_stands(change, @careers, old @careers, at)
  }
}

// Gives up the careers, the place changes and the lead changes, so that they needn't be copied.
pub fn Chronicle.into_lists(take self) -> (List<Career<E, S>>, List<Moment>, List<LeadChange<E>>) {
  claim identical(result, (old @careers, old @place_changes, old @lead_changes))

  Chronicle { careers, place_changes, lead_changes, .. } = take self
  (careers, place_changes, lead_changes)
}

fn record_scores<E: Key, S: Copy + Owned>(
  edit careers: List<Career<E, S>>,
  at: Moment,
  postings: [Posting<S>],
) {
  proved require every career in careers { career.is_recorded_by(at.micros() - 1) }
  proved require every posting in postings { posting.id < careers.size }
  proved require postings.all_distinct(posting => posting.id)

  claim careers.size == old careers.size and every id, career in careers {
    has_posted(career, (old careers)[id], at, last_posted_score(postings, id))
  }

  for done, posting in postings {
    invariant careers.size == old careers.size and every id, career in careers {
      has_posted(career, (old careers)[id], at, last_posted_score(postings[..done], id))
    }

    invariant every i in done..postings.size {
      identical(careers[postings[i].id], (old careers)[postings[i].id])
    }

    by_id(edit careers, posting.id).record_score(at, posting.score)
  }
}

fn record_ranks<E: Key, S: Copy + Owned>(
  edit careers: List<Career<E, S>>,
  at: Moment,
  moves: [Move],
) {
  proved require every career in careers {
    career.is_recorded_by(at.micros())
      and career.is_ranked_by(at.micros() - 1)
      and at <= career.end()
  }

  proved require every move in moves {
    move.id < careers.size
      and move.after != careers[move.id].rank_at(at)
      and (move.after is none or careers[move.id].score_at(at) is not none)
  }

  proved require moves.all_distinct(move => move.id)

  claim careers.size == old careers.size and every id, career in careers {
    has_moved(career, (old careers)[id], at, rank_after(moves, id, (old careers)[id].rank_at(at)))
  }

  for done, move in moves {
    invariant careers.size == old careers.size and every id, career in careers {
      has_moved(
        career,
        (old careers)[id],
        at,
        rank_after(moves[..done], id, (old careers)[id].rank_at(at)),
      )
    }

    invariant every i in done..moves.size {
      identical(careers[moves[i].id], (old careers)[moves[i].id])
    }

    by_id(edit careers, move.id).record_rank(at, move.after)
  }
}

// The entrants whose moves pass a test, in order.
fn entrants_who_moved<E: Key + Ordered + Copy + Owned, S: Copy + Owned>(
  moves: [Move],
  careers: [Career<E, S>],
  passes: fn(Move) -> Bool,
) -> List<E> {
  proved require careers.strictly_sorted((a, b) => a.entrant < b.entrant)
  proved require every move in moves { move.id < careers.size }
  proved require moves.all_distinct(move => move.id)

  claim result.strictly_sorted((a, b) => a < b)
  claim every entrant in result {
    any move in moves { passes(move) and careers[move.id].entrant == entrant }
  }

  claim every move in moves {
    if passes(move) { result.has(careers[move.id].entrant) }
  }

  ids = moves.filter(passes).map(move => move.id).sorted()
  ids.map(id => by_id(careers, id).entrant)
}
