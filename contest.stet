// Plays a ledger's postings a moment at a time, and keeps the board and the records in step.

part proofs/contest

import ./board { Board }
import ./career { Career }
import ./chronicle { Chronicle }
import ./comeback { Comeback, Comebacks, Position, are_positions, is_one_step, look_alike }
import ./ids { Id, by_id }
import ./ledger { Ledger, Posting, is_in_order, last_posted_score, latest_score }
import ./misuse
import ./proofs/chunks { chunks_of_sorted }
import ./ranks { Move, Rank }
import ./spec/comebacks { is_largest_comeback, leading_measurement_at, measurement_at }
import ./spec/history { are_fresh, scores_at }
import ./spec/ranking { is_fresh_rank, is_ordering }

type Contest<E: Key + Ordered + Copy + Owned, S: Copy + Owned> {
  top: Board<S>,
  chronicle: Chronicle<E, S>,
  comebacks: Comebacks,
}
  claim @top.scores.size == @chronicle.careers.size and @top.ranks.reported == @top.ranks.current
  claim @comebacks.entrants() == @chronicle.careers.size and @comebacks.latest == @chronicle.latest
  claim every id, career in @chronicle.careers {
    every at: Moment {
      if at.micros() >= @chronicle.latest {
        identical(career.score_at(at), @top.scores[id])
          and career.rank_at(at) == @top.ranks.current[id]
      }
    }
  }

internal fn play<E: Key + Ordered + Copy + Owned, S: Copy + Owned>(
  ledger: Ledger<E, S>,
  is_ahead: fn(S, S) -> Bool,
  places: Rank,
  end: Moment,
  measure: fn(S) -> Int,
) -> (Chronicle<E, S>, Comeback<Id>?) {
  proved require every posting in ledger.postings { posting.at <= end }

  claim follow(result.0.careers, ledger.entrants, ledger.postings, end)
  claim if is_ordering(is_ahead) { are_fresh(result.0.careers, is_ahead, places) }
  claim if is_ordering(is_ahead) { is_largest_comeback(result.1, result.0.careers, measure) }
  claim only_move_when_posted(result.0.careers, ledger.postings)
  claim if result.1 is some(comeback) { comeback.entrant < ledger.entrants.size }

  var contest = Contest<E, S> {
    top: Board.new(ledger.entrants.size, places),
    chronicle: Chronicle.new(ledger.entrants, end),
    comebacks: Comebacks.new(ledger.entrants.size),
  }

  proof contest.top.new_is_valid(is_ahead)
  proof contest.comebacks.new_is_right(contest.chronicle.careers, measure)
  chunks = ledger.postings.chunks_by(posting => posting.at)
  proof chunks_of_sorted(ledger.postings, posting => posting.at)
  prove identical(chunks.flat_map(chunk => chunk), ledger.postings)
  for done, postings in chunks {
    invariant follow(
      contest.chronicle.careers,
      ledger.entrants,
      chunks[..done].flat_map(chunk => chunk),
      end,
    )
    invariant every i in done..chunks.size { contest.chronicle.latest < chunks[i][0].at.micros() }
    invariant only_move_when_posted(contest.chronicle.careers, ledger.postings)
    invariant contest.top.places == places
    invariant if is_ordering(is_ahead) { contest.is_right(is_ahead, measure) }

    at = postings[0].at
    proof chunk_is_one_moment(ledger.postings, postings, at)
    spec (before, played) = (contest.chronicle.careers, chunks[..done].flat_map(chunk => chunk))
    contest.advance(at, postings, is_ahead, measure)
    proof careers_follow_on(
      contest.chronicle.careers, before, ledger.entrants, played, postings, at, end,
    )
    proof nobody_moves_later(contest.chronicle.careers, before, ledger.postings, postings, at)
  }

  largest = contest.comebacks.largest
  (take contest.chronicle, largest)
}

fn Contest.advance(
  edit self,
  at: Moment,
  postings: [Posting<S>],
  is_ahead: fn(S, S) -> Bool,
  measure: fn(S) -> Int,
) {
  proved require @chronicle.latest < at.micros()
    and every career in @chronicle.careers { at <= career.end() }
  proved require every posting in postings { posting.id < @chronicle.careers.size }
  proved require are_at_one_moment(postings, at)
  proved require if is_ordering(is_ahead) { @is_right(is_ahead, measure) }

  claim @chronicle.latest == at.micros() and @top.places == old @top.places
  claim have_posted(@chronicle.careers, old @chronicle.careers, postings, at)
  claim if (old self).is_right(is_ahead, measure) { @is_right(is_ahead, measure) }

  moves = @top.update(postings, is_ahead)
  @chronicle.record(at, postings, moves)

  proof if (old self).is_right(is_ahead, measure) {
    careers_stay_fresh(
      @chronicle.careers,
      old @chronicle.careers,
      at,
      @top.scores,
      @top.ranks.current,
      is_ahead,
      @top.places,
    )
  }

  // Somebody has just scored, so only a faulty comparator can leave the top empty.
  prove @top.scores[postings[0].id] is not none
  leader = @top.leader() else misuse.comparator_is_not_an_ordering(is_ahead)
  positions = positions_of(postings, moves, @chronicle.careers, at, measure)
  leading_measurement = position(@chronicle.careers, leader, at, measure).measurement
  @comebacks.record(at, positions, leading_measurement)
  proof if (old self).is_right(is_ahead, measure) {
    careers_take_one_step(@chronicle.careers, old @chronicle.careers, postings, at, measure)
    positions_are_complete(
      positions,
      @chronicle.careers,
      old @chronicle.careers,
      postings,
      moves,
      at,
      measure,
    )
    first_leader_has_the_leading_measurement(@chronicle.careers, leader, at, measure)
    @comebacks.stays_right(
      old @comebacks,
      @chronicle.careers,
      old @chronicle.careers,
      at,
      positions,
      leading_measurement,
      measure,
    )
  }
}

// Where everyone who scored or moved now stands.
fn positions_of<E, S: Copy + Owned>(
  postings: [Posting<S>],
  moves: [Move],
  careers: [Career<E, S>],
  at: Moment,
  measure: fn(S) -> Int,
) -> List<Position> {
  proved require every posting in postings { has_score(careers, posting.id, at) }
  proved require every move in moves { has_score(careers, move.id, at) }

  claim are_positions_of(result, postings, moves, careers, at, measure)

  involved = postings.map(posting => posting.id) + moves.map(move => move.id)
  involved.map(id => position(careers, id, at, measure))
}

fn position<E, S: Copy + Owned>(
  careers: [Career<E, S>],
  id: Id,
  at: Moment,
  measure: fn(S) -> Int,
) -> Position {
  proved require has_score(careers, id, at)

  claim result.id == id and is_position(result, careers, at, measure)

  career = by_id(careers, id)
  score = career.score_at(at) else panic("an entrant who scored or moved has a score")
  Position { id, measurement: measure(score), is_leading: career.rank_at(at) == 1 }
}
