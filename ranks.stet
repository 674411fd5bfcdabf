// Each entrant's rank, and whose has changed since that was last asked.

import ./ids { Id }

// One more than the number of entrants who are ahead, so a tie for first makes 1, 1, 3.
pub type Rank = Int where it >= 1

// A rank is none if it's outside the top places.
pub data Move { id: Id, before: Rank?, after: Rank? }

pub type Ranks {
  pub readonly current: List<Rank?>,
  pub readonly reported: List<Rank?>,
  touched: List<Id> = [],
}
  claim @reported.size == @current.size
  claim every id in @touched { id < @current.size }
  claim every id, rank in @current { rank == @reported[id] or @touched.has(Id(id)) }

pub fn Ranks.new(entrants: Size) -> Ranks {
  claim result.current.size == entrants and result.reported == result.current
  claim every rank in result.current { rank is none }

  Ranks { current: List.filled(entrants, none), reported: List.filled(entrants, none) }
}

internal fn Ranks.assign(edit self, id: Id, rank: Rank?) {
  proved require id < @current.size

  claim @current == (old @current).with_item_at(id, rank) and @reported == old @reported

  @current[id] = rank
  @touched.push(id)
}

// An entrant who's back at the rank that was last reported hasn't moved.
pub fn Ranks.take_moves(edit self) -> List<Move> {
  claim @current == old @current and @reported == @current
  claim are_moves(result, old @reported, @current)

  var moves = List<Move>()
  for id in @touched {
    invariant @reported.size == @current.size and are_moves(moves, old @reported, @reported)
    invariant every other, rank in @reported {
      rank == @current[other] or rank == (old @reported)[other]
    }

    if @reported[id] != @current[id] {
      moves.push(Move { id, before: @reported[id], after: @current[id] })
      @reported[id] = @current[id]
    }
  }

  @touched.clear()
  moves
}

// There's one move for each entrant whose rank differs, and no other.
pub spec fn are_moves(moves: [Move], before: [Rank?], after: [Rank?]) -> Bool {
  before.size == after.size
    and (every move in moves {
      move.id < after.size
        and move.before == before[move.id]
        and move.after == after[move.id]
        and move.before != move.after
    })
    and (every id, rank in after {
      rank == before[id] or any move in moves { move.id == id }
    })
    and moves.all_distinct(move => move.id)
}
