// Keeps the top places up to date as scores change, and reports whose rank changed. An update looks
// at the distinct scores in the top places, but only at the entrants who scored or moved.

import sorted { SortedSet }

import ./ledger { Id, Posting }

// One more than the number of entrants who are ahead, so a tie for first makes 1, 1, 3.
pub type Rank = Int where it >= 1

// A rank is none if it's outside the top places.
pub data Move { id: Id, before: Rank?, after: Rank? }

// Entrants who are tied. The score is any that ties with theirs.
type Tier<S: Owned> { score: S, rank: Rank, members: SortedSet<Id> }

// A heap can't drop an item from its middle, so an entrant whose score changes is queued again with
// a new ticket, and the candidate with the old one is ignored.
type Candidate<S: Owned> { id: Id, score: S, ticket: Int }

// The rank is the last that was reported. An entrant has a ticket while they're in the queue.
type Seat { rank: Rank? = none, ticket: Int? = none }

// An entrant who has a score is either in one of the tiers, which are best first, or in the queue.
pub type Board<S: Copy + Owned> {
  places: Rank,
  tiers: List<Tier<S>> = [],
  queue: Heap<Candidate<S>> = Heap(),
  seats: List<Seat>,
  tickets_issued: Int = 0,
}

pub fn Board.new(entrants: Size, places: Rank) -> Board<S> {
  Board { places, seats: List.filled(entrants, Seat {}) }
}

// Applies one moment's new scores, and returns a move for each entrant whose rank is now different.
// Every call has to pass the same comparator.
pub fn Board.update(edit self, postings: [Posting<S>], is_ahead: fn(S, S) -> Bool) -> List<Move> {
  for posting in postings {
    // A score that was ahead of itself could never join its own tier, and the merge wouldn't end.
    if is_ahead(posting.score, posting.score) {
      panic("the comparator has to be false for tied scores: use > and not >=")
    }

    @leave_tier(posting.id)
    @enqueue(posting.id, posting.score, is_ahead)
  }

  var moves = List<Move>()
  @fill_places(edit moves, is_ahead)
  for posting in postings {
    if @seats[posting.id].ticket is not none {
      @seats[posting.id].assign(posting.id, none, edit moves)
    }
  }

  moves
}

// The first of the entrants who are on top.
pub fn Board.leader(self) -> Id? { (try @tiers.first()).members.first() }

// Merges the best of the queue with the tiers until the places are full, and queues whoever is
// left.
fn Board.fill_places(edit self, edit moves: List<Move>, is_ahead: fn(S, S) -> Bool) {
  var unmerged = replace(edit @tiers, []), placed = 0
  unmerged.reverse()
  while placed < @places {
    rank = placed + 1
    var tier = @next_tier(edit unmerged, rank, is_ahead) else break
    if tier.rank != rank {
      tier.rank = rank
      for id in tier.members.iter() { @seats[id].assign(id, rank, edit moves) }
    }

    while @queue.peek() is some(best) and not is_ahead(tier.score, best.score) {
      if @dequeue(is_ahead) is some(id) {
        _ = tier.members.add(id)
        @seats[id].assign(id, rank, edit moves)
      }
    }

    placed += tier.members.size()
    if not tier.members.is_empty() { @tiers.push(tier) }
  }

  for tier in unmerged {
    for id in tier.members.iter() {
      @enqueue(id, tier.score, is_ahead)
      @seats[id].assign(id, none, edit moves)
    }
  }
}

// Takes the best unmerged tier, which is the last, or makes an empty one if the queue has a better
// score.
fn Board.next_tier(
  self,
  edit unmerged: List<Tier<S>>,
  rank: Rank,
  is_ahead: fn(S, S) -> Bool,
) -> Tier<S>? {
  best = @queue.peek() else return unmerged.pop()
  if unmerged.last() is some(tier) and not is_ahead(best.score, tier.score) {
    return unmerged.pop()
  }

  Tier { score: best.score, rank, members: SortedSet.new() }
}

fn Board.leave_tier(edit self, id: Id) {
  rank = @seats[id].rank else return
  _ = @tiers[@tiers.partition_point(tier => tier.rank < rank)].members.remove(id)
}

fn Board.enqueue(edit self, id: Id, take score: S, is_ahead: fn(S, S) -> Bool) {
  @tickets_issued += 1
  @seats[id].ticket = @tickets_issued
  @queue.push(
    Candidate { id, score, ticket: @tickets_issued },
    (a, b) => is_ahead(a.score, b.score),
  )
}

// Removes the best candidate, and returns its entrant unless its ticket is an old one.
fn Board.dequeue(edit self, is_ahead: fn(S, S) -> Bool) -> Id? {
  candidate = try @queue.pop((a, b) => is_ahead(a.score, b.score))
  if @seats[candidate.id].ticket != candidate.ticket { return none }
  @seats[candidate.id].ticket = none
  candidate.id
}

fn Seat.assign(edit self, id: Id, rank: Rank?, edit moves: List<Move>) {
  if @rank != rank { moves.push(Move { id, before: @rank, after: rank }) }
  @rank = rank
}
