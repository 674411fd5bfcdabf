// Keeps the top places up to date as scores change, and reports whose rank changed. An update looks
// at the distinct scores in the top places, but only at the entrants who scored or moved.

import sorted { SortedMap }

import ./ledger { Id, Posting, latest_score }
import ./queue { Queue }
import ./ranks { Move, Rank, Ranks, are_moves }

// Entrants who are tied, with their scores. The tier's own score is any that ties with theirs.
type Tier<S: Owned> { score: S, rank: Rank, members: SortedMap<Id, S> }
  claim @members.is_valid()

// An entrant who has a score is either in one of the tiers, which are best first, or in the queue.
pub type Board<S: Copy + Owned> {
  pub readonly places: Rank,
  tiers: List<Tier<S>> = [],
  queue: Queue<S>,
  pub readonly ranks: Ranks,
  pub readonly scores: ProofOnly<List<S?>>,
}
  claim @queue.waiting.size == @scores.size and @ranks.current.size == @scores.size
  claim every tier in @tiers { is_scored(tier, @scores) }
  claim every id, score in @scores {
    if score is none { @queue.waiting[id] is none and @ranks.current[id] is none }
  }

  claim every method { @places == old @places and @scores.size == old @scores.size }
  claim every method except [update] { @ranks.reported == old @ranks.reported }
  claim every method except [update, rescore] { identical(@scores, old @scores) }

spec fn is_scored<S: Copy + Owned>(tier: Tier<S>, scores: [S?]) -> Bool {
  every member in tier.members.entries() {
    member.key < scores.size and scores[member.key] is not none
  }
}

pub fn Board.new(entrants: Size, places: Rank) -> Board<S> {
  claim result.places == places and result.scores.size == entrants
  claim every score in result.scores { score is none }
  claim result.ranks.reported == result.ranks.current

  queue = Queue<S>.new(entrants)
  Board { places, queue, ranks: Ranks.new(entrants), scores: queue.waiting }
}

// Applies one moment's new scores, and returns a move for each entrant whose rank is now different.
// Every call has to pass the same comparator.
pub fn Board.update(edit self, postings: [Posting<S>], is_ahead: fn(S, S) -> Bool) -> List<Move> {
  proved require every posting in postings { posting.id < @scores.size }

  claim @ranks.reported == @ranks.current and are_moves(result, old @ranks.reported, @ranks.current)
  claim every id, score in @scores {
    identical(score, latest_score(postings, id, Int.max_value()) else (old @scores)[id])
  }

  for done, posting in postings {
    invariant @scores.size == old @scores.size and @ranks.reported == old @ranks.reported
    invariant every id, score in @scores {
      identical(score, latest_score(postings[..done], id, Int.max_value()) else (old @scores)[id])
    }

    if is_ahead(posting.score, posting.score) {
      panic("the comparator has to be false for tied scores: use > and not >=")
    }

    @rescore(posting.id, posting.score, is_ahead)
  }

  @fill_places(is_ahead)
  @ranks.take_moves()
}

// The first of the entrants who are on top.
pub fn Board.leader(self) -> Id? {
  claim if result is some(id) { id < @scores.size and @scores[id] is not none }

  (try @tiers.first()).members.first()?.key
}

fn Board.rescore(edit self, id: Id, take score: S, is_ahead: fn(S, S) -> Bool) {
  proved require id < @scores.size

  claim identical(@scores, (old @scores).with_item_at(id, some(old score)))

  @leave_tier(id)
  @scores = proof_only(@scores.with_item_at(id, some(score)))
  @queue.put(id, score, is_ahead)
}

fn Board.leave_tier(edit self, id: Id) {
  proved require id < @scores.size

  rank = @ranks.current[id] else return
  edit tier = @tiers.get(@tiers.partition_point(tier => tier.rank < rank))
    else panic("an entrant who has a rank is in a tier")
  _ = tier.members.remove(id)
  @ranks.assign(id, none)
}

// Merges the best of the queue with the tiers until the places are full, and queues whoever is
// left.
fn Board.fill_places(edit self, is_ahead: fn(S, S) -> Bool) {
  var unmerged = replace(edit @tiers, []), placed = 0
  unmerged.reverse()
  while placed < @places {
    invariant placed >= 0 and every tier in unmerged { is_scored(tier, @scores) }
    decreases @places - placed + unmerged.size

    var tier = @next_tier(edit unmerged, placed + 1, is_ahead) else break
    @rerank(edit tier, placed + 1)
    @promote_ties(edit tier, is_ahead)
    placed += tier.members.size
    if not tier.members.is_empty() { @tiers.push(tier) }
  }

  for tier in unmerged { @demote(tier, is_ahead) }
}

// Takes the best unmerged tier, which is the last, or starts one if the queue has a better score.
fn Board.next_tier(
  edit self,
  edit unmerged: List<Tier<S>>,
  rank: Rank,
  is_ahead: fn(S, S) -> Bool,
) -> Tier<S>? {
  proved require every tier in unmerged { is_scored(tier, @scores) }

  claim every tier in unmerged { is_scored(tier, @scores) }
  claim if result is some(tier) {
    is_scored(tier, @scores)
      and (unmerged.size < old unmerged.size
        or (unmerged.size == old unmerged.size and tier.members.size > 0))
  }

  best = @queue.best() else return unmerged.pop()
  if unmerged.last() is some(tier) and not is_ahead(best.score, tier.score) {
    return unmerged.pop()
  }

  var tier = Tier { score: best.score, rank, members: SortedMap.new() }
  @promote(best.id, best.score, edit tier, is_ahead)
  tier
}

fn Board.rerank(edit self, edit tier: Tier<S>, rank: Rank) {
  proved require is_scored(tier, @scores)

  claim identical(tier, Tier { ..old tier, rank })

  if tier.rank == rank { return }
  tier.rank = rank
  for member in tier.members.iter() { @ranks.assign(member.key, rank) }
}

fn Board.promote_ties(edit self, edit tier: Tier<S>, is_ahead: fn(S, S) -> Bool) {
  proved require is_scored(tier, @scores)

  claim is_scored(tier, @scores) and tier.members.size >= old tier.members.size

  while @queue.best() is some(best) and not is_ahead(tier.score, best.score) {
    invariant is_scored(tier, @scores) and tier.members.size >= old tier.members.size
    decreases @queue.waiting.count(score => score is not none)

    @promote(best.id, best.score, edit tier, is_ahead)
  }
}

fn Board.promote(edit self, id: Id, take score: S, edit tier: Tier<S>, is_ahead: fn(S, S) -> Bool) {
  proved require id < @scores.size and @scores[id] is not none and is_scored(tier, @scores)

  claim is_scored(tier, @scores) and tier.members.size >= max(old tier.members.size, 1)
  claim identical(@queue.waiting, (old @queue.waiting).with_item_at(id, none))

  @queue.remove(id, is_ahead)
  _ = tier.members.put(id, score)
  @ranks.assign(id, tier.rank)
}

fn Board.demote(edit self, tier: Tier<S>, is_ahead: fn(S, S) -> Bool) {
  proved require is_scored(tier, @scores)

  for member in tier.members.iter() {
    @queue.put(member.key, member.value, is_ahead)
    @ranks.assign(member.key, none)
  }
}
