// Keeps the top places up to date as scores change, and reports whose rank changed. An update looks
// at the distinct scores from the highest place that it affects down to the last, but only at the
// entrants who scored or moved.

part proofs/board

import sorted { SortedMap }

import ./comparator { beats }
import ./ids { Id, by_id }
import ./ledger { Posting, last_posted_score }
import ./misuse
import ./queue { Queue }
import ./ranks { Move, Rank, Ranks, are_moves }
import ./spec/ranking { count_ahead, is_fresh_rank, is_ordering }

// Entrants who are tied, with their scores. The tier's own score is any that ties with theirs.
type Tier<S: Owned> { score: S, rank: Rank, members: SortedMap<Id, S> }
  claim @members.is_valid()

// The last of the places that the members fill, as three who are second fill up to the fourth.
fn Tier.last_place(self) -> u64 { u64(@rank - 1) + u64(@members.size) }

// An entrant who has a score is either in one of the tiers, which are best first, or in the queue.
pub type Board<S: Copy + Owned> {
  pub readonly places: Rank,
  tiers: List<Tier<S>> = [],

  // How many of the top tiers nobody has left since the places were last filled.
  intact: Size = 0,

  queue: Queue<S>,
  pub readonly ranks: Ranks,
  pub readonly scores: ProofOnly<List<S?>>,
}
  claim @queue.waiting.size == @scores.size and @ranks.current.size == @scores.size
  claim every tier in @tiers { is_scored(tier, @scores) }
  claim every id, score in @scores {
    if score is none { @queue.waiting[id] is none and @ranks.current[id] is none }
  }

  claim every method { @places == old @places and @scores.size == old @scores.size }
  claim every method except [update] { @ranks.reported == old @ranks.reported }
  claim every method except [update, rescore] { identical(@scores, old @scores) }

spec fn is_scored<S: Copy + Owned>(tier: Tier<S>, scores: [S?]) -> Bool {
  every member in tier.members.entries() {
    member.key < scores.size and scores[member.key] is not none
  }
}

pub fn Board.new(entrants: Size, places: Rank) -> Board<S> {
  claim result.places == places and result.scores.size == entrants
  claim result.is_new()
  claim result.ranks.reported == result.ranks.current

  queue = Queue<S>.new(entrants)
  Board { places, queue, ranks: Ranks.new(entrants), scores: queue.waiting }
}

// Applies one moment's new scores, and returns a move for each entrant whose rank is now different.
// Every call has to pass the same comparator.
internal fn Board.update(
  edit self,
  postings: [Posting<S>],
  is_ahead: fn(S, S) -> Bool,
) -> List<Move> {
  proved require every posting in postings { posting.id < @scores.size }
  proved require if is_ordering(is_ahead) { @is_valid(is_ahead) }

  claim @ranks.reported == @ranks.current and are_moves(result, old @ranks.reported, @ranks.current)
  claim every id, score in @scores {
    identical(score, last_posted_score(postings, id) else (old @scores)[id])
  }

  // Every rank is what a fresh ranking of all the scores would give.
  claim if (old self).is_valid(is_ahead) { @is_valid(is_ahead) and @is_fresh(is_ahead) }
  claim if (old self).is_valid(is_ahead) { @is_first_leader(@leader()) }

  for posting in postings {
    // A `>=` is caught before any two scores are compared, so that it gets its own message.
    if is_ahead(posting.score, posting.score) { misuse.comparator_is_not_strict(is_ahead) }

    @rescore(posting.id, posting.score, is_ahead)
  }

  @fill_places(is_ahead)
  @ranks.take_moves()
}

// The first of the entrants who are on top.
pub fn Board.leader(self) -> Id? {
  claim if result is some(id) { id < @scores.size and @scores[id] is not none }

  (try @tiers.first()).members.first()?.key
}

// Moves an entrant to the queue, with a new score.
fn Board.rescore(edit self, id: Id, take score: S, is_ahead: fn(S, S) -> Bool) {
  proved require id < @scores.size
  proved require if is_ordering(is_ahead) { @is_valid(is_ahead) }

  claim identical(@scores, (old @scores).with_item_at(id, some(old score)))
  claim if (old self).is_valid(is_ahead) { @is_valid(is_ahead) }

  @leave_tier(id, is_ahead)
  @scores = proof_only(@scores.with_item_at(id, some(score)))
  @queue.put(id, score, is_ahead)
}

fn Board.leave_tier(edit self, id: Id, is_ahead: fn(S, S) -> Bool) {
  proved require id < @scores.size
  proved require if is_ordering(is_ahead) { @is_valid(is_ahead) }

  claim identical(@queue, old @queue)
    and @ranks.current == (old @ranks.current).with_item_at(id, none)
  claim @tiers.size == old @tiers.size and every i, tier in @tiers {
    tier.rank == (old @tiers)[i].rank
      and identical(tier.score, (old @tiers)[i].score)
      and every other: Id {
        other == id or identical(tier.members.get(other), (old @tiers)[i].members.get(other))
      }
  }

  claim if ranks_rise(old @tiers) {
    every i, tier in @tiers {
      if tier.members.has(id) {
        (old @tiers)[i].members.has(id) and (old @ranks.current)[id] != tier.rank
      }
    }
  }

  claim @intact <= old @intact
    and every i, tier in @tiers { i >= @intact or identical(tier, (old @tiers)[i]) }

  rank = by_id(@ranks.current, id) else return
  above = @tiers.partition_point(tier => tier.rank < rank)
  edit tier = @tiers.get(above) else misuse.comparator_is_not_an_ordering(is_ahead)
  _ = tier.members.remove(id)
  @intact = min(@intact, above)
  @ranks.assign(id, none)
}

// Merges the best of the queue with the unsettled tiers until the places are full, and queues
// whoever is left.
fn Board.fill_places(edit self, is_ahead: fn(S, S) -> Bool) {
  spec was_valid = (old self).is_valid(is_ahead)

  claim if was_valid {
    @is_valid(is_ahead) and @is_fresh(is_ahead) and @is_first_leader(@leader())
  }

  settled = @count_settled(is_ahead)
  var unmerged = pop_down_to(edit @tiers, settled)
  var placed: u64 = @tiers.last()?.last_place() else 0
  proof if was_valid {
    @settled_tiers_are_merged(old self, unmerged, placed, is_ahead)
  }

  while placed < @places {
    // The tiers so far have the best `placed` entrants, at their true ranks.
    invariant if was_valid { @is_merging(unmerged, placed, is_ahead) and @fills(placed) }
    decreases @places - placed + unmerged.size

    placed += u64(@merge_tier(edit unmerged, Int(placed), is_ahead) else break)
  }

  for left, tier in reverse unmerged {
    invariant if was_valid {
      @is_merging(unmerged[..left], placed, is_ahead) and @fills(placed)
    }

    spec before = self
    @demote(tier, is_ahead)
    proof if was_valid {
      @demotion_keeps_merging(before, unmerged[..left + 1], placed, is_ahead)
    }
  }

  @intact = @tiers.size
  proof if was_valid {
    @merged_is_fresh(placed, is_ahead)
    @first_tier_leads(placed, is_ahead)
  }
}

// How many of the top tiers stay as they are, because nobody has left them and nobody in the queue
// has caught up with them. It searches from the back, so it only passes tiers that will change.
fn Board.count_settled(self, is_ahead: fn(S, S) -> Bool) -> Size {
  claim result <= @tiers.size and result <= @intact
  claim if result > 0 and @is_queue_right(is_ahead) { @beats_queue(@tiers[result - 1], is_ahead) }

  intact = @tiers.first_items(@intact)
  proof @queue.best_is_unbeaten(is_ahead)
  best = @queue.best() else return intact.size
  last = intact.find_last_where(tier => beats(tier.score, best.score, is_ahead)) else return 0
  last + 1
}

// Removes all but the first so many items, and returns them with the last first. It takes one pass,
// where splitting the list and reversing the part would take two.
fn pop_down_to<T: Owned>(edit items: List<T>, kept: Size) -> List<T> {
  require kept <= items.size

  claim identical(items, (old items)[..kept]) and identical(result, (old items)[kept..].reversed())

  var popped = List<T>()
  popped.reserve(items.size - kept)
  while items.size > kept and items.pop() is some(item) {
    // Each item is either where it was, or has been popped.
    invariant kept <= items.size <= old items.size
      and identical(items, (old items)[..items.size])
      and identical(popped, (old items)[items.size..].reversed())
    decreases items.size

    popped.push(item)
  }

  popped
}

// Ranks the best of those who are left, and returns how many they are. It's none if nobody is left.
fn Board.merge_tier(
  edit self,
  edit unmerged: List<Tier<S>>,
  placed: Int,
  is_ahead: fn(S, S) -> Bool,
) -> Size? {
  spec was_merging = (old self).is_merging(old unmerged, placed, is_ahead)

  require 0 <= placed < @places
  proved require every tier in unmerged { is_scored(tier, @scores) }

  claim every tier in unmerged { is_scored(tier, @scores) }
  claim if result is some(count) {
    unmerged.size - count < old unmerged.size
  } else {
    unmerged.size == 0 and every score in @queue.waiting { score is none }
  }

  claim if was_merging { @is_merging(unmerged, placed + (result else 0), is_ahead) }
  claim if (old self).fills(placed) { @fills(placed + (result else 0)) }

  var tier = try @next_tier(edit unmerged, placed + 1, is_ahead)
  @rerank(edit tier, placed + 1)
  prove if was_merging {
    @holds(tier, is_ahead)
      and @only_promoted(old self, tier.score, is_ahead)
      and @is_queue_right(is_ahead)
  }

  @promote_ties(edit tier, is_ahead)
  proof if was_merging {
    @gathered_tier_is_right(old self, tier, old unmerged, unmerged, placed, is_ahead)
  }

  count = tier.members.size
  if count > 0 { @tiers.push(tier) }
  count
}

// Takes the best unmerged tier, which is the last, or starts one if the queue has a better score.
fn Board.next_tier(
  edit self,
  edit unmerged: List<Tier<S>>,
  rank: Rank,
  is_ahead: fn(S, S) -> Bool,
) -> Tier<S>? {
  proved require every tier in unmerged { is_scored(tier, @scores) }

  claim every tier in unmerged { is_scored(tier, @scores) }
  claim if result is some(tier) {
    is_scored(tier, @scores) and unmerged.size - tier.members.size < old unmerged.size
  } else {
    identical(self, old self)
      and unmerged.size == 0
      and old unmerged.size == 0
      and every score in @queue.waiting { score is none }
  }

  claim if result is some(tier) and (old self).is_merging(old unmerged, rank - 1, is_ahead) {
    @is_next(tier, old unmerged, unmerged, is_ahead) and @is_gathering(old self, tier, is_ahead)
  }

  proof @queue.best_is_unbeaten(is_ahead)
  best = @queue.best() else return unmerged.pop()
  if unmerged.last() is some(tier) and not beats(best.score, tier.score, is_ahead) {
    return unmerged.pop()
  }

  var tier = Tier { score: best.score, rank, members: SortedMap.new() }
  prove if (old self).is_merging(old unmerged, rank - 1, is_ahead) {
    @is_gathering(old self, tier, is_ahead)
  } by {
    @new_tier_is_gathering(tier, unmerged, rank - 1, is_ahead)
  }

  @promote(best.id, best.score, edit tier, is_ahead)
  tier
}

fn Board.rerank(edit self, edit tier: Tier<S>, rank: Rank) {
  proved require is_scored(tier, @scores)

  claim identical(tier, Tier { ..old tier, rank })
  claim identical(@queue, old @queue) and identical(@tiers, old @tiers)
  claim every id, now in @ranks.current {
    now
      == if rank != old tier.rank and tier.members.has(Id(id)) {
        rank
      } else {
        (old @ranks.current)[id]
      }
  }

  if tier.rank == rank { return }
  tier.rank = rank
  for done, member in tier.members.iter() {
    invariant identical(_rest.entries(), tier.members.entries()[done..])
    invariant every id, now in @ranks.current {
      now == if is_among_first(tier, done, id) { rank } else { (old @ranks.current)[id] }
    }

    @ranks.assign(member.key, rank)
  }
}

// Brings in everyone from the queue who ties with the tier.
fn Board.promote_ties(edit self, edit tier: Tier<S>, is_ahead: fn(S, S) -> Bool) {
  spec was_right = (old self).is_gathering(old self, old tier, is_ahead)

  proved require is_scored(tier, @scores)

  claim is_scored(tier, @scores) and tier.members.size >= old tier.members.size
  claim identical(tier, Tier { ..old tier, members: tier.members })
  claim if was_right {
    @is_gathering(old self, tier, is_ahead) and @beats_queue(tier, is_ahead)
  }

  while @queue.best() is some(best) and not beats(tier.score, best.score, is_ahead) {
    // Those who join tie with the tier, since nobody in the queue beats it.
    invariant if was_right { @is_gathering(old self, tier, is_ahead) }
    decreases @queue.waiting.count(score => score is not none)

    @promote(best.id, best.score, edit tier, is_ahead)
  }

  proof @queue.best_is_unbeaten(is_ahead)
}

// Moves an entrant from the queue to a tier.
fn Board.promote(edit self, id: Id, take score: S, edit tier: Tier<S>, is_ahead: fn(S, S) -> Bool) {
  proved require id < @scores.size
    and identical(@queue.waiting[id], some(score))
    and is_scored(tier, @scores)

  claim is_scored(tier, @scores) and tier.members.size >= max(old tier.members.size, 1)
  claim identical(tier, Tier { ..old tier, members: tier.members })
  claim identical(@queue.waiting, (old @queue.waiting).with_item_at(id, none))
  claim if (old self).is_gathering(old self, old tier, is_ahead)
      and not is_ahead(tier.score, old score) {
    @is_gathering(old self, tier, is_ahead)
  }

  @queue.remove(id, is_ahead)
  _ = tier.members.put(id, score)
  @ranks.assign(id, tier.rank)
}

// Moves the members of a tier that no longer has a place to the queue.
fn Board.demote(edit self, tier: Tier<S>, is_ahead: fn(S, S) -> Bool) {
  proved require is_scored(tier, @scores)

  claim if is_ordering(is_ahead) and (old @queue).is_ordered(is_ahead) {
    @queue.is_ordered(is_ahead)
  }

  claim @has_demoted(old self, tier)

  for done, member in tier.members.iter() {
    invariant identical(_rest.entries(), tier.members.entries()[done..])

    // No move is reported yet, and nobody joins or leaves the contest.
    invariant @ranks.reported == old @ranks.reported
      and @ranks.current.size == @scores.size
      and @queue.waiting.size == @scores.size

    // Each member joins the queue in their proper place.
    invariant if is_ordering(is_ahead) and (old @queue).is_ordered(is_ahead) {
      @queue.is_ordered(is_ahead)
    }

    invariant every id, rank in @ranks.current {
      if is_among_first(tier, done, id) {
        rank is none and identical(@queue.waiting[id], tier.members.get(Id(id)))
      } else {
        rank == (old @ranks.current)[id] and identical(@queue.waiting[id], (old @queue.waiting)[id])
      }
    }

    // Without these two lemmas, the proof is lost for some of an importer's types.
    proof one_more_member(tier, done, member.key, member.value)
    @queue.put(member.key, member.value, is_ahead)
    @ranks.assign(member.key, none)
  }

  // That was every member.
  proof all_members(tier)
}
