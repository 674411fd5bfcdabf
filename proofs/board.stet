// Why the board's ranks are those of a fresh ranking, if the comparator is an ordering.

part of board

spec fn ties<S: Copy + Owned>(own: S?, score: S, is_ahead: fn(S, S) -> Bool) -> Bool {
  own is some(theirs) and not is_ahead(theirs, score) and not is_ahead(score, theirs)
}

// The queue is in order, and those in it have their real scores and no rank.
spec fn Board.is_queue_right(self, is_ahead: fn(S, S) -> Bool) -> Bool {
  is_ordering(is_ahead) and @queue.is_ordered(is_ahead) and every id, score in @scores {
    if @queue.waiting[id] is not none {
      identical(@queue.waiting[id], score) and @ranks.current[id] is none
    }
  }
}

// The members are just those outside the queue who tie with the tier, and they have its rank.
spec fn Board.holds(self, tier: Tier<S>, is_ahead: fn(S, S) -> Bool) -> Bool {
  every id, score in @scores {
    if @queue.waiting[id] is none and ties(score, tier.score, is_ahead) {
      identical(tier.members.get(Id(id)), score) and @ranks.current[id] == tier.rank
    } else {
      not tier.members.has(Id(id))
    }
  }
}

// These tiers are right, and have everyone who has a score and isn't in the queue.
spec fn Board.is_divided(
  self,
  merged: [Tier<S>],
  unmerged: [Tier<S>],
  is_ahead: fn(S, S) -> Bool,
) -> Bool {
  @is_queue_right(is_ahead)
    and (every tier in merged { @holds(tier, is_ahead) })
    and (every tier in unmerged { @holds(tier, is_ahead) })
    and (every later in 0..merged.size {
      every earlier in 0..later { is_ahead(merged[earlier].score, merged[later].score) }
    })
    and ranks_rise(merged)
    and (every later in 0..unmerged.size {
      every earlier in 0..later { is_ahead(unmerged[later].score, unmerged[earlier].score) }
    })
    and (every above in merged {
      every below in unmerged { is_ahead(above.score, below.score) }
    })
    and every id, score in @scores {
      score is none
        or @queue.waiting[id] is not none
        or (any tier in merged { ties(score, tier.score, is_ahead) })
        or any tier in unmerged { ties(score, tier.score, is_ahead) }
    }
}

spec fn ranks_rise<S: Copy + Owned>(tiers: [Tier<S>]) -> Bool {
  every later in 0..tiers.size {
    every earlier in 0..later { tiers[earlier].rank < tiers[later].rank }
  }
}

// Each of the first so many tiers has members, and starts at the place after the one above it.
spec fn are_stacked<S: Copy + Owned>(tiers: [Tier<S>], count: Int, places: Int) -> Bool {
  every i, tier in tiers {
    if i < count {
      tier.members.size > 0
        and tier.rank <= places
        and tier.rank == if i == 0 { 1 } else { tiers[i - 1].last_place() + 1 }
    }
  }
}

// The tiers fill this many places, with no gaps.
spec fn Board.fills(self, placed: Int) -> Bool {
  are_stacked(@tiers, @tiers.size, @places)
    and placed == if @tiers.last() is some(last) { last.last_place() } else { 0 }
}

// What holds between updates.
pub spec fn Board.is_valid(self, is_ahead: fn(S, S) -> Bool) -> Bool {
  @is_divided(@tiers, [], is_ahead) and are_stacked(@tiers, @intact, @places)
}

pub spec fn Board.is_fresh(self, is_ahead: fn(S, S) -> Bool) -> Bool {
  every id, score in @scores {
    is_fresh_rank(@ranks.current[id], score, @scores, is_ahead, @places)
  }
}

// This is the lowest id at the top, which is none only if nobody has a score.
pub spec fn Board.is_first_leader(self, leader: Id?) -> Bool {
  id = leader else return every score in @scores { score is none }
  id < @scores.size
    and @ranks.current[id] == 1
    and every other in 0..id { @ranks.current[other] != 1 }
}

// The score is at least as good as the last of the tiers.
spec fn is_placed<S: Copy + Owned>(own: S?, tiers: [Tier<S>], is_ahead: fn(S, S) -> Bool) -> Bool {
  own is some(score) and tiers.last() is some(last) and not is_ahead(last.score, score)
}

// The merged tiers have the best `placed` entrants, at their true ranks.
spec fn Board.is_merging(
  self,
  unmerged: [Tier<S>],
  placed: Int,
  is_ahead: fn(S, S) -> Bool,
) -> Bool {
  @is_divided(@tiers, unmerged, is_ahead)
    and (every tier in @tiers { @beats_queue(tier, is_ahead) })
    and (every tier in @tiers {
      tier.members.size > 0
        and tier.rank <= min(placed, @places)
        and tier.rank == count_ahead(@scores, tier.score, is_ahead) + 1
    })
    and placed == @scores.count(score => is_placed(score, @tiers, is_ahead))
}

spec fn Board.beats_queue(self, tier: Tier<S>, is_ahead: fn(S, S) -> Bool) -> Bool {
  every own in @queue.waiting {
    if own is some(score) { is_ahead(tier.score, score) }
  }
}

spec fn Board.is_unbeaten_by_queue(self, tier: Tier<S>, is_ahead: fn(S, S) -> Bool) -> Bool {
  every own in @queue.waiting {
    if own is some(score) { not is_ahead(score, tier.score) }
  }
}

// Only those who tie with this score have moved, and nobody has joined the queue.
spec fn Board.only_promoted(self, before: Board<S>, score: S, is_ahead: fn(S, S) -> Bool) -> Bool {
  identical(@scores, before.scores)
    and identical(@tiers, before.tiers)
    and @places == before.places
    and every id, own in @scores {
      if ties(own, score, is_ahead) {
        @queue.waiting[id] is none or identical(@queue.waiting[id], before.queue.waiting[id])
      } else {
        identical(@queue.waiting[id], before.queue.waiting[id])
          and @ranks.current[id] == before.ranks.current[id]
      }
    }
}

// The tier is right so far, nobody in the queue beats it, and only its own entrants have moved.
spec fn Board.is_gathering(
  self,
  before: Board<S>,
  tier: Tier<S>,
  is_ahead: fn(S, S) -> Bool,
) -> Bool {
  @is_queue_right(is_ahead)
    and @holds(tier, is_ahead)
    and @is_unbeaten_by_queue(tier, is_ahead)
    and @only_promoted(before, tier.score, is_ahead)
}

// The tier is the next after the merged ones, and the unmerged ones are those that come after it.
spec fn Board.is_next(
  self,
  tier: Tier<S>,
  was_unmerged: [Tier<S>],
  unmerged: [Tier<S>],
  is_ahead: fn(S, S) -> Bool,
) -> Bool {
  (every above in @tiers { is_ahead(above.score, tier.score) })
    and (every below in unmerged { is_ahead(tier.score, below.score) })
    and (identical(unmerged, was_unmerged)
      or (was_unmerged.last() is some(last)
        and identical(last.score, tier.score)
        and identical(unmerged, was_unmerged[..was_unmerged.size - 1])))
}

spec fn is_among_first<S: Copy + Owned>(tier: Tier<S>, count: Int, id: Int) -> Bool {
  any i, member in tier.members.entries() { i < count and member.key == id }
}

proof fn one_more_member<S: Copy + Owned>(tier: Tier<S>, done: Int, key: Id, score: S) {
  spec members = tier.members.entries()

  require 0 <= done < members.size, members[done].key == key, identical(members[done].value, score)

  claim identical(tier.members.get(key), some(score))
  claim every id: Int {
    is_among_first(tier, done + 1, id) == (id == key or is_among_first(tier, done, id))
  }
}

proof fn all_members<S: Copy + Owned>(tier: Tier<S>) {
  claim every id: Id {
    is_among_first(tier, tier.members.entries().size, id) == (tier.members.get(id) is not none)
  }
}

// The tier's members have joined the queue, and nobody else has moved.
spec fn Board.has_demoted(self, before: Board<S>, tier: Tier<S>) -> Bool {
  identical(@scores, before.scores)
    and identical(@tiers, before.tiers)
    and @places == before.places
    and every id, rank in @ranks.current {
      if tier.members.get(Id(id)) is some(score) {
        rank is none and identical(@queue.waiting[id], some(score))
      } else {
        rank == before.ranks.current[id] and identical(@queue.waiting[id], before.queue.waiting[id])
      }
    }
}

pub proof fn Board.new_is_valid(self, is_ahead: fn(S, S) -> Bool) {
  require @is_new()

  claim if is_ordering(is_ahead) { @is_valid(is_ahead) and @is_fresh(is_ahead) }
}

pub spec fn Board.is_new(self) -> Bool {
  @tiers.size == 0 and every score in @scores { score is none }
}

// The tiers that were kept are just as merging them again would leave them.
proof fn Board.settled_tiers_are_merged(
  self,
  before: Board<S>,
  unmerged: [Tier<S>],
  placed: Int,
  is_ahead: fn(S, S) -> Bool,
) {
  spec kept = @tiers.size

  require before.is_valid(is_ahead), kept <= before.intact, kept <= before.tiers.size
  require identical(@scores, before.scores), identical(@queue, before.queue)
  require identical(@ranks, before.ranks), @places == before.places
  require identical(@tiers, before.tiers[..kept]),
    identical(unmerged, before.tiers[kept..].reversed())
  require if @tiers.last() is some(last) {
    before.beats_queue(last, is_ahead) and placed == last.last_place()
  } else {
    placed == 0
  }

  claim @is_merging(unmerged, placed, is_ahead) and @fills(placed)

  prove @is_divided(@tiers, unmerged, is_ahead)
  prove every i in 0..kept { before.beats_queue(before.tiers[i], is_ahead) }
  prove every i in 0..kept { before.is_counted(before.tiers[i], is_ahead) } by {
    before.settled_tier_is_counted(i, is_ahead)
  }

  prove every i in 0..kept { @tiers[i].rank <= placed }
  prove placed == @scores.count(score => is_placed(score, @tiers, is_ahead))
}

// The tier's first and last places are what a fresh ranking gives.
spec fn Board.is_counted(self, tier: Tier<S>, is_ahead: fn(S, S) -> Bool) -> Bool {
  tier.rank == count_ahead(@scores, tier.score, is_ahead) + 1
    and tier.last_place()
      == @scores.count(score => score is some(own) and not is_ahead(tier.score, own))
}

// Whoever beats an intact tier that's ahead of the queue is in one of the tiers above it.
proof fn Board.settled_tier_is_counted(self, i: Int, is_ahead: fn(S, S) -> Bool) {
  require @is_valid(is_ahead), 0 <= i < min(@intact, @tiers.size), @beats_queue(@tiers[i], is_ahead)
  decreases i

  claim @is_counted(@tiers[i], is_ahead)

  tier = @tiers[i]
  if i > 0 {
    above = @tiers[i - 1]
    @settled_tier_is_counted(i - 1, is_ahead)
    prove every score in @scores {
      if score is some(own) { is_ahead(own, tier.score) == not is_ahead(above.score, own) }
    }
  } else {
    prove every score in @scores {
      if score is some(own) { not is_ahead(own, tier.score) }
    }
  }

  prove tier.rank == count_ahead(@scores, tier.score, is_ahead) + 1
  @members_are_the_ties(tier, is_ahead)
  count_splits(@scores, tier.score, is_ahead)
}

// A score from the queue that beats the unmerged tiers ties with nobody outside the queue.
proof fn Board.new_tier_is_gathering(
  self,
  tier: Tier<S>,
  unmerged: [Tier<S>],
  placed: Int,
  is_ahead: fn(S, S) -> Bool,
) {
  require @is_merging(unmerged, placed, is_ahead), @is_unbeaten_by_queue(tier, is_ahead)
  require any own in @queue.waiting { identical(own, some(tier.score)) }
  require every id: Id { not tier.members.has(id) }
  require if unmerged.last() is some(last) { is_ahead(tier.score, last.score) }

  claim @is_gathering(self, tier, is_ahead)
}

// A tier that has been gathered is the next in a fresh ranking.
proof fn Board.gathered_tier_is_right(
  self,
  before: Board<S>,
  tier: Tier<S>,
  was_unmerged: [Tier<S>],
  unmerged: [Tier<S>],
  placed: Int,
  is_ahead: fn(S, S) -> Bool,
) {
  require before.is_merging(was_unmerged, placed, is_ahead),
    @only_promoted(before, tier.score, is_ahead)
  require @is_next(tier, was_unmerged, unmerged, is_ahead), @is_queue_right(is_ahead)
  require @holds(tier, is_ahead), @beats_queue(tier, is_ahead), is_scored(tier, @scores)

  claim every other in @tiers { @holds(other, is_ahead) }
  claim every other in unmerged { @holds(other, is_ahead) }
  claim every score in @scores {
    is_placed(score, @tiers, is_ahead) == (score is some(own) and is_ahead(own, tier.score))
  }

  claim placed == count_ahead(@scores, tier.score, is_ahead)
  claim placed + tier.members.size
    == @scores.count(score => score is some(own) and not is_ahead(tier.score, own))
  claim if tier.members.size == 0 {
    every score in @scores { not ties(score, tier.score, is_ahead) }
  }

  prove every score in @scores {
    is_placed(score, @tiers, is_ahead) == (score is some(own) and is_ahead(own, tier.score))
  }

  @members_are_the_ties(tier, is_ahead)
  count_splits(@scores, tier.score, is_ahead)
}

proof fn Board.members_are_the_ties(self, tier: Tier<S>, is_ahead: fn(S, S) -> Bool) {
  require @is_queue_right(is_ahead), is_scored(tier, @scores)
  require @holds(tier, is_ahead), @beats_queue(tier, is_ahead)

  claim tier.members.size == @scores.count(score => ties(score, tier.score, is_ahead))

  tier.members.is_ascending_when_valid()
  keys = tier.members.entries().map(member => Int(member.key))
  prove every id, score in @scores { ties(score, tier.score, is_ahead) == keys.has(id) }
  count_by_positions(@scores, keys, score => ties(score, tier.score, is_ahead))
}

proof fn count_splits<S: Copy + Owned>(scores: [S?], score: S, is_ahead: fn(S, S) -> Bool) {
  require is_ordering(is_ahead)

  claim scores.count(other => other is some(own) and not is_ahead(score, own))
    == count_ahead(scores, score, is_ahead) + scores.count(other => ties(other, score, is_ahead))
}

// There are as many items that pass a test as there are positions of them.
proof fn count_by_positions<T: Exact>(items: [T], positions: [Int], passes: fn(T) -> Bool) {
  require positions.strictly_sorted((a, b) => a < b), every at in positions { 0 <= at < items.size }
  require every at, item in items { passes(item) == positions.has(at) }
  decreases items.size

  claim items.count(passes) == positions.size

  if items.size > 0 {
    last = items.size - 1
    if passes(items[last]) {
      count_by_positions(items[..last], positions[..positions.size - 1], passes)
    } else {
      count_by_positions(items[..last], positions, passes)
    }
  }
}

proof fn Board.demotion_keeps_merging(
  self,
  before: Board<S>,
  unmerged: [Tier<S>],
  placed: Int,
  is_ahead: fn(S, S) -> Bool,
) {
  require unmerged.size > 0, before.is_merging(unmerged, placed, is_ahead)
  require @has_demoted(before, unmerged[unmerged.size - 1]), @queue.is_ordered(is_ahead)

  claim @is_merging(unmerged[..unmerged.size - 1], placed, is_ahead)

  demoted = unmerged[unmerged.size - 1]
  prove before.holds(demoted, is_ahead)
}

// Once the places are full or the queue is empty, whoever is in the queue is outside the places.
proof fn Board.merged_is_fresh(self, placed: Int, is_ahead: fn(S, S) -> Bool) {
  require @is_merging([], placed, is_ahead)
  require placed >= @places or every score in @queue.waiting { score is none }

  claim @is_fresh(is_ahead)

  prove every id, score in @scores {
    is_fresh_rank(@ranks.current[id], score, @scores, is_ahead, @places)
  } by {
    if score is some(own) {
      if @queue.waiting[id] is not none {
        prove @tiers.last() is some(last) and is_ahead(last.score, own)
        placed_are_ahead(@scores, @tiers, own, is_ahead)
      } else if @tiers.first_where(tier => ties(score, tier.score, is_ahead)) is some(tier) {
        ties_have_the_same_ahead(@scores, own, tier.score, is_ahead)
      }
    }
  }
}

proof fn placed_are_ahead<S: Copy + Owned>(
  scores: [S?],
  tiers: [Tier<S>],
  own: S,
  is_ahead: fn(S, S) -> Bool,
) {
  require is_ordering(is_ahead), tiers.last() is some(last) and is_ahead(last.score, own)

  claim scores.count(score => is_placed(score, tiers, is_ahead))
    <= count_ahead(scores, own, is_ahead)
}

proof fn ties_have_the_same_ahead<S: Copy + Owned>(
  scores: [S?],
  a: S,
  b: S,
  is_ahead: fn(S, S) -> Bool,
) {
  require is_ordering(is_ahead), ties(some(a), b, is_ahead)

  claim count_ahead(scores, a, is_ahead) == count_ahead(scores, b, is_ahead)
}

proof fn Board.first_tier_leads(self, placed: Int, is_ahead: fn(S, S) -> Bool) {
  require @is_merging([], placed, is_ahead)
  require placed >= @places or every score in @queue.waiting { score is none }

  claim @is_first_leader(@leader())

  if @tiers.first() is some(top) {
    prove every score in @scores {
      if score is some(own) { not is_ahead(own, top.score) }
    }
  }
}
