// One entrant's scores and ranks over time.

part proofs/career

import ./ranks { Rank }

// An unbroken time at one rank, which includes `since` and not `until`. A spell that was still
// going when the contest ended is final, and its `until` is that end.
pub data Spell { rank: Rank, since: Moment, until: Moment, is_final: Bool }

pub fn Spell.length(self) -> Duration { @until - @since }

// The final standings stay as they are, so a final spell covers every later moment too.
pub fn Spell.covers(self, at: Moment) -> Bool { @since <= at and (at < @until or @is_final) }

type Dated<S> { at: Moment, score: S }

// The spells are those in the top places, in order of time.
pub type Career<E, S> {
  pub readonly entrant: E,
  pub readonly spells: List<Spell>,
  scores: List<Dated<S>>,
  ends: Moment,
}
  // Spells never overlap.
  claim every later in 0..@spells.size {
    every earlier in 0..later {
      not @spells[earlier].is_final and @spells[earlier].until <= @spells[later].since
    }
  }

  // Nobody holds a rank for no time, unless they reach it just as the contest ends.
  claim every spell in @spells {
    if spell.is_final {
      spell.since <= spell.until and spell.until == @ends
    } else {
      spell.since < spell.until <= @ends
    }
  }

  // A spell lasts as long as the rank does.
  claim every i in 1..@spells.size {
    @spells[i - 1].until < @spells[i].since or @spells[i - 1].rank != @spells[i].rank
  }

  claim every later in 0..@scores.size {
    every earlier in 0..later { @scores[earlier].at < @scores[later].at }
  }

  // Nobody has a rank before they have a score.
  claim every spell in @spells { @scores.first() is some(first) and first.at <= spell.since }

internal fn Career.new(take entrant: E, ends: Moment) -> Career<E, S> {
  Career { entrant, spells: [], scores: [], ends }
}

internal fn Career.record_score<E, S: Copy>(edit self, at: Moment, take score: S) {
  proved require @is_recorded_by(at.micros() - 1)

  claim @is_recorded_by(at.micros())

  // The new score holds from this moment on, and the past stays as it was.
  claim every moment: Moment {
    identical(
      @score_at(moment),
      if moment < at { (old self).score_at(moment) } else { some(old score) },
    )
  }

  @scores.push(Dated { at, score })
}

// Ends the current spell, if there is one, and starts another unless the rank is none.
internal fn Career.record_rank<E, S: Copy>(edit self, at: Moment, rank: Rank?) {
  proved require at <= @ends and @is_recorded_by(at.micros()) and @is_ranked_by(at.micros() - 1)
  proved require rank != @rank_at(at) and (rank is none or @score_at(at) is not none)

  claim @is_recorded_by(at.micros())

  // The new rank holds from this moment on, and the past stays as it was.
  claim every moment: Moment {
    @rank_at(moment) == if moment < at { (old self).rank_at(moment) } else { rank }
  }

  if edit @spells.last() is some(last) and last.is_final {
    last = Spell { ..last, until: at, is_final: false }
  }

  if rank is some(held) {
    @spells.push(Spell { rank: held, since: at, until: @ends, is_final: true })
  }
}

// The same career, with each of its scores converted.
internal fn Career.map_scores<E: Key, S: Copy, T: Copy + Owned>(
  take self,
  convert: fn(S) -> T,
) -> Career<E, T> {
  claim result.has_the_ranks_of(old self)
  claim every at: Moment {
    identical(result.score_at(at), (old self).score_at(at).map(convert))
  }

  Career { entrant, spells, scores, ends } = take self
  converted = scores.map(dated => Dated { at: dated.at, score: convert(dated.score) })
  Career { entrant, spells, scores: converted, ends }
}

// The score after all the changes that count by that moment, or none if there aren't any.
pub fn Career.score_at<E, S: Copy>(self, at: Moment) -> S? {
  claim (result is none) == @scores.all(dated => dated.at > at)
  claim every i, dated in @scores {
    if dated.at <= at and (i == @scores.size - 1 or at < @scores[i + 1].at) {
      identical(result, some(dated.score))
    }
  }

  @scores.get(@scores.partition_point(dated => dated.at <= at) - 1)?.score
}

// The rank at that moment, or none if the entrant wasn't in the top places.
pub fn Career.rank_at(self, at: Moment) -> Rank? {
  claim (result is none) == not @spells.any(spell => spell.covers(at))
  claim every spell in @spells {
    if spell.covers(at) { result == spell.rank }
  }

  spell = try @spells.get(@spells.partition_point(spell => spell.since <= at) - 1)
  if spell.covers(at) { spell.rank } else { none }
}

// None if the entrant never reached the top places.
pub fn Career.best_rank(self) -> Rank? {
  claim (result is none) == @spells.is_empty()
  claim if result is some(best) {
    @spells.any(spell => spell.rank == best) and @spells.all(spell => spell.rank >= best)
  }

  @spells.min_by(spell => spell.rank)?.rank
}

// The total time at a rank, alone or tied, up to the end of the contest.
pub fn Career.time_at_rank(self, rank: Rank) -> Duration {
  claim result.micros() == @micros_at_rank(rank)

  // Nobody is credited with more time than there was.
  claim if @spells.first() is some(first) { 0s <= result <= @ends - first.since }

  var time = 0s
  for done, spell in @spells {
    invariant time.micros() == @spells[..done].sum(each => micros_at_rank(each, rank))
    invariant if done > 0 { 0s <= time <= @spells[done - 1].until - @spells[0].since }

    if spell.rank == rank { time += spell.length() }
  }

  time
}

pub fn Career.time_on_top(self) -> Duration {
  claim result.micros() == @micros_at_rank(1)

  // Every microsecond in the lead counts in full, alone or tied, and no other does.
  claim result.micros() == @micros_held(1)

  proof @spells_measure_time(1)
  @time_at_rank(1)
}

internal spec fn Career.micros_at_rank(self, rank: Int) -> Int {
  @spells.sum(spell => micros_at_rank(spell, rank))
}

spec fn micros_at_rank(spell: Spell, rank: Int) -> Int {
  if spell.rank == rank { spell.until.micros() - spell.since.micros() } else { 0 }
}

// How many microseconds before the end the entrant had this rank, counted one by one.
internal spec fn Career.micros_held(self, rank: Rank) -> Int {
  range_list(Int.min_value(), @ends.micros()).count(time => @held(rank, time))
}

spec fn Career.held(self, rank: Rank, time: Int) -> Bool {
  Int.min_value() <= time <= Int.max_value()
    and Moment.checked_from_micros(time) is some(at)
    and @rank_at(at) == rank
}

// When the contest ends.
internal spec fn Career.end(self) -> Moment { @ends }

// The rank an instant before a moment. Nothing comes before the earliest Moment.
internal spec fn Career.rank_before(self, at: Moment) -> Rank? {
  if at - 1us < at { @rank_at(at - 1us) } else { none }
}

internal spec fn Career.leads_at(self, at: Moment) -> Bool { @rank_at(at) == 1 }
internal spec fn Career.leads_before(self, at: Moment) -> Bool { @rank_before(at) == 1 }

// Nothing has been recorded for any later time, in microseconds.
internal spec fn Career.is_recorded_by(self, time: Int) -> Bool {
  @is_ranked_by(time) and every dated in @scores { dated.at.micros() <= time }
}

internal spec fn Career.is_ranked_by(self, time: Int) -> Bool {
  every spell in @spells {
    (if spell.is_final { spell.since } else { spell.until }).micros() <= time
  }
}

// This is the other career up to a moment, and from then on has this score and rank.
internal spec fn Career.continues<E: Key, S: Copy>(
  self,
  before: Career<E, S>,
  at: Moment,
  score: S?,
  rank: Int?,
) -> Bool {
  @entrant == before.entrant
    and @ends == before.ends
    and (every moment: Moment {
      identical(@score_at(moment), if moment < at { before.score_at(moment) } else { score })
    })
    and every moment: Moment {
      @rank_at(moment) == if moment < at { before.rank_at(moment) } else { rank }
    }
}

// This is the other career, apart from its scores.
internal spec fn Career.has_the_ranks_of<E: Key, S, T>(self, other: Career<E, T>) -> Bool {
  @entrant == other.entrant
    and @ends == other.ends
    and @spells == other.spells
    and every at: Moment { @rank_at(at) == other.rank_at(at) }
}
