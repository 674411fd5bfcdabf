// Why the lengths of an entrant's spells add up to all the time that they held a rank, and no more,
// and why their ranks decide their spells.

part of career

internal proof fn Career.spells_measure_time(self, rank: Rank) {
  claim @micros_at_rank(rank) == @micros_held(rank)

  count_in_spells(@spells, rank, @ends.micros())
}

spec fn is_in_spells(spells: [Spell], rank: Int, time: Int) -> Bool {
  any spell in spells {
    spell.rank == rank and spell.since.micros() <= time < spell.until.micros()
  }
}

proof fn count_in_spells(spells: [Spell], rank: Int, end: Int) {
  require end >= Int.min_value()
  require every spell in spells { spell.since.micros() <= spell.until.micros() <= end }
  require every later in 0..spells.size {
    every earlier in 0..later { spells[earlier].until <= spells[later].since }
  }

  decreases spells.size

  claim spells.sum(spell => micros_at_rank(spell, rank))
    == range_list(Int.min_value(), end).count(time => is_in_spells(spells, rank, time))

  if spells.last() is some(last) {
    (earlier, since, until) = (spells[..spells.size - 1], last.since.micros(), last.until.micros())
    count_in_spells(earlier, rank, since)
    prove range_list(Int.min_value(), since).count(time => is_in_spells(spells, rank, time))
      == range_list(Int.min_value(), since).count(time => is_in_spells(earlier, rank, time))
    prove range_list(since, until).count(time => is_in_spells(spells, rank, time))
      == micros_at_rank(last, rank)
    prove range_list(until, end).count(time => is_in_spells(spells, rank, time)) == 0
  }
}

// Each spell lasts as long as its rank does, so there's only one way to divide a career into them.
internal proof fn Career.ranks_decide_spells(self, other: Career<E, S>) {
  require @end() == other.end(), every at: Moment { @rank_at(at) == other.rank_at(at) }

  claim @spells == other.spells

  prove every spell in @spells { other.spells.has(spell) } by { @spell_carries_over(other, spell) }

  // The same holds the other way round, and both lists are in order of time.
  prove every spell in other.spells { @spells.has(spell) }
}

proof fn Career.spell_carries_over(self, other: Career<E, S>, spell: Spell) {
  require @ends == other.ends, every at: Moment { @rank_at(at) == other.rank_at(at) }
  require @spells.has(spell)

  claim other.spells.has(spell)

  @spell_is_whole(spell)
  prove other.rank_at(spell.since) == spell.rank
  if other.spells.first_where(each => each.covers(spell.since)) is some(found) {
    other.spell_is_whole(found)
  }
}

internal proof fn Career.spell_is_whole(self, spell: Spell) {
  require @spells.has(spell)

  claim @rank_before(spell.since) != spell.rank
  claim spell.is_final or @rank_at(spell.until) != spell.rank
  claim every at: Moment {
    if spell.covers(at) { @rank_at(at) == spell.rank }
  }
}
