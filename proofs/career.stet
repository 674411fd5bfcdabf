// Why the lengths of an entrant's spells add up to all the time that they held a rank, and no more.

part of career

internal proof fn Career.spells_measure_time(self, rank: Rank) {
  claim @micros_at_rank(rank) == @micros_held(rank)

  count_in_spells(@spells, rank, @ends.micros())
}

spec fn is_in_spells(spells: [Spell], rank: Int, time: Int) -> Bool {
  any spell in spells {
    spell.rank == rank and spell.since.micros() <= time < spell.until.micros()
  }
}

proof fn count_in_spells(spells: [Spell], rank: Int, end: Int) {
  require end >= Int.min_value()
  require every spell in spells { spell.since.micros() <= spell.until.micros() <= end }
  require every later in 0..spells.size {
    every earlier in 0..later { spells[earlier].until <= spells[later].since }
  }

  decreases spells.size

  claim spells.sum(spell => micros_at_rank(spell, rank))
    == range_list(Int.min_value(), end).count(time => is_in_spells(spells, rank, time))

  if spells.last() is some(last) {
    (earlier, since, until) = (spells[..spells.size - 1], last.since.micros(), last.until.micros())
    count_in_spells(earlier, rank, since)
    prove range_list(Int.min_value(), since).count(time => is_in_spells(spells, rank, time))
      == range_list(Int.min_value(), since).count(time => is_in_spells(earlier, rank, time))
    prove range_list(since, until).count(time => is_in_spells(spells, rank, time))
      == micros_at_rank(last, rank)
    prove range_list(until, end).count(time => is_in_spells(spells, rank, time)) == 0
  }
}
