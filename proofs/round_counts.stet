// Why two searches count the closes in a spell.

part of round_counts

proof fn count_between(closes: [Moment], spell: Spell, start: Int, end: Int) {
  require 0 <= start <= end <= closes.size
  require every i, close in closes { spell.covers(close) == (start <= i < end) }

  claim closes.count(close => spell.covers(close)) == end - start

  prove closes[..start].count(close => spell.covers(close)) == 0
  prove closes[start..end].count(close => spell.covers(close)) == end - start
  prove closes[end..].count(close => spell.covers(close)) == 0
}

spec fn is_held(spells: [Spell], rank: Int, at: Moment) -> Bool {
  any spell in spells { spell.rank == rank and spell.covers(at) }
}

// Spells don't overlap, so no close is counted twice.
proof fn count_one_more<E, S>(career: Career<E, S>, done: Int, rank: Int, closes: [Moment]) {
  require 0 <= done < career.spells.size

  spec spell = career.spells[done]
  claim closes.count(close => is_held(career.spells[..done + 1], rank, close))
    == closes.count(close => is_held(career.spells[..done], rank, close))
      + if spell.rank == rank { closes.count(close => spell.covers(close)) } else { 0 }

  prove every close in closes {
    Int(is_held(career.spells[..done + 1], rank, close))
      == Int(is_held(career.spells[..done], rank, close))
        + Int(spell.rank == rank and spell.covers(close))
  }
}
