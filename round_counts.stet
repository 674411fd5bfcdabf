// Measures spells in rounds. That takes two searches of the closes, however long a spell is.

import ./career { Career, Spell }
import ./ranks { Rank }
import ./rounds { closed_before }

// The last round that closed before a spell was over. A final spell outlasts them all.
fn last_round(spell: Spell, closes: [Moment]) -> Size {
  if spell.is_final { closes.size } else { closed_before(closes, spell.until) }
}

fn rounds_in(spell: Spell, closes: [Moment]) -> Int {
  last_round(spell, closes) - closed_before(closes, spell.since)
}

pub fn rounds_at_rank<E, S>(career: Career<E, S>, rank: Rank, closes: [Moment]) -> Int {
  var count = 0
  for spell in career.spells {
    if spell.rank == rank { count += rounds_in(spell, closes) }
  }

  count
}
