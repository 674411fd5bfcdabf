// Measures spells in rounds. That takes two searches of the closes, however long a spell is.

import ./career { Career, Spell }
import ./ranks { Rank }
import ./rounds { closed_before }

// Consecutive rounds that an entrant finished on top, alone or tied, including the first and last.
pub data Run<E> { entrant: E, first_round: Int, last_round: Int }

// The last round that closed before a spell was over. A final spell outlasts them all.
fn last_round(spell: Spell, closes: [Moment]) -> Size {
  if spell.is_final { closes.size } else { closed_before(closes, spell.until) }
}

fn rounds_in(spell: Spell, closes: [Moment]) -> Int {
  last_round(spell, closes) - closed_before(closes, spell.since)
}

pub fn rounds_at_rank<E, S>(career: Career<E, S>, rank: Rank, closes: [Moment]) -> Int {
  var count = 0
  for spell in career.spells {
    if spell.rank == rank { count += rounds_in(spell, closes) }
  }

  count
}

// The longest of the runs that these spells at the top make, by first round and then entrant.
// Spells are dated at closes and last as long as their rank does, so no run is split between two.
pub fn longest_runs<E: Key + Ordered + Copy + Owned>(
  leads: [(E, Spell)],
  closes: [Moment],
) -> List<Run<E>> {
  longest = leads.map(((_, spell)) => rounds_in(spell, closes)).max() else return []
  if longest == 0 { return [] }

  runs = leads
    .filter(((_, spell)) => rounds_in(spell, closes) == longest)
    .map(((entrant, spell)) => Run<E> {
      entrant,
      first_round: closed_before(closes, spell.since) + 1,
      last_round: last_round(spell, closes),
    })

  runs.sorted_by(run => (run.first_round, run.entrant))
}
