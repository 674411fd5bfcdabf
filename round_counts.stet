// Measures spells in rounds. That takes two searches of the closes, however long a spell is.

part proofs/round_counts

import ./career { Career, Spell }
import ./ranks { Rank }
import ./rounds { closed_before }
import ./spec/closes { are_in_order }

// Consecutive rounds that an entrant finished on top, alone or tied, including the first and last.
pub data Run<E> { entrant: E, first_round: Int, last_round: Int }

// The last round that closed before a spell was over. A final spell outlasts them all.
fn last_round(spell: Spell, closes: [Moment]) -> Size {
  proved require are_in_order(closes)

  claim result <= closes.size
    and every i, close in closes { (i < result) == (spell.is_final or close < spell.until) }

  if spell.is_final { closes.size } else { closed_before(closes, spell.until) }
}

fn rounds_in(spell: Spell, closes: [Moment]) -> Int {
  proved require are_in_order(closes) and spell.since <= spell.until

  claim result == closes.count(close => spell.covers(close))

  (before, last) = (closed_before(closes, spell.since), last_round(spell, closes))
  proof count_between(closes, spell, before, last)
  last - before
}

pub fn rounds_at_rank<E, S>(career: Career<E, S>, rank: Rank, closes: [Moment]) -> Int {
  proved require are_in_order(closes)

  claim result == closes.count(close => career.rank_at(close) == rank)

  var count = 0
  for done, spell in career.spells {
    invariant count == closes.count(close => is_held(career.spells[..done], rank, close))

    proof count_one_more(career, done, rank, closes)
    if spell.rank == rank { count += rounds_in(spell, closes) }
  }

  count
}

// The longest of the runs that these spells at the top make, by first round and then entrant.
// Spells are dated at closes and last as long as their rank does, so no run is split between two.
pub fn longest_runs<E: Key + Ordered + Copy + Owned>(
  leads: [(E, Spell)],
  closes: [Moment],
) -> List<Run<E>> {
  longest = leads.map(((_, spell)) => rounds_in(spell, closes)).max() else return []
  if longest == 0 { return [] }

  runs = leads
    .filter(((_, spell)) => rounds_in(spell, closes) == longest)
    .map(((entrant, spell)) => Run<E> {
      entrant,
      first_round: closed_before(closes, spell.since) + 1,
      last_round: last_round(spell, closes),
    })

  runs.sorted_by(run => (run.first_round, run.entrant))
}
