// Measures spells in rounds. That takes two searches of the closes, however long a spell is.

part proofs/round_counts

import ./career { Career, Spell }
import ./ranks { Rank }
import ./rounds { closed_before }
import ./spec/closes { are_in_order }
import ./spec/history { length }

// Consecutive rounds that an entrant finished on top, alone or tied, including the first and last.
pub data Run<E> { entrant: E, first_round: Int, last_round: Int }

// The last round that closed before a spell was over. A final spell outlasts them all.
fn last_round(spell: Spell, closes: [Moment]) -> Size {
  proved require are_in_order(closes)

  claim result <= closes.size
    and every i, close in closes { (i < result) == (spell.is_final or close < spell.until) }

  if spell.is_final { closes.size } else { closed_before(closes, spell.until) }
}

fn rounds_in(spell: Spell, closes: [Moment]) -> Int {
  proved require are_in_order(closes) and spell.since <= spell.until

  claim result == closes.count(close => spell.covers(close))

  last_round(spell, closes) - closed_before(closes, spell.since)
}

internal fn rounds_at_rank<E, S>(career: Career<E, S>, rank: Rank, closes: [Moment]) -> Int {
  proved require are_in_order(closes)

  claim result == closes.count(close => career.rank_at(close) == rank)

  var count = 0
  for done, spell in career.spells {
    invariant count == closes.count(close => is_at_rank(career.spells[..done], rank, close))

    proof count_one_more(career, done, rank, closes)
    if spell.rank == rank {
      count = count.checked_add(rounds_in(spell, closes)) else panic("no close is counted twice")
    }
  }

  count
}

// The rounds that closed during a spell. If none did, the last round comes before the first.
internal fn run_of<E: Key + Copy + Owned>(entrant: E, spell: Spell, closes: [Moment]) -> Run<E> {
  proved require are_in_order(closes)

  claim is_run_of(result, entrant, spell, closes)

  Run {
    entrant,
    first_round: closed_before(closes, spell.since) + 1,
    last_round: last_round(spell, closes),
  }
}

// How many rounds a run has after its first.
fn span<E>(run: Run<E>) -> i128 { i128(run.last_round) - i128(run.first_round) }

// The longest of the runs that have any rounds, by first round and then entrant.
internal fn longest<E: Key + Ordered + Copy + Owned>(runs: [Run<E>]) -> List<Run<E>> {
  proved require every run in runs { run.first_round >= 1 and run.last_round >= 0 }
  proved require start_apart(runs)

  claim are_longest_of(result, runs)

  most = runs.map(run => span(run)).max() else return []
  if most < 0 { return [] }

  prove every run in runs { length(run) <= most + 1 }
  prove any run in runs { length(run) == most + 1 }
  found = runs.filter(run => span(run) == most)
  prove found.all_distinct(run => (run.first_round, run.entrant))
  found.sorted_by(run => (run.first_round, run.entrant))
}
