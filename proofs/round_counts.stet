// Why an entrant's spells add up to their rounds, and what the run of a spell is.

part of round_counts

spec fn is_at_rank(spells: [Spell], rank: Int, at: Moment) -> Bool {
  any spell in spells { spell.rank == rank and spell.covers(at) }
}

// Spells don't overlap, so no close is counted twice.
proof fn count_one_more<E, S>(career: Career<E, S>, done: Int, rank: Int, closes: [Moment]) {
  require 0 <= done < career.spells.size

  spec spell = career.spells[done]
  claim closes.count(close => is_at_rank(career.spells[..done + 1], rank, close))
    == closes.count(close => is_at_rank(career.spells[..done], rank, close))
      + if spell.rank == rank { closes.count(close => spell.covers(close)) } else { 0 }
}

pub spec fn is_run_of<E: Key>(run: Run<E>, entrant: E, spell: Spell, closes: [Moment]) -> Bool {
  run.entrant == entrant
    and run.first_round >= 1
    and 0 <= run.last_round <= closes.size
    and every i, close in closes {
      spell.covers(close) == (run.first_round - 1 <= i < run.last_round)
    }
}

// No entrant starts two runs in one round.
pub spec fn start_apart<E: Key>(runs: [Run<E>]) -> Bool {
  every later in 0..runs.size {
    every earlier in 0..later {
      length(runs[earlier]) < 1
        or length(runs[later]) < 1
        or (runs[earlier].first_round, runs[earlier].entrant)
          != (runs[later].first_round, runs[later].entrant)
    }
  }
}

pub spec fn are_longest_of<E: Key + Ordered>(found: [Run<E>], runs: [Run<E>]) -> Bool {
  found.strictly_sorted((a, b) => (a.first_round, a.entrant) < (b.first_round, b.entrant))
    and (every run in found {
      runs.has(run) and length(run) >= 1 and every other in runs { length(other) <= length(run) }
    })
    and every other in runs {
      length(other) < 1 or found.has(other) or any run in found { length(run) > length(other) }
    }
}
