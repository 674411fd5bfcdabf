// What a history has to say about the changes, for claims to refer to. Nothing here runs.

import ../career { Career }
import ../chronicle { LeadChange }
import ../ledger { Change, Refused, score_after }
import ../round_counts { Run }
import ../score { Score }
import ../seniority { Ties, held_since }
import ../standings { Standing }

import ./closes { as_of, end_of }
import ./ranking { is_fresh_rank }

// There's a career for each entrant who has a change, which at every moment has the score that
// their changes make, as far as those count by then.
pub spec fn are_careers_of<E: Key, S: Score>(
  careers: [Career<E, S>],
  changes: [Change<E, S>],
  closes: [Moment],
) -> Bool {
  (every change in changes {
    any career in careers { career.entrant == change.entrant }
  })
    and every career in careers {
      changes.any(change => change.entrant == career.entrant) and every at: Moment {
        identical(career.score_at(at), score_after(changes, career.entrant, as_of(at, closes)))
      }
    }
}

// At every moment, each entrant's rank is what a fresh ranking of everyone's scores would give.
pub spec fn are_fresh<E, S: Copy + Owned>(
  careers: [Career<E, S>],
  is_ahead: fn(S, S) -> Bool,
  places: Int,
) -> Bool {
  every at: Moment {
    every career in careers {
      is_fresh_rank(
        career.rank_at(at),
        career.score_at(at),
        scores_at(careers, at),
        is_ahead,
        places,
      )
    }
  }
}

// The same, for either way of settling ties. It counts who's above each entrant by the changes.
pub spec fn are_ranked<E: Key, S: Score>(
  careers: [Career<E, S>],
  changes: [Change<E, S>],
  closes: [Moment],
  is_ahead: fn(S, S) -> Bool,
  places: Int,
  ties: Ties,
) -> Bool {
  every at: Moment {
    every career in careers {
      spec above = count_above(careers, career.entrant, changes, as_of(at, closes), is_ahead, ties)
      if career.score_at(at) is not none and above < places {
        career.rank_at(at) == above + 1
      } else {
        career.rank_at(at) is none
      }
    }
  }
}

pub spec fn count_above<E: Key, S: Score>(
  careers: [Career<E, S>],
  entrant: E,
  changes: [Change<E, S>],
  time: Int,
  is_ahead: fn(S, S) -> Bool,
  ties: Ties,
) -> Int {
  careers.count(other => is_above(other.entrant, entrant, changes, time, is_ahead, ties))
}

// After the changes up to a time, a's score beats b's. Or they tie, the earliest wins, and a has
// had theirs for longer.
pub spec fn is_above<E: Key, S: Score>(
  a: E,
  b: E,
  changes: [Change<E, S>],
  time: Int,
  is_ahead: fn(S, S) -> Bool,
  ties: Ties,
) -> Bool {
  of_a = score_after(changes, a, time) else return false
  of_b = score_after(changes, b, time) else return false
  if is_ahead(of_a, of_b) { return true }
  if is_ahead(of_b, of_a) { return false }
  ties == :earliest_wins and held_since(changes, a, time) < held_since(changes, b, time)
}

pub spec fn scores_at<E, S: Copy + Owned>(careers: [Career<E, S>], at: Moment) -> List<S?> {
  careers.map(career => career.score_at(at))
}

// There's one row for each entrant who has a rank at that moment, best first and then by entrant.
pub spec fn are_standings<E: Key + Ordered, S: Copy + Owned>(
  rows: [Standing<E, S>],
  careers: [Career<E, S>],
  at: Moment,
) -> Bool {
  rows.strictly_sorted((a, b) => (a.rank, a.entrant) < (b.rank, b.entrant))
    and (every row in rows {
      any career in careers {
        career.entrant == row.entrant
          and career.rank_at(at) == row.rank
          and identical(career.score_at(at), some(row.score))
      }
    })
    and every career in careers {
      career.rank_at(at) is none or any row in rows { row.entrant == career.entrant }
    }
}

// These are the moments at which somebody's rank is different from the instant before, in order.
pub spec fn are_place_changes<E, S>(moments: [Moment], careers: [Career<E, S>]) -> Bool {
  moments.strictly_sorted((a, b) => a < b) and every at: Moment {
    moments.has(at) == any career in careers { career.rank_at(at) != career.rank_before(at) }
  }
}

// There's a lead change, in order, for each moment at which somebody gained or lost the lead.
pub spec fn are_lead_changes<E: Key + Ordered, S>(
  changes: [LeadChange<E>],
  careers: [Career<E, S>],
) -> Bool {
  changes.strictly_sorted((a, b) => a.at < b.at)
    and (every change in changes { is_lead_change(change, careers) })
    and every at: Moment {
      every career in careers {
        if career.leads_at(at) != career.leads_before(at) {
          any change in changes { change.at == at }
        }
      }
    }
}

pub spec fn is_lead_change<E: Key + Ordered, S>(
  change: LeadChange<E>,
  careers: [Career<E, S>],
) -> Bool {
  change.gained.size + change.lost.size > 0
    and lists_just(
      change.gained,
      careers,
      career => career.leads_at(change.at) and not career.leads_before(change.at),
    )
    and lists_just(
      change.lost,
      careers,
      career => career.leads_before(change.at) and not career.leads_at(change.at),
    )
}

pub spec fn has_led_longest<E, S>(career: Career<E, S>, careers: [Career<E, S>]) -> Bool {
  career.spells.any(spell => spell.rank == 1)
    and every other in careers { other.micros_at_rank(1) <= career.micros_at_rank(1) }
}

pub spec fn has_rank<E: Key, S>(
  entrant: E,
  rank: Int,
  at: Moment,
  careers: [Career<E, S>],
) -> Bool {
  any career in careers { career.entrant == entrant and career.rank_at(at) == rank }
}

pub spec fn rounds_led<E, S>(career: Career<E, S>, closes: [Moment]) -> Int {
  closes.count(close => career.rank_at(close) == 1)
}

pub spec fn has_led_most_rounds<E, S>(
  career: Career<E, S>,
  careers: [Career<E, S>],
  closes: [Moment],
) -> Bool {
  rounds_led(career, closes) > 0
    and every other in careers { rounds_led(other, closes) <= rounds_led(career, closes) }
}

// The entrant was on top at the close of each of the run's rounds, and it has at least one.
pub spec fn is_run<E: Key, S>(run: Run<E>, careers: [Career<E, S>], closes: [Moment]) -> Bool {
  1 <= run.first_round <= run.last_round <= closes.size
    and every i in run.first_round - 1..run.last_round {
      has_rank(run.entrant, 1, closes[i], careers)
    }
}

pub spec fn length<E>(run: Run<E>) -> Int { run.last_round - run.first_round + 1 }

// From this moment on, the entrant leads and nobody else does.
pub spec fn is_ahead_for_good<E: Key, S>(
  entrant: E,
  since: Moment,
  careers: [Career<E, S>],
) -> Bool {
  every at: Moment {
    if at >= since { leads_alone(entrant, at, careers) }
  }
}

pub spec fn leads_alone<E: Key, S>(entrant: E, at: Moment, careers: [Career<E, S>]) -> Bool {
  careers.any(career => career.entrant == entrant)
    and every career in careers { career.leads_at(at) == (career.entrant == entrant) }
}

// These are the entrants whose careers pass the test, each once and in order.
pub spec fn lists_just<E: Key + Ordered, S>(
  entrants: [E],
  careers: [Career<E, S>],
  passes: fn(Career<E, S>) -> Bool,
) -> Bool {
  entrants.strictly_sorted((a, b) => a < b)
    and (every entrant in entrants {
      any career in careers { career.entrant == entrant and passes(career) }
    })
    and every career in careers {
      if passes(career) { entrants.has(career.entrant) }
    }
}

pub spec fn last_change<E, S>(changes: [Change<E, S>]) -> Moment? {
  claim match result {
    some(last) =>
      changes.all(change => change.at <= last) and changes.any(change => change.at == last)
    none => changes.size == 0
  }

  changes.max_by(change => change.at)?.at
}

// It's the contest's end, and no change comes after it.
pub spec fn is_end<E, S>(
  end: Moment,
  changes: [Change<E, S>],
  ends: Moment?,
  closes: [Moment]?,
) -> Bool {
  changes.all(change => change.at <= end) and end == end_of(last_change(changes), ends, closes)
}

pub spec fn is_late(at: Moment, ends: Moment?) -> Bool { ends is some(end) and at > end }

pub spec fn is_last_and_late<E: Key + Ordered, S>(
  refused: Refused<E>,
  changes: [Change<E, S>],
  ends: Moment?,
) -> Bool {
  refused.reason == :after_end
    and is_late(refused.at, ends)
    and changes.any(change => change.at == refused.at and change.entrant == refused.entrant)
    and changes.all(change => (change.at, change.entrant) <= (refused.at, refused.entrant))
}
