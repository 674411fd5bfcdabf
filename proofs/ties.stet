// Why a contest that's played with held scores ranks its entrants as the changes say, and keeps its
// answers once the scores are plain again.

part of standings

spec fn are_plain<E: Key, S: Copy>(all: [Career<E, S>], held: [Career<E, Held<S>>]) -> Bool {
  all.size == held.size and every id, career in all { career.is_plain(held[id]) }
}

proof fn records_carry_over<E: Key + Ordered, S: Copy>(
  place_changes: [Moment],
  lead_changes: [LeadChange<E>],
  all: [Career<E, S>],
  held: [Career<E, Held<S>>],
) {
  require are_plain(all, held)
  require are_place_changes(place_changes, held), are_lead_changes(lead_changes, held)

  claim are_place_changes(place_changes, all) and are_lead_changes(lead_changes, all)

  prove every change in lead_changes { is_lead_change(change, all) } by {
    lead_change_carries_over(change, all, held)
  }
}

proof fn lead_change_carries_over<E: Key + Ordered, S: Copy>(
  change: LeadChange<E>,
  all: [Career<E, S>],
  held: [Career<E, Held<S>>],
) {
  require are_plain(all, held), is_lead_change(change, held)

  claim is_lead_change(change, all)
}

// At every moment, each career has the score that counts, and since when its entrant has had it.
spec fn are_held_careers<E: Key, S: Score>(
  held: [Career<E, Held<S>>],
  changes: [Change<E, S>],
  closes: [Moment],
) -> Bool {
  every career in held {
    every at: Moment {
      is_held(career.score_at(at), changes, career.entrant, as_of(at, closes))
    }
  }
}

proof fn held_careers_are_right<E: Key + Ordered, S: Score>(
  all: [Career<E, S>],
  held: [Career<E, Held<S>>],
  settled: Ledger<E, S>,
  postings: [Posting<Held<S>>],
  changes: [Change<E, S>],
  closes: [Moment],
) {
  require is_ledger_of(settled, changes), are_held(postings, settled.entrants, changes)
  require follow_by_rounds(held, settled.entrants, postings, closes), are_plain(all, held)

  claim are_held_careers(held, changes, closes) and are_careers_of(all, changes, closes)
}

proof fn seniority_keeps_an_ordering<S: Copy + Owned>(is_ahead: fn(S, S) -> Bool) {
  require is_ordering(is_ahead)

  claim is_ordering<Held<S>>((a, b) => outranks(a, b, is_ahead))
}

proof fn shared_ties_are_ranked<E: Key, S: Score>(
  all: [Career<E, S>],
  changes: [Change<E, S>],
  closes: [Moment],
  is_ahead: fn(S, S) -> Bool,
  places: Int,
) {
  require are_careers_of(all, changes, closes), are_fresh(all, is_ahead, places)

  claim are_ranked(all, changes, closes, is_ahead, places, :shared)

  prove every at: Moment {
    every career in all {
      if career.score_at(at) is some(own) {
        count_above(all, career.entrant, changes, as_of(at, closes), is_ahead, :shared)
          == count_ahead(scores_at(all, at), own, is_ahead)
      }
    }
  }
}

proof fn broken_ties_are_ranked<E: Key, S: Score>(
  all: [Career<E, S>],
  held: [Career<E, Held<S>>],
  changes: [Change<E, S>],
  closes: [Moment],
  is_ahead: fn(S, S) -> Bool,
  places: Int,
) {
  require are_plain(all, held), are_held_careers(held, changes, closes)
  require are_fresh(held, (a, b) => outranks(a, b, is_ahead), places)

  claim are_ranked(all, changes, closes, is_ahead, places, :earliest_wins)

  prove every at: Moment {
    every id, career in all {
      if held[id].score_at(at) is some(own) {
        count_above(all, career.entrant, changes, as_of(at, closes), is_ahead, :earliest_wins)
          == count_ahead(scores_at(held, at), own, (a, b) => outranks(a, b, is_ahead))
      }
    }
  }
}

proof fn comeback_carries_over<E: Key, S: Copy + Owned>(
  largest: Comeback<E>?,
  all: [Career<E, S>],
  held: [Career<E, Held<S>>],
  measure: fn(S) -> Int,
) {
  require are_plain(all, held), names_largest_comeback(largest, held, each => measure(each.score))

  claim names_largest_comeback(largest, all, measure)

  prove every at: Moment {
    leading_points_at(all, at, measure) == leading_points_at(held, at, each => measure(each.score))
  }

  prove every found: Comeback<Id> {
    is_comeback(found, all, measure) == is_comeback(found, held, each => measure(each.score))
  }
}
