// Why a contest that's played with held scores ranks its entrants as the changes say, and keeps its
// answers once the scores are plain again.

part of seniority

// This is the other career, apart from how long its scores were held.
spec fn is_plain<E: Key, S: Copy>(career: Career<E, S>, held: Career<E, Held<S>>) -> Bool {
  career.has_the_ranks_of(held)
    and every at: Moment { identical(career.score_at(at), held.score_at(at)?.score) }
}

spec fn are_plain<E: Key, S: Copy>(all: [Career<E, S>], held: [Career<E, Held<S>>]) -> Bool {
  all.size == held.size and every id, career in all { is_plain(career, held[id]) }
}

proof fn records_carry_over<E: Key + Ordered, S: Copy>(
  place_changes: [Moment],
  lead_changes: [LeadChange<E>],
  all: [Career<E, S>],
  held: [Career<E, Held<S>>],
) {
  require are_plain(all, held)
  require are_place_changes(place_changes, held), are_lead_changes(lead_changes, held)

  claim are_place_changes(place_changes, all) and are_lead_changes(lead_changes, all)

  prove every change in lead_changes { is_lead_change(change, all) } by {
    lead_change_carries_over(change, all, held)
  }
}

proof fn lead_change_carries_over<E: Key + Ordered, S: Copy>(
  change: LeadChange<E>,
  all: [Career<E, S>],
  held: [Career<E, Held<S>>],
) {
  require are_plain(all, held), is_lead_change(change, held)

  claim is_lead_change(change, all)
}

// At every moment, each career has the score that counts, and since when its entrant has had it.
spec fn are_held_careers<E: Key, S: Score>(
  held: [Career<E, Held<S>>],
  changes: [Change<E, S>],
  closes: [Moment],
) -> Bool {
  every career in held {
    every at: Moment {
      is_held(career.score_at(at), changes, career.entrant, as_of(at, closes))
    }
  }
}

spec fn are_plain_results<E: Key, S: Copy>(
  found: Results<E, S>,
  held: Results<E, Held<S>>,
) -> Bool {
  are_plain(found.careers, held.careers)
    and found.place_changes == held.place_changes
    and identical(found.lead_changes, held.lead_changes)
    and identical(found.largest_comeback, held.largest_comeback)
}

// What `Results.of` claims of the held scores gives all that `play_breaking_ties` claims.
proof fn ties_are_broken<E: Key + Ordered, S: Score>(
  found: Results<E, S>,
  held: Results<E, Held<S>>,
  settled: Ledger<E, S>,
  postings: [Posting<Held<S>>],
  schedule: Schedule,
  is_ahead: fn(S, S) -> Bool,
  places: Int,
  measure: fn(S) -> Int,
) {
  spec closes = schedule.closes

  require have_seniority(postings, settled.postings), are_plain_results(found, held)
  require held.keep_to(schedule), follow_by_rounds(held.careers, settled.entrants, postings, closes)
  require if is_ordering<Held<S>>((a, b) => outranks(a, b, is_ahead)) {
    are_fresh(held.careers, (a, b) => outranks(a, b, is_ahead), places)
      and names_largest_comeback(held.largest_comeback, held.careers, each => measure(each.score))
  }

  claim found.keep_to(schedule)
  claim every changes: List<Change<E, S>> {
    if is_ledger_of(settled, changes) { are_careers_of(found.careers, changes, closes) }
  } by {
    held_careers_are_right(found.careers, held.careers, settled, postings, changes, closes)
  }

  claim every changes: List<Change<E, S>> {
    if is_ledger_of(settled, changes) and is_ordering(is_ahead) {
      are_ranked(found.careers, changes, closes, is_ahead, places, :earliest_wins)
    }
  } by {
    seniority_is_right(postings, settled, changes)

    // What the postings say of how long each score was held is in the careers too.
    held_careers_are_right(found.careers, held.careers, settled, postings, changes, closes)
    broken_ties_are_ranked(found.careers, held.careers, changes, closes, is_ahead, places)
  }

  claim if is_ordering(is_ahead) {
    names_largest_comeback(found.largest_comeback, found.careers, measure)
  }

  records_carry_over(held.place_changes, held.lead_changes, found.careers, held.careers)
  if is_ordering(is_ahead) {
    // A sound comparator is still sound once seniority breaks its ties.
    seniority_keeps_an_ordering(is_ahead)
    comeback_carries_over(held.largest_comeback, found.careers, held.careers, measure)
  }
}

proof fn held_careers_are_right<E: Key + Ordered, S: Score>(
  all: [Career<E, S>],
  held: [Career<E, Held<S>>],
  settled: Ledger<E, S>,
  postings: [Posting<Held<S>>],
  changes: [Change<E, S>],
  closes: [Moment],
) {
  require is_ledger_of(settled, changes), are_held(postings, settled.entrants, changes)
  require follow_by_rounds(held, settled.entrants, postings, closes), are_plain(all, held)

  claim are_held_careers(held, changes, closes) and are_careers_of(all, changes, closes)
}

proof fn seniority_keeps_an_ordering<S: Copy + Owned>(is_ahead: fn(S, S) -> Bool) {
  require is_ordering(is_ahead)

  claim is_ordering<Held<S>>((a, b) => outranks(a, b, is_ahead))
}

proof fn broken_ties_are_ranked<E: Key, S: Score>(
  all: [Career<E, S>],
  held: [Career<E, Held<S>>],
  changes: [Change<E, S>],
  closes: [Moment],
  is_ahead: fn(S, S) -> Bool,
  places: Int,
) {
  require are_plain(all, held), are_held_careers(held, changes, closes)
  require are_fresh(held, (a, b) => outranks(a, b, is_ahead), places)

  claim are_ranked(all, changes, closes, is_ahead, places, :earliest_wins)

  prove every at: Moment {
    every id, career in all {
      if held[id].score_at(at) is some(own) {
        count_above(all, career.entrant, changes, as_of(at, closes), is_ahead, :earliest_wins)
          == count_ahead(scores_at(held, at), own, (a, b) => outranks(a, b, is_ahead))
      }
    }
  }
}

proof fn comeback_carries_over<E: Key, S: Copy + Owned>(
  largest: Comeback<E>?,
  all: [Career<E, S>],
  held: [Career<E, Held<S>>],
  measure: fn(S) -> Int,
) {
  require are_plain(all, held), names_largest_comeback(largest, held, each => measure(each.score))

  claim names_largest_comeback(largest, all, measure)

  prove every at: Moment {
    leading_measurement_at(all, at, measure)
      == leading_measurement_at(held, at, each => measure(each.score))
  }

  prove every found: Comeback<Id> {
    is_comeback(found, all, measure) == is_comeback(found, held, each => measure(each.score))
  }
}
