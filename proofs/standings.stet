// Why the steps of `History.of` add up to its claims, and why the answers that come from the index
// and the lead changes agree with the careers.

part of standings

// What `Schedule.of` claims of the ledger and the calendar holds for the caller's changes and
// closes.
proof fn schedule_carries_over<E: Key + Ordered, S: Score>(
  settled: Ledger<E, S>,
  calendar: [Moment]?,
  changes: [Change<E, S>],
  given: [Moment]?,
  ends: Moment?,
) {
  require is_ledger_of(settled, changes), are_same_calendar(calendar, given)

  spec latest = last_change(changes)
  spec has_late = settled.postings.last() is some(last) and is_late(last.at, ends)

  claim settled.postings.last()?.at == latest
  claim end_of(latest, ends, calendar) == end_of(latest, ends, given)
  claim every closes: List<Moment> {
    are_closes_of(closes, latest, ends, calendar) == are_closes_of(closes, latest, ends, given)
  }

  claim if end_of(latest, ends, given) is some(end) {
    has_late or is_end(end, changes, ends, given)
  } else {
    settled.entrants.size == 0
  }

  claim has_late == any change in changes { is_late(change.at, ends) }
  claim if settled.postings.last() is some(last) and has_late {
    is_last_and_late(
      Refused { at: last.at, entrant: settled.entrants[last.id], reason: :after_end },
      changes,
      ends,
    )
  }

  same_calendar_makes_same_rounds(calendar, given, latest, ends)
}

proof fn same_calendar_makes_same_rounds(a: [Moment]?, b: [Moment]?, last: Moment?, ends: Moment?) {
  require are_same_calendar(a, b)

  claim end_of(last, ends, a) == end_of(last, ends, b)
  claim every closes: List<Moment> {
    are_closes_of(closes, last, ends, a) == are_closes_of(closes, last, ends, b)
  }

  // Only one close can be the first at or after a moment, wherever it's listed.
  if last is some(at) {
    (of_a, of_b) = (a else [], b else [])
    prove every close: Moment { belongs_to(at, close, of_a) == belongs_to(at, close, of_b) }
  }
}

// What `Results.of` claims of the ledger holds for the caller's changes.
proof fn ties_are_shared<E: Key + Ordered, S: Score>(
  all: [Career<E, S>],
  settled: Ledger<E, S>,
  changes: [Change<E, S>],
  closes: [Moment],
  is_ahead: fn(S, S) -> Bool,
  places: Int,
) {
  require is_ledger_of(settled, changes)
  require follow_by_rounds(all, settled.entrants, settled.postings, closes)
  require if is_ordering(is_ahead) { are_fresh(all, is_ahead, places) }

  claim are_careers_of(all, changes, closes)
  claim if is_ordering(is_ahead) { are_ranked(all, changes, closes, is_ahead, places, :shared) }

  if is_ordering(is_ahead) {
    shared_ties_are_ranked(all, changes, closes, is_ahead, places)
  }
}

proof fn shared_ties_are_ranked<E: Key, S: Score>(
  all: [Career<E, S>],
  changes: [Change<E, S>],
  closes: [Moment],
  is_ahead: fn(S, S) -> Bool,
  places: Int,
) {
  require are_careers_of(all, changes, closes), are_fresh(all, is_ahead, places)

  claim are_ranked(all, changes, closes, is_ahead, places, :shared)

  prove every at: Moment {
    every career in all {
      if career.score_at(at) is some(own) {
        count_above(all, career.entrant, changes, as_of(at, closes), is_ahead, :shared)
          == count_ahead(scores_at(all, at), own, is_ahead)
      }
    }
  }
}

// There's one tenure for each spell of each career, and no other.
spec fn is_index_of<E, S>(tenures: [Tenure], all: [Career<E, S>]) -> Bool {
  tenures.all_distinct(each => each)
    and (every tenure in tenures {
      tenure.id < all.size and all[tenure.id].spells.has(tenure.spell)
    })
    and every id, career in all {
      every spell in career.spells {
        any tenure in tenures { tenure.id == id and tenure.spell == spell }
      }
    }
}

proof fn sorted_tenures_are_the_ranked<E, S: Copy + Owned>(
  found: [Tenure],
  tenures: [Tenure],
  all: [Career<E, S>],
  at: Moment,
) {
  require is_index_of(tenures, all)
  require is_permutation(found, tenures.filter(tenure => tenure.spell.covers(at)).reversed())

  claim every tenure in found {
    tenure.id < all.size
      and all[tenure.id].rank_at(at) == tenure.spell.rank
      and all[tenure.id].score_at(at) is not none
  }

  claim every id, career in all {
    career.rank_at(at) is none or any tenure in found { tenure.id == id }
  }

  claim found.all_distinct(tenure => tenure.id)

  prove found.all_distinct(each => each)
  prove every tenure in found { tenures.has(tenure) and tenure.spell.covers(at) }
}

proof fn sorted_leads_are_the_leaders<E, S: Copy + Owned>(
  found: [Tenure],
  leads: [Tenure],
  tenures: [Tenure],
  all: [Career<E, S>],
  at: Moment,
) {
  require is_index_of(tenures, all)
  require is_permutation(leads, tenures.filter(tenure => tenure.spell.rank == 1))
  require is_permutation(found, leads.filter(tenure => tenure.spell.covers(at)).reversed())

  claim every tenure in found { tenure.id < all.size and all[tenure.id].leads_at(at) }
  claim every id, career in all {
    if career.leads_at(at) {
      any tenure in found { tenure.id == id }
    }
  }

  claim found.all_distinct(tenure => tenure.id)

  prove leads.all_distinct(each => each)
  prove found.all_distinct(each => each)
  prove every tenure in leads { tenures.has(tenure) and tenure.spell.rank == 1 }
  prove every tenure in found { leads.has(tenure) and tenure.spell.covers(at) }
  prove every tenure in tenures {
    if tenure.spell.rank == 1 and tenure.spell.covers(at) {
      leads.has(tenure) and found.has(tenure)
    }
  }
}

spec fn has_most<E, S>(
  career: Career<E, S>,
  all: [Career<E, S>],
  amount_of: fn(Career<E, S>) -> Int,
) -> Bool {
  every other in all { amount_of(other) <= amount_of(career) }
}

proof fn the_last_lead_change_stands<E: Key + Ordered, S>(
  changes: [LeadChange<E>],
  all: [Career<E, S>],
  career: Career<E, S>,
  at: Moment,
) {
  require are_lead_changes(changes, all), any other in all { identical(other, career) }
  decreases at.micros() - Int.min_value()

  claim if changes.last() is some(last) {
    at < last.at or career.leads_at(at) == career.leads_at(last.at)
  } else {
    not career.leads_at(at)
  }

  if at - 1us < at { the_last_lead_change_stands(changes, all, career, at - 1us) }
}

proof fn sole_leader<E: Key + Ordered, S>(leaders: [E], all: [Career<E, S>], at: Moment) {
  require all.strictly_sorted((a, b) => a.entrant < b.entrant)
  require lists_just(leaders, all, career => career.leads_at(at))

  claim if leaders.size == 1 { leads_alone(leaders[0], at, all) }
  claim every career in all {
    if leads_alone(career.entrant, at, all) { leaders.size == 1 and leaders[0] == career.entrant }
  }
}

// Each spell at the top makes a run, and every run lies within one of those.
proof fn leads_make_the_runs<E: Key + Ordered + Copy + Owned, S>(
  runs: [Run<E>],
  leads: [(E, Spell)],
  all: [Career<E, S>],
  place_changes: [Moment],
  closes: [Moment],
) {
  require all.strictly_sorted((a, b) => a.entrant < b.entrant),
    are_place_changes(place_changes, all)
  require are_in_order(closes), closes.size == 0 or every at in place_changes { closes.has(at) }
  require leads.all_distinct(each => each),
    every (entrant, spell) in leads {
      spell.rank == 1
        and any career in all { career.entrant == entrant and career.spells.has(spell) }
    }

  require every career in all {
    every spell in career.spells {
      if spell.rank == 1 { leads.has((career.entrant, spell)) }
    }
  }

  require runs.size == leads.size,
    every i, run in runs { is_run_of(run, leads[i].0, leads[i].1, closes) }

  claim start_apart(runs)
  claim every run in runs { length(run) < 1 or is_run(run, all, closes) }
  claim every other: Run<E> {
    if is_run(other, all, closes) {
      any run in runs {
        run.entrant == other.entrant
          and run.first_round <= other.first_round
          and other.last_round <= run.last_round
      }
    }
  } by {
    if all.first_where(career => career.entrant == other.entrant) is some(career) {
      if career.spells.first_where(spell => spell.covers(closes[other.first_round - 1]))
          is some(spell) {
        career.spell_is_whole(spell)
        prove spell.is_final or closes.has(spell.until)
        prove spell.covers(closes[other.last_round - 1])
        prove leads.has((other.entrant, spell))
      }
    }
  }

  prove every i, run in runs {
    length(run) < 1 or leads[i].1.covers(closes[run.first_round - 1])
  }
}
