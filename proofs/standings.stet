// Why the answers that come from the index and the lead changes agree with the careers.

part of standings

// There's one tenure for each spell of each career, and no other.
spec fn is_index_of<E, S>(tenures: [Tenure], all: [Career<E, S>]) -> Bool {
  tenures.all_distinct(each => each)
    and (every tenure in tenures {
      tenure.id < all.size and all[tenure.id].spells.has(tenure.spell)
    })
    and every id, career in all {
      every spell in career.spells {
        any tenure in tenures { tenure.id == id and tenure.spell == spell }
      }
    }
}

proof fn sorted_tenures_are_the_ranked<E, S: Copy + Owned>(
  found: [Tenure],
  tenures: [Tenure],
  all: [Career<E, S>],
  at: Moment,
) {
  require is_index_of(tenures, all)
  require is_permutation(found, tenures.filter(tenure => tenure.spell.covers(at)).reversed())

  claim every tenure in found {
    tenure.id < all.size
      and all[tenure.id].rank_at(at) == tenure.spell.rank
      and all[tenure.id].score_at(at) is not none
  }

  claim every id, career in all {
    career.rank_at(at) is none or any tenure in found { tenure.id == id }
  }

  claim every later in 0..found.size {
    every earlier in 0..later { found[earlier].id != found[later].id }
  }

  prove found.all_distinct(each => each)
  prove every tenure in found { tenures.has(tenure) and tenure.spell.covers(at) }
}

proof fn sorted_leads_are_the_leaders<E, S: Copy + Owned>(
  found: [Tenure],
  leads: [Tenure],
  tenures: [Tenure],
  all: [Career<E, S>],
  at: Moment,
) {
  require is_index_of(tenures, all)
  require is_permutation(leads, tenures.filter(tenure => tenure.spell.rank == 1))
  require is_permutation(found, leads.filter(tenure => tenure.spell.covers(at)).reversed())

  claim every tenure in found { tenure.id < all.size and all[tenure.id].leads_at(at) }
  claim every id, career in all {
    if career.leads_at(at) {
      any tenure in found { tenure.id == id }
    }
  }

  claim every later in 0..found.size {
    every earlier in 0..later { found[earlier].id != found[later].id }
  }

  prove leads.all_distinct(each => each)
  prove found.all_distinct(each => each)
  prove every tenure in leads { tenures.has(tenure) and tenure.spell.rank == 1 }
  prove every tenure in found { leads.has(tenure) and tenure.spell.covers(at) }
  prove every tenure in tenures {
    if tenure.spell.rank == 1 and tenure.spell.covers(at) {
      leads.has(tenure) and found.has(tenure)
    }
  }
}

proof fn the_last_lead_change_stands<E: Key + Ordered, S>(
  changes: [LeadChange<E>],
  all: [Career<E, S>],
  career: Career<E, S>,
  at: Moment,
) {
  require are_lead_changes(changes, all), any other in all { identical(other, career) }
  decreases at.micros() - Int.min_value()

  claim if changes.last() is some(last) {
    at < last.at or career.leads_at(at) == career.leads_at(last.at)
  } else {
    not career.leads_at(at)
  }

  if at - 1us < at { the_last_lead_change_stands(changes, all, career, at - 1us) }
}

proof fn sole_leader<E: Key + Ordered, S>(leaders: [E], all: [Career<E, S>], at: Moment) {
  require all.strictly_sorted((a, b) => a.entrant < b.entrant)
  require lists_just(leaders, all, career => career.leads_at(at))

  claim if leaders.size == 1 { leads_alone(leaders[0], at, all) }
  claim every career in all {
    if leads_alone(career.entrant, at, all) { leaders.size == 1 and leaders[0] == career.entrant }
  }
}

// There's a career for each entrant, which has the scores that were posted, as far as those count.
spec fn follow_by_rounds<E: Key, S: Copy + Owned>(
  all: [Career<E, S>],
  entrants: [E],
  postings: [Posting<S>],
  closes: [Moment],
) -> Bool {
  all.size == entrants.size and every id, career in all {
    career.entrant == entrants[id] and every at: Moment {
      identical(career.score_at(at), latest_score(postings, id, as_of(at, closes)))
    }
  }
}

proof fn same_calendar_makes_same_rounds(a: [Moment]?, b: [Moment]?, last: Moment?, ends: Moment?) {
  require are_same_calendar(a, b)

  claim end_of(last, ends, a) == end_of(last, ends, b)
  claim every closes: List<Moment> {
    are_closes_of(closes, last, ends, a) == are_closes_of(closes, last, ends, b)
  }
}
