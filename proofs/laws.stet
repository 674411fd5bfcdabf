// Lemmas for the rules in proved.stet.

part of proved

proof fn careers_count_entrants<E: Key + Ordered + Copy + Owned, S: Score>(
  careers: [Career<E, S>],
  changes: [Change<E, S>],
  closes: [Moment],
  at: Moment,
  is_ahead: fn(S, S) -> Bool,
  ties: Ties,
) {
  require careers.strictly_sorted((a, b) => a.entrant < b.entrant),
    are_careers_of(careers, changes, closes)

  claim every entrant: E {
    count_above(careers, entrant, changes, as_of(at, closes), is_ahead, ties)
      == entrants_above(entrant, changes, as_of(at, closes), is_ahead, ties)
  } by {
    (entrants, time) = (careers.map(career => career.entrant), as_of(at, closes))
    same_members_are_a_permutation(entrants, distinct_entrants(changes))
    prove count_above(careers, entrant, changes, time, is_ahead, ties)
      == entrants.count(other => is_above(other, entrant, changes, time, is_ahead, ties))
  }
}

proof fn same_members_are_a_permutation<E: Key>(a: [E], b: [E]) {
  require a.all_distinct(each => each), b.all_distinct(each => each)
  require every each in a { b.has(each) }, every each in b { a.has(each) }

  claim is_permutation(a, b)
}

proof fn leaders_are_the_unbeaten<E: Key, S: Score>(
  careers: [Career<E, S>],
  changes: [Change<E, S>],
  closes: [Moment],
  at: Moment,
  is_ahead: fn(S, S) -> Bool,
  places: Rank,
  ties: Ties,
) {
  require are_careers_of(careers, changes, closes),
    are_ranked(careers, changes, closes, is_ahead, places, ties)

  spec time = as_of(at, closes)
  claim every career in careers {
    (career.rank_at(at) == 1) == is_unbeaten(career.entrant, changes, time, is_ahead, ties)
  } by {
    prove (count_above(careers, career.entrant, changes, time, is_ahead, ties) == 0)
      == every other in careers {
        not is_above(other.entrant, career.entrant, changes, time, is_ahead, ties)
      }
  }
}

proof fn ranks_follow_who_is_above<E: Key, S: Score>(
  careers: [Career<E, S>],
  changes: [Change<E, S>],
  closes: [Moment],
  at: Moment,
  is_ahead: fn(S, S) -> Bool,
  places: Rank,
  ties: Ties,
) {
  require is_ordering(is_ahead), are_careers_of(careers, changes, closes)
  require are_ranked(careers, changes, closes, is_ahead, places, ties)

  spec time = as_of(at, closes)
  claim every a in careers {
    every b in careers {
      if is_above(a.entrant, b.entrant, changes, time, is_ahead, ties) {
        is_placed_before(a, b, at)
      }
    }
  } by {
    fewer_are_above(careers, a.entrant, b.entrant, changes, time, is_ahead, ties)
  }
}

// Whoever is above a is above b too, and so is a.
proof fn fewer_are_above<E: Key, S: Score>(
  careers: [Career<E, S>],
  a: E,
  b: E,
  changes: [Change<E, S>],
  time: Int,
  is_ahead: fn(S, S) -> Bool,
  ties: Ties,
) {
  require is_ordering(is_ahead), is_above(a, b, changes, time, is_ahead, ties)
  decreases careers.size

  spec (above_a, above_b) = (
    count_above(careers, a, changes, time, is_ahead, ties),
    count_above(careers, b, changes, time, is_ahead, ties),
  )
  claim above_a <= above_b
  claim if any career in careers { career.entrant == a } { above_a < above_b }

  if careers.size > 0 {
    fewer_are_above(careers[..careers.size - 1], a, b, changes, time, is_ahead, ties)
  }
}

proof fn held_since_is_the_last_difference<E: Key, S: Score>(
  changes: [Change<E, S>],
  entrant: E,
  earlier: Int,
  now: Int,
) {
  require Int.min_value() <= earlier <= now
  decreases now - earlier

  claim if every time in earlier..=now { had_same_score(entrant, changes, time, now) } {
    held_since(changes, entrant, now) <= earlier
  }

  claim if score_after(changes, entrant, now) is not none
      and not had_same_score(entrant, changes, earlier, now) {
    held_since(changes, entrant, now) > earlier
  }

  if earlier < now {
    held_since_is_the_last_difference(changes, entrant, earlier, now - 1)
  }
}

proof fn additions_make_a_sum<E: Key>(changes: [Change<E, Int>], entrant: E, time: Int) {
  require every change in changes {
    change.effect is :add(_) and problem(changes, change.entrant, change.at) is none
  }

  decreases time - Int.min_value() + 1

  claim is_plain_sum(score_after(changes, entrant, time), changes, entrant, time)

  unfold score_after(changes, entrant, time)
  if time >= Int.min_value() {
    additions_make_a_sum(changes, entrant, time - 1)
    effects = effects_at(changes, entrant, time)
    own_changes_split(changes, entrant, time)
    if effects.size > 0 {
      prove score_after(changes, entrant, time) is not none
      ledger.outcome_of_additions(score_after(changes, entrant, time - 1), effects)
    }
  }
}

proof fn own_changes_split<E: Key>(changes: [Change<E, Int>], entrant: E, time: Int) {
  spec own = changes.filter(change => change.entrant == entrant and change.at.micros() <= time)
  spec earlier =
    changes.filter(change => change.entrant == entrant and change.at.micros() <= time - 1)
  spec effects = effects_at(changes, entrant, time)

  claim own.size == earlier.size + effects.size
  claim own.sum(change => points(change.effect))
    == earlier.sum(change => points(change.effect)) + effects.sum(effect => points(effect))
}

proof fn changes_decide_ranks<E: Key + Ordered + Copy + Owned, S: Score>(
  a: [Career<E, S>],
  b: [Career<E, S>],
  changes: [Change<E, S>],
  closes: [Moment],
  is_ahead: fn(S, S) -> Bool,
  places: Rank,
  ties: Ties,
) {
  require a.strictly_sorted((x, y) => x.entrant < y.entrant), are_careers_of(a, changes, closes)
  require b.strictly_sorted((x, y) => x.entrant < y.entrant), are_careers_of(b, changes, closes)
  require are_ranked(a, changes, closes, is_ahead, places, ties)
  require are_ranked(b, changes, closes, is_ahead, places, ties)

  claim have_same_ranks(a, b)

  same_members_sorted(
    a.map(career => career.entrant),
    b.map(career => career.entrant),
    (x, y) => x < y,
  )
  prove every time: Int {
    every career in a {
      count_above(a, career.entrant, changes, time, is_ahead, ties)
        == count_above(b, career.entrant, changes, time, is_ahead, ties)
    }
  }
}

proof fn ranks_decide_place_changes<E: Key, S: Score>(
  of_a: [Moment],
  of_b: [Moment],
  a: [Career<E, S>],
  b: [Career<E, S>],
) {
  require have_same_ranks(a, b), are_place_changes(of_a, a), are_place_changes(of_b, b)

  claim of_a == of_b

  same_members_sorted(of_a, of_b, (x, y) => x < y)
}

proof fn ranks_decide_lead_changes<E: Key + Ordered + Copy + Owned, S: Score>(
  of_a: [LeadChange<E>],
  of_b: [LeadChange<E>],
  a: [Career<E, S>],
  b: [Career<E, S>],
) {
  require have_same_ranks(a, b), are_lead_changes(of_a, a), are_lead_changes(of_b, b)

  claim identical(of_a, of_b)

  lead_changes_carry_over(of_a, of_b, a, b)
  lead_changes_carry_over(of_b, of_a, b, a)
}

proof fn lead_changes_carry_over<E: Key + Ordered + Copy + Owned, S: Score>(
  of_a: [LeadChange<E>],
  of_b: [LeadChange<E>],
  a: [Career<E, S>],
  b: [Career<E, S>],
) {
  require have_same_ranks(a, b), are_lead_changes(of_a, a), are_lead_changes(of_b, b)

  claim every change in of_a {
    any other in of_b { identical(change, other) }
  } by {
    if of_b.first_where(other => other.at == change.at) is some(other) {
      ranks_decide_a_lead_change(change, other, a, b)
    }
  }
}

proof fn ranks_decide_a_lead_change<E: Key + Ordered + Copy + Owned, S: Score>(
  of_a: LeadChange<E>,
  of_b: LeadChange<E>,
  a: [Career<E, S>],
  b: [Career<E, S>],
) {
  require have_same_ranks(a, b), is_lead_change(of_a, a), is_lead_change(of_b, b)
  require of_a.at == of_b.at

  claim identical(of_a, of_b)

  same_members_sorted(of_a.gained, of_b.gained, (x, y) => x < y)
  same_members_sorted(of_a.lost, of_b.lost, (x, y) => x < y)
}

proof fn closes_are_unique(
  a: [Moment],
  b: [Moment],
  last: Moment?,
  ends: Moment?,
  given: [Moment]?,
) {
  require are_closes_of(a, last, ends, given), are_closes_of(b, last, ends, given)

  claim a == b
}

// What `calendar_of` claims leaves it only one answer, which is the same for any order of the
// closes.
proof fn only_one_calendar(closes: [Moment], reordered: [Moment]) {
  require every at: Moment { closes.has(at) == reordered.has(at) }

  claim every a: List<Moment> {
    every b: List<Moment> {
      if is_calendar_of(a, closes) and is_calendar_of(b, reordered) { identical(a, b) }
    }
  } by {
    same_members_sorted(a, b, (x, y) => x < y)
  }
}

proof fn every_change_counts_by_the_end<E: Key, S: Score>(
  changes: [Change<E, S>],
  ends: Moment?,
  given: [Moment],
  closes: [Moment],
  at: Moment,
) {
  require are_closes_of(closes, last_change(changes), ends, given)
  require every change in changes { not is_late(change.at, ends) }
  require (end_of(last_change(changes), ends, given) else at) <= at

  claim every change in changes { change.at.micros() <= as_of(at, closes) }
}

// A score, and since when it's been held, stay as they are once all the changes are in.
proof fn final_score_stands<E: Key, S: Score>(
  changes: [Change<E, S>],
  entrant: E,
  since: Int,
  time: Int,
) {
  require Int.min_value() <= since <= time, every change in changes { change.at.micros() <= since }
  decreases time - since

  claim identical(score_after(changes, entrant, time), score_after(changes, entrant, since))
  claim score_after(changes, entrant, time) is none
    or held_since(changes, entrant, time) == held_since(changes, entrant, since)

  if since < time { final_score_stands(changes, entrant, since, time - 1) }
}

// Once every change counts, the careers by rounds have the ranks and scores of those without.
proof fn final_ranks_stand<E: Key + Ordered + Copy + Owned, S: Score>(
  a: [Career<E, S>],
  b: [Career<E, S>],
  changes: [Change<E, S>],
  closes: [Moment],
  at: Moment,
  is_ahead: fn(S, S) -> Bool,
  places: Rank,
  ties: Ties,
) {
  require a.strictly_sorted((x, y) => x.entrant < y.entrant), are_careers_of(a, changes, closes)
  require b.strictly_sorted((x, y) => x.entrant < y.entrant), are_careers_of(b, changes, [])
  require are_ranked(a, changes, closes, is_ahead, places, ties)
  require are_ranked(b, changes, [], is_ahead, places, ties)
  require every change in changes { change.at.micros() <= as_of(at, closes) }

  claim a.size == b.size and every id, career in a {
    career.entrant == b[id].entrant
      and career.rank_at(at) == b[id].rank_at(at)
      and identical(career.score_at(at), b[id].score_at(at))
  }

  (counted, now) = (as_of(at, closes), at.micros())
  same_members_sorted(
    a.map(career => career.entrant),
    b.map(career => career.entrant),
    (x, y) => x < y,
  )
  prove every career in a {
    identical(
      score_after(changes, career.entrant, now),
      score_after(changes, career.entrant, counted),
    )
      and (score_after(changes, career.entrant, now) is none
        or held_since(changes, career.entrant, now) == held_since(changes, career.entrant, counted))
  } by {
    final_score_stands(changes, career.entrant, counted, now)
  }

  prove every career in a {
    count_above(a, career.entrant, changes, counted, is_ahead, ties)
      == count_above(b, career.entrant, changes, now, is_ahead, ties)
  }
}

proof fn careers_decide_standings<E: Key + Ordered + Copy + Owned, S: Score>(
  of_a: [Standing<E, S>],
  of_b: [Standing<E, S>],
  a: [Career<E, S>],
  b: [Career<E, S>],
  at: Moment,
) {
  require are_standings(of_a, a, at), are_standings(of_b, b, at)
  require a.strictly_sorted((x, y) => x.entrant < y.entrant)
  require a.size == b.size,
    every id, career in a {
      career.entrant == b[id].entrant
        and career.rank_at(at) == b[id].rank_at(at)
        and identical(career.score_at(at), b[id].score_at(at))
    }

  claim identical(of_a, of_b)

  prove every row in of_a {
    any other in of_b { identical(row, other) }
  }

  prove every row in of_b {
    any other in of_a { identical(row, other) }
  }

  same_members_sorted(of_a, of_b, (x, y) => (x.rank, x.entrant) < (y.rank, y.entrant))
}
