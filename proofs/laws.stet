// Lemmas for the rules in proved.stet.

part of proved

proof fn careers_count_entrants<E: Key + Ordered + Copy + Owned, S: Score>(
  careers: [Career<E, S>],
  changes: [Change<E, S>],
  at: Moment,
  is_ahead: fn(S, S) -> Bool,
) {
  require careers.strictly_sorted((a, b) => a.entrant < b.entrant), are_careers_of(careers, changes)

  claim every score: S {
    count_ahead(scores_at(careers, at), score, is_ahead)
      == entrants_ahead(changes, at, score, is_ahead)
  }

  entrants = careers.map(career => career.entrant)
  same_members_are_a_permutation(entrants, distinct_entrants(changes))
  prove identical(
    scores_at(careers, at),
    entrants.map(entrant => score_after(changes, entrant, at.micros())),
  )
}

proof fn same_members_are_a_permutation<E: Key>(a: [E], b: [E]) {
  require a.all_distinct(each => each), b.all_distinct(each => each)
  require every each in a { b.has(each) }, every each in b { a.has(each) }

  claim is_permutation(a, b)
}

proof fn leaders_are_the_unbeaten<E: Key, S: Score>(
  careers: [Career<E, S>],
  changes: [Change<E, S>],
  at: Moment,
  is_ahead: fn(S, S) -> Bool,
  places: Rank,
) {
  require are_careers_of(careers, changes), are_fresh(careers, is_ahead, places)

  claim every career in careers {
    (career.rank_at(at) == 1) == is_unbeaten(career.entrant, changes, at, is_ahead)
  } by {
    if career.score_at(at) is some(own) {
      prove (count_ahead(scores_at(careers, at), own, is_ahead) == 0) == every other in careers {
        if other.score_at(at) is some(theirs) { not is_ahead(theirs, own) }
      }
    }
  }
}

proof fn additions_make_a_sum<E: Key>(changes: [Change<E, Int>], entrant: E, time: Int) {
  require every change in changes {
    change.effect is :add(_) and problem(changes, change.entrant, change.at) is none
  }

  decreases time - Int.min_value() + 1

  claim is_plain_sum(score_after(changes, entrant, time), changes, entrant, time)

  unfold score_after(changes, entrant, time)
  if time >= Int.min_value() {
    additions_make_a_sum(changes, entrant, time - 1)
    effects = effects_at(changes, entrant, time)
    own_changes_split(changes, entrant, time)
    if effects.size > 0 {
      prove score_after(changes, entrant, time) is not none
      ledger.outcome_of_additions(score_after(changes, entrant, time - 1), effects)
    }
  }
}

proof fn own_changes_split<E: Key>(changes: [Change<E, Int>], entrant: E, time: Int) {
  spec own = changes.filter(change => change.entrant == entrant and change.at.micros() <= time)
  spec earlier =
    changes.filter(change => change.entrant == entrant and change.at.micros() <= time - 1)
  spec effects = effects_at(changes, entrant, time)

  claim own.size == earlier.size + effects.size
  claim own.sum(change => points(change.effect))
    == earlier.sum(change => points(change.effect)) + effects.sum(effect => points(effect))
}
