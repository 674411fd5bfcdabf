// Why `settle` gives the scores that spec/ledger.stet defines, in any order of the changes.

part of ledger

// The same changes in the same order, with ids in place of entrants.
spec fn is_numbering<E: Key, S: Score>(
  numbered: [Change<Id, S>],
  changes: [Change<E, S>],
  entrants: [E],
) -> Bool {
  numbered.size == changes.size and every i, change in numbered {
    change.at == changes[i].at
      and identical(change.effect, changes[i].effect)
      and change.entrant < entrants.size
      and entrants[change.entrant] == changes[i].entrant
  }
}

spec fn is_posted<S: Score>(change: Change<Id, S>, postings: [Posting<S>]) -> Bool {
  any posting in postings { posting.at == change.at and posting.id == change.entrant }
}

// The posting is for some changes that have no problem, and has the score that they make.
spec fn is_right<S: Score>(posting: Posting<S>, changes: [Change<Id, S>]) -> Bool {
  changes.any(change => change.at == posting.at and change.entrant == posting.id)
    and problem(changes, posting.id, posting.at) is none
    and identical(some(posting.score), score_after(changes, posting.id, posting.at.micros()))
}

spec fn are_postings_of<S: Score>(postings: [Posting<S>], changes: [Change<Id, S>]) -> Bool {
  (every posting in postings { is_right(posting, changes) })
    and every change in changes { is_posted(change, postings) }
}

// Entrant e of the first list has the changes that f has in the second, in any order.
spec fn has_same_changes<E: Key, F: Key, S: Score>(
  a: [Change<E, S>],
  e: E,
  b: [Change<F, S>],
  f: F,
) -> Bool {
  every time: Int {
    is_permutation(effects_at(a, e, time), effects_at(b, f, time))
  }
}

spec fn has_same_scores<E: Key, F: Key, S: Score>(
  a: [Change<E, S>],
  e: E,
  b: [Change<F, S>],
  f: F,
) -> Bool {
  (every time: Int { identical(score_after(a, e, time), score_after(b, f, time)) })
    and every at: Moment { problem(a, e, at) == problem(b, f, at) }
}

proof fn order_of_effects_is_ignored<S: Score>(
  before: S?,
  effects: [Effect<S>],
  reordered: [Effect<S>],
) {
  require is_permutation(effects, reordered)

  claim has_conflict(effects) == has_conflict(reordered)
  claim identical(outcome(before, effects), outcome(before, reordered))

  prove is_permutation(sets(effects), sets(reordered))
  prove is_permutation(additions(effects), additions(reordered))

  order_of_rows_is_ignored<S>(additions(effects), additions(reordered))
  if sets(effects).first() is some(base) {
    order_of_rows_is_ignored<S>(additions(effects) + [base], additions(reordered) + [base])
  }

  if before is some(base) {
    order_of_rows_is_ignored<S>(
      additions(effects) + [base.figures()],
      additions(reordered) + [base.figures()],
    )
  }
}

proof fn same_changes_make_same_scores<E: Key, F: Key, S: Score>(
  a: [Change<E, S>],
  e: E,
  b: [Change<F, S>],
  f: F,
) {
  require has_same_changes(a, e, b, f)

  claim has_same_scores(a, e, b, f)

  prove every time: Int { identical(score_after(a, e, time), score_after(b, f, time)) } by {
    same_score(a, e, b, f, time)
  }

  prove every at: Moment { problem(a, e, at) == problem(b, f, at) } by {
    order_of_effects_is_ignored<S>(
      none,
      effects_at(a, e, at.micros()),
      effects_at(b, f, at.micros()),
    )
  }
}

proof fn same_score<E: Key, F: Key, S: Score>(
  a: [Change<E, S>],
  e: E,
  b: [Change<F, S>],
  f: F,
  time: Int,
) {
  require has_same_changes(a, e, b, f), time <= Int.max_value()
  decreases time - Int.min_value() + 1

  claim identical(score_after(a, e, time), score_after(b, f, time))

  if time >= Int.min_value() {
    same_score(a, e, b, f, time - 1)
    order_of_effects_is_ignored(
      score_after(a, e, time - 1),
      effects_at(a, e, time),
      effects_at(b, f, time),
    )
  }
}

proof fn numbering_keeps_changes<E: Key + Ordered, S: Score>(
  numbered: [Change<Id, S>],
  changes: [Change<E, S>],
  entrants: [E],
  id: Id,
) {
  require is_numbering(numbered, changes, entrants),
    entrants.strictly_sorted((a, b) => a < b),
    id < entrants.size
  decreases changes.size

  claim every time: Int {
    identical(effects_at(changes, entrants[id], time), effects_at(numbered, id, time))
  }

  if changes.size > 0 {
    numbering_keeps_changes(numbered[..changes.size - 1], changes[..changes.size - 1], entrants, id)
  }
}

proof fn chunk_has_the_effects<S: Score>(
  changes: [Change<Id, S>],
  sorted: [Change<Id, S>],
  chunk: [Change<Id, S>],
  at: Moment,
  id: Id,
) {
  require is_permutation(sorted, changes)
  require identical(chunk, sorted.filter(change => (change.at, change.entrant) == (at, id)))

  claim is_permutation(chunk.map(change => change.effect), effects_at(changes, id, at.micros()))

  own = changes.filter(change => change.entrant == id and change.at.micros() == at.micros())
  prove identical(own, changes.filter(change => (change.at, change.entrant) == (at, id)))
}

internal proof fn nothing_is_later<S: Copy + Owned>(postings: [Posting<S>], id: Int, time: Int) {
  require every posting in postings { posting.id != id or posting.at.micros() <= time }

  claim identical(latest_score(postings, id, time), last_posted_score(postings, id))
}

// A posted score changes just at its entrant's postings.
internal proof fn latest_score_steps<S: Copy + Owned>(postings: [Posting<S>], id: Int, time: Int) {
  require is_in_order(postings)
  decreases postings.size

  claim every posting in postings {
    if posting.id == id and posting.at.micros() == time {
      identical(latest_score(postings, id, time), some(posting.score))
    }
  }

  claim if every posting in postings { posting.id != id or posting.at.micros() != time } {
    identical(latest_score(postings, id, time), latest_score(postings, id, time - 1))
  }

  claim if time < Int.min_value() { latest_score(postings, id, time) is none }

  if postings.size > 0 { latest_score_steps(postings[..postings.size - 1], id, time) }
}

// Postings that are right, and complete up to a time, give the right score at that time.
proof fn postings_give_scores<S: Score>(
  postings: [Posting<S>],
  changes: [Change<Id, S>],
  id: Id,
  time: Int,
) {
  require is_in_order(postings), every posting in postings { is_right(posting, changes) }
  require every change in changes {
    if change.entrant == id and change.at.micros() <= time { is_posted(change, postings) }
  }

  decreases time - Int.min_value() + 1

  claim identical(latest_score(postings, id, time), score_after(changes, id, time))

  latest_score_steps(postings, id, time)
  if time >= Int.min_value() { postings_give_scores(postings, changes, id, time - 1) }
}

// What `settle` claims leaves it only one answer, which is the same for any order of the changes.
pub proof fn only_one_settlement<E: Key + Ordered + Copy + Owned, S: Score>(
  changes: [Change<E, S>],
  reordered: [Change<E, S>],
) {
  require is_permutation(changes, reordered)

  claim every refused: Refused<E> {
    if is_first_problem(refused, changes) { is_first_problem(refused, reordered) }
  }

  claim every refused: Refused<E> {
    if is_first_problem(refused, reordered) { is_first_problem(refused, changes) }
  } by {
    first_problem_is_kept(refused, reordered, changes)
  }

  claim every a: Ledger<E, S> {
    every b: Ledger<E, S> {
      if is_ledger_of(a, changes) and is_ledger_of(b, reordered) { identical(a, b) }
    }
  } by {
    ledger_is_unique(a, b, changes, reordered)
  }
}

proof fn first_problem_is_kept<E: Key + Ordered, S: Score>(
  refused: Refused<E>,
  changes: [Change<E, S>],
  reordered: [Change<E, S>],
) {
  require is_permutation(changes, reordered), is_first_problem(refused, changes)

  claim is_first_problem(refused, reordered)

  prove every change in reordered {
    problem(changes, change.entrant, change.at) == problem(reordered, change.entrant, change.at)
  } by {
    reordering_keeps_scores(changes, reordered, change.entrant)
  }
}

proof fn reordering_keeps_scores<E: Key, S: Score>(
  changes: [Change<E, S>],
  reordered: [Change<E, S>],
  entrant: E,
) {
  require is_permutation(changes, reordered)

  claim has_same_scores(changes, entrant, reordered, entrant)

  same_changes_make_same_scores(changes, entrant, reordered, entrant)
}

proof fn ledger_is_unique<E: Key + Ordered, S: Score>(
  a: Ledger<E, S>,
  b: Ledger<E, S>,
  changes: [Change<E, S>],
  reordered: [Change<E, S>],
) {
  require is_permutation(changes, reordered), is_ledger_of(a, changes), is_ledger_of(b, reordered)

  claim identical(a, b)

  prove identical(a.entrants, b.entrants) by {
    same_members_sorted(a.entrants, b.entrants, (x, y) => x < y)
  }

  prove every entrant in a.entrants { has_same_scores(changes, entrant, reordered, entrant) } by {
    reordering_keeps_scores(changes, reordered, entrant)
  }

  same_members_sorted(a.postings, b.postings, (x, y) => (x.at, x.id) < (y.at, y.id))
}

pub proof fn outcome_of_additions(before: Int?, effects: [Effect<Int>]) {
  require effects.size > 0, every effect in effects { effect is :add(_) }

  claim if outcome(before, effects) is some(score) {
    score
      == (before else 0) + effects.sum(effect => if effect is :add(amount) { amount } else { 0 })
  }

  rows = additions(effects)
  prove rows.sum(row => row.get(0) else 0)
    == effects.sum(effect => if effect is :add(amount) { amount } else { 0 })
  if before is some(base) { total_of_ints(rows + [base.figures()]) }
}
