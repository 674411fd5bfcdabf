// What the changes mean, for claims to refer to. Nothing here runs.

part of ledger

// An entrant's score after all of their changes up to a time, in microseconds. It's none if they
// haven't had any, or if the last ones have a problem.
pub spec fn score_after<E: Key, S: Score>(changes: [Change<E, S>], entrant: E, time: Int) -> S? {
  opaque

  decreases time - Int.min_value() + 1

  if time < Int.min_value() { return none }
  before = score_after(changes, entrant, time - 1)
  effects = effects_at(changes, entrant, time)
  if effects.size == 0 { before } else { outcome(before, effects) }
}

pub spec fn effects_at<E: Key, S: Score>(
  changes: [Change<E, S>],
  entrant: E,
  time: Int,
) -> List<Effect<S>> {
  changes
    .filter(change => change.entrant == entrant and change.at.micros() == time)
    .map(change => change.effect)
}

// The additions, on top of the set if there is one, and otherwise of the score before them.
pub spec fn outcome<S: Score>(before: S?, effects: [Effect<S>]) -> S? {
  opaque

  if has_conflict(effects) { return none }
  if sets(effects).first() is some(base) { return total_of<S>(additions(effects) + [base]) }
  if before is some(base) { return total_of<S>(additions(effects) + [base.figures()]) }
  total_of<S>(additions(effects))
}

spec fn has_conflict<S: Score>(effects: [Effect<S>]) -> Bool {
  any row in sets(effects) { row != sets(effects)[0] }
}

// The figures of each addition among some effects, and of each set.
spec fn additions<S: Score>(effects: [Effect<S>]) -> List<List<Int>> {
  effects.filter(effect => effect is :add(_)).map(effect => figures_of(effect))
}

spec fn sets<S: Score>(effects: [Effect<S>]) -> List<List<Int>> {
  effects.filter(effect => effect is :set(_)).map(effect => figures_of(effect))
}

spec fn figures_of<S: Score>(effect: Effect<S>) -> List<Int> {
  match effect {
    :add(score) | :set(score) => score.figures()
  }
}

// What's wrong with an entrant's changes at a moment, given that they have some.
pub spec fn problem<E: Key, S: Score>(changes: [Change<E, S>], entrant: E, at: Moment) -> Reason? {
  opaque

  if has_conflict(effects_at(changes, entrant, at.micros())) { return :conflicting_sets }
  if score_after(changes, entrant, at.micros()) is none { :out_of_range } else { none }
}

// The refusal names a real problem, and there's none at an earlier moment or entrant.
pub spec fn is_first_problem<E: Key + Ordered, S: Score>(
  refused: Refused<E>,
  changes: [Change<E, S>],
) -> Bool {
  changes.any(change => change.at == refused.at and change.entrant == refused.entrant)
    and problem(changes, refused.entrant, refused.at) == refused.reason
    and every change in changes {
      if (change.at, change.entrant) < (refused.at, refused.entrant) {
        problem(changes, change.entrant, change.at) is none
      }
    }
}

// No change has a problem, there's a posting just where there's a change, and the postings give
// every entrant the right score at every time.
pub spec fn is_ledger_of<E: Key + Ordered, S: Score>(
  ledger: Ledger<E, S>,
  changes: [Change<E, S>],
) -> Bool {
  (every change in changes { problem(changes, change.entrant, change.at) is none })
    and (every change in changes {
      any posting in ledger.postings {
        posting.at == change.at and ledger.entrants[posting.id] == change.entrant
      }
    })
    and (every posting in ledger.postings {
      any change in changes {
        posting.at == change.at and ledger.entrants[posting.id] == change.entrant
      }
    })
    and (every entrant in ledger.entrants { changes.any(change => change.entrant == entrant) })
    and (every posting in ledger.postings {
      identical(
        some(posting.score),
        score_after(changes, ledger.entrants[posting.id], posting.at.micros()),
      )
    })
    and every id, entrant in ledger.entrants {
      every time: Int {
        identical(latest_score(ledger.postings, id, time), score_after(changes, entrant, time))
      }
    }
}

// The score in an entrant's last posting up to a time, in microseconds.
pub spec fn latest_score<S: Copy + Owned>(postings: [Posting<S>], id: Int, time: Int) -> S? {
  claim (result is not none)
    == any posting in postings { posting.id == id and posting.at.micros() <= time }

  last = postings.last() else return none
  if last.id == id and last.at.micros() <= time { return last.score }
  latest_score(postings[..postings.size - 1], id, time)
}

// The score in an entrant's last posting, however late that is. No Moment is past the largest Int.
pub spec fn last_posted_score<S: Copy + Owned>(postings: [Posting<S>], id: Int) -> S? {
  latest_score(postings, id, Int.max_value())
}

// In order of time, and then of entrant, with no repeats.
pub spec fn is_in_order<S>(postings: [Posting<S>]) -> Bool {
  every later in 0..postings.size {
    every earlier in 0..later {
      (postings[earlier].at, postings[earlier].id) < (postings[later].at, postings[later].id)
    }
  }
}
