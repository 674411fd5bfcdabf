// Turns the caller's changes into the score that each entrant had after each moment. Nothing that
// comes later sees a single change, so it can't depend on the order in which they were listed.

import ./score { Score, order_of_rows_is_ignored, total, total_of }

pub data Change<E, S> { at: Moment, entrant: E, effect: Effect<S> }

// An entrant's first addition starts from zero. A set comes before any simultaneous additions.
pub type Effect<S> = add(S) | set(S)

// Why an entrant's changes at one moment were refused.
pub data Refused<E> { at: Moment, entrant: E, reason: Reason }

pub table Reason   | explanation: Str {
  out_of_range     | "the score doesn't fit its type"
  conflicting_sets | "the score is set to two different values"
  after_end        | "the change comes after the end of the contest"
}

pub Refused<E: Shown> is Shown {
  fn text(self) -> Text { "{@entrant} at {@at}: {@reason.explanation}" }
}

// An entrant's position in the sorted list of all of them.
pub type Id = Size

// An entrant's score, once all of their changes at a moment have been applied.
pub data Posting<S> { at: Moment, id: Id, score: S }

// The postings are in order of time, and then of entrant.
pub data Ledger<E, S> { entrants: List<E>, postings: List<Posting<S>> }

pub fn settle<E: Key + Ordered + Copy + Owned, S: Score>(changes: [Change<E, S>]) -> Ledger<E, S> {
  var known = Set<E>()
  for change in changes { known.add(change.entrant) }
  entrants = known.keys().sorted()

  var ids = Map<E, Id>()
  for id, entrant in entrants { ids[entrant] = id }

  var numbered = changes.map(change => Change<Id, S> {
    at: change.at,
    entrant: ids.get(change.entrant) else panic("every entrant has an id"),
    effect: change.effect,
  })

  numbered.sort_by(change => (change.at, change.entrant))

  var scores = List<S?>.filled(entrants.size, none), postings = List<Posting<S>>()
  for together in numbered.chunks_by(change => (change.at, change.entrant)) {
    at = together[0].at
    id = together[0].entrant
    score = apply_together(scores[id], together.map(change => change.effect)) catch reason {
      fail Refused { at, entrant: entrants[id], reason }
    }

    scores[id] = score
    postings.push(Posting { at, id, score })
  }

  Ledger { entrants, postings }
}

// Returns an entrant's score after some simultaneous changes, given the score before them, if any.
fn apply_together<S: Score>(before: S?, effects: [Effect<S>]) -> S fails Reason {
  require not effects.is_empty()

  claim (fails :conflicting_sets) == has_conflict(effects)
  claim if succeeds {
    identical(outcome(before, effects), some(result))
  } else {
    outcome(before, effects) is none
  }

  claim never fails :after_end

  var replacement: S? = none, amounts = List<S>()
  for done, effect in effects {
    invariant amounts.map(amount => amount.figures()) == additions(effects[..done])
    invariant (replacement is none) == (sets(effects[..done]).size == 0)
    invariant if replacement is some(score) {
      every row in sets(effects[..done]) { row == score.figures() }
    }

    invariant done == 0 or amounts.size > 0 or replacement is not none

    match effect {
      :add(amount) => amounts.push(amount)
      :set(score) => {
        // A type's own `==` may ignore a figure, which would let the order of two sets decide it.
        if replacement is some(other) and other.figures() != score.figures() {
          fail :conflicting_sets
        }

        replacement = score
      }
    }
  }

  if (replacement else before) is some(base) { amounts.push(base) }
  total(amounts) else fail :out_of_range
}

// The figures of each addition among some effects, and of each set.
spec fn additions<S: Score>(effects: [Effect<S>]) -> List<List<Int>> {
  effects.filter(effect => effect is :add(_)).map(effect => figures_of(effect))
}

spec fn sets<S: Score>(effects: [Effect<S>]) -> List<List<Int>> {
  effects.filter(effect => effect is :set(_)).map(effect => figures_of(effect))
}

spec fn figures_of<S: Score>(effect: Effect<S>) -> List<Int> {
  match effect {
    :add(score) | :set(score) => score.figures()
  }
}

spec fn has_conflict<S: Score>(effects: [Effect<S>]) -> Bool {
  any row in sets(effects) { row != sets(effects)[0] }
}

// The additions, on top of the set if there is one, and otherwise of the score before them.
spec fn outcome<S: Score>(before: S?, effects: [Effect<S>]) -> S? {
  if has_conflict(effects) { return none }
  if sets(effects).first() is some(base) { return total_of<S>(additions(effects) + [base]) }
  if before is some(base) { return total_of<S>(additions(effects) + [base.figures()]) }
  total_of<S>(additions(effects))
}

pub proof fn order_of_effects_is_ignored<S: Score>(
  before: S?,
  effects: [Effect<S>],
  reordered: [Effect<S>],
) {
  require is_permutation(effects, reordered)

  claim has_conflict(effects) == has_conflict(reordered)
  claim identical(outcome(before, effects), outcome(before, reordered))

  prove is_permutation(sets(effects), sets(reordered))
  prove is_permutation(additions(effects), additions(reordered))

  order_of_rows_is_ignored<S>(additions(effects), additions(reordered))
  if sets(effects).first() is some(base) {
    order_of_rows_is_ignored<S>(additions(effects) + [base], additions(reordered) + [base])
  }

  if before is some(base) {
    order_of_rows_is_ignored<S>(
      additions(effects) + [base.figures()],
      additions(reordered) + [base.figures()],
    )
  }
}
