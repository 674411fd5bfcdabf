// Turns the caller's changes into the score that each entrant had after each moment. Nothing that
// comes later sees a single change, so it can't depend on the order in which they were listed.

part spec/ledger, proofs/ledger

import ./ids { Id, by_id }
import ./proofs/chunks { chunks_of_sorted }
import ./score { Score, order_of_rows_is_ignored, total, total_of, total_of_ints }

pub data Change<E, S> { at: Moment, entrant: E, effect: Effect<S> }

// An entrant's first addition starts from zero. A set comes before any simultaneous additions.
pub type Effect<S> = add(S) | set(S)

// Why an entrant's changes at one moment were refused.
pub data Refused<E> { at: Moment, entrant: E, reason: Reason }

pub table Reason   | explanation: Str {
  out_of_range     | "the score doesn't fit its type"
  conflicting_sets | "the score is set to two different values"
  after_end        | "the change comes after the end of the contest"
}

pub Refused<E: Shown> is Shown {
  fn text(self) -> Text { "{@entrant} at {@at}: {@reason.explanation}" }
}

// An entrant's score, once all of their changes at a moment have been applied.
pub data Posting<S> { at: Moment, id: Id, score: S }

pub type Ledger<E: Ordered, S> {
  pub readonly entrants: List<E>,
  pub readonly postings: List<Posting<S>>,
}
  claim @entrants.strictly_sorted((a, b) => a < b)
  claim every posting in @postings { posting.id < @entrants.size }
  claim is_in_order(@postings)

pub fn settle<E: Key + Ordered + Copy + Owned, S: Score>(changes: [Change<E, S>]) -> Ledger<E, S> {
  // Every entrant is listed, and at every moment has the score that their changes make.
  claim if succeeds { is_ledger_of(result, changes) }

  // The changes are refused only if they have a problem, and then the first is reported.
  claim if fails refused { is_first_problem(refused, changes) }

  entrants = entrants_of(changes)
  unsorted = number(changes, entrants)
  spec numbered = unsorted
  prove every id, entrant in entrants { has_same_changes(changes, entrant, numbered, Id(id)) } by {
    numbering_keeps_changes(numbered, changes, entrants, Id(id))
  }

  prove every id, entrant in entrants { has_same_scores(changes, entrant, numbered, Id(id)) } by {
    same_changes_make_same_scores(changes, entrant, numbered, Id(id))
  }

  postings = post(unsorted, entrants.size) catch refused {
    entrant = by_id(entrants, refused.entrant)
    fail Refused { at: refused.at, entrant, reason: refused.reason }
  }

  prove every id in 0..entrants.size {
    every time: Int {
      identical(latest_score(postings, id, time), score_after(numbered, Id(id), time))
    }
  } by {
    postings_give_scores(postings, numbered, Id(id), time)
  }

  Ledger { entrants, postings }
}

// The same entrants, with other postings.
internal fn Ledger.with_postings<E: Ordered, S, T: Owned>(
  take self,
  take postings: List<Posting<T>>,
) -> Ledger<E, T> {
  proved require is_in_order(postings) and every posting in postings { posting.id < @entrants.size }

  claim identical(result.entrants, old @entrants) and identical(result.postings, old postings)

  Ledger { entrants: take @entrants, postings }
}

fn entrants_of<E: Key + Ordered + Copy + Owned, S>(changes: [Change<E, S>]) -> List<E> {
  claim result.strictly_sorted((a, b) => a < b)
  claim every change in changes { result.has(change.entrant) }
  claim every entrant in result { changes.any(change => change.entrant == entrant) }

  var known = Set<E>()
  for change in changes { known.add(change.entrant) }
  known.keys().sorted()
}

// Puts each entrant's id in their place.
fn number<E: Key + Ordered + Copy + Owned, S: Score>(
  changes: [Change<E, S>],
  entrants: [E],
) -> List<Change<Id, S>> {
  proved require entrants.strictly_sorted((a, b) => a < b)
  proved require every change in changes { entrants.has(change.entrant) }

  claim is_numbering(result, changes, entrants)

  var ids = Map<E, Id>()
  for id, entrant in entrants {
    // Some types of entrant need this, in an importer who proves our claims again.
    invariant every earlier in 0..id { ids.get(entrants[earlier]) == earlier }

    ids[entrant] = id
  }

  changes.map(change => Change<Id, S> {
    at: change.at,
    entrant: ids.get(change.entrant) else panic("every entrant has an id"),
    effect: change.effect,
  })
}

// Applies the changes in order of time, one entrant's simultaneous ones at once.
fn post<S: Score>(take unsorted: List<Change<Id, S>>, entrants: Size) -> List<Posting<S>>
    fails Refused<Id> {
  spec changes = old unsorted

  proved require every change in changes { change.entrant < entrants }

  claim if succeeds {
    is_in_order(result) and every posting in result { posting.id < entrants }
  }

  claim if succeeds { are_postings_of(result, changes) }
  claim if fails refused {
    refused.entrant < entrants and is_first_problem(refused, changes)
  }

  var scores = List<S?>.filled(entrants, none), postings = List<Posting<S>>()
  var sorted = unsorted
  sorted.sort_by(change => (change.at, change.entrant))
  chunks = sorted.chunks_by(change => (change.at, change.entrant))
  proof chunks_of_sorted(sorted, change => (change.at, change.entrant))

  // Each chunk makes one posting, so this is why no change is left out.
  prove every change in changes {
    any chunk in chunks {
      chunk[0].at == change.at and chunk[0].entrant == change.entrant
    }
  }

  for done, together in chunks {
    invariant postings.size == done and every i, posting in postings {
      posting.at == chunks[i][0].at and posting.id == chunks[i][0].entrant
    }

    invariant every posting in postings { is_right(posting, changes) }
    invariant scores.size == entrants
      and every id in 0..entrants { identical(scores[id], last_posted_score(postings, id)) }

    at = together[0].at
    id = together[0].entrant
    effects = together.map(change => change.effect)
    prove every change in changes {
      if (change.at, change.entrant) < (at, id) { is_posted(change, postings) }
    }

    prove identical(scores[id], score_after(changes, id, at.micros() - 1)) by {
      postings_give_scores(postings, changes, id, at.micros() - 1)
      nothing_is_later(postings, id, at.micros() - 1)
    }

    prove is_permutation(effects, effects_at(changes, id, at.micros())) by {
      prove identical(together, sorted.filter(change => (change.at, change.entrant) == (at, id)))
      chunk_has_the_effects(changes, sorted, together, at, id)
    }

    proof order_of_effects_is_ignored(scores[id], effects, effects_at(changes, id, at.micros()))
    prove identical(score_after(changes, id, at.micros()), outcome(scores[id], effects)) by {
      unfold score_after(changes, id, at.micros())
    }

    prove changes.any(change => change.at == at and change.entrant == id)
    score = apply_together(by_id(scores, id), effects) catch reason {
      fail Refused { at, entrant: id, reason }
    }

    prove is_right(Posting { at, id, score }, changes)
    by_id(edit scores, id) = score
    postings.push(Posting { at, id, score })
  }

  postings
}

// Returns an entrant's score after some simultaneous changes, given the score before them, if any.
fn apply_together<S: Score>(before: S?, effects: [Effect<S>]) -> S fails Reason {
  require not effects.is_empty()

  claim (fails :conflicting_sets) == has_conflict(effects)
  claim if succeeds {
    identical(outcome(before, effects), some(result))
  } else {
    outcome(before, effects) is none
  }

  claim never fails :after_end

  var replacement: S? = none, amounts = List<S>()
  for done, effect in effects {
    invariant amounts.map(amount => amount.figures()) == additions(effects[..done])
    invariant (replacement is none) == (sets(effects[..done]).size == 0)
    invariant if replacement is some(score) {
      every row in sets(effects[..done]) { row == score.figures() }
    }

    invariant done == 0 or amounts.size > 0 or replacement is not none

    match effect {
      :add(amount) => amounts.push(amount)
      :set(score) => {
        // A type's own `==` may ignore a figure, which would let the order of two sets decide it.
        if replacement is some(other) and other.figures() != score.figures() {
          prove sets(effects).has(score.figures()) and sets(effects).has(other.figures())
          fail :conflicting_sets
        }

        replacement = score
      }
    }
  }

  if (replacement else before) is some(base) { amounts.push(base) }
  total(amounts) else fail :out_of_range
}
