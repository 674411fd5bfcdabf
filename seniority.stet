// Says since when each entrant has had their score, so that whoever got there first can win a tie.

part spec/seniority, proofs/seniority

import ./ids { by_id }
import ./ledger {
  Change, Ledger, Posting, is_in_order, is_ledger_of, latest_score, latest_score_steps,
  nothing_is_later, score_after,
}
import ./score { Score }

// Who ranks higher when two scores tie by the comparator: neither, or whoever has had theirs for
// longer. Entrants who got theirs at the same moment share a rank either way.
pub type Ties = shared | earliest_wins

// A score, and the moment since which its entrant has had it.
pub data Held<S> { score: S, since: Moment }

// Gives each posting's score the moment since which its entrant has had it.
pub fn with_seniority<E: Ordered, S: Score>(take settled: Ledger<E, S>) -> Ledger<E, Held<S>> {
  claim identical(result.entrants, old settled.entrants)
    and have_seniority(result.postings, old settled.postings)

  var latest = List<Held<S>?>.filled(settled.entrants.size, none)
  var postings = List<Posting<Held<S>>>()
  for done, posting in settled.postings {
    invariant have_seniority(postings, settled.postings[..done])
    invariant latest.size == settled.entrants.size and every id in 0..latest.size {
      identical(latest[id], latest_score(postings, id, Int.max_value()))
    }

    proof nothing_is_later(postings, posting.id, posting.at.micros() - 1)
    held = held_after(by_id(latest, posting.id), posting)
    by_id(edit latest, posting.id) = held
    postings.push(Posting { at: posting.at, id: posting.id, score: held })
  }

  settled.with_postings(postings)
}

// What an entrant holds after a posting, given what they held before it.
fn held_after<S: Score>(before: Held<S>?, posting: Posting<S>) -> Held<S> {
  // A type's own `==` may ignore a figure, so the figures are compared.
  if before is some(held) and held.score.figures() == posting.score.figures() {
    Held { score: posting.score, since: held.since }
  } else {
    Held { score: posting.score, since: posting.at }
  }
}

// The better score ranks higher, and of two that tie, the one that has been held for longer.
pub fn outranks<S: Copy + Owned>(a: Held<S>, b: Held<S>, is_ahead: fn(S, S) -> Bool) -> Bool {
  is_ahead(a.score, b.score) or (a.since < b.since and not is_ahead(b.score, a.score))
}
