// Says since when each entrant has had their score, so that whoever got there first can win a tie.

import ./ledger { Posting }
import ./score { Score }

// Who ranks higher when two scores tie by the comparator: neither, or whoever has had theirs for
// longer. Entrants who got theirs at the same moment share a rank either way.
pub type Ties = shared | earliest_wins

// A score, and the moment since which its entrant has had it.
pub data Held<S> { score: S, since: Moment }

// What an entrant holds after a posting, given what they held before it.
pub fn held_after<S: Score>(before: Held<S>?, posting: Posting<S>) -> Held<S> {
  // A type's own `==` may ignore a figure, so the figures are compared.
  if before is some(held) and held.score.figures() == posting.score.figures() {
    Held { score: posting.score, since: held.since }
  } else {
    Held { score: posting.score, since: posting.at }
  }
}

// The better score ranks higher, and of two that tie, the one that has been held for longer.
pub fn outranks<S: Copy + Owned>(a: Held<S>, b: Held<S>, is_ahead: fn(S, S) -> Bool) -> Bool {
  is_ahead(a.score, b.score) or (a.since < b.since and not is_ahead(b.score, a.score))
}
