// Says since when each entrant has had their score, so that whoever got there first can win a tie.

import ./ledger { Posting }
import ./score { Score }

// A score, and the moment since which its entrant has had it.
pub data Held<S> { score: S, since: Moment }

// What an entrant holds after a posting, given what they held before it.
pub fn held_after<S: Score>(before: Held<S>?, posting: Posting<S>) -> Held<S> {
  // A type's own `==` may ignore a figure, so the figures are compared.
  if before is some(held) and held.score.figures() == posting.score.figures() {
    Held { score: posting.score, since: held.since }
  } else {
    Held { score: posting.score, since: posting.at }
  }
}
