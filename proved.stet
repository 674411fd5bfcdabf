// The rules that take more than one call to state. This file is only here for its proofs.

import ./ledger
import ./standings { Change, History, Rank, Refused, Score }

pub type Answer<E: Key + Ordered + Copy + Owned, S: Score> =
  | accepted(History<E, S>)
  | refused(Refused<E>)

fn answer<E: Key + Ordered + Copy + Owned, S: Score>(
  changes: [Change<E, S>],
  is_ahead: fn(S, S) -> Bool,
  places: Rank,
  ends: Moment?,
) -> Answer<E, S> {
  :accepted(History.of(changes, is_ahead, places, ends) catch refused { return :refused(refused) })
}

// Listing the changes in another order gives the very same history, or the very same refusal.
pub fn order_of_changes_is_ignored<E: Key + Ordered + Copy + Owned, S: Score>(
  changes: [Change<E, S>],
  reordered: [Change<E, S>],
  is_ahead: fn(S, S) -> Bool,
  places: Rank,
  ends: Moment?,
) -> (Answer<E, S>, Answer<E, S>) {
  proved require is_permutation(changes, reordered)

  claim identical(result.0, result.1)

  proof ledger.only_one_settlement(changes, reordered)
  (answer(changes, is_ahead, places, ends), answer(reordered, is_ahead, places, ends))
}
