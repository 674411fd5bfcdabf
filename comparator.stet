// Asks the caller's comparator about two scores, and stops if it contradicts itself.

import ./misuse

// Whether a beats b. Only a yes has to be checked the other way round.
pub fn beats<S: Copy + Owned>(a: S, b: S, is_ahead: fn(S, S) -> Bool) -> Bool {
  claim result == is_ahead(a, b)
  claim not (is_ahead(a, b) and is_ahead(b, a))

  if not is_ahead(a, b) { return false }
  if is_ahead(b, a) { misuse.scores_beat_each_other(is_ahead) }
  true
}
