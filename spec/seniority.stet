// Since when an entrant has had their score, for claims to refer to. Nothing here runs.

part of seniority

// Since when an entrant has had the score that they have at a time. It's the last time, in
// microseconds, at which any figure differed from the instant before, or they had no score yet.
pub spec fn held_since<E: Key, S: Score>(changes: [Change<E, S>], entrant: E, time: Int) -> Int {
  opaque

  decreases time - Int.min_value() + 1

  claim result <= time

  if time < Int.min_value() { return time }
  (before, now) = (score_after(changes, entrant, time - 1), score_after(changes, entrant, time))
  if have_same_figures(before, now) { held_since(changes, entrant, time - 1) } else { time }
}

pub spec fn have_same_figures<S: Score>(a: S?, b: S?) -> Bool {
  a is some(one) and b is some(other) and one.figures() == other.figures()
}

// It's the entrant's score at that time, with the moment since which they've had it.
spec fn is_held<E: Key, S: Score>(
  held: Held<S>?,
  changes: [Change<E, S>],
  entrant: E,
  time: Int,
) -> Bool {
  own = held else return score_after(changes, entrant, time) is none
  identical(some(own.score), score_after(changes, entrant, time))
    and own.since.micros() == held_since(changes, entrant, time)
}
