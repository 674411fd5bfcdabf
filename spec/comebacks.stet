// What a comeback is, for claims to refer to. Nothing here runs.

import ../career { Career }
import ../comeback { Comeback }
import ../ids { Id }

// What the measure gives for an entrant's whole score.
pub spec fn measurement_at<E, S: Copy + Owned>(
  career: Career<E, S>,
  at: Moment,
  measure: fn(S) -> Int,
) -> Int? {
  measure(try career.score_at(at))
}

// The measurement of the first of the entrants who are on top.
pub spec fn leading_measurement_at<E, S: Copy + Owned>(
  careers: [Career<E, S>],
  at: Moment,
  measure: fn(S) -> Int,
) -> Int? {
  measurement_at(careers[try first_leader(careers, at)], at, measure)
}

// It's this that is opaque, and not the functions that take a measure, because a proof has to look
// inside those to tell that two closures measure alike.
spec fn first_leader<E, S>(careers: [Career<E, S>], at: Moment) -> Int? {
  opaque

  claim if result is some(id) { 0 <= id < careers.size }

  careers.find_where(career => career.leads_at(at))
}

// How far an entrant is from the leader. It's none if they lead, or haven't started.
pub spec fn deficit_at<E, S: Copy + Owned>(
  careers: [Career<E, S>],
  id: Int,
  at: Moment,
  measure: fn(S) -> Int,
) -> Int? {
  if not 0 <= id < careers.size or careers[id].leads_at(at) { return none }
  (own, leading) =
    (try measurement_at(careers[id], at, measure), try leading_measurement_at(careers, at, measure))
  max(leading - own, own - leading)
}

// The entrant really had that deficit, and next led when the comeback says.
pub spec fn is_comeback<E, S: Copy + Owned>(
  comeback: Comeback<Id>,
  careers: [Career<E, S>],
  measure: fn(S) -> Int,
) -> Bool {
  comeback.entrant < careers.size
    and deficit_at(careers, comeback.entrant, comeback.trailed_at, measure) == comeback.deficit
    and comeback.trailed_at < comeback.led_at
    and careers[comeback.entrant].leads_at(comeback.led_at)
    and every at: Moment {
      if comeback.trailed_at <= at < comeback.led_at { not careers[comeback.entrant].leads_at(at) }
    }
}

// The same as `is_largest_comeback`, for a comeback that has its entrant in place of their id.
pub spec fn names_largest_comeback<E: Key, S: Copy + Owned>(
  largest: Comeback<E>?,
  careers: [Career<E, S>],
  measure: fn(S) -> Int,
) -> Bool {
  found = largest else return is_largest_comeback(none, careers, measure)
  any id, career in careers {
    career.entrant == found.entrant
      and is_largest_comeback(
        Comeback<Id> {
          entrant: Id(id),
          deficit: found.deficit,
          trailed_at: found.trailed_at,
          led_at: found.led_at,
        },
        careers,
        measure,
      )
  }
}

// It's a comeback, and none is larger. It's none only if there was no comeback at all.
pub spec fn is_largest_comeback<E, S: Copy + Owned>(
  largest: Comeback<Id>?,
  careers: [Career<E, S>],
  measure: fn(S) -> Int,
) -> Bool {
  (if largest is some(found) { is_comeback(found, careers, measure) } else { true })
    and every other: Comeback<Id> {
      if is_comeback(other, careers, measure) {
        largest is some(found) and is_no_worse(found, other)
      }
    }
}

// Of equal deficits, the first to be made up wins, then the first entrant's, and then the earliest.
pub spec fn is_no_worse(a: Comeback<Id>, b: Comeback<Id>) -> Bool {
  a.deficit > b.deficit
    or (a.deficit == b.deficit
      and (a.led_at, a.entrant, a.trailed_at) <= (b.led_at, b.entrant, b.trailed_at))
}
