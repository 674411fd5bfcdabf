// What playing a contest finds, before it's indexed for questions.

import ./career { Career }
import ./chronicle { LeadChange }
import ./comeback { Comeback }
import ./contest
import ./ids { by_id }
import ./ledger { Ledger, Posting, latest_score }
import ./ranks { Rank }
import ./rounds
import ./schedule { Schedule }
import ./spec/closes { are_in_order, as_of }
import ./spec/comebacks { names_largest_comeback }
import ./spec/history { are_fresh, are_lead_changes, are_place_changes }
import ./spec/ranking { is_ordering }

// No field has a default, so that a new one can't be left out where these are built.
pub data Results<E, S> {
  careers: List<Career<E, S>>,
  place_changes: List<Moment>,
  lead_changes: List<LeadChange<E>>,
  largest_comeback: Comeback<E>?,
}

// Plays the contest, in which scores that tie by the comparator share a rank.
internal fn Results.of<E: Key + Ordered + Copy + Owned, S: Copy + Owned>(
  take settled: Ledger<E, S>,
  schedule: Schedule,
  is_ahead: fn(S, S) -> Bool,
  places: Rank,
  measure: fn(S) -> Int,
) -> Results<E, S> {
  proved require schedule.can_play(settled)

  claim result.keep_to(schedule)
  claim follow_by_rounds(
    result.careers,
    old settled.entrants,
    old settled.postings,
    schedule.closes,
  )
  claim if is_ordering(is_ahead) { are_fresh(result.careers, is_ahead, places) }
  claim if is_ordering(is_ahead) {
    names_largest_comeback(result.largest_comeback, result.careers, measure)
  }

  end = schedule.end
    else return Results { careers: [], place_changes: [], lead_changes: [], largest_comeback: none }

  closes = schedule.closes
  counted = if closes.is_empty() { settled } else { rounds.defer_to_closes(settled, closes) }
  (record, largest) = contest.play(counted, is_ahead, places, end, measure)
  (careers, place_changes, lead_changes) = record.into_lists()
  largest_comeback = largest.map(found => Comeback<E> {
    entrant: by_id(counted.entrants, found.entrant),
    deficit: found.deficit,
    trailed_at: found.trailed_at,
    led_at: found.led_at,
  })

  Results { careers, place_changes, lead_changes, largest_comeback }
}

// The careers run to the end, and the place changes and lead changes are theirs. With rounds,
// places only change at closes.
pub spec fn Results.keep_to<E: Key + Ordered, S>(self, schedule: Schedule) -> Bool {
  opaque

  @careers.strictly_sorted((a, b) => a.entrant < b.entrant)
    and (every career in @careers { career.end() == schedule.end })
    and are_place_changes(@place_changes, @careers)
    and are_lead_changes(@lead_changes, @careers)
    and are_in_order(schedule.closes)
    and (schedule.closes.size == 0 or every at in @place_changes { schedule.closes.has(at) })
}

// There's a career for each entrant, which has the scores that were posted, as far as those count.
pub spec fn follow_by_rounds<E: Key, S: Copy + Owned>(
  all: [Career<E, S>],
  entrants: [E],
  postings: [Posting<S>],
  closes: [Moment],
) -> Bool {
  opaque

  all.size == entrants.size and every id, career in all {
    career.entrant == entrants[id] and every at: Moment {
      identical(career.score_at(at), latest_score(postings, id, as_of(at, closes)))
    }
  }
}
