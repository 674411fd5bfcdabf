// When a contest ends, and when its rounds close.

import ./ids { by_id }
import ./ledger { Ledger, Posting, Refused }
import ./rounds
import ./spec/closes { are_closes_of, are_in_order, end_of }
import ./spec/history { is_late }

// There's no end only if none was given and there are no changes. The closes are those that count,
// so there are none without rounds.
pub data Schedule { end: Moment?, closes: List<Moment> }

// Refuses the last change if it comes after the end.
internal fn Schedule.of<E: Key + Ordered + Copy + Owned, S>(
  settled: Ledger<E, S>,
  ends: Moment?,
  calendar: List<Moment>?,
) -> Schedule fails Refused<E> {
  spec postings = settled.postings

  proved require are_in_order(calendar else [])

  claim if succeeds {
    result.end == end_of(postings.last()?.at, ends, calendar)
      and are_closes_of(result.closes, postings.last()?.at, ends, calendar)
      and result.has_room_for(postings)
  }

  claim fails == (postings.last() is some(last) and is_late(last.at, ends))
  claim if fails refused {
    postings.last() is some(last)
      and refused.at == last.at
      and refused.entrant == settled.entrants[last.id]
      and refused.reason == :after_end
  }

  last = settled.postings.last() else {
    end = ends else return Schedule { end: none, closes: [] }
    return Schedule { end, closes: rounds.closes_that_count(calendar, none, end) }
  }

  end = ends else rounds.close_of(calendar else [], last.at) else last.at
  if last.at > end {
    fail Refused { at: last.at, entrant: by_id(settled.entrants, last.id), reason: :after_end }
  }

  Schedule { end, closes: rounds.closes_that_count(calendar, last.at, end) }
}

// No close or posting comes after the end, and with rounds, each posting has a close to wait for.
pub spec fn Schedule.has_room_for<S>(self, postings: [Posting<S>]) -> Bool {
  are_in_order(@closes)
    and (every close in @closes { @end is some(end) and close <= end })
    and every posting in postings {
      (@end is some(end) and posting.at <= end)
        and (@closes.size == 0 or any close in @closes { posting.at <= close })
    }
}

// Only a contest that has no entrants can do without an end.
pub spec fn Schedule.can_play<E: Ordered, S>(self, settled: Ledger<E, S>) -> Bool {
  @has_room_for(settled.postings) and (@end is not none or settled.entrants.size == 0)
}
