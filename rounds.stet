// Which rounds a contest has, and how a change waits for its close. A calendar is the closes that
// the caller gave, in order and without repeats, and is none if they didn't ask for rounds.

part proofs/deferral

import ./ids { Id }
import ./ledger { Ledger, Posting, is_in_order, latest_score }
import ./proofs/chunks { chunks_of_sorted }
import ./spec/closes {
  are_closes_that_count, are_in_order, belongs_to, is_calendar_of, last_close_by,
}

pub fn calendar_of(given: [Moment]) -> List<Moment> {
  claim is_calendar_of(result, given)

  var calendar = given.sorted()
  calendar.dedup()
  calendar
}

// How many rounds had closed before a moment.
internal fn closed_before(closes: [Moment], at: Moment) -> Size {
  proved require are_in_order(closes)

  claim result <= closes.size and every i, close in closes { (i < result) == (close < at) }

  closes.partition_point(close => close < at)
}

// The close that a moment belongs to, which is the first at or after it.
internal fn close_of(closes: [Moment], at: Moment) -> Moment? {
  proved require are_in_order(closes)

  claim match result {
    some(close) => belongs_to(at, close, closes)
    none => every close in closes { close < at }
  }

  closes.get(closed_before(closes, at))
}

// The closes up to the end, and the end itself if a change comes after all of those.
internal fn closes_that_count(
  calendar: [Moment]?,
  last_change: Moment?,
  end: Moment,
) -> List<Moment> {
  proved require are_in_order(calendar else []) and (last_change else end) <= end

  claim are_closes_that_count(result, calendar, last_change, end)

  given = calendar else return []
  var closes = given.filter(close => close <= end)
  if last_change is some(at) and close_of(closes, at) is none { closes.push(end) }
  closes
}

// Dates each posting at the close that it belongs to, and keeps an entrant's last one in each
// round. So nothing that comes later sees a score between closes, or a round that had no changes.
internal fn defer_to_closes<E: Ordered, S: Copy + Owned>(
  take settled: Ledger<E, S>,
  closes: [Moment],
) -> Ledger<E, S> {
  proved require are_in_order(closes)
  proved require every posting in settled.postings {
    any close in closes { posting.at <= close }
  }

  claim identical(result.entrants, old settled.entrants)
    and every posting in result.postings { closes.has(posting.at) }
  claim every id in 0..result.entrants.size {
    every at: Moment {
      identical(
        latest_score(result.postings, id, at.micros()),
        latest_score(old settled.postings, id, last_close_by(at, closes)),
      )
    }
  } by {
    deferred_score(result.postings, old settled.postings, closes, id, at)
  }

  deferred = last_in_each_round(settled.postings, closes)
  settled.with_postings(deferred)
}

// A posting, and the close that it's waiting for.
type Pending<S> { close: Moment, posting: Posting<S> }

fn last_in_each_round<S: Copy + Owned>(
  postings: [Posting<S>],
  closes: [Moment],
) -> List<Posting<S>> {
  proved require are_in_order(closes)
  proved require every posting in postings {
    any close in closes { posting.at <= close }
  }

  claim are_deferred(result, postings, closes)

  var pending = postings.map(posting => Pending<S> {
    close: close_of(closes, posting.at) else panic("every change belongs to a close"),
    posting,
  })

  pending.sort_by(each => (each.close, each.posting.id, each.posting.at))
  prove are_pending(pending, postings, closes)
  chunks = pending.chunks_by(each => (each.close, each.posting.id))
  proof chunks_of_sorted(pending, each => (each.close, each.posting.id))
  prove every chunk in chunks {
    ends_its_round(
      Posting { ..chunk[chunk.size - 1].posting, at: chunk[0].close },
      postings,
      closes,
    )
  } by {
    chunk_ends_its_round(chunk, pending, postings, closes, chunk[0].close, chunk[0].posting.id)
  }

  kept = chunks.map(chunk => Posting { ..chunk[chunk.size - 1].posting, at: chunk[0].close })
  prove every each in pending {
    any posting in kept { posting.id == each.posting.id and posting.at == each.close }
  }

  kept
}
