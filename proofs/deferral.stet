// Why each entrant's last posting in each round gives their score as of the last close.

part of rounds

// The posting is dated at a close, and has the score of the last one that belongs to that close.
spec fn ends_its_round<S: Copy + Owned>(
  kept: Posting<S>,
  all: [Posting<S>],
  closes: [Moment],
) -> Bool {
  any last in all {
    last.id == kept.id
      and identical(last.score, kept.score)
      and belongs_to(last.at, kept.at, closes)
      and is_latest(last, all, kept.at.micros())
  }
}

spec fn is_latest<S>(last: Posting<S>, all: [Posting<S>], time: Int) -> Bool {
  last.at.micros() <= time and every other in all {
    if other.id == last.id and other.at.micros() <= time { other.at <= last.at }
  }
}

spec fn are_deferred<S: Copy + Owned>(
  deferred: [Posting<S>],
  all: [Posting<S>],
  closes: [Moment],
) -> Bool {
  is_in_order(deferred)
    and (every kept in deferred { ends_its_round(kept, all, closes) })
    and every posting in all {
      any kept in deferred {
        kept.id == posting.id and belongs_to(posting.at, kept.at, closes)
      }
    }
}

proof fn latest_score_is_the_latest<S: Copy + Owned>(postings: [Posting<S>], id: Int, time: Int) {
  require is_in_order(postings)
  decreases postings.size

  claim every last in postings {
    if last.id == id and is_latest(last, postings, time) {
      identical(latest_score(postings, id, time), some(last.score))
    }
  }

  claim latest_score(postings, id, time) is none
    or any last in postings { last.id == id and is_latest(last, postings, time) }

  if postings.size > 0 {
    latest_score_is_the_latest(postings[..postings.size - 1], id, time)
  }
}

proof fn deferred_score<S: Copy + Owned>(
  deferred: [Posting<S>],
  all: [Posting<S>],
  closes: [Moment],
  id: Int,
  at: Moment,
) {
  require is_in_order(all), are_deferred(deferred, all, closes)

  spec time = last_close_by(at, closes)
  claim identical(latest_score(deferred, id, at.micros()), latest_score(all, id, time))

  latest_score_is_the_latest(deferred, id, at.micros())
  latest_score_is_the_latest(all, id, time)
  prove every posting in all {
    if posting.id == id and posting.at.micros() <= time {
      any kept in deferred { kept.id == id and posting.at <= kept.at <= at }
    }
  }

  if deferred.first_where(kept => kept.id == id and is_latest(kept, deferred, at.micros()))
      is some(kept) {
    prove ends_its_round(kept, all, closes)
  }
}

// These are all the postings, each with its close.
spec fn are_pending<S: Copy + Owned>(
  pending: [Pending<S>],
  all: [Posting<S>],
  closes: [Moment],
) -> Bool {
  (every each in pending {
    belongs_to(each.posting.at, each.close, closes)
      and any posting in all { identical(posting, each.posting) }
  })
    and every posting in all {
      any each in pending { identical(posting, each.posting) }
    }
}

proof fn chunk_ends_its_round<S: Copy + Owned>(
  chunk: [Pending<S>],
  pending: [Pending<S>],
  all: [Posting<S>],
  closes: [Moment],
  close: Moment,
  id: Id,
) {
  require are_pending(pending, all, closes)
  require pending.sorted(
    (a, b) => (a.close, a.posting.id, a.posting.at) < (b.close, b.posting.id, b.posting.at)
  )
  require chunk.size > 0,
    identical(chunk, pending.filter(each => (each.close, each.posting.id) == (close, id)))

  spec last = chunk[chunk.size - 1].posting
  claim ends_its_round(Posting { ..last, at: close }, all, closes)

  // A score that has its own `==` needs this, in an importer who proves our claims again.
  prove any each in pending { identical(each, chunk[chunk.size - 1]) }

  // The entrant's postings up to this close are in this chunk or an earlier round.
  prove every each in pending {
    if each.posting.at <= close and each.posting.id == id { each.posting.at <= last.at }
  }
}
