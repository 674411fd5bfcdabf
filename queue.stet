// The entrants who are waiting for a place, with the best first.

import ./comparator { beats }
import ./ids { Id, by_id }
import ./spec/ranking { is_ordering }

// A heap can't drop an item from its middle, so an entrant whose score changes is queued again with
// a new ticket, and the candidate with the old one is dropped when it comes to the top.
pub data Candidate<S: Owned> { id: Id, score: S, ticket: Int }

// An entrant has a ticket while they're waiting. Every call has to pass the same comparator.
pub type Queue<S: Copy + Owned> {
  heap: Heap<Candidate<S>> = Heap(),
  tickets: List<Int?>,
  tickets_issued: Int = 0,

  // The score of each entrant who's waiting.
  pub readonly waiting: ProofOnly<List<S?>>,
}
  claim @waiting.size == @tickets.size
  claim every candidate in @heap.items() {
    candidate.id < @tickets.size
      and candidate.ticket <= @tickets_issued
      and if @tickets[candidate.id] == candidate.ticket {
        identical(@waiting[candidate.id], some(candidate.score))
      }
  }

  claim every id, ticket in @tickets {
    (ticket is none) == (@waiting[id] is none)
      and (ticket is none
        or any candidate in @heap.items() { candidate.id == id and ticket == candidate.ticket })
  }

  claim if @heap.items().first() is some(top) { @tickets[top.id] == top.ticket }

pub spec fn Queue.is_ordered(self, is_ahead: fn(S, S) -> Bool) -> Bool {
  opaque

  is_heap(@heap.items(), (a, b) => is_ahead(a.score, b.score))
}

pub fn Queue.new(entrants: Size) -> Queue<S> {
  claim result.waiting.size == entrants and every score in result.waiting { score is none }

  Queue {
    tickets: List.filled(entrants, none),
    waiting: proof_only(range_list(0, entrants).map(_ => none)),
  }
}

pub fn Queue.best(self) -> read Candidate<S>? {
  claim if result is some(best) {
    best.id < @waiting.size and identical(@waiting[best.id], some(best.score))
  } else {
    every score in @waiting { score is none }
  }

  @heap.peek()
}

pub proof fn Queue.best_is_unbeaten(self, is_ahead: fn(S, S) -> Bool) {
  claim if is_ordering(is_ahead) and @is_ordered(is_ahead) and @best() is some(best) {
    every other in @waiting {
      if other is some(score) { not is_ahead(score, best.score) }
    }
  }

  if is_ordering(is_ahead) and @is_ordered(is_ahead) {
    unfold @is_ordered(is_ahead)
    prove is_strict_weak_order(@heap.items(), (a, b) => is_ahead(a.score, b.score))
    heap_root_is_minimum(@heap.items(), (a, b) => is_ahead(a.score, b.score))
  }
}

// Adds an entrant, or gives a new score to one who's already waiting.
internal fn Queue.put(edit self, id: Id, take score: S, is_ahead: fn(S, S) -> Bool) {
  proved require id < @waiting.size

  claim identical(@waiting, (old @waiting).with_item_at(id, some(old score)))
  claim if is_ordering(is_ahead) and (old self).is_ordered(is_ahead) { @is_ordered(is_ahead) }

  count_ticket(edit @tickets_issued)
  by_id(edit @tickets, id) = @tickets_issued
  @waiting = proof_only(@waiting.with_item_at(id, some(score)))
  @heap.push(
    Candidate { id, score, ticket: @tickets_issued },
    (a, b) => beats(a.score, b.score, is_ahead),
  )
  drop_stale(edit @heap, @tickets, is_ahead)
}

internal fn Queue.remove(edit self, id: Id, is_ahead: fn(S, S) -> Bool) {
  proved require id < @waiting.size

  claim identical(@waiting, (old @waiting).with_item_at(id, none))
  claim if is_ordering(is_ahead) and (old self).is_ordered(is_ahead) { @is_ordered(is_ahead) }

  by_id(edit @tickets, id) = none
  @waiting = proof_only(@waiting.with_item_at(id, none))
  drop_stale(edit @heap, @tickets, is_ahead)
}

// This has a function of its own so that proved.stet can allow just its overflow, at 2^63 tickets.
pub fn count_ticket(edit issued: Int) { issued += 1 }

// Drops candidates from the top until one has its entrant's current ticket.
fn drop_stale<S: Copy + Owned>(
  edit heap: Heap<Candidate<S>>,
  tickets: [Int?],
  is_ahead: fn(S, S) -> Bool,
) {
  proved require every candidate in heap.items() { candidate.id < tickets.size }

  claim only_lost_stale(heap.items(), (old heap).items(), tickets)
  claim if heap.items().first() is some(top) { tickets[top.id] == top.ticket }
  claim if is_ordering(is_ahead)
      and is_heap((old heap).items(), (a, b) => is_ahead(a.score, b.score)) {
    is_heap(heap.items(), (a, b) => is_ahead(a.score, b.score))
  }

  while heap.peek() is some(top) and by_id(tickets, top.id) != top.ticket {
    decreases heap.size

    heap.pop((a, b) => beats(a.score, b.score, is_ahead))
  }
}

spec fn only_lost_stale<S: Copy + Owned>(
  left: [Candidate<S>],
  before: [Candidate<S>],
  tickets: [Int?],
) -> Bool {
  (every candidate in left {
    any other in before { identical(other, candidate) }
  })
    and every candidate in before {
      if tickets.get(candidate.id) == some(some(candidate.ticket)) {
        any other in left { identical(other, candidate) }
      }
    }
}
