// Lets whoever got there first win a tie. Each score is marked with how long it's been held, the
// contest is played with those, and then the marks are taken off. So a contest whose ties are
// shared doesn't pay for any of this.

part spec/seniority, proofs/seniority, proofs/ties

import ./career { Career }
import ./chronicle { LeadChange }
import ./comeback { Comeback }
import ./ids { Id, by_id }
import ./ledger {
  Change, Ledger, Posting, is_in_order, is_ledger_of, last_posted_score, latest_score,
  latest_score_steps, nothing_is_later, score_after,
}
import ./ranks { Rank }
import ./results { Results, follow_by_rounds }
import ./schedule { Schedule }
import ./score { Score }
import ./spec/closes { as_of }
import ./spec/comebacks { is_comeback, leading_measurement_at, names_largest_comeback }
import ./spec/history {
  are_careers_of, are_fresh, are_lead_changes, are_place_changes, are_ranked, count_above,
  is_lead_change, scores_at,
}
import ./spec/ranking { count_ahead, is_ordering }

// Who ranks higher when two scores tie by the comparator: neither, or whoever has had theirs for
// longer. Entrants who got theirs at the same moment share a rank either way.
pub type Ties = shared | earliest_wins

// A score, and the moment since which its entrant has had it.
data Held<S> { score: S, since: Moment }

// Plays the contest as `Results.of` does, but the earliest wins a tie.
internal fn play_breaking_ties<E: Key + Ordered + Copy + Owned, S: Score>(
  take settled: Ledger<E, S>,
  schedule: Schedule,
  is_ahead: fn(S, S) -> Bool,
  places: Rank,
  measure: fn(S) -> Int,
) -> Results<E, S> {
  spec plain = old settled

  proved require schedule.can_play(settled)

  claim result.keep_to(schedule)

  // The scores and ranks are right for whichever changes the ledger was settled from.
  claim every changes: List<Change<E, S>> {
    if is_ledger_of(plain, changes) {
      are_careers_of(result.careers, changes, schedule.closes)
        and if is_ordering(is_ahead) {
          are_ranked(result.careers, changes, schedule.closes, is_ahead, places, :earliest_wins)
        }
    }
  }

  claim if is_ordering(is_ahead) {
    names_largest_comeback(result.largest_comeback, result.careers, measure)
  }

  held = with_seniority(settled)
  spec postings = held.postings
  played = Results.of(
    held,
    schedule,
    (a, b) => outranks(a, b, is_ahead),
    places,
    each => measure(each.score),
  )

  spec marked = played
  found = without_seniority(played)
  proof ties_are_broken(found, marked, plain, postings, schedule, is_ahead, places, measure)
  found
}

// The better score ranks higher, and of two that tie, the one that has been held for longer.
fn outranks<S: Copy + Owned>(a: Held<S>, b: Held<S>, is_ahead: fn(S, S) -> Bool) -> Bool {
  is_ahead(a.score, b.score) or (a.since < b.since and not is_ahead(b.score, a.score))
}

// Gives each posting's score the moment since which its entrant has had it.
fn with_seniority<E: Ordered, S: Score>(take settled: Ledger<E, S>) -> Ledger<E, Held<S>> {
  claim identical(result.entrants, old settled.entrants)
    and have_seniority(result.postings, old settled.postings)

  var latest = List<Held<S>?>.filled(settled.entrants.size, none)
  var postings = List<Posting<Held<S>>>()
  for done, posting in settled.postings {
    invariant have_seniority(postings, settled.postings[..done])
    invariant latest.size == settled.entrants.size
      and every id in 0..latest.size { identical(latest[id], last_posted_score(postings, id)) }

    proof nothing_is_later(postings, posting.id, posting.at.micros() - 1)
    held = held_after(by_id(latest, posting.id), posting)
    by_id(edit latest, posting.id) = held
    postings.push(Posting { at: posting.at, id: posting.id, score: held })
  }

  settled.with_postings(postings)
}

// What an entrant holds after a posting, given what they held before it.
fn held_after<S: Score>(before: Held<S>?, posting: Posting<S>) -> Held<S> {
  // A type's own `==` may ignore a figure, so the figures are compared.
  if before is some(held) and held.score.figures() == posting.score.figures() {
    Held { score: posting.score, since: held.since }
  } else {
    Held { score: posting.score, since: posting.at }
  }
}

// The same results, with just the scores and not how long they were held.
fn without_seniority<E: Key, S: Copy + Owned>(take played: Results<E, Held<S>>) -> Results<E, S> {
  claim are_plain_results(result, old played)

  Results { careers, place_changes, lead_changes, largest_comeback } = take played
  var plain = List<Career<E, S>>()
  for career in take careers { plain.push(career.map_scores(held => held.score)) }

  Results { careers: plain, place_changes, lead_changes, largest_comeback }
}
