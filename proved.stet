// The rules in SPEC.md, from the caller's changes to the answers that they get. This file is only
// here for its proofs.

part proofs/laws

import sorted

import ./ledger { effects_at, problem, score_after }
import ./misuse
import ./queue
import ./seniority { have_same_figures, held_since }
import ./spec/closes { are_closes_of, are_same_calendar, as_of, end_of, is_calendar_of }
import ./spec/comebacks { names_largest_comeback }
import ./spec/history {
  are_careers_of, are_fresh, are_lead_changes, are_place_changes, are_ranked, are_standings,
  count_above, is_above, is_late, is_lead_change, last_change,
}
import ./spec/ranking { is_ordering }
import ./standings {
  Career, Change, Effect, History, LeadChange, Rank, Refused, Score, Standing, Ties, first_figure,
}

// The standings at any moment equal a fresh ranking of all the changes up to then, or with rounds,
// up to the last close by then. This returns the closes too.
pub fn standings_are_a_fresh_ranking<E: Key + Ordered + Copy + Owned, S: Score>(
  changes: [Change<E, S>],
  is_ahead: fn(S, S) -> Bool,
  places: Rank,
  ends: Moment?,
  measure: fn(S) -> Int,
  closes: [Moment]?,
  ties: Ties,
  at: Moment,
) -> (List<Standing<E, S>>, List<Moment>) fails Refused<E> {
  claim if succeeds { are_closes_of(result.1, last_change(changes), ends, closes) }
  claim if succeeds {
    result.0.strictly_sorted((a, b) => (a.rank, a.entrant) < (b.rank, b.entrant))
  }

  // Each row has its entrant's score, and a rank in the top places that counts who's above them.
  claim if succeeds and is_ordering(is_ahead) {
    spec time = as_of(at, result.1)
    every row in result.0 {
      identical(some(row.score), score_after(changes, row.entrant, time))
        and row.rank == entrants_above(row.entrant, changes, time, is_ahead, ties) + 1
        and row.rank <= places
    }
  }

  // Everyone who's in the top places has a row.
  claim if succeeds and is_ordering(is_ahead) {
    spec time = as_of(at, result.1)
    every change in changes {
      if score_after(changes, change.entrant, time) is not none {
        entrants_above(change.entrant, changes, time, is_ahead, ties) >= places
          or any row in result.0 { row.entrant == change.entrant }
      }
    }
  }

  history = History.of(changes, is_ahead, places, ends, measure, closes, ties)
  proof careers_count_entrants(history.careers, changes, history.closes, at, is_ahead, ties)
  (history.standings_at(at), history.closes)
}

// How many different entrants are above this one, after the changes up to a time.
spec fn entrants_above<E: Key + Ordered + Copy + Owned, S: Score>(
  entrant: E,
  changes: [Change<E, S>],
  time: Int,
  is_ahead: fn(S, S) -> Bool,
  ties: Ties,
) -> Int {
  distinct_entrants(changes).count(other => is_above(other, entrant, changes, time, is_ahead, ties))
}

spec fn distinct_entrants<E: Key + Ordered + Copy + Owned, S: Score>(
  changes: [Change<E, S>],
) -> List<E> {
  claim result.all_distinct(entrant => entrant)
  claim every entrant in result { changes.any(change => change.entrant == entrant) }
  claim every change in changes { result.has(change.entrant) }

  last = changes.last() else return []
  others = distinct_entrants(changes[..changes.size - 1])
  if others.has(last.entrant) { others } else { others + [last.entrant] }
}

// Tied leaders share the spell. An entrant is in a spell at the top just when nobody is above them,
// however few places are followed, and `time_on_top` claims to count all of that time.
pub fn tied_leaders_share_the_spell<E: Key + Ordered + Copy + Owned, S: Score>(
  changes: [Change<E, S>],
  is_ahead: fn(S, S) -> Bool,
  places: Rank,
  ends: Moment?,
  measure: fn(S) -> Int,
  closes: [Moment]?,
  ties: Ties,
  at: Moment,
) -> History<E, S> fails Refused<E> {
  claim if succeeds and is_ordering(is_ahead) {
    every career in result.careers {
      career.spells.any(spell => spell.rank == 1 and spell.covers(at))
        == is_unbeaten(career.entrant, changes, as_of(at, result.closes), is_ahead, ties)
    }
  }

  history = History.of(changes, is_ahead, places, ends, measure, closes, ties)
  proof if is_ordering(is_ahead) {
    leaders_are_the_unbeaten(history.careers, changes, history.closes, at, is_ahead, places, ties)
  }

  history
}

spec fn is_unbeaten<E: Key, S: Score>(
  entrant: E,
  changes: [Change<E, S>],
  time: Int,
  is_ahead: fn(S, S) -> Bool,
  ties: Ties,
) -> Bool {
  score_after(changes, entrant, time) is not none and every change in changes {
    not is_above(change.entrant, entrant, changes, time, is_ahead, ties)
  }
}

// Nobody ever ranks above an entrant whose score beats theirs, or even level with them.
pub fn a_better_score_ranks_higher<E: Key + Ordered + Copy + Owned, S: Score>(
  changes: [Change<E, S>],
  is_ahead: fn(S, S) -> Bool,
  places: Rank,
  ends: Moment?,
  measure: fn(S) -> Int,
  closes: [Moment]?,
  ties: Ties,
  at: Moment,
) -> History<E, S> fails Refused<E> {
  claim if succeeds and is_ordering(is_ahead) {
    every a in result.careers {
      every b in result.careers {
        if a.score_at(at) is some(of_a) and b.score_at(at) is some(of_b) and is_ahead(of_a, of_b) {
          is_placed_before(a, b, at)
        }
      }
    }
  }

  history = History.of(changes, is_ahead, places, ends, measure, closes, ties)
  proof if is_ordering(is_ahead) {
    ranks_follow_who_is_above(history.careers, changes, history.closes, at, is_ahead, places, ties)
  }

  history
}

// If b is in the top places, then so is a, and at a better rank.
spec fn is_placed_before<E, S>(a: Career<E, S>, b: Career<E, S>, at: Moment) -> Bool {
  if b.rank_at(at) is some(of_b) { a.rank_at(at) is some(of_a) and of_a < of_b }
}

// If the earliest wins, drawing level with someone who got there first never takes or shares their
// place. This doesn't rely on `held_since`, so it would show a mistake there.
pub fn drawing_level_takes_no_place<E: Key + Ordered + Copy + Owned, S: Score>(
  changes: [Change<E, S>],
  is_ahead: fn(S, S) -> Bool,
  places: Rank,
  ends: Moment?,
  measure: fn(S) -> Int,
  closes: [Moment]?,
  earlier: Moment,
  at: Moment,
) -> History<E, S> fails Refused<E> {
  claim if succeeds and is_ordering(is_ahead) {
    spec now = as_of(at, result.closes)
    every a in result.careers {
      every b in result.careers {
        if a.score_at(at) is some(of_a)
            and b.score_at(at) is some(of_b)
            and not is_ahead(of_b, of_a)
            and got_there_first(a.entrant, b.entrant, changes, earlier.micros(), now) {
          is_placed_before(a, b, at)
        }
      }
    }
  }

  history = History.of(changes, is_ahead, places, ends, measure, closes, :earliest_wins)
  proof if is_ordering(is_ahead) {
    now = as_of(at, history.closes)
    ranks_follow_who_is_above(
      history.careers, changes, history.closes, at, is_ahead, places, :earliest_wins,
    )
    prove every a in history.careers {
      every b in history.careers {
        if b.score_at(at) is not none
            and got_there_first(a.entrant, b.entrant, changes, earlier.micros(), now) {
          held_since(changes, a.entrant, now) < held_since(changes, b.entrant, now)
        }
      }
    } by {
      held_since_is_the_last_difference(changes, a.entrant, earlier.micros(), now)
      held_since_is_the_last_difference(changes, b.entrant, earlier.micros(), now)
    }
  }

  history
}

// At an earlier time, a already had the score that they've kept until now, and b didn't have
// theirs.
spec fn got_there_first<E: Key, S: Score>(
  a: E,
  b: E,
  changes: [Change<E, S>],
  earlier: Int,
  now: Int,
) -> Bool {
  earlier <= now
    and (every time in earlier..=now { had_same_score(a, changes, time, now) })
    and not had_same_score(b, changes, earlier, now)
}

spec fn had_same_score<E: Key, S: Score>(
  entrant: E,
  changes: [Change<E, S>],
  time: Int,
  now: Int,
) -> Bool {
  have_same_figures(score_after(changes, entrant, time), score_after(changes, entrant, now))
}

// A call that doesn't mention ties shares them, so the scores alone decide its ranks.
pub fn ties_are_usually_shared<E: Key + Ordered + Copy + Owned, S: Score>(
  changes: [Change<E, S>],
  is_ahead: fn(S, S) -> Bool,
  places: Rank,
  ends: Moment?,
  measure: fn(S) -> Int,
  closes: [Moment]?,
) -> History<E, S> fails Refused<E> {
  claim if succeeds and is_ordering(is_ahead) { are_fresh(result.careers, is_ahead, places) }

  History.of(changes, is_ahead, places, ends, measure, closes)
}

// No points are lost or made up. If all the changes are additions of Ints, an entrant has a score
// once their first one counts, and it's the plain sum of those that do.
pub fn points_add_up<E: Key + Ordered + Copy + Owned>(
  changes: [Change<E, Int>],
  is_ahead: fn(Int, Int) -> Bool,
  places: Rank,
  ends: Moment?,
  measure: fn(Int) -> Int,
  closes: [Moment]?,
  ties: Ties,
  at: Moment,
) -> History<E, Int> fails Refused<E> {
  proved require every change in changes { change.effect is :add(_) }

  claim if succeeds {
    every career in result.careers {
      is_plain_sum(career.score_at(at), changes, career.entrant, as_of(at, result.closes))
    }
  }

  history = History.of(changes, is_ahead, places, ends, measure, closes, ties)
  spec time = as_of(at, history.closes)
  prove every career in history.careers {
    is_plain_sum(score_after(changes, career.entrant, time), changes, career.entrant, time)
  } by {
    additions_make_a_sum(changes, career.entrant, time)
  }

  history
}

spec fn is_plain_sum<E: Key>(
  score: Int?,
  changes: [Change<E, Int>],
  entrant: E,
  time: Int,
) -> Bool {
  own = changes.filter(change => change.entrant == entrant and change.at.micros() <= time)
  if own.size == 0 { score is none } else { score == own.sum(change => points(change.effect)) }
}

spec fn points(effect: Effect<Int>) -> Int {
  if effect is :add(amount) { amount } else { 0 }
}

// Without a measure, the largest comeback is measured in the first figure.
pub fn the_usual_measure_is_the_first_figure<E: Key + Ordered + Copy + Owned, S: Score>(
  changes: [Change<E, S>],
  is_ahead: fn(S, S) -> Bool,
  places: Rank,
  ends: Moment?,
  closes: [Moment]?,
  ties: Ties,
) -> History<E, S> fails Refused<E> {
  claim if succeeds and is_ordering(is_ahead) {
    names_largest_comeback(result.largest_comeback, result.careers, first_figure)
  }

  History.of(changes, is_ahead, places, ends, closes: closes, ties: ties)
}

// A measure never changes a rank, a spell or a lead change.
pub fn a_measure_only_affects_the_comeback<E: Key + Ordered + Copy + Owned, S: Score>(
  changes: [Change<E, S>],
  is_ahead: fn(S, S) -> Bool,
  places: Rank,
  ends: Moment?,
  measure: fn(S) -> Int,
  other_measure: fn(S) -> Int,
  closes: [Moment]?,
  ties: Ties,
) -> (History<E, S>, History<E, S>) fails Refused<E> {
  claim if succeeds and is_ordering(is_ahead) {
    have_same_ranks(result.0.careers, result.1.careers)
      and (every id, career in result.0.careers { career.spells == result.1.careers[id].spells })
      and result.0.place_changes == result.1.place_changes
      and identical(result.0.lead_changes, result.1.lead_changes)
  }

  one = History.of(changes, is_ahead, places, ends, measure, closes, ties)
  other = History.of(changes, is_ahead, places, ends, other_measure, closes, ties)
  proof if is_ordering(is_ahead) {
    closes_are_unique(one.closes, other.closes, last_change(changes), ends, closes)
    changes_decide_ranks(one.careers, other.careers, changes, one.closes, is_ahead, places, ties)
    ranks_decide_place_changes(one.place_changes, other.place_changes, one.careers, other.careers)
    ranks_decide_lead_changes(one.lead_changes, other.lead_changes, one.careers, other.careers)
    prove every id, career in one.careers { career.spells == other.careers[id].spells } by {
      career.ranks_decide_spells(other.careers[id])
    }
  }

  (one, other)
}

// They're the same entrants, with the same rank at every moment.
spec fn have_same_ranks<E: Key, S: Score>(a: [Career<E, S>], b: [Career<E, S>]) -> Bool {
  a.size == b.size and every id, career in a {
    career.entrant == b[id].entrant and every at: Moment { career.rank_at(at) == b[id].rank_at(at) }
  }
}

pub type Answer<E: Key + Ordered + Copy + Owned, S: Score> =
  | accepted(History<E, S>)
  | refused(Refused<E>)

fn answer<E: Key + Ordered + Copy + Owned, S: Score>(
  changes: [Change<E, S>],
  is_ahead: fn(S, S) -> Bool,
  places: Rank,
  ends: Moment?,
  measure: fn(S) -> Int,
  closes: [Moment]?,
  ties: Ties,
) -> Answer<E, S> {
  :accepted(History.of(changes, is_ahead, places, ends, measure, closes, ties) catch refused {
    return :refused(refused)
  })
}

// Listing the changes or the closes in another order gives the very same history, or the very same
// refusal.
pub fn order_of_changes_is_ignored<E: Key + Ordered + Copy + Owned, S: Score>(
  changes: [Change<E, S>],
  reordered: [Change<E, S>],
  is_ahead: fn(S, S) -> Bool,
  places: Rank,
  ends: Moment?,
  measure: fn(S) -> Int,
  closes: [Moment]?,
  reordered_closes: [Moment]?,
  ties: Ties,
) -> (Answer<E, S>, Answer<E, S>) {
  proved require is_permutation(changes, reordered) and are_same_calendar(closes, reordered_closes)

  claim identical(result.0, result.1)

  proof ledger.only_one_settlement(changes, reordered)
  proof only_one_calendar(closes else [], reordered_closes else [])
  (
    answer(changes, is_ahead, places, ends, measure, closes, ties),
    answer(reordered, is_ahead, places, ends, measure, reordered_closes, ties),
  )
}

// Rounds never change a refusal, or whether there is one.
pub fn rounds_keep_refusals<E: Key + Ordered + Copy + Owned, S: Score>(
  changes: [Change<E, S>],
  is_ahead: fn(S, S) -> Bool,
  places: Rank,
  ends: Moment?,
  measure: fn(S) -> Int,
  closes: [Moment],
  ties: Ties,
) -> (Answer<E, S>, Answer<E, S>) {
  claim if result.0 is :refused(_) or result.1 is :refused(_) { identical(result.0, result.1) }

  (
    answer(changes, is_ahead, places, ends, measure, closes, ties),
    answer(changes, is_ahead, places, ends, measure, none, ties),
  )
}

// How ties are settled never changes a refusal, or whether there is one.
pub fn ties_keep_refusals<E: Key + Ordered + Copy + Owned, S: Score>(
  changes: [Change<E, S>],
  is_ahead: fn(S, S) -> Bool,
  places: Rank,
  ends: Moment?,
  measure: fn(S) -> Int,
  closes: [Moment]?,
) -> (Answer<E, S>, Answer<E, S>) {
  claim if result.0 is :refused(_) or result.1 is :refused(_) { identical(result.0, result.1) }

  (
    answer(changes, is_ahead, places, ends, measure, closes, :shared),
    answer(changes, is_ahead, places, ends, measure, closes, :earliest_wins),
  )
}

// Rounds never change the final standings, which are those at the end or at any later moment.
pub fn rounds_keep_the_final_standings<E: Key + Ordered + Copy + Owned, S: Score>(
  changes: [Change<E, S>],
  is_ahead: fn(S, S) -> Bool,
  places: Rank,
  ends: Moment?,
  measure: fn(S) -> Int,
  closes: [Moment],
  ties: Ties,
  at: Moment,
) -> (List<Standing<E, S>>, List<Standing<E, S>>) fails Refused<E> {
  proved require (end_of(last_change(changes), ends, closes) else at) <= at

  claim if succeeds and is_ordering(is_ahead) { identical(result.0, result.1) }

  one = History.of(changes, is_ahead, places, ends, measure, closes, ties)
  other = History.of(changes, is_ahead, places, ends, measure, ties: ties)
  (by_rounds, without) = (one.standings_at(at), other.standings_at(at))
  proof if is_ordering(is_ahead) {
    every_change_counts_by_the_end(changes, ends, closes, one.closes, at)
    final_ranks_stand(one.careers, other.careers, changes, one.closes, at, is_ahead, places, ties)
    careers_decide_standings(by_rounds, without, one.careers, other.careers, at)
  }

  (by_rounds, without)
}

// An entrant's count of rounds at a rank is the number of closes at which the standings show them
// there.
pub fn rounds_are_counted_as_the_standings_show<E: Key + Ordered + Copy + Owned, S: Score>(
  history: History<E, S>,
  entrant: E,
  rank: Rank,
) -> Bool {
  claim result

  var shown = 0
  for close in history.closes {
    rows = history.standings_at(close)
    if rows.any(row => row.entrant == entrant and row.rank == rank) { shown += 1 }
  }

  history.rounds_at_rank(entrant, rank) == shown
}

// Working out a history ends, and it doesn't panic unless the package is misused.
pub fn only_misuse_panics<E: Key + Ordered + Copy + Owned, S: Score>(
  changes: [Change<E, S>],
  is_ahead: fn(S, S) -> Bool,
  places: Rank,
  ends: Moment?,
  measure: fn(S) -> Int,
  closes: [Moment]?,
  ties: Ties,
) -> History<E, S> fails Refused<E> {
  claim terminates
  claim never panics except [
    misuse.comparator_is_not_strict,
    misuse.scores_beat_each_other,
    misuse.comparator_is_not_an_ordering,
    misuse.figures_are_missing,
    queue.count_ticket,
    sorted.SortedMap.count_one_more,
  ]

  History.of(changes, is_ahead, places, ends, measure, closes, ties)
}

// No question about a history panics.
pub fn questions_never_panic<E: Key + Ordered + Copy + Owned, S: Score>(
  history: History<E, S>,
  entrant: E,
  rank: Rank,
  at: Moment,
) {
  claim never panics

  _ = (history.standings_at(at), history.leaders_at(at), history.spells_at_rank(rank))
  _ = (history.longest_leaders(), history.winner())
  _ = (history.round_of(at), history.rounds_at_rank(entrant, rank), history.rounds_on_top(entrant))
  _ = (history.most_rounds_on_top(), history.longest_runs())

  career = history.career_of(entrant) else return
  _ = (career.score_at(at), career.rank_at(at), career.best_rank())
  _ = (career.time_at_rank(rank), career.time_on_top())
}
