// Turns a list of dated score changes into the history of the top places: who led and when, each
// entrant's spells at each rank, and the standings at any moment.
//
//     history = History.of(changes, (a, b) => a > b, places: 3)

pub module

// A function that has a `proved require` is never `pub`, even in a private module. If it were, each
// importer would have to prove it again with their own types, and most of our claims with it.
//
// An importer's release can't use our claims for a guard in generic code. So where only a claim
// rules out a failure, the code panics explicitly, and proved.stet claims that it never does.
must only panic explicitly
must terminate

part proofs/standings

import ./career as careers
import ./chronicle
import ./comeback
import ./ids { by_id }
import ./ledger { Ledger, is_first_problem, is_ledger_of, problem }
import ./misuse
import ./rank_index { RankIndex }
import ./ranks
import ./results { Results, follow_by_rounds }
import ./round_counts { is_run_of, start_apart }
import ./rounds
import ./schedule { Schedule }
import ./score as scores
import ./seniority
import ./spec/closes { are_closes_of, are_in_order, are_same_calendar, as_of, belongs_to, end_of }
import ./spec/comebacks { names_largest_comeback }
import ./spec/history {
  are_careers_of, are_fresh, are_lead_changes, are_place_changes, are_ranked, are_standings,
  count_above, has_led_longest, has_led_most_rounds, has_rank, is_ahead_for_good, is_end,
  is_last_and_late, is_late, is_run, length, last_change, leads_alone, lists_just, scores_at,
}
import ./spec/ranking { count_ahead, is_ordering }
import ./spell_index { SpellIndex, Tenure }

// Int and Duration are Scores. For your own type, give `figures(self) -> List<Int>`, and
// `from_figures(figures: [Int]) -> Self?` to undo it.
pub trait Score = scores.Score

pub type Change<E, S> = ledger.Change<E, S>
pub type Effect<S> = ledger.Effect<S>
pub type Refused<E> = ledger.Refused<E>
pub type Reason = ledger.Reason
pub type Rank = ranks.Rank
pub type Career<E, S> = careers.Career<E, S>
pub type Spell = careers.Spell
pub type LeadChange<E> = chronicle.LeadChange<E>
pub type Comeback<E> = comeback.Comeback<E>
pub type Run<E> = round_counts.Run<E>
pub type Ties = seniority.Ties

pub data Standing<E, S> { rank: Rank, entrant: E, score: S }

pub data Winner<E> { entrant: E, ahead_since: Moment }

// E identifies an entrant, as a Text or an Int does, and S is a Score. Wherever entrants tie,
// they're listed in the order of E's `<`.
pub type History<E: Key + Ordered + Copy + Owned, S: Copy + Owned> {
  // One for each entrant who has a change, in order of entrant.
  pub readonly careers: List<Career<E, S>>,

  // The moments at which somebody entered, left or changed rank in the top places, in order.
  pub readonly place_changes: List<Moment>,

  // The moments at which the set of leaders changed, in order. The first is the opening lead.
  pub readonly lead_changes: List<LeadChange<E>>,

  // The largest deficit from which anyone came back to lead, alone or tied. Of equal ones, it's the
  // first to be completed. It's none if nobody led after having been behind.
  pub readonly largest_comeback: Comeback<E>?,

  // The moments at which rounds closed, in order. There are none unless rounds were asked for.
  pub readonly closes: List<Moment>,

  index: SpellIndex,
  by_rank: RankIndex,

  // Just the spells at the top, so that finding the leaders doesn't take a look at anyone else.
  leads: SpellIndex,
}
  claim @careers.strictly_sorted((a, b) => a.entrant < b.entrant)

  // A moment is recorded if somebody's place changed then, and only if it did.
  claim are_place_changes(@place_changes, @careers)

  // A lead change is recorded if somebody gained or lost the lead, and says just who did.
  claim are_lead_changes(@lead_changes, @careers)

  // With rounds, places only change at closes.
  claim are_in_order(@closes)
  claim @closes.size == 0 or every at in @place_changes { @closes.has(at) }

  claim is_index_of(@index.tenures, @careers)
  claim @by_rank.is_for(@index.tenures)
  claim is_permutation(@leads.tenures, @index.tenures.filter(tenure => tenure.spell.rank == 1))

// Works out the history from changes in any order. An entrant takes part from their first change.
//
// `is_ahead(a, b)` says whether score a beats score b. It has to order scores as a sort's
// comparator does, and two scores tie if neither beats the other. It's a panic if a score beats
// itself, or if two that are compared beat each other. Ranks from 1 to `places`, which has to be at
// least 1, are followed however many entrants share them. The contest ends at `ends`, or else at
// its last change.
//
// A deficit is the distance between the `measure` of the leader's whole score and of the entrant's.
// Give one whenever the comparator doesn't rank by the first figure. It only affects the largest
// comeback, and nothing checks that it agrees with the comparator.
//
// `closes` divides the contest into rounds, and can be in any order. A change is still applied at
// its own moment, but only counts from the first close at or after that. Without `ends`, the
// contest ends at the close that its last change belongs to, if there is one. Closes after the end
// are ignored, and if a change comes after all that are left, the end closes one more round.
//
// With `ties: :earliest_wins`, whoever has had their score for longer wins a tie. They've had it
// since it last became different in any figure, or else since their first change, and that's the
// change's own moment even with rounds. Those who got theirs at the same moment still share a rank.
pub fn History.of<E: Key + Ordered + Copy + Owned, S: Score>(
  changes: [Change<E, S>],
  is_ahead: fn(S, S) -> Bool,
  places: Rank,
  ends: Moment? = none,
  measure: fn(S) -> Int = first_figure,
  closes: [Moment]? = none,
  ties: Ties = :shared,
) -> History<E, S> fails Refused<E> {
  // The closes that count are those up to the end, and the end too if a change comes after them.
  claim if succeeds {
    are_closes_of(result.closes, last_change(changes), ends, closes)
  }

  // Each entrant has a career, which at every moment has the score that their changes make. With
  // rounds, those are the changes up to the last close.
  claim if succeeds { are_careers_of(result.careers, changes, result.closes) }

  // At every moment, each entrant's rank is what a fresh ranking of those scores would give.
  claim if succeeds and is_ordering(is_ahead) {
    are_ranked(result.careers, changes, result.closes, is_ahead, places, ties)
  }

  // Where ties are shared, the scores alone decide it.
  claim if succeeds and is_ordering(is_ahead) and ties == :shared {
    are_fresh(result.careers, is_ahead, places)
  }

  // The comeback is from a deficit that really stood in that measure, by someone who led later, and
  // none was larger.
  claim if succeeds and is_ordering(is_ahead) {
    names_largest_comeback(result.largest_comeback, result.careers, measure)
  }

  // The final spells run to the end that's given, or else to the last change or its close.
  claim if succeeds {
    every career in result.careers { is_end(career.end(), changes, ends, closes) }
  }

  // The changes are accepted unless one has a problem or comes too late.
  claim succeeds == every change in changes {
    problem(changes, change.entrant, change.at) is none and not is_late(change.at, ends)
  }

  claim if fails refused {
    is_first_problem(refused, changes) or is_last_and_late(refused, changes, ends)
  }

  calendar = closes.map(rounds.calendar_of)
  settled = ledger.settle(changes)
  spec plain = settled
  proof schedule_carries_over(settled, calendar, changes, closes, ends)

  // From here on, nothing sees the caller's lists, so their order can't affect the answer.
  schedule = Schedule.of(settled, ends, calendar)
  found = match ties {
    :shared => Results.of(settled, schedule, is_ahead, places, measure)
    :earliest_wins => seniority.play_breaking_ties(settled, schedule, is_ahead, places, measure)
  }

  proof if ties == :shared {
    ties_are_shared(found.careers, plain, changes, schedule.closes, is_ahead, places)
  }

  History.indexed(found, schedule)
}

// The measure of deficits, unless the caller gives another.
pub fn first_figure<S: Score>(score: S) -> Int {
  claim result == score.figures()[0]

  score.figures().first() else misuse.figures_are_missing<S>()
}

// Adds the indexes that let a question be answered by a search.
fn History.indexed(take found: Results<E, S>, take schedule: Schedule) -> History<E, S> {
  proved require found.keep_to(schedule)

  claim identical(result.careers, old found.careers) and result.closes == old schedule.closes
  claim identical(result.largest_comeback, old found.largest_comeback)
  claim every career in result.careers { career.end() == old schedule.end }

  index = index_spells(found.careers)
  by_rank = RankIndex.of(index.tenures)
  leads = SpellIndex.of(by_rank.find(1, index.tenures))
  History {
    careers: take found.careers,
    place_changes: take found.place_changes,
    lead_changes: take found.lead_changes,
    largest_comeback: take found.largest_comeback,
    closes: take schedule.closes,
    index,
    by_rank,
    leads,
  }
}

fn index_spells<E, S>(all: [Career<E, S>]) -> SpellIndex {
  claim is_index_of(result.tenures, all)

  var tenures = List<Tenure>()
  for id, career in all {
    invariant is_index_of(tenures, all[..id])

    spec earlier = tenures
    for done, spell in career.spells {
      invariant tenures == earlier + career.spells[..done].map(each => Tenure { id, spell: each })

      tenures.push(Tenure { id, spell })
    }
  }

  SpellIndex.of(tenures)
}

// None if the entrant has no changes.
pub fn History.career_of(self, entrant: E) -> read Career<E, S>? {
  claim (result is none) == not @careers.any(career => career.entrant == entrant)
  claim every career in @careers {
    if career.entrant == entrant { identical(result, some(career)) }
  }

  career = try @careers.get(@careers.partition_point(career => career.entrant < entrant))
  if career.entrant == entrant { career } else { none }
}

// The top places, best first, after all the changes up to and including that moment. With rounds,
// this and every other question about a moment is answered as of the last close at or before it.
pub fn History.standings_at(self, at: Moment) -> List<Standing<E, S>> {
  // There's a row for everyone who has a rank, with that rank and their score, and no other.
  claim are_standings(result, @careers, at)

  tenures = @index.covering(at).sorted_by(tenure => (tenure.spell.rank, tenure.id))
  proof sorted_tenures_are_the_ranked(tenures, @index.tenures, @careers, at)
  tenures.map(tenure => {
    career = by_id(@careers, tenure.id)
    score = career.score_at(at) else panic("an entrant who has a rank has a score")
    Standing { rank: tenure.spell.rank, entrant: career.entrant, score }
  })
}

// Every spell at a rank, with its entrant, in order of their start.
pub fn History.spells_at_rank(self, rank: Rank) -> List<(E, Spell)> {
  claim every (entrant, spell) in result {
    spell.rank == rank
      and any career in @careers { career.entrant == entrant and career.spells.has(spell) }
  }

  claim every career in @careers {
    every spell in career.spells {
      if spell.rank == rank { result.has((career.entrant, spell)) }
    }
  }

  claim result.all_distinct(each => each) and result.sorted((a, b) => a.1.since < b.1.since)

  tenures = @by_rank.find(rank, @index.tenures)
  tenures.map(tenure => (by_id(@careers, tenure.id).entrant, tenure.spell))
}

// Everyone who was in first place at that moment.
pub fn History.leaders_at(self, at: Moment) -> List<E> {
  claim lists_just(result, @careers, career => career.leads_at(at))

  tenures = @leads.covering(at).sorted_by(tenure => tenure.id)
  proof sorted_leads_are_the_leaders(tenures, @leads.tenures, @index.tenures, @careers, at)
  tenures.map(tenure => by_id(@careers, tenure.id).entrant)
}

// Who spent the most time on top, adding up their spells. There are several if they tie on that.
pub fn History.longest_leaders(self) -> List<E> {
  claim lists_just(result, @careers, career => has_led_longest(career, @careers))

  entrants_with_most(
    @careers,
    career => career.time_on_top().micros(),
    (career, _) => career.best_rank() == 1,
  )
}

// Everyone who ties for the most of something, if they qualify with that amount.
fn entrants_with_most<E: Key + Ordered + Copy + Owned, S>(
  all: [Career<E, S>],
  amount_of: fn(Career<E, S>) -> Int,
  qualifies: fn(Career<E, S>, Int) -> Bool,
) -> List<E> {
  proved require all.strictly_sorted((a, b) => a.entrant < b.entrant)

  claim lists_just(
    result,
    all,
    career => has_most(career, all, amount_of) and qualifies(career, amount_of(career)),
  )

  amounts = all.map(amount_of)
  most = amounts.max() else return []
  prove every career in all {
    has_most(career, all, amount_of) == (amount_of(career) == most)
  }

  var found = List<E>()
  for id, career in all {
    invariant lists_just(
      found,
      all[..id],
      each => amount_of(each) == most and qualifies(each, most),
    )

    if amounts[id] == most and qualifies(career, most) { found.push(career.entrant) }
  }

  found
}

// Who finished first, and when they went ahead for good, so that nobody was even level with them
// again. It's none if the contest ended in a tie for first, or had no changes.
pub fn History.winner(self) -> Winner<E>? {
  claim if result is some(winner) {
    is_ahead_for_good(winner.entrant, winner.ahead_since, @careers)
  }

  // Nobody else went ahead for good, and the winner didn't do so any earlier.
  claim every since: Moment {
    every career in @careers {
      if is_ahead_for_good(career.entrant, since, @careers) {
        result is some(winner) and winner.entrant == career.entrant and winner.ahead_since <= since
      }
    }
  }

  prove every at: Moment {
    every career in @careers {
      if @lead_changes.last() is some(last) {
        at < last.at or career.leads_at(at) == career.leads_at(last.at)
      } else {
        not career.leads_at(at)
      }
    }
  } by {
    the_last_lead_change_stands(@lead_changes, @careers, career, at)
  }

  last = try @lead_changes.last()
  prove any career in @careers { career.leads_at(last.at) != career.leads_before(last.at) }
  leaders = @leaders_at(last.at)
  proof sole_leader(leaders, @careers, last.at)
  prove every since: Moment {
    every career in @careers {
      if is_ahead_for_good(career.entrant, since, @careers) {
        last.at <= since and leads_alone(career.entrant, last.at, @careers)
      }
    }
  }

  [entrant] = leaders else return none
  prove leads_alone(entrant, last.at, @careers)
  Winner { entrant, ahead_since: last.at }
}

// The round that a moment belongs to, as a change would, counting from 1. It's none after the last
// close.
pub fn History.round_of(self, at: Moment) -> Int? {
  claim match result {
    some(round) => 1 <= round <= @closes.size and belongs_to(at, @closes[round - 1], @closes)
    none => every close in @closes { close < at }
  }

  earlier = rounds.closed_before(@closes, at)
  if earlier < @closes.size { earlier + 1 } else { none }
}

// How many rounds an entrant finished at a rank in the top places, alone or tied.
pub fn History.rounds_at_rank(self, entrant: E, rank: Rank) -> Int {
  claim result == @closes.count(close => has_rank(entrant, rank, close, @careers))

  career = @career_of(entrant) else return 0
  prove every close in @closes {
    has_rank(entrant, rank, close, @careers) == (career.rank_at(close) == rank)
  }

  round_counts.rounds_at_rank(career, rank, @closes)
}

pub fn History.rounds_on_top(self, entrant: E) -> Int {
  claim result == @closes.count(close => has_rank(entrant, 1, close, @careers))

  @rounds_at_rank(entrant, 1)
}

// Who finished the most rounds on top. There are several if they tie on that.
pub fn History.most_rounds_on_top(self) -> List<E> {
  claim lists_just(result, @careers, career => has_led_most_rounds(career, @careers, @closes))

  entrants_with_most(
    @careers,
    career => round_counts.rounds_at_rank(career, 1, @closes),
    (_, count) => count > 0,
  )
}

// The longest run of consecutive rounds on top, alone or tied. Equal runs are all listed, by first
// round and then entrant.
pub fn History.longest_runs(self) -> List<Run<E>> {
  claim result.strictly_sorted((a, b) => (a.first_round, a.entrant) < (b.first_round, b.entrant))
  claim every run in result { is_run(run, @careers, @closes) }

  // No run is longer than one that's listed, and any that's left out is shorter.
  claim every other: Run<E> {
    if is_run(other, @careers, @closes) {
      (every run in result { length(other) <= length(run) })
        and (result.has(other) or any run in result { length(run) > length(other) })
    }
  }

  // A spell is dated at closes and lasts as long as its rank does, so no run is split between two.
  leads = @spells_at_rank(1)
  runs = leads.map(((entrant, spell)) => round_counts.run_of(entrant, spell, @closes))
  proof leads_make_the_runs(runs, leads, @careers, @place_changes, @closes)
  round_counts.longest(runs)
}
