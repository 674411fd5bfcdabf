// Turns a list of dated score changes into the history of the top places: who led and when, each
// entrant's spells at each rank, and the standings at any moment.
//
//     history = History.of(changes, (a, b) => a > b, places: 3)

pub module

import ./board { Board }
import ./career as careers
import ./comeback { Comebacks, Position }
import ./ledger { Id, Ledger, Posting }
import ./ranks { Move }
import ./score as scores
import ./spell_index { SpellIndex, Tenure }

// Int and Duration are Scores. For your own type, give `figures(self) -> List<Int>`, with the one
// that deficits are measured in first, and `from_figures(figures: [Int]) -> Self?` to undo it.
pub trait Score = scores.Score

pub type Change<E, S> = ledger.Change<E, S>
pub type Effect<S> = ledger.Effect<S>
pub type Refused<E> = ledger.Refused<E>
pub type Reason = ledger.Reason
pub type Rank = ranks.Rank
pub type Career<E, S> = careers.Career<E, S>
pub type Spell = careers.Spell
pub type Comeback<E> = comeback.Comeback<E>

pub data Standing<E, S> { rank: Rank, entrant: E, score: S }

// Who came to the top at a moment and who left it, each in order of entrant. One who draws level
// has gained the lead though nobody has lost it, and a tie that's broken is the other way round.
pub data LeadChange<E> { at: Moment, gained: List<E>, lost: List<E> }

pub data Winner<E> { entrant: E, ahead_since: Moment }

// E identifies an entrant, as a Text or an Int does, and S is a Score. Wherever entrants tie,
// they're listed in the order of E's `<`.
pub type History<E: Key + Ordered + Copy + Owned, S: Score> {
  // One for each entrant who has a change, in order of entrant.
  pub readonly careers: List<Career<E, S>> = [],

  // The moments at which somebody entered, left or changed rank in the top places, in order.
  pub readonly place_changes: List<Moment> = [],

  // The moments at which the set of leaders changed, in order. The first is the opening lead.
  pub readonly lead_changes: List<LeadChange<E>> = [],

  // The largest deficit from which anyone came back to lead, alone or tied. Of equal ones, it's the
  // first to be completed. It's none if nobody led after having been behind.
  pub readonly largest_comeback: Comeback<E>? = none,

  index: SpellIndex = SpellIndex.of([]),
}

// Works out the history from changes in any order. An entrant takes part from their first change.
//
// `is_ahead(a, b)` says whether score a beats score b. It has to order scores as a sort's
// comparator does, and two scores tie if neither beats the other. Ranks from 1 to `places` are
// followed, however many entrants share them. The contest ends at `ends`, or else at its last
// change.
pub fn History.of(
  changes: [Change<E, S>],
  is_ahead: fn(S, S) -> Bool,
  places: Rank,
  ends: Moment? = none,
) -> History<E, S> fails Refused<E> {
  History.replay(ledger.settle(changes), is_ahead, places, ends)
}

// This never sees the list of changes, so their order can't affect it.
fn History.replay(
  settled: Ledger<E, S>,
  is_ahead: fn(S, S) -> Bool,
  places: Rank,
  ends: Moment?,
) -> History<E, S> fails Refused<E> {
  last = settled.postings.last() else return History {}
  end = ends else last.at
  if last.at > end {
    fail Refused { at: last.at, entrant: settled.entrants[last.id], reason: :after_end }
  }

  var history = History<E, S> { careers: settled.entrants.map(entrant => Career.new(entrant, end)) }
  var top = Board<S>.new(settled.entrants.size, places)
  var comebacks = Comebacks.new(settled.entrants.size)
  for postings in settled.postings.chunks_by(posting => posting.at) {
    at = postings[0].at
    moves = top.update(postings, is_ahead)
    history.record(at, postings, moves)

    leader = top.leader() else panic("somebody leads once there's a score")
    involved = postings.map(posting => posting.id) + moves.map(move => move.id)
    positions = involved.map(id => history.position(id, at))
    comebacks.record(at, positions, history.position(leader, at).points)
  }

  history.largest_comeback = comebacks.largest.map(found => Comeback<E> {
    entrant: settled.entrants[found.entrant],
    deficit: found.deficit,
    trailed_at: found.trailed_at,
    led_at: found.led_at,
  })

  history.index_spells()
  history
}

// Records the new scores of one moment, and the moves that they caused.
fn History.record(edit self, at: Moment, postings: [Posting<S>], moves: [Move]) {
  for posting in postings { @careers[posting.id].record_score(at, posting.score) }
  for move in moves { @careers[move.id].record_rank(at, move.after) }
  if not moves.is_empty() { @place_changes.push(at) }

  gained = @entrants_of(moves.filter(move => move.after == 1))
  lost = @entrants_of(moves.filter(move => move.before == 1))
  if gained.size + lost.size > 0 { @lead_changes.push(LeadChange { at, gained, lost }) }
}

fn History.entrants_of(self, moves: [Move]) -> List<E> {
  moves.map(move => move.id).sorted().map(id => @careers[id].entrant)
}

fn History.position(self, id: Id, at: Moment) -> Position {
  score = @careers[id].score_at(at) else panic("an entrant who's involved has a score")
  Position { id, points: score.figures()[0], is_leading: @careers[id].rank_at(at) == 1 }
}

fn History.index_spells(edit self) {
  var tenures = List<Tenure>()
  for id, career in @careers {
    for spell in career.spells { tenures.push(Tenure { id, spell }) }
  }

  @index = SpellIndex.of(tenures)
}

// None if the entrant has no changes.
pub fn History.career_of(self, entrant: E) -> read Career<E, S>? {
  career = try @careers.get(@careers.partition_point(career => career.entrant < entrant))
  if career.entrant == entrant { career } else { none }
}

// The top places, best first, after all the changes up to and including that moment.
pub fn History.standings_at(self, at: Moment) -> List<Standing<E, S>> {
  tenures = @index.covering(at).sorted_by(tenure => (tenure.spell.rank, tenure.id))
  tenures.map(tenure => {
    career = @careers[tenure.id]
    score = career.score_at(at) else panic("an entrant who has a rank has a score")
    Standing { rank: tenure.spell.rank, entrant: career.entrant, score }
  })
}

// Every spell at a rank, with its entrant, in order of their start.
pub fn History.spells_at_rank(self, rank: Rank) -> List<(E, Spell)> {
  tenures = @index.tenures.filter(tenure => tenure.spell.rank == rank)
  tenures.map(tenure => (@careers[tenure.id].entrant, tenure.spell))
}

// Everyone who was in first place at that moment.
pub fn History.leaders_at(self, at: Moment) -> List<E> {
  @standings_at(at).filter(row => row.rank == 1).map(row => row.entrant)
}

// Who spent the most time on top, adding up their spells. There are several if they tie on that.
pub fn History.longest_leaders(self) -> List<E> {
  longest = @careers.map(career => career.time_on_top()).max() else return []
  @careers.filter_map(career => {
    if career.best_rank() == 1 and career.time_on_top() == longest { career.entrant } else { none }
  })
}

// Who finished first, and when they went ahead for good, so that nobody was even level with them
// again. It's none if the contest ended in a tie for first, or had no changes.
pub fn History.winner(self) -> Winner<E>? {
  last = try @lead_changes.last()
  [entrant] = @leaders_at(last.at) else return none
  Winner { entrant, ahead_since: last.at }
}
