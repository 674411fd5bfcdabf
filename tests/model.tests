// A slow, plain version of the package, which ranks all the changes afresh for every question. It
// uses the package's types, and none of its code.

import standings {
  Change, Comeback, LeadChange, Refused, Run, Score, Spell, Standing, Ties, Winner,
}

import ./helpers { day }

pub type Rule = highest | lowest | highest_by_threes | highest_last_figure

// The last two rules make different scores tie. Under the very last, someone who trails can have a
// first figure on either side of the leader's.
pub fn Rule.is_ahead<S: Score>(self, a: S, b: S) -> Bool {
  match self {
    :highest => a.figures() > b.figures()
    :lowest => a.figures() < b.figures()
    :highest_by_threes => a.figures()[0].floor_div(3) > b.figures()[0].floor_div(3)
    :highest_last_figure => a.figures().reversed()[0] > b.figures().reversed()[0]
  }
}

pub type Measure = last_figure | threes | reversed | remainder | extreme

// Each agrees with some of the rules and not with others. The last two don't add up, so a score's
// measure can't be found from those of its changes.
pub fn Measure.of<S: Score>(self, score: S) -> Int {
  first = score.figures()[0]
  match self {
    :last_figure => score.figures().reversed()[0]
    :threes => first.floor_div(3)
    :reversed => ~first
    :remainder => first.floor_mod(4)
    :extreme => if first > 0 { Int.max_value() } else { Int.min_value() }
  }
}

pub data Model<E: Key + Ordered + Copy + Owned, S: Score> {
  changes: List<Change<E, S>>,
  rule: Rule,
  places: Int,
  ends: Moment?,
  measure: Measure? = none,
  calendar: List<Moment>? = none,
  ties: Ties = :shared,
}

pub fn Model.entrants(self) -> List<E> { Set.of(@changes.map(c => c.entrant)).keys().sorted() }

// Every moment that the caller named, whether or not anything happened then.
pub fn Model.moments(self) -> List<Moment> {
  var all = Set.of(@changes.map(c => c.at))
  if @calendar is some(closes) { all.extend(closes + [@end()]) }
  all.keys().sorted()
}

fn Model.end(self) -> Moment {
  if @ends is some(end) { return end }
  last = @changes.map(c => c.at).max() else return day(0)
  (@calendar else []).filter(close => close >= last).min() else last
}

pub fn Model.closes(self) -> List<Moment> {
  calendar = @calendar else return []
  if @changes.is_empty() and @ends is none { return [] }

  end = @end()
  left = Set.of(calendar).keys().sorted().filter(close => close <= end)
  if @changes.any(change => left.all(close => change.at > close)) { left + [end] } else { left }
}

pub fn Model.round_of(self, at: Moment) -> Int? {
  (try @closes().find_where(close => close >= at)) + 1
}

// The changes up to this moment count. It's none before the first close.
fn Model.counted_by(self, at: Moment) -> Moment? {
  if @calendar is none { at } else { @closes().filter(close => close <= at).max() }
}

pub fn Model.score(self, entrant: E, at: Moment) -> S? {
  @running_score(entrant, try @counted_by(at))
}

// The last of the entrant's changes that count at which their figures became different.
fn Model.has_had_score_since(self, entrant: E, at: Moment) -> Moment {
  counted = @counted_by(at) else panic("nobody has a score yet")
  own = @changes.filter(change => change.entrant == entrant and change.at <= counted)
  own.map(change => change.at).sorted().last_where(moment => {
    @running_score(entrant, moment)?.figures() != @running_score(entrant, moment - 1us)?.figures()
  }) else panic("the entrant has no score yet")
}

// The latest set, plus everything that was added at its moment or since.
fn Model.running_score(self, entrant: E, at: Moment) -> S? {
  own = @changes.filter(change => change.entrant == entrant and change.at <= at)
  if own.is_empty() { return none }

  latest_set = own.filter(change => change.effect is :set(_)).max_by(change => change.at)
  var parts = List<List<Int>>()
  if latest_set is some(set) and set.effect is :set(value) { parts.push(value.figures()) }
  for change in own {
    if latest_set is some(set) and change.at < set.at { continue }
    if change.effect is :add(amount) { parts.push(amount.figures()) }
  }

  var figures = List<Int>()
  for i in 0..parts[0].size {
    var sum: i128 = 0
    for part in parts { sum += part[i] }
    figures.push(try Int.of(sum))
  }

  S.from_figures(figures)
}

// The earliest score that can't be worked out, and failing that, the last change if it's too late.
pub fn Model.refusal(self) -> Refused<E>? {
  var last: Refused<E>? = none
  for at in @moments() {
    for entrant in @entrants() {
      together = @changes.filter(change => change.at == at and change.entrant == entrant)
      if together.is_empty() { continue }

      sets = together.map(change => change.effect).filter(effect => effect is :set(_))
      if sets.any(set => set != sets[0]) {
        return Refused { at, entrant, reason: :conflicting_sets }
      }

      if @running_score(entrant, at) is none {
        return Refused { at, entrant, reason: :out_of_range }
      }

      if at > @end() { last = Refused { at, entrant, reason: :after_end } }
    }
  }

  last
}

pub fn Model.rank(self, entrant: E, at: Moment) -> Int? {
  own = try @score(entrant, at)
  ahead = @entrants().count(other => {
    theirs = @score(other, at) else return false
    if @rule.is_ahead(theirs, own) { return true }
    if @rule.is_ahead(own, theirs) or @ties == :shared { return false }
    @has_had_score_since(other, at) < @has_had_score_since(entrant, at)
  })

  if ahead < @places { ahead + 1 } else { none }
}

pub fn Model.standings(self, at: Moment) -> List<Standing<E, S>> {
  rows = @entrants().filter_map(entrant => {
    Standing<E, S> { rank: try @rank(entrant, at), entrant, score: try @score(entrant, at) }
  })

  rows.sorted_by(row => row.rank)
}

fn Model.has_moved(self, entrant: E, at: Moment) -> Bool {
  @rank(entrant, at) != @rank(entrant, at - 1us)
}

pub fn Model.place_changes(self) -> List<Moment> {
  @moments().filter(at => @entrants().any(entrant => @has_moved(entrant, at)))
}

pub fn Model.spells(self, entrant: E) -> List<Spell> {
  moves = @moments().filter(at => @has_moved(entrant, at))
  var spells = List<Spell>()
  for i, since in moves {
    rank = @rank(entrant, since) else continue
    next = moves.get(i + 1)
    spells.push(Spell { rank, since, until: next else @end(), is_final: next is none })
  }

  spells
}

pub fn Model.spells_at_rank(self, rank: Int) -> List<(E, Spell)> {
  all = @entrants().flat_map(entrant => @spells(entrant).map(spell => (entrant, spell)))
  all.filter(((_, spell)) => spell.rank == rank).sorted_by(((_, spell)) => spell.since)
}

pub fn Model.best_rank(self, entrant: E) -> Int? {
  @moments().filter_map(at => @rank(entrant, at)).min()
}

// Counts a day at a time, since the tests' changes and closes come on whole days.
pub fn Model.time_on_top(self, entrant: E) -> Duration {
  var time = 0s, at = day(0)
  while at < @end() {
    if @rank(entrant, at) == 1 { time += 24h }
    at += 24h
  }

  time
}

pub fn Model.leaders(self, at: Moment) -> List<E> {
  @entrants().filter(entrant => @rank(entrant, at) == 1)
}

pub fn Model.lead_changes(self) -> List<LeadChange<E>> {
  @moments().filter_map(at => {
    before = @leaders(at - 1us)
    after = @leaders(at)
    if before == after { return none }

    LeadChange<E> {
      at,
      gained: after.filter(entrant => not before.has(entrant)),
      lost: before.filter(entrant => not after.has(entrant)),
    }
  })
}

pub fn Model.longest_leaders(self) -> List<E> {
  led = @entrants().filter(entrant => @best_rank(entrant) == 1)
  led.filter(entrant => led.all(other => @time_on_top(other) <= @time_on_top(entrant)))
}

pub fn Model.winner(self) -> Winner<E>? {
  for since in @moments() {
    entrant = @leaders(since).first() else continue
    if @moments().all(at => at < since or @leaders(at) == [entrant]) {
      return Winner { entrant, ahead_since: since }
    }
  }

  none
}

fn Model.measured(self, score: S) -> i128 {
  if @measure is some(measure) { measure.of(score) } else { score.figures()[0] }
}

// Tries every entrant at every moment when they weren't leading.
pub fn Model.largest_comeback(self) -> Comeback<E>? {
  var all = List<Comeback<E>>()
  for trailed_at in @moments() {
    leader = @standings(trailed_at).first() else continue
    for entrant in @entrants() {
      score = @score(entrant, trailed_at) else continue
      if @rank(entrant, trailed_at) == 1 { continue }

      later = @moments().filter(at => at > trailed_at and @rank(entrant, at) == 1)
      led_at = later.first() else continue
      gap = @measured(leader.score) - @measured(score)
      all.push(Comeback { entrant, deficit: u64(max(gap, -gap)), trailed_at, led_at })
    }
  }

  all.min_by(found => (~found.deficit, found.led_at, found.entrant, found.trailed_at))
}

pub fn Model.rounds_at_rank(self, entrant: E, rank: Int) -> Int {
  @closes().count(close => @rank(entrant, close) == rank)
}

pub fn Model.most_rounds_on_top(self) -> List<E> {
  led = @entrants().filter(entrant => @rounds_at_rank(entrant, 1) > 0)
  led.filter(entrant => led.all(other => @rounds_at_rank(other, 1) <= @rounds_at_rank(entrant, 1)))
}

// Tries every entrant, from every round to every later one.
pub fn Model.longest_runs(self) -> List<Run<E>> {
  leaders = @closes().map(close => @leaders(close))
  var all = List<Run<E>>()
  for first_round in 1..=leaders.size {
    for entrant in @entrants() {
      for last_round in first_round..=leaders.size {
        if not leaders[last_round - 1].has(entrant) { break }
        all.push(Run { entrant, first_round, last_round })
      }
    }
  }

  longest = all.map(run => run.last_round - run.first_round).max()
  all.filter(run => run.last_round - run.first_round == longest)
}
