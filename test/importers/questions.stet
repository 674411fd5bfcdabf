// Asks every question that the package answers, for any type of entrant and score. A release only
// checks the code that its program calls, so a question that's left out here isn't checked.

import contests/standings { Change, History, Score, Spell, Ties, first_figure }

// Two entrants in order, and two scores whose first figures are 2 and 5. The second is the better.
pub data Cast<E, S> { ann: E, bo: E, two: S, five: S }

fn day(number: Int) -> Moment { Moment.epoch() + 24h * number }

fn days(time: Duration) -> Int { time.seconds() / 86_400 }

fn day_of(at: Moment) -> Int { days(at - Moment.epoch()) }

fn Cast.name<E: Key, S>(self, entrant: E) -> Text {
  if entrant == @ann { "Ann" } else { "Bo" }
}

fn Cast.names<E: Key, S>(self, entrants: [E]) -> Text {
  entrants.map(entrant => @name(entrant)).join("+")
}

// Bo leads, Ann draws level on day 4, and Bo falls behind on day 9. The answers are with and
// without rounds, and with ties shared and broken. They don't show the types.
pub fn all_answers<E: Key + Ordered + Copy + Owned, S: Score>(
  cast: Cast<E, S>,
  is_ahead: fn(S, S) -> Bool,
) -> Text {
  changes: List<Change<E, S>> = [
    Change { at: day(1), entrant: cast.bo, effect: :add(cast.five) },
    Change { at: day(2), entrant: cast.ann, effect: :add(cast.two) },
    Change { at: day(4), entrant: cast.ann, effect: :set(cast.five) },
    Change { at: day(9), entrant: cast.bo, effect: :set(cast.two) },
  ]

  closes = [day(3), day(7), day(14)]
  var lines = List<Text>()
  for ties in Ties.all {
    live = History.of(changes, is_ahead, places: 3, ends: day(20), ties: ties)
    lines.push("{ties}:")
    lines.append(answers(live, cast))

    by_rounds = History.of(changes, is_ahead, 3, measure: halved, closes: closes, ties: ties)
    lines.push("{ties}, by rounds and with a measure:")
    lines.append(answers(by_rounds, cast))
  }

  lines.join("\n")
}

fn halved<S: Score>(score: S) -> Int { first_figure(score) / 2 }

fn answers<E: Key + Ordered + Copy + Owned, S: Score>(
  history: History<E, S>,
  cast: Cast<E, S>,
) -> List<Text> {
  rows = history.standings_at(day(8))
    .map(row => (row.rank, cast.name(row.entrant), first_figure(row.score)))
  leads = history.lead_changes.map(
    change => (day_of(change.at), cast.names(change.gained), cast.names(change.lost))
  )
  tops = history.spells_at_rank(1).map(((entrant, spell)) => (cast.name(entrant), described(spell)))
  runs =
    history.longest_runs().map(run => (cast.name(run.entrant), run.first_round, run.last_round))

  var lines: List<Text> = [
    "  {history.careers.size} careers, and places changed on {history.place_changes.map(day_of)}",
    "  on day 8, {cast.names(history.leaders_at(day(8)))} led {rows}",
    "  lead changes {leads}",
    "  spells on top {tops}, and {cast.names(history.longest_leaders())} led longest",
    "  closes {history.closes.map(day_of)}, and day 4 is in round {history.round_of(day(4)) else 0}",
    "  Bo finished {history.rounds_on_top(cast.bo)} first and {history.rounds_at_rank(cast.bo, 2)} second",
    "  most rounds on top [{cast.names(history.most_rounds_on_top())}], and longest runs {runs}",
  ]

  if history.winner() is some(winner) {
    lines.push("  {cast.name(winner.entrant)} won from day {day_of(winner.ahead_since)}")
  }

  if history.largest_comeback is some(found) {
    when = (day_of(found.trailed_at), day_of(found.led_at))
    lines.push("  {cast.name(found.entrant)} came back from {found.deficit}, over days {when}")
  }

  if history.career_of(cast.ann) is some(ann) {
    times = (days(ann.time_on_top()), days(ann.time_at_rank(2)))
    score = ann.score_at(day(5)).map(own => first_figure(own)) else 0
    lines.push("  Ann's best rank was {ann.best_rank() else 0}, with {times} days first and second")
    lines.push("  on day 5, Ann had rank {ann.rank_at(day(5)) else 0} and score {score}")
  }

  lines
}

// When it began, how many days it lasted, and whether it covers day 8.
fn described(spell: Spell) -> (Int, Int, Bool) {
  (day_of(spell.since), days(spell.length()), spell.covers(day(8)))
}
