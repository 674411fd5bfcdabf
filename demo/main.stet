// A small football league. Teams are ranked by points, and then by goal difference.

import standings { Change, History, Score }
import time

data Tally { points: Int, goal_difference: Int }

Tally is Score {
  fn figures(self) -> List<Int> { [@points, @goal_difference] }

  fn from_figures(figures: [Int]) -> Tally? {
    [points, goal_difference] = figures else return none
    Tally { points, goal_difference }
  }
}

fn is_ahead(a: Tally, b: Tally) -> Bool {
  (a.points, a.goal_difference) > (b.points, b.goal_difference)
}

// The week, the home team and its goals, and the away team and its goals.
const results: List<(Int, Text, Int, Text, Int)> = [
  (1, "Albion", 2, "City", 0),
  (1, "Rovers", 3, "United", 1),
  (2, "Albion", 1, "Rovers", 0),
  (2, "City", 1, "United", 1),
  (3, "United", 0, "Albion", 0),
  (3, "Rovers", 2, "City", 2),
  (4, "City", 2, "Albion", 1),
  (4, "United", 2, "Rovers", 0),
  (5, "Rovers", 1, "Albion", 0),
  (5, "United", 0, "City", 1),
  (6, "Albion", 1, "United", 1),
  (6, "City", 3, "Rovers", 0),
]

fn week(number: Int) -> Moment {
  time.Date { year: 2026, month: 8, day: 1 }.start_of_day() + 24h * 7 * (number - 1)
}

fn outcome(at: Moment, team: Str, scored: Int, conceded: Int) -> Change<Text, Tally> {
  points = if scored > conceded { 3 } else if scored == conceded { 1 } else { 0 }
  Change { at, entrant: team, effect: :add(Tally { points, goal_difference: scored - conceded }) }
}

fn print_table(history: History<Text, Tally>, at: Moment) {
  Console.print("The top three on {time.date(at)}")
  for row in history.standings_at(at) {
    Console.print("  {row.rank}. {row.entrant}, {row.score.points.with_noun("point", "points")}")
  }
}

fn print_story(history: History<Text, Tally>) {
  Console.print("Who led")
  for change in history.lead_changes {
    Console.print("  {time.date(change.at)}  {history.leaders_at(change.at).join(" and ")}")
  }

  Console.print("Each team")
  for career in history.careers {
    best = if career.best_rank() is some(rank) { "best rank {rank}" } else { "never placed" }
    Console.print("  {career.entrant}: {best}, {career.time_on_top() / 24h} days on top")
  }

  Console.print("{history.longest_leaders().join(" and ")} led longest.")
  if history.winner() is some(winner) {
    Console.print("{winner.entrant} went ahead for good on {time.date(winner.ahead_since)}.")
  }

  if history.largest_comeback is some(comeback) {
    Console.print("{comeback.entrant} came back from {comeback.deficit} points behind.")
  }
}

fn main() {
  var changes = List<Change<Text, Tally>>()
  for (number, home, home_goals, away, away_goals) in results {
    changes.push(outcome(week(number), home, home_goals, away_goals))
    changes.push(outcome(week(number), away, away_goals, home_goals))
  }

  history = History.of(changes, is_ahead, places: 3)
  print_table(history, week(3))
  print_table(history, week(6))
  print_story(history)
}
