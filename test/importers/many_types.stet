// Asks every question with many kinds of entrant and score, and prints the name of each kind whose
// answers are the same as for Texts and Ints.

import time { Date }
import contests/standings { Score }

import ./questions { Cast, all_answers }

data Team { club: Text, squad: Int }

Team is Ordered

type Name = Text where it.size > 0
type Bib = distinct Int
type Usd = Decimal(2)

Usd is Score {
  fn figures(self) -> List<Int> { [@units] }
  fn from_figures(figures: [Int]) -> Usd? { Usd.units(try figures.first()) }
}

// Its own `==` ignores the goals.
type Tally { points: Int, goals: Int }

Tally is Equal {
  fn equals(self, other: Tally) -> Bool { @points == other.points }
}

Tally is Score {
  fn figures(self) -> List<Int> { [@points, @goals] }

  fn from_figures(figures: [Int]) -> Tally? {
    [points, goals] = figures else return none
    Tally { points, goals }
  }
}

// It owns memory, and holds a float.
data Card { marks: List<Int>, weight: F64 = 1.0 }

Card is Score {
  fn figures(self) -> List<Int> { @marks }
  fn from_figures(figures: [Int]) -> Card? { Card { marks: figures } }
}

fn compare<E: Key + Ordered + Copy + Owned, S: Score>(
  kind: Str,
  cast: Cast<E, S>,
  is_ahead: fn(S, S) -> Bool,
) {
  plain = Cast<Text, Int> { ann: "Ann", bo: "Bo", two: 2, five: 5 }
  expected = all_answers(plain, (a, b) => a > b) catch _ { return }
  found = all_answers(cast, is_ahead) catch _ { return }
  if found == expected { Console.print(kind) }
}

fn compare_entrants<E: Key + Ordered + Copy + Owned>(kind: Str, take ann: E, take bo: E) {
  compare(kind, Cast<E, Int> { ann, bo, two: 2, five: 5 }, (a, b) => a > b)
}

fn compare_scores<S: Score>(kind: Str, two: [Int], five: [Int], is_ahead: fn(S, S) -> Bool) {
  cast = Cast<Team, S> {
    ann: Team { club: "Albion", squad: 2 },
    bo: Team { club: "Rovers", squad: 1 },
    two: S.from_figures(two) else return,
    five: S.from_figures(five) else return,
  }

  compare(kind, cast, is_ahead)
}

fn main() {
  compare_entrants("record", Team { club: "Albion", squad: 1 }, Team { club: "Albion", squad: 2 })
  compare_entrants<(Text, Int)>("tuple", ("Albion", 1), ("Albion", 2))
  compare_entrants("date", Date.of(2027, 3, 1) else return, Date.of(2027, 3, 2) else return)
  compare_entrants<List<Text>>("list", ["Ann"], ["Ann", "Bo"])
  compare_entrants<Name>("refined", "Ann", "Bo")
  compare_entrants("distinct", Bib(7), Bib(8))

  compare_scores<Tally>("own equality", [2, 9], [5, 0], (a, b) => a.points > b.points)
  compare_scores<Card>("owner of memory", [2, 9], [5, 0], (a, b) => a.marks > b.marks)
  compare_scores<Usd>("decimal", [2], [5], (a, b) => a > b)
  compare_scores<Duration>("duration", [2], [5], (a, b) => a > b)
}
