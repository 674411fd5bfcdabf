// A score with a tiebreak, for contests that are written out by hand.

import standings { Change, Score }

import ./model { day }

pub data Record { points: Int, goals: Int }

pub Record is Score {
  fn figures(self) -> List<Int> { [@points, @goals] }
  fn from_figures(figures: [Int]) -> Record? { Record { points: figures[0], goals: figures[1] } }
}

pub fn set(on: Int, entrant: Str, points: Int, goals: Int) -> Change<Text, Record> {
  Change { at: day(on), entrant, effect: :set(Record { points, goals }) }
}

pub fn add(on: Int, entrant: Str, points: Int, goals: Int) -> Change<Text, Record> {
  Change { at: day(on), entrant, effect: :add(Record { points, goals }) }
}

pub fn by_points_then_goals(a: Record, b: Record) -> Bool {
  (a.points, a.goals) > (b.points, b.goals)
}
