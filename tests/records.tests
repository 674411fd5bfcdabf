// A score with a tiebreak, for contests that are written out by hand.

import standings { Score }

pub data Record { points: Int, goals: Int }

pub fn Record.new(points: Int, goals: Int) -> Record { Record { points, goals } }

pub Record is Score {
  fn figures(self) -> List<Int> { [@points, @goals] }
  fn from_figures(figures: [Int]) -> Record? { Record { points: figures[0], goals: figures[1] } }
}

pub fn by_points_then_goals(a: Record, b: Record) -> Bool {
  (a.points, a.goals) > (b.points, b.goals)
}

pub fn by_points(a: Record, b: Record) -> Bool { a.points > b.points }
