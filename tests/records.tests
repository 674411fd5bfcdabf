// Scores that have two figures, for contests that are written out by hand.

import standings { Score }

pub data Record { points: Int, goals: Int }

pub fn Record.new(points: Int, goals: Int) -> Record { Record { points, goals } }

pub Record is Score {
  fn figures(self) -> List<Int> { [@points, @goals] }
  fn from_figures(figures: [Int]) -> Record? { Record { points: figures[0], goals: figures[1] } }
}

pub fn by_points_then_goals(a: Record, b: Record) -> Bool {
  (a.points, a.goals) > (b.points, b.goals)
}

pub fn by_points(a: Record, b: Record) -> Bool { a.points > b.points }

// Two laps are equal if they take the same time, however many penalties they have.
pub type Lap { seconds: Int, penalties: Int }

pub fn Lap.new(seconds: Int, penalties: Int) -> Lap { Lap { seconds, penalties } }

pub Lap is Equal {
  fn equals(self, other: Lap) -> Bool { @seconds == other.seconds }
}

pub Lap is Score {
  fn figures(self) -> List<Int> { [@seconds, @penalties] }
  fn from_figures(figures: [Int]) -> Lap? { Lap { seconds: figures[0], penalties: figures[1] } }
}
