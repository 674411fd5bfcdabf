const most = Int.max_value()
const least = Int.min_value()

test "a total that fits is found, though part of it doesn't fit" {
  expect total([most, 1, -1]) == most
  expect total([least, least, most, most]) == -2
}

test "a total that doesn't fit is none" {
  expect total([most, 1]) is none
  expect total([least, -1]) is none
}

test "durations are added exactly, and never clamped" {
  expect total([90m, -30m, 1us]) == 1h + 1us
  expect total([Duration.from_ms(most), 1us]) is none
}

data Medals { gold: u8, silver: u8 }

Medals is Score {
  fn figures(self) -> List<Int> { [@gold, @silver] }

  fn from_figures(figures: [Int]) -> Medals? {
    Medals { gold: try u8.of(figures[0]), silver: try u8.of(figures[1]) }
  }
}

test "a score with several figures is added figure by figure" {
  haul = Medals { gold: 1, silver: 100 }
  expect total([haul, haul]) == Medals { gold: 2, silver: 200 }
  expect total([haul, haul, haul]) is none
}
