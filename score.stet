// What a score is, and how scores are added.

// A score is one or more whole numbers, such as points, goal difference and goals. The package adds
// them up itself, exactly, so no type of score can make the order of additions matter.
pub trait Score: Copy + Owned + Equal {
  // The score's numbers. There has to be at least one, and as many for each score of the type.
  // Deficits are measured in the first, so make that the one that the comparator looks at first.
  figures(self) -> List<Int>

  // The score that has these figures, or none if the type can't hold them.
  from_figures(figures: [Int]) -> Self?
}

Int is Score {
  fn figures(self) -> List<Int> { [self] }
  fn from_figures(figures: [Int]) -> Int? { figures[0] }
}

Duration is Score {
  fn figures(self) -> List<Int> { [@micros()] }
  fn from_figures(figures: [Int]) -> Duration? { Duration.checked_from_micros(figures[0]) }
}

// Adds up scores figure by figure, or returns none if the total doesn't fit their type.
pub fn total<S: Score>(amounts: [S]) -> S? {
  require not amounts.is_empty()

  rows = amounts.map(amount => amount.figures())
  width = rows[0].size
  if rows.any(row => row.size != width) { panic("scores have different numbers of figures") }

  var sums = List<Int>()
  for column in 0..width { sums.push(try exact_sum(rows.map(row => row[column]))) }
  S.from_figures(sums)
}

// Only the total has to fit an Int, so the order of the numbers can't decide whether it overflows.
pub fn exact_sum(numbers: [Int]) -> Int? {
  claim match result {
    some(sum) => sum == numbers.sum()
    none => not (Int.min_value() <= numbers.sum() <= Int.max_value())
  }

  var sum: i128 = 0
  for number in numbers { sum += number }
  Int.of(sum)
}

pub proof fn order_of_additions_is_ignored(numbers: [Int], reordered: [Int]) {
  require is_permutation(numbers, reordered)

  claim exact_sum(numbers) == exact_sum(reordered)
}
