// What a score is, and how scores are added.

import ./misuse

// A score is one or more whole numbers, such as points, goal difference and goals. The package adds
// them up itself, exactly, so no type of score can make the order of additions matter.
pub trait Score: Copy + Owned + Equal {
  // The score's numbers. There has to be at least one, and as many for each score of the type.
  // Deficits are measured in the first, unless the caller gives a measure.
  figures(self) -> List<Int>

  // The score that has these figures, or none if the type can't hold them.
  from_figures(figures: [Int]) -> Self?
}

Int is Score {
  fn figures(self) -> List<Int> { [self] }
  fn from_figures(figures: [Int]) -> Int? { figures.first() }
}

Duration is Score {
  fn figures(self) -> List<Int> { [@micros()] }
  fn from_figures(figures: [Int]) -> Duration? { Duration.checked_from_micros(try figures.first()) }
}

// Adds up scores figure by figure, or returns none if the total doesn't fit their type.
pub fn total<S: Score>(amounts: [S]) -> S? {
  require not amounts.is_empty()

  claim identical(result, total_of<S>(amounts.map(amount => amount.figures())))

  // Missing figures never get an answer, so they can't pass for a total that doesn't fit.
  claim every amount in amounts { 0 < amount.figures().size == amounts[0].figures().size }

  rows = amounts.map(amount => amount.figures())
  width = rows[0].size
  if width == 0 or rows.any(row => row.size != width) { misuse.figures_are_missing<S>() }

  var sums = List<Int>()
  for column in 0..width {
    invariant sums == range_list(0, column).map(done => column_sum(rows, done))

    prove widest(rows) == width
    prove column_sums(rows)[column] == rows.map(row => row[column]).sum()
    sums.push(try exact_sum(rows.map(row => row[column])))
  }

  prove widest(rows) == width
  prove identical(sums, column_sums(rows))
  S.from_figures(sums)
}

// The score whose figures are the exact sums of these rows of figures, if there is one.
pub spec fn total_of<S: Score>(rows: [List<Int>]) -> S? {
  sums = column_sums(rows)
  if sums.size > 1 << 48 { return none }
  if every sum in sums { Int.min_value() <= sum <= Int.max_value() } {
    S.from_figures(sums)
  } else {
    none
  }
}

spec fn column_sums(rows: [List<Int>]) -> List<Int> {
  range_list(0, widest(rows)).map(column => column_sum(rows, column))
}

spec fn column_sum(rows: [List<Int>], column: Int) -> Int {
  rows.sum(row => row.get(column) else 0)
}

spec fn widest(rows: [List<Int>]) -> Int {
  claim every row in rows { row.size <= result }
  claim result == 0 or any row in rows { row.size == result }

  last = rows.last() else return 0
  max(widest(rows[..rows.size - 1]), last.size)
}

pub proof fn order_of_rows_is_ignored<S: Score>(rows: [List<Int>], reordered: [List<Int>]) {
  require is_permutation(rows, reordered)

  claim identical(total_of<S>(rows), total_of<S>(reordered))

  // The total is made of the columns' sums, and none of those depends on the order.
  prove every column in 0..widest(rows) {
    column_sum(rows, column) == column_sum(reordered, column)
  }
}

pub proof fn total_of_ints(rows: [List<Int>]) {
  claim if total_of<Int>(rows) is some(sum) { sum == rows.sum(row => row.get(0) else 0) }
}

// Only the total has to fit an Int, so the order of the numbers can't decide whether it overflows.
pub fn exact_sum(numbers: [Int]) -> Int? {
  claim match result {
    some(sum) => sum == numbers.sum()
    none => not (Int.min_value() <= numbers.sum() <= Int.max_value())
  }

  var sum: i128 = 0
  for number in numbers { sum += number }
  Int.of(sum)
}
