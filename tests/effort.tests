// How much work a contest takes, counted in calls of its comparator.

import random
import standings { Change, History, Rank, Ties }

import ./helpers { day }

type Spare = Int where 0 <= it <= 6

fn comparisons(changes: [Change<Int, Int>], places: Rank, closes: [Moment]?, ties: Ties) -> Int {
  var count = 0
  _ = History.of(changes, (a, b) => {
    count += 1
    a > b
  }, places, closes: closes, ties: ties)

  count
}

// Some entrants join, draw level, pass each other and fall back, all with fewer than five points.
fn scuffle(seed: u64) -> List<Change<Int, Int>> {
  var rng = random.new(seed), changes = List<Change<Int, Int>>()
  for on in 1..=12 {
    for entrant in 0..6 {
      if rng.below(4) == 0 {
        changes.push(Change { at: day(on), entrant, effect: :set(rng.below(5)) })
      }
    }
  }

  changes
}

test "changes cost no more for having many entrants ahead of them" (seed: u64, spare: Spare) {
  ties = each(Ties.all)
  closes: List<Moment>? = each(none, some(List.filled_by(5, i => day(i * 3))))
  costs = [3, 60].map(ahead => {
    front = List.filled_by(ahead, i => Change<Int, Int> {
      at: day(0),
      entrant: 10 + i,
      effect: :set(10 + i),
    })

    comparisons(front + scuffle(seed), ahead + spare, closes, ties)
      - comparisons(front, ahead + spare, closes, ties)
  })

  expect costs[1] <= costs[0]
}
