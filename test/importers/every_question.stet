import contests/standings { Change, History }

import ./questions { Cast, all_answers }

fn main() {
  cast = Cast<Text, Int> { ann: "Ann", bo: "Bo", two: 2, five: 5 }
  Console.print(all_answers(cast, (a, b) => a > b))

  late = Change<Text, Int> { at: Moment.epoch() + 1s, entrant: "Ann", effect: :add(1) }
  _ = History.of([late], (a, b) => a > b, places: 3, ends: Moment.epoch()) catch refused {
    Console.print("{refused}")
  }
}
