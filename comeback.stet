// Finds the largest deficit from which anyone came back to lead. Every deficit changes when the
// leader scores, so they aren't kept up to date. An entrant's worst is looked up when they next
// score or take the lead.

part proofs/comeback

import ./career { Career }
import ./ids { Id }
import ./peaks { Peaks, Reading }
import ./spec/comebacks {
  deficit_at, is_comeback, is_largest_comeback, is_no_worse, leading_measurement_at, measurement_at,
}

// The entrant was `deficit` from the leader at `trailed_at`, and was next on top at `led_at`. The
// deficit is in the contest's measure, and is a u64 because two Ints can be that far apart.
pub data Comeback<E> { entrant: E, deficit: u64, trailed_at: Moment, led_at: Moment }

// Where an entrant stands after a moment's changes. The measurement is what the contest's measure
// gives for their score, which may be points, goals or a share.
pub data Position { id: Id, measurement: Int, is_leading: Bool }

type Deficit { size: u64, at: Moment }

// A time during which an entrant isn't leading, and their measurement stays the same.
type Stretch { since: Moment, measurement: Int }

// The worst deficit is since the entrant last led, and leaves out the current stretch.
type Chase { stretch: Stretch? = none, worst: Deficit? = none }

// The leader's measurement may be above or below a chaser's, depending on the comparator. So `lows`
// has each one too, with its bits flipped, which reverses their order and can't overflow.
pub type Comebacks {
  highs: Peaks = Peaks.new(),
  lows: Peaks = Peaks.new(),
  chases: List<Chase>,
  pub readonly largest: Comeback<Id>? = none,

  // The time of the last moment that was recorded, in microseconds.
  pub readonly latest: ProofOnly<Int> = proof_only(Int.min_value()),
}
  claim are_mirrored(@highs, @lows)
  claim every reading in @highs.readings { reading.at.micros() <= @latest }
  claim if @largest is some(found) {
    found.entrant < @chases.size and found.led_at.micros() <= @latest
  }

pub spec fn Comebacks.entrants(self) -> Int { @chases.size }

pub fn Comebacks.new(entrants: Size) -> Comebacks {
  claim result.entrants() == entrants and result.is_new()

  Comebacks { chases: List.filled(entrants, Chase {}) }
}

// The positions have to include everyone who scored at this moment, or gained or lost the lead.
internal fn Comebacks.record(
  edit self,
  at: Moment,
  positions: [Position],
  leading_measurement: Int,
) {
  proved require @latest < at.micros() and every position in positions { position.id < @entrants() }
  proved require every a in positions {
    every b in positions { a.id != b.id or a == b }
  }

  claim @latest == at.micros() and @entrants() == (old self).entrants()
  claim @has_recorded(old self, at, positions, leading_measurement)

  for done, position in positions {
    invariant has_chased(@chases, old self, at, positions[..done])
    invariant has_offered(@largest, old self, at, positions[..done])

    worst = worst_so_far(@chases[position.id], @highs, @lows)
    @chases[position.id] = chase_from(position, at, worst)
    if position.is_leading and worst is some(deficit) {
      @largest = larger(@largest, completed(position.id, deficit, at))
    }
  }

  @highs.add(Reading { at, value: leading_measurement })
  @lows.add(Reading { at, value: ~leading_measurement })
  @latest = proof_only(at.micros())
}

fn chase_from(position: Position, at: Moment, worst: Deficit?) -> Chase {
  if position.is_leading {
    Chase {}
  } else {
    Chase { stretch: Stretch { since: at, measurement: position.measurement }, worst }
  }
}

fn completed(id: Id, deficit: Deficit, at: Moment) -> Comeback<Id> {
  Comeback { entrant: id, deficit: deficit.size, trailed_at: deficit.at, led_at: at }
}

// Of equal comebacks, the one that was completed first is kept, and then the first entrant's.
fn larger(largest: Comeback<Id>?, comeback: Comeback<Id>) -> Comeback<Id> {
  best = largest else return comeback
  is_later = (comeback.led_at, comeback.entrant) > (best.led_at, best.entrant)
  if comeback.deficit < best.deficit or (comeback.deficit == best.deficit and is_later) {
    best
  } else {
    comeback
  }
}

// The worst deficit since the entrant last led.
fn worst_so_far(chase: Chase, highs: Peaks, lows: Peaks) -> Deficit? {
  stretch = chase.stretch else return chase.worst
  worse(chase.worst, worst_in(stretch, highs, lows))
}

// None if the stretch only began at the moment that's being recorded.
fn worst_in(stretch: Stretch, highs: Peaks, lows: Peaks) -> Deficit? {
  claim if are_mirrored(highs, lows) { is_worst_reading(result, stretch, highs.readings) }

  high = try highs.highest_since(stretch.since)
  low = try lows.highest_since(stretch.since)
  worse(
    Deficit { size: distance(high.value, stretch.measurement), at: high.at },
    Deficit { size: distance(~low.value, stretch.measurement), at: low.at },
  )
}

// The larger deficit, or the earlier if they're the same size.
fn worse(a: Deficit?, b: Deficit?) -> Deficit? {
  first = a else return b
  second = b else return a
  if first.size > second.size or (first.size == second.size and first.at <= second.at) {
    a
  } else {
    b
  }
}

fn distance(a: Int, b: Int) -> u64 {
  claim result == max(a - b, b - a)

  u64(i128(max(a, b)) - i128(min(a, b)))
}
