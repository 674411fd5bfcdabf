// Finds the largest deficit from which anyone came back to lead. Every deficit changes when the
// leader scores, so they aren't kept up to date. An entrant's worst is looked up when they next
// score or take the lead.

import ./ledger { Id }
import ./peaks { Peaks, Reading }

// The entrant was `deficit` from the leader at `trailed_at`, and was next on top at `led_at`. The
// deficit is in the score's first figure, and is a u64 because two Ints can be that far apart.
pub data Comeback<E> { entrant: E, deficit: u64, trailed_at: Moment, led_at: Moment }

// Where an entrant stands once a moment's changes have been applied.
pub data Position { id: Id, points: Int, is_leading: Bool }

type Deficit { size: u64, at: Moment }

// A time during which an entrant isn't leading, and their points stay the same.
type Stretch { since: Moment, points: Int }

// The worst deficit is since the entrant last led, and leaves out the current stretch.
type Chase { stretch: Stretch? = none, worst: Deficit? = none }

// The leader's points may be above or below a chaser's, depending on the comparator. So `lows` has
// them too, with their bits flipped, which reverses their order and can't overflow.
pub type Comebacks {
  highs: Peaks = Peaks.new(),
  lows: Peaks = Peaks.new(),
  chases: List<Chase>,
  pub readonly largest: Comeback<Id>? = none,
}

pub fn Comebacks.new(entrants: Size) -> Comebacks {
  Comebacks { chases: List.filled(entrants, Chase {}) }
}

// The positions have to include everyone who scored at this moment, or gained or lost the lead.
pub fn Comebacks.record(edit self, at: Moment, positions: [Position], leading_points: Int) {
  for position in positions {
    var worst = @chases[position.id].worst
    if @chases[position.id].stretch is some(stretch) {
      worst = worse(worst, worst_in(stretch, @highs, @lows))
    }

    @chases[position.id] = if position.is_leading {
      Chase {}
    } else {
      Chase { stretch: Stretch { since: at, points: position.points }, worst }
    }

    if position.is_leading and worst is some(deficit) {
      @offer(Comeback {
        entrant: position.id,
        deficit: deficit.size,
        trailed_at: deficit.at,
        led_at: at,
      })
    }
  }

  @highs.add(Reading { at, value: leading_points })
  @lows.add(Reading { at, value: ~leading_points })
}

// Of equal comebacks, the one that was completed first is kept, and then the first entrant's.
fn Comebacks.offer(edit self, comeback: Comeback<Id>) {
  if @largest is some(best) {
    if comeback.deficit < best.deficit { return }
    is_later = (comeback.led_at, comeback.entrant) > (best.led_at, best.entrant)
    if comeback.deficit == best.deficit and is_later { return }
  }

  @largest = comeback
}

// None if the stretch only began at the moment that's being recorded.
fn worst_in(stretch: Stretch, highs: Peaks, lows: Peaks) -> Deficit? {
  high = try highs.highest_since(stretch.since)
  low = try lows.highest_since(stretch.since)
  worse(
    Deficit { size: distance(high.value, stretch.points), at: high.at },
    Deficit { size: distance(~low.value, stretch.points), at: low.at },
  )
}

// The larger deficit, or the earlier if they're the same size.
fn worse(a: Deficit?, b: Deficit?) -> Deficit? {
  first = a else return b
  second = b else return a
  if first.size > second.size or (first.size == second.size and first.at <= second.at) {
    a
  } else {
    b
  }
}

fn distance(a: Int, b: Int) -> u64 { u64(i128(max(a, b)) - i128(min(a, b))) }
