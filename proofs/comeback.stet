// Why looking up an entrant's worst deficit only when they score or move finds the largest
// comeback.

part of comeback

spec fn are_mirrored(highs: Peaks, lows: Peaks) -> Bool {
  highs.readings.size == lows.readings.size and every i, high in highs.readings {
    lows.readings[i].at == high.at and lows.readings[i].value == -high.value - 1
  }
}

// The deficit is larger than one of this size at this moment, or as large and no later.
spec fn is_as_bad(worst: Deficit?, size: Int, at: Moment) -> Bool {
  worst is some(deficit) and (size < deficit.size or (size == deficit.size and deficit.at <= at))
}

spec fn gap(a: Int, b: Int) -> Int { max(a - b, b - a) }

spec fn is_worst_reading(worst: Deficit?, stretch: Stretch, readings: [Reading]) -> Bool {
  (worst is none or any reading in readings {
    worst is some(deficit)
      and stretch.since <= reading.at == deficit.at
      and deficit.size == gap(reading.value, stretch.points)
  })
    and every reading in readings {
      if reading.at >= stretch.since {
        is_as_bad(worst, gap(reading.value, stretch.points), reading.at)
      }
    }
}

spec fn Comebacks.worst_of(self, id: Int) -> Deficit? {
  worst_so_far(try @chases.get(id), @highs, @lows)
}

pub spec fn Comebacks.is_new(self) -> Bool {
  @latest == Int.min_value()
    and @largest is none
    and @highs.readings.size == 0
    and every chase in @chases { chase == Chase {} }
}

// What `record` does to the chases, the largest comeback and the readings.
pub spec fn Comebacks.has_recorded(
  self,
  before: Comebacks,
  at: Moment,
  positions: [Position],
  leading_points: Int,
) -> Bool {
  has_chased(@chases, before, at, positions)
    and has_offered(@largest, before, at, positions)
    and @highs.readings.size == before.highs.readings.size + 1
    and before.highs.readings.is_prefix_of(@highs.readings)
    and @highs.readings.last() is some(last)
    and last.at == at
    and last.value == leading_points
}

spec fn has_chased(chases: [Chase], before: Comebacks, at: Moment, positions: [Position]) -> Bool {
  chases.size == before.chases.size
    and (every position in positions {
      chases.get(position.id) == chase_from(position, at, before.worst_of(position.id))
    })
    and every id, chase in chases {
      chase == before.chases[id] or any position in positions { position.id == id }
    }
}

spec fn offer_of(position: Position, before: Comebacks, at: Moment) -> Comeback<Id>? {
  if position.is_leading {
    completed(position.id, try before.worst_of(position.id), at)
  } else {
    none
  }
}

spec fn has_offered(
  largest: Comeback<Id>?,
  before: Comebacks,
  at: Moment,
  positions: [Position],
) -> Bool {
  (largest == before.largest
      or any position in positions { largest == offer_of(position, before, at) })
    and is_as_large(largest, before.largest)
    and every position in positions { is_as_large(largest, offer_of(position, before, at)) }
}

spec fn is_as_large(largest: Comeback<Id>?, other: Comeback<Id>?) -> Bool {
  comeback = other else return true
  largest is some(found) and is_no_worse(found, comeback)
}

// The entrant trailed at this moment, and hasn't led since.
spec fn is_open<E, S: Score>(careers: [Career<E, S>], id: Int, at: Moment) -> Bool {
  0 <= id < careers.size and deficit_at(careers, id, at) is not none and every later: Moment {
    if later >= at { not careers[id].leads_at(later) }
  }
}

// It's the worst of the entrant's open deficits before a time, in microseconds.
spec fn is_worst<E, S: Score>(
  worst: Deficit?,
  careers: [Career<E, S>],
  id: Int,
  until: Int,
) -> Bool {
  (if worst is some(deficit) {
    deficit.at.micros() < until
      and is_open(careers, id, deficit.at)
      and deficit_at(careers, id, deficit.at) == deficit.size
  } else {
    true
  })
    and every at: Moment {
      if at.micros() < until
          and is_open(careers, id, at)
          and deficit_at(careers, id, at) is some(size) {
        is_as_bad(worst, size, at)
      }
    }
}

spec fn is_chase_right<E, S: Score>(
  chase: Chase,
  readings: [Reading],
  careers: [Career<E, S>],
  id: Int,
) -> Bool {
  if not 0 <= id < careers.size { return false }
  stretch = chase.stretch
    else return chase.worst is none and every at: Moment { not is_open(careers, id, at) }
  (any reading in readings { reading.at == stretch.since })
    and is_worst(chase.worst, careers, id, stretch.since.micros())
    and every at: Moment {
      if at >= stretch.since {
        points_at(careers[id], at) == stretch.points and not careers[id].leads_at(at)
      }
    }
}

// Each reading has the leader's points, which stay the same until the next.
spec fn are_readings_right<E, S: Score>(readings: [Reading], careers: [Career<E, S>]) -> Bool {
  (every reading in readings { leading_points_at(careers, reading.at) == reading.value })
    and every at: Moment {
      every earlier in readings {
        if earlier.at <= at {
          any reading in readings {
            earlier.at <= reading.at <= at and leading_points_at(careers, at) == reading.value
          }
        }
      }
    }
}

spec fn is_always_led<E, S: Score>(careers: [Career<E, S>]) -> Bool {
  every at: Moment {
    every career in careers {
      points_at(career, at) is none or leading_points_at(careers, at) is not none
    }
  }
}

pub spec fn Comebacks.is_right<E, S: Score>(self, careers: [Career<E, S>]) -> Bool {
  are_readings_right(@highs.readings, careers)
    and is_always_led(careers)
    and (every id, chase in @chases { is_chase_right(chase, @highs.readings, careers, id) })
    and is_largest_comeback(@largest, careers)
}

// Two moments of two sets of careers have the same points and the same leaders.
pub spec fn look_alike<E, S: Score>(
  a: [Career<E, S>],
  at_a: Moment,
  b: [Career<E, S>],
  at_b: Moment,
) -> Bool {
  a.size == b.size
    and leading_points_at(a, at_a) == leading_points_at(b, at_b)
    and every id, career in a {
      points_at(career, at_a) == points_at(b[id], at_b)
        and career.leads_at(at_a) == b[id].leads_at(at_b)
    }
}

// The careers were last changed before this moment, and now have one more step, at it.
pub spec fn is_one_step<E, S: Score>(
  careers: [Career<E, S>],
  before: [Career<E, S>],
  at: Moment,
) -> Bool {
  careers.size == before.size
    and (every moment: Moment {
      if moment < at { look_alike(careers, moment, before, moment) }
    })
    and (every moment: Moment {
      if moment >= at { look_alike(careers, moment, careers, at) }
    })
    and (every moment: Moment {
      if moment >= at { look_alike(before, moment, before, at - 1us) }
    })
    and (at - 1us < at
      or every career in before { points_at(career, at) is none and not career.leads_at(at) })
}

// The positions are right, and include everyone whose points or lead changed.
pub spec fn are_positions<E, S: Score>(
  positions: [Position],
  careers: [Career<E, S>],
  before: [Career<E, S>],
  at: Moment,
) -> Bool {
  careers.size == before.size
    and (every position in positions {
      position.id < careers.size
        and points_at(careers[position.id], at) == position.points
        and careers[position.id].leads_at(at) == position.is_leading
    })
    and every id, career in careers {
      (any position in positions { position.id == id })
        or (points_at(career, at) == points_at(before[id], at)
          and career.leads_at(at) == before[id].leads_at(at))
    }
}

pub proof fn Comebacks.new_is_right<E, S: Score>(self, careers: [Career<E, S>]) {
  require @is_new(), careers.size == @entrants()
  require every career in careers {
    every at: Moment { career.score_at(at) is none }
  }

  claim @is_right(careers)
}

pub proof fn Comebacks.stays_right<E, S: Score>(
  self,
  was: Comebacks,
  careers: [Career<E, S>],
  before: [Career<E, S>],
  at: Moment,
  positions: [Position],
  leading_points: Int,
) {
  require was.is_right(before), was.latest < at.micros(), was.entrants() == careers.size
  require @has_recorded(was, at, positions, leading_points)
  require is_one_step(careers, before, at), are_positions(positions, careers, before, at)
  require leading_points_at(careers, at) == leading_points

  claim @is_right(careers)

  readings_stay_right(@highs.readings, was.highs.readings, careers, before, at)
  prove every id in 0..careers.size { is_worst(was.worst_of(id), before, id, at.micros()) } by {
    was.worst_is_found(before, id, at)
  }

  prove every id in 0..careers.size {
    is_chase_right(@chases[id], @highs.readings, careers, id)
  } by {
    if positions.first_where(position => position.id == id) is some(position) {
      new_chase_is_right(position, was.worst_of(id), @highs.readings, careers, before, at)
    } else {
      idle_chase_is_right(@chases[id], @highs.readings, was.highs.readings, careers, before, id, at)
    }
  }

  largest_stays_right(@largest, was, careers, before, at, positions)
}

proof fn readings_stay_right<E, S: Score>(
  readings: [Reading],
  earlier: [Reading],
  careers: [Career<E, S>],
  before: [Career<E, S>],
  at: Moment,
) {
  require is_one_step(careers, before, at), are_readings_right(earlier, before)
  require earlier.is_prefix_of(readings),
    readings.size == earlier.size + 1,
    every reading in earlier { reading.at < at }
  require readings[earlier.size].at == at,
    leading_points_at(careers, at) == readings[earlier.size].value

  claim are_readings_right(readings, careers)
}

proof fn Comebacks.worst_is_found<E, S: Score>(self, careers: [Career<E, S>], id: Int, at: Moment) {
  require 0 <= id < @chases.size, @latest < at.micros()
  require are_readings_right(@highs.readings, careers),
    is_chase_right(@chases[id], @highs.readings, careers, id)

  claim is_worst(@worst_of(id), careers, id, at.micros())
}

// A step leaves the earlier deficits as they were, and closes them only if the entrant now leads.
proof fn open_deficits_after<E, S: Score>(
  careers: [Career<E, S>],
  before: [Career<E, S>],
  id: Int,
  at: Moment,
) {
  require is_one_step(careers, before, at), 0 <= id < careers.size

  claim every moment: Moment {
    if moment < at {
      deficit_at(careers, id, moment) == deficit_at(before, id, moment)
    }
  }

  claim every moment: Moment {
    if moment < at {
      is_open(careers, id, moment) == (is_open(before, id, moment) and not careers[id].leads_at(at))
    }
  }

  claim every moment: Moment {
    if moment >= at {
      careers[id].leads_at(moment) == careers[id].leads_at(at)
        and points_at(careers[id], moment) == points_at(careers[id], at)
    }
  }
}

proof fn new_chase_is_right<E, S: Score>(
  position: Position,
  worst: Deficit?,
  readings: [Reading],
  careers: [Career<E, S>],
  before: [Career<E, S>],
  at: Moment,
) {
  require is_one_step(careers, before, at),
    position.id < careers.size,
    any reading in readings { reading.at == at }
  require is_worst(worst, before, position.id, at.micros())
  require points_at(careers[position.id], at) == position.points,
    careers[position.id].leads_at(at) == position.is_leading

  claim is_chase_right(chase_from(position, at, worst), readings, careers, position.id)

  open_deficits_after(careers, before, position.id, at)
}

proof fn idle_chase_is_right<E, S: Score>(
  chase: Chase,
  readings: [Reading],
  earlier: [Reading],
  careers: [Career<E, S>],
  before: [Career<E, S>],
  id: Int,
  at: Moment,
) {
  require is_one_step(careers, before, at),
    0 <= id < careers.size,
    is_chase_right(chase, earlier, before, id),
    is_always_led(before)
  require earlier.is_prefix_of(readings), every reading in earlier { reading.at < at }
  require points_at(careers[id], at) == points_at(before[id], at),
    careers[id].leads_at(at) == before[id].leads_at(at)

  claim is_chase_right(chase, readings, careers, id)

  open_deficits_after(careers, before, id, at)
}

proof fn largest_stays_right<E, S: Score>(
  largest: Comeback<Id>?,
  was: Comebacks,
  careers: [Career<E, S>],
  before: [Career<E, S>],
  at: Moment,
  positions: [Position],
) {
  require is_one_step(careers, before, at),
    are_positions(positions, careers, before, at),
    was.latest < at.micros()
  require is_largest_comeback(was.largest, before), has_offered(largest, was, at, positions)
  require every id in 0..careers.size { is_worst(was.worst_of(id), before, id, at.micros()) }

  claim is_largest_comeback(largest, careers)

  if largest is some(found) { comeback_after(found, careers, before, at) }
  prove every other: Comeback<Id> {
    if is_comeback(other, careers) { is_as_large(largest, other) }
  } by {
    comeback_after(other, careers, before, at)
    if other.led_at == at {
      prove is_as_bad(was.worst_of(other.entrant), other.deficit, other.trailed_at)
    }
  }
}

// A step's new comebacks are the open deficits of those who lead at it.
proof fn comeback_after<E, S: Score>(
  comeback: Comeback<Id>,
  careers: [Career<E, S>],
  before: [Career<E, S>],
  at: Moment,
) {
  require is_one_step(careers, before, at)

  claim if comeback.led_at < at {
    is_comeback(comeback, careers) == is_comeback(comeback, before)
  }

  claim if comeback.led_at > at { not is_comeback(comeback, careers) }
  claim if comeback.led_at == at {
    is_comeback(comeback, careers)
      == (comeback.trailed_at < at
        and is_open(before, comeback.entrant, comeback.trailed_at)
        and deficit_at(before, comeback.entrant, comeback.trailed_at) == comeback.deficit
        and careers[comeback.entrant].leads_at(at))
  }

  if comeback.entrant < careers.size { open_deficits_after(careers, before, comeback.entrant, at) }
}
