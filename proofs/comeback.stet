// Why looking up an entrant's worst deficit only when they score or move finds the largest
// comeback.

part of comeback

spec fn are_mirrored(highs: Peaks, lows: Peaks) -> Bool {
  highs.readings.size == lows.readings.size and every i, high in highs.readings {
    lows.readings[i].at == high.at and lows.readings[i].value == -high.value - 1
  }
}

// The deficit is larger than one of this size at this moment, or as large and no later.
spec fn is_as_bad(worst: Deficit?, size: Int, at: Moment) -> Bool {
  worst is some(deficit) and (size < deficit.size or (size == deficit.size and deficit.at <= at))
}

spec fn gap(a: Int, b: Int) -> Int { max(a - b, b - a) }

spec fn is_worst_reading(worst: Deficit?, stretch: Stretch, readings: [Reading]) -> Bool {
  (worst is none or any reading in readings {
    worst is some(deficit)
      and stretch.since <= reading.at == deficit.at
      and deficit.size == gap(reading.value, stretch.measurement)
  })
    and every reading in readings {
      if reading.at >= stretch.since {
        is_as_bad(worst, gap(reading.value, stretch.measurement), reading.at)
      }
    }
}

spec fn Comebacks.worst_of(self, id: Int) -> Deficit? {
  worst_so_far(try @chases.get(id), @highs, @lows)
}

pub spec fn Comebacks.is_new(self) -> Bool {
  @latest == Int.min_value()
    and @largest is none
    and @highs.readings.size == 0
    and every chase in @chases { chase == Chase {} }
}

// What `record` does to the chases, the largest comeback and the readings.
pub spec fn Comebacks.has_recorded(
  self,
  before: Comebacks,
  at: Moment,
  positions: [Position],
  leading_measurement: Int,
) -> Bool {
  has_chased(@chases, before, at, positions)
    and has_offered(@largest, before, at, positions)
    and @highs.readings.size == before.highs.readings.size + 1
    and before.highs.readings.is_prefix_of(@highs.readings)
    and @highs.readings.last() is some(last)
    and last.at == at
    and last.value == leading_measurement
}

spec fn has_chased(chases: [Chase], before: Comebacks, at: Moment, positions: [Position]) -> Bool {
  chases.size == before.chases.size
    and (every position in positions {
      chases.get(position.id) == chase_from(position, at, before.worst_of(position.id))
    })
    and every id, chase in chases {
      chase == before.chases[id] or any position in positions { position.id == id }
    }
}

spec fn offer_of(position: Position, before: Comebacks, at: Moment) -> Comeback<Id>? {
  if position.is_leading {
    completed(position.id, try before.worst_of(position.id), at)
  } else {
    none
  }
}

spec fn has_offered(
  largest: Comeback<Id>?,
  before: Comebacks,
  at: Moment,
  positions: [Position],
) -> Bool {
  (largest == before.largest
      or any position in positions { largest == offer_of(position, before, at) })
    and is_as_large(largest, before.largest)
    and every position in positions { is_as_large(largest, offer_of(position, before, at)) }
}

spec fn is_as_large(largest: Comeback<Id>?, other: Comeback<Id>?) -> Bool {
  comeback = other else return true
  largest is some(found) and is_no_worse(found, comeback)
}

// The entrant trailed at this moment, and hasn't led since.
spec fn is_open<E, S: Copy + Owned>(
  careers: [Career<E, S>],
  id: Int,
  at: Moment,
  measure: fn(S) -> Int,
) -> Bool {
  0 <= id < careers.size
    and deficit_at(careers, id, at, measure) is not none
    and every later: Moment {
      if later >= at { not careers[id].leads_at(later) }
    }
}

// It's the worst of the entrant's open deficits before a time, in microseconds.
spec fn is_worst<E, S: Copy + Owned>(
  worst: Deficit?,
  careers: [Career<E, S>],
  id: Int,
  until: Int,
  measure: fn(S) -> Int,
) -> Bool {
  (if worst is some(deficit) {
    deficit.at.micros() < until
      and is_open(careers, id, deficit.at, measure)
      and deficit_at(careers, id, deficit.at, measure) == deficit.size
  } else {
    true
  })
    and every at: Moment {
      if at.micros() < until
          and is_open(careers, id, at, measure)
          and deficit_at(careers, id, at, measure) is some(size) {
        is_as_bad(worst, size, at)
      }
    }
}

spec fn is_chase_right<E, S: Copy + Owned>(
  chase: Chase,
  readings: [Reading],
  careers: [Career<E, S>],
  id: Int,
  measure: fn(S) -> Int,
) -> Bool {
  if not 0 <= id < careers.size { return false }
  stretch = chase.stretch
    else return chase.worst is none and every at: Moment { not is_open(careers, id, at, measure) }
  (any reading in readings { reading.at == stretch.since })
    and is_worst(chase.worst, careers, id, stretch.since.micros(), measure)
    and every at: Moment {
      if at >= stretch.since {
        measurement_at(careers[id], at, measure) == stretch.measurement
          and not careers[id].leads_at(at)
      }
    }
}

// Each reading has the leader's measurement, which stays the same until the next.
spec fn are_readings_right<E, S: Copy + Owned>(
  readings: [Reading],
  careers: [Career<E, S>],
  measure: fn(S) -> Int,
) -> Bool {
  (every reading in readings {
    leading_measurement_at(careers, reading.at, measure) == reading.value
  })
    and every at: Moment {
      every earlier in readings {
        if earlier.at <= at {
          any reading in readings {
            earlier.at <= reading.at <= at
              and leading_measurement_at(careers, at, measure) == reading.value
          }
        }
      }
    }
}

spec fn is_always_led<E, S: Copy + Owned>(careers: [Career<E, S>], measure: fn(S) -> Int) -> Bool {
  every at: Moment {
    every career in careers {
      measurement_at(career, at, measure) is none
        or leading_measurement_at(careers, at, measure) is not none
    }
  }
}

pub spec fn Comebacks.is_right<E, S: Copy + Owned>(
  self,
  careers: [Career<E, S>],
  measure: fn(S) -> Int,
) -> Bool {
  are_readings_right(@highs.readings, careers, measure)
    and is_always_led(careers, measure)
    and (every id, chase in @chases {
      is_chase_right(chase, @highs.readings, careers, id, measure)
    })
    and is_largest_comeback(@largest, careers, measure)
}

// Two moments of two sets of careers have the same measurements and the same leaders.
pub spec fn look_alike<E, S: Copy + Owned>(
  a: [Career<E, S>],
  at_a: Moment,
  b: [Career<E, S>],
  at_b: Moment,
  measure: fn(S) -> Int,
) -> Bool {
  a.size == b.size
    and leading_measurement_at(a, at_a, measure) == leading_measurement_at(b, at_b, measure)
    and every id, career in a {
      measurement_at(career, at_a, measure) == measurement_at(b[id], at_b, measure)
        and career.leads_at(at_a) == b[id].leads_at(at_b)
    }
}

// The careers were last changed before this moment, and now have one more step, at it.
pub spec fn is_one_step<E, S: Copy + Owned>(
  careers: [Career<E, S>],
  before: [Career<E, S>],
  at: Moment,
  measure: fn(S) -> Int,
) -> Bool {
  careers.size == before.size
    and (every moment: Moment {
      if moment < at { look_alike(careers, moment, before, moment, measure) }
    })
    and (every moment: Moment {
      if moment >= at { look_alike(careers, moment, careers, at, measure) }
    })
    and (every moment: Moment {
      if moment >= at { look_alike(before, moment, before, at - 1us, measure) }
    })
    and (at - 1us < at or every career in before {
      measurement_at(career, at, measure) is none and not career.leads_at(at)
    })
}

// The positions are right, and include everyone whose measurement or lead changed.
pub spec fn are_positions<E, S: Copy + Owned>(
  positions: [Position],
  careers: [Career<E, S>],
  before: [Career<E, S>],
  at: Moment,
  measure: fn(S) -> Int,
) -> Bool {
  careers.size == before.size
    and (every position in positions {
      position.id < careers.size
        and measurement_at(careers[position.id], at, measure) == position.measurement
        and careers[position.id].leads_at(at) == position.is_leading
    })
    and every id, career in careers {
      (any position in positions { position.id == id })
        or (measurement_at(career, at, measure) == measurement_at(before[id], at, measure)
          and career.leads_at(at) == before[id].leads_at(at))
    }
}

pub proof fn Comebacks.new_is_right<E, S: Copy + Owned>(
  self,
  careers: [Career<E, S>],
  measure: fn(S) -> Int,
) {
  require @is_new(), careers.size == @entrants()
  require every career in careers {
    every at: Moment { career.score_at(at) is none }
  }

  claim @is_right(careers, measure)
}

pub proof fn Comebacks.stays_right<E, S: Copy + Owned>(
  self,
  was: Comebacks,
  careers: [Career<E, S>],
  before: [Career<E, S>],
  at: Moment,
  positions: [Position],
  leading_measurement: Int,
  measure: fn(S) -> Int,
) {
  require was.is_right(before, measure), was.latest < at.micros(), was.entrants() == careers.size
  require @has_recorded(was, at, positions, leading_measurement)
  require is_one_step(careers, before, at, measure),
    are_positions(positions, careers, before, at, measure)
  require leading_measurement_at(careers, at, measure) == leading_measurement

  claim @is_right(careers, measure)

  readings_stay_right(@highs.readings, was.highs.readings, careers, before, at, measure)
  prove every id in 0..careers.size {
    is_worst(was.worst_of(id), before, id, at.micros(), measure)
  } by {
    was.worst_is_found(before, id, at, measure)
  }

  prove every id in 0..careers.size {
    is_chase_right(@chases[id], @highs.readings, careers, id, measure)
  } by {
    if positions.first_where(position => position.id == id) is some(position) {
      new_chase_is_right(position, was.worst_of(id), @highs.readings, careers, before, at, measure)
    } else {
      idle_chase_is_right(
        @chases[id],
        @highs.readings,
        was.highs.readings,
        careers,
        before,
        id,
        at,
        measure,
      )
    }
  }

  largest_stays_right(@largest, was, careers, before, at, positions, measure)
}

proof fn readings_stay_right<E, S: Copy + Owned>(
  readings: [Reading],
  earlier: [Reading],
  careers: [Career<E, S>],
  before: [Career<E, S>],
  at: Moment,
  measure: fn(S) -> Int,
) {
  require is_one_step(careers, before, at, measure), are_readings_right(earlier, before, measure)
  require earlier.is_prefix_of(readings),
    readings.size == earlier.size + 1,
    every reading in earlier { reading.at < at }
  require readings[earlier.size].at == at,
    leading_measurement_at(careers, at, measure) == readings[earlier.size].value

  claim are_readings_right(readings, careers, measure)
}

proof fn Comebacks.worst_is_found<E, S: Copy + Owned>(
  self,
  careers: [Career<E, S>],
  id: Int,
  at: Moment,
  measure: fn(S) -> Int,
) {
  require 0 <= id < @chases.size, @latest < at.micros()
  require are_readings_right(@highs.readings, careers, measure),
    is_chase_right(@chases[id], @highs.readings, careers, id, measure)

  claim is_worst(@worst_of(id), careers, id, at.micros(), measure)
}

// A step leaves the earlier deficits as they were, and closes them only if the entrant now leads.
proof fn open_deficits_after<E, S: Copy + Owned>(
  careers: [Career<E, S>],
  before: [Career<E, S>],
  id: Int,
  at: Moment,
  measure: fn(S) -> Int,
) {
  require is_one_step(careers, before, at, measure), 0 <= id < careers.size

  claim every moment: Moment {
    if moment < at {
      deficit_at(careers, id, moment, measure) == deficit_at(before, id, moment, measure)
    }
  }

  claim every moment: Moment {
    if moment < at {
      is_open(careers, id, moment, measure)
        == (is_open(before, id, moment, measure) and not careers[id].leads_at(at))
    }
  }

  claim every moment: Moment {
    if moment >= at {
      careers[id].leads_at(moment) == careers[id].leads_at(at)
        and measurement_at(careers[id], moment, measure) == measurement_at(careers[id], at, measure)
    }
  }
}

proof fn new_chase_is_right<E, S: Copy + Owned>(
  position: Position,
  worst: Deficit?,
  readings: [Reading],
  careers: [Career<E, S>],
  before: [Career<E, S>],
  at: Moment,
  measure: fn(S) -> Int,
) {
  require is_one_step(careers, before, at, measure),
    position.id < careers.size,
    any reading in readings { reading.at == at }
  require is_worst(worst, before, position.id, at.micros(), measure)
  require measurement_at(careers[position.id], at, measure) == position.measurement,
    careers[position.id].leads_at(at) == position.is_leading

  claim is_chase_right(chase_from(position, at, worst), readings, careers, position.id, measure)

  open_deficits_after(careers, before, position.id, at, measure)
}

proof fn idle_chase_is_right<E, S: Copy + Owned>(
  chase: Chase,
  readings: [Reading],
  earlier: [Reading],
  careers: [Career<E, S>],
  before: [Career<E, S>],
  id: Int,
  at: Moment,
  measure: fn(S) -> Int,
) {
  require is_one_step(careers, before, at, measure),
    0 <= id < careers.size,
    is_chase_right(chase, earlier, before, id, measure),
    is_always_led(before, measure)
  require earlier.is_prefix_of(readings), every reading in earlier { reading.at < at }
  require measurement_at(careers[id], at, measure) == measurement_at(before[id], at, measure),
    careers[id].leads_at(at) == before[id].leads_at(at)

  claim is_chase_right(chase, readings, careers, id, measure)

  open_deficits_after(careers, before, id, at, measure)
}

proof fn largest_stays_right<E, S: Copy + Owned>(
  largest: Comeback<Id>?,
  was: Comebacks,
  careers: [Career<E, S>],
  before: [Career<E, S>],
  at: Moment,
  positions: [Position],
  measure: fn(S) -> Int,
) {
  require is_one_step(careers, before, at, measure),
    are_positions(positions, careers, before, at, measure),
    was.latest < at.micros()
  require is_largest_comeback(was.largest, before, measure),
    has_offered(largest, was, at, positions)
  require every id in 0..careers.size {
    is_worst(was.worst_of(id), before, id, at.micros(), measure)
  }

  claim is_largest_comeback(largest, careers, measure)

  if largest is some(found) { comeback_after(found, careers, before, at, measure) }
  prove every other: Comeback<Id> {
    if is_comeback(other, careers, measure) { is_as_large(largest, other) }
  } by {
    comeback_after(other, careers, before, at, measure)
    if other.led_at == at {
      prove is_as_bad(was.worst_of(other.entrant), other.deficit, other.trailed_at)
    }
  }
}

// A step's new comebacks are the open deficits of those who lead at it.
proof fn comeback_after<E, S: Copy + Owned>(
  comeback: Comeback<Id>,
  careers: [Career<E, S>],
  before: [Career<E, S>],
  at: Moment,
  measure: fn(S) -> Int,
) {
  require is_one_step(careers, before, at, measure)

  claim if comeback.led_at < at {
    is_comeback(comeback, careers, measure) == is_comeback(comeback, before, measure)
  }

  claim if comeback.led_at > at { not is_comeback(comeback, careers, measure) }
  claim if comeback.led_at == at {
    is_comeback(comeback, careers, measure)
      == (comeback.trailed_at < at
        and is_open(before, comeback.entrant, comeback.trailed_at, measure)
        and deficit_at(before, comeback.entrant, comeback.trailed_at, measure) == comeback.deficit
        and careers[comeback.entrant].leads_at(at))
  }

  if comeback.entrant < careers.size {
    open_deficits_after(careers, before, comeback.entrant, at, measure)
  }
}
