// Which rounds a contest has, and which of them a moment belongs to. A calendar is the closes that
// the caller gave, in order and without repeats, and is none if they didn't ask for rounds.

import ./spec/closes { are_closes_that_count, are_in_order, belongs_to, is_calendar_of }

pub fn calendar_of(given: [Moment]) -> List<Moment> {
  claim is_calendar_of(result, given)

  var calendar = given.sorted()
  calendar.dedup()
  calendar
}

// How many rounds had closed before a moment.
internal fn closed_before(closes: [Moment], at: Moment) -> Size {
  proved require are_in_order(closes)

  claim result <= closes.size and every i, close in closes { (i < result) == (close < at) }

  closes.partition_point(close => close < at)
}

// The close that a moment belongs to, which is the first at or after it.
internal fn close_of(closes: [Moment], at: Moment) -> Moment? {
  proved require are_in_order(closes)

  claim match result {
    some(close) => belongs_to(at, close, closes)
    none => every close in closes { close < at }
  }

  closes.get(closed_before(closes, at))
}

// The closes up to the end, and the end itself if a change comes after all of those.
internal fn closes_that_count(
  calendar: [Moment]?,
  last_change: Moment?,
  end: Moment,
) -> List<Moment> {
  proved require are_in_order(calendar else []) and (last_change else end) <= end

  claim are_closes_that_count(result, calendar, last_change, end)

  given = calendar else return []
  var closes = given.filter(close => close <= end)
  if last_change is some(at) and close_of(closes, at) is none { closes.push(end) }
  closes
}
