// What a contest's rounds are, for claims to refer to. Nothing here runs.

pub spec fn are_in_order(closes: [Moment]) -> Bool { closes.strictly_sorted((a, b) => a < b) }

// Of all the closes, this is the first that's at or after the moment.
pub spec fn belongs_to(at: Moment, close: Moment, closes: [Moment]) -> Bool {
  closes.has(close) and at <= close and every other in closes { other < at or close <= other }
}

// The given closes up to the end count, and so does the end if the last change comes after them
// all. There are none if rounds weren't asked for.
pub spec fn are_closes_that_count(
  closes: [Moment],
  given: [Moment]?,
  last_change: Moment?,
  end: Moment,
) -> Bool {
  calendar = given else return closes.size == 0
  needs_one_more = last_change is some(last)
    and every close in calendar { close < last or close > end }
  are_in_order(closes) and every at: Moment {
    closes.has(at) == ((calendar.has(at) and at <= end) or (needs_one_more and at == end))
  }
}

// The last close at or before a moment, in microseconds. If there's none, it's before every Moment.
pub spec fn last_close_by(at: Moment, closes: [Moment]) -> Int {
  claim Int.min_value() <= result <= at.micros()
  claim every close in closes { close > at or close.micros() <= result }
  claim result == Int.min_value() or any close in closes { close.micros() == result }

  close = closes.last() else return Int.min_value()
  others = last_close_by(at, closes[..closes.size - 1])
  if close <= at { max(close.micros(), others) } else { others }
}
