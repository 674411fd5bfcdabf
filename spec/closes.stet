// What a contest's rounds are, for claims to refer to. Nothing here runs.

pub spec fn are_in_order(closes: [Moment]) -> Bool { closes.strictly_sorted((a, b) => a < b) }

pub spec fn is_calendar_of(calendar: [Moment], given: [Moment]) -> Bool {
  are_in_order(calendar) and every at: Moment { calendar.has(at) == given.has(at) }
}

// Of all the closes, this is the first that's at or after the moment.
pub spec fn belongs_to(at: Moment, close: Moment, closes: [Moment]) -> Bool {
  closes.has(close) and at <= close and every other in closes { other < at or close <= other }
}

// The given closes up to the end count, and so does the end if the last change comes after them
// all. There are none if rounds weren't asked for.
pub spec fn are_closes_that_count(
  closes: [Moment],
  given: [Moment]?,
  last_change: Moment?,
  end: Moment,
) -> Bool {
  calendar = given else return closes.size == 0
  needs_one_more = last_change is some(last)
    and every close in calendar { close < last or close > end }
  are_in_order(closes) and every at: Moment {
    closes.has(at) == ((calendar.has(at) and at <= end) or (needs_one_more and at == end))
  }
}

// The last close at or before a moment, in microseconds. If there's none, it's before every Moment.
pub spec fn last_close_by(at: Moment, closes: [Moment]) -> Int {
  claim Int.min_value() <= result <= at.micros()
  claim every close in closes { close > at or close.micros() <= result }
  claim result == Int.min_value() or any close in closes { close.micros() == result }

  close = closes.last() else return Int.min_value()
  others = last_close_by(at, closes[..closes.size - 1])
  if close <= at { max(close.micros(), others) } else { others }
}

// The time, in microseconds, up to which changes count at a moment. Without rounds, they count at
// once.
pub spec fn as_of(at: Moment, closes: [Moment]) -> Int {
  if closes.size == 0 { at.micros() } else { last_close_by(at, closes) }
}

// The end that was given, or else the close that the last change belongs to, or else that change.
pub spec fn end_of(last_change: Moment?, ends: Moment?, given: [Moment]?) -> Moment? {
  if ends is not none { return ends }
  last = try last_change
  calendar = given else []
  calendar.first_where(close => belongs_to(last, close, calendar)) else last
}

// With neither changes nor an end, there are no rounds.
pub spec fn are_closes_of(
  closes: [Moment],
  last_change: Moment?,
  ends: Moment?,
  given: [Moment]?,
) -> Bool {
  end = end_of(last_change, ends, given) else return closes.size == 0
  are_closes_that_count(closes, given, last_change, end)
}

// Neither asks for rounds, or both do with the same closes, in any order and with any repeats.
pub spec fn are_same_calendar(a: [Moment]?, b: [Moment]?) -> Bool {
  (a is none) == (b is none) and every at: Moment { (a else []).has(at) == (b else []).has(at) }
}
