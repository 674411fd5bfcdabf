// What a contest's rounds are, for claims to refer to. Nothing here runs.

pub spec fn are_in_order(closes: [Moment]) -> Bool { closes.strictly_sorted((a, b) => a < b) }

// Of all the closes, this is the first that's at or after the moment.
pub spec fn belongs_to(at: Moment, close: Moment, closes: [Moment]) -> Bool {
  closes.has(close) and at <= close and every other in closes { other < at or close <= other }
}

// The given closes up to the end count, and so does the end if the last change comes after them
// all. There are none if rounds weren't asked for.
pub spec fn are_closes_that_count(
  closes: [Moment],
  given: [Moment]?,
  last_change: Moment?,
  end: Moment,
) -> Bool {
  calendar = given else return closes.size == 0
  needs_one_more = last_change is some(last)
    and every close in calendar { close < last or close > end }
  are_in_order(closes) and every at: Moment {
    closes.has(at) == ((calendar.has(at) and at <= end) or (needs_one_more and at == end))
  }
}
