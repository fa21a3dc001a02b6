// Which dates a record may have. A date is the factory's own, in its local time.
import error
import time { Date }

// The limit catches a mistyped year, which would add centuries of missing days to an audit.
pub type RecordDate = Date where it.year >= 2000, "can't be before 2000"

// The first time zone to begin each day is this far ahead of UTC.
const earliest_zone = 14h

// Records are evidence of what happened, so a plan isn't accepted as one.
pub fn check_has_begun(date: Date, now: Moment) {
  if date > time.date(now + earliest_zone) {
    fail error.bad_request("That day hasn't begun yet.", code: "future_date")
  }
}
