// Which dates a record may have, and which an audit takes in. A date is the factory's own, in its
// local time.
import error
import time { Date }
import server/http
import ./calendar
import ./records { OrderRecords, Records }
import ./terms

// The limit catches a mistyped year, which would add centuries of missing days to an audit.
pub type RecordDate = Date where it.year >= 2000, "can't be before 2000"

// The first time zone to begin each day is this far ahead of UTC.
const earliest_zone = 14h

// Records are evidence of what happened, so a plan isn't accepted as one.
pub fn check_has_begun(date: Date, now: Moment) {
  if date > time.date(now + earliest_zone) {
    fail error.bad_request("That day hasn't begun yet.", code: "future_date")
  }
}

// The dates of an audit, a timetable or a list of missing reports.
pub data Span { from: Date, to: Date } where from <= to

pub fn Span.has(self, date: Date) -> Bool { @from <= date <= @to }

pub fn Span.overlaps(self, from: Date, to: Date) -> Bool { @from <= to and from <= @to }

pub spec fn Span.has_all_shipments(self, orders: [OrderRecords]) -> Bool {
  every order in orders {
    every entry in order.shipments { @from <= entry.batch.date <= @to }
  }
}

// The dates that a caller gave. One that's left out sets no bound, until `span` gives it a default.
pub data WantedDates is http.Query { from: RecordDate?, to: RecordDate? }

pub fn WantedDates.starts_after(self, date: Date) -> Bool { @from is some(from) and from > date }

pub fn WantedDates.ends_before(self, date: Date) -> Bool { @to is some(to) and to < date }

pub spec fn WantedDates.has(self, date: Date) -> Bool {
  (@from else date) <= date <= (@to else date)
}

// The default runs through today, so that a factory which has stopped reporting is noticed.
pub fn WantedDates.span(self, records: Records, now: Moment) -> Span {
  claim if succeeds {
    result.from == (@from else result.from) and result.to == (@to else result.to)
  }

  // With no `from`, it starts at the first record that isn't too early, or else on its last day.
  claim if succeeds and @from is none {
    (result.from == result.to or can_start_on(result.from, records)) and every date: Date {
      if can_start_on(date, records) { result.from <= date }
    }
  }

  // An audit that names no dates leaves out no delivery or shipment, and so no finding.
  claim if @from is none and @to is none {
    succeeds and result.to >= time.date(now) and every date: Date {
      (if terms.has_record_on(records, date) { date <= result.to })
        and if terms.has_batch_on(records, date) { result.has(date) }
    }
  }

  if @from is some(from) { check_has_begun(from, now) }
  if @to is some(to) { check_has_begun(to, now) }

  today = time.date(now)
  to = @to else max(max(today, @from else today), calendar.dates_of(records).last() else today)
  from = @from else min(default_start(records) else to, to)
  error.check(from <= to, "`from` can't be after `to`.")
  Span { from, to }
}

// A report can't be erased, so one with a mistyped year would otherwise move the start for good.
const most_days_early = 90

fn default_start(records: Records) -> Date? {
  claim if result is some(start) { can_start_on(start, records) }
  claim every date: Date {
    if can_start_on(date, records) { result is some(start) and start <= date }
  }

  reported = records.staffing.keys()
  first_batch = calendar.batch_dates(records).min() else return reported.min()
  timely = reported.filter(date => time.days_between(date, first_batch) <= most_days_early)
  min(timely.min() else first_batch, first_batch)
}

spec fn can_start_on(date: Date, records: Records) -> Bool {
  terms.has_record_on(records, date) and not terms.is_too_early(records, date)
}
