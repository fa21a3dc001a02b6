// Shows an auditor how the work was fitted. It's one way that the work could have been done, and
// not a record of how it was.
part proofs/timetable

import json { Json }
import time { Date }
import ./capacity { Minutes }
import ./dates { Span }
import ./records { Records }
import ./schedule { Booking }
import ./terms
import ./workload { Workload }

pub data Timetable is Json { days: List<Day> }

pub data Day {
  date: Date,
  available_minutes: Minutes?,  // It's null if the day has no staffing report.
  limit_minutes: Minutes?,      // It's null if no inspection covers the day.
  work: List<Sewing> = [],
}

pub Day is Json { writes_null = true }

pub data Sewing { order: Text, shipment: Text, minutes: Minutes }

// A worker's minute is never spent twice, and an unreported day isn't shown as closed.
spec fn Day.keeps_to_report(self, records: Records) -> Bool {
  match @available_minutes {
    some(limit) => records.staffing.has(@date)
      and limit.units == terms.credit_on(records, @date)
      and @work.all(it => it.minutes.units >= 0)
      and @work.sum(it => it.minutes.units) <= limit.units
    none => not records.staffing.has(@date)
  }
}

// A covered day is never credited with more than its floor could hold, or given more work.
spec fn Day.keeps_to_floor(self, records: Records) -> Bool {
  match @limit_minutes {
    some(limit) => terms.is_covered(records, @date)
      and limit.units == terms.limit_on(records, @date)
      and (@available_minutes else 0) <= limit
      and @work.all(it => it.minutes.units >= 0)
      and @work.sum(it => it.minutes.units) <= limit.units
    none => not terms.is_covered(records, @date)
  }
}

// Nothing is sewn for a shipment that has already left.
spec fn Day.is_in_time(self, records: Records) -> Bool {
  every it in @work {
    any departed: Date {
      @date <= departed and terms.was_shipped(records.orders, it.order, it.shipment, departed)
    }
  }
}

spec fn sewn_through(date: Date, order: Str, days: [Day]) -> Int {
  days.sum(day => if day.date <= date { sewn_for(order, day.work) } else { 0 })
}

spec fn sewn_for(order: Str, work: [Sewing]) -> Int {
  work.sum(it => if it.order == order { it.minutes.units } else { 0 })
}

pub fn draw_up(records: Records, span: Span) -> Timetable {
  claim never panics
  claim terminates
  claim every day in result.days {
    day.keeps_to_report(records) and day.keeps_to_floor(records) and day.is_in_time(records)
  }

  claim result.days.all_distinct(day => day.date)
  claim every date, _ in records.staffing {
    (span.from <= date <= span.to) == any day in result.days { day.date == date }
  }

  // It has no day outside the span, and skips none between two records, even an unreported one.
  claim every day in result.days { span.from <= day.date <= span.to }
  claim every first: Date, date: Date, last: Date {
    has_both_ends = terms.has_record_on(records, first) and terms.has_record_on(records, last)
    if has_both_ends and first <= date <= last and span.from <= date <= span.to {
      any day in result.days { day.date == date }
    }
  }

  // No order's sewing ever gets ahead of its recorded fabric.
  claim every order: Text, date: Date {
    sewn_through(date, order, result.days)
      <= terms.work_supplied(terms.named(records.orders, order), date)
  }

  load = Workload.of(records)
  fitted = schedule.fit(load.jobs, load.capacities())
  days = lay_out(fitted.bookings, load)
  proof days_are_right(days, fitted.bookings, load, records)
  prove every order: Text, date: Date {
    sewn_through(date, order, days.filter(day => span.has(day.date)))
      <= terms.work_supplied(terms.named(records.orders, order), date)
  } by {
    has_fabric(order, date, days, fitted, load, records)
  }

  prove every first: Date, date: Date, last: Date {
    if load.dates.has(first) and load.dates.has(last) and first <= date <= last {
      any day in days { day.date == date }
    }
  } by {
    no_day_is_skipped(first, date, last, days, fitted.bookings, load, records)
  }

  Timetable { days: days.filter(day => span.has(day.date)) }
}

fn lay_out(bookings: [Booking], load: Workload) -> List<Day> {
  proved require load.allowances.size == load.dates.size
  proved require every it in bookings { it.job < load.pieces.size and it.day < load.dates.size }
  claim never panics
  claim shows(result, bookings, load)

  var days = List.filled_by(load.dates.size, day => Day {
    date: load.dates[day],
    available_minutes: load.allowances[day].credit.map(work => Minutes.units(work)),
    limit_minutes: load.allowances[day].limit.map(work => Minutes.units(work)),
  })

  for at, booking in bookings {
    invariant shows(days, bookings[..at], load)

    piece = load.pieces[booking.job]
    minutes = Minutes.units(booking.work)
    days[booking.day].work.push(Sewing { order: piece.order, shipment: piece.shipment, minutes })
  }

  days
}
