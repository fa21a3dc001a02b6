// What's true of a schedule's bookings is true of the timetable that shows them.
part of timetable

spec fn shows_day(day: Day, at: Int, bookings: [Booking], load: Workload) -> Bool {
  load.dates.get(at) == day.date
    and load.allowances.get(at) is some(allowance)
    and day.available_minutes?.units == allowance.credit
    and day.limit_minutes?.units == allowance.limit
    and day.work.sum(it => it.minutes.units) == schedule.booked_on(bookings, at)
    and every it in day.work {
      it.minutes.units >= 0 and any booking in bookings {
        booking.day == at
          and load.pieces.get(booking.job) is some(piece)
          and piece.order == it.order
          and piece.shipment == it.shipment
      }
    }
}

// The work that's booked by the end of a date, for those of an order's jobs among the first
// `count`.
spec fn booked_through(
  date: Date,
  order: Str,
  bookings: [Booking],
  load: Workload,
  count: Int,
) -> Int {
  bookings.sum(booking => {
    counts = booking.job < count
      and load.pieces.get(booking.job) is some(piece)
      and piece.order == order
      and load.dates.get(booking.day) is some(day)
      and day <= date
    if counts { booking.work } else { 0 }
  })
}

spec fn shows(days: [Day], bookings: [Booking], load: Workload) -> Bool {
  days.size == load.dates.size
    and (every at, day in days { shows_day(day, at, bookings, load) })
    and every order: Text, date: Date {
      sewn_through(date, order, days)
        == booked_through(date, order, bookings, load, load.pieces.size)
    }
}

proof fn days_are_right(days: [Day], bookings: [Booking], load: Workload, records: Records) {
  require load.is_of(records), shows(days, bookings, load)
  require schedule.is_within_capacity(bookings, load.capacities()),
    schedule.is_on_time(bookings, load.jobs)
  claim every at in 0..days.size {
    days[at].keeps_to_report(records)
      and days[at].keeps_to_floor(records)
      and days[at].is_in_time(records)
  }

  claim days.all_distinct(day => day.date)
  claim every date, _ in records.staffing {
    any day in days { day.date == date }
  }
}

proof fn no_day_is_skipped(
  first: Date,
  date: Date,
  last: Date,
  days: [Day],
  bookings: [Booking],
  load: Workload,
  records: Records,
) {
  require load.has_days_of(records), shows(days, bookings, load)
  claim if load.dates.has(first) and load.dates.has(last) and first <= date <= last {
    any day in days { day.date == date }
  }

  if load.dates.has(first) and load.dates.has(last) and first <= date <= last {
    at = time.epoch_day(date) - time.epoch_day(load.dates[0])
    prove 0 <= at < days.size and days[at].date == date
  }
}

// A job is only booked once its fabric has arrived, and for no more than its work.
proof fn booked_has_arrived(
  order: Text,
  date: Date,
  fitted: schedule.Schedule,
  load: Workload,
  records: Records,
  count: Int,
) {
  require load.has_days_of(records), load.has_jobs_for_pieces(), 0 <= count <= load.pieces.size
  require schedule.is_on_time(fitted.bookings, load.jobs),
    schedule.adds_up(fitted.bookings, fitted.unplaced, load.jobs)
  claim booked_through(date, order, fitted.bookings, load, count)
    <= load.pieces[..count].sum(piece => if piece.order == order and piece.arrived <= date {
      piece.work
    } else {
      0
    })

  if count > 0 {
    booked_has_arrived(order, date, fitted, load, records, count - 1)
  }
}

proof fn has_fabric(
  order: Text,
  date: Date,
  days: [Day],
  fitted: schedule.Schedule,
  load: Workload,
  records: Records,
) {
  require load.is_of(records), shows(days, fitted.bookings, load)
  require schedule.is_on_time(fitted.bookings, load.jobs),
    schedule.adds_up(fitted.bookings, fitted.unplaced, load.jobs)
  claim sewn_through(date, order, days)
    <= terms.work_supplied(terms.named(records.orders, order), date)
  claim every day in days { sewn_for(order, day.work) >= 0 }

  booked_has_arrived(order, date, fitted, load, records, load.pieces.size)
  its_pieces = workload.pieces_of(load.pieces, order)
  prove workload.have_fabric(its_pieces, terms.named(records.orders, order))
  prove workload.work_arrived(its_pieces, date)
    == load.pieces.sum(piece => if piece.order == order and piece.arrived <= date {
      piece.work
    } else {
      0
    })
}
