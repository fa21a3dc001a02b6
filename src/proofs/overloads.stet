// Why a crowded period is overloaded, and by just the work that's left over in it.
part of overloads

spec fn are_bookings_noted(bookings: [Booking], jobs: [Job], demands: [Demand]) -> Bool {
  every booking in bookings {
    booking.day < demands.size
      and booking.job < jobs.size
      and demands[booking.day].since <= jobs[booking.job].first
  }
}

spec fn leaves_unfinished(at: Int, day: Int, jobs: [Job], fitted: Schedule) -> Bool {
  0 <= at < jobs.size
    and at < fitted.unplaced.size
    and fitted.unplaced[at] > 0
    and jobs[at].last == day
}

// All that a demand says is due to some job.
spec fn has_cause(day: Int, demand: Demand, jobs: [Job], fitted: Schedule) -> Bool {
  (not demand.has_unfinished_job
      or any at in 0..jobs.size { leaves_unfinished(at, day, jobs, fitted) })
    and (demand.since == day
      or (any booking in fitted.bookings {
        booking.day == day and booking.job < jobs.size and jobs[booking.job].first == demand.since
      })
      or any at in 0..jobs.size {
        leaves_unfinished(at, day, jobs, fitted) and jobs[at].first == demand.since
      })
}

// A job that competed for a later day, up to `last`, could have used this one.
spec fn is_reached(day: Int, last: Int, demands: [Demand]) -> Bool {
  any later in day + 1..last + 1 { 0 <= later < demands.size and demands[later].since <= day }
}

spec fn is_crowded(period: Period, demands: [Demand]) -> Bool {
  period.last < demands.size
    and demands[period.last].has_unfinished_job
    and (every day in period.first..=period.last { period.first <= demands[day].since })
    and every day in period.first..period.last { is_reached(day, period.last, demands) }
}

spec fn is_overloaded(
  period: Period,
  jobs: [Job],
  days: [Capacity],
  unplaced: [schedule.Work],
) -> Bool {
  period.last < days.size
    and not days[period.first..period.last + 1].has(:unbounded)
    and required_in(period, jobs) - available_in(period, days) == left_in(period, jobs, unplaced)
    and left_in(period, jobs, unplaced) > 0
}

// The work that's left over, of the jobs that a period holds.
spec fn left_in(period: Period, jobs: [Job], unplaced: [schedule.Work]) -> Int {
  range_list(0, jobs.size).sum(at => left_of(at, period, jobs, unplaced))
}

spec fn left_of(at: Int, period: Period, jobs: [Job], unplaced: [schedule.Work]) -> Int {
  if jobs.get(at) is some(job) and period.holds(job) { unplaced.get(at) else 0 } else { 0 }
}

// The work that's booked for those of the first `count` jobs that a period holds.
spec fn booked_for_held(period: Period, jobs: [Job], bookings: [Booking], count: Int) -> Int {
  bookings.sum(booking => {
    is_held = booking.job < count and jobs.get(booking.job) is some(job) and period.holds(job)
    if is_held { booking.work } else { 0 }
  })
}

spec fn booked_between(first: Int, end: Int, bookings: [Booking]) -> Int {
  bookings.sum(booking => if first <= booking.day < end { booking.work } else { 0 })
}

spec fn capacity_between(first: Int, end: Int, days: [Capacity]) -> Int {
  require 0 <= first <= end <= days.size

  days[first..end].sum(day => if day is :bounded(work) { work } else { 0 })
}

// Of the first `count` jobs, all the work that a period requires is booked or left over.
proof fn required_is_booked_or_left(
  period: Period,
  jobs: [Job],
  bookings: [Booking],
  unplaced: [schedule.Work],
  count: Int,
) {
  require 0 <= count <= jobs.size, schedule.adds_up(bookings, unplaced, jobs)
  claim required_in(period, jobs[..count])
    == booked_for_held(period, jobs, bookings, count)
      + range_list(0, count).sum(at => left_of(at, period, jobs, unplaced))

  if count > 0 {
    required_is_booked_or_left(period, jobs, bookings, unplaced, count - 1)
    prove booked_for_held(period, jobs, bookings, count)
      == booked_for_held(period, jobs, bookings, count - 1)
        + if period.holds(jobs[count - 1]) { schedule.booked_for(bookings, count - 1) } else { 0 }
  }
}

// What's booked on a run of bounded days is within their total capacity.
proof fn booked_is_available(first: Int, end: Int, days: [Capacity], bookings: [Booking]) {
  require 0 <= first <= end <= days.size, not days[first..end].has(:unbounded)
  require schedule.is_within_capacity(bookings, days)
  claim booked_between(first, end, bookings) <= capacity_between(first, end, days)

  if first < end { booked_is_available(first, end - 1, days, bookings) }
}

// And if they're full, it's all of it.
proof fn full_days_add_up(first: Int, end: Int, days: [Capacity], bookings: [Booking]) {
  require 0 <= first <= end <= days.size
  require every day in first..end {
    days[day] is :bounded(work) and schedule.booked_on(bookings, day) == work
  }

  claim booked_between(first, end, bookings) == capacity_between(first, end, days)

  if first < end { full_days_add_up(first, end - 1, days, bookings) }
}

// Whatever the schedule, it leaves at least as much of a period's work as the period has no room
// for.
proof fn excess_is_left(
  period: Period,
  jobs: [Job],
  days: [Capacity],
  bookings: [Booking],
  unplaced: [schedule.Work],
) {
  require period.last < days.size, not days[period.first..period.last + 1].has(:unbounded)
  require schedule.is_within_capacity(bookings, days), schedule.is_on_time(bookings, jobs)
  require schedule.adds_up(bookings, unplaced, jobs)
  claim required_in(period, jobs) - available_in(period, days) <= left_in(period, jobs, unplaced)

  required_is_booked_or_left(period, jobs, bookings, unplaced, jobs.size)
  booked_is_available(period.first, period.last + 1, days, bookings)
}

// `demands` describes a schedule that `fit` could have made.
spec fn describes(demands: [Demand], fitted: Schedule, jobs: [Job], days: [Capacity]) -> Bool {
  demands.size == days.size
    and schedule.is_on_time(fitted.bookings, jobs)
    and schedule.adds_up(fitted.bookings, fitted.unplaced, jobs)
    and schedule.is_prompt(fitted.bookings, jobs, days)
    and schedule.had_no_room(days.size, fitted.bookings, fitted.unplaced, jobs, days)
    and are_bookings_noted(fitted.bookings, jobs, demands)
    and (every at in 0..jobs.size { fitted.unplaced[at] == 0 or is_noted(jobs[at], demands) })
    and every day, demand in demands { has_cause(day, demand, jobs, fitted) }
}

// A crowded period's last day is full, since a job left on it unfinished. Each other day is full,
// since a job that could have used it competed for a later one.
proof fn crowded_is_full(
  day: Int,
  period: Period,
  demands: [Demand],
  fitted: Schedule,
  jobs: [Job],
  days: [Capacity],
) {
  require describes(demands, fitted, jobs, days), is_crowded(period, demands)
  require period.first <= day <= period.last
  claim schedule.is_full(day, period.last, fitted.bookings, jobs, days)
  decreases period.last - day

  prove every later in day + 1..period.last + 1 {
    if demands[later].since <= day {
      schedule.is_full(day, period.last, fitted.bookings, jobs, days)
    }
  } by {
    crowded_is_full(later, period, demands, fitted, jobs, days)
  }
}

proof fn crowded_is_overloaded(
  period: Period,
  demands: [Demand],
  fitted: Schedule,
  jobs: [Job],
  days: [Capacity],
) {
  require describes(demands, fitted, jobs, days), is_crowded(period, demands)
  claim is_overloaded(period, jobs, days, fitted.unplaced)

  prove every day in period.first..=period.last {
    schedule.is_full(day, period.last, fitted.bookings, jobs, days)
  } by {
    crowded_is_full(day, period, demands, fitted, jobs, days)
  }

  prove every booking in fitted.bookings {
    if period.first <= booking.day <= period.last { jobs[booking.job].last <= period.last }
  } by {
    crowded_is_full(booking.day, period, demands, fitted, jobs, days)
  }

  prove every booking in fitted.bookings {
    if period.first <= booking.day <= period.last { period.first <= jobs[booking.job].first }
  } by {
    prove period.first <= demands[booking.day].since
  }

  // The work that's booked in the period is just the work of the jobs that it holds.
  prove every booking in fitted.bookings {
    (period.first <= booking.day <= period.last) == period.holds(jobs[booking.job])
  }

  prove booked_for_held(period, jobs, fitted.bookings, jobs.size)
    == booked_between(period.first, period.last + 1, fitted.bookings)

  full_days_add_up(period.first, period.last + 1, days, fitted.bookings)
  required_is_booked_or_left(period, jobs, fitted.bookings, fitted.unplaced, jobs.size)
  prove has_cause(period.last, demands[period.last], jobs, fitted)
  prove any at in 0..jobs.size { left_of(at, period, jobs, fitted.unplaced) > 0 }
}

spec fn are_in_order(found: [Overload]) -> Bool {
  every i in 1..found.size { found[i - 1].period.last < found[i].period.first }
}

spec fn is_held(job: Job, found: [Overload]) -> Bool {
  any overload in found { overload.period.holds(job) }
}

// The overloads share out all the work that's left over.
spec fn are_what_is_left(found: [Overload], jobs: [Job], unplaced: [schedule.Work]) -> Bool {
  unplaced.size == jobs.size
    and are_in_order(found)
    and (every it in found {
      it.required - it.available == left_in(it.period, jobs, unplaced)
    })
    and every at in 0..jobs.size { unplaced[at] == 0 or is_held(jobs[at], found) }
}

// The work that's left over, of the jobs that leave before `end`.
pub spec fn left_before(end: Int, jobs: [Job], unplaced: [schedule.Work]) -> Int {
  range_list(0, jobs.size).sum(at => if jobs.get(at) is some(job) and job.last < end {
    unplaced.get(at) else 0
  } else {
    0
  })
}

// Periods that share no day hold no job in common.
proof fn nothing_is_left_twice(
  found: [Overload],
  jobs: [Job],
  unplaced: [schedule.Work],
  end: Int,
) {
  require unplaced.size == jobs.size, are_in_order(found)
  require if found.last() is some(last) { last.period.last < end }
  claim found.sum(it => left_in(it.period, jobs, unplaced)) <= left_before(end, jobs, unplaced)
  claim left_before(end, jobs, unplaced) <= unplaced.sum()
  decreases found.size

  if found.last() is some(last) {
    nothing_is_left_twice(found[..found.size - 1], jobs, unplaced, last.period.first)
  }
}

// Any schedule leaves a period's excess over, on top of what it leaves before the period.
pub proof fn excess_adds_to_left(
  period: Period,
  end: Int,
  fitted: Schedule,
  jobs: [Job],
  days: [Capacity],
) {
  require period.last < end,
    period.last < days.size,
    not days[period.first..period.last + 1].has(:unbounded)
  require schedule.is_within_capacity(fitted.bookings, days),
    schedule.is_on_time(fitted.bookings, jobs)
  require schedule.adds_up(fitted.bookings, fitted.unplaced, jobs)
  claim left_before(period.first, jobs, fitted.unplaced)
      + required_in(period, jobs)
      - available_in(period, days)
    <= left_before(end, jobs, fitted.unplaced)

  excess_is_left(period, jobs, days, fitted.bookings, fitted.unplaced)
}

// The work that's left over, of the jobs that lie in these days and in one of the overloads.
spec fn left_and_held(
  first: Int,
  last: Int,
  found: [Overload],
  jobs: [Job],
  unplaced: [schedule.Work],
) -> Int {
  range_list(0, jobs.size).sum(at => {
    counts =
      jobs.get(at) is some(job) and first <= job.first and job.last <= last and is_held(job, found)
    if counts { unplaced.get(at) else 0 } else { 0 }
  })
}

proof fn held_is_touching(
  first: Int,
  last: Int,
  found: [Overload],
  jobs: [Job],
  unplaced: [schedule.Work],
) {
  require every it in found {
    it.required - it.available == left_in(it.period, jobs, unplaced)
  }

  claim left_and_held(first, last, found, jobs, unplaced) <= shortfall_touching(first, last, found)
  decreases found.size

  if found.last() is some(it) {
    rest = found[..found.size - 1]
    held_is_touching(first, last, rest, jobs, unplaced)
  }
}

proof fn shortfalls_add_up(found: [Overload], jobs: [Job], unplaced: [schedule.Work]) {
  require are_what_is_left(found, jobs, unplaced)
  claim total_shortfall(found) == unplaced.sum()

  end = (1 << 56) + 1  // No day is this late.
  nothing_is_left_twice(found, jobs, unplaced, end)
  held_is_touching(0, end, found, jobs, unplaced)
  prove left_and_held(0, end, found, jobs, unplaced)
    == range_list(0, jobs.size).sum(at => unplaced.get(at) else 0)
}

proof fn excess_is_found(
  period: Period,
  found: [Overload],
  fitted: Schedule,
  jobs: [Job],
  days: [Capacity],
) {
  require are_what_is_left(found, jobs, fitted.unplaced)
  require schedule.is_within_capacity(fitted.bookings, days),
    schedule.is_on_time(fitted.bookings, jobs)
  require schedule.adds_up(fitted.bookings, fitted.unplaced, jobs)
  claim is_accounted_for(period, found, jobs, days)

  if period.last < days.size and not days[period.first..period.last + 1].has(:unbounded) {
    excess_is_left(period, jobs, days, fitted.bookings, fitted.unplaced)
    held_is_touching(period.first, period.last, found, jobs, fitted.unplaced)
  }
}

proof fn left_is_within_work(jobs: [Job], unplaced: [schedule.Work]) {
  require unplaced.size == jobs.size, every at in 0..jobs.size { unplaced[at] <= jobs[at].work }
  claim unplaced.sum() <= jobs.sum(job => job.work)

  if jobs.size > 0 {
    left_is_within_work(jobs[..jobs.size - 1], unplaced[..jobs.size - 1])
  }
}
