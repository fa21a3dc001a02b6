// Finds the periods that hold more work than a factory's days can take.
part proofs/overloads

import ./schedule { Booking, Capacity, Job, Schedule }

// The days from `first` through `last`.
pub data Period { first: Size, last: Size } where first <= last

pub fn Period.holds(self, job: Job) -> Bool { @first <= job.first and job.last <= @last }

// `required` is the work that can only be done in the period, and `available` is its capacity.
pub data Overload { period: Period, required: Int, available: Int }

pub spec fn required_in(period: Period, jobs: [Job]) -> Int {
  jobs.sum(job => if period.first <= job.first and job.last <= period.last { job.work } else { 0 })
}

pub spec fn available_in(period: Period, days: [Capacity]) -> Int {
  days[period.first..period.last + 1].sum(day => if day is :bounded(work) { work } else { 0 })
}

pub spec fn is_true(overload: Overload, jobs: [Job], days: [Capacity]) -> Bool {
  period = overload.period
  period.last < days.size
    and not days[period.first..period.last + 1].has(:unbounded)
    and overload.required == required_in(period, jobs)
    and overload.available == available_in(period, days)
    and overload.required > overload.available
}

pub spec fn total_shortfall(overloads: [Overload]) -> Int {
  overloads.sum(overload => overload.required - overload.available)
}

pub spec fn shortfall_touching(first: Int, last: Int, overloads: [Overload]) -> Int {
  overloads.sum(it => {
    if first <= it.period.last and it.period.first <= last { it.required - it.available } else { 0 }
  })
}

pub spec fn is_accounted_for(
  period: Period,
  found: [Overload],
  jobs: [Job],
  days: [Capacity],
) -> Bool {
  if period.last < days.size and not days[period.first..period.last + 1].has(:unbounded) {
    required_in(period, jobs) - available_in(period, days)
      <= shortfall_touching(period.first, period.last, found)
  }
}

pub spec fn can_be_added_up(jobs: [Job]) -> Bool { jobs.sum(job => job.work) <= Int.max_value() }

// Returns the overloaded periods in order. Their shortfalls add up to the work that doesn't fit.
pub fn find(jobs: [Job], days: [Capacity]) -> List<Overload> {
  require every job in jobs { job.last < days.size }
  proved require can_be_added_up(jobs)
  claim never panics
  claim every overload in result { is_true(overload, jobs, days) }

  // No day is in two periods, so no shortfall is counted twice.
  claim every i in 1..result.size { result[i - 1].period.last < result[i].period.first }

  // No work goes unplaced without being reported.
  claim every i in 0..jobs.size {
    schedule.fit(jobs, days).unplaced[i] == 0
      or any overload in result { overload.period.holds(jobs[i]) }
  }

  // The shortfalls add up to the work that's left over.
  claim total_shortfall(result) == schedule.fit(jobs, days).unplaced.sum()
  claim total_shortfall(result) <= jobs.sum(job => job.work)

  // No overload is missed: a period's excess is made up by the overloads that share a day with it.
  claim every period: Period { is_accounted_for(period, result, jobs, days) }

  fitted = schedule.fit(jobs, days)
  demands = demands_by_day(jobs, fitted, days.size)
  periods = crowded_periods(demands)
  prove every period in periods { is_overloaded(period, jobs, days, fitted.unplaced) } by {
    crowded_is_overloaded(period, demands, fitted, jobs, days)
  }

  found = periods.map(period => {
    measure(period, jobs, days) else panic("a crowded period is full, with work left over")
  })

  prove are_what_is_left(found, jobs, fitted.unplaced)
  proof left_is_within_work(jobs, fitted.unplaced)
  proof shortfalls_add_up(found, jobs, fitted.unplaced)
  prove every period: Period { is_accounted_for(period, found, jobs, days) } by {
    excess_is_found(period, found, fitted, jobs, days)
  }

  found
}

// Works from the inputs alone, so that a fault in the schedule can't accuse a factory.
fn measure(period: Period, jobs: [Job], days: [Capacity]) -> Overload? {
  claim if result is some(overload) { overload.period == period and is_true(overload, jobs, days) }
  claim (result is not none)
    == (not days[period.first..period.last + 1].has(:unbounded)
      and required_in(period, jobs) > available_in(period, days))

  its_days = days[period.first..period.last + 1]
  if its_days.has(:unbounded) { return none }

  required = jobs.sum(job => if period.holds(job) { job.work } else { 0 })
  available = its_days.sum(day => if day is :bounded(work) { work } else { 0 })
  if required > available { Overload { period, required, available } } else { none }
}

// The jobs that competed for a day: those that were booked on it, and those that left on it
// unfinished. `since` is the first day that any of them could have used.
data Demand { since: Size, has_unfinished_job: Bool }

fn demands_by_day(jobs: [Job], fitted: Schedule, day_count: Size) -> List<Demand> {
  claim result.size == day_count
  claim every i in 0..jobs.size { fitted.unplaced[i] == 0 or is_noted(jobs[i], result) }
  claim are_bookings_noted(fitted.bookings, jobs, result)
  claim every day, demand in result { has_cause(day, demand, jobs, fitted) }

  var demands = List.filled_by(day_count, day => Demand { since: day, has_unfinished_job: false })
  for at, booking in fitted.bookings {
    invariant are_bookings_noted(fitted.bookings[..at], jobs, demands)
    invariant every day, noted in demands { has_cause(day, noted, jobs, fitted) }

    edit demand = demands[booking.day]
    demand.since = min(demand.since, jobs[booking.job].first)
  }

  for at, job in jobs {
    invariant every i in 0..at { fitted.unplaced[i] == 0 or is_noted(jobs[i], demands) }
    invariant are_bookings_noted(fitted.bookings, jobs, demands)
    invariant every day, noted in demands { has_cause(day, noted, jobs, fitted) }

    if fitted.unplaced[at] > 0 {
      since = min(demands[job.last].since, job.first)
      demands[job.last] = Demand { since, has_unfinished_job: true }
    }
  }

  demands
}

spec fn is_noted(job: Job, demands: [Demand]) -> Bool {
  job.last < demands.size
    and demands[job.last].has_unfinished_job
    and demands[job.last].since <= job.first
}

// A period ends where a job left unfinished. It reaches back over that job's days, the days of the
// jobs that took those, and so on, until none of its work could have been done any earlier.
fn crowded_periods(demands: [Demand]) -> List<Period> {
  claim every i in 1..result.size { result[i - 1].last < result[i].first }
  claim every day in 0..demands.size { is_inside_a_period(day, demands[day], result) }
  claim every period in result { is_crowded(period, demands) }

  var periods = List<Period>(), end = demands.size
  while end > 0 {
    invariant every period in periods { end <= period.first }

    // Each job that left unfinished on or after `end` already lies inside a period.
    invariant every day in end..demands.size { is_inside_a_period(day, demands[day], periods) }

    last = end - 1
    if demands[last].has_unfinished_job {
      end = start_of_period(demands, last)
      periods.push(Period { first: end, last })
    } else {
      end = last
    }
  }

  periods.reversed()
}

// Any job that left unfinished on the day lies inside one of the periods.
spec fn is_inside_a_period(day: Int, demand: Demand, periods: [Period]) -> Bool {
  not demand.has_unfinished_job
    or any period in periods { period.first <= demand.since and day <= period.last }
}

fn start_of_period(demands: [Demand], last: Size) -> Size {
  claim result <= last and every day in result..=last { result <= demands[day].since }
  claim every day in result..last { is_reached(day, last, demands) }

  var first = last
  for day in reverse 0..last + 1 {
    // The period only grows to take in a day that one of its jobs could have used.
    invariant every earlier in first..last { is_reached(earlier, last, demands) }

    if day < first { break }
    first = min(first, demands[day].since)
  }

  first
}

// The shortfall is the least that any schedule could leave.
pub proof fn no_schedule_leaves_less(jobs: [Job], days: [Capacity], other: Schedule) {
  require can_be_added_up(jobs), every job in jobs { job.last < days.size }
  require schedule.is_within_capacity(other.bookings, days),
    schedule.is_on_time(other.bookings, jobs)
  require schedule.adds_up(other.bookings, other.unplaced, jobs)
  claim total_shortfall(find(jobs, days)) <= other.unplaced.sum()

  found = find(jobs, days)
  prove every it in found {
    it.required - it.available <= left_in(it.period, jobs, other.unplaced)
  } by {
    excess_is_left(it.period, jobs, days, other.bookings, other.unplaced)
  }

  nothing_is_left_twice(found, jobs, other.unplaced, days.size)
}
