// What's true of a workload's jobs and days is true of the records that it was made from.
part of audit

// Days and dates are in the same order.
proof fn dates_rise(load: Workload, records: Records) {
  require load.has_days_of(records)
  claim every i in 0..load.dates.size {
    every j in 0..load.dates.size { (load.dates[i] <= load.dates[j]) == (i <= j) }
  }
}

proof fn required_is_within(period: Period, load: Workload, records: Records, count: Int) {
  require load.has_days_of(records), load.has_jobs_for_parts()
  require period.last < load.dates.size, 0 <= count <= load.jobs.size
  claim overloads.required_in(period, load.jobs[..count])
    == workload.work_within(load.parts[..count], load.dates[period.first], load.dates[period.last])

  if count > 0 {
    required_is_within(period, load, records, count - 1)
    dates_rise(load, records)
  }
}

proof fn days_are_declared(days: [Capacity], dates: [Date], records: Records) {
  require days.size == dates.size
  require every at, day in days {
    (if day is :reported(work) { work } else { 0 }) == terms.declared_on(records, dates[at])
  }

  claim days.sum(day => if day is :reported(work) { work } else { 0 })
    == dates.sum(date => terms.declared_on(records, date))

  if days.size > 0 {
    days_are_declared(days[..days.size - 1], dates[..days.size - 1], records)
  }
}

// A period's figures are the same by days as by dates.
proof fn period_agrees(period: Period, load: Workload, records: Records) {
  require load.has_days_of(records),
    load.has_jobs_for_parts(),
    workload.are_due(load.parts, records.orders)
  require period.last < load.dates.size

  spec from = load.dates[period.first]
  spec to = load.dates[period.last]
  claim from <= to
  claim overloads.required_in(period, load.jobs) == terms.work_due(records.orders, from, to)
  claim overloads.available_in(period, load.days) == terms.declared_within(records, from, to)
  claim load.days[period.first..period.last + 1].has(:unreported)
    != terms.is_fully_reported(records, from, to)

  dates_rise(load, records)
  required_is_within(period, load, records, load.jobs.size)
  dates = load.dates[period.first..period.last + 1]
  prove from.through(to) == dates
  days_are_declared(load.days[period.first..period.last + 1], dates, records)
  prove every date: Date { dates.has(date) == (from <= date <= to) }
}

spec fn tells_of(flag: Flag, overload: Overload, load: Workload) -> Bool {
  overload.period.last < load.dates.size
    and flag.from == load.dates[overload.period.first]
    and flag.to == load.dates[overload.period.last]
    and flag.required_minutes.units == overload.required
    and flag.available_minutes.units == overload.available
    and flag.shortfall_minutes.units == overload.required - overload.available
}

spec fn tell_of(flags: [Flag], found: [Overload], load: Workload) -> Bool {
  flags.size == found.size and every at in 0..flags.size { tells_of(flags[at], found[at], load) }
}

proof fn touching_agrees(
  period: Period,
  flags: [Flag],
  found: [Overload],
  load: Workload,
  records: Records,
) {
  require load.has_days_of(records), tell_of(flags, found, load), period.last < load.dates.size
  claim overloads.shortfall_touching(period.first, period.last, found)
    == shortfall_touching(load.dates[period.first], load.dates[period.last], flags)
  decreases flags.size

  if flags.size > 0 {
    touching_agrees(period, flags[..flags.size - 1], found[..flags.size - 1], load, records)
    dates_rise(load, records)
    prove tells_of(flags[flags.size - 1], found[flags.size - 1], load)
  }
}

proof fn period_is_made_up(
  from: Date,
  to: Date,
  flags: [Flag],
  found: [Overload],
  load: Workload,
  records: Records,
) {
  require load.has_days_of(records),
    load.has_jobs_for_parts(),
    workload.are_due(load.parts, records.orders)
  require tell_of(flags, found, load)
  require every period: Period {
    overloads.is_accounted_for(period, found, load.jobs, load.days)
  }

  claim make_up_for(flags, from, to, records)

  if from <= to and terms.is_fully_reported(records, from, to) {
    prove records.staffing.has(from) and records.staffing.has(to)
    prove load.dates.has(from) and load.dates.has(to)
    dates_rise(load, records)
    if load.dates.find(from) is some(first) and load.dates.find(to) is some(last) {
      period = Period { first, last }
      period_agrees(period, load, records)
      touching_agrees(period, flags, found, load, records)
      prove overloads.is_accounted_for(period, found, load.jobs, load.days)
    }
  }
}

proof fn order_is_total(found: [Overload]) {
  require every i in 1..found.size { found[i - 1].period.last < found[i].period.first }
  claim every later in 0..found.size {
    every earlier in 0..later { found[earlier].period.last < found[later].period.first }
  }

  if found.size > 1 { order_is_total(found[..found.size - 1]) }
}

proof fn flags_are_right(flags: [Flag], found: [Overload], load: Workload, records: Records) {
  require load.has_days_of(records),
    load.has_jobs_for_parts(),
    workload.are_due(load.parts, records.orders)
  require tell_of(flags, found, load)
  require every overload in found { overloads.is_true(overload, load.jobs, load.days) }
  require every i in 1..found.size { found[i - 1].period.last < found[i].period.first }
  require every period: Period {
    overloads.is_accounted_for(period, found, load.jobs, load.days)
  }

  claim every at in 0..flags.size { flags[at].is_true_of(records) } by {
    period_agrees(found[at].period, load, records)
    prove tells_of(flags[at], found[at], load)
  }

  claim share_no_day(flags) by {
    order_is_total(found)
    dates_rise(load, records)
  }

  claim every from: Date, to: Date { make_up_for(flags, from, to, records) } by {
    period_is_made_up(from, to, flags, found, load, records)
  }
}
