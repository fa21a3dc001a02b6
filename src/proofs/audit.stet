// What's true of a workload's jobs and days is true of the records that it was made from.
part of audit

// Days and dates are in the same order.
proof fn dates_rise(load: Workload, records: Records) {
  require load.has_days_of(records)
  claim every i in 0..load.dates.size {
    every j in 0..load.dates.size { (load.dates[i] <= load.dates[j]) == (i <= j) }
  }
}

// A period holds a job just when its dates hold that job's piece, so both require the same work.
proof fn required_is_within(period: Period, load: Workload, records: Records, count: Int) {
  require load.has_days_of(records), load.has_jobs_for_pieces()
  require period.last < load.dates.size, 0 <= count <= load.jobs.size
  claim overloads.required_in(period, load.jobs[..count])
    == workload.work_within(load.pieces[..count], load.dates[period.first], load.dates[period.last])

  if count > 0 { required_is_within(period, load, records, count - 1) }
}

spec fn credit_in(period: Period, allowances: [Allowance]) -> Int {
  allowances[period.first..period.last + 1].sum(day => day.credit else 0)
}

proof fn days_are_allowed(
  days: [Capacity],
  allowances: [Allowance],
  dates: [Date],
  records: Records,
) {
  require days.size == dates.size, allowances.size == dates.size
  require every at, date in dates {
    (if days[at] is :bounded(work) { work } else { 0 }) == terms.room_on(records, date)
      and (allowances[at].credit else 0) == terms.credit_on(records, date)
  }

  claim days.sum(day => if day is :bounded(work) { work } else { 0 })
    == dates.sum(date => terms.room_on(records, date))
  claim allowances.sum(day => day.credit else 0)
    == dates.sum(date => terms.credit_on(records, date))

  if days.size > 0 {
    last = days.size - 1
    days_are_allowed(days[..last], allowances[..last], dates[..last], records)
  }
}

// A period's figures are the same by days as by dates.
proof fn period_agrees(period: Period, load: Workload, records: Records) {
  require load.has_days_of(records),
    load.has_jobs_for_pieces(),
    workload.are_due(load.pieces, records.orders)
  require period.last < load.dates.size

  spec from = load.dates[period.first]
  spec to = load.dates[period.last]
  claim from <= to
  claim overloads.required_in(period, load.jobs) == terms.work_due(records.orders, from, to)
  claim overloads.available_in(period, load.capacities()) == terms.room_within(records, from, to)
  claim credit_in(period, load.allowances) == terms.credit_within(records, from, to)
  claim load.capacities()[period.first..period.last + 1].has(:unbounded)
    != terms.can_be_judged(records, from, to)

  dates_rise(load, records)
  required_is_within(period, load, records, load.jobs.size)
  dates = load.dates[period.first..period.last + 1]
  prove from.through(to) == dates
  allowances = load.allowances[period.first..period.last + 1]
  days_are_allowed(load.capacities()[period.first..period.last + 1], allowances, dates, records)
  prove every date: Date { dates.has(date) == (from <= date <= to) }
}

// The pieces that a period holds, among the first `count`.
spec fn held_by(period: Period, load: Workload, count: Int) -> [Piece] {
  if count <= 0 { return [] }
  before = held_by(period, load, count - 1)
  if load.jobs.get(count - 1) is some(job)
      and period.holds(job)
      and load.pieces.get(count - 1) is some(piece) {
    before + [piece]
  } else {
    before
  }
}

spec fn sums_up(it: InvolvedOrder, pieces: [Piece]) -> Bool {
  it.garments == pieces.sum(piece => piece.garments)
    and it.required_minutes.units == pieces.sum(piece => piece.work)
    and every shipment in it.shipments {
      any piece in pieces { piece.shipment == shipment }
    }
}

spec fn are_grouped(listed: [InvolvedOrder], pieces: [Piece]) -> Bool {
  (every it in listed {
    it.garments > 0 and sums_up(it, workload.pieces_of(pieces, it.order))
  })
    and listed.all_distinct(it => it.order)
    and every piece in pieces {
      any it in listed { it.order == piece.order }
    }
}

spec fn within(pieces: [Piece], from: Date, to: Date) -> [Piece] {
  pieces.filter(piece => piece.lies_within(from, to))
}

proof fn held_is_within(period: Period, load: Workload, records: Records, count: Int) {
  require load.has_days_of(records), load.has_jobs_for_pieces()
  require period.last < load.dates.size, 0 <= count <= load.jobs.size
  claim held_by(period, load, count)
    == within(load.pieces[..count], load.dates[period.first], load.dates[period.last])

  if count > 0 {
    held_is_within(period, load, records, count - 1)
    dates_rise(load, records)
  }
}

// An order's pieces in a period add up to what's due of it.
proof fn order_is_due(id: Text, from: Date, to: Date, load: Workload, records: Records) {
  require workload.account_for_each(load.pieces, load.gaps, records.orders)

  spec pieces = workload.pieces_of(within(load.pieces, from, to), id)
  spec its = terms.named(records.orders, id)
  claim pieces.sum(piece => piece.garments) == its.sum(order => terms.garments_due(order, from, to))
  claim pieces.sum(piece => piece.work) == terms.work_due(its, from, to)

  prove workload.are_due(workload.pieces_of(load.pieces, id), its)
  prove pieces.sum(piece => piece.garments)
    == workload.garments_within(workload.pieces_of(load.pieces, id), from, to)
  prove pieces.sum(piece => piece.work)
    == workload.work_within(workload.pieces_of(load.pieces, id), from, to)
}

proof fn orders_are_right(
  listed: [InvolvedOrder],
  period: Period,
  load: Workload,
  records: Records,
) {
  require load.is_of(records), period.last < load.dates.size
  require are_grouped(listed, held_by(period, load, load.jobs.size))
  claim are_involved(listed, records.orders, load.dates[period.first], load.dates[period.last])

  (from, to) = (load.dates[period.first], load.dates[period.last])
  held_is_within(period, load, records, load.jobs.size)
  held = within(load.pieces, from, to)
  prove are_grouped(listed, held)
  prove every piece in held {
    from <= piece.departed <= to
      and terms.was_shipped(records.orders, piece.order, piece.shipment, piece.departed)
  }

  prove every it in listed { it.is_true_of(records.orders, from, to) } by {
    prove sums_up(it, workload.pieces_of(held, it.order))
    order_is_due(it.order, from, to, load, records)
  }

  prove every order in records.orders {
    if terms.garments_due(order, from, to) > 0 {
      any it in listed { it.order == order.id }
    }
  } by {
    order_is_due(order.id, from, to, load, records)
    prove terms.named(records.orders, order.id).has(order)
    prove workload.pieces_of(held, order.id).size > 0
    prove any piece in held { piece.order == order.id }
  }
}

spec fn tells_of(flag: Flag, overload: Overload, load: Workload) -> Bool {
  overload.period.last < load.dates.size
    and flag.from == load.dates[overload.period.first]
    and flag.to == load.dates[overload.period.last]
    and flag.required_minutes.units == overload.required
    and flag.available_minutes.units == overload.available
    and flag.shortfall_minutes.units == overload.required - overload.available
    and are_unreported(flag.unreported_days, overload.period.first, overload.period.last + 1, load)
    and are_grouped(flag.orders, held_by(overload.period, load, load.jobs.size))
}

spec fn tell_of(flags: [Flag], found: [Overload], load: Workload) -> Bool {
  flags.size == found.size and every at in 0..flags.size { tells_of(flags[at], found[at], load) }
}

proof fn touching_agrees(
  period: Period,
  flags: [Flag],
  found: [Overload],
  load: Workload,
  records: Records,
) {
  require load.has_days_of(records), tell_of(flags, found, load), period.last < load.dates.size
  claim overloads.shortfall_touching(period.first, period.last, found)
    == shortfall_touching(load.dates[period.first], load.dates[period.last], flags)
  decreases flags.size

  if flags.size > 0 {
    touching_agrees(period, flags[..flags.size - 1], found[..flags.size - 1], load, records)
    dates_rise(load, records)
  }
}

// Dropping days from a period's ends leaves it no more room.
proof fn room_shrinks(from: Date, start: Date, end: Date, to: Date, records: Records) {
  require from <= start <= end <= to
  claim 0 <= terms.room_within(records, start, end) <= terms.room_within(records, from, to)

  dates = from.through(to)
  first = time.epoch_day(start) - time.epoch_day(from)
  after = time.epoch_day(end) - time.epoch_day(from) + 1
  prove start.through(end) == dates[first..after]
  prove dates == dates[..first] + dates[first..after] + dates[after..]
  prove every date: Date { terms.room_on(records, date) >= 0 }
}

// An inspection may cover days that are off the calendar, but no work is due on those. So a period
// with too much work has at least as much too much in the part of it that's on the calendar.
spec fn is_core_of(period: Period, from: Date, to: Date, load: Workload, records: Records) -> Bool {
  period.last < load.dates.size
    and from <= load.dates[period.first]
    and load.dates[period.last] <= to
    and terms.work_due(records.orders, from, to) - terms.room_within(records, from, to)
      <= terms.work_due(records.orders, load.dates[period.first], load.dates[period.last])
        - terms.room_within(records, load.dates[period.first], load.dates[period.last])
}

proof fn has_core(from: Date, to: Date, load: Workload, records: Records) {
  require load.has_days_of(records),
    load.has_jobs_for_pieces(),
    workload.are_due(load.pieces, records.orders)
  require from <= to,
    terms.work_due(records.orders, from, to) > terms.room_within(records, from, to)
  claim any period: Period { is_core_of(period, from, to, load, records) }

  prove any piece in load.pieces { piece.lies_within(from, to) }

  (earliest, latest) = (load.dates[0], load.dates[load.dates.size - 1])
  prove every piece in load.pieces { earliest <= piece.arrived and piece.departed <= latest }
  first = max(time.epoch_day(from) - time.epoch_day(earliest), 0)
  last = min(time.epoch_day(to) - time.epoch_day(earliest), load.dates.size - 1)
  (start, end) = (load.dates[first], load.dates[last])
  prove every piece in load.pieces { piece.lies_within(from, to) == piece.lies_within(start, end) }
  prove workload.work_within(load.pieces, from, to) == workload.work_within(load.pieces, start, end)
  room_shrinks(from, start, end, to, records)
  prove is_core_of(Period { first, last }, from, to, load, records)
}

proof fn period_is_made_up(
  from: Date,
  to: Date,
  flags: [Flag],
  found: [Overload],
  load: Workload,
  records: Records,
) {
  require load.has_days_of(records),
    load.has_jobs_for_pieces(),
    workload.are_due(load.pieces, records.orders)
  require tell_of(flags, found, load), every flag in flags { flag.shortfall_minutes > 0 }
  require every period: Period {
    overloads.is_accounted_for(period, found, load.jobs, load.capacities())
  }

  claim make_up_for(flags, from, to, records)

  excess = terms.work_due(records.orders, from, to) - terms.room_within(records, from, to)
  if from <= to and terms.can_be_judged(records, from, to) and excess > 0 {
    has_core(from, to, load, records)
    prove every period: Period {
      if is_core_of(period, from, to, load, records) {
        excess <= shortfall_touching(from, to, flags)
      }
    } by {
      if is_core_of(period, from, to, load, records) {
        period_agrees(period, load, records)
        touching_agrees(period, flags, found, load, records)
        prove shortfall_touching(load.dates[period.first], load.dates[period.last], flags)
          <= shortfall_touching(from, to, flags)
      }
    }
  }
}

// Periods that share no day, and end before the day `end`, are short by no more than any schedule
// leaves over by then.
proof fn shortfalls_are_left(
  flags: [Flag],
  end: Int,
  fitted: Schedule,
  load: Workload,
  records: Records,
) {
  require load.has_days_of(records),
    load.has_jobs_for_pieces(),
    workload.are_due(load.pieces, records.orders)
  require schedule.is_within_capacity(fitted.bookings, load.capacities()),
    schedule.is_on_time(fitted.bookings, load.jobs)
  require schedule.adds_up(fitted.bookings, fitted.unplaced, load.jobs)
  require are_short_in(flags, records), 0 <= end <= load.dates.size
  require end == load.dates.size or every flag in flags { flag.to < load.dates[end] }

  spec left = overloads.left_before(end, load.jobs, fitted.unplaced)
  claim flags.sum(flag => flag.shortfall_minutes.units) <= left
  claim left <= fitted.unplaced.sum()

  decreases flags.size

  if flags.last() is some(flag) {
    has_core(flag.from, flag.to, load, records)
    rest = flags[..flags.size - 1]
    prove every period: Period {
      if is_core_of(period, flag.from, flag.to, load, records) {
        rest.sum(it => it.shortfall_minutes.units) + flag.shortfall_minutes.units <= left
      }
    } by {
      if is_core_of(period, flag.from, flag.to, load, records) {
        period_agrees(period, load, records)
        shortfalls_are_left(rest, period.first, fitted, load, records)
        overloads.excess_adds_to_left(period, end, fitted, load.jobs, load.capacities())
      }
    }
  }
}

proof fn flag_has_shipment(flag: Flag, load: Workload, records: Records, span: Span) {
  require load.is_of(records), flag.is_true_of(records), span.has_all_shipments(records.orders)
  claim flag.from <= span.to and span.from <= flag.to

  room_shrinks(flag.from, flag.from, flag.to, flag.to, records)
  prove any piece in load.pieces { piece.lies_within(flag.from, flag.to) }
  prove every piece in load.pieces { span.from <= piece.departed <= span.to }
}

proof fn period_has_shipment(
  period: UnverifiedPeriod,
  load: Workload,
  records: Records,
  span: Span,
) {
  require load.is_of(records), period.is_true_of(records), span.has_all_shipments(records.orders)
  claim period.from <= span.to and span.from <= period.to

  prove every date: Date { terms.credit_on(records, date) >= 0 }
  prove any piece in load.pieces { piece.lies_within(period.from, period.to) }
}

proof fn periods_ascend(found: [Overload]) {
  require every i in 1..found.size { found[i - 1].period.last < found[i].period.first }
  claim every later in 0..found.size {
    every earlier in 0..later { found[earlier].period.last < found[later].period.first }
  }

  if found.size > 1 { periods_ascend(found[..found.size - 1]) }
}

spec fn are_right(flags: [Flag], records: Records) -> Bool {
  (every flag in flags { flag.is_true_of(records) })
    and share_no_day(flags)
    and every from: Date, to: Date { make_up_for(flags, from, to, records) }
}

proof fn flags_are_right(flags: [Flag], found: [Overload], load: Workload, records: Records) {
  require load.is_of(records)
  require tell_of(flags, found, load)
  require every overload in found { overloads.is_true(overload, load.jobs, load.capacities()) }
  require every i in 1..found.size { found[i - 1].period.last < found[i].period.first }
  require every period: Period {
    overloads.is_accounted_for(period, found, load.jobs, load.capacities())
  }

  claim every at in 0..flags.size { flags[at].is_true_of(records) } by {
    period_agrees(found[at].period, load, records)
    orders_are_right(flags[at].orders, found[at].period, load, records)
    unreported_agrees(found[at].period, flags[at].unreported_days, load, records)
  }

  claim share_no_day(flags) by {
    periods_ascend(found)
    dates_rise(load, records)
  }

  claim every from: Date, to: Date { make_up_for(flags, from, to, records) } by {
    period_is_made_up(from, to, flags, found, load, records)
  }
}

spec fn exceeds_reports(excess: Overload, load: Workload) -> Bool {
  excess.period.last < load.allowances.size
    and excess.required == overloads.required_in(excess.period, load.jobs)
    and excess.available == credit_in(excess.period, load.allowances)
    and excess.required > excess.available
}

// They're the dates of the unreported days from `first` up to `end`.
spec fn are_unreported(dates: [Date], first: Int, end: Int, load: Workload) -> Bool {
  every date: Date {
    dates.has(date) == any day in first..end {
      load.dates.get(day) == date and load.allowances.get(day) is some(it) and it.credit is none
    }
  }
}

proof fn unreported_agrees(period: Period, dates: [Date], load: Workload, records: Records) {
  require load.has_days_of(records), period.last < load.dates.size
  require are_unreported(dates, period.first, period.last + 1, load)
  claim every date: Date {
    dates.has(date)
      == (load.dates[period.first] <= date <= load.dates[period.last]
        and not records.staffing.has(date))
  } by {
    day = time.epoch_day(date) - time.epoch_day(load.dates[0])
    prove if load.dates[period.first] <= date <= load.dates[period.last] {
      period.first <= day <= period.last and load.dates[day] == date
    }
  }
}

spec fn gaps_shown(span: Span, load: Workload) -> [ShippedWithoutFabric] {
  load.gaps.filter(gap => span.overlaps(gap.shipped.departed, gap.through)).map(gap => gap.shipped)
}

proof fn gaps_are_right(load: Workload, records: Records, span: Span) {
  require load.is_of(records)
  claim are_without_fabric(gaps_shown(span, load), records.orders, span)

  prove every it in gaps_shown(span, load) {
    terms.was_shipped(records.orders, it.order, it.shipment, it.departed)
  }

  prove if span.has_all_shipments(records.orders) {
    every gap in load.gaps { span.overlaps(gap.shipped.departed, gap.through) }
  }

  prove every id: Text {
    missing = terms.named(records.orders, id).sum(order => terms.missing_fabric(order))
    shown = listed_for(id, gaps_shown(span, load))
    shown <= missing and if span.has_all_shipments(records.orders) { shown == missing }
  } by {
    its_gaps = workload.gaps_of(load.gaps, id)
    prove workload.are_counted(
      workload.pieces_of(load.pieces, id),
      its_gaps,
      terms.named(records.orders, id),
    )
  }
}

spec fn is_limited(load: Workload) -> Bool {
  load.has_jobs_for_pieces()
    and load.allowances.size == load.dates.size
    and load.pieces.size <= quota
}

spec fn can_be_added_up(flags: [Flag]) -> Bool {
  (every flag in flags { flag.shortfall_minutes > 0 })
    and flags.sum(flag => flag.shortfall_minutes.units) <= Int.max_value()
}

proof fn shortfalls_are_limited(flags: [Flag], found: [Overload], load: Workload) {
  require tell_of(flags, found, load), every it in found { it.required > it.available }
  claim every flag in flags { flag.shortfall_minutes > 0 }
  claim flags.sum(flag => flag.shortfall_minutes.units) == overloads.total_shortfall(found)
  decreases flags.size

  if flags.size > 0 {
    shortfalls_are_limited(flags[..flags.size - 1], found[..flags.size - 1], load)
  }
}
