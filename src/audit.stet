// What an auditor is told about a factory.
part proofs/audit

import json { Json }
import time { Date }
import ./capacity { Efficiency, Inspection, Minutes }
import ./coverage
import ./dates { Span }
import ./overloads { Overload, Period }
import ./quotas { quota }
import ./records { OrderRecords, Records }
import ./schedule { Capacity, Schedule }
import ./terms
import ./workload { Allowance, Piece, ShippedWithoutFabric, Workload }

pub data Audit is Json {
  from: Date,
  to: Date,
  max_efficiency_percent: Efficiency,
  shortfall_minutes: Minutes,
  flags: List<Flag>,
  missing_evidence: MissingEvidence,
  inspections: List<Inspection>,
  overstated_days: List<Date>,
  corrected_days: List<Date>,
}

// A period whose work can't have been done as declared, on the floor that was inspected.
pub data Flag {
  from: Date,
  to: Date,
  required_minutes: Minutes,
  available_minutes: Minutes,
  shortfall_minutes: Minutes,
  unreported_days: List<Date>,
  orders: List<InvolvedOrder>,
}

// The part of an order that could only have been sewn in a period.
pub data InvolvedOrder {
  order: Text,
  shipments: List<Text>,
  garments: Int,
  required_minutes: Minutes,
}

pub data MissingEvidence {
  unreported_days: List<Date>,
  unverified_periods: List<UnverifiedPeriod>,
  shipped_without_fabric: List<ShippedWithoutFabric>,
}

// A period that can't be settled until its missing reports come in. Of the minutes that it
// requires, the reported days have room for `reported_minutes`, and flags inside it already account
// for `flagged_minutes`. The unreported days would have to explain the rest.
pub data UnverifiedPeriod {
  from: Date,
  to: Date,
  required_minutes: Minutes,
  reported_minutes: Minutes,
  flagged_minutes: Minutes,
  unexplained_minutes: Minutes,
  unreported_days: List<Date>,
  orders: List<InvolvedOrder>,
}

// The order has just this much due in the period, and these shipments of it left then.
spec fn InvolvedOrder.is_true_of(self, orders: [OrderRecords], from: Date, to: Date) -> Bool {
  its = terms.named(orders, @order)
  @garments > 0
    and @garments == its.sum(order => terms.garments_due(order, from, to))
    and @required_minutes.units == terms.work_due(its, from, to)
    and every shipment in @shipments {
      any date: Date {
        from <= date <= to and terms.was_shipped(orders, @order, shipment, date)
      }
    }
}

// Each order that has work due in the period is listed once, and no other is.
spec fn are_involved(
  listed: [InvolvedOrder],
  orders: [OrderRecords],
  from: Date,
  to: Date,
) -> Bool {
  (every it in listed { it.is_true_of(orders, from, to) })
    and listed.all_distinct(it => it.order)
    and every order in orders {
      terms.garments_due(order, from, to) == 0 or any it in listed { it.order == order.id }
    }
}

spec fn are_unreported_in(dates: [Date], from: Date, to: Date, records: Records) -> Bool {
  every date: Date {
    dates.has(date) == (from <= date <= to and not records.staffing.has(date))
  }
}

// Its days are all reported or covered, and have more work due in them than they have room for.
pub spec fn Flag.is_true_of(self, records: Records) -> Bool {
  @from <= @to
    and terms.can_be_judged(records, @from, @to)
    and are_unreported_in(@unreported_days, @from, @to, records)
    and @required_minutes.units == terms.work_due(records.orders, @from, @to)
    and @available_minutes.units == terms.room_within(records, @from, @to)
    and @required_minutes > @available_minutes
    and @shortfall_minutes == @required_minutes - @available_minutes
    and are_involved(@orders, records.orders, @from, @to)
}

// Its period has unreported days, and more work due in it than its reported ones allow for.
spec fn UnverifiedPeriod.is_true_of(self, records: Records) -> Bool {
  not @unreported_days.is_empty()
    and are_unreported_in(@unreported_days, @from, @to, records)
    and @required_minutes.units == terms.work_due(records.orders, @from, @to)
    and @reported_minutes.units == terms.credit_within(records, @from, @to)
    and @required_minutes > @reported_minutes
    and @unexplained_minutes.units
      == @required_minutes.units - @reported_minutes.units - @flagged_minutes.units
    and are_involved(@orders, records.orders, @from, @to)
}

spec fn listed_for(order: Str, listed: [ShippedWithoutFabric]) -> Int {
  listed.sum(it => if it.order == order { it.garments } else { 0 })
}

// An order has no more garments listed than its own missing fabric, and all of those are shown if
// the span has its shipments.
spec fn are_without_fabric(
  listed: [ShippedWithoutFabric],
  orders: [OrderRecords],
  span: Span,
) -> Bool {
  (every it in listed {
    terms.was_shipped(orders, it.order, it.shipment, it.departed)
  })
    and every id: Text {
      missing = terms.named(orders, id).sum(order => terms.missing_fabric(order))
      listed_for(id, listed) <= missing
        and if span.has_all_shipments(orders) { listed_for(id, listed) == missing }
    }
}

spec fn share_no_day(flags: [Flag]) -> Bool {
  every later in 0..flags.size {
    every earlier in 0..later { flags[earlier].to < flags[later].from }
  }
}

// If a period can be judged, the flags that touch it make up all that it has no room for.
spec fn make_up_for(flags: [Flag], from: Date, to: Date, records: Records) -> Bool {
  if from <= to and terms.can_be_judged(records, from, to) {
    terms.work_due(records.orders, from, to) - terms.room_within(records, from, to)
      <= shortfall_touching(from, to, flags)
  }
}

pub spec fn shortfall_touching(from: Date, to: Date, flags: [Flag]) -> Int {
  flags.sum(flag => if from <= flag.to and flag.from <= to {
    flag.shortfall_minutes.units
  } else {
    0
  })
}

// Whichever audit it came from, its period is short by at least as much on these records.
pub spec fn Flag.is_short_in(self, records: Records) -> Bool {
  excess = terms.work_due(records.orders, @from, @to) - terms.room_within(records, @from, @to)
  @from <= @to
    and terms.can_be_judged(records, @from, @to)
    and 0 < @shortfall_minutes.units <= excess
}

pub spec fn are_short_in(flags: [Flag], records: Records) -> Bool {
  share_no_day(flags) and every flag in flags { flag.is_short_in(records) }
}

// The whole history is always fitted, so the span picks which findings are shown, and never
// changes one.
pub fn examine(records: Records, span: Span) -> Audit {
  claim never panics
  claim terminates
  claim result.from == span.from and result.to == span.to
  claim result.max_efficiency_percent == records.max_efficiency
  claim every flag in result.flags {
    flag.is_true_of(records) and flag.from <= span.to and span.from <= flag.to
  }

  // No shortfall is counted twice.
  claim share_no_day(result.flags)
  claim result.shortfall_minutes.units == result.flags.sum(flag => flag.shortfall_minutes.units)

  // Work that can't be made to fit is always flagged.
  claim every from: Date, to: Date {
    if span.from <= from and to <= span.to { make_up_for(result.flags, from, to, records) }
  }

  // No other choice of periods would show a greater shortfall.
  claim every others: List<Flag> {
    if span.has_all_shipments(records.orders) and are_short_in(others, records) {
      others.sum(flag => flag.shortfall_minutes.units) <= result.shortfall_minutes.units
    }
  }

  claim every date: Date {
    result.missing_evidence.unreported_days.has(date)
      == (span.from.through(span.to).has(date) and not records.staffing.has(date))
  }

  claim every i in 1..result.missing_evidence.unreported_days.size {
    result.missing_evidence.unreported_days[i - 1] < result.missing_evidence.unreported_days[i]
  }

  claim every period in result.missing_evidence.unverified_periods { period.is_true_of(records) }

  // Dates that take in all the shipments hide nothing that was found.
  claim if span.has_all_shipments(records.orders) {
    result.flags == find_flags(Workload.of(records))
      and result.missing_evidence.unverified_periods
        == find_unverified(Workload.of(records), result.flags)
  }

  claim are_without_fabric(result.missing_evidence.shipped_without_fabric, records.orders, span)
  claim every date: Date {
    result.corrected_days.has(date)
      == (span.from <= date <= span.to and records.staffing.get(date)?.is_corrected == true)
  }

  claim terms.are_covering(result.inspections, span.from, span.to, records)
  claim every date: Date {
    result.overstated_days.has(date)
      == (span.from <= date <= span.to and terms.is_overstated(records, date))
  }

  load = Workload.of(records)
  dates = span.from.through(span.to)
  all_flags = find_flags(load)
  flags = all_flags.filter(flag => span.overlaps(flag.from, flag.to))
  unverified = find_unverified(load, all_flags)
  proof gaps_are_right(load, records, span)
  prove if span.has_all_shipments(records.orders) { flags == all_flags } by {
    prove every flag in all_flags { span.overlaps(flag.from, flag.to) } by {
      flag_has_shipment(flag, load, records, span)
    }
  }

  prove if span.has_all_shipments(records.orders) {
    every period in unverified { span.overlaps(period.from, period.to) }
  } by {
    prove every period in unverified { span.overlaps(period.from, period.to) } by {
      period_has_shipment(period, load, records, span)
    }
  }

  Audit {
    from: span.from,
    to: span.to,
    max_efficiency_percent: records.max_efficiency,
    shortfall_minutes: total_shortfall(flags),
    flags,
    missing_evidence: MissingEvidence {
      unreported_days: dates.filter(date => not records.staffing.has(date)),
      unverified_periods: unverified.filter(period => span.overlaps(period.from, period.to)),
      shipped_without_fabric: gaps_in(span, load),
    },
    inspections: coverage.inspections_of(records, span.from, span.to),
    overstated_days: dates.filter(date => coverage.is_overstated(records, date)),
    corrected_days: dates.filter(date => records.staffing.get(date)?.is_corrected == true),
  }
}

fn find_flags(load: Workload) -> List<Flag> {
  proved require is_limited(load)
  claim never panics
  claim can_be_added_up(result)
  claim every records: Records {
    if load.is_of(records) { are_right(result, records) }
  }

  claim every records: Records, others: List<Flag> {
    if load.is_of(records) and are_short_in(others, records) {
      others.sum(it => it.shortfall_minutes.units) <= result.sum(it => it.shortfall_minutes.units)
    }
  }

  found = overloads.find(load.jobs, load.capacities())
  flags = found.map(overload => flag_for(overload, load))
  proof shortfalls_are_limited(flags, found, load)
  prove every records: Records {
    if load.is_of(records) { are_right(flags, records) }
  } by {
    flags_are_right(flags, found, load, records)
  }

  spec fitted = schedule.fit(load.jobs, load.capacities())
  prove every records: Records, others: List<Flag> {
    if load.is_of(records) and are_short_in(others, records) {
      others.sum(it => it.shortfall_minutes.units) <= fitted.unplaced.sum()
    }
  } by {
    shortfalls_are_left(others, load.dates.size, fitted, load, records)
  }

  flags
}

fn total_shortfall(flags: [Flag]) -> Minutes {
  proved require can_be_added_up(flags)
  claim never panics
  claim result >= 0 and result.units == flags.sum(flag => flag.shortfall_minutes.units)

  flags.sum(flag => flag.shortfall_minutes)
}

fn gaps_in(span: Span, load: Workload) -> List<ShippedWithoutFabric> {
  claim result == gaps_shown(span, load)

  load.gaps.filter(gap => span.overlaps(gap.shipped.departed, gap.through)).map(gap => gap.shipped)
}

fn flag_for(overload: Overload, load: Workload) -> Flag {
  proved require is_limited(load), overloads.is_true(overload, load.jobs, load.capacities())
  claim never panics
  claim tells_of(result, overload, load)

  Flag {
    from: load.dates[overload.period.first],
    to: load.dates[overload.period.last],
    required_minutes: Minutes.units(overload.required),
    available_minutes: Minutes.units(overload.available),
    shortfall_minutes: Minutes.units(overload.required - overload.available),
    unreported_days: unreported_in(overload.period, load),
    orders: orders_in(overload.period, load),
  }
}

// Withholding one report can be enough to avoid a flag. So this fits the work into the reported
// days alone, to show an auditor how much depends on the reports that are missing.
fn find_unverified(load: Workload, flags: [Flag]) -> List<UnverifiedPeriod> {
  proved require is_limited(load), can_be_added_up(flags)
  claim never panics
  claim every records: Records {
    if load.is_of(records) {
      every period in result { period.is_true_of(records) }
    }
  }

  reported_only = load.allowances.map(day => Capacity.bounded(day.credit else 0))
  excesses = overloads.find(load.jobs, reported_only)
  prove every excess in excesses { exceeds_reports(excess, load) }
  excesses.filter_map(excess => unverified_for(excess, load, flags))
}

fn unverified_for(excess: Overload, load: Workload, flags: [Flag]) -> UnverifiedPeriod? {
  proved require is_limited(load), can_be_added_up(flags), exceeds_reports(excess, load)
  claim never panics
  claim every records: Records {
    if load.is_of(records) and result is some(period) { period.is_true_of(records) }
  } by {
    if result is some(period) {
      period_agrees(excess.period, load, records)
      orders_are_right(period.orders, excess.period, load, records)
      unreported_agrees(excess.period, period.unreported_days, load, records)
    }
  }

  unreported_days = unreported_in(excess.period, load)
  if unreported_days.is_empty() { return none }  // It's a flag.

  (from, to) = (load.dates[excess.period.first], load.dates[excess.period.last])
  flags_inside = flags.filter(flag => from <= flag.from and flag.to <= to)
  flagged_minutes = total_shortfall(flags_inside)
  UnverifiedPeriod {
    from,
    to,
    required_minutes: Minutes.units(excess.required),
    reported_minutes: Minutes.units(excess.available),
    flagged_minutes,
    unexplained_minutes: Minutes.units(excess.required - excess.available) - flagged_minutes,
    unreported_days,
    orders: orders_in(excess.period, load),
  }
}

fn unreported_in(period: Period, load: Workload) -> List<Date> {
  proved require is_limited(load), period.last < load.dates.size
  claim never panics
  claim are_unreported(result, period.first, period.last + 1, load)

  var dates = List<Date>()
  for day in period.first..period.last + 1 {
    if load.allowances[day].credit is none { dates.push(load.dates[day]) }
  }

  dates
}

fn orders_in(period: Period, load: Workload) -> List<InvolvedOrder> {
  proved require is_limited(load)
  claim never panics
  claim are_grouped(result, held_by(period, load, load.jobs.size))

  var held = List<Piece>()
  for at, job in load.jobs {
    invariant held == held_by(period, load, at) and held.size <= at

    if period.holds(job) { held.push(load.pieces[at]) }
  }

  group_by_order(held)
}

fn group_by_order(pieces: [Piece]) -> List<InvolvedOrder> {
  proved require pieces.size <= quota
  claim never panics
  claim are_grouped(result, pieces)

  groups = pieces.group_by(piece => piece.order)
  prove every order, its in groups { its == workload.pieces_of(pieces, order) and its.size > 0 }
  groups.map((order, its) => sum_up(order, its))
}

fn sum_up(order: Str, pieces: [Piece]) -> InvolvedOrder {
  proved require pieces.size <= quota
  claim never panics
  claim result.order == order and sums_up(result, pieces)

  InvolvedOrder {
    order,
    shipments: Set.of(pieces.map(piece => piece.shipment)).keys(),
    garments: pieces.sum(piece => Int(piece.garments)),
    required_minutes: Minutes.units(pieces.sum(piece => Int(piece.work))),
  }
}
