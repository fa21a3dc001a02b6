// A slow, plain audit, written from README.md. It follows each garment by itself and tries every
// period, and calls none of the code that it's compared with.
import format { Flat }
import random
import time { Date }
import ./audit { Audit, Flag, InvolvedOrder, MissingEvidence, UnverifiedPeriod }
import ./capacity { Floor, Hours, Inspection, Minutes, Shift }
import ./dates { Span }
import ./fabric { Batch }
import ./missing_reports { MissingDay, MissingReports }
import ./records { Entry, OrderRecords, Records, Staffing }
import ./samples { january }
import ./workload { ShippedWithoutFabric }

// Drawn records fall between the first and the last of these days, so a span can lie outside them.
pub const last_day = 11

fn any_date(edit rng: random.Rng) -> Date { january(2 + rng.below(last_day - 2)) }

pub fn any_span(edit rng: random.Rng) -> Span {
  (a, b) = (january(1 + rng.below(last_day)), january(1 + rng.below(last_day)))
  Span { from: min(a, b), to: max(a, b) }
}

// Deliveries and shipments share their ids, and so do different orders.
fn any_entries(edit rng: random.Rng) -> List<Entry> {
  var ids: List<Text> = ["9", "10", "B", "a"]
  rng.shuffle(edit ids)
  ids[..rng.below(5)].map(id => {
    Entry { id, batch: Batch { date: any_date(edit rng), garments: 1 + rng.below(5) } }
  })
}

// A corrected report. More workers or hours needn't be more credit, on an inspected floor.
pub fn any_shifts(edit rng: random.Rng) -> List<Shift> {
  List.filled_by(rng.below(3), _ => {
    Shift { workers: rng.below(5), hours: Hours.units(50 * rng.below(5)) }
  })
}

// They may come before a factory's other records, or after them.
fn any_inspections(edit rng: random.Rng, is_round: Bool) -> List<Inspection> {
  days = Set.of(List.filled_by(rng.below(5), _ => 1 + rng.below(last_day))).keys()
  days.sorted().map(day => {
    workstations = 1 + rng.below(3)
    floor = Floor {
      workstations,
      brand_workstations: 1 + rng.below(workstations),
      hours: Hours.units(if is_round { 100 * (1 + rng.below(2)) } else { 1 + rng.below(200) }),
    }

    Inspection { date: january(day), floor: Flat(floor) }
  })
}

// The sizes are round numbers half of the time, so that work often fits with no minute to spare.
pub fn any_factory(edit rng: random.Rng) -> Records {
  is_round = rng.below(2) == 0
  var staffing = Map<Date, Staffing>()
  for _ in 0..rng.below(40) {
    shifts = List.filled_by(rng.below(3), _ => {
      Shift { workers: rng.below(3), hours: if is_round { 1 } else { 0.75 } }
    })

    staffing[any_date(edit rng)] = Staffing { shifts, is_corrected: rng.below(5) == 0 }
  }

  // Each of these ids begins with the one before it.
  orders = List.filled_by(rng.below(5), at => OrderRecords {
    id: "PO-1{"0".repeat(at)}",
    sewing_minutes: if is_round { 60 } else { Minutes.units(1 + rng.below(90_000)) },
    deliveries: any_entries(edit rng),
    shipments: any_entries(edit rng),
  })

  Records {
    max_efficiency: if is_round { 100 } else { 1 + rng.below(300) },
    staffing,
    orders,
    inspections: if rng.below(3) == 0 { [] } else { any_inspections(edit rng, is_round) },
  }
}

// `arrived` is none if its fabric is missing.
pub data Garment { order: Text, shipment: Text, arrived: Date?, departed: Date, minutes: Minutes }

fn one_by_one(entries: [Entry]) -> List<(Date, Text)> {
  entries.flat_map(it => List.filled(it.batch.garments, (it.batch.date, it.id))).sorted()
}

// The earliest garments go without fabric, and no more of them than it takes for the rest to have
// theirs in time.
pub fn garments_of(order: OrderRecords) -> List<Garment> {
  (fabric, shipped) = (one_by_one(order.deliveries), one_by_one(order.shipments))
  var missing = max(shipped.size - fabric.size, 0)
  while any at in missing..shipped.size { fabric[at - missing].0 > shipped[at].0 } { missing += 1 }

  List.filled_by(shipped.size, at => Garment {
    order: order.id,
    shipment: shipped[at].1,
    arrived: if at < missing { none } else { some(fabric[at - missing].0) },
    departed: shipped[at].0,
    minutes: order.sewing_minutes,
  })
}

fn covering(date: Date, records: Records) -> Inspection? {
  records.inspections.filter(it => it.date <= date).max_by(it => it.date)
}

fn minutes_in(hundredths: Int, records: Records) -> Minutes {
  Minutes.units(hundredths * 60 * 1000 * records.max_efficiency / 100 / 100)
}

pub fn limit_on(date: Date, records: Records) -> Minutes? {
  floor = (try covering(date, records)).floor.value
  minutes_in(floor.brand_workstations * floor.hours.units, records)
}

// A reported day's credit. Each shift's workers are counted one by one, while there's a seat.
pub fn minutes_on(date: Date, records: Records) -> Minutes? {
  seats = covering(date, records).map(it => it.floor.value.brand_workstations)
  var hundredths = 0
  for shift in (try records.staffing.get(date)).shifts {
    for worker in 0..shift.workers {
      if worker == seats { break }
      hundredths += shift.hours.units
    }
  }

  minutes = minutes_in(hundredths, records)
  if limit_on(date, records) is some(limit) and limit < minutes { limit } else { minutes }
}

// Adds up a period, whether or not it's overloaded.
fn measure(
  from: Date,
  to: Date,
  available_minutes: Minutes,
  garments: [Garment],
  records: Records,
) -> Flag {
  inside = garments.filter(it => it.arrived is some(date) and from <= date and it.departed <= to)
  required_minutes = inside.sum(it => it.minutes)
  Flag {
    from,
    to,
    required_minutes,
    available_minutes,
    shortfall_minutes: required_minutes - available_minutes,
    unreported_days: unreported(from, to, records),
    orders: inside.group_by(it => it.order).map((order, its) => InvolvedOrder {
      order,
      shipments: Set.of(its.map(it => it.shipment)).keys(),
      garments: its.size,
      required_minutes: its.sum(it => it.minutes),
    }),
  }
}

// The greatest shortfall is best, then the fewest days blamed, and then the most periods.
fn rank(periods: [Flag]) -> (Int, Int, Int) {
  days = periods.sum(it => it.from.through(it.to).size)
  (periods.sum(it => it.shortfall_minutes.units), -days, periods.size)
}

// The best of all the ways to pick periods that share no day. `room_on` is none for a day that can
// hold any amount.
fn worst_periods(records: Records, room_on: fn(Date) -> Minutes?) -> List<Flag> {
  garments = records.orders.flat_map(order => garments_of(order))
  var best_through: List<List<Flag>> = [[]]
  for last in 1..=last_day {
    var best = best_through[last - 1], room: Minutes = 0
    for first in reverse 1..last + 1 {
      room += room_on(january(first)) else break
      period = measure(january(first), january(last), room, garments, records)
      other = best_through[first - 1] + [period]
      if rank(other) > rank(best) { best = other }
    }

    best_through.push(best)
  }

  best_through[last_day]
}

fn unreported(from: Date, to: Date, records: Records) -> List<Date> {
  from.through(to).filter(date => not records.staffing.has(date))
}

fn unverified(records: Records, flags: [Flag]) -> List<UnverifiedPeriod> {
  periods = worst_periods(records, date => some(minutes_on(date, records) else 0)).map(period => {
    (from, to) = (period.from, period.to)
    inside = flags.filter(flag => from <= flag.from and flag.to <= to)
    flagged_minutes = inside.sum(flag => flag.shortfall_minutes)
    UnverifiedPeriod {
      from,
      to,
      required_minutes: period.required_minutes,
      reported_minutes: period.available_minutes,
      flagged_minutes,
      unexplained_minutes: period.shortfall_minutes - flagged_minutes,
      unreported_days: period.unreported_days,
      orders: period.orders,
    }
  })

  periods.filter(period => not period.unreported_days.is_empty())
}

fn touches(span: Span, from: Date, to: Date) -> Bool {
  from.through(to).any(date => span.from <= date <= span.to)
}

fn without_fabric(order: OrderRecords, span: Span) -> List<ShippedWithoutFabric> {
  garments = garments_of(order)
  last = garments.last() else return []
  shown = garments.filter(it => it.arrived is none and touches(span, it.departed, last.departed))
  shown.group_by(it => it.shipment).map((shipment, its) => {
    ShippedWithoutFabric {
      order: order.id,
      shipment,
      departed: its[0].departed,
      garments: its.size,
    }
  })
}

fn is_overstated(date: Date, records: Records) -> Bool {
  floor = (covering(date, records) else return false).floor.value
  var hours_left = floor.workstations * floor.hours.units
  for shift in (records.staffing.get(date) else return false).shifts {
    hours_left -= shift.workers * shift.hours.units
    if shift.workers > floor.workstations or hours_left < 0 { return true }
    if shift.workers == 0 { continue }
    if floor.hours < shift.hours { return true }
  }

  false
}

pub fn expected_audit(records: Records, span: Span) -> Audit {
  all_flags = worst_periods(records, date => minutes_on(date, records) else limit_on(date, records))
  flags = all_flags.filter(flag => touches(span, flag.from, flag.to))
  corrected = records.staffing.keys().filter(date => records.staffing[date].is_corrected)
  dates = span.from.through(span.to)
  Audit {
    from: span.from,
    to: span.to,
    max_efficiency_percent: records.max_efficiency,
    shortfall_minutes: flags.sum(flag => flag.shortfall_minutes),
    flags,
    missing_evidence: MissingEvidence {
      unreported_days: unreported(span.from, span.to, records),
      unverified_periods: unverified(records, all_flags)
        .filter(it => touches(span, it.from, it.to)),
      shipped_without_fabric: records.orders.flat_map(order => without_fabric(order, span)),
    },
    inspections: records.inspections.filter(it => dates.any(date => covering(date, records) == it)),
    overstated_days: dates.filter(date => is_overstated(date, records)),
    corrected_days: corrected.filter(date => touches(span, date, date)).sorted(),
  }
}

// `versions` has every report that was sent for each day.
pub fn expected_days_outside(
  records: Records,
  versions: Map<Date, List<Staffing>>,
  span: Span,
) -> List<Date> {
  var lowest = copy records
  for date, reports in versions {
    for report in reports {
      var other = copy lowest
      other.staffing[date] = report
      if (minutes_on(date, other) else 0) < (minutes_on(date, lowest) else 0) { lowest = other }
    }
  }

  found = expected_audit(lowest, span)
  periods = found.flags.map(it => (it.from, it.to))
    + found.missing_evidence.unverified_periods.map(it => (it.from, it.to))
  january(1).through(january(last_day)).filter(date => {
    records.staffing.get(date)?.is_corrected == true
      and not touches(span, date, date)
      and periods.any(((from, to)) => from <= date <= to)
  })
}

// The first day that has a record, leaving out reports from over 90 days before the first batch.
pub fn expected_start(records: Records) -> Date? {
  entries = records.orders.flat_map(order => order.deliveries + order.shipments)
  first = entries.map(it => it.batch.date).min() else return records.staffing.keys().min()
  days = (try first.plus_days(-90)).through(first)
  days.first_where(date => date == first or records.staffing.has(date))
}

// Whether a day is urgent is settled over the whole history, without looking at the span.
pub fn expected_missing_reports(records: Records, span: Span) -> MissingReports {
  periods = unverified(records, [])
  days = unreported(span.from, span.to, records).map(date => {
    MissingDay { date, urgent: periods.any(period => period.from <= date <= period.to) }
  })

  MissingReports { from: span.from, to: span.to, days }
}
