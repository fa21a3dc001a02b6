// Lays a factory's records out on a calendar, as the jobs and days that a schedule is made from.
part proofs/workload

import time { Date }
import ./capacity { max_shifts, Efficiency, Floor, Inspection, Minutes, Shift }
import ./fabric { Batch, Garments }
import ./schedule { Capacity, Job, Work }
import ./terms

pub type GarmentMinutes = Minutes where 0 < it <= 10_000

pub data Entry { id: Text, batch: Batch }

pub data OrderRecords {
  id: Text,
  sewing_minutes: GarmentMinutes,
  deliveries: List<Entry>,
  shipments: List<Entry>,
}

// The latest report for a day. A day that's reported with no shifts was closed.
pub data Staffing { shifts: List<Shift>, is_corrected: Bool = false }
  where shifts.size <= max_shifts

// The most reports, orders or batches that one factory may have, though a day's first report is
// always taken. It also keeps an audit's totals within an Int, so the proof that `examine` never
// panics fails if it's raised too far.
pub const quota = 50_000

// All that's on record about one factory. Only its inspections have to be in order.
pub data Records {
  max_efficiency: Efficiency,
  staffing: Map<Date, Staffing>,
  orders: List<OrderRecords>,
  inspections: List<Inspection>,
}
  where orders.sum(order => i128(order.deliveries.size + order.shipments.size)) <= quota
    and every i in 1..inspections.size { inspections[i - 1].date < inspections[i].date }

// Some or all of the garments in a shipment.
pub data Part { order: Text, shipment: Text, departed: Date, garments: Int }

// Garments with no fabric on record, so nobody can say when their work began. Any of the order's
// later shipments may be the one that showed the gap, so it lasts through the order's last.
pub data Gap { part: Part, through: Date }

// The largest shipment, of the slowest garment.
pub const max_work = 10_000_000 * 10_000_000

// Garments of one shipment whose fabric arrived together, and the work of sewing them.
pub data Piece {
  order: Text,
  shipment: Text,
  arrived: Date,
  departed: Date,
  garments: Garments,
  work: Work,
} where arrived <= departed and 0 < work <= max_work

pub fn Piece.lies_within(self, from: Date, to: Date) -> Bool {
  from <= @arrived and @departed <= to
}

// A day has a `credit` if it's reported, and a `limit` if an inspection covers it.
pub data Allowance { credit: Work?, limit: Work? }

pub fn Allowance.capacity(self) -> Capacity {
  if (@credit else @limit) is some(work) { :bounded(work) } else { :unbounded }
}

pub spec fn Allowance.is_for(self, date: Date, records: Records) -> Bool {
  (@credit is not none) == records.staffing.has(date)
    and (@credit else 0) == terms.credit_on(records, date)
    and (@limit is not none) == terms.is_covered(records, date)
    and (@limit else 0) == terms.limit_on(records, date)
}

// Each of `dates` has an allowance, whose capacity is in `days`. `jobs` has the work of each of
// `parts`.
pub data Workload {
  dates: List<Date>,
  allowances: List<Allowance>,
  days: List<Capacity>,
  parts: List<Piece> = [],
  jobs: List<Job> = [],
  untraced: List<Gap> = [],
}

// The calendar has every report and no holes, and each day has just the capacity that its report
// and its inspection allow.
pub spec fn Workload.has_days_of(self, records: Records) -> Bool {
  @days.size == @dates.size
    and @allowances.size == @dates.size
    and (every date, _ in records.staffing { @dates.has(date) })
    and every day, date in @dates {
      time.epoch_day(date) == time.epoch_day(@dates[0]) + day
        and @allowances[day].is_for(date, records)
        and @days[day] == @allowances[day].capacity()
    }
}

// Each job is its part's work, from the day that its fabric arrived through the day that it left.
pub spec fn Workload.has_jobs_for_parts(self) -> Bool {
  @jobs.size == @parts.size and every at, job in @jobs {
    job.last < @dates.size
      and @dates[job.first] == @parts[at].arrived
      and @dates[job.last] == @parts[at].departed
      and job.work == @parts[at].work
  }
}

pub spec fn work_within(parts: [Piece], from: Date, to: Date) -> Int {
  parts.sum(part => if part.lies_within(from, to) { part.work } else { 0 })
}

pub spec fn garments_within(parts: [Piece], from: Date, to: Date) -> Int {
  parts.sum(part => if part.lies_within(from, to) { part.garments } else { 0 })
}

// Each period is asked for just what's due in it.
pub spec fn are_due(parts: [Piece], orders: [OrderRecords]) -> Bool {
  every from: Date, to: Date {
    work_within(parts, from, to) == terms.work_due(orders, from, to)
      and garments_within(parts, from, to)
        == orders.sum(order => terms.garments_due(order, from, to))
  }
}

pub spec fn work_arrived(parts: [Piece], day: Date) -> Int {
  parts.sum(part => if part.arrived <= day { part.work } else { 0 })
}

// No work can begin before there's fabric for it.
pub spec fn have_fabric(parts: [Piece], orders: [OrderRecords]) -> Bool {
  every day: Date { work_arrived(parts, day) <= terms.work_supplied(orders, day) }
}

spec fn counted_for(shipment: Str, parts: [Piece], gaps: [Gap]) -> Int {
  parts.sum(part => if part.shipment == shipment { part.garments } else { 0 })
    + gaps.sum(gap => if gap.part.shipment == shipment { gap.part.garments } else { 0 })
}

// Each shipped garment is counted once, and just the missing fabric's are counted without any.
pub spec fn are_counted(parts: [Piece], gaps: [Gap], orders: [OrderRecords]) -> Bool {
  gaps.sum(gap => gap.part.garments) == orders.sum(order => terms.missing_fabric(order))
    and every shipment: Text {
      counted_for(shipment, parts, gaps) == orders.sum(order => terms.shipped_as(order, shipment))
    }
}

pub spec fn account_for(parts: [Piece], gaps: [Gap], orders: [OrderRecords]) -> Bool {
  are_due(parts, orders) and have_fabric(parts, orders) and are_counted(parts, gaps, orders)
}

// Each order's parts and gaps account for that order, and so for no other.
pub spec fn account_for_each(parts: [Piece], gaps: [Gap], orders: [OrderRecords]) -> Bool {
  every id: Text {
    account_for(parts_of(parts, id), gaps_of(gaps, id), terms.named(orders, id))
  }
}

pub spec fn gaps_of(gaps: [Gap], order: Str) -> [Gap] {
  gaps.filter(gap => gap.part.order == order)
}

pub spec fn is_shipped(gap: Gap, orders: [OrderRecords]) -> Bool {
  terms.was_shipped(orders, gap.part.order, gap.part.shipment, gap.part.departed)
    and gap.part.departed <= gap.through
    and gap.part.garments > 0
}

pub spec fn parts_of(parts: [Piece], order: Str) -> [Piece] {
  parts.filter(part => part.order == order)
}

pub spec fn Workload.is_of(self, records: Records) -> Bool {
  @has_days_of(records)
    and @has_jobs_for_parts()
    and are_due(@parts, records.orders)
    and account_for_each(@parts, @untraced, records.orders)
    and (every gap in @untraced { is_shipped(gap, records.orders) })
    and every part in @parts {
      terms.was_shipped(records.orders, part.order, part.shipment, part.departed)
    }
}

pub fn Records.workload(self) -> Workload {
  claim result.is_of(self)
  claim result.parts.size <= quota
  claim every date: Date {
    if terms.has_record_on(self, date) { result.dates.has(date) }
  }

  claim never panics

  dates = @calendar()
  var parts = List<Piece>(), untraced = List<Gap>()
  for at, order in @orders {
    invariant parts.size <= @orders[..at].sum(it => it.deliveries.size + it.shipments.size)

    // The parts so far are what's due of the orders so far.
    invariant are_due(parts, @orders[..at])

    // That also holds of each order by itself.
    invariant account_for_each(parts, untraced, @orders[..at])
    invariant every gap in untraced { is_shipped(gap, @orders) }
    invariant every part in parts {
      terms.was_shipped(@orders, part.order, part.shipment, part.departed)
    }

    invariant every part in parts { dates.has(part.arrived) and dates.has(part.departed) }

    (its_parts, gaps) = order.split_up()
    proof one_more_order(parts, untraced, @orders[..at], its_parts, gaps, order)
    parts.append(its_parts)
    untraced.append(gaps)
  }

  jobs = parts.map(part => Job {
    first: time.days_between(dates[0], part.arrived),
    last: time.days_between(dates[0], part.departed),
    work: part.work,
  })

  allowances = dates.map(date => @allowance_on(date))
  Workload { dates, allowances, days: allowances.map(it => it.capacity()), parts, jobs, untraced }
}

// Every date from the first report, delivery or shipment through the last.
pub fn Records.calendar(self) -> List<Date> {
  claim every day, date in result { time.epoch_day(date) == time.epoch_day(result[0]) + day }
  claim every date, _ in @staffing { result.has(date) }
  claim every order in @orders {
    (every entry in order.deliveries { result.has(entry.batch.date) })
      and every entry in order.shipments { result.has(entry.batch.date) }
  }

  dates = @staffing.keys() + @batch_dates()
  (some(first), some(last)) = (dates.min(), dates.max()) else return []
  first.through(last)
}

// The date of each delivery and each shipment.
pub fn Records.batch_dates(self) -> List<Date> {
  claim every date: Date { result.has(date) == terms.has_batch_on(self, date) }

  entries = @orders.flat_map(order => order.deliveries + order.shipments)
  entries.map(entry => entry.batch.date)
}

// The inspections that cover any day of a period.
pub fn Records.inspections_of(self, from: Date, to: Date) -> [Inspection] {
  proved require from <= to
  claim never panics
  claim terms.are_covering(result, from, to, self)
  claim if from == to { result.first() == terms.inspection_on(self, from) }

  proof dates_ascend(@inspections)
  by_start = @inspections.partition_point(it => it.date <= from)
  by_end = @inspections.partition_point(it => it.date <= to)
  proof slice_is_covering(from, to, by_start, by_end, self)
  @inspections[max(by_start - 1, 0)..by_end]
}

// The floor of the inspection that covers a day.
fn Records.floor_on(self, date: Date) -> Floor? {
  claim never panics
  claim result == terms.floor_on(self, date)

  (try @inspections_of(date, date).first()).floor.value
}

pub fn Records.is_overstated(self, date: Date) -> Bool {
  claim never panics
  claim result == terms.is_overstated(self, date)

  @floor_on(date) is some(floor)
    and @staffing.get(date) is some(report)
    and floor.is_overstated_by(report.shifts)
}

// What a report of these shifts would count for on that day.
pub fn Records.credit_for(self, date: Date, shifts: [Shift]) -> Minutes {
  proved require shifts.size <= max_shifts

  match @floor_on(date) {
    some(floor) => floor.credit(shifts, @max_efficiency)
    none => capacity.available_minutes(shifts, @max_efficiency)
  }
}

fn Records.allowance_on(self, date: Date) -> Allowance {
  claim never panics
  claim result.is_for(date, self)

  Allowance {
    credit: @staffing.get(date).map(report => @credit_for(date, report.shifts).units),
    limit: @floor_on(date).map(floor => floor.limit(@max_efficiency).units),
  }
}

// Splits the order's shipments into the garments that have fabric, and those that don't.
fn OrderRecords.split_up(self) -> (List<Piece>, List<Gap>) {
  proved require @deliveries.size + @shipments.size <= quota
  claim never panics
  claim result.0.size <= @deliveries.size + @shipments.size
  claim account_for(result.0, result.1, [self])
  claim every gap in result.1 { is_gap_in(gap, self) }
  claim every part in result.0 { is_from(part, self) }

  deliveries = @deliveries.sorted_by(entry => entry.batch.date).map(entry => entry.batch)
  shipments = @shipments.sorted_by(entry => (entry.batch.date, entry.id[..]))
  departures = shipments.map(entry => entry.batch)
  traced = fabric.trace_garments(deliveries, departures)
  prove every day: Date {
    fabric.garments_through(departures, day) == terms.garments_through(@shipments, day)
      and fabric.garments_through(deliveries, day) == terms.garments_through(@deliveries, day)
      and fabric.garments_before(deliveries, day) == terms.garments_before(@deliveries, day)
  }

  prove traced.untraced.sum() == terms.missing_fabric(self)
  var parts = List<Piece>()
  for at, lot in traced.lots {
    invariant every from: Date, to: Date {
      garments_within(parts, from, to)
        == fabric.sewn_within(from, to, traced.lots[..at], deliveries, departures)
    }

    invariant every part in parts { is_from(part, self) }
    invariant every day: Date {
      garments_arrived(parts, day) == fabric.cut_through(day, traced.lots[..at], deliveries)
    }

    invariant every id: Text {
      counted_for(id, parts, []) == sewn_as(id, traced.lots[..at], shipments, shipments.size)
    }

    parts.push(Piece {
      order: @id,
      shipment: shipments[lot.shipment].id,
      arrived: deliveries[lot.delivery].date,
      departed: shipments[lot.shipment].batch.date,
      garments: lot.garments,
      work: @sewing_minutes.units * lot.garments,
    })
  }

  prove every from: Date, to: Date {
    garments_within(parts, from, to) == terms.garments_due(self, from, to)
  }

  prove every day: Date {
    garments_arrived(parts, day) <= terms.garments_through(@deliveries, day)
  } by {
    fabric.cut_is_delivered(day, traced.lots, deliveries, deliveries.size)
  }

  proof one_order(parts, self)

  var gaps = List<Gap>()
  for at, garments in traced.untraced {
    invariant every gap in gaps { is_gap_in(gap, self) }
    invariant gaps.sum(gap => gap.part.garments) == traced.untraced[..at].sum()
    invariant every id: Text {
      counted_for(id, [], gaps) + sewn_as(id, traced.lots, shipments, at)
        == garments_as(id, shipments[..at])
    }

    prove every id: Text {
      sewn_as(id, traced.lots, shipments, at + 1)
        == sewn_as(id, traced.lots, shipments, at)
          + if shipments[at].id == id { fabric.sewn_for(traced.lots, at) } else { 0 }
    } by {
      cases shipments[at].id == id
    }

    if garments > 0 {
      shipment = shipments[at]
      part = Part { order: @id, shipment: shipment.id, departed: shipment.batch.date, garments }
      gaps.push(Gap { part, through: shipments[shipments.size - 1].batch.date })
    }
  }

  prove every id: Text { garments_as(id, shipments) == terms.shipped_as(self, id) }
  prove are_counted(parts, gaps, [self])
  (parts, gaps)
}
