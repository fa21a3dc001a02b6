// Lays a factory's records out on a calendar, as the jobs and days that a schedule is made from.
part proofs/workload

import time { Date }
import ./calendar
import ./coverage
import ./fabric { Garments }
import ./quotas { quota }
import ./records { Entry, OrderRecords, Records }
import ./schedule { Capacity, Job, Work }
import ./terms

// Those of a shipment's garments that have no fabric on record, so that nobody can say when their
// work began.
pub data ShippedWithoutFabric { order: Text, shipment: Text, departed: Date, garments: Int }

// Any of the order's later shipments may be the one that showed a gap in its fabric, so the gap
// lasts through the order's last.
pub data Gap { shipped: ShippedWithoutFabric, through: Date }

// The largest shipment, of the slowest garment.
pub const max_work = 10_000_000 * 10_000_000

// Garments of one shipment whose fabric arrived together, and the work of sewing them.
pub data Piece {
  order: Text,
  shipment: Text,
  arrived: Date,
  departed: Date,
  garments: Garments,
  work: Work,
} where arrived <= departed and 0 < work <= max_work

pub fn Piece.lies_within(self, from: Date, to: Date) -> Bool {
  from <= @arrived and @departed <= to
}

// A day has a `credit` if it's reported, and a `limit` if an inspection covers it.
pub data Allowance { credit: Work?, limit: Work? }

pub fn Allowance.capacity(self) -> Capacity {
  if (@credit else @limit) is some(work) { :bounded(work) } else { :unbounded }
}

pub spec fn Allowance.is_for(self, date: Date, records: Records) -> Bool {
  (@credit is not none) == records.staffing.has(date)
    and (@credit else 0) == terms.credit_on(records, date)
    and (@limit is not none) == terms.is_covered(records, date)
    and (@limit else 0) == terms.limit_on(records, date)
}

// Each of `dates` has an allowance, and each of `pieces` has a job.
pub data Workload {
  dates: List<Date>,
  allowances: List<Allowance>,
  pieces: List<Piece> = [],
  jobs: List<Job> = [],
  gaps: List<Gap> = [],
}

pub fn Workload.capacities(self) -> List<Capacity> { @allowances.map(it => it.capacity()) }

// The calendar has every report and no holes, and each day has just what its report and its
// inspection allow.
pub spec fn Workload.has_days_of(self, records: Records) -> Bool {
  @allowances.size == @dates.size
    and (every date, _ in records.staffing { @dates.has(date) })
    and every day, date in @dates {
      time.epoch_day(date) == time.epoch_day(@dates[0]) + day
        and @allowances[day].is_for(date, records)
    }
}

// Each job is its piece's work, from the day that its fabric arrived through the day that it left.
pub spec fn Workload.has_jobs_for_pieces(self) -> Bool {
  @jobs.size == @pieces.size and every at, job in @jobs {
    job.last < @dates.size
      and @dates[job.first] == @pieces[at].arrived
      and @dates[job.last] == @pieces[at].departed
      and job.work == @pieces[at].work
  }
}

pub spec fn work_within(pieces: [Piece], from: Date, to: Date) -> Int {
  pieces.sum(piece => if piece.lies_within(from, to) { piece.work } else { 0 })
}

pub spec fn garments_within(pieces: [Piece], from: Date, to: Date) -> Int {
  pieces.sum(piece => if piece.lies_within(from, to) { piece.garments } else { 0 })
}

// Each period is asked for just what's due in it.
pub spec fn are_due(pieces: [Piece], orders: [OrderRecords]) -> Bool {
  every from: Date, to: Date {
    work_within(pieces, from, to) == terms.work_due(orders, from, to)
      and garments_within(pieces, from, to)
        == orders.sum(order => terms.garments_due(order, from, to))
  }
}

pub spec fn work_arrived(pieces: [Piece], day: Date) -> Int {
  pieces.sum(piece => if piece.arrived <= day { piece.work } else { 0 })
}

// No work can begin before there's fabric for it.
pub spec fn have_fabric(pieces: [Piece], orders: [OrderRecords]) -> Bool {
  every day: Date {
    work_arrived(pieces, day) <= terms.work_supplied(orders, day)
  }
}

spec fn counted_for(shipment: Str, pieces: [Piece], gaps: [Gap]) -> Int {
  pieces.sum(piece => if piece.shipment == shipment { piece.garments } else { 0 })
    + gaps.sum(gap => if gap.shipped.shipment == shipment { gap.shipped.garments } else { 0 })
}

// Each shipped garment is counted once, and just the missing fabric's are counted without any.
pub spec fn are_counted(pieces: [Piece], gaps: [Gap], orders: [OrderRecords]) -> Bool {
  gaps.sum(gap => gap.shipped.garments) == orders.sum(order => terms.missing_fabric(order))
    and every shipment: Text {
      counted_for(shipment, pieces, gaps) == orders.sum(order => terms.shipped_as(order, shipment))
    }
}

pub spec fn account_for(pieces: [Piece], gaps: [Gap], orders: [OrderRecords]) -> Bool {
  are_due(pieces, orders) and have_fabric(pieces, orders) and are_counted(pieces, gaps, orders)
}

// Each order's pieces and gaps account for that order, and so for no other.
pub spec fn account_for_each(pieces: [Piece], gaps: [Gap], orders: [OrderRecords]) -> Bool {
  every id: Text {
    account_for(pieces_of(pieces, id), gaps_of(gaps, id), terms.named(orders, id))
  }
}

pub spec fn gaps_of(gaps: [Gap], order: Str) -> [Gap] {
  gaps.filter(gap => gap.shipped.order == order)
}

pub spec fn is_shipped(gap: Gap, orders: [OrderRecords]) -> Bool {
  terms.was_shipped(orders, gap.shipped.order, gap.shipped.shipment, gap.shipped.departed)
    and gap.shipped.departed <= gap.through
    and gap.shipped.garments > 0
}

pub spec fn pieces_of(pieces: [Piece], order: Str) -> [Piece] {
  pieces.filter(piece => piece.order == order)
}

pub spec fn Workload.is_of(self, records: Records) -> Bool {
  @has_days_of(records)
    and @has_jobs_for_pieces()
    and are_due(@pieces, records.orders)
    and account_for_each(@pieces, @gaps, records.orders)
    and (every gap in @gaps { is_shipped(gap, records.orders) })
    and every piece in @pieces {
      terms.was_shipped(records.orders, piece.order, piece.shipment, piece.departed)
    }
}

pub fn Workload.of(records: Records) -> Workload {
  claim result.is_of(records)
  claim result.pieces.size <= quota
  claim every date: Date {
    if terms.has_record_on(records, date) { result.dates.has(date) }
  }

  claim never panics

  dates = calendar.dates_of(records)
  var pieces = List<Piece>(), gaps = List<Gap>()
  for at, order in records.orders {
    invariant pieces.size <= records.orders[..at].sum(it => it.deliveries.size + it.shipments.size)

    // The pieces so far are what's due of the orders so far.
    invariant are_due(pieces, records.orders[..at])

    // That also holds of each order by itself.
    invariant account_for_each(pieces, gaps, records.orders[..at])
    invariant every gap in gaps { is_shipped(gap, records.orders) }
    invariant every piece in pieces {
      terms.was_shipped(records.orders, piece.order, piece.shipment, piece.departed)
    }

    invariant every piece in pieces { dates.has(piece.arrived) and dates.has(piece.departed) }

    (its_pieces, its_gaps) = split_up(order)
    proof one_more_order(pieces, gaps, records.orders[..at], its_pieces, its_gaps, order)
    pieces.append(its_pieces)
    gaps.append(its_gaps)
  }

  jobs = pieces.map(piece => Job {
    first: time.days_between(dates[0], piece.arrived),
    last: time.days_between(dates[0], piece.departed),
    work: piece.work,
  })

  allowances = dates.map(date => allowance_on(records, date))
  Workload { dates, allowances, pieces, jobs, gaps }
}

fn allowance_on(records: Records, date: Date) -> Allowance {
  claim never panics
  claim result.is_for(date, records)

  Allowance {
    credit: records.staffing.get(date)
      .map(report => coverage.credit_for(records, date, report.shifts).units),
    limit: coverage.floor_on(records, date).map(floor => floor.limit(records.max_efficiency).units),
  }
}

// Splits the order's shipments into the garments that have fabric, and those that don't.
fn split_up(order: OrderRecords) -> (List<Piece>, List<Gap>) {
  proved require order.deliveries.size + order.shipments.size <= quota
  claim never panics
  claim result.0.size <= order.deliveries.size + order.shipments.size
  claim account_for(result.0, result.1, [order])
  claim every gap in result.1 { is_gap_in(gap, order) }
  claim every piece in result.0 { is_from(piece, order) }

  deliveries = order.deliveries.sorted_by(entry => entry.batch.date).map(entry => entry.batch)
  shipments = order.shipments.sorted_by(entry => (entry.batch.date, entry.id[..]))
  departures = shipments.map(entry => entry.batch)
  traced = fabric.trace_garments(deliveries, departures)
  prove every day: Date {
    fabric.garments_through(departures, day) == terms.garments_through(order.shipments, day)
      and fabric.garments_through(deliveries, day) == terms.garments_through(order.deliveries, day)
      and fabric.garments_before(deliveries, day) == terms.garments_before(order.deliveries, day)
  }

  prove traced.untraced.sum() == terms.missing_fabric(order)
  var pieces = List<Piece>()
  for at, lot in traced.lots {
    invariant every from: Date, to: Date {
      garments_within(pieces, from, to)
        == fabric.sewn_within(from, to, traced.lots[..at], deliveries, departures)
    }

    invariant every piece in pieces { is_from(piece, order) }
    invariant every day: Date {
      garments_arrived(pieces, day) == fabric.cut_through(day, traced.lots[..at], deliveries)
    }

    invariant every id: Text {
      counted_for(id, pieces, []) == sewn_as(id, traced.lots[..at], shipments, shipments.size)
    }

    pieces.push(Piece {
      order: order.id,
      shipment: shipments[lot.shipment].id,
      arrived: deliveries[lot.delivery].date,
      departed: shipments[lot.shipment].batch.date,
      garments: lot.garments,
      work: order.sewing_minutes.units * lot.garments,
    })
  }

  prove every from: Date, to: Date {
    garments_within(pieces, from, to) == terms.garments_due(order, from, to)
  }

  prove every day: Date {
    garments_arrived(pieces, day) <= terms.garments_through(order.deliveries, day)
  } by {
    fabric.cut_is_delivered(day, traced.lots, deliveries, deliveries.size)
  }

  proof one_order(pieces, order)

  var gaps = List<Gap>()
  for at, garments in traced.untraced {
    invariant every gap in gaps { is_gap_in(gap, order) }
    invariant gaps.sum(gap => gap.shipped.garments) == traced.untraced[..at].sum()
    invariant every id: Text {
      counted_for(id, [], gaps) + sewn_as(id, traced.lots, shipments, at)
        == garments_as(id, shipments[..at])
    }

    prove every id: Text {
      sewn_as(id, traced.lots, shipments, at + 1)
        == sewn_as(id, traced.lots, shipments, at)
          + if shipments[at].id == id { fabric.sewn_for(traced.lots, at) } else { 0 }
    } by {
      cases shipments[at].id == id
    }

    if garments > 0 {
      shipment = shipments[at]
      shipped = ShippedWithoutFabric {
        order: order.id,
        shipment: shipment.id,
        departed: shipment.batch.date,
        garments,
      }

      gaps.push(Gap { shipped, through: shipments[shipments.size - 1].batch.date })
    }
  }

  prove every id: Text { garments_as(id, shipments) == terms.shipped_as(order, id) }
  prove are_counted(pieces, gaps, [order])
  (pieces, gaps)
}
