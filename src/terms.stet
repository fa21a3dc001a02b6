// What a factory's records say, in README.md's terms. Only claims use these. They know nothing of
// tracing, calendars or schedules, so that a mistake in one of those can't hide here too.
import time { Date }
import ./capacity { Floor, Inspection }
import ./records { Entry, OrderRecords, Records }

pub spec fn garments_through(entries: [Entry], day: Date) -> Int {
  entries.sum(entry => if entry.batch.date <= day { entry.batch.garments } else { 0 })
}

pub spec fn garments_before(entries: [Entry], day: Date) -> Int {
  entries.sum(entry => if entry.batch.date < day { entry.batch.garments } else { 0 })
}

pub spec fn ahead_on(order: OrderRecords, day: Date) -> Int {
  garments_through(order.shipments, day) - garments_through(order.deliveries, day)
}

// The furthest that an order is ahead of its fabric on the day of one of these shipments.
spec fn furthest_ahead(order: OrderRecords, shipments: [Entry]) -> Int {
  claim result >= 0 and every it in shipments { ahead_on(order, it.batch.date) <= result }
  claim result == 0 or any it in shipments { ahead_on(order, it.batch.date) == result }

  last = shipments.last() else return 0
  max(furthest_ahead(order, shipments[..shipments.size - 1]), ahead_on(order, last.batch.date))
}

// How many of an order's garments have no fabric on record.
pub spec fn missing_fabric(order: OrderRecords) -> Int { furthest_ahead(order, order.shipments) }

// The garments that can only have been sewn in a period: they had left by its end, and no earlier
// fabric, recorded or missing, explains them.
pub spec fn garments_due(order: OrderRecords, from: Date, to: Date) -> Int {
  earlier_fabric = garments_before(order.deliveries, from) + missing_fabric(order)
  max(garments_through(order.shipments, to) - earlier_fabric, 0)
}

// Their sewing, in thousandths of a minute, as all work here is.
pub spec fn work_due(orders: [OrderRecords], from: Date, to: Date) -> Int {
  orders.sum(order => order.sewing_minutes.units * garments_due(order, from, to))
}

// The store has at most one order with each id, but no claim relies on that.
pub spec fn named(orders: [OrderRecords], id: Str) -> [OrderRecords] {
  orders.filter(order => order.id == id)
}

pub spec fn was_shipped(orders: [OrderRecords], order: Str, shipment: Str, date: Date) -> Bool {
  any its in orders {
    its.id == order
      and any entry in its.shipments { entry.id == shipment and entry.batch.date == date }
  }
}

// What a day's report allows for, at the most generous efficiency, or 0 if it has no report. A
// hundredth of an hour is 600 thousandths of a minute.
pub spec fn declared_on(records: Records, date: Date) -> Int {
  staffing = records.staffing.get(date) else return 0
  staffing.shifts.sum(shift => shift.workers * shift.hours.units) * 600 * records.max_efficiency
    / 100
}

// The latest inspection on or before a day.
pub spec fn inspection_on(records: Records, date: Date) -> Inspection? {
  records.inspections.last_where(it => it.date <= date)
}

pub spec fn floor_on(records: Records, date: Date) -> Floor? {
  (try inspection_on(records, date)).floor.value
}

// They're just the inspections that cover a day of the period, in date order.
pub spec fn are_covering(listed: [Inspection], from: Date, to: Date, records: Records) -> Bool {
  (every i in 1..listed.size { listed[i - 1].date < listed[i].date })
    and (every it in listed {
      any date: Date { from <= date <= to and inspection_on(records, date) == it }
    })
    and every date: Date {
      if from <= date <= to and inspection_on(records, date) is some(it) { listed.has(it) }
    }
}

pub spec fn is_covered(records: Records, date: Date) -> Bool { floor_on(records, date) is not none }

// The most that a day's floor could hold, or 0 if no inspection covers it.
pub spec fn limit_on(records: Records, date: Date) -> Int {
  floor = floor_on(records, date) else return 0
  floor.brand_workstations * floor.hours.units * 600 * records.max_efficiency / 100
}

// What a day's report allows for, if only so many of each shift's workers can sew.
pub spec fn seated_on(records: Records, date: Date, seats: Int) -> Int {
  staffing = records.staffing.get(date) else return 0
  hundredths = staffing.shifts.sum(shift => min(shift.workers, seats) * shift.hours.units)
  hundredths * 600 * records.max_efficiency / 100
}

// What a day's report counts for, or 0 if it has none.
pub spec fn credit_on(records: Records, date: Date) -> Int {
  floor = floor_on(records, date) else return declared_on(records, date)
  min(seated_on(records, date, floor.brand_workstations), limit_on(records, date))
}

// The most that a day may hold, if it's reported or covered.
pub spec fn room_on(records: Records, date: Date) -> Int {
  if records.staffing.has(date) { credit_on(records, date) } else { limit_on(records, date) }
}

// The day is covered, and its report is more than the whole floor could hold.
pub spec fn is_overstated(records: Records, date: Date) -> Bool {
  floor = floor_on(records, date) else return false
  report = records.staffing.get(date) else return false
  (any shift in report.shifts { shift.workers > floor.workstations })
    or (any shift in report.shifts { shift.workers >= 1 and shift.hours.units > floor.hours.units })
    or report.shifts.sum(shift => shift.workers * shift.hours.units)
      > floor.workstations * floor.hours.units
}

// The garments that an order has shipped under one id.
pub spec fn shipped_as(order: OrderRecords, shipment: Str) -> Int {
  order.shipments.sum(entry => if entry.id == shipment { entry.batch.garments } else { 0 })
}

// The work that an order's recorded fabric has allowed for, by the end of a day.
pub spec fn work_supplied(orders: [OrderRecords], day: Date) -> Int {
  orders.sum(order => order.sewing_minutes.units * garments_through(order.deliveries, day))
}

pub spec fn credit_within(records: Records, from: Date, to: Date) -> Int {
  from.through(to).sum(date => credit_on(records, date))
}

pub spec fn room_within(records: Records, from: Date, to: Date) -> Int {
  from.through(to).sum(date => room_on(records, date))
}

// Whether the factory has a report, a delivery or a shipment with this date.
pub spec fn has_record_on(records: Records, date: Date) -> Bool {
  records.staffing.has(date) or has_batch_on(records, date)
}

// The same, for just a delivery or a shipment.
pub spec fn has_batch_on(records: Records, date: Date) -> Bool {
  any order in records.orders {
    (any entry in order.deliveries { entry.batch.date == date })
      or any entry in order.shipments { entry.batch.date == date }
  }
}

// It's more than 90 days before the factory's first delivery or shipment, if there is one.
pub spec fn is_too_early(records: Records, date: Date) -> Bool {
  (any other: Date { has_batch_on(records, other) }) and every other: Date {
    if has_batch_on(records, other) { time.epoch_day(other) - time.epoch_day(date) > 90 }
  }
}

// Each of the period's days is reported or covered.
pub spec fn can_be_judged(records: Records, from: Date, to: Date) -> Bool {
  every date: Date {
    if from <= date <= to { records.staffing.has(date) or is_covered(records, date) }
  }
}
