// Proves that a factory which could have done the work is never flagged. This says what could have
// happened on the factory's floor, and not how an audit is worked out. Nothing here is ever run.
import time { Date }
import ./audit
import ./dates { Span }
import ./records { OrderRecords, Records }
import ./schedule { Work }
import ./terms

// Sewing that was really done, for the order with this index.
pub data Sewn { order: Size, date: Date, work: Work }

spec fn sewn_where(history: [Sewn], counts: fn(Sewn) -> Bool) -> Int {
  history.sum(it => if counts(it) { it.work } else { 0 })
}

// This sets no limit on an unreported day.
spec fn keeps_to_reports(history: [Sewn], records: Records) -> Bool {
  every day: Date {
    if records.staffing.has(day) {
      sewn_where(history, it => it.date == day) <= terms.declared_on(records, day)
    }
  }
}

// Each worker who sewed for the brand sat at one of its workstations, and none of those was used
// for longer than the floor can run.
spec fn keeps_to_inspections(history: [Sewn], records: Records) -> Bool {
  every day: Date {
    if terms.floor_on(records, day) is some(floor) {
      sewn = sewn_where(history, it => it.date == day)
      sewn <= terms.limit_on(records, day)
        and if records.staffing.has(day) {
          sewn <= terms.seated_on(records, day, floor.brand_workstations)
        }
    }
  }
}

// Nothing was sewn without fabric, or shipped before it was sewn. The order's own missing fabric
// may have come as early as you like.
spec fn fulfills(history: [Sewn], at: Int, order: OrderRecords) -> Bool {
  each = order.sewing_minutes.units
  every day: Date {
    sewn_where(history, it => it.order == at and it.date < day)
        <= each * (terms.garments_before(order.deliveries, day) + terms.missing_fabric(order))
      and sewn_where(history, it => it.order == at and it.date <= day)
        >= each * terms.garments_through(order.shipments, day)
  }
}

pub proof fn honest_factory_is_never_flagged(records: Records, span: Span, history: [Sewn]) {
  require keeps_to_reports(history, records), keeps_to_inspections(history, records)
  require every at, order in records.orders { fulfills(history, at, order) }
  claim audit.examine(records, span).flags.is_empty()

  if audit.examine(records, span).flags.first() is some(flag) {
    // A flag says that more was due than there was room for, but all that was due was sewn within
    // that room.
    prove flag.is_true_of(records)
    due_was_sewn(flag.from, flag.to, records.orders, history)
    sewn_had_room(flag.from, flag.to, records, history, flag.from.through(flag.to).size)
    prove sewn_where(
      history,
      it => it.order < records.orders.size and flag.from <= it.date <= flag.to,
    )
      <= sewn_where(
        history,
        it => time.epoch_day(flag.from)
          <= time.epoch_day(it.date)
          < time.epoch_day(flag.from) + flag.from.through(flag.to).size,
      )
  }
}

// All that's due in a period was sewn in it.
proof fn due_was_sewn(from: Date, to: Date, orders: [OrderRecords], history: [Sewn]) {
  require from <= to, every at, order in orders { fulfills(history, at, order) }
  claim terms.work_due(orders, from, to)
    <= sewn_where(history, it => it.order < orders.size and from <= it.date <= to)
  decreases orders.size

  if orders.last() is some(order) {
    last = orders.size - 1
    due_was_sewn(from, to, orders[..last], history)
    its_share = sewn_where(history, it => it.order == last and from <= it.date <= to)
    prove its_share
      == sewn_where(history, it => it.order == last and it.date <= to)
        - sewn_where(history, it => it.order == last and it.date < from)
    prove order.sewing_minutes.units * terms.garments_due(order, from, to) <= its_share
  }
}

// What was sewn on a period's first `count` days is within their room, if it can be judged.
proof fn sewn_had_room(from: Date, to: Date, records: Records, history: [Sewn], count: Int) {
  require keeps_to_reports(history, records), keeps_to_inspections(history, records)
  require terms.can_be_judged(records, from, to), 0 <= count <= from.through(to).size

  spec start = time.epoch_day(from)
  claim sewn_where(history, it => start <= time.epoch_day(it.date) < start + count)
    <= from.through(to)[..count].sum(date => terms.room_on(records, date))

  if count > 0 {
    sewn_had_room(from, to, records, history, count - 1)
    day = from.through(to)[count - 1]
    prove sewn_where(history, it => it.date == day) <= terms.room_on(records, day)
    prove sewn_where(history, it => start <= time.epoch_day(it.date) < start + count)
      == sewn_where(history, it => start <= time.epoch_day(it.date) < start + count - 1)
        + sewn_where(history, it => it.date == day)
  }
}

// The conditions above can be met, even with no minute to spare and no fabric on record. If they
// couldn't, the proof would say nothing.
pub proof fn a_full_day_is_honest(records: Records, order: OrderRecords, sewn: Sewn) {
  require sewn.order == 0, order.deliveries.is_empty(), order.shipments.size == 1
  require sewn.date == order.shipments[0].batch.date
  require sewn.work == order.sewing_minutes.units * order.shipments[0].batch.garments
  require sewn.work == terms.room_on(records, sewn.date)
  claim keeps_to_reports([sewn], records)
    and keeps_to_inspections([sewn], records)
    and fulfills([sewn], 0, order)
}
