// What an audit says of a factory's history. Its findings never see any of this, so they can't
// depend on it.
//
// Three words are used for a write to a record:
// - A *change* is any write that's in the history, even one that adds a record.
// - A *revision* is a change by the brand to an order, a delivery or a shipment that was already
//   there, or its removal. Revisions are what the brand's quota counts.
// - A *correction* is what an audit points out, since it may have cleared a flag. Every revision is
//   one, unless it only renames a garment. So is an auditor's change to an efficiency, or to an
//   inspection that was already there, and each later version of a day's report.
part proofs/corrections

import json { Json }
import time { Date }
import ./access { Viewer }
import ./dates { Span, WantedDates }
import ./lowest_reports
import ./records { OrderRecords, Records }
import ./state { Change, State }

pub data CorrectionSummary is Json {
  corrected_days_outside: List<Date>,
  corrected_orders: List<Text>,
  efficiency_corrected: Bool,
  inspections_corrected: Bool,
}

// `span` is the audit's dates, and `wanted` is those that the auditor gave. Orders are picked by
// the latter, since default dates follow the current records, and so move past one that's removed.
pub fn summarize(
  state: State,
  viewer: Viewer,
  factory: Str,
  records: Records,
  span: Span,
  wanted: WantedDates,
) -> CorrectionSummary {
  claim result.corrected_days_outside
    == lowest_reports.corrected_days_outside(state, viewer, factory, records, span)

  // The audit points out each revision in the history that may have eased the work of its dates.
  claim every number: Int {
    if change_at(state, viewer, factory, number) is some(change) {
      (if raises_efficiency(change) { result.efficiency_corrected })
        and every order in records.orders {
          if may_ease(change, order, wanted) { result.corrected_orders.has(order.id) }
        }
    }
  }

  claim every number: Int {
    if change_at(state, viewer, factory, number) is some(:inspection(it))
        and it.before is not none {
      result.inspections_corrected
    }
  }

  // With no dates, it shows every corrected order that ever had a delivery or a shipment.
  claim every number: Int {
    if wanted.from is none
        and wanted.to is none
        and change_at(state, viewer, factory, number) is some(change) {
      every order in records.orders {
        if corrects_dated_order(change, order) { result.corrected_orders.has(order.id) }
      }
    }
  }

  outside = lowest_reports.corrected_days_outside(state, viewer, factory, records, span)
  corrections = read_corrections(state, viewer, factory)
  prove every number: Int {
    every order in records.orders {
      if change_at(state, viewer, factory, number) is some(change)
          and must_be_shown(change, order, wanted) {
        is_shown(order, corrections, wanted)
      }
    }
  } by {
    if change_at(state, viewer, factory, number) is some(change) {
      required_order_is_shown(change, order, corrections, wanted)
    }
  }

  CorrectionSummary {
    corrected_days_outside: outside,
    corrected_orders: orders_shown(records.orders, corrections, wanted),
    efficiency_corrected: state.history.count_by(it => it.efficiency_changes, factory) > 0,
    inspections_corrected: state.history.count_by(it => it.inspection_changes, factory) > 0,
  }
}

spec fn raises_efficiency(change: Change) -> Bool {
  change is :factory(it)
    and it.before is some(was)
    and it.after is some(now)
    and was.max_efficiency < now.max_efficiency
}

// It revised a batch of the order's that was dated within the wanted dates. Or the order ships
// within them, and it lowered the order's minutes or revised any of its batches.
spec fn may_ease(change: Change, order: OrderRecords, wanted: WantedDates) -> Bool {
  ships = any entry in order.shipments { wanted.has(entry.batch.date) }
  match change {
    :factory(_) | :inspection(_) => false
    :order(it) => it.order == order.id
      and ships
      and it.before is some(was)
      and it.after is some(now)
      and now.sewing_minutes < was.sewing_minutes
    :delivery(it) | :shipment(it) =>
      it.order == order.id and it.before is some(was) and (ships or wanted.has(was.date))
  }
}

// It revised one of the order's batches, or changed the minutes of an order that has any. An order
// that only used to have some has had them removed.
spec fn corrects_dated_order(change: Change, order: OrderRecords) -> Bool {
  match change {
    :factory(_) | :inspection(_) => false
    :order(it) => it.order == order.id
      and order.deliveries.size + order.shipments.size > 0
      and it.before is some(was)
      and it.after is some(now)
      and now.sewing_minutes != was.sewing_minutes
    :delivery(it) | :shipment(it) => it.order == order.id and it.before is not none
  }
}

// If it was to a delivery or a shipment, `former_date` is the date that that had until then.
data OrderCorrection { order: Text, former_date: Date? }

fn correction_in(change: Change) -> OrderCorrection? {
  match change {
    :factory(_) | :inspection(_) => none
    :order(it) => {
      is_corrected = (try it.before).sewing_minutes != it.after?.sewing_minutes
      if is_corrected { OrderCorrection { order: it.order, former_date: none } } else { none }
    }
    :delivery(it) | :shipment(it) => OrderCorrection {
      order: it.order,
      former_date: (try it.before).date,
    }
  }
}

spec fn change_at(state: State, viewer: Viewer, factory: Str, number: Int) -> Change? {
  viewer.sees(state.history.row((factory, number)))?.change
}

fn read_corrections(state: State, viewer: Viewer, factory: Str) -> List<OrderCorrection> {
  claim every it: OrderCorrection {
    result.has(it) == any number: Int {
      change_at(state, viewer, factory, number) is some(change) and correction_in(change) == it
    }
  }

  revisions = state.history.all_with_key(it => it.revisions, factory).keys()
  prove every key in revisions { key.0 == factory }
  prove every number: Int {
    if change_at(state, viewer, factory, number) is some(change)
        and correction_in(change) is not none {
      revisions.has((factory, number))
    }
  }

  revisions.filter_map(key => {
    stored = state.history.get(key) else panic("each key that a walk gives has a row")
    correction_in(viewer.open(stored).change)
  })
}

spec fn is_shown(order: OrderRecords, corrections: [OrderCorrection], wanted: WantedDates) -> Bool {
  (any it in corrections { it.order == order.id })
    and (any date: Date {
      has_had(order, corrections, date) and not wanted.ends_before(date)
    })
    and any date: Date {
      has_had(order, corrections, date) and not wanted.starts_after(date)
    }
}

spec fn has_had(order: OrderRecords, corrections: [OrderCorrection], date: Date) -> Bool {
  (any entry in order.deliveries { entry.batch.date == date })
    or (any entry in order.shipments { entry.batch.date == date })
    or any it in corrections { it.order == order.id and it.former_date == date }
}

fn orders_shown(
  orders: [OrderRecords],
  corrections: [OrderCorrection],
  wanted: WantedDates,
) -> List<Text> {
  claim result.is_sorted()
  claim every id: Text {
    result.has(id)
      == any order in orders { order.id == id and is_shown(order, corrections, wanted) }
  }

  by_order = corrections.group_by(it => it.order)
  var shown = List<Text>()
  for at, order in orders {
    invariant every id: Text {
      shown.has(id) == any i in 0..at {
        orders[i].id == id and is_shown(orders[i], corrections, wanted)
      }
    }

    its = by_order.get(order.id) else continue
    prove every it in its { it.order == order.id and corrections.has(it) }

    if touches(wanted, order, its) { shown.push(order.id) }
  }

  shown.sorted()
}

// Whether any day is wanted from the earliest through the latest date that the order has had.
fn touches(wanted: WantedDates, order: OrderRecords, corrections: [OrderCorrection]) -> Bool {
  proved require every it in corrections { it.order == order.id }
  claim result
    == ((any date: Date {
      has_had(order, corrections, date) and not wanted.ends_before(date)
    })
      and any date: Date {
        has_had(order, corrections, date) and not wanted.starts_after(date)
      })

  dates = order.deliveries.map(entry => entry.batch.date)
    + order.shipments.map(entry => entry.batch.date)
    + corrections.filter_map(it => it.former_date)
  dates.any(date => not wanted.ends_before(date))
    and dates.any(date => not wanted.starts_after(date))
}
