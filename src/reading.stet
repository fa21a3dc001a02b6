// Gathers one factory's stored rows into the records that it's audited on.
import error
import format { Flat }
import time { Date }
import ./access { Viewer }
import ./capacity { Inspection }
import ./records { Entry, OrderRecords, Records, Staffing }
import ./state { BatchKind, State }

// A viewer who doesn't see inspections gets the records of a factory that has never had one.
pub fn records_of(state: State, viewer: Viewer, factory: Str) -> Records {
  claim succeeds == state.factories.has(factory)
  claim if succeeds {
    viewer.sees(state.factories.row(factory))?.max_efficiency == result.max_efficiency
      and are_latest_reports(result.staffing, state, viewer, factory)
      and are_all_orders(result.orders, state, viewer, factory)
      and if viewer.sees_inspections {
        are_all_inspections(result.inspections, state, viewer, factory)
      } else {
        result.inspections.is_empty()
      }
  }

  Records {
    max_efficiency: viewer.open(error.found(state.factories.get(factory))).max_efficiency,
    staffing: read_staffing(state, viewer, factory),
    orders: read_orders(state, viewer, factory),
    inspections: if viewer.sees_inspections {
      read_inspections(state, viewer, factory)
    } else {
      []
    },
  }
}

// Just the days that the factory has reported, each as it was last reported.
spec fn are_latest_reports(
  staffing: Map<Date, Staffing>,
  state: State,
  viewer: Viewer,
  factory: Str,
) -> Bool {
  (every date: Date, version: Int {
    state.reports.row((factory, date, version)) is none or staffing.has(date)
  })
    and every date, its in staffing {
      any version: Int {
        viewer.sees(state.reports.row((factory, date, version))) is some(report)
          and its.shifts == report.shifts
          and its.is_corrected == (version > 1)
          and every later: Int {
            later <= version or state.reports.row((factory, date, later)) is none
          }
      }
    }
}

// Each of the factory's orders, once.
spec fn are_all_orders(orders: [OrderRecords], state: State, viewer: Viewer, factory: Str) -> Bool {
  orders.all_distinct(order => order.id)
    and (every id: Text {
      state.orders.row((factory, id)) is none or any order in orders { order.id == id }
    })
    and every order in orders { is_stored(order, state, viewer, factory) }
}

spec fn is_stored(order: OrderRecords, state: State, viewer: Viewer, factory: Str) -> Bool {
  viewer.sees(state.orders.row((factory, order.id)))?.sewing_minutes == order.sewing_minutes
    and are_all_entries(order.deliveries, state, viewer, factory, order.id, :deliveries)
    and are_all_entries(order.shipments, state, viewer, factory, order.id, :shipments)
}

// Each of an order's deliveries, or each of its shipments, once.
spec fn are_all_entries(
  entries: [Entry],
  state: State,
  viewer: Viewer,
  factory: Str,
  order: Str,
  kind: BatchKind,
) -> Bool {
  entries.all_distinct(entry => entry.id)
    and (every id: Text {
      state.batches.row((factory, order, kind.name, id)) is none
        or any entry in entries { entry.id == id }
    })
    and every entry in entries {
      viewer.sees(state.batches.row((factory, order, kind.name, entry.id))) == entry.batch
    }
}

// Each of the factory's inspections, once.
spec fn are_all_inspections(
  inspections: [Inspection],
  state: State,
  viewer: Viewer,
  factory: Str,
) -> Bool {
  inspections.all_distinct(it => it.date)
    and (every date: Date {
      state.inspections.row((factory, date)) is none or any it in inspections { it.date == date }
    })
    and every it in inspections {
      viewer.sees(state.inspections.row((factory, it.date))) == it.floor.value
    }
}

fn read_staffing(state: State, viewer: Viewer, factory: Str) -> Map<Date, Staffing> {
  claim are_latest_reports(result, state, viewer, factory)

  keys = state.reports.all().under(factory).keys()
  prove every key in keys { key.0 == factory }
  prove every date: Date, version: Int {
    state.reports.row((factory, date, version)) is none
      or any key in keys { key.1 == date and key.2 == version }
  }

  prove every j in 0..keys.size {
    every i in 0..j {
      if keys[i].1 == keys[j].1 { keys[i].2 < keys[j].2 }
    }
  }

  // A day's versions come in order, so the latest is the one that's kept.
  var staffing = Map<Date, Staffing>()
  for at, key in keys {
    invariant every i in 0..at { staffing.has(keys[i].1) }
    invariant every day, its in staffing {
      any i in 0..at {
        keys[i].1 == day
          and viewer.sees(state.reports.row(keys[i])) is some(report)
          and its.shifts == report.shifts
          and its.is_corrected == (keys[i].2 > 1)
          and every later in i + 1..at { keys[later].1 != day }
      }
    }

    (_, date, version) = key
    stored = state.reports.get(key) else panic("each key that a walk gives has a row")
    staffing[date] = Staffing { shifts: viewer.open(stored).shifts, is_corrected: version > 1 }
  }

  staffing
}

fn read_orders(state: State, viewer: Viewer, factory: Str) -> List<OrderRecords> {
  claim are_all_orders(result, state, viewer, factory)

  state.orders.all().under(factory).to_list().map((((_, id), stored)) => OrderRecords {
    id,
    sewing_minutes: viewer.open(stored).sewing_minutes,
    deliveries: read_entries(state, viewer, factory, id, :deliveries),
    shipments: read_entries(state, viewer, factory, id, :shipments),
  })
}

fn read_entries(
  state: State,
  viewer: Viewer,
  factory: Str,
  order: Str,
  kind: BatchKind,
) -> List<Entry> {
  claim are_all_entries(result, state, viewer, factory, order, kind)

  rows = state.batches.all().under((factory, order, kind.name)).to_list()
  rows.map(((key, stored)) => Entry { id: key.3, batch: viewer.open(stored) })
}

fn read_inspections(state: State, viewer: Viewer, factory: Str) -> List<Inspection> {
  claim are_all_inspections(result, state, viewer, factory)

  rows = state.inspections.all().under(factory).to_list()
  rows.map(((key, stored)) => Inspection { date: key.1, floor: Flat(viewer.open(stored)) })
}
