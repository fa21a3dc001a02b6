// What an audit says of a factory's history. Its findings never see any of this, so they can't
// depend on it.
import json { Json }
import time { Date }
import ./access { Viewer }
import ./audit { Span }
import ./state { Change, State }
import ./workload { OrderRecords }

pub data Corrections is Json { corrected_orders: List<Text>, efficiency_corrected: Bool }

pub fn find(
  state: State,
  viewer: Viewer,
  factory: Str,
  orders: [OrderRecords],
  span: Span,
) -> Corrections {
  Corrections {
    corrected_orders: orders_shown(orders, read_corrections(state, viewer, factory), span),
    efficiency_corrected: state.history.count_by(it => it.efficiency_changes, factory) > 0,
  }
}

// If it was to a delivery or a shipment, `former_date` is the date that that had until then.
data Correction { order: Text, former_date: Date? }

fn correction_in(change: Change) -> Correction? {
  match change {
    :factory(_) => none
    :order(it) => {
      is_corrected = (try it.before).sewing_minutes != it.after?.sewing_minutes
      if is_corrected { Correction { order: it.order, former_date: none } } else { none }
    }
    :delivery(it) | :shipment(it) => Correction {
      order: it.order,
      former_date: (try it.before).date,
    }
  }
}

fn read_corrections(state: State, viewer: Viewer, factory: Str) -> List<Correction> {
  revisions = state.history.all_with_key(it => it.revisions, factory).keys()
  revisions.filter_map(key => {
    stored = state.history.get(key) else panic("each key that a walk gives has a row")
    correction_in(viewer.open(stored).change)
  })
}

fn orders_shown(orders: [OrderRecords], corrections: [Correction], span: Span) -> List<Text> {
  by_order = corrections.group_by(it => it.order)
  shown = orders.filter(order => by_order.get(order.id) is some(its) and touches(span, order, its))
  shown.map(order => order.id).sorted()
}

// Whether the span has any day from the earliest through the latest date that the order has had.
fn touches(span: Span, order: OrderRecords, corrections: [Correction]) -> Bool {
  dates = order.deliveries.map(entry => entry.batch.date)
    + order.shipments.map(entry => entry.batch.date)
    + corrections.filter_map(it => it.former_date)
  dates.any(date => date <= span.to) and dates.any(date => span.from <= date)
}
