// Traces an order's shipped garments to the fabric that they were made from.
import time { Date }

pub type Garments = Int where 1 <= it <= 10_000_000

// A shipment of garments, or a delivery of enough fabric for that many.
pub data Batch { date: Date, garments: Garments }

// The garments of one shipment that were made from one delivery. Both are indexes.
pub data Lot { delivery: Size, shipment: Size, garments: Garments }

// `untraced` has the garments of each shipment that have no fabric on record.
pub data Tracing { lots: List<Lot>, untraced: List<Size> }

// Fabric that's missing from the record may have come first, so it goes to the earliest garments.
// The rest get the recorded fabric, earliest to earliest. No other pairing requires less work of
// any period, so a flag never depends on a guess about which roll was cut first.
pub fn trace_garments(deliveries: [Batch], shipments: [Batch]) -> Tracing {
  require is_in_date_order(deliveries), is_in_date_order(shipments)
  claim arrived_in_time(result.lots, deliveries, shipments)

  // No fabric is cut twice.
  claim every i in 0..deliveries.size { cut_from(result.lots, i) <= deliveries[i].garments }

  // Each garment is counted once.
  claim result.untraced.size == shipments.size
  claim every i in 0..shipments.size {
    sewn_for(result.lots, i) + result.untraced[i] == shipments[i].garments
  }

  // As many garments have no fabric as shipments ever ran ahead of deliveries, and no more.
  claim every day: Date {
    ahead_on(day, deliveries, shipments) <= result.untraced.sum()
  }

  claim result.untraced.sum() == 0 or any batch in shipments {
    ahead_on(batch.date, deliveries, shipments) == result.untraced.sum()
  }

  // They're the earliest garments.
  claim every lot in result.lots {
    every later in lot.shipment + 1..shipments.size { result.untraced[later] == 0 }
  }

  // A period is never asked for a garment that earlier fabric, recorded or missing, could explain.
  // It's asked for all the others that had left by its end.
  claim every from: Date, to: Date {
    sewn_within(from, to, result.lots, deliveries, shipments) == max(
      garments_through(shipments, to) - garments_before(deliveries, from) - result.untraced.sum(),
      0,
    )
  }

  var lots = List<Lot>(), delivery = 0, shipment = 0
  var uncut = deliveries.map(batch => Size(batch.garments))
  untraced = earliest_garments(shipments, furthest_ahead(deliveries, shipments))
  var unsewn = List.filled_by(shipments.size, at => Size(shipments[at].garments - untraced[at]))
  while shipment < shipments.size {
    if unsewn[shipment] == 0 {
      shipment += 1
    } else if uncut[delivery] == 0 {
      delivery += 1
    } else {
      garments = min(uncut[delivery], unsewn[shipment])
      lots.push(Lot { delivery, shipment, garments })
      uncut[delivery] -= garments
      unsewn[shipment] -= garments
    }
  }

  Tracing { lots, untraced }
}

// The most that shipments have run ahead of deliveries at the end of any day.
fn furthest_ahead(deliveries: [Batch], shipments: [Batch]) -> Int {
  var furthest = 0, ahead = 0, arrived = 0
  for shipment in shipments {
    while arrived < deliveries.size and deliveries[arrived].date <= shipment.date {
      ahead -= deliveries[arrived].garments
      arrived += 1
    }

    ahead += shipment.garments
    furthest = max(furthest, ahead)
  }

  furthest
}

// How many of each shipment's garments are among the first `count`.
fn earliest_garments(shipments: [Batch], count: Int) -> List<Size> {
  var shares = List<Size>(), left = count
  for shipment in shipments {
    share = min(left, shipment.garments)
    shares.push(share)
    left -= share
  }

  shares
}

fn is_in_date_order(batches: [Batch]) -> Bool { batches.map(batch => batch.date).is_sorted() }

spec fn arrived_in_time(lots: [Lot], deliveries: [Batch], shipments: [Batch]) -> Bool {
  every lot in lots {
    lot.delivery < deliveries.size
      and lot.shipment < shipments.size
      and deliveries[lot.delivery].date <= shipments[lot.shipment].date
  }
}

spec fn cut_from(lots: [Lot], delivery: Int) -> Int {
  lots.sum(lot => if lot.delivery == delivery { lot.garments } else { 0 })
}

spec fn sewn_for(lots: [Lot], shipment: Int) -> Int {
  lots.sum(lot => if lot.shipment == shipment { lot.garments } else { 0 })
}

spec fn garments_through(batches: [Batch], day: Date) -> Int {
  batches.sum(batch => if batch.date <= day { batch.garments } else { 0 })
}

spec fn garments_before(batches: [Batch], day: Date) -> Int {
  batches.sum(batch => if batch.date < day { batch.garments } else { 0 })
}

spec fn ahead_on(day: Date, deliveries: [Batch], shipments: [Batch]) -> Int {
  garments_through(shipments, day) - garments_through(deliveries, day)
}

// The garments whose fabric arrived, and which left, within a period.
spec fn sewn_within(
  from: Date,
  to: Date,
  lots: [Lot],
  deliveries: [Batch],
  shipments: [Batch],
) -> Int {
  lots.sum(lot => {
    is_within = deliveries.get(lot.delivery) is some(fabric)
      and from <= fabric.date
      and shipments.get(lot.shipment) is some(shipment)
      and shipment.date <= to
    if is_within { lot.garments } else { 0 }
  })
}
