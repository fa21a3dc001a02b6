// Traces an order's shipped garments to the fabric that they were made from.
import json { Json }
import time { Date }

pub type Garments = Int where 1 <= it <= 10_000_000

// A shipment of garments, or a delivery of enough fabric for that many.
pub data Batch is Json { date: Date, garments: Garments }

// The garments of one shipment that were made from one delivery. Both are indexes.
pub data Lot { delivery: Size, shipment: Size, garments: Garments }

// `untraced` has the garments of each shipment that have no fabric on record.
pub data Tracing { lots: List<Lot>, untraced: List<Size> }

// Far more than a factory may have, and few enough that their garments can be added up.
const max_batches = 1 << 32

// Fabric that's missing from the record may have come first, so it goes to the earliest garments.
// The rest get the recorded fabric, earliest to earliest. No other pairing requires less work of
// any period, so a flag never depends on a guess about which roll was cut first.
pub fn trace_garments(deliveries: [Batch], shipments: [Batch]) -> Tracing {
  require is_in_date_order(deliveries), is_in_date_order(shipments)
  proved require deliveries.size + shipments.size <= max_batches
  claim never panics
  claim result.lots.size <= deliveries.size + shipments.size
  claim arrived_in_time(result.lots, deliveries, shipments)

  // No fabric is cut twice.
  claim every i in 0..deliveries.size { cut_from(result.lots, i) <= deliveries[i].garments }

  // Each garment is counted once.
  claim result.untraced.size == shipments.size
  claim every i in 0..shipments.size {
    sewn_for(result.lots, i) + result.untraced[i] == shipments[i].garments
  }

  // As many garments have no fabric as shipments ever ran ahead of deliveries, and no more.
  claim every day: Date {
    ahead_on(day, deliveries, shipments) <= result.untraced.sum()
  }

  claim result.untraced.sum() == 0 or any batch in shipments {
    ahead_on(batch.date, deliveries, shipments) == result.untraced.sum()
  }

  // They're the earliest garments.
  claim every lot in result.lots {
    every later in lot.shipment + 1..shipments.size { result.untraced[later] == 0 }
  }

  // A period is never asked for a garment that earlier fabric, recorded or missing, could explain.
  // It's asked for all the others that had left by its end.
  claim every from: Date, to: Date {
    sewn_within(from, to, result.lots, deliveries, shipments) == max(
      garments_through(shipments, to) - garments_before(deliveries, from) - result.untraced.sum(),
      0,
    )
  }

  missing = furthest_ahead(deliveries, shipments)
  untraced = earliest_garments(shipments, missing)
  var lots = List<Lot>(), delivery = 0, shipment = 0
  var uncut = deliveries.map(batch => Size(batch.garments))
  var unsewn = List.filled_by(shipments.size, at => Size(shipments[at].garments - untraced[at]))
  spec var traced = 0
  while shipment < shipments.size {
    decreases (shipments.size - shipment, deliveries.size - delivery, unsewn[shipment])
    invariant arrived_in_time(lots, deliveries, shipments)
    invariant every i in 0..deliveries.size {
      cut_from(lots, i) + uncut[i] == deliveries[i].garments
    }

    invariant every i in 0..shipments.size {
      sewn_for(lots, i) + unsewn[i] + untraced[i] == shipments[i].garments
    }

    invariant every i in 0..shipment { unsewn[i] == 0 }

    // Each lot uses up a delivery or a shipment.
    invariant lots.size
      <= delivery
        + shipment
        + if unsewn.get(shipment) == 0 or uncut.get(delivery) == 0 { 1 } else { 0 }
    invariant lots.size <= deliveries.size + shipments.size
    invariant every lot in lots { lot.delivery <= delivery and lot.shipment <= shipment }
    invariant every lot in lots { missing <= total(shipments[..lot.shipment + 1]) }

    // The lots have used the first `traced` of the fabric, for the garments after the first
    // `missing`.
    invariant traced == total(deliveries[..delivery]) + cut_from(lots, delivery)
    invariant traced == max(total(shipments[..shipment]) - missing, 0) + sewn_for(lots, shipment)
    invariant every from: Date, to: Date {
      sewn_within(from, to, lots, deliveries, shipments) == max(
        min(traced, garments_through(shipments, to) - missing) - garments_before(deliveries, from),
        0,
      )
    }

    // The fabric never runs out, since `missing` makes up for any lack of it.
    prove unsewn[shipment] == 0 or delivery < deliveries.size

    if unsewn[shipment] == 0 {
      shipment += 1
    } else if uncut[delivery] == 0 {
      delivery += 1
    } else {
      garments = min(uncut[delivery], unsewn[shipment])
      proof place_run(deliveries, delivery, traced, traced + garments)
      proof place_run(shipments, shipment, missing + traced, missing + traced + garments)
      prove ahead_on(shipments[shipment].date, deliveries, shipments) <= missing

      lots.push(Lot { delivery, shipment, garments })
      uncut[delivery] -= garments
      unsewn[shipment] -= garments
      spec traced += garments
    }
  }

  Tracing { lots, untraced }
}

// The most that shipments have run ahead of deliveries at the end of any day.
fn furthest_ahead(deliveries: [Batch], shipments: [Batch]) -> Int {
  proved require is_in_date_order(deliveries), is_in_date_order(shipments)
  proved require deliveries.size + shipments.size <= max_batches
  claim never panics
  claim 0 <= result <= total(shipments)
  claim total(shipments) - total(deliveries) <= result
  claim every day: Date { ahead_on(day, deliveries, shipments) <= result }
  claim result == 0
    or any batch in shipments { ahead_on(batch.date, deliveries, shipments) == result }

  var furthest = 0, ahead = 0, arrived = 0
  for at, shipment in shipments {
    invariant ahead == total(shipments[..at]) - total(deliveries[..arrived])
    invariant ahead <= furthest and 0 <= furthest <= total(shipments[..at])
    invariant every day: Date { ahead_on(day, deliveries, shipments[..at]) <= furthest }
    invariant furthest == 0
      or any batch in shipments { furthest <= ahead_on(batch.date, deliveries, shipments) }

    while arrived < deliveries.size and deliveries[arrived].date <= shipment.date {
      invariant ahead == total(shipments[..at]) - total(deliveries[..arrived])
      invariant arrived == 0 or deliveries[arrived - 1].date <= shipment.date

      ahead -= deliveries[arrived].garments
      arrived += 1
    }

    ahead += shipment.garments
    furthest = max(furthest, ahead)
    prove ahead <= ahead_on(shipment.date, deliveries, shipments) by {
      split_at(deliveries, arrived, shipment.date)
      split_at(shipments, at + 1, shipment.date)
    }

    prove every day: Date { ahead_on(day, deliveries, shipments[..at + 1]) <= furthest } by {
      split_at(deliveries, arrived, day)
    }
  }

  furthest
}

// How many of each shipment's garments are among the first `count`.
fn earliest_garments(shipments: [Batch], count: Int) -> List<Size> {
  proved require 0 <= count <= total(shipments)
  claim result.size == shipments.size and result.sum() == count
  claim every i in 0..shipments.size {
    result[i] == min(max(count - total(shipments[..i]), 0), shipments[i].garments)
  }

  var shares = List<Size>(), left = count
  for at, shipment in shipments {
    invariant shares.size == at and shares.sum() + left == count
    invariant left == max(count - total(shipments[..at]), 0)

    share = min(left, shipment.garments)
    shares.push(share)
    left -= share
  }

  shares
}

fn is_in_date_order(batches: [Batch]) -> Bool { batches.map(batch => batch.date).is_sorted() }

spec fn arrived_in_time(lots: [Lot], deliveries: [Batch], shipments: [Batch]) -> Bool {
  every lot in lots {
    lot.delivery < deliveries.size
      and lot.shipment < shipments.size
      and deliveries[lot.delivery].date <= shipments[lot.shipment].date
  }
}

spec fn cut_from(lots: [Lot], delivery: Int) -> Int {
  lots.sum(lot => if lot.delivery == delivery { lot.garments } else { 0 })
}

pub spec fn sewn_for(lots: [Lot], shipment: Int) -> Int {
  lots.sum(lot => if lot.shipment == shipment { lot.garments } else { 0 })
}

pub spec fn garments_through(batches: [Batch], day: Date) -> Int {
  batches.sum(batch => if batch.date <= day { batch.garments } else { 0 })
}

pub spec fn garments_before(batches: [Batch], day: Date) -> Int {
  batches.sum(batch => if batch.date < day { batch.garments } else { 0 })
}

spec fn ahead_on(day: Date, deliveries: [Batch], shipments: [Batch]) -> Int {
  garments_through(shipments, day) - garments_through(deliveries, day)
}

// The garments whose fabric arrived, and which left, within a period.
pub spec fn sewn_within(
  from: Date,
  to: Date,
  lots: [Lot],
  deliveries: [Batch],
  shipments: [Batch],
) -> Int {
  lots.sum(lot => {
    is_within = deliveries.get(lot.delivery) is some(fabric)
      and from <= fabric.date
      and shipments.get(lot.shipment) is some(shipment)
      and shipment.date <= to
    if is_within { lot.garments } else { 0 }
  })
}

spec fn total(batches: [Batch]) -> Int { batches.sum(batch => batch.garments) }

// Dates and positions agree on which batches come first.
proof fn split_at(batches: [Batch], at: Int, day: Date) {
  require 0 <= at <= batches.size
  require every i in 1..batches.size { batches[i - 1].date <= batches[i].date }
  claim if at == 0 or batches[at - 1].date <= day {
    garments_through(batches, day) >= total(batches[..at])
  }

  claim if at == 0 or batches[at - 1].date < day {
    garments_before(batches, day) >= total(batches[..at])
  }

  claim if at == batches.size or batches[at].date > day {
    garments_through(batches, day) <= total(batches[..at])
  }

  claim if at == batches.size or batches[at].date >= day {
    garments_before(batches, day) <= total(batches[..at])
  }
}

// With the batches' garments numbered in order, a run from `start` to `end` that lies in one batch
// is counted by just the totals that take in that batch's date.
proof fn place_run(batches: [Batch], at: Int, start: Int, end: Int) {
  require 0 <= at < batches.size
    and total(batches[..at]) <= start
    and end <= total(batches[..at + 1])
  require every i in 1..batches.size { batches[i - 1].date <= batches[i].date }
  claim every day: Date {
    (if batches[at].date <= day {
      end <= garments_through(batches, day)
    } else {
      garments_through(batches, day) <= start
    })
      and (if batches[at].date < day {
        end <= garments_before(batches, day)
      } else {
        garments_before(batches, day) <= start
      })
  } by {
    split_at(batches, at, day)
    split_at(batches, at + 1, day)
  }
}

// The garments that were cut from fabric which had arrived by the end of a day.
pub spec fn cut_through(day: Date, lots: [Lot], deliveries: [Batch]) -> Int {
  lots.sum(lot => {
    if deliveries.get(lot.delivery) is some(fabric) and fabric.date <= day {
      lot.garments
    } else {
      0
    }
  })
}

// There are no more of those than had been delivered, among the first `count` deliveries.
pub proof fn cut_is_delivered(day: Date, lots: [Lot], deliveries: [Batch], count: Int) {
  require 0 <= count <= deliveries.size
  require every i in 0..deliveries.size { cut_from(lots, i) <= deliveries[i].garments }
  claim cut_through(day, lots, deliveries[..count]) <= garments_through(deliveries[..count], day)

  if count > 0 { cut_is_delivered(day, lots, deliveries, count - 1) }
}
