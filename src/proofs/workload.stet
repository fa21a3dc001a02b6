// What's true of each order's parts is true of all the orders' parts together.
part of workload

spec fn is_from(part: Piece, order: OrderRecords) -> Bool {
  part.order == order.id
    and part.work == order.sewing_minutes.units * part.garments
    and (any entry in order.deliveries { entry.batch.date == part.arrived })
    and any entry in order.shipments {
      entry.id == part.shipment and entry.batch.date == part.departed
    }
}

spec fn is_gap_in(gap: Gap, order: OrderRecords) -> Bool {
  gap.part.order == order.id
    and gap.part.departed <= gap.through
    and gap.part.garments > 0
    and any entry in order.shipments {
      entry.id == gap.part.shipment and entry.batch.date == gap.part.departed
    }
}

spec fn garments_arrived(parts: [Piece], day: Date) -> Int {
  parts.sum(part => if part.arrived <= day { part.garments } else { 0 })
}

spec fn garments_as(id: Str, shipments: [Entry]) -> Int {
  shipments.sum(entry => if entry.id == id { entry.batch.garments } else { 0 })
}

// The garments in these lots that are for those of the first `count` shipments that have this id.
spec fn sewn_as(id: Str, lots: [fabric.Lot], shipments: [Entry], count: Int) -> Int {
  lots.sum(lot => {
    counts = lot.shipment < count and shipments.get(lot.shipment) is some(entry) and entry.id == id
    if counts { lot.garments } else { 0 }
  })
}

proof fn work_follows_garments(parts: [Piece], minutes: Int, from: Date, to: Date) {
  require every part in parts { part.work == minutes * part.garments }
  claim work_within(parts, from, to) == minutes * garments_within(parts, from, to)
  claim work_arrived(parts, to) == minutes * garments_arrived(parts, to)

  if not parts.is_empty() {
    work_follows_garments(parts[..parts.size - 1], minutes, from, to)
  }
}

proof fn one_order(parts: [Piece], order: OrderRecords) {
  require every part in parts { is_from(part, order) }
  require every from: Date, to: Date {
    garments_within(parts, from, to) == terms.garments_due(order, from, to)
  }

  require every day: Date {
    garments_arrived(parts, day) <= terms.garments_through(order.deliveries, day)
  }

  claim are_due(parts, [order]) and have_fabric(parts, [order])

  prove every from: Date, to: Date {
    work_within(parts, from, to) == terms.work_due([order], from, to)
  } by {
    work_follows_garments(parts, order.sewing_minutes.units, from, to)
  }

  prove every day: Date {
    work_arrived(parts, day) <= terms.work_supplied([order], day)
  } by {
    work_follows_garments(parts, order.sewing_minutes.units, day, day)
  }
}

proof fn accounts_add_up(
  parts: [Piece],
  gaps: [Gap],
  orders: [OrderRecords],
  more_parts: [Piece],
  more_gaps: [Gap],
  more_orders: [OrderRecords],
) {
  require account_for(parts, gaps, orders), account_for(more_parts, more_gaps, more_orders)
  claim account_for(parts + more_parts, gaps + more_gaps, orders + more_orders)

  prove are_due(parts + more_parts, orders + more_orders)
}

proof fn one_more_order(
  parts: [Piece],
  gaps: [Gap],
  orders: [OrderRecords],
  its_parts: [Piece],
  its_gaps: [Gap],
  order: OrderRecords,
) {
  require are_due(parts, orders), account_for_each(parts, gaps, orders)
  require account_for(its_parts, its_gaps, [order])
  require every part in its_parts { part.order == order.id }
  require every gap in its_gaps { gap.part.order == order.id }
  claim are_due(parts + its_parts, orders + [order])
  claim account_for_each(parts + its_parts, gaps + its_gaps, orders + [order])

  prove every id: Text {
    account_for(
      parts_of(parts + its_parts, id),
      gaps_of(gaps + its_gaps, id),
      terms.named(orders + [order], id),
    )
  } by {
    prove parts_of(its_parts, id) == if order.id == id { its_parts } else { [] }
    prove gaps_of(its_gaps, id) == if order.id == id { its_gaps } else { [] }
    prove parts_of(parts + its_parts, id) == parts_of(parts, id) + parts_of(its_parts, id)
    prove gaps_of(gaps + its_gaps, id) == gaps_of(gaps, id) + gaps_of(its_gaps, id)
    prove terms.named(orders + [order], id) == terms.named(orders, id) + terms.named([order], id)
    prove account_for(parts_of(its_parts, id), gaps_of(its_gaps, id), terms.named([order], id)) by {
      cases order.id == id
    }

    accounts_add_up(
      parts_of(parts, id),
      gaps_of(gaps, id),
      terms.named(orders, id),
      parts_of(its_parts, id),
      gaps_of(its_gaps, id),
      terms.named([order], id),
    )
  }
}
