// What's true of each order's pieces is true of all the orders' pieces together.
part of workload

spec fn is_from(piece: Piece, order: OrderRecords) -> Bool {
  piece.order == order.id
    and piece.work == order.sewing_minutes.units * piece.garments
    and (any entry in order.deliveries { entry.batch.date == piece.arrived })
    and any entry in order.shipments {
      entry.id == piece.shipment and entry.batch.date == piece.departed
    }
}

spec fn is_gap_in(gap: Gap, order: OrderRecords) -> Bool {
  gap.shipped.order == order.id
    and gap.shipped.departed <= gap.through
    and gap.shipped.garments > 0
    and any entry in order.shipments {
      entry.id == gap.shipped.shipment and entry.batch.date == gap.shipped.departed
    }
}

spec fn garments_arrived(pieces: [Piece], day: Date) -> Int {
  pieces.sum(piece => if piece.arrived <= day { piece.garments } else { 0 })
}

spec fn garments_as(id: Str, shipments: [Entry]) -> Int {
  shipments.sum(entry => if entry.id == id { entry.batch.garments } else { 0 })
}

// The garments in these lots that are for those of the first `count` shipments that have this id.
spec fn sewn_as(id: Str, lots: [fabric.Lot], shipments: [Entry], count: Int) -> Int {
  lots.sum(lot => {
    counts = lot.shipment < count and shipments.get(lot.shipment) is some(entry) and entry.id == id
    if counts { lot.garments } else { 0 }
  })
}

proof fn work_follows_garments(pieces: [Piece], minutes: Int, from: Date, to: Date) {
  require every piece in pieces { piece.work == minutes * piece.garments }
  claim work_within(pieces, from, to) == minutes * garments_within(pieces, from, to)
  claim work_arrived(pieces, to) == minutes * garments_arrived(pieces, to)

  if not pieces.is_empty() {
    work_follows_garments(pieces[..pieces.size - 1], minutes, from, to)
  }
}

proof fn one_order(pieces: [Piece], order: OrderRecords) {
  require every piece in pieces { is_from(piece, order) }
  require every from: Date, to: Date {
    garments_within(pieces, from, to) == terms.garments_due(order, from, to)
  }

  require every day: Date {
    garments_arrived(pieces, day) <= terms.garments_through(order.deliveries, day)
  }

  claim are_due(pieces, [order]) and have_fabric(pieces, [order])

  prove every from: Date, to: Date {
    work_within(pieces, from, to) == terms.work_due([order], from, to)
  } by {
    work_follows_garments(pieces, order.sewing_minutes.units, from, to)
  }

  prove every day: Date {
    work_arrived(pieces, day) <= terms.work_supplied([order], day)
  } by {
    work_follows_garments(pieces, order.sewing_minutes.units, day, day)
  }
}

proof fn accounts_add_up(
  pieces: [Piece],
  gaps: [Gap],
  orders: [OrderRecords],
  more_pieces: [Piece],
  more_gaps: [Gap],
  more_orders: [OrderRecords],
) {
  require account_for(pieces, gaps, orders), account_for(more_pieces, more_gaps, more_orders)
  claim account_for(pieces + more_pieces, gaps + more_gaps, orders + more_orders)

  prove are_due(pieces + more_pieces, orders + more_orders)
}

proof fn one_more_order(
  pieces: [Piece],
  gaps: [Gap],
  orders: [OrderRecords],
  its_pieces: [Piece],
  its_gaps: [Gap],
  order: OrderRecords,
) {
  require are_due(pieces, orders), account_for_each(pieces, gaps, orders)
  require account_for(its_pieces, its_gaps, [order])
  require every piece in its_pieces { piece.order == order.id }
  require every gap in its_gaps { gap.shipped.order == order.id }
  claim are_due(pieces + its_pieces, orders + [order])
  claim account_for_each(pieces + its_pieces, gaps + its_gaps, orders + [order])

  prove every id: Text {
    account_for(
      pieces_of(pieces + its_pieces, id),
      gaps_of(gaps + its_gaps, id),
      terms.named(orders + [order], id),
    )
  } by {
    prove pieces_of(its_pieces, id) == if order.id == id { its_pieces } else { [] }
    prove gaps_of(its_gaps, id) == if order.id == id { its_gaps } else { [] }
    prove pieces_of(pieces + its_pieces, id) == pieces_of(pieces, id) + pieces_of(its_pieces, id)
    prove gaps_of(gaps + its_gaps, id) == gaps_of(gaps, id) + gaps_of(its_gaps, id)
    prove terms.named(orders + [order], id) == terms.named(orders, id) + terms.named([order], id)
    prove account_for(
      pieces_of(its_pieces, id),
      gaps_of(its_gaps, id),
      terms.named([order], id),
    ) by {
      cases order.id == id
    }

    accounts_add_up(
      pieces_of(pieces, id),
      gaps_of(gaps, id),
      terms.named(orders, id),
      pieces_of(its_pieces, id),
      gaps_of(its_gaps, id),
      terms.named([order], id),
    )
  }
}
