// What's true of each order's parts is true of all the orders' parts together.
part of workload

spec fn is_from(part: Piece, order: OrderRecords) -> Bool {
  part.order == order.id
    and part.work == order.sewing_minutes.units * part.garments
    and (any entry in order.deliveries { entry.batch.date == part.arrived })
    and any entry in order.shipments {
      entry.id == part.shipment and entry.batch.date == part.departed
    }
}

proof fn work_follows_garments(parts: [Piece], minutes: Int, from: Date, to: Date) {
  require every part in parts { part.work == minutes * part.garments }
  claim work_within(parts, from, to) == minutes * garments_within(parts, from, to)

  if not parts.is_empty() {
    work_follows_garments(parts[..parts.size - 1], minutes, from, to)
  }
}

proof fn one_order(parts: [Piece], order: OrderRecords) {
  require every part in parts { is_from(part, order) }
  require every from: Date, to: Date {
    garments_within(parts, from, to) == terms.garments_due(order, from, to)
  }

  claim are_due(parts, [order])

  prove every from: Date, to: Date {
    work_within(parts, from, to) == terms.work_due([order], from, to)
  } by {
    work_follows_garments(parts, order.sewing_minutes.units, from, to)
  }
}

proof fn due_adds_up(
  parts: [Piece],
  orders: [OrderRecords],
  more: [Piece],
  others: [OrderRecords],
) {
  require are_due(parts, orders), are_due(more, others)
  claim are_due(parts + more, orders + others)
}

proof fn one_more_order(
  parts: [Piece],
  orders: [OrderRecords],
  more: [Piece],
  order: OrderRecords,
) {
  require are_due(parts, orders), are_due(more, [order])
  require every id: Text { are_due(parts_of(parts, id), terms.named(orders, id)) }
  require every part in more { part.order == order.id }
  claim are_due(parts + more, orders + [order])
  claim every id: Text {
    are_due(parts_of(parts + more, id), terms.named(orders + [order], id))
  } by {
    prove parts_of(more, id) == if order.id == id { more } else { [] }
    prove parts_of(parts + more, id) == parts_of(parts, id) + parts_of(more, id)
    prove terms.named(orders + [order], id) == terms.named(orders, id) + terms.named([order], id)
    prove are_due(parts_of(more, id), terms.named([order], id)) by { cases order.id == id }
    due_adds_up(
      parts_of(parts, id),
      terms.named(orders, id),
      parts_of(more, id),
      terms.named([order], id),
    )
  }
}
