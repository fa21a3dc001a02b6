// A revision that could clear a flag is among the corrections that an audit shows.
part of corrections

spec fn must_be_shown(change: Change, order: OrderRecords, bounds: Bounds) -> Bool {
  may_ease(change, order, bounds)
    or (bounds.from is none and bounds.to is none and corrects_dated_order(change, order))
}

proof fn easing_is_shown(
  change: Change,
  order: OrderRecords,
  corrections: [Correction],
  bounds: Bounds,
) {
  require if correction_in(change) is some(it) { corrections.has(it) }
  claim if must_be_shown(change, order, bounds) { is_shown(order, corrections, bounds) }

  if order.deliveries.first() is some(entry) { prove has_had(order, corrections, entry.batch.date) }
  if order.shipments.first() is some(entry) { prove has_had(order, corrections, entry.batch.date) }
}
