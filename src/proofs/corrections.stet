// An audit shows an order if a revision of it could clear a flag, and with no dates, if it was
// corrected at all and ever had a delivery or a shipment.
part of corrections

spec fn must_be_shown(change: Change, order: OrderRecords, wanted: WantedDates) -> Bool {
  may_ease(change, order, wanted)
    or (wanted.from is none and wanted.to is none and corrects_dated_order(change, order))
}

proof fn required_order_is_shown(
  change: Change,
  order: OrderRecords,
  corrections: [OrderCorrection],
  wanted: WantedDates,
) {
  require if correction_in(change) is some(it) { corrections.has(it) }
  claim if must_be_shown(change, order, wanted) { is_shown(order, corrections, wanted) }

  if order.deliveries.first() is some(entry) { prove has_had(order, corrections, entry.batch.date) }
  if order.shipments.first() is some(entry) { prove has_had(order, corrections, entry.batch.date) }
}
