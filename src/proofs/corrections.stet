// A revision that could clear a flag is among the corrections that an audit shows.
part of corrections

spec fn must_be_shown(change: Change, order: OrderRecords, wanted: WantedDates) -> Bool {
  may_ease(change, order, wanted)
    or (wanted.from is none and wanted.to is none and corrects_dated_order(change, order))
}

proof fn easing_is_shown(
  change: Change,
  order: OrderRecords,
  corrections: [OrderCorrection],
  wanted: WantedDates,
) {
  require if correction_in(change) is some(it) { corrections.has(it) }
  claim if must_be_shown(change, order, wanted) { is_shown(order, corrections, wanted) }

  if order.deliveries.first() is some(entry) { prove has_had(order, corrections, entry.batch.date) }
  if order.shipments.first() is some(entry) { prove has_had(order, corrections, entry.batch.date) }
}
