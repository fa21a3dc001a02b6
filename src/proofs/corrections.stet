// A revision that could clear a flag is among the corrections that an audit shows.
part of corrections

proof fn easing_is_shown(
  change: Change,
  order: OrderRecords,
  corrections: [Correction],
  span: Span,
) {
  require if correction_in(change) is some(it) { corrections.has(it) }
  claim if may_ease(change, order, span) { is_shown(order, corrections, span) }

  prove every entry in order.shipments { has_had(order, corrections, entry.batch.date) }

  if correction_in(change) is some(it) and it.order == order.id and it.former_date is some(date) {
    prove has_had(order, corrections, date)
  }
}
