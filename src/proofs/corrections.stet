// A revision that could clear a flag is among the corrections that an audit shows.
part of corrections

proof fn easing_is_shown(
  change: Change,
  order: OrderRecords,
  corrections: [Correction],
  span: Span,
) {
  require if correction_in(change) is some(it) { corrections.has(it) }
  claim if may_ease(change, order, span) { is_shown(order, corrections, span) }
}
