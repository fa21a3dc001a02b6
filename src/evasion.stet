// Proves that a factory gains nothing by what it reports or leaves unreported, beyond what its
// floor could hold. Nothing here is ever run.
import time { Date }
import ./audit
import ./dates { Span }
import ./records { Records }
import ./terms

// This reads no report.
spec fn limit_within(records: Records, from: Date, to: Date) -> Int {
  from.through(to).sum(date => terms.limit_on(records, date))
}

pub proof fn work_beyond_the_floor_is_flagged(records: Records, span: Span, from: Date, to: Date) {
  require span.from <= from <= to <= span.to
  require every date: Date {
    if from <= date <= to { terms.is_covered(records, date) }
  }

  claim terms.work_due(records.orders, from, to) - limit_within(records, from, to)
    <= audit.shortfall_touching(from, to, audit.examine(records, span).flags)

  prove every date in from.through(to) {
    terms.room_on(records, date) <= terms.limit_on(records, date)
  }

  prove terms.room_within(records, from, to) <= limit_within(records, from, to)
}

// The factory has sent reports for days that had none, and nothing else has changed.
spec fn only_adds_reports(before: Records, after: Records) -> Bool {
  identical(after.orders, before.orders)
    and identical(after.inspections, before.inspections)
    and after.max_efficiency == before.max_efficiency
    and every date: Date {
      if before.staffing.has(date) { after.staffing.get(date) == before.staffing.get(date) }
    }
}

pub proof fn missing_reports_never_lower_the_shortfall(
  before: Records,
  after: Records,
  span: Span,
) {
  require only_adds_reports(before, after), span.has_all_shipments(after.orders)
  claim audit.examine(before, span).shortfall_minutes
    <= audit.examine(after, span).shortfall_minutes

  // Each period that was flagged is still short by as much.
  flags = audit.examine(before, span).flags
  prove every flag in flags { flag.is_short_in(after) } by {
    room_never_grows(flag.from, flag.to, before, after)
  }
}

proof fn room_never_grows(from: Date, to: Date, before: Records, after: Records) {
  require only_adds_reports(before, after), terms.can_be_judged(before, from, to)
  claim terms.can_be_judged(after, from, to)
  claim terms.room_within(after, from, to) <= terms.room_within(before, from, to)

  prove every date in from.through(to) { terms.room_on(after, date) <= terms.room_on(before, date) }
}
