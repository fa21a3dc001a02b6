// Finds the corrections that may have eased an audit from outside its dates, by auditing the
// factory again as if each day had kept its lowest report.
import time { Date }
import ./access { Viewer }
import ./audit { Audit }
import ./capacity { max_shifts, Shift }
import ./coverage
import ./dates { Span }
import ./records { Records, Staffing }
import ./state { State }

// With less credit, a period can only grow. So whatever the span showed before any correction lies
// inside a period that it would show with the lowest reports.
pub fn corrected_days_outside(
  state: State,
  viewer: Viewer,
  factory: Str,
  records: Records,
  span: Span,
) -> List<Date> {
  claim result.is_sorted()
  claim every date: Date {
    result.has(date)
      == (records.staffing.get(date)?.is_corrected == true
        and not (span.from <= date <= span.to)
        and is_in_period(date, audit.examine(at_lowest(state, viewer, factory, records), span)))
  }

  outside = corrected_outside(span, records)
  if outside.is_empty() { return [] }  // There's no need for the second audit.

  in_periods = days_in_periods(audit.examine(at_lowest(state, viewer, factory, records), span))
  outside.filter(date => in_periods.has(date)).sorted()
}

fn corrected_outside(span: Span, records: Records) -> List<Date> {
  claim every date: Date {
    result.has(date)
      == (records.staffing.get(date)?.is_corrected == true and not (span.from <= date <= span.to))
  }

  records.staffing.keys().filter(date => records.staffing[date].is_corrected and not span.has(date))
}

spec fn is_in_period(date: Date, found: Audit) -> Bool {
  (any flag in found.flags { flag.from <= date <= flag.to })
    or any period in found.missing_evidence.unverified_periods { period.from <= date <= period.to }
}

fn days_in_periods(found: Audit) -> Set<Date> {
  claim every date: Date { result.has(date) == is_in_period(date, found) }

  flagged = found.flags.flat_map(it => it.from.through(it.to))
  unverified = found.missing_evidence.unverified_periods.flat_map(it => it.from.through(it.to))
  Set.of(flagged + unverified)
}

// The same records, had each day kept its lowest report.
fn at_lowest(state: State, viewer: Viewer, factory: Str, records: Records) -> Records {
  claim identical(result, Records { ..records, staffing: result.staffing })
  claim every date: Date { result.staffing.has(date) == records.staffing.has(date) }
  claim every date, its in result.staffing {
    is_lowest(its.shifts, state, viewer, factory, date, records)
  }

  var staffing = Map<Date, Staffing>()
  for date, latest in records.staffing {
    staffing[date] = Staffing { ..latest, shifts: lowest_on(state, viewer, factory, date, records) }
  }

  Records { ..records, staffing }
}

// It's a version of the day's report, and no other has less credit.
spec fn is_lowest(
  shifts: [Shift],
  state: State,
  viewer: Viewer,
  factory: Str,
  date: Date,
  records: Records,
) -> Bool {
  shifts.size <= max_shifts
    and (any version: Int {
      viewer.sees(state.reports.row((factory, date, version)))?.shifts == shifts
    })
    and every version: Int {
      if viewer.sees(state.reports.row((factory, date, version))) is some(report) {
        coverage.credit_for(records, date, shifts)
          <= coverage.credit_for(records, date, report.shifts)
      }
    }
}

// Versions are compared by credit, since on an inspected floor more hours can count for less.
fn lowest_on(
  state: State,
  viewer: Viewer,
  factory: Str,
  date: Date,
  records: Records,
) -> List<Shift> {
  claim is_lowest(result, state, viewer, factory, date, records)

  versions = state.reports.all().under((factory, date)).keys().map(key => {
    viewer.open(state.reports.get(key) else panic("each key that a walk gives has a row")).shifts
  })

  versions.min_by(shifts => coverage.credit_for(records, date, shifts))
    else panic("a reported day has a version")
}
