// The reports that a factory still owes. It's the one part of an audit that a factory may see, so
// it names no order, shipment, minutes or flag.
import json { Json }
import time { Date }
import ./audit { UnverifiedPeriod }
import ./dates { Span }
import ./records { Records }

pub data MissingReports is Json { from: Date, to: Date, days: List<MissingDay> }

// A day is urgent if shipped work is waiting on its report.
pub data MissingDay { date: Date, urgent: Bool }

pub fn find(records: Records, span: Span) -> MissingReports {
  claim never panics
  claim terminates
  claim result.from == span.from and result.to == span.to

  // It has every unreported day of its dates, in order, and no day that's been reported.
  claim every date: Date {
    (any day in result.days { day.date == date })
      == (span.from <= date <= span.to and not records.staffing.has(date))
  }

  claim every i in 1..result.days.size { result.days[i - 1].date < result.days[i].date }
  claim every day in result.days {
    day.urgent == any period in audit.examine(records, span).missing_evidence.unverified_periods {
      period.from <= day.date <= period.to
    }
  }

  missing = audit.examine(records, span).missing_evidence
  awaited = days_awaited(missing.unverified_periods)
  prove every period in missing.unverified_periods {
    every date in missing.unreported_days {
      period.unreported_days.has(date) == (period.from <= date <= period.to)
    }
  }

  days = missing.unreported_days.map(date => MissingDay { date, urgent: awaited.has(date) })
  MissingReports { from: span.from, to: span.to, days }
}

fn days_awaited(periods: [UnverifiedPeriod]) -> Set<Date> {
  claim every date: Date {
    result.has(date) == any period in periods { period.unreported_days.has(date) }
  }

  Set.of(periods.flat_map(period => period.unreported_days))
}
