// What an auditor is told about a factory.
import json { Json }
import time { Date }
import ./capacity { Efficiency, Minutes }
import ./overloads { Overload, Period }
import ./workload { Part, Records, Workload }

// The dates that an auditor is asking about.
pub data Span { from: Date, to: Date } where from <= to

pub fn Span.has(self, date: Date) -> Bool { @from <= date <= @to }

pub fn Span.overlaps(self, from: Date, to: Date) -> Bool { @from <= to and from <= @to }

pub data Audit is Json {
  from: Date,
  to: Date,
  max_efficiency_percent: Efficiency,
  shortfall_minutes: Minutes,
  flags: List<Flag>,
  missing_evidence: MissingEvidence,
  corrected_days: List<Date>,
}

// A period whose work can't have been done as declared.
pub data Flag {
  from: Date,
  to: Date,
  required_minutes: Minutes,
  available_minutes: Minutes,
  shortfall_minutes: Minutes,
  orders: List<InvolvedOrder>,
}

// The part of an order that could only have been sewn in a period.
pub data InvolvedOrder {
  order: Text,
  shipments: List<Text>,
  garments: Int,
  required_minutes: Minutes,
}

pub data MissingEvidence { unreported_days: List<Date>, shipped_without_fabric: List<Part> }

// The whole history is always fitted, so the span picks which findings are shown, and never
// changes one.
pub fn examine(records: Records, span: Span) -> Audit {
  claim every flag in result.flags {
    flag.required_minutes > flag.available_minutes
      and flag.shortfall_minutes == flag.required_minutes - flag.available_minutes
  }

  claim every date: Date {
    result.missing_evidence.unreported_days.has(date)
      == (span.from.through(span.to).has(date) and not records.staffing.has(date))
  }

  load = records.workload()
  dates = span.from.through(span.to)
  flags = find_flags(load).filter(flag => span.overlaps(flag.from, flag.to))
  Audit {
    from: span.from,
    to: span.to,
    max_efficiency_percent: records.max_efficiency,
    shortfall_minutes: flags.sum(flag => flag.shortfall_minutes),
    flags,
    missing_evidence: MissingEvidence {
      unreported_days: dates.filter(date => not records.staffing.has(date)),
      shipped_without_fabric: load.untraced.filter(part => span.has(part.departed)),
    },
    corrected_days: dates.filter(date => records.staffing.get(date)?.is_corrected == true),
  }
}

fn find_flags(load: Workload) -> List<Flag> {
  overloads.find(load.jobs, load.days).map(overload => flag_for(overload, load))
}

fn flag_for(overload: Overload, load: Workload) -> Flag {
  Flag {
    from: load.dates[overload.period.first],
    to: load.dates[overload.period.last],
    required_minutes: Minutes.units(overload.required),
    available_minutes: Minutes.units(overload.available),
    shortfall_minutes: Minutes.units(overload.required - overload.available),
    orders: orders_in(overload.period, load),
  }
}

fn orders_in(period: Period, load: Workload) -> List<InvolvedOrder> {
  var jobs_by_order = Map<Text, List<Int>>()
  for at, job in load.jobs {
    if period.holds(job) {
      jobs_by_order.get_or_insert(load.parts[at].order, []).push(at)
    }
  }

  jobs_by_order.map((order, jobs) => InvolvedOrder {
    order,
    shipments: Set.of(jobs.map(job => load.parts[job].shipment)).keys(),
    garments: jobs.sum(job => load.parts[job].garments),
    required_minutes: Minutes.units(jobs.sum(job => load.jobs[job].work)),
  })
}
