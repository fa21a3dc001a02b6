// The routes that show findings. Those aren't stored, so they always reflect the latest records.
import error
import format { Flat }
import json { Json }
import time { Date }
import server/http { Request, SignedIn }
import server/verbs { Verbs }
import ./access
import ./audit { Audit, Span }
import ./calendar
import ./corrections { Bounds, Corrections }
import ./dates { RecordDate }
import ./lowest_reports
import ./missing_reports { MissingReports }
import ./reading
import ./records { Records }
import ./state { database, Id }
import ./terms
import ./timetable { Timetable }

pub fn add_routes(edit router: http.Router<Text>) {
  router.read("GET /factories/:factory/audit", show_audit)
  router.read("GET /factories/:factory/timetable", show_timetable)
  router.read("GET /factories/:factory/missing-reports", show_missing_reports)
}

data WantedDates is http.Query { from: RecordDate?, to: RecordDate? }

// The default runs through today, so that a factory which has stopped reporting is noticed.
fn WantedDates.span(self, records: Records, now: Moment) -> Span {
  claim if succeeds {
    result.from == (@from else result.from) and result.to == (@to else result.to)
  }

  // With no `from`, it starts at the first record that isn't too early, or else on its last day.
  claim if succeeds and @from is none {
    (result.from == result.to or can_start_on(result.from, records)) and every date: Date {
      if can_start_on(date, records) { result.from <= date }
    }
  }

  // An audit that names no dates leaves out no delivery or shipment, and so no finding.
  claim if @from is none and @to is none {
    succeeds and result.to >= time.date(now) and every date: Date {
      (if terms.has_record_on(records, date) { date <= result.to })
        and if terms.has_batch_on(records, date) { result.has(date) }
    }
  }

  if @from is some(from) { dates.check_has_begun(from, now) }
  if @to is some(to) { dates.check_has_begun(to, now) }

  today = time.date(now)
  to = @to else max(max(today, @from else today), calendar.dates_of(records).last() else today)
  from = @from else min(default_start(records) else to, to)
  error.check(from <= to, "`from` can't be after `to`.")
  Span { from, to }
}

// A report can't be erased, so one with a mistyped year would otherwise move the start for good.
const most_days_early = 90

fn default_start(records: Records) -> Date? {
  claim if result is some(start) { can_start_on(start, records) }
  claim every date: Date {
    if can_start_on(date, records) { result is some(start) and start <= date }
  }

  reported = records.staffing.keys()
  first_batch = calendar.batch_dates(records).min() else return reported.min()
  timely = reported.filter(date => time.days_between(date, first_batch) <= most_days_early)
  min(timely.min() else first_batch, first_batch)
}

spec fn can_start_on(date: Date, records: Records) -> Bool {
  terms.has_record_on(records, date) and not terms.is_too_early(records, date)
}

data AuditView is Json {
  findings: Flat<Audit>,
  corrected_days_outside: List<Date>,
  corrections: Flat<Corrections>,
}

fn show_audit(
  caller: SignedIn<Text>,
  request: Request,
  factory: Id,
  wanted: WantedDates,
) -> AuditView {
  now = Clock.now()
  database.read(request, state => {
    viewer = access.viewer_for(state, caller, factory, :audit)
    records = reading.records_of(state, viewer, factory)
    span = wanted.span(records, now)
    bounds = Bounds { from: wanted.from, to: wanted.to }

    // This comes first, so that its audit isn't in memory along with the real one.
    outside = lowest_reports.corrected_days_outside(state, viewer, factory, records, span)
    AuditView {
      findings: Flat(audit.examine(records, span)),
      corrected_days_outside: outside,
      corrections: Flat(corrections.find(state, viewer, factory, records.orders, bounds)),
    }
  })
}

fn show_timetable(
  caller: SignedIn<Text>,
  request: Request,
  factory: Id,
  wanted: WantedDates,
) -> Timetable {
  now = Clock.now()
  database.read(request, state => {
    records = reading.records_of(state, access.viewer_for(state, caller, factory, :audit), factory)
    timetable.draw_up(records, wanted.span(records, now))
  })
}

// A factory's own list is worked out without its inspections, or it could find its recorded floor
// by correcting a report and watching which days are urgent.
fn show_missing_reports(
  caller: SignedIn<Text>,
  request: Request,
  factory: Id,
  wanted: WantedDates,
) -> MissingReports {
  now = Clock.now()
  database.read(request, state => {
    viewer = access.viewer_for(state, caller, factory, :read_staffing)
    records = reading.records_of(state, viewer, factory)
    missing_reports.find(records, wanted.span(records, now))
  })
}
