// The routes that show findings. Those aren't stored, so they always reflect the latest records.
import format { Flat }
import json { Json }
import server/http { Request, SignedIn }
import server/verbs { Verbs }
import ./access
import ./audit { Audit }
import ./corrections { CorrectionSummary }
import ./dates { WantedDates }
import ./missing_reports { MissingReports }
import ./reading
import ./state { database, Id }
import ./timetable { Timetable }

pub fn add_routes(edit router: http.Router<Text>) {
  router.read("GET /factories/:factory/audit", show_audit)
  router.read("GET /factories/:factory/timetable", show_timetable)
  router.read("GET /factories/:factory/missing-reports", show_missing_reports)
}

data AuditView is Json { findings: Flat<Audit>, corrections: Flat<CorrectionSummary> }

fn show_audit(
  caller: SignedIn<Text>,
  request: Request,
  factory: Id,
  wanted: WantedDates,
) -> AuditView {
  now = Clock.now()
  database.read(request, state => {
    viewer = access.viewer_for(state, caller, factory, :audit)
    records = reading.records_of(state, viewer, factory)
    span = wanted.span(records, now)

    // This may run an audit of its own. It comes first, so that two aren't in memory at once.
    summary = corrections.summarize(state, viewer, factory, records, span, wanted)
    AuditView { findings: Flat(audit.examine(records, span)), corrections: Flat(summary) }
  })
}

fn show_timetable(
  caller: SignedIn<Text>,
  request: Request,
  factory: Id,
  wanted: WantedDates,
) -> Timetable {
  now = Clock.now()
  database.read(request, state => {
    records = reading.records_of(state, access.viewer_for(state, caller, factory, :audit), factory)
    timetable.draw_up(records, wanted.span(records, now))
  })
}

// A factory's own list is worked out without its inspections, or it could find its recorded floor
// by correcting a report and watching which days are urgent.
fn show_missing_reports(
  caller: SignedIn<Text>,
  request: Request,
  factory: Id,
  wanted: WantedDates,
) -> MissingReports {
  now = Clock.now()
  database.read(request, state => {
    viewer = access.viewer_for(state, caller, factory, :read_staffing)
    records = reading.records_of(state, viewer, factory)
    missing_reports.find(records, wanted.span(records, now))
  })
}
