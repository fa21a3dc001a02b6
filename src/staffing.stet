// The staffing and hours that a factory declares for each day.
import codec
import error
import json { Json }
import sha256
import time { Date }
import server/http { Request, Response, SignedIn }
import server/private_rows { Private }
import server/rules
import server/verbs { Verbs }
import ./access
import ./dates { RecordDate }
import ./paging { Page, Wanted }
import ./state { database, Id, Report, Sender, Shifts }

pub fn add_routes(edit router: http.Router<Text>) {
  router.write("PUT /factories/:factory/staffing/:date", save)
  router.read("GET /factories/:factory/staffing", list)
}

data NewReport is Json { shifts: Shifts }
data ReportView { date: Date, version: Int, shifts: Shifts, received_at: Moment, sent_by: Sender? }
ReportView is Json { writes_null = true }

fn view(date: Date, version: Int, report: Report) -> ReportView {
  Report { shifts, received_at, sent_by, .. } = report
  ReportView { date, version, shifts, received_at, sent_by }
}

// An empty header names no request, so it mustn't make two of them look like one.
fn retry_key_of(request: Request) -> Text? {
  header = try request.header_bytes("idempotency-key")
  if header.is_empty() { none } else { codec.hex(sha256.sha256(header)) }
}

// A correction is saved as the day's next version. Repeating the latest one saves nothing, and nor
// does retrying a request that saved an earlier one.
fn save(
  caller: SignedIn<Text>,
  request: Request,
  factory: Id,
  date: RecordDate,
  new: NewReport,
) -> Response {
  // The library would keep a reply for each key, outside the factory's quota and for only a day.
  // So the key is kept in the version that it saved.
  author = rules.caller(caller).ignore_idempotency_key()
  retry_key = retry_key_of(request)
  database.write(request, author, (state, tx) => {
    viewer = access.writer_for(state, tx, factory, :report_staffing)
    dates.check_has_begun(date, tx.now)
    if state.version_saved_by(factory, date, retry_key) is some(retried) {
      stored =
        state.reports.get((factory, date, retried)) else panic("an index only has saved rows")
      saved = viewer.open(stored)
      if saved.shifts == new.shifts { return http.json_of(200, view(date, retried, saved)) }
      fail error.conflict("That key has saved other shifts for this day.", code: "key_reused")
    }

    version = state.reports.count_under((factory, date))
    if state.reports.get((factory, date, version)) is some(stored) {
      latest = viewer.open(stored)
      if latest.shifts == new.shifts { return http.json_of(200, view(date, version, latest)) }
    }

    sent_by = state.sender(tx.user_id)
    report = Report { shifts: new.shifts, received_at: tx.now, sent_by, retry_key }
    state.reports.insert((factory, date, version + 1), Private(factory, report))
    http.json_of(200, view(date, version + 1, report))
  })
}

fn list(caller: SignedIn<Text>, request: Request, factory: Id, wanted: Wanted) -> Page<ReportView> {
  database.read(request, state => {
    viewer = access.viewer_for(state, caller, factory, :read_staffing)
    rows = state.reports.all().under(factory)
    Page(rows.page(wanted.cursor, wanted.limit, ((_, date, version), stored) => {
      view(date, version, viewer.open(stored))
    }))
  })
}
