// What auditors found when they inspected a factory's floor.
import error
import format { Flat }
import server/http { Request, Response, SignedIn }
import server/private_rows { Private }
import server/verbs { Verbs }
import ./access
import ./capacity { Floor, Inspection }
import ./dates { RecordDate }
import ./history
import ./paging { Page, Wanted }
import ./state { database, Id, InspectionChange }

pub fn add_routes(edit router: http.Router<Text>) {
  // allow(mass-assignment): the auditor sets every field of a Floor.
  router.write("PUT /factories/:factory/inspections/:date", save)
  router.write("DELETE /factories/:factory/inspections/:date", remove)
  router.read("GET /factories/:factory/inspections", list)
}

fn save(
  caller: SignedIn<Text>,
  request: Request,
  factory: Id,
  date: RecordDate,
  floor: Floor,
) -> Response {
  database.write(request, caller, (state, tx) => {
    viewer = access.writer_for(state, tx, factory, :inspect)
    dates.check_has_begun(date, tx.now)
    before = state.inspections.get((factory, date)).map(stored => viewer.open(stored))
    if before != floor {
      state.inspections.put((factory, date), Private(factory, floor))
      change = InspectionChange { date, before, after: floor }
      history.add(edit state, tx, factory, :inspection(change))
    }

    http.json_of(200, Inspection { date, floor: Flat(floor) })
  })
}

fn remove(caller: SignedIn<Text>, request: Request, factory: Id, date: RecordDate) -> Response {
  database.write(request, caller, (state, tx) => {
    viewer = access.writer_for(state, tx, factory, :inspect)
    before = viewer.open(error.found(state.inspections.get((factory, date))))
    state.inspections.remove((factory, date))
    change = InspectionChange { date, before, after: none }
    history.add(edit state, tx, factory, :inspection(change))
    http.empty(204)
  })
}

fn list(caller: SignedIn<Text>, request: Request, factory: Id, wanted: Wanted) -> Page<Inspection> {
  database.read(request, state => {
    viewer = access.viewer_for(state, caller, factory, :inspect)
    rows = state.inspections.all().under(factory)
    Page(rows.page(wanted.cursor, wanted.limit, ((_, date), stored) => {
      Inspection { date, floor: Flat(viewer.open(stored)) }
    }))
  })
}
