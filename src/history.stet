// The record of who added, changed or removed a factory, its orders, deliveries, shipments and
// inspections.
import format { Flat }
import json { Json }
import server/http { Request, SignedIn }
import server/private_rows { Private }
import server/saved_state { Tx }
import server/verbs { Verbs }
import ./access
import ./paging { Page, Wanted }
import ./state { database, Change, HistoryEntry, Id, Sender, State }

pub fn add_routes(edit router: http.Router<Text>) {
  router.read("GET /factories/:factory/history", list)
}

// Call this in the same write as the change itself.
pub fn add(edit state: State, tx: Tx, factory: Str, take change: Change) {
  sent_by = state.sender(tx.user_id) else panic("only a key is allowed to change a record")
  entry = HistoryEntry { change, received_at: tx.now, sent_by }
  state.history.insert((factory, state.history.count_under(factory) + 1), Private(factory, entry))
}

data EntryView is Json { change: Flat<Change>, received_at: Moment, sent_by: Sender }

fn view(entry: HistoryEntry) -> EntryView {
  EntryView { change: Flat(entry.change), received_at: entry.received_at, sent_by: entry.sent_by }
}

fn list(caller: SignedIn<Text>, request: Request, factory: Id, wanted: Wanted) -> Page<EntryView> {
  database.read(request, state => {
    viewer = access.viewer_for(state, caller, factory, :audit)
    rows = state.history.all().under(factory)
    Page(rows.page(wanted.cursor, wanted.limit, (_, stored) => view(viewer.open(stored))))
  })
}
