// The brand's orders, with their fabric deliveries and shipments. Each is saved under the brand's
// own id, so sending one again corrects it, and never counts it twice.
import error
import json { Json }
import time { Date }
import server/http { Request, Response, SignedIn }
import server/private_rows { Private }
import server/verbs { Verbs }
import ./access
import ./dates { RecordDate }
import ./fabric { Batch, Garments }
import ./history
import ./paging { Page, Wanted }
import ./records { GarmentMinutes }
import ./state { database, BatchChange, BatchKind, Id, Name, Order, OrderChange, State }

pub fn add_routes(edit router: http.Router<Text>) {
  router.write("PUT /factories/:factory/orders/:order", save)
  router.read("GET /factories/:factory/orders", list)
  router.write("PUT /factories/:factory/orders/:order/:kind/:id", save_batch)
  router.write("DELETE /factories/:factory/orders/:order/:kind/:id", remove_batch)
  router.read("GET /factories/:factory/orders/:order/:kind", list_batches)
}

data NewOrder is Json { garment: Name, sewing_minutes: GarmentMinutes }
data OrderView is Json { id: Text, garment: Text, sewing_minutes: GarmentMinutes }

fn view(id: Str, order: Order) -> OrderView {
  OrderView { id, garment: order.garment, sewing_minutes: order.sewing_minutes }
}

fn save(
  caller: SignedIn<Text>,
  request: Request,
  factory: Id,
  order: Id,
  new: NewOrder,
) -> Response {
  database.write(request, caller, (state, tx) => {
    viewer = access.writer_for(state, tx, factory, :record_orders)
    row = Order { garment: new.garment, sewing_minutes: new.sewing_minutes }
    before = state.orders.get((factory, order)).map(stored => viewer.open(stored))
    if before != row {
      state.orders.put((factory, order), Private(factory, row))
      history.add(edit state, tx, factory, :order(OrderChange { order, before, after: row }))
    }

    http.json_of(200, view(order, row))
  })
}

fn list(caller: SignedIn<Text>, request: Request, factory: Id, wanted: Wanted) -> Page<OrderView> {
  database.read(request, state => {
    viewer = access.viewer_for(state, caller, factory, :read_orders)
    rows = state.orders.all().under(factory)
    Page(rows.page(wanted.cursor, wanted.limit, ((_, id), stored) => view(id, viewer.open(stored))))
  })
}

data NewBatch is Json { date: RecordDate, garments: Garments }
data BatchView is Json { id: Text, date: Date, garments: Garments }

fn batch_view(id: Str, batch: Batch) -> BatchView {
  BatchView { id, date: batch.date, garments: batch.garments }
}

fn check_has_order(state: State, factory: Str, order: Str) {
  if not state.orders.has((factory, order)) { fail error.not_found("There's no such order.") }
}

fn save_batch(
  caller: SignedIn<Text>,
  request: Request,
  factory: Id,
  order: Id,
  kind: BatchKind,
  id: Id,
  new: NewBatch,
) -> Response {
  database.write(request, caller, (state, tx) => {
    viewer = access.writer_for(state, tx, factory, :record_orders)
    check_has_order(state, factory, order)
    dates.check_has_begun(new.date, tx.now)
    batch = Batch { date: new.date, garments: new.garments }
    before = state.batches.get((factory, order, kind.name, id)).map(stored => viewer.open(stored))
    if before != batch {
      state.batches.put((factory, order, kind.name, id), Private(factory, batch))
      history.add(edit state, tx, factory, kind.change(BatchChange {
        order,
        id,
        before,
        after: batch,
      }))
    }

    http.json_of(200, batch_view(id, batch))
  })
}

fn remove_batch(
  caller: SignedIn<Text>,
  request: Request,
  factory: Id,
  order: Id,
  kind: BatchKind,
  id: Id,
) -> Response {
  database.write(request, caller, (state, tx) => {
    viewer = access.writer_for(state, tx, factory, :record_orders)
    check_has_order(state, factory, order)
    before = viewer.open(error.found(state.batches.get((factory, order, kind.name, id))))
    state.batches.remove((factory, order, kind.name, id))
    history.add(edit state, tx, factory, kind.change(BatchChange {
      order,
      id,
      before,
      after: none,
    }))

    http.empty(204)
  })
}

fn list_batches(
  caller: SignedIn<Text>,
  request: Request,
  factory: Id,
  order: Id,
  kind: BatchKind,
  wanted: Wanted,
) -> Page<BatchView> {
  database.read(request, state => {
    viewer = access.viewer_for(state, caller, factory, :read_orders)
    check_has_order(state, factory, order)
    rows = state.batches.all().under((factory, order, kind.name))
    Page(
      rows.page(
        wanted.cursor,
        wanted.limit,
        ((_, _, _, id), stored) => batch_view(id, viewer.open(stored)),
      )
    )
  })
}
