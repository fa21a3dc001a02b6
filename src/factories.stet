// The factories that are audited, and the efficiency that each is allowed.
import json { Json }
import server/http { Request, Response, SignedIn }
import server/private_rows { Private }
import server/verbs { Verbs }
import ./access
import ./capacity { Efficiency }
import ./history
import ./paging { Page, Wanted }
import ./state { database, Factory, FactoryChange, Id, Name }

pub fn add_routes(edit router: http.Router<Text>) {
  router.write("PUT /factories/:factory", save)
  router.read("GET /factories", list)
}

data NewFactory is Json { name: Name, max_efficiency_percent: Efficiency }
data FactoryView is Json { id: Text, name: Text, max_efficiency_percent: Efficiency }

fn view(id: Str, factory: Factory) -> FactoryView {
  FactoryView { id, name: factory.name, max_efficiency_percent: factory.max_efficiency }
}

fn save(caller: SignedIn<Text>, request: Request, factory: Id, new: NewFactory) -> Response {
  database.write(request, caller, (state, tx) => {
    access.permit_change(state, tx, :set_up_factory)
    row = Factory { name: new.name, max_efficiency: new.max_efficiency_percent }
    before = state.factories.get(factory).map(stored => {
      access.writer_for(state, tx, factory, :set_up_factory).open(stored)
    })

    if before != row {
      state.factories.put(factory, Private(factory, row))
      history.add(edit state, tx, factory, :factory(FactoryChange { before, after: row }))
    }

    http.json_of(200, view(factory, row))
  })
}

fn list(caller: SignedIn<Text>, request: Request, wanted: Wanted) -> Page<FactoryView> {
  database.read(request, state => {
    access.permit(state, caller, :read_factory)
    Page(state.factories.all().page(wanted.cursor, wanted.limit, (id, stored) => {
      view(id, access.viewer_for(state, caller, id, :read_factory).open(stored))
    }))
  })
}
