// API keys, which an admin issues to auditors, the brand and factories.
import codec
import error
import json { Json }
import server/auth
import server/config
import server/http { Request, Response, Staff }
import server/verbs { Verbs }
import ./access
import ./paging { Page, Wanted }
import ./state { admin_role, database, ApiKey, Id, Name, Party }

pub fn add_routes(edit router: http.Router<Text>) {
  router.write("POST /keys", issue)
  router.read("GET /keys", list)
  router.write("DELETE /keys/:key", revoke)
}

pub fn sign_in(admins: config.Tokens, request: http.SignInRequest) -> auth.SignIn<Text> {
  if auth.verify_token(request.bearer(), admins) is some(admin) {
    return auth.by_proof(admin, admin_role)
  }

  auth.by_hash(request.bearer(), hash => {
    (id, _) = database.state().keys.find(it => it.hash, codec.hex(hash)) else return :unknown
    :found(id, 0)
  })
}

type Role = auditor | brand | factory

data NewKey is Json { label: Name, role: Role, factory: Id? }

// Only a factory's key has `factory`, but an `issued_by` that wasn't kept is null.
data KeyView { id: Text, label: Text, role: Role, factory: Text?? = none, issued_by: Text? }
KeyView is Json { writes_null = true }

fn NewKey.party(self) -> Party {
  match (@role, @factory) {
    (:auditor, none) => :auditor
    (:brand, none) => :brand
    (:factory, some(factory)) => :factory(factory)
    else => fail error.bad_request("A factory's key has to name its factory, and no other key may.")
  }
}

fn view(id: Str, key: ApiKey) -> KeyView {
  ApiKey { label, party, issued_by, .. } = key
  match party {
    :auditor => KeyView { id, label, role: :auditor, issued_by }
    :brand => KeyView { id, label, role: :brand, issued_by }
    :factory(factory) => KeyView { id, label, role: :factory, factory: some(factory), issued_by }
  }
}

fn issue(admin: Staff<Text>, request: Request, new: NewKey) -> Response {
  database.write(request, admin, (state, tx) => {
    access.permit_key_change(tx)
    party = new.party()
    if party is :factory(factory) and not state.factories.has(factory) {
      fail error.bad_request("An auditor has to add the factory first.", code: "unknown_factory")
    }

    (id, token) = (tx.new_id(), auth.new_token())
    key = ApiKey { hash: codec.hex(token.hash), label: new.label, party, issued_by: tx.user_id }
    state.keys.insert(id, key)
    http.json_of(201, view(id, key)).with_token("token", token)
  })
}

fn list(_: Staff<Text>, request: Request, wanted: Wanted) -> Page<KeyView> {
  database.read(request, state => {
    Page(state.keys.all().page(wanted.cursor, wanted.limit, (id, key) => view(id, key)))
  })
}

// `key` isn't one of the `logged_params`, since it may be a token that was mistaken for an id.
fn revoke(admin: Staff<Text>, request: Request, key: Str) -> Response {
  database.write(request, admin, (state, tx) => {
    access.permit_key_change(tx)
    if not state.keys.has(key) { fail error.not_found() }
    state.keys.remove(key)
    tx.log_after_commit("keys: {tx.user_id} revoked {key}")
    http.empty(204)
  })
}
