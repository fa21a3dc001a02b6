// The claims in access.stet can't tell if a handler names the wrong action, so these try every
// route.
import server/scenarios { TestClient, anonymous, stored_rows }
import ./scenes {
  admin, batch, floor_of, holder_of, issue_factory_key, issue_key, one_shift, set_up, with_server,
}

with scenarios

// The statuses are for the admin, an auditor, the brand, the factory itself and another factory.
data Route { method: Text, path: Text, body: Text, statuses: [Int; 5] }

fn route(method: Str, path: Str, body: Str, statuses: [Int; 5]) -> Route {
  Route { method, path, body, statuses }
}

// Each route works once those above it have been called.
fn routes_for(id: Str, key_id: Str) -> List<Route> {
  (factory, order) = ("/factories/{id}", "/factories/{id}/orders/PO-1")
  inspection = "{factory}/inspections/2027-02-01"
  details = `{"name":"A name","max_efficiency_percent":90}`
  [
    route("POST", "/keys", `{"label":"a","role":"brand"}`, [201, 403, 403, 403, 403]),
    route("GET", "/keys", "", [200, 403, 403, 403, 403]),
    route("DELETE", "/keys/{key_id}", "", [204, 403, 403, 403, 403]),
    route("PUT", factory, details, [403, 200, 403, 403, 403]),
    route("GET", "/factories", "", [403, 200, 200, 403, 403]),
    route("PUT", "{factory}/staffing/2027-02-01", one_shift(1), [403, 403, 403, 200, 404]),
    route("GET", "{factory}/staffing", "", [403, 200, 403, 200, 404]),
    route("GET", "{factory}/staffing?limit=1", "", [403, 200, 403, 200, 404]),
    route("PUT", order, `{"garment":"Shirt","sewing_minutes":20}`, [403, 403, 200, 403, 403]),
    route("GET", "{factory}/orders", "", [403, 200, 200, 403, 403]),
    route("PUT", "{order}/deliveries/1", batch("2027-02-01", 1), [403, 403, 200, 403, 403]),
    route("PUT", "{order}/shipments/1", batch("2027-02-01", 1), [403, 403, 200, 403, 403]),
    route("GET", "{order}/deliveries", "", [403, 200, 200, 403, 403]),
    route("GET", "{order}/shipments", "", [403, 200, 200, 403, 403]),
    route("PUT", inspection, floor_of(1, 1, "1"), [403, 200, 403, 403, 403]),
    route("GET", "{factory}/inspections", "", [403, 200, 403, 403, 403]),
    route("GET", "{factory}/audit", "", [403, 200, 403, 403, 403]),
    route("GET", "{factory}/timetable", "", [403, 200, 403, 403, 403]),
    route("GET", "{factory}/missing-reports", "", [403, 200, 403, 200, 404]),
    route("GET", "{factory}/history", "", [403, 200, 403, 403, 403]),
    route("DELETE", "{order}/deliveries/1", "", [403, 403, 204, 403, 403]),
    route("DELETE", "{order}/shipments/1", "", [403, 403, 204, 403, 403]),
    route("DELETE", inspection, "", [403, 204, 403, 403, 403]),
  ]
}

test "each route serves just those whom README.md lists for it" {
  with_server(() => {
    (delta, lotus) = (set_up("delta"), set_up("lotus"))
    clients = [admin(), delta.auditor, delta.brand, delta.factory, lotus.factory]
    for it in routes_for("delta", issue_key("spare", "brand").text_at("id")) {
      expect anonymous().call(it.method, it.path, it.body).status() == 401
      expect clients.map(client => client.call(it.method, it.path, it.body).status()) == it.statuses
    }
  })
}

// The generated test in main.tests notes that it can't tell whether a leaver's ids still work.
test "a revoked key works on no route, whatever its role" {
  with_server(() => {
    _ = set_up("delta")
    keys = [issue_key("Ann", "auditor"), issue_key("Bo", "brand"), issue_factory_key("delta")]
    routes = routes_for("delta", issue_key("spare", "brand").text_at("id"))
    for issued in keys {
      holder = holder_of(issued)
      expect replies_to(holder, routes).any(((status, _)) => status == 200)
      expect admin().delete("/keys/{issued.text_at("id")}").status() == 204
      expect replies_to(holder, routes).all(((status, _)) => status == 401)
    }
  })
}

// `two_worlds` would find the routes by itself, but it takes minutes on paths with this many parts.
test "a factory can't tell what's on record about another, or that it exists" {
  with_server(() => {
    delta = set_up("delta")

    // The other factory's rows come just before this one's, or just after them.
    id = each("delt", "delta2")
    spare = issue_key("spare", "brand").text_at("id")
    probes = routes_for("delta", spare) + routes_for(id, spare)
    before = replies_to(delta.factory, probes)

    other = set_up(id)
    expect replies_to(delta.factory, probes) == before
    clients = [admin(), other.auditor, other.brand, other.factory]
    for it in routes_for(id, spare) {
      allowed = it.statuses.find_where(status => status < 300) else panic("someone may call it")
      expect clients[allowed].call(it.method, it.path, it.body).status() < 300
      expect replies_to(delta.factory, probes) == before
    }
  })
}

test "nothing in a factory's replies depends on its inspections" {
  with_server(() => {
    (delta, path) = (set_up("delta"), "/factories/delta/inspections/2027-02-01")
    routes = routes_for("delta", issue_key("spare", "brand").text_at("id"))
    before = replies_to(delta.factory, routes)

    // The auditor's reply is kept under this key, and mustn't be repeated to anyone else.
    auditor = delta.auditor.with_header("idempotency-key", "a")
    expect auditor.put(path, floor_of(1, 1, "1")).status() == 200
    expect replies_to(delta.factory, routes) == before
    expect replies_to(delta.factory.with_header("idempotency-key", "a"), routes) == before

    // Nor is a report refused or cut short for being more than the floor could hold.
    saved = delta.factory.put("/factories/delta/staffing/2027-02-02", one_shift(99))
    expect saved.json_at("shifts") == `[{"workers":99,"hours":8.00}]`
    reported = replies_to(delta.factory, routes)
    expect delta.auditor.delete(path).status() == 204
    expect replies_to(delta.factory, routes) == reported
  })
}

// The quota only counts reports, so anything else that a factory could store would have no limit.
test "whatever a factory sends, the store gains only the reports that it can list" {
  with_server(() => {
    delta = set_up("delta")
    routes = routes_for("delta", issue_key("spare", "brand").text_at("id"))
    rows = stored_rows().size
    has_key = each(false, true)
    for at, it in routes + routes {
      client = if has_key {
        delta.factory.with_header("idempotency-key", "{at}")
      } else {
        delta.factory
      }

      _ = client.call(it.method, it.path, it.body)
      reports = delta.factory.get("/factories/delta/staffing").int_at("items.size")
      expect stored_rows().size == rows + reports
    }
  })
}

fn replies_to(client: TestClient, routes: [Route]) -> List<(Int, Text)> {
  routes.map(it => {
    reply = client.call(it.method, it.path, it.body)
    (reply.status(), reply.body)
  })
}
