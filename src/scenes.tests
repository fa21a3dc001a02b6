// Helpers for the tests that run the real server on a simulated network, disk and clock. Each
// scene starts on 2027-03-01, just after 09:00 UTC, so all of `samples.january` has passed.
import json
import time { Date }
import server/scenarios { Reply, TestClient, as_user }
import ./main
import ./samples { january }

pub const admin_token = "a-token-for-the-tests-only"
pub const second_token = "another-token-for-the-tests"

pub fn with_server(scene: fn()) {
  scenarios.run(main.main, settings: ["ADMIN_TOKENS=root:{admin_token},sam:{second_token}"], scene)
}

pub fn admin() -> TestClient {
  as_user("admin").with_header("authorization", "Bearer {admin_token}")
}

pub fn second_admin() -> TestClient {
  as_user("sam").with_header("authorization", "Bearer {second_token}")
}

// The client that holds a key which has just been issued.
pub fn holder_of(issued: Reply) -> TestClient {
  as_user(issued.text_at("label")).with_login(issued)
}

pub fn issue_key(label: Str, role: Str) -> Reply {
  admin().post("/keys", json.object().put("label", label).put("role", role).finish())
}

pub fn issue_factory_key(factory: Str) -> Reply {
  wanted = json.object().put("label", factory).put("role", "factory").put("factory", factory)
  admin().post("/keys", wanted.finish())
}

// Those who work with one factory, whose routes are under `path`.
pub data Parties { path: Text, auditor: TestClient, brand: TestClient, factory: TestClient }

// Adds a factory that's allowed 100% efficiency, and gives each party a key.
pub fn set_up(factory: Str) -> Parties {
  (path, auditor) = ("/factories/{factory}", holder_of(issue_key("auditor", "auditor")))
  details = json.object().put("name", "{factory} Garments").put("max_efficiency_percent", 100)
  expect auditor.put(path, details.finish()).status() == 200
  Parties {
    path,
    auditor,
    brand: holder_of(issue_key("brand", "brand")),
    factory: holder_of(issue_factory_key(factory)),
  }
}

pub const shirt = `{"garment":"Shirt","sewing_minutes":20}`

// README.md's example, which is flagged for 1,360 minutes. Its last report is sent with
// `retry_key`, if there is one.
pub fn set_up_example(retry_key: Str? = none) -> Parties { send_example(retry_key, []) }

// The same, but these days' reports are never sent.
pub fn set_up_unreported(dates: [Date]) -> Parties { send_example(none, dates) }

fn send_example(retry_key: Str?, unreported: [Date]) -> Parties {
  (path, order) = ("/factories/delta", "/factories/delta/orders/PO-1")
  auditor = holder_of(issue_key("Ann", "auditor"))
  brand = holder_of(issue_key("Sourcing", "brand"))
  expect auditor.put(path, `{"name":"Delta Garments","max_efficiency_percent":90}`).status() == 200
  payroll = `{"label":"Payroll","role":"factory","factory":"delta"}`
  factory = holder_of(admin().post("/keys", payroll))
  senders = [(january(4), factory), (january(5), with_retry_key(factory, retry_key))]
  for (date, sender) in senders {
    if unreported.has(date) { continue }
    expect sender.put("{path}/staffing/{date}", one_shift(10)).status() == 200
  }

  replies = [
    brand.put(order, shirt),
    brand.put("{order}/deliveries/D-1", batch("2027-01-04", 500)),
    brand.put("{order}/shipments/S-1", batch("2027-01-05", 500)),
  ]

  expect replies.all(reply => reply.status() == 200)
  Parties { path, auditor, brand, factory }
}

// These three send a record that has to be taken.
pub fn Parties.report(self, date: Date, body: Str) {
  expect @factory.put("{@path}/staffing/{date}", body).status() == 200
}

pub fn Parties.inspect(self, date: Date, floor: Str) {
  expect @auditor.put("{@path}/inspections/{date}", floor).status() == 200
}

// `record` is a delivery's or a shipment's path under the orders, such as "PO-1/shipments/S-1".
pub fn Parties.send_batch(self, record: Str, date: Date, garments: Int) {
  expect @brand.put("{@path}/orders/{record}", batch("{date}", garments)).status() == 200
}

// The end of a path that asks for these dates. It's empty if there are none.
pub fn dates_query(from: Date? = none, to: Date? = none) -> Text {
  given = [from.map(date => "from={date}"), to.map(date => "to={date}")].filter_map(it => it)
  if given.is_empty() { "" } else { "?{given.join("&")}" }
}

pub fn Parties.audit(self, from: Date? = none, to: Date? = none) -> Reply {
  @auditor.get("{@path}/audit{dates_query(from, to)}")
}

pub fn Parties.audit_on(self, date: Date) -> Reply { @audit(date, date) }

pub fn Parties.example_audit(self) -> Reply { @audit(to: january(6)) }

pub fn Parties.timetable(self, from: Date? = none, to: Date? = none) -> Reply {
  @auditor.get("{@path}/timetable{dates_query(from, to)}")
}

pub fn Parties.history(self) -> Reply { @auditor.get("{@path}/history") }

pub fn Parties.entry_count(self) -> Int { @history().int_at("items.size") }

pub fn with_retry_key(client: TestClient, key: Str?) -> TestClient {
  if key is some(text) { client.with_header("idempotency-key", text) } else { client }
}

// Ten people, as in README.md's example.
pub fn hours_each(hours: Int) -> Text {
  `{"shifts":[{"workers":10,"hours":HOURS}]}`.replace("HOURS", "{hours}")
}

// A report of this many people working for eight hours, which is 480 minutes each.
pub fn one_shift(workers: Int) -> Text {
  `{"shifts":[{"workers":WORKERS,"hours":8}]}`.replace("WORKERS", "{workers}")
}

pub fn batch(date: Str, garments: Int) -> Text {
  json.object().put("date", date).put("garments", garments).finish()
}

// An inspection's body. `hours` is written as it's given, so that it can be malformed.
pub fn floor_of(workstations: Int, brand_workstations: Int, hours: Str) -> Text {
  "\{\"workstations\":{workstations},\"brand_workstations\":{brand_workstations},\"hours\":{hours}}"
}
