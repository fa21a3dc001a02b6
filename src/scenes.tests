// Helpers for the tests that run the real server on a simulated network, disk and clock. Each
// scene starts on 2027-03-01, just after 09:00 UTC.
import json
import server/scenarios { Reply, TestClient, as_user }
import ./main

pub const admin_token = "a-token-for-the-tests-only"

pub fn with_server(scene: fn()) {
  scenarios.run(main.main, settings: ["ADMIN_TOKENS=root:{admin_token}"], scene)
}

pub fn admin() -> TestClient {
  as_user("admin").with_header("authorization", "Bearer {admin_token}")
}

// The client that holds a key which has just been issued.
pub fn holder_of(issued: Reply) -> TestClient {
  as_user(issued.text_at("label")).with_login(issued)
}

pub fn issue_key(label: Str, role: Str) -> Reply {
  admin().post("/keys", json.object().put("label", label).put("role", role).finish())
}

pub fn issue_factory_key(factory: Str) -> Reply {
  wanted = json.object().put("label", factory).put("role", "factory").put("factory", factory)
  admin().post("/keys", wanted.finish())
}

pub data Parties { auditor: TestClient, brand: TestClient, factory: TestClient }

// Adds a factory that's allowed 100% efficiency, and gives each party a key.
pub fn set_up(factory: Str) -> Parties {
  auditor = holder_of(issue_key("auditor", "auditor"))
  details = json.object().put("name", "{factory} Garments").put("max_efficiency_percent", 100)
  expect auditor.put("/factories/{factory}", details.finish()).status() == 200
  Parties {
    auditor,
    brand: holder_of(issue_key("brand", "brand")),
    factory: holder_of(issue_factory_key(factory)),
  }
}

// A report of this many people working for eight hours, which is 480 minutes each.
pub fn one_shift(workers: Int) -> Text {
  `{"shifts":[{"workers":WORKERS,"hours":8}]}`.replace("WORKERS", "{workers}")
}

pub fn batch(date: Str, garments: Int) -> Text {
  json.object().put("date", date).put("garments", garments).finish()
}
