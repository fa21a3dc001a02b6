import server/scenarios
import ./scenes { admin, set_up, with_server }

with scenarios

test "only an auditor sets a factory's efficiency" {
  with_server(() => {
    delta = set_up("delta")
    details = `{"name":"Delta","max_efficiency_percent":120}`
    for client in [delta.factory, delta.brand, admin()] {
      expect client.put("/factories/delta", details).status() == 403
    }

    expect delta.auditor.put("/factories/delta", details).status() == 200
    expect delta.auditor.put("/factories/delta", details.replace("120", "0")).status() == 400
    expect delta.brand.get("/factories").body
      == `{"items":[{"id":"delta","name":"Delta","max_efficiency_percent":120}]}`
  })
}

test "factories are listed in pages, but not to a factory" {
  with_server(() => {
    (delta, _) = (set_up("delta"), set_up("lotus"))
    first = delta.auditor.get("/factories?limit=1")
    second = delta.auditor.get("/factories?limit=1&cursor={first.text_at("next")}")
    expect first.text_at("items.0.id") == "delta" and second.text_at("items.0.id") == "lotus"
    expect delta.factory.get("/factories").status() == 403
  })
}
