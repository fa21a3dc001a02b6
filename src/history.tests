import json
import tasks
import server/scenarios { Reply, kill, move_clock, start }
import ./scenes { admin, batch, set_up, set_up_example, shirt, with_server, Parties }

with scenarios

const factory = "/factories/delta"
const order = "/factories/delta/orders/PO-1"

// An entry's JSON, without when it was received or who sent it.
fn change_at(entries: Reply, at: Int) -> Text {
  var entry = json.parse(entries.json_at("items.{at}")).tree()
  for name in ["received_at", "sent_by"] { _ = entry.remove(name) }

  json.encode_deep(entry)
}

test "the history has each record as it was first sent, and who sent it" {
  with_server(() => {
    delta = set_up_example()
    kill()
    start([])

    entries = delta.history()
    expect List.filled_by(entries.int_at("items.size"), at => change_at(entries, at)) == [
      `{"kind":"factory","before":null,"after":{"name":"Delta Garments","max_efficiency_percent":90}}`,
      `{"kind":"order","order":"PO-1","before":null,"after":{"garment":"Shirt","sewing_minutes":20.000}}`,
      `{"kind":"delivery","order":"PO-1","id":"D-1","before":null,"after":{"date":"2027-01-04","garments":500}}`,
      `{"kind":"shipment","order":"PO-1","id":"S-1","before":null,"after":{"date":"2027-01-05","garments":500}}`,
    ]

    keys = admin().get("/keys")
    for at, label in ["Ann", "Sourcing", "Sourcing", "Sourcing"] {
      expect entries.text_at("items.{at}.sent_by.id") == keys.text_at("items.{min(at, 1)}.id")
      expect entries.text_at("items.{at}.sent_by.label") == label
      expect entries.text_at("items.{at}.sent_by.issued_by") == "root"
      expect entries.text_at("items.{at}.received_at").starts_with("2027-03-01T09:00")
    }

    expect admin().delete("/keys/{keys.text_at("items.1.id")}").status() == 204
    expect delta.history().body == entries.body
  })
}

test "a repeat, a refused write and a staffing report add no entry" {
  with_server(() => {
    delta = set_up_example()
    replies = [
      delta.auditor.put(factory, `{"name":"Delta Garments","max_efficiency_percent":90}`),
      delta.brand.put(order, shirt.replace("20", "20.0")),
      delta.brand.put("{order}/shipments/S-1", batch("2027-01-05", 500)),
      delta.factory.put("{factory}/staffing/2027-01-05", `{"shifts":[]}`),
      delta.brand.put("{order}/shipments/S-1", batch("2027-01-05", 0)),
      delta.brand.put("{order}/shipments/S-1", batch("2028-01-05", 500)),
      delta.brand.delete("{order}/deliveries/S-1"),
      delta.auditor.delete("{order}/shipments/S-1"),
    ]

    expect replies.map(reply => reply.status()) == [200, 200, 200, 200, 400, 400, 404, 403]
    expect delta.entry_count() == 4
  })
}

test "a shipment that's moved and then removed leaves both of its dates" {
  with_server(() => {
    delta = set_up_example()
    expect delta.brand.put("{order}/shipments/S-1", batch("2027-01-08", 500)).status() == 200
    expect delta.brand.delete("{order}/shipments/S-1").status() == 204
    entries = delta.history()
    expect entries.json_at("items.4.before") == batch("2027-01-05", 500)
    expect change_at(entries, 5)
      == `{"kind":"shipment","order":"PO-1","id":"S-1","before":{"date":"2027-01-08","garments":500},"after":null}`
  })
}

test "the history is paged in the order saved, even if the clock goes back" {
  with_server(() => {
    (delta, _) = (set_up("delta"), set_up("delta2"))
    for minutes in 1..=11 {
      move_clock(-1h)
      expect delta.brand.put(order, shirt.replace("20", "{minutes}")).status() == 200
    }

    first = delta.auditor.get("{factory}/history?limit=9")
    rest = delta.auditor.get("{factory}/history?cursor={first.text_at("next")}")
    expect first.int_at("items.size") == 9 and rest.int_at("items.size") == 3
    expect [0, 1, 2].map(at => rest.json_at("items.{at}.after.sewing_minutes"))
      == ["9.000", "10.000", "11.000"]
  })
}

test "changes that are sent at the same time each start where the last one ended" {
  with_server(() => {
    delta = set_up_example()
    statuses = simulate(only: [], () => tasks.map_index(3, step => {
      delta.brand.put("{order}/shipments/S-1", batch("2027-01-05", step + 1)).status()
    }))

    entries = delta.history()
    expect statuses == [200, 200, 200] and entries.int_at("items.size") == 7
    for at in 4..7 {
      expect entries.json_at("items.{at}.before") == entries.json_at("items.{at - 1}.after")
    }

    expect entries.int_at("items.6.after.garments")
      == delta.brand.get("{order}/shipments").int_at("items.0.garments")
  })
}
