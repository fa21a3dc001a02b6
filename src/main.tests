// Tests of the whole server. The last two find each route by themselves, including new ones.
import json
import tasks
import server/access_test { Customer }
import server/request_search
import server/scenarios { Reply }
import ./scenes {
  admin, batch, floor_of, holder_of, issue_factory_key, one_shift, set_up, with_server, Parties,
}

const order = "/factories/delta/orders/PO-1"

fn send_records(delta: Parties) -> List<Reply> {
  tasks.map_index(3, step => match step {
    0 => delta.factory.put("/factories/delta/staffing/2027-02-01", one_shift(1))
    1 => delta.brand.put("{order}/deliveries/1", batch("2027-02-01", 50))
    else => delta.brand.put("{order}/shipments/1", batch("2027-02-01", 25))
  })
}

test "whatever fails, an acknowledged record is kept, and a retry doesn't count it twice"
    with scenarios {
  with_server(() => {
    delta = set_up("delta")
    expect delta.brand.put(order, `{"garment":"Shirt","sewing_minutes":20}`).status() == 200
    replies = simulate(() => send_records(delta))

    lists: List<Text> = ["/factories/delta/staffing", "{order}/deliveries", "{order}/shipments"]
    for step, reply in replies {
      if reply.end is :status(200) {
        expect delta.auditor.get(lists[step]).int_at("items.size") == 1
      }
    }

    expect send_records(delta).all(reply => reply.status() == 200)

    // A record that was saved without its entry would have made the retry look like a repeat.
    expect delta.auditor.get("/factories/delta/history").int_at("items.size") == 4
    found = delta.auditor.get("/factories/delta/audit")
    expect found.json_at("shortfall_minutes") == "20.000"
      and found.json_at("corrected_days") == "[]"
  })
}

// Each factory is a customer. Auditors and the brand work with all of them.
fn set_up_customer(name: Str) -> Customer {
  Parties { auditor, brand, factory, .. } = set_up(name)
  its_order = "/factories/{name}/orders/{name}-order"
  details = json.object().put("garment", "{name} shirt").put("sewing_minutes", 20)
  replies = [
    factory.put("/factories/{name}/staffing/2027-02-27", one_shift(1)),
    brand.put(its_order, details.finish()),
    brand.put("{its_order}/deliveries/{name}-fabric", batch("2027-02-27", 50)),
    brand.put("{its_order}/shipments/{name}-first", batch("2027-02-27", 25)),
    brand.put("{its_order}/shipments/{name}-second", batch("2027-02-28", 30)),
    auditor.put("/factories/{name}/inspections/2027-02-26", floor_of(2, 1, "8")),
  ]

  expect replies.all(reply => reply.status() == 200)
  for kind in ["deliveries", "shipments"] {
    mistake = "{its_order}/{kind}/{name}-mistake"
    expect brand.put(mistake, batch("2027-02-27", 1)).status() == 200
    expect brand.delete(mistake).status() == 204
  }

  mistaken = "/factories/{name}/inspections/2027-02-25"
  expect auditor.put(mistaken, floor_of(2, 2, "8")).status() == 200
  expect auditor.delete(mistaken).status() == 204

  spare = issue_factory_key(name)
  expect holder_of(spare).get("/factories/{name}/staffing").status() == 200
  Customer {
    people: [factory],
    staff: [auditor, brand, admin()],
    staff_only: [
      "/* except /healthz /factories/:factory/staffing/* /factories/:factory/missing-reports",
    ],
    leavers: [(holder_of(spare), admin().new_request("DELETE", "/keys/{spare.text_at("id")}", ""))],
  }
}

test "each route keeps factories apart" with scenarios {
  set_time_limit(5m)
  access_test.run(with_server, set_up_customer)
}

test "no sequence of requests breaks a rule" (seed: request_search.Seed) with scenarios {
  request_search.run(with_server, seed, set_up_customer)
}
