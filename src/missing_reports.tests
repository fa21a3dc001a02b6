import random
import server/scenarios { TestClient, anonymous, stored_rows }
import ./model
import ./samples { january, order, records_with }
import ./scenes {
  admin, floor_of, holder_of, issue_factory_key, one_shift, set_up_example, set_up_unreported,
  with_server,
}

const all_days = Span { from: january(1), to: january(model.last_day) }

fn urgent_days(factory: Records) -> List<Date> {
  find(factory, all_days).days.filter(day => day.urgent).map(day => day.date)
}

test "a day is urgent only if the reported days leave shipped work waiting on it" {
  orders = [order("A", 60, [(2, 2)], [(5, 2)])]
  expect urgent_days(records_with([(3, 1), (4, 0)], orders)) == [january(2), january(5)]
  expect urgent_days(records_with([(3, 1), (4, 1)], orders)) == []
}

test "the list matches the plain model's, and its dates never change what's urgent" (seed: u64) {
  var rng = random.new(seed)
  for _ in 0..5 {
    factory = model.any_factory(edit rng)
    for span in [all_days, model.any_span(edit rng)] {
      expect find(factory, span) == model.expected_missing_reports(factory, span)
    }
  }
}

test "leaving out the inspections lists the same days, and makes none urgent that wasn't" (
  seed: u64,
) {
  var rng = random.new(seed)
  for _ in 0..5 {
    factory = model.any_factory(edit rng)
    uninspected = Records { ..factory, inspections: [] }
    expect find(uninspected, all_days).days.map(day => day.date)
      == find(factory, all_days).days.map(day => day.date)
    expect urgent_days(uninspected).all(date => urgent_days(factory).has(date))
  }
}

// The rest ask the server about README.md's example. It requires 10,000 minutes over January 4 and
// 5, and a worker's hour gives 54.
const route = "/factories/delta/missing-reports"

fn list_for(client: TestClient, query: Str = "to=2027-01-06") -> Text {
  client.get("{route}?{query}").body
}

// A whole reply. Each number is a day of January, and each Bool says whether it's urgent.
fn listing(from: Int, to: Int, days: [(Int, Bool)]) -> Text {
  items = days.map(((day, urgent)) => "\{\"date\":\"{january(day)}\",\"urgent\":{urgent}}")
  "\{\"from\":\"{january(from)}\",\"to\":\"{january(to)}\",\"days\":[{items.join(",")}]}"
}

test "a day is listed until it's reported, even as closed" with scenarios {
  with_server(() => {
    delta = set_up_example()
    for client in [delta.factory, delta.auditor] {
      expect list_for(client)
        == `{"from":"2027-01-04","to":"2027-01-06","days":[{"date":"2027-01-06","urgent":false}]}`
    }

    delta.report(january(6), `{"shifts":[]}`)
    expect list_for(delta.factory) == listing(4, 6, [])
  })
}

test "a day that shipped work is waiting on is urgent, whichever dates are asked for"
    with scenarios {
  with_server(() => {
    delta = set_up_unreported([january(5)])
    expect list_for(delta.factory) == listing(4, 6, [(5, true), (6, false)])
    expect list_for(delta.factory, "from=2027-01-05&to=2027-01-05") == listing(5, 5, [(5, true)])

    delta.report(january(5), one_shift(10))
    expect list_for(delta.factory) == listing(4, 6, [(6, false)])
    expect delta.example_audit().json_at("shortfall_minutes") == "1360.000"
  })
}

test "a day isn't urgent while the work fits into the reported ones" with scenarios {
  with_server(() => {
    delta = set_up_unreported([january(5)])
    delta.send_batch("PO-1/shipments/S-1", january(5), 216)
    expect list_for(delta.factory) == listing(4, 6, [(5, false), (6, false)])
    delta.send_batch("PO-1/shipments/S-1", january(5), 217)
    expect list_for(delta.factory) == listing(4, 6, [(5, true), (6, false)])
    delta.report(january(4), one_shift(11))
    expect list_for(delta.factory) == listing(4, 6, [(5, false), (6, false)])
  })
}

test "no day is urgent before the fabric came, or for garments that have none" with scenarios {
  with_server(() => {
    delta = set_up_unreported([january(4), january(5)])
    expect list_for(delta.factory) == listing(4, 6, [(4, true), (5, true), (6, false)])
    expect list_for(delta.factory, "from=2027-01-03&to=2027-01-04")
      == listing(3, 4, [(3, false), (4, true)])

    expect delta.brand.delete("{delta.path}/orders/PO-1/deliveries/D-1").status() == 204
    expect list_for(delta.factory) == listing(5, 6, [(5, false), (6, false)])
  })
}

test "a factory gets its own list, and neither another's nor its audit" with scenarios {
  with_server(() => {
    delta = set_up_example()
    details = `{"name":"Lotus","max_efficiency_percent":90}`
    expect delta.auditor.put("/factories/lotus", details).status() == 200
    lotus = holder_of(issue_factory_key("lotus"))
    expect lotus.get("/factories/lotus/missing-reports?to=2027-01-06").body
      == listing(6, 6, [(6, false)])

    for (client, status) in [(lotus, 404), (delta.brand, 403), (admin(), 403), (anonymous(), 401)] {
      refused = client.get("{route}?to=2027-01-06")
      expect refused.status() == status and refused.body == client.get("{delta.path}/staffing").body
    }

    for page in ["audit", "timetable"] {
      expect delta.factory.get("{delta.path}/{page}").status() == 403
    }
  })
}

test "the list's dates have the audit's defaults and refusals" with scenarios {
  with_server(() => {
    delta = set_up_example()
    for query in ["from=2027-01-06&to=2027-01-05", "to=2999-01-01", "from=1999-12-31", "to=soon"] {
      refused = delta.factory.get("{route}?{query}")
      expect refused.status() == 400
      expect refused.body == delta.auditor.get("{delta.path}/audit?{query}").body
    }

    owed = delta.factory.get(route)
    expect owed.text_at("from") == "2027-01-04" and owed.text_at("to") == "2027-03-01"
    expect owed.int_at("days.size") == 55
  })
}

test "an inspection can make a day urgent for an auditor, but never for the factory"
    with scenarios {
  with_server(() => {
    delta = set_up_unreported([january(5)])
    delta.send_batch("PO-1/shipments/S-1", january(5), 216)

    // Each floor leaves January 4 too little room, by its seats or by its hours.
    floor = each(floor_of(10, 9, "24"), floor_of(10, 10, "7.99"))
    delta.inspect(january(1), floor)
    expect delta.example_audit().int_at("missing_evidence.unverified_periods.size") == 1
    expect list_for(delta.auditor) == listing(4, 6, [(5, true), (6, false)])
    expect list_for(delta.factory) == listing(4, 6, [(5, false), (6, false)])

    // Nor can it find the floor by trying reports.
    for workers in [9, 10, 11, 100_000] {
      delta.report(january(4), one_shift(workers))
      expect list_for(delta.factory) == listing(4, 6, [(5, workers < 10), (6, false)])
    }
  })
}

test "asking for the list saves nothing, and changes no audit" with scenarios {
  with_server(() => {
    delta = set_up_unreported([january(5)])
    (rows, found) = (stored_rows(), delta.example_audit().body)
    for client in [delta.factory, delta.auditor] {
      expect client.with_header("idempotency-key", "a").get(route).status() == 200
    }

    expect stored_rows() == rows and delta.example_audit().body == found
  })
}
