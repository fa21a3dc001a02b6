// Which dates an audit, a timetable and a list of missing reports take, and their defaults.
import server/scenarios { wait }
import ./samples { january }
import ./scenes { batch, one_shift, set_up, set_up_example, shirt, with_server, Parties }

with scenarios

const factory = "/factories/delta"

fn expect_start(delta: Parties, date: Str, unreported: Int) {
  found = delta.example_audit()
  expect found.text_at("from") == date and found.json_at("shortfall_minutes") == "1360.000"
  expect found.int_at("missing_evidence.unreported_days.size") == unreported
  expect delta.timetable(to: january(6)).text_at("days.0.date") == date
  for client in [delta.auditor, delta.factory] {
    owed = client.get("{factory}/missing-reports?to=2027-01-06")
    expect owed.text_at("from") == date and owed.int_at("days.size") == unreported
  }
}

test "a report more than 90 days before the first delivery is kept, and moves no start" {
  with_server(() => {
    delta = set_up_example()
    for date in [Date { year: 2007, month: 1, day: 6 }, Date { year: 2026, month: 10, day: 5 }] {
      delta.report(date, one_shift(10))
    }

    expect_start(delta, "2027-01-04", unreported: 1)
    expect delta.example_audit().json_at("missing_evidence.unreported_days") == `["2027-01-06"]`

    listed = delta.auditor.get("{factory}/staffing")
    expect listed.text_at("items.0.date") == "2007-01-06"
    expect listed.text_at("items.1.date") == "2026-10-05"
    early = delta.auditor.get("{factory}/timetable?from=2007-01-06&to=2007-01-06")
    expect early.int_at("days.size") == 1 and early.text_at("days.0.date") == "2007-01-06"
    expect early.json_at("days.0.available_minutes") == "4320.000"

    delta.report(Date { year: 2026, month: 10, day: 6 }, one_shift(10))
    expect_start(delta, "2026-10-06", unreported: 90)
  })
}

test "an early report moves the start for as long as there's no delivery or shipment" {
  with_server(() => {
    (other, path) = (set_up("delta2"), "/factories/delta2")
    for date in ["2026-01-06", "2027-01-04"] {
      expect other.factory.put("{path}/staffing/{date}", one_shift(10)).status() == 200
    }

    expect other.audit().text_at("from") == "2026-01-06"

    record = "{path}/orders/PO-1/{each("deliveries", "shipments")}/1"
    expect other.brand.put("{path}/orders/PO-1", shirt).status() == 200
    expect other.brand.put(record, batch("2027-01-05", 500)).status() == 200
    expect other.audit().text_at("from") == "2027-01-04"

    expect other.brand.delete(record).status() == 204
    expect other.audit().text_at("from") == "2026-01-06"
  })
}

test "the default span covers a factory with no records, and one that's ahead of UTC" {
  with_server(() => {
    delta = set_up("delta")
    expect delta.audit().text_at("from") == "2027-03-01"
    wait(1h)
    expect delta.auditor.get("{factory}/audit?from=2027-03-02").text_at("to") == "2027-03-02"
    expect delta.factory.put("{factory}/staffing/2027-03-02", one_shift(1)).status() == 200
    expect delta.audit().text_at("to") == "2027-03-02"
  })
}

test "a span that's backwards or in the future is refused" {
  with_server(() => {
    auditor = set_up("delta").auditor
    for query in ["from=2027-02-02&to=2027-02-01", "to=9999-12-31", "from=2028-01-01", "to=soon"] {
      expect auditor.get("{factory}/audit?{query}").status() == 400
    }
  })
}

test "with no `from`, a `to` before the default start gives just that day" {
  with_server(() => {
    delta = set_up_example()
    found = delta.audit(to: january(2))
    expect found.text_at("from") == "2027-01-02" and found.text_at("to") == "2027-01-02"
    expect found.json_at("flags") == "[]"
    expect found.json_at("missing_evidence.unreported_days") == `["2027-01-02"]`
    expect delta.factory.get("{factory}/missing-reports?to=2027-01-02").json_at("days")
      == `[{"date":"2027-01-02","urgent":false}]`
    expect delta.timetable(to: january(2)).json_at("days") == "[]"
  })
}
