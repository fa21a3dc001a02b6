// What an audit points out as corrected, mostly in README.md's example. That requires 10,000
// minutes over January 4 and 5, and a worker's day gives 432.
import server/scenarios { Reply, wait }
import ./samples { january }
import ./scenes {
  batch, floor_of, hours_each, one_shift, set_up, set_up_example, set_up_unreported, shirt,
  with_server, Parties,
}

with scenarios

const factory = "/factories/delta"
const order = "/factories/delta/orders/PO-1"

test "an order is corrected by a change to its minutes, even if they're put back" {
  with_server(() => {
    delta = set_up_example()
    original = delta.example_audit()
    expect original.json_at("corrected_orders") == "[]"
    expect original.json_at("efficiency_corrected") == "false"

    blouse = shirt.replace("Shirt", "Blouse")
    expect delta.brand.put(order, blouse).status() == 200
    expect delta.entry_count() == 5 and delta.example_audit().body == original.body

    expect delta.brand.put(order, blouse.replace("20", "17")).status() == 200
    expect delta.example_audit().json_at("flags") == "[]"
    expect delta.example_audit().json_at("corrected_orders") == `["PO-1"]`

    expect delta.brand.put(order, blouse).status() == 200
    expect delta.example_audit().json_at("flags") == original.json_at("flags")
    expect delta.example_audit().json_at("corrected_orders") == `["PO-1"]`
    expect delta.entry_count() == 7
  })
}

test "a corrected order is shown through the latest date that it ever had" {
  with_server(() => {
    delta = set_up_example()
    expect delta.brand.put("{order}/shipments/S-1", batch("2027-01-08", 500)).status() == 200
    expect delta.brand.delete("{order}/shipments/S-1").status() == 204
    for day in [4, 7, 8] {
      expect delta.audit_on(january(day)).json_at("corrected_orders") == `["PO-1"]`
    }

    for day in [3, 9] {
      expect delta.audit_on(january(day)).json_at("corrected_orders") == "[]"
    }
  })
}

test "an order whose records were all removed is shown unless a given date rules it out" {
  with_server(() => {
    delta = set_up_unreported([january(4), january(5)])
    delta.report(january(6), `{"shifts":[]}`)
    delta.inspect(january(1), floor_of(10, 10, "8"))
    expect delta.audit().int_at("flags.size") == 1

    for record in ["shipments/S-1", "deliveries/D-1"] {
      expect delta.brand.delete("{order}/{record}").status() == 204
    }

    for found in [delta.audit(), delta.audit(to: january(6))] {
      expect found.text_at("from") == "2027-01-06" and found.json_at("flags") == "[]"
      expect found.json_at("corrected_orders") == `["PO-1"]`
    }

    for found in [delta.audit(from: january(6)), delta.audit(to: january(3))] {
      expect found.json_at("corrected_orders") == "[]"
    }
  })
}

test "a removed record that was ahead of UTC is pointed out, and doesn't move the default end" {
  with_server(() => {
    delta = set_up("delta")
    wait(1h)
    expect delta.brand.put(order, shirt).status() == 200
    expect delta.brand.put("{order}/shipments/S-1", batch("2027-03-02", 500)).status() == 200
    expect delta.brand.delete("{order}/shipments/S-1").status() == 204
    for found in [delta.audit(), delta.audit(from: Date { year: 2027, month: 3, day: 1 })] {
      expect found.text_at("to") == "2027-03-01" and found.json_at("corrected_orders") == `["PO-1"]`
    }
  })
}

test "an order that never had a delivery or a shipment isn't shown" {
  with_server(() => {
    delta = set_up_example()
    for body in [shirt.replace("20", "17"), shirt] {
      expect delta.brand.put("{factory}/orders/PO-2", body).status() == 200
    }

    expect delta.example_audit().json_at("corrected_orders") == "[]"
  })
}

test "a new record is no correction, however far back it's dated" {
  with_server(() => {
    delta = set_up_example()
    expect delta.brand.put("{order}/deliveries/D-0", batch("2027-01-03", 100)).status() == 200
    found = delta.example_audit()
    expect found.json_at("flags") == "[]" and found.json_at("corrected_orders") == "[]"
    expect found.int_at("missing_evidence.unverified_periods.size") == 1

    entries = delta.history()
    expect entries.text_at("items.4.id") == "D-0" and entries.json_at("items.4.before") == "null"
  })
}

test "raising a factory's efficiency is pointed out, and renaming it isn't" {
  with_server(() => {
    delta = set_up_example()
    renamed = `{"name":"Delta Ltd","max_efficiency_percent":90}`
    expect delta.auditor.put(factory, renamed).status() == 200
    expect delta.entry_count() == 5
    expect delta.example_audit().json_at("efficiency_corrected") == "false"

    expect delta.auditor.put(factory, renamed.replace("90", "105")).status() == 200
    found = delta.example_audit()
    expect found.json_at("flags") == "[]" and found.json_at("efficiency_corrected") == "true"

    entries = delta.history()
    expect entries.json_at("items.5.before") == renamed
    expect entries.int_at("items.5.after.max_efficiency_percent") == 105
  })
}

// An audit's `corrected_days`, and its `corrected_days_outside`.
fn days_named(found: Reply) -> (Text, Text) {
  (found.json_at("corrected_days"), found.json_at("corrected_days_outside"))
}

test "a correction before an audit's dates that clears its flag is pointed out" {
  with_server(() => {
    delta = set_up_example()
    expect days_named(delta.example_audit()) == ("[]", "[]")
    expect delta.audit(from: january(5)).json_at("shortfall_minutes") == "1360.000"

    delta.report(january(4), one_shift(14))
    found = delta.audit(from: january(5))
    expect found.json_at("flags") == "[]" and days_named(found) == ("[]", `["2027-01-04"]`)
    expect days_named(delta.audit(from: january(4))) == (`["2027-01-04"]`, "[]")
    expect days_named(delta.audit(from: january(6))) == ("[]", "[]")
  })
}

test "a later day is pointed out for as long as its lowest report would be flagged" {
  with_server(() => {
    delta = set_up_unreported([january(5)])
    for workers in [14, 10, 14] { delta.report(january(5), one_shift(workers)) }

    found = delta.audit_on(january(4))
    expect found.json_at("flags") == "[]" and days_named(found) == ("[]", `["2027-01-05"]`)

    delta.send_batch("PO-1/shipments/S-1", january(5), 400)
    expect days_named(delta.audit_on(january(4))) == ("[]", "[]")
  })
}

test "a corrected day is pointed out if it eased another order, and not if it eased none" {
  with_server(() => {
    delta = set_up_example()
    for day in [6, 7] { delta.report(january(day), one_shift(10)) }

    expect delta.brand.put("{delta.path}/orders/PO-2", shirt).status() == 200
    delta.send_batch("PO-2/deliveries/D-1", january(5), 300)
    delta.send_batch("PO-2/shipments/S-1", january(6), 300)

    flagged = delta.audit_on(january(6))
    expect flagged.int_at("flags.size") == 1 and flagged.json_at("shortfall_minutes") == "3040.000"
    expect flagged.text_at("flags.0.from") == "2027-01-04"
    expect flagged.text_at("flags.0.to") == "2027-01-06"

    delta.report(january(4), one_shift(18))
    delta.report(january(7), one_shift(12))
    found = delta.audit_on(january(6))
    expect found.json_at("flags") == "[]" and days_named(found) == ("[]", `["2027-01-04"]`)
  })
}

test "a correction that clears an unverified period is pointed out" {
  with_server(() => {
    delta = set_up_unreported([january(5)])
    expect delta.audit_on(january(5)).int_at("missing_evidence.unverified_periods.size") == 1

    delta.report(january(4), one_shift(24))
    found = delta.audit_on(january(5))
    expect found.json_at("missing_evidence.unverified_periods") == "[]"
    expect days_named(found) == ("[]", `["2027-01-04"]`)
  })
}

test "the lowest report is the one with the least credit, and not the fewest hours" {
  with_server(() => {
    delta = set_up_unreported([january(4)])
    delta.inspect(january(4), floor_of(20, 10, "16"))

    // Only ten of the twenty count, so the second report is the one that makes the work fit.
    for body in [one_shift(20), hours_each(12)] { delta.report(january(4), body) }

    found = delta.audit_on(january(5))
    expect found.json_at("flags") == "[]" and days_named(found) == ("[]", `["2027-01-04"]`)
  })
}

test "the lowest report is chosen by the inspections as they stand now" {
  with_server(() => {
    delta = set_up_unreported([january(4)])
    for body in [one_shift(20), hours_each(12)] { delta.report(january(4), body) }

    uninspected = delta.audit_on(january(5))
    delta.inspect(january(1), floor_of(20, 10, "16"))
    inspected = delta.audit_on(january(5))
    expect delta.auditor.delete("{factory}/inspections/2027-01-01").status() == 204

    audits = [uninspected, inspected, delta.audit_on(january(5))]
    expect audits.map(it => it.json_at("corrected_days_outside")) == ["[]", `["2027-01-04"]`, "[]"]
    expect audits.all(it => it.json_at("flags") == "[]")
  })
}

test "an order that was corrected wholly outside an audit's dates is named only without them" {
  with_server(() => {
    delta = set_up_example()
    delta.report(january(6), one_shift(10))
    expect delta.brand.put("{factory}/orders/PO-2", shirt).status() == 200
    delta.send_batch("PO-2/deliveries/D-1", january(5), 300)
    delta.send_batch("PO-2/shipments/S-1", january(6), 300)
    expect delta.audit_on(january(6)).json_at("shortfall_minutes") == "3040.000"

    expect delta.brand.delete("{order}/shipments/S-1").status() == 204
    found = delta.audit_on(january(6))
    expect found.json_at("flags") == "[]" and found.json_at("corrected_orders") == "[]"
    expect delta.audit().json_at("corrected_orders") == `["PO-1"]`
  })
}
