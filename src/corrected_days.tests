// Corrections just outside an audit's dates, in README.md's example. It requires 10,000 minutes
// over January 4 and 5, and a worker's day gives 432.
import server/scenarios { Reply }
import ./samples { january }
import ./scenes {
  batch, floor_of, hours_each, one_shift, set_up_example, set_up_unreported, shirt, with_server,
  Parties,
}

with scenarios

// Its `corrected_days`, and its `corrected_days_outside`.
fn days_named(found: Reply) -> (Text, Text) {
  (found.json_at("corrected_days"), found.json_at("corrected_days_outside"))
}

test "a correction before an audit's dates that clears its flag is pointed out" {
  with_server(() => {
    delta = set_up_example()
    expect days_named(delta.example_audit()) == ("[]", "[]")
    expect delta.audit(from: january(5)).json_at("shortfall_minutes") == "1360.000"

    delta.report(january(4), one_shift(14))
    found = delta.audit(from: january(5))
    expect found.json_at("flags") == "[]" and days_named(found) == ("[]", `["2027-01-04"]`)
    expect days_named(delta.audit(from: january(4))) == (`["2027-01-04"]`, "[]")
    expect days_named(delta.audit(from: january(6))) == ("[]", "[]")
  })
}

test "a later day is pointed out for as long as its lowest report would be flagged" {
  with_server(() => {
    delta = set_up_unreported([january(5)])
    for workers in [14, 10, 14] { delta.report(january(5), one_shift(workers)) }

    found = delta.audit_on(january(4))
    expect found.json_at("flags") == "[]" and days_named(found) == ("[]", `["2027-01-05"]`)

    delta.send_batch("PO-1/shipments/S-1", january(5), 400)
    expect days_named(delta.audit_on(january(4))) == ("[]", "[]")
  })
}

test "a corrected day is pointed out if it eased another order, and not if it eased none" {
  with_server(() => {
    delta = set_up_example()
    for day in [6, 7] { delta.report(january(day), one_shift(10)) }

    expect delta.brand.put("{delta.path}/orders/PO-2", shirt).status() == 200
    delta.send_batch("PO-2/deliveries/D-1", january(5), 300)
    delta.send_batch("PO-2/shipments/S-1", january(6), 300)

    flagged = delta.audit_on(january(6))
    expect flagged.int_at("flags.size") == 1 and flagged.json_at("shortfall_minutes") == "3040.000"
    expect flagged.text_at("flags.0.from") == "2027-01-04"
    expect flagged.text_at("flags.0.to") == "2027-01-06"

    delta.report(january(4), one_shift(18))
    delta.report(january(7), one_shift(12))
    found = delta.audit_on(january(6))
    expect found.json_at("flags") == "[]" and days_named(found) == ("[]", `["2027-01-04"]`)
  })
}

test "a correction that clears an unverified period is pointed out" {
  with_server(() => {
    delta = set_up_unreported([january(5)])
    expect delta.audit_on(january(5)).int_at("missing_evidence.unverified_periods.size") == 1

    delta.report(january(4), one_shift(24))
    found = delta.audit_on(january(5))
    expect found.json_at("missing_evidence.unverified_periods") == "[]"
    expect days_named(found) == ("[]", `["2027-01-04"]`)
  })
}

test "the lowest report is the one with the least credit, and not the fewest hours" {
  with_server(() => {
    delta = set_up_unreported([january(4)])
    delta.inspect(january(4), floor_of(20, 10, "16"))

    // Only ten of the twenty count, so the second report is the one that makes the work fit.
    for body in [one_shift(20), hours_each(12)] { delta.report(january(4), body) }

    found = delta.audit_on(january(5))
    expect found.json_at("flags") == "[]" and days_named(found) == ("[]", `["2027-01-04"]`)
  })
}
