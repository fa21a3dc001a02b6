// Corrections just outside an audit's dates, in README.md's example. It requires 10,000 minutes
// over January 4 and 5, and a worker's day gives 432.
import server/scenarios { Reply }
import ./scenes {
  batch, floor_of, hours_each, one_shift, set_up_example, set_up_unreported, shirt, with_server,
  Parties,
}

with scenarios

const factory = "/factories/delta"

// Each number is the workers of one version of that day of January.
fn report(delta: Parties, day: Int, versions: [Int]) {
  path = "{factory}/staffing/2027-01-0{day}"
  for workers in versions {
    expect delta.factory.put(path, one_shift(workers)).status() == 200
  }
}

fn audit_of(delta: Parties, query: Str) -> Reply { delta.auditor.get("{factory}/audit?{query}") }

fn audit_on(delta: Parties, day: Int) -> Reply {
  audit_of(delta, "from=2027-01-0{day}&to=2027-01-0{day}")
}

// Its `corrected_days`, and its `corrected_days_outside`.
fn days_named(found: Reply) -> (Text, Text) {
  (found.json_at("corrected_days"), found.json_at("corrected_days_outside"))
}

test "a correction before an audit's dates that clears its flag is pointed out" {
  with_server(() => {
    delta = set_up_example()
    expect days_named(delta.example_audit()) == ("[]", "[]")
    expect audit_of(delta, "from=2027-01-05").json_at("shortfall_minutes") == "1360.000"

    report(delta, 4, [14])
    found = audit_of(delta, "from=2027-01-05")
    expect found.json_at("flags") == "[]" and days_named(found) == ("[]", `["2027-01-04"]`)
    expect days_named(audit_of(delta, "from=2027-01-04")) == (`["2027-01-04"]`, "[]")
    expect days_named(audit_of(delta, "from=2027-01-06")) == ("[]", "[]")
  })
}

test "a later day is pointed out for as long as its lowest report would be flagged" {
  with_server(() => {
    delta = set_up_unreported(["2027-01-05"])
    report(delta, 5, [14, 10, 14])
    found = audit_on(delta, 4)
    expect found.json_at("flags") == "[]" and days_named(found) == ("[]", `["2027-01-05"]`)

    fewer = batch("2027-01-05", 400)
    expect delta.brand.put("{factory}/orders/PO-1/shipments/S-1", fewer).status() == 200
    expect days_named(audit_on(delta, 4)) == ("[]", "[]")
  })
}

test "a corrected day is pointed out if it eased another order, and not if it eased none" {
  with_server(() => {
    (delta, order) = (set_up_example(), "{factory}/orders/PO-2")
    for day in [6, 7] { report(delta, day, [10]) }

    replies = [
      delta.brand.put(order, shirt),
      delta.brand.put("{order}/deliveries/D-1", batch("2027-01-05", 300)),
      delta.brand.put("{order}/shipments/S-1", batch("2027-01-06", 300)),
    ]

    expect replies.all(reply => reply.status() == 200)
    flagged = audit_on(delta, 6)
    expect flagged.int_at("flags.size") == 1 and flagged.json_at("shortfall_minutes") == "3040.000"
    expect flagged.text_at("flags.0.from") == "2027-01-04"
    expect flagged.text_at("flags.0.to") == "2027-01-06"

    report(delta, 4, [18])
    report(delta, 7, [12])
    found = audit_on(delta, 6)
    expect found.json_at("flags") == "[]" and days_named(found) == ("[]", `["2027-01-04"]`)
  })
}

test "a correction that clears an unverified period is pointed out" {
  with_server(() => {
    delta = set_up_unreported(["2027-01-05"])
    expect audit_on(delta, 5).int_at("missing_evidence.unverified_periods.size") == 1

    report(delta, 4, [24])
    found = audit_on(delta, 5)
    expect found.json_at("missing_evidence.unverified_periods") == "[]"
    expect days_named(found) == ("[]", `["2027-01-04"]`)
  })
}

test "the lowest report is the one with the least credit, and not the fewest hours" {
  with_server(() => {
    delta = set_up_unreported(["2027-01-04"])
    expect delta.auditor.put("{factory}/inspections/2027-01-04", floor_of(20, 10, "16")).status()
      == 200

    // Only ten of the twenty count, so the second report is the one that makes the work fit.
    for body in [one_shift(20), hours_each(12)] {
      expect delta.factory.put("{factory}/staffing/2027-01-04", body).status() == 200
    }

    found = audit_on(delta, 5)
    expect found.json_at("flags") == "[]" and days_named(found) == ("[]", `["2027-01-04"]`)
  })
}
