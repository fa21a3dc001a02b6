// Audits of README.md's example once it has been inspected. It requires 10,000 minutes over January
// 4 and 5, and a worker's hour gives 54.
import server/scenarios { Reply, kill, start }
import ./samples { january }
import ./scenes { floor_of, one_shift, set_up_example, set_up_unreported, with_server, Parties }

with scenarios

const factory = "/factories/delta"

fn expect_flag(found: Reply, available: Int, shortfall: Int, unreported_days: Str = "[]") {
  expect found.int_at("flags.size") == 1
  expect found.text_at("flags.0.from") == "2027-01-04"
  expect found.text_at("flags.0.to") == "2027-01-05"
  expect found.json_at("flags.0.available_minutes") == "{available}.000"
  expect found.json_at("flags.0.shortfall_minutes") == "{shortfall}.000"
  expect found.json_at("flags.0.unreported_days") == unreported_days
}

fn expect_unverified(found: Reply, reported: Int, flagged: Int, unexplained: Int) {
  periods = "missing_evidence.unverified_periods"
  expect found.int_at("{periods}.size") == 1
  expect found.text_at("{periods}.0.from") == "2027-01-04"
  expect found.text_at("{periods}.0.to") == "2027-01-05"
  expect found.json_at("{periods}.0.required_minutes") == "10000.000"
  expect found.json_at("{periods}.0.reported_minutes") == "{reported}.000"
  expect found.json_at("{periods}.0.flagged_minutes") == "{flagged}.000"
  expect found.json_at("{periods}.0.unexplained_minutes") == "{unexplained}.000"
}

test "workers on other brands' lines don't count" {
  with_server(() => {
    delta = set_up_example()
    for day in [4, 5] { delta.report(january(day), one_shift(20)) }

    expect delta.example_audit().json_at("flags") == "[]"
    delta.inspect(january(1), floor_of(20, 10, "10"))
    found = delta.example_audit()
    expect_flag(found, 8640, 1360)
    expect found.json_at("overstated_days") == "[]"
    expect found.json_at("inspections")
      == `[{"date":"2027-01-01","workstations":20,"brand_workstations":10,"hours":10.00}]`

    delta.inspect(january(1), floor_of(20, 10, "10"))
    expect delta.example_audit().json_at("inspections_corrected") == "false"

    delta.inspect(january(1), floor_of(20, 12, "10"))
    expect delta.example_audit().json_at("inspections_corrected") == "true"
    expect delta.example_audit().json_at("flags") == "[]"
    days = delta.timetable()
    for at in 0..2 {
      expect days.json_at("days.{at}.available_minutes") == "5184.000"
      expect days.json_at("days.{at}.limit_minutes") == "6480.000"
    }
  })
}

test "no report is credited with more than the floor could hold" {
  with_server(() => {
    delta = set_up_example()
    delta.inspect(january(1), floor_of(10, 10, "10"))
    for (shifts, shortfall, is_overstated) in [
      (`{"workers":20000,"hours":24}`, 280, true),
      (`{"workers":10,"hours":8},{"workers":10,"hours":8}`, 280, true),
      (`{"workers":10,"hours":8},{"workers":10,"hours":2}`, 280, false),
      (`{"workers":11,"hours":8}`, 1360, true),

      // NOTES.md has these two: the shift that's longer than the floor runs, and the idle one.
      (`{"workers":4,"hours":24}`, 496, true),
      (`{"workers":11,"hours":0}`, 5680, true),
    ] {
      delta.report(january(5), "\{\"shifts\":[{shifts}]}")
      found = delta.example_audit()
      expect_flag(found, 10_000 - shortfall, shortfall)
      expect found.json_at("overstated_days") == if is_overstated { `["2027-01-05"]` } else { "[]" }
    }
  })
}

test "a shift that's longer than the floor runs is overstated if anyone worked it, and isn't cut" {
  with_server(() => {
    delta = set_up_example()
    delta.inspect(january(1), floor_of(10, 10, "10"))
    for (shifts, available, overstated_days) in [
      (`{"workers":4,"hours":24}`, "9504.000", `["2027-01-05"]`),
      (`{"workers":4,"hours":10.01}`, "6482.160", `["2027-01-05"]`),
      (`{"workers":4,"hours":10}`, "6480.000", "[]"),
      (`{"workers":10,"hours":8},{"workers":0,"hours":12}`, "8640.000", "[]"),
      (`{"workers":10,"hours":8},{"workers":1,"hours":12}`, "9288.000", `["2027-01-05"]`),
    ] {
      delta.report(january(5), "\{\"shifts\":[{shifts}]}")
      found = delta.example_audit()
      expect found.json_at("flags.0.available_minutes") == available
      expect found.json_at("overstated_days") == overstated_days
    }
  })
}

test "a covered day with no report may hold its limit, and is still missing evidence" {
  with_server(() => {
    delta = set_up_unreported([january(5)])
    delta.inspect(january(1), floor_of(10, 10, "10"))
    found = delta.example_audit()
    expect_flag(found, 9720, 280, `["2027-01-05"]`)
    expect found.json_at("missing_evidence.unreported_days") == `["2027-01-05","2027-01-06"]`
    expect_unverified(found, 4320, 280, 5400)

    days = delta.timetable()
    expect days.json_at("days.1.available_minutes") == "null"
    expect days.json_at("days.1.limit_minutes") == "5400.000"
    expect days.json_at("days.1.work") == `[{"order":"PO-1","shipment":"S-1","minutes":5400.000}]`

    delta.inspect(january(1), floor_of(10, 10, "11"))
    expect delta.example_audit().json_at("flags") == "[]"
    expect_unverified(delta.example_audit(), 4320, 0, 5680)

    delta.report(january(5), `{"shifts":[]}`)
    expect_flag(delta.example_audit(), 4320, 5680)
    expect delta.example_audit().json_at("missing_evidence.unverified_periods") == "[]"
  })
}

test "an unreported day before the first inspection may still hold any amount" {
  with_server(() => {
    delta = set_up_unreported([january(4)])
    delta.inspect(january(5), floor_of(10, 5, "8"))
    expect delta.example_audit().json_at("flags") == "[]"
    expect_unverified(delta.example_audit(), 2160, 0, 7840)
    expect delta.timetable().json_at("days.0.limit_minutes") == "null"
  })
}

test "an inspection covers each day until the next one's, and moves no default date" {
  with_server(() => {
    delta = set_up_example()
    delta.inspect(january(5), floor_of(10, 10, "6"))
    delta.inspect(january(1), floor_of(10, 5, "8"))
    found = delta.example_audit()
    expect found.text_at("from") == "2027-01-04" and delta.timetable().int_at("days.size") == 2
    expect_flag(found, 5400, 4600)
    expect found.json_at("overstated_days") == `["2027-01-05"]`
    expect found.int_at("inspections.size") == 2
    expect found.json_at("inspections_corrected") == "false"

    one_day = delta.audit_on(january(5))
    expect one_day.json_at("flags") == found.json_at("flags")
    expect one_day.json_at("inspections") == "[{found.json_at("inspections.1")}]"
    expect one_day.text_at("inspections.0.date") == "2027-01-05"

    expect delta.auditor.delete("{factory}/inspections/2027-01-05").status() == 204
    kill()
    start([])
    expect_flag(delta.example_audit(), 4320, 5680)
    expect delta.example_audit().json_at("overstated_days") == "[]"
    expect delta.example_audit().json_at("inspections_corrected") == "true"

    entries = delta.history()
    expect entries.int_at("items.size") == 7 and entries.text_at("items.6.date") == "2027-01-05"
    expect entries.json_at("items.6.before") == floor_of(10, 10, "6.00")
    expect entries.json_at("items.6.after") == "null"
  })
}

test "overstated days are listed even if nothing is flagged, and their reports stand as sent" {
  with_server(() => {
    delta = set_up_example()
    for day in [4, 5] { delta.report(january(day), one_shift(20)) }

    delta.inspect(january(1), floor_of(15, 15, "10"))
    found = delta.example_audit()
    expect found.json_at("flags") == "[]"
    expect found.json_at("overstated_days") == `["2027-01-04","2027-01-05"]`
    expect delta.audit_on(january(5)).json_at("overstated_days") == `["2027-01-05"]`

    reports = delta.auditor.get("{factory}/staffing")
    for at in [1, 3] { expect reports.int_at("items.{at}.shifts.0.workers") == 20 }
  })
}
