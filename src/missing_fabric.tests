// What an auditor is told when an order's shipments outrun its recorded fabric. A day is a day of
// January 2026.
import json
import time { Date }
import server/scenarios
import ./audit { Audit }
import ./scenes { batch, one_shift, set_up, with_server, Parties }
import ./timetable { Timetable }
import ./workload { Part }

with scenarios

const factory = "/factories/delta"

fn january(day: Int) -> Date { Date { year: 2026, month: 1, day } }

// The factory has 4,320 minutes on each day from the 4th through the 30th, and a shirt takes 20.
// Each record is a path under its orders, a day and a number of garments.
fn set_up_with(records: [(Str, Int, Int)]) -> Parties {
  delta = set_up("delta")
  expect delta.auditor.put(factory, `{"name":"Delta","max_efficiency_percent":90}`).status() == 200
  for day in 4..=30 {
    expect delta.factory.put("{factory}/staffing/{january(day)}", one_shift(10)).status() == 200
  }

  shirt = `{"garment":"Shirt","sewing_minutes":20}`
  for order in ["PO-1", "PO-2"] {
    expect delta.brand.put("{factory}/orders/{order}", shirt).status() == 200
  }

  for (path, day, garments) in records { record(delta, path, day, garments) }

  delta
}

fn record(delta: Parties, path: Str, day: Int, garments: Int) {
  reply = delta.brand.put("{factory}/orders/{path}", batch("{january(day)}", garments))
  expect reply.status() == 200
}

fn audit_of(delta: Parties, from: Int = 4, to: Int = 30) -> Audit {
  reply = delta.auditor.get("{factory}/audit?from={january(from)}&to={january(to)}")
  json.decode<Audit>(reply.body)
}

fn part(shipment: Str, departed: Int, garments: Int) -> Part {
  Part { order: "PO-1", shipment, departed: january(departed), garments }
}

// The order's first delivery was never posted.
fn set_up_lost_note() -> Parties {
  set_up_with([
    ("PO-1/deliveries/D-2", 14, 500),
    ("PO-1/shipments/S-1", 15, 500),
    ("PO-1/shipments/S-2", 30, 500),
  ])
}

test "a lost delivery note doesn't get an honest factory flagged" {
  with_server(() => {
    delta = set_up_lost_note()
    found = audit_of(delta)
    expect found.flags == [] and found.shortfall_minutes == 0
    expect found.missing_evidence.shipped_without_fabric == [part("S-1", 15, 500)]

    days = json.decode<Timetable>(delta.auditor.get("{factory}/timetable").body).days
    expect days.flat_map(day => day.work.map(it => "{day.date} {it.shipment} {it.minutes}"))
      == ["2026-01-14 S-2 4320.000", "2026-01-15 S-2 4320.000", "2026-01-16 S-2 1360.000"]
  })
}
