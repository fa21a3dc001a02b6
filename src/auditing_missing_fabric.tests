// What an auditor is told when an order's shipments outrun its recorded fabric. A day is a day of
// January.
import json
import server/scenarios
import ./audit { Audit, Flag, InvolvedOrder }
import ./capacity { Minutes }
import ./samples { january }
import ./scenes { one_shift, set_up, shirt, with_server, Parties }
import ./timetable { Timetable }
import ./workload { ShippedWithoutFabric }

with scenarios

// The factory has 4,320 minutes on each day from the 4th through the 30th, and a shirt takes 20.
// Each record is a path under its orders, a day and a number of garments.
fn set_up_with(records: [(Str, Int, Int)]) -> Parties {
  delta = set_up("delta")
  expect delta.auditor.put(delta.path, `{"name":"Delta","max_efficiency_percent":90}`).status()
    == 200
  for day in 4..=30 { delta.report(january(day), one_shift(10)) }

  for order in ["PO-1", "PO-2"] {
    expect delta.brand.put("{delta.path}/orders/{order}", shirt).status() == 200
  }

  for (path, day, garments) in records { delta.send_batch(path, january(day), garments) }

  delta
}

fn findings(delta: Parties, from: Int = 4, to: Int = 30) -> Audit {
  json.decode<Audit>(delta.audit(january(from), january(to)).body)
}

fn without_fabric(shipment: Str, departed: Int, garments: Int) -> ShippedWithoutFabric {
  ShippedWithoutFabric { order: "PO-1", shipment, departed: january(departed), garments }
}

// A flag for the 14th and 15th that names this many of one shipment of PO-1.
fn flag(shipment: Str, garments: Int, required: Minutes, shortfall: Minutes) -> Flag {
  Flag {
    from: january(14),
    to: january(15),
    required_minutes: required,
    available_minutes: 8640,
    shortfall_minutes: shortfall,
    unreported_days: [],
    orders: [
      InvolvedOrder { order: "PO-1", shipments: [shipment], garments, required_minutes: required },
    ],
  }
}

// The order's first delivery was never posted.
fn set_up_lost_note() -> Parties {
  set_up_with([
    ("PO-1/deliveries/D-2", 14, 500),
    ("PO-1/shipments/S-1", 15, 500),
    ("PO-1/shipments/S-2", 30, 500),
  ])
}

test "a lost delivery note doesn't get an honest factory flagged" {
  with_server(() => {
    delta = set_up_lost_note()
    found = findings(delta)
    expect found.flags == [] and found.shortfall_minutes == 0
    expect found.missing_evidence.shipped_without_fabric == [without_fabric("S-1", 15, 500)]

    days = json.decode<Timetable>(delta.timetable().body).days
    expect days.flat_map(day => day.work.map(it => "{day.date} {it.shipment} {it.minutes}"))
      == ["2027-01-14 S-2 4320.000", "2027-01-15 S-2 4320.000", "2027-01-16 S-2 1360.000"]
  })
}

test "once the note is posted, its own date decides" {
  with_server(() => {
    delta = set_up_lost_note()
    delta.send_batch("PO-1/deliveries/D-1", january(4), 500)
    early = findings(delta)
    expect early.flags == [] and early.missing_evidence.shipped_without_fabric == []

    delta.send_batch("PO-1/deliveries/D-1", january(20), 500)
    late = findings(delta)
    expect late.missing_evidence.shipped_without_fabric == []
    expect late.flags == [flag("S-1", 500, required: 10_000, shortfall: 1360)]
  })
}

test "a small gap excuses only that many garments" {
  with_server(() => {
    found = findings(set_up_with([
      ("PO-1/deliveries/D-2", 14, 500),
      ("PO-1/shipments/S-1", 15, 500),
      ("PO-1/shipments/S-2", 30, 30),
    ]))

    expect found.missing_evidence.shipped_without_fabric == [without_fabric("S-1", 15, 30)]
    expect found.flags == [flag("S-1", 470, required: 9400, shortfall: 760)]
  })
}

test "a gap that's larger than the first shipment goes on into the next" {
  with_server(() => {
    found = findings(set_up_with([
      ("PO-1/deliveries/D-1", 14, 500),
      ("PO-1/shipments/S-1", 10, 100),
      ("PO-1/shipments/S-2", 15, 500),
      ("PO-1/shipments/S-3", 30, 50),
    ]))

    expect found.missing_evidence.shipped_without_fabric
      == [without_fabric("S-1", 10, 100), without_fabric("S-2", 15, 50)]
    expect found.flags == [flag("S-2", 450, required: 9000, shortfall: 360)]
  })
}

test "a later delivery doesn't close a gap" {
  with_server(() => {
    found = findings(set_up_with([
      ("PO-1/deliveries/D-1", 14, 500),
      ("PO-1/deliveries/D-2", 20, 500),
      ("PO-1/shipments/S-1", 15, 600),
      ("PO-1/shipments/S-2", 30, 400),
    ]))

    expect found.missing_evidence.shipped_without_fabric == [without_fabric("S-1", 15, 100)]
    expect found.flags == [flag("S-1", 500, required: 10_000, shortfall: 1360)]
  })
}

test "an audit of recent weeks still shows the gap" {
  with_server(() => {
    delta = set_up_lost_note()
    for (from, to) in [(20, 25), (30, 30)] {
      expect findings(delta, from, to).missing_evidence.shipped_without_fabric
        == [without_fabric("S-1", 15, 500)]
    }

    for (from, to) in [(4, 14), (31, 31)] {
      expect findings(delta, from, to).missing_evidence.shipped_without_fabric == []
    }
  })
}

test "of one day's shipments, the first id goes without fabric, whichever was posted first" {
  with_server(() => {
    (second, first) = each(("B", "A"), ("S-9", "S-10"), ("a", "B"), ("S-1", "S"))
    found = findings(set_up_with([
      ("PO-1/deliveries/D-1", 14, 500),
      ("PO-1/shipments/{second}", 30, 300),
      ("PO-1/shipments/{first}", 30, 300),
    ]))

    expect found.flags == []
    expect found.missing_evidence.shipped_without_fabric == [without_fabric(first, 30, 100)]
  })
}

test "one order's missing fabric doesn't excuse another" {
  with_server(() => {
    found = findings(set_up_with([
      ("PO-1/deliveries/D-1", 14, 500),
      ("PO-1/shipments/S-1", 15, 500),
      ("PO-2/shipments/S-1", 15, 500),
    ]))

    expect found.missing_evidence.shipped_without_fabric
      == [ShippedWithoutFabric { ..without_fabric("S-1", 15, 500), order: "PO-2" }]
    expect found.flags == [flag("S-1", 500, required: 10_000, shortfall: 1360)]
  })
}
