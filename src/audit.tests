import format { Flat }
import random
import ./capacity { Floor, Inspection, Shift }
import ./fabric { Batch, Garments }
import ./model
import ./records { Entry, OrderRecords, Staffing }
import ./samples { january, order, records_with }

fn span(from: Int, to: Int) -> Span { Span { from: january(from), to: january(to) } }

// Each day has 600 minutes. A and B each fit alone, and C can wait.
fn overbooked(reported_days: [Int]) -> Records {
  records_with(reported_days.map(day => (day, 10)), [
    order("A", 10, [(1, 40), (1, 60)], [(2, 100)]),
    order("B", 20, [(2, 50)], [(2, 10), (3, 40)]),
    order("C", 5, [(1, 100)], [(4, 100)]),
  ])
}

test "a flag names the period, the orders involved and the shortfall" {
  expect examine(overbooked([1, 2, 3, 4]), span(1, 4)).flags == [
    Flag {
      from: january(1),
      to: january(3),
      required_minutes: 2000,
      available_minutes: 1800,
      shortfall_minutes: 200,
      unreported_days: [],
      orders: [
        InvolvedOrder { order: "A", shipments: ["S1"], garments: 100, required_minutes: 1000 },
        InvolvedOrder { order: "B", shipments: ["S1", "S2"], garments: 50, required_minutes: 1000 },
      ],
    },
  ]
}

test "capacity is counted at the most generous allowed efficiency" {
  factory = overbooked([1, 2, 3, 4])
  expect examine(Records { ..factory, max_efficiency: 111 }, span(1, 4)).shortfall_minutes == 2
  expect examine(Records { ..factory, max_efficiency: 112 }, span(1, 4)).flags == []
}

test "an unreported day is listed, and isn't treated as closed" {
  found = examine(overbooked([1, 3, 4]), span(1, 5))
  expect found.flags == [] and found.missing_evidence.unreported_days == [january(2), january(5)]
}

test "withholding a report turns a flag into a question about that day" {
  flag = examine(overbooked([1, 2, 3, 4]), span(1, 4)).flags[0]
  expect examine(overbooked([1, 3, 4]), span(1, 4)).missing_evidence.unverified_periods == [
    UnverifiedPeriod {
      from: january(1),
      to: january(3),
      required_minutes: 2000,
      reported_minutes: 1200,
      flagged_minutes: 0,
      unexplained_minutes: 800,
      unreported_days: [january(2)],
      orders: flag.orders,
    },
  ]

  expect examine(overbooked([1, 3, 4]), span(4, 4)).missing_evidence.unverified_periods == []
  expect examine(overbooked([1, 2, 3, 4]), span(1, 4)).missing_evidence.unverified_periods == []
}

test "a missing report raises no question if the reported days are enough" {
  factory = records_with([(1, 1), (3, 1)], [order("A", 60, [(1, 2)], [(3, 2)])])
  expect examine(factory, span(1, 3)).missing_evidence.unverified_periods == []
}

test "a flag's shortfall isn't counted again in the unverified period around it" {
  orders = [order("A", 60, [(1, 3)], [(1, 3)]), order("B", 60, [(1, 5)], [(2, 5)])]
  found = examine(records_with([(1, 1)], orders), span(1, 2))
  period = found.missing_evidence.unverified_periods[0]
  expect found.shortfall_minutes == 120
  expect period.flagged_minutes == 120 and period.unexplained_minutes == 300
}

test "a span shows the whole of each flag that it touches" {
  factory = overbooked([1, 2, 3, 4])
  day = each(1, 2, 3)
  expect examine(factory, span(day, day)).flags == examine(factory, span(1, 4)).flags
  expect examine(factory, span(4, 9)).flags == []
}

test "garments without fabric are missing evidence on the day that they left" {
  factory = records_with([(2, 0)], [order("A", 10, [], [(2, 7)])])
  found = examine(factory, span(2, 2))
  expect found.flags == []
  expect found.missing_evidence.shipped_without_fabric
    == [ShippedWithoutFabric { order: "A", shipment: "S1", departed: january(2), garments: 7 }]
  expect examine(factory, span(3, 4)).missing_evidence.shipped_without_fabric == []
}

test "a gap is shown from its departure through its own order's last shipment" {
  factory = records_with(
    [],
    [order("A", 10, [(3, 9), (8, 1)], [(6, 1), (2, 1), (3, 10)]), order("B", 10, [], [(9, 1)])],
  )

  (from, to) = (each(1..=10), each(1..=10))
  if from > to { return }

  var expected = List<Text>()
  if from <= 6 and to >= 2 { expected.push("A S2") }
  if from <= 6 and to >= 3 { expected.push("A S3") }
  if from <= 9 and to >= 9 { expected.push("B S1") }
  shown = examine(factory, span(from, to)).missing_evidence.shipped_without_fabric
  expect shown.map(it => "{it.order} {it.shipment}") == expected
}

test "garments without fabric count toward no unverified period" {
  factory = records_with([(2, 0), (3, 5)], [order("A", 60, [(1, 5)], [(2, 5), (3, 5)])])
  missing = examine(factory, span(1, 3)).missing_evidence
  expect missing.unreported_days == [january(1)] and missing.unverified_periods == []
}

// Plays out twelve days in a factory that has no minute to spare. Each garment takes an hour.
fn honest_factory(edit rng: random.Rng) -> Records {
  var workers = List.filled(12, 0), factory_orders = List<OrderRecords>()
  for id in ["A", "B", "C"] {
    var deliveries = List<(Int, Int)>(), shipments = List<(Int, Int)>(), uncut = 0, finished = 0
    for day in 1..=12 {
      if rng.below(3) == 0 {
        garments = 1 + rng.below(9)
        deliveries.push((day, garments))
        uncut += garments
      }

      sewn = rng.below(uncut + 1)
      uncut -= sewn
      finished += sewn
      workers[day - 1] += sewn
      if finished > 0 and rng.below(2) == 0 {
        garments = 1 + rng.below(finished)
        shipments.push((day, garments))
        finished -= garments
      }
    }

    rng.shuffle(edit deliveries)
    rng.shuffle(edit shipments)
    factory_orders.push(order(id, 60, deliveries, shipments))
  }

  records_with(List.filled_by(12, at => (at + 1, workers[at])), factory_orders)
}

test "an honest factory is never flagged, whichever of its reports are lost" (seed: u64) {
  var rng = random.new(seed)
  var factory = honest_factory(edit rng)
  var lost_hours = 0
  for _ in 0..4 {
    found = examine(factory, span(1, 12))
    expect found.flags == [] and found.missing_evidence.shipped_without_fabric == []

    // Nor is it asked to explain more than it really sewed on those days.
    unexplained = found.missing_evidence.unverified_periods.map(it => it.unexplained_minutes)
    expect unexplained.all(minutes => minutes > 0)
    expect unexplained.sum().units <= lost_hours * 60_000

    lost = factory.staffing.swap_remove(january(1 + rng.below(12))) else continue
    lost_hours += lost.shifts[0].workers
  }
}

test "an honest factory is never flagged on a floor that it filled, whichever reports are lost" (
  seed: u64,
) {
  var rng = random.new(seed)
  var factory = honest_factory(edit rng)
  for day in 1 + rng.below(6)..=12 {
    workstations = max(factory.staffing[january(day)].shifts[0].workers, 1)
    floor = Floor { workstations, brand_workstations: workstations, hours: 1 }
    factory.inspections.push(Inspection { date: january(day), floor: Flat(floor) })
  }

  for _ in 0..8 {
    found = examine(factory, span(1, 12))
    expect found.flags == [] and found.overstated_days == []
    _ = factory.staffing.swap_remove(january(1 + rng.below(12)))
  }
}

test "sending a missing report never lowers a shortfall, whatever the audit's dates" (seed: u64) {
  var rng = random.new(seed)
  var factory = model.any_factory(edit rng)
  spans = [span(1, model.last_day), model.any_span(edit rng)]
  var missing = examine(factory, spans[0]).missing_evidence.unreported_days
  rng.shuffle(edit missing)
  for date in missing {
    before = spans.map(dates => examine(factory, dates).shortfall_minutes)
    shift = Shift { workers: [0, 1, 100_000][rng.below(3)], hours: 24 }
    factory.staffing[date] = Staffing { shifts: List.filled(rng.below(3), shift) }
    for at, dates in spans {
      expect examine(factory, dates).shortfall_minutes >= before[at]
    }
  }
}

fn total(entries: [Entry]) -> Int { entries.sum(entry => entry.batch.garments) }

fn listed_for(id: Str, found: Audit) -> Int {
  found.missing_evidence.shipped_without_fabric.filter(it => it.order == id).sum(it => it.garments)
}

test "an honest factory is never flagged, whichever delivery notes its finished orders have lost" (
  seed: u64,
) {
  var rng = random.new(seed)
  var factory = honest_factory(edit rng)
  for edit its in factory.orders {
    // A loss only shows in full once the order has shipped all that it had fabric for.
    garments = Garments.of(total(its.deliveries) - total(its.shipments))
    if garments is some(rest) {
      its.shipments.push(Entry { id: "last", batch: Batch { date: january(13), garments: rest } })
    }

    its.deliveries.retain(_ => rng.below(3) > 0)
  }

  found = examine(factory, span(1, 13))
  expect found.flags == []
  for its in factory.orders {
    expect listed_for(its.id, found) == total(its.shipments) - total(its.deliveries)
  }
}

fn any_batches(edit rng: random.Rng) -> List<(Int, Int)> {
  List.filled_by(rng.below(6), _ => (2 + rng.below(7), 1 + rng.below(9)))
}

// The most that shipments have run ahead of deliveries at the end of any day.
fn furthest_ahead(its: OrderRecords) -> Int {
  var ahead = 0, furthest = 0
  for date in january(1).through(january(8)) {
    ahead += total(its.shipments.filter(entry => entry.batch.date == date))
    ahead -= total(its.deliveries.filter(entry => entry.batch.date == date))
    furthest = max(furthest, ahead)
  }

  furthest
}

test "missing fabric excuses just what it would have, had it come before every report" (seed: u64) {
  var rng = random.new(seed)
  orders = ["A", "B", "C"].map(id => order(id, 60, any_batches(edit rng), any_batches(edit rng)))
  var factory = records_with(List.filled_by(7, at => (at + 2, rng.below(4))), orders)
  found = examine(factory, span(1, 8))
  for edit its in factory.orders {
    expect listed_for(its.id, found) == furthest_ahead(its)
    garments = Garments.of(furthest_ahead(its)) else continue
    its.deliveries.push(Entry { id: "found", batch: Batch { date: january(1), garments } })
  }

  with_fabric = examine(factory, span(1, 8))
  expect with_fabric.missing_evidence.shipped_without_fabric == []
  expect found.flags == with_fabric.flags
}

test "a whole audit matches a plain one that tries every period" (seed: u64) {
  var rng = random.new(seed)
  for _ in 0..5 {
    factory = model.any_factory(edit rng)
    for dates in [span(1, model.last_day), model.any_span(edit rng)] {
      found = examine(factory, dates)
      expect found == model.expected_audit(factory, dates)

      // A factory is never asked to explain nothing.
      for period in found.missing_evidence.unverified_periods {
        expect period.unexplained_minutes > 0
      }

      for flag in found.flags.filter(it => not it.unreported_days.is_empty()) {
        expect found.missing_evidence.unverified_periods.any(it => {
          it.from <= flag.from and flag.to <= it.to and it.flagged_minutes >= flag.shortfall_minutes
        })
      }
    }
  }
}
