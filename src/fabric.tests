import ./samples { january }

type Few = Int where 1 <= it <= 6

fn batch(day: Few, garments: Garments) -> Batch { Batch { date: january(day), garments } }

test "a shipment is split over its deliveries, and leftover fabric goes to the next" {
  traced = trace_garments([batch(1, 60), batch(2, 90)], [batch(2, 100), batch(5, 30)])
  expect traced.untraced == [0, 0]
  expect traced.lots == [
    Lot { delivery: 0, shipment: 0, garments: 60 },
    Lot { delivery: 1, shipment: 0, garments: 40 },
    Lot { delivery: 1, shipment: 1, garments: 30 },
  ]
}

test "fabric that arrives after a shipment has left doesn't explain it" {
  traced = trace_garments([batch(1, 10), batch(3, 90)], [batch(2, 25), batch(4, 90)])
  expect traced.untraced == [15, 0]
  expect trace_garments([], [batch(2, 25)]) == Tracing { lots: [], untraced: [25] }
}

fn total_through(batches: [Batch], day: Int) -> Int {
  batches.filter(it => it.date.day <= day).sum(it => it.garments)
}

test "no period is given a garment that earlier fabric could explain" (
  arrivals: List<(Few, Few)>,
  departures: List<(Few, Few)>,
) {
  deliveries = arrivals.sorted().map(((day, garments)) => batch(day, garments))
  shipments = departures.sorted().map(((day, garments)) => batch(day, garments))
  traced = trace_garments(deliveries, shipments)

  // The furthest that shipments have ever run ahead of fabric.
  var unexplained = 0
  for day in 1..=6 {
    unexplained = max(unexplained, total_through(shipments, day) - total_through(deliveries, day))
  }

  for last in 1..=6 {
    for first in 1..=last {
      unavoidable =
        total_through(shipments, last) - unexplained - total_through(deliveries, first - 1)
      inside = traced.lots.filter(lot => {
        first <= deliveries[lot.delivery].date.day and shipments[lot.shipment].date.day <= last
      })

      expect inside.sum(lot => lot.garments) == max(unavoidable, 0)
    }
  }

  expect traced.untraced.sum() == unexplained
}
