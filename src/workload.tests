import ./samples { january, order, records_with }

test "the calendar spans every record, and tells closed days from unreported ones" {
  laid_out = Workload.of(records_with([(5, 0), (3, 2)], [order("A", 1, [(2, 1)], [(6, 1)])]))
  expect laid_out.dates == january(2).through(january(6))
  expect laid_out.capacities()
    == [:unbounded, :bounded(120_000), :unbounded, :bounded(0), :unbounded]
}

test "each piece of a shipment runs from its own fabric's arrival, however the records are sorted" {
  laid_out = Workload.of(records_with([], [order("A", 1.5, [(4, 10), (2, 6)], [(9, 12), (5, 8)])]))
  expect laid_out.jobs == [
    Job { first: 0, last: 3, work: 6000 },
    Job { first: 0, last: 7, work: 3000 },
    Job { first: 2, last: 7, work: 15_000 },
  ]

  expect laid_out.pieces.map(piece => "{piece.garments} of {piece.shipment}")
    == ["4 of S2", "2 of S1", "10 of S1"]
  earliest = ShippedWithoutFabric { order: "A", shipment: "S2", departed: january(5), garments: 4 }
  expect laid_out.gaps == [Gap { shipped: earliest, through: january(9) }]
}

test "a day's shipments go without fabric in the order of their ids, however they're sorted" {
  var tied = order("A", 1, [(1, 4)], [(2, 3), (2, 3), (2, 3)])
  if each(false, true) { tied.shipments.reverse() }
  gaps = Workload.of(records_with([], [tied])).gaps
  expect gaps.map(gap => "{gap.shipped.garments} of {gap.shipped.shipment}")
    == ["3 of S1", "2 of S2"]
}

test "one order's fabric doesn't explain another's garments" {
  laid_out =
    Workload.of(records_with([], [order("A", 1, [(1, 5)], []), order("B", 1, [], [(2, 5)])]))
  expect laid_out.jobs == [] and laid_out.gaps.size == 1
}

expect Workload.of(records_with([], [])) == Workload { dates: [], allowances: [] }
