import ./samples { january, order, records }

test "orders share a day's minutes, and the rest falls on an unreported day" {
  orders = [order("A", 10, [(1, 20)], [(3, 20)]), order("B", 10, [(2, 4)], [(2, 4)])]
  timetable = draw_up(records([(1, 1), (2, 1)], orders), Span { from: january(2), to: january(3) })
  expect timetable.days == [
    Day {
      date: january(2),
      available_minutes: 60,
      work: [
        Sewing { order: "B", shipment: "S1", minutes: 40 },
        Sewing { order: "A", shipment: "S1", minutes: 20 },
      ],
    },
    Day {
      date: january(3),
      available_minutes: none,
      work: [Sewing { order: "A", shipment: "S1", minutes: 120 }],
    },
  ]
}
