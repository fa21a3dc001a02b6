fn job(first: Size, last: Size, work: Work) -> Job { Job { first, last, work } }

test "two jobs that each fit alone can't share the same minutes" {
  days: List<Capacity> = [:reported(10), :reported(10)]
  expect fit([job(0, 1, 15)], days).unplaced == [0]
  expect fit([job(0, 1, 15), job(0, 1, 15)], days).unplaced == [0, 10]
}

test "a long job makes way for an urgent one" {
  schedule = fit([job(0, 2, 20), job(1, 1, 10)], [:reported(10), :reported(10), :reported(10)])
  expect schedule.bookings == [
    Booking { day: 0, job: 0, work: 10 },
    Booking { day: 1, job: 1, work: 10 },
    Booking { day: 2, job: 0, work: 10 },
  ]
}

test "idle days before the fabric or after the departure don't help" {
  expect fit([job(1, 1, 15)], [:reported(99), :reported(10), :unreported]).unplaced == [5]
}

test "a closed day takes no work, and an unreported day takes any amount" {
  expect fit([job(0, 0, 500)], [:reported(0)]) == Schedule { bookings: [], unplaced: [500] }
  expect fit([job(0, 0, 500)], [:unreported]).unplaced == [0]
}

expect fit([], []) == Schedule { bookings: [], unplaced: [] }
