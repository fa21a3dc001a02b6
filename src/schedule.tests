fn job(first: Size, last: Size, work: Work) -> Job { Job { first, last, work } }

test "two jobs that each fit alone can't share the same minutes" {
  days: List<Capacity> = [:bounded(10), :bounded(10)]
  expect fit([job(0, 1, 15)], days).unplaced == [0]
  expect fit([job(0, 1, 15), job(0, 1, 15)], days).unplaced == [0, 10]
}

test "a long job makes way for an urgent one" {
  schedule = fit([job(0, 2, 20), job(1, 1, 10)], [:bounded(10), :bounded(10), :bounded(10)])
  expect schedule.bookings == [
    Booking { day: 0, job: 0, work: 10 },
    Booking { day: 1, job: 1, work: 10 },
    Booking { day: 2, job: 0, work: 10 },
  ]
}

test "idle days before the fabric or after the departure don't help" {
  expect fit([job(1, 1, 15)], [:bounded(99), :bounded(10), :unbounded]).unplaced == [5]
}

test "a closed day takes no work, and an unbounded day takes any amount" {
  expect fit([job(0, 0, 500)], [:bounded(0)]) == Schedule { bookings: [], unplaced: [500] }
  expect fit([job(0, 0, 500)], [:unbounded]).unplaced == [0]
}

expect fit([], []) == Schedule { bookings: [], unplaced: [] }
